= Acts 1:5
[S [Pron:subject ὑμεῖς] δὲ [PP [P ἐν] πνεύματι] [V βαπτισθήσεσθε] ἁγίῳ]
