= Acts 1:5
[S [Pron:subject ὑμεῖς] δὲ [PP@a [P ἐν] πνεύματι] [V βαπτισθήσεσθε] [@a ἁγίῳ]]
