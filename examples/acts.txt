= Acts 1:5
[S [Pron:subject ὑμεῖς] δὲ [PP [P ἐν] [NP@a [N πνεύματι]]] [V βαπτισθήσεσθε] [@a ἁγίῳ]]
