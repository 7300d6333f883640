= Acts 1:5
[S [N:subject ὑμεῖς] δὲ [VP [PP [P ἐν] [NP@x [N πνεύματι]]] [V βαπτισθήσεσθε]] [@x ἁγίῳ]]
