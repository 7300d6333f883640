= Without tags
[S [S [NP Τοῦ δὲ [N Ἰησοῦ]] [Ptc γεννηθέντος]] [N μάγοι] [V παρεγένοντο]]
= With tags
[S [S@a [NP@b Τοῦ]] δὲ [@a [@b [N Ἰησοῦ]] [Ptc γεννηθέντος]] [N μάγοι] [V παρεγένοντο]]
