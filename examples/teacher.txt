# The tag @a joins "Spirit" and "Holy", which the verb parts.
= Acts 1:5
[S [Pron:subject ὑμεῖς] δὲ [PP [P ἐν] [NP@a [N πνεύματι]]] [V βαπτισθήσεσθε] [@a ἁγίῳ]]

# The star supplies the implied verb.
= Matthew 5:8
[S [Adj:predicate μακάριοι] [V *εἰσίν] [NP:subject οἱ [Adj καθαροὶ] [NP τῇ [N καρδίᾳ]]],
   [S:cause ὅτι [Pron:subject αὐτοὶ] [NP:object τὸν [N θεὸν]] [V ὄψονται]].]

= John 3:16
[S Οὕτως γὰρ [V ἠγάπησεν] [NP:subject ὁ [N θεὸς]] [NP:object τὸν [N κόσμον]],
   [S:result ὥστε [NP:object τὸν [N υἱὸν] [NP:attribute τὸν [Adj μονογενῆ]]] [V ἔδωκεν],
      [S:purpose ἵνα [NP:subject πᾶς ὁ [S [Ptc πιστεύων] [PP [P εἰς] αὐτὸν]]]
         [Coord [VP μὴ [V ἀπόληται]] [Conj ἀλλ’] [VP [V ἔχῃ] [NP:object [N ζωὴν] αἰώνιον]]]]].]

= 1 Corinthians 3:6
[Coord [S [Pron:subject ἐγὼ] [V ἐφύτευσα]],
       [S [N:subject Ἀπολλῶς] [V ἐπότισεν]],
       [Conj ἀλλὰ] [S [NP:subject ὁ [N θεὸς]] [V ηὔξανεν]]·]
