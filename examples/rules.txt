# Which member leads each kind of phrase. The first choice that matches decides.
clause S led by V, VP, Inf, Ptc
phrase VP led by V
phrase NP led by N, Pron, Adj, S
phrase PP led by P
coordination Coord joined by Conj led by first conjunct
