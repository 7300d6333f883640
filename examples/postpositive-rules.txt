clause S led by V, Ptc
phrase NP led by N
postpositives δέ, γάρ, οὖν
