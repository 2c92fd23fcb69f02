// Solved in 32 tilts.
.  .  .  .  .  .  .  #  #  .  #  .  .  #  #  .
.  .  .  #  #  .  .  .  .  #  #  .  .  .  #  .
.  .  .  #  .  .  .  #  .  .  .  .  .  .  .  .
#  .  .  .  .  .  .  .  .  .  #  .  #  .  .  .
.  #  .  .  .  .  .  .  .  .  .  #  .  .  .  .
.  #  .  #  .  #  G  #  #  .  .  .  .  .  .  C
.  .  .  .  #  #  #  .  .  .  #  .  #  .  .  .
.  .  .  #  .  #  #  .  .  .  .  .  O  .  #  .
#  .  .  .  f  .  .  .  #  #  .  .  .  .  #  .
.  #  .  .  #  .  .  .  .  .  .  #  .  .  .  .
d  .  .  .  .  .  .  .  a  .  #  .  #  .  .  .
.  .  .  .  .  .  .  #  .  #  #  .  .  .  .  .
.  .  .  #  .  #  #  .  .  .  .  #  .  .  O  .
.  .  .  .  .  .  #  .  .  .  .  .  e  .  .  E
.  .  .  .  g  .  .  .  h  .  #  .  b  .  .  D
H  #  .  .  .  cF #  #  #  .  A  #  .  #  .  B
