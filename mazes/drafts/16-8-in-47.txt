// Solved in 47 tilts.
.  D  #  #  .  .  .  #  .  .  #  .  .  G  #  #
.  g  c  .  d  .  .  .  .  .  .  .  .  .  .  #
.  .  #  .  .  #  .  .  #  .  .  .  .  .  .  #
#  .  .  .  .  .  .  .  #  #  .  #  #  f  .  .
#  .  .  .  .  .  .  .  .  C  #  #  h  .  .  .
H  #  .  O  .  .  .  #  .  #  .  .  .  .  .  F
.  B  #  .  .  .  #  #  .  .  .  .  .  e  .  E
.  .  .  .  .  .  .  A  #  .  .  .  .  .  .  .
b  .  .  .  .  .  .  #  .  #  .  #  .  .  .  .
.  .  .  .  .  .  .  .  .  #  .  .  #  #  .  #
.  .  #  .  .  .  .  .  .  .  #  .  .  .  .  .
.  #  .  #  .  #  .  .  .  .  .  .  .  .  .  .
.  #  O  #  .  .  .  .  .  .  .  .  .  #  #  .
.  .  .  .  #  #  .  .  .  .  .  .  #  .  .  .
.  #  .  .  .  #  a  #  .  .  .  .  #  .  .  .
.  #  .  .  .  #  .  #  .  .  .  .  .  .  .  .
