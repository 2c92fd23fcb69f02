// Solved in 27 tilts.
.  .  .  #  .  .  .  #  B  #  .  #  #  .  .  .
.  .  .  #  .  .  .  #  F  .  .  .  #  .  #  #
.  .  .  .  .  .  .  .  #  .  .  .  b  d  .  .
.  .  .  .  .  .  .  .  .  .  .  .  .  #  #  .
#  .  g  #  D  .  .  .  .  .  .  .  .  .  .  .
.  .  .  .  #  .  .  .  #  .  #  .  .  #  .  .
.  .  .  .  .  .  .  .  .  .  .  .  #  .  #  #
#  .  .  O  .  A  .  .  #  .  #  .  .  .  .  #
.  .  .  .  #  #  .  .  O  .  #  .  .  #  .  #
.  .  .  .  .  .  #  .  #  .  .  .  .  #  .  .
.  #  #  #  .  #  .  .  .  .  .  G  .  #  .  .
.  .  #  #  .  .  .  #  .  c  .  #  .  .  a  .
.  .  .  .  #  .  e  .  .  .  #  #  .  .  .  .
.  .  .  #  #  .  .  .  .  .  .  .  .  .  .  .
.  #  #  .  .  #  #  .  .  .  #  .  .  #  .  f
.  .  .  .  O  #  #  .  .  .  #  #  C  .  E  .
