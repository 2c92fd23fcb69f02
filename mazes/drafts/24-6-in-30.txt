// Solved in 30 tilts.
.  .  .  .  .  .  .  .  .  .  #  .  .  .  .  .  .  B  #  .  #  .  .  .
.  .  .  #  .  .  .  .  .  #  .  #  .  .  .  f  .  .  .  .  .  .  .  .
.  #  #  .  #  #  #  .  .  .  #  .  .  .  #  .  .  #  .  .  .  .  .  .
.  .  #  .  .  .  .  #  .  .  .  .  .  .  #  #  .  .  .  .  #  .  .  .
.  .  .  .  .  .  .  .  .  .  .  .  .  .  .  .  .  .  .  .  .  .  .  D
#  .  .  .  .  .  .  .  .  .  .  .  #  .  .  .  .  #  .  .  .  .  #  #
.  #  #  .  #  .  .  .  .  .  .  .  .  #  .  .  .  #  #  #  .  .  .  .
#  .  #  .  .  #  .  .  .  .  .  #  .  .  .  #  .  .  .  #  .  .  #  #
.  #  .  .  .  .  b  .  .  .  .  .  .  .  .  .  .  .  .  .  #  #  .  .
.  .  .  #  #  .  d  .  .  .  .  .  .  .  .  .  .  .  .  .  .  .  .  .
.  e  .  #  .  .  .  #  #  .  .  .  .  .  .  .  .  .  .  #  .  .  .  .
.  .  #  .  .  .  #  #  .  .  .  #  .  .  .  .  .  .  .  #  #  #  .  #
.  .  .  #  .  .  .  #  .  #  .  .  .  #  .  .  .  .  .  .  .  .  .  .
.  #  .  .  .  .  .  .  #  .  .  .  .  .  #  #  .  #  #  .  .  .  .  #
.  .  .  #  .  .  .  .  .  #  .  .  .  .  .  .  .  .  .  .  .  .  .  #
.  .  #  .  .  .  .  .  .  .  .  .  .  .  C  #  #  .  .  .  .  #  #  .
.  .  .  .  .  #  #  .  .  .  #  #  #  .  .  .  .  #  #  #  .  .  .  .
.  .  .  .  .  .  .  .  .  .  .  .  .  F  #  .  .  .  .  .  .  .  #  .
.  .  c  #  .  .  .  .  .  .  .  .  A  #  .  .  #  .  #  .  .  #  .  .
.  .  .  .  #  .  .  #  .  .  a  .  .  #  .  .  .  .  .  .  #  .  .  .
.  .  .  #  .  .  .  .  .  .  .  .  #  .  .  .  .  .  .  #  .  .  .  .
.  E  #  .  .  .  .  .  .  #  .  .  .  #  .  .  .  .  #  .  #  .  .  .
#  .  .  .  .  #  .  .  #  #  .  .  #  .  .  O  .  #  .  .  .  .  #  .
.  .  .  #  #  .  #  .  .  .  #  .  #  #  O  #  .  .  .  .  .  #  .  .
