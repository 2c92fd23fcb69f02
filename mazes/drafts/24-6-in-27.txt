// Solved in 27 tilts.
#  .  .  .  .  .  .  .  .  .  .  .  .  .  D  #  .  .  .  .  .  #  #  .
.  .  .  .  #  .  .  #  .  .  #  .  .  .  #  #  .  .  .  .  .  .  .  .
.  .  .  .  .  .  #  .  #  #  .  d  #  .  .  .  #  #  .  .  .  .  .  .
.  #  .  .  #  .  .  .  .  .  .  #  .  .  .  .  .  .  .  .  .  .  .  .
.  .  .  .  #  .  .  .  .  #  .  .  .  .  #  #  .  #  #  .  #  .  .  .
.  .  .  .  e  .  .  #  .  #  #  .  .  .  .  .  .  .  .  .  .  #  .  .
#  #  .  .  .  #  .  .  .  .  .  .  .  .  .  .  .  .  #  .  c  .  .  #
.  .  .  #  #  .  .  .  .  .  .  .  .  .  .  .  #  .  #  #  .  .  .  #
#  .  .  .  #  .  #  .  .  #  .  .  .  #  .  .  .  .  #  #  .  .  .  .
#  .  .  .  .  f  .  #  .  #  #  .  .  .  .  .  .  .  .  .  .  .  #  .
.  .  .  .  .  #  .  #  .  .  O  #  .  #  .  .  .  .  .  .  .  .  .  .
.  #  .  .  .  .  .  .  .  #  .  #  .  #  .  .  .  .  .  .  .  F  #  .
.  .  #  .  .  .  .  .  .  .  .  .  .  .  .  .  .  #  .  .  .  #  #  #
.  .  #  .  #  .  .  .  .  .  .  .  #  .  .  .  .  .  #  .  .  #  #  .
.  .  .  .  .  .  .  #  .  C  #  #  .  .  .  .  #  .  .  #  .  .  .  A
#  .  .  .  .  .  .  .  #  #  .  .  .  #  .  .  .  .  .  .  .  #  .  #
.  .  .  #  .  .  .  .  .  .  #  .  .  .  .  .  .  .  .  .  .  #  .  .
.  .  #  .  .  .  .  .  .  .  .  .  .  .  .  .  .  .  .  .  .  .  .  .
.  .  .  .  .  .  .  .  #  .  .  .  .  b  #  .  #  .  .  #  #  .  #  .
.  .  .  .  .  .  .  .  .  #  .  .  .  #  #  .  .  .  .  .  .  .  #  .
#  .  .  .  #  .  .  .  .  .  .  .  #  .  .  #  O  .  .  .  .  .  .  .
.  .  .  .  .  .  .  .  .  .  .  #  .  .  #  .  .  #  .  .  #  .  .  .
.  .  #  .  .  .  .  #  .  #  .  .  .  .  a  .  .  #  .  .  .  .  .  B
#  .  .  .  .  .  #  .  .  .  .  #  #  .  .  .  .  .  .  .  .  E  .  #
