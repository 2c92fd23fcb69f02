// Solved in 43 tilts.
.  #  #  .  .  .  .  .  .  #  .  .  #  #  .  .  #  .  .  .  .  .  .  .
.  #  .  .  .  .  .  .  .  .  .  #  .  .  #  .  .  .  .  .  .  .  #  d
.  .  .  .  .  .  .  .  .  .  .  .  .  #  .  #  .  .  .  .  #  .  #  .
.  .  .  .  .  .  #  #  .  .  .  #  .  .  .  #  #  .  .  .  #  .  .  .
#  #  .  #  .  .  c  .  .  #  D  #  .  .  .  .  .  .  .  #  .  #  #  #
.  #  .  .  .  .  #  #  .  .  #  .  .  .  .  .  #  .  .  .  #  f  .  .
.  .  .  #  .  .  #  .  #  #  .  .  .  .  .  .  .  .  .  #  .  .  #  .
#  .  .  .  .  .  .  .  .  #  .  .  #  .  .  #  #  .  .  .  .  .  .  #
#  .  .  #  .  .  .  .  .  .  .  .  #  .  .  .  .  .  .  .  .  .  .  .
.  .  .  .  #  .  .  .  .  .  .  .  #  .  .  .  #  .  .  .  #  .  .  #
.  .  .  .  #  .  .  .  .  #  #  .  .  .  #  #  .  .  .  .  .  .  #  .
.  .  .  .  .  .  .  #  .  .  .  O  .  .  .  #  .  .  .  .  .  .  #  .
.  .  .  .  .  #  .  .  .  .  .  .  .  .  .  #  e  .  .  .  .  E  #  .
.  .  .  .  .  .  .  #  .  .  .  .  .  .  #  #  A  #  .  .  .  .  .  #
.  .  .  .  .  .  .  .  .  .  #  .  .  .  .  #  #  .  .  #  .  .  #  #
#  B  #  .  .  .  .  .  .  .  #  .  .  .  .  .  .  .  .  .  .  .  .  .
.  #  #  .  .  .  .  .  .  .  .  .  .  #  #  .  #  .  .  .  .  .  #  .
.  .  .  .  .  C  #  .  .  .  #  .  #  .  .  .  .  #  .  .  .  #  .  .
#  .  #  .  .  .  .  .  .  .  .  .  .  .  .  #  .  .  #  .  .  .  .  .
#  .  .  .  .  .  .  .  .  .  #  .  .  .  .  #  .  .  .  #  .  .  #  .
.  .  .  .  .  .  .  .  .  .  #  .  #  .  .  F  #  .  #  .  #  #  .  a
#  .  .  .  .  .  .  .  .  .  .  .  .  #  .  .  .  b  .  .  .  #  .  .
.  #  .  #  .  #  .  .  .  .  #  .  .  .  O  #  .  .  .  .  .  .  .  #
.  .  .  .  .  .  .  #  .  .  .  .  .  .  .  .  .  #  .  .  #  .  #  #
