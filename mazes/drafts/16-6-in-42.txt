// Solved in 42 tilts.
#  f  .  .  .  .  .  e  .  .  .  .  .  .  .  .
#  .  .  .  .  .  .  .  .  .  #  .  .  .  .  .
.  .  .  .  .  .  #  .  .  .  .  .  .  .  .  #
#  .  .  .  #  c  .  .  #  .  #  .  .  .  #  #
#  .  .  .  .  .  .  #  .  .  .  .  .  .  .  .
.  .  .  .  #  .  #  .  .  .  .  #  .  .  .  .
.  .  .  .  .  b  .  #  #  .  .  .  .  .  .  F
.  .  #  .  .  #  #  #  .  #  .  #  .  #  .  #
.  .  #  .  O  .  #  .  a  .  .  #  #  .  .  .
.  #  .  .  .  .  .  .  .  #  #  .  .  .  .  #
.  #  .  .  #  #  #  O  .  .  .  #  .  .  .  #
#  .  .  #  #  #  d  #  .  .  .  .  .  #  .  .
#  .  .  .  .  .  .  .  .  .  .  .  .  .  .  E
.  .  .  .  .  .  #  .  #  #  .  .  .  .  .  .
.  .  .  .  .  .  A  #  .  #  .  .  .  .  .  .
#  #  .  B  #  C  D  #  .  .  .  .  .  .  .  .
