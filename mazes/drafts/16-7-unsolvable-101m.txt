// Unsolvable, with 100,760,009 arrangements.
#  .  O  .  .  .  .  .  .  .  A  #  .  #  .  #
#  .  .  #  .  .  .  .  .  .  .  .  .  .  E  #
.  .  .  .  .  .  #  .  .  .  .  #  .  .  .  .
.  #  .  .  .  .  .  #  O  .  .  .  .  .  .  .
#  .  #  .  .  .  .  .  #  .  O  .  .  .  #  .
.  .  #  #  .  #  .  #  #  .  #  .  d  .  .  .
.  .  .  .  .  .  e  #  b  .  .  .  .  .  #  .
.  .  .  #  .  .  .  .  .  .  .  .  .  .  #  G
.  .  .  .  .  .  .  .  .  .  c  .  .  #  #  .
#  .  #  #  .  .  .  .  .  .  .  .  .  .  .  D
.  .  .  .  .  #  .  .  .  .  .  C  #  .  .  F
.  .  #  #  .  .  .  #  #  .  .  .  .  .  .  .
.  .  #  g  .  .  .  .  .  a  B  #  .  .  #  .
#  .  #  #  .  .  .  #  .  #  .  .  .  .  #  .
.  .  .  .  .  .  .  .  .  f  #  .  .  .  .  .
.  .  .  .  #  .  .  .  .  .  .  .  #  .  .  .
