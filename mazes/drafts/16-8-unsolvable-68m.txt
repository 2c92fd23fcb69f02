// Unsolvable, with 68,045,132 arrangements.
.  .  .  .  .  .  .  .  .  .  #  .  .  #  b  C
.  .  #  .  #  .  #  .  .  .  .  .  .  .  #  #
.  #  .  .  O  .  .  .  .  .  .  #  #  .  .  #
.  #  .  .  .  .  .  .  .  #  .  .  #  .  .  .
.  .  .  #  .  .  .  .  .  .  .  .  .  .  .  .
.  .  .  .  #  .  a  .  c  .  .  #  .  .  #  #
#  .  .  .  .  .  .  f  .  .  .  .  #  .  #  .
.  .  e  .  .  .  .  .  .  .  .  .  #  .  .  A
#  d  .  .  .  .  #  #  #  #  #  .  #  .  .  #
.  .  .  #  .  #  .  .  .  .  .  .  .  .  .  .
.  .  .  .  .  .  .  .  .  .  .  .  #  .  .  .
.  .  .  .  .  .  .  .  .  .  .  .  .  .  #  .
.  .  .  .  #  .  .  .  .  .  .  .  .  .  #  .
.  .  #  .  h  .  .  .  .  #  .  .  .  .  g  .
.  .  .  .  .  .  .  O  .  .  .  .  .  E  #  F
#  .  .  .  .  B  #  #  #  .  #  .  .  D  H  G
