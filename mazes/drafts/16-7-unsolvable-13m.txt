// Unsolvable, with 13,126,476 arrangements.
.  .  .  #  .  .  .  .  .  .  .  .  .  .  .  #
.  .  .  .  .  .  .  .  .  .  .  .  O  #  #  .
.  #  .  .  .  #  .  .  .  O  .  .  .  #  #  .
.  .  .  #  .  #  .  .  b  .  .  .  #  #  .  .
#  .  .  .  g  .  .  .  .  .  .  .  .  .  .  .
.  .  .  .  .  .  #  #  .  .  .  .  .  #  a  f
.  .  .  .  #  .  #  .  #  .  .  .  .  .  .  .
.  .  .  .  G  #  .  .  .  .  .  .  .  #  .  .
#  #  .  .  .  .  e  #  .  .  .  .  .  .  #  .
.  .  .  .  #  .  .  .  #  .  .  .  .  .  .  .
.  .  #  .  #  .  .  .  .  .  #  .  #  #  .  .
.  .  #  .  .  .  .  .  .  #  d  #  .  #  O  .
c  .  .  .  .  #  .  #  .  .  .  #  .  .  A  D
.  #  .  .  .  .  .  .  .  .  .  .  #  .  .  #
.  .  .  .  .  #  #  #  #  .  .  .  .  #  #  .
.  .  .  .  C  B  E  #  .  .  F  #  .  .  .  .
