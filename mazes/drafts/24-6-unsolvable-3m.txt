// Unsolvable, with 2,740,739 arrangements.
.  .  #  .  .  .  .  .  .  .  .  .  #  .  .  .  .  #  .  .  .  .  .  .
#  .  .  #  .  .  .  .  O  .  .  .  .  .  .  .  .  .  #  .  .  .  .  .
.  .  .  .  #  .  .  #  .  #  .  .  .  .  .  .  .  .  .  .  .  #  #  B
.  .  .  .  .  #  .  .  .  #  .  .  .  .  .  .  .  f  .  .  .  .  .  #
#  .  .  .  #  D  .  .  .  .  .  .  #  .  .  #  .  .  #  #  .  .  #  .
.  .  .  .  .  .  .  .  .  .  .  #  .  .  #  .  .  .  .  .  .  #  .  .
.  .  #  .  .  .  #  .  .  .  .  .  .  .  .  #  #  .  .  .  #  .  .  .
.  #  .  .  #  .  .  .  .  .  .  .  #  .  #  #  E  .  .  .  .  .  .  .
#  .  .  .  .  .  .  .  .  .  .  #  .  .  .  .  .  #  .  .  .  .  .  .
.  .  .  .  .  .  #  .  b  .  #  .  .  .  .  .  .  .  .  .  .  .  #  .
#  .  #  .  .  .  .  .  .  .  .  .  .  .  .  .  .  .  #  .  .  .  .  .
#  .  .  .  .  .  .  .  .  #  .  .  .  .  .  .  .  .  .  .  .  .  #  .
.  .  .  #  .  .  #  #  .  #  .  #  .  .  .  #  .  .  .  .  .  .  .  .
.  .  .  .  .  #  .  .  .  .  O  .  .  .  #  .  .  .  #  .  .  .  .  .
#  .  #  .  .  .  .  .  .  .  #  .  .  #  .  .  #  #  .  .  .  #  #  #
.  .  #  .  .  .  .  .  #  .  #  .  #  #  #  .  #  .  .  .  #  #  #  .
.  .  .  .  .  .  .  .  .  .  #  .  .  .  .  .  .  .  .  .  .  .  .  .
.  .  .  .  .  .  .  .  #  .  .  .  .  #  .  .  .  .  #  .  .  .  #  .
.  #  #  #  .  .  .  .  .  .  .  .  .  .  .  .  #  #  #  .  .  .  #  #
.  #  .  .  #  .  .  .  .  .  O  .  .  .  #  #  .  .  #  .  .  .  #  .
.  .  .  .  .  .  .  .  .  #  #  d  .  .  .  .  .  .  #  .  .  #  .  .
.  #  e  .  #  #  .  #  #  .  #  .  #  .  .  .  .  .  .  .  .  .  .  .
#  .  #  .  #  F  .  .  .  .  #  .  #  .  #  .  .  .  #  .  .  .  #  .
A  .  .  .  .  .  .  .  .  #  .  .  .  #  C  a  .  .  #  .  .  c  .  .
