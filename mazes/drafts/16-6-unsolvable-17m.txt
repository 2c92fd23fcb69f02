// Unsolvable, with 16,603,948 arrangements.
.  .  #  .  .  .  .  .  .  .  .  #  .  .  .  .
#  .  .  .  .  #  .  .  .  #  .  .  d  #  .  .
A  e  .  .  .  .  #  .  .  .  .  .  .  .  .  .
.  .  .  .  .  .  .  .  .  .  .  .  #  .  .  .
.  .  .  .  .  #  .  #  .  .  #  #  .  .  .  .
.  .  #  #  .  O  .  .  .  .  #  #  .  .  .  .
#  .  .  #  #  .  #  .  #  #  .  f  .  .  .  O
#  .  .  #  .  .  .  .  .  .  .  .  .  .  .  .
.  .  .  .  .  .  .  .  .  .  #  .  .  .  .  .
C  .  .  .  .  .  .  #  .  a  .  #  D  .  .  #
.  .  .  .  .  .  .  .  .  .  .  #  #  .  .  .
.  #  .  .  .  #  .  .  #  F  .  .  .  .  .  .
B  .  .  .  .  .  c  #  .  .  .  .  #  .  .  .
.  .  #  O  #  .  .  .  .  .  .  .  .  .  .  .
E  .  .  .  #  .  .  .  #  .  #  b  .  .  .  #
.  .  .  .  .  .  #  .  .  .  .  .  .  #  .  .
