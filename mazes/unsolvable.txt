// Six marbles can reach 10,908,168 arrangements here, and the goal isn't among them.
.  .  #  #  .  .  .  .  .  .  .  #  .  .  .  .
.  .  .  .  #  #  F  f  .  .  a  .  .  #  e  #
.  .  .  #  .  .  .  .  .  .  .  .  .  #  D  .
B  .  .  .  .  .  .  .  .  .  .  .  .  .  .  .
.  #  .  .  .  .  .  .  .  .  .  .  .  O  .  .
.  #  .  .  .  #  .  #  .  .  .  .  #  .  .  .
.  .  .  .  #  .  #  .  #  .  #  .  #  .  .  #
#  A  .  #  .  #  #  .  .  .  #  .  #  .  .  .
E  .  .  .  .  .  .  .  #  .  .  #  .  .  .  #
.  .  .  .  #  .  #  #  #  #  #  .  .  .  .  .
.  .  .  .  .  .  .  .  .  .  #  #  .  #  .  .
#  #  C  .  .  .  .  .  .  .  .  .  d  .  b  #
.  .  #  #  .  .  .  .  .  .  .  .  #  .  #  .
.  .  #  .  .  .  O  .  #  .  .  .  #  .  #  .
.  .  .  .  #  #  #  .  .  .  .  #  .  .  .  .
.  c  .  .  .  .  .  .  .  .  .  .  .  .  .  .
