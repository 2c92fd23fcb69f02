// Five marbles, which use each other as stops.
D  .  C  .  c  #  #  .
B  b  A  .  .  .  .  #
.  .  .  .  .  #  a  .
.  #  .  .  .  .  .  .
.  E  .  d  .  #  #  O
.  .  .  .  .  .  .  .
e  .  .  .  .  .  .  #
.  .  .  .  .  O  .  .
