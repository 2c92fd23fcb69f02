// Each marble has to wait in a nook while the other goes around.
b  .  B  #  .
.  .  #  .  O
O  .  .  .  .
O  .  .  #  .
#  A  .  a  .
