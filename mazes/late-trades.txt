// These marbles only trade places after many tilts.
# # # . . . . . . # . . . # . . . # . . # . . . . # # . . # . # . . . . . # . . . # # . . . # # . . # . . . . # # . . . . . .
. . . . # . b . # . # . . . . # . . . # . . . # . . . . . . . . . . . # # # . . # # . . . . . . . . . . . . . . # . O . # . #
. # . # . . # . . . # . . # # # . . . # . # . . . # . . . . . . . . . . # . # # . . # # . . . # # # . . . . . # # . # . # . #
. . . . . # . . # . . . # . # . . . # # # . . . . . . . # . # . . . . # . # # O . # # # # # . . . # . . . . . . # # . . # . .
. # . . . . . . . . . . # # # . . # # . . . . # . # . # . # . . . # . . # . . . # # # # . # . # . # . . . # # . # # # # . . .
. . . . # # . . # # . . # . . O . . . # . . # . . . . . . . # # . # # # . . . # . . # . . . # . . # . . # . . . . # . . # # #
O # . O . # . # . . # . . . . . . # . . . . . # . # . . # # # . . . . # # O . . . . . . . . . . . # . . . . # # # . . O # . .
. # . . . . . # . # # . # O . . # . . . # # . # . . # # # . # . # . . # . . . . . . . . . . . . . . . . . . . # . . # . # # .
. # # # . . . . # . . # . # # . # . # . # O . . . . . . . . # # # . . . # # . # # # # # # . . . . . . # . . . . # . . # # . #
# . . # . . # . . . . . . . . . . . . . . # . # . . . . . . . . . . . . . # O . . . # . . # . # # . . . . . . # . # . . . # .
# . # . # # . . . . # . # . . . . . . # # . . . # . # . # # # . . # . # # . . # . # # . . . # . # . . # . . # . . # . # . . .
. . . # # . . . . # . # # . . # . . . . . # . # . # . . . # . . # # # . . # . # # # . . . . . . . . . . . . # # . # . . . # .
. # . . . . # . . # . # # . . . # . . # . # . . . # . . . . # . . . . . # # . . . . # # # # . . . . . # . . # . . # . . . # #
. . # . # . . # . . . # # . . # . . . . . . . . # . . . O . . # . . . . # # # . # # . . . . # . . . . # . # # # # # # . . . #
. . . . . . . . . . # # . . . # . . # . # # . . O # . . . O . # . # O . # # # . . . . . . . # # # . . . . . . . . # # . . . .
. # . . # . . # . . . . . # # # . # . . . . # . . . . . . . . . . . . . . . . . # # # . . . # # # # # . # # . # O # . . # # #
# . . # . . . # . . . . . # . # . . . . . # . # O . . . . . . . . . . . . . . . . # # . . . . # . . . . . . # # . . . . . . #
. # . . . . . . . . . . . . # . . # . . . . . . . . . . # # # . # # . # . . # . . . . . . . . . . . # . . # # # . . . # . . .
. # . # . . # . . . # . . . # . . . . # . # # # # . . # # # . # . . . . # # D . . . # # . . . . . . # # . . . . . . . . # . #
# . . . . # . . . . . . . . . . # . # . . . # . # # # # O . . . . . # . . # . . . . . . . . . # # . # . # . . . # # . # . . #
. # . . . # # # . . . . . . # . . . . # . # # . . # . . . O . . . . . . # . . . . O . . . . . # . . # . . . # . # . . # . . .
# # # . . # . . . O . . . . # . . . . # # . # . . . # . . . # . . . . . # O . # . . # # . # . . . # . . . . . # # . . . . . .
. . . . . . # . # . . . . . # . . . . . # . . . . . # # # # # . . # . # . . . . # . # . # # . # . . . # # . . # . # . # # . .
. . # . . # . # . . . . # # . # # # . . # . . . . . . . # . # . . . . . . . . . . . . # . # . # . . # # # . . . . # # . . . .
# . # # . . # . . . . . . # # # . . . . # # . . . . . . . # . # . . . . . # . . . # . . . . . # . . # . . . # . . . . . . # .
# # . . . . . # . . . . # # # # . . . . . . . . # # # . # # # # # . # . . # # # . . O . # . . . . . . # # . . # # . # # # . .
. # . . . . . . # # . . # . . . # . . . # . . # . . # . . . . # . # . . . . . # . . . . . . . . . . . # # # . . # . . # . # #
# # # . . . . . . # # . . . . . . # . . # . # . # # # # # # # # . . . # # . # . O . # # . . . . . . . . . # . # O . # . . . .
. . . . . . # # . . # . # # . . . # # . # . . . . # # # # C # . O . # . # . . # . . . . # # # . . # . . . . # # . . # # # . .
# . # . . . . . . # . . . . . # # . # # # O . . # . # . . . . . . # . . . . # # . . . . . # # . . # . . # # . # . . # # # # .
. . . # # . # # . . . . . . . . . . . # # . # . . . . . . . # # . . # # . # # . . . # # . # . . . . # # . # . . . . # . . # O
. . . . # . O . . # # . # # . . # . . . . . # # . # # . . # . # # # # # # . . # . # . . . # # . . . . . . . . # . # . # . # #
. . . . . . # . . # . . . . . . . . . . . . . . . # # # . . # # . # . . . . # # . . . . O . . . # . # . . . . # . . . . . . .
# # . . . . . . . . # . . # . # . O # . . . . . . . . . # # . . . # . # . . . . . . . . . # # . # . . # . . . # # # . . . . #
# . # # . # # # # . . . # # # # . . # # . # . . . # . . # O # . # . . . # # . . . . . . . . . . . . . # # . . # . # # . # . .
# # . # . . . # # . . . # . # # # # # # # . . . . . # . . . . . . # . # . . # . . . . . # . . . . . . . . . . . . . . . . . .
. . . . . . . O # . . . . . . . . . # . . . c . . . . # # . . . . . . . . . . . . # . # . . # . . . . # . . # . . . # # . . .
# . . . . . # . . . . . . . . # . . . . O . # . . . . . . . # . . . . . . . . . # . . . # . # . . . . . . . . . . . . # # . #
. . # # . # . # . # # . . . . # # . . # . . # # . . # # . . . . . . # # . . # . . # . . . . . . . # . . . . # . . . . # . . .
# . . . # . # . . # . # . # . # . # . . . . # . . . . . . # . . # . . . . # . . . . . # # . . # . . . . . . # . . . . # # . .
# # # . . . . # # . . . . . . . . . . . . # . . # . . . . # # . # . . . . # . . # . . # . . . . . . . O # # . . . . . . . # #
. . # . . # . . . . . # . # . . . # . . # . . . . . . # # . # . . # . . . . . # # # . . . . . . . # # . . . . . # . # . # . #
. . # . # . . # . . # . . . . . . . . . . . # # # . . . . # . # . # . # . . . . . . . . . . . # . . . . . . # # # . d . # . .
# . . . # . . . . # . . # . # . . # . # . # . . . . # . . . . . # . . . . # . . . . . . . . . . . . # . . . # . . . # . # . O
. # # . . . . . . . . . . . # . # # . . # . . . # # A . . . . . . . . . O . . . . . # . # . # . . . . # . O . . . # . # # # .
. . . . . . . # . . . . O . # . . . # . . . # . . # . . . . # . # . . # . . # # . # # . # . . . . . . . . # . . . # . . . . .
. . . . . . . . # # # . # . . . . # # . # . . . O . # # . . . . . # # . . . # . . . # . # . . . # # . . . . . . # . . . . . .
# # . . . . . . . . . . . . . . . # . . . # . . . # . . . . . . . . # # . . . . . . . . . . . . . . # . # # . . . . . . # . .
# # . . . . # # . . . . # . . # # . . . # . . # . # . . # # . . . . # . # . # # O # # . O . # . . . # . # # . . . . # # . # .
. . . . . # # . . # O . . . . . . # # . # . . . . . # . . . . . . . . . # # . . # . . . . . . . . . . O . . # . . . # # # # .
# . . . # . . . # . . . # . . . . # . . . # . # . # # . . . . # # . # . # . # # . . . # . # . # . . . . . . . # # . . . . . #
. . O # # . # . . # . # . # . . . . # # . . # . # # . . # . . . . . . . # # # O . # . # # . . # . . # # . . # . . . . . # # .
. . . # . . # B . . . # # # # . . . # # . . # . . # . # . . . . . # . . . # . . . . . . # . # # . # # . . . . . . . . . . . .
# # . . . # # . . . # . . . # . # # # . # # # . . . # . # . # . . . # . . . # . . . . . # . . . # . # . . # . . . . # . . O .
# . # . . . # # . . . . . . # . . . . . # . . . . . . . . . # # . . . . # . . . . a . O . . . # . # # . . # . # . # # # . . #
. . . . . . # . . . . # . . . # # . . . . # . . # . . . . . . . . # . # . . . . . . . . # . # # . # # . . # # . . . . . # . .
. # . . # # # . # # . . . . . . # . . # . . O # . . # . . # . . . . . . . . . . . . . . # # # . # . # # . . . . # # . # . . .
. . . . . # . . # # . . . . # . . . # # . . # # . . . . . . # # . . . . . # # . . . . . . # # # . # # . . . . . . . # # . . .
. # # # . . . . . . . # . . # . . . . . # . . . . . . # . # . . # O . . . # . . . . . . . . . . . . . . # . . . . # . . . # .
. . . . . . . . . # # . . # . # . # . . # . . . . # . . . # # . . # . . . # . # # . . . . . . O . . . # # . . . # . . # . # #
. # . . # . . . O . . . # . . # . . . # . . . . . # # . . . . # . . # . . . . . # . O . . . . # # . . . . . . . . . . # . . #
. . # . # # . . . . . . . . . . # # # . . . . . # # . # . # # # . . . . . . # . . . # # # # O . . # # . . . . # # . . . # # .
# . . . . . . . # # . # # # . . . # . . . . . . . . # . . # # . . . # . . # . . . . . . . . . # # . . . . . # . . . # . . . #
