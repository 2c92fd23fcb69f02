// A search of this maze takes more than 6 GB.
# # . B # . . . # . . # . . . . . . . . . . . # . # . . . . . . . . . . . . . . # . . # . # . # . . . . . # . . . . . . . . # # # . # # # .
. . # . . . . . . . # . . . . . . . . . . # . # . # . . # . . . # # # . # . . # . . . . # . . . . . # . # . . # . . . . # # . . # # . . # .
. . . . . . . . . . # . . . . . # . # # . . # . . . . # . . . . . . . # . # . . . . . . . . . . . # . . . . . . . . . . . . . . . . # # . #
. . . . . . . . . . . . . . . . . . . . . . . # . . # . . . . # . . . . . # . . . . . . # . . . # . . # # . . . . # . . # . . . # . # . # .
. . . . . . # # . . . # . # # # . . . # . # . . . . . . . . . . . . # . . . . # . . # . . # . . . # . . . . . # . . . # # . . . # # . . . .
. . . . . . . . . # . . . # . . . . . # . . # . . . . # . . # . . . . . . . . # . # . . . . # . . . . . # . . . . . . # . . . . . . . # . .
# . . . . . . . . . # . . . # # # . . . . . . # # . . # . . . . # . . . . . . . . . . . . . . . . . . . . # . . . . # . . . . # . . . . . #
. . # . . . . . . . # . . # # . # . . . . . . # # . c . # . . . # . # . . . # . . . . . . . . . # . . . . . . . . . . # . . # . . . . # . #
# . . . # # . # # . . . . . . # . . . . . . . # . . . . . . . . . . . # . . . . . . . # . . . . # . . . . . . . # # . # . . . . . # . . . .
. . # . # . . . . . . # # . # . . . . . . . . # . . . . . . . . # # . . . . # . . . . . . . . . # . . . . . . . . . . . . # . . # . . . . .
. # . . . . . # . . . . # . . . # . . . . . . . . . . . . # . . . . . # . # . . . . . . # . . . . . . . . . . . . . . . . . . # . . . . . #
. . . . # . # . . . . . . . # . # . # . . . . . . . . . . . . . . # . . . . . . # . . . . . . . . . . # . . . . . . . . # # . # . . . . # .
. . . # . . . . . . . . . . . . . . . . . # . . . . # # # . # . . . . . . . . . . . . . . . . . . # . . . . . # . # . # . . . . . . . . . #
. # . . . # . # # . # . . # . . . . # # . . . . . . . . . . # . . . . . . # . . . # . . . # . # . . # . . . . a . . # # # # . . # . . . . .
. . . . # . . . . . . . # # . . # . . # . . . # . . . . # . . . # # . . . . . . . . # # . . . . # . # . . . . . . . . . # . . . . # . . . .
. # . . # . . # . . . . . . . . . . . . . . . . # . . . . . # # . . . . . . . . . . . . . . . . . # e . . . . # . . . . . . . . . . . # . .
. . . # . # # # . . . . . . . . . . . . . . . . . . . . # . . # . . # # . . . . . # . . # # . . # . . . . . . # . . # # # . . . # # . . # .
. . . . # . . . . . . # . . # . . . . . . # . . # . . # . . . . . . . . . # . # . # . . . . . . . . # . . . . . . . # # . . . . . . . # . .
. . . . . . # # . . . . . # . . . . . . # . . . . . . # # . . . . . . . . . . . . . . . . . . . . . # . . # . # . . . # # . . . . # # . . .
. . . . . . # # . . . . . . . . . . . . . . . . # . . . . . . # . # . . . . . . . . . . . . . . . . . . # # . . . . . . . . # # . . . . . #
. . . . # . # . # . . . . . . . . . . . . . # . . . # . . . . . . . . . . . # # . . . . . . . . # # . . . # . . . . . . . . . . # . # # . .
# . . . . . . . . . . . # # . . . . . . . . . # . . . # . . . . . . # # . . . . . # . . # # . . . . . . . . . # . . . . . . . . . # . . . .
. . . # . . # . . . # . # . . . . . . . # . . . . . . . . . . # . . . . . # # . . . . . . . . . # # . . . . . . . . . # . . . . . . . . # .
. # . . . . . . . . . . . . . . . . . . . . . . . . # . . . # . . . # . . . . . . . . . . # # . . . . . # . . . . . . . . # . # . # . . . #
. . . . . . . # # . # . . . . . . # . . . . . . # . . # . . . . . # # . # . . . # . . . # . # # . . . . . . . . . . . . . . . . . . # . . .
. . . # . . # # . . . . . . . . . . # . . . . . . . . . . . . . . # # # # . . . # . . . . . # . # . . . . . . . . . . . . . . # . . . . . .
# . # # . . # . . . . . . . . # # . . . . . # . # . . . . . . # . . . . . . # . . . . . . # . . . . # # . . . . # . . . . . . . # # . . # .
. . . # . # . . . . . . . . . . . # . . . . # . . . # . . # . . . # # # . . . . . . # . # . . . . . . . # . # . # . # . . # . . . . . # . .
# . . . . . . . . . . . # # . # . . # # . . . . . # . . . . . . . . # . . . . . . . . . . . . . . . . # . . . . # . . . . . . . . . . # . .
. # # . . . . . . . # # . # . # # . . . . . . . . . . . # . . . . # . . . . # . . # . . # . . . . . . . . . # . . . # b . . # . . . . . . .
. . . # . . . . . . . # . . . # . . . . . . . . . . . . . . . . . . . . . . . . # A # # . . . . . . . # . . . . . # # . # . # . . . O . # .
. . . . . # . # . . . . . . . . . . . . . . . . . . . . . . . . . . . . . . . . . . # . . . . . . . . . # . . . . . . . . . . # . . . . . .
. . # . . . . . # . . . . . . . . . . . . . # . . . # # . . . . # . . . . # . # # . . . . # . . . . . . . . . # . . . # . . . . . . . . . #
. . . . . . . . . # . . . . . # . . . . # # . . # # . . # . . . . # . . . . . . . . . . . . # . . . . . # . # . # . . # . . . . # . . . . .
. . . # . . . . . . . . . . . . # . # . . . . . . . . # . . # . . . . # . . . . . . . . . . . . . . . . . . . . . # . . . . # # . . . . . .
. . . . . # # . # . . . . # . . . # . . . . . . # # . . . . . . . # . . . . . . . # . . . . . . # # # . . . . # . . # . . . . . # . . . . .
. . . # # # # . . . # . . . # . . . . . # . . . . # . . . . . . . # . . # . . # . . . . . . . . # . . # # . . . . . . . . # # . . . . . # .
# . . . . . . . . . . # . # . . . . . . . . . . . . . . . . . # # . . . . . # . . . . . . . # . . . . # . . . # . . . . . . . . . . . . . .
. . # . . . . # . . . . . . # . . # . # . . . # . . # . . . # # . . . . . . # . . . . . . . . . . . . . . . . . . . . # . . . . . . . . . .
. . . . . . # # . . . . . # . . . . # . . . . . . . . # . # . # . # . # # . # # # . . # . . . . . # . . . . # . . . . . . . . . . . . . . .
. # . . . . . . . # . # . . . . . . # # # . # . . . . . . . . . # # . C # . . # # . . . # . . # . # . # . . . . . . . . . . . . . # . . . .
. # . . # . . # . . . # # . . . . . # . . # . . . . . # . . . . . . # . . . . . . . # . . . . . # . . # . . . . . . . . . . # . . . # . . .
. # . # . # . . . . # . . . . . . # . . . . . . # . . . . . # . . . . . . # . . . . . # . # . . . . . # . # . # . # # # . . . . . . . . . .
# . . # . . . . . # . . # # # # . . # . # O # . . . . . . . . . . . . # . E # . . . . # # . . . . . . . . . # . . . # . . # . # . . . # . #
. . # # # # # # . . . . . . # . . . . . . . . . . . . . . . . . . # . . # . . # . # . . # . . . # . . . . # . . . . . . . # # . . . . . . .
. . . . . . # # . . . . . # . . . . # . . . . . . . . . . . . . . . . . # # . . . . . . # . # . . . . . # . . . . . # . # . # . . . # . . #
. . . # . . . . # . . . . # . . . . # . . . . . . # . . . . . # . . . . . . . . . . . . . . . . . . # . . . . . . # . . . . . # # . . . . .
. . . . . . # . . # # . . # . . . . # . . . # . . # # . . . . . . . . . . # . . . . . . . . . . . . . . . . . # . # . . . # . # . # . # # .
. # . . . . . . . . . . . . # # . . . . . . . . # . . . . . . . . . . . . . . . . . # . . . . . . . . . . . . . # . . . . . . . # . # . . .
. # . . . . . . . . . . . . . . . . . . . . . . . . # . . . # . # # # . . # . . . . # . . # . . . # # . . # . . . # . . . # . # . . # . . .
# . . . . . . . # . . . # . . . . . . . . . . . . . . . . . . . . . # . . . . . . . # . . . . . . . . # # # . . . . . . # . . # . . . # # .
# . . . . # # . . . . . . # # . # . . . . . . # . . . . . . . . . . . # . . . . . . # . . . . . . . # . # . . . . . # . . . . . # . . . # .
. . . . . . . . . . . . . . . . . # . . # . # . . . . . . . . . . . . . # . . . # . . # . . . . . . . . . . . # # # # # . . # . # . . . . .
. . . . . . # . . . # . # . . . # . . . . # . . . . . # . . # . . . . . . # . . . . . . # # . . . . . . . . # . . . . . # . # . . . . . . #
. . . . . . . . . . . . . # . . . . # . . # # . . . # . . . . . . . . . . . . . # # . . . . . . # . . . . . . . # . . # . . . . . . . # # .
. . # . . . . . # . . . . . . . # # . . . . . # # . . # . . . . # . . . . . # . . . . . . . # # . . . . . # . # # . # . . . . # . . . . . .
# . . . . # # # . . . . # . . . . # . . . . # . . # . # # # # . # . . . . # . # # . # # # . . . . . # . . # . . # . . . . . . . # # . # . #
. . . . . . . . . . . . # . . . # # . . . . . . . . . . . . . # . . . # . . . # . . . . # . . # . . . . # . # . D # . # . . # . . . . . . .
. . . . # . . . . . # . . . # . . . . . . # # . . . . # # . . . . . . . . # . . . # . . . . . . # # . . # . . # . . . . . . . . . . . . . .
# . # . . . # # . . # . # # . . . . . . . . . . . . # . . . . . # . . . # . . . # . . . . . . # . . . . # . # . . . . . . . . . . . . . . .
. . . . # . . # . . . # . . . . . . . . . . . . . . # . . . . . . . . . . . # # . # . . . # # . . . . # # . . . # . # # . . . . . . . . . .
# . # . # . . . . . . . . # . . . . # . . . . . . . . . # . # . . . . . . # # . . # . . . . . . . . . # . . . . # . . . . . . . . . . # . .
. . . . # . # . # . . . . . . . . . # . # . . . . # # . # . . . . . . # . . . . # . . . # . . # . # # # . # . . . . . # . # . . . . . . # .
. . . . . . . . . . . . . # . . . . . . . . . . . . . # . # # . # . . . # . . . # . . . . . . . . . . . . . . # . . . . # # . # . # # . . #
# . . . . . . . # . . . . . . . . . . . . # . . . . # . . . . . . . . . . . . . . . . . . . . . # . # . . . . . . . # . . . . # . . . . . .
. # . # # . . . . . . . # . . . . # . . # . . # . . . . # . # # # . # # . . . . . . . . # # # . . # . # # . . . . . . . . . . . . . . # # .
. # . . . . . . . . . . . . # . . . . . # . . . . . . # . . . . . . . . # . . . . . d . . . . . . . . . # # . . . . . . # # . . . . . . . #
. . # # . . # . . . . . # . . # # # . # # . . . # . . . . . # . # . # . . . . # # . . . . . . # . . . . . . # . . . . . . . # # # . . . . .
# # # # . . . # . # . # . . . # . . . . . . . # # # . . . . . . . . . . . . # . # # . . # # . . . . # . . . . . . . . . # # . . . . . . # .
. . # . . # # # . . . # . . . . . . . . . . . . . # . . . . . . . . # . . . # . . . . . . . # . . # . . . . . . . # # . . . . . # . . . . .
