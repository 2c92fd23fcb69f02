// No tilt could leave the marbles in these goals. Counting their arrangements takes gigabytes.
. . # . # . . # . . . . . # . . . . # . . . # # . . # . . . . . # . .
# . # . # . . . . . # . . . . . . . . . . . # # . # . . . . . . . . .
. . . . . . # . . F . . . . # # . . . . # . . . . . . . . . . . . . #
# . . . . . # # . . f . . . . . . . . . . . . # # . . # . . . . . . .
# . . . . . # . . . . # . . . # # . . . . . . . . # . # # . . . . d .
. . . . . . . # # . . # e # . . . . . . # . # . # . . . . . . . # . .
# . . . . . # . . # . . # . . . # . . . . . . . # . # . . # . . . . #
. # . # # . . . . . # . . # . . . # . . . # . . . . # # . . . . . . .
. # . # . # . . # . # . # . . . . . . # # . # . # # . # . . . . # . .
. # # . . . . . . . . . # . # . . # # . . . . . . . . . # . . b # # .
. . . . # . . . . . . . . . . # . . . . . . . . . . . . # # . . . . .
. # . . . . . . # # . . # # . . . . . . # . # . . . . . . . . . . . #
. . . # . . . . . . . . # . . . . . # . . . . # . . . # . . # . . . .
# # . . . . . . . . . . . . # E . . . . . . . . . . . . . . . . # . .
. . . . . . . . . # . . . . # . # . . . . . . . . . . . . # . # . . .
. . . . . . . # # . . . . . . . . . . . . . # . . . . . . . . . # . .
. . . . . # # # # . . . . # . . # . . . . . . # . . # . # . # . . . .
. . . . . . . . . . . . # . . . # . # # # . . . # . . # # . . . . . .
. a # . . # . # . # . . . . # # . . . # . . . . . # . . . . O . # . .
. . # . . . . . # . . . . . . # # . . . . . . . . . . . # . . . . . .
# . . . . . . # . . . # . . . . # # . . . . . . . D . . . . . . . . .
. . . . c . . . . . . . # . . . . . . . # . . . . . . . . . . . . # .
. . . . . . . # . . . # . # . . . . . . . # . . . . . . . # . . . . .
. . . . # . . # . . . . . . # . . . . # . . . . . # . . . # . # . . .
# . # . . . . # . . . # . . . . . . . . . . . . . . . . C . . . # . .
. # # . # . . . . # # . . . . # . . # . . . . . # . # . . . # # . . .
. . . . # . . . . # . # . . . . # # . . . . # # # . # . . . O # . . .
. . . # . . . . . . . . . . # # . . # # . . . . . . . # # . . . . . .
. . . . . . . . # . . . . . . # . . # . . . . . . . . . . # . . # . .
. . . . . . . . . . . . . . # . . . # . . . . . . . . . . . . # . . #
# . . . . . . . . . . . . . . # . . . . . . # . . . . . . . . # . # #
# . . # # . # . . # . . # . . . . . . . . . . . . . # # . . . # # # .
. . . . . . . # . . . . . . . . . . . . . . . . . # . . . . # # . . .
# . . . # . # # . . # . . . # . . . . . . # . . . # . . B . A . . . .
. # . . . . # . # . . . # . # . . . . . . . . . . . . # . . . . . # #
