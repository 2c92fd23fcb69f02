// These marbles share the corridors, but seldom trade places.
. # . . . . . . . . . . . # . . . . . # . . . . . . . . . . . # . . . . . . . . . # . . . . . . . . . # . . . . . . . . . . .
. # # # . # # # # # # # . # . # # # . # . # . # # # # # # # # # . # # # # # . # # # . # . # # # # # # # . # # # . # # # # # .
. # . . . # . . . # . . . # . . . # . . . # . . . # . . . . . . . . . . . # . . . . . # . # . . . . . . . # . # . . . . . # .
. # . # # # # # . # . # # # # # . # # # # # # # . # . # # # # # # # # # # # # # # # # # . # . # # # # # # # . # # # # # . # .
. . . # . . . . . # . . . . . # . # . . . . . # . # . . . # . . . # . . . . . . . . . . . # . . . . . . . # . . . # . . . # .
# # # # . # . # # # # # # # . # . # . # # # . # . # # # . # # # . # . # # # # # # # # # . # # # # # # # . # . # . # . # # # #
. # . . . # . . . # . . . # . # . # . . . # . # . . . # . . . . . # . . . . . . . . . # . . . . . . . # . # . # . # . . . . .
. # . # # # # # . # . # . # . # # # # # . # . # # # . # # # # # . # # # # # # # # # . # # # # # # # # # . # . # . # # # # # .
. . . # . . . # . . . # . . . # . . . # . # . . . # . . . # . . . # . # . . . . . # . # . . . # . . . . . # . # . . . . . # .
. # # # # # . # # # # # # # # # . # . # . # # # . # . # # # . # # # . # . # # # . # . # . # . # . # # # # # # # # # . # # # .
. # . . . . . # . . . . . . . . . # . . . # . # . # . . . # . # . . . # . . . # . . . # . # . . . # . . . . . . . # . # . . .
. # # # . # . # # # # # . # . # # # # # # # . # . # # # . # . # . # # # # # . # # # # # . # # # # # . # . # # # . # . # . # #
. # . . . # . . . . . # . # . # . # . . . . . # . . . # . # . # . . . . . # . . . . . # . # . . . . . # . . . # . . . # . . .
. # . # # # # # # # . # # # . # . # . # . # . # # # . # . # . # # # . # # # # # # # . # . # # # . # # # # # . # # # . # # # .
. . . # . . . . . # . . . . . # . . . # . # . # . # . # . # . . . # . . . # . . . . . # . . . # . # . . . # . . . # . # . . .
# # # # # # # # . # # # # # # # # # . # . # . # . # . # . # # # . # . # . # . # # # # # # # . # . # . # # # # # . # . # . # #
. . . . . . . . . . . # . . . . . # . # . # . . . # . # . . . # . # . # . # . . . . . . . . . # . . . # . . . # . # . # . . .
# # . # . # # # # # # # . # . # . # # # . # # # . # . # . # . # . # # # . # # # # # # # # # # # # # # # . # . # . # . # # # .
. . . # . # . . . . . . . # . # . . . # . # . . . # . # . # . # . . . # . . . # . . . . . . . . . . . . . # . # . # . . . # .
. # # # # # . # # # # # # # . # # # . # C # # # # # . # . # . # # # . # . # . # . # . # # # # # . # # # # # . # . # # # # # .
. # . . . . . # . # . . . . . # . # . # . # . . . . . # . # . . . # . . . # . # . # . # . . . . . # . . . # . # . # . . . # .
. # . # # # # # . # . # # # # # . # . # . # . # # # # # . # # # . # # # # # . # # # . # # # # # # # . # . # . # . # . # . # .
. . . # . . . . . # . . . # . # . . . . D # . # . # . . . . . # . . . # . # . . . # . . . . . . . # . # . # . # . # . # . . .
. # # # . # # # # # # # . # . # . # # # # # . # . # . # # # . # # # . # . # # # . # . # # # # # . # . # . # . # . # . # # # .
. # . . . # . . . . . # . # . . . # . . . . . # . # . # . # . . . # . . . # . . . # . # . . . . . # . # . # . . . # . . . # .
. # # # . # . # # # . # . # . # # # . # # # # # . # . # B # # # . # # # . # . # # # # # . # # # # # . # . # # # . # # # . # .
. . . # . # . # . . . . . # . # . . . # . . . . . # . . . # . # b . . # . # . c . . . # . # . . . . . # . . . # . # . . . # .
# # . # . # . # # # # # # # # # . # # # . # # # . # # # . # . # # # . # # # # # # # . # . # . # # # # # # # . # # # . # # # #
. . . # . # . . . # . . . . . . . # . . . # . . . . . # . . . # . # . # . . . # . . . # . # . . . # . . . # . . . # . . . . .
. # # # . # # # . # . # # # # # # # . # # # . # # # . # # # . # . # . # . # . # . # # # . # # # . # # # . # # # . # # # # # .
. # . . . . . # . # . # . # . . . . . # . # . . . # . # . . . # . # . . . # . # . # . . . # . . . # . . . . . # . . . . . . .
. # # # # # . # . # . # . # . # # # # # . # # # . # . # . # # # . # # # # # . # . # . # . # . # # # . # # # # # . # # # # # #
. # . . . . . # . . . # . # . # . . . # . . . # . # . # . . . . . # . . . # . # . . . # . # . . . # . # . . . . . # . . . . .
. # . # # # . # # # # # . # . # . # . # . # . # . # . # # # # # . # # # . # . # # # . # # # # # . # . # . # # # # # . # # # .
. # . . . # . . . # . . . # . . . # . # . # . # . # . . . . . # . . . . . # . # . . . # . . . # . # . # . # . # . . . # . # .
. # . # . # # # . # . # . # # # # # . # . # . # . # # # # # . # # # # # . # . # . # # # . # . # . # . # . # . # . # # # . # .
. # . # . # . # . # . # . . . # . . . # . # . # . . . . . # . . . # . # . # . . . # . . . # . . . # . # . . . # . # . . . # .
. # # # . # . # . # # # # # . # . # # # # # . # # # # # . # # # . # . # . # # # # # . # # # # # # # . # # # . # . # . # # # .
. . . # . # . . . . . . . # . # . . . . . . . . . # . # . . . # . . . # . # . . . # . . . # . # . . . # . . . # . . . # . . .
# # . # . # # # # # # # . # . # # # # # # # # # . # . # # # . # # # # # . # . # . # # # . # . # . # . # . # # # # # A # . # .
. # . # . . . # . . . # . # . . . . . . . . . # . . . # . # . . . . . . . # . # . # . . . # . . . # . . . . . # . . . # . # .
. # . # # # . # . # # # . # . # # # # # . # # # # # . # . # # # # # # # # # # # . # . # # # . # # # # # # # # # . # # # . # .
. # . . . . . # . # . . . # . # . . . # . . . . . # . # . . . . . . . # . . . . . # . . . # . . . # . . . # . . . # . # . # .
. # # # # # # # . # . # # # . # d # . # # # . # . # . # . # # # # # . # . # # # # # # # . # # # # # . # . # . # # # . # . # .
. . . . . . . # . # . # . # . . . # . # . # . # . # . . . # . . . # . # . # . . . . . # . . . . . . . # . # . . . # . # . # .
. # . # # # . # . # . # . # # # # # . # . # . # # # # # # # # # . # . # . # . # . # . # # # # # # # # # . # # # . # . # . # #
. # . . . # . . . # . # . . . . . . . # . # . # . . . . . . . # . # . # . . . # . # . . . # . . . . . # . # . . . # . # . . .
. # # # . # # # # # . # # # # # . # # # . # . # . # # # . # . # . # . # # # # # . # # # # # . # . # # # . # . # # # . # # # .
. . . # . . . . . # . . . . . # . . . # . # . # . # . # . # . . . # . . . # . . . # . . . . . # . . . # . . . # . . . . . # .
# # . # # # # # . # # # # # . # # # . # . # . # . # . # . # # # . # # # . # . # . # . # # # # # # # . # # # # # . # . # . # .
. . . # . . . # . . . . . # . . . # . . . # . # . # . # . # . . . # . . . # . # . # . . . . . . . # . . . . . . . # . # . # .
. # # # # # . # . # # # # # # # . # # # . # . # . # . # . # . # # # . # # # . # # # # # . # # # # # # # # # . # # # . # # # .
. # . . . . . # . . . . . . . . . # . . . # . . . . . # . # . . . # . # . . . . . . . . . # . . . . . . . # . . . # . # . . .
. # . # . # . # # # # # # # # # # # # # # # # # # # . # . # # # # # . # # # # # . # # # # # . # # # # # . # . # # # . # . # .
. # . # . # . # . . . . . . . . . . . # . . . . . # . # . . . . . . . . . . . # . . . . . # . # . . . # . # . # . . . # . # .
. # # # . # # # . # . # # # # # # # . # . # # # . # . # # # # # # # # # # # . # # # # # # # . # . # # # . # # # . # . # . # .
. . . # . . . . . # . . . # . . . # . . . # . # . # . . . . . . . # . . . # . . . . . . . . . # . . . . . . . . . # . # . # .
# # . # . # # # # # # # . # . # # # # # # # . # . # # # . # # # # # . # . # # # # # # # # # . # # # # # # # # # # # # # . # #
. # . # . # . . . . . . . # . . . . . . . . . # . # . . . # . . . . . # . . . # . . . . . . . # . . . . . # . . . . . # . . .
. # . # # # . # # # # # # # . # # # # # . # # # . # . # # # . # # # # # # # . # # # # # # # # # . # # # . # . # # # . # # # .
. # . . . # . # . . . # . . . # . . . # . . . # . # . . . # . # . . . . . # . . . # . . . . . # . # . # . # . . a # . # . . .
. # # # . # . # . # # # . # # # # # . # # # . # . # # # # # . # . # . # # # # # . # . # # # . # . # . # . # # # . # . # . # .
. . . . . . . # . . . . . . . . . . . . . # . . . . . . . . . # . # . . . . . . . . . # . . . . . # . . . . . . . # . . . # .
