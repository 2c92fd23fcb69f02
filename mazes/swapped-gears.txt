// This is the board of gears.txt with five marbles. The goals of b and c are in each other's rooms.
# # # O # # # # # # . # # # # # # # # . # # # # # # # # # . # # # # # # # # # . . # # # # # # # # # # # # . # # # # # # . # # # . # # # # # #
O aA . . # # # # . # . . . . # # # . # . # # # # # # # # # . C . # # # # # . # . . . . . . # # # # # # . # . . . . # # # . . . # . e . . # # #
# . # . # # # # . . . . # # # # # . # . . . . . # # # # . . . # # # # # # . # # . . # # # # # # # # # . . . . . # # # . . . # # . . . . # # #
# . . . O # . . . . # . # # # # # . # . # # . # # # # # # # . . . # # # # . . . . . # # # # # # # # D . . # . . # # # # # . . . . . # # . # #
# O # # # # # # # . . . . . # # # . . . . # . . . # # # # b . . # # # # . . . # # . B . # # # # # # # # . # # # # # . . . . . # # . # # . E .
# # # # # # # . . . . . . # # # . . . # . . . . # # # # . . # . . . # # # # . # . . . # # # # # # # . # . . . . . # # # # # . . # . . . . . #
# # # # # # # # # # # . . # # # # # . . . . # . # # # # . . . . . # # # # # . . . # . c . # # # . # . d . . # # # # # # # # # . . . . . # . #
# # # # # # # # # # # # . # # # # # # . . . # # # # . . . . . # . # # # # . . . # . . . # # # # . . . . # . . . # # . . . . . . . # # . # . #
# # # # # # # # # # # # # # # # # # # # # . # # # # # # # # . # . # # # # # # . # # # . # # . . . . # . # . . # # # # # # # # # . # # # # . #
# # # # # # # # # # # # # # # # # # # # # # # # # # # # # # # # # # # # # # # # # # # # # # # # # . # # . . . # # # # # # # . # . . . . . # #
# # # # # # # # # # # # # # # # # # # # # # # # # # # # # # # # # # # # # # # # # # # # # # # # # . # # # # . # # # # # # # . . . . # # # # #
# # # # # # # # # # # # # # # # # # # # # # # # # # # # # # # # # # # # # # # # # # # # # # # # # # # # # # # # # # # # # . . . # . # # # # #
# # # # # # # # # # # # # # # # # # # # # # # # # # # # # # # # # # # # # # # # # # # # # # # # # # # # # # # # # # # # # # # . # # # # # # #
