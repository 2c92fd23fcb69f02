// Marble a only survives clockwise tilts. The others go around loops of different lengths, so they
// only reach their goals together after 150,000 tilts, and their starts after 4,900,896.
# # # O # # # # # # . # # # # # # # # . # # # # # # # # # . # # # # # # # # # . . # # # # # # # # # # # # . # # # # # # . # # # . # # # # # #
O aA . . # # # # . # . . . . # # # . # . # # # # # # # # # . D . # # # # # . # . . . . . . # # # # # # . # . . . . # # # . . . # . g . . # # #
# . # . # # # # . . . . # # # # # . # . . . . . # # # # . . . # # # # # # . # # . . # # # # # # # # # . . . . . # # # . . . # # . . . . # # #
# . . . O # b . . . # . # # # # # . # . # # . # # # # # # # . . . # # # # . . . . . # # # # # # # # F . . # . . # # # # # . . . . . # # . # #
# O # # # # # # # . . . . . # # # . . . . # . C . # # # # d . . # # # # . . . # # . E . # # # # # # # # . # # # # # . . . . . # # . # # . G .
# # # # # # # B . . . . . # # # c . . # . . . . # # # # . . # . . . # # # # . # . . . # # # # # # # . # . . . . . # # # # # . . # . . . . . #
# # # # # # # # # # # . . # # # # # . . . . # . # # # # . . . . . # # # # # . . . # . e . # # # . # . f . . # # # # # # # # # . . . . . # . #
# # # # # # # # # # # # . # # # # # # . . . # # # # . . . . . # . # # # # . . . # . . . # # # # . . . . # . . . # # . . . . . . . # # . # . #
# # # # # # # # # # # # # # # # # # # # # . # # # # # # # # . # . # # # # # # . # # # . # # . . . . # . # . . # # # # # # # # # . # # # # . #
# # # # # # # # # # # # # # # # # # # # # # # # # # # # # # # # # # # # # # # # # # # # # # # # # . # # . . . # # # # # # # . # . . . . . # #
# # # # # # # # # # # # # # # # # # # # # # # # # # # # # # # # # # # # # # # # # # # # # # # # # . # # # # . # # # # # # # . . . . # # # # #
# # # # # # # # # # # # # # # # # # # # # # # # # # # # # # # # # # # # # # # # # # # # # # # # # # # # # # # # # # # # # . . . # . # # # # #
# # # # # # # # # # # # # # # # # # # # # # # # # # # # # # # # # # # # # # # # # # # # # # # # # # # # # # # # # # # # # # # . # # # # # # #
