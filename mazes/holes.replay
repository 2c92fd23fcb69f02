Solved in 31 tilts and 86.748 s, with motors that turn 10°/s and sensors 80 ms late.

a  b  c  d  .  .  .  .  .  .  .  .  .  .  .  .  .  .  .  .  .  .  .  .  .  .  .  .  .  .  .
#  #  #  #  O  O  O  O  O  O  O  O  O  O  O  O  O  O  O  O  O  O  O  O  O  O  O  .  .  .  .
.  .  .  .  .  .  .  .  .  .  .  .  .  .  .  .  .  .  .  .  .  .  .  .  .  .  .  .  .  .  .
.  .  .  .  O  O  O  O  O  O  O  O  O  O  O  O  O  O  O  O  O  O  O  O  O  O  O  #  #  #  #
.  .  .  .  .  .  .  .  .  .  .  .  .  .  .  .  .  .  .  .  .  .  .  .  .  .  .  .  .  .  .
#  #  #  #  O  O  O  O  O  O  O  O  O  O  O  O  O  O  O  O  O  O  O  O  O  O  O  .  .  .  .
.  .  .  .  .  .  .  .  .  .  .  .  .  .  .  .  .  .  .  .  .  .  .  .  .  .  .  .  .  .  .
.  .  .  .  O  O  O  O  O  O  O  O  O  O  O  O  O  O  O  O  O  O  O  O  O  O  O  #  #  #  #
.  .  .  .  .  .  .  .  .  .  .  .  .  .  .  .  .  .  .  .  .  .  .  .  .  .  .  .  .  .  .
#  #  #  #  O  O  O  O  O  O  O  O  O  O  O  O  O  O  O  O  O  O  O  O  O  O  O  .  .  .  .
.  .  .  .  .  .  .  .  .  .  .  .  .  .  .  .  .  .  .  .  .  .  .  .  .  .  .  .  .  .  .
.  .  .  .  O  O  O  O  O  O  O  O  O  O  O  O  O  O  O  O  O  O  O  O  O  O  O  #  #  #  #
.  .  .  .  .  .  .  .  .  .  .  .  .  .  .  .  .  .  .  .  .  .  .  .  .  .  .  .  .  .  .
#  #  #  #  O  O  O  O  O  O  O  O  O  O  O  O  O  O  O  O  O  O  O  O  O  O  O  .  .  .  .
.  .  .  .  .  .  .  .  .  .  .  .  .  .  .  .  .  .  .  .  .  .  .  .  .  .  .  .  .  .  .
.  .  .  .  O  O  O  O  O  O  O  O  O  O  O  O  O  O  O  O  O  O  O  O  O  O  O  #  #  #  #
.  .  .  .  .  .  .  .  .  .  .  .  .  .  .  .  .  .  .  .  .  .  .  .  .  .  .  .  .  .  .
#  #  #  #  O  O  O  O  O  O  O  O  O  O  O  O  O  O  O  O  O  O  O  O  O  O  O  .  .  .  .
.  .  .  .  .  .  .  .  .  .  .  .  .  .  .  .  .  .  .  .  .  .  .  .  .  .  .  .  .  .  .
.  .  .  .  O  O  O  O  O  O  O  O  O  O  O  O  O  O  O  O  O  O  O  O  O  O  O  #  #  #  #
.  .  .  .  .  .  .  .  .  .  .  .  .  .  .  .  .  .  .  .  .  .  .  .  .  .  .  .  .  .  .
#  #  #  #  O  O  O  O  O  O  O  O  O  O  O  O  O  O  O  O  O  O  O  O  O  O  O  .  .  .  .
.  .  .  .  .  .  .  .  .  .  .  .  .  .  .  .  .  .  .  .  .  .  .  .  .  .  .  .  .  .  .
.  .  .  .  O  O  O  O  O  O  O  O  O  O  O  O  O  O  O  O  O  O  O  O  O  O  O  #  #  #  #
.  .  .  .  .  .  .  .  .  .  .  .  .  .  .  .  .  .  .  .  .  .  .  .  .  .  .  .  .  .  .
#  #  #  #  O  O  O  O  O  O  O  O  O  O  O  O  O  O  O  O  O  O  O  O  O  O  O  .  .  .  .
.  .  .  .  .  .  .  .  .  .  .  .  .  .  .  .  .  .  .  .  .  .  .  .  .  .  .  .  .  .  .
.  .  .  .  O  O  O  O  O  O  O  O  O  O  O  O  O  O  O  O  O  O  O  O  O  O  O  #  #  #  #
.  .  .  .  .  .  .  .  .  .  .  .  .  .  .  .  .  .  .  .  .  .  .  .  .  .  .  .  .  .  .
#  #  #  #  O  O  O  O  O  O  O  O  O  O  O  O  O  O  O  O  O  O  O  O  O  O  O  .  .  .  .
A  B  C  D  .  .  .  .  .  .  .  .  .  .  .  .  .  .  .  .  .  .  .  .  .  .  .  .  .  .  .

time (s)   tilt  east (°)  south (°)  gap (mm)      a      b      c      d
   0.000   east         8          0     10.00   1,28   1,29   1,30   1,31
   3.575  south         0          8     13.37   3,28   3,29   3,30   3,31
   5.425   west        -8          0      9.11    3,1    3,2    3,3    3,4
   8.997  south         0          8     13.38    5,1    5,2    5,3    5,4
  10.848   east         8          0      9.11   5,28   5,29   5,30   5,31
  14.419  south         0          8     13.38   7,28   7,29   7,30   7,31
  16.270   west        -8          0      9.11    7,1    7,2    7,3    7,4
  19.841  south         0          8     13.38    9,1    9,2    9,3    9,4
  21.692   east         8          0      9.11   9,28   9,29   9,30   9,31
  25.263  south         0          8     13.38  11,28  11,29  11,30  11,31
  27.114   west        -8          0      9.11   11,1   11,2   11,3   11,4
  30.685  south         0          8     13.38   13,1   13,2   13,3   13,4
  32.536   east         8          0      9.11  13,28  13,29  13,30  13,31
  36.107  south         0          8     13.38  15,28  15,29  15,30  15,31
  37.958   west        -8          0      9.11   15,1   15,2   15,3   15,4
  41.529  south         0          8     13.38   17,1   17,2   17,3   17,4
  43.380   east         8          0      9.11  17,28  17,29  17,30  17,31
  46.951  south         0          8     13.38  19,28  19,29  19,30  19,31
  48.802   west        -8          0      9.11   19,1   19,2   19,3   19,4
  52.373  south         0          8     13.38   21,1   21,2   21,3   21,4
  54.224   east         8          0      9.11  21,28  21,29  21,30  21,31
  57.795  south         0          8     13.38  23,28  23,29  23,30  23,31
  59.646   west        -8          0      9.11   23,1   23,2   23,3   23,4
  63.218  south         0          8     13.38   25,1   25,2   25,3   25,4
  65.069   east         8          0      9.11  25,28  25,29  25,30  25,31
  68.640  south         0          8     13.38  27,28  27,29  27,30  27,31
  70.491   west        -8          0      9.11   27,1   27,2   27,3   27,4
  74.062  south         0          8     13.38   29,1   29,2   29,3   29,4
  75.913   east         8          0      9.11  29,28  29,29  29,30  29,31
  79.484  south         0          8     13.38  31,28  31,29  31,30  31,31
  81.335   west        -8          0      9.70   31,1   31,2   31,3   31,4
  84.906  level         0          0     17.34

Narrowest escapes, from a marble's center to a hole's rim:
   9.11 mm  marble d at 22.386 s, by the hole at row 10, column 5
   9.11 mm  marble a at 38.652 s, by the hole at row 16, column 27
   9.11 mm  marble a at 60.340 s, by the hole at row 24, column 27
   9.11 mm  marble a at 16.964 s, by the hole at row 8, column 27
   9.11 mm  marble a at 27.808 s, by the hole at row 12, column 27

The search kept 67 arrangements in 1,572 bytes.
