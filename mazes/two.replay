Solved in 8 tilts and 12.267 s, with motors that turn 10°/s and sensors 80 ms late.

b  .  B  #  .
.  .  #  .  O
O  .  .  .  .
O  .  .  #  .
#  A  .  a  .

time (s)   tilt  east (°)  south (°)  gap (mm)       a       b
   0.000   west        -8          0     17.93     5,2  parked
   1.224  north         0         -8      9.11     1,2  parked
   2.779   east         8          0         -     1,3     1,2
   3.956  south         0          8      9.71  parked     5,2
   5.491   west        -8          0     17.80     1,1  parked
   6.786  north         0         -8      9.11  parked     1,2
   8.341   east         8          0         -     1,2     1,3
   9.518  south         0          8      9.71     5,2  parked
  11.053  level         0          0     18.15

Narrowest escapes, from a marble's center to a hole's rim:
   9.11 mm  marble b at 7.480 s, by the hole at row 4, column 1
   9.11 mm  marble a at 1.918 s, by the hole at row 4, column 1
   9.81 mm  marble a at 2.050 s, by the hole at row 3, column 1
   9.81 mm  marble b at 7.612 s, by the hole at row 3, column 1

The search kept 11 arrangements in 774 bytes.
