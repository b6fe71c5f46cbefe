  tick  machines  groups  fatal  temporary  peak  partners  fragile   lost   copied  step
     0        12       8      0          0     0         0        0      0        0  join 12
     0        12       8      0          0     0         0      680      0        0  write 680
   186        12       8      8          0     8         4        0      0     1360  settle
   186        11       7      6          0     8       3-4      170      0     1360  fail 5
   216        11       7     14          7    14      4-10       89      0     1485  run 30
   370        11       7      7          0    15       2-4        0      0     1680  settle
   370        13       9      7          1     7       0-4        0      0     1680  join 2
   543        13       9      9          0    10       4-6        0      0     2168  settle
   543        13       7      9          2     9       4-6        0      0     2168  retire 1
   543        13       7      9          2     9       4-6        0      0     2168  cut 13
   843        13       7      7          0     9       2-9        0      0     2523  run 300
   843        13       7      7          0     7       2-9        0      0     2523  heal
   918        12       7      7          0     7       2-4        0      0     2523  settle

Fatal trios: 7 of 220 possible, and 15 at the peak.
With the same blocks scattered at random: about 210.
