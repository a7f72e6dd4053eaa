2028-01-03 to 2028-01-30, after 14 days of warm-up. One run, with seed 237.
Scarce types: red O-.

                         road  urgent
Units needed               78      78
Units short                14       5
  in the worst run         14       5
Patients short             14       5
Hospital days uncovered    12       0
Units expired              21      14
  at the center             2       1
Shipments                  29      39
  urgent by road            0       2
  flights                   0       8
Urgent units                0      10
Units returned              0       1
Substitutes issued          1       6
Scarce units issued        10      19
  as substitutes            1       6
Scarce units expired       19      12

On hand at the start       30      26
+ collected                81      81
- issued                   64      73
- discarded                21      14
= stocked at the end       26      20
  and traveling             0       0

Site    Policy  Needed  Short  Expired  Returned  Uncovered days  Shipments in  Scarce issued  Urgent in  Urgent out
center  road         0      0        2         0               0             0              0          0           0
        urgent       0      0        1         0               0             0              0          0           8
City    road        55      0       14         0               0            26              6          0           0
        urgent      55      0        9         0               0            26              6          0           2
North   road        23     14        5         0              12             3              4          0           0
        urgent      23      5        4         1               0            13             13         10           0
