2027-07-01 to 2027-07-30, after 10 days of warm-up. Means of 4 runs, with seeds 1 to 4.
Scarce types: red O+.

                         plain  full
Units needed              73.0  73.0
Units short                6.5   6.3
  in the worst run          13    12
Patients short             6.5   6.3
Hospital days uncovered    4.0   1.8
Units expired              8.5   9.3
  at the center            0.0   0.0
Shipments                 41.3  41.0
  urgent by road           0.0   2.0
  flights                  0.0   7.0
Urgent units               0.0  13.3
Units returned             0.0   3.0
Substitutes issued         8.5   3.8
Scarce units issued       42.3  44.8
  as substitutes           0.0   0.0
Scarce units expired       4.0   2.8

On hand at the start      10.5  12.0
+ collected               78.5  78.5
- issued                  66.5  66.8
- discarded                8.5   9.3
= stocked at the end      12.8  14.3
  and traveling            1.3   0.3

Site    Policy  Needed  Short  Expired  Returned  Uncovered days  Shipments in  Scarce issued  Urgent in  Urgent out
center  plain      0.0    0.0      0.0       0.0             0.0           0.0            0.0        0.0         0.0
        full       0.0    0.0      0.0       0.0             0.0           0.0            0.0        0.0        10.5
City    plain     59.0    5.5      0.0       0.0             3.3          25.3           34.8        0.0         0.0
        full      59.0    6.3      2.5       0.0             1.8          27.0           36.8        0.0         2.8
Town    plain     14.0    1.0      8.5       0.0             0.8          16.0            7.5        0.0         0.0
        full      14.0    0.0      6.8       3.0             0.0          14.0            8.0       13.3         0.0

Type    Policy  Needed  Short  Expired  Returned  Collected  Issued  As substitutes
red O-  plain     18.8    3.0      4.5       0.0       31.0    24.3             8.5
        full      18.8    0.5      6.5       2.0       31.0    22.0             3.8
red O+  plain     54.3    3.5      4.0       0.0       47.5    42.3             0.0
        full      54.3    5.8      2.8       1.0       47.5    44.8             0.0
