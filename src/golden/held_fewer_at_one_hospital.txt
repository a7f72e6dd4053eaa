2027-03-01 to 2027-04-09, after 20 days of warm-up. One run, with seed 4.
Scarce types: red O-.

                         all  mixed
Units needed             116    116
Units short               20      7
  in the worst run        20      7
Patients short            16      6
Hospital days uncovered    2      0
Units expired             69     59
  at the center            0      0
Shipments                 68     69
Units returned             0      0
Substitutes issued         0     13
Scarce units issued       30     43
  as substitutes           0     13
Scarce units expired      48     38

On hand at the start      45     44
+ collected              174    174
- issued                  96    109
- discarded               69     59
= stocked at the end      48     44
  and traveling            6      6

Site     Policy  Needed  Short  Expired  Returned  Uncovered days  Shipments in  Scarce issued
center   all          0      0        0         0               0             0              0
         mixed        0      0        0         0               0             0              0
Brandon  all         86     19       14         0               2            34             22
         mixed       86      7        8         0               0            33             34
Gillam   all         30      1       55         0               0            34              8
         mixed       30      0       51         0               0            36              9
