2027-07-01 to 2027-07-30, after 10 days of warm-up. One run, with seed 1.
Scarce types: red O-, red B-.

                           p
Units needed             148
Units short               19
  in the worst run        19
Patients short            19
Hospital days uncovered   30
Units expired             86
  at the center           29
Shipments                 30
Units returned             0
Substitutes issued         0
Scarce units issued       36
  as substitutes           0
Scarce units expired      28

On hand at the start      31
+ collected              265
- issued                 129
- discarded               86
= stocked at the end      81
  and traveling            0

Site    Policy  Needed  Short  Expired  Returned  Uncovered days  Shipments in  Scarce issued
center  p            0      0       29         0               0             0              0
City    p          148     19       57         0              30            30             36
