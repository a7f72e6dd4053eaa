2027-07-01 to 2027-07-10, after 5 days of warm-up. Means of 25 runs, with seeds 26 to 50.
Scarce types: red O-.

                            p
Units needed              2.9
Units short              <0.1
  in the worst run          1
Patients short           <0.1
Hospital days uncovered   0.0
Units expired             8.9
  at the center           3.8
Shipments                 5.0
Units returned            0.0
Substitutes issued        0.0
Scarce units issued       2.9
  as substitutes          0.0
Scarce units expired      8.9

On hand at the start     14.7
+ collected              29.6
- issued                  2.9
- discarded               8.9
= stocked at the end     32.5
  and traveling           0.0

Type    Policy  Needed  Short  Expired  Returned  Collected  Issued  As substitutes
red O-  p          2.9   <0.1      8.9       0.0       29.6     2.9             0.0
