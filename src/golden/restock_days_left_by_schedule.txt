policy,seed,collected,needed,short,patients_short,uncovered_days,issued,substitutes,expired,shipments,returned,scarce_issued,scarce_substitutes,scarce_expired,opening_stocked,opening_traveling,closing_stocked,closing_traveling
twice,4294967295,711,121,0,0,1,121,0,584,35,0,121,0,584,96,0,94,8
twice 0,4294967295,711,121,64,64,60,57,0,643,35,0,57,0,643,96,0,99,8
weekly,4294967295,711,121,10,10,5,111,0,596,18,0,111,0,596,95,0,91,8
weekly 6,4294967295,711,121,10,10,5,111,0,596,18,0,111,0,596,95,0,91,8
daily,4294967295,711,121,1,1,2,120,0,582,118,0,120,0,582,88,8,97,8
