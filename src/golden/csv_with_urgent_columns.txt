policy,seed,collected,needed,short,patients_short,uncovered_days,issued,substitutes,expired,shipments,returned,scarce_issued,scarce_substitutes,scarce_expired,opening_stocked,opening_traveling,closing_stocked,closing_traveling,urgent_by_road,flights,urgent_units
"lean, daily",0,16,31,15,15,3,16,5,2,12,0,9,0,2,9,0,7,0,0,0,0
"lean, daily",1,24,21,6,6,6,15,2,1,11,0,8,0,1,6,0,12,2,0,0,0
no floor,0,16,31,15,15,3,16,5,2,12,0,9,0,2,9,0,7,0,0,0,0
no floor,1,24,21,6,6,6,15,2,1,11,0,8,0,1,6,0,12,2,0,0,0
