policy,seed,collected,needed,short,patients_short,uncovered_days,issued,substitutes,expired,shipments,returned,scarce_issued,scarce_substitutes,scarce_expired,opening_stocked,opening_traveling,closing_stocked,closing_traveling
free,4,174,116,0,0,0,116,20,49,65,0,50,20,28,35,3,42,5
all,4,174,116,20,16,2,96,0,69,68,0,30,0,48,43,2,48,6
zero,4,174,116,0,0,0,116,20,49,65,0,50,20,28,35,3,42,5
two,4,174,116,1,1,0,115,19,53,69,0,49,19,32,39,2,42,5
million,4,174,116,20,16,2,96,0,69,68,0,30,0,48,43,2,48,6
replaced,4,174,116,20,16,2,96,0,69,68,0,30,0,48,43,2,48,6
