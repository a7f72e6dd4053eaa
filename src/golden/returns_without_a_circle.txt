policy,seed,collected,needed,short,patients_short,uncovered_days,issued,substitutes,expired,shipments,returned,scarce_issued,scarce_substitutes,scarce_expired,opening_stocked,opening_traveling,closing_stocked,closing_traveling
chain,1,453,322,35,35,8,287,0,120,306,216,139,0,59,0,0,41,5
by type,1,453,322,33,33,5,289,0,115,248,68,139,0,65,0,0,45,4
replaced,1,453,322,39,39,7,283,0,125,259,135,139,0,60,0,0,39,6
plain,1,453,322,39,39,7,283,0,125,259,135,139,0,60,0,0,39,6
