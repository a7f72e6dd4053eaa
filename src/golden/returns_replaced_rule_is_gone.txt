policy,seed,collected,needed,short,patients_short,uncovered_days,issued,substitutes,expired,shipments,returned,scarce_issued,scarce_substitutes,scarce_expired,opening_stocked,opening_traveling,closing_stocked,closing_traveling
last,1,834,784,0,0,0,784,0,0,442,41,784,0,0,18,1,69,0
both,1,834,784,0,0,0,784,0,0,442,41,784,0,0,18,1,69,0
