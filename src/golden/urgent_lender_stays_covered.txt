policy,seed,collected,needed,short,patients_short,uncovered_days,issued,substitutes,expired,shipments,returned,scarce_issued,scarce_substitutes,scarce_expired,opening_stocked,opening_traveling,closing_stocked,closing_traveling,urgent_by_road,flights,urgent_units
covered,1,8,0,0,0,0,0,0,0,3,0,0,0,0,0,0,8,0,1,0,2
reserved,1,8,0,0,0,0,0,0,0,3,0,0,0,0,0,0,8,0,1,0,1
alone,1,8,0,0,0,0,0,0,0,3,0,0,0,0,0,0,8,0,1,0,1
off,1,8,0,0,0,0,0,0,0,1,0,0,0,0,0,0,8,0,0,0,0
