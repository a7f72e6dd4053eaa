date,event,site,other_site,product,unit,type,expires,patient_type,units_short
2028-01-03,collected,center,,red,0,O-,2028-01-13,,
2028-01-03,collected,center,,red,1,O-,2028-01-13,,
2028-01-03,rushed,center,North,red,1,O-,2028-01-13,,
2028-01-03,shipped,center,North,red,0,O-,2028-01-13,,
2028-01-03,uncovered,North,,,,,,,
2028-01-04,collected,center,,red,2,O-,2028-01-14,,
2028-01-04,arrived,North,center,red,1,O-,2028-01-13,,
2028-01-04,issued,North,,red,1,O-,2028-01-13,O-,
2028-01-05,collected,center,,red,3,O-,2028-01-15,,
2028-01-05,collected,center,,red,4,O-,2028-01-15,,
2028-01-05,flown,center,North,red,4,O-,2028-01-15,,
2028-01-05,arrived,North,center,red,4,O-,2028-01-15,,
2028-01-05,issued,North,,red,4,O-,2028-01-15,O-,
2028-01-06,collected,center,,red,5,O-,2028-01-16,,
2028-01-06,flown,center,North,red,5,O-,2028-01-16,,
2028-01-06,arrived,North,center,red,5,O-,2028-01-16,,
2028-01-06,issued,North,,red,5,O-,2028-01-16,O-,
2028-01-07,collected,center,,red,6,O-,2028-01-17,,
2028-01-07,arrived,North,center,red,0,O-,2028-01-13,,
