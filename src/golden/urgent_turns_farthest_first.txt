date,event,site,other_site,product,unit,type,expires,patient_type,units_short
2028-01-03,collected,center,,red,0,O-,2028-01-13,,
2028-01-03,collected,center,,red,1,O-,2028-01-13,,
2028-01-03,collected,center,,red,2,O-,2028-01-13,,
2028-01-03,collected,center,,red,3,O-,2028-01-13,,
2028-01-03,collected,center,,red,4,O-,2028-01-13,,
2028-01-03,flown,center,East,red,4,O-,2028-01-13,,
2028-01-03,flown,center,West,red,3,O-,2028-01-13,,
2028-01-03,flown,center,Town,red,2,O-,2028-01-13,,
2028-01-03,flown,center,East,red,1,O-,2028-01-13,,
2028-01-03,shipped,center,West,red,0,O-,2028-01-13,,
2028-01-03,arrived,East,center,red,4,O-,2028-01-13,,
2028-01-03,arrived,West,center,red,3,O-,2028-01-13,,
2028-01-03,arrived,Town,center,red,2,O-,2028-01-13,,
2028-01-03,arrived,East,center,red,1,O-,2028-01-13,,
