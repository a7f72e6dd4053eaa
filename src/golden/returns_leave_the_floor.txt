date,event,site,other_site,product,unit,type,expires,patient_type,units_short
2028-01-03,collected,center,,red,0,O-,2028-01-05,,
2028-01-03,collected,center,,red,1,O-,2028-01-05,,
2028-01-03,collected,center,,red,2,O-,2028-01-05,,
2028-01-03,collected,center,,red,3,O-,2028-01-05,,
2028-01-03,rushed,center,North,red,3,O-,2028-01-05,,
2028-01-03,rushed,center,North,red,2,O-,2028-01-05,,
2028-01-03,shipped,center,North,red,1,O-,2028-01-05,,
2028-01-03,shipped,center,North,red,0,O-,2028-01-05,,
2028-01-03,arrived,North,center,red,1,O-,2028-01-05,,
2028-01-03,arrived,North,center,red,0,O-,2028-01-05,,
2028-01-04,collected,center,,red,4,O-,2028-01-06,,
2028-01-04,arrived,North,center,red,3,O-,2028-01-05,,
2028-01-04,arrived,North,center,red,2,O-,2028-01-05,,
2028-01-04,shipped,North,City,red,1,O-,2028-01-05,,
2028-01-04,shipped,North,City,red,0,O-,2028-01-05,,
2028-01-04,arrived,City,North,red,1,O-,2028-01-05,,
2028-01-04,arrived,City,North,red,0,O-,2028-01-05,,
2028-01-05,rushed,center,North,red,4,O-,2028-01-06,,
