date,event,site,other_site,product,unit,type,expires,patient_type,units_short
2028-01-03,collected,center,,red,0,O-,2028-01-13,,
2028-01-03,collected,center,,red,1,O-,2028-01-13,,
2028-01-03,collected,center,,red,2,O-,2028-01-13,,
2028-01-03,collected,center,,red,3,O-,2028-01-13,,
2028-01-03,collected,center,,red,4,O-,2028-01-13,,
2028-01-03,collected,center,,red,5,O-,2028-01-13,,
2028-01-03,shipped,center,City,red,0,O-,2028-01-13,,
2028-01-03,shipped,center,Town,red,1,O-,2028-01-13,,
2028-01-03,shipped,center,City,red,2,O-,2028-01-13,,
2028-01-03,shipped,center,Town,red,3,O-,2028-01-13,,
2028-01-03,shipped,center,City,red,4,O-,2028-01-13,,
2028-01-03,shipped,center,Town,red,5,O-,2028-01-13,,
2028-01-03,arrived,City,center,red,0,O-,2028-01-13,,
2028-01-03,arrived,Town,center,red,1,O-,2028-01-13,,
2028-01-03,arrived,City,center,red,2,O-,2028-01-13,,
2028-01-03,arrived,Town,center,red,3,O-,2028-01-13,,
2028-01-03,arrived,City,center,red,4,O-,2028-01-13,,
2028-01-03,arrived,Town,center,red,5,O-,2028-01-13,,
2028-01-04,collected,center,,red,6,O-,2028-01-14,,
2028-01-04,collected,center,,red,7,O-,2028-01-14,,
2028-01-04,rushed,Town,North,red,5,O-,2028-01-13,,
2028-01-04,rushed,City,North,red,4,O-,2028-01-13,,
2028-01-04,rushed,City,North,red,2,O-,2028-01-13,,
2028-01-04,shipped,center,City,red,6,O-,2028-01-14,,
2028-01-04,shipped,center,City,red,7,O-,2028-01-14,,
2028-01-04,arrived,North,Town,red,5,O-,2028-01-13,,
2028-01-04,arrived,City,center,red,6,O-,2028-01-14,,
2028-01-04,arrived,City,center,red,7,O-,2028-01-14,,
