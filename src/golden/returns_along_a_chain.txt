date,event,site,other_site,product,unit,type,expires,patient_type,units_short
2027-07-01,collected,center,,red,0,O-,2027-07-09,,
2027-07-01,shipped,center,North,red,0,O-,2027-07-09,,
2027-07-03,arrived,North,center,red,0,O-,2027-07-09,,
2027-07-04,shipped,North,Town,red,0,O-,2027-07-09,,
2027-07-07,arrived,Town,North,red,0,O-,2027-07-09,,
2027-07-08,shipped,Town,City,red,0,O-,2027-07-09,,
2027-07-09,arrived,City,Town,red,0,O-,2027-07-09,,
2027-07-10,discarded,City,,red,0,O-,2027-07-09,,
