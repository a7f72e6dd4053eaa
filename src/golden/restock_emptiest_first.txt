date,event,site,other_site,product,unit,type,expires,patient_type,units_short
2027-07-01,collected,center,,red,0,O-,2027-07-06,,
2027-07-01,collected,center,,red,1,O-,2027-07-06,,
2027-07-01,collected,center,,red,2,O-,2027-07-06,,
2027-07-01,collected,center,,red,3,O-,2027-07-06,,
2027-07-01,collected,center,,red,4,O-,2027-07-06,,
2027-07-01,collected,center,,red,5,O-,2027-07-06,,
2027-07-01,shipped,center,North,red,0,O-,2027-07-06,,
2027-07-01,shipped,center,West,red,1,O-,2027-07-06,,
2027-07-01,shipped,center,East,red,2,O-,2027-07-06,,
2027-07-01,shipped,center,East,red,3,O-,2027-07-06,,
2027-07-01,shipped,center,North,red,4,O-,2027-07-06,,
2027-07-01,shipped,center,West,red,5,O-,2027-07-06,,
