date,event,site,other_site,product,unit,type,expires,patient_type,units_short
2027-03-01,collected,center,,red,0,O-,2027-03-11,,
2027-03-01,collected,center,,red,1,O-,2027-03-11,,
2027-03-01,collected,center,,red,2,O-,2027-03-11,,
2027-03-01,collected,center,,red,3,O+,2027-03-11,,
2027-03-01,collected,center,,red,4,O+,2027-03-11,,
2027-03-01,shipped,center,Brandon,red,0,O-,2027-03-11,,
2027-03-01,shipped,center,Brandon,red,1,O-,2027-03-11,,
2027-03-01,shipped,center,Brandon,red,2,O-,2027-03-11,,
2027-03-01,shipped,center,Brandon,red,3,O+,2027-03-11,,
2027-03-01,shipped,center,Brandon,red,4,O+,2027-03-11,,
2027-03-01,arrived,Brandon,center,red,0,O-,2027-03-11,,
2027-03-01,arrived,Brandon,center,red,1,O-,2027-03-11,,
2027-03-01,arrived,Brandon,center,red,2,O-,2027-03-11,,
2027-03-01,arrived,Brandon,center,red,3,O+,2027-03-11,,
2027-03-01,arrived,Brandon,center,red,4,O+,2027-03-11,,
2027-03-01,issued,Brandon,,red,0,O-,2027-03-11,A+,
2027-03-01,issued,Brandon,,red,1,O-,2027-03-11,A+,
2027-03-01,issued,Brandon,,red,3,O+,2027-03-11,A+,
2027-03-01,short,Brandon,,red,,,,A+,1
