date,event,site,other_site,product,unit,type,expires,patient_type,units_short
2027-03-01,collected,center,,red,0,O-,2027-03-06,,
2027-03-01,collected,center,,red,1,O-,2027-03-06,,
2027-03-01,collected,center,,red,2,O-,2027-03-06,,
2027-03-01,collected,center,,red,3,O+,2027-03-06,,
2027-03-01,shipped,center,Thompson,red,2,O-,2027-03-06,,
2027-03-01,shipped,center,Thompson,red,1,O-,2027-03-06,,
2027-03-01,shipped,center,Thompson,red,0,O-,2027-03-06,,
2027-03-01,shipped,center,Thompson,red,3,O+,2027-03-06,,
2027-03-01,arrived,Thompson,center,red,2,O-,2027-03-06,,
2027-03-01,arrived,Thompson,center,red,1,O-,2027-03-06,,
2027-03-01,arrived,Thompson,center,red,0,O-,2027-03-06,,
2027-03-01,arrived,Thompson,center,red,3,O+,2027-03-06,,
2027-03-02,rushed,Thompson,Gillam,red,0,O-,2027-03-06,,
2027-03-02,arrived,Gillam,Thompson,red,0,O-,2027-03-06,,
2027-03-03,shipped,Thompson,Winnipeg,red,2,O-,2027-03-06,,
2027-03-03,shipped,Thompson,Winnipeg,red,1,O-,2027-03-06,,
2027-03-03,arrived,Winnipeg,Thompson,red,2,O-,2027-03-06,,
2027-03-03,arrived,Winnipeg,Thompson,red,1,O-,2027-03-06,,
