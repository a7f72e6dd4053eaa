date,event,site,other_site,product,unit,type,expires,patient_type,units_short
2027-07-01,collected,center,,red,0,O-,2027-07-06,,
2027-07-01,shipped,center,Town,red,0,O-,2027-07-06,,
2027-07-01,uncovered,Town,,,,,,,
2027-07-02,collected,center,,red,1,O-,2027-07-07,,
2027-07-02,collected,center,,red,2,O-,2027-07-07,,
2027-07-02,arrived,Town,center,red,0,O-,2027-07-06,,
2027-07-03,collected,center,,red,3,O-,2027-07-08,,
2027-07-03,collected,center,,red,4,O-,2027-07-08,,
2027-07-05,collected,center,,red,5,O-,2027-07-10,,
2027-07-05,shipped,center,Town,red,3,O-,2027-07-08,,
2027-07-06,collected,center,,red,6,O-,2027-07-11,,
2027-07-06,arrived,Town,center,red,3,O-,2027-07-08,,
2027-07-07,discarded,Town,,red,0,O-,2027-07-06,,
2027-07-07,collected,center,,red,7,O-,2027-07-12,,
2027-07-08,discarded,center,,red,1,O-,2027-07-07,,
2027-07-08,discarded,center,,red,2,O-,2027-07-07,,
2027-07-08,collected,center,,red,8,O-,2027-07-13,,
2027-07-08,collected,center,,red,9,O-,2027-07-13,,
2027-07-08,collected,center,,red,10,O-,2027-07-13,,
2027-07-08,shipped,center,Town,red,7,O-,2027-07-12,,
2027-07-09,discarded,center,,red,4,O-,2027-07-08,,
2027-07-09,discarded,Town,,red,3,O-,2027-07-08,,
2027-07-09,collected,center,,red,11,O-,2027-07-14,,
2027-07-09,arrived,Town,center,red,7,O-,2027-07-12,,
2027-07-09,issued,Town,,red,7,O-,2027-07-12,O-,
