date,event,site,other_site,product,unit,type,expires,patient_type,units_short
2027-03-01,collected,center,,red,0,O-,2027-03-05,,
2027-03-01,shipped,center,Gillam,red,0,O-,2027-03-05,,
2027-03-01,uncovered,Gillam,,,,,,,
2027-03-02,collected,center,,red,1,O-,2027-03-06,,
2027-03-02,collected,center,,red,2,O-,2027-03-06,,
2027-03-02,arrived,Gillam,center,red,0,O-,2027-03-05,,
2027-03-02,shipped,center,Gillam,red,1,O-,2027-03-06,,
2027-03-02,shipped,center,Gillam,red,2,O-,2027-03-06,,
2027-03-02,uncovered,Gillam,,,,,,,
2027-03-03,arrived,Gillam,center,red,1,O-,2027-03-06,,
2027-03-03,arrived,Gillam,center,red,2,O-,2027-03-06,,
2027-03-03,uncovered,Gillam,,,,,,,
2027-03-03,short,Gillam,,red,,,,O+,3
2027-03-04,collected,center,,red,3,O-,2027-03-08,,
2027-03-04,shipped,center,Gillam,red,3,O-,2027-03-08,,
2027-03-04,issued,Gillam,,red,0,O-,2027-03-05,O+,
2027-03-04,short,Gillam,,red,,,,O+,2
