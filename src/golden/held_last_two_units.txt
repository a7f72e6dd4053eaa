date,event,site,other_site,product,unit,type,expires,patient_type,units_short
2027-03-01,collected,center,,red,0,O-,2027-03-11,,
2027-03-01,collected,center,,red,1,O-,2027-03-11,,
2027-03-01,shipped,center,Gillam,red,0,O-,2027-03-11,,
2027-03-01,shipped,center,Gillam,red,1,O-,2027-03-11,,
2027-03-01,arrived,Gillam,center,red,0,O-,2027-03-11,,
2027-03-01,arrived,Gillam,center,red,1,O-,2027-03-11,,
2027-03-01,uncovered,Gillam,,,,,,,
2027-03-02,collected,center,,red,2,O-,2027-03-12,,
2027-03-02,collected,center,,red,3,O-,2027-03-12,,
2027-03-02,shipped,center,Gillam,red,2,O-,2027-03-12,,
2027-03-02,shipped,center,Gillam,red,3,O-,2027-03-12,,
2027-03-02,arrived,Gillam,center,red,2,O-,2027-03-12,,
2027-03-02,arrived,Gillam,center,red,3,O-,2027-03-12,,
2027-03-02,issued,Gillam,,red,0,O-,2027-03-11,O+,
2027-03-02,issued,Gillam,,red,1,O-,2027-03-11,O+,
2027-03-02,short,Gillam,,red,,,,O+,1
