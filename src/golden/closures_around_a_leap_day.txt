date,event,site,other_site,product,unit,type,expires,patient_type,units_short
2028-02-27,collected,center,,red,0,O-,2028-03-01,,
2028-02-28,collected,center,,red,1,O-,2028-03-02,,
2028-02-29,collected,center,,red,2,O-,2028-03-03,,
2028-02-29,shipped,center,North,red,2,O-,2028-03-03,,
2028-03-01,collected,center,,red,3,O-,2028-03-04,,
2028-03-02,discarded,center,,red,0,O-,2028-03-01,,
2028-03-02,collected,center,,red,4,O-,2028-03-05,,
2028-03-02,collected,center,,red,5,O-,2028-03-05,,
2028-03-02,collected,center,,red,6,O-,2028-03-05,,
2028-03-03,discarded,center,,red,1,O-,2028-03-02,,
2028-03-03,collected,center,,red,7,O-,2028-03-06,,
2028-03-04,discarded_on_the_way,North,,red,2,O-,2028-03-03,,
2028-03-04,shipped,center,North,red,7,O-,2028-03-06,,
