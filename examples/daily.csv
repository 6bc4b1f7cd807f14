date,variant,visitors,purchases,split
2027-03-01,control,5010,150,50
2027-03-01,new,4990,190,50
2027-03-02,control,4980,152,50
2027-03-02,new,5020,178,50
