date,variant,visitors,purchases,split
2027-03-05,control,5010,150,50
2027-03-05,new,4990,190,50
2027-03-06,control,4980,152,50
2027-03-06,new,5020,205,50
2027-03-07,control,5000,178,50
2027-03-07,new,5000,150,50
