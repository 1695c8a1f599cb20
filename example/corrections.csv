member,field,from,to,value,recorded
ann,salary,2021-07-01,2021-12-31,52000,2022-02-01
ann,hours,2021-12-01,2021-12-31,30,2022-02-01
ann,hours,2021-12-01,2021-12-31,32,2022-02-01
