member,field,from,to,value,recorded
ann,salary,2020-01-01,2020-12-31,50000,2020-01-05
ann,salary,2021-01-01,2021-12-31,50000.00,2021-01-05
ann,hours,2020-01-01,2021-12-31,37.5,2020-01-05
ann,membership,2020-01-01,2021-12-31,active,2020-01-05
ann,membership,2022-03-01,,deferred,2022-03-01
