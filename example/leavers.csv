member,field,from,to,value,recorded
ann,withdraw,2021-07-01,,all,2022-04-01
