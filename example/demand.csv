scenario,service,from,to,servers
steady,portal,2027-04-01,2029-03-31,12,12,12,12,12,12,12,21,21,30,30,30,30,30,30,30,30,21,21,21,21,12,12,12
growth,portal,2027-04-01,2027-12-31,12,12,12,12,12,12,12,21,21,30,30,30,30,30,30,30,30,21,21,21,21,12,12,12
growth,portal,2028-01-01,2029-03-31,20,20,20,20,20,20,20,34,34,48,48,48,48,48,48,48,48,34,34,34,34,20,20,20
steady,archive,2027-04-01,2028-06-30,5
growth,archive,2027-04-01,2028-06-30,7
