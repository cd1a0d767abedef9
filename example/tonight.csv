start,end,summit,plateau,village
2027-01-07T19:00:00+04:00,2027-01-07T19:15:00+04:00,7,3,0
2027-01-07T19:15:00+04:00,2027-01-07T19:30:00+04:00,15,10,1
2027-01-07T19:30:00+04:00,2027-01-07T19:45:00+04:00,9,12,3
2027-01-07T19:45:00+04:00,2027-01-07T20:30:00+04:00,3,4,2
