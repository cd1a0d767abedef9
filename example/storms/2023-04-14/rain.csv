start,end,summit,plateau,village
2023-04-14T15:00:00+04:00,2023-04-14T15:15:00+04:00,6,2,0
2023-04-14T15:15:00+04:00,2023-04-14T15:30:00+04:00,19,11,1
2023-04-14T15:30:00+04:00,2023-04-14T15:45:00+04:00,15,17,4
2023-04-14T15:45:00+04:00,2023-04-14T16:00:00+04:00,5,8,2
2023-04-14T16:00:00+04:00,2023-04-14T16:30:00+04:00,1,2,0
2023-04-14T16:30:00+04:00,2023-04-14T21:00:00+04:00,0,0,0
