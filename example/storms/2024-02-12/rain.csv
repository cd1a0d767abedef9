start,end,summit,plateau,village
2024-02-12T03:00:00+04:00,2024-02-12T04:00:00+04:00,7,6,5
2024-02-12T04:00:00+04:00,2024-02-12T05:00:00+04:00,16,14,12
2024-02-12T05:00:00+04:00,2024-02-12T06:00:00+04:00,24,19,17
2024-02-12T06:00:00+04:00,2024-02-12T07:00:00+04:00,9,11,6
2024-02-12T07:00:00+04:00,2024-02-12T11:00:00+04:00,0,0,0
