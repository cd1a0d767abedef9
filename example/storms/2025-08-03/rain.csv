start,end,summit,plateau,village
2025-08-03T16:30:00+04:00,2025-08-03T16:40:00+04:00,9,0,0
2025-08-03T16:40:00+04:00,2025-08-03T16:50:00+04:00,14,3,0
2025-08-03T16:50:00+04:00,2025-08-03T17:00:00+04:00,4,5,0
2025-08-03T17:00:00+04:00,2025-08-03T21:30:00+04:00,0,0,0
