time,gorge,plain
2025-08-03T16:30:00+04:00,0.0,0.0
2025-08-03T16:45:00+04:00,0.0,0.0
2025-08-03T17:00:00+04:00,0.0,0.0
2025-08-03T17:15:00+04:00,0.0,0.0
2025-08-03T17:30:00+04:00,2.9,0.0
2025-08-03T17:45:00+04:00,24.8,0.0
2025-08-03T18:00:00+04:00,54.1,0.0
2025-08-03T18:15:00+04:00,95.5,0.0
2025-08-03T18:30:00+04:00,121.2,0.0
2025-08-03T18:45:00+04:00,125.1,0.0
2025-08-03T19:00:00+04:00,136.8,6.6
2025-08-03T19:15:00+04:00,109.3,26.2
2025-08-03T19:30:00+04:00,74.4,57.5
2025-08-03T19:45:00+04:00,44.7,87.8
2025-08-03T20:00:00+04:00,22.7,90.9
2025-08-03T20:15:00+04:00,9.6,113.4
2025-08-03T20:30:00+04:00,3.3,103.0
2025-08-03T20:45:00+04:00,0.0,76.2
2025-08-03T21:00:00+04:00,0.0,51.7
2025-08-03T21:15:00+04:00,0.0,28.4
2025-08-03T21:30:00+04:00,0.0,11.4
