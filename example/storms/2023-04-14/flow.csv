time,gorge,plain
2023-04-14T15:00:00+04:00,0.0,0.0
2023-04-14T15:15:00+04:00,0.0,0.0
2023-04-14T15:30:00+04:00,0.6,0.0
2023-04-14T15:45:00+04:00,36.9,0.0
2023-04-14T16:00:00+04:00,89.8,0.0
2023-04-14T16:15:00+04:00,134.6,0.0
2023-04-14T16:30:00+04:00,186.9,0.0
2023-04-14T16:45:00+04:00,284.0,0.4
2023-04-14T17:00:00+04:00,,13.5
2023-04-14T17:15:00+04:00,,39.0
2023-04-14T17:30:00+04:00,,89.6
2023-04-14T17:45:00+04:00,,160.0
2023-04-14T18:00:00+04:00,,202.0
2023-04-14T18:15:00+04:00,,321.5
2023-04-14T18:30:00+04:00,,352.5
2023-04-14T18:45:00+04:00,,380.9
2023-04-14T19:00:00+04:00,,454.8
2023-04-14T19:15:00+04:00,,353.8
2023-04-14T19:30:00+04:00,,303.2
2023-04-14T19:45:00+04:00,,234.7
2023-04-14T20:00:00+04:00,,139.7
2023-04-14T20:15:00+04:00,,82.9
2023-04-14T20:30:00+04:00,,40.9
2023-04-14T20:45:00+04:00,,14.3
2023-04-14T21:00:00+04:00,,2.0
