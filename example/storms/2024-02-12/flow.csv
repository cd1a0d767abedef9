time,gorge,plain
2024-02-12T03:00:00+04:00,0.0,0.0
2024-02-12T03:15:00+04:00,0.0,0.0
2024-02-12T03:30:00+04:00,0.0,0.0
2024-02-12T03:45:00+04:00,0.0,0.0
2024-02-12T04:00:00+04:00,0.0,0.0
2024-02-12T04:15:00+04:00,0.0,0.0
2024-02-12T04:30:00+04:00,0.3,0.0
2024-02-12T04:45:00+04:00,4.2,0.0
2024-02-12T05:00:00+04:00,8.7,0.4
2024-02-12T05:15:00+04:00,22.8,4.2
2024-02-12T05:30:00+04:00,39.5,10.6
2024-02-12T05:45:00+04:00,66.8,20.3
2024-02-12T06:00:00+04:00,99.6,34.3
2024-02-12T06:15:00+04:00,171.0,49.9
2024-02-12T06:30:00+04:00,212.6,63.8
2024-02-12T06:45:00+04:00,215.1,69.7
2024-02-12T07:00:00+04:00,304.7,
2024-02-12T07:15:00+04:00,276.9,
2024-02-12T07:30:00+04:00,273.6,
2024-02-12T07:45:00+04:00,216.6,
2024-02-12T08:00:00+04:00,176.5,198.3
2024-02-12T08:15:00+04:00,125.4,269.2
2024-02-12T08:30:00+04:00,82.3,225.2
2024-02-12T08:45:00+04:00,46.7,231.7
2024-02-12T09:00:00+04:00,31.0,223.1
2024-02-12T09:15:00+04:00,13.1,177.0
2024-02-12T09:30:00+04:00,5.1,150.9
2024-02-12T09:45:00+04:00,0.3,99.0
2024-02-12T10:00:00+04:00,0.0,66.6
2024-02-12T10:15:00+04:00,0.0,37.9
2024-02-12T10:30:00+04:00,0.0,18.4
2024-02-12T10:45:00+04:00,0.0,4.2
2024-02-12T11:00:00+04:00,0.0,0.0
