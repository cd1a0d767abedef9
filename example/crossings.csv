name,branch,arrival_m3_s
Gorge track,gorge,1
Palm Creek ford,palm_creek,1
Market road,plain,2
Coast highway,fan,5
