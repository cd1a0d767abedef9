name,flows_into,area_km2,length_km,width_m,rain_gauge
north_fork,gorge,62,9,15,summit
south_fork,gorge,41,7,12,plateau
gorge,plain,28,8,25,plateau
palm_creek,plain,17,6,14,village
plain,fan,35,11,70,village
fan,,12,14,220,village
