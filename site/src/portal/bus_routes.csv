route,route_name,daily_riders,on_time_rate
R1,Harbor Loop,2765,87%
R2,Hill Climber,2290,82%
R3,Crosstown,1840,87%
R4,Works Line,1439,94%
R5,Orchard Way,1292,70%
R6,Marsh Hopper,560,69%
R7,Shore Shuttle,791,75%
X9,Airport Express,1201,92%
F1,Island Ferry,357,78%
