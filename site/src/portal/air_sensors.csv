sensor,nearest_stop,average_no2
AQ1,ST-201,27.7
AQ2,ST-213,12.2
AQ3,ST-225,22.3
AQ4,ST-234,24.9
AQ5,ST-243,20.1
AQ6,ST-252,41.4
AQ7,ST-267,18.2
AQ8,ST-290,39.6
AQ9,,25.2
