stop,route,weekday_trips,sunday_trips
ST-201,R1,64,16
ST-201,R2,46,24
ST-201,X9,26,6
ST-204,R1,62,32
ST-204,R2,48,24
ST-207,X9,26,12
ST-210,R1,62,32
ST-210,R4,32,8
ST-213,R1,64,16
ST-216,R2,44,24
ST-216,R3,36,10
ST-219,R3,38,10
ST-222,R6,8,0
ST-225,R1,60,16
ST-225,R2,48,12
ST-225,R3,40,10
ST-225,X9,26,12
ST-228,R2,44,12
ST-231,X9,22,6
ST-234,R1,62,32
ST-234,R2,48,12
ST-237,R3,36,10
ST-237,R5,22,5
ST-240,R3,38,20
ST-240,R5,18,5
ST-243,R4,32,8
ST-243,R5,22,5
ST-246,R4,32,16
ST-246,R5,22,10
ST-252,R4,32,16
ST-252,R7,14,3
ST-255,R4,32,16
ST-258,R6,10,0
ST-258,R7,10,3
ST-261,R5,22,5
ST-264,R5,18,10
ST-267,R2,44,24
ST-267,X9,26,6
ST-270,X9,26,12
ST-273,R2,48,24
ST-290,X9,26,26
TEMP-1,R4,12,0
