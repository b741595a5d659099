stop_id,stop_name,area,shelter
ST-201,Quay Steps,12,yes
ST-204,Customs House,12,yes
ST-207,Rope Walk,12,yes
ST-210,Tin Lane,27,yes
ST-213,Smokehouse,27,no
ST-216,Beacon Road,45,yes
ST-219,Observatory,45,no
ST-222,Reed Bridge,83,yes
ST-225,Clock Tower,104,yes
ST-228,Corn Exchange,104,yes
ST-231,Town Hall,104,no
ST-234,Central Station,104,yes
ST-237,Bramble Close,118,yes
ST-240,Hospital,118,yes
ST-243,Weir Street,126,yes
ST-246,Flour Wharf,126,no
ST-249,Lock Cottage,126,yes
ST-252,Brickworks,139,no
ST-255,Clay Pit Lane,139,no
ST-258,Lighthouse,152,yes
ST-261,Cider Press,167,yes
ST-264,Pippin Green,167,no
ST-267,Toll Gate,171,yes
ST-270,Stadium,171,yes
ST-273,College,171,yes
ST-290,Airport,,yes
