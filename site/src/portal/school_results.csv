school_code,pupils_tested,pass_rate
0305,153,81%
0333,42,86%
0398,95,65%
0388,41,58%
0479,163,71%
0493,100,65%
0570,47,59%
0720,118,74%
0787,63,80%
0887,129,89%
0951,117,77%
0965,149,73%
1052,116,72%
1122,157,61%
1132,163,71%
1278,128,62%
1297,157,64%
1381,143,73%
1555,137,69%
1625,56,47%
1710,62,61%
,17,71%
