school_id,school_name,area_code,enrollment
0305,Anchor Street School,012,758
0333,St. Brendan's,012,178
0398,Cannery Row Elementary,027,479
0479,Lantern Hill Academy,045,811
0493,Stargazer School,045,478
0570,Saltmarsh School,083,234
0720,Market Cross High,104,536
0787,Guildhall Middle,104,292
0887,Ada Okafor School,104,644
0951,Foxglove Elementary,118,587
0965,Millrace Middle,126,746
1052,Waterwheel School,126,551
1122,Kiln Fields High,139,783
1132,Heron Point School,152,814
1278,Orchard End Elementary,167,586
1297,Blossom Lane School,167,754
1381,Northgate High,171,714
1555,Tollhouse Middle,171,686
1625,Far Dunes School,190,249
1710,Alder Bay Online,,275
1954,Seagrass School,152,95
