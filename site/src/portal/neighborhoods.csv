area_code,neighborhood,ward,population,median_income
012,Old Harbor,W-A,8650,66600
027,Cannery Row,W-A,7790,77900
045,Lantern Hill,W-B,6790,61100
083,Saltmarsh,W-E,5000,68000
104,Market Cross,W-A,9880,47400
118,Foxglove,W-B,7650,64200
126,Millrace,W-C,8710,70200
139,Kiln Fields,W-C,7170,78600
152,Heron Point,W-D,4170,42800
167,Orchard End,W-D,6740,53500
171,Northgate,W-B,7860,42600
190,Far Dunes,W-E,3170,73500
