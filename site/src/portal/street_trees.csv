area_code,trees,canopy_share
012,1799,14%
027,2055,35%
045,1016,6%
083,1753,38%
104,1615,35%
118,1547,19%
126,615,13%
139,1083,21%
152,1808,11%
167,1479,40%
171,1522,22%
190,274,28%
