ward_code,councilor,annual_budget
W-A,Imogen Achebe,"$4,820,000"
W-B,Tomas Lindqvist,"$3,940,000"
W-C,Priya Raman,"$2,760,000"
W-D,Walter Osei,"$1,980,000"
W-E,June Castellano,"$1,150,000"
