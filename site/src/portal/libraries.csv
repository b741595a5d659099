branch,neighborhood,yearly_visits
Central Library,Market Cross,212400
Seafarers Reading Room,OLD HARBOR,48100
Beacon Branch,Lantern Hill,39750
Mill Library,MILLRACE,51200
Northgate Branch,Northgate,66900
Apple Loft,Orchard End,18300
Brickworks Branch,Kilnfields,22050
Bookmobile,,9400
