premises,inspected_on,violations
Northgate High,2026-01-06,1
Market Cross High,2026-01-09,0
Waterwheel School,2026-01-21,0
Millrace Middle,2026-01-22,1
Saltmarsh School,2026-02-05,0
Blossom Lane School,2026-02-07,5
Stargazer School,2026-02-13,1
Heron Point School,2026-02-26,0
Anchor Street School,2026-03-01,2
Cannery Row Elementary,2026-03-13,1
Orchard End Elementary,2026-04-04,2
Ada Okafor School,2026-04-13,5
St Brendans,2026-05-07,0
Foxglove Elementary,2026-05-15,2
Tollhouse Middle,2026-05-20,0
Foxglove Elementary,2026-07-27,0
Blossom Lane School,2026-09-06,0
St Brendans,2026-09-22,5
Northgate High,2026-09-25,2
Waterwheel School,2026-10-15,1
Tollhouse Middle,2026-10-28,1
Millrace Middle,2026-11-12,1
