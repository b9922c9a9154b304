Fri 8 Jan 2027, 18:30 MST to 21:30 MST
Each object takes 23 minutes for 12 guests.

RUNNING ORDER (6)
18:30-18:53  M15             worthwhile  35 mm (40x)
18:53-19:16  M33             worthwhile  35 mm (40x)
19:16-19:39  Almach          showpiece   14 mm (100x)
20:00-20:20  break
20:20-20:43  Double Cluster  showpiece   35 mm (40x)
20:43-21:06  Sirius          worthwhile  35 mm (40x)
21:06-21:29  Crab Nebula     showpiece   35 mm (40x)

MUST-SEES LEFT OUT (1)
Pleiades  no eyepiece suits it: too large for the field
