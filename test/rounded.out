Fri 8 Jan 2027, 18:30 MST to 21:30 MST
Each object takes 23 minutes for 12 guests.

RUNNING ORDER (4)
18:30-18:53  Almach          showpiece   14 mm (100x)
18:55-19:18  Double Cluster  showpiece   35 mm (40x)
19:25-19:48  Orion Nebula    showpiece   35 mm (40x)
19:50-20:07  break
20:10-20:33  Sirius          worthwhile  35 mm (40x)

MUST-SEES LEFT OUT (1)
Pleiades  no eyepiece suits it: too large for the field
