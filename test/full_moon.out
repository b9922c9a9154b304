Fri 22 Jan 2027, 18:30 MST to 21:30 MST
Each object takes 23 minutes for 12 guests.

SHOWPIECE (3)
Double Cluster  18:30-21:30  35 mm (40x)
Almach          18:30-21:30  14 mm (100x)
Sirius          20:28-21:30  35 mm (40x)

WORTHWHILE (0)

SKIP (10)
Orion Nebula       washed out by the moon: its sky is 17.2 times as bright at 21:30
Pleiades           no eyepiece suits it: too large for the field
Crab Nebula        washed out by the moon: its sky is 19.3 times as bright at 21:30
Ring Nebula        below the horizon: leaves only 8 minutes at a stretch, 18:30-18:38; also not clear of the ridge
M15                not clear of the ridge: 21.0° up in the W at 18:30, needs 28.8°
M33                washed out by the moon: its sky is 5.6 times as bright at 18:50
M81                washed out by the moon: its sky is 19.1 times as bright at 21:30
IC 1613            too diffuse, even with no moon: 24.5 mag/arcsec², 55.4° up at 18:30
Stephan's Quintet  too faint for the telescope: magnitude 12.6, 43.4° up at 18:30
Omega Centauri     below the horizon: -43.6° at best
