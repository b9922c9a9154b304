Fri 8 Jan 2027, 18:30 MST to 21:30 MST
Each object takes 23 minutes for 12 guests.

SHOWPIECE (4)
Orion Nebula    19:22-21:30  35 mm (40x)
Double Cluster  18:30-21:30  35 mm (40x)
Almach          18:30-21:30  14 mm (100x)
Crab Nebula     20:29-21:30  35 mm (40x)

WORTHWHILE (4), and why each isn't a showpiece
M15     18:30-18:54  35 mm (40x)  too low: leaves only 13 minutes at a stretch, 18:30-18:43
Sirius  19:51-21:30  35 mm (40x)  too low: leaves only 7 minutes at a stretch, 21:23-21:30
M33     18:39-21:30  35 mm (40x)  too diffuse, even with no moon: 23.0 mag/arcsec², 88.8° up at 18:39
M81     18:40-21:30  35 mm (40x)  too diffuse, even with no moon: 22.0 mag/arcsec², 32.1° up at 21:30

SKIP (5)
Pleiades           no eyepiece suits it: too large for the field
Ring Nebula        not clear of the ridge: 10.8° up in the NW at 18:30, needs 28.6°
IC 1613            too diffuse, even with no moon: 24.5 mag/arcsec², 59.9° up at 18:30
Stephan's Quintet  too faint for the telescope: magnitude 12.6, 54.6° up at 18:30
Omega Centauri     below the horizon: -52.9° at best
