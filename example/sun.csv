time,ra,dec
2027-01-01T00:00:00Z,18:43.3,-23:04
2027-01-05T00:00:00Z,19:00.9,-22:42
2027-01-09T00:00:00Z,19:18.4,-22:13
2027-01-13T00:00:00Z,19:35.8,-21:37
2027-01-17T00:00:00Z,19:53.0,-20:54
2027-01-21T00:00:00Z,20:10.1,-20:05
2027-01-25T00:00:00Z,20:26.9,-19:10
2027-01-29T00:00:00Z,20:43.5,-18:09
2027-02-02T00:00:00Z,20:59.9,-17:03
