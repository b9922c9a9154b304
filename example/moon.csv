time,ra,dec,percent_lit
2027-01-01T00:00:00Z,13:22.7,-13:40,37.7
2027-01-02T00:00:00Z,14:10.5,-18:30,28.4
2027-01-03T00:00:00Z,14:59.9,-22:27,20.0
2027-01-04T00:00:00Z,15:51.1,-25:22,13.0
2027-01-05T00:00:00Z,16:43.8,-27:07,7.3
2027-01-06T00:00:00Z,17:37.3,-27:37,3.2
2027-01-07T00:00:00Z,18:30.6,-26:50,0.7
2027-01-08T00:00:00Z,19:22.7,-24:51,0.1
2027-01-09T00:00:00Z,20:12.7,-21:46,1.2
2027-01-10T00:00:00Z,21:00.4,-17:46,4.1
2027-01-11T00:00:00Z,21:46.1,-13:03,8.7
2027-01-12T00:00:00Z,22:30.4,-07:48,14.8
2027-01-13T00:00:00Z,23:14.1,-02:10,22.4
2027-01-14T00:00:00Z,23:58.3,+03:38,31.2
2027-01-15T00:00:00Z,00:44.2,+09:26,41.0
2027-01-16T00:00:00Z,01:33.1,+14:58,51.6
2027-01-17T00:00:00Z,02:26.0,+19:57,62.4
2027-01-18T00:00:00Z,03:23.9,+24:00,72.9
2027-01-19T00:00:00Z,04:26.6,+26:40,82.6
2027-01-20T00:00:00Z,05:32.9,+27:34,90.7
2027-01-21T00:00:00Z,06:40.3,+26:30,96.5
2027-01-22T00:00:00Z,07:46.0,+23:30,99.6
2027-01-23T00:00:00Z,08:48.0,+18:54,99.6
2027-01-24T00:00:00Z,09:45.6,+13:09,96.7
2027-01-25T00:00:00Z,10:39.4,+06:46,91.2
2027-01-26T00:00:00Z,11:30.2,+00:12,83.6
2027-01-27T00:00:00Z,12:19.3,-06:12,74.6
2027-01-28T00:00:00Z,13:07.7,-12:06,64.7
2027-01-29T00:00:00Z,13:56.5,-17:18,54.6
2027-01-30T00:00:00Z,14:46.3,-21:36,44.6
2027-01-31T00:00:00Z,15:37.5,-24:50,35.1
2027-02-01T00:00:00Z,16:30.0,-26:54,26.3
2027-02-02T00:00:00Z,17:23.4,-27:43,18.4
