name,kind,ra,dec,magnitude,size_arcmin,width_arcmin
Orion Nebula,nebula,05:35:17,-05:23,4.0,65,60
Double Cluster,cluster,02:20:30,+57:08,3.7,60,
Almach,double,02:03:54,+42:20,5.0,0.16,
Sirius,star,06:45:09,-16:43,-1.46,,
Pleiades,cluster,03:47:00,+24:07,1.6,110,
Crab Nebula,nebula,05:34:32,+22:01,8.4,6,4
Ring Nebula,nebula,18:53:35,+33:02,8.8,1.4,1.0
M15,globular,21:29:58,+12:10,6.2,12,
M33,galaxy,01:33:51,+30:39,5.7,71,42
M81,galaxy,09:55:33,+69:04,6.9,27,14
IC 1613,galaxy,01:04:48,+02:07,9.9,16,15
Stephan's Quintet,galaxy,22:35:58,+33:58,12.6,3.5,
Omega Centauri,globular,13:26:47,-47:29,3.9,36,
