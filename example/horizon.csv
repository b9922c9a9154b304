azimuth,altitude,note
0,9,
40,6,
90,4,the valley mouth
135,12,
160,20,
175,36,the butte
195,36,
205,14,
250,22,
285,31,the west wall
320,24,
