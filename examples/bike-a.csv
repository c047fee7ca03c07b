level,part,quantity
0,BIKE-A,
1,FRAME-SET,1
2,FRAME,1
2,FORK,1
2,BOLT-M5,6
2,REFLECTOR,1
1,WHL-100,2
2,RIM,1
2,SPOKE,32
2,HUB,1
2,TAPE,1.9
1,COCKPIT,1
2,BAR,1
2,GRIP,2
2,LEVER,2
2,CABLE,1.5
2,BELL,1
