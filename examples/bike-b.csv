level,part,quantity
0,BIKE-B,
1,FRAME-SET,1
2,FRAME,1
2,FORK,1
2,BOLT-M5,2
1,WHL-200,2
2,RIM,1
2,SPOKE,36
2,HUB,1
2,TAPE,1.9
2,REFLECTOR,1
1,COCKPIT,1
2,BAR,1
2,GRIP-CORK,2
2,BOLT-M5,4
1,BRAKES,1
2,LEVER,2
2,CABLE,1.5
