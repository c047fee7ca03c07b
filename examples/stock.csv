part,on_hand,on_order
GRIP,30,100
GRIP-CORK,10,
BELL,12,50
SPOKE,1200,2000
BOLT-M5,250,100
WHL-100,6,
TAPE,20.5,
