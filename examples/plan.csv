part,unit,need,from_others,from_stock,from_orders,buy,build,cancel,given,left,note
BAR,,50,0,0,0,50,0,0,0,0,
BELL,,0,0,0,0,0,0,50,0,12,
BOLT-M5,,300,0,250,50,0,0,50,0,0,
BRAKES,,50,0,0,0,0,50,0,0,0,
CABLE,,75,0,0,0,75,0,0,0,0,
COCKPIT,,50,0,0,0,0,50,0,0,0,
FORK,,50,0,0,0,50,0,0,0,0,
FRAME,,50,0,0,0,50,0,0,0,0,
FRAME-SET,,50,0,0,0,0,50,0,0,0,
GRIP,,0,0,0,0,0,0,100,30,0,
GRIP-CORK,,100,30,10,0,60,0,0,0,0,30 GRIP
HUB,,100,0,0,0,100,0,0,0,0,
LEVER,,100,0,0,0,100,0,0,0,0,
REFLECTOR,,100,0,0,0,100,0,0,0,0,
RIM,,100,0,0,0,100,0,0,0,0,
SPOKE,,3600,0,1200,2000,400,0,0,0,0,
TAPE,,190,0,20.5,0,169.5,0,0,0,0,
WHL-100,,0,0,0,0,0,0,0,0,6,
WHL-200,,100,0,0,0,0,100,0,0,0,
