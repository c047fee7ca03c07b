old,new,use_up
GRIP,GRIP-CORK,yes
