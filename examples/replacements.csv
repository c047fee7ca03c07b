old,new
GRIP,GRIP-CORK
