BIKE-A -> BIKE-B

Structural changes
  renumbered  WHL-100 is now WHL-200
  split       COCKPIT into BRAKES and COCKPIT
  added       +1 assembly BRAKES in BIKE-B (0 -> 1)
  moved       4 BOLT-M5 from FRAME-SET to COCKPIT
  moved       1.5 CABLE from COCKPIT to BRAKES
  moved       2 LEVER from COCKPIT to BRAKES
  moved       1 REFLECTOR from FRAME-SET to WHL-200 (was WHL-100)
  replaced    2 GRIP by 2 GRIP-CORK in COCKPIT

Net change per finished unit
  BELL: -1 (1 -> 0)
      -1 in COCKPIT (1 -> 0)
  GRIP: -2 (2 -> 0)
      -2 in COCKPIT (2 -> 0), replaced by GRIP-CORK
  GRIP-CORK: +2 (0 -> 2)
      +2 in COCKPIT (0 -> 2), replacing GRIP
  REFLECTOR: +1 (1 -> 2)
      +1 in WHL-200 (was WHL-100) (0 -> 2 x 1), besides 1 moved in
  SPOKE: +8 (64 -> 72)
      +8 in WHL-200 (was WHL-100) (2 x 32 -> 2 x 36)

No longer needed
  BELL
  GRIP (replaced by GRIP-CORK)
