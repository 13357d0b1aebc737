Settings
  The rig has no knobs.

Targets
  The rig has no targets.

Measurements (beat 22, which agrees with the one before)
  systolic pressure       127.69  mmHg
  diastolic pressure       85.55  mmHg
  mean pressure           104.40  mmHg
  cardiac output            5.30  L/min
  mean pressure drop       10.16  mmHg
  peak pressure drop       50.20  mmHg
  RMS forward flow        272.32  mL/s
  effective orifice area    1.66  cm2
  regurgitant fraction      3.71  %

Volumes per beat
  phase           mL     ms  samples
  forward      78.65  295.1     1377
  closing       0.22    5.8       27
  leakage       2.70  556.3     2596
  net forward  75.74  857.1     4000

Pressure in mmHg (. upstream of the valve, # downstream)
     140 | .                      .
     130 | ..             ......####
     120 | ....   .......######## .# ###
     110 | .##...#########        .###  ############
     100 |.#######                .                ###############
      90 |##                      .                              ###############
      80 |.                        .
      70 |.                        .
      60 |.                        .
      50 |.                        .
      40 |.                        ..
      30 |.                         .
      20 |.                         . . . .                                    .
      10 |                          ............................................
       0 |--------------------------..........----------------------------------
     -10 |                           .
   phase |LFFFFFFFFFFFFFFFFFFFFFFFFCLLLLLLLLLLLLLLLLLLLLLLLLLLLLLLLLLLLLLLLLLLLL
      ms  0                                429                               857

Flow through the valve in mL/s (F forward, C closing, L leakage)
     400 | **
     350 | ** *
     300 | *****                  *
     250 | *** ********************
     200 | * *                    *
     150 | *                      *
     100 | *                      **
      50 | *                       *
       0 |**-----------------------*********************************************
     -50 |                         *
   phase |LFFFFFFFFFFFFFFFFFFFFFFFFCLLLLLLLLLLLLLLLLLLLLLLLLLLLLLLLLLLLLLLLLLLLL
      ms  0                                429                               857
