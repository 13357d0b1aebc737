Settings
  knob        position  gives
  stroke          82.5  82.5 mL stroke
  air              7.5  1500 mL air
  resistance       5.2  1.027 mmHg s/mL

Targets: all met
  target              wanted   +/-     got
  systolic pressure   120.00  2.00  119.97  mmHg   met
  diastolic pressure   80.00  2.00   80.95  mmHg   met
  cardiac output        5.00  0.10    5.03  L/min  met

Measurements (beat 23, which agrees with the one before)
  systolic pressure       119.97  mmHg
  diastolic pressure       80.95  mmHg
  mean pressure            99.52  mmHg
  cardiac output            5.03  L/min
  mean pressure drop       15.60  mmHg
  peak pressure drop       39.25  mmHg
  RMS forward flow        350.64  mL/s
  effective orifice area    1.72  cm2
  regurgitant fraction      7.94  %

Volumes per beat
  phase           mL     ms  samples
  forward      78.04  260.6     1216
  closing       3.86   85.7      400
  leakage       2.34  510.9     2384
  net forward  71.84  857.1     4000

Pressure in mmHg (. upstream of the valve, # downstream)
     130 |         ...........
     120 |   .. ....   ###########
     110 |   ......#####        .############
     100 |   .######                  ..##  ###############
      90 |   .#                         ..                ##################
      80 |#####                          .                                 #####
      70 |  ..                           ..
      60 |  .                             .
      50 |  .                             .
      40 |  .                             ..
      30 | ..                              .
      20 | .                               . .....
      10 |..                               .....................................
       0 |---------------------------------.........----------------------------
     -10 |                                  .
   phase |LLLFFFFFFFFFFFFFFFFFFFFFFCCCCCCCLLLLLLLLLLLLLLLLLLLLLLLLLLLLLLLLLLLLLL
      ms  0                                429                               857

Flow through the valve in mL/s (F forward, C closing, L leakage)
     450 |           ***
     400 |         *** ****
     350 |    * ****      ***
     300 |    ***           **
     250 |    ***            **
     200 |    **              **
     150 |   **                **
     100 |   *                  **
      50 |   *                   **
       0 |****--------------------**-----***************************************
     -50 |                         *******
   phase |LLLFFFFFFFFFFFFFFFFFFFFFFCCCCCCCLLLLLLLLLLLLLLLLLLLLLLLLLLLLLLLLLLLLLL
      ms  0                                429                               857
