Settings
  knob        position  gives
  stroke            82  82 mL stroke
  air               12  2400 mL air
  resistance       5.2  1.027 mmHg s/mL

Targets: 2 of 3 MISSED
  target              wanted   +/-     got
  systolic pressure   120.00  2.00  115.44  mmHg   MISSED: 4.56 too low
  diastolic pressure   80.00  2.00   85.82  mmHg   MISSED: 5.82 too high
  cardiac output        5.00  0.10    5.01  L/min  met

Measurements (beat 36, which agrees with the one before)
  systolic pressure       115.44  mmHg
  diastolic pressure       85.82  mmHg
  mean pressure            99.21  mmHg
  cardiac output            5.01  L/min
  mean pressure drop       15.67  mmHg
  peak pressure drop       39.80  mmHg
  RMS forward flow        351.45  mL/s
  effective orifice area    1.72  cm2
  regurgitant fraction      8.00  %

Volumes per beat
  phase           mL     ms  samples
  forward      77.81  259.1     1209
  closing       3.86   85.3      398
  leakage       2.36  512.8     2393
  net forward  71.59  857.1     4000

Pressure in mmHg (. upstream of the valve, # downstream)
     130 |    .    ..........
     120 |   .. ....     ####..
     110 |   ..#.. #######  #######
     100 |   .######             .#########################
      90 |#####                         ..                ######################
      80 |   .                           .
      70 |  ..                           .
      60 |  .                            ..
      50 |  .                             .
      40 |  .                             .
      30 | ..                             ..
      20 | .                               ......
      10 |..                               .....................................
       0 |---------------------------------.........----------------------------
     -10 |                                  .
   phase |LLLLFFFFFFFFFFFFFFFFFFFFFCCCCCCCLLLLLLLLLLLLLLLLLLLLLLLLLLLLLLLLLLLLLL
      ms  0                                429                               857

Flow through the valve in mL/s (F forward, C closing, L leakage)
     450 |           ***
     400 |       * *** ****
     350 |    ******      ***
     300 |    ***           **
     250 |    ***            **
     200 |    **              **
     150 |    *                **
     100 |   **                 **
      50 |   *                   **
       0 |****--------------------**-----***************************************
     -50 |                         *******
   phase |LLLLFFFFFFFFFFFFFFFFFFFFFCCCCCCCLLLLLLLLLLLLLLLLLLLLLLLLLLLLLLLLLLLLLL
      ms  0                                429                               857
