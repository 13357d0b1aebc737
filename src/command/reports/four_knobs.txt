Settings
  knob        position  gives
  stroke          74.5  74.5 mL stroke   turn from 60
  air                3  600 mL air       locked
  resistance       5.6  1.113 mmHg s/mL  turn from 3
  plug               2  0.08 mmHg s/mL   turn from 1

Targets: all met
  target              wanted   +/-     got
  forward volume       70.00  0.50   70.18  mL    met
  mean pressure       100.00  1.00  100.08  mmHg  met
  diastolic pressure   80.00  2.00   78.48  mmHg  met

Measurements (beat 20, which agrees with the one before)
  systolic pressure       129.66  mmHg
  diastolic pressure       78.48  mmHg
  mean pressure           100.08  mmHg
  cardiac output            4.52  L/min
  mean pressure drop       14.36  mmHg
  peak pressure drop       38.33  mmHg
  RMS forward flow        317.43  mL/s
  effective orifice area    1.70  cm2
  regurgitant fraction      8.03  %

Volumes per beat
  phase           mL     ms  samples
  forward      70.18  259.9     1213
  closing       3.43   84.0      392
  leakage       2.21  513.2     2395
  net forward  64.54  857.1     4000

Pressure in mmHg (. upstream of the valve, # downstream)
     150 |            ....
     140 |          ...  ....
     130 |        ... ########.
     120 |    . ...####      ####
     110 |   .. .###            .####### #####
     100 |   ..###                   ..###   ########
      90 |   .#                         ..          #################
      80 |#####                          .                          ############
      70 |  ..                           ..
      60 |  .                             .
      50 |  .                             .
      40 |  .                             ..
      30 | ..                              .
      20 | .                               . . . .
      10 |..                               .....................................
       0 |----------------------------------.....-.-.---------------------------
     -10 |                                  .
   phase |LLLLFFFFFFFFFFFFFFFFFFFFFCCCCCCCLLLLLLLLLLLLLLLLLLLLLLLLLLLLLLLLLLLLLL
      ms  0                                429                               857

Flow through the valve in mL/s (F forward, C closing, L leakage)
     400 |           ****
     350 |    *  *****  ****
     300 |    ******       **
     250 |    ***           ***
     200 |    ***             **
     150 |    *                **
     100 |    *                 **
      50 |   **                  **
       0 |****--------------------***----***************************************
     -50 |                          ******
   phase |LLLLFFFFFFFFFFFFFFFFFFFFFCCCCCCCLLLLLLLLLLLLLLLLLLLLLLLLLLLLLLLLLLLLLL
      ms  0                                429                               857
