# valvebench

Simulates a pulsing heart valve test rig, and finds the knob positions that give the wanted
pressures and flow. It prints the settings, each target as met or missed, the pressure drop, the
forward, closing and leakage volumes per beat, and the waveforms.

Build it with `stet build`, which writes tmp/main. Then:

    tmp/main examples/aortic.json                          # find the settings
    tmp/main examples/aortic.json --as-set --set air=7     # measure one setting, turning nothing
    tmp/main examples/aortic.json --csv tmp/beat.csv       # also save every sample of the beat

The first takes about a second, and begins:

    Settings
      knob        position  gives
      stroke            82  82 mL stroke     turn from 60
      air                7  1400 mL air      turn from 3
      resistance       5.2  1.027 mmHg s/mL  turn from 3

    Targets: all met
      target              wanted   +/-     got
      systolic pressure   120.00  2.00  120.05  mmHg   met
      diastolic pressure   80.00  2.00   79.53  mmHg   met
      cardiac output        5.00  0.10    4.99  L/min  met

`--set` says where a knob is now, so "turn from" starts there, and not at the rig file's position.

If the search ends with a target missed, lines under the targets say how certain that is:

| Line | When it's printed |
|-|-|
| Every setting of the unlocked knobs was tried. | They have at most 500 combinations. |
| There are too many settings to try them all, so a better one may exist. | They have more. |
| Some settings were passed over, because the rig didn't settle there. | After either, if that happened at any setting that was tried. A higher `max_beats` may help. |

With more than 500 combinations, when the targets can't all be met, the search sometimes gives up
more of them than it has to. So a target that's marked as missed may be within reach, along with all
those that were met.

If the valve's leaflets are seated in no sample of the beat, its leakage row ends with
`NOT MEASURED: the valve never seats`. Don't record that number as a leakage.

It exits with 0 if every target is met, 1 if one is missed, 2 for bad input, 3 if the rig doesn't
settle, and 4 if the report or the CSV can't be written. A second `--csv` or `--condition` is bad
input, even with the same value.

## A series of conditions

A rig file with a list of `conditions` runs a valve's whole series. examples/aortic_series.json is the
same rig with four: three outputs, and a fast beat.

    tmp/main examples/aortic_series.json                        # run them all, in order
    tmp/main examples/aortic_series.json --summary              # print only the table below
    tmp/main examples/aortic_series.json --csv tmp/series.csv   # also save their samples
    tmp/main examples/aortic_series.json --condition fast_120   # run one, as a plain rig file

The first takes a few seconds. It prints each condition's report, and ends:

    Summary
      condition  stroke   air  resistance  L/min  mean drop  area cm2  forward mL  closing mL  leakage mL  regurg %  result
      2L           42.5     3         8.8   2.00       6.17      1.48       37.25        6.63        2.04     23.28  met, time step warning
      normal         82     7         5.2   4.99      15.40      1.72       77.52        3.88        2.32      8.00  met
      7L            109  11.5         3.8   6.96      24.83      1.76      104.90        3.01        2.40      5.16  met
      fast_120       49     3         5.3   4.97       9.58      1.61       44.84        2.28        1.11      7.56  met

To make your own, copy that file and edit the list. A condition gives only what differs from the rig,
so adding `"samples_per_beat": 16000` to 2L clears its warning without slowing the others.

- The first condition starts from the file's knob positions and `--set`, as one chosen by
  `--condition` does. Each later one starts from the last settings printed, even if they missed, so
  "turn from" is what you really turn. With `--as-set`, all are measured at the starting positions.
- A condition that doesn't settle gets one line, `NOT SETTLED:` and the reason, and is named on
  standard error. It turns no knob, and the series goes on.
- In the summary, a reading that the report lacks is `none`, a leakage that it marks is
  `NOT MEASURED`, and a condition that didn't settle has `-` for each number.
- `--summary` leaves out the headings and reports, and changes no setting, reading, CSV or exit code.
  It needs a whole series, so it exits with 2 if there's a `--condition`, or no `conditions`.
  If a condition missed after some settings were passed over, it's named on standard error, since
  the table doesn't say so.
- The CSV has a first column, `condition`, and the samples of each one that settled. If none did, the
  file is left alone.
- It exits with 3 if any condition didn't settle, else with 1 if any target was missed, else with 0.
  Lost output is 4, and outranks those. A mistake in any condition is 2, before anything is run.

## The rig file

Start from a copy of examples/aortic.json. The water goes round one loop:

    reservoir -> inlet valve -> pump chamber (piston) -> test valve -> sections -> reservoir

| Field | What it holds |
|-|-|
| `piston` | `beats_per_minute`, `stroke_ml`\* and `shape`. The shape is `{"systole": 0.35}` for half sine waves that eject for that part of the beat, or points of time and travel, both from 0 to 1, as in `[[0, 0], [0.35, 1], [0.7, 0.3], [1, 0]]`. Points are joined by a curve, as described below. |
| `reservoir_mmhg` | The steady pressure that fills the pump. |
| `inlet`, `valve` | `open_area_cm2`, `leak_area_cm2` (the gap when shut), and `opening_ms` and `closing_ms`, the leaflets' full travel time under a push of 10 mmHg. Twice the push moves them twice as fast. Optional: `cracking_mmhg` (0), the push needed to start opening, and `length_mm` (20). |
| `pump_chamber` | A chamber: `wall_ml_per_mmhg`, and optionally `air_ml`\*, the trapped air at room pressure. |
| `sections` | One or more, in order. Each is a `chamber` that drains through a `tube` (`length_mm`, `bore_mm`) and an optional `resistance_mmhg_s_per_ml`\*. |
| `knobs` | Each has a `name`, the position that it's `at`, and a `calibration` of `[position, value]` pairs. With a `step`, it stops at every step from its first position, and values between pairs are on a straight line. With none, it stops only at the listed positions. `"locked": true` keeps the search off it. |
| `targets` | Each has `of`, `value` and `tolerance`. `of` is `systolic_mmhg`, `diastolic_mmhg`, `mean_mmhg`, `output_l_per_min` or `forward_ml`. |
| `fluid` | Optional: `density_g_per_ml` (1) and `viscosity_mpa_s` (1). |
| `samples_per_beat`, `max_beats` | Optional: the time steps in a beat (4000), and the beats that the rig has to settle in (500). |
| `conditions` | Optional: one or more. Each has its own `name`, of ASCII letters, digits, `.`, `-` and `_`, starting with a letter or digit. It may have `beats_per_minute`, `shape`, `targets` and `samples_per_beat`, and each replaces the rig's own, whole. What's left out comes from the rig, never from another condition. |

\* A number, or the name of the knob that sets it.

The report starts with a warning if a reading moves by over 2% with a longer or a much shorter time
step, or if the much shorter one changes a target between met and missed. It may not list every
reading that moves, but it names each one whose verdict changes, or else says that the rig doesn't
settle with that step. Raise `samples_per_beat` until the warning goes away. Even with no warning, a
reading can be off by a few percent, so a still shorter step can change a close verdict. NOTES.md
defines the phases and the measurements.

A drawn stroke's points are joined by a smooth curve, and not by straight lines. It's a monotone
cubic, which passes through each point and never overshoots one. The piston is at rest at the start
and end of the beat, at each point where it turns around, and all the way between two neighboring
points with the same travel. So `[[0, 0], [0.35, 1], [1, 0]]` isn't a steady push: it speeds up from
rest and slows to rest again, and halfway it's 1.5 times as fast as a steady one.

To draw a steady push, put more points along its straight line, with one close to each end. The speed
is steady from the first of those to the last, and only changes in the short spans at the ends. This
is the same triangle, with a steady push and a steady return:

    [[0, 0], [0.007, 0.02], [0.343, 0.98], [0.35, 1], [0.363, 0.98], [0.987, 0.02], [1, 0]]

The CSV's `piston_ml` column shows the stroke that was run.

A drawn stroke may be finer than the time step, but the piston's travel is only read once a sample.
A spike narrower than an eighth of a sample can be stepped over with no warning. So can one narrower
than a millionth of a beat, since no check uses more samples than that.

## How far to trust it

**Proved**

These cover the work between reading your input and printing the answer. Reading the rig file and
the options, the physics, and the printing of reports, the summary and the CSV are only tested.
- The measured beat has all of its samples, and is the first in a run from rest that agrees with the
  one just before it, within the limits in NOTES.md. The simulation only gives up if no beat
  within `max_beats` does, or if the water boils or a step can't be solved first.
- When beats are compared, every chamber's water is a count of the flows in and out of it, which
  each step adds to.
- It only gives up on a step after 100 rounds of the solver, or on an answer that boils the water,
  is over a billion mmHg or sends over a liter through the valve in one sample.
- Every sample of a beat, including the first, is in exactly one phase, as NOTES.md defines them.
  Each volume is the water of its own phase's samples, and the three add up exactly to the water
  that crossed the valve.
- The leakage row is given its `NOT MEASURED` mark exactly when no sample has the leaflets seated.
- The pressures, cardiac output, pressure drops, RMS flow, orifice area and regurgitant fraction
  each come from the samples or volumes that NOTES.md says. Their claims restate the formulas, so
  they don't show that a formula is the right one, or how much it rounds.
- A knob is always at a position that its dial has, and any other position is refused. The search
  changes nothing but the knobs' positions, and `--as-set` changes none.
- A report says how much the search tried exactly when the search ends with a miss.
- If it says that every setting was tried, none that settles misses fewer targets than the one
  chosen. Unless it also says that some were passed over, the rig settles at them all. That the
  search covers each unlocked knob's whole dial, and counts a setting's misses rightly, is only tested.
- A target is marked as met exactly when the reading of its own quantity, rounded to two places, is
  within its tolerance.
- The verdicts, measurements, volumes, waveforms and CSV are all for the settings in the report. A
  single run that gets to its end exits with 0 if every verdict is met, and otherwise with 1. It
  only gets there after saving the CSV, if you asked for one.
- If a report has no warning, each target gets the same verdict with eight times the samples, or with
  1,000,000 if that's fewer. If it has one, the warning is given a line for each reading whose verdict
  changes with that many, or, if the rig has targets and doesn't settle then, a line that says so.
- The only file that's written is the CSV, and only after it was found not to be the rig file.
- A series runs each condition once, in order, by the same code as a plain rig, so what's proved of a
  report holds for each. Its rig has the condition's own fields, and the rest are the file's. It
  starts from the settings of the last one that settled, or else from the starting positions.
- The summary has a row for each condition, in order, made from the same settings, readings and
  verdicts as its report. The row shows any miss, time step warning, unmeasured leakage or failure
  to settle.
- A series that gets to its end exits with 3 if any condition didn't settle, else with 1 if any target
  was missed, else with 0.
- A series' CSV has as many beats as there were conditions that settled, and each beat goes with its
  own condition's name. If none settled, it isn't saved.
- From the same rig and starting positions, `--summary` changes no setting, reading or verdict, nor
  the exit code of a series that gets to its end. Such a series prints the table and no reports, and
  warns of each condition that missed after settings were passed over.

**Checked on every run,** with a proof that the check can't be skipped
- The search leaves a locked knob where it is.

**Only tested**
- The physics, against textbook formulas, and that no water is made or lost. It hasn't been
  compared with a real bench, so treat its settings as a place to start.
- That the count of water shows a chamber that's still filling or draining, by over 1/100,000 of
  the stroke in a beat, however large it is. That's tried with an air or a wall of up to 1e300.
- That 100 rounds of the solver are enough for a sound rig, on 1,000 random ones. Above about 20
  atmospheres, rounding can keep the solver from finishing a step.
- That the rig file, `--set` and `--condition` are read rightly, and that each number and each knob's
  value reaches its own part of the rig.
- That a second `--csv` or `--condition` is refused, and that a closed pipe doesn't drop the CSV
  without a word.
- The printing: that each number is on its own line or in its own column, the words under a miss,
  and the charts.
- That a series prints the same reports, and saves the same samples, as running each condition by
  hand, and that the summary's numbers and counts of misses read as they do in the reports.
- That `--summary` starts from the same rig and `--set` positions, saves the same CSV, byte for byte,
  gives no needless warning, and is refused without a whole series.
- The rest of the time step warning, exit codes 2 and 4, and a single run's 3.
- That the search tries every setting before it reports a miss, if the unlocked knobs have at most
  500 combinations, and that it chooses the nearest of those with the fewest misses.
- That a miss on a larger panel says whether any setting was passed over.
- That the search finds a setting on such a panel that meets every target, when there is one. On
  2,000 random rigs with tight targets that could be met, at 1,000 samples a beat, it misses in 1.
  `stet run slow/search_trial.stet` repeats that in 7 to 26 minutes, and fails if the figure has
  changed. The figure says nothing of targets that can't all be met, where the search sometimes gives
  up more of them than it has to.
