# valvebench

Before a heart valve is tested, a technician has to adjust a pulsing water rig until it gives the
pressures and flow that the test calls for, which can take hours. valvebench does that adjusting in
a simulation. You describe your rig, its knobs and your targets in a file, and it tells you where to
turn each knob and what the valve should then measure.

It hasn't been compared with a real bench, so treat its settings as a place to start.

## Finding the settings

In this folder, build the program and run it on the example rig:

    stet build
    tmp/main examples/aortic.json

The run takes about a second, and its report begins:

    Settings
      knob        position  gives
      stroke            82  82 mL stroke     turn from 60
      air                7  1400 mL air      turn from 3
      resistance       5.2  1.027 mmHg s/mL  turn from 3

    Targets: all met
      target              wanted   +/-     got
      systolic pressure   120.00  2.00  120.05  mmHg   met
      diastolic pressure   80.00  2.00   79.53  mmHg   met
      cardiac output        5.00  0.10    4.99  L/min  met

The report goes on to give the pressure drop across the valve, the forward, closing and leakage
volumes per beat, and charts of the waveforms. NOTES.md defines the phases and the measurements.

You can also try a setting of your own, or keep the waveforms:

    tmp/main examples/aortic.json --as-set --set air=7     # measure one setting, turning nothing
    tmp/main examples/aortic.json --csv tmp/beat.csv       # also save every sample of the beat

`--set` says where a knob is now, so "turn from" starts there, and not at the rig file's position.

## The rig file

To describe your own rig, start from a copy of examples/aortic.json. The water goes round one loop:

    reservoir -> inlet valve -> pump chamber (piston) -> test valve -> sections -> reservoir

| Field | What it holds |
|-|-|
| `piston` | `beats_per_minute`, `stroke_ml`\* and `shape`. The shape is `{"systole": 0.35}` for half sine waves that eject for that part of the beat, or points of time and travel, both from 0 to 1, as in `[[0, 0], [0.35, 1], [0.7, 0.3], [1, 0]]`. See "Drawing a stroke". |
| `reservoir_mmhg` | The steady pressure that fills the pump. |
| `inlet`, `valve` | `open_area_cm2`, `leak_area_cm2` (the gap when shut), and `opening_ms` and `closing_ms`, the leaflets' full travel time under a push of 10 mmHg. Twice the push moves them twice as fast. Optional: `cracking_mmhg` (0), the push needed to start opening, and `length_mm` (20). |
| `pump_chamber` | A chamber: `wall_ml_per_mmhg`, and optionally `air_ml`\*, the trapped air at room pressure. |
| `sections` | One or more, in order. Each is a `chamber` that drains through a `tube` (`length_mm`, `bore_mm`) and an optional `resistance_mmhg_s_per_ml`\*. |
| `knobs` | Each has a `name`, the position that it's `at`, and a `calibration` of `[position, value]` pairs. With a `step`, it stops at every step from its first position, and values between pairs are on a straight line. With none, it stops only at the listed positions. `"locked": true` keeps the search off it. |
| `targets` | Each has `of`, `value` and `tolerance`. `of` is `systolic_mmhg`, `diastolic_mmhg`, `mean_mmhg`, `output_l_per_min` or `forward_ml`. |
| `fluid` | Optional: `density_g_per_ml` (1) and `viscosity_mpa_s` (1). |
| `samples_per_beat`, `max_beats` | Optional: the time steps in a beat (4000), and the beats that the rig has to settle in (500). |
| `conditions` | Optional: one or more, for a series of tests. Each has its own `name`, of ASCII letters, digits, `.`, `-` and `_`, starting with a letter or digit. It may have `beats_per_minute`, `shape`, `targets` and `samples_per_beat`, and each replaces the rig's own, whole. What's left out comes from the rig, never from another condition. |

\* This can be a number, or the name of the knob that sets it.

### Drawing a stroke

A drawn stroke's points are joined by a smooth curve, and not by straight lines. It's a monotone
cubic, which passes through each point and never overshoots one. The piston is at rest at the start
and end of the beat, at each point where it turns around, and all the way between two neighboring
points with the same travel. So `[[0, 0], [0.35, 1], [1, 0]]` isn't a steady push: it speeds up from
rest and slows to rest again, and halfway it's 1.5 times as fast as a steady one.

To draw a steady push, put more points along its straight line, with one close to each end. The
speed is steady from the first of those to the last, and only changes in the short spans at the
ends. This is the same triangle, with a steady push and a steady return:

    [[0, 0], [0.007, 0.02], [0.343, 0.98], [0.35, 1], [0.363, 0.98], [0.987, 0.02], [1, 0]]

The CSV's `piston_ml` column shows the stroke that was run.

A drawn stroke may be finer than the time step, but the piston's travel is only read once a sample.
A spike narrower than an eighth of a sample can be stepped over with no warning. So can one narrower
than a millionth of a beat, since no check uses more samples than that.

## A series of conditions

A valve is usually tested under several conditions, and a rig file with a list of `conditions` runs
them all. examples/aortic_series.json is the same rig with four: three outputs, and a fast beat.

    tmp/main examples/aortic_series.json                        # run them all, in order
    tmp/main examples/aortic_series.json --summary              # print only the table below
    tmp/main examples/aortic_series.json --csv tmp/series.csv   # also save their samples
    tmp/main examples/aortic_series.json --condition fast_120   # run one, as a plain rig file

The first takes a few seconds. It prints each condition's report, and ends:

    Summary
      condition  stroke   air  resistance  L/min  mean drop  area cm2  forward mL  closing mL  leakage mL  regurg %  result
      2L           42.5     3         8.8   2.00       6.17      1.48       37.25        6.63        2.04     23.28  met, time step warning
      normal         82     7         5.2   4.99      15.40      1.72       77.52        3.88        2.32      8.00  met
      7L            109  11.5         3.8   6.96      24.83      1.76      104.90        3.01        2.40      5.16  met
      fast_120       49     3         5.3   4.97       9.58      1.61       44.84        2.28        1.11      7.56  met

To make your own, copy that file and edit the list. A condition gives only what differs from the
rig, so adding `"samples_per_beat": 16000` to 2L clears its warning without slowing the others.

The first condition starts from the file's knob positions and `--set`, as one chosen by
`--condition` does. Each later one starts from the last settings printed, even if they missed, so
"turn from" is what you really turn. With `--as-set`, all are measured at the starting positions.

A condition that doesn't settle turns no knob, and the series goes on. Its report is one line,
`NOT SETTLED:` and the reason, it's named on standard error, and its row has `-` for each number. In
any other row, a reading that the report lacks is `none`, and a leakage that it marks is
`NOT MEASURED`.

`--summary` leaves out the headings and reports, and changes no setting, reading, CSV or exit code.
It needs a whole series, so it's refused if there's a `--condition`, or no `conditions`. The table
doesn't say how certain a miss is, but a condition that missed after some settings were passed over
is named on standard error.

A series' CSV has a first column, `condition`, and the samples of each one that settled. If none
did, the file is left alone.

## When a report has a miss or a warning

### A missed target

If a search ends with a target missed, lines under the targets say how certain that is:

| Line | When it's printed |
|-|-|
| Every setting of the unlocked knobs was tried. | They have at most 500 combinations, or every knob is locked. |
| There are too many settings to try them all, so a better one may exist. | They have more. |
| Some settings were passed over, because the rig didn't settle there. | It follows either line, if that happened at any setting that was tried. A higher `max_beats` may help. |

With more than 500 combinations, when the targets can't all be met, the search sometimes gives up
more of them than it has to. So a target that's marked as missed may be within reach, along with all
those that were met.

### A leakage that wasn't measured

If the valve's leaflets are seated in no sample of the beat, its leakage row ends with
`NOT MEASURED: the valve never seats`. Don't record that number as a leakage.

### The time step warning

The report starts with a warning if a reading moves by over 2% with a longer or a much shorter time
step, or if the much shorter one changes a target between met and missed. It may not list every
reading that moves, but it names each one whose verdict changes, or else says that the rig doesn't
settle with that step. Raise `samples_per_beat` until the warning goes away. Even with no warning, a
reading can be off by a few percent, so a still shorter step can change a close verdict.

## Exit codes

| Code | What it means |
|-|-|
| 0 | Every target was met. |
| 1 | A target was missed. |
| 2 | The input is bad, so nothing was run. That includes a mistake in any condition, and a second `--csv` or `--condition`, even with the same value. |
| 3 | The rig didn't settle, or one of a series' conditions didn't. |
| 4 | The report or the CSV couldn't be written. |

If several apply, the highest wins. A time step warning or an unmeasured leakage doesn't change the
code.

## How far to trust it

The proofs cover the work between reading your input and printing the answer. They don't cover the
physics. `stet prove` repeats them, and `stet test --scripts` runs the tests.

### What's proved

**The beat has settled.** The measured beat has all of its samples, and is the first in a run from
rest that agrees with the one before it, within the limits in NOTES.md. Each chamber's water is
compared by counting the flows in and out of it. The simulation only gives up if no beat within
`max_beats` agrees, if the water boils, or if a step can't be solved. That means 100 rounds of the
solver with no answer, over a billion mmHg, or over a liter through the valve in one sample.

**The volumes add up.** Every sample is in exactly one phase, each volume is the water of its own
phase, and the three add up exactly to the water that crossed the valve. The leakage is marked
`NOT MEASURED` exactly when no sample has the leaflets seated. The other measurements come from the
samples that NOTES.md says, but their claims restate the formulas, so they don't show that a formula
is the right one, or how much it rounds.

**The settings are real.** A knob is always at a position that its dial has, and any other is
refused. The search changes nothing but the knobs' positions, and `--as-set` changes none. That a
locked knob stays put is checked on every run, with a proof that the check can't be skipped.

**The verdicts are honest.** A target is marked as met exactly when its reading, rounded to two
places, is within its tolerance. The verdicts, measurements, volumes, waveforms and CSV are all for
the settings in the report. With eight times the samples, up to 1,000,000, each verdict stays the
same, or else the warning has a line for its reading or says that the rig doesn't settle there.

**A miss says how certain it is.** A report says how much the search tried exactly when the search
ends with a miss. If it says that every setting was tried, none that settles misses fewer targets
than the one chosen. Unless it also says that some were passed over, the rig settles at them all.

**A series hides nothing.** It runs each condition once, in order, by the same code as a plain rig,
so all of the above holds for each. A condition has its own fields and the file's for the rest, and
starts from the last settings that settled, or else from the starting positions. Its row in the
summary is made from the same settings, readings and verdicts as its report, and shows any miss,
time step warning, unmeasured leakage or failure to settle. From the same rig and starting
positions, `--summary` changes none of those, nor the exit code of a series that gets to its end. It
prints just the table, and warns of each condition that missed after settings were passed over.

**The exit code and the CSV follow the run.** A single run that gets to its end exits with 0 or 1,
and a series with 0, 1 or 3, as the table above says. Neither gets there without saving a CSV that
you asked for, except that a series in which nothing settled saves none. A series' CSV has as many
beats as there were conditions that settled, each under its own condition's name. The CSV is the
only file that's written, and only after it was found not to be the rig file.

### What's only tested

**The physics** is tested against textbook formulas, and so is the rule that no water is made or
lost. That a chamber of any size is seen to be filling or draining, by over 1/100,000 of the stroke
in a beat, is tried with an air or a wall of up to 1e300. That 100 rounds of the solver are enough
is tried on 1,000 random sound rigs. Above about 20 atmospheres, rounding can keep the solver from
finishing a step.

**How the search covers a panel** is only tested: that it covers each unlocked knob's whole dial,
counts a setting's misses rightly, and chooses the nearest of those with the fewest. So is that it
tries all of up to 500 combinations before it reports a miss, and that a miss on a larger panel says
whether any setting was passed over.

**Finding a setting on a larger panel** isn't certain. On 2,000 random rigs with tight targets that
could all be met, at 1,000 samples a beat, the search misses in 1. `stet run slow/search_trial.stet`
repeats that in 7 to 30 minutes, and fails if the figure has changed. The figure says nothing of
targets that can't all be met, where the search sometimes gives up more of them than it has to.

**Reading your input** is only tested. That covers the rig file, `--set` and `--condition`, that
each number and each knob's value reaches its own part of the rig, and refusing a second `--csv` or
`--condition`, or `--summary` without a whole series.

**The printing** of reports, charts, the summary and the CSV is only tested, including that each
number is in its own place and the words under a miss. So is that a series gives the same reports
and samples as running each condition by hand, and that the summary's numbers and counts of misses
read as they do in the reports. The same goes for `--summary` starting from the same rig and `--set`
positions, saving the same CSV and giving no needless warning.

**The rest of the time step warning** is only tested, as are exit codes 2 and 4, a single run's 3,
and that a closed pipe doesn't drop the CSV without a word.
