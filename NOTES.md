# Notes

## Rules that must always hold
1. My measurements come from one whole beat, and only after the rig has settled. If it doesn't
   settle, I get no numbers.
2. Every sample in a beat is in exactly one phase: forward flow, closing or leakage. So the three
   volumes account for all the water that crossed the valve.
3. Every setting that I'm told to use is a position that the knob really has, and a knob that I
   locked stays where it is.
4. A target is never called met unless the printed settings meet it. One that's out of reach is
   reported as missed.
5. The simulated rig neither makes nor loses water.
6. If the valve never seats, I'm told that its leakage wasn't measured.
7. I'm only told that every setting was tried if it was, and a miss never hides that settings were
   passed over.
8. Each condition of a series gives just what it would give alone from the same knob positions, and
   all that's promised of one report holds for each.
9. The summary never looks better than the reports. Every condition has its row, with its own
   numbers, and no miss, warning, unmeasured leakage or failure to settle is left out.
10. Asking for the summary never changes a setting, a reading, a verdict, the saved samples or the
    exit code.
11. I get no numbers while a chamber is still filling or draining, whatever its size.
12. Warning or no warning, if a verdict would change with eight times the samples (up to 1,000,000),
    the report names its reading.
13. A condition or CSV file that I ask for is never silently dropped.

## Other rules
- The valve under test is the one that the piston ejects through (the aortic or pulmonary position).
  The inlet valve is simulated but not measured.
- Air follows Boyle's law at sea level.
- A beat runs from the start of one stroke to the start of the next, and every run starts from rest.
- Two beats agree when each sample's pressures are within 0.01 mmHg, its flow is within 0.1 mL/s,
  and each chamber ends with the same water, to 1/100,000 of the stroke. That water is counted from
  the flows in and out, and not from the chamber's pressure. The later beat is measured.
- Forward flow is any sample whose water goes forward. Closing runs from the end of forward flow
  until the leaflets first seat, even if that's early in the next beat, and the rest is leakage. So a
  valve that never seats has no leakage, unless it has no forward flow either.
- The leakage row is marked `NOT MEASURED` when the leaflets are seated in no sample of the measured
  beat. One seated sample, in any phase, leaves the mark off. It doesn't change the exit code.
- Systolic, diastolic and mean pressure are taken in the first section's chamber. The pressure drop
  is from the pump chamber to there, with no pressure recovery.
- The mean and peak drop, the RMS flow and the orifice area cover forward flow with a positive drop.
- Cardiac output is the net volume times the rate. The regurgitant fraction is closing plus leakage,
  over forward.
- Each printed number is rounded by itself, so the volumes may not add up in the last place.
- If the knobs already meet every target, none is turned. `--set` can move a locked knob.
- Of the settings that were tried, the one with the fewest misses wins, and then the nearest. So two
  targets aren't both missed a little to share the blame.
- `--set` says where a knob is now, so "turn from" starts there.
- The search passes over settings at which the rig doesn't settle. If it finds none that does, the
  message is about the starting one. It shows no progress.
- When a search ends with a miss, a line under the targets says that every setting was tried, if the
  unlocked knobs have at most 500 combinations or none is unlocked, and otherwise that there are too
  many. A second says that some were passed over, if the rig didn't settle, for any reason, at one
  that was tried, even the starting one. Neither comes with `--as-set`, or when no target is missed.
- A pressure low enough to boil the water (47 mmHg absolute) counts as not settling.
- A rig whose steps can be solved is measured, if it settles. A step only counts as unsolvable after
  100 rounds of the solver, or if it has over a billion mmHg, or over a liter through the valve.
- The time step warning comes when a measurement or a volume moves by over 2% and over 0.05, or the
  rig doesn't settle, with half the samples (twice, if there are under 200) or with eight times as
  many (up to 1,000,000). The phases' times aren't checked. It doesn't change the exit code.
- In that second check only, a reading also counts as moved if its target changes between met and
  missed, either way. It gets one line, in the usual place. A rig that already has 1,000,000 samples
  gets only the first check.
- If the first check finds anything, its lines come first, and the second looks only at the verdicts.
  It adds a line for each reading whose verdict changes, even one that the first check named, or else
  says that the rig doesn't settle. With no targets, it's left out.
- Positions have up to four decimal places and targets two, and both are within a billion of 0.
  `samples_per_beat` is from 100 to 1,000,000, and `beats_per_minute` is at most 10,000.
- A drawn stroke that's finer than the time step is accepted.
- A knob's calibration has to rise or fall all the way. A knob has to set something, and may set
  several parts of one kind.
- `--csv` replaces its file, but never the rig file.
- A second `--condition` or `--csv` is refused with 2, even with the same value, before any file is
  read or written. The other options can be repeated.
- A condition's field may be left out, but not null, and so may `conditions`. `"targets": []` gives a
  condition no targets. Names that differ only in case are different names.
- `--condition` still checks every condition in the file. It's refused if the file has none.
- A series prints each report as it's ready, and saves the CSV after the summary. If any printing is
  lost, it stops there with 4, and saves no CSV. With `--summary`, the table is all that's printed,
  so a loss is only found after every condition has run.
- A closed pipe, as after `| head`, is lost printing too, for a series or a single report with `--csv`:
  it says so, exits with 4 and saves no CSV. Any other report ends quietly by SIGPIPE.
- With `--summary`, standard error names each condition whose report would have said that settings
  were passed over. It says nothing of whether every setting was tried, and the table says neither.
- `--summary` without a whole series is refused once the rig file has been read, so a mistake in the
  file is reported first, and one in `--set` or in `--condition`'s name isn't.
