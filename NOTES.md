# Notes

## Open question
- Should every number round a tie the same way? In a report, a pressure, a volume or the cardiac
  output that's exactly halfway goes to the even digit, and any other number goes away from 0. The
  summary's mean drop and all of a time step warning's numbers go away from 0 too. So a mean drop of
  exactly 15.125 is 15.12 in its report and 15.13 in the summary.

## Rules that must always hold
1. My measurements come from one whole beat, and only after the rig has settled. I get no numbers if
   it doesn't settle, or while a chamber of any size is still filling or draining.
2. Every sample in a beat is in exactly one phase: forward flow, closing or leakage. So the three
   volumes account for all the water that crossed the valve.
3. Every setting that I'm told to use is a position that the knob really has, and a knob that I
   locked stays where it is.
4. A target is never called met unless the printed settings meet it. One that's out of reach is
   reported as missed.
5. The simulated rig neither makes nor loses water.
6. If the valve never seats, I'm told that its leakage wasn't measured.
7. I'm only told that every setting was tried if it was, and a miss never hides that settings were
   passed over.
8. Each condition of a series gives just what it would give alone from the same knob positions, and
   all that's promised of one report holds for each.
9. The summary never looks better than the reports. Every condition has its row, with its own
   numbers, and no miss, warning, unmeasured leakage or failure to settle is left out. Asking for it
   alone never changes a setting, a reading, a verdict, the saved samples or the exit code.
10. If a verdict would change with eight times the samples (up to 1,000,000), the report names its
    reading, whatever else it warns of.
11. A condition or CSV file that I ask for is never silently dropped.

## Other rules

### The rig
- The valve under test is in the aortic or pulmonary position. The inlet valve is simulated but not
  measured.
- Air follows Boyle's law at sea level.
- Positions have up to four decimal places and targets two, and both are within a billion of 0.
  `samples_per_beat` is from 100 to 1,000,000, and `beats_per_minute` is at most 10,000.
- A knob's calibration has to rise or fall all the way. A knob has to set something, and may set
  several parts of one kind.
- A condition's field may be left out, but not null, and so may `conditions`. `"targets": []` gives
  a condition no targets. Names that differ only in case are different names.

### Settling
- A beat runs from the start of one stroke to the start of the next, and every run starts from rest.
- Two beats agree when each sample's pressures are within 0.01 mmHg, its flow is within 0.1 mL/s,
  and each chamber ends with the same water, to 1/100,000 of the stroke. The later beat is measured.
- A pressure low enough to boil the water (47 mmHg absolute) counts as not settling.

### The measurements
- Forward flow is any sample whose water goes forward. Closing runs from the end of forward flow
  until the leaflets first seat, even if that's early in the next beat, and the rest is leakage. So
  a valve that never seats has no leakage, unless it has no forward flow either.
- Systolic, diastolic and mean pressure are taken in the first section's chamber. The pressure drop
  is from the pump chamber to there, with no pressure recovery.
- The mean and peak drop, the RMS flow and the orifice area cover forward flow with a positive drop.
- Cardiac output is the net volume times the rate. The regurgitant fraction is closing plus leakage,
  over forward.
- Each printed number is rounded by itself, so the volumes may not add up in the last place.
- The time step warning comes from two more runs. The first has half the samples (twice as many, if
  there are under 200), and gives a line for each measurement or volume that moves by over 2% and
  over 0.05. The second has eight times the samples, up to 1,000,000. It adds a line for each
  reading whose verdict changes, even one that's already named, and, if the first gave no line, for
  each that moves. A run that doesn't settle gives one line that says so. Within a run, the lines
  are in one fixed order, with at most one for a reading. The second run is left out if the rig
  already has 1,000,000 samples, or if it has no targets and the first gave a line. The phases'
  times aren't checked.

### The search
- If the knobs already meet every target, none is turned.
- Of the settings that were tried, the one with the fewest misses wins, and then the nearest. So two
  targets aren't both missed a little to share the blame.
- A setting is passed over if the rig doesn't settle there, for any reason, even if it's the
  starting one. If the search finds none that settles, the message is about the starting one.

### The options and the output
- `--set` can move a locked knob.
- `--csv` replaces its file, but never the rig file.
- A second `--condition` or `--csv` is refused before any file is read or written. The other options
  can be repeated.
- `--condition` checks every condition in the file, and is refused if the file has none.
- `--summary` without a whole series is refused once the rig file has been read, so a mistake in the
  file is reported first, and one in `--set` or in `--condition`'s name isn't.
- A series prints each report as it's ready, and saves the CSV after the summary. With `--summary`,
  the table is only printed once every condition has run.
- If any printing is lost, the run stops there, says so, exits with 4 and saves no CSV. That
  includes a closed pipe, as after `| head`, except that a single report with no `--csv` then ends
  quietly by SIGPIPE.
