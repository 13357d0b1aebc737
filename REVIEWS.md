# Reviews

## 2027-01-08, at 7cf5d18: no bug found

### What was tried
- 150 random series, with and without `--summary`, against running each condition by hand. They had
  locked knobs, `--set`, `--as-set`, valves that never seat and conditions that don't settle. The
  reports, table cells, warnings, CSV and exit codes all matched.
- 400 random rigs. Of the 387 that settled, every CSV gave the printed volumes. 91 reports with no
  warning were compared with 200,000 samples a beat, and were within 4% (or 0.1, near 0). One more
  had no warning, but didn't settle with that many.
- 1,500 very stiff rigs, with no step that couldn't be solved, and 4,000 with absurd numbers, with no
  panic or NaN. 374 searches for reachable targets, from the ends of the dials, met them all.
- Misspelled, repeated, null and over-precise fields, a byte-order mark, a file cut short, odd names
  and odd `--set` numbers. Other paths to the rig file as `--csv`, a CSV on standard output, closed
  or full streams, and signals partway through a series.
- 20,000 conditions (21 s), a stroke of 100,001 points (1.4 s), and 28 conditions of 1,000,000
  samples with a 2.3 GB CSV (2 minutes).
- The physics' formulas and constants were only read, and not run against a second model.

### Gaps for the owner to decide
README.md or NOTES.md allows each of these.
1. **A pinned-up summary can show a miss that isn't certain as a plain miss.** Give
   examples/aortic.json `"max_beats": 12` and one condition, and run it with `--summary`. The row
   says `1 of 3 MISSED`, though all three are met with the default `max_beats`. Only standard error
   says that settings were passed over, and nothing says that there were too many to try. This is
   NOTES.md's open question. Should the table say either?
2. **A time step warning can leave out that a verdict changes.** Give examples/aortic.json
   `"samples_per_beat": 400` and a systolic target of 118, and run it with `--as-set --set stroke=82
   --set air=7 --set resistance=5.2`. It's all met, with exit code 0, and the warning names only the
   closing volume, peak drop and regurgitant fraction. With 3,200 samples, the systolic target is
   missed. A reader could take the listed readings for the only doubtful ones. Should the verdicts be
   checked even when the first check finds something?
3. **A miss on a larger panel is slow, and `--summary` prints nothing meanwhile.** With five targets
   that conflict, the example's three knobs took 17 s on four cores. With three more knobs of 101
   clicks, it took 129 s. A series pays that for each such condition. Should it show progress?
