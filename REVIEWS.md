# Reviews

## 2027-01-08, at 7cf5d18: no bug found

### What was tried
- 150 random series, with and without `--summary`, against running each condition by hand. They had
  locked knobs, `--set`, `--as-set`, valves that never seat and conditions that don't settle. The
  reports, table cells, warnings, CSV and exit codes all matched.
- 400 random rigs. Of the 387 that settled, every CSV gave the printed volumes. 91 reports with no
  warning were compared with 200,000 samples a beat, and were within 4% (or 0.1, near 0). One more
  had no warning, but didn't settle with that many.
- 1,500 very stiff rigs, with no step that couldn't be solved, and 4,000 with absurd numbers, with no
  panic or NaN. 374 searches for reachable targets, from the ends of the dials, met them all.
- Misspelled, repeated, null and over-precise fields, a byte-order mark, a file cut short, odd names
  and odd `--set` numbers. Other paths to the rig file as `--csv`, a CSV on standard output, closed
  or full streams, and signals partway through a series.
- 20,000 conditions (21 s), a stroke of 100,001 points (1.4 s), and 28 conditions of 1,000,000
  samples with a 2.3 GB CSV (2 minutes).
- The physics' formulas and constants were only read, and not run against a second model.

### Gaps for the owner to decide
README.md or NOTES.md allowed each of these. The owner has since decided: 2 is fixed, and 1 and 3 stay
as built.
1. **A pinned-up summary can show a miss that isn't certain as a plain miss.** Give
   examples/aortic.json `"max_beats": 12` and one condition, and run it with `--summary`. The row
   says `1 of 3 MISSED`, though all three are met with the default `max_beats`. Only standard error
   says that settings were passed over, and nothing says that there were too many to try. This is
   NOTES.md's open question. Should the table say either?
2. **A time step warning can leave out that a verdict changes.** Give examples/aortic.json
   `"samples_per_beat": 400` and a systolic target of 118, and run it with `--as-set --set stroke=82
   --set air=7 --set resistance=5.2`. It's all met, with exit code 0, and the warning names only the
   closing volume, peak drop and regurgitant fraction. With 3,200 samples, the systolic target is
   missed. A reader could take the listed readings for the only doubtful ones. Should the verdicts be
   checked even when the first check finds something?
3. **A miss on a larger panel is slow, and `--summary` prints nothing meanwhile.** With five targets
   that conflict, the example's three knobs took 17 s on four cores. With three more knobs of 101
   clicks, it took 129 s. A series pays that for each such condition. Should it show progress?

## 2027-01-08, at 5e24df9: no bug found

This one looked where the one above didn't.

### What was tried
- The physics, against a second model of the same laws, in SI units with explicit steps, run for
  three times as many beats. There were 200 random rigs of one to four sections, at 64,000 samples a
  beat. The 165 reports with no warning agreed with it within 3% (or 0.08, near 0), and 23 more had a
  warning. Of the 12 rigs that didn't settle, the second model's beats didn't repeat in 10. The other
  two led to gap 2.
- 480 searches on panels of 1,536 settings, against measuring every setting with `--as-set`. All 198
  whose targets could be met were met. Gap 4 has the rest.
- 480 more searches for reachable targets, which met them all. They had steps of 0.0001, a steep
  needle valve that may start shut, falling and negative dials, linked chambers, a knob on the pump's
  air, and pulmonary and small, fast valves.
- 500 ordinary valves on the example's bench, which all settled. Leaflets that only just seat, or
  just don't, and an inlet that's little more than a pinhole.
- Drawn strokes against the sine that they trace, a dial of 30,001 marks (1 s), a search at 100,000
  samples (17 s), and one core against four. A miss on a rig of 102 sections took 5 minutes, which is
  the earlier gap 3 again.
- A rig file from a pipe, from standard input, in UTF-16, with CRLF, deeply nested, or replaced during
  a series. The program's own report and CSV as the rig file, and repeated options. With
  `--csv out > out`, the CSV replaces the report, and nothing says so.

### Gaps for the owner to decide
Nothing in SPEC.md, README.md or NOTES.md ruled these out. The owner has since decided: 3 is fixed,
README.md explains 1 and 4, and 2 stays as built.
1. **A drawn stroke's points are joined by a curve, and neither README.md nor NOTES.md says so.** Give
   examples/aortic.json the shape `[[0, 0], [0.35, 1], [1, 0]]`, meant as a steady push, and run it
   with `--as-set --set stroke=82 --set air=7 --set resistance=5.2`. The mean drop is 14.62 and the
   closing volume 3.70. The same triangle drawn with 101 points gives 10.22 and 0.20. Neither has a
   warning, and only the CSV shows the piston's travel. Should README.md say how points are joined?
2. **Following the time step warning can make a steady rig stop settling.** Give examples/aortic.json's
   `valve` a `leak_area_cm2` of 0, with 40 beats a minute and a `systole` of 0.5, and run it with
   `--as-set --set stroke=40 --set air=6 --set resistance=2`. It settles in 10 beats, and says to raise
   `samples_per_beat`. With 8,000, it exits with 3, even with a `max_beats` of 20,000. With 16,000 it
   settles, and with 64,000 there's no warning. The second model's beats repeat. It's rare (2 of 600
   such runs with a perfect seal) and gives no wrong number, but the message's first advice, to raise
   `max_beats`, can't help. Should it tell this case from a rig that's still filling?
3. **A repeated `--condition` drops all but the last, and doesn't say so.**
   `examples/aortic_series.json --condition 2L --condition 7L` runs only 7L and exits with 0. The
   report names no condition, so it could be filed as 2L's. Even a first name that the file lacks is
   accepted. Should a second `--condition` be refused?
4. **When the targets can't all be met, a large panel's search may give up one too many.** It did in 8
   of the 282 such searches above, and each report said that a better setting may exist. README.md's
   figure of 1 in 2,000 is only for targets that can all be met. Is about 3% acceptable for the rest?
