# Notes

## Open questions
- **Which valve is under test?** SPEC.md doesn't say. It's taken to be the one that the piston
  ejects through (the aortic or pulmonary position). The inlet valve is simulated but not measured.
- **What should be suggested when the targets can't all be met?** The settings that miss the fewest
  targets, and among those the nearest. So two targets aren't both missed a little to share the blame.
- **How does the air behave?** It follows Boyle's law at sea level. Air that has no time to cool is
  up to 1.4 times stiffer, which the owner may want as a setting.

## Rules that must always hold
1. My measurements come from one whole beat, and only after the rig has settled. If it doesn't
   settle, I get no numbers.
2. Every sample in a beat is in exactly one phase: forward flow, closing or leakage. So the three
   volumes account for all the water that crossed the valve.
3. Every setting that I'm told to use is a position that the knob really has, and a knob that I
   locked stays where it is.
4. A target is never called met unless the printed settings meet it. One that's out of reach is
   reported as missed.
5. The simulated rig neither makes nor loses water.
