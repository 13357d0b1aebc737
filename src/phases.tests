import ./circuits { Picoliters }

fn beat(steps: [(Picoliters, F64)]) -> List<Sample> {
  steps.map(((volume, opening)) => Sample {
    piston_ml: 0.0,
    upstream_mmhg: 0.0,
    downstream_mmhg: 0.0,
    flow_ml_per_s: F64(volume),
    volume,
    opening,
  })
}

fn letters(steps: [(Picoliters, F64)]) -> Text {
  classify(beat(steps)).map(phase => phase.letter).join("")
}

test "an ordinary beat" {
  steps: List<(Picoliters, F64)> = [
    (-1, 0.0),
    (-1, 0.1),
    (50, 1.0),
    (30, 1.0),
    (0, 0.9),
    (-9, 0.4),
    (-2, 0.0),
  ]
  expect letters(steps) == "LLFFCCL"
  expect tally(beat(steps)) == Tallies {
    forward: Tally { samples: 2, volume: 80 },
    closing: Tally { samples: 2, volume: -9 },
    leakage: Tally { samples: 3, volume: -4 },
  }
}

// It closes in the next beat.
expect letters([(-5, 0.5), (-1, 0.0), (9, 1.0), (-7, 0.8)]) == "CLFC"
expect letters([(9, 1.0), (-2, 0.0), (3, 0.2), (-1, 0.1), (0, 0.0)]) == "FLFCL"  // It bounces.
expect letters([(9, 1.0), (-7, 0.8), (-7, 0.5)]) == "FCC"                        // It never seats.
expect letters([(0, 0.0), (-1, 0.0)]) == "LL"                                    // It never opens.
expect letters([]) == ""

test "the first sample carries on from the end of the beat" {
  expect letters([(-1, 0.5), (9, 1.0)]) == "CF"
  expect letters([(-1, 0.5), (9, 1.0), (-1, 0.0)]) == "LFL"
  expect letters([(-1, 0.0), (9, 1.0)]) == "LF"
  expect letters([(-1, 0.5), (-1, 0.5)]) == "LL"  // With no forward flow, nothing is closing.
}

test "the least flow is forward, and the least opening isn't seated" {
  expect letters([(1, 0.0), (0, 1e-9), (0, 0.0)]) == "FCL"
}

test "the volumes don't depend on where the beat starts" (steps: List<(i8, Bool)>, shift: u8) {
  samples =
    beat(steps.map(((volume, is_open)) => (Picoliters(volume), if is_open { 1.0 } else { 0.0 })))
  start = Int(shift) % (samples.size + 1)
  expect tally(samples[start..] + samples[..start]) == tally(samples)
}

test "one seated sample counts as seating, whatever the phases are" {
  expect never_seats(beat([(9, 1.0), (-7, 1e-9)]))
  expect never_seats(beat([(-1, 0.5), (-1, 0.5)]))  // Both are leakage.
  expect not never_seats(beat([(9, 1.0), (-7, 0.5), (0, 0.0)]))
  expect not never_seats(beat([(1, 0.0), (9, 1.0), (-7, 0.5)]))  // None is leakage.
}
