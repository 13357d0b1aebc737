import ./phases { Tallies, Tally }

// No two quantities are alike here, and the net volume is 68 mL.
fn with_mean(mean_mmhg: F64) -> Readings {
  Readings {
    systolic_mmhg: 120.0,
    diastolic_mmhg: 80.0,
    mean_mmhg,
    output_l_per_min: 5.0,
    tallies: Tallies {
      forward: Tally { samples: 1, volume: 75_000_000_000 },
      closing: Tally { samples: 1, volume: -4_000_000_000 },
      leakage: Tally { samples: 1, volume: -3_000_000_000 },
    },
    ejection: none,
  }
}

test "a target is met up to its edges, as printed" {
  (mean, is_met) =
    each((97.99, false), (97.996, true), (102.0, true), (102.004, true), (102.006, false))
  expect judge([Target { of: :mean_mmhg, value: 100, tolerance: 2 }], with_mean(mean))[0].is_met
    == is_met
}

test "a forward volume target isn't met by what's left after water flows back" {
  value = Wanted(each(75, 72, 71, 68))
  verdict = judge([Target { of: :forward_ml, value, tolerance: 0.5 }], with_mean(95.0))[0]
  expect verdict.got == 75 and verdict.is_met == (value == 75)
}

expect Quantity.all.map(quantity => quantity.read(with_mean(95.0)))
  == [120.0, 80.0, 95.0, 5.0, 75.0]

expect Target { of: :mean_mmhg, value: 100, tolerance: 2 }.error(with_mean(95.0)) == -2.5
