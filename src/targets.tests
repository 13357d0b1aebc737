import ./phases { Tallies, Tally }

fn with_mean(mean_mmhg: F64) -> Readings {
  Readings {
    systolic_mmhg: 120.0,
    diastolic_mmhg: 80.0,
    mean_mmhg,
    output_l_per_min: 5.0,
    tallies: Tallies { forward: Tally { samples: 1, volume: 75_000_000_000 } },
    ejection: none,
  }
}

test "a target is met up to its edges, as printed" {
  (mean, is_met) =
    each((97.99, false), (97.996, true), (102.0, true), (102.004, true), (102.006, false))
  expect judge([Target { of: :mean_mmhg, value: 100, tolerance: 2 }], with_mean(mean))[0].is_met
    == is_met
}

expect Quantity.all.map(quantity => quantity.read(with_mean(95.0)))
  == [120.0, 80.0, 95.0, 5.0, 75.0]

expect Target { of: :mean_mmhg, value: 100, tolerance: 2 }.error(with_mean(95.0)) == -2.5
