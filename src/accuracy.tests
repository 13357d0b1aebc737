import ./fixtures { aortic_file, plain_circuit, tuned_rig }
import ./phases { Tallies, Tally }
import ./report
import ./rigs
import ./rounding

test "the example's time step is short enough once it's tuned, and only just too long before" {
  rig = rigs.parse(aortic_file())
  expect doubts(rig.settle(), 500, rig.targets())
    == ["With 32000 samples per beat, the peak pressure drop is 25.72 and not 25.15."]
  expect doubts(tuned_rig().settle(), 500, rig.targets()).is_empty()
}

test "a step that's as long as the leaflets' travel is doubted" {
  settled = settling.settle(Circuit { ..plain_circuit(), samples_per_beat: 100 }, 500)
  expect doubts(settled, 500, [])
    .any(line => line.starts_with("With 200 samples per beat, the closing"))
}

test "a check that can't be made is a doubt too" {
  expect doubts(settling.settle(plain_circuit(), 500), 2, [])
    == ["With 500 samples per beat, the rig doesn't settle."]
}

test other_sample_counts {
  100       => (200, 800)
  199       => (398, 1592)
  200       => (100, 1600)
  4000      => (2000, 32_000)
  200_000   => (100_000, 1_000_000)
  1_000_000 => (500_000, none)
}

// A reading has to move by over 2% and over 0.05.
test has_moved {
  100.0, 101.99   => false
  100.0, 102.01   => true
  100.0, 97.99    => true
  -100.0, -101.99 => false
  1.0, 1.049      => false
  1.0, 1.051      => true
}

test "each reading is checked under its own name" {
  found = Readings {
    systolic_mmhg: 120.0,
    diastolic_mmhg: 80.0,
    mean_mmhg: 95.0,
    output_l_per_min: 5.0,
    tallies: Tallies {
      forward: Tally { volume: 70_000_000_000 },
      closing: Tally { volume: -4_000_000_000 },
      leakage: Tally { volume: -3_000_000_000 },
    },
    ejection: readings.Ejection {
      mean_drop_mmhg: 15.0,
      peak_drop_mmhg: 38.0,
      rms_ml_per_s: 350.0,
      orifice_cm2: 1.7,
    },
  }

  expect Reading.all.map(reading => "{reading.label} {compared(reading, found)}") == [
    "systolic pressure 120",
    "diastolic pressure 80",
    "mean pressure 95",
    "cardiac output 5",
    "forward volume 70",
    "closing volume 4",
    "leakage volume 3",
    "net forward volume 63",
    "mean pressure drop 15",
    "peak pressure drop 38",
    "RMS forward flow 350",
    "effective orifice area 1.7",
    "regurgitant fraction 10",
  ]
}

test "an orifice area that moves with the time step is doubted" {
  var rig = rigs.parse(aortic_file([
    (`"beats_per_minute": 70`, `"beats_per_minute": 120`),
    (`"open_area_cm2": 1.8`, `"open_area_cm2": 4`),
    (`"opening_ms": 20`, `"opening_ms": 40`),
  ]))
  rig.set("stroke", 30)
  rig.set("air", 12)
  rig.set("resistance", 9)
  expect doubts(rig.settle(), 500, rig.targets()) == [
    "With 2000 samples per beat, the RMS forward flow is 239.80 and not 231.05.",
    "With 2000 samples per beat, the effective orifice area is 1.51 and not 1.45.",
  ]
}

// The label and the first number of each row in a section of the report, after `headings` lines.
fn printed_rows(section: Str, headings: Int) -> List<(Text, F64)> {
  section.lines()[headings..].map(line => {
    words = line.words().list()
    at = words.find_where(word => word.to_float() is not none) else panic("a row has a number")
    (words[..at].join(" "), words[at].to_float() else panic("it was just read"))
  })
}

// This reads the report, so a reading that's added there later has to be checked too.
test "every measurement and volume that the report prints is checked" {
  settled = settling.settle(plain_circuit(), 500)
  found = readings.measure(settled)
  volumes = printed_rows(report.volumes(settled, found), 2)
  printed = printed_rows(report.measurements(settled, found), 1)
    + volumes.map(((phase, value)) => ("{phase} volume", value))
  checked = Map.of(Reading.all, reading => (Text(reading.label), compared(reading, found)))
  unchecked = printed.filter(((label, value)) => {
    not (checked.get(label) is some(reading) and reading.is_near(value, 0.0051))
  })

  expect not printed.is_empty() and unchecked.map(row => row.0) == []
}

test "ringing that both this step and a longer one damp out is doubted" {
  var rig = rigs.parse(aortic_file([
    (`"air_ml": 100, "wall_ml_per_mmhg": 0.05`, `"air_ml": 20, "wall_ml_per_mmhg": 0.005`),
    (`"resistance_mmhg_s_per_ml": 0.04`, `"resistance_mmhg_s_per_ml": 0`),
  ]))
  rig.set("stroke", 82)
  rig.set("air", 7.5)
  rig.set("resistance", 5.6)
  expect doubts(rig.settle(), 500, rig.targets()).any(line => {
    line.contains("the diastolic pressure is") and line.ends_with("and not 80.26.")
  })
}

// This doesn't depend on how the check is made. The rigs run from well damped to ringing.
test "readings that aren't doubted are near those from a far shorter step" {
  set_time_limit(120s)
  var circuit = tuned_rig().circuit()
  circuit.beats_per_minute = each(70.0, 120.0)
  circuit.pump.air_ml = each(20.0, 100.0)
  circuit.sections[0].chamber.air_ml = each(0.0, 20.0, 200.0)
  circuit.sections[0].chamber.wall_ml_per_mmhg = 0.005
  circuit.sections[0].resistance = each(0.0, 0.04)
  settled = settling.settle(circuit, 100)
  if not doubts(settled, 100, []).is_empty() { return }
  fine = settling.settle(Circuit { ..circuit, samples_per_beat: 128_000 }, 100)
  (found, right) = (readings.measure(settled), readings.measure(fine))
  for reading in Reading.all {
    value = compared(reading, found)
    expect value.is_near(compared(reading, right), max(0.03 * value.abs(), 0.1))
  }
}

// No reading of this rig moves by 2% in either check.
fn tuned_example(samples_per_beat: SamplesPerBeat) -> SettledBeat {
  circuit = tuned_rig().circuit()
  settling.settle(Circuit { ..circuit, samples_per_beat }, 100)
}

// A target that `inside` only just meets, at the edge that's toward `outside`.
fn target_between(of: Quantity, inside: SettledBeat, outside: SettledBeat) -> Target {
  edge = rounding.figure(of.read(readings.measure(inside)))
  is_top = edge < rounding.figure(of.read(readings.measure(outside)))
  Target { of, value: if is_top { edge - 1 } else { edge + 1 }, tolerance: 1 }
}

test "a verdict that only the quick check would change isn't doubted" {
  target = Target { of: :forward_ml, value: 78.51, tolerance: 1 }
  runs = [tuned_example(2000), tuned_example(4000), tuned_example(32_000)]
  expect runs.map(run => target.judge(readings.measure(run)).is_met) == [false, true, true]
  expect doubts(runs[1], 100, [target]) == []
}

test "the quick check's lines are followed by one for each changed verdict, and no other" {
  used = each(100, 300)
  (settled, fine) = (tuned_example(used), tuned_example(8 * used))
  (found, found_again) = (readings.measure(settled), readings.measure(fine))
  rerun = Rerun(settled, other_sample_counts(used).0, 100)
  quick = rerun.lines(rerun.moved())
  expect not quick.is_empty()

  var wanted = List<Target>(), expected = copy quick
  for of in Quantity.all {
    if each(false, true) {
      // This is met at both steps, or missed at both.
      wanted.insert(0, Target { of, value: 100, tolerance: 50 })
      continue
    }

    is_met_now = wanted.size % 2 == 0
    wanted.insert(
      0,
      if is_met_now {
        target_between(of, settled, fine)
      } else {
        target_between(of, fine, settled)
      },
    )
    (theirs, ours) = (fixed(of.read(found_again), 2), fixed(of.read(found), 2))
    expected.push(
      "With {8 * used} samples per beat, the {of.reading.label} is {theirs} and not {ours}."
    )
  }

  expect doubts(settled, 100, wanted) == expected
}

test "a changed verdict gets its line even if the quick check named that reading" {
  var circuit = tuned_rig().circuit()
  circuit.valve.closing_ms = 150.0
  circuit.sections[0].chamber.air_ml = 20.0
  runs =
    [200, 1600].map(count => settling.settle(Circuit { ..circuit, samples_per_beat: count }, 100))
  lines = doubts(runs[0], 100, [target_between(:diastolic_mmhg, runs[0], runs[1])])
  named = lines.filter(line => line.contains("the diastolic pressure is"))
  expect named.map(line => Text(line.cut(',').0))
    == ["With 100 samples per beat", "With 1600 samples per beat"]
}

test "each reading whose verdict changes either way gets one line, in its usual place" {
  settled = tuned_example(each(100, 500))
  fine = tuned_example(4000)
  is_met_now = each(true, false)
  wanted = Quantity.all.reversed().map(of => {
    if is_met_now { target_between(of, settled, fine) } else { target_between(of, fine, settled) }
  })

  rerun = Rerun(settled, 4000, 100)
  lines = rerun.lines(rerun.overturned(wanted) + rerun.moved())
  for i, quantity in Quantity.all { expect lines[i].contains("the {quantity.reading.label} is") }

  // At 100 samples, some of those also move by over 2%.
  others = rerun.lines(rerun.moved()).filter(line => not lines[..5].has(line))
  expect lines[5..] == others
}
