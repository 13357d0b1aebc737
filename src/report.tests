import ./circuits
import ./fixtures { aortic_file, plain_circuit, tied_readings }
import ./phases { Tallies, Tally }
import ./readings { Ejection }
import ./targets { Target }

// It has 1,000 samples, of 1 ms each.
fn plain_beat() -> SettledBeat { settling.settle(plain_circuit(), 100) }

// No two of these are alike, so a number on the wrong line shows.
const distinct_readings = Readings {
  systolic_mmhg: 121.114,
  diastolic_mmhg: 79.226,
  mean_mmhg: 98.33,
  output_l_per_min: 4.32,
  tallies: Tallies {
    forward: Tally { samples: 300, volume: 80_000_000_000 },
    closing: Tally { samples: 90, volume: -5_500_000_000 },
    leakage: Tally { samples: 610, volume: -2_500_000_000 },
  },
  ejection: Ejection {
    mean_drop_mmhg: 15.44,
    peak_drop_mmhg: 38.55,
    rms_ml_per_s: 348.66,
    orifice_cm2: 1.77,
  },
}

test "each measurement is printed on its own line" {
  settled = plain_beat()
  expect measurements(settled, distinct_readings) == """
    Measurements (beat {settled.number}, which agrees with the one before)
      systolic pressure       121.11  mmHg
      diastolic pressure       79.23  mmHg
      mean pressure            98.33  mmHg
      cardiac output            4.32  L/min
      mean pressure drop       15.44  mmHg
      peak pressure drop       38.55  mmHg
      RMS forward flow        348.66  mL/s
      effective orifice area    1.77  cm2
      regurgitant fraction     10.00  %

    """
}

test "a valve that passes no water has no drop or fraction printed" {
  stuck = Readings { ..distinct_readings, tallies: Tallies {}, ejection: none }
  expect measurements(plain_beat(), stuck).lines()[5..]
    == ["  pressure drop         none  (no water was pushed through the valve)"]
}

test "each phase is printed with its own volume, time and samples" {
  settled = settling.settle(circuits.Circuit { ..plain_circuit(), beats_per_minute: 30.0 }, 100)
  expect volumes(settled, distinct_readings) == """
    Volumes per beat
      phase           mL      ms  samples
      forward      80.00   600.0      300
      closing       5.50   180.0       90
      leakage       2.50  1220.0      610
      net forward  72.00  2000.0     1000

    """
}

test "a tie goes to the even digit in a pressure, a volume or the output, and otherwise up" {
  printed = measurements(plain_beat(), tied_readings) + volumes(plain_beat(), tied_readings)
  first_numbers =
    printed.lines().filter_map(line => line.words().first_where(word => word.has('.')))
  expect first_numbers.join(" ")
    == "120.12 80.12 95.12 5.12 15.12 38.12 350.13 1.63 6.24 100.12 4.12 2.12 93.88"

  tallies = Tallies {
    forward: Tally { volume: 800_000_000_000 },
    closing: Tally { volume: -1_000_000_000 },
  }

  expect measurements(plain_beat(), Readings { ..tied_readings, tallies }).ends_with(" 0.13  %\n")
}

test "each target is printed with its own reading and verdict" {
  wanted = [
    Target { of: :systolic_mmhg, value: 120, tolerance: 2 },
    Target { of: :diastolic_mmhg, value: 85, tolerance: 3 },
    Target { of: :mean_mmhg, value: 98.33, tolerance: 0.01 },
    Target { of: :output_l_per_min, value: 4.4, tolerance: 0.1 },
    Target { of: :forward_ml, value: 72, tolerance: 1 },
  ]
  expect verdicts(targets.judge(wanted, distinct_readings), none) == """
    Targets: 2 of 5 MISSED
      target              wanted   +/-     got
      systolic pressure   120.00  2.00  121.11  mmHg   met
      diastolic pressure   85.00  3.00   79.23  mmHg   MISSED: 5.77 too low
      mean pressure        98.33  0.01   98.33  mmHg   met
      cardiac output        4.40  0.10    4.32  L/min  met
      forward volume       72.00  1.00   80.00  mL     MISSED: 8.00 too high

    """
  expect verdicts(targets.judge(wanted[..2], distinct_readings), none)
    .starts_with("Targets: 1 of 2 MISS")
  expect verdicts([], none) == "Targets\n  The rig has no targets.\n"
}

test "a setting is printed in full, and says whether to turn the knob" {
  before = rigs.parse(aortic_file([
    (`"at": 3, "step": 0.5`, `"at": 3, "locked": true, "step": 0.5`),
    (`"step": 0.1`, `"step": 0.0001`),
  ]))
  var after = copy before
  after.set("resistance", 5.2345)
  expect settings(before, after) == """
    Settings
      knob        position  gives
      stroke            60  60 mL stroke
      air                3  600 mL air       locked
      resistance    5.2345  1.034 mmHg s/mL  turn from 3

    """
}

fn has_lines(text: Str, part: Str) -> Bool {
  text.contains(part.lines().map(line => "  {line.trim_end()}\n").join(""))
}

test "each chart draws the waveforms that its title names, over the beat's phases and time" {
  settled = plain_beat()
  samples = settled.beat.samples
  upstream = Trace { mark: '.', values: samples.map(sample => sample.upstream_mmhg) }
  downstream = Trace { mark: '#', values: samples.map(sample => sample.downstream_mmhg) }
  flow = Trace { mark: '*', values: samples.map(sample => sample.flow_ml_per_s) }
  letters = phases.classify(samples).map(phase => Text(phase.letter))
  footer = plot.strip("phase", letters) + plot.time_axis(1000.0)
  printed = waveforms(settled)
  (pressures, some(flows)) = printed.cut_text("Flow through") else panic("there are two charts")
  expect pressures.starts_with("Pressure in mmHg (. upstream of the valve, # downstream)")
  expect has_lines(pressures, plot.chart([upstream, downstream], 20) + footer)
  expect has_lines(flows, plot.chart([flow], 16) + footer)
}
