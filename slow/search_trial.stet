// Measures how often the search misses targets that could be met, for the figure in README.md.
//
//     stet run slow/search_trial.stet             # tune every rig, and list those that miss
//     stet run slow/search_trial.stet -- --rig 7  # print one rig's file
//
// Each rig's targets are read off a random setting of its own knobs, so at least one meets them
// all.
import cli
import io
import random { Rng }
import /src/readings
import /src/rigs { Rig }
import /src/rounding
import /src/targets { Quantity }
import /src/tuning

const rig_count = 2000
const seed = 1
const misses_in_readme = 1

// Tunes random rigs whose targets can be met, and counts the misses.
data Options {
  rig: Size?,  // print the file of this rig, and tune none
}

Options is cli.Cli { rig as "--rig NUMBER" }

// A number to four places. Each decade of the range is as likely as another.
fn spread(edit rng: Rng, low: F64, high: F64) -> Text {
  (low * (high / low).pow(rng.float())).to_fixed(4)
}

// A rig file, up to its targets. The knobs have 588,729 combinations, or four times as many.
fn random_bench(edit rng: Rng) -> Text {
  shape = if rng.chance(0.5) {
    "\{\"systole\": {spread(edit rng, 0.3, 0.5)}}"
  } else {
    "[[0, 0], [0.1, 0.35], [0.25, 0.9], [0.36, 1], [0.6, 0.4], [0.8, 0.25], [1, 0]]"
  }

  (inlet_resistance, coarse_knob) = if rng.chance(0.5) {
    (
      `"plug"`,
      `{"name": "plug", "at": 2, "calibration": [[1, 0.2], [2, 0.08], [3, 0.03], [7, 0.01]]},`,
    )
  } else {
    ("0.04", "")
  }

  """
    "piston": \{"beats_per_minute": {rng.between(45, 120)}, "stroke_ml": "stroke", "shape": {shape}},
    "reservoir_mmhg": 10,
    "inlet": \{"open_area_cm2": 5, "leak_area_cm2": 0, "opening_ms": {spread(edit rng, 5.0, 20.0)}, "closing_ms": {spread(edit rng, 5.0, 20.0)}},
    "pump_chamber": \{"air_ml": {spread(edit rng, 5.0, 100.0)}, "wall_ml_per_mmhg": {spread(edit rng, 0.01, 0.05)}},
    "valve": \{
      "open_area_cm2": {spread(edit rng, 0.8, 3.0)}, "leak_area_cm2": {spread(edit rng, 0.002, 0.05)},
      "opening_ms": {spread(edit rng, 10.0, 50.0)}, "closing_ms": {spread(edit rng, 5.0, 80.0)}
    },
    "sections": [
      \{
        "chamber": \{"air_ml": 100, "wall_ml_per_mmhg": 0.05},
        "tube": \{"length_mm": {spread(edit rng, 50.0, 500.0)}, "bore_mm": {spread(edit rng, 20.0, 35.0)}},
        "resistance_mmhg_s_per_ml": {inlet_resistance}
      },
      \{
        "chamber": \{"air_ml": "air", "wall_ml_per_mmhg": 0.02},
        "tube": \{"length_mm": 600, "bore_mm": 25},
        "resistance_mmhg_s_per_ml": "resistance"
      }
    ],
    "knobs": [
      {coarse_knob}
      \{"name": "stroke", "at": 60, "step": 0.5, "calibration": [[30, 30], [130, 130]]},
      \{"name": "air", "at": 3, "step": 0.5, "calibration": [[1, 200], [15, 3000]]},
      \{"name": "resistance", "at": 3, "step": 0.1, "calibration": [[0, 0.2], [3, 0.55], [6, 1.2], [8, 2], [10, 3.5]]}
    ],
    "samples_per_beat": 1000
    """
}

table tolerance(quantity: Quantity) -> Str {
  :systolic_mmhg or :diastolic_mmhg => "1"
  :mean_mmhg or :forward_ml         => "0.5"
  :output_l_per_min                 => "0.05"
}

fn parse(file: Str) -> Rig {
  rigs.parse(file) catch _ { panic("each random rig is valid") }
}

// It has from two to five targets. A rig that doesn't settle at its random setting is drawn again.
fn rig_file(number: Int) -> Text {
  var rng = random.stream(seed, number)
  loop {
    fields = random_bench(edit rng)
    rig = parse("\{{fields}}")
    setting = rig.knobs.map(knob => rng.between(0, knob.reach().1))
    settled = rig.with_setting(setting).settle() catch _ { continue }
    found = readings.measure(settled)
    count = Size(rng.between(2, 5))
    wanted = rng.sample(Quantity.all, count).map(quantity => {
      value = rounding.figure(quantity.read(found))
      "  \{\"of\": \"{quantity.name}\", \"value\": {value}, \"tolerance\": {tolerance(quantity)}}"
    })

    return "\{\n{fields},\n\"targets\": [\n{wanted.join(",\n")}\n]\n}"
  }
}

fn meets_targets(rig: Rig) -> Bool {
  settled = rig.settle() catch _ { return false }
  targets.count_missed(targets.judge(rig.targets(), readings.measure(settled))) == 0
}

fn main() -> u8 {
  options = cli.read<Options>("search_trial") catch e { return cli.report(e) }
  if options.rig is some(number) {
    Console.print(rig_file(number))
    return 0
  }

  var misses = 0
  for number in 0..rig_count {
    if not meets_targets(tuning.tune(parse(rig_file(number))).rig) {
      Console.print("missed on rig {number}")
      misses += 1
    }
  }

  Console.print("missed {misses} of {rig_count}")
  if misses == misses_in_readme { 0 } else { io.report(1, "README.md says {misses_in_readme}") }
}
