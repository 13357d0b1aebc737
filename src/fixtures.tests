// Circuits and rig files that several modules' tests share.
import ./circuits { Circuit, Section }
import ./parts { Chamber, Fluid, Tube, Valve }
import ./phases { Tallies, Tally }
import ./readings { Ejection, Readings }
import ./rigs { Rig }
import ./stroke

pub fn plain_circuit() -> Circuit {
  Circuit {
    fluid: Fluid {},
    beats_per_minute: 60.0,
    shape: :sine(stroke.Sine { systole: 0.35 }),
    stroke_ml: 80.0,
    reservoir_mmhg: 10.0,
    inlet: Valve { open_area_cm2: 5.0, leak_area_cm2: 0.0, opening_ms: 10.0, closing_ms: 10.0 },
    pump: Chamber { air_ml: 0.0, wall_ml_per_mmhg: 0.05 },
    valve: Valve { open_area_cm2: 2.0, leak_area_cm2: 0.01, opening_ms: 20.0, closing_ms: 60.0 },
    sections: [
      Section {
        chamber: Chamber { air_ml: 1000.0, wall_ml_per_mmhg: 0.1 },
        tube: Tube { length_mm: 400.0, bore_mm: 25.0 },
        resistance: 1.2,
      },
    ],
    samples_per_beat: 1000,
  }
}

// Each reading that isn't worked out from the volumes is exactly halfway between two hundredths,
// and the lower of those is even.
pub const tied_readings = Readings {
  systolic_mmhg: 120.125,
  diastolic_mmhg: 80.125,
  mean_mmhg: 95.125,
  output_l_per_min: 5.125,
  tallies: Tallies {
    forward: Tally { volume: 100_125_000_000 },
    closing: Tally { volume: -4_125_000_000 },
    leakage: Tally { volume: -2_125_000_000 },
  },
  ejection: Ejection {
    mean_drop_mmhg: 15.125,
    peak_drop_mmhg: 38.125,
    rms_ml_per_s: 350.125,
    orifice_cm2: 1.625,
  },
}

const aortic_bytes: [u8] = embed "../examples/aortic.json"

// A text to find in the example's rig file, and the text to put in its place.
pub type Change = (Text, Text)

pub fn aortic_file(changes: [Change] = []) -> Text {
  var text = aortic_bytes.utf8_lossy()
  for (from, to) in changes {
    if not text.contains(from) { panic("the example doesn't have the text to change") }
    text = text.replace(from, to)
  }

  text
}

// `conditions` is the items of its list of conditions.
pub fn series_file(conditions: Str, changes: [Change] = []) -> Text {
  aortic_file(changes + [add_field("conditions", "[{conditions}]")])
}

// The example leaves out its optional fields, so there's no value to replace. This puts one in
// front of `piston`, a name that only comes once and is at the file's top level.
pub fn add_field(name: Str, value: Str) -> Change {
  (`"piston":`, "\"{name}\": {value}, \"piston\":")
}

// Most tests ask for fewer samples than the default of 4,000, so that they run quickly.
pub fn set_samples(count: Int) -> Change { add_field("samples_per_beat", "{count}") }

pub fn set_max_beats(count: Int) -> Change { add_field("max_beats", "{count}") }

pub fn lock(knob: Str) -> Change {
  ("\"name\": \"{knob}\",", "\"name\": \"{knob}\", \"locked\": true,")
}

// The example, for tests that search it and so run it many times.
pub fn quick_rig(changes: [Change] = []) -> Rig {
  rigs.parse(aortic_file(changes + [set_samples(300)]))
}

// A fourth knob, which has no step, in place of the first section's fixed resistance.
pub const plug_knob: List<Change> = [
  (`"resistance_mmhg_s_per_ml": 0.04`, `"resistance_mmhg_s_per_ml": "plug"`),
  (
    "[10, 3.5]]\n    }",
    `[10, 3.5]]}, {"name": "plug", "at": 1, "calibration": [[1, 0.2], [2, 0.08], [3, 0.03], [7, 0.01]]}`,
  ),
]

// These options, and `tuned_rig`, put the knobs where the search does for the example.
pub const at_tuned_settings = "--as-set --set stroke=82 --set air=7 --set resistance=5.2"

pub fn tuned_rig() -> Rig {
  var rig = rigs.parse(aortic_file())
  rig.set("stroke", 82)
  rig.set("air", 7)
  rig.set("resistance", 5.2)
  rig
}
