// Rigs that several modules' tests share.
import ./circuit { Circuit, Section }
import ./parts { Chamber, Fluid, Tube, Valve }
import ./stroke

pub fn plain_circuit() -> Circuit {
  Circuit {
    fluid: Fluid {},
    beats_per_minute: 60.0,
    shape: :sine(stroke.Sine { systole: 0.35 }),
    stroke_ml: 80.0,
    reservoir_mmhg: 10.0,
    inlet: Valve { open_area_cm2: 5.0, leak_area_cm2: 0.0, opening_ms: 10.0, closing_ms: 10.0 },
    pump: Chamber { air_ml: 0.0, wall_ml_per_mmhg: 0.05 },
    valve: Valve { open_area_cm2: 2.0, leak_area_cm2: 0.01, opening_ms: 20.0, closing_ms: 60.0 },
    sections: [
      Section {
        chamber: Chamber { air_ml: 1000.0, wall_ml_per_mmhg: 0.1 },
        tube: Tube { length_mm: 400.0, bore_mm: 25.0 },
        resistance: 1.2,
      },
    ],
    samples_per_beat: 1000,
  }
}

const aortic_bytes: [u8] = embed "../examples/aortic.json"

// The example's rig file, with each first text replaced by the second.
pub fn aortic_file(changes: [(Str, Str)] = []) -> Text {
  var text = aortic_bytes.utf8_lossy()
  for (from, to) in changes {
    if not text.contains(from) { panic("the example doesn't have the text to change") }
    text = text.replace(from, to)
  }

  text
}

// The same, with `conditions` as the items of its list of conditions.
pub fn series_file(conditions: Str, changes: [(Str, Str)] = []) -> Text {
  aortic_file(changes).replace(`"piston":`, "\"conditions\": [{conditions}], \"piston\":")
}
