import ./fixtures { aortic_file, series_file, set_samples }

fn refusal(from: Str, to: Str) -> Text {
  _ = parse(aortic_file([(from, to)])) catch e { return e.message }
  "accepted"
}

test "each knob sets the part that names it" {
  var rig = parse(aortic_file())
  rig.set("resistance", 7)
  circuit = rig.circuit()
  expect circuit.stroke_ml == 60.0 and circuit.pump.air_ml == 20.0
  expect circuit.sections.map(section => section.chamber.air_ml) == [100.0, 600.0]
  expect circuit.sections.map(section => section.resistance) == [0.04, 1.6]
  expect rig.knobs.map(knob => rig.unit(knob)) == ["mL stroke", "mL air", "mmHg s/mL"]
}

test "a knob can only be set by hand to a real position" {
  var rig = parse(aortic_file())
  expect rig.set("air", 3.2) fails Invalid { .. }
  expect rig.set("steam", 3) fails Invalid { message: "there's no knob named steam" }
}

test "a mistake in the knobs is named" {
  expect refusal(`"at": 60`, `"at": 60.2`)
    == "the knob stroke has no position 60.2; it has 30 to 130 in steps of 0.5"
  expect refusal(`"name": "air"`, `"name": "stroke"`) == "two knobs are named stroke"
  expect refusal(`"air_ml": "air"`, `"air_ml": "ari"`)
    == "sections[1].chamber.air_ml: there's no knob named ari"
  expect refusal(`"air_ml": "air"`, `"air_ml": 500`) == "nothing uses the knob air"
  expect refusal(`"air_ml": 20`, `"air_ml": "stroke"`)
    == "the knob stroke can't set both piston.stroke_ml and pump_chamber.air_ml"
  expect refusal(`"air_ml": 20`, `"air_ml": "air"`) == "accepted"
  expect refusal("[30, 30]", "[30, 0]")
    == "piston.stroke_ml must be above 0, at every position of the knob stroke"
}

test "a number that's out of range, or a misspelled name, is named" {
  expect refusal(`"air_ml": 20`, `"air_ml": -20`) == "pump_chamber.air_ml can't be negative"
  expect refusal(`"air_ml": 20`, `"air_ml": 1e999`) == "pump_chamber.air_ml is too large"
  expect refusal(`"bore_mm": 30`, `"bore_mm": 0`)
    == `line 10: "sections[0].tube.bore_mm": must be above 0`
  expect refusal(`"leak_area_cm2": 0.01`, `"leak_area_cm2": 2`).contains("less than open_area_cm2")
  expect refusal(`"reservoir_mmhg": 10`, `"reservoir_mmhg": 1e999`).contains("reservoir_mmhg")
  expect refusal("diastolic_mmhg", "systolic_mmhg").contains("names a quantity twice")
  expect refusal(`"tolerance": 0.1`, `"tolerance": 0`).contains("must be above 0")
  expect refusal(`"step": 0.1`, `"stpe": 0.1`).contains("stpe")
  expect refusal(`"systole": 0.35`, `"systole": 35`).contains("between 0 and 1")
}

test "a damaged file is refused, or describes a circuit" (position: u16, new_byte: u8?) {
  var bytes = aortic_file().into_bytes()
  index = Int(position) % bytes.size
  if new_byte is some(byte) { bytes[index] = byte } else { bytes.truncate(index) }
  rig = parse(bytes.utf8_lossy()) catch _ { return }
  expect rig.circuit().stroke_ml > 0.0
}

test "each number in the file reaches its own part" {
  circuit = parse(aortic_file([
    (
      `"reservoir_mmhg": 10`,
      `"fluid": {"density_g_per_ml": 1.1, "viscosity_mpa_s": 3.5}, "reservoir_mmhg": 12`,
    ),
    (`"air_ml": 20, "wall_ml_per_mmhg": 0.02`, `"air_ml": 20, "wall_ml_per_mmhg": 0.03`),
    (`"closing_ms": 50`, `"closing_ms": 50, "cracking_mmhg": 2, "length_mm": 25`),
  ])).circuit()
  expect circuit == Circuit {
    fluid: Fluid { density_g_per_ml: 1.1, viscosity_mpa_s: 3.5 },
    beats_per_minute: 70.0,
    shape: :sine(stroke.Sine { systole: 0.35 }),
    stroke_ml: 60.0,
    reservoir_mmhg: 12.0,
    inlet: Valve { open_area_cm2: 5.0, leak_area_cm2: 0.0, opening_ms: 10.0, closing_ms: 10.0 },
    pump: Chamber { air_ml: 20.0, wall_ml_per_mmhg: 0.03 },
    valve: Valve {
      open_area_cm2: 1.8,
      leak_area_cm2: 0.01,
      opening_ms: 20.0,
      closing_ms: 50.0,
      cracking_mmhg: 2.0,
      length_mm: 25.0,
    },
    sections: [
      Section {
        chamber: Chamber { air_ml: 100.0, wall_ml_per_mmhg: 0.05 },
        tube: Tube { length_mm: 60.0, bore_mm: 30.0 },
        resistance: 0.04,
      },
      Section {
        chamber: Chamber { air_ml: 600.0, wall_ml_per_mmhg: 0.02 },
        tube: Tube { length_mm: 600.0, bore_mm: 25.0 },
        resistance: 0.55,
      },
    ],
    samples_per_beat: 4000,
  }
}

test "what's left out has the default that README.md gives" {
  rig = parse(aortic_file([
    (`"air_ml": 20, `, ""),
    (",\n      \"resistance_mmhg_s_per_ml\": 0.04", ""),
  ]))
  circuit = rig.circuit()
  expect circuit.fluid == Fluid { density_g_per_ml: 1.0, viscosity_mpa_s: 1.0 }
  expect circuit.valve.cracking_mmhg == 0.0 and circuit.valve.length_mm == 20.0
  expect circuit.pump.air_ml == 0.0 and circuit.sections[0].resistance == 0.0
  expect circuit.samples_per_beat == 4000 and rig.max_beats() == 500
}

test "each limit is exact, and a number with too many places isn't rounded to fit" {
  (from, allowed, refused) = each(
    (`"inlet"`, `"samples_per_beat": 100, "inlet"`, `"samples_per_beat": 99, "inlet"`),
    (`"inlet"`, `"samples_per_beat": 1000000, "inlet"`, `"samples_per_beat": 1000001, "inlet"`),
    (`"inlet"`, `"max_beats": 2, "inlet"`, `"max_beats": 1, "inlet"`),
    (`minute": 70`, `minute": 10000`, `minute": 10000.1`),
    (`"value": 120`, `"value": 120.01`, `"value": 120.001`),
    (`"value": 120`, `"value": 1000000000`, `"value": 1000000001`),
    (`"at": 60`, `"at": 60.0000`, `"at": 60.00001`),
    ("[130, 130]", "[1000000000, 130]", "[1000000001, 130]"),
  )
  expect refusal(from, allowed) == "accepted" and refusal(from, refused) != "accepted"
}

fn series_refusal(conditions: Str) -> Text {
  _ = parse(series_file(conditions)) catch e { return e.message }
  "accepted"
}

test "a condition is the rig that has its fields written in place of the rig's own" {
  (field, from, to) = each(
    (`"beats_per_minute": 45.5`, `minute": 70`, `minute": 45.5`),
    (`"shape": [[0, 0], [0.4, 1], [1, 0]]`, `{ "systole": 0.35 }`, "[[0, 0], [0.4, 1], [1, 0]]"),
    (`"samples_per_beat": 4000`, "777", "4000"),
  )
  own_samples = set_samples(777)
  whole = parse(series_file("\{\"name\": \"a\", {field}}, \{\"name\": \"b\"}", [own_samples]))
  [changed, same] = whole.conditions().map(one => whole.under(one)) else panic("there are two")
  expect changed.circuit() == parse(aortic_file([own_samples, (from, to)])).circuit()
  expect same.circuit() == whole.circuit()
  expect changed.targets() == whole.targets() and changed.conditions().is_empty()
}

test "a condition's targets replace all of the rig's, even if it has none" {
  whole = parse(
    series_file(
      `{"name": "a", "targets": [{"of": "mean_mmhg", "value": 100, "tolerance": 2}]},`
        + `{"name": "b", "targets": []}`
    )
  )
  expect whole.under(whole.conditions()[0]).targets()
    == [Target { of: :mean_mmhg, value: 100, tolerance: 2 }]
  expect whole.under(whole.conditions()[1]).targets().is_empty()
}

test "a condition's name has only the allowed characters, and is its own" {
  for name in ["a", "7", "Z9.-_"] {
    expect series_refusal("\{\"name\": \"{name}\"}") == "accepted"
  }

  for name in ["", ".a", "-a", "_a", "a b", "a,b", "a/b", "é", "aé", `a\n`] {
    expect series_refusal("\{\"name\": \"{name}\"}")
      == `line 2: "conditions[0].name": must be ASCII letters, digits, '.', '-' and '_', `
        + "and start with a letter or a digit"
  }

  expect series_refusal(`{"name": "a"}, {"name": "A"}`) == "accepted"
  expect series_refusal(`{"name": "a"}, {"name": "b"}, {"name": "a"}`)
    == "two conditions are named a"
  expect series_refusal(`{}`).contains("name")
}

test "a mistake in a condition is refused as it would be in the rig, and named" {
  target = `{"of": "mean_mmhg", "value": 100, "tolerance": 2}`
  mistakes: List<(Str, Text)> = [
    ("beats_per_minute", "0"),
    ("beats_per_minute", "10000.1"),
    ("beats_per_minute", "null"),
    ("samples_per_beat", "99"),
    ("samples_per_beat", "1000001"),
    ("samples_per_beat", "null"),
    ("shape", `{"systole": 1}`),
    ("shape", "[[0, 0], [1, 0]]"),
    ("shape", "null"),
    ("targets", "[{target}, {target}]"),
    ("targets", "null"),
  ]
  for (field, value) in mistakes {
    message = series_refusal("\{\"name\": \"a\"}, \{\"name\": \"b\", \"{field}\": {value}}")
    expect message.contains("conditions[1]") and message.contains(field)
  }

  // As elsewhere in the file, a field that doesn't belong is given by its place.
  expect series_refusal(`{"name": "a", "max_beats": 40}`)
    == `line 2: "conditions[0]": line 2: the name at column 32 isn't allowed here`
}

test "a list of conditions can't be empty or null, though a knob's step may still be null" {
  expect series_refusal("") == `line 2: "conditions": needs at least one condition`
  expect refusal(`"inlet"`, `"conditions": null, "inlet"`).contains("conditions")
  expect refusal(`"step": 0.1`, `"step": null`) == "accepted"
}
