import ./benches { aortic_file }

fn refusal(from: Str, to: Str) -> Text {
  _ = parse(aortic_file([(from, to)])) catch e { return e.message }
  "accepted"
}

test "each knob sets the part that names it" {
  var rig = parse(aortic_file())
  rig.set("resistance", 7)
  built = rig.circuit()
  expect built.stroke_ml == 60.0 and built.pump.air_ml == 20.0
  expect built.sections.map(section => section.chamber.air_ml) == [100.0, 600.0]
  expect built.sections.map(section => section.resistance) == [0.04, 1.6]
  expect rig.knobs.map(knob => rig.unit(knob)) == ["mL stroke", "mL air", "mmHg s/mL"]
}

test "a knob can only be set by hand to a real position" {
  var rig = parse(aortic_file())
  expect rig.set("air", 3.2) fails Invalid { .. }
  expect rig.set("steam", 3) fails Invalid { message: "there's no knob named steam" }
}

test "a mistake in the knobs is named" {
  expect refusal(`"at": 60`, `"at": 60.2`)
    == "the knob stroke has no position 60.2; it has 30 to 130 in steps of 0.5"
  expect refusal(`"name": "air"`, `"name": "stroke"`) == "two knobs are named stroke"
  expect refusal(`"air_ml": "air"`, `"air_ml": "ari"`)
    == "sections[1].chamber.air_ml: there's no knob named ari"
  expect refusal(`"air_ml": "air"`, `"air_ml": 500`) == "nothing uses the knob air"
  expect refusal(`"air_ml": 20`, `"air_ml": "stroke"`)
    == "the knob stroke can't set both piston.stroke_ml and pump_chamber.air_ml"
  expect refusal(`"air_ml": 20`, `"air_ml": "air"`) == "accepted"
  expect refusal("[30, 30]", "[30, 0]")
    == "piston.stroke_ml must be above 0, at every position of the knob stroke"
}

test "a number that's out of range, or a misspelled name, is named" {
  expect refusal(`"air_ml": 20`, `"air_ml": -20`) == "pump_chamber.air_ml can't be negative"
  expect refusal(`"air_ml": 20`, `"air_ml": 1e999`) == "pump_chamber.air_ml is too large"
  expect refusal(`"bore_mm": 30`, `"bore_mm": 0`)
    == `line 10: "sections[0].tube.bore_mm": must be above 0`
  expect refusal(`"leak_area_cm2": 0.01`, `"leak_area_cm2": 2`).contains("less than open_area_cm2")
  expect refusal(`"reservoir_mmhg": 10`, `"reservoir_mmhg": 1e999`).contains("reservoir_mmhg")
  expect refusal("diastolic_mmhg", "systolic_mmhg").contains("names a quantity twice")
  expect refusal(`"tolerance": 0.1`, `"tolerance": 0`).contains("must be above 0")
  expect refusal(`"step": 0.1`, `"stpe": 0.1`).contains("stpe")
  expect refusal(`"systole": 0.35`, `"systole": 35`).contains("between 0 and 1")
}

test "a damaged file is refused, or describes a circuit" (position: u16, new_byte: u8?) {
  var bytes = aortic_file().into_bytes()
  index = Int(position) % bytes.size
  if new_byte is some(byte) { bytes[index] = byte } else { bytes.truncate(index) }
  rig = parse(bytes.utf8_lossy()) catch _ { return }
  expect rig.circuit().stroke_ml > 0.0
}
