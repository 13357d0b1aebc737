// Checks that the time step was short enough, by running the rig again with a different one.
import ./circuit { Circuit }
import ./readings { Readings, ml }
import ./report { fixed }
import ./settling { BeatCount, SettledBeat }
import ./targets { Quantity }

const allowed_share = 0.02
const allowed_difference = 0.05  // in the reading's own unit, for readings near 0

// Returns a line for each reading that depends on the time step. The solver's error is in
// proportion to its step, so what changes when the step doubles is about the size of that error.
pub fn doubts(settled: SettledBeat, max_beats: BeatCount) -> List<Text> {
  used = settled.circuit.samples_per_beat
  other = circuit.SamplesPerBeat.of(used / 2) else (used * 2)
  again = settling.settle(
    Circuit { ..settled.circuit, samples_per_beat: other },
    max_beats,
  ) catch _ {
    return ["With {other} samples per beat, the rig doesn't settle."]
  }

  theirs = checked_readings(readings.measure(again))
  var lines = List<Text>()
  for i, (label, value) in checked_readings(readings.measure(settled)) {
    if has_moved(value, theirs[i].1) {
      lines.push(
        "With {other} samples per beat, the {label} is {fixed(theirs[i].1, 2)} and not {fixed(value, 2)}."
      )
    }
  }

  lines
}

fn has_moved(reading: F64, other: F64) -> Bool {
  (other - reading).abs() > max(allowed_share * reading.abs(), allowed_difference)
}

// Every measurement and volume in the report. One that the beat doesn't have counts as 0.
fn checked_readings(found: Readings) -> List<(Text, F64)> {
  var checked = Quantity.all.map(quantity => (Text(quantity.label), quantity.read(found)))
  checked.push(("closing volume", -ml(found.tallies.closing.volume)))
  checked.push(("leakage volume", -ml(found.tallies.leakage.volume)))
  checked.push(("net forward volume", ml(found.tallies.net_volume())))
  checked.push(("mean pressure drop", found.ejection?.mean_drop_mmhg else 0.0))
  checked.push(("peak pressure drop", found.ejection?.peak_drop_mmhg else 0.0))
  checked.push(("RMS forward flow", found.ejection?.rms_ml_per_s else 0.0))
  checked.push(("effective orifice area", found.ejection?.orifice_cm2 else 0.0))
  checked.push(("regurgitant fraction", readings.regurgitant_percent(found.tallies) else 0.0))
  checked
}
