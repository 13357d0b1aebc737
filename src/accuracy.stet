// Checks that the time step was short enough, by running the rig again with different ones.
import ./circuits { Circuit, SamplesPerBeat, max_samples_per_beat }
import ./readings { Reading, Readings }
import ./rounding { fixed }
import ./settling { BeatCount, SettledBeat }
import ./targets { Quantity, Target, meets }

const allowed_share = 0.02
const allowed_difference = 0.05  // in the reading's own unit, for readings near 0
const fine_factor = 8

// Whether each target has the same verdict with eight times the samples, up to 1,000,000.
pub spec fn keeps_verdicts(settled: SettledBeat, max_beats: BeatCount, wanted: [Target]) -> Bool {
  fine = min(8 * settled.circuit.samples_per_beat, 1_000_000)
  fine == settled.circuit.samples_per_beat or has_same_verdicts(settled, fine, max_beats, wanted)
}

spec fn has_same_verdicts(
  settled: SettledBeat,
  other: SamplesPerBeat,
  max_beats: BeatCount,
  wanted: [Target],
) -> Bool {
  settling.settle(Circuit { ..settled.circuit, samples_per_beat: other }, max_beats) returns again
    and every target in wanted {
      meets(target, readings.measure(settled)) == meets(target, readings.measure(again))
    }
}

// Whether the lines name each reading whose verdict changes with eight times the samples, up to
// 1,000,000, or else say that the rig doesn't settle with that many.
pub spec fn names_changed_verdicts(
  lines: [Text],
  settled: SettledBeat,
  max_beats: BeatCount,
  wanted: [Target],
) -> Bool {
  fine = min(8 * settled.circuit.samples_per_beat, 1_000_000)
  fine == settled.circuit.samples_per_beat
    or wanted.size == 0
    or names_changes_at(lines, settled, fine, max_beats, wanted)
}

spec fn names_changes_at(
  lines: [Text],
  settled: SettledBeat,
  other: SamplesPerBeat,
  max_beats: BeatCount,
  wanted: [Target],
) -> Bool {
  rerun = Circuit { ..settled.circuit, samples_per_beat: other }
  if settling.settle(rerun, max_beats) returns again {
    (found, found_again) = (readings.measure(settled), readings.measure(again))
    every target in wanted {
      meets(target, found) == meets(target, found_again)
        or lines.has(
          moved_line(
            other,
            target.of.reading.label,
            target.of.read(found_again),
            target.of.read(found),
          )
        )
    }
  } else {
    lines.has(unsettled_line(other))
  }
}

// Returns a line for each reading that depends on the time step, from the first other step that
// moves any. If that's the quick check, a line follows for each verdict that the fine one changes.
pub fn doubts(settled: SettledBeat, max_beats: BeatCount, wanted: [Target]) -> List<Text> {
  claim if result.is_empty() { keeps_verdicts(settled, max_beats, wanted) }
  claim names_changed_verdicts(result, settled, max_beats, wanted)

  (quick, fine) = other_sample_counts(settled.circuit.samples_per_beat)

  // The quick check is too rough to question a verdict.
  lines = differences(settled, quick, max_beats, [])
  other = fine else return lines
  if lines.is_empty() { return differences(settled, other, max_beats, wanted) }
  if wanted.is_empty() { return lines }
  lines + differences(settled, other, max_beats, wanted, only_verdicts: true)
}

// Half the samples is a quick check, and mostly shows about how large the solver's error is. But
// ringing that one step damps out is just as absent at a longer one, so a much shorter one follows.
fn other_sample_counts(used: SamplesPerBeat) -> (SamplesPerBeat, SamplesPerBeat?) {
  quick = SamplesPerBeat.of(used / 2) else (used * 2)
  fine = min(used * fine_factor, max_samples_per_beat)
  if fine == used { (quick, none) } else { (quick, fine) }
}

// However little a reading moves, it gets a line if that changes the verdict of a target in
// `wanted`. With `only_verdicts`, no other reading gets one.
fn differences(
  settled: SettledBeat,
  other: SamplesPerBeat,
  max_beats: BeatCount,
  wanted: [Target],
  only_verdicts: Bool = false,
) -> List<Text> {
  claim if result.is_empty() { has_same_verdicts(settled, other, max_beats, wanted) }
  claim names_changes_at(result, settled, other, max_beats, wanted)

  again = settling.settle(
    Circuit { ..settled.circuit, samples_per_beat: other },
    max_beats,
  ) catch _ {
    return [unsettled_line(other)]
  }

  found = readings.measure(settled)
  found_again = readings.measure(again)
  overturned =
    wanted.filter(target => target.judge(found).is_met != target.judge(found_again).is_met)
  theirs = checked_readings(found_again)
  var lines = List<Text>()
  for i, (label, value) in checked_readings(found) {
    invariant every target in overturned {
      Int(target.of) >= i
        or lines.has(
          moved_line(
            other,
            target.of.reading.label,
            target.of.read(found_again),
            target.of.read(found),
          )
        )
    }

    is_overturned = overturned.any(target => target.of.reading.label == label)
    if is_overturned or (not only_verdicts and has_moved(value, theirs[i].1)) {
      lines.push(moved_line(other, label, theirs[i].1, value))
    }
  }

  lines
}

fn moved_line(other: SamplesPerBeat, label: Str, theirs: F64, reported: F64) -> Text {
  "With {other} samples per beat, the {label} is {fixed(theirs, 2)} and not {fixed(reported, 2)}."
}

fn unsettled_line(other: SamplesPerBeat) -> Text {
  "With {other} samples per beat, the rig doesn't settle."
}

fn has_moved(reading: F64, other: F64) -> Bool {
  (other - reading).abs() > max(allowed_share * reading.abs(), allowed_difference)
}

// Every measurement and volume in the report. One that the beat doesn't have counts as 0.
fn checked_readings(found: Readings) -> List<(Text, F64)> {
  claim every quantity: Quantity {
    result.get(Int(quantity)) is some((label, value))
      and label == quantity.reading.label
      and identical(value, quantity.read(found))
  }

  Reading.all.map(reading => (Text(reading.label), reading.value(found) else 0.0))
}
