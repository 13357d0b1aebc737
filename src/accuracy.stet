// Checks that the time step was short enough, by running the rig again with different ones.
import ./circuits { Circuit, SamplesPerBeat, max_samples_per_beat }
import ./readings { Reading, Readings }
import ./rounding { fixed }
import ./settling { BeatCount, SettledBeat }
import ./targets { Quantity, Target, meets }

const allowed_share = 0.02
const allowed_difference = 0.05  // in the reading's own unit, for readings near 0
const fine_factor = 8

// The rig run again with another number of samples, beside the readings that were reported.
data Rerun {
  samples_per_beat: SamplesPerBeat,
  reported: Readings,
  found: Readings?,  // none if it didn't settle
}

// Whether a warning with these lines hides nothing about the verdicts at eight times the samples,
// up to 1,000,000. With no lines, that means that the rig settles there, to the same verdicts.
pub spec fn is_honest_warning(
  lines: [Text],
  settled: SettledBeat,
  max_beats: BeatCount,
  wanted: [Target],
) -> Bool {
  fine = min(8 * settled.circuit.samples_per_beat, 1_000_000)
  if fine == settled.circuit.samples_per_beat { return true }
  finer_circuit = Circuit { ..settled.circuit, samples_per_beat: fine }
  if settling.settle(finer_circuit, max_beats) returns again {
    (reported, found) = (readings.measure(settled), readings.measure(again))
    every target in wanted {
      meets(target, reported) == meets(target, found)
        or lines.has(
          moved_line(fine, target.of.reading, target.of.read(found), target.of.read(reported))
        )
    }
  } else {
    // It needn't say so if there's no verdict to check, and it has warned of something else.
    lines.has(unsettled_line(fine)) or (wanted.size == 0 and lines.size > 0)
  }
}

// Returns the lines of the time step warning, which are empty if there's no need for one.
//
// The quick check names the readings that move, and is too rough to question a verdict. The fine
// one names those whose verdicts change, and also those that move if the quick check found nothing.
pub fn doubts(settled: SettledBeat, max_beats: BeatCount, wanted: [Target]) -> List<Text> {
  claim is_honest_warning(result, settled, max_beats, wanted)

  (quick_samples, fine_samples) = other_sample_counts(settled.circuit.samples_per_beat)
  quick = Rerun(settled, quick_samples, max_beats)
  var lines = quick.lines(quick.moved())

  // The fine check is slow, so it's left out when there's nothing for it to look for.
  if fine_samples is some(samples) and (lines.is_empty() or not wanted.is_empty()) {
    fine = Rerun(settled, samples, max_beats)
    var doubted = fine.overturned(wanted)
    if lines.is_empty() { doubted += fine.moved() }
    lines += fine.lines(doubted)

    // Each overturned target's line has the numbers that its two verdicts came from.
    prove if fine.found is some(found) {
      every target in wanted {
        meets(target, fine.reported) == meets(target, found)
          or lines.has(
            moved_line(
              samples,
              target.of.reading,
              target.of.read(found),
              target.of.read(fine.reported),
            )
          )
      }
    }
  }

  lines
}

// Half the samples is a quick check, and mostly shows about how large the solver's error is. But
// ringing that one step damps out is just as absent at a longer one, so a much shorter one follows.
fn other_sample_counts(used: SamplesPerBeat) -> (SamplesPerBeat, SamplesPerBeat?) {
  quick = SamplesPerBeat.of(used / 2) else (used * 2)
  fine = min(used * fine_factor, max_samples_per_beat)
  if fine == used { (quick, none) } else { (quick, fine) }
}

fn Rerun.new(
  settled: SettledBeat,
  samples_per_beat: SamplesPerBeat,
  max_beats: BeatCount,
) -> Rerun {
  reported = readings.measure(settled)
  again = settling.settle(Circuit { ..settled.circuit, samples_per_beat }, max_beats) catch _ {
    return Rerun { samples_per_beat, reported, found: none }
  }

  Rerun { samples_per_beat, reported, found: readings.measure(again) }
}

// The readings that differ by more than is allowed.
fn Rerun.moved(self) -> List<Reading> {
  found = @found else return []
  Reading.all.filter(reading => has_moved(compared(reading, @reported), compared(reading, found)))
}

// The readings whose targets change between met and missed, however little they differ.
fn Rerun.overturned(self, wanted: [Target]) -> List<Reading> {
  claim if @found is some(found) {
    every target in wanted {
      meets(target, @reported) == meets(target, found) or result.has(target.of.reading)
    }
  }

  found = @found else return []
  changed = wanted.filter(target => target.judge(@reported).is_met != target.judge(found).is_met)
  changed.map(target => target.of.reading)
}

// One line for each of these readings, in the table's order, or just one if the rig didn't settle.
fn Rerun.lines(self, doubted: [Reading]) -> List<Text> {
  claim if @found is some(found) {
    every reading in doubted {
      result.has(
        moved_line(
          @samples_per_beat,
          reading,
          compared(reading, found),
          compared(reading, @reported),
        )
      )
    }
  }

  found = @found else return [unsettled_line(@samples_per_beat)]
  Reading.all.filter(reading => doubted.has(reading)).map(reading => {
    moved_line(@samples_per_beat, reading, compared(reading, found), compared(reading, @reported))
  })
}

fn moved_line(other: SamplesPerBeat, reading: Reading, found: F64, reported: F64) -> Text {
  "With {other} samples per beat, "
    + "the {reading.label} is {fixed(found, 2)} and not {fixed(reported, 2)}."
}

fn unsettled_line(other: SamplesPerBeat) -> Text {
  "With {other} samples per beat, the rig doesn't settle."
}

fn has_moved(reading: F64, other: F64) -> Bool {
  (other - reading).abs() > max(allowed_share * reading.abs(), allowed_difference)
}

// A reading that the beat doesn't have counts as 0.
fn compared(reading: Reading, found: Readings) -> F64 {
  claim every quantity: Quantity {
    if quantity.reading == reading { identical(result, quantity.read(found)) }
  }

  reading.value(found) else 0.0
}
