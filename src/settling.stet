// Runs beats from rest until two in a row agree. Only this module can make a SettledBeat.
import ./circuits { Circuit, Sample, State }

const agreeing_mmhg = 0.01
const agreeing_ml_per_s = 0.1
const agreeing_share_of_stroke = 1e-5

pub type BeatCount = Int where it >= 2, "must be at least 2, so that two beats can be compared"

// `gained_ml` is the water that each of the circuit's nodes has gained since rest, by the beat's
// end.
pub data Beat { samples: List<Sample>, gained_ml: List<F64> }

pub type SettledBeat {
  pub readonly circuit: Circuit,
  pub readonly number: Int,  // counted from rest
  pub readonly previous: Beat,
  pub readonly beat: Beat,
}
  claim @beat.samples.size == @circuit.samples_per_beat
  claim are_alike(@previous, @beat, @circuit.stroke_ml)

  // The two beats are successive, in one unbroken run from rest.
  claim nth_beat(@circuit, @number - 1) is some(earlier) and identical(@previous, earlier)
  claim nth_beat(@circuit, @number) is some(later) and identical(@beat, later)

pub type Unsettled = still_changing(beats: Int) | broke_down(beat: Int, circuits.Breakdown)

// The beats of a run from rest, counted from 1. This is none once the rig has broken down.
pub spec fn nth_beat(circuit: Circuit, number: Int) -> Beat? {
  if number < 1 { return none }
  (beat, _) = try one_beat(circuit, try state_after(circuit, number - 1))
  beat
}

// Whether this beat agrees with the one just before it.
pub spec fn repeats_at(circuit: Circuit, number: Int) -> Bool {
  nth_beat(circuit, number - 1) is some(earlier)
    and nth_beat(circuit, number) is some(later)
    and are_alike(earlier, later, circuit.stroke_ml)
}

spec fn state_after(circuit: Circuit, beats: Int) -> State? {
  // A rig that has broken down doesn't start again.
  claim result is none or every fewer in 0..beats { state_after(circuit, fewer) is not none }

  if beats <= 0 { return circuit.at_rest() }
  (_, end) = try one_beat(circuit, try state_after(circuit, beats - 1))
  end
}

// Only claims use this, since they can't call `run_beat`, which edits its argument.
fn one_beat(circuit: Circuit, start: State) -> (Beat, State)? {
  var state = copy start
  samples = circuit.run_beat(edit state) catch _ { return none }
  (Beat { samples, gained_ml: circuit.gained_ml(state) }, state)
}

// The rule in NOTES.md. It has its own copy of each limit, so that a slip in the code's shows.
pub spec fn are_alike(a: Beat, b: Beat, stroke_ml: F64) -> Bool {
  a.samples.size == b.samples.size
    and a.gained_ml.size == b.gained_ml.size
    and (every i, water in a.gained_ml { (water - b.gained_ml[i]).abs() <= 0.00001 * stroke_ml })
    and every i, sample in a.samples {
      (sample.upstream_mmhg - b.samples[i].upstream_mmhg).abs() <= 0.01
        and (sample.downstream_mmhg - b.samples[i].downstream_mmhg).abs() <= 0.01
        and (sample.flow_ml_per_s - b.samples[i].flow_ml_per_s).abs() <= 0.1
    }
}

// The stored water matters as much as the waveforms. A large chamber can go on filling for hundreds
// of beats, while its pressure barely moves from one to the next.
pub fn beats_agree(a: Beat, b: Beat, stroke_ml: F64) -> Bool {
  claim result == are_alike(a, b, stroke_ml)

  a.samples.size == b.samples.size
    and a.gained_ml.size == b.gained_ml.size
    and (every i in 0..a.gained_ml.size {
      (a.gained_ml[i] - b.gained_ml[i]).abs() <= agreeing_share_of_stroke * stroke_ml
    })
    and (every i in 0..a.samples.size { samples_agree(a.samples[i], b.samples[i]) })
}

fn samples_agree(a: Sample, b: Sample) -> Bool {
  (a.upstream_mmhg - b.upstream_mmhg).abs() <= agreeing_mmhg
    and (a.downstream_mmhg - b.downstream_mmhg).abs() <= agreeing_mmhg
    and (a.flow_ml_per_s - b.flow_ml_per_s).abs() <= agreeing_ml_per_s
}

// This always starts from rest, so the same settings give the same beat whatever was tried before.
pub fn settle(circuit: Circuit, max_beats: BeatCount) -> SettledBeat {
  claim if succeeds { identical(result.circuit, circuit) }

  // It stops at the first beat that repeats, and only gives up if none does in time.
  claim if succeeds {
    result.number <= max_beats
      and every number in 1..result.number { not repeats_at(circuit, number) }
  }

  claim if fails {
    every number in 1..=max_beats { not repeats_at(circuit, number) }
  }

  var state = circuit.at_rest(), previous: Beat? = none
  for number in 1..=max_beats {
    invariant state_after(circuit, number - 1) is some(start) and identical(state, start)
    invariant identical(previous, nth_beat(circuit, number - 1))
    invariant every earlier in 1..number { not repeats_at(circuit, earlier) }

    samples = circuit.run_beat(edit state) catch e {
      // No later beat can agree, since there are none.
      prove every later in number..=max_beats { nth_beat(circuit, later) is none }

      fail Unsettled.broke_down(number, e)
    }

    beat = Beat { samples, gained_ml: circuit.gained_ml(state) }
    if previous is some(earlier) and beats_agree(earlier, beat, circuit.stroke_ml) {
      return SettledBeat { circuit, number, previous: earlier, beat }
    }

    previous = beat
  }

  fail Unsettled.still_changing(max_beats)
}

pub fn Unsettled.message(self) -> Text {
  match self {
    :still_changing(beats) =>
      "the beats were still changing after {beats} of them; raise max_beats or samples_per_beat"
    :broke_down(beat, :cavitation) =>
      "in beat {beat} the pressure fell so low that the water would boil; check the valves and "
        + "tubing, or raise samples_per_beat if the leaflets are very quick"
    :broke_down(beat, :unsolvable) =>
      "in beat {beat} the pressures and flows couldn't be solved; check the rig's numbers and units"
  }
}
