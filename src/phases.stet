// Divides a beat into forward flow, closing and leakage, and adds up the water in each.
import ./circuits { Sample }

pub table Phase | letter: Str {
  forward       | "F"
  closing       | "C"
  leakage       | "L"
}

// The volume is in picoliters, and is negative for water that flows back.
pub data Tally { samples: Int = 0, volume: Int = 0 }

pub data Tallies { forward: Tally = Tally {}, closing: Tally = Tally {}, leakage: Tally = Tally {} }

// Closing lasts from the end of forward flow until the leaflets first seat. Water that slips back
// as they start to lift again is leakage.
fn next_phase(previous: Phase, sample: Sample) -> Phase {
  if sample.volume > 0 {
    :forward
  } else if previous != :leakage and sample.opening > 0.0 {
    :closing
  } else {
    :leakage
  }
}

// What the phases mean, without stepping through the beat. A sample that doesn't flow forward is
// closing if water has flowed forward since the leaflets were last seated. The beat before was just
// like this one, so that can have been at the end of it.
pub spec fn phase_of(samples: [Sample], at: Int) -> Phase {
  if not (0 <= at < samples.size) { return :leakage }
  if samples[at].volume > 0 { return :forward }
  if has_flowed_since_seating(samples + samples[..at + 1]) { :closing } else { :leakage }
}

spec fn has_flowed_since_seating(history: [Sample]) -> Bool {
  latest = history.last() else return false
  latest.volume > 0
    or (latest.opening > 0.0 and has_flowed_since_seating(history[..history.size - 1]))
}

// Whether `found` has the number and the water of just the samples that are in this phase.
pub spec fn is_tally_of(found: Tally, samples: [Sample], phase: Phase) -> Bool {
  indexes = range_list(0, samples.size)
  found.samples == indexes.count(i => phase_of(samples, i) == phase)
    and found.volume
      == indexes.sum(i => if phase_of(samples, i) == phase { samples[i].volume } else { 0 })
}

// Returns the phase of each sample.
pub fn classify(samples: [Sample]) -> List<Phase> {
  claim result.size == samples.size
  claim every i in 0..samples.size { result[i] == phase_of(samples, i) }
  claim every i in 0..samples.size { (result[i] == :forward) == (samples[i].volume > 0) }
  claim every i in 1..samples.size {
    (result[i] == :closing)
      == (samples[i].volume <= 0 and samples[i].opening > 0.0 and result[i - 1] != :leakage)
  }

  // A settled beat follows one just like it, so it starts in the phase that it ends in.
  var phase = Phase.leakage
  for at, sample in samples {
    invariant (phase != :leakage) == has_flowed_since_seating(samples[..at])

    phase = next_phase(phase, sample)
  }

  var phases = List<Phase>()
  for at, sample in samples {
    invariant (phase != :leakage) == has_flowed_since_seating(samples + samples[..at])
    invariant phases.size == at
    invariant every i in 0..at { phases[i] == phase_of(samples, i) }

    phase = next_phase(phase, sample)
    phases.push(phase)
  }

  phases
}

pub fn tally(samples: [Sample]) -> Tallies {
  // No sample, and no water, is left out or counted twice.
  claim result.forward.samples + result.closing.samples + result.leakage.samples == samples.size
  claim result.forward.volume + result.closing.volume + result.leakage.volume
    == samples.sum(sample => sample.volume)

  // Water that flows back never hides in the forward volume, or the other way around.
  claim result.forward.volume == samples.sum(sample => max(sample.volume, 0))
  claim result.closing.volume <= 0 and result.leakage.volume <= 0

  // Each volume comes from the samples of its own phase.
  claim is_tally_of(result.forward, samples, :forward)
  claim is_tally_of(result.closing, samples, :closing)
  claim is_tally_of(result.leakage, samples, :leakage)

  phases = classify(samples)
  var tallies = Tallies {}
  for at, sample in samples {
    match phases[at] {
      :forward => tallies.forward.add(sample)
      :closing => tallies.closing.add(sample)
      :leakage => tallies.leakage.add(sample)
    }
  }

  tallies
}

// An empty leakage phase doesn't show this. Leaflets can be seated only while water flows forward,
// and a beat with no forward flow is all leakage, seated or not.
pub fn never_seats(samples: [Sample]) -> Bool { samples.all(sample => sample.opening > 0.0) }

pub fn Tallies.net_volume(self) -> Int { @forward.volume + @closing.volume + @leakage.volume }

fn Tally.add(edit self, sample: Sample) {
  @samples += 1
  @volume += sample.volume
}
