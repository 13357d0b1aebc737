// Divides a beat into forward flow, closing and leakage, and adds up the water in each.
import ./circuit { Sample }

pub table Phase | letter: Str {
  forward       | "F"
  closing       | "C"
  leakage       | "L"
}

// The volume is in picoliters, and is negative for water that flows back.
pub data Tally { samples: Int = 0, volume: Int = 0 }

pub data Tallies { forward: Tally = Tally {}, closing: Tally = Tally {}, leakage: Tally = Tally {} }

// Closing lasts from the end of forward flow until the leaflets first seat. Water that slips back
// as they start to lift again is leakage.
fn next_phase(previous: Phase, sample: Sample) -> Phase {
  if sample.volume > 0 {
    :forward
  } else if previous != :leakage and sample.opening > 0.0 {
    :closing
  } else {
    :leakage
  }
}

// Returns the phase of each sample.
pub fn classify(samples: [Sample]) -> List<Phase> {
  claim result.size == samples.size
  claim every i in 0..samples.size { (result[i] == :forward) == (samples[i].volume > 0) }
  claim every i in 1..samples.size {
    (result[i] == :closing)
      == (samples[i].volume <= 0 and samples[i].opening > 0.0 and result[i - 1] != :leakage)
  }

  // A settled beat follows one just like it, so it starts in the phase that it ends in.
  var phase = Phase.leakage
  for sample in samples { phase = next_phase(phase, sample) }

  var phases = List<Phase>()
  for sample in samples {
    phase = next_phase(phase, sample)
    phases.push(phase)
  }

  phases
}

pub fn tally(samples: [Sample]) -> Tallies {
  // No sample, and no water, is left out or counted twice.
  claim result.forward.samples + result.closing.samples + result.leakage.samples == samples.size
  claim result.forward.volume + result.closing.volume + result.leakage.volume
    == samples.sum(sample => sample.volume)

  // Water that flows back never hides in the forward volume, or the other way around.
  claim result.forward.volume == samples.sum(sample => max(sample.volume, 0))
  claim result.closing.volume <= 0 and result.leakage.volume <= 0

  phases = classify(samples)
  var tallies = Tallies {}
  for at, sample in samples {
    match phases[at] {
      :forward => tallies.forward.add(sample)
      :closing => tallies.closing.add(sample)
      :leakage => tallies.leakage.add(sample)
    }
  }

  tallies
}

pub fn Tallies.net_volume(self) -> Int { @forward.volume + @closing.volume + @leakage.volume }

fn Tally.add(edit self, sample: Sample) {
  @samples += 1
  @volume += sample.volume
}
