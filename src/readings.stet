// What's measured on a settled beat.
import ./circuit { Sample, picoliters_per_ml }
import ./phases { Tallies }
import ./settling { SettledBeat }

// Pressures are taken just downstream of the valve.
pub data Readings {
  systolic_mmhg: F64,
  diastolic_mmhg: F64,
  mean_mmhg: F64,
  output_l_per_min: F64,
  tallies: Tallies,
  ejection: Ejection?,  // none if water is never pushed through the valve
}

// These cover the forward flow that has a positive pressure drop. Late in the stroke the water
// coasts against a negative one, which would make the valve look better than it is.
pub data Ejection { mean_drop_mmhg: F64, peak_drop_mmhg: F64, rms_ml_per_s: F64, orifice_cm2: F64 }

pub fn measure(settled: SettledBeat) -> Readings {
  claim result.tallies == phases.tally(settled.beat.samples)

  samples = settled.beat.samples
  pressures = samples.map(sample => sample.downstream_mmhg)
  tallies = phases.tally(samples)
  Readings {
    systolic_mmhg: highest(pressures),
    diastolic_mmhg: lowest(pressures),
    mean_mmhg: mean(pressures),
    output_l_per_min: ml(tallies.net_volume()) * settled.circuit.beats_per_minute / 1000.0,
    tallies,
    ejection: measure_ejection(samples, settled.circuit.fluid.density_g_per_ml),
  }
}

pub fn ml(picoliters: Int) -> F64 { F64(picoliters) / picoliters_per_ml }

// The share of the forward volume that flows back, or none if there's no forward volume.
pub fn regurgitant_percent(tallies: Tallies) -> F64? {
  if tallies.forward.volume == 0 { return none }
  100.0 * ml(-tallies.closing.volume - tallies.leakage.volume) / ml(tallies.forward.volume)
}

fn measure_ejection(samples: [Sample], density_g_per_ml: F64) -> Ejection? {
  pushed = samples.filter(sample => sample.volume > 0 and sample.drop_mmhg() > 0.0)
  if pushed.is_empty() { return none }
  drops = pushed.map(sample => sample.drop_mmhg())
  mean_drop_mmhg = mean(drops)
  rms_ml_per_s = mean(pushed.map(sample => sample.flow_ml_per_s.powi(2))).sqrt()
  Ejection {
    mean_drop_mmhg,
    peak_drop_mmhg: highest(drops),
    rms_ml_per_s,
    // The usual formula for a valve's effective orifice area.
    orifice_cm2: rms_ml_per_s / (51.6 * (mean_drop_mmhg / density_g_per_ml).sqrt()),
  }
}

fn mean(values: [F64]) -> F64 { values.sum() / F64(values.size) }

pub fn highest(values: [F64]) -> F64 {
  values.max_by(value => value) else panic("there are samples")
}

pub fn lowest(values: [F64]) -> F64 {
  values.min_by(value => value) else panic("there are samples")
}
