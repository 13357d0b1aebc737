// What's measured on a settled beat, and how each number is named and printed.
import ./circuits { Sample, picoliters_per_ml }
import ./phases { Tallies }
import ./rounding { figure, fixed }
import ./settling { SettledBeat }

// Pressures are taken just downstream of the valve.
pub data Readings {
  systolic_mmhg: F64,
  diastolic_mmhg: F64,
  mean_mmhg: F64,
  output_l_per_min: F64,
  tallies: Tallies,
  ejection: Ejection?,  // none if water is never pushed through the valve
}

// These cover the forward flow that has a positive pressure drop. Late in the stroke the water
// coasts against a negative one, which would make the valve look better than it is.
pub data Ejection { mean_drop_mmhg: F64, peak_drop_mmhg: F64, rms_ml_per_s: F64, orifice_cm2: F64 }

// One of the numbers that a report gives, in the order that a time step warning lists them.
//
// The pressures, the volumes and the cardiac output are printed as Figures, so that each shows just
// what a target on it would be judged by. The rest are printed by `fixed`.
pub table Reading     | label: Str               | unit: Str | is_figure: Bool {
  systolic_mmhg       | "systolic pressure"      | "mmHg"    | true
  diastolic_mmhg      | "diastolic pressure"     | "mmHg"    | true
  mean_mmhg           | "mean pressure"          | "mmHg"    | true
  output_l_per_min    | "cardiac output"         | "L/min"   | true
  forward_ml          | "forward volume"         | "mL"      | true
  closing_ml          | "closing volume"         | "mL"      | true
  leakage_ml          | "leakage volume"         | "mL"      | true
  net_forward_ml      | "net forward volume"     | "mL"      | true
  mean_drop_mmhg      | "mean pressure drop"     | "mmHg"    | true
  peak_drop_mmhg      | "peak pressure drop"     | "mmHg"    | true
  rms_ml_per_s        | "RMS forward flow"       | "mL/s"    | false
  orifice_cm2         | "effective orifice area" | "cm2"     | false
  regurgitant_percent | "regurgitant fraction"   | "%"       | false
}

// Returns none if the beat doesn't have this reading. Closing and leakage flow backward, and are
// quoted as positive volumes.
pub fn Reading.value(self, found: Readings) -> F64? {
  match self {
    :systolic_mmhg => found.systolic_mmhg
    :diastolic_mmhg => found.diastolic_mmhg
    :mean_mmhg => found.mean_mmhg
    :output_l_per_min => found.output_l_per_min
    :forward_ml => ml(found.tallies.forward.volume)
    :closing_ml => -ml(found.tallies.closing.volume)
    :leakage_ml => -ml(found.tallies.leakage.volume)
    :net_forward_ml => ml(found.tallies.net_volume())
    :mean_drop_mmhg => found.ejection?.mean_drop_mmhg
    :peak_drop_mmhg => found.ejection?.peak_drop_mmhg
    :rms_ml_per_s => found.ejection?.rms_ml_per_s
    :orifice_cm2 => found.ejection?.orifice_cm2
    :regurgitant_percent => regurgitant_percent(found.tallies)
  }
}

// The value as a report prints it, to two places.
pub fn Reading.printed(self, found: Readings) -> Text? {
  value = try @value(found)
  if @is_figure { figure(value).text() } else { fixed(value, 2) }
}

// The claims use these and none of the code's helpers, so that a slip in a helper shows.
spec fn is_highest(found: F64, values: [F64]) -> Bool {
  (any value in values { identical(value, found) }) and not any value in values { value > found }
}

spec fn is_lowest(found: F64, values: [F64]) -> Bool {
  (any value in values { identical(value, found) }) and not any value in values { value < found }
}

spec fn average(values: [F64]) -> F64 { values.sum() / F64(values.size) }

spec fn is_ejection_of(found: Ejection?, samples: [Sample], density_g_per_ml: F64) -> Bool {
  pushed = samples.filter(sample => {
    sample.volume > 0 and sample.upstream_mmhg - sample.downstream_mmhg > 0.0
  })

  ejection = found else return pushed.size == 0
  drops = pushed.map(sample => sample.upstream_mmhg - sample.downstream_mmhg)
  rms = average(pushed.map(sample => sample.flow_ml_per_s.powi(2))).sqrt()
  is_highest(ejection.peak_drop_mmhg, drops)
    and identical(ejection.mean_drop_mmhg, average(drops))
    and identical(ejection.rms_ml_per_s, rms)
    and identical(ejection.orifice_cm2, rms / (51.6 * (average(drops) / density_g_per_ml).sqrt()))
}

pub fn measure(settled: SettledBeat) -> Readings {
  spec downstream = settled.beat.samples.map(sample => sample.downstream_mmhg)
  spec net = settled.beat.samples.sum(sample => sample.volume)
  claim is_highest(result.systolic_mmhg, downstream)
  claim is_lowest(result.diastolic_mmhg, downstream)
  claim identical(result.mean_mmhg, average(downstream))
  claim identical(
    result.output_l_per_min,
    F64(net) / 1e9 * settled.circuit.beats_per_minute / 1000.0,
  )
  claim result.tallies == phases.tally(settled.beat.samples)
  claim is_ejection_of(
    result.ejection, settled.beat.samples, settled.circuit.fluid.density_g_per_ml,
  )

  samples = settled.beat.samples
  pressures = samples.map(sample => sample.downstream_mmhg)
  tallies = phases.tally(samples)
  Readings {
    systolic_mmhg: highest(pressures),
    diastolic_mmhg: lowest(pressures),
    mean_mmhg: mean(pressures),
    output_l_per_min: ml(tallies.net_volume()) * settled.circuit.beats_per_minute / 1000.0,
    tallies,
    ejection: measure_ejection(samples, settled.circuit.fluid.density_g_per_ml),
  }
}

fn ml(picoliters: Int) -> F64 { F64(picoliters) / picoliters_per_ml }

// The share of the forward volume that flows back, or none if there's no forward volume.
fn regurgitant_percent(tallies: Tallies) -> F64? {
  // What flows back is all of the forward volume that's missing from the net one.
  spec forward = tallies.forward.volume
  spec net = forward + tallies.closing.volume + tallies.leakage.volume
  claim (result is none) == (forward == 0)
  claim if result is some(percent) {
    identical(percent, 100.0 * (F64(forward - net) / 1e9) / (F64(forward) / 1e9))
  }

  if tallies.forward.volume == 0 { return none }
  100.0 * ml(-tallies.closing.volume - tallies.leakage.volume) / ml(tallies.forward.volume)
}

fn measure_ejection(samples: [Sample], density_g_per_ml: F64) -> Ejection? {
  claim is_ejection_of(result, samples, density_g_per_ml)

  pushed = samples.filter(sample => sample.volume > 0 and sample.drop_mmhg() > 0.0)
  if pushed.is_empty() { return none }
  drops = pushed.map(sample => sample.drop_mmhg())
  mean_drop_mmhg = mean(drops)
  rms_ml_per_s = mean(pushed.map(sample => sample.flow_ml_per_s.powi(2))).sqrt()
  Ejection {
    mean_drop_mmhg,
    peak_drop_mmhg: highest(drops),
    rms_ml_per_s,
    // The usual formula for a valve's effective orifice area.
    orifice_cm2: rms_ml_per_s / (51.6 * (mean_drop_mmhg / density_g_per_ml).sqrt()),
  }
}

fn mean(values: [F64]) -> F64 {
  claim identical(result, average(values))

  values.sum() / F64(values.size)
}

pub fn highest(values: [F64]) -> F64 {
  claim is_highest(result, values)

  values.max_by(value => value) else panic("there are samples")
}

pub fn lowest(values: [F64]) -> F64 {
  claim is_lowest(result, values)

  values.min_by(value => value) else panic("there are samples")
}
