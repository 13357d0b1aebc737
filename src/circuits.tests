import random { Rng }
import ./fixtures { plain_circuit }
import ./readings
import ./settling

type Size3 = small | medium | large

fn Size3.pick(self, small: F64, medium: F64, large: F64) -> F64 {
  match self {
    :small => small
    :medium => medium
    :large => large
  }
}

// The sizes run from much stiffer than one time step to much slower than a beat.
data Piece { air: Size3, wall: Size3, length: Size3, resistance: Size3 }

fn Piece.section(self) -> Section {
  Section {
    chamber: Chamber {
      air_ml: @air.pick(0.0, 5.0, 5000.0),
      wall_ml_per_mmhg: @wall.pick(1e-5, 0.01, 2.0),
    },
    tube: Tube { length_mm: @length.pick(1.0, 300.0, 5000.0), bore_mm: 20.0 },
    resistance: @resistance.pick(0.0, 1.0, 20.0),
  }
}

// The water in each node's chamber, going by its pressure.
fn Circuit.stored_ml(self, state: State) -> List<F64> {
  List.filled_by(@last_node(), node => {
    if node == reservoir_node { 0.0 } else { @chamber(node).stored_ml(state.pressures[node]) }
  })
}

test "no water is made or lost" (first: Piece, second: Piece?, leak: Size3) {
  var circuit = Circuit { ..plain_circuit(), sections: [first.section()], samples_per_beat: 200 }
  if second is some(piece) { circuit.sections.push(piece.section()) }
  circuit.valve.leak_area_cm2 = leak.pick(0.0, 0.01, 1.0)
  circuit.pump.air_ml = 100.0
  var state = circuit.at_rest(), workspace = Workspace(state), expected = circuit.stored_ml(state)
  for index in 0..400 {
    pushed_ml = if index % 200 < 100 { 0.5 } else { -0.5 }
    circuit.step(edit state, edit workspace, pushed_ml)
    expected[pump_node] += pushed_ml
    for node in pump_node..expected.size {
      expected[node] += (state.flows[node - 1] - state.flows[node]) * 0.005
    }
  }

  for i, water in circuit.stored_ml(state) { expect water.is_near(expected[i], 1e-6) }
  for i, gained in circuit.gained_ml(state) {
    expect gained.is_near(
      circuit.stored_ml(state)[i] - circuit.stored_ml(circuit.at_rest())[i],
      1e-6,
    )
  }
}

// With both ends sealed, the samples alone say where all of the water is.
test "the samples account for all that the piston pushes, from one beat to the next" {
  var circuit = Circuit {
    ..plain_circuit(),
    beats_per_minute: each(45.0, 130.0),
    samples_per_beat: each(100, 333),
    shape: each(plain_circuit().shape, :points([(0.0, 0.0), (0.2, 1.0), (0.9, 0.6), (1.0, 0.0)])),
  }

  circuit.inlet.cracking_mmhg = 1e6
  circuit.sections[0].resistance = 1e15
  circuit.pump.air_ml = 500.0
  after_valve = circuit.sections[0].chamber
  var state = circuit.at_rest(), crossed_ml = 0.0
  for _ in 0..3 {
    for sample in circuit.run_beat(edit state) {
      crossed_ml += F64(sample.volume) / 1e9
      pump_gain = circuit.pump.stored_ml(sample.upstream_mmhg) - circuit.pump.stored_ml(10.0)
      section_gain = after_valve.stored_ml(sample.downstream_mmhg) - after_valve.stored_ml(10.0)
      expect pump_gain.is_near(sample.piston_ml - crossed_ml, 1e-6)
      expect section_gain.is_near(crossed_ml, 1e-6)
    }

    expect crossed_ml > 10.0
  }
}

test "once the valve has shut, a chamber drains through its resistor as e to the -t/RC" {
  var circuit = plain_circuit()
  circuit.valve.leak_area_cm2 = 0.0
  circuit.sections[0].chamber = Chamber { air_ml: 0.0, wall_ml_per_mmhg: 0.8 }
  circuit.sections[0].tube = Tube { length_mm: 1.0, bore_mm: 50.0 }
  var state = circuit.at_rest()
  samples = circuit.run_beat(edit state)
  decay = (samples[999].downstream_mmhg - 10.0) / (samples[599].downstream_mmhg - 10.0)
  expect decay.is_near((-0.4 / (1.2 * 0.8)).exp(), 1e-3)
}

test "a beat is one whole stroke" {
  circuit = plain_circuit()
  var state = circuit.at_rest()
  samples = circuit.run_beat(edit state)
  expect samples.size == 1000
  expect samples[349].piston_ml.is_near(80.0, 1e-9)
  expect samples[999].piston_ml == 0.0
}

test "a piston that draws through a pinhole boils the water" {
  var circuit = plain_circuit()
  circuit.inlet.open_area_cm2 = 0.01
  circuit.pump = each(
    Chamber { air_ml: 0.0, wall_ml_per_mmhg: 0.01 },
    Chamber { air_ml: 1.0, wall_ml_per_mmhg: 0.001 },
  )
  var state = circuit.at_rest()
  expect circuit.run_beat(edit state) fails :cavitation
}

test "numbers that overflow are a failure, and not a result" {
  circuit = Circuit { ..plain_circuit(), stroke_ml: 1e300 }
  var state = circuit.at_rest()
  expect circuit.run_beat(edit state) fails :unsolvable
}

test "a pull far past a vacuum is cavitation too" {
  var circuit = plain_circuit()
  circuit.pump.wall_ml_per_mmhg = 1e-4
  circuit.inlet.closing_ms = 0.1
  var state = circuit.at_rest()
  expect circuit.run_beat(edit state) fails :cavitation
}

test "the ringing after a valve shuts dies away" {
  var circuit = Circuit { ..plain_circuit(), samples_per_beat: 8000 }
  var state = circuit.at_rest()
  for _ in 0..5 { _ = circuit.run_beat(edit state) }
  filling = circuit.run_beat(edit state)[5000..7000].map(sample => sample.upstream_mmhg)
  swings = filling.chunks(500).map(part => readings.highest(part) - readings.lowest(part))
  expect every i in 1..swings.size { swings[i] < 0.7 * swings[i - 1] }
}

test "water boils below 47 mmHg absolute" {
  var circuit = plain_circuit()
  circuit.inlet.cracking_mmhg = 1e6
  circuit.valve.leak_area_cm2 = 0.0
  var state = circuit.at_rest(), workspace = Workspace(state)
  circuit.step(edit state, edit workspace, 0.05 * (47.1 - 770.0))
  expect (state.pressures[pump_node] + 760.0).is_near(47.1, 1e-6)
  expect circuit.step(edit state, edit workspace, 0.05 * -0.2) fails :cavitation
}

// This follows from the units alone, so it holds only if every part uses the rig's own fluid and
// reservoir. Air is left out, since the room's pressure doesn't scale.
test "twice the density, viscosity and stiffness give the same flows at twice the pressures" {
  var circuit = plain_circuit()
  circuit.sections[0].chamber = Chamber { air_ml: 0.0, wall_ml_per_mmhg: 1.0 }
  var heavy = Circuit {
    ..circuit,
    fluid: Fluid { density_g_per_ml: 2.0, viscosity_mpa_s: 2.0 },
    reservoir_mmhg: 2.0 * circuit.reservoir_mmhg,
    inlet: with_heavier_leaflets(circuit.inlet),
    valve: with_heavier_leaflets(circuit.valve),
  }

  heavy.pump.wall_ml_per_mmhg /= 2.0
  heavy.sections[0].chamber.wall_ml_per_mmhg /= 2.0
  heavy.sections[0].resistance *= 2.0
  var state = circuit.at_rest(), heavy_state = heavy.at_rest()
  doubled = heavy.run_beat(edit heavy_state)
  for i, sample in circuit.run_beat(edit state) {
    expect doubled[i].flow_ml_per_s.is_near(sample.flow_ml_per_s, 1e-4)
    expect doubled[i].upstream_mmhg.is_near(2.0 * sample.upstream_mmhg, 1e-4)
    expect doubled[i].downstream_mmhg.is_near(2.0 * sample.downstream_mmhg, 1e-4)
  }
}

fn with_heavier_leaflets(valve: Valve) -> Valve {
  Valve { ..valve, opening_ms: 2.0 * valve.opening_ms, closing_ms: 2.0 * valve.closing_ms }
}

// Each decade of the range is as likely as another.
fn spread(edit rng: Rng, low: F64, high: F64) -> F64 { low * (high / low).pow(rng.float()) }

fn spread_or_zero(edit rng: Rng, low: F64, high: F64) -> F64 {
  if rng.chance(0.3) { 0.0 } else { spread(edit rng, low, high) }
}

fn random_valve(edit rng: Rng, least_area_cm2: F64) -> Valve {
  Valve {
    open_area_cm2: spread(edit rng, least_area_cm2, 8.0),
    leak_area_cm2: spread_or_zero(edit rng, 1e-4, 0.2),
    opening_ms: spread(edit rng, 1.0, 100.0),
    closing_ms: spread(edit rng, 1.0, 400.0),
    cracking_mmhg: spread_or_zero(edit rng, 0.1, 20.0),
    length_mm: spread(edit rng, 0.01, 50.0),
  }
}

fn random_chamber(edit rng: Rng, least_air_ml: F64) -> Chamber {
  Chamber {
    air_ml: spread(edit rng, least_air_ml, 5000.0),
    wall_ml_per_mmhg: spread(edit rng, 1e-5, 2.0),
  }
}

// A wide inlet and some air in each chamber keep the water from boiling. Short valves and long time
// steps are the hardest to solve.
fn random_sound_circuit(edit rng: Rng) -> Circuit {
  Circuit {
    fluid: Fluid {
      density_g_per_ml: spread(edit rng, 1.0, 1.2),
      viscosity_mpa_s: spread(edit rng, 0.7, 4.0),
    },
    beats_per_minute: spread(edit rng, 30.0, 200.0),
    shape: :sine(stroke.Sine { systole: spread(edit rng, 0.2, 0.6) }),
    stroke_ml: spread(edit rng, 5.0, 150.0),
    reservoir_mmhg: spread_or_zero(edit rng, 1.0, 30.0),
    inlet: random_valve(edit rng, 2.0),
    pump: random_chamber(edit rng, 5.0),
    valve: random_valve(edit rng, 0.3),
    sections: List.filled_by(rng.between(1, 4), _ => Section {
      chamber: random_chamber(edit rng, 1.0),
      tube: Tube { length_mm: spread(edit rng, 1.0, 5000.0), bore_mm: spread(edit rng, 5.0, 60.0) },
      resistance: spread_or_zero(edit rng, 0.01, 20.0),
    }),
    samples_per_beat: rng.between(100, 500),
  }
}

test "the simulation doesn't give up on a sound rig" {
  set_time_limit(120s)
  var rng = random.stream(1, each(0..1000))
  circuit = random_sound_circuit(edit rng)
  var state = circuit.at_rest()
  for _ in 0..3 { expect circuit.run_beat(edit state) succeeds }
}

// Air softens as it expands, so the first guess at each of these is far past a vacuum.
test "a sudden pull on trapped air that stops short of boiling is solved" {
  var circuit = Circuit { ..plain_circuit(), pump: Chamber { air_ml: 1.0, wall_ml_per_mmhg: 1e-5 } }
  circuit.valve.leak_area_cm2 = 0.0
  pressure = each(-500.0, -650.0, -712.0)
  var state = circuit.at_rest(), workspace = Workspace(state)
  circuit.step(
    edit state,
    edit workspace,
    circuit.pump.stored_ml(pressure) - circuit.pump.stored_ml(10.0),
  )
  expect state.pressures[pump_node].is_near(pressure, 1e-6)
}

type Pumping = forward | backward | nowhere

const second_section_node = first_section_node + 1

// It has two sections, and this chamber at one of its nodes.
fn circuit_with_chamber(chamber: Chamber, node: Int, pumping: Pumping) -> Circuit {
  var circuit = Circuit { ..plain_circuit(), samples_per_beat: 200 }
  circuit.pump.air_ml = 100.0
  circuit.sections[0].chamber.air_ml = 100.0
  circuit.sections.push(circuit.sections[0])
  if node == pump_node {
    circuit.pump = chamber
  } else {
    circuit.sections[node - first_section_node].chamber = chamber
  }

  match pumping {
    :forward => {}
    :backward => {
      // With both valves stuck ajar, a slow push and a quick pull draw water back round the loop.
      circuit.shape = :sine(stroke.Sine { systole: 0.8 })
      circuit.inlet = Valve { ..circuit.inlet, leak_area_cm2: 0.2, cracking_mmhg: 1e6 }
      circuit.valve = Valve { ..circuit.valve, leak_area_cm2: 1.5, cracking_mmhg: 1e6 }
    }
    :nowhere => circuit.valve = Valve { ..circuit.valve, leak_area_cm2: 0.0, cracking_mmhg: 1e6 }
  }

  circuit
}

// What a flow meter on each passage would read over this beat of a run from rest.
fn metered_ml(circuit: Circuit, beat: Int) -> List<F64> {
  var state = circuit.at_rest()
  for _ in 1..beat { _ = circuit.run_beat(edit state) }
  var workspace = Workspace(state), meters = List.filled(state.flows.size, 0.0), travel = 0.0
  for index in 1..=circuit.samples_per_beat {
    before = replace(edit travel, circuit.shape.travel(F64(index) / F64(circuit.samples_per_beat)))
    circuit.step(edit state, edit workspace, circuit.stroke_ml * (travel - before))
    for i, edit meter in meters { meter += state.flows[i] * circuit.step_seconds() }
  }

  meters
}

// Whether as much water leaves each chamber as enters it, to 1/100,000 of the stroke.
fn is_balanced(circuit: Circuit, beat: Int) -> Bool {
  meters = metered_ml(circuit, beat)
  every i in 1..meters.size {
    meters[i - 1].is_near(meters[i], circuit.stroke_ml / 100_000.0)
  }
}

test "a rig has settled only when no chamber is filling or draining, whatever its size" {
  set_time_limit(120s)
  size = 10.0.powi(each(-1, 3, 6, 9, 12, 13, 14, 15, 16, 17, 18, 19, 20, 30, 100, 300))
  chamber = each(
    Chamber { air_ml: size, wall_ml_per_mmhg: 0.05 },
    Chamber { air_ml: 0.0, wall_ml_per_mmhg: size },
  )
  circuit = circuit_with_chamber(chamber, each(pump_node..=second_section_node), each(Pumping.all))
  settled = settling.settle(circuit, 60) catch e {
    // Size alone is no reason to refuse a rig. By this beat, these ones' waveforms repeat.
    expect e is :still_changing(_) and not is_balanced(circuit, 60)
    return
  }

  expect is_balanced(circuit, settled.number)
}

test "those rigs do fill, drain and leave alone a vast chamber" {
  (pumping, gain_sign) = each((Pumping.forward, 1.0), (Pumping.backward, -1.0))
  vast = Chamber { air_ml: 1e20, wall_ml_per_mmhg: 0.05 }
  meters = metered_ml(circuit_with_chamber(vast, second_section_node, pumping), 20)
  expect gain_sign * (meters[first_section_node] - meters[second_section_node]) > 1.0
  expect metered_ml(
    circuit_with_chamber(vast, second_section_node, :nowhere),
    20,
  )[first_section_node].is_near(0.0, 1e-6)
}
