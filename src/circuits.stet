// Steps the rig's pressures and flows through a beat. The water goes round one loop:
//
//     reservoir -> inlet valve -> pump chamber -> test valve -> sections -> reservoir
//
// Each step is implicit (backward Euler, solved by Newton's method), so that a stiff chamber or a
// short tube can't make it blow up.
import ./parts { Chamber, FlowLine, FlowStep, Fluid, Tube, Valve, atmosphere_mmhg }
import ./stroke

pub const picoliters_per_ml = 1e9
pub const max_samples_per_beat = 1_000_000

const max_pressure_mmhg = 1e9  // No real rig comes near this or a liter in one sample.
const max_sample_picoliters = 1_000_000_000_000
const vapor_mmhg = 47.0 - atmosphere_mmhg  // Water at body temperature boils below this.
const max_newton_rounds = 100
const newton_tolerance = 1e-7

// A node is a place that has a pressure. They're numbered round the loop, so the first and the last
// are the reservoir, and each of the others is a chamber.
const reservoir_node: Size = 0
pub const pump_node: Size = 1
pub const first_section_node: Size = 2

// A passage is a valve or a tube. It has the number of the node that it drains, and fills the next.
const inlet_passage: Size = reservoir_node
const valve_passage: Size = pump_node

pub type SamplesPerBeat = Int where 100 <= it <= max_samples_per_beat
pub type Picoliters = Int where -max_sample_picoliters <= it <= max_sample_picoliters

// A rig with every knob replaced by its value.
pub data Circuit {
  fluid: Fluid,
  beats_per_minute: F64,
  shape: stroke.Shape,
  stroke_ml: F64,
  reservoir_mmhg: F64,
  inlet: Valve,
  pump: Chamber,
  valve: Valve,
  sections: List<Section>,
  samples_per_beat: SamplesPerBeat,
}

// A chamber, and the tube and resistor that drain it.
pub data Section { chamber: Chamber, tube: Tube, resistance: F64 }

// What the instruments around the test valve show at the end of one time step.
pub data Sample {
  piston_ml: F64,
  upstream_mmhg: F64,
  downstream_mmhg: F64,
  flow_ml_per_s: F64,
  volume: Picoliters,  // This is a whole number so that volumes add up exactly.
  opening: F64,
}

pub data State {
  pressures: List<F64>,  // at each node
  flows: List<F64>,      // through each passage
  passed_ml: List<F64>,  // the net volume through each passage since rest
  inlet_opening: F64,
  valve_opening: F64,
}

pub type Breakdown = cavitation | unsolvable

// Space that every step reuses. It's indexed as a State is.
type Workspace {
  pressures: List<F64>,
  flows: List<F64>,
  lines: List<FlowLine>,
  supplies: List<F64>,  // what each chamber would hold if no water flowed in or out
  offsets: List<F64>,
  ratios: List<F64>,
}

pub fn Sample.drop_mmhg(self) -> F64 { @upstream_mmhg - @downstream_mmhg }

pub fn Circuit.step_seconds(self) -> F64 { 60.0 / @beats_per_minute / F64(@samples_per_beat) }

fn Circuit.last_node(self) -> Int { first_section_node + @sections.size }

pub fn Circuit.at_rest(self) -> State {
  State {
    pressures: List.filled(@last_node() + 1, @reservoir_mmhg),
    flows: List.filled(@last_node(), 0.0),
    passed_ml: List.filled(@last_node(), 0.0),
    inlet_opening: 0.0,
    valve_opening: 0.0,
  }
}

// The water that each node but the last has gained since rest, at the end of a beat. The reservoir
// is held steady, so it gains none. A chamber's is counted from the flows, since a large enough one
// fills without its pressure changing by as much as a float can show.
pub fn Circuit.gained_ml(self, state: State) -> List<F64> {
  // No chamber is left out when two beats are compared.
  claim result.size == @sections.size + 2 and identical(result[0], 0.0)
  claim every node in 1..result.size {
    identical(result[node], state.passed_ml[node - 1] - state.passed_ml[node])
  }

  List.filled_by(@last_node(), node => {
    if node == reservoir_node { 0.0 } else { state.passed_ml[node - 1] - state.passed_ml[node] }
  })
}

// Runs from the start of one stroke to the start of the next.
pub fn Circuit.run_beat(self, edit state: State) -> List<Sample> {
  claim if succeeds { result.size == @samples_per_beat }
  claim if fails { Circuit.step failed _ or Circuit.sample failed _ }

  var workspace = Workspace(state), samples = List<Sample>(), piston_before = 0.0
  samples.reserve(@samples_per_beat)
  for index in 0..@samples_per_beat {
    time = if index + 1 == @samples_per_beat {
      1.0
    } else {
      F64(index + 1) / F64(@samples_per_beat)
    }

    piston_ml = @stroke_ml * @shape.travel(time)
    @step(edit state, edit workspace, piston_ml - piston_before)
    samples.push(@sample(state, piston_ml))
    piston_before = piston_ml
  }

  samples
}

fn Workspace.new(state: State) -> Workspace {
  Workspace {
    pressures: state.pressures,
    flows: state.flows,
    lines: List.filled(state.flows.size, FlowLine {}),
    supplies: List.filled(state.flows.size, 0.0),
    offsets: List.filled(state.flows.size, 0.0),
    ratios: List.filled(state.flows.size, 0.0),
  }
}

fn Circuit.section(self, node: Int) -> read Section { @sections[node - first_section_node] }

fn Circuit.chamber(self, node: Int) -> Chamber {
  if node == pump_node { @pump } else { @section(node).chamber }
}

fn Circuit.flow_line(self, state: State, passage: Int, step: FlowStep) -> FlowLine {
  match passage {
    circuits.inlet_passage => @inlet.flow_line(@fluid, state.inlet_opening, step)
    circuits.valve_passage => @valve.flow_line(@fluid, state.valve_opening, step)
    else => @section(passage).tube.flow_line(@fluid, @section(passage).resistance, step)
  }
}

fn Circuit.sample(self, state: State, piston_ml: F64) -> Sample {
  // It only gives up on more than a liter in one sample.
  spec crossed = (state.flows[valve_passage] * @step_seconds() * 1e9).round()
  claim if fails {
    crossed.to_int(-1_000_000_000_000, 1_000_000_000_000) is none
  }

  picoliters = (state.flows[valve_passage] * @step_seconds() * picoliters_per_ml).round()
  volume =
    picoliters.to_int(-max_sample_picoliters, max_sample_picoliters) else fail Breakdown.unsolvable
  Sample {
    piston_ml,
    upstream_mmhg: state.pressures[pump_node],
    downstream_mmhg: state.pressures[first_section_node],
    flow_ml_per_s: state.flows[valve_passage],
    volume,
    opening: state.valve_opening,
  }
}

// Advances by one sample, during which the piston pushes `pushed_ml` into the pump chamber.
fn Circuit.step(self, edit state: State, edit workspace: Workspace, pushed_ml: F64) {
  // It only gives up after 100 rounds, or on an answer that's out of range. This has its own copy
  // of each limit, so that a slip in the code's shows.
  claim if fails {
    if Circuit.improve returned true {
      any pressure in workspace.pressures { pressure < -713.0 or pressure > 1e9 }
    } else {
      Circuit.improve.calls.size >= 100
    }
  }

  // Each passage's count of water goes up by what its own flow carried.
  claim if succeeds {
    every i, water in state.passed_ml {
      identical(water, (old state.passed_ml)[i] + state.flows[i] * @step_seconds())
    }
  }

  seconds = @step_seconds()
  state.inlet_opening = state.move_valve(@inlet, inlet_passage, state.inlet_opening, seconds)
  state.valve_opening = state.move_valve(@valve, valve_passage, state.valve_opening, seconds)
  for node in pump_node..state.flows.size {
    workspace.supplies[node] = @chamber(node).stored_ml(state.pressures[node])
  }

  workspace.supplies[pump_node] += pushed_ml

  var is_solved = false
  for _ in 0..max_newton_rounds {
    is_solved = @improve(state, edit workspace, seconds)
    if is_solved { break }
  }

  if workspace.pressures.any(pressure => pressure < vapor_mmhg) { fail Breakdown.cavitation }
  if not is_solved or workspace.pressures.any(pressure => pressure > max_pressure_mmhg) {
    fail Breakdown.unsolvable
  }

  for i, pressure in workspace.pressures { state.pressures[i] = pressure }
  for i, flow in workspace.flows { state.flows[i] = flow }
  for i, edit water in state.passed_ml { water += state.flows[i] * seconds }
}

// Moves the leaflets of the valve in this passage, and returns their new opening.
fn State.move_valve(edit self, valve: Valve, passage: Int, opening: F64, seconds: F64) -> F64 {
  moved = valve.move_leaflets(opening, @pressures[passage] - @pressures[passage + 1], seconds)
  @flows[passage] = valve.carried_flow(@flows[passage], opening, moved)
  moved
}

// One round of Newton's method. Returns true once the guesses have stopped changing.
//
// Each chamber only touches its two neighbors. So a sweep down the loop writes each pressure as
// `offset + ratio * next pressure`, and a sweep back up fills them in.
fn Circuit.improve(self, state: State, edit workspace: Workspace, seconds: F64) -> Bool {
  for passage, before in state.flows {
    workspace.lines[passage] =
      @flow_line(state, passage, FlowStep { before, guess: workspace.flows[passage], seconds })
  }

  workspace.offsets[reservoir_node] = @reservoir_mmhg
  for node in pump_node..state.flows.size {
    chamber = @chamber(node)
    guess = workspace.pressures[node]
    inflow = workspace.lines[node - 1]
    outflow = workspace.lines[node]
    compliance = chamber.compliance(guess)
    surplus = workspace.supplies[node] - chamber.stored_ml(guess) + compliance * guess
    net_flow = inflow.at(workspace.offsets[node - 1]) - outflow.at_no_drop
    conductance = inflow.per_mmhg * (1.0 - workspace.ratios[node - 1]) + outflow.per_mmhg
    stiffness = 1.0 / (compliance + seconds * conductance)
    workspace.offsets[node] = (surplus + seconds * net_flow) * stiffness
    workspace.ratios[node] = seconds * outflow.per_mmhg * stiffness
  }

  var is_solved = true
  for node in reverse 0..state.flows.size {
    next = workspace.pressures[node + 1]
    pressure = workspace.offsets[node] + workspace.ratios[node] * next
    flow = workspace.lines[node].at(pressure - next)
    is_solved = is_solved
      and is_close(pressure, workspace.pressures[node])
      and is_close(flow, workspace.flows[node])

    // Boyle's law means nothing past a vacuum, so a guess stops short of one. If it stays this low,
    // the step fails as cavitation.
    workspace.pressures[node] = max(pressure, (vapor_mmhg - atmosphere_mmhg) / 2.0)
    workspace.flows[node] = flow
  }

  is_solved
}

// This is false if either is NaN.
fn is_close(a: F64, b: F64) -> Bool { (a - b).abs() < newton_tolerance * (1.0 + b.abs()) }
