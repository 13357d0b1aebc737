// The physics of each part of the rig. Pressures are in mmHg above the room's, volumes are in mL
// and times are in seconds. Lengths are turned into cm, so that an area times a length is in mL.
import json { Json }
import math { pi }

pub const atmosphere_mmhg = 760.0

const dynes_per_mmhg = 1333.224    // per square cm
const reference_push_mmhg = 10.0   // Leaflets' travel times are given for this pressure.
const turbulent_reynolds = 1187.4  // Here Blasius's law of friction meets Poiseuille's.

pub type Positive = F64 where it > 0.0, "must be above 0"
pub type NonNegative = F64 where it >= 0.0, "can't be negative"

// The defaults are water's.
pub data Fluid { density_g_per_ml: Positive = 1.0, viscosity_mpa_s: Positive = 1.0 }

pub data Valve {
  open_area_cm2: Positive,
  leak_area_cm2: NonNegative,  // the gap that's left when the leaflets are seated
  opening_ms: Positive,
  closing_ms: Positive,
  cracking_mmhg: NonNegative = 0.0,  // the push that the leaflets resist before they move
  length_mm: Positive = 20.0,        // of the column of water that moves through the valve
} where leak_area_cm2 < open_area_cm2, "leak_area_cm2 must be less than open_area_cm2"

pub data Tube { length_mm: Positive, bore_mm: Positive }

// `air_ml` is the volume of the trapped air at the room's pressure.
pub data Chamber { air_ml: F64, wall_ml_per_mmhg: F64 }

// The flow at the end of a time step, as a straight line in the pressure drop that drives it.
pub data FlowLine { at_no_drop: F64 = 0.0, per_mmhg: F64 = 0.0 }

// A passage's flow before a time step, and the latest guess at its flow after it.
pub data FlowStep { before: F64, guess: F64, seconds: F64 }

pub fn FlowLine.at(self, drop: F64) -> F64 { @at_no_drop + @per_mmhg * drop }

// The tangent, at the guess, to: drop = loss(flow) + inertance * (flow - before) / seconds.
fn tangent(step: FlowStep, inertance: F64, loss: F64, loss_slope: F64) -> FlowLine {
  inertia = inertance / step.seconds
  per_mmhg = 1.0 / (inertia + loss_slope)
  push = inertia * step.before + loss_slope * step.guess - loss
  FlowLine { at_no_drop: push * per_mmhg, per_mmhg }
}

// In mmHg for each mL/s².
fn Fluid.inertance(self, length_mm: F64, area_cm2: F64) -> F64 {
  @density_g_per_ml * (length_mm / 10.0) / area_cm2 / dynes_per_mmhg
}

// Returns how far open the leaflets are after `seconds`, from 0 (seated) to 1. They move at a speed
// in proportion to the pressure drop across them.
pub fn Valve.move_leaflets(self, opening: F64, drop: F64, seconds: F64) -> F64 {
  per_ms = if drop > @cracking_mmhg {
    (drop - @cracking_mmhg) / @opening_ms
  } else {
    min(drop, 0.0) / @closing_ms
  }

  (opening + per_ms / reference_push_mmhg * seconds * 1000.0).clamp(0.0, 1.0)
}

// The flow that's left once the leaflets have moved. Closing leaflets cut off part of the moving
// column, and the rest keeps its speed. Squeezing the same flow through a smaller gap would give
// the water energy from nowhere, and make the valve flutter by itself.
pub fn Valve.carried_flow(self, flow: F64, from_opening: F64, to_opening: F64) -> F64 {
  (from, to) = (@area_cm2(from_opening), @area_cm2(to_opening))
  if to < from { flow * to / from } else { flow }
}

fn Valve.area_cm2(self, opening: F64) -> F64 {
  @leak_area_cm2 + (@open_area_cm2 - @leak_area_cm2) * opening
}

// The valve is an orifice that loses all of its jet's energy.
pub fn Valve.flow_line(self, fluid: Fluid, opening: F64, step: FlowStep) -> FlowLine {
  area = @area_cm2(opening)
  if area == 0.0 { return FlowLine {} }
  resistance = fluid.density_g_per_ml * step.guess.abs() / (2.0 * area * area * dynes_per_mmhg)
  tangent(step, fluid.inertance(@length_mm, area), resistance * step.guess, 2.0 * resistance)
}

// A smooth tube in series with a resistor, whose `resistance` is in mmHg for each mL/s.
pub fn Tube.flow_line(self, fluid: Fluid, resistance: F64, step: FlowStep) -> FlowLine {
  bore = @bore_mm / 10.0
  area = pi * bore * bore / 4.0
  poise = fluid.viscosity_mpa_s / 100.0
  laminar = 8.0 * pi * poise * (@length_mm / 10.0) / (area * area * dynes_per_mmhg)
  reynolds = fluid.density_g_per_ml * step.guess.abs() * bore / (area * poise)
  (friction, exponent) = if reynolds <= turbulent_reynolds {
    (laminar, 1.0)
  } else {
    root = (reynolds / turbulent_reynolds).sqrt()
    (laminar * root * root.sqrt(), 1.75)
  }

  loss = (resistance + friction) * step.guess
  tangent(step, fluid.inertance(@length_mm, area), loss, resistance + exponent * friction)
}

// The water that the chamber holds at this pressure, beyond what it holds at the room's.
pub fn Chamber.stored_ml(self, pressure: F64) -> F64 {
  pressure * (@wall_ml_per_mmhg + @air_ml / (atmosphere_mmhg + pressure))
}

// The slope of `stored_ml`, in mL for each mmHg.
pub fn Chamber.compliance(self, pressure: F64) -> F64 {
  absolute = atmosphere_mmhg + pressure
  @wall_ml_per_mmhg + @air_ml * atmosphere_mmhg / (absolute * absolute)
}

pub Fluid is Json
pub Valve is Json
pub Tube is Json
