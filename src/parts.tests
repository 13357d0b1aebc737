// The expected values are worked out in SI units, from the textbook formulas.
const pascals_per_mmhg = 133.3224

const valve = Valve {
  open_area_cm2: 2.0,
  leak_area_cm2: 0.0,
  opening_ms: 20.0,
  closing_ms: 40.0,
  cracking_mmhg: 2.0,
}

fn steady(flow: F64) -> FlowStep { FlowStep { before: flow, guess: flow, seconds: 1.0 } }

test "an open valve follows Bernoulli's law in both directions" {
  sign = each(1.0, -1.0)
  drop = 1000.0 / 2.0 * (400e-6 / 2e-4).powi(2) / pascals_per_mmhg
  expect valve.flow_line(Fluid {}, 1.0, steady(sign * 400.0))
    .at(sign * drop)
    .is_near(sign * 400.0, 1e-6)
}

test "a seated valve with no gap passes nothing" {
  expect valve.flow_line(Fluid {}, 0.0, steady(-50.0)).at(-100.0) == 0.0
}

test "leaflets take their travel time under 10 mmHg, and stop at each end" {
  expect valve.move_leaflets(0.0, 12.0, 0.010).is_near(0.5, 1e-12)
  expect valve.move_leaflets(1.0, -10.0, 0.010).is_near(0.75, 1e-12)
  expect valve.move_leaflets(0.3, 1.9, 1.0) == 0.3
  expect valve.move_leaflets(0.3, 100.0, 1.0) == 1.0
  expect valve.move_leaflets(0.3, -100.0, 1.0) == 0.0
}

test "slow flow in a tube follows Poiseuille's law, plus the resistor" {
  drop = 128.0 * 1e-3 * 2.0 * 5e-6 / (pi * 0.01.powi(4)) / pascals_per_mmhg + 0.1 * 5.0
  line = Tube { length_mm: 2000.0, bore_mm: 10.0 }.flow_line(Fluid {}, 0.1, steady(5.0))
  expect line.at(drop).is_near(5.0, 1e-6)
}

test "fast flow in a tube follows Blasius's law" {
  speed = 200e-6 / (pi * 0.01 * 0.01 / 4.0)
  friction_factor = 0.3164 / (1000.0 * speed * 0.01 / 1e-3).pow(0.25)
  drop = friction_factor * (2.0 / 0.01) * 1000.0 * speed * speed / 2.0 / pascals_per_mmhg
  line = Tube { length_mm: 2000.0, bore_mm: 10.0 }.flow_line(Fluid {}, 0.0, steady(200.0))
  expect line.at(drop).is_near(200.0, 0.1)
}

test "water in a tube speeds up by Newton's law" {
  area = pi * 0.02 * 0.02 / 4.0
  gained = 10.0 * pascals_per_mmhg * area / (1000.0 * 0.5) * 1e-4 * 1e6
  from_rest = FlowStep { before: 0.0, guess: 0.0, seconds: 1e-4 }
  line = Tube { length_mm: 500.0, bore_mm: 20.0 }.flow_line(Fluid {}, 0.0, from_rest)
  expect line.at(10.0).is_near(gained, 1e-5)
}

test "twice the absolute pressure halves the air, and stretches the wall" {
  chamber = Chamber { air_ml: 1000.0, wall_ml_per_mmhg: 0.1 }
  expect chamber.stored_ml(760.0).is_near(500.0 + 76.0, 1e-9)
  expect chamber.compliance(100.0).is_near(chamber.stored_ml(100.5) - chamber.stored_ml(99.5), 1e-6)
}

// A wrong slope gives the same answers, but takes more rounds, and some rigs would run out of them.
test "each flow line has the slope of its part's own curve" {
  flow = each(5.0, 300.0, -300.0)
  near = flow + 0.01
  tube = Tube { length_mm: 2000.0, bore_mm: 10.0 }
  is_valve = each(true, false)
  lines = [steady(flow), FlowStep { ..steady(flow), guess: near }].map(step => {
    if is_valve {
      valve.flow_line(Fluid {}, 0.5, step)
    } else {
      tube.flow_line(Fluid {}, 0.1, step)
    }
  })

  near_drop = (near - lines[1].at_no_drop) / lines[1].per_mmhg
  expect lines[0].at(near_drop).is_near(near, 2e-5)
}
