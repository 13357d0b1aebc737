import ./circuits { Circuit }
import ./fixtures { plain_circuit }
import ./phases { Tally }

fn readings_of(circuit: Circuit) -> Readings { measure(settling.settle(circuit, 200)) }

test "the forward volume is the stroke, less what the pump chamber swallows" {
  var circuit = Circuit { ..plain_circuit(), samples_per_beat: 4000 }
  circuit.pump.wall_ml_per_mmhg = 0.002
  circuit.inlet.closing_ms = 1.0
  found = readings_of(circuit)
  swallowed = 0.002 * (found.systolic_mmhg - 10.0)
  expect ml(found.tallies.forward.volume).is_near(80.0 - swallowed, 0.2)
}

test "the mean pressure is the reservoir's, plus the flow times the resistance" {
  var circuit = Circuit { ..plain_circuit(), beats_per_minute: each(45.0, 120.0) }
  circuit.sections[0].tube.bore_mm = 60.0  // This is too wide to add friction of its own.
  found = readings_of(circuit)
  expect found.mean_mmhg.is_near(10.0 + 1.2 * found.output_l_per_min * 1000.0 / 60.0, 0.1)
  expect found.diastolic_mmhg < found.mean_mmhg < found.systolic_mmhg
}

test "a quick, short valve measures as its own open area, in any fluid" {
  var circuit = plain_circuit()
  circuit.fluid.density_g_per_ml = each(1.0, 1.2)
  circuit.valve.open_area_cm2 = each(0.8, 2.0)
  circuit.valve.opening_ms = 1.0
  circuit.valve.length_mm = 0.1
  ejection = readings_of(circuit).ejection else panic("the valve opens")
  expect (ejection.orifice_cm2 / circuit.valve.open_area_cm2).is_near(1.0, 0.01)
  expect ejection.mean_drop_mmhg < ejection.peak_drop_mmhg
}

test "slower leaflets lose more in closing, and a wider gap leaks more" {
  var slow = plain_circuit(), leaky = plain_circuit(), tight = plain_circuit()
  slow.valve.closing_ms = 200.0
  leaky.valve.leak_area_cm2 = 0.02
  tight.valve.leak_area_cm2 = 0.0
  plain = readings_of(plain_circuit()).tallies
  expect readings_of(slow).tallies.closing.volume < plain.closing.volume < 0
  expect (ml(readings_of(leaky).tallies.leakage.volume) / ml(plain.leakage.volume)).is_near(
    2.0,
    0.1,
  )
  expect readings_of(tight).tallies.leakage.volume == 0
}

test "a stuck valve has no pressure drop or regurgitant fraction to report" {
  var circuit = plain_circuit()
  circuit.valve.leak_area_cm2 = 0.0
  circuit.valve.cracking_mmhg = 1e6
  found = readings_of(circuit)
  expect found.ejection is none and regurgitant_percent(found.tallies) is none
  expect found.tallies.leakage.samples == 1000
}

test "the pressures are the highest, lowest and mean of those just downstream of the valve" {
  settled = settling.settle(plain_circuit(), 200)
  pressures = settled.beat.samples.map(sample => sample.downstream_mmhg).sorted()
  found = measure(settled)
  expect found.diastolic_mmhg == pressures[0] and found.systolic_mmhg == pressures[999]
  expect found.mean_mmhg.is_near(pressures.sum() / 1000.0, 1e-9)
}

fn passing(flow_ml_per_s: Int, drop_mmhg: F64) -> Sample {
  Sample {
    piston_ml: 0.0,
    upstream_mmhg: 100.0 + drop_mmhg,
    downstream_mmhg: 100.0,
    flow_ml_per_s: F64(flow_ml_per_s),
    volume: flow_ml_per_s * 1_000_000,
    opening: 1.0,
  }
}

test "the valve is measured only while water is pushed forward through it" {
  pushed = [passing(100, 0.5), passing(700, 31.5)]
  coasting = [passing(300, 0.0), passing(200, -6.0)]
  not_forward = [passing(0, 50.0), passing(-20, 40.0), passing(-50, -80.0)]
  expect measure_ejection(not_forward[..] + pushed + coasting, 1.0) == Ejection {
    mean_drop_mmhg: 16.0,
    peak_drop_mmhg: 31.5,
    rms_ml_per_s: 500.0,
    orifice_cm2: 500.0 / (51.6 * 4.0),
  }

  expect measure_ejection(not_forward[..] + coasting, 1.0) is none
}

test "the regurgitant fraction is closing plus leakage, over forward" {
  expect regurgitant_percent(Tallies {
    forward: Tally { samples: 1, volume: 80_000_000_000 },
    closing: Tally { samples: 1, volume: -6_000_000_000 },
    leakage: Tally { samples: 1, volume: -2_000_000_000 },
  }) == 10.0
}
