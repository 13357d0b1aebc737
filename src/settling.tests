import ./circuits { first_section_node, pump_node }
import ./fixtures { plain_circuit }

fn mean_pressure(samples: [Sample]) -> F64 {
  samples.sum(sample => sample.downstream_mmhg) / F64(samples.size)
}

test "a settled beat is the same as one from much later" {
  var circuit = Circuit { ..plain_circuit(), samples_per_beat: 200 }
  circuit.sections[0].chamber.air_ml = each(50.0, 1000.0, 20_000.0)
  settled = settle(circuit, 1000)
  var state = circuit.at_rest()
  for _ in 0..3 * settled.number { _ = circuit.run_beat(edit state) }
  expect mean_pressure(circuit.run_beat(edit state))
    .is_near(mean_pressure(settled.beat.samples), 0.005)
}

test "the measured beat is the first from rest that agrees with the one just before it" {
  circuit = Circuit { ..plain_circuit(), samples_per_beat: 200, stroke_ml: each(70.0, 80.0, 90.0) }
  settled = settle(circuit, 100)
  var state = circuit.at_rest(), beats = List<Beat>()
  for _ in 0..settled.number {
    samples = circuit.run_beat(edit state)
    beats.push(Beat { samples, gained_ml: circuit.gained_ml(state) })
  }

  expect beats.last_items(2) == [settled.previous, settled.beat]
  for i in 1..beats.size {
    expect beats_agree(beats[i - 1], beats[i], circuit.stroke_ml) == (i == beats.size - 1)
  }
}

test "a huge chamber that's still filling hasn't settled, though its waveforms agree" {
  var circuit = plain_circuit()
  circuit.sections[0].chamber.wall_ml_per_mmhg = 1e6
  var state = circuit.at_rest()
  for _ in 0..5 { _ = circuit.run_beat(edit state) }
  first = circuit.run_beat(edit state)
  second = circuit.run_beat(edit state)
  expect every i in 0..first.size { samples_agree(first[i], second[i]) }
  expect settle(circuit, 20) fails :still_changing(20)
}

test "the beat limit is exact" {
  needed = settle(plain_circuit(), 100).number
  expect settle(plain_circuit(), needed).number == needed
  expect settle(plain_circuit(), needed - 1) fails :still_changing(_)
}

test "a difference in any one sample is a disagreement" {
  beat = settle(plain_circuit(), 100).beat
  var other = copy beat
  edit sample = other.samples[each(0, 500, 999)]
  match each(0..4) {
    0 => sample.upstream_mmhg += 0.02
    1 => sample.downstream_mmhg -= 0.02
    2 => sample.flow_ml_per_s += 0.2
    else => sample.flow_ml_per_s = F64.nan()
  }

  expect beats_agree(beat, beat, 80.0) and not beats_agree(beat, other, 80.0)
}

test "beats agree up to each limit, in either direction, and no further" {
  beat = settle(Circuit { ..plain_circuit(), samples_per_beat: 100 }, 100).beat
  share = each(0.999, -0.999, 1.001, -1.001)
  var other = copy beat
  match each(0..5) {
    0 => other.samples[0].upstream_mmhg += share * 0.01
    1 => other.samples[99].downstream_mmhg += share * 0.01
    2 => other.samples[50].flow_ml_per_s += share * 0.1
    3 => other.gained_ml[pump_node] += share * 80.0 / 100_000.0
    else => other.gained_ml[first_section_node] += share * 80.0 / 100_000.0
  }

  expect beats_agree(beat, other, 80.0) == (share.abs() < 1.0)
}

test "a breakdown says which beat it was in" {
  var circuit = plain_circuit()
  circuit.inlet.open_area_cm2 = 0.01
  expect settle(circuit, 100) fails :broke_down(1, :cavitation)
}
