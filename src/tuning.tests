import ./benches { aortic_file }

// The example, with few samples to keep the tests quick.
fn quick_file(changes: [(Str, Str)]) -> Text {
  aortic_file(changes).replace(`"reservoir_mmhg"`, `"samples_per_beat": 300, "reservoir_mmhg"`)
}

fn quick_rig(changes: [(Str, Str)] = []) -> Rig { rig.parse(quick_file(changes)) }

fn clicks(bench: Rig) -> List<Int> { bench.knobs.map(knob => knob.click) }

// The labels of the targets that the rig misses as it's set.
fn misses(bench: Rig) -> List<Text> {
  verdicts = targets.judge(bench.targets(), readings.measure(bench.settle()))
  verdicts.filter(verdict => not verdict.is_met).map(verdict => Text(verdict.target.of.label))
}

test "the example is tuned from every corner of its dials" {
  set_time_limit(120s)
  start = quick_rig().with_clicks([each(0, 200), each(0, 28), each(0, 100)])
  expect misses(tune(start)).is_empty()
}

test "a rig that meets its targets is left alone" {
  var start =
    quick_rig([(`"tolerance": 2`, `"tolerance": 200`), (`"tolerance": 0.1`, `"tolerance": 9`)])
  start.set("air", 4)
  expect clicks(tune(start)) == clicks(start)
}

test "the other knobs work around a locked one" {
  start = quick_rig([(`"at": 3, "step": 0.5`, `"at": 7, "locked": true, "step": 0.5`)])
  tuned = tune(start)
  expect tuned.knobs[1].position() == 7 and misses(tuned).is_empty()
}
