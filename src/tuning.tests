import random
import ./fixtures { quick_rig, set_max_beats }
import ./readings
import ./rounding
import ./targets

// The labels of the targets that the rig misses as it's set.
fn misses(rig: Rig) -> List<Text> {
  verdicts = targets.judge(rig.targets(), readings.measure(rig.settle()))
  verdicts
    .filter(verdict => not verdict.is_met)
    .map(verdict => Text(verdict.target.of.reading.label))
}

test "the example is tuned from every corner of its dials" {
  set_time_limit(120s)
  rig = quick_rig().with_setting([each(0, 200), each(0, 28), each(0, 100)])
  expect misses(tune(rig).rig).is_empty()
}

test "a rig that meets its targets is left alone" {
  var rig =
    quick_rig([(`"tolerance": 2`, `"tolerance": 200`), (`"tolerance": 0.1`, `"tolerance": 9`)])
  rig.set("air", 4)
  expect tune(rig).rig.setting() == rig.setting()
}

test "the other knobs work around a locked one" {
  rig = quick_rig([(`"at": 3, "step": 0.5`, `"at": 7, "locked": true, "step": 0.5`)])
  tuned = tune(rig).rig
  expect tuned.knobs[1].position() == 7 and misses(tuned).is_empty()
}

test "a target that's out of reach is missed, and doesn't take the others with it" {
  set_time_limit(120s)
  tuned = tune(quick_rig([(`"value": 5,`, `"value": 20,`)])).rig
  expect misses(tuned) == ["cardiac output"]
  expect tuned.knobs[0].position() == 130
}

test "of two targets that contradict each other, one is met" {
  set_time_limit(120s)
  expect misses(tune(quick_rig([(`"value": 80,`, `"value": 130,`)])).rig).size == 1
}

test "a start that doesn't settle isn't the end" {
  set_time_limit(120s)
  rig = quick_rig([set_max_beats(30)]).with_setting([100, 28, 100])
  expect rig.settle() fails :still_changing(_)
  expect misses(tune(rig).rig).is_empty()
}

test "a rig that settles nowhere is left as it is" {
  rig = quick_rig([set_max_beats(2)])
  expect tune(rig).rig.setting() == rig.setting()
}

test "on a small panel, no setting is better than the one chosen" {
  set_time_limit(120s)
  rig = quick_rig([
    (`"at": 60, "step": 0.5`, `"at": 30, "step": 25`),
    (`"step": 0.5`, `"step": 2`),
    (`"step": 0.1`, `"step": 3`),
  ])
  fewest = misses(tune(rig).rig).size
  for stroke in 0..=4 {
    for air in 0..=7 {
      for resistance in 0..=3 {
        expect misses(rig.with_setting([stroke, air, resistance])).size >= fewest
      }
    }
  }
}

test "two targets that are out of reach don't take the other two with them" {
  set_time_limit(120s)
  tuned = tune(quick_rig([
    (`"value": 80,`, `"value": 200, "tolerance": 2 }, { "of": "mean_mmhg", "value": 20,`),
  ])).rig
  expect misses(tuned).size == 2
}

test "targets that were read off some real setting are met" {
  set_time_limit(120s)
  var rng = random.new(each(1, 2, 3, 4, 5, 6, 7, 8))
  found = readings.measure(
    quick_rig().with_setting([rng.below(201), rng.below(29), rng.below(101)]).settle()
  )
  rig = quick_rig([
    (`"value": 120,`, "\"value\": {rounding.figure(found.systolic_mmhg)},"),
    (`"value": 80,`, "\"value\": {rounding.figure(found.diastolic_mmhg)},"),
    (`"value": 5,`, "\"value\": {rounding.figure(found.output_l_per_min)},"),
    (`"tolerance": 2`, `"tolerance": 0.3`),
  ])
  expect misses(tune(rig).rig).is_empty()
}

const coarse_knob_file: [u8] = embed "../test/coarse_knob.json"

test "a target that needs large clicks of a coarse knob is met" {
  set_time_limit(120s)
  expect misses(tune(rigs.parse(coarse_knob_file.utf8_lossy())).rig).is_empty()
}

// In each of these, turning the named knob toward the answer makes things worse at first.
const far_plug_file: [u8] = embed "../test/far_plug.json"
const far_air_file: [u8] = embed "../test/far_air.json"

test "targets that are only met far along one knob's dial are met" {
  set_time_limit(120s)
  file = each(far_plug_file.utf8_lossy(), far_air_file.utf8_lossy())
  expect misses(tune(rigs.parse(file)).rig) == []
}
