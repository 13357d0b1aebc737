import ./fixtures { Change, aortic_file, set_max_beats, set_samples }
import ./rounding

fn quick_rig(changes: [Change] = []) -> Rig {
  rigs.parse(aortic_file(changes + [set_samples(300)]))
}

// The labels of the targets that the rig misses as it's set.
fn misses(rig: Rig) -> List<Text> {
  verdicts = targets.judge(rig.targets(), readings.measure(rig.settle()))
  verdicts
    .filter(verdict => not verdict.is_met)
    .map(verdict => Text(verdict.target.of.reading.label))
}

test "the example is tuned from every corner of its dials" {
  set_time_limit(120s)
  rig = quick_rig().with_setting([each(0, 200), each(0, 28), each(0, 100)])
  expect misses(tune(rig).rig).is_empty()
}

test "a rig that meets its targets is left alone" {
  var rig =
    quick_rig([(`"tolerance": 2`, `"tolerance": 200`), (`"tolerance": 0.1`, `"tolerance": 9`)])
  rig.set("air", 4)
  expect tune(rig).rig.setting() == rig.setting()
}

test "the other knobs work around a locked one" {
  rig = quick_rig([(`"at": 3, "step": 0.5`, `"at": 7, "locked": true, "step": 0.5`)])
  tuned = tune(rig).rig
  expect tuned.knobs[1].position() == 7 and misses(tuned).is_empty()
}

test "a target that's out of reach is missed, and doesn't take the others with it" {
  set_time_limit(120s)
  tuned = tune(quick_rig([(`"value": 5,`, `"value": 20,`)])).rig
  expect misses(tuned) == ["cardiac output"]
  expect tuned.knobs[0].position() == 130
}

test "of two targets that contradict each other, one is met" {
  set_time_limit(120s)
  expect misses(tune(quick_rig([(`"value": 80,`, `"value": 130,`)])).rig).size == 1
}

test "a start that doesn't settle isn't the end" {
  set_time_limit(120s)
  rig = quick_rig([set_max_beats(30)]).with_setting([100, 28, 100])
  expect rig.settle() fails :still_changing(_)
  expect misses(tune(rig).rig).is_empty()
}

test "a rig that settles nowhere is left as it is" {
  rig = quick_rig([set_max_beats(2)])
  expect tune(rig).rig.setting() == rig.setting()
}

test "on a small panel, no setting is better than the one chosen" {
  set_time_limit(120s)
  rig = quick_rig([
    (`"at": 60, "step": 0.5`, `"at": 30, "step": 25`),
    (`"step": 0.5`, `"step": 2`),
    (`"step": 0.1`, `"step": 3`),
  ])
  fewest = misses(tune(rig).rig).size
  for stroke in 0..=4 {
    for air in 0..=7 {
      for resistance in 0..=3 {
        expect misses(rig.with_setting([stroke, air, resistance])).size >= fewest
      }
    }
  }
}

test "before it gives up on a panel of 500 settings, it has tried each one" {
  set_time_limit(120s)
  rig = rigs.parse(aortic_file([
    set_samples(100),
    set_max_beats(2),  // so that none settles
    (`"at": 60, "step": 0.5`, `"at": 30, "step": 25`),
    (`"at": 3, "step": 0.5`, `"at": 1, "step": 1.5`),
    (`"at": 3, "step": 0.1`, `"at": 0, "step": 1.1`),
  ]))
  var search = Search { rig, reaches: rig.reaches() }
  expect search.reaches == [(0, 4), (0, 9), (0, 9)]
  search.run(rig.setting())
  expect search.tried.size == 500
}

test "of settings that miss equally many targets, the nearest is chosen" {
  var search = Search { rig: quick_rig(), reaches: [] }
  for click, (errors, missed) in [
    ([1.1, 1.1], 2),
    ([0.0, 9.0], 1),
    ([0.5, -3.0], 1),
    ([4.0, 0.0], 1),
  ] {
    search.tried[[click]] = Trial { setting: [click], errors, missed }
  }

  expect search.best()?.setting == [2]
}

test "two targets that are out of reach don't take the other two with them" {
  set_time_limit(120s)
  tuned = tune(quick_rig([
    (`"value": 80,`, `"value": 200, "tolerance": 2 }, { "of": "mean_mmhg", "value": 20,`),
  ])).rig
  expect misses(tuned).size == 2
}

test "balancing meets a target that the least sum of squares leaves just outside" {
  set_time_limit(120s)
  fine = (`"at": 3, "step": 0.1`, `"at": 5, "step": 0.001`)
  found = readings.measure(quick_rig([fine]).settle())

  // These are all met as the rig is set, but two of them pull the resistance up against the third.
  rig = quick_rig([
    fine,
    (`"value": 120,`, "\"value\": {rounding.figure(found.systolic_mmhg + 1.7)},"),
    (`"value": 80,`, "\"value\": {rounding.figure(found.diastolic_mmhg + 1.7)},"),
    (
      `"output_l_per_min", "value": 5, "tolerance": 0.1`,
      "\"mean_mmhg\", \"value\": {rounding.figure(found.mean_mmhg - 1.7)}, \"tolerance\": 2",
    ),
  ])
  weights = [1.0, 1.0, 1.0]
  var search = Search { rig, reaches: [(60, 60), (4, 4), (0, 10_000)] }
  from = search.try_all([[60, 4, 5500]])[0]
  nearest = search.descend(from, weights)
  expect nearest.missed == 1 and not search.is_done()
  search.balance(nearest, weights)
  expect search.is_done()
}

test "targets that were read off some real setting are met" {
  set_time_limit(120s)
  var rng = random.new(each(1, 2, 3, 4, 5, 6, 7, 8))
  found = readings.measure(
    quick_rig().with_setting([rng.below(201), rng.below(29), rng.below(101)]).settle()
  )
  rig = quick_rig([
    (`"value": 120,`, "\"value\": {rounding.figure(found.systolic_mmhg)},"),
    (`"value": 80,`, "\"value\": {rounding.figure(found.diastolic_mmhg)},"),
    (`"value": 5,`, "\"value\": {rounding.figure(found.output_l_per_min)},"),
    (`"tolerance": 2`, `"tolerance": 0.3`),
  ])
  expect misses(tune(rig).rig).is_empty()
}

expect choices(3, 2) == [[0, 1], [0, 2], [1, 2]]

const coarse_knob_file: [u8] = embed "../test/coarse_knob.json"

test "a target that needs large clicks of a coarse knob is met" {
  set_time_limit(120s)
  expect misses(tune(rigs.parse(coarse_knob_file.utf8_lossy())).rig).is_empty()
}

// In each of these, turning the named knob toward the answer makes things worse at first.
const far_plug_file: [u8] = embed "../test/far_plug.json"
const far_air_file: [u8] = embed "../test/far_air.json"

test "targets that are only met far along one knob's dial are met" {
  set_time_limit(120s)
  file = each(far_plug_file.utf8_lossy(), far_air_file.utf8_lossy())
  expect misses(tune(rigs.parse(file)).rig) == []
}

test "a sweep reaches both ends of a dial, each click of a coarse one, and none of a locked one" {
  search = Search { rig: quick_rig(), reaches: [(0, 200), (0, 2), (7, 7)] }
  expect search.stops([9, 1, 7], 0).map(setting => setting[0]) == [0, 50, 100, 150, 200]
  expect search.stops([9, 1, 7], 1) == [[9, 0, 7], [9, 1, 7], [9, 2, 7]]
  expect search.stops([9, 1, 7], 2).is_empty()
}
