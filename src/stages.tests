import ./fixtures { aortic_file, quick_rig, set_max_beats, set_samples }
import ./readings
import ./rounding

test "before it gives up on a panel of 500 settings, it has tried each one" {
  set_time_limit(120s)
  rig = rigs.parse(aortic_file([
    set_samples(100),
    set_max_beats(2),  // so that none settles
    (`"at": 60, "step": 0.5`, `"at": 30, "step": 25`),
    (`"at": 3, "step": 0.5`, `"at": 1, "step": 1.5`),
    (`"at": 3, "step": 0.1`, `"at": 0, "step": 1.1`),
  ]))
  expect rig.reaches() == [(0, 4), (0, 9), (0, 9)]
  expect run(rig).tried.size == 500
}

test "balancing meets a target that the least sum of squares leaves just outside" {
  set_time_limit(120s)
  fine = (`"at": 3, "step": 0.1`, `"at": 5, "step": 0.001`)
  found = readings.measure(quick_rig([fine]).settle())

  // These are all met as the rig is set, but two of them pull the resistance up against the third.
  rig = quick_rig([
    fine,
    (`"value": 120,`, "\"value\": {rounding.figure(found.systolic_mmhg + 1.7)},"),
    (`"value": 80,`, "\"value\": {rounding.figure(found.diastolic_mmhg + 1.7)},"),
    (
      `"output_l_per_min", "value": 5, "tolerance": 0.1`,
      "\"mean_mmhg\", \"value\": {rounding.figure(found.mean_mmhg - 1.7)}, \"tolerance\": 2",
    ),
  ])
  weights = [1.0, 1.0, 1.0]
  var search = Search { log: Logbook(rig), reaches: [(60, 60), (4, 4), (0, 10_000)] }
  from = search.log.try_all([[60, 4, 5500]])[0]
  nearest = search.descend(from, weights)
  expect nearest.missed == 1 and not search.is_done()
  search.balance(nearest, weights)
  expect search.is_done()
}

test "a sweep reaches both ends of a dial, each click of a coarse one, and none of a locked one" {
  search = Search { log: Logbook(quick_rig()), reaches: [(0, 200), (0, 2), (7, 7)] }
  expect search.stops([9, 1, 7], 0).map(setting => setting[0]) == [0, 50, 100, 150, 200]
  expect search.stops([9, 1, 7], 1) == [[9, 0, 7], [9, 1, 7], [9, 2, 7]]
  expect search.stops([9, 1, 7], 2).is_empty()
}

expect choices(3, 2) == [[0, 1], [0, 2], [1, 2]]
