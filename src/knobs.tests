fn dial(calibration: Str, step: Str) -> Dial {
  json.decode_strict<Dial>(
    "\{\"name\": \"flow\", \"calibration\": {calibration}, \"step\": {step}}"
  )
}

test "a value is read off the calibration" {
  resistance = dial("[[0, 0.2], [5, 1.2], [10, 4.2]]", "0.5")
  expect Knob(resistance, 0).value() == 0.2
  expect Knob(resistance, 2.5).value().is_near(0.7, 1e-12)
  expect Knob(resistance, 7.5).value().is_near(2.7, 1e-12)
  expect Knob(resistance, 10).value() == 4.2
}

test "a calibration may fall, and start below 0" {
  throttle = dial("[[-2, 9], [2, 1]]", "0.5")
  expect Knob(throttle, -1.5).value() == 8.0 and Knob(throttle, 1).value() == 3.0
}

test "a knob stops short of a calibration that doesn't end on a step" {
  uneven = dial("[[1, 9], [2, 3]]", "0.3")
  var knob = Knob(uneven, 1)
  knob.turn_to(knob.reach().1)
  expect knob.position() == 1.9
  expect Knob(uneven, each(0.7, 1.1, 2, 2.2)) fails NoSuchPosition { .. }
  expect NoSuchPosition { dial: uneven, position: 2 }.message()
    == "the knob flow has no position 2; it has 1 to 1.9 in steps of 0.3"
}

test "with no step, a knob has only its calibrated positions" {
  plugs = dial("[[1, 0.5], [2, 0.9], [10, 2]]", "null")
  expect Knob(plugs, 10).click == 2
  expect Knob(plugs, 3) fails NoSuchPosition { .. }
  expect NoSuchPosition { dial: plugs, position: 3 }.message()
    == "the knob flow has no position 3; it has 1, 2, 10"
}

test "a locked knob can reach only where it is" {
  expect Knob(Dial { ..dial("[[0, 0], [9, 1]]", "1"), locked: true }, 4).reach() == (4, 4)
}

test "a dial that makes no sense is refused" {
  expect dial(
    each("[]", "[[1, 1], [1, 2]]", "[[2, 1], [1, 2]]", "[[1, 1], [2, 3], [3, 2]]"),
    "1",
  ) fails json.Error { .. }
  expect dial("[[0, 0], [1, 1]]", each("0", "-1", "0.00001")) fails json.Error { .. }
}
