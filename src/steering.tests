fn lever(slopes: [F64], reach: Int = 100) -> Lever {
  Lever { slopes, least: -reach, most: reach, span: 2 * reach }
}

test "it finds the clicks that cancel the errors" (a: i8, b: i8) {
  errors = [F64(a) * 1.0 + F64(b) * 0.9, F64(a) * 0.5 - F64(b) * 0.2]
  expect steer(errors, [lever([1.0, 0.5], 200), lever([0.9, -0.2], 200)], 1e-6)
    == [-Int(a), -Int(b)]
}

test "a fine knob makes up for a coarse one's rounding" {
  expect steer([-14.0, -1.4], [lever([0.1, 0.0]), lever([10.0, 1.0])], 1e-6) == [40, 1]
}

test "other knobs make up for one that's at its end, or can't move" {
  expect steer([-10.0, -10.0], [lever([1.0, 1.0], 3), lever([1.0, 0.0])], 1e-6) == [3, 7]
  expect steer([-10.0, -10.0], [lever([1.0, 1.0], 0), lever([1.0, 0.0])], 1e-6) == [0, 10]
}

test "a knob that barely helps is left alone, and twin knobs share the work" {
  expect steer([-10.0], [lever([1e-4]), lever([1.0]), lever([0.0])], 0.01) == [0, 10, 0]
  expect steer([-10.0], [lever([1.0]), lever([1.0])], 1e-6) == [5, 5]
}
