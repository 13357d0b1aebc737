fn drawn(text: Str) -> Shape { json.decode_strict<Shape>(text) }

test "a sine stroke is fully out at the end of systole, and back at the end of the beat" {
  shape = drawn(`{"systole": 0.35}`)
  expect shape.travel(0.0) == 0.0
  expect shape.travel(0.175).is_near(0.5, 1e-12)
  expect shape.travel(0.35) == 1.0
  expect shape.travel(1.0) == 0.0
}

test "a drawn stroke passes through its points, and holds still between equal ones" {
  shape = drawn("[[0, 0], [0.1, 0.4], [0.3, 1], [0.5, 1], [1, 0]]")
  (time, travel) = each((0.0, 0.0), (0.1, 0.4), (0.3, 1.0), (0.4, 1.0), (1.0, 0.0))
  expect shape.travel(time).is_near(travel, 1e-12)
}

test "the flow doesn't jump at a drawn point" {
  shape = drawn("[[0, 0], [0.1, 0.4], [0.3, 1], [1, 0]]")
  time = each(0.1, 0.3)
  before = shape.travel(time) - shape.travel(time - 1e-7)
  after = shape.travel(time + 1e-7) - shape.travel(time)
  expect (after - before).abs() < 1e-11
}

fn speed_between(shape: Shape, from: F64, to: F64) -> F64 {
  (shape.travel(to) - shape.travel(from)) / (to - from)
}

test "the piston is at rest at each end of the beat, where it turns, and at each end of a hold" {
  shape = drawn("[[0, 0], [0.2, 0.5], [0.3, 0.5], [0.4, 1], [1, 0]]")
  time = each(0.0, 0.2, 0.3, 0.4, 1.0)
  if time > 0.0 {
    expect speed_between(shape, time - 1e-7, time).is_near(0.0, 1e-4)
  }

  if time < 1.0 {
    expect speed_between(shape, time, time + 1e-7).is_near(0.0, 1e-4)
  }
}

// README.md shows both of these.
test "a push is only steady if it has a point close to each end" {
  triangle = drawn("[[0, 0], [0.35, 1], [1, 0]]")
  expect speed_between(triangle, 0.1749, 0.1751).is_near(1.5 / 0.35, 1e-4)

  steady =
    drawn("[[0, 0], [0.007, 0.02], [0.343, 0.98], [0.35, 1], [0.363, 0.98], [0.987, 0.02], [1, 0]]")
  for ms in 7..=343 {
    expect steady.travel(F64(ms) / 1000.0).is_near(F64(ms) / 350.0, 1e-12)
  }

  for ms in 363..=987 {
    expect steady.travel(F64(ms) / 1000.0).is_near(F64(1000 - ms) / 650.0, 1e-12)
  }
}

test "a drawn stroke never overshoots" (first: u8, second: u8, moment: u8) {
  shape = Shape.points([
    (0.0, 0.0),
    (0.02, F64(first) / 255.0),
    (0.3, 1.0),
    (0.9, F64(second) / 255.0),
    (1.0, 0.0),
  ])
  expect -1e-12 <= shape.travel(F64(moment) / 255.0) <= 1.0 + 1e-12
}

test "a stroke that a piston can't repeat is refused" {
  text = each(
    "[]",
    "[[0, 0], [0.5, 1], [1, 0.2]]",
    "[[0, 0], [0.5, 1], [0.5, 0.5], [1, 0]]",
    "[[0, 0], [0.5, 0.8], [1, 0]]",
    "[[0, 0], [0.3, 1], [0.5, 1.2], [1, 0]]",
    `{"systole": 1}`,
  )
  expect drawn(text) fails json.Error { .. }
}
