test "a spike of one sample shows, wherever it is" {
  var values = List.filled(1000, 0.0)
  at = each(0, 505, 999)
  values[at] = -20.0
  lines = chart([Trace { mark: '*', values }], 2).lines().map(line => line.trim_end())
  spike = " ".repeat(at * 70 / 1000) + "*"
  expect lines == ["     0 |" + "*".repeat(70), "   -10 |{spike}", "   -20 |{spike}"]
}

test "a flat trace at zero takes one row" {
  expect chart([Trace { mark: '*', values: List.filled(100, 0.0) }], 10)
    == "   0.0 |{"*".repeat(70)}\n"
}

test "a strip lines up with the chart" {
  letters: List<Text> = List.filled_by(700, i => if i < 100 { "F" } else { "L" })
  expect strip("phase", letters) == " phase |{"F".repeat(10)}{"L".repeat(60)}\n"
  expect time_axis(800.0).size == strip("phase", letters).size
}

expect time_axis(800.0).words().list() == ["ms", "0", "400", "800"]
expect [0.0, 1.0, 1.1, 30.0, 501.0].map(round_step) == [0.1, 1.0, 2.0, 50.0, 1000.0]
