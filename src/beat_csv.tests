import ./fixtures { plain_circuit }

test "each column of the CSV holds what its heading says" {
  settled = settling.settle(plain_circuit(), 100)  // It has 1,000 samples, of 1 ms each.
  file = text(settled)
  lines = file.lines()
  expect lines.size == 1001
  expect lines[0]
    == "time_ms,piston_ml,upstream_mmhg,downstream_mmhg,drop_mmhg,flow_ml_per_s,opening,phase"
  for index, sample in settled.beat.samples {
    cells = lines[index + 1].split(',').filter_map(cell => cell.to_float())
    expected = [
      F64(index + 1),
      sample.piston_ml,
      sample.upstream_mmhg,
      sample.downstream_mmhg,
      sample.upstream_mmhg - sample.downstream_mmhg,
      sample.flow_ml_per_s,
      sample.opening,
    ]
    for column, value in expected { expect cells[column].is_near(value, 1e-6) }
  }
}
