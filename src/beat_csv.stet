// The samples of measured beats, as CSV.
import csv
import ./phases
import ./rounding { fixed }
import ./settling { SettledBeat }

// The whole file for a single run.
pub fn text(settled: SettledBeat) -> Text {
  var writer = start(is_series: false)
  add_rows(edit writer, none, settled)
  writer.take_text()
}

// A CSV with just its header.
pub fn start(is_series: Bool) -> csv.Writer {
  var header: List<Text> = [
    "time_ms", "piston_ml", "upstream_mmhg", "downstream_mmhg", "drop_mmhg", "flow_ml_per_s",
    "opening", "phase",
  ]
  if is_series { header.insert(0, "condition") }
  var writer = csv.Writer.for_programs(',', :lf)
  writer.write_row(header)
  writer
}

// In a series, each row starts with the name of its condition.
pub fn add_rows(edit writer: csv.Writer, condition: Str?, settled: SettledBeat) {
  step_ms = settled.circuit.step_seconds() * 1000.0
  sample_phases = phases.classify(settled.beat.samples)
  for index, sample in settled.beat.samples {
    values = [
      F64(index + 1) * step_ms,
      sample.piston_ml,
      sample.upstream_mmhg,
      sample.downstream_mmhg,
      sample.drop_mmhg(),
      sample.flow_ml_per_s,
      sample.opening,
    ]
    if condition is some(name) { writer.write_cell(name) }
    for value in values { writer.write_cell(fixed(value, 6)) }
    writer.write_cell(sample_phases[index].name)
    writer.end_row()
  }
}
