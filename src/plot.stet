// Draws waveforms with plain characters.
import ./readings { highest, lowest }

const width = 70
const margin = 8  // for the labels on the left

pub data Trace { mark: Char, values: List<F64> }

// Returns the part of `size` samples that a column covers. Each sample is in one column.
fn column_span(size: Int, column: Int) -> (Int, Int) {
  (size * column / width, size * (column + 1) / width)
}

// Each column is filled from its lowest sample to its highest, so a brief spike still shows. Later
// traces are drawn over earlier ones. Each has to have a sample for every column.
pub fn chart(traces: [Trace], about_rows: Int) -> Text {
  values = traces.flat_map(trace => trace.values)
  low = min(lowest(values), 0.0)
  high = max(highest(values), 0.0)
  step = round_step((high - low) / F64(about_rows))
  bottom = level(low, step)
  var rows = List.filled_by(level(high, step) - bottom + 1, row => {
    List.filled(width, if row + bottom == 0 { Char('-') } else { Char(' ') })
  })

  for trace in traces {
    for column in 0..width {
      (from, to) = column_span(trace.values.size, column)
      part = trace.values[from..to]
      for row in level(lowest(part), step)..=level(highest(part), step) {
        rows[row - bottom][column] = trace.mark
      }
    }
  }

  var text = ""
  for row, cells in reverse rows {
    label = (F64(row + bottom) * step).to_fixed(if step < 1.0 { 1 } else { 0 })
    text.add("{label.pad_start(margin - 2)} |")
    for cell in cells { text.push_char(cell) }
    text.add("\n")
  }

  text
}

// A line that goes under a chart, with the letter of the middle sample of each column.
pub fn strip(label: Str, letters: [Text]) -> Text {
  cells = List.filled_by(width, column => {
    (from, to) = column_span(letters.size, column)
    letters[(from + to) / 2]
  })

  "{label.pad_start(margin - 2)} |{cells.join("")}\n"
}

pub fn time_axis(total_ms: F64) -> Text {
  middle = "{(total_ms / 2.0).to_fixed(0)}".pad_start(width / 2)
  end = "{total_ms.to_fixed(0)}".pad_start(width / 2 - 1)
  "{"ms".pad_start(margin - 2)}  0{middle}{end}\n"
}

fn level(value: F64, step: F64) -> Int {
  (value / step).round().to_int() else panic("the step is in proportion to the values")
}

// The first of 0.1, 0.2, 0.5, 1, 2, 5, 10 and so on that's at least `least`.
fn round_step(least: F64) -> F64 {
  var decade = 0.1
  loop {
    for factor in [1.0, 2.0, 5.0] {
      if decade * factor >= least { return decade * factor }
    }

    decade *= 10.0
  }
}
