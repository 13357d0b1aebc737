// The table that ends a series.
import unicode
import ./knobs { Knob, position_text }
import ./outcomes { Findings }
import ./readings { Reading }
import ./report
import ./rounding { fixed }
import ./targets

// `findings` is none if the condition didn't settle.
pub data Row { name: Text, findings: Findings? }

data Column { heading: Text, reading: Reading }

// These follow the knobs' columns.
const columns: List<Column> = [
  Column { heading: "L/min", reading: :output_l_per_min },
  Column { heading: "mean drop", reading: :mean_drop_mmhg },
  Column { heading: "area cm2", reading: :orifice_cm2 },
  Column { heading: "forward mL", reading: :forward_ml },
  Column { heading: "closing mL", reading: :closing_ml },
  Column { heading: "leakage mL", reading: :leakage_ml },
  Column { heading: "regurg %", reading: :regurgitant_percent },
]

// What a row must not hide. Its leakage is the third cell from the end, and its result is the last.
spec fn is_honest(cells: [Text], row: Row) -> Bool {
  if cells.size < 4 or cells[0] != row.name { return false }
  last = cells.size - 1
  findings = row.findings
    else return cells[last] == "NOT SETTLED" and every i in 1..last { cells[i] == "-" }
  (not findings.never_seats or cells[last - 2] == "NOT MEASURED")
    and admits_trouble(cells[last], findings)
}

spec fn admits_trouble(cell: Str, findings: Findings) -> Bool {
  is_missed = findings.verdicts.any(verdict => not verdict.is_met)
  (cell == "met") == (findings.verdicts.size > 0 and not is_missed and not findings.has_warning)
    and (not findings.has_warning or cell.ends_with(", time step warning"))
    and (not is_missed or cell.ends_with(" MISSED") or cell.ends_with(" MISSED, time step warning"))
}

pub fn text(panel: [Knob], rows: [Row]) -> Text {
  claim before unicode.format_table(lines, _) {
    lines.size == rows.size + 1 and every i, row in rows { is_honest(lines[i + 1], row) }
  }

  headings = panel.map(knob => knob.dial.name) + columns.map(column => column.heading)
  var lines: List<List<Text>> = [line("condition", headings, "result")]
  for row in rows { lines.push(row.cells(headings.size)) }
  alignments = [unicode.Align.left] + List.filled(headings.size, unicode.Align.right)
  report.section("Summary", unicode.format_table(lines, alignments))
}

// `width` is the number of columns between the name and the result.
fn Row.cells(self, width: Size) -> List<Text> {
  require width >= columns.size

  claim is_honest(result, self)

  findings = @findings else return line(@name, List.filled(width, Text("-")), "NOT SETTLED")
  positions = findings.knobs.map(knob => position_text(knob.position()))
  line(@name, positions + reading_cells(findings), result_cell(findings))
}

fn line(first: Str, middle: [Text], last: Str) -> List<Text> {
  [Text(first)] + middle + [Text(last)]
}

fn reading_cells(findings: Findings) -> List<Text> {
  columns.map(column => reading_cell(column.reading, findings) else "none")
}

fn reading_cell(reading: Reading, findings: Findings) -> Text? {
  match reading {
    :leakage_ml if findings.never_seats => "NOT MEASURED"
    // This one cell rounds a tie up, where its report doesn't. See the question in NOTES.md.
    :mean_drop_mmhg => fixed(try reading.value(findings.readings), 2)
    else => reading.printed(findings.readings)
  }
}

fn result_cell(findings: Findings) -> Text {
  claim admits_trouble(result, findings)

  missed = targets.count_missed(findings.verdicts)
  verdict: Text = if findings.verdicts.is_empty() {
    "no targets"
  } else if missed == 0 {
    "met"
  } else {
    "{missed} of {findings.verdicts.size} MISSED"
  }

  if findings.has_warning { "{verdict}, time step warning" } else { verdict }
}
