// The table that ends a series.
import unicode
import ./knobs { Knob, position_text }
import ./outcomes { Findings }
import ./readings { ml }
import ./report { figure, fixed }
import ./targets

// `findings` is none if the condition didn't settle.
pub data Row { name: Text, findings: Findings? }

const reading_headings: List<Text> = [
  "L/min", "mean drop", "area cm2", "forward mL", "closing mL", "leakage mL", "regurg %",
]

pub fn text(panel: [Knob], rows: [Row]) -> Text {
  headings = panel.map(knob => knob.dial.name) + reading_headings
  var lines: List<List<Text>> = [line("condition", headings, "result")]
  for row in rows { lines.push(row.cells(headings.size)) }
  alignments = [unicode.Align.left] + List.filled(headings.size, unicode.Align.right)
  report.section("Summary", unicode.format_table(lines, alignments))
}

// `width` is the number of columns between the name and the result.
fn Row.cells(self, width: Size) -> List<Text> {
  findings = @findings else return line(@name, List.filled(width, Text("-")), "NOT SETTLED")
  positions = findings.knobs.map(knob => position_text(knob.position()))
  line(@name, positions + reading_cells(findings), result_cell(findings))
}

fn line(first: Str, middle: [Text], last: Str) -> List<Text> {
  [Text(first)] + middle + [Text(last)]
}

fn reading_cells(findings: Findings) -> List<Text> {
  found = findings.readings
  [
    figure(found.output_l_per_min),
    fixed_or_none(found.ejection?.mean_drop_mmhg),
    fixed_or_none(found.ejection?.orifice_cm2),
    figure(ml(found.tallies.forward.volume)),
    figure(-ml(found.tallies.closing.volume)),
    if findings.never_seats { "NOT MEASURED" } else { figure(-ml(found.tallies.leakage.volume)) },
    fixed_or_none(readings.regurgitant_percent(found.tallies)),
  ]
}

fn fixed_or_none(reading: F64?) -> Text { fixed(reading else return "none", 2) }

fn result_cell(findings: Findings) -> Text {
  missed = targets.count_missed(findings.verdicts)
  verdict: Text = if findings.verdicts.is_empty() {
    "no targets"
  } else if missed == 0 {
    "met"
  } else {
    "{missed} of {findings.verdicts.size} MISSED"
  }

  if findings.has_warning { "{verdict}, time step warning" } else { verdict }
}
