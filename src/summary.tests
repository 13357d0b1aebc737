import ./fixtures { tied_readings }

test "a tie is rounded as in the report, except in the mean drop" {
  findings = Findings {
    knobs: [],
    readings: tied_readings,
    verdicts: [],
    coverage: none,
    never_seats: false,
    has_warning: false,
  }

  expect reading_cells(findings) == ["5.12", "15.13", "1.63", "100.12", "4.12", "2.12", "6.24"]
}
