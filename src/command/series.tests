// A series of conditions and its summary, with the reports and without them.
import server/scenarios { CommandResult, read_file, run_command, write_file }
import ../fixtures { Change, aortic_file, lock, series_file, set_max_beats, set_samples }
import ../main {
  fast, normal, passed_over, row, section, short_runs, still_changing, summary_start, too_fast,
  unsettled_warning, with_file, with_series,
}

// Each of those conditions, with the changes that make a plain rig file of it.
const plain_forms: List<(Text, List<Change>)> = [
  (normal, short_runs),
  (fast, short_runs + [(`minute": 70`, `minute": 120`), ("0.35", "0.5")]),
  (too_fast, [set_samples(500), set_max_beats(40), (`minute": 70`, `minute": 10000`)]),
]

// A condition with the example's three targets and tolerances, and other values.
fn aiming_at(name: Str, systolic: F64, diastolic: F64, output: F64) -> Text {
  """
    \{"name": "{name}", "targets": [
      \{"of": "systolic_mmhg", "value": {systolic}, "tolerance": 2},
      \{"of": "diastolic_mmhg", "value": {diastolic}, "tolerance": 2},
      \{"of": "output_l_per_min", "value": {output}, "tolerance": 0.1}
    ]}
    """
}

fn name_of(condition: Str) -> Str { condition.split('"').get(3) else panic("its name is first") }

test "--condition gives the report, CSV and exit code of a plain rig file" with scenarios {
  (condition, changes) = plain_forms[each(0..plain_forms.size)]
  flags = each("--set air=7", "--as-set")
  with_series(plain_forms.map(form => form.0), short_runs, () => {
    write_file("plain.json", aortic_file(changes))
    expect run_command("rig.json --condition {name_of(condition)} {flags} --csv one.csv")
      == run_command("plain.json {flags} --csv plain.csv")
    expect read_file("one.csv") == read_file("plain.csv")
  })
}

const knob_names: List<Str> = ["stroke", "air", "resistance"]

// The words of a summary's row after the name, copied from a report as a technician would.
fn copied_row(output: Str) -> Text {
  var cells = knob_names.map(knob => row(output, knob)[0])
  measured = output.cut_text("Measurements").1 else panic("there's a report")
  labels: List<Str> = [
    "cardiac output",
    "mean pressure drop",
    "effective orifice area",
    "forward",
    "closing",
    "leakage",
    "regurgitant fraction",
  ]
  for label in labels {
    words = row(measured, label)
    cells.push(if words.has("MEASURED:") { "NOT MEASURED" } else { words[0] })
  }

  verdict = (section(output, "Targets") else panic("there's a report")).lines()[0]
  warning = if output.starts_with("WARNING") { ", time step warning" } else { "" }
  "{cells.join(" ")} {verdict.trim_prefix("Targets: ").trim_prefix("all ")}{warning}"
}

// This is what a technician did before there were series: a plain rig file for each condition, with
// the printed positions carried forward by --set.
test "a series gives what running each condition by hand does" with scenarios {
  set_time_limit(120s)
  order = each([0, 1, 2], [1, 2, 0], [2, 0, 1], [0, 2, 1])
  forms = order.map(index => plain_forms[index])
  flag = each("", "--as-set")
  var changes = List<Change>()
  if each(false, true) { changes.push(lock("air")) }  // This makes the fast condition miss.
  with_series(forms.map(form => form.0), changes + short_runs, () => {
    var moves = "--set air=7", reports = "", errors = "", exit_code = 0, rows = List<Text>()
    var samples = "condition,time_ms,piston_ml,upstream_mmhg,downstream_mmhg,drop_mmhg,"
      + "flow_ml_per_s,opening,phase\n"
    for index, (condition, own_changes) in forms {
      write_file("plain.json", aortic_file(changes + own_changes))
      alone = run_command("plain.json {flag} {moves} --csv plain.csv")
      reports.add("Condition {index + 1} of 3: {name_of(condition)}\n\n")
      exit_code = max(exit_code, alone.exit_code)
      if alone.stderr.strip_prefix("valvebench: the rig didn't settle: ") is some(reason) {
        reports.add("NOT SETTLED: {reason}\n")
        errors.add("valvebench: condition {name_of(condition)}: the rig didn't settle: {reason}")
        rows.push("{name_of(condition)} {"- ".repeat(10)}NOT SETTLED")
        continue
      }

      reports.add("{alone.stdout}\n")
      rows.push("{name_of(condition)} {copied_row(alone.stdout)}")
      saved = read_file("plain.csv") else panic("it was saved")
      for line in saved.lines()[1..] { samples.add("{name_of(condition)},{line}\n") }
      moves = knob_names.map(knob => "--set {knob}={row(alone.stdout, knob)[0]}").join(" ")
    }

    ran = run_command("rig.json {flag} --set air=7 --csv series.csv")
    ending = section(ran.stdout, "Summary") else panic("there's a summary")
    expect ran == CommandResult { exit_code, stdout: reports + ending, stderr: errors }
    expect ending.lines()[2..].map(line => line.words().list().join(" ")) == rows
    expect read_file("series.csv") == samples
  })
}

test "a series exits with its worst condition's code, wherever that comes" with scenarios {
  free = `{"name": "free", "targets": []}`
  cases: List<(List<Text>, Int)> = [
    ([free], 0),
    ([free, normal], 1),
    ([normal, free], 1),
    ([too_fast, normal, free], 3),
    ([free, normal, too_fast], 3),
  ]
  (conditions, exit_code) = cases[each(0..cases.size)]
  with_series(conditions, short_runs, () => {
    expect run_command("rig.json --as-set").exit_code == exit_code
  })
}

const locked_air: List<Change> = [lock("air"), set_samples(1000)]

test "a series goes on from settings that missed, and its summary has each miss and warning"
    with scenarios {
  set_time_limit(120s)
  conditions: List<Text> = [
    aiming_at("low-60.40", 60.0, 40.0, 5.0),
    `{"name": "mean", "shape": [[0, 0], [0.35, 1], [0.7, 0.3], [1, 0]], "samples_per_beat": 4000,`
      + `"targets": [{"of": "mean_mmhg", "value": 100, "tolerance": 2},`
      + `{"of": "output_l_per_min", "value": 5, "tolerance": 0.1}]}`,
    `{"name": "Mean", "targets": []}`,
  ]
  with_series(conditions, locked_air, () => {
    ran = run_command("rig.json --set air=7")
    expect ran.exit_code == 1
    expect ran.stdout.contains("  stroke            81  81 mL stroke     turn from 78\n")
    expect section(ran.stdout, "Summary") == summary_start + """
        low-60.40      78    7         1.2   4.93      13.19      1.72       75.78        4.10        1.24      7.04  1 of 3 MISSED, time step warning
        mean           81    7         5.3   4.99      14.37      1.71       76.42        2.62        2.53      6.75  met
        Mean           81    7         5.3   4.91      14.68      1.73       76.43        3.95        2.32      8.21  no targets, time step warning

      """
  })
}

test "--summary starts from --set, and shows each miss and warning" with scenarios {
  set_time_limit(120s)
  as_left = `{"name": "as-left", "beats_per_minute": 90, "targets": []}`
  with_series([normal, aiming_at("high", 160.0, 100.0, 5.0), as_left], locked_air, () => {
    stdout = summary_start + """
        normal         82    7         5.2   4.99      14.89      1.74       77.45        3.91        2.32      8.05  met, time step warning
        high         85.5    7         6.6   5.10      16.37      1.74       79.50        3.78        2.81      8.29  1 of 3 MISSED, time step warning
        as-left      85.5    7         6.6   6.61      27.39      1.74       78.48        2.45        2.57      6.40  no targets, time step warning

      """
    expect run_command("rig.json --summary --set air=7") == CommandResult { exit_code: 1, stdout }
  })
}

// Runs a series whose second condition doesn't settle, checks the exit code, the warning and the
// summary, and returns all that was printed.
fn run_past_unsettled(flags: Str, last: Str, last_row: Str) -> Text {
  first_rows = """
      normal         82    7         5.2   4.99      15.40      1.72       77.52        3.88        2.32      8.00  met
      too-fast        -    -           -      -          -         -           -           -           -         -  NOT SETTLED
    """
  var printed = ""
  with_series([normal, too_fast, last], [set_max_beats(40)], () => {
    ran = run_command("rig.json {flags}")
    expect ran.exit_code == 3 and ran.stderr == unsettled_warning("too-fast", 40)
    expect section(ran.stdout, "Summary") == "{summary_start}{first_rows}\n  {last_row}\n"
    printed = ran.stdout
  })

  printed
}

test "a condition that doesn't settle turns no knob, and the series goes on" with scenarios {
  set_time_limit(120s)
  printed = run_past_unsettled(
    "",
    `{"name": "20L", "samples_per_beat": 500,`
      + `"targets": [{"of": "output_l_per_min", "value": 20, "tolerance": 0.1}]}`,
    "20L           130    1           0   8.89      17.73      1.76      131.03        4.01        0.06      3.11  1 of 1 MISSED, time step warning",
  )
  expect printed.contains(
    "\n\nCondition 2 of 3: too-fast\n\nNOT SETTLED: {still_changing(40)}\n\n"
      + "Condition 3 of 3: 20L\n\n"
  )
  expect printed.contains("  stroke           130  130 mL stroke  turn from 82\n")
}

test "--summary still names a condition that didn't settle" with scenarios {
  set_time_limit(120s)
  printed = run_past_unsettled(
    "--summary",
    aiming_at("3.5L", 120.0, 80.0, 3.5),
    "3.5L           62    5         6.7   3.51       9.89      1.66       57.24        4.82        2.24     12.32  met",
  )
  expect section(printed, "Summary") == printed
}

test "the summary gives no number for a leakage that wasn't measured" with scenarios {
  conditions: List<Text> = [
    `{"name": "45", "beats_per_minute": 45, "targets": []}`,
    `{"name": "200", "beats_per_minute": 200, "shape": {"systole": 0.6}}`,
  ]
  with_series(conditions, [(`"closing_ms": 50`, `"closing_ms": 150`)], () => {
    stdout = """
      Summary
        condition  stroke  air  resistance  L/min  mean drop  area cm2  forward mL  closing mL    leakage mL  regurg %  result
        45             40    3           3   0.99       1.08      1.63       38.33       16.38  NOT MEASURED     42.74  no targets, time step warning
        200            40    3           3   6.16      12.49      1.60       37.64        6.45          0.37     18.12  3 of 3 MISSED

      """
    full = run_command("rig.json --as-set --set stroke=40")
    expect full.exit_code == 1 and section(full.stdout, "Summary") == stdout
    expect run_command("rig.json --summary --set stroke=40 --as-set")
      == CommandResult { exit_code: 1, stdout }
  })
}

test "the summary says none for a reading that the report lacks, and needs no knobs"
    with scenarios {
  example = series_file(`{"name": "stuck"}`, [
    (`"stroke_ml": "stroke"`, `"stroke_ml": 20`),
    (`"leak_area_cm2": 0.01`, `"leak_area_cm2": 0, "cracking_mmhg": 1000000`),
    (`"air_ml": "air"`, `"air_ml": 1400`),
    (`: "resistance"`, ": 1"),
  ])
  (before, some(after)) = example.cut_text(`"targets"`) else panic("the example has targets")
  file = before.cut_text(`"knobs"`).0 + `"targets"` + after
  with_file(file, () => {
    ran = run_command("rig.json")
    expect ran.exit_code == 1
    expect section(ran.stdout, "Summary") == """
      Summary
        condition  L/min  mean drop  area cm2  forward mL  closing mL  leakage mL  regurg %  result
        stuck       0.00       none      none        0.00        0.00        0.00      none  3 of 3 MISSED

      """
  })
}

test "--summary prints the table and nothing else" with scenarios {
  set_time_limit(120s)
  with_series([normal, fast], [], () => {
    stdout = summary_start + """
        normal         82    7         5.2   4.99      15.40      1.72       77.52        3.88        2.32      8.00  met
        fast_120       49    3         5.3   4.97       9.58      1.61       44.84        2.28        1.11      7.56  met

      """
    expect run_command("rig.json --summary") == CommandResult { exit_code: 0, stdout }
  })
}

test "--summary changes neither the table, the CSV nor the exit code" with scenarios {
  set_time_limit(120s)
  all_series: List<List<Text>> = [[normal, fast], [fast, too_fast, normal], [too_fast]]
  flags = each("", "--set air=7", "--as-set")
  with_series(all_series[each(0..all_series.size)], short_runs, () => {
    full = run_command("rig.json {flags} --csv full.csv")
    short = run_command("rig.json {flags} --csv short.csv --summary")
    expect short.exit_code == full.exit_code and short.stderr == full.stderr
    expect section(full.stdout, "Summary") == short.stdout
    expect read_file("short.csv") == read_file("full.csv")
  })
}

const loose =
  `{"name": "loose", "targets": [{"of": "systolic_mmhg", "value": 128, "tolerance": 2}]}`

fn passed_over_warning(condition: Str) -> Text {
  "valvebench: condition {condition}: a target was missed, and some settings were passed over, "
    + "because the rig didn't settle there\n"
}

test "--summary doesn't hide that a miss passed settings over" with scenarios {
  set_time_limit(120s)

  // At this stroke and resistance, the rig needs over 15 beats to settle if it has much air.
  max_beats = each(15, 500)
  flag = each("", "--as-set")
  limits = [set_samples(500), set_max_beats(max_beats)]
  unreachable =
    `{"name": "20L", "targets": [{"of": "output_l_per_min", "value": 20, "tolerance": 1}]}`
  with_series([loose, unreachable], limits + [lock("stroke"), lock("resistance")], () => {
    command = "rig.json --set stroke=82 --set resistance=5.2 {flag}"
    is_passed_over = max_beats == 15 and flag == ""
    full = run_command(command)
    expect full.exit_code == 1 and full.stderr == ""
    expect full.stdout.count(passed_over) == if is_passed_over { 1 } else { 0 }

    warning = passed_over_warning("20L")
    stdout = section(full.stdout, "Summary") else panic("there's a summary")
    expect run_command("{command} --summary")
      == CommandResult { exit_code: 1, stdout, stderr: if is_passed_over { warning } else { "" } }
  })
}

test "--summary names only the condition that missed after settings were passed over"
    with scenarios {
  set_time_limit(120s)
  changes: List<Change> = [
    set_max_beats(15),
    (`"at": 60`, `"at": 82`),
    (`"at": 3, "step": 0.1`, `"at": 5.2, "step": 0.1`),
    lock("stroke"),
    lock("resistance"),
  ]
  with_series([loose, normal], changes, () => {
    stdout = summary_start + """
        loose          82  4.5         5.2   4.97      15.11      1.72       77.16        3.90        2.27      8.00  met
        normal         82  4.5         5.2   4.97      15.11      1.72       77.16        3.90        2.27      8.00  2 of 3 MISSED

      """
    expect run_command("rig.json --summary")
      == CommandResult { exit_code: 1, stdout, stderr: passed_over_warning("normal") }
  })
}
