// These tests run the real main on a simulated machine.
import server/scenarios { CommandResult, read_file, run_command, start_command, write_file }
import ./benches {
  Change, aortic_file, at_tuned_settings, lock, series_file, set_max_beats, set_samples,
}

// Puts the example in rig.json with these changes.
fn with_example(changes: [Change], scene: fn()) {
  scenarios.run(main, autostart: false, files: [("rig.json", aortic_file(changes))], scene)
}

// The words that follow `label` on the first line that starts with it.
fn row(output: Str, label: Str) -> List<Text> {
  line =
    output.lines().first_where(line => line.starts_with("  {label} ")) else panic("no such row")
  line[2 + label.size..].words().map(word => Text(word))
}

fn number(output: Str, label: Str, column: Int = 0) -> F64 {
  row(output, label)[column].to_float() else panic("that cell isn't a number")
}

// The section whose title starts this way, without its last newline.
fn section(output: Str, title: Str) -> Str? {
  output.split_text("\n\n").first_where(part => part.starts_with(title))
}

fn refused(exit_code: u8, message: Str) -> CommandResult {
  CommandResult { exit_code, stderr: "valvebench: {message}\n" }
}

fn still_changing(beats: Int) -> Text {
  "the beats were still changing after {beats} of them; raise max_beats or samples_per_beat"
}

test "the printed phases add up to the whole beat and the net volume" with scenarios {
  with_example([set_samples(1000)], () => {
    output = run_command("rig.json --as-set --set stroke=70").stdout
    expect row(output, "stroke") == ["70", "70", "mL", "stroke"]
    expect ["forward", "closing", "leakage"].sum(phase => number(output, phase, 2)) == 1000.0
    net = number(output, "forward") - number(output, "closing") - number(output, "leakage")
    expect number(output, "net forward").is_near(net, 0.021)
    expect number(output, "cardiac output", 2).is_near(net * 70.0 / 1000.0, 0.01)
  })
}

test "a rig that hasn't settled gives no numbers" with scenarios {
  with_example([set_samples(1000), set_max_beats(3)], () => {
    expect run_command("rig.json --as-set --csv beat.csv")
      == refused(3, "the rig didn't settle: {still_changing(3)}")
    expect read_file("beat.csv") is none
  })
}

test "bad input is refused" with scenarios {
  with_example([set_samples(1000)], () => {
    expect run_command("x") == refused(2, `"x": no such file or folder`)
    expect run_command("rig.json --set air") == refused(2, "--set air: expected KNOB=POSITION")
    expect run_command("rig.json --set air=99")
      == refused(2, "the knob air has no position 99; it has 1 to 15 in steps of 0.5")
  })
}

test "the CSV has each sample once, and its phases give the printed volumes" with scenarios {
  with_example([set_samples(1000)], () => {
    output = run_command("rig.json --as-set --csv beat.csv").stdout
    file = read_file("beat.csv") else panic("it was saved")
    rows = file.lines()[1..].map(line => line.split(',').list())
    expect rows.size == 1000 and rows[999][0] == "857.142857"
    for phase in ["forward", "closing", "leakage"] {
      flows = rows.filter(cells => cells[7] == phase).filter_map(cells => cells[5].to_float())
      expect F64(flows.size) == number(output, phase, 2)
      expect (flows.sum().abs() * 60.0 / 70.0 / 1000.0).is_near(number(output, phase), 0.0051)
    }
  })
}

test "the CSV never replaces the rig file, and a failure to save it is reported" with scenarios {
  with_example([set_samples(1000)], () => {
    expect run_command("rig.json --csv ./rig.json")
      == refused(2, "--csv would overwrite the rig file")
    expect run_command("rig.json --as-set --csv nowhere/beat.csv").exit_code == 4
  })
}

test "the CSV replaces an older one" with scenarios {
  with_example([set_samples(1000)], () => {
    write_file("beat.csv", "stale\n")
    _ = run_command("rig.json --as-set --csv beat.csv")
    file = read_file("beat.csv") else panic("it was saved")
    expect file.starts_with("time_ms,") and file.lines().size == 1001
  })
}

test "each target is reported as met or missed, and a miss exits with 1" with scenarios {
  with_example([set_samples(1000)], () => {
    off = run_command("rig.json --as-set --set stroke=82.5 --set air=12 --set resistance=5.3")
    expect off.exit_code == 1 and off.stdout.contains("Targets: 2 of 3 MISSED")
    expect row(off.stdout, "systolic pressure").join(" ").ends_with("too low")
    expect row(off.stdout, "diastolic pressure").join(" ").ends_with("too high")
    expect row(off.stdout, "cardiac output").last() == "met"
    on = run_command("rig.json --as-set --set stroke=82.5 --set air=7 --set resistance=5.2")
    expect on.exit_code == 0 and on.stdout.contains("Targets: all met")
  })
}

test "dialing in the suggested settings gives the very same report" with scenarios {
  set_time_limit(120s)
  with_example([set_samples(1000)], () => {
    tuned = run_command("rig.json")
    expect tuned.exit_code == 0 and row(tuned.stdout, "stroke").join(" ").ends_with("turn from 60")
    moves = ["stroke", "air", "resistance"].map(knob => "--set {knob}={row(tuned.stdout, knob)[0]}")
    again = run_command("rig.json --as-set {moves.join(" ")}")
    expect again.exit_code == 0
    expect again.stdout.cut_text("Targets").1 == tuned.stdout.cut_text("Targets").1
  })
}

test "a warning about the time step comes first" with scenarios {
  with_example([set_samples(1000), (`"closing_ms": 50`, `"closing_ms": 2`)], () => {
    expect run_command("rig.json --as-set").stdout.starts_with("WARNING: the time step")
  })
}

test "a locked knob is moved by --set, and then the search leaves it there" with scenarios {
  set_time_limit(120s)
  with_example([set_samples(1000), lock("air")], () => {
    tuned = run_command("rig.json --set air=7 --set stroke=80 --set resistance=5")
    expect tuned.exit_code == 0 and row(tuned.stdout, "air") == ["7", "1400", "mL", "air", "locked"]
    expect row(tuned.stdout, "stroke").join(" ").ends_with("turn from 80")
  })
}

test "the report has every section, in order, and a single miss exits with 1" with scenarios {
  with_example([set_samples(1000), (`"value": 5,`, `"value": 20,`)], () => {
    ran = run_command("rig.json --as-set --set stroke=82.5 --set air=7 --set resistance=5.2")
    titles = ran.stdout.lines().filter(line => not line.is_empty() and not line.starts_with(" "))
    expect titles.map(title => Text(title.cut_text(" (").0)) == [
      "WARNING: the time step may be too long, so raise samples_per_beat",
      "Settings",
      "Targets: 1 of 3 MISSED",
      "Measurements",
      "Volumes per beat",
      "Pressure in mmHg",
      "Flow through the valve in mL/s",
    ]
    expect ran.exit_code == 1
  })
}

test "a rig that boils its water at every setting gives no numbers" with scenarios {
  with_example(
    [
      set_samples(1000),
      (`"open_area_cm2": 5`, `"open_area_cm2": 0.001`),
      (`"air_ml": 20`, `"air_ml": 0`),
    ],
    () => {
      expect run_command("rig.json") == refused(
        3,
        "the rig didn't settle: in beat 1 the pressure fell so low that the water would boil; check "
          + "the valves and tubing, or raise samples_per_beat if the leaflets are very quick",
      )
    },
  )
}

test "a rig with no knobs or targets is just measured" with scenarios {
  example = aortic_file([
    (`"stroke_ml": "stroke"`, `"stroke_ml": 70`),
    (`"air_ml": "air"`, `"air_ml": 600`),
    (`: "resistance"`, ": 1"),
    set_samples(1000),
  ])
  file = example.cut_text(`"knobs"`).0.trim_end().trim_suffix(",") + "}"
  scenarios.run(main, autostart: false, files: [("rig.json", file)], () => {
    ran = run_command("rig.json")
    expect ran.exit_code == 0
    expect ran.stdout.contains(
      "Settings\n  The rig has no knobs.\n\nTargets\n  The rig has no targets.\n"
    )
  })
}

test "a knob's name may have an equals sign in it" with scenarios {
  with_example([set_samples(1000), (`"air"`, `"a=b"`)], () => {
    expect row(run_command("rig.json --as-set --set a=b=7").stdout, "a=b")[0] == "7"
  })
}

test "the leakage of a valve that never seats is marked as not measured" with scenarios {
  with_example([(`"closing_ms": 50`, `"closing_ms": 400`)], () => {
    ran = run_command("rig.json --as-set")
    expect ran.exit_code == 1
    expect section(ran.stdout, "Volumes") == """
      Volumes per beat
        phase           mL     ms  samples
        forward      59.31  447.9     2090
        closing      31.49  409.3     1910
        leakage       0.00    0.0        0  NOT MEASURED: the valve never seats
        net forward  27.82  857.1     4000
      """
  })
}

test "a perfect seal's leakage is a plain 0" with scenarios {
  with_example([(`"leak_area_cm2": 0.01`, `"leak_area_cm2": 0`)], () => {
    ran = run_command("rig.json {at_tuned_settings}")
    expect ran.exit_code == 1 and row(ran.stdout, "leakage") == ["0.00", "508.5", "2373"]
  })
}

test "the leakage is marked just when the CSV shows no seated sample" with scenarios {
  closing = "\"closing_ms\": {each(50, 150, 200, 250, 400)}"
  with_example([set_samples(1000), (`"closing_ms": 50`, closing)], () => {
    output = run_command("rig.json --as-set --set resistance={each(0, 3, 6)} --csv beat.csv").stdout
    file = read_file("beat.csv") else panic("it was saved")
    seats = file.lines().any(line => line.split(',').get(6) == "0.000000")
    expect row(output, "leakage")[3..].join(" ")
      == if seats { "" } else { "NOT MEASURED: the valve never seats" }
  })
}

const near_the_edge = "rig.json --as-set --set stroke=81.5 --set air=6.5 --set resistance=5.2"

test "a target that's met only at this time step is warned of" with scenarios {
  with_example([], () => {
    ran = run_command(near_the_edge)
    expect ran.exit_code == 0 and ran.stdout.contains("Targets: all met")
    expect section(ran.stdout, "WARNING") == """
      WARNING: the time step may be too long, so raise samples_per_beat
        With 32000 samples per beat, the diastolic pressure is 77.99 and not 78.01.
      """
  })
}

test "a target that's missed only at this time step is warned of" with scenarios {
  with_example([(`"value": 120,`, `"value": 118.25,`), (`"value": 80,`, `"value": 79,`)], () => {
    ran = run_command(near_the_edge)
    expect ran.exit_code == 1 and ran.stdout.contains("Targets: 1 of 3 MISSED")
    expect section(ran.stdout, "WARNING") == """
      WARNING: the time step may be too long, so raise samples_per_beat
        With 32000 samples per beat, the systolic pressure is 120.24 and not 120.28.
      """
  })
}

const all_tried = "  Every setting of the unlocked knobs was tried."
const too_many = "  There are too many settings to try them all, so a better one may exist."
const passed_over = "  Some settings were passed over, because the rig didn't settle there."

// The lines under the last row of the targets' table.
fn search_notes(output: Str) -> List<Text> {
  lines = (section(output, "Targets") else panic("there's a report")).lines()
  last_row = lines.find_last_where(line => line.ends_with("  met") or line.contains("  MISSED: "))
    else panic("there's a target")
  lines[last_row + 1..].map(line => Text(line))
}

test "a miss on a small panel says that settings which didn't settle were passed over"
    with scenarios {
  with_example([set_max_beats(15), lock("stroke"), lock("resistance")], () => {
    ran = run_command("rig.json --set stroke=82 --set resistance=5.2")
    expect ran.exit_code == 1 and row(ran.stdout, "air")[0] == "4.5"
    expect section(ran.stdout, "Targets") == """
      Targets: 2 of 3 MISSED
        target              wanted   +/-     got
        systolic pressure   120.00  2.00  127.40  mmHg   MISSED: 7.40 too high
        diastolic pressure   80.00  2.00   72.42  mmHg   MISSED: 7.58 too low
        cardiac output        5.00  0.10    4.97  L/min  met
        Every setting of the unlocked knobs was tried.
        Some settings were passed over, because the rig didn't settle there.
      """
  })
}

test "a miss on a large panel says that settings which didn't settle were passed over"
    with scenarios {
  set_time_limit(120s)
  with_example([set_samples(1000), set_max_beats(15)], () => {
    expect search_notes(run_command("rig.json").stdout) == [too_many, passed_over]
  })
}

test "a miss is certain with 500 settings, and isn't with 501" with scenarios {
  set_time_limit(120s)
  (top, note) = each(("129.8", all_tried), ("130", too_many))
  dial = "0.2, \"calibration\": [[30, 30], [{top}, {top}]]"
  changes: List<Change> = [
    (`0.5, "calibration": [[30, 30], [130, 130]]`, dial),
    (`{ "of": "systolic_mmhg", "value": 120, "tolerance": 2 },`, ""),
    (`{ "of": "diastolic_mmhg", "value": 80, "tolerance": 2 },`, ""),
    (`"value": 5,`, `"value": 10,`),
    lock("air"),
    lock("resistance"),
  ]
  with_example(changes + [set_samples(1000)], () => {
    ran = run_command("rig.json --set air=7 --set resistance=5.2")
    expect ran.exit_code == 1 and row(ran.stdout, "stroke")[0] == top
    expect search_notes(ran.stdout) == [note]
  })
}

test "a miss with every knob locked is certain, and --as-set says nothing of a search"
    with scenarios {
  with_example([set_samples(1000), lock("stroke"), lock("air"), lock("resistance")], () => {
    expect search_notes(run_command("rig.json --as-set").stdout) == []
    expect search_notes(run_command("rig.json").stdout) == [all_tried]
  })
}

// This doesn't depend on how the search works. It runs the command `--as-set` at each setting. Some
// rigs are too slow to settle with much air, and some boil the water at a long stroke.
test "what a search says of a small panel agrees with trying each setting by hand" with scenarios {
  set_time_limit(120s)
  is_stroke_locked = each(false, true)
  is_air_locked = each(false, true)
  var changes: List<Change> = [
    set_samples(100),
    set_max_beats(each(15, 500)),
    (`"open_area_cm2": 5`, each(`"open_area_cm2": 5`, `"open_area_cm2": 0.05`)),
    (`"air_ml": 20`, `"air_ml": 2`),
    (`"at": 60, "step": 0.5`, `"at": 30, "step": 50`),
    (`"at": 3, "step": 0.5`, `"at": 1, "step": 7`),
    (`"tolerance": 2`, each(`"tolerance": 2`, `"tolerance": 70`)),
    (`"tolerance": 0.1`, `"tolerance": 1`),
    lock("resistance"),
  ]
  if is_stroke_locked { changes.push(lock("stroke")) }
  if is_air_locked { changes.push(lock("air")) }
  with_example(changes, () => {
    var exit_codes = List<Int>()
    for stroke in [30, 80, 130] {
      for air in [1, 8, 15] {
        if (is_stroke_locked and stroke != 30) or (is_air_locked and air != 1) { continue }
        by_hand = run_command("rig.json --as-set --set stroke={stroke} --set air={air}")
        exit_codes.push(by_hand.exit_code)
      }
    }

    notes = search_notes(run_command("rig.json").stdout)
    if exit_codes.has(0) {
      expect notes == []
    } else if exit_codes.has(3) {
      expect notes == [all_tried, passed_over]
    } else {
      expect notes == [all_tried]
    }
  })
}

test "a rig whose steps take many rounds to solve is measured" with scenarios {
  changes: List<Change> = [
    (`"beats_per_minute": 70`, `"beats_per_minute": 120`),
    (`"closing_ms": 50`, `"closing_ms": 30`),
    set_samples(500),
  ]
  with_example(changes, () => {
    ran = run_command("rig.json {at_tuned_settings}")
    expect ran.stderr == "" and ran.exit_code == 1
    expect section(ran.stdout, "Targets") == """
      Targets: 3 of 3 MISSED
        target              wanted   +/-     got
        systolic pressure   120.00  2.00  194.01  mmHg   MISSED: 74.01 too high
        diastolic pressure   80.00  2.00  142.84  mmHg   MISSED: 62.84 too high
        cardiac output        5.00  0.10    8.82  L/min  MISSED: 3.82 too high
      """
  })
}

// Puts the example in rig.json with these conditions and changes.
fn with_series(conditions: [Text], changes: [Change], scene: fn()) {
  file = series_file(conditions.join(", "), changes)
  scenarios.run(main, autostart: false, files: [("rig.json", file)], scene)
}

const normal = `{"name": "normal"}`
const fast = `{"name": "fast_120", "beats_per_minute": 120, "shape": {"systole": 0.5}}`
const too_fast = `{"name": "too-fast", "beats_per_minute": 10000, "samples_per_beat": 500}`

// Few samples keep a series fast, and few beats soon give up on a condition that doesn't settle.
const short_runs: List<Change> = [set_samples(200), set_max_beats(40)]

// Each of those conditions, with the changes that make a plain rig file of it.
const plain_forms: List<(Text, List<Change>)> = [
  (normal, short_runs),
  (fast, short_runs + [(`minute": 70`, `minute": 120`), ("0.35", "0.5")]),
  (too_fast, [set_samples(500), set_max_beats(40), (`minute": 70`, `minute": 10000`)]),
]

// A condition with the example's three targets and tolerances, and other values.
fn aiming_at(name: Str, systolic: F64, diastolic: F64, output: F64) -> Text {
  """
    \{"name": "{name}", "targets": [
      \{"of": "systolic_mmhg", "value": {systolic}, "tolerance": 2},
      \{"of": "diastolic_mmhg", "value": {diastolic}, "tolerance": 2},
      \{"of": "output_l_per_min", "value": {output}, "tolerance": 0.1}
    ]}
    """
}

const summary_start = "Summary\n  condition  stroke  air  resistance  L/min  mean drop  area cm2  "
  + "forward mL  closing mL  leakage mL  regurg %  result\n"

fn unsettled_warning(condition: Str, beats: Int) -> Text {
  "valvebench: condition {condition}: the rig didn't settle: {still_changing(beats)}\n"
}

fn name_of(condition: Str) -> Str { condition.split('"').get(3) else panic("its name is first") }

test "--condition gives the report, CSV and exit code of a plain rig file" with scenarios {
  (condition, changes) = plain_forms[each(0..plain_forms.size)]
  flags = each("--set air=7", "--as-set")
  with_series(plain_forms.map(form => form.0), short_runs, () => {
    write_file("plain.json", aortic_file(changes))
    expect run_command("rig.json --condition {name_of(condition)} {flags} --csv one.csv")
      == run_command("plain.json {flags} --csv plain.csv")
    expect read_file("one.csv") == read_file("plain.csv")
  })
}

test "--condition needs a name that the file has" with scenarios {
  with_series([normal, fast], [], () => {
    write_file("plain.json", aortic_file())
    for (file, name) in [("rig", "sleep"), ("rig", "Normal"), ("plain", "normal")] {
      expect run_command("{file}.json --condition {name}")
        == refused(2, "there's no condition named {name}")
    }
  })
}

test "a mistake in any condition is refused before a report is printed" with scenarios {
  conditions: List<Text> = [
    normal,
    `{"name": "exercise", "beats_per_minute": 120}`,
    `{"name": "exercise", "beats_per_minute": 150}`,
  ]
  with_series(conditions, [], () => {
    expect run_command(each("rig.json", "rig.json --condition normal"))
      == refused(2, "two conditions are named exercise")
  })
}

const knob_names: List<Str> = ["stroke", "air", "resistance"]

// The words of a summary's row after the name, copied from a report as a technician would.
fn copied_row(output: Str) -> Text {
  var cells = knob_names.map(knob => row(output, knob)[0])
  measured = output.cut_text("Measurements").1 else panic("there's a report")
  labels: List<Str> = [
    "cardiac output",
    "mean pressure drop",
    "effective orifice area",
    "forward",
    "closing",
    "leakage",
    "regurgitant fraction",
  ]
  for label in labels {
    words = row(measured, label)
    cells.push(if words.has("MEASURED:") { "NOT MEASURED" } else { words[0] })
  }

  verdict = (section(output, "Targets") else panic("there's a report")).lines()[0]
  warning = if output.starts_with("WARNING") { ", time step warning" } else { "" }
  "{cells.join(" ")} {verdict.trim_prefix("Targets: ").trim_prefix("all ")}{warning}"
}

// This is what a technician did before there were series: a plain rig file for each condition, with
// the printed positions carried forward by --set.
test "a series gives what running each condition by hand does" with scenarios {
  set_time_limit(120s)
  order = each([0, 1, 2], [1, 2, 0], [2, 0, 1], [0, 2, 1])
  forms = order.map(index => plain_forms[index])
  flag = each("", "--as-set")
  var changes = List<Change>()
  if each(false, true) { changes.push(lock("air")) }  // This makes the fast condition miss.
  with_series(forms.map(form => form.0), changes + short_runs, () => {
    var moves = "--set air=7", reports = "", errors = "", exit_code = 0, rows = List<Text>()
    var samples = "condition,time_ms,piston_ml,upstream_mmhg,downstream_mmhg,drop_mmhg,"
      + "flow_ml_per_s,opening,phase\n"
    for index, (condition, own_changes) in forms {
      write_file("plain.json", aortic_file(changes + own_changes))
      alone = run_command("plain.json {flag} {moves} --csv plain.csv")
      reports.add("Condition {index + 1} of 3: {name_of(condition)}\n\n")
      exit_code = max(exit_code, alone.exit_code)
      if alone.stderr.strip_prefix("valvebench: the rig didn't settle: ") is some(reason) {
        reports.add("NOT SETTLED: {reason}\n")
        errors.add("valvebench: condition {name_of(condition)}: the rig didn't settle: {reason}")
        rows.push("{name_of(condition)} {"- ".repeat(10)}NOT SETTLED")
        continue
      }

      reports.add("{alone.stdout}\n")
      rows.push("{name_of(condition)} {copied_row(alone.stdout)}")
      saved = read_file("plain.csv") else panic("it was saved")
      for line in saved.lines()[1..] { samples.add("{name_of(condition)},{line}\n") }
      moves = knob_names.map(knob => "--set {knob}={row(alone.stdout, knob)[0]}").join(" ")
    }

    ran = run_command("rig.json {flag} --set air=7 --csv series.csv")
    ending = section(ran.stdout, "Summary") else panic("there's a summary")
    expect ran == CommandResult { exit_code, stdout: reports + ending, stderr: errors }
    expect ending.lines()[2..].map(line => line.words().list().join(" ")) == rows
    expect read_file("series.csv") == samples
  })
}

test "a series exits with its worst condition's code, wherever that comes" with scenarios {
  free = `{"name": "free", "targets": []}`
  cases: List<(List<Text>, Int)> = [
    ([free], 0),
    ([free, normal], 1),
    ([normal, free], 1),
    ([too_fast, normal, free], 3),
    ([free, normal, too_fast], 3),
  ]
  (conditions, exit_code) = cases[each(0..cases.size)]
  with_series(conditions, short_runs, () => {
    expect run_command("rig.json --as-set").exit_code == exit_code
  })
}

test "a series whose output is lost exits with 4, even if a condition doesn't settle"
    with scenarios {
  with_series([too_fast, normal], short_runs, () => {
    process = start_command("rig.json --as-set --csv series.csv {each("", "--summary")}")
    process.close_output()
    expect process.wait_for_exit(10s) == 4 and read_file("series.csv") is none
  })
}

const locked_air: List<Change> = [lock("air"), set_samples(1000)]

test "a series goes on from settings that missed, and its summary has each miss and warning"
    with scenarios {
  set_time_limit(120s)
  conditions: List<Text> = [
    aiming_at("low-60.40", 60.0, 40.0, 5.0),
    `{"name": "mean", "shape": [[0, 0], [0.35, 1], [0.7, 0.3], [1, 0]], "samples_per_beat": 4000,`
      + `"targets": [{"of": "mean_mmhg", "value": 100, "tolerance": 2},`
      + `{"of": "output_l_per_min", "value": 5, "tolerance": 0.1}]}`,
    `{"name": "Mean", "targets": []}`,
  ]
  with_series(conditions, locked_air, () => {
    ran = run_command("rig.json --set air=7")
    expect ran.exit_code == 1
    expect ran.stdout.contains("  stroke            81  81 mL stroke     turn from 78\n")
    expect section(ran.stdout, "Summary") == summary_start + """
        low-60.40      78    7         1.2   4.93      13.19      1.72       75.78        4.10        1.24      7.04  1 of 3 MISSED, time step warning
        mean           81    7         5.3   4.99      14.37      1.71       76.42        2.62        2.53      6.75  met
        Mean           81    7         5.3   4.91      14.68      1.73       76.43        3.95        2.32      8.21  no targets, time step warning

      """
  })
}

test "--summary starts from --set, and shows each miss and warning" with scenarios {
  set_time_limit(120s)
  as_left = `{"name": "as-left", "beats_per_minute": 90, "targets": []}`
  with_series([normal, aiming_at("high", 160.0, 100.0, 5.0), as_left], locked_air, () => {
    stdout = summary_start + """
        normal         82    7         5.2   4.99      14.89      1.74       77.45        3.91        2.32      8.05  met, time step warning
        high         85.5    7         6.6   5.10      16.37      1.74       79.50        3.78        2.81      8.29  1 of 3 MISSED, time step warning
        as-left      85.5    7         6.6   6.61      27.39      1.74       78.48        2.45        2.57      6.40  no targets, time step warning

      """
    expect run_command("rig.json --summary --set air=7") == CommandResult { exit_code: 1, stdout }
  })
}

// Runs a series whose second condition doesn't settle, checks the exit code, the warning and the
// summary, and returns all that was printed.
fn run_past_unsettled(flags: Str, last: Str, last_row: Str) -> Text {
  first_rows = """
      normal         82    7         5.2   4.99      15.40      1.72       77.52        3.88        2.32      8.00  met
      too-fast        -    -           -      -          -         -           -           -           -         -  NOT SETTLED
    """
  var printed = ""
  with_series([normal, too_fast, last], [set_max_beats(40)], () => {
    ran = run_command("rig.json {flags}")
    expect ran.exit_code == 3 and ran.stderr == unsettled_warning("too-fast", 40)
    expect section(ran.stdout, "Summary") == "{summary_start}{first_rows}\n  {last_row}\n"
    printed = ran.stdout
  })

  printed
}

test "a condition that doesn't settle turns no knob, and the series goes on" with scenarios {
  set_time_limit(120s)
  printed = run_past_unsettled(
    "",
    `{"name": "20L", "samples_per_beat": 500,`
      + `"targets": [{"of": "output_l_per_min", "value": 20, "tolerance": 0.1}]}`,
    "20L           130    1           0   8.89      17.73      1.76      131.03        4.01        0.06      3.11  1 of 1 MISSED, time step warning",
  )
  expect printed.contains(
    "\n\nCondition 2 of 3: too-fast\n\nNOT SETTLED: {still_changing(40)}\n\n"
      + "Condition 3 of 3: 20L\n\n"
  )
  expect printed.contains("  stroke           130  130 mL stroke  turn from 82\n")
}

test "--summary still names a condition that didn't settle" with scenarios {
  set_time_limit(120s)
  printed = run_past_unsettled(
    "--summary",
    aiming_at("3.5L", 120.0, 80.0, 3.5),
    "3.5L           62    5         6.7   3.51       9.89      1.66       57.24        4.82        2.24     12.32  met",
  )
  expect section(printed, "Summary") == printed
}

test "the summary gives no number for a leakage that wasn't measured" with scenarios {
  conditions: List<Text> = [
    `{"name": "45", "beats_per_minute": 45, "targets": []}`,
    `{"name": "200", "beats_per_minute": 200, "shape": {"systole": 0.6}}`,
  ]
  with_series(conditions, [(`"closing_ms": 50`, `"closing_ms": 150`)], () => {
    stdout = """
      Summary
        condition  stroke  air  resistance  L/min  mean drop  area cm2  forward mL  closing mL    leakage mL  regurg %  result
        45             40    3           3   0.99       1.08      1.63       38.33       16.38  NOT MEASURED     42.74  no targets, time step warning
        200            40    3           3   6.16      12.49      1.60       37.64        6.45          0.37     18.12  3 of 3 MISSED

      """
    full = run_command("rig.json --as-set --set stroke=40")
    expect full.exit_code == 1 and section(full.stdout, "Summary") == stdout
    expect run_command("rig.json --summary --set stroke=40 --as-set")
      == CommandResult { exit_code: 1, stdout }
  })
}

test "the summary says none for a reading that the report lacks, and needs no knobs"
    with scenarios {
  example = series_file(`{"name": "stuck"}`, [
    (`"stroke_ml": "stroke"`, `"stroke_ml": 20`),
    (`"leak_area_cm2": 0.01`, `"leak_area_cm2": 0, "cracking_mmhg": 1000000`),
    (`"air_ml": "air"`, `"air_ml": 1400`),
    (`: "resistance"`, ": 1"),
  ])
  (before, some(after)) = example.cut_text(`"targets"`) else panic("the example has targets")
  file = before.cut_text(`"knobs"`).0 + `"targets"` + after
  scenarios.run(main, autostart: false, files: [("rig.json", file)], () => {
    ran = run_command("rig.json")
    expect ran.exit_code == 1
    expect section(ran.stdout, "Summary") == """
      Summary
        condition  L/min  mean drop  area cm2  forward mL  closing mL  leakage mL  regurg %  result
        stuck       0.00       none      none        0.00        0.00        0.00      none  3 of 3 MISSED

      """
  })
}

test "a series in which nothing settles leaves the CSV alone" with scenarios {
  with_series([too_fast], short_runs, () => {
    write_file("old.csv", "stale\n")
    for file in ["old.csv", "new.csv"] {
      ran = run_command("rig.json --as-set --csv {file}")
      expect ran.exit_code == 3 and ran.stdout.ends_with("-  NOT SETTLED\n")
    }

    expect read_file("old.csv") == "stale\n" and read_file("new.csv") is none
  })
}

test "a series' CSV never replaces the rig file, and losing it outranks other trouble"
    with scenarios {
  with_series([too_fast, normal], short_runs, () => {
    expect run_command("rig.json --csv ./rig.json")
      == refused(2, "--csv would overwrite the rig file")
    command = "rig.json --as-set --csv nowhere/series.csv"
    full = run_command(command)
    expect full.exit_code == 4 and section(full.stdout, "Summary") is not none
    short = run_command("{command} --summary")
    expect short.exit_code == 4 and short.stdout.starts_with(summary_start)
  })
}

test "--summary prints the table and nothing else" with scenarios {
  set_time_limit(120s)
  with_series([normal, fast], [], () => {
    stdout = summary_start + """
        normal         82    7         5.2   4.99      15.40      1.72       77.52        3.88        2.32      8.00  met
        fast_120       49    3         5.3   4.97       9.58      1.61       44.84        2.28        1.11      7.56  met

      """
    expect run_command("rig.json --summary") == CommandResult { exit_code: 0, stdout }
  })
}

test "--summary takes a series of one, and saves its samples" with scenarios {
  set_time_limit(120s)
  with_series([`{"name": "only", "beats_per_minute": 90}`], [set_samples(1000)], () => {
    stdout = summary_start + """
        only           65  5.5         5.2   5.01      16.32      1.72       60.64        3.19        1.81      8.24  met, time step warning

      """
    expect run_command("rig.json --summary --csv beats.csv")
      == CommandResult { exit_code: 0, stdout }
    file = read_file("beats.csv") else panic("it was saved")
    expect file.lines().size == 1001
  })
}

test "--summary changes neither the table, the CSV nor the exit code" with scenarios {
  set_time_limit(120s)
  all_series: List<List<Text>> = [[normal, fast], [fast, too_fast, normal], [too_fast]]
  flags = each("", "--set air=7", "--as-set")
  with_series(all_series[each(0..all_series.size)], short_runs, () => {
    full = run_command("rig.json {flags} --csv full.csv")
    short = run_command("rig.json {flags} --csv short.csv --summary")
    expect short.exit_code == full.exit_code and short.stderr == full.stderr
    expect section(full.stdout, "Summary") == short.stdout
    expect read_file("short.csv") == read_file("full.csv")
  })
}

test "--summary doesn't hide that a miss passed settings over" with scenarios {
  set_time_limit(120s)

  // At this stroke and resistance, the rig needs over 15 beats to settle if it has much air.
  loose = `{"name": "loose", "targets": [{"of": "systolic_mmhg", "value": 128, "tolerance": 2}]}`
  max_beats = each(15, 500)
  flag = each("", "--as-set")
  limits = [set_samples(500), set_max_beats(max_beats)]
  unreachable =
    `{"name": "20L", "targets": [{"of": "output_l_per_min", "value": 20, "tolerance": 1}]}`
  with_series([loose, unreachable], limits + [lock("stroke"), lock("resistance")], () => {
    command = "rig.json --set stroke=82 --set resistance=5.2 {flag}"
    is_passed_over = max_beats == 15 and flag == ""
    full = run_command(command)
    expect full.exit_code == 1 and full.stderr == ""
    expect full.stdout.count(passed_over) == if is_passed_over { 1 } else { 0 }

    warning = "valvebench: condition 20L: a target was missed, and some settings were passed over, "
      + "because the rig didn't settle there\n"
    stdout = section(full.stdout, "Summary") else panic("there's a summary")
    expect run_command("{command} --summary")
      == CommandResult { exit_code: 1, stdout, stderr: if is_passed_over { warning } else { "" } }
  })
}

test "--summary needs a whole series" with scenarios {
  with_series([normal, fast], [], () => {
    write_file("plain.json", aortic_file())
    partial = each(
      "plain.json",
      "plain.json --condition normal",
      "rig.json --condition normal",
      "rig.json --condition sleep",
    )
    expect run_command("{partial} --summary --csv beat.csv") == refused(
      2,
      "--summary needs a whole series: a rig file with conditions, and no --condition",
    )
    expect read_file("beat.csv") is none
  })
}

test "the help lists --summary" with scenarios {
  with_example([], () => {
    expect row(run_command("--help").stdout, "--summary").join(" ")
      == "print a series' summary without its reports"
  })
}

const vast_air_knob: Change = ("[[1, 200], [15, 3000]]", "[[1, 1e18], [15, 2e18]]")

test "a vast chamber that's still filling gives no numbers" with scenarios {
  set_time_limit(120s)
  changes: List<Change> = [
    (`"air_ml": 100`, `"air_ml": 1e16`),
    (`"air_ml": 100`, `"air_ml": 1e17`),
    (`"wall_ml_per_mmhg": 0.05`, `"wall_ml_per_mmhg": 1e15`),
    vast_air_knob,
  ]
  with_example([changes[each(0..changes.size)]], () => {
    expect run_command("rig.json {at_tuned_settings}")
      == refused(3, "the rig didn't settle: {still_changing(500)}")
  })
}

test "a series with a vast chamber that's still filling gives no numbers" with scenarios {
  set_time_limit(120s)
  with_series([normal, `{"name": "fast", "beats_per_minute": 120}`], [vast_air_knob], () => {
    stdout = summary_start + """
        normal          -    -           -      -          -         -           -           -           -         -  NOT SETTLED
        fast            -    -           -      -          -         -           -           -           -         -  NOT SETTLED

      """
    stderr = unsettled_warning("normal", 500) + unsettled_warning("fast", 500)
    expect run_command("rig.json --summary {at_tuned_settings}")
      == CommandResult { exit_code: 3, stdout, stderr }
  })
}

const coarse_warning = """
  WARNING: the time step may be too long, so raise samples_per_beat
    With 200 samples per beat, the closing volume is 4.17 and not 4.01.
    With 200 samples per beat, the peak pressure drop is 32.44 and not 34.79.
    With 200 samples per beat, the regurgitant fraction is 8.40 and not 8.18.
  """

test "a warning about other readings also names a target that's met only at this time step"
    with scenarios {
  with_example([set_samples(400), (`"value": 120,`, `"value": 118,`)], () => {
    ran = run_command("rig.json {at_tuned_settings}")
    expect ran.exit_code == 0 and ran.stdout.contains("Targets: all met")
    expect section(ran.stdout, "WARNING")
      == coarse_warning
        + "\n  With 3200 samples per beat, the systolic pressure is 120.05 and not 119.76."
  })
}

test "it names each target that's missed only at this time step, in the readings' order"
    with scenarios {
  changes: List<Change> = [
    set_samples(400),
    (
      `"output_l_per_min", "value": 5, "tolerance": 0.1`,
      `"diastolic_mmhg", "value": 81.4, "tolerance": 2`,
    ),
    (
      `"diastolic_mmhg", "value": 80, "tolerance": 2`,
      `"output_l_per_min", "value": 5.08, "tolerance": 0.1`,
    ),
  ]
  with_example(changes, () => {
    ran = run_command("rig.json {at_tuned_settings}")
    expect ran.exit_code == 1 and ran.stdout.contains("Targets: 2 of 3 MISSED")
    expect section(ran.stdout, "WARNING")
      == coarse_warning
        + "\n  With 3200 samples per beat, the diastolic pressure is 79.53 and not 79.21."
        + "\n  With 3200 samples per beat, the cardiac output is 4.99 and not 4.97."
  })
}

test "a warning says if the verdicts couldn't be checked, unless there are none" with scenarios {
  set_time_limit(120s)
  changes: List<Change> = [
    set_samples(1000),
    (`minute": 70`, `minute": 40`),
    ("0.35", "0.5"),
    (`"leak_area_cm2": 0.01`, `"leak_area_cm2": 0`),
  ]
  with_series([normal, `{"name": "free", "targets": []}`], changes, () => {
    command = "rig.json --as-set --set stroke=40 --set air=6 --set resistance=2 --condition"
    first_check = """
      WARNING: the time step may be too long, so raise samples_per_beat
        With 500 samples per beat, the closing volume is 13.19 and not 12.83.
        With 500 samples per beat, the net forward volume is 21.33 and not 21.89.
        With 500 samples per beat, the mean pressure drop is 1.01 and not 1.09.
        With 500 samples per beat, the peak pressure drop is 11.58 and not 12.49.
        With 500 samples per beat, the regurgitant fraction is 38.22 and not 36.95.
      """
    expect section(run_command("{command} free").stdout, "WARNING") == first_check
    ran = run_command("{command} normal")
    expect ran.exit_code == 1
    expect section(ran.stdout, "WARNING")
      == first_check + "\n  With 8000 samples per beat, the rig doesn't settle."
  })
}

test "a second --condition or --csv is refused, and nothing is printed or saved" with scenarios {
  (option, first, second) = each(
    ("--condition", "normal", "fast_120"),
    ("--condition", "normal", "normal"),
    ("--condition", "sleep", "normal"),
    ("--csv", "a.csv", "b.csv"),
    ("--csv", "a.csv", "a.csv"),
  )
  other = if option == "--csv" { "--as-set --as-set" } else { "--csv b.csv" }
  with_series([normal, fast], short_runs, () => {
    write_file("plain.json", aortic_file(short_runs))
    write_file("a.csv", "stale\n")
    file = each("rig.json", "plain.json")
    expect run_command("{option} {first} {file} {other} {option}{each(" ", "=")}{second}")
      == refused(2, "{option} was given twice (see --help)")
    expect read_file("a.csv") == "stale\n" and read_file("b.csv") is none
  })
}

test "the other options can be repeated, and a knob's last --set counts" with scenarios {
  with_series([normal, fast], short_runs, () => {
    once = run_command("rig.json --as-set --summary --set air=7")
    expect once.exit_code == 1 and row(once.stdout, "normal")[1] == "7"
    expect run_command("rig.json --as-set --summary --set air=5 --as-set --summary --set air=7")
      == once
  })
}

test "a CSV that isn't saved because the report's reader left is never lost quietly"
    with scenarios {
  with_series([normal, fast], short_runs, () => {
    write_file("plain.json", aortic_file(short_runs))
    write_file("beat.csv", "stale\n")
    asked = each("plain.json", "rig.json --condition normal", "rig.json", "rig.json --summary")
    process = start_command("{asked} --as-set --csv beat.csv")
    process.close_output()
    expect process.wait_for_exit(10s) == 4 and read_file("beat.csv") == "stale\n"
  })
}

test "with no CSV to save, a single report whose reader left ends quietly" with scenarios {
  with_example(short_runs, () => {
    process = start_command("rig.json --as-set")
    process.close_output()
    expect process.wait_for_exit(10s) == 141
  })
}
