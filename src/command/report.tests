// What a single report says.
import server/scenarios { CommandResult, read_file, run_command }
import ../fixtures { aortic_file, at_tuned_settings, set_samples }
import ../main { number, row, section, with_example, with_file }

test "the report has every section, in order, and a single miss exits with 1" with scenarios {
  with_example([set_samples(1000), (`"value": 5,`, `"value": 20,`)], () => {
    ran = run_command("rig.json --as-set --set stroke=82.5 --set air=7 --set resistance=5.2")
    titles = ran.stdout.lines().filter(line => not line.is_empty() and not line.starts_with(" "))
    expect titles.map(title => Text(title.cut_text(" (").0)) == [
      "WARNING: the time step may be too long, so raise samples_per_beat",
      "Settings",
      "Targets: 1 of 3 MISSED",
      "Measurements",
      "Volumes per beat",
      "Pressure in mmHg",
      "Flow through the valve in mL/s",
    ]
    expect ran.exit_code == 1
  })
}

test "each target is reported as met or missed, and a miss exits with 1" with scenarios {
  with_example([set_samples(1000)], () => {
    off = run_command("rig.json --as-set --set stroke=82.5 --set air=12 --set resistance=5.3")
    expect off.exit_code == 1 and off.stdout.contains("Targets: 2 of 3 MISSED")
    expect row(off.stdout, "systolic pressure").join(" ").ends_with("too low")
    expect row(off.stdout, "diastolic pressure").join(" ").ends_with("too high")
    expect row(off.stdout, "cardiac output").last() == "met"
    on = run_command("rig.json --as-set --set stroke=82.5 --set air=7 --set resistance=5.2")
    expect on.exit_code == 0 and on.stdout.contains("Targets: all met")
  })
}

test "the printed phases add up to the whole beat and the net volume" with scenarios {
  with_example([set_samples(1000)], () => {
    output = run_command("rig.json --as-set --set stroke=70").stdout
    expect row(output, "stroke") == ["70", "70", "mL", "stroke"]
    expect ["forward", "closing", "leakage"].sum(phase => number(output, phase, 2)) == 1000.0
    net = number(output, "forward") - number(output, "closing") - number(output, "leakage")
    expect number(output, "net forward").is_near(net, 0.021)
    expect number(output, "cardiac output", 2).is_near(net * 70.0 / 1000.0, 0.01)
  })
}

// Those are the example's last two fields.
fn without_knobs_or_targets(file: Str) -> Text {
  file.cut_text(`"knobs"`).0.trim_end().trim_suffix(",") + "}"
}

test "a rig with no knobs or targets is just measured" with scenarios {
  example = aortic_file([
    (`"stroke_ml": "stroke"`, `"stroke_ml": 70`),
    (`"air_ml": "air"`, `"air_ml": 600`),
    (`: "resistance"`, ": 1"),
    set_samples(1000),
  ])
  with_file(without_knobs_or_targets(example), () => {
    ran = run_command("rig.json")
    expect ran.exit_code == 0
    expect ran.stdout.contains(
      "Settings\n  The rig has no knobs.\n\nTargets\n  The rig has no targets.\n"
    )
  })
}

const steady_push_report: [u8] = embed "reports/steady_push.txt"

test "the steady push that README.md draws is measured" with scenarios {
  points = "[[0, 0], [0.007, 0.02], [0.343, 0.98], [0.35, 1], [0.363, 0.98], [0.987, 0.02], [1, 0]]"
  example = aortic_file([
    (`{ "systole": 0.35 }`, points),
    (`"stroke_ml": "stroke"`, `"stroke_ml": 82`),
    (`"air_ml": "air"`, `"air_ml": 1400`),
    (`: "resistance"`, ": 1.027"),
  ])
  with_file(without_knobs_or_targets(example), () => {
    expect run_command("rig.json")
      == CommandResult { exit_code: 0, stdout: steady_push_report.utf8_lossy() }
  })
}

test "the leakage of a valve that never seats is marked as not measured" with scenarios {
  with_example([(`"closing_ms": 50`, `"closing_ms": 400`)], () => {
    ran = run_command("rig.json --as-set")
    expect ran.exit_code == 1
    expect section(ran.stdout, "Volumes") == """
      Volumes per beat
        phase           mL     ms  samples
        forward      59.31  447.9     2090
        closing      31.49  409.3     1910
        leakage       0.00    0.0        0  NOT MEASURED: the valve never seats
        net forward  27.82  857.1     4000
      """
  })
}

test "a perfect seal's leakage is a plain 0" with scenarios {
  with_example([(`"leak_area_cm2": 0.01`, `"leak_area_cm2": 0`)], () => {
    ran = run_command("rig.json {at_tuned_settings}")
    expect ran.exit_code == 1 and row(ran.stdout, "leakage") == ["0.00", "508.5", "2373"]
  })
}

test "the leakage is marked just when the CSV shows no seated sample" with scenarios {
  closing = "\"closing_ms\": {each(50, 150, 200, 250, 400)}"
  with_example([set_samples(1000), (`"closing_ms": 50`, closing)], () => {
    output = run_command("rig.json --as-set --set resistance={each(0, 3, 6)} --csv beat.csv").stdout
    file = read_file("beat.csv") else panic("it was saved")
    seats = file.lines().any(line => line.split(',').get(6) == "0.000000")
    expect row(output, "leakage")[3..].join(" ")
      == if seats { "" } else { "NOT MEASURED: the valve never seats" }
  })
}
