// The command line, and what's refused before anything is run.
import server/scenarios { read_file, run_command, write_file }
import ../fixtures { aortic_file, plug_knob, set_samples }
import ../main { fast, normal, refused, row, short_runs, with_example, with_series }

test "bad input is refused" with scenarios {
  with_example([set_samples(1000)], () => {
    expect run_command("x") == refused(2, `"x": no such file or folder`)
    expect run_command("rig.json --set air") == refused(2, "--set air: expected KNOB=POSITION")
    expect run_command("rig.json --set air=99")
      == refused(2, "the knob air has no position 99; it has 1 to 15 in steps of 0.5")
  })
}

test "a position that a knob with no step lacks is refused with the ones it has" with scenarios {
  with_example(plug_knob, () => {
    expect run_command("rig.json --set plug=4")
      == refused(2, "the knob plug has no position 4; it has 1, 2, 3, 7")
  })
}

test "a knob's name may have an equals sign in it" with scenarios {
  with_example([set_samples(1000), (`"air"`, `"a=b"`)], () => {
    expect row(run_command("rig.json --as-set --set a=b=7").stdout, "a=b")[0] == "7"
  })
}

test "a second --condition or --csv is refused, and nothing is printed or saved" with scenarios {
  (option, first, second) = each(
    ("--condition", "normal", "fast_120"),
    ("--condition", "normal", "normal"),
    ("--condition", "sleep", "normal"),
    ("--csv", "a.csv", "b.csv"),
    ("--csv", "a.csv", "a.csv"),
  )
  other = if option == "--csv" { "--as-set --as-set" } else { "--csv b.csv" }
  with_series([normal, fast], short_runs, () => {
    write_file("plain.json", aortic_file(short_runs))
    write_file("a.csv", "stale\n")
    file = each("rig.json", "plain.json")
    expect run_command("{option} {first} {file} {other} {option}{each(" ", "=")}{second}")
      == refused(2, "{option} was given twice (see --help)")
    expect read_file("a.csv") == "stale\n" and read_file("b.csv") is none
  })
}

test "the other options can be repeated, and a knob's last --set counts" with scenarios {
  with_series([normal, fast], short_runs, () => {
    once = run_command("rig.json --as-set --summary --set air=7")
    expect once.exit_code == 1 and row(once.stdout, "normal")[1] == "7"
    expect run_command("rig.json --as-set --summary --set air=5 --as-set --summary --set air=7")
      == once
  })
}

test "--condition needs a name that the file has" with scenarios {
  with_series([normal, fast], [], () => {
    write_file("plain.json", aortic_file())
    for (file, name) in [("rig", "sleep"), ("rig", "Normal"), ("plain", "normal")] {
      expect run_command("{file}.json --condition {name}")
        == refused(2, "there's no condition named {name}")
    }
  })
}

test "a mistake in any condition is refused before a report is printed" with scenarios {
  conditions: List<Text> = [
    normal,
    `{"name": "exercise", "beats_per_minute": 120}`,
    `{"name": "exercise", "beats_per_minute": 150}`,
  ]
  with_series(conditions, [], () => {
    expect run_command(each("rig.json", "rig.json --condition normal"))
      == refused(2, "two conditions are named exercise")
  })
}

test "--summary needs a whole series" with scenarios {
  with_series([normal, fast], [], () => {
    write_file("plain.json", aortic_file())
    partial = each(
      "plain.json",
      "plain.json --condition normal",
      "rig.json --condition normal",
      "rig.json --condition sleep",
    )
    expect run_command("{partial} --summary --csv beat.csv") == refused(
      2,
      "--summary needs a whole series: a rig file with conditions, and no --condition",
    )
    expect read_file("beat.csv") is none
  })
}

test "the help lists --summary" with scenarios {
  with_example([], () => {
    expect row(run_command("--help").stdout, "--summary").join(" ")
      == "print a series' summary without its reports"
  })
}
