// The samples that --csv saves.
import server/scenarios { CommandResult, read_file, run_command, write_file }
import ../fixtures { aortic_file, set_samples }
import ../main {
  normal, number, refused, section, short_runs, summary_start, too_fast, with_example, with_series,
}

test "the CSV has each sample once, and its phases give the printed volumes" with scenarios {
  with_example([set_samples(1000)], () => {
    output = run_command("rig.json --as-set --csv beat.csv").stdout
    file = read_file("beat.csv") else panic("it was saved")
    rows = file.lines()[1..].map(line => line.split(',').list())
    expect rows.size == 1000 and rows[999][0] == "857.142857"
    for phase in ["forward", "closing", "leakage"] {
      flows = rows.filter(cells => cells[7] == phase).filter_map(cells => cells[5].to_float())
      expect F64(flows.size) == number(output, phase, 2)
      expect (flows.sum().abs() * 60.0 / 70.0 / 1000.0).is_near(number(output, phase), 0.0051)
    }
  })
}

test "the CSV replaces an older one" with scenarios {
  with_example([set_samples(1000)], () => {
    write_file("beat.csv", "stale\n")
    _ = run_command("rig.json --as-set --csv beat.csv")
    file = read_file("beat.csv") else panic("it was saved")
    expect file.starts_with("time_ms,") and file.lines().size == 1001
  })
}

test "a rig file that's named as the CSV is left as it was" with scenarios {
  with_example([], () => {
    expect run_command("rig.json --csv ./rig.json")
      == refused(2, "--csv would overwrite the rig file")
    expect read_file("rig.json") == aortic_file()
  })
}

const two_missed_report: [u8] = embed "reports/two_missed.txt"

test "a CSV that can't be saved is named after the whole report, and outranks a miss"
    with scenarios {
  with_example([], () => {
    moves = "--set stroke=82 --set air=12 --set resistance=5.2"
    ran = run_command("rig.json --as-set {moves} --csv nowhere/beat.csv")
    expect ran.exit_code == 4 and ran.stdout == two_missed_report.utf8_lossy()
    expect ran.stderr.contains("nowhere") and read_file("nowhere/beat.csv") is none
  })
}

test "--summary takes a series of one, and saves its samples" with scenarios {
  set_time_limit(120s)
  with_series([`{"name": "only", "beats_per_minute": 90}`], [set_samples(1000)], () => {
    stdout = summary_start + """
        only           65  5.5         5.2   5.01      16.32      1.72       60.64        3.19        1.81      8.24  met, time step warning

      """
    expect run_command("rig.json --summary --csv beats.csv")
      == CommandResult { exit_code: 0, stdout }
    file = read_file("beats.csv") else panic("it was saved")
    expect file.lines().size == 1001
  })
}

test "a series in which nothing settles leaves the CSV alone" with scenarios {
  with_series([too_fast], short_runs, () => {
    write_file("old.csv", "stale\n")
    for file in ["old.csv", "new.csv"] {
      ran = run_command("rig.json --as-set --csv {file}")
      expect ran.exit_code == 3 and ran.stdout.ends_with("-  NOT SETTLED\n")
    }

    expect read_file("old.csv") == "stale\n" and read_file("new.csv") is none
  })
}

test "a series' CSV never replaces the rig file, and losing it outranks other trouble"
    with scenarios {
  with_series([too_fast, normal], short_runs, () => {
    expect run_command("rig.json --csv ./rig.json")
      == refused(2, "--csv would overwrite the rig file")
    command = "rig.json --as-set --csv nowhere/series.csv"
    full = run_command(command)
    expect full.exit_code == 4 and section(full.stdout, "Summary") is not none
    short = run_command("{command} --summary")
    expect short.exit_code == 4 and short.stdout.starts_with(summary_start)
  })
}
