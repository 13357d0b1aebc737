// What happens when the report's reader has left.
import server/scenarios { read_file, start_command, write_file }
import ../fixtures { aortic_file }
import ../main { fast, normal, short_runs, too_fast, with_example, with_series }

test "a CSV that isn't saved because the report's reader left is never lost quietly"
    with scenarios {
  with_series([normal, fast], short_runs, () => {
    write_file("plain.json", aortic_file(short_runs))
    write_file("beat.csv", "stale\n")
    asked = each("plain.json", "rig.json --condition normal", "rig.json", "rig.json --summary")
    process = start_command("{asked} --as-set --csv beat.csv")
    process.close_output()
    expect process.wait_for_exit(10s) == 4 and read_file("beat.csv") == "stale\n"
  })
}

test "with no CSV to save, a single report whose reader left ends quietly" with scenarios {
  with_example(short_runs, () => {
    process = start_command("rig.json --as-set")
    process.close_output()
    expect process.wait_for_exit(10s) == 141
  })
}

test "a series whose output is lost exits with 4, even if a condition doesn't settle"
    with scenarios {
  with_series([too_fast, normal], short_runs, () => {
    process = start_command("rig.json --as-set --csv series.csv {each("", "--summary")}")
    process.close_output()
    expect process.wait_for_exit(10s) == 4 and read_file("series.csv") is none
  })
}
