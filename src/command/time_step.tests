// The warning that the time step may be too long.
import server/scenarios { run_command }
import ../fixtures { Change, at_tuned_settings, set_samples }
import ../main { normal, section, with_example, with_series }

test "a warning about the time step comes first" with scenarios {
  with_example([set_samples(1000), (`"closing_ms": 50`, `"closing_ms": 2`)], () => {
    expect run_command("rig.json --as-set").stdout.starts_with("WARNING: the time step")
  })
}

const near_the_edge = "rig.json --as-set --set stroke=81.5 --set air=6.5 --set resistance=5.2"

test "a target that's met only at this time step is warned of" with scenarios {
  with_example([], () => {
    ran = run_command(near_the_edge)
    expect ran.exit_code == 0 and ran.stdout.contains("Targets: all met")
    expect section(ran.stdout, "WARNING") == """
      WARNING: the time step may be too long, so raise samples_per_beat
        With 32000 samples per beat, the diastolic pressure is 77.99 and not 78.01.
      """
  })
}

test "a target that's missed only at this time step is warned of" with scenarios {
  with_example([(`"value": 120,`, `"value": 118.25,`), (`"value": 80,`, `"value": 79,`)], () => {
    ran = run_command(near_the_edge)
    expect ran.exit_code == 1 and ran.stdout.contains("Targets: 1 of 3 MISSED")
    expect section(ran.stdout, "WARNING") == """
      WARNING: the time step may be too long, so raise samples_per_beat
        With 32000 samples per beat, the systolic pressure is 120.24 and not 120.28.
      """
  })
}

const coarse_warning = """
  WARNING: the time step may be too long, so raise samples_per_beat
    With 200 samples per beat, the closing volume is 4.17 and not 4.01.
    With 200 samples per beat, the peak pressure drop is 32.44 and not 34.79.
    With 200 samples per beat, the regurgitant fraction is 8.40 and not 8.18.
  """

test "a warning about other readings also names a target that's met only at this time step"
    with scenarios {
  with_example([set_samples(400), (`"value": 120,`, `"value": 118,`)], () => {
    ran = run_command("rig.json {at_tuned_settings}")
    expect ran.exit_code == 0 and ran.stdout.contains("Targets: all met")
    expect section(ran.stdout, "WARNING")
      == coarse_warning
        + "\n  With 3200 samples per beat, the systolic pressure is 120.05 and not 119.76."
  })
}

test "it names each target that's missed only at this time step, in the readings' order"
    with scenarios {
  changes: List<Change> = [
    set_samples(400),
    (
      `"output_l_per_min", "value": 5, "tolerance": 0.1`,
      `"diastolic_mmhg", "value": 81.4, "tolerance": 2`,
    ),
    (
      `"diastolic_mmhg", "value": 80, "tolerance": 2`,
      `"output_l_per_min", "value": 5.08, "tolerance": 0.1`,
    ),
  ]
  with_example(changes, () => {
    ran = run_command("rig.json {at_tuned_settings}")
    expect ran.exit_code == 1 and ran.stdout.contains("Targets: 2 of 3 MISSED")
    expect section(ran.stdout, "WARNING")
      == coarse_warning
        + "\n  With 3200 samples per beat, the diastolic pressure is 79.53 and not 79.21."
        + "\n  With 3200 samples per beat, the cardiac output is 4.99 and not 4.97."
  })
}

test "a warning says if the verdicts couldn't be checked, unless there are none" with scenarios {
  set_time_limit(120s)
  changes: List<Change> = [
    set_samples(1000),
    (`minute": 70`, `minute": 40`),
    ("0.35", "0.5"),
    (`"leak_area_cm2": 0.01`, `"leak_area_cm2": 0`),
  ]
  with_series([normal, `{"name": "free", "targets": []}`], changes, () => {
    command = "rig.json --as-set --set stroke=40 --set air=6 --set resistance=2 --condition"
    first_check = """
      WARNING: the time step may be too long, so raise samples_per_beat
        With 500 samples per beat, the closing volume is 13.19 and not 12.83.
        With 500 samples per beat, the net forward volume is 21.33 and not 21.89.
        With 500 samples per beat, the mean pressure drop is 1.01 and not 1.09.
        With 500 samples per beat, the peak pressure drop is 11.58 and not 12.49.
        With 500 samples per beat, the regurgitant fraction is 38.22 and not 36.95.
      """
    expect section(run_command("{command} free").stdout, "WARNING") == first_check
    ran = run_command("{command} normal")
    expect ran.exit_code == 1
    expect section(ran.stdout, "WARNING")
      == first_check + "\n  With 8000 samples per beat, the rig doesn't settle."
  })
}
