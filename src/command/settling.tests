// A rig only gives numbers once it has settled.
import server/scenarios { CommandResult, read_file, run_command }
import ../fixtures { Change, at_tuned_settings, set_max_beats, set_samples }
import ../main {
  fast, normal, refused, section, still_changing, summary_start, unsettled_warning, with_example,
  with_series,
}

test "a rig that hasn't settled gives no numbers" with scenarios {
  with_example([set_samples(1000), set_max_beats(3)], () => {
    expect run_command("rig.json --as-set --csv beat.csv")
      == refused(3, "the rig didn't settle: {still_changing(3)}")
    expect read_file("beat.csv") is none
  })
}

test "a rig that boils its water at every setting gives no numbers" with scenarios {
  (flags, samples) = each(("", 1000), ("--as-set", 4000))
  changes: List<Change> = [
    set_samples(samples),
    (`"open_area_cm2": 5`, `"open_area_cm2": 0.001`),
    (`"air_ml": 20`, `"air_ml": 0`),
  ]
  with_example(changes, () => {
    expect run_command("rig.json {flags}") == refused(
      3,
      "the rig didn't settle: in beat 1 the pressure fell so low that the water would boil; check "
        + "the valves and tubing, or raise samples_per_beat if the leaflets are very quick",
    )
  })
}

test "a rig whose steps take many rounds to solve is measured" with scenarios {
  changes: List<Change> = [
    (`"beats_per_minute": 70`, `"beats_per_minute": 120`),
    (`"closing_ms": 50`, `"closing_ms": 30`),
    set_samples(500),
  ]
  with_example(changes, () => {
    ran = run_command("rig.json {at_tuned_settings}")
    expect ran.stderr == "" and ran.exit_code == 1
    expect section(ran.stdout, "Targets") == """
      Targets: 3 of 3 MISSED
        target              wanted   +/-     got
        systolic pressure   120.00  2.00  194.01  mmHg   MISSED: 74.01 too high
        diastolic pressure   80.00  2.00  142.84  mmHg   MISSED: 62.84 too high
        cardiac output        5.00  0.10    8.82  L/min  MISSED: 3.82 too high
      """
  })
}

const vast_air_knob: Change = ("[[1, 200], [15, 3000]]", "[[1, 1e18], [15, 2e18]]")

test "a vast chamber that's still filling gives no numbers" with scenarios {
  set_time_limit(120s)
  changes: List<Change> = [
    (`"air_ml": 100`, `"air_ml": 1e16`),
    (`"air_ml": 100`, `"air_ml": 1e17`),
    (`"wall_ml_per_mmhg": 0.05`, `"wall_ml_per_mmhg": 1e15`),
    vast_air_knob,
  ]
  with_example([changes[each(0..changes.size)]], () => {
    expect run_command("rig.json {at_tuned_settings}")
      == refused(3, "the rig didn't settle: {still_changing(500)}")
  })
}

test "a series with a vast chamber that's still filling gives no numbers" with scenarios {
  set_time_limit(120s)
  with_series([normal, `{"name": "fast", "beats_per_minute": 120}`], [vast_air_knob], () => {
    stdout = summary_start + """
        normal          -    -           -      -          -         -           -           -           -         -  NOT SETTLED
        fast            -    -           -      -          -         -           -           -           -         -  NOT SETTLED

      """
    stderr = unsettled_warning("normal", 500) + unsettled_warning("fast", 500)
    expect run_command("rig.json --summary {at_tuned_settings}")
      == CommandResult { exit_code: 3, stdout, stderr }
  })
}
