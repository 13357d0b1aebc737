// The settings that a search suggests, and what it says after a miss.
import server/scenarios { CommandResult, run_command }
import ../fixtures { Change, add_field, lock, plug_knob, set_max_beats, set_samples }
import ../main { passed_over, row, section, with_example }

test "dialing in the suggested settings gives the very same report" with scenarios {
  set_time_limit(120s)
  with_example([set_samples(1000)], () => {
    tuned = run_command("rig.json")
    expect tuned.exit_code == 0 and row(tuned.stdout, "stroke").join(" ").ends_with("turn from 60")
    moves = ["stroke", "air", "resistance"].map(knob => "--set {knob}={row(tuned.stdout, knob)[0]}")
    again = run_command("rig.json --as-set {moves.join(" ")}")
    expect again.exit_code == 0
    expect again.stdout.cut_text("Targets").1 == tuned.stdout.cut_text("Targets").1
  })
}

test "a locked knob is moved by --set, and then the search leaves it there" with scenarios {
  set_time_limit(120s)
  with_example([set_samples(1000), lock("air")], () => {
    tuned = run_command("rig.json --set air=7 --set stroke=80 --set resistance=5")
    expect tuned.exit_code == 0 and row(tuned.stdout, "air") == ["7", "1400", "mL", "air", "locked"]
    expect row(tuned.stdout, "stroke").join(" ").ends_with("turn from 80")
  })
}

const already_met_report: [u8] = embed "reports/already_met.txt"

test "no knob is turned if the targets are already met" with scenarios {
  with_example([], () => {
    expect run_command("rig.json --set stroke=82.5 --set air=7.5 --set resistance=5.2")
      == CommandResult { exit_code: 0, stdout: already_met_report.utf8_lossy() }
  })
}

const four_knobs_report: [u8] = embed "reports/four_knobs.txt"

test "a rig with a thick fluid, linked chambers and a knob with no step is tuned" with scenarios {
  set_time_limit(120s)
  second_air_chamber = `{"air_ml": "air", "wall_ml_per_mmhg": 0.02}, `
    + `"tube": {"length_mm": 200, "bore_mm": 25}}, {"chamber": { "air_ml": "air"`
  changes: List<Change> = [
    add_field("fluid", `{"density_g_per_ml": 1.1, "viscosity_mpa_s": 3.5}`),
    (`{ "air_ml": "air"`, second_air_chamber),
    lock("air"),
    (
      `"systolic_mmhg", "value": 120, "tolerance": 2`,
      `"forward_ml", "value": 70, "tolerance": 0.5`,
    ),
    (`"diastolic_mmhg", "value": 80, "tolerance": 2`, `"mean_mmhg", "value": 100, "tolerance": 1`),
    (
      `"output_l_per_min", "value": 5, "tolerance": 0.1`,
      `"diastolic_mmhg", "value": 80, "tolerance": 2`,
    ),
  ]
  with_example(changes + plug_knob, () => {
    expect run_command("rig.json")
      == CommandResult { exit_code: 0, stdout: four_knobs_report.utf8_lossy() }
  })
}

const all_tried = "  Every setting of the unlocked knobs was tried."
const too_many = "  There are too many settings to try them all, so a better one may exist."

// The lines under the last row of the targets' table.
fn search_notes(output: Str) -> List<Text> {
  lines = (section(output, "Targets") else panic("there's a report")).lines()
  last_row = lines.find_last_where(line => line.ends_with("  met") or line.contains("  MISSED: "))
    else panic("there's a target")
  lines[last_row + 1..].map(line => Text(line))
}

test "a miss on a small panel says that settings which didn't settle were passed over"
    with scenarios {
  with_example([set_max_beats(15), lock("stroke"), lock("resistance")], () => {
    ran = run_command("rig.json --set stroke=82 --set resistance=5.2")
    expect ran.exit_code == 1 and row(ran.stdout, "air")[0] == "4.5"
    expect section(ran.stdout, "Targets") == """
      Targets: 2 of 3 MISSED
        target              wanted   +/-     got
        systolic pressure   120.00  2.00  127.40  mmHg   MISSED: 7.40 too high
        diastolic pressure   80.00  2.00   72.42  mmHg   MISSED: 7.58 too low
        cardiac output        5.00  0.10    4.97  L/min  met
        Every setting of the unlocked knobs was tried.
        Some settings were passed over, because the rig didn't settle there.
      """
  })
}

test "a miss on a large panel says that settings which didn't settle were passed over"
    with scenarios {
  set_time_limit(120s)
  with_example([set_samples(1000), set_max_beats(15)], () => {
    expect search_notes(run_command("rig.json").stdout) == [too_many, passed_over]
  })
}

test "a miss is certain with 500 settings, and isn't with 501" with scenarios {
  set_time_limit(120s)
  (top, note) = each(("129.8", all_tried), ("130", too_many))
  dial = "0.2, \"calibration\": [[30, 30], [{top}, {top}]]"
  changes: List<Change> = [
    (`0.5, "calibration": [[30, 30], [130, 130]]`, dial),
    (`{ "of": "systolic_mmhg", "value": 120, "tolerance": 2 },`, ""),
    (`{ "of": "diastolic_mmhg", "value": 80, "tolerance": 2 },`, ""),
    (`"value": 5,`, `"value": 10,`),
    lock("air"),
    lock("resistance"),
  ]
  with_example(changes + [set_samples(1000)], () => {
    ran = run_command("rig.json --set air=7 --set resistance=5.2")
    expect ran.exit_code == 1 and row(ran.stdout, "stroke")[0] == top
    expect search_notes(ran.stdout) == [note]
  })
}

test "a miss with every knob locked is certain, and --as-set says nothing of a search"
    with scenarios {
  with_example([set_samples(1000), lock("stroke"), lock("air"), lock("resistance")], () => {
    expect search_notes(run_command("rig.json --as-set").stdout) == []
    expect search_notes(run_command("rig.json").stdout) == [all_tried]
  })
}

// This doesn't depend on how the search works. It runs the command `--as-set` at each setting. Some
// rigs are too slow to settle with much air, and some boil the water at a long stroke.
test "what a search says of a small panel agrees with trying each setting by hand" with scenarios {
  set_time_limit(120s)
  is_stroke_locked = each(false, true)
  is_air_locked = each(false, true)
  var changes: List<Change> = [
    set_samples(100),
    set_max_beats(each(15, 500)),
    (`"open_area_cm2": 5`, each(`"open_area_cm2": 5`, `"open_area_cm2": 0.05`)),
    (`"air_ml": 20`, `"air_ml": 2`),
    (`"at": 60, "step": 0.5`, `"at": 30, "step": 50`),
    (`"at": 3, "step": 0.5`, `"at": 1, "step": 7`),
    (`"tolerance": 2`, each(`"tolerance": 2`, `"tolerance": 70`)),
    (`"tolerance": 0.1`, `"tolerance": 1`),
    lock("resistance"),
  ]
  if is_stroke_locked { changes.push(lock("stroke")) }
  if is_air_locked { changes.push(lock("air")) }
  with_example(changes, () => {
    var exit_codes = List<Int>()
    for stroke in [30, 80, 130] {
      for air in [1, 8, 15] {
        if (is_stroke_locked and stroke != 30) or (is_air_locked and air != 1) { continue }
        by_hand = run_command("rig.json --as-set --set stroke={stroke} --set air={air}")
        exit_codes.push(by_hand.exit_code)
      }
    }

    notes = search_notes(run_command("rig.json").stdout)
    if exit_codes.has(0) {
      expect notes == []
    } else if exit_codes.has(3) {
      expect notes == [all_tried, passed_over]
    } else {
      expect notes == [all_tried]
    }
  })
}
