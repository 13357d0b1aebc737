// What the tests of the whole command share. They're in command/, with a file for each subject.
import server/scenarios { CommandResult }
import ./fixtures { Change, aortic_file, series_file, set_max_beats, set_samples }

// Runs the real main on a simulated machine, with this text in rig.json.
pub fn with_file(text: Str, scene: fn()) {
  scenarios.run(main, autostart: false, files: [("rig.json", text)], scene)
}

// Puts the example in rig.json with these changes.
pub fn with_example(changes: [Change], scene: fn()) { with_file(aortic_file(changes), scene) }

// Puts the example in rig.json with these conditions and changes.
pub fn with_series(conditions: [Text], changes: [Change], scene: fn()) {
  with_file(series_file(conditions.join(", "), changes), scene)
}

pub const normal = `{"name": "normal"}`
pub const fast = `{"name": "fast_120", "beats_per_minute": 120, "shape": {"systole": 0.5}}`
pub const too_fast = `{"name": "too-fast", "beats_per_minute": 10000, "samples_per_beat": 500}`

// Few samples keep a series fast, and few beats soon give up on a condition that doesn't settle.
pub const short_runs: List<Change> = [set_samples(200), set_max_beats(40)]

// The words that follow `label` on the first line that starts with it.
pub fn row(output: Str, label: Str) -> List<Text> {
  line =
    output.lines().first_where(line => line.starts_with("  {label} ")) else panic("no such row")
  line[2 + label.size..].words().map(word => Text(word))
}

pub fn number(output: Str, label: Str, column: Int = 0) -> F64 {
  row(output, label)[column].to_float() else panic("that cell isn't a number")
}

// The section whose title starts this way, without its last newline.
pub fn section(output: Str, title: Str) -> Str? {
  output.split_text("\n\n").first_where(part => part.starts_with(title))
}

pub fn refused(exit_code: u8, message: Str) -> CommandResult {
  CommandResult { exit_code, stderr: "valvebench: {message}\n" }
}

pub fn still_changing(beats: Int) -> Text {
  "the beats were still changing after {beats} of them; raise max_beats or samples_per_beat"
}

pub const summary_start =
  "Summary\n  condition  stroke  air  resistance  L/min  mean drop  area cm2  "
    + "forward mL  closing mL  leakage mL  regurg %  result\n"

pub fn unsettled_warning(condition: Str, beats: Int) -> Text {
  "valvebench: condition {condition}: the rig didn't settle: {still_changing(beats)}\n"
}

pub const passed_over = "  Some settings were passed over, because the rig didn't settle there."
