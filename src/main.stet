// The command line, the files and the exit codes. No other module reaches outside the program.
import cli
import io
import system
import ./beat_csv
import ./knobs { Position }
import ./outcomes
import ./report
import ./rigs { Rig }
import ./series { Series }
import ./settling { SettledBeat, Unsettled }
import ./summary { Row }

// Simulates a heart valve test rig, and finds the knob positions that meet its targets.
data Options {
  rig_file: cli.File,
  as_set: Bool,       // measure the rig as it's set, and turn no knobs
  moves: List<Text>,  // put a knob at a position first
  csv: cli.File?,     // save every sample of the measured beat
  condition: Text?,   // run only this one of the file's conditions
  summary: Bool,      // print a series' summary without its reports
}

Options is cli.Cli {
  rig_file as "RIG",
  moves as "--set KNOB=POSITION",
  csv as "--csv FILE",
  condition as "--condition NAME"
}

table Exit    | code: u8 {
  all_met     | 0
  missed      | 1
  bad_input   | 2
  unsettled   | 3
  output_lost | 4
}

// What ends a run early.
data Failure { exit: Exit, message: Text }

fn bad_input(message: Str) -> Failure { Failure { exit: :bad_input, message } }

fn output_lost(message: Str) -> Failure { Failure { exit: :output_lost, message } }

// The rig that the command line asks for. Its mistakes are reported in the order of these steps.
fn requested_rig(options: Options) -> Rig {
  var rig = read_rig(options.rig_file.path())
  if options.summary { check_whole_series(rig, options) }
  for move in options.moves { move_knob(edit rig, move) }
  if options.condition is some(name) { pick_condition(rig, name) } else { rig }
}

fn read_rig(path: Path) -> Rig {
  text = io.read_text(path) catch e { fail bad_input("{e}") }
  rigs.parse(text) catch e { fail bad_input(e.message) }
}

fn check_whole_series(rig: Rig, options: Options) {
  if rig.conditions().is_empty() or options.condition is not none {
    fail bad_input("--summary needs a whole series: a rig file with conditions, and no --condition")
  }
}

// `move` is the value of one --set.
fn move_knob(edit rig: Rig, move: Str) {
  (name, digits) = move.cut_last('=')
  position = read_position(digits) else fail bad_input("--set {move}: expected KNOB=POSITION")
  rig.set(name, position) catch e { fail bad_input(e.message) }
}

fn read_position(digits: Str?) -> Position? { Position.of(try knobs.Number.read(try digits)) }

fn pick_condition(rig: Rig, name: Str) -> Rig {
  condition = rig.conditions().first_where(condition => condition.name == name)
    else fail bad_input("there's no condition named {name}")
  rig.under(condition)
}

fn protect_rig_file(options: Options) {
  csv = options.csv else return
  is_same = io.is_same_file(csv.path(), options.rig_file.path()) catch e { fail bad_input("{e}") }
  if is_same { fail bad_input("--csv would overwrite the rig file") }
}

fn lost_report(cause: io.Error) -> Failure { output_lost("the report is incomplete: {cause}") }

// If a pipe's reader has left, `io.with_stdout` ends the program quietly. This fails instead, so
// that a later condition or a CSV isn't dropped without a word.
fn print_part(text: Str) {
  io.write_stdout(text) catch e { fail lost_report(e) }
}

fn unsettled_message(reason: Unsettled) -> Text { "the rig didn't settle: {reason.message()}" }

const passed_over_warning =
  "a target was missed, and some settings were passed over, because the rig didn't settle there"

fn warn_about(condition_name: Str, warning: Str) {
  message = "condition {condition_name}: {warning}"
  Log.line("valvebench: {system.unquoted_line(message)}")
}

fn save_csv(path: Path, text: Str) {
  io.save_or_print(path, add => add(text)) catch e { fail output_lost("{e}") }
}

fn run_single(rig: Rig, options: Options) -> Exit {
  // The CSV and the exit code come from one run of this rig.
  claim outcomes.run.calls.size <= 1
  claim before outcomes.run(given, as_set) { identical(given, rig) and as_set == options.as_set }
  claim before beat_csv.text(beat) {
    any outcomes.run(_, _) returned outcome { identical(beat, outcome.settled) }
  }

  claim if succeeds and options.csv is not none { save_csv returned _ }
  claim if succeeds {
    any report.verdicts(shown, _) returned _ {
      result.code == if shown.all(verdict => verdict.is_met) { 0 } else { 1 }
    }
  }

  outcome = outcomes.run(rig, options.as_set) catch e {
    fail Failure { exit: :unsettled, message: unsettled_message(e) }
  }

  if options.csv is some(file) {
    print_part(outcome.report)
    save_csv(file.path(), beat_csv.text(outcome.settled))
  } else {
    io.with_stdout(add => add(outcome.report)) catch e { fail lost_report(e) }
  }

  if outcome.findings.has_miss() { :missed } else { :all_met }
}

spec fn is_exit_code_of(exit_code: u8, rows: [Row]) -> Bool {
  if any row in rows { row.findings is none } { return exit_code == 3 }
  are_all_met = every row in rows {
    row.findings is some(findings) and every verdict in findings.verdicts { verdict.is_met }
  }

  exit_code == if are_all_met { 0 } else { 1 }
}

fn series_exit(rows: [Row]) -> Exit {
  claim is_exit_code_of(result.code, rows)

  if rows.any(row => row.findings is none) { return :unsettled }
  if rows.any(row => row.findings is some(findings) and findings.has_miss()) {
    :missed
  } else {
    :all_met
  }
}

spec fn missed_after_passing_over(row: Row) -> Bool {
  row.findings is some(findings)
    and (any verdict in findings.verdicts { not verdict.is_met })
    and findings.coverage is some(searched)
    and searched.has_unsettled
}

spec fn has_warned_of_passing_over(rows: [Row]) -> Bool {
  every row in rows {
    if missed_after_passing_over(row) { warn_about(row.name, passed_over_warning) called }
  }
}

// Runs the next condition, and prints its heading and report. Returns none if it doesn't settle.
fn run_with_report(edit progress: Series) -> SettledBeat? {
  name = progress.next_condition().name
  print_part("Condition {progress.rows.size + 1} of {progress.rig.conditions().size}: {name}\n\n")
  outcome = progress.run_next() catch e {
    print_part("NOT SETTLED: {e.message()}\n\n")
    warn_about(name, unsettled_message(e))
    return none
  }

  print_part("{outcome.report}\n")
  outcome.settled
}

// The same for --summary, which only gives warnings.
fn run_without_report(edit progress: Series) -> SettledBeat? {
  name = progress.next_condition().name
  outcome = progress.run_next() catch e {
    warn_about(name, unsettled_message(e))
    return none
  }

  // The report would have said this, and the table has no place for it.
  if outcome.findings.passed_over_and_missed() { warn_about(name, passed_over_warning) }
  outcome.settled
}

fn run_series(rig: Rig, options: Options) -> Exit {
  require not rig.conditions().is_empty()

  // Every condition is run once, on this rig, and the summary has the rows that they left.
  claim Series.new.calls.size <= 1
  claim before Series.new(given, as_set) { identical(given, rig) and as_set == options.as_set }
  claim before summary.text(_, rows) {
    rows.size == rig.conditions().size
      and (every i, row in rows { row.name == rig.conditions()[i].name })
      and Series.run_next.calls.size == rows.size
      and ((any Series.run_next(state) returned _ { identical(rows, state.rows[..]) })
        or any Series.run_next(state) failed _ { identical(rows, state.rows[..]) })
  }

  // The CSV is left alone if nothing settles, and has each beat under its own condition's name.
  claim before save_csv(_, _) { Series.run_next returned _ }
  claim before beat_csv.add_rows(_, name, beat) {
    any Series.run_next(state) returned outcome {
      identical(beat, outcome.settled) and state.rows.last() is some(row) and name == row.name
    }
  }

  // With --summary or without, a CSV that's asked for gets every beat that settled.
  claim if succeeds and options.csv is not none {
    any summary.text(_, rows) returned _ {
      beat_csv.add_rows.calls.size == rows.count(row => row.findings is not none)
        and (beat_csv.add_rows never called or save_csv returned _)
    }
  }

  // With --summary, the table is all that's printed.
  claim never uses Stdout except [print_part, save_csv]
  claim if succeeds and options.summary {
    print_part.calls.size == 1
      and any summary.text(_, _) returned shown { print_part(shown) returned _ }
  }

  // Even with no reports, a miss doesn't hide that settings were passed over.
  claim if succeeds and options.summary {
    any summary.text(_, rows) returned _ { has_warned_of_passing_over(rows) }
  }

  claim if succeeds {
    any summary.text(_, rows) returned _ { is_exit_code_of(result.code, rows) }
  }

  var progress = Series(rig, options.as_set), samples = beat_csv.start(is_series: true)
  for index in 0..rig.conditions().size {
    invariant progress.rows.size == index and identical(progress.rig, rig)
    invariant if options.summary { print_part.calls.size == 0 }
    invariant if options.summary { has_warned_of_passing_over(progress.rows) }
    invariant if options.csv is not none {
      beat_csv.add_rows.calls.size == progress.rows.count(row => row.findings is not none)
    }

    name = progress.next_condition().name
    settled = if options.summary {
      run_without_report(edit progress)
    } else {
      run_with_report(edit progress)
    }

    if options.csv is not none and settled is some(beat) {
      beat_csv.add_rows(edit samples, name, beat)
    }
  }

  print_part(summary.text(rig.knobs, progress.rows))
  if options.csv is some(file) and progress.rows.any(row => row.findings is not none) {
    save_csv(file.path(), samples.take_text())
  }

  series_exit(progress.rows)
}

fn run(options: Options) -> Exit {
  // What's run is the rig that was asked for.
  claim run_single.calls.size + run_series.calls.size <= 1
  claim before run_single(rig, asked) {
    identical(asked, options) and any requested_rig(_) returned given { identical(rig, given) }
  }

  claim before run_single(rig, _) { rig.conditions().is_empty() and not options.summary }
  claim before run_series(rig, asked) {
    identical(asked, options) and any requested_rig(_) returned given { identical(rig, given) }
  }

  claim if succeeds {
    (any run_single(_, _) returned exit { result == exit })
      or any run_series(_, _) returned exit { result == exit }
  }

  // The only file that's written is the CSV, once it's been found not to be the rig file.
  claim never uses files except [files.read, io.save_or_print]
  claim before io.save_or_print(out, _) {
    out is some(path)
      and options.csv is some(file)
      and identical(path, file.path())
      and io.is_same_file(path, options.rig_file.path()) returned false
  }

  rig = requested_rig(options)
  protect_rig_file(options)
  if rig.conditions().is_empty() { run_single(rig, options) } else { run_series(rig, options) }
}

fn main() -> u8 {
  claim every run(_) returned exit { result == exit.code }
  claim never uses files except [files.read, run]

  options = cli.read<Options>("valvebench", reject_repeats: true) catch e { return cli.report(e) }
  exit = run(options) catch e {
    return io.report(e.exit.code, "valvebench: {system.unquoted_line(e.message)}")
  }

  exit.code
}
