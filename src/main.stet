// The command line, the files and the exit codes. No other module reaches outside the program.
import cli
import io
import system
import ./accuracy
import ./knobs { Position }
import ./readings
import ./report
import ./rig { Rig }
import ./settling { SettledBeat }
import ./targets
import ./tuning

// Simulates a heart valve test rig, and finds the knob positions that meet its targets.
data Options {
  rig_file: cli.File,
  as_set: Bool,       // measure the rig as it's set, and turn no knobs
  moves: List<Text>,  // put a knob at a position first
  csv: cli.File?,     // save every sample of the measured beat
}

Options is cli.Cli {
  rig_file as "RIG", moves as "--set KNOB=POSITION", csv as "--csv FILE"
}

table Trouble | exit_code: u8 {
  bad_input   | 2
  unsettled   | 3
  output_lost | 4
}

data Failure { trouble: Trouble, message: Text }

fn read_rig(options: Options) -> Rig {
  text = io.read_text(options.rig_file.path()) catch e {
    fail Failure { trouble: :bad_input, message: "{e}" }
  }

  var bench = rig.parse(text) catch e { fail Failure { trouble: :bad_input, message: e.message } }
  for move in options.moves {
    (name, digits) = move.cut_last('=')
    position = read_position(digits)
      else fail Failure { trouble: :bad_input, message: "--set {move}: expected KNOB=POSITION" }
    bench.set(name, position) catch e { fail Failure { trouble: :bad_input, message: e.message } }
  }

  bench
}

fn read_position(digits: Str?) -> Position? { Position.of(try knobs.Number.read(try digits)) }

fn protect_rig_file(options: Options) {
  csv = options.csv else return
  is_same = io.is_same_file(csv.path(), options.rig_file.path()) catch e {
    fail Failure { trouble: :bad_input, message: "{e}" }
  }

  if is_same {
    fail Failure { trouble: :bad_input, message: "--csv would overwrite the rig file" }
  }
}

// Whether this is the beat that the rig settles to, at the settings in the report.
spec fn is_at_reported_settings(beat: SettledBeat) -> Bool {
  any report.settings(_, bench) returned _ {
    bench.settle() returns settled and identical(beat, settled)
  }
}

fn run(options: Options) -> u8 {
  // There's one set of settings, and it's the rig as it was read, with only unlocked knobs turned.
  claim report.settings.calls.size <= 1
  claim before report.settings(was, bench) {
    (any read_rig(_) returned given { identical(was, given) })
      and rig.is_same_bench(bench, was)
      and (not options.as_set or identical(bench, was))
  }

  // Every number and verdict is for those settings.
  claim before report.verdicts(shown, _) {
    any report.settings(_, bench) returned _ {
      bench.settle() returns settled
        and identical(shown, targets.judge(bench.targets(), readings.measure(settled)))
    }
  }

  // What's said of the search comes from the one that chose those settings.
  claim before report.verdicts(_, coverage) {
    if options.as_set {
      coverage is none
    } else {
      any tuning.tune(_) returned search {
        coverage == search.coverage
          and any report.settings(_, bench) returned _ { identical(bench, search.rig) }
      }
    }
  }

  claim before report.measurements(beat, shown) {
    is_at_reported_settings(beat) and identical(shown, readings.measure(beat))
  }

  claim before report.volumes(beat, shown) {
    is_at_reported_settings(beat) and identical(shown, readings.measure(beat))
  }

  claim before report.waveforms(beat) { is_at_reported_settings(beat) }
  claim before report.samples_csv(beat) { is_at_reported_settings(beat) }

  // With no warning, a much shorter time step gives the same verdicts.
  claim if succeeds {
    report.step_warning called or any report.settings(_, bench) returned _ {
      bench.settle() returns settled
        and accuracy.keeps_verdicts(settled, bench.max_beats(), bench.targets())
    }
  }

  // The only file that's written is the CSV, once it's been found not to be the rig file.
  claim never uses files except [files.read, io.save_or_print]
  claim before io.save_or_print(out, _) {
    out is some(path)
      and options.csv is some(file)
      and identical(path, file.path())
      and io.is_same_file(path, options.rig_file.path()) returned false
  }

  claim if succeeds {
    any report.verdicts(shown, _) returned _ {
      result == if shown.all(verdict => verdict.is_met) { 0 } else { 1 }
    }
  }

  start = read_rig(options)
  protect_rig_file(options)
  tuned: tuning.Tuned? = if options.as_set { none } else { tuning.tune(start) }
  bench = tuned?.rig else start
  settled = bench.settle() catch e {
    fail Failure { trouble: :unsettled, message: "the rig didn't settle: {e.message()}" }
  }

  found = readings.measure(settled)
  verdicts = targets.judge(bench.targets(), found)
  var sections: List<Text> = [
    report.settings(start, bench),
    report.verdicts(verdicts, tuned?.coverage),
    report.measurements(settled, found),
    report.volumes(settled, found),
    report.waveforms(settled),
  ]
  doubts = accuracy.doubts(settled, bench.max_beats(), bench.targets())
  if not doubts.is_empty() { sections.insert(0, report.step_warning(doubts)) }
  io.with_stdout(add => add(sections.join("\n"))) catch e {
    fail Failure { trouble: :output_lost, message: "the report is incomplete: {e}" }
  }

  if options.csv is some(file) {
    io.save_or_print(file.path(), add => add(report.samples_csv(settled))) catch e {
      fail Failure { trouble: :output_lost, message: "{e}" }
    }
  }

  if targets.count_missed(verdicts) == 0 { 0 } else { 1 }
}

fn main() -> u8 {
  claim every run(_) returned exit_code { result == exit_code }
  claim never uses files except [files.read, run]

  options = cli.read<Options>("valvebench") catch e { return cli.report(e) }
  run(options) catch e {
    io.report(e.trouble.exit_code, "valvebench: {system.unquoted_line(e.message)}")
  }
}
