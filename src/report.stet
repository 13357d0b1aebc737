// The sections of one run's report.
import unicode
import ./knobs { position_text }
import ./logbook { Coverage }
import ./phases
import ./plot { Trace }
import ./readings { Reading, Readings }
import ./rigs { Rig }
import ./rounding { fixed }
import ./settling { SettledBeat }
import ./targets { Verdict }

// `before` is the rig as the technician has it now.
pub fn settings(before: Rig, after: Rig) -> Text {
  if after.knobs.is_empty() { return section("Settings", "The rig has no knobs.") }
  var rows: List<List<Text>> = [["knob", "position", "gives"]]
  for index, knob in after.knobs {
    was = before.knobs[index].position()
    remark = if knob.dial.locked {
      "locked"
    } else if was != knob.position() {
      "turn from {position_text(was)}"
    } else {
      ""
    }

    value = "{fixed(knob.value(), 3).without_trailing_zeros()} {after.unit(knob)}"
    rows.push([knob.dial.name, position_text(knob.position()), value, remark])
  }

  section("Settings", unicode.format_table(rows, [:left, :right]))
}

// `coverage` is none if there was no search.
pub fn verdicts(all: [Verdict], coverage: Coverage?) -> Text {
  // The notes on a search come with every miss, and never without one.
  claim before coverage_notes(shown) {
    coverage == shown and all.any(verdict => not verdict.is_met)
  }

  claim if coverage is not none and all.any(verdict => not verdict.is_met) { coverage_notes called }

  if all.is_empty() { return section("Targets", "The rig has no targets.") }
  var rows: List<List<Text>> = [["target", "wanted", "+/-", "got"]]
  for verdict in all {
    target = verdict.target
    off = verdict.got - target.value
    outcome = if verdict.is_met {
      "met"
    } else {
      "MISSED: {off.abs()} too {if off > 0 { "high" } else { "low" }}"
    }

    rows.push([
      target.of.reading.label,
      "{target.value}",
      "{target.tolerance}",
      "{verdict.got}",
      target.of.reading.unit,
      outcome,
    ])
  }

  missed = targets.count_missed(all)
  title = if missed == 0 { "Targets: all met" } else { "Targets: {missed} of {all.size} MISSED" }
  var body = unicode.format_table(rows, [:left, :right, :right, :right])
  if missed > 0 and coverage is some(searched) { body.add(coverage_notes(searched)) }
  section(title, body)
}

fn coverage_notes(coverage: Coverage) -> Text {
  extent = if coverage.is_complete {
    "Every setting of the unlocked knobs was tried."
  } else {
    "There are too many settings to try them all, so a better one may exist."
  }

  if not coverage.has_unsettled { return extent }
  "{extent}\nSome settings were passed over, because the rig didn't settle there."
}

pub fn step_warning(doubts: [Text]) -> Text {
  section("WARNING: the time step may be too long, so raise samples_per_beat", doubts.join("\n"))
}

const measured: List<Reading> = [
  :systolic_mmhg,
  :diastolic_mmhg,
  :mean_mmhg,
  :output_l_per_min,
  :mean_drop_mmhg,
  :peak_drop_mmhg,
  :rms_ml_per_s,
  :orifice_cm2,
  :regurgitant_percent,
]

pub fn measurements(settled: SettledBeat, found: Readings) -> Text {
  var rows = List<List<Text>>()
  for reading in measured {
    if reading.printed(found) is some(value) {
      rows.push([reading.label, value, reading.unit])
    } else if reading is :mean_drop_mmhg {
      // This row also stands for the peak drop, the RMS flow and the orifice area.
      rows.push(["pressure drop", "none", "(no water was pushed through the valve)"])
    }
  }

  title = "Measurements (beat {settled.number}, which agrees with the one before)"
  section(title, unicode.format_table(rows, [:left, :right]))
}

pub fn volumes(settled: SettledBeat, found: Readings) -> Text {
  // The leakage is marked just when the leaflets are off their seat in every sample.
  claim before unicode.format_table(rows, _) {
    rows.size > 3
      and rows[3].first() == "leakage"
      and (rows[3].get(4) == "NOT MEASURED: the valve never seats")
        == every sample in settled.beat.samples { sample.opening > 0.0 }
  }

  step_ms = settled.circuit.step_seconds() * 1000.0
  tallies = found.tallies
  var leakage = volume_row("leakage", :leakage_ml, found, tallies.leakage.samples, step_ms)
  if phases.never_seats(settled.beat.samples) {
    leakage.push("NOT MEASURED: the valve never seats")
  }

  rows: List<List<Text>> = [
    ["phase", "mL", "ms", "samples"],
    volume_row("forward", :forward_ml, found, tallies.forward.samples, step_ms),
    volume_row("closing", :closing_ml, found, tallies.closing.samples, step_ms),
    leakage,
    volume_row("net forward", :net_forward_ml, found, settled.beat.samples.size, step_ms),
  ]
  section("Volumes per beat", unicode.format_table(rows, [:left, :right, :right, :right]))
}

fn volume_row(
  phase: Str,
  volume: Reading,
  found: Readings,
  samples: Int,
  step_ms: F64,
) -> List<Text> {
  ml = volume.printed(found) else panic("every beat has its volumes")
  [phase, ml, fixed(F64(samples) * step_ms, 1), "{samples}"]
}

pub fn waveforms(settled: SettledBeat) -> Text {
  samples = settled.beat.samples
  upstream = Trace { mark: '.', values: samples.map(sample => sample.upstream_mmhg) }
  downstream = Trace { mark: '#', values: samples.map(sample => sample.downstream_mmhg) }
  flow = Trace { mark: '*', values: samples.map(sample => sample.flow_ml_per_s) }
  letters = phases.classify(samples).map(phase => Text(phase.letter))
  footer =
    plot.strip("phase", letters) + plot.time_axis(60_000.0 / settled.circuit.beats_per_minute)
  pressures = section(
    "Pressure in mmHg (. upstream of the valve, # downstream)",
    plot.chart([upstream, downstream], 20) + footer,
  )
  flows = section(
    "Flow through the valve in mL/s (F forward, C closing, L leakage)",
    plot.chart([flow], 16) + footer,
  )
  "{pressures}\n{flows}"
}

pub fn section(title: Str, body: Str) -> Text {
  "{title}\n" + body.lines().map(line => "  {line.trim_end()}\n").join("")
}
