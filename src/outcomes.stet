// One run of a rig, from the search for its settings to the text of its report.
import ./accuracy
import ./knobs { Knob }
import ./logbook { Coverage }
import ./phases
import ./readings { Readings }
import ./report
import ./rigs { Rig }
import ./settling { SettledBeat }
import ./targets { Verdict }
import ./tuning

// What a report says, without the beat's samples, which are too many to keep through a series.
pub data Findings {
  knobs: List<Knob>,
  readings: Readings,
  verdicts: List<Verdict>,
  coverage: Coverage?,  // none if there was no search
  never_seats: Bool,
  has_warning: Bool,
}

pub data Outcome { report: Text, settled: SettledBeat, findings: Findings }

// Whether this is the beat that the rig settles to, at the settings in the report.
spec fn is_at_reported_settings(beat: SettledBeat) -> Bool {
  any report.settings(_, reported) returned _ {
    reported.settle() returns settled and identical(beat, settled)
  }
}

spec fn is_honest_at_reported_settings(warning: [Text]) -> Bool {
  any report.settings(_, reported) returned _ {
    reported.settle() returns settled
      and accuracy.is_honest_warning(warning, settled, reported.max_beats(), reported.targets())
  }
}

// Fails if the rig doesn't settle. With `as_set`, it turns no knobs.
pub fn run(rig: Rig, as_set: Bool) -> Outcome {
  // There's one set of settings, and it's the rig as it was given, with only unlocked knobs turned.
  claim report.settings.calls.size <= 1
  claim before report.settings(was, reported) {
    identical(was, rig)
      and rigs.is_turned_from(reported, was)
      and (not as_set or identical(reported, was))
  }

  // Every number and verdict is for those settings.
  claim before report.verdicts(shown, _) {
    any report.settings(_, reported) returned _ {
      reported.settle() returns settled
        and identical(shown, targets.judge(reported.targets(), readings.measure(settled)))
    }
  }

  // What's said of the search comes from the one that chose those settings.
  claim before tuning.tune(from) { identical(from, rig) }
  claim before report.verdicts(_, coverage) {
    if as_set {
      coverage is none
    } else {
      any tuning.tune(_) returned search {
        coverage == search.coverage
          and any report.settings(_, reported) returned _ { identical(reported, search.rig) }
      }
    }
  }

  claim before report.measurements(beat, shown) {
    is_at_reported_settings(beat) and identical(shown, readings.measure(beat))
  }

  claim before report.volumes(beat, shown) {
    is_at_reported_settings(beat) and identical(shown, readings.measure(beat))
  }

  claim before report.waveforms(beat) { is_at_reported_settings(beat) }
  claim if succeeds { is_at_reported_settings(result.settled) }

  // The warning, or the lack of one, is honest about the verdicts at a much shorter time step.
  claim if succeeds and report.step_warning never called { is_honest_at_reported_settings([]) }
  claim before report.step_warning(shown) { is_honest_at_reported_settings(shown) }

  // The findings are what the report was given, so a summary can't say anything else.
  claim if succeeds {
    kept = result.findings
    (any report.settings(_, reported) returned _ { identical(kept.knobs, reported.knobs) })
      and (any report.verdicts(shown, _) returned _ { identical(kept.verdicts, shown) })
      and (any report.verdicts(_, coverage) returned _ { kept.coverage == coverage })
      and identical(kept.readings, readings.measure(result.settled))
      and kept.has_warning == (report.step_warning called)
      and kept.never_seats == every sample in result.settled.beat.samples { sample.opening > 0.0 }
  }

  tuned: tuning.Tuned? = if as_set { none } else { tuning.tune(rig) }
  reported = tuned?.rig else rig
  settled = reported.settle()
  found = readings.measure(settled)
  verdicts = targets.judge(reported.targets(), found)
  var sections: List<Text> = [
    report.settings(rig, reported),
    report.verdicts(verdicts, tuned?.coverage),
    report.measurements(settled, found),
    report.volumes(settled, found),
    report.waveforms(settled),
  ]
  doubts = accuracy.doubts(settled, reported.max_beats(), reported.targets())
  if not doubts.is_empty() { sections.insert(0, report.step_warning(doubts)) }
  findings = Findings {
    knobs: reported.knobs,
    readings: found,
    verdicts,
    coverage: tuned?.coverage,
    never_seats: phases.never_seats(settled.beat.samples),
    has_warning: not doubts.is_empty(),
  }

  Outcome { report: sections.join("\n"), settled, findings }
}

pub fn Findings.has_miss(self) -> Bool { targets.count_missed(@verdicts) > 0 }

// Whether the search ended in a miss after it had passed over settings that didn't settle.
pub fn Findings.passed_over_and_missed(self) -> Bool {
  @has_miss() and @coverage is some(searched) and searched.has_unsettled
}
