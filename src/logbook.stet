// The record of which settings a search has tried, and what the rig did at each. All that a report
// says about the search rests on this, and only this module can write an entry.
import cores
import ./knobs { Reach, Setting }
import ./readings
import ./rigs { Rig }
import ./steering { dot }
import ./targets

const small_panel = 500  // Up to this many settings are few enough to try them all.

// A setting at which the rig settled. Errors are counted in tolerances.
pub data Trial { setting: Setting, errors: List<F64>, missed: Int }

// A setting maps to none if the rig didn't settle there.
pub type Logbook { pub readonly rig: Rig, pub readonly tried: Map<Setting, Trial?> }
  claim every setting, trial in @tried { identical(trial, try_setting(@rig, setting)) }

// Whether a search tried every setting, and whether the rig didn't settle at any that it did try.
pub data Coverage { is_complete: Bool, has_unsettled: Bool }

pub spec fn is_within(setting: [Int], reaches: [Reach]) -> Bool {
  setting.size == reaches.size
    and every i, click in setting { reaches[i].0 <= click <= reaches[i].1 }
}

pub fn Logbook.new(rig: Rig) -> Logbook { Logbook { rig, tried: Map() } }

pub fn try_setting(rig: Rig, setting: Setting) -> Trial? {
  settled = rig.with_setting(setting).settle() catch _ { return none }
  found = readings.measure(settled)
  Trial {
    setting,
    errors: rig.targets().map(target => target.error(found)),
    missed: targets.count_missed(targets.judge(rig.targets(), found)),
  }
}

// Returns the trials of those settings that settle.
pub fn Logbook.try_all(edit self, settings: [Setting]) -> List<Trial> {
  claim identical(@rig, old @rig) and every setting, _ in old @tried { @tried.has(setting) }

  fresh = Set.of(settings.filter(setting => not @tried.has(setting))).keys()
  rig = @rig
  trials = cores.map(fresh, setting => try_setting(rig, setting))
  for i, setting in fresh { @tried[setting] = trials[i] }
  settings.filter_map(setting => @tried.get(setting) else panic("it was just tried"))
}

pub fn Logbook.trials(self) -> List<Trial> { @tried.filter_map((_, trial) => trial) }

// The fewest misses, and then the nearest. Of equals, it's the one that was tried first.
pub fn Logbook.best(self) -> Trial? {
  claim if result is some(chosen) { identical(try_setting(@rig, chosen.setting), result) }
  claim every _, trial in @tried {
    if trial is some(other) { result is some(chosen) and chosen.missed <= other.missed }
  }

  trials = @trials()
  fewest = (try trials.min_by(trial => trial.missed)).missed
  trials.filter(trial => trial.missed == fewest).min_by(trial => dot(trial.errors, trial.errors))
}

// This goes by what was tried, so it stays true if a stage is ever made to stop sooner.
pub fn Logbook.coverage(self) -> Coverage {
  claim if result.is_complete {
    every setting: Setting {
      if is_within(setting, @rig.reaches()) { @tried.has(setting) }
    }
  }

  claim result.has_unsettled == any setting, _ in @tried { try_setting(@rig, setting) is none }

  Coverage {
    is_complete: every_setting(@rig.reaches()) is some(settings)
      and settings.all(setting => @tried.has(setting)),
    has_unsettled: @tried.any((_, trial) => trial is none),
  }
}

// Returns none if there are too many to try.
pub fn every_setting(reaches: [Reach]) -> List<Setting>? {
  claim if result is some(all) {
    every setting: Setting {
      if is_within(setting, reaches) { all.has(setting) }
    }
  }

  var settings: List<Setting> = [[]]
  for at, (low, high) in reaches {
    invariant every setting: Setting {
      if is_within(setting, reaches[..at]) { settings.has(setting) }
    }

    if high - low + 1 > small_panel / settings.size { return none }
    settings = with_each_click(settings, low, high)
    prove every setting: Setting {
      if is_within(setting, reaches[..at + 1]) { settings.has(setting) }
    } by {
      prove is_within(setting[..at], reaches[..at])
      prove setting == setting[..at] + [setting[at]]
    }
  }

  settings
}

// Extends each setting by one more knob, at each of its clicks.
fn with_each_click(settings: [Setting], low: Int, high: Int) -> List<Setting> {
  claim every first in settings {
    every click in low..=high { result.has(first + [click]) }
  }

  settings.flat_map(first => List.filled_by(high - low + 1, i => first + [low + i]))
}
