// Chooses the setting that best meets the targets, and says how thorough the search was. Both come
// from the logbook of what was tried, so they hold however well or badly the stages guess.
import ./knobs { Setting }
import ./logbook { Coverage, is_within, try_setting }
import ./rigs { Rig }
import ./stages

pub data Tuned { rig: Rig, coverage: Coverage }

// Returns the rig with its knobs turned. If it already meets its targets, or settles nowhere, it's
// returned as it is.
pub fn tune(rig: Rig) -> Tuned {
  claim rigs.is_turned_from(result.rig, rig)

  // If it says that it tried every setting, it doesn't hide one at which the rig doesn't settle.
  claim if result.coverage.is_complete and not result.coverage.has_unsettled {
    every setting: Setting {
      if is_within(setting, rig.reaches()) { try_setting(rig, setting) is not none }
    }
  }

  // Nor does it hide one that misses fewer targets.
  claim if result.coverage.is_complete {
    every setting: Setting {
      if is_within(setting, rig.reaches()) and try_setting(rig, setting) is some(other) {
        try_setting(rig, result.rig.setting()) is some(chosen) and chosen.missed <= other.missed
      }
    }
  }

  log = stages.run(rig)
  coverage = log.coverage()
  best = log.best() else return Tuned { rig, coverage }
  Tuned { rig: rig.with_setting(best.setting), coverage }
}
