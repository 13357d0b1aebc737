// Searches the knobs' clicks for the setting that best meets the targets. It only proposes: the
// report comes from running the rig again at the setting that's chosen here.
import cores
import random
import ./knobs { Reach, Setting }
import ./readings
import ./rigs { Rig }
import ./steering { Lever, dot }
import ./targets

const max_descent_rounds = 50
const probes_per_dial = 100  // Slopes are measured over this part of a dial, or one click.
const close_enough = 0.01  // a cost at which every error is within a tenth of its tolerance
const worthwhile_gain = 0.001  // the share of the cost that a round has to save
const cautions = [0.001, 0.3, 3.0, 30.0, 300.0]  // as multiples of the cost, from bold to timid
const small_panel = 500  // Up to this many settings, a survey tries them all.
const scattered_settings = 40  // how many it tries on a larger one
const survey_starts = 3
const hopping_rounds = 4
const balancing_rounds = 4
const sweep_gaps = 4                     // A sweep divides each dial into this many parts.
const yielding_errors = [1.0, 0.3, 0.0]  // what a target that's given up may still weigh

// A setting at which the rig settled. Errors are counted in tolerances.
data Trial { setting: Setting, errors: List<F64>, missed: Int }

// A setting maps to none if the rig didn't settle there.
type Search { rig: Rig, reaches: List<Reach>, tried: Map<Setting, Trial?> = Map() }
  claim every setting, trial in @tried { identical(trial, try_setting(@rig, setting)) }

  // No stage forgets a setting that was tried, or leaves a knob's reach narrowed.
  claim every method {
    identical(@rig, old @rig)
      and @reaches == old @reaches
      and every setting, _ in old @tried { @tried.has(setting) }
  }

// Whether a search tried every setting, and whether the rig didn't settle at any that it did try.
pub data Coverage { is_complete: Bool, has_unsettled: Bool }

pub data Tuned { rig: Rig, coverage: Coverage }

spec fn is_within(setting: [Int], reaches: [Reach]) -> Bool {
  setting.size == reaches.size
    and every i, click in setting { reaches[i].0 <= click <= reaches[i].1 }
}

// Returns the rig with its knobs turned. If it already meets its targets, or settles nowhere, it's
// returned as it is.
pub fn tune(rig: Rig) -> Tuned {
  claim rigs.is_turned_from(result.rig, rig)

  // If it says that it tried every setting, it doesn't hide one at which the rig doesn't settle.
  claim if result.coverage.is_complete and not result.coverage.has_unsettled {
    every setting: Setting {
      if is_within(setting, rig.reaches()) { try_setting(rig, setting) is not none }
    }
  }

  // Nor does it hide one that misses fewer targets.
  claim if result.coverage.is_complete {
    every setting: Setting {
      if is_within(setting, rig.reaches()) and try_setting(rig, setting) is some(other) {
        try_setting(rig, result.rig.setting()) is some(chosen) and chosen.missed <= other.missed
      }
    }
  }

  var search = Search { rig, reaches: rig.reaches() }
  search.run(rig.setting())
  coverage = search.coverage()
  best = search.best() else return Tuned { rig, coverage }
  Tuned { rig: rig.with_setting(best.setting), coverage }
}

fn try_setting(rig: Rig, setting: Setting) -> Trial? {
  settled = rig.with_setting(setting).settle() catch _ { return none }
  found = readings.measure(settled)
  Trial {
    setting,
    errors: rig.targets().map(target => target.error(found)),
    missed: targets.count_missed(targets.judge(rig.targets(), found)),
  }
}

fn Trial.weighted(self, weights: [F64]) -> List<F64> {
  List.filled_by(@errors.size, i => @errors[i] * weights[i])
}

fn Trial.cost(self, weights: [F64]) -> F64 { dot(@weighted(weights), @weighted(weights)) }

// Each stage only runs if the ones before it have left a target missed.
fn Search.run(edit self, first: Setting) {
  weights = List.filled(@rig.targets().size, 1.0)
  for trial in @try_all([first]) {
    if trial.missed > 0 { _ = @descend(trial, weights) }
  }

  if weights.is_empty() or @is_done() { return }
  if @every_setting() is some(settings) {
    _ = @try_all(settings)
    return
  }

  surveyed = @try_all(@scatter()).sorted_by(trial => trial.cost(weights))
  for trial in surveyed.first_items(survey_starts) {
    if not @is_done() { _ = @descend(trial, weights) }
  }

  stuck = @trials().min_by(trial => trial.cost(weights)) else return
  nearest = @hop(stuck, weights)
  @balance(nearest, weights)
  @sweep(nearest, weights)
  @compromise(nearest)
}

fn Search.trials(self) -> List<Trial> { @tried.filter_map((_, trial) => trial) }

fn Search.is_done(self) -> Bool { @trials().any(trial => trial.missed == 0) }

// The fewest misses, and then the nearest. Of equals, it's the one that was tried first.
fn Search.best(self) -> Trial? {
  claim if result is some(chosen) { identical(try_setting(@rig, chosen.setting), result) }
  claim every _, trial in @tried {
    if trial is some(other) { result is some(chosen) and chosen.missed <= other.missed }
  }

  trials = @trials()
  fewest = (try trials.min_by(trial => trial.missed)).missed
  trials.filter(trial => trial.missed == fewest).min_by(trial => dot(trial.errors, trial.errors))
}

// This goes by what was tried, so it stays true if a stage is ever made to stop sooner.
fn Search.coverage(self) -> Coverage {
  claim if result.is_complete {
    every setting: Setting {
      if is_within(setting, @reaches) { @tried.has(setting) }
    }
  }

  claim result.has_unsettled == any setting, _ in @tried { try_setting(@rig, setting) is none }

  Coverage {
    is_complete: @every_setting() is some(settings)
      and settings.all(setting => @tried.has(setting)),
    has_unsettled: @tried.any((_, trial) => trial is none),
  }
}

// Returns the trials of those settings that settle.
fn Search.try_all(edit self, settings: [Setting]) -> List<Trial> {
  fresh = Set.of(settings.filter(setting => not @tried.has(setting))).keys()
  rig = @rig
  trials = cores.map(fresh, setting => try_setting(rig, setting))
  for i, setting in fresh { @tried[setting] = trials[i] }
  settings.filter_map(setting => @tried.get(setting) else panic("it was just tried"))
}

// Returns none if there are too many to try.
fn Search.every_setting(self) -> List<Setting>? {
  claim if result is some(all) {
    every setting: Setting {
      if is_within(setting, @reaches) { all.has(setting) }
    }
  }

  var settings: List<Setting> = [[]]
  for at, (low, high) in @reaches {
    invariant every setting: Setting {
      if is_within(setting, @reaches[..at]) { settings.has(setting) }
    }

    if high - low + 1 > small_panel / settings.size { return none }
    settings = with_each_click(settings, low, high)
    prove every setting: Setting {
      if is_within(setting, @reaches[..at + 1]) { settings.has(setting) }
    } by {
      prove is_within(setting[..at], @reaches[..at])
      prove setting == setting[..at] + [setting[at]]
    }
  }

  settings
}

// Extends each setting by one more knob, at each of its clicks.
fn with_each_click(settings: [Setting], low: Int, high: Int) -> List<Setting> {
  claim every first in settings {
    every click in low..=high { result.has(first + [click]) }
  }

  settings.flat_map(first => List.filled_by(high - low + 1, i => first + [low + i]))
}

// The seed is fixed, so that a rig file always gives the same answer.
fn Search.scatter(self) -> List<Setting> {
  var rng = random.new(1)
  List.filled_by(
    scattered_settings,
    _ => @reaches.map(((low, high)) => low + rng.below(high - low + 1)),
  )
}

// One click of a coarse knob can be too large a change for the slopes to predict. So this holds
// each knob a little to either side, and lets the others descend from there.
fn Search.hop(edit self, take from: Trial, weights: [F64]) -> Trial {
  var here = from
  for _ in 0..hopping_rounds {
    cost = here.cost(weights)
    for index in 0..@reaches.size {
      for probe in @try_all(@probes(here.setting, index)) {
        if @is_done() { return here }
        landed = @descend_holding(probe, index, weights)
        if landed.cost(weights) < here.cost(weights) { here = landed }
      }
    }

    if here.cost(weights) > cost * (1.0 - worthwhile_gain) { break }
  }

  here
}

// The least sum of squares can leave one target just outside its tolerance while the others have
// room to spare. So this shifts weight onto whichever are furthest off, and descends again.
fn Search.balance(edit self, from: Trial, take weights: List<F64>) {
  var here = from
  for _ in 0..balancing_rounds {
    if @is_done() { return }

    // The cost squares each weight. Without the root, this would overshoot and swing back and
    // forth.
    for i, edit weight in weights { weight *= here.errors[i].abs().sqrt().clamp(0.5, 2.0) }
    here = @descend(here, weights)
  }
}

// The answer can be far along one dial, past settings that are worse than `from`. So this holds
// each knob at stops from one end to the other while the rest descend, and goes on from the best
// few.
fn Search.sweep(edit self, from: Trial, weights: [F64]) {
  var landings = List<Trial>()
  for index in 0..@reaches.size {
    for stop in @stops(from.setting, index) {
      if @is_done() { return }
      for trial in @try_all([stop]) { landings.push(@descend_holding(trial, index, weights)) }
    }
  }

  for landed in landings.sorted_by(trial => trial.cost(weights)).first_items(survey_starts) {
    if not @is_done() { @balance(@descend(landed, weights), weights) }
  }
}

// The setting with one knob at evenly spaced clicks. There are none if that knob can't turn.
fn Search.stops(self, setting: Setting, index: Int) -> List<Setting> {
  (low, high) = @reaches[index]
  gaps = min(high - low, sweep_gaps)
  if gaps == 0 { return [] }
  List.filled_by(gaps + 1, stop => {
    var moved = setting
    moved[index] = low + (high - low) * stop / gaps
    moved
  })
}

// A target that's out of reach drags the others off too. So this gives up each target in turn,
// then each pair, and so on, until giving up more couldn't reduce the misses.
fn Search.compromise(edit self, from: Trial) {
  for count in 1..from.errors.size {
    for given_up in choices(from.errors.size, count) {
      if @trials().any(trial => trial.missed < count) { return }
      var here = from
      for yielding in yielding_errors {
        weights = List.filled_by(from.errors.size, i => {
          if given_up.has(i) { yielding / max(here.errors[i].abs(), 1.0) } else { 1.0 }
        })

        here = @descend(here, weights)
        if here.missed <= count { break }
      }
    }
  }
}

// Every way to choose `count` of the numbers below `size`.
fn choices(size: Int, count: Int) -> List<List<Int>> {
  if count == 0 { return [[]] }
  if size < count { return [] }
  choices(size - 1, count) + choices(size - 1, count - 1).map(chosen => chosen + [size - 1])
}

// Moves downhill in the weighted sum of squared errors, for as long as that pays.
fn Search.descend(edit self, take from: Trial, weights: [F64]) -> Trial {
  var here = from
  for _ in 0..max_descent_rounds {
    cost = here.cost(weights)
    if cost < close_enough { break }
    trials = @try_all(@proposals(here, weights))
    next = trials.min_by(trial => trial.cost(weights)) else break
    if next.cost(weights) > cost * (1.0 - worthwhile_gain) { break }
    here = next
  }

  here
}

// Descends without turning the knob at `index`.
fn Search.descend_holding(edit self, from: Trial, index: Int, weights: [F64]) -> Trial {
  reach = replace(edit @reaches[index], (from.setting[index], from.setting[index]))
  landed = @descend(from, weights)
  @reaches[index] = reach
  landed
}

fn Search.proposals(edit self, here: Trial, weights: [F64]) -> List<Setting> {
  errors = here.weighted(weights)
  cost = here.cost(weights)
  levers = @measure_levers(here, weights)
  var moves = cautions.map(caution => steering.steer(errors, levers, caution * cost))

  // Rounding can hide a better setting along a narrow valley. So force each knob one click each
  // way, both with the others following and by itself.
  for index, lever in levers {
    for click in [-1, 1] {
      if not (lever.least <= click <= lever.most) { continue }
      var forced = copy levers
      forced[index] = Lever { ..lever, least: click, most: click }
      moves.push(steering.steer(errors, forced, cautions[1] * cost))
      moves.push(List.filled_by(levers.size, i => if i == index { click } else { 0 }))
    }
  }

  moves.map(move => List.filled_by(move.size, i => here.setting[i] + move[i]))
}

// Measures each knob's slopes from a probe on either side, or from `here` where a probe fails.
fn Search.measure_levers(edit self, here: Trial, weights: [F64]) -> List<Lever> {
  probes = List.filled_by(@reaches.size, index => @probes(here.setting, index))
  _ = @try_all(probes.flat_map(pair => pair))  // This runs them side by side.
  var levers = List<Lever>()
  for index, pair in probes {
    below = @try_all(pair[..1]).first() else here
    above = @try_all(pair[1..]).first() else here
    clicks = above.setting[index] - below.setting[index]
    slopes = List.filled_by(weights.size, i => {
      if clicks == 0 {
        0.0
      } else {
        weights[i] * (above.errors[i] - below.errors[i]) / F64(clicks)
      }
    })

    (low, high) = @reaches[index]
    click = here.setting[index]
    levers.push(Lever { slopes, least: low - click, most: high - click, span: high - low })
  }

  levers
}

fn Search.probes(self, setting: Setting, index: Int) -> List<Setting> {
  (low, high) = @reaches[index]
  distance = max((high - low) / probes_per_dial, 1)
  var below = setting, above = setting
  below[index] = max(setting[index] - distance, low)
  above[index] = min(setting[index] + distance, high)
  [below, above]
}
