// The stages of the search, which guess at settings to try. A poor guess can miss a good setting,
// but can't make the report untrue, since that goes by the logbook.
import random
import ./knobs { Reach, Setting }
import ./logbook { Logbook, Trial }
import ./rigs { Rig }
import ./steering { Lever, dot }

const survey_settings = 40  // how many random settings the survey tries
const survey_starts = 3     // how many of the best it descends from
const hopping_rounds = 4
const balancing_rounds = 4
const max_reweighting = 2.0  // the factor by which one round of balancing may change a weight
const sweep_gaps = 4  // A sweep divides each dial into this many parts.
const sweep_starts = 3  // how many of its best landings it goes on from
const yielding_errors = [1.0, 0.3, 0.0]  // what a target that's given up may still weigh

const max_descent_rounds = 50
const probes_per_dial = 100  // Slopes are measured over this part of a dial, or one click.
const close_enough = 0.01  // a cost at which every error is within a tenth of its tolerance
const worthwhile_gain = 0.001  // the share of the cost that a round has to save
const cautions = [0.001, 0.3, 3.0, 30.0, 300.0]  // as multiples of the cost, from bold to timid

// Every proposal costs a run, so knobs that follow a forced click get just one caution. It's bold
// enough that they make up for the click, but keeps those that barely help from going far.
const following_caution = 0.3

// `reaches` is the rig's own, except while a stage is holding a knob still.
type Search { log: Logbook, reaches: List<Reach> }
  // No stage forgets a setting that was tried, or leaves a knob's reach narrowed.
  claim every method {
    identical(@log.rig, old @log.rig)
      and @reaches == old @reaches
      and every setting, _ in old @log.tried { @log.tried.has(setting) }
  }

// Searches from where the knobs are now, and returns all that was tried.
pub fn run(rig: Rig) -> Logbook {
  claim identical(result.rig, rig)

  var search = Search { log: Logbook(rig), reaches: rig.reaches() }
  search.run_stages()
  search.log
}

// Each stage only runs if the ones before it have left a target missed.
fn Search.run_stages(edit self) {
  weights = List.filled(@log.rig.targets().size, 1.0)

  // Going downhill from where the knobs are is the cheapest, and is usually enough.
  for trial in @log.try_all([@log.rig.setting()]) {
    if trial.missed > 0 { _ = @descend(trial, weights) }
  }

  if weights.is_empty() or @is_done() { return }

  // A small panel needs no more guessing.
  if logbook.every_setting(@reaches) is some(settings) {
    _ = @log.try_all(settings)
    return
  }

  @survey(weights)  // Start afresh from other places.
  stuck = @log.trials().min_by(trial => cost_of(trial, weights)) else return
  nearest = @hop(stuck, weights)  // Get over a coarse knob's clicks.
  @balance(nearest, weights)      // Bring in a target that's only just missed.
  @sweep(nearest, weights)        // Look far along each dial.
  @compromise(nearest)            // Give up some targets, so as to meet the rest.
}

fn Search.is_done(self) -> Bool { @log.trials().any(trial => trial.missed == 0) }

fn weighted_errors(trial: Trial, weights: [F64]) -> List<F64> {
  List.filled_by(trial.errors.size, i => trial.errors[i] * weights[i])
}

// The weighted sum of the squared errors, which the stages try to bring down.
fn cost_of(trial: Trial, weights: [F64]) -> F64 {
  dot(weighted_errors(trial, weights), weighted_errors(trial, weights))
}

// The knobs may start where the rig doesn't settle, or in a hollow that has no answer. So this
// tries settings from all over the panel, and descends from the best few.
fn Search.survey(edit self, weights: [F64]) {
  surveyed = @log.try_all(@scatter()).sorted_by(trial => cost_of(trial, weights))
  for trial in surveyed.first_items(survey_starts) {
    if not @is_done() { _ = @descend(trial, weights) }
  }
}

// The seed is fixed, so that a rig file always gives the same answer.
fn Search.scatter(self) -> List<Setting> {
  var rng = random.new(1)
  List.filled_by(
    survey_settings,
    _ => @reaches.map(((low, high)) => low + rng.below(high - low + 1)),
  )
}

// One click of a coarse knob can be too large a change for the slopes to predict. So this holds
// each knob a little to either side, and lets the others descend from there.
fn Search.hop(edit self, take from: Trial, weights: [F64]) -> Trial {
  var here = from
  for _ in 0..hopping_rounds {
    cost = cost_of(here, weights)
    for index in 0..@reaches.size {
      for probe in @log.try_all(@probes(here.setting, index)) {
        if @is_done() { return here }
        landed = @descend_holding(probe, index, weights)
        if cost_of(landed, weights) < cost_of(here, weights) { here = landed }
      }
    }

    if cost_of(here, weights) > cost * (1.0 - worthwhile_gain) { break }
  }

  here
}

// The least sum of squares can leave one target just outside its tolerance while the others have
// room to spare. So this shifts weight onto whichever are furthest off, and descends again.
fn Search.balance(edit self, from: Trial, take weights: List<F64>) {
  var here = from
  for _ in 0..balancing_rounds {
    if @is_done() { return }

    // The cost squares each weight. Without the root, this would overshoot and swing back and
    // forth. Without the limit, an error near 0 would wipe out its target's weight for good, and a
    // huge one would drown the others.
    for i, edit weight in weights {
      weight *= here.errors[i].abs().sqrt().clamp(1.0 / max_reweighting, max_reweighting)
    }

    here = @descend(here, weights)
  }
}

// The answer can be far along one dial, past settings that are worse than `from`. So this holds
// each knob at stops from one end to the other while the rest descend, and goes on from the best
// few.
fn Search.sweep(edit self, from: Trial, weights: [F64]) {
  var landings = List<Trial>()
  for index in 0..@reaches.size {
    for stop in @stops(from.setting, index) {
      if @is_done() { return }
      for trial in @log.try_all([stop]) { landings.push(@descend_holding(trial, index, weights)) }
    }
  }

  for landed in landings.sorted_by(trial => cost_of(trial, weights)).first_items(sweep_starts) {
    if not @is_done() { @balance(@descend(landed, weights), weights) }
  }
}

// The setting with one knob at evenly spaced clicks. There are none if that knob can't turn.
fn Search.stops(self, setting: Setting, index: Int) -> List<Setting> {
  (low, high) = @reaches[index]
  gaps = min(high - low, sweep_gaps)
  if gaps == 0 { return [] }
  List.filled_by(gaps + 1, stop => {
    var moved = setting
    moved[index] = low + (high - low) * stop / gaps
    moved
  })
}

// A target that's out of reach drags the others off too. So this gives up each target in turn,
// then each pair, and so on, until giving up more couldn't reduce the misses.
fn Search.compromise(edit self, from: Trial) {
  for count in 1..from.errors.size {
    for given_up in choices(from.errors.size, count) {
      if @log.trials().any(trial => trial.missed < count) { return }
      var here = from
      for yielding in yielding_errors {
        weights = List.filled_by(from.errors.size, i => {
          if given_up.has(i) { yielding / max(here.errors[i].abs(), 1.0) } else { 1.0 }
        })

        here = @descend(here, weights)
        if here.missed <= count { break }
      }
    }
  }
}

// Every way to choose `count` of the numbers below `size`.
fn choices(size: Int, count: Int) -> List<List<Int>> {
  if count == 0 { return [[]] }
  if size < count { return [] }
  choices(size - 1, count) + choices(size - 1, count - 1).map(chosen => chosen + [size - 1])
}

// Moves downhill in the weighted sum of squared errors, for as long as that pays.
fn Search.descend(edit self, take from: Trial, weights: [F64]) -> Trial {
  var here = from
  for _ in 0..max_descent_rounds {
    cost = cost_of(here, weights)
    if cost < close_enough { break }
    trials = @log.try_all(@proposals(here, weights))
    next = trials.min_by(trial => cost_of(trial, weights)) else break
    if cost_of(next, weights) > cost * (1.0 - worthwhile_gain) { break }
    here = next
  }

  here
}

// Descends without turning the knob at `index`.
fn Search.descend_holding(edit self, from: Trial, index: Int, weights: [F64]) -> Trial {
  reach = replace(edit @reaches[index], (from.setting[index], from.setting[index]))
  landed = @descend(from, weights)
  @reaches[index] = reach
  landed
}

fn Search.proposals(edit self, here: Trial, weights: [F64]) -> List<Setting> {
  errors = weighted_errors(here, weights)
  cost = cost_of(here, weights)
  levers = @measure_levers(here, weights)
  var moves = cautions.map(caution => steering.steer(errors, levers, caution * cost))

  // Rounding can hide a better setting along a narrow valley. So force each knob one click each
  // way, both with the others following and by itself.
  for index, lever in levers {
    for click in [-1, 1] {
      if not (lever.least <= click <= lever.most) { continue }
      var forced = copy levers
      forced[index] = Lever { ..lever, least: click, most: click }
      moves.push(steering.steer(errors, forced, following_caution * cost))
      moves.push(List.filled_by(levers.size, i => if i == index { click } else { 0 }))
    }
  }

  moves.map(move => List.filled_by(move.size, i => here.setting[i] + move[i]))
}

// Measures each knob's slopes from a probe on either side, or from `here` where a probe fails.
fn Search.measure_levers(edit self, here: Trial, weights: [F64]) -> List<Lever> {
  probes = List.filled_by(@reaches.size, index => @probes(here.setting, index))
  _ = @log.try_all(probes.flat_map(pair => pair))  // This runs them side by side.
  var levers = List<Lever>()
  for index, pair in probes {
    below = @log.try_all(pair[..1]).first() else here
    above = @log.try_all(pair[1..]).first() else here
    clicks = above.setting[index] - below.setting[index]
    slopes = List.filled_by(weights.size, i => {
      if clicks == 0 {
        0.0
      } else {
        weights[i] * (above.errors[i] - below.errors[i]) / F64(clicks)
      }
    })

    (low, high) = @reaches[index]
    click = here.setting[index]
    levers.push(Lever { slopes, least: low - click, most: high - click, span: high - low })
  }

  levers
}

fn Search.probes(self, setting: Setting, index: Int) -> List<Setting> {
  (low, high) = @reaches[index]
  distance = max((high - low) / probes_per_dial, 1)
  var below = setting, above = setting
  below[index] = max(setting[index] - distance, low)
  above[index] = min(setting[index] + distance, high)
  [below, above]
}
