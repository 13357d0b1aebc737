// The wanted conditions, and whether a beat meets them.
import json { Json }
import ./readings { Reading, Readings }
import ./rounding { Figure, figure }

type Wanted = Figure where -1_000_000_000 <= it <= 1_000_000_000
type Tolerance = Wanted where it > 0, "must be above 0"

// The readings that a target may be about, by their names in the rig file.
pub table Quantity | reading: Reading {
  systolic_mmhg    | :systolic_mmhg
  diastolic_mmhg   | :diastolic_mmhg
  mean_mmhg        | :mean_mmhg
  output_l_per_min | :output_l_per_min
  forward_ml       | :forward_ml
}

pub data Target { of: Quantity, value: Wanted, tolerance: Tolerance }

pub Target is Json

pub type Targets = List<Target>
  where it.all(target => it.count(other => other.of == target.of) == 1), "names a quantity twice"

pub type Verdict {
  pub readonly target: Target,
  pub readonly got: Figure,
  pub readonly is_met: Bool,
}
  claim @is_met == ((@got.units - @target.value.units).abs() <= @target.tolerance.units)

// What each kind of target is about. It's apart from `Quantity.read`, so that a slip there shows.
pub spec fn is_reading_of(value: F64, quantity: Quantity, found: Readings) -> Bool {
  match quantity {
    :systolic_mmhg => identical(value, found.systolic_mmhg)
    :diastolic_mmhg => identical(value, found.diastolic_mmhg)
    :mean_mmhg => identical(value, found.mean_mmhg)
    :output_l_per_min => identical(value, found.output_l_per_min)
    :forward_ml => identical(value, F64(found.tallies.forward.volume) / 1e9)
  }
}

pub spec fn meets(target: Target, found: Readings) -> Bool {
  (figure(target.of.read(found)).units - target.value.units).abs() <= target.tolerance.units
}

pub fn Quantity.read(self, found: Readings) -> F64 {
  claim is_reading_of(result, self, found)

  @reading.value(found) else panic("every beat has the readings that a target may be about")
}

// How far a reading is above the target, counted in tolerances.
pub fn Target.error(self, found: Readings) -> F64 {
  (@of.read(found) - F64(@value)) / F64(@tolerance)
}

// It goes by the reading as it's printed, so a verdict never contradicts its own line.
pub fn Target.judge(self, found: Readings) -> Verdict {
  claim result.is_met == meets(self, found)

  got = figure(@of.read(found))
  Verdict { target: self, got, is_met: @value - @tolerance <= got <= @value + @tolerance }
}

pub fn judge(targets: [Target], found: Readings) -> List<Verdict> {
  claim result.size == targets.size
  claim every i in 0..targets.size {
    result[i].target == targets[i] and result[i].got == figure(targets[i].of.read(found))
  }

  targets.map(target => target.judge(found))
}

pub fn count_missed(verdicts: [Verdict]) -> Int {
  claim (result == 0) == every verdict in verdicts { verdict.is_met }
  claim result + verdicts.count(verdict => verdict.is_met) == verdicts.size

  verdicts.count(verdict => not verdict.is_met)
}
