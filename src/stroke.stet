// The shape of the piston's stroke: how far it has traveled at each moment of a beat.
import json { Json }
import math { pi }

// Times are fractions of a beat, and travel is a fraction of the stroke.
pub type Shape = sine(Sine) | points(Points)

pub Shape is Json { tag = :untagged }

// A half sine wave of flow out, and then another back in.
pub data Sine { systole: F64 } where 0.0 < systole < 1.0, "systole must be between 0 and 1"

// A drawn stroke, as pairs of time and travel. It ends where it began, so beats can repeat.
pub type Points = List<(F64, F64)>
  where is_stroke(it),
    "must run from [0, 0] to [1, 0], with rising times, and travel from 0 to 1 that reaches 1"

fn is_stroke(points: [(F64, F64)]) -> Bool {
  points.first() == (0.0, 0.0)
    and points.last() == (1.0, 0.0)
    and (every i in 1..points.size { points[i - 1].0 < points[i].0 })
    and points.all(point => 0.0 <= point.1 <= 1.0)
    and points.any(point => point.1 == 1.0)
}

pub fn Shape.travel(self, time: F64) -> F64 {
  require 0.0 <= time <= 1.0

  match self {
    :sine(sine) => sine_travel(sine.systole, time)
    :points(points) => drawn_travel(points, time)
  }
}

fn sine_travel(systole: F64, time: F64) -> F64 {
  progress = if time < systole { time / systole } else { (1.0 - time) / (1.0 - systole) }
  (1.0 - (pi * progress).cos()) / 2.0
}

// Joins the points with a monotone cubic. Straight lines would make the flow jump at every point
// and set the rig ringing, and an ordinary spline would overshoot the stroke.
fn drawn_travel(points: Points, time: F64) -> F64 {
  end = min(points.partition_point(point => point.0 <= time), points.size - 1)
  (start_time, start_travel) = points[end - 1]
  (end_time, end_travel) = points[end]
  span = end_time - start_time
  done = (time - start_time) / span
  left = 1.0 - done
  bend = span * done * left * (left * speed_at(points, end - 1) - done * speed_at(points, end))
  start_travel + (end_travel - start_travel) * done * done * (3.0 - 2.0 * done) + bend
}

// The harmonic mean of the slopes on each side. The piston is at rest wherever it turns around,
// which includes both ends of the beat.
fn speed_at(points: Points, index: Int) -> F64 {
  if index == 0 or index == points.size - 1 { return 0.0 }
  before = slope(points[index - 1], points[index])
  after = slope(points[index], points[index + 1])
  if before * after <= 0.0 { 0.0 } else { 2.0 / (1.0 / before + 1.0 / after) }
}

fn slope(from: (F64, F64), to: (F64, F64)) -> F64 { (to.1 - from.1) / (to.0 - from.0) }
