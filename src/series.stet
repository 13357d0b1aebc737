// Runs a rig's conditions in order, carrying the knobs' positions from each one to the next.
import ./outcomes { Outcome }
import ./rig { Rig }

// Only `clicks` is carried forward, so no condition can pick up another's fields.
pub type Series {
  pub readonly rig: Rig,
  pub readonly as_set: Bool,
  pub readonly clicks: List<Int>,  // where the knobs are now
  pub readonly done: Size,
}

pub fn Series.new(start: Rig, as_set: Bool) -> Series {
  Series { rig: start, as_set, clicks: start.knobs.map(knob => knob.click), done: 0 }
}

// Fails if the condition doesn't settle, which turns no knob. The series can still go on.
pub fn Series.run_next(edit self) -> Outcome {
  require @done < @rig.conditions().size

  start = @rig.under(@rig.conditions()[@done]).with_clicks(@clicks)
  @done += 1
  outcome = outcomes.run(start, @as_set)
  @clicks = outcome.knobs.map(knob => knob.click)
  outcome
}
