// Runs a rig's conditions in order, carrying the knobs' positions from each one to the next.
import ./outcomes { Outcome }
import ./rig { Rig }
import ./summary { Row }

// Only `clicks` is carried forward, so no condition can pick up another's fields.
pub type Series {
  pub readonly rig: Rig,
  pub readonly as_set: Bool,
  pub readonly clicks: List<Int>,  // where the knobs are now
  pub readonly rows: List<Row>,    // one for each condition that has been run
}

pub fn Series.new(start: Rig, as_set: Bool) -> Series {
  Series { rig: start, as_set, clicks: start.knobs.map(knob => knob.click), rows: [] }
}

// Fails if the condition doesn't settle, which turns no knob. The series can still go on.
pub fn Series.run_next(edit self) -> Outcome {
  require @rows.size < @rig.conditions().size

  condition = @rig.conditions()[@rows.size]
  outcome = outcomes.run(@rig.under(condition).with_clicks(@clicks), @as_set) catch e {
    @rows.push(Row { name: condition.name, findings: none })
    fail e
  }

  @rows.push(Row { name: condition.name, findings: outcome.findings })
  @clicks = outcome.findings.knobs.map(knob => knob.click)
  outcome
}
