// Runs a rig's conditions in order, carrying the knobs' positions from each one to the next.
import ./knobs { Setting, setting_of }
import ./outcomes { Outcome }
import ./rigs { Condition, Rig }
import ./summary { Row }

// `rig` stays as it was read, so no condition can pick up another's fields.
pub type Series {
  pub readonly rig: Rig,
  pub readonly as_set: Bool,
  pub readonly setting: Setting,  // where the knobs are now
  pub readonly rows: List<Row>,   // one for each condition that has been run
}
  claim @rows.size <= @rig.conditions().size
  claim every i, row in @rows { row.name == @rig.conditions()[i].name }

pub fn Series.new(rig: Rig, as_set: Bool) -> Series {
  claim result.setting == rig.setting()

  Series { rig, as_set, setting: rig.setting(), rows: [] }
}

pub fn Series.next_condition(self) -> read Condition { @rig.conditions()[@rows.size] }

// Fails if the condition doesn't settle, which turns no knob. The series can still go on.
pub fn Series.run_next(edit self) -> Outcome {
  require @rows.size < @rig.conditions().size

  claim identical(@rig, old @rig) and @as_set == old @as_set

  // The condition is run once, as the plain rig that it stands for, from where the knobs are.
  claim outcomes.run.calls.size == 1
  claim before outcomes.run(given, as_set) {
    was = old self
    as_set == was.as_set
      and identical(
        given,
        was.rig.under(was.rig.conditions()[was.rows.size]).with_setting(was.setting),
      )
  }

  // It gets one row, with what that run found, and the knobs are left at its settings.
  claim @rows.size == old @rows.size + 1 and identical(@rows[..old @rows.size], old @rows[..])
  claim if succeeds {
    (any outcomes.run(_, _) returned outcome { identical(result, outcome) })
      and @rows[old @rows.size].findings is some(findings)
      and identical(findings, result.findings)
      and @setting == setting_of(findings.knobs)
  }

  claim if fails {
    outcomes.run failed _ and @rows[old @rows.size].findings is none and @setting == old @setting
  }

  condition = @next_condition()
  outcome = outcomes.run(@rig.under(condition).with_setting(@setting), @as_set) catch e {
    @rows.push(Row { name: condition.name, findings: none })
    fail e
  }

  @rows.push(Row { name: condition.name, findings: outcome.findings })
  @setting = setting_of(outcome.findings.knobs)
  outcome
}
