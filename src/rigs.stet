// The rig file, which describes the bench and where its knobs are now.
import format
import json { Json }
import scan
import ./circuits { Circuit, SamplesPerBeat, Section }
import ./knobs { Dial, Knob, Position, Reach, Setting, setting_of }
import ./parts { Chamber, Fluid, NonNegative, Positive, Tube, Valve }
import ./settling { BeatCount, SettledBeat }
import ./stroke
import ./targets { Target, Targets }

// A number, or the name of the knob that sets it.
type Amount = fixed(json.Number) | knob(Text)

type Rate = F64 where 0.0 < it <= 10_000.0, "must be above 0, and at most 10000"
type Sections = List<SectionEntry> where it.size > 0, "needs at least one section"

data Piston { beats_per_minute: Rate, stroke_ml: Amount, shape: stroke.Shape }

// An entry is a part as the file writes it, where a knob may stand for a number.
data ChamberEntry { air_ml: Amount = :fixed(json.Number.from_int(0)), wall_ml_per_mmhg: Positive }

data SectionEntry {
  chamber: ChamberEntry,
  tube: Tube,
  resistance_mmhg_s_per_ml: Amount = :fixed(json.Number.from_int(0)),
}

data KnobEntry { at: Position, dial: format.Flat<Dial> }

type ConditionName = Text
  where is_condition_name(it),
    "must be ASCII letters, digits, '.', '-' and '_', and start with a letter or a digit"

// One test of a series. Each field that it has replaces the rig's own.
pub data Condition {
  name: ConditionName,
  beats_per_minute: Rate? = none,
  shape: stroke.Shape? = none,
  targets: Targets? = none,
  samples_per_beat: SamplesPerBeat? = none,
}

type Conditions = List<Condition> where it.size > 0, "needs at least one condition"

data RigFile {
  fluid: Fluid = Fluid {},
  piston: Piston,
  reservoir_mmhg: NonNegative,
  inlet: Valve,
  pump_chamber: ChamberEntry,
  valve: Valve,
  sections: Sections,
  knobs: List<KnobEntry> = [],
  targets: Targets = [],
  samples_per_beat: SamplesPerBeat = 4000,
  max_beats: BeatCount = 500,
  conditions: Conditions? = none,
}

Amount is Json { tag = :untagged }
Condition is Json { null_is_none = false }
RigFile is Json { null_is_none = false }

// Every amount in `file` names a knob that exists, and is in range at all of that knob's positions.
pub type Rig { file: RigFile, pub readonly knobs: List<Knob> }

pub data Invalid { message: Text }

// Somewhere in the file that an amount is used, and the unit that it's in.
data Use { path: Text, amount: Amount, unit: Text, may_be_zero: Bool = true }

pub fn parse(text: Str) -> Rig {
  file = json.decode_strict<RigFile>(text, accepts_non_finite: false) catch e {
    offset = e.offset else fail Invalid { message: "{e}" }
    fail Invalid { message: "line {scan.position(text, offset).line}: {e}" }
  }

  var knobs = List<Knob>()
  for entry in file.knobs {
    dial = entry.dial.value
    if find_knob(knobs, dial.name) is not none {
      fail Invalid { message: "two knobs are named {dial.name}" }
    }

    knobs.push(knob_at(dial, entry.at))
  }

  uses = file.uses()
  for use in uses { use.check(knobs) }
  for knob in knobs { check_driven(knob.dial.name, uses) }
  var names = Set<Text>()
  for condition in file.conditions else [] {
    if names.has(condition.name) {
      fail Invalid { message: "two conditions are named {condition.name}" }
    }

    names.add(condition.name)
  }

  Rig { file, knobs }
}

// Moves a knob by hand, which a lock doesn't prevent.
pub fn Rig.set(edit self, name: Str, position: Position) {
  index = find_knob(@knobs, name) else fail Invalid { message: "there's no knob named {name}" }
  @knobs[index] = knob_at(@knobs[index].dial, position)
}

// Whether `after` is `before` with nothing changed but the positions of unlocked knobs.
pub spec fn is_turned_from(after: Rig, before: Rig) -> Bool {
  identical(after.file, before.file)
    and after.knobs.size == before.knobs.size
    and every i in 0..before.knobs.size { is_same_knob(after.knobs[i], before.knobs[i]) }
}

spec fn is_same_knob(after: Knob, before: Knob) -> Bool {
  identical(after.dial, before.dial) and (not before.dial.locked or after.click == before.click)
}

pub fn Rig.setting(self) -> Setting { setting_of(@knobs) }

pub fn Rig.reaches(self) -> List<Reach> {
  claim result.size == @knobs.size and every i, knob in @knobs { result[i] == knob.reach() }

  @knobs.map(knob => knob.reach())
}

// Each click has to be within its knob's reach.
pub fn Rig.with_setting(self, setting: Setting) -> Rig {
  require setting.size == @knobs.size

  claim is_turned_from(result, self)
  claim every i in 0..setting.size { result.knobs[i].click == setting[i] }

  var turned = @knobs
  for i, edit knob in turned { knob.turn_to(setting[i]) }
  Rig { file: @file, knobs: turned }
}

// There are none in a plain rig file.
pub fn Rig.conditions(self) -> [Condition] { @file.conditions else [] }

// Whether `plain` has each field that the condition gives, and all else from `whole`.
pub spec fn is_under(plain: Rig, whole: Rig, condition: Condition) -> Bool {
  (file, own) = (plain.file, whole.file)
  identical(plain.knobs, whole.knobs)
    and identical(
      file.piston.beats_per_minute,
      condition.beats_per_minute else own.piston.beats_per_minute,
    )
    and identical(file.piston.shape, condition.shape else own.piston.shape)
    and identical(file.piston.stroke_ml, own.piston.stroke_ml)
    and identical(file, RigFile {
      ..own,
      piston: file.piston,
      targets: condition.targets else own.targets,
      samples_per_beat: condition.samples_per_beat else own.samples_per_beat,
      conditions: none,
    })
}

// The plain rig that a condition stands for, with the knobs where they are now.
pub fn Rig.under(self, condition: Condition) -> Rig {
  claim is_under(result, self, condition)

  var file = RigFile { ..@file, conditions: none }
  if condition.beats_per_minute is some(rate) { file.piston.beats_per_minute = rate }
  if condition.shape is some(shape) { file.piston.shape = shape }
  if condition.targets is some(wanted) { file.targets = wanted }
  if condition.samples_per_beat is some(count) { file.samples_per_beat = count }
  Rig { file, knobs: @knobs }
}

// The unit of a knob's value.
pub fn Rig.unit(self, knob: Knob) -> Text {
  uses = @file.uses()
  (uses.first_where(use => use.is_set_by(knob.dial.name)) else panic("every knob is used")).unit
}

pub fn Rig.circuit(self) -> Circuit {
  Circuit {
    fluid: @file.fluid,
    beats_per_minute: @file.piston.beats_per_minute,
    shape: @file.piston.shape,
    stroke_ml: @value(@file.piston.stroke_ml),
    reservoir_mmhg: @file.reservoir_mmhg,
    inlet: @file.inlet,
    pump: @chamber(@file.pump_chamber),
    valve: @file.valve,
    sections: @file.sections.map(section => Section {
      chamber: @chamber(section.chamber),
      tube: section.tube,
      resistance: @value(section.resistance_mmhg_s_per_ml),
    }),
    samples_per_beat: @file.samples_per_beat,
  }
}

pub fn Rig.targets(self) -> [Target] { @file.targets }

pub fn Rig.max_beats(self) -> BeatCount { @file.max_beats }

pub fn Rig.settle(self) -> SettledBeat {
  claim if succeeds {
    identical(result.circuit, @circuit()) and result.number <= @file.max_beats
  }

  claim if fails {
    every number in 1..=@file.max_beats { not settling.repeats_at(@circuit(), number) }
  }

  settling.settle(@circuit(), @file.max_beats)
}

fn Rig.chamber(self, chamber: ChamberEntry) -> Chamber {
  Chamber { air_ml: @value(chamber.air_ml), wall_ml_per_mmhg: chamber.wall_ml_per_mmhg }
}

fn Rig.value(self, amount: Amount) -> F64 {
  match amount {
    :fixed(number) => number.float() else panic("parse read every number")
    :knob(name) => @knobs[find_knob(@knobs, name) else panic("parse found every knob")].value()
  }
}

fn is_condition_name(name: Str) -> Bool {
  name.bytes.first() is some(first)
    and (first.is_letter() or first.is_digit())
    and name.bytes.all(byte => byte.is_letter() or byte.is_digit() or byte is '.' | '-' | '_')
}

fn find_knob(all: [Knob], name: Str) -> Size? { all.find_where(knob => knob.dial.name == name) }

fn knob_at(dial: Dial, position: Position) -> Knob {
  Knob(dial, position) catch e { fail Invalid { message: e.message() } }
}

fn RigFile.uses(self) -> List<Use> {
  var uses: List<Use> = [
    Use {
      path: "piston.stroke_ml",
      amount: @piston.stroke_ml,
      unit: "mL stroke",
      may_be_zero: false,
    },
    Use { path: "pump_chamber.air_ml", amount: @pump_chamber.air_ml, unit: "mL air" },
  ]
  for i, section in @sections {
    air = section.chamber.air_ml
    resistance = section.resistance_mmhg_s_per_ml
    uses.push(Use { path: "sections[{i}].chamber.air_ml", amount: air, unit: "mL air" })
    uses.push(Use {
      path: "sections[{i}].resistance_mmhg_s_per_ml",
      amount: resistance,
      unit: "mmHg s/mL",
    })
  }

  uses
}

fn Use.is_set_by(self, name: Str) -> Bool { @amount is :knob(own) and own == name }

fn Use.check(self, all: [Knob]) {
  rule = if @may_be_zero { "can't be negative" } else { "must be above 0" }
  match @amount {
    :fixed(number) => {
      value = number.float() else fail Invalid { message: "{@path} is too large" }
      if not @allows(value) { fail Invalid { message: "{@path} {rule}" } }
    }
    :knob(name) => {
      index = find_knob(all, name)
        else fail Invalid { message: "{@path}: there's no knob named {name}" }
      if not all[index].dial.calibration.all(mark => @allows(mark.1)) {
        fail Invalid { message: "{@path} {rule}, at every position of the knob {name}" }
      }
    }
  }
}

fn Use.allows(self, value: F64) -> Bool { value > 0.0 or (@may_be_zero and value == 0.0) }

// One knob may drive several parts, such as two linked chambers, as long as they're of one kind.
fn check_driven(name: Str, uses: [Use]) {
  driven = uses.filter(use => use.is_set_by(name))
  first = driven.first() else fail Invalid { message: "nothing uses the knob {name}" }
  if driven.first_where(use => use.unit != first.unit) is some(other) {
    fail Invalid { message: "the knob {name} can't set both {first.path} and {other.path}" }
  }
}
