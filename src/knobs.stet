// Knobs, the positions that they can stop at, and what each position does to the rig.
import json { Json }

pub type Number = Decimal(4)
pub type Position = Number where -1_000_000_000 <= it <= 1_000_000_000
pub type Step = Position where it > 0, "must be above 0"

// Pairs of a position and the value that it gives, in the unit of whatever the knob adjusts.
pub type Calibration = List<(Position, F64)>
  where it.size > 0, "needs at least one position",
    is_in_order(it), "positions must rise, and values must all rise or all fall"

// A knob stops at every `step` from its first calibrated position, up to its last. With no step, it
// stops only at the calibrated positions.
pub data Dial { name: Text, calibration: Calibration, step: Step? = none, locked: Bool = false }

pub Dial is Json

// A dial and where it's set. Its stops are counted in clicks, from 0.
pub type Knob { pub readonly dial: Dial, pub readonly click: Int }
  claim 0 <= @click <= @dial.last_click()

// The click of each of a rig's knobs, in the order of its file.
pub type Setting = List<Int>

// The lowest and the highest click that a search may turn a knob to.
pub type Reach = (Int, Int)

pub data NoSuchPosition { dial: Dial, position: Position }

fn is_in_order(marks: [(Position, F64)]) -> Bool {
  (every i in 1..marks.size { marks[i - 1].0 < marks[i].0 })
    and ((every i in 1..marks.size { marks[i - 1].1 < marks[i].1 })
      or (every i in 1..marks.size { marks[i - 1].1 > marks[i].1 }))
}

// What "a real position" means, without counting clicks.
pub spec fn stops_at(dial: Dial, position: Position) -> Bool {
  first = dial.calibration[0].0
  last = dial.calibration[dial.calibration.size - 1].0
  if dial.step is some(step) {
    first <= position <= last and (position.units - first.units) % step.units == 0
  } else {
    any mark in dial.calibration { mark.0 == position }
  }
}

pub fn Dial.lowest(self) -> Position { @calibration[0].0 }

pub fn Dial.highest(self) -> Position { @calibration[@calibration.size - 1].0 }

pub fn Dial.last_click(self) -> Int {
  step = @step else return @calibration.size - 1
  (@highest().units - @lowest().units) / step.units
}

pub fn Knob.new(dial: Dial, position: Position) -> Knob {
  claim succeeds == stops_at(dial, position)
  claim if succeeds {
    identical(result.dial, dial) and result.position() == position
  }

  if dial.step is some(step) {
    offset = position.units - dial.lowest().units
    if dial.lowest() <= position <= dial.highest() and offset % step.units == 0 {
      return Knob { dial, click: offset / step.units }
    }
  } else if dial.calibration.find_where(mark => mark.0 == position) is some(click) {
    return Knob { dial, click }
  }

  fail NoSuchPosition { dial, position }
}

pub fn Knob.position(self) -> Position {
  claim stops_at(@dial, result)

  step = @dial.step else return @dial.calibration[@click].0
  @dial.lowest() + step * @click
}

// The value at the knob's position, on a straight line between the calibrated positions around it.
pub fn Knob.value(self) -> F64 {
  position = @position()
  marks = @dial.calibration
  above = marks.partition_point(mark => mark.0 < position)
  (high, high_value) = marks[above]
  if high == position { return high_value }
  (low, low_value) = marks[above - 1]
  low_value + (high_value - low_value) * (F64(position - low) / F64(high - low))
}

// A locked knob has only the click that it's at.
pub fn Knob.reach(self) -> Reach {
  if @dial.locked { (@click, @click) } else { (0, @dial.last_click()) }
}

pub fn Knob.turn_to(edit self, click: Int) {
  require @reach().0 <= click <= @reach().1

  claim @click == click and identical(@dial, old @dial)

  @click = click
}

pub fn setting_of(panel: [Knob]) -> Setting {
  claim result.size == panel.size and every i, knob in panel { result[i] == knob.click }

  panel.map(knob => knob.click)
}

pub fn position_text(position: Position) -> Text { position.text().without_trailing_zeros() }

pub fn NoSuchPosition.message(self) -> Text {
  stops = if @dial.step is some(step) {
    last = @dial.lowest() + step * @dial.last_click()
    "{position_text(@dial.lowest())} to {position_text(last)} in steps of {position_text(step)}"
  } else {
    @dial.calibration.map(mark => position_text(mark.0)).join(", ")
  }

  "the knob {@dial.name} has no position {position_text(@position)}; it has {stops}"
}
