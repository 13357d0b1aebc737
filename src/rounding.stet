// The two ways that a number is rounded for printing. They only disagree about a tie, so changing
// which one a number goes through changes a report, though rarely.

// A reading to two places, held exactly so that it can be compared with a target.
pub type Figure = Decimal(2)

// A tie goes to the even digit. The reading has to fit in a Figure, as a pressure or a volume does.
pub fn figure(reading: F64) -> Figure {
  claim Figure.from_float(reading, :half_even) == result

  Figure.from_float(reading, :half_even) else panic("a sample's pressure and volume are bounded")
}

// This takes any float, and a tie goes away from 0. Adding 0 turns a rounded -0 into 0.
pub fn fixed(value: F64, places: Int) -> Text { (value.round_to(places) + 0.0).to_fixed(places) }

expect fixed(-0.001, 2) == "0.00"
expect figure(0.125) == 0.12 and fixed(0.125, 2) == "0.13"
