// A roller's size, and how closely faults can be held to it.

import ./faults { Fault }
import ./normal { Length }

// Faults still keep their place on a turn if they drift beyond its tolerance, by up to one part in
// this many.
const drift_parts = 160

pub data Roller {
  // The length of yarn that one turn makes. If the yarn is drafted after this roller, that's its
  // own circumference times the draft.
  circumference_um: Int,
  // How far a spacing may be from the circumference, through slip, and still match.
  tolerance_um: Int,
}

// With a tolerance of half a turn, every spacing would match, and wear could never be seen.
pub fn Roller.is_valid(self) -> Bool { 0 <= @tolerance_um < @circumference_um / 2 }

pub fn Roller.turn_um(self) -> F64 { F64(@circumference_um) }

// Returns the tolerance as a share of the turn.
pub fn Roller.slip(self) -> F64 { F64(@tolerance_um) / @turn_um() }

// Returns how far faults that keep their place can move on each turn, as a share of it.
pub fn Roller.most_drift(self) -> F64 { @slip() + 1.0 / F64(drift_parts) }

// Returns a roller that goes into this one so many times.
pub fn Roller.divided_by(self, parts: Int) -> Roller {
  proved require parts >= 1

  Roller { circumference_um: @circumference_um / parts, tolerance_um: @tolerance_um / parts }
}

// Returns how many of its turns make one of the other's, if that's a whole number as near as their
// faults can tell.
pub fn Roller.fits_into(self, other: Roller) -> i128? {
  proved require @is_valid() and other.is_valid()

  other_um = i128(other.circumference_um)
  turns = (other_um + @circumference_um / 2) / @circumference_um
  turns_um = turns * @circumference_um

  slack_um = (other_um + turns_um) / drift_parts + other.tolerance_um + turns * @tolerance_um
  if turns >= 1 and -slack_um <= other_um - turns_um <= slack_um { turns } else { none }
}

pub fn Roller.is_at_most_half_of(self, other: Roller) -> Bool {
  proved require @is_valid() and other.is_valid()

  other.circumference_um / 2 > @circumference_um or @fits_into(other) == 2
}

// A start is only known to within one reading, so that's allowed on top of the tolerance.
pub fn Roller.reach_um(self, fault: Fault) -> Length {
  proved require @is_valid()

  @tolerance_um + min(fault.resolution_um, @circumference_um / 2 - @tolerance_um)
}
