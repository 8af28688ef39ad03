// Chooses the harmonics by which faults are asked to keep their place on a turn.
//
// The arrows of marks on opposite sides cancel out, so there's an arrow for each half, third and
// quarter of the turn too. Together they also pick out a clean mark from random faults sooner.

import ./evidence { Evidence }
import ./geometry { Roller }

pub const all_harmonics = 4

// Which of them count, beginning with the one for the whole turn. That one always does.
pub type Harmonics = [Bool; all_harmonics]
pub const first_harmonic: Harmonics = [true, false, false, false]
pub const every_harmonic: Harmonics = [true; all_harmonics]

// The harmonics of a roller's turn that no shorter listed roller could account for.
//
// The faults of a roller that goes into this one keep their places here too, and can show that
// before they show it on their own turn. So this one needs evidence that they couldn't give.
pub type OwnHarmonics { pub readonly counted: Harmonics = every_harmonic }

pub fn OwnHarmonics.new(roller: Roller, listed: [Roller]) -> OwnHarmonics {
  proved require roller.is_valid() and listed.all(other => other.is_valid())

  var own = OwnHarmonics {}
  for parts in 2..=all_harmonics {
    if listed.any(other => other.fits_into(roller) == parts) { own.count_multiples(parts, false) }
  }

  own
}

// Takes in the repeats at a whole turn and at half of one.
//
// The two ends of a patch that's nearly half a turn long give the same harmonics as a roller of
// half the size. But that one's faults would repeat at half a turn too, at least half as often. If
// these don't, those harmonics count for good. The margin is wide, as the counts can still be
// small.
pub fn OwnHarmonics.weigh(edit self, turn: Evidence, half: Evidence) {
  if turn.is_convincing and half.repeats < turn.repeats / 4 - 8 { @count_multiples(2, true) }
}

// Sets whether the harmonics count that a part would give if it went into the turn this many times.
fn OwnHarmonics.count_multiples(edit self, parts: Int, should_count: Bool) {
  proved require parts >= 2

  for at, edit counts in @counted {
    if (at + 1) % parts == 0 { counts = should_count }
  }
}
