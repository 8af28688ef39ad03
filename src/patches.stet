// Looks for a patch that comes back on each turn, where counting repeats can't show it.
//
// A patch can be so dense that one of its faults was bound to be in reach. But it's only on one
// side, so a fault in it has more others one turn back than on the far side of the turn. Random
// faults are as likely in either place, however many there are.

import ./normal { Length }
import ./starts { Starts }

const convincing_odds = 1e9

// How much each fault that tells the two places apart raises or lowers the odds.
const stake = 0.25

// The far side is half a turn back, and also one and a half. Each has its own odds, since another
// part's marks can happen to repeat at one of them.
const far_halves = [1, 3]

pub type PatchOdds { by_far_side: [F64; 2] = [1.0; 2] }

pub fn PatchOdds.new() -> PatchOdds { PatchOdds {} }

// Says whether the latest faults show a patch.
pub fn PatchOdds.is_convincing(self) -> Bool { @by_far_side.any(odds => odds >= convincing_odds) }

// Takes in the start of a fault, given those of the earlier ones.
pub fn PatchOdds.weigh(
  edit self,
  start_um: Length,
  starts: Starts,
  turn_um: Length,
  reach_um: Length,
) {
  same_side = starts.count_near(start_um - turn_um, reach_um)
  for at, halves in far_halves {
    far_side = starts.count_near(start_um - i128(turn_um) * halves / 2, reach_um)
    odds = @by_far_side[at] * (1.0 + stake * F64((same_side - far_side).sign()))

    // The bounds keep the yarn from long ago from counting either way.
    @by_far_side[at] = odds.clamp(1.0, convincing_odds)
  }
}
