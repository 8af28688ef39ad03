// Looks for faults that follow one another at a roller's circumference.
//
// Among enough faults, some are that far apart by chance. So each fault is weighed as evidence: we
// look back between a half and one and a half turns, and ask whether the faults there are closer
// to exactly one turn than scattered ones would be. Since that only compares nearby faults, a long
// lot or a bad patch of yarn doesn't count against a roller, and late wear isn't diluted.

import ./faults { Fault }
import ./geometry { Roller }
import ./starts { Starts }

// Faults are said to repeat once that's this many times likelier than chance. Random yarn then
// takes at least about this many faults to raise a false alarm.
const convincing_odds = 1e9

// The share of faults that a worn roller is supposed to repeat. A lower one finds fainter wear, but
// needs more faults to be convinced.
const repeating_share = 0.25

// What the faults of one kind say about one roller.
pub data Evidence {
  roller: Roller,
  // How many faults came one turn after another.
  repeats: Int = 0,
  odds: F64 = 1.0,
  // Once it's true, it stays so for the rest of the lot.
  is_convincing: Bool = false,
}

// Takes in a fault, and returns whether it came one turn after another. One that isn't telling
// still counts among the repeats, but leaves the odds alone.
pub fn Evidence.add(edit self, fault: Fault, starts: Starts, is_telling: Bool = true) -> Bool {
  proved require @roller.is_valid()

  claim @roller == old @roller

  turn_ago_um = fault.start_um - @roller.circumference_um
  is_repeat = starts.count_near(turn_ago_um, @roller.reach_um(fault)) > 0
  if is_repeat { @repeats += 1 }
  if is_telling and not @is_convincing { @weigh(fault, is_repeat, starts) }
  is_repeat
}

fn Evidence.weigh(edit self, fault: Fault, is_repeat: Bool, starts: Starts) {
  proved require @roller.is_valid()

  claim @roller == old @roller

  half_turn_um = @roller.circumference_um / 2
  reach_um = @roller.reach_um(fault)
  nearby = starts.count_near(fault.start_um - @roller.circumference_um, half_turn_um)
  if nearby == 0 { return }

  // Where faults are so dense that one is bound to be in reach, a repeat shows nothing.
  chance = min(1.0, F64(nearby) * F64(2 * reach_um + 1) / F64(2 * half_turn_um + 1))
  surprise = if is_repeat { 1.0 / chance } else { 0.0 }

  // The odds never fall under even, so sound yarn earlier in the lot can't excuse later wear.
  @odds = max(1.0, @odds * (1.0 - repeating_share + repeating_share * surprise))
  if @odds >= convincing_odds { @is_convincing = true }
}
