// Asks whether faults keep their place on a turn.
//
// Repeats one turn apart don't show that. Another part's faults have them too, if it's of nearly
// this size or leaves two marks that far apart. But only this part's are still in the same place
// many turns later. So the faults have to agree at many lags.
//
// A patch on a longer roller can do that too, so each answer here waits for longer.stet's.

import ./faults { Fault }
import ./geometry { Roller }
import ./harmonics { Harmonics, every_harmonic, first_harmonic }
import ./lags { Lag, Look, Turn, add_pairs, agreements, halve, near_lags, weighted_mean }
import ./longer { Latest, LongerRollers }

// Slip makes the place drift. Drifts are tried in steps of this share of a turn, on each turn.
const drift_step = 0.0025

// After this many turns with faults, older ones count for half. So sound yarn only delays the
// naming of late wear, by a number of turns that doesn't grow with the lot. README.md gives it.
const remembered_turns = 2048

// Follows where the faults of one kind fall on one turn. What's shown stays so for the lot.
pub type Placing {
  roller: Roller,
  open: Turn = Turn { number: 0 },
  // The turns with faults that are recent enough to be compared.
  recent: Deque<Turn> = Deque(),
  lags: List<Lag>,
  turns: Size = 0,
  next_look: Int = near_lags,
  // The drift with which the faults were last seen to keep their place, if they ever were.
  drift: F64? = none,
  has_leaned: Bool = false,
  may_lean: Bool = false,
  longer: LongerRollers,
}
  claim @roller.circumference_um > 0 and @lags.size >= near_lags
  claim if @has_leaned { @drift is not none and @may_lean }

// `longer_rollers` has those that are about twice as long, or more.
pub fn Placing.new(roller: Roller, longer_rollers: [Roller]) -> Placing {
  proved require roller.is_valid()

  longer = LongerRollers.new(roller, longer_rollers)
  Placing { roller, lags: List.filled(max(near_lags, longer.longest_span()), Lag {}), longer }
}

// Whether faults keep their places on the turn, and aren't just one patch of a longer roller.
pub fn Placing.is_kept(self) -> Bool { @drift is not none and @longer.are_gone_round() }

// Whether they also lean to one side of the turn. A shorter part's faults don't.
pub fn Placing.is_lopsided(self) -> Bool { @has_leaned and @longer.are_gone_round() }

// Whether they'd be lopsided if the second lag were left out.
pub fn Placing.may_be_lopsided(self) -> Bool { @may_lean and @longer.are_gone_round() }

// Takes in a fault, which has to begin after the earlier ones. Only `harmonics` count toward
// its keeping its place.
pub fn Placing.add(edit self, fault: Fault, harmonics: Harmonics = every_harmonic) {
  // A reading of half a turn doesn't say where on it the fault was.
  if @is_lopsided() or fault.resolution_um >= @roller.circumference_um / 2 { return }

  number = fault.start_um / @roller.circumference_um
  if number != @open.number {
    @close_turn(harmonics)
    @open = Turn { number }
  }

  @open.add(fault.start_um, @roller.circumference_um)
}

fn Placing.close_turn(edit self, harmonics: Harmonics) {
  @drop_old_turns()
  add_pairs(edit @lags, @recent, @open, earlier => @open.number - earlier.number)
  @turns += 1

  drift_before = @drift
  is_time_to_look = @turns >= @next_look
  looks = if is_time_to_look { @look(harmonics) } else { [] }
  @longer.weigh(Latest { turn: @open, recent: @recent, drift: drift_before, looks })
  @recent.push_back(@open)
  if is_time_to_look { @plan_next_look() }
}

fn Placing.drop_old_turns(edit self) {
  most_lag = max(@lags.size, @longer.turns_to_keep(@drift is not none))
  while @recent.first() is some(oldest) and @open.number - oldest.number > most_lag {
    @recent.pop_front()
  }
}

fn Placing.plan_next_look(edit self) {
  if @turns >= remembered_turns {
    @turns /= 2
    halve(edit @lags)
    @longer.halve()
  }

  // Each look takes time, and is another chance of a false alarm.
  @next_look = @turns + @turns / 8
}

// Returns each look in which the faults keep their place. Ragged ones show best in the first
// harmonic alone, and clean marks in all of them.
fn Placing.look(edit self, harmonics: Harmonics) -> List<Look> {
  var looks = List<Look>()
  if @look_by(first_harmonic) is some(look) { looks.push(look) }
  if harmonics != first_harmonic and @look_by(harmonics) is some(look) { looks.push(look) }
  looks
}

// Notes what these harmonics show, and returns none unless the faults keep their place.
fn Placing.look_by(edit self, harmonics: Harmonics) -> Look? {
  drift = try @best_drift(harmonics)
  by_lag = agreements(@lags, drift, harmonics)
  overall = weighted_mean(by_lag[..near_lags])

  // Where two other parts' marks merge, or a turn ends among a shorter part's, a few faults seem to
  // keep their place. The second grows with the slip.
  least_share = 0.006 + min(0.05, (2.0 * @roller.slip()).powi(2))
  if not overall.exceeds(least_share * overall.fault_pairs, errors: 6.0) { return none }

  // A few marks on a longer part only agree at a few lags, and two of them don't at the second. It
  // can't take all the lags, since another worn part cancels this one out at about half of them.
  least = overall.in_place / 10.0
  agreeing = by_lag[..near_lags].count(each => each.exceeds(least, errors: 2.0))
  if agreeing < near_lags * 3 / 8 { return none }

  if harmonics == first_harmonic { @may_lean = true }
  if not by_lag[1].exceeds(least, errors: 4.0) { return none }

  @drift = drift
  if harmonics == first_harmonic { @has_leaned = true }
  Look { harmonics, drift, by_lag, turns: @turns }
}

// Returns the drift that the faults follow best. If they follow one that's beyond the tolerance
// even better, they belong to a part of another size, and it returns none.
fn Placing.best_drift(self, harmonics: Harmonics) -> F64? {
  beyond = (@roller.slip() / drift_step).ceil() + 2.0
  var best = -beyond, best_in_place = -F64.infinity(), steps = -beyond
  while steps <= beyond {
    in_place = weighted_mean(agreements(@lags[..near_lags], steps * drift_step, harmonics)).in_place
    if in_place > best_in_place { (best, best_in_place) = (steps, in_place) }
    steps += 1.0
  }

  if best.abs() < beyond { best * drift_step } else { none }
}
