// Asks whether a shorter spacing fills a turn, so that faults on its steps leave no half clean.
//
// Repeats at a short spacing don't show that, since the marks of one worn patch have them too. It
// takes faults that are whole steps apart, and that no part of under half a turn could hold. A
// random fault can complete such a set, so the sets are weighed against chance.
//
// Only faults that are close together are compared, since slip moves a patch round the turn.

import ./faults { Fault }
import ./normal { Length }
import ./starts { Starts, is_near }

// How many steps make a turn: two, or an odd number.
pub type Steps = Int where 2 <= it <= 100

pub type Filling {
  turn_um: Length,
  tolerance_um: Length,
  pub readonly steps: Steps,
  step_um: Length,
  step_tolerance_um: Length,
  // With two steps, the length of the last turn that a fault repeated on, and how many such turns
  // were within a reading of the one before, or weren't.
  last_turn_um: Length? = none,
  steady_turns: Int = 0,
  unsteady_turns: Int = 0,
  // There are two ways to show it. The first works among random faults and in ragged patches, and
  // the second where so many steps are skipped that the first seldom has anything to weigh.
  opposite: Odds = Odds {},
  last_three: Odds = Odds {},
}
  claim @step_um * @steps <= @turn_um and @step_tolerance_um * @steps <= @tolerance_um

pub fn Filling.new(turn_um: Length, tolerance_um: Length, steps: Steps) -> Filling {
  Filling {
    turn_um,
    tolerance_um,
    steps,
    step_um: turn_um / steps,
    step_tolerance_um: tolerance_um / steps,
  }
}

// Once it's shown, it stays so for the rest of the lot.
pub fn Filling.is_shown(self) -> Bool { @opposite.is_convincing or @last_three.is_convincing }

// Takes in a fault. `is_repeat` says whether one of the earlier `starts` is a step before it.
pub fn Filling.weigh(edit self, fault: Fault, is_repeat: Bool, starts: Starts) {
  if @is_shown() or not @can_place(fault) { return }

  if @steps == 2 {
    @weigh_half(fault, starts)
  } else {
    // No step is half a turn back, so it takes three faults, such as a repeat and one opposite it.
    if is_repeat { @weigh_far_step(fault, starts) }
    @weigh_last_three(fault, starts)
  }
}

// If a turn can be off by half a step, any fault would seem to be on a step. Nor could faults at
// such short steps give the roller a pattern.
fn Filling.can_place(self, fault: Fault) -> Bool {
  fault.resolution_um < @step_um / 2 - @tolerance_um
}

// With two steps, it takes two faults that are half a turn apart. The ends of a patch can be within
// the tolerance of that. So if it's known how long this turn is, they're held closely to half of
// it. That's known if the fault repeats, or if the turns have been steady.
fn Filling.weigh_half(edit self, fault: Fault, starts: Starts) {
  proved require @can_place(fault)

  reading_um = fault.resolution_um
  turn_ago_um = starts.nearest(fault.start_um - @turn_um, @tolerance_um + reading_um)
  if turn_ago_um is some(start_um) { @measure_turn(fault.start_um - start_um, reading_um) }
  turn_um = @last_turn_um else return

  // However fine the readings are, a ragged part needs some reach, or it would hardly ever hit.
  is_known = turn_ago_um is not none or @steady_turns >= @unsteady_turns
  reach_um = if is_known {
    max(reading_um - 1, @tolerance_um / 16)
  } else {
    @step_tolerance_um + reading_um
  }

  @weigh_opposite(fault, starts, fault.start_um - turn_um / 2, reach_um)
}

fn Filling.measure_turn(edit self, turn_um: Int, reading_um: Length) {
  if @last_turn_um is some(last_um) {
    is_steady = is_near(last_um, turn_um, reading_um)
    if is_steady { @steady_turns += 1 } else { @unsteady_turns += 1 }
  }

  @last_turn_um = Length.of(turn_um)
}

// Looks for a fault on the first step that's over half a turn back.
fn Filling.weigh_far_step(edit self, fault: Fault, starts: Starts) {
  proved require @can_place(fault)

  far_steps = (@steps + 1) / 2
  reach_um = @step_tolerance_um * far_steps + fault.resolution_um
  @weigh_opposite(fault, starts, fault.start_um - @step_um * far_steps, reach_um)
}

// Asks whether the faults on the far side are closer to `place_um` than scattered ones would be.
fn Filling.weigh_opposite(
  edit self,
  fault: Fault,
  starts: Starts,
  place_um: Int,
  reach_um: Length,
) {
  // One random fault could otherwise make a hit with each of several marks, so a try has to be
  // well past the last hit.
  if @opposite.last_hit_um is some(hit_um) and i128(place_um) - hit_um <= @step_um / 2 { return }

  nearby = starts.count_near(place_um, @turn_um / 4)
  if nearby == 0 { return }

  if starts.count_near(place_um, reach_um) > 0 {
    @opposite.hit(fault, F64(nearby) * share_in_reach(reach_um, @turn_um / 4))
  } else {
    @opposite.miss()
  }
}

// Asks whether this fault and the two before it are whole steps apart, and spread over the turn.
fn Filling.weigh_last_three(edit self, fault: Fault, starts: Starts) {
  proved require @can_place(fault)

  (first_um, second_um) = starts.last_two() else return
  later = @measure(fault.start_um - second_um, fault) else return
  if not later.is_whole { return @last_three.miss() }

  earlier = @measure(second_um - first_um, fault) else return
  is_reused = @last_three.last_hit_um is some(hit_um) and first_um <= hit_um
  if earlier.is_whole and not is_reused and is_spread(earlier.steps, later.steps, @steps) {
    @last_three.hit(fault, max(earlier.chance, later.chance))
  }
}

// A gap between two faults: its nearest number of steps, less any whole turns, whether it's in
// reach of that number, and the chance that a random gap would be.
data Gap { steps: Int, is_whole: Bool, chance: F64 } where 0 <= steps < 100

// Returns none for a gap so long that slip could add a quarter of a step to it.
fn Filling.measure(self, gap_um: Int, fault: Fault) -> Gap? {
  proved require @can_place(fault)

  length_um = try Length.of(gap_um)
  over_um = length_um % @step_um
  steps = length_um / @step_um + if over_um > @step_um / 2 { 1 } else { 0 }
  reach_um = i128(@step_tolerance_um) * steps + fault.resolution_um
  if reach_um >= @step_um / 4 { return none }

  Gap {
    steps: steps % @steps,
    is_whole: min(over_um, @step_um - over_um) <= reach_um,
    chance: share_in_reach(Int(reach_um), @step_um / 2),
  }
}

// Says whether three faults with these gaps leave no half of the turn clean. Taken along the turn,
// each gap is then under half of it, either forward or backward.
fn is_spread(earlier: Int, later: Int, steps: Steps) -> Bool {
  proved require 0 <= earlier < 100 and 0 <= later < 100

  gaps = [earlier, later, (2 * steps - earlier - later) % steps]
  gaps.all(gap => 0 < 2 * gap < steps) or gaps.all(gap => 2 * gap > steps)
}

// Returns the share of the places within `range_um` of a center that are also in reach of it.
fn share_in_reach(reach_um: Length, range_um: Length) -> F64 {
  (F64(reach_um) + 0.5) / (F64(range_um) + 0.5)
}

// The share of tries that hit is high in clean yarn and low in ragged yarn, so there are odds for
// each of several shares, and any of them can convince.
const hit_shares = [0.08, 0.3, 0.9]

// The odds that convince are this times the square of the tries. So a short lot can be judged, and
// the risk of a false alarm doesn't keep growing with the length of a long one.
const least_odds = 1000.0

// How much likelier the tries so far are if faults fill the turn than if they hit by chance.
data Odds {
  tries: Int = 0,
  by_share: [F64; 3] = [1.0; 3],
  last_hit_um: Length? = none,
  is_convincing: Bool = false,
}

fn Odds.hit(edit self, fault: Fault, chance: F64) {
  @last_hit_um = fault.start_um
  @add(1.0 / min(1.0, chance))
}

fn Odds.miss(edit self) { @add(0.0) }

fn Odds.add(edit self, surprise: F64) {
  @tries += 1
  for at, share in hit_shares {
    @by_share[at] = max(1.0, @by_share[at] * (1.0 - share + share * surprise))
    if @by_share[at] >= least_odds * F64(@tries).powi(2) { @is_convincing = true }
  }
}
