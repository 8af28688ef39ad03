// Asks whether faults keep their place on a turn.
//
// Repeats one turn apart don't show that. Another part's faults have them too, if it's of nearly
// this size or leaves two marks that far apart. But only this part's are still in the same place
// many turns later. So the faults have to agree at many lags.

import ./faults { Fault }
import ./geometry { Roller }
import ./harmonics { Harmonics, every_harmonic, first_harmonic }
import ./lags { Agreement, Lag, Turn, add_pairs, agreements, halve, near_lags, weighted_mean }
import ./sides { Marks, Sides }
import ./spread { Spread, far_lags }

// Slip makes the place drift. Drifts are tried in steps of this share of a turn, on each turn.
const drift_step = 0.0025

// After this many turns with faults, older ones count for half. So sound yarn only delays the
// naming of late wear, by a number of turns that doesn't grow with the lot. README.md gives it.
const remembered_turns = 2048

// This only bounds the work for each turn. A yet longer roller isn't judged by the lags.
const most_lags = 128

// If a longer roller has no more turns than this in its own, they say too little about its sides.
const coarse_span = 8

// A longer roller, with the lag that's nearest to its turn unless that's over `most_lags`.
data Longer { sides: Sides, spread: Spread, span: Size? }

// Follows where the faults of one kind fall on one turn. What's shown stays so for the lot.
pub type Placing {
  roller: Roller,
  open: Turn = Turn { number: 0 },
  // The turns with faults that are recent enough to be compared.
  recent: Deque<Turn> = Deque(),
  // These begin with a lag of one turn.
  lags: List<Lag>,
  // The near lags again, but by how far apart the faults are, so that marks where turns end don't
  // blur them. They're only kept if a longer roller has a coarse span.
  gaps: List<Lag>,
  turns: Size = 0,
  next_look: Int = near_lags,
  has_kept: Bool = false,
  has_leaned: Bool = false,
  may_lean: Bool = false,
  // The drift with which the faults were last seen to keep their place.
  drift: F64 = 0.0,
  // The longer rollers that the faults aren't yet shown to go round.
  unrounded: List<Longer>,
}
  claim @roller.circumference_um > 0 and @lags.size >= near_lags
  claim if @has_leaned { @has_kept and @may_lean }

// `longer` has the rollers that are about twice as long, or more.
pub fn Placing.new(roller: Roller, longer: [Roller]) -> Placing {
  proved require roller.is_valid()

  turn_um = roller.circumference_um
  unrounded = longer.map(other => Longer {
    sides: Sides.new(other),
    spread: Spread.new(F64(other.circumference_um), other.most_drift(), F64(turn_um)),
    span: (F64(other.circumference_um) / F64(turn_um)).round().to_int(0, most_lags),
  })

  has_coarse = unrounded.any(each => each.span is some(span) and span <= coarse_span)
  Placing {
    roller,
    lags: List.filled(max(near_lags, unrounded.filter_map(each => each.span).max() else 0), Lag {}),
    gaps: List.filled(if has_coarse { near_lags } else { 0 }, Lag {}),
    unrounded,
  }
}

// Whether faults keep their places on the turn, and aren't just one patch of a longer roller.
pub fn Placing.is_kept(self) -> Bool { @has_kept and @unrounded.is_empty() }

// Whether they also lean to one side of the turn. A shorter part's faults don't.
pub fn Placing.is_lopsided(self) -> Bool { @has_leaned and @unrounded.is_empty() }

// Whether they'd be lopsided if the second lag were left out.
pub fn Placing.may_be_lopsided(self) -> Bool { @may_lean and @unrounded.is_empty() }

// Takes in a fault, which has to begin after the earlier ones. Only `harmonics` count toward
// its keeping its place.
pub fn Placing.add(edit self, fault: Fault, harmonics: Harmonics = every_harmonic) {
  // A reading of half a turn doesn't say where on it the fault was.
  if @is_lopsided() or fault.resolution_um >= @roller.circumference_um / 2 { return }

  number = fault.start_um / @roller.circumference_um
  if number != @open.number {
    @close_turn(harmonics)
    @open = Turn { number }
  }

  @open.add(fault.start_um, @roller.circumference_um)
}

fn Placing.close_turn(edit self, harmonics: Harmonics) {
  is_waiting = @has_kept and not @unrounded.is_empty()
  most_lag = if is_waiting { max(@lags.size, far_lags) } else { @lags.size }
  while @recent.first() is some(oldest) and @open.number - oldest.number > most_lag {
    @recent.pop_front()
  }

  add_pairs(edit @lags, @recent, @open, earlier => @open.number - earlier.number)
  if not @gaps.is_empty() {
    turn_um = F64(@roller.circumference_um)
    add_pairs(edit @gaps, @recent, @open, earlier => {
      ((@open.last_um - earlier.last_um) / turn_um).round().to_int()
    })
  }

  if not @unrounded.is_empty() { @weigh_sides() }
  if is_waiting { @weigh_spread() }
  @recent.push_back(@open)
  @turns += 1
  if @turns < @next_look { return }

  // Ragged faults show best in the first harmonic alone, and clean marks in all of them.
  @look(first_harmonic)
  if harmonics != first_harmonic { @look(harmonics) }
  if @turns >= remembered_turns {
    @turns /= 2
    halve(edit @lags)
    halve(edit @gaps)
  }

  // Each look takes time, and is another chance of a false alarm.
  @next_look = @turns + @turns / 8
}

// Tells each longer roller how well the open turn's faults agree with those just before them.
fn Placing.weigh_sides(edit self) {
  var lags = [Lag {}; near_lags]
  add_pairs(edit lags, @recent, @open, earlier => @open.number - earlier.number)
  if lags.all(lag => lag.fault_pairs == 0.0) { return }

  mean = weighted_mean(agreements(lags, @drift, every_harmonic))
  marks = Marks {
    middle_um: (F64(@open.number) + 0.5) * F64(@roller.circumference_um),
    last_um: @open.last_um,
    roller: @roller,
    earlier: mean.fault_pairs / @open.faults,
    in_place: mean.in_place / @open.faults,
  }

  for edit each in @unrounded { each.sides.weigh(marks) }
  if @has_kept { @unrounded.retain(each => not each.sides.are_all_marked()) }
}

// Tells each longer roller how well the open turn's faults agree with each earlier turn's.
fn Placing.weigh_spread(edit self) {
  for edit each in @unrounded {
    for earlier in @recent {
      if earlier.faults == 0.0 or @open.last_um - earlier.last_um >= each.spread.reach_um {
        continue
      }

      each.spread.weigh(earlier.last_um, @open.last_um, @open.share_in_place(earlier, @drift))
    }
  }

  @unrounded.retain(each => not each.spread.is_even())
}

fn Placing.look(edit self, harmonics: Harmonics) {
  drift = @best_drift(harmonics) else return
  by_lag = agreements(@lags, drift, harmonics)
  overall = weighted_mean(by_lag[..near_lags])

  // Where two other parts' marks merge, or a turn ends among a shorter part's, a few faults seem to
  // keep their place. The second grows with the slip.
  least_share = 0.006 + min(0.05, (2.0 * @roller.slip()).powi(2))
  if not overall.exceeds(least_share * overall.fault_pairs, errors: 6.0) { return }

  // A few marks on a longer part only agree at a few lags, and two of them don't at the second. It
  // can't take all the lags, since another worn part cancels this one out at about half of them.
  least = overall.in_place / 10.0
  agreeing = by_lag[..near_lags].count(each => each.exceeds(least, errors: 2.0))
  if agreeing < near_lags * 3 / 8 { return }

  if harmonics == first_harmonic { @may_lean = true }
  if not by_lag[1].exceeds(least, errors: 4.0) { return }

  @has_kept = true
  @drift = drift
  if harmonics == first_harmonic { @has_leaned = true }
  by_gap = agreements(@gaps, drift, harmonics)
  @unrounded.retain(
    each => not each.is_gone_round(by_lag, by_gap, @turns, @roller.circumference_um)
  )
}

// Returns the drift that the faults follow best. If they follow one that's beyond the tolerance
// even better, they belong to a part of another size, and it returns none.
fn Placing.best_drift(self, harmonics: Harmonics) -> F64? {
  beyond = (@roller.slip() / drift_step).ceil() + 2.0
  var best = -beyond, best_in_place = -F64.infinity(), steps = -beyond
  while steps <= beyond {
    in_place = weighted_mean(agreements(@lags[..near_lags], steps * drift_step, harmonics)).in_place
    if in_place > best_in_place { (best, best_in_place) = (steps, in_place) }
    steps += 1.0
  }

  if best.abs() < beyond { best * drift_step } else { none }
}

// Says whether faults go on all the way round a longer roller. The lags up to its turn show that
// sooner than its sides do. But they miss marks that come in runs or that slip, and can be misled
// by a patch that does, so the sides have to bear them out, or else the gaps.
//
// A patch of under half its turn agrees best at a whole one, where each mark has a partner. At a
// lag of a quarter to three quarters of it, at most half of them can. And to agree at every lag up
// to half a turn takes over √span marks, of which only the two ends agree at the last. Beating
// either bound is enough: two eccentric rollers beat the first, and one beside a patch the second.
fn Longer.is_gone_round(
  self,
  all_lags: [Agreement],
  by_gap: [Agreement],
  turns: Size,
  turn_um: Int,
) -> Bool {
  by_lag = all_lags.first_items(@span else return false)
  span = by_lag.size

  // With just two lags, the first has to be in place. But clean marks at a turn's end can leave
  // every second turn empty, and are let by. If they're the longer roller's, they won't have
  // repeats here.
  if by_lag is [first, second] {
    are_clean = second.in_place > second.fault_pairs / 2.0
    return are_clean or first.exceeds(second.in_place / 2.0, errors: 2.0)
  }

  is_borne_out = if span > coarse_span {
    // The odds that it takes grow with the turns, as the chances of a false alarm do.
    @sides.has_odds((F64(turns) / 5.0).powi(2))
  } else {
    agrees_between_turns(by_gap, @sides.turn_um / F64(turn_um))
  }

  if not is_borne_out { return false }

  best = by_lag.map(each => each.in_step).max() else return false
  middle = by_lag[(3 * span - 1) / 10..7 * span / 10]
  middle.any(each => each.in_step > 0.6 * best + 3.0 * each.error)
    or by_lag[..span / 2 + 1].all(each => each.exceeds(best / F64(span).sqrt(), errors: 2.0))
}

// Says whether faults agree nearly as well between the turns of a roller that's `span` lags long as
// they do at whole ones. However seldom a patch shows, its faults agree two thirds as well at most.
fn agrees_between_turns(by_gap: [Agreement], span: F64) -> Bool {
  // Runs agree less with each gap, so those past the last whole turn would count against them.
  last = ((F64(by_gap.size) + 0.5) / span).floor() * span + 0.5
  var whole = List<F64>(), between = List<F64>()
  for at, each in by_gap {
    // One showing of a patch is enough to agree at up to half a turn.
    gap = F64(at + 1)
    if gap <= span / 2.0 or gap > last { continue }

    if (gap - (gap / span).round() * span).abs() < 0.5 {
      whole.push(each.in_step)
    } else {
      between.push(each.in_place - each.error)
    }
  }

  between.sum() / F64(between.size) > 0.8 * whole.sum() / F64(whole.size)
}
