// Asks whether the marks that keep their place on a turn fall on every side of a longer roller.
//
// If they're a patch on that roller, some half of its turn holds them all, and moves no faster than
// the roller can slip. So each half has odds against it, which a mark outside it raises. A random
// fault is as likely to lower them. It doesn't matter how the marks come and go.

import ../geometry { Roller }
import ../harmonics { every_harmonic }
import ../lags { Lag, Turn, add_pairs, agreements, near_lags, weighted_mean }

// Odds this high against every half are enough. They can go higher, so that the next few random
// faults don't undo them.
const convincing_odds = 1e6
const most_odds = 1e9

// How much a turn's faults can raise or lower the odds. It's nearly the most that keeps them
// over 0.
const stake = 2.5

// The halves are centered at this many even steps round the turn.
const steps = 128

// While marks stay away, slip could take a patch anywhere. So if runs of them stay away long enough
// for it to move by this share of a turn, this many times in a row, they're judged together.
const lost_share = 0.125
const judged_runs = 20

// These odds against every half are enough for such runs.
const odds_for_runs = 1e3

// This only bounds the work. Runs that take more of the shorter turns than this aren't judged.
const most_turns = 1e6

// The faults of one of the shorter turns.
pub type Marks {
  roller: Roller,
  middle_um: F64,
  // Where the last of them began.
  last_um: F64,
  // How many faults each of the turns just before had, on average, and how many of those were in
  // the same place as one of these.
  earlier: F64,
  in_place: F64,
}

// Returns how well a turn's faults agree with those just before them, or none if there aren't any.
pub fn Marks.of(roller: Roller, turn: Turn, recent: Deque<Turn>, drift: F64) -> Marks? {
  var lags = [Lag {}; near_lags]
  add_pairs(edit lags, recent, turn, earlier => turn.number - earlier.number)
  if lags.all(lag => lag.fault_pairs == 0.0) { return none }

  mean = weighted_mean(agreements(lags, drift, every_harmonic))
  Marks {
    roller,
    middle_um: (F64(turn.number) + 0.5) * roller.turn_um(),
    last_um: turn.last_um,
    earlier: mean.fault_pairs / turn.faults,
    in_place: mean.in_place / turn.faults,
  }
}

// Say whether they're some three turns into a run of marks, or six turns into a clean one. Chance
// can imitate the first, but hardly the second.
fn Marks.may_be_run(self) -> Bool { @in_place >= 0.25 and @in_place >= 0.5 * @earlier }
fn Marks.are_run(self) -> Bool { @in_place >= 0.45 and @in_place >= 0.8 * @earlier }

// Follows one longer roller.
pub type Sides {
  turn_um: F64,
  // How far a patch can move on each turn, as a share of it.
  slip: F64,
  odds: [F64; steps] = [1.0; steps],
  // How many steps a patch could have moved that the odds don't yet allow for.
  slipped: F64 = 0.0,
  // These places are in turns from the lot's start.
  last_marks: F64 = 0.0,
  last_maybe_run: F64 = 0.0,
  last_run: F64 = 0.0,
  // Where the runs began that are yet to be judged.
  runs_um: List<F64> = [],
  runs_go_round: Bool = false,
}

pub fn Sides.new(roller: Roller) -> Sides {
  Sides { turn_um: roller.turn_um(), slip: roller.most_drift() }
}

// Says whether the latest marks are shown not to be a patch on this roller.
pub fn Sides.are_all_marked(self) -> Bool { @runs_go_round or @has_odds(convincing_odds) }

// Says whether the odds against every half are at least these.
pub fn Sides.has_odds(self, least: F64) -> Bool { @odds.all(odds => odds >= least) }

// Takes in the marks of a turn that's after the earlier ones. They're weighed together, since the
// pieces of one ragged fault would all fall in place by the same chance.
pub fn Sides.weigh(edit self, marks: Marks) {
  middle = marks.middle_um / @turn_um
  @allow_slip(middle - @last_marks)
  @last_marks = middle
  if marks.may_be_run() { @gather_runs(marks, middle) }

  // Agreeing with just one or two earlier faults counts for less, since chance often does that.
  factor = 1.0 + stake * marks.in_place / (marks.earlier + 0.5)

  // The whole of their turn has to be outside a half. Going by just where they are would pick out
  // the random faults on one side of it. The last term allows for rounding to the steps.
  reach = 0.25 + marks.roller.turn_um() / @turn_um / 2.0 + 2.0 / F64(steps)
  place = middle - middle.floor()
  for step, edit odds in @odds {
    apart = (place - F64(step) / F64(steps)).abs()

    // The bounds keep the yarn from long ago from counting either way.
    if min(apart, 1.0 - apart) > reach { odds = (odds * factor).clamp(1.0, most_odds) }
  }
}

// Gives each half the lowest odds of those that a patch could have come from in so many turns.
fn Sides.allow_slip(edit self, turns: F64) {
  @slipped = min(@slipped + turns * @slip * F64(steps), F64(steps / 2))
  while @slipped >= 1.0 {
    before = @odds
    for step, edit odds in @odds {
      odds = min(odds, min(before[(step + 1) % steps], before[(step + steps - 1) % steps]))
    }

    @slipped -= 1.0
  }
}

// Gathers the runs that come after a long gap. Even a faint one after a short gap undoes them all.
fn Sides.gather_runs(edit self, marks: Marks, at: F64) {
  // A patch may well skip a turn, and a gap of a quarter of one or less is taken to be in one run.
  long_gap = max(2.0, lost_share / @slip)
  if 0.25 < at - @last_maybe_run <= long_gap { @runs_um.clear() }
  @last_maybe_run = at
  if not marks.are_run() { return }

  if at - @last_run > long_gap { @runs_um.push(marks.last_um) }
  @last_run = at
  if @runs_um.size < judged_runs { return }

  if @do_runs_go_round(marks) { @runs_go_round = true }
  @runs_um.clear()
}

// A patch that seldom shows comes in such runs too. If it slips steadily, it keeps to half of this
// turn. If it doesn't, it loses its place on the shorter one, and gives no odds against its half.
fn Sides.do_runs_go_round(self, marks: Marks) -> Bool {
  proved require not @runs_um.is_empty()

  if marks.last_um - @runs_um[0] > most_turns * marks.roller.turn_um() { return false }
  if can_keep_to(0.5, @runs_um, @turn_um, @slip) { return false }

  @has_odds(odds_for_runs)
    or can_keep_to(0.25, @runs_um, marks.roller.turn_um(), marks.roller.most_drift())
}

// Says whether some steady slip, of up to this much, keeps all the starts to a share of the turn.
fn can_keep_to(share: F64, starts_um: [F64], turn_um: F64, slip: F64) -> Bool {
  [first_um, .., last_um] = starts_um else return true
  whole_um = last_um - first_um

  // This is how many turns there would be from the first start to the last.
  var turns = whole_um / (turn_um * (1.0 + slip))
  while turns < whole_um / (turn_um * (1.0 - slip)) {
    var low = 0.0, high = 0.0
    for start_um in starts_um {
      at = turns * (start_um - first_um) / whole_um
      (low, high) = (min(low, at - at.round()), max(high, at - at.round()))
      if high - low > share { break }
    }

    if high - low <= share { return true }
    turns += 1.0 / 32.0
  }

  false
}
