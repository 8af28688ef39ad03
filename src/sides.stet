// Asks whether the marks that keep their place on a turn fall on every side of a longer roller.
//
// If they're a patch on that roller, some half of its turn holds them all, and moves no faster than
// the roller can slip. So each half has odds against it, which a mark outside it raises. A random
// fault is as likely to lower them. It doesn't matter how the marks come and go.

// Odds this high against every half are enough. They can go higher, so that the next few random
// faults don't undo them.
const convincing_odds = 1e6
const most_odds = 1e9

// How much a turn's faults can raise or lower the odds. It's nearly the most that keeps them
// over 0.
const stake = 2.5

// The halves are centered at this many even steps round the turn.
const steps = 128

// While marks stay away, slip could take a patch anywhere. But if they stay away long enough for it
// to move by this share of a turn, this many times in a row, they aren't taken for one.
const lost_share = 0.125
const most_losses = 20

// The faults of one of the shorter turns.
pub data Marks {
  middle_um: F64,
  turn_um: F64,
  // How many faults each of the turns just before had, on average, and how many of those were in
  // the same place as one of these.
  earlier: F64,
  in_place: F64,
}

// Say whether they're some three turns into a run of marks, or six turns into a clean one. Chance
// can imitate the first, but hardly the second.
fn Marks.may_be_run(self) -> Bool { @in_place >= 0.25 and @in_place >= 0.5 * @earlier }
fn Marks.are_run(self) -> Bool { @in_place >= 0.45 and @in_place >= 0.8 * @earlier }

// Follows one longer roller.
pub type Sides {
  pub readonly turn_um: F64,
  // How far a patch can move on each turn, as a share of it.
  pub readonly slip: F64,
  odds: [F64; steps] = [1.0; steps],
  // How many steps a patch could have moved that the odds don't yet allow for.
  slipped: F64 = 0.0,
  // These places are in turns from the lot's start.
  last_marks: F64 = 0.0,
  last_maybe_run: F64 = 0.0,
  last_run: F64 = 0.0,
  losses: Size = 0,
}

pub fn Sides.new(turn_um: Int, tolerance_um: Int) -> Sides {
  // Faults still keep their place on a turn if they drift by up to 1/160 beyond its tolerance.
  Sides { turn_um: F64(turn_um), slip: F64(tolerance_um) / F64(turn_um) + 1.0 / 160.0 }
}

// Says whether the latest marks are shown not to be a patch on this roller.
pub fn Sides.are_all_marked(self) -> Bool { @losses >= most_losses or @has_odds(convincing_odds) }

// Says whether the odds against every half are at least these.
pub fn Sides.has_odds(self, least: F64) -> Bool { @odds.all(odds => odds >= least) }

// Takes in the marks of a turn that's after the earlier ones. They're weighed together, since the
// pieces of one ragged fault would all fall in place by the same chance.
pub fn Sides.weigh(edit self, marks: Marks) {
  middle = marks.middle_um / @turn_um
  @allow_slip(middle - @last_marks)
  @last_marks = middle
  if marks.may_be_run() { @count_losses(marks, middle) }

  // Agreeing with just one or two earlier faults counts for less, since chance often does that.
  factor = 1.0 + stake * marks.in_place / (marks.earlier + 0.5)

  // The whole of their turn has to be outside a half. Going by just where they are would pick out
  // the random faults on one side of it. The last term allows for rounding to the steps.
  reach = 0.25 + marks.turn_um / @turn_um / 2.0 + 2.0 / F64(steps)
  place = middle - middle.floor()
  for step, edit odds in @odds {
    apart = (place - F64(step) / F64(steps)).abs()

    // The bounds keep the yarn from long ago from counting either way.
    if min(apart, 1.0 - apart) > reach { odds = (odds * factor).clamp(1.0, most_odds) }
  }
}

// Gives each half the lowest odds of those that a patch could have come from in so many turns.
fn Sides.allow_slip(edit self, turns: F64) {
  @slipped = min(@slipped + turns * @slip * F64(steps), F64(steps / 2))
  while @slipped >= 1.0 {
    before = @odds
    for step, edit odds in @odds {
      odds = min(odds, min(before[(step + 1) % steps], before[(step + steps - 1) % steps]))
    }

    @slipped -= 1.0
  }
}

// Counts the runs that come after a long gap. Even a faint one after a short gap undoes them all.
fn Sides.count_losses(edit self, marks: Marks, at: F64) {
  // A patch may well skip a turn, and a gap of a quarter of one or less is taken to be in one run.
  long_gap = max(2.0, lost_share / @slip)
  if 0.25 < at - @last_maybe_run <= long_gap { @losses = 0 }
  @last_maybe_run = at
  if not marks.are_run() { return }

  if at - @last_run > long_gap { @losses += 1 }
  @last_run = at
}
