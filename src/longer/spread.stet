// Asks whether marks that seldom come are spread evenly round a longer roller.
//
// Slip could take a patch anywhere between one such mark and the next few, so they never rule out
// a half of its turn. But the places of marks that are a few of its turns apart can be compared,
// and that adds up however seldom it happens. A patch's marks come back to one side, or to two
// opposite ones, and marks that fall all the way round don't.
//
// A fault counts as a mark by how well it agrees with another on the shorter turn. That's as often
// negative as positive for a random one.

import ../arrows { Arrow }
import ../lags { Turn }

// Two faults are only asked to agree if they're under this many of the shorter turns apart.
pub const far_lags = 64

// Places are compared until slip could have moved a patch by this share of a turn.
const most_slipped = 0.13

// Over the pairs of any patch's marks, 6 times the lean to one side and 3 times the lean to two add
// up to at least all of them. These weights are a third higher, since slip blurs both leans.
const one_side_weight = 8.0
const two_sides_weight = 4.0

// How many standard errors the weighted leans have to fall short by.
const least_errors = 3.0

// Sums over marks, or over pairs of them. Opposite places have the same arrow in `two_sides`.
data Leans { all: F64 = 0.0, one_side: Arrow = Arrow {}, two_sides: Arrow = Arrow {} }

data LongerTurn { number: F64, marks: Leans = Leans {} }

// Follows one longer roller. Nothing is forgotten, so the faintest marks tell in the end.
pub type Spread {
  turn_um: F64,
  // Two faults that are this far apart aren't asked to agree.
  reach_um: F64,
  // How many turns apart two turns are if they're compared. They're too far to share a fault.
  least_lag: F64,
  most_lag: F64,
  open: LongerTurn = LongerTurn { number: 0.0 },
  recent: Deque<LongerTurn> = Deque(),
  in_place: F64 = 0.0,
  pairs: Leans = Leans {},
  variance: F64 = 0.0,
}

// `slip` is how far a patch can move on each turn, as a share of it.
pub fn Spread.new(turn_um: F64, slip: F64, shorter_um: F64) -> Spread {
  reach_um = min(2.0 * turn_um, F64(far_lags) * shorter_um)
  least_lag = (reach_um / turn_um).ceil() + 1.0
  Spread { turn_um, reach_um, least_lag, most_lag: max(least_lag, most_slipped / slip) }
}

// Says whether the marks lean too little to be a patch on this roller.
pub fn Spread.is_even(self) -> Bool {
  lean = one_side_weight * @pairs.one_side.length() + two_sides_weight * @pairs.two_sides.length()

  // Another part's faults disagree all the way round, and two negative marks make a positive pair.
  @in_place > 0.0 and @pairs.all > lean + least_errors * @variance.sqrt()
}

// Takes in one of the shorter turns, by how well its faults agree with each recent one's.
pub fn Spread.weigh_turn(edit self, turn: Turn, recent: Deque<Turn>, drift: F64) {
  for earlier in recent {
    if earlier.faults == 0.0 or turn.last_um - earlier.last_um >= @reach_um { continue }

    @weigh(earlier.last_um, turn.last_um, turn.share_in_place(earlier, drift))
  }
}

// Takes in two faults that are in reach, of which the later is the latest so far. `in_place` is 1
// if they're in the same place on the shorter turn.
fn Spread.weigh(edit self, earlier_um: F64, later_um: F64, in_place: F64) {
  number = (later_um / @turn_um).floor()
  if number != @open.number {
    @close_turn()
    @open = LongerTurn { number }
  }

  // The weights fall evenly with the gap, so that a part of another size doesn't seem to agree.
  weight = in_place * (1.0 - (later_um - earlier_um) / @reach_um)
  @in_place += weight
  for start_um in [earlier_um, later_um] {
    place = Arrow.at(start_um / @turn_um - number)
    one_side = Arrow { x: weight * place.x, y: weight * place.y }
    @open.marks.add(Leans { all: weight, one_side, two_sides: one_side.turned_by(place) })
  }
}

fn Spread.close_turn(edit self) {
  while @recent.first() is some(oldest) and @open.number - oldest.number > @most_lag {
    @recent.pop_front()
  }

  var earlier = Leans {}
  for turn in @recent {
    if @open.number - turn.number >= @least_lag { earlier.add(turn.marks) }
  }

  pairs = Leans {
    all: @open.marks.all * earlier.all,
    one_side: @open.marks.one_side.seen_from(earlier.one_side),
    two_sides: @open.marks.two_sides.seen_from(earlier.two_sides),
  }

  @pairs.add(pairs)
  @variance += pairs.all.powi(2)
    + one_side_weight.powi(2) * pairs.one_side.length_squared() / 2.0
    + two_sides_weight.powi(2) * pairs.two_sides.length_squared() / 2.0

  @recent.push_back(@open)
}

fn Leans.add(edit self, other: Leans) {
  @all += other.all
  @one_side = @one_side.plus(other.one_side)
  @two_sides = @two_sides.plus(other.two_sides)
}
