// Asks whether marks agree at too many of the lags that span a longer roller to be a patch on it.
//
// The lags can be misled by a patch that comes in runs or slips, so something else has to bear them
// out. What can do that depends on how many lags there are to the longer roller's turn.

import ../geometry { Roller }
import ../lags { Agreement, Lag, Look, agreements, near_lags }
import ./sides { Sides }

// This only bounds the work for each turn. A yet longer roller has no span.
const most_lags = 128

const most_coarse_lags = 8

type Grain =
  // There's no lag between the first and the whole turn, so the first decides alone.
  | two_lags
  // So few lags say too little about the sides, and the gaps bear them out instead. Those are the
  // near lags by how far apart the faults are, so that marks where turns end don't blur them.
  | coarse
  // The sides bear the lags out.
  | fine

pub type Span {
  // How many of the shorter turns make one of the longer, exactly and to the nearest.
  turns: F64,
  pub readonly lags: Size,
  grain: Grain,
}

pub fn Span.of(longer: Roller, shorter: Roller) -> Span? {
  turns = longer.turn_um() / shorter.turn_um()
  lags = try turns.round().to_int(0, most_lags)
  Span { turns, lags, grain: grain_of(lags) }
}

fn grain_of(lags: Size) -> Grain {
  if lags == 2 { :two_lags } else if lags <= most_coarse_lags { :coarse } else { :fine }
}

pub fn Span.gaps_needed(self) -> Size {
  if @grain is :coarse { near_lags } else { 0 }
}

// Says whether this look shows that the marks go all the way round.
pub fn Span.is_crossed(self, look: Look, gaps: [Lag], sides: Sides) -> Bool {
  by_lag = look.by_lag.first_items(@lags)
  match @grain {
    :two_lags => by_lag is [first, second] and is_first_in_place(first, second)
    :coarse => beats_any_patch(by_lag)
      and agrees_between_turns(agreements(gaps, look.drift, look.harmonics), @turns)
    // The odds that it takes grow with the turns, as the chances of a false alarm do.
    :fine => sides.has_odds((F64(look.turns) / 5.0).powi(2)) and beats_any_patch(by_lag)
  }
}

// Clean marks at a turn's end can leave every second turn empty, and are let by. If they're the
// longer roller's, they won't have repeats on the shorter one.
fn is_first_in_place(first: Agreement, second: Agreement) -> Bool {
  are_clean = second.in_place > second.fault_pairs / 2.0
  are_clean or first.exceeds(second.in_place / 2.0, errors: 2.0)
}

// A patch of under half a turn agrees best at a whole one, where each mark has a partner. At a lag
// of a quarter to three quarters of it, at most half of them can. And to agree at every lag up to
// half a turn takes over √span marks, of which only the two ends agree at the last. Beating either
// bound is enough: two eccentric rollers beat the first, and one beside a patch the second.
fn beats_any_patch(by_lag: [Agreement]) -> Bool {
  span = by_lag.size
  best = by_lag.map(each => each.in_step).max() else return false
  middle = by_lag[(3 * span - 1) / 10..7 * span / 10]
  middle.any(each => each.in_step > 0.6 * best + 3.0 * each.error)
    or by_lag[..span / 2 + 1].all(each => each.exceeds(best / F64(span).sqrt(), errors: 2.0))
}

// Says whether faults agree nearly as well between the turns of a roller that's `span` lags long as
// they do at whole ones. However seldom a patch shows, its faults agree two thirds as well at most.
fn agrees_between_turns(by_gap: [Agreement], span: F64) -> Bool {
  // Runs agree less with each gap, so those past the last whole turn would count against them.
  last = ((F64(by_gap.size) + 0.5) / span).floor() * span + 0.5
  var whole = List<F64>(), between = List<F64>()
  for at, each in by_gap {
    // One showing of a patch is enough to agree at up to half a turn.
    gap = F64(at + 1)
    if gap <= span / 2.0 or gap > last { continue }

    if (gap - (gap / span).round() * span).abs() < 0.5 {
      whole.push(each.in_step)
    } else {
      between.push(each.in_place - each.error)
    }
  }

  between.sum() / F64(between.size) > 0.8 * whole.sum() / F64(whole.size)
}
