// Asks whether the marks that keep their place on a turn go all the way round each longer roller.
//
// Until they do, they may be just a patch on that roller, with marks that are this turn apart. No
// one way shows it for all marks. So there are three, each in longer/, and any of them is enough:
//
// - The span serves marks that come on most turns, and is the soonest. It misses those that come in
//   runs or slip, and a very long roller has no span.
// - The sides serve marks that come in runs or slip, beside a roller of any length. They miss those
//   that seldom come, since slip could take a patch anywhere in between.
// - The spread serves marks that seldom come. It's the slowest, but it forgets nothing.

import ./geometry { Roller }
import ./lags { Lag, Look, Turn, add_pairs }
import ./longer/sides { Marks, Sides }
import ./longer/span { Span }
import ./longer/spread { Spread, far_lags }

// What there is to go by as one of the shorter turns ends.
pub data Latest {
  turn: Turn,
  // The turns with faults just before it.
  recent: read Deque<Turn>,
  // The faults' drift, if they were seen to keep their place before this turn.
  drift: F64?,
  // Any looks that have just seen them keep it.
  looks: [Look],
}

// One longer roller, as each of the three ways sees it.
data Longer { span: Span?, sides: Sides, spread: Spread }

pub type LongerRollers {
  shorter: Roller,
  // Those that the marks aren't yet shown to go round.
  unrounded: List<Longer>,
  // The lags by distance, which all the spans that need them share. Otherwise there are none.
  gaps: List<Lag>,
}

pub fn LongerRollers.new(shorter: Roller, rollers: [Roller]) -> LongerRollers {
  unrounded = rollers.map(roller => Longer {
    span: Span.of(roller, shorter),
    sides: Sides.new(roller),
    spread: Spread.new(roller.turn_um(), roller.most_drift(), shorter.turn_um()),
  })

  gap_count = unrounded.filter_map(each => each.span?.gaps_needed()).max() else 0
  LongerRollers { shorter, unrounded, gaps: List.filled(gap_count, Lag {}) }
}

// Once it's true, it stays so for the rest of the lot.
pub fn LongerRollers.are_gone_round(self) -> Bool { @unrounded.is_empty() }

// Returns how many lags a look has to have.
pub fn LongerRollers.longest_span(self) -> Size {
  @unrounded.filter_map(each => each.span?.lags).max() else 0
}

// Returns how far back the spreads need the recent turns to go. They wait until the place is kept.
pub fn LongerRollers.turns_to_keep(self, is_place_kept: Bool) -> Size {
  if is_place_kept and not @are_gone_round() { far_lags } else { 0 }
}

// Makes the gaps so far count for half, as the lags now do.
pub fn LongerRollers.halve(edit self) { lags.halve(edit @gaps) }

// Shows a turn to each way, and strikes off the rollers that the marks have now gone round.
pub fn LongerRollers.weigh(edit self, latest: Latest) {
  if @are_gone_round() { return }

  if not @gaps.is_empty() {
    turn_um = @shorter.turn_um()
    add_pairs(edit @gaps, latest.recent, latest.turn, earlier => {
      ((latest.turn.last_um - earlier.last_um) / turn_um).round().to_int()
    })
  }

  marks = Marks.of(@shorter, latest.turn, latest.recent, latest.drift else 0.0)
  for edit each in @unrounded {
    if marks is some(new_marks) { each.sides.weigh(new_marks) }
    if latest.drift is some(drift) { each.spread.weigh_turn(latest.turn, latest.recent, drift) }
  }

  @unrounded.retain(each => not each.is_gone_round(latest, marks is not none, @gaps))
}

// Each way only speaks for marks that keep their place, and the sides only as new ones come.
fn Longer.is_gone_round(self, latest: Latest, has_new_marks: Bool, gaps: [Lag]) -> Bool {
  is_place_kept = latest.drift is not none
  (@span is some(span) and latest.looks.any(look => span.is_crossed(look, gaps, @sides)))
    or (is_place_kept and has_new_marks and @sides.are_all_marked())
    or (is_place_kept and @spread.is_even())
}
