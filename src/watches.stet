// Gathers all that the faults of one kind say about one roller.

import ./evidence { Evidence }
import ./faults { Fault }
import ./filling { Filling, Steps }
import ./geometry { Roller }
import ./harmonics { OwnHarmonics, all_harmonics }
import ./patches { PatchOdds }
import ./placing { Placing }
import ./starts { Starts }

// Faults that repeat at a half, a third or any such fraction of a turn also repeat at a whole one,
// though some other part makes them. So those spacings are watched too, as if they were rollers.
pub data Watch {
  turn: Evidence,
  patch: PatchOdds,
  harmonics: OwnHarmonics,
  placing: Placing,
  fractions: List<Fraction>,
  // A running mean of the faults' first readings, in which none counts as over half a turn.
  usual_reading_um: F64 = 0.0,
}

// A watch's fractions are in order, from a half down.
pub data Fraction { evidence: Evidence, filling: Filling, placing: Placing }

// This only bounds the work for each fault. A finer fraction would be lost in a tolerance of 0.5%.
const finest_fraction = 100

// No turning part makes less yarn than this, and the pieces of one ragged fault can look regular.
const shortest_spacing_um = 20_000

// Faults begin where readings do. So with no more readings to a turn than there are harmonics, even
// random faults keep their places on it.
const least_readings = all_harmonics + 1

pub fn Watch.new(roller: Roller, join_um: Int, listed: [Roller]) -> Watch {
  proved require roller.is_valid() and listed.all(other => other.is_valid())

  claim result.is_valid()

  longer = listed.filter(other => roller.is_at_most_half_of(other))
  var fractions = List<Fraction>()
  for parts in 2..=finest_fraction {
    fraction = roller.divided_by(parts)

    // Faults can't be closer than the joining distance, which skews the spacings near it.
    is_too_short =
      fraction.circumference_um < shortest_spacing_um or fraction.circumference_um / 2 <= join_um

    if is_too_short or not fraction.is_valid() { break }
    fractions.push(Fraction {
      evidence: Evidence { roller: fraction },
      filling: filling_of(roller, parts),
      placing: Placing.new(fraction, longer),
    })
  }

  Watch {
    turn: Evidence { roller },
    patch: PatchOdds.new(),
    harmonics: OwnHarmonics.new(roller, listed),
    placing: Placing.new(roller, longer),
    fractions,
  }
}

// A turn is halved as often as it can be, and what's left is divided into an odd number of steps.
// So a twelfth has to fill a quarter, which has to fill a half, which has to fill the turn. Then a
// patch on an unlisted part isn't taken for a yet shorter spacing either.
fn filling_of(roller: Roller, parts: Steps) -> Filling {
  proved require roller.is_valid()

  var steps = parts, wholes = 1
  while steps > 2 and steps % 2 == 0 { (steps, wholes) = (steps / 2, wholes * 2) }
  Filling.new(roller.circumference_um / wholes, roller.tolerance_um / wholes, steps)
}

// Says whether there's a pattern whose faults keep their place on this turn, or on a fraction of it
// that fills it. Any other pattern is an accident of some other part's faults.
pub fn Watch.keeps_place(self) -> Bool {
  if not @turn.is_convincing { return false }

  @placing.is_kept() or @shorter_spacings().any(fraction => fraction.placing.is_lopsided())
}

// Takes in a fault, given the starts of the earlier ones.
pub fn Watch.add(edit self, fault: Fault, starts: Starts) {
  proved require @is_valid()

  claim @is_valid()

  is_telling = @follow_readings(fault)
  _ = @turn.add(fault, starts, is_telling)
  if is_telling {
    if @fractions.first() is some(half) { @harmonics.weigh(@turn, half.evidence) }
    @placing.add(fault, @harmonics.counted)
    @weigh_patch(fault, starts)
  }

  for edit fraction in @fractions { fraction.add(fault, starts) }
}

// Takes in a fault's first reading, and returns whether the readings are fine enough for the turn.
// A short one among long ones is no better, since it's on the same few places of the turn.
fn Watch.follow_readings(edit self, fault: Fault) -> Bool {
  (turn_um, reading_um) = (@turn.roller.turn_um(), F64(fault.resolution_um))
  @usual_reading_um += (min(reading_um, turn_um / 2.0) - @usual_reading_um) / 32.0
  max(reading_um, @usual_reading_um) * F64(least_readings) <= turn_um
}

fn Fraction.add(edit self, fault: Fault, starts: Starts) {
  proved require @evidence.roller.is_valid()

  claim @evidence.roller.is_valid()

  is_repeat = @evidence.add(fault, starts)
  @filling.weigh(fault, is_repeat, starts)
  if @filling.is_shown() { @placing.add(fault) }
}

// A patch whose repeats show nothing is still a pattern, if the faults lean to one side of the
// turn.
fn Watch.weigh_patch(edit self, fault: Fault, starts: Starts) {
  proved require @is_valid()

  claim @is_valid()

  if @turn.is_convincing { return }

  roller = @turn.roller
  @patch.weigh(fault.start_um, starts, roller.circumference_um, roller.reach_um(fault))
  @turn.is_convincing = @patch.is_convincing() and @placing.is_lopsided()
}

// Returns the fractions at which faults repeat, and that fill the turn.
pub fn Watch.shorter_spacings(self) -> List<read Fraction> {
  var found = List<read Fraction>()
  for at, fraction in @fractions {
    if fraction.evidence.is_convincing and @is_filled_by(at + 2) { found.push(fraction) }
  }

  found
}

fn Watch.is_filled_by(self, parts: Int) -> Bool {
  proved require parts <= @fractions.size + 1

  var left = parts
  while left >= 2 {
    filling = @fractions[left - 2].filling
    if not filling.is_shown() { return false }
    left /= filling.steps
  }

  true
}

pub spec fn Watch.is_valid(self) -> Bool {
  @turn.roller.is_valid() and every each in @fractions { each.evidence.roller.is_valid() }
}
