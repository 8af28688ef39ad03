// Measures how well the faults of one turn agree with those of earlier turns.
//
// Each turn's faults are summed up as an arrow, which is compared with those of the turns before
// it. The number of turns between two is their lag. A list of lags begins with that of one turn.

import ./arrows { Arrow }
import ./harmonics { Harmonics, all_harmonics, every_harmonic }
import ./normal { Length }

// The lags that are judged. With more, a part of another size could seem to come back into place.
pub const near_lags = 16

// The faults of one turn.
pub data Turn {
  number: Length,
  // Where its last fault began.
  last_um: F64 = 0.0,
  faults: F64 = 0.0,
  arrows: [Arrow; all_harmonics] = [Arrow {}; all_harmonics],
}

// Sums over the pairs of turns that have one lag.
pub data Lag {
  fault_pairs: F64 = 0.0,
  // How far the later turn's faults had moved from the earlier one's.
  shifts: [Arrow; all_harmonics] = [Arrow {}; all_harmonics],
  // The variance that a shift would have in any one direction, if the moves were random.
  variances: [F64; all_harmonics] = [0.0; all_harmonics],
}

// Of the pairs of faults at a lag, about how many were in the same place, with its standard error.
pub data Agreement {
  fault_pairs: F64 = 0.0,
  in_place: F64 = 0.0,
  error: F64 = 0.0,
  // How many had moved alike, whether or not that kept them in place.
  in_step: F64 = 0.0,
}

// How well faults agreed at each lag, in a look at so many turns that found them in their place.
pub data Look { harmonics: Harmonics, drift: F64, by_lag: List<Agreement>, turns: Size }

// Takes in the start of a fault that's on this turn.
pub fn Turn.add(edit self, start_um: Length, turn_um: Int) {
  proved require turn_um > 0

  place = Arrow.at(F64(start_um % turn_um) / F64(turn_um))
  var harmonic = place
  for edit arrow in @arrows {
    arrow = arrow.plus(harmonic)
    harmonic = harmonic.turned_by(place)
  }

  @faults += 1.0
  @last_um = F64(start_um)
}

// Returns 1 if the faults of both turns are all in one place, which drifts this much on each turn.
pub fn Turn.share_in_place(self, earlier: Turn, drift: F64) -> F64 {
  var lag = Lag {}
  lag.add(earlier, self)
  drifted = Arrow.at(drift * F64(@number - earlier.number))
  lag.agreement(drifted, every_harmonic).in_place / lag.fault_pairs
}

// Pairs the latest turn with each recent one, at the lag that `lag_of` gives for that one. A pair
// is left out if its lag isn't in the list.
pub fn add_pairs(edit lags: [Lag], recent: Deque<Turn>, latest: Turn, lag_of: fn(Turn) -> Int?) {
  for earlier in recent {
    if lag_of(earlier) is some(lag) and 1 <= lag <= lags.size { lags[lag - 1].add(earlier, latest) }
  }
}

fn Lag.add(edit self, earlier: Turn, later: Turn) {
  @fault_pairs += earlier.faults * later.faults
  for at in 0..all_harmonics {
    shift = later.arrows[at].seen_from(earlier.arrows[at])
    @shifts[at] = @shifts[at].plus(shift)
    @variances[at] += shift.length_squared() / 2.0
  }
}

// Makes the pairs so far count for half.
pub fn halve(edit lags: [Lag]) {
  for edit lag in lags {
    lag.fault_pairs /= 2.0
    for edit shift in lag.shifts { shift = shift.halved() }
    for edit variance in lag.variances { variance /= 4.0 }
  }
}

// Says how well the faults at each lag agree with a place that drifts this much on each turn.
pub fn agreements(lags: [Lag], drift: F64, harmonics: Harmonics) -> List<Agreement> {
  claim result.size == lags.size

  one_turn = Arrow.at(drift)
  var by_lag = List<Agreement>(), drifted = one_turn
  for lag in lags {
    by_lag.push(lag.agreement(drifted, harmonics))
    drifted = drifted.turned_by(one_turn)
  }

  by_lag
}

fn Lag.agreement(self, drifted: Arrow, harmonics: Harmonics) -> Agreement {
  var in_place = 0.0, in_step = 0.0, variance = 0.0, expected = drifted
  for at, counts in harmonics {
    if counts {
      in_place += @shifts[at].seen_from(expected).x
      in_step += @shifts[at].length()
      variance += @variances[at]
    }

    expected = expected.turned_by(drifted)
  }

  count = F64(harmonics.count(counts => counts))

  // The error is at least one pair, or two or three that land in place by chance would convince.
  Agreement {
    fault_pairs: @fault_pairs,
    in_place: in_place / count,
    error: (variance.sqrt() / count).hypot(1.0),
    in_step: in_step / count,
  }
}

// The weights fall evenly with the lag. That makes the mean negative for a part of another size.
pub fn weighted_mean(by_lag: [Agreement]) -> Agreement {
  count = F64(by_lag.size)
  var mean = Agreement {}, variance = 0.0
  for at, each in by_lag {
    weight = 2.0 * (count - F64(at)) / (count * (count + 1.0))
    mean.in_place += weight * each.in_place
    mean.fault_pairs += weight * each.fault_pairs
    variance += (weight * each.error).powi(2)
  }

  Agreement { ..mean, error: variance.sqrt() }
}

pub fn Agreement.exceeds(self, least: F64, errors: F64) -> Bool {
  @in_place > least + errors * @error
}
