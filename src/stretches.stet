// Sums up how even a lot is, a stretch at a time.

import ./normal { Length }
import ./sums { Hundredths, Sums, evenness_bound, is_ratio }

// A full stretch. Its percents are in hundredths, and are rounded away from zero.
pub data Stretch {
  start_um: Length,
  length_um: Length,
  // Its standard deviation as a percent of its own mean (CV%), or 100% if it has no yarn at all.
  evenness: Hundredths,
  // How far its mean is over the nominal, or under it if this is negative.
  offset: Hundredths,
}

// Its percents are in hundredths, and are rounded away from zero.
pub data LotFigures {
  // The mean of the full stretches' figures, weighted by length.
  evenness: Hundredths,
  // How far the mean of all the yarn is over the nominal, or under it if this is negative.
  offset: Hundredths,
  // The stretch with the highest evenness figure, or the earliest of several.
  least_even: Stretch,
  // The stretch whose offset is furthest from zero, or the earliest of several.
  furthest_off: Stretch,
}

pub type Stretches {
  pub readonly nominal: u32,
  // All the full stretches together, and the yarn since the last one.
  pub readonly full: Sums = Sums.empty(),
  pub readonly open: Sums = Sums.empty(),
  // The sum of each full stretch's evenness times its length.
  pub readonly weighted_evenness: i128 = 0,
  pub readonly least_even: Stretch? = none,
  pub readonly furthest_off: Stretch? = none,
  // Each grade's off-count limit if it has one, and the length of the full stretches beyond it.
  pub readonly limit_percents: List<Int?>,
  pub readonly off_count_um: List<Length>,
}
  claim @nominal > 0 and @length_um() <= Int.max_value()
  claim 0 <= @weighted_evenness <= @full.length_um * evenness_bound
  claim (@least_even is none) == (@full.length_um == 0)
  claim (@furthest_off is none) == (@full.length_um == 0)
  claim if @furthest_off is some(stretch) { stretch.offset >= -10_000 }
  claim @off_count_um.size == @limit_percents.size
  claim every length_um in @off_count_um { length_um <= @full.length_um }

pub spec fn Stretches.length_um(self) -> Int { @full.length_um + @open.length_um }

pub fn Stretches.new(nominal: u32, limit_percents: [Int?]) -> Stretches {
  proved require nominal > 0

  Stretches { nominal, limit_percents, off_count_um: List.filled(limit_percents.size, 0) }
}

// Returns the figures of this yarn, as the next full stretch.
pub fn Stretches.measure(self, yarn: Sums) -> Stretch {
  proved require yarn.length_um > 0

  Stretch {
    start_um: @full.length_um,
    length_um: yarn.length_um,
    evenness: yarn.evenness(),
    offset: yarn.offset(@nominal),
  }
}

pub spec fn Stretch.is_off_count(self, limit_percent: Int?) -> Bool {
  limit_percent is some(percent) and not (-100 * percent <= @offset <= 100 * percent)
}

// Nothing has changed but the yarn since the last full stretch, which now has these sums.
pub spec fn Stretches.has_only_opened(self, before: Stretches, yarn: Sums) -> Bool {
  @open == yarn
    and @nominal == before.nominal
    and @full == before.full
    and @weighted_evenness == before.weighted_evenness
    and @least_even == before.least_even
    and @furthest_off == before.furthest_off
    and @limit_percents == before.limit_percents
    and @off_count_um == before.off_count_um
}

// The stretch, which has these sums, has been counted once in each total.
pub spec fn Stretches.has_added_stretch(
  self,
  before: Stretches,
  yarn: Sums,
  stretch: Stretch,
) -> Bool {
  @nominal == before.nominal
    and @full.is_sum_of(before.full, yarn)
    and @open == Sums.empty()
    and @weighted_evenness == before.weighted_evenness + stretch.evenness * stretch.length_um
    and @least_even
      == (if before.least_even is some(worst) and worst.evenness >= stretch.evenness {
        worst
      } else {
        stretch
      })
    and @furthest_off
      == (if before.furthest_off is some(worst) and worst.offset.abs() >= stretch.offset.abs() {
        worst
      } else {
        stretch
      })
    and @limit_percents == before.limit_percents
    and every at, limit in @limit_percents {
      @off_count_um[at]
        == before.off_count_um[at] + if stretch.is_off_count(limit) { stretch.length_um } else { 0 }
    }
}

// Takes in a piece of yarn of one thickness.
pub fn Stretches.add(edit self, thickness: u32, length_um: Length) {
  proved require @length_um() + length_um <= Int.max_value()

  @open = @open.plus(Sums.of(thickness, length_um))
}

// Counts the yarn since the last full stretch as another.
pub fn Stretches.end(edit self) {
  proved require @open.length_um > 0

  claim @has_added_stretch(old self, old @open, (old self).measure(old @open))

  stretch = @measure(@open)
  least_even = @least_even else stretch
  furthest_off = @furthest_off else stretch
  @least_even = if stretch.evenness > least_even.evenness { stretch } else { least_even }
  @furthest_off = if stretch.offset.abs() > furthest_off.offset.abs() {
    stretch
  } else {
    furthest_off
  }

  for at, limit in @limit_percents {
    if limit is some(percent) and stretch.offset.abs() > 100 * i128(percent) {
      @off_count_um[at] += stretch.length_um
    }
  }

  @weighted_evenness += i128(stretch.evenness) * stretch.length_um
  (@full, @open) = (@full.plus(@open), Sums.empty())
}

// Returns none until a stretch is full.
pub fn Stretches.figures(self) -> LotFigures? {
  least_even = try @least_even
  furthest_off = try @furthest_off
  LotFigures {
    evenness: Int(@weighted_evenness.div_round(@full.length_um, :up) else never),
    offset: @full.plus(@open).offset(@nominal),
    least_even,
    furthest_off,
  }
}

// Returns none if the grade at this position has no off-count limit.
pub fn Stretches.off_count_share(self, at: Size) -> Hundredths? {
  proved require at < @limit_percents.size and @full.length_um > 0

  claim (result is none) == (@limit_percents[at] is none)
  claim if result is some(share) { is_ratio(share, 10_000 * @off_count_um[at], @full.length_um) }

  if @limit_percents[at] is none { return none }
  Int((10_000 * i128(@off_count_um[at])).div_round(@full.length_um, :up) else never)
}
