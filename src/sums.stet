// Works out the offset and the evenness of a length of yarn, exactly, from three running sums.

import ./normal { Length }

// A percent in hundredths, so that 1250 is 12.50%.
pub type Hundredths = Int

const max_thickness = 0xffff_ffff

// No evenness reaches this. It's here to show that one times a length fits in an i128.
pub const evenness_bound = 1 << 61

// The thicknesses are as read, and each is weighted by the length that it stands for.
pub type Sums {
  pub readonly length_um: Length = 0,
  // The sums of thickness times length, and of thickness squared times length.
  pub readonly volume: i128 = 0,
  pub readonly squares: i128 = 0,
}
  claim 0 <= @volume <= @length_um * max_thickness
  claim 0 <= @squares <= @volume * max_thickness

pub fn Sums.empty() -> Sums { Sums {} }

// Returns the sums for a piece of yarn of one thickness.
pub fn Sums.of(thickness: u32, length_um: Length) -> Sums {
  volume = i128(length_um) * thickness
  Sums { length_um, volume, squares: volume * thickness }
}

pub spec fn Sums.is_sum_of(self, first: Sums, second: Sums) -> Bool {
  @length_um == first.length_um + second.length_um
    and @volume == first.volume + second.volume
    and @squares == first.squares + second.squares
}

pub fn Sums.plus(self, other: Sums) -> Sums {
  proved require @length_um + other.length_um <= Int.max_value()

  Sums {
    length_um: @length_um + other.length_um,
    volume: @volume + other.volume,
    squares: @squares + other.squares,
  }
}

// `rounded` is `part / whole`, rounded away from zero.
pub spec fn is_ratio(rounded: Int, part: Int, whole: Int) -> Bool {
  if part >= 0 {
    (rounded - 1) * whole < part <= rounded * whole
  } else {
    rounded * whole <= part < (rounded + 1) * whole
  }
}

pub spec fn Sums.has_offset(self, offset: Int, nominal: u32) -> Bool {
  is_ratio(offset, 10_000 * (@volume - nominal * @length_um), nominal * @length_um)
}

// Returns how far the mean thickness is over the nominal, or under it if the result is negative.
pub fn Sums.offset(self, nominal: u32) -> Hundredths {
  proved require @length_um > 0 and nominal > 0

  claim @has_offset(result, nominal)
  claim -10_000 <= result <= 10_000 * max_thickness

  nominal_volume = i128(@length_um) * nominal
  Int((10_000 * (@volume - nominal_volume)).div_round(nominal_volume, :up) else never)
}

// The figure is the least that, as a part of the mean, reaches the standard deviation.
pub spec fn Sums.has_evenness(self, evenness: Int) -> Bool {
  if @volume == 0 { return evenness == 10_000 }

  evenness >= 0 and @is_within(evenness) and (evenness == 0 or not @is_within(evenness - 1))
}

// Both sides are squared, and multiplied by the length squared, so that they're whole numbers.
spec fn Sums.is_within(self, figure: Int) -> Bool {
  figure * figure * @volume * @volume
    >= 10_000 * 10_000 * (@length_um * @squares - @volume * @volume)
}

// Returns the population standard deviation as a percent of the mean, or 100% if there's no yarn.
pub fn Sums.evenness(self) -> Hundredths {
  claim @has_evenness(result)
  claim 0 <= result <= evenness_bound
  claim never panics

  if @volume == 0 { return 10_000 }

  // The figure's square is `scale * (length * squares / volume^2 - 1)`. That's too wide for an
  // i128, so it's divided by the volume twice.
  scale = 10_000 * 10_000
  scaled_um = i128(@length_um) * scale
  whole = u32(@squares / @volume)
  fraction = scaled_um.mul_div(@squares % @volume, @volume, :ceiling) else never
  once = scaled_um * whole + fraction
  twice = once.div_round(@volume, :ceiling) else never
  evenness = root_up(twice - scale)
  proof rounding_twice_is_exact(self, once, twice, evenness)
  proof rounding_twice_is_exact(self, once, twice, evenness - 1)
  evenness
}

// A whole number reaches a quotient exactly when it reaches that quotient rounded up.
proof fn rounding_twice_is_exact(sums: Sums, once: Int, twice: Int, figure: Int) {
  spec wide = sums.squares * (sums.length_um * 100_000_000)

  require sums.volume > 0 and (once - 1) * sums.volume < wide <= once * sums.volume
  require (twice - 1) * sums.volume < once <= twice * sums.volume

  claim sums.is_within(figure) == (figure * figure >= twice - 100_000_000)
}

// Returns the square root, rounded up.
fn root_up(square: i128) -> Int {
  proved require square <= evenness_bound * evenness_bound

  claim 0 <= result <= evenness_bound and result * result >= square
  claim result == 0 or (result - 1) * (result - 1) < square

  if square <= 0 { return 0 }

  var under = 0, enough = Int(min(square, evenness_bound))
  while enough - under > 1 {
    // The root is always over `under`, and no more than `enough`.
    invariant under * under < square <= enough * enough

    middle = under + (enough - under) / 2
    if i128(middle) * middle < square { under = middle } else { enough = middle }
  }

  enough
}
