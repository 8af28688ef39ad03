// Follows the yarn's normal thickness, which drifts with humidity and with dirt on the sensor.
//
// The normal is the mean thickness of the last full stretch of yarn, weighted by length, so it
// doesn't depend on how fast the yarn runs. It doesn't depend on the mill's table either, so a
// tighter table never changes how large a deviation is measured to be.

// A distance along the yarn, in micrometers.
pub type Length = Int where it >= 0

// The normal is kept in thousandths of a sensor unit, so that a coarse sensor loses no precision.
const parts_per_unit = 1000
const max_parts = 0xffff_ffff * parts_per_unit

// It's never under one unit, since deviations are divided by it.
type Parts = Int where parts_per_unit <= it <= max_parts

pub type Normal {
  parts: Parts,
  pub readonly stretch_um: Length,
  // How much of the current stretch has passed, and its sum of thickness times length.
  pub readonly covered_um: Length = 0,
  volume: i128 = 0,
}
  claim @covered_um < @stretch_um
  claim @covered_um * parts_per_unit <= @volume <= @covered_um * max_parts
  claim @covered_um * (@parts - @parts / 4) <= @volume <= @covered_um * (@parts + @parts / 4)

pub spec fn Normal.begins_at(self, nominal: u32, stretch_um: Int) -> Bool {
  @parts == nominal * 1000 and @stretch_um == stretch_um and @covered_um == 0
}

pub fn Normal.new(nominal: u32, stretch_um: Length) -> Normal {
  require nominal > 0 and stretch_um > 0

  claim result.begins_at(nominal, stretch_um)

  Normal { parts: Int(nominal) * parts_per_unit, stretch_um }
}

// Returns the normal thickness, to the nearest sensor unit.
pub fn Normal.thickness(self) -> u32 {
  claim -500 < result * 1000 - @parts <= 500

  u32((@parts + parts_per_unit / 2) / parts_per_unit)
}

// Returns how far a thickness is over the normal, or under it if the result is negative, in whole
// percent. It's rounded toward zero, so it only reaches 45 if the exact deviation does.
pub fn Normal.deviation(self, thickness: u32) -> Int {
  claim -100 <= result <= 100 * Int(thickness)
  claim every percent: Int {
    if percent > 0 {
      (result >= percent) == (100 * thickness * 1000 >= (100 + percent) * @parts)
        and (result <= -percent) == (100 * thickness * 1000 <= (100 - percent) * @parts)
    }
  }

  (Int(thickness) * parts_per_unit - @parts) * 100 / @parts
}

// The piece has been added to the stretch. If that's now full, its mean is the new normal.
pub spec fn Normal.has_followed(self, before: Normal, thickness: u32, length_um: Int) -> Bool {
  quarter = before.parts / 4
  counted = max(max(1000, before.parts - quarter), min(thickness * 1000, before.parts + quarter))
  covered_um = before.covered_um + length_um
  volume = before.volume + counted * length_um
  @stretch_um == before.stretch_um
    and if covered_um < @stretch_um {
      @parts == before.parts and @covered_um == covered_um and @volume == volume
    } else {
      @parts == volume / covered_um and @covered_um == 0
    }
}

// Takes in a piece of yarn of one thickness.
pub fn Normal.follow(edit self, thickness: u32, length_um: Length) {
  claim @has_followed(old self, thickness, length_um)

  // **The normal moves slowly:** only as a stretch ends, and by a quarter at most.
  claim 4 * (@parts - old @parts).abs() <= old @parts
  claim @parts == old @parts or old @covered_um + length_um >= @stretch_um

  // A fault only counts as a quarter over or under the normal, so that a short one hardly moves
  // it. A lasting change is still followed, by up to a quarter in each stretch.
  pull = @parts / 4
  lowest = max(@parts - pull, parts_per_unit)
  counted: Parts = (Int(thickness) * parts_per_unit).clamp(lowest, @parts + pull)

  covered_um = i128(@covered_um) + length_um
  volume = @volume + i128(counted) * length_um
  if covered_um < @stretch_um {
    (@covered_um, @volume) = (Int(covered_um), volume)
  } else {
    (@parts, @covered_um, @volume) = (Int(volume / covered_um), 0, 0)
  }
}
