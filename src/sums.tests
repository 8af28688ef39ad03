import big { Integer }

const longest_um = Int.max_value()

fn two_pieces(first: u32, first_um: Int, second: u32, second_um: Int) -> Sums {
  Sums.of(first, first_um).plus(Sums.of(second, second_um))
}

fn offset_of(nominal: u32, first: u32, first_um: Int, second: u32, second_um: Int) -> Int {
  two_pieces(first, first_um, second, second_um).offset(nominal)
}

test offset_of {
  1000, 880, 1, 1120, 1                                    => 0
  1000, 1000, 15, 2000, 5                                  => 2500
  1000, 0, 1, 0, 1                                         => -10_000
  1000, 1000, longest_um - 1, 1001, 1                      => 1
  1000, 1000, longest_um - 1, 999, 1                       => -1
  1, 0xffff_ffff, longest_um - 1, 0xffff_ffff, 1           => 42_949_672_940_000
  0xffff_ffff, 0xffff_ffff, longest_um - 1, 0xffff_fffe, 1 => -1
}

fn evenness_of(first: u32, first_um: Int, second: u32, second_um: Int) -> Int {
  two_pieces(first, first_um, second, second_um).evenness()
}

test evenness_of {
  800, 1, 800, 1                              => 0
  880, 1, 1120, 1                             => 1200
  880, 1 << 61, 1120, 1 << 61                 => 1200
  880, (1 << 61) + 1, 1120, 1 << 61           => 1201
  1000, 15, 2000, 5                           => 3465
  0, 1, 0, 1                                  => 10_000
  0, 1, 0xffff_ffff, 1                        => 10_000
  0xffff_ffff, longest_um - 1, 0xffff_ffff, 1 => 0
  0xffff_ffff, longest_um - 1, 0xffff_fffe, 1 => 1
  0, longest_um - 1, 0xffff_ffff, 1           => 30_370_004_999_761
}

type Span = Int where 1 <= it <= (1 << 60)
type Pieces = List<(u32, Span)> where 1 <= it.size <= 7

// This goes by each piece's distance from the mean, and not by a sum of squared thicknesses.
test "the evenness is the least figure that reaches the standard deviation" (pieces: Pieces) {
  var sums = Sums.empty(), volume = Integer.from_int(0), spread = Integer.from_int(0)
  for (thickness, length_um) in pieces {
    sums = sums.plus(Sums.of(thickness, length_um))
    volume = volume.add(Integer.from_int(thickness).mul_int(length_um))
  }

  for (thickness, length_um) in pieces {
    distance = Integer.from_int(thickness).mul_int(sums.length_um).sub(volume)
    spread = spread.add(distance.mul_int(10_000).pow(2).mul_int(length_um))
  }

  evenness = sums.evenness()
  if volume.is_zero() {
    expect evenness == 10_000
    return
  }

  for figure in max(0, evenness - 1)..=evenness {
    reaches = volume.mul_int(figure).pow(2).mul_int(sums.length_um).compare(spread) >= 0
    expect reaches == (figure == evenness)
  }
}
