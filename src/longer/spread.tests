import random

const shorter_um = 100_000.0
const turn_um = 27.3 * shorter_um

// Returns the spread of two marks in a row on the shorter turn, which begin at one of these places
// on each turn of the longer one.
fn spread_of(places: [F64], in_place: F64 = 1.0) -> Spread {
  var spread = Spread.new(turn_um, 0.016, shorter_um), rng = random.new(1)
  for turn in 0..3000 {
    start_um = (F64(turn) + places[rng.below(places.size)]) * turn_um
    spread.weigh(start_um, start_um + shorter_um, in_place)
  }

  spread
}

fn all_round() -> List<F64> { List.filled_by(101, step => F64(step) / 101.0) }

test "marks that fall all the way round are even, unless they disagree on the shorter turn" {
  expect spread_of(all_round()).is_even()
  expect not spread_of(all_round(), in_place: -0.1).is_even()
}

test "marks that keep to half a turn aren't even, though they're at its two ends and its middle" {
  places = each<List<F64>>([0.0], [0.0, 0.46], [0.0, 0.23, 0.46], [0.0, 0.0, 0.23, 0.46, 0.46])
  expect not spread_of(places).is_even()
}

test "only recent turns are kept" { expect spread_of(all_round()).recent.size <= 9 }
