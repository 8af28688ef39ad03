const mm = 1000

// Returns what these marks, on each of so many turns of a part, show about a roller of 100 mm.
fn placing_of(turns: Int, turn_um: Int, offsets_mm: [Int]) -> Placing {
  var placing = Placing.new(Roller { circumference_um: 100 * mm, tolerance_um: mm }, [])
  for turn in 0..turns {
    for offset_mm in offsets_mm {
      start_um = turn * turn_um + offset_mm * mm
      placing.add(Fault { kind: :thick, start_um, length_um: mm, peak_percent: 50 })
    }
  }

  placing
}

fn is_kept_by(turn_um: Int) -> Bool { placing_of(500, turn_um, [7]).is_kept() }

// The tolerance is 1 mm.
test is_kept_by {
  98_000  => false
  99_000  => true
  100_000 => true
  101_000 => true
  102_000 => false
}

test "a part that's from 2% to 20% off never seems to keep its place" {
  for off_um in 2 * mm..=20 * mm by 250 {
    expect not is_kept_by(100 * mm - off_um) and not is_kept_by(100 * mm + off_um)
  }
}

test "marks that balance one another keep their place, but aren't lopsided" {
  placing = placing_of(500, 100 * mm, each<List<Int>>([7, 57], [7, 40, 73], [7, 32, 57, 82]))
  expect placing.is_kept() and not placing.is_lopsided()
  expect placing_of(500, 100 * mm, [7, 40]).is_lopsided()
}

test "two marks a turn apart on a longer part aren't enough, though it's a whole number of turns" {
  expect not placing_of(500, each(4..=20) * 100 * mm, [7, 107]).is_kept()
}

test "only recent turns are kept" {
  expect placing_of(5000, 110 * mm, [7]).recent.size <= near_lags + 1
}
