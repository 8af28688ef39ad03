// Checks whose wear it is when one listed roller goes into another a few times.

import random
import yarn { Roller, Verdict }
import ./sample { back, back_um, meter, mm }
import ./spinning { BackPlaceMm, Frame, Mark, PlacePercent, blame, scattered, turning }

type Parts = Int where 2 <= it <= 4
type PartToleranceMm = Int where 2 <= it <= 12

fn part_of_back(parts: Parts, tolerance_mm: PartToleranceMm = 8) -> Roller {
  Roller { circumference_um: back_um / parts, tolerance_um: tolerance_mm * mm }
}

type SpreadPercent = Int where 2 <= it <= 15
type TurnsPercent = Int where 10 <= it <= 100

// An eccentric roller's faults are ragged, and are few if it only just reaches the table.
test "a sound roller is never called worn for the ragged faults of one that goes into it" (
  parts: Parts,
  tolerance_mm: PartToleranceMm,
  spread: SpreadPercent,
  percent: TurnsPercent,
  seed: u32,
) {
  set_time_limit(120s)

  worn = part_of_back(parts, tolerance_mm)
  frame = Frame { rollers: [worn, back] }
  var lot = frame.new_lot(), rng = random.new(seed)
  for turn in 1..=2000 {
    if rng.below(100) >= percent { continue }

    off_um = rng.normal() * F64(worn.circumference_um * spread / 100)
    start_um = turn * worn.circumference_um + (off_um.to_int() else panic("it's finite"))
    frame.run_marks(edit lot, [Mark { start_um, length_um: 4 * mm }])
    expect lot.summary().rollers[1].verdict is not :worn
  }
}

type BackPlacesMm = List<BackPlaceMm> where 1 <= it.size <= 4

test "a roller's own marks are its wear, though a sound one goes into it" (
  parts: Parts,
  places_mm: BackPlacesMm,
  seed: u32,
) {
  marks = turning(200, back_um, places_mm.map(place => place * mm), 4 * mm)
  frame = Frame { rollers: [part_of_back(parts), back] }
  expect blame(frame.marked(marks + scattered(150, 500 * meter, seed))) == [:no_pattern, :worn]
}

test "two marks that fall just short of half a turn are wear, though a roller is half the size" {
  marks = turning(40, back_um, [0, each(1200, 1240, 1254) * mm], 4 * mm)
  expect blame(Frame { rollers: [part_of_back(2), back] }.marked(marks)) == [:no_pattern, :worn]
}

test "one mark on each turn is named among random ones, though a sound roller goes into it" {
  marks = turning(500, back_um, [0], 4 * mm) + scattered(2544, 1272 * meter, 1)
  frame = Frame { rollers: [part_of_back(each(2..=4)), back] }
  expect blame(frame.marked(marks)) == [:no_pattern, :worn]
}

// With no tolerance, random faults on the grid of the readings repeat often enough to convince.
fn with_half_listed(worn_um: Int, offsets_um: [Int], seed: u32) -> List<Verdict> {
  rollers = [worn_um, worn_um / 2].map(size => Roller { circumference_um: size, tolerance_um: 0 })
  marks = turning(1500, worn_um, offsets_um, 4 * mm) + scattered(6000, 1500 * worn_um, seed)
  blame(Frame { rollers }.marked(marks))
}

test "a sound roller isn't called worn for the marks of one that's just twice its size" {
  expect with_half_listed(108 * mm, [0], 1) == [:worn, :no_pattern]
  expect with_half_listed(100 * mm, [0], 9) == [:worn, :no_pattern]
}

type WornMm = Int where 100 <= it <= 200
type FewPlacePercents = List<PlacePercent> where 1 <= it.size <= 3

test "no patch on a roller gets a sound one of half its size blamed, among many random faults" (
  worn_mm: WornMm,
  places: FewPlacePercents,
  seed: u32,
) {
  set_time_limit(120s)

  offsets_um = places.map(place => place * worn_mm * mm / 100)
  expect with_half_listed(worn_mm * mm, offsets_um, seed)[1] is :no_pattern
}

// There's one mark, since two that join and part on alternate turns are a limit in README.md.
test "a roller's own mark is its wear, though a sound one is just twice its size" (
  worn_mm: WornMm,
  place: PlacePercent,
) {
  rollers = [1, 2].map(times => Roller { circumference_um: times * worn_mm * mm, tolerance_um: mm })
  marks = turning(100, worn_mm * mm, [place * worn_mm * mm / 100], 4 * mm)
  expect blame(Frame { rollers }.marked(marks)) == [:worn, :no_pattern]
}

test "a mark that falls on both sides of where the turns end is wear beside one of twice the size" {
  rollers = [101, 202].map(size => Roller { circumference_um: size * mm, tolerance_um: mm })
  expect Frame { rollers }.marked(turning(100, 101 * mm, [0], 4 * mm)) == [:worn, :also_fits(0)]
}
