// Checks whose wear it is when marks keep their place on a front roller, and longer ones are
// listed.

import math { tau }
import random
import yarn { Roller }
import ./sample { back, back_at, front_bottom, front_top, meter, mm, roving, top_at, top_um }
import ./spinning { Frame, FrontAt, Mark, blame, only_worn, scattered, some_of, turning }

const fronts = [front_bottom, front_top]

// How long each turn really is. The slip swings by a percent of the tolerance, over so many turns.
type SlipSwingPercent = Int where 0 <= it <= 100
type SlipSwingTurns = Int where 20 <= it <= 400
data Slip { percent: SlipSwingPercent, turns: SlipSwingTurns, phase: u8 }

fn Slip.turn_um(self, roller: Roller, turn: Int) -> Int {
  share = (tau * (F64(turn) / F64(@turns) + F64(@phase) / 256.0)).sin()
  off_um = share * F64(roller.tolerance_um * @percent / 100)
  roller.circumference_um + (off_um.to_int() else panic("it's within the tolerance"))
}

const no_slip = Slip { percent: 0, turns: 20, phase: 0 }

// Returns the marks of so many runs. After each, `least_missed` turns or up to 49 more are missed.
fn in_runs(
  roller: Roller,
  runs: Int,
  run: Int,
  least_missed: Int,
  slip: Slip,
  seed: u32,
) -> List<Mark> {
  var rng = random.new(seed), marks = List<Mark>(), start_um = 0, turn = 0
  for _ in 0..runs {
    for in_run in 0..run + least_missed + rng.below(50) {
      turn += 1
      start_um += slip.turn_um(roller, turn)
      if in_run < run { marks.push(Mark { start_um, length_um: 4 * mm }) }
    }
  }

  marks
}

type Run = Int where 8 <= it <= 60
type MissedTurns = Int where 0 <= it <= 150
type LongerMm = Int where 200 <= it <= 4000

test "a roller whose marks come in runs is worn, whatever longer one is listed" (
  worn: FrontAt,
  run: Run,
  least_missed: MissedTurns,
  longer_mm: LongerMm,
  slip: Slip,
  seed: u32,
) {
  set_time_limit(120s)

  longer = Roller { circumference_um: longer_mm * mm, tolerance_um: longer_mm * 10 }
  marks = in_runs(fronts[worn], 800 / run + 20, run, least_missed, slip, seed)
  expect Frame { rollers: [fronts[worn], longer] }.marked(marks)[0] is :worn
}

test "runs are one roller's wear and no other's, though they're far apart or among random faults" {
  set_time_limit(120s)

  (run, least_missed, random_faults) =
    each((8, 300, 0), (12, 1500, 0), (12, 25, 1000), (56, 150, 0))
  marks = in_runs(front_top, 80, run, least_missed, no_slip, 1)
  random_marks = scattered(random_faults, 500 * meter, 1)
  expect blame(Frame {}.marked(marks + random_marks)) == only_worn([top_at])
}

test "runs that are far apart are wear though the roller slips steadily" {
  slipping = Roller { ..front_top, circumference_um: 94_200 + each(-900, 370) }
  expect blame(Frame {}.marked(in_runs(slipping, 80, 12, 1500, no_slip, 1))) == only_worn([top_at])
}

test "short runs are wear though they're so far apart that slip could nearly account for them" {
  longer = Roller { circumference_um: 1955 * mm, tolerance_um: 19_550 }
  marks = in_runs(front_bottom, 120, 8, 149, Slip { percent: 1, turns: 199, phase: 0 }, 2)
  expect Frame { rollers: [front_bottom, longer] }.marked(marks)[0] is :worn
}

test "short runs are wear beside a roller of two and a half turns, or of just over four" {
  longer_mm = each(212, 352)
  longer = Roller { circumference_um: longer_mm * mm, tolerance_um: longer_mm * 10 }
  marks = in_runs(front_bottom, 120, 8, 30, Slip { percent: 100, turns: 300, phase: 0 }, 0)
  expect Frame { rollers: [front_bottom, longer] }.marked(marks)[0] is :worn
}

type FrontToleranceMm = Int where 1 <= it <= 2
type LongestM = Int where 5 <= it <= 30

test "a roller that marks every turn is worn, however it slips and whatever is listed" (
  worn: FrontAt,
  tolerance_mm: FrontToleranceMm,
  longest_m: LongestM,
  slip: Slip,
) {
  set_time_limit(120s)

  roller = Roller { ..fronts[worn], tolerance_um: tolerance_mm * mm }
  longest = Roller { circumference_um: longest_m * meter, tolerance_um: longest_m * 10 * mm }
  marks = in_runs(roller, 1, 1000, 0, slip, 0)
  expect blame(Frame { rollers: [roller, longest] }.marked(marks)) == [:worn, :no_pattern]
}

type SeldomPercent = Int where 3 <= it <= 20
type RandomPercent = Int where 0 <= it <= 150
type LongerCm = Int where 20 <= it <= 3000

// The lot goes on until the roller is named, which mostly takes a few kilometers.
test "a roller that marks its turns at random is named in the end, whatever longer one is listed" (
  worn: FrontAt,
  percent: SeldomPercent,
  random_per_100_marks: RandomPercent,
  longer_cm: LongerCm,
  slip: Slip,
  seed: u32,
) {
  set_time_limit(120s)

  longer = Roller { circumference_um: longer_cm * 10 * mm, tolerance_um: longer_cm * 100 }
  frame = Frame { rollers: [fronts[worn], longer] }
  var lot = frame.new_lot(), rng = random.new(seed), start_um = 0, turn = 0
  while start_um < 300_000 * meter and lot.summary().rollers[0].verdict is :no_pattern {
    var marks = List<Mark>()
    for _ in 0..1000 {
      turn += 1
      start_um += slip.turn_um(fronts[worn], turn)
      if rng.below(100) < percent { marks.push(Mark { start_um, length_um: 4 * mm }) }
      if rng.below(10_000) < percent * random_per_100_marks {
        random_um = start_um + rng.below(fronts[worn].circumference_um)
        marks.push(Mark { start_um: random_um, length_um: 4 * mm })
      }
    }

    frame.run_marks(edit lot, marks)
  }

  expect lot.summary().rollers[0].verdict is :worn
}

type PatchPercent = Int where 20 <= it <= 100

// Returns a patch whose ends are the most front turns apart that fit in half of the longer one's.
// It has a percent of the marks between those, and shows on a percent of the turns.
fn patch_on(
  longer: Roller,
  front: Roller,
  turns: Int,
  percents: (Int, Int),
  slip: Slip,
  seed: u32,
) -> List<Mark> {
  last = (longer.circumference_um / 2 - 1) / front.circumference_um
  var rng = random.new(seed), marks = List<Mark>(), start_um = 0
  steps = List
    .filled_by(last + 1, step => step)
    .filter(step => { step == 0 or step == last or rng.below(100) < percents.0 })

  for turn in 0..turns {
    start_um += slip.turn_um(longer, turn)
    if rng.below(100) >= percents.1 { continue }
    for step in steps {
      marks.push(Mark { start_um: start_um + step * front.circumference_um, length_um: 4 * mm })
    }
  }

  marks
}

test "a front roller isn't blamed for a patch on a longer one that slips, and comes and goes" (
  front: FrontAt,
  is_roving: Bool,
  percents: (PatchPercent, PatchPercent),
  slip: Slip,
  seed: u32,
) {
  set_time_limit(120s)

  (longer, turns) = if is_roving { (roving, 15) } else { (back, 150) }
  marks = patch_on(longer, fronts[front], turns, percents, slip, seed)
  verdicts =
    Frame { rollers: [fronts[front], longer] }.marked(marks + scattered(100, 300 * meter, seed))
  expect verdicts[0] is :no_pattern
}

test "a hundred marks that are a front turn apart on a 20 m roller are its wear" {
  offsets_um = List.filled_by(100, step => step * top_um)
  marks = turning(30, roving.circumference_um, offsets_um, 4 * mm)
  expect blame(Frame { rollers: [front_top, back, roving] }.marked(marks)) == only_worn([2])
}

test "a front roller isn't blamed for a patch on the back one that shows on 2 turns in 100" {
  front = each(0, 1)
  marks = patch_on(back, fronts[front], 40_000, (100, 2), no_slip, 1)
  expect blame(Frame {}.marked(marks)) == only_worn([back_at])
}

type HalfTurns = Int where 5 <= it <= 80
type OffMm = Int where -3 <= it <= 3
type RarePercent = Int where 1 <= it <= 20

// The patch shows as a whole or mark by mark. The sizes are near a simple ratio, since its marks
// then keep their place on the front roller from one showing to the next.
test "a front roller isn't blamed for a patch on a longer one, however seldom its marks show" (
  front: FrontAt,
  half_turns: HalfTurns,
  off_mm: OffMm,
  filled: PatchPercent,
  shown: RarePercent,
  shows_whole: Bool,
  random_per_100_marks: RandomPercent,
  slip: Slip,
  seed: u32,
) {
  set_time_limit(120s)

  // README.md gives three marks over just half of four front turns as a limit.
  off_um = mm * if half_turns == 8 { min(off_mm, 0) } else { off_mm }
  longer_um = fronts[front].circumference_um * half_turns / 2 + off_um
  longer = Roller { circumference_um: longer_um, tolerance_um: longer_um / 100 }
  turns = 1_000_000 / (shown * half_turns)
  percents = (Int(filled), if shows_whole { Int(shown) } else { 100 })
  patch = patch_on(longer, fronts[front], turns, percents, slip, seed)
  marks = if shows_whole { patch } else { some_of(patch, shown, seed) }
  random_marks = scattered(marks.size * random_per_100_marks / 100, turns * longer_um, seed)
  verdicts = Frame { rollers: [fronts[front], longer] }.marked(marks + random_marks)
  expect verdicts[0] is :no_pattern or blame(verdicts) == [:no_pattern, :worn]
}

test "a front roller isn't blamed for a patch that comes and goes on one of a few times its size" {
  (half_turns, steps) = each<(Int, List<Int>)>((6, [0, 1]), (15, [0, 2, 3]), (16, [0, 1, 3]))
  longer_um = top_um * half_turns / 2
  longer = Roller { circumference_um: longer_um, tolerance_um: longer_um / 100 }
  offsets_um = steps.map(step => step * top_um)
  shown = some_of(turning(5000, longer_um, [0], 4 * mm), 20, 1)
  marks = shown.flat_map(mark => offsets_um.map(offset_um => Mark {
    ..mark,
    start_um: mark.start_um + offset_um,
  }))

  expect blame(Frame { rollers: [front_top, longer] }.marked(marks)) == [:no_pattern, :worn]
}

test "a patch that seldom shows isn't a front roller's, though its marks are where turns end" {
  (front, turns_percent, marks_percent) = each((0, 1, 100), (1, 100, 1))
  longer_um = 3 * fronts[front].circumference_um
  longer = Roller { circumference_um: longer_um, tolerance_um: longer_um / 100 }
  slip = Slip { percent: 1, turns: 131, phase: 0 }
  patch = patch_on(longer, fronts[front], 166_666, (100, turns_percent), slip, 1)
  verdicts = Frame { rollers: [fronts[front], longer] }.marked(some_of(patch, marks_percent, 1))
  expect verdicts[0] is :no_pattern
}
