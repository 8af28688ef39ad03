// Checks the verdicts as a long lot goes on: how soon late wear is named, and that it stays so.

import yarn { Roller, Verdict }
import ./sample { back_at, back_um, km, meter, mm, top_at, top_um }
import ./spinning { Frame, Mark, blame, only_worn, scattered, some_of, turning, verdicts_of }

// Runs sound yarn and then so many turns of wear, with two random faults a meter throughout.
fn late_wear(
  sound_km: Int,
  turns: Int,
  turn_um: Int,
  offsets_um: [Int],
  seed: u32,
) -> List<Verdict> {
  wear = turning(turns, turn_um, offsets_um.map(offset => sound_km * km + offset), 4 * mm)
  lot_um = sound_km * km + turns * turn_um
  blame(Frame {}.marked(wear + scattered(2 * lot_um / meter, lot_um, seed)))
}

// The numbers of turns in these tests are the limits that README.md gives.
test "late wear on the back roller is named within 800 turns, however long the lot has run" {
  set_time_limit(120s)

  (sound_km, seed) = each((0, 1), (6, 2), (20, 3), (60, 4))
  expect late_wear(sound_km, 800, back_um, [0], u32(seed)) == only_worn([back_at])
}

test "late wear on a front roller is named within 300 turns, however long the lot has run" {
  set_time_limit(120s)

  (sound_km, seed) = each((0, 1), (1, 2), (6, 3), (20, 4))
  expect late_wear(sound_km, 300, top_um, [0], u32(seed)) == only_worn([top_at])
}

test "a late patch that's too dense for the odds is named as soon after 60 km as after 20" {
  set_time_limit(120s)

  offsets_um = List.filled_by(48, at => at * 25 * mm)
  verdicts = late_wear(each(20, 60), 500 * meter / back_um, back_um, offsets_um, 1)
  expect verdicts == only_worn([back_at])
}

type Thousands = Int where 0 <= it <= 40
type MarkCount = Int where 5 <= it <= 10

// The roller is short, since it's the number of turns that matters and a long one takes more time.
test "a late patch is named within 280 turns, however many sound ones came before it" (
  sound_thousands: Thousands,
  count: MarkCount,
  seed: u32,
) {
  set_time_limit(120s)

  turn_um = 200 * mm
  frame = Frame { rollers: [Roller { circumference_um: turn_um, tolerance_um: 10 * mm }] }
  sound = 1000 * sound_thousands
  patch = turning(280, turn_um, List.filled_by(count, at => sound * turn_um + at * 10 * mm), 4 * mm)
  expect frame.marked(patch + scattered(sound + 280, (sound + 280) * turn_um, seed)) == [:worn]
}

// A stretch of 20 m, with random faults and the marks of one part that may or may not be listed.
table Part     | turn_um: Int {
  bottom       | 84_800
  top          | top_um
  half_top     | top_um / 2
  unlisted     | 110 * mm
  quarter_back | back_um / 4
}

type Percent = Int where 0 <= it <= 100
data Stretch { part: Part, percent_of_turns: Percent, random_faults: Percent }
type Stretches = List<Stretch> where 2 <= it.size <= 6

fn Stretch.marks(self, start_um: Int, seed: u32) -> List<Mark> {
  turn_um = @part.turn_um
  repeating = some_of(turning(20 * meter / turn_um, turn_um, [0], 4 * mm), @percent_of_turns, seed)
  (repeating + scattered(@random_faults, 20 * meter, seed)).map(mark => Mark {
    ..mark,
    start_um: start_um + mark.start_um,
  })
}

test "a pattern that has been found stays, whatever yarn follows" (
  stretches: Stretches,
  seed: u32,
) {
  frame = Frame {}
  var lot = frame.new_lot(), earlier = verdicts_of(edit lot)
  for at, stretch in stretches {
    frame.run_marks(edit lot, stretch.marks(at * 20 * meter, seed))
    later = verdicts_of(edit lot)
    for roller, verdict in later {
      expect verdict is not :no_pattern or earlier[roller] is :no_pattern
    }

    earlier = later
  }
}

test "a roller that was called worn still is, after its marks have long been forgotten" {
  wear = turning(40, top_um, [0], 4 * mm)
  after =
    scattered(10_000, 5 * km, 1).map(mark => Mark { ..mark, start_um: mark.start_um + 4 * meter })
  expect blame(Frame {}.marked(wear + after)) == only_worn([top_at])
}
