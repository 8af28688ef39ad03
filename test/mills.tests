// Checks the verdicts in other mills than the sample's, with drawn rollers, tables, joining
// distances and sensors.

import random
import yarn { Kind, Roller, Verdict }
import ./sample { back_at, bottom_at, meter, mm, top_at }
import ./spinning {
  Frame, FrontAt, Mark, PlacePercent, blame, only_worn, scattered, some_of, swinging, turning,
}

type FrontMm = Int where 70 <= it <= 130
type LargerPercent = Int where 10 <= it <= 40
type Draft = Int where 10 <= it <= 45
type TolerancePerMille = Int where 0 <= it <= 15
type JoinMm = Int where 0 <= it <= 12
type FirstPercent = Int where 25 <= it <= 60
type HalfMm = Int where 1 <= it <= 6

// The back roller is the size of the front bottom one, and its yarn is then drafted.
data Mill {
  bottom_mm: FrontMm,
  top_larger_percent: LargerPercent,
  draft: Draft,
  tolerance: TolerancePerMille,
  join_mm: JoinMm,
  thick_percent: FirstPercent,
  thin_percent: FirstPercent,
  reading: HalfMm,
}

fn Mill.frame(self) -> Frame {
  bottom_um = @bottom_mm * mm
  sizes_um = [bottom_um, bottom_um * (100 + @top_larger_percent) / 100, bottom_um * @draft]
  Frame {
    rollers: sizes_um.map(size => Roller {
      circumference_um: size,
      tolerance_um: size * @tolerance / 1000,
    }),
    join_um: @join_mm * mm,
    thick_percent: @thick_percent,
    thin_percent: @thin_percent,
    reading_um: @reading * mm / 2,
  }
}

type RollerAt = Int where 0 <= it <= 2

// How much longer than its circumference a turn really is, as a percent of the tolerance.
type SlipPercent = Int where -80 <= it <= 80

fn real_turn_um(roller: Roller, slip: SlipPercent) -> Int {
  roller.circumference_um + roller.tolerance_um * slip / 100
}

type PlacePercents = List<PlacePercent> where 1 <= it.size <= 4

test "in any mill, only the roller that leaves the marks is blamed" (
  mill: Mill,
  worn: RollerAt,
  places: PlacePercents,
  slip: SlipPercent,
  kind: Kind,
  seed: u32,
) {
  frame = mill.frame()
  turn_um = real_turn_um(frame.rollers[worn], slip)
  marks = turning(300, turn_um, places.map(place => place * turn_um / 100), 4 * mm)
  verdicts = blame(frame.marked(marks + scattered(30, 300 * turn_um, seed), kind))
  is_back_misled = verdicts[2] is :worn and beats_on_back(frame, turn_um)
  expect verdicts == only_worn(if is_back_misled { [worn, back_at] } else { [worn] })
}

test "the cause that's named is the worn roller, and not a sound one that also fits it" {
  rollers = [120, 80, 800].map(size => Roller { circumference_um: size * mm, tolerance_um: mm })
  verdicts = Frame { rollers }.marked(turning(600, 120 * mm, [0, 40 * mm], 4 * mm))
  expect verdicts == [:worn, :also_fits(0), :also_fits(0)]
}

// These are in simple ratios, so one roller's marks often keep their places on another's turn.
const related_mm = [40, 60, 80, 120, 160, 800]
type WornAt = Int where 1 <= it <= 4

test "among rollers of related sizes, every pattern is put down to the one that's worn" (
  worn: WornAt,
  places: PlacePercents,
) {
  rollers = related_mm.map(size => Roller { circumference_um: size * mm, tolerance_um: mm })
  turn_um = related_mm[worn] * mm
  marks = turning(400, turn_um, places.map(place => place * turn_um / 100), 4 * mm)
  expect blame(Frame { rollers }.marked(marks)) == only_worn([worn], listed: rollers.size)
}

// Says whether the marks of this turn creep by one reading in about one turn of the back roller.
// Two that are about `join_um` apart are then two faults on one side of it, and one on the other.
fn beats_on_back(frame: Frame, turn_um: Int) -> Bool {
  over_um = turn_um % frame.reading_um
  creep_um = min(over_um, frame.reading_um - over_um) * frame.rollers[2].circumference_um / turn_um
  (creep_um - frame.reading_um).abs() <= frame.reading_um / 30
}

test "marks that join and part in time with the back roller get it called worn too" {
  rollers =
    [100, 110, 1700].map(size => Roller { circumference_um: size * mm, tolerance_um: size * 7 })
  frame = Frame { rollers, join_um: 2 * mm }
  expect beats_on_back(frame, 100_119)
  expect frame.marked(turning(300, 100_119, [0, 7008], 4 * mm)) == only_worn([bottom_at, back_at])
  expect blame(frame.marked(turning(300, 100_300, [0, 7008], 4 * mm))) == only_worn([bottom_at])
}

type MildNoisePercent = Int where 3 <= it <= 8

// The yarn swings just as far as the table's lower first percent, and noise takes it over.
fn eccentric(
  frame: Frame,
  turn_um: Int,
  noise: MildNoisePercent,
  seed: u32,
  turns: Int = 400,
) -> List<Verdict> {
  swing = F64(min(frame.thick_percent, frame.thin_percent)) / 100.0
  frame.noisy(turns * turn_um, F64(noise) / 100.0, seed, at => swinging(at, turn_um, swing))
}

test "in any mill, only the front roller that's eccentric is blamed" (
  mill: Mill,
  worn: FrontAt,
  slip: SlipPercent,
  noise: MildNoisePercent,
  seed: u32,
) {
  frame = mill.frame()
  turn_um = real_turn_um(frame.rollers[worn], slip)
  var verdicts = eccentric(frame, turn_um, noise, seed)

  // Ragged faults seldom repeat within a tight tolerance and a fine reading, and need a longer lot.
  if not verdicts.has(:worn) {
    verdicts = eccentric(frame, turn_um, noise, seed, turns: 10_000)
  }

  expect blame(verdicts) == only_worn([worn])
}

test "with no tolerance and fine readings, an eccentric roller takes a longer lot to be named" {
  rollers =
    [127_000, 140_970, 1_270_000].map(size => Roller { circumference_um: size, tolerance_um: 0 })
  frame = Frame {
    rollers,
    join_um: 5 * mm,
    thick_percent: 25,
    thin_percent: 25,
    reading_um: mm / 2,
  }

  expect eccentric(frame, 140_970, 6, 0) == only_worn([])
  expect blame(eccentric(frame, 140_970, 6, 0, turns: 4000)) == only_worn([top_at])
}

test "an eccentric roller's own turn isn't given as the shorter spacing of one that's near a multiple" {
  rollers =
    [96_800, 1_056_000].map(size => Roller { circumference_um: size, tolerance_um: size / 1000 })
  frame = Frame { rollers, join_um: mm, thick_percent: 39, thin_percent: 34, reading_um: mm / 2 }
  expect eccentric(frame, 96_848, 6, 7261) == [:worn, :also_fits(0)]
}

test "in any mill, no roller is worn for an eccentric part between the front ones' sizes" (
  mill: Mill,
  noise: MildNoisePercent,
  seed: u32,
) {
  frame = mill.frame()
  turn_um = (frame.rollers[0].circumference_um + frame.rollers[1].circumference_um) / 2
  verdicts = eccentric(frame, turn_um, noise, seed)
  expect verdicts[..2] == [:no_pattern, :no_pattern]
  expect verdicts[2] is :no_pattern | :shorter_spacing(_)
}

type GapMm = Int where 5 <= it <= 500

test "in any mill, random faults give no roller a pattern" (
  mill: Mill,
  mean_gap_mm: GapMm,
  kind: Kind,
  seed: u32,
) {
  marks = scattered(1000, 1000 * mean_gap_mm * mm, seed)
  expect mill.frame().marked(marks, kind) == only_worn([])
}

fn front_pair(bottom_mm: Int, top_mm: Int) -> Frame {
  rollers =
    [bottom_mm, top_mm].map(size => Roller { circumference_um: size * mm, tolerance_um: mm })
  Frame { rollers }
}

test "two front rollers are both worn, though each one's marks are on steps of the other's turn" {
  (bottom_mm, top_mm) = each((70, 84), (80, 96), (80, 100), (80, 140))
  marks = [bottom_mm, top_mm].flat_map(size => {
    some_of(turning(100_000 / size, size * mm, [0], 4 * mm), 80, u32(size))
  })

  expect front_pair(bottom_mm, top_mm).marked(marks) == [:worn, :worn]
}

fn both_marking(frame: Frame, seed: u32) -> List<Verdict> {
  marks = frame.rollers[..2].flat_map(roller => {
    turn_um = roller.circumference_um
    some_of(turning(100 * meter / turn_um, turn_um, [0], 4 * mm), 80, seed +% u32(turn_um))
  })

  blame(frame.marked(marks))
}

// README.md says that in a few mills, one hides the other.
test "two front rollers that both leave marks are both worn in nine mills of ten" {
  set_time_limit(120s)

  var rng = random.new(1), both_named = 0
  for seed in 0..100 {
    mill = Mill {
      bottom_mm: 70 + rng.below(61),
      top_larger_percent: 10 + rng.below(31),
      draft: 10 + rng.below(36),
      tolerance: rng.below(16),
      join_mm: rng.below(13),
      thick_percent: 45,
      thin_percent: 30,
      reading: 1 + rng.below(6),
    }

    verdicts = both_marking(mill.frame(), u32(seed))
    if verdicts == only_worn([bottom_at, top_at]) {
      both_named += 1
    } else {
      expect verdicts == only_worn([bottom_at]) or verdicts == only_worn([top_at])
    }
  }

  expect both_named >= 90
}

test "both front rollers are worn, though the back one is only ten turns of one of them" {
  rollers =
    [82_000, 91_020, 820_000].map(size => Roller { circumference_um: size, tolerance_um: 0 })
  expect both_marking(Frame { rollers, join_um: 0, reading_um: mm / 2 }, 0)
    == only_worn([bottom_at, top_at])
}

// Marks that are exactly on the steps got it a shorter spacing, and those that are near got it
// worn.
test "a sound roller isn't blamed for marks on another that fall on even steps of its turn" {
  (worn_mm, sound_mm, apart_mm) = each((72, 96, 24), (72, 96, 22), (120, 80, 40), (120, 80, 38))
  marks = turning(400, worn_mm * mm, [0, apart_mm * mm], 4 * mm)
  expect front_pair(worn_mm, sound_mm).marked(marks) == [:worn, :also_fits(0)]
}

test "a sound roller isn't called worn for a patch on one that's two and a half times its size" {
  marks = turning(400, 240 * mm, [7200, 57_600, 100_800], 4 * mm)
  expect front_pair(240, 96).marked(marks) == [:worn, :no_pattern]
}

test "no patch of three marks gets a shorter roller blamed, in any simple ratio up to triple" {
  set_time_limit(120s)

  steps = each(2..=4)
  for turns in steps + 1..=3 * steps {
    if turns.gcd(steps) > 1 { continue }

    worn_mm = 84 * turns / steps
    for last in 8..=44 by 4 {
      for middle in 4..last by 4 {
        offsets_um = [0, middle, last].map(percent => percent * worn_mm * mm / 100)
        verdicts = front_pair(worn_mm, 84).marked(turning(300, worn_mm * mm, offsets_um, 4 * mm))
        expect blame(verdicts) == [:worn, :no_pattern]
      }
    }
  }
}

test "the gap between a worn roller's marks isn't given as another one's shorter spacing" {
  rollers =
    [79_100, 980_000].map(size => Roller { circumference_um: size, tolerance_um: size * 3 / 1000 })
  marks = turning(300, 79_100, [2373, 30_058], 4 * mm) + scattered(30, 300 * 79_100, 0)
  expect Frame { rollers, join_um: 0, reading_um: mm }.marked(marks) == [:worn, :also_fits(0)]
  expect front_pair(75, 125).marked(turning(400, 75 * mm, [0, 25 * mm], 4 * mm))
    == [:worn, :also_fits(0)]
}

test "an unlisted part that leaves more marks than a worn roller still has its shorter spacing" {
  marks = turning(1500, 70 * mm, [0], 4 * mm) + turning(1300, 79 * mm, [0], 4 * mm)
  expect front_pair(79, 350).marked(marks) == [:worn, :shorter_spacing(70 * mm)]
}

test "two front rollers whose sizes are as 3 to 4 or 2 to 3 are both worn if both leave marks" {
  (bottom_mm, top_mm) = each((72, 96), (80, 120))
  marks = turning(1200, bottom_mm * mm, [0], 4 * mm) + turning(900, top_mm * mm, [13 * mm], 4 * mm)
  expect front_pair(bottom_mm, top_mm).marked(marks) == [:worn, :worn]
}

// There are few sizes, so that rollers are often the same size, or multiples of one another.
const sizes_mm = [40, 72, 80, 81, 96, 160, 480, 960]
type SizeAt = Int where 0 <= it < 8
type ListedToleranceMm = Int where 0 <= it <= 2
data Listed { size: SizeAt, tolerance_mm: ListedToleranceMm }
type Listing = List<Listed> where 2 <= it.size <= 5

// A part that leaves marks, and may or may not be listed.
data Trouble { size: SizeAt, places: PlacePercents }
type Troubles = List<Trouble> where 1 <= it.size <= 2

fn rollers_of(listing: [Listed]) -> List<Roller> {
  listing.map(each => Roller {
    circumference_um: sizes_mm[each.size] * mm,
    tolerance_um: each.tolerance_mm * mm,
  })
}

fn marks_of(troubles: [Trouble], seed: u32) -> List<Mark> {
  scattered(10, 30 * meter, seed) + troubles.flat_map(trouble => {
    turn_um = sizes_mm[trouble.size] * mm
    turning(
      30 * meter / turn_um,
      turn_um,
      trouble.places.map(place => place * turn_um / 100),
      4 * mm,
    )
  })
}

// Gives a cause as the first position that such a roller has in `listed`, and not in `reordered`.
fn as_listed(verdict: Verdict, reordered: [Roller], listed: [Roller]) -> Verdict {
  :also_fits(cause) = verdict else return verdict
  :also_fits(listed.find(reordered[cause]) else panic("the same rollers"))
}

fn expect_order_is_ignored(listed: [Roller], order: [Int], marks: [Mark]) {
  reordered = order.map(at => listed[at])
  verdicts = Frame { rollers: listed }.marked(marks)
  expect Frame { rollers: reordered }.marked(marks).map(each => as_listed(each, reordered, listed))
    == order.map(at => as_listed(verdicts[at], listed, listed))
}

test "the verdicts don't depend on the order in which the rollers are listed" (
  listing: Listing,
  troubles: Troubles,
  seed: u32,
) {
  var order = List.filled_by(listing.size, at => Int(at)), rng = random.new(seed)
  rng.shuffle(edit order)
  expect_order_is_ignored(rollers_of(listing), order, marks_of(troubles, seed))
}

test "the order doesn't decide which of two rollers of one size is named as the cause" {
  rollers = [(80, 1), (80, 2), (160, 1)].map(((size, tolerance)) => {
    Roller { circumference_um: size * mm, tolerance_um: tolerance * mm }
  })

  expect_order_is_ignored(rollers, [1, 0, 2], turning(300, 80 * mm, [0], 4 * mm))
}
