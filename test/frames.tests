// Runs made-up yarn from frames with a worn roller or an unlisted part, and checks the verdicts.
// The settings are the sample caller's, and there's a reading every 2 mm.

import yarn { Roller, Verdict }
import ./sample {
  back, back_at, back_um, bottom_at, bottom_um, front_bottom, front_top, meter, mm, sample_rollers,
  top_at, top_um,
}
import ./spinning {
  BackPlaceMm, Frame, Mark, blame, only_worn, scattered, some_of, swinging, turning,
}

fn marked(marks: [Mark], rollers: List<Roller> = sample_rollers) -> List<Verdict> {
  Frame { rollers }.marked(marks)
}

fn noisy(
  lot_um: Int,
  noise: F64,
  seed: u32,
  thickness_at: fn(Int) -> F64,
  step_um: Int = 2 * mm,
) -> List<Verdict> {
  Frame { reading_um: step_um }.noisy(lot_um, noise, seed, thickness_at)
}

test "a roller that leaves two marks on each turn is worn" {
  apart_um = each(60 * mm, 636 * mm)
  expect marked(turning(100, back_um, [0, apart_um], 6 * mm)) == only_worn([back_at])
}

test "a roller that leaves two marks among random ones is worn" {
  random_marks = scattered(1018, 200 * back_um, u32(each(0..5)))
  expect marked(turning(200, back_um, [0, 60 * mm], 6 * mm) + random_marks) == only_worn([back_at])
}

test "an eccentric roller is worn, however far the thickness swings" {
  swing = each(0.2, 0.4, 0.6)
  expect noisy(1000 * meter, 0.1, 1, at => swinging(at, back_um, swing)) == only_worn([back_at])
}

test "a roller that leaves a ragged thin patch is worn" {
  verdicts =
    noisy(1000 * meter, 0.05, 1, at => if at % back_um < 300 * mm { 700.0 } else { 1000.0 })
  expect verdicts == only_worn([back_at])
}

test "a front roller that leaves two marks is worn, and the others aren't" {
  marks = turning(1000, top_um, [0, 24 * mm], 4 * mm)
  expect marked(marks) == only_worn([top_at])
}

test "marks that go on all the way round have a shorter spacing" {
  expect marked(turning(400, 636 * mm, [0], 6 * mm))
    == [:no_pattern, :no_pattern, :shorter_spacing(636 * mm)]
}

test "a part that skips most of its turns has a shorter spacing" {
  marks = some_of(turning(18_181, 110 * mm, [0], 4 * mm), 30, u32(each(0..3)))
  expect marked(marks) == [:no_pattern, :no_pattern, :shorter_spacing(back_um / 23)]
}

// How much longer than its circumference a turn of the back roller really is.
type SlipMm = Int where -20 <= it <= 20
type MarkedPercent = Int where 30 <= it <= 100
type RandomPerMeter = Int where 0 <= it <= 2

// Marks anywhere in a part of the turn, or on the steps that a shorter spacing would have there.
type PatchPlacesMm = List<BackPlaceMm> where 1 <= it.size <= 10
type PatchParts = Int where 2 <= it <= 100
data Patch { places_mm: PatchPlacesMm, on_steps_of: PatchParts? }

fn Patch.offsets_um(self) -> List<Int> {
  step_um = if @on_steps_of is some(parts) { back_um / parts } else { 1 }
  @places_mm.map(place => place * mm - place * mm % step_um)
}

test "a roller whose marks keep to under half a turn is worn" (
  patch: Patch,
  slip: SlipMm,
  random_per_meter: RandomPerMeter,
  seed: u32,
) {
  // One mark among five random ones on each turn can take hundreds of turns to show a pattern.
  marks = turning(500, back_um + slip * mm, patch.offsets_um(), 6 * mm)
  expect marked(marks + scattered(1272 * random_per_meter, 1272 * meter, seed), [back]) == [:worn]
}

test "marks that keep to under half a turn have no shorter spacing, even if they come and go" (
  patch: Patch,
  slip: SlipMm,
  percent: MarkedPercent,
  random_per_meter: RandomPerMeter,
  seed: u32,
) {
  marks = some_of(turning(100, back_um + slip * mm, patch.offsets_um(), 6 * mm), percent, seed)
  verdicts = marked(marks + scattered(254 * random_per_meter, 254 * meter, seed), [back])
  expect verdicts[0] is :worn | :no_pattern
}

test "marks on every step of under half a turn are wear, whatever the step" {
  parts = each(3..=44)
  offsets_um = List.filled_by((parts + 1) / 2, step => step * back_um / parts)
  expect marked(turning(40, back_um, offsets_um, 4 * mm), [back]) == [:worn]
}

test "a few random marks opposite two clusters don't pass for a third one" {
  cluster = List.filled_by(6, at => at * 10 * mm)
  marks = turning(400, back_um, cluster + cluster.map(offset => offset + back_um / 3), 4 * mm)
  expect marked(marks + scattered(2000, 400 * back_um, u32(each(0..8))), [back]) == [:worn]
}

test "two marks that fall just short of half a turn are wear" {
  marks = turning(200, back_um, [0, each(1258, 1262, 1265) * mm], 6 * mm)
  expect marked(some_of(marks, each(100, 40), 1), [back]) == [:worn]
}

type FewParts = Int where 2 <= it <= 23

test "a sound roller isn't called worn for a part that goes all the way round" (
  parts: FewParts,
  slip: SlipMm,
  percent: MarkedPercent,
  seed: u32,
) {
  marks = some_of(turning(200 * parts, (back_um + slip * mm) / parts, [0], 4 * mm), percent, seed)
  expect marked(marks, [back]) == [:shorter_spacing(back_um / parts)]
}

test "a part that skips nine turns in ten, or is among random marks, has a shorter spacing" {
  parts = each(2..=7)
  marks = turning(1500 * parts, back_um / parts, [0], 4 * mm)
  among_random = some_of(marks, 70, 1) + scattered(7600, 1500 * back_um, 1)
  expect marked(some_of(marks, 10, 1), [back]) == [:shorter_spacing(back_um / parts)]
  expect marked(among_random, [back]) == [:shorter_spacing(back_um / parts)]
}

test "an eccentric part has a shorter spacing" {
  parts = each(2..=5)
  verdicts = noisy(300 * meter, 0.1, 1, at => swinging(at, back_um / parts, 0.4))
  expect verdicts == [:no_pattern, :no_pattern, :shorter_spacing(back_um / parts)]
}

test "a slightly eccentric part has a shorter spacing, even with fine readings" {
  verdicts = noisy(1000 * meter, 0.1, 1, at => swinging(at, back_um / 2, 0.2), step_um: mm / 2)
  expect verdicts == [:no_pattern, :no_pattern, :shorter_spacing(back_um / 2)]
}

test "a part that leaves two marks is named by its turn, and not by the gap between them" {
  parts = each(2..=6)
  marks = turning(100 * parts, back_um / parts, [0, 60 * mm], 6 * mm)
  expect marked(marks, [back]) == [:shorter_spacing(back_um / parts)]
}

test "an eccentric front top roller is worn, and no other is" {
  verdicts = noisy(1000 * meter, 0.1, u32(each(0..2)), at => swinging(at, top_um, 0.4))
  expect blame(verdicts) == only_worn([top_at])
}

test "an eccentric front bottom roller is worn, and no other is" {
  verdicts = noisy(100 * meter, 0.1, u32(each(0..5)), at => swinging(at, bottom_um, 0.3))
  expect blame(verdicts) == only_worn([bottom_at])
}

// README.md gives this limit.
test "five or more even marks on a front roller show no pattern" {
  count = each(5, 6)
  offsets_um = List.filled_by(count, at => at * top_um / count)
  expect marked(turning(500, top_um, offsets_um, 4 * mm), [front_top]) == [:no_pattern]
}

test "two marks on one front roller don't get the other called worn" {
  expect blame(marked(turning(2000, top_um, [0, 12 * mm], 4 * mm))) == only_worn([top_at])
}

test "two marks on the back roller are its wear, though they're a front roller's turn apart" {
  expect blame(marked(turning(100, back_um, [0, 84 * mm], 6 * mm))) == only_worn([back_at])
}

test "five nicks on the back roller don't give a front one a shorter spacing" {
  marks = turning(200, back_um, [0, 48 * mm, 94 * mm, 200 * mm, 260 * mm], 6 * mm)
  random_marks = scattered(153, 200 * back_um, u32(each(0..5)))
  expect blame(marked(marks + random_marks)) == only_worn([back_at])
}

test "an eccentric part that isn't listed gets no roller called worn" {
  verdicts = noisy(1000 * meter, 0.1, 1, at => swinging(at, 105 * mm, 0.3))
  expect verdicts[..2] == [:no_pattern, :no_pattern]
  expect verdicts[2] is :no_pattern | :shorter_spacing(_)
}

fn both_swinging(place_um: Int, bottom_swing: F64, top_swing: F64) -> F64 {
  swinging(place_um, bottom_um, bottom_swing) + swinging(place_um, top_um, top_swing) - 1000.0
}

test "two eccentric front rollers are both worn" {
  verdicts = noisy(1000 * meter, 0.1, 1, at => both_swinging(at, 0.3, 0.3))
  expect blame(verdicts) == only_worn([bottom_at, top_at])
}

test "a front roller that marks one turn in ten among random marks is worn, and no other is" {
  seed = u32(each(0..5))
  marks = some_of(turning(10_615, top_um, [0], 4 * mm), 10, seed)
  expect blame(marked(marks + scattered(300, 1000 * meter, seed))) == only_worn([top_at])
}

table Front | roller: Roller | at: Int {
  bottom    | front_bottom   | bottom_at
  top       | front_top      | top_at
}

type FrontSlipUm = Int where -1000 <= it <= 1000
type SwingPercent = Int where 35 <= it <= 60
type NoisePercent = Int where 0 <= it <= 12

// Runs yarn from a frame whose only trouble is one eccentric part.
fn eccentric(turn_um: Int, swing: SwingPercent, noise: NoisePercent, seed: u32) -> List<Verdict> {
  noisy(60 * meter, F64(noise) / 100.0, seed, at => swinging(at, turn_um, F64(swing) / 100.0))
}

test "only the front roller that's eccentric is blamed" (
  front: Front,
  slip_um: FrontSlipUm,
  swing: SwingPercent,
  noise: NoisePercent,
  seed: u32,
) {
  expect blame(eccentric(front.roller.circumference_um + slip_um, swing, noise, seed))
    == only_worn([front.at])
}

type FrontPlaceMm = Int where 0 <= it <= 36
type FrontPlacesMm = List<FrontPlaceMm> where 1 <= it.size <= 4

test "only the front roller that leaves the marks is blamed" (
  front: Front,
  slip_um: FrontSlipUm,
  places_mm: FrontPlacesMm,
  seed: u32,
) {
  turn_um = front.roller.circumference_um + slip_um
  marks = turning(600, turn_um, places_mm.map(place => place * mm), 4 * mm)
  expect blame(marked(marks + scattered(17, 600 * turn_um, seed))) == only_worn([front.at])
}

// README.md gives 2% as how close a part can be to a roller, and still be told from it.
fn is_unlisted(turn_mm: Int) -> Bool {
  [bottom_um, top_um, back_um].all(listed_um => (turn_mm * mm - listed_um).abs() > listed_um / 50)
}

type NearFrontMm = Int where 60 <= it <= 130 and is_unlisted(it)

test "no roller is worn for an eccentric part of nearly its size" (
  turn_mm: NearFrontMm,
  swing: SwingPercent,
  noise: NoisePercent,
  seed: u32,
) {
  verdicts = eccentric(turn_mm * mm, swing, noise, seed)
  expect verdicts[..2] == [:no_pattern, :no_pattern]
  expect verdicts[2] is :no_pattern | :shorter_spacing(_)
}

test "the back roller isn't blamed for an eccentric part of nearly its size" {
  turn_um = each(2300, 2470, 2620, 2800) * mm
  verdicts = noisy(300 * meter, 0.1, 1, at => swinging(at, turn_um, 0.3))
  expect verdicts == only_worn([])
}

type LongerPartMm = Int where 300 <= it <= 4000 and is_unlisted(it)

test "no roller is worn for two marks that are its turn apart on some other part" (
  front: Front,
  turn_mm: LongerPartMm,
  seed: u32,
) {
  marks = turning(400, turn_mm * mm, [0, front.roller.circumference_um], 4 * mm)
  verdicts = marked(marks + scattered(turn_mm / 8, 400 * turn_mm * mm, seed))
  expect verdicts[..2] == [:no_pattern, :no_pattern]
  expect verdicts[2] is :no_pattern | :shorter_spacing(_)
}

type Nick = Int where 0 <= it <= 300

test "only the back roller is blamed for its nicks" (nicks_mm: [Nick; 5], slip: SlipMm, seed: u32) {
  marks = turning(100, back_um + slip * mm, nicks_mm.map(nick => nick * mm), 6 * mm)
  expect blame(marked(marks + scattered(76, 100 * back_um, seed))) == only_worn([back_at])
}

type MostTurnsPercent = Int where 60 <= it <= 100

test "two front rollers that both leave marks are both worn" (
  bottom_percent: MostTurnsPercent,
  top_percent: MostTurnsPercent,
  seed: u32,
) {
  set_time_limit(120s)

  // Each one's marks are misses for the other, so the fainter pattern takes a while to show.
  bottom_marks = some_of(turning(3000, bottom_um, [0], 4 * mm), bottom_percent, seed)
  top_marks = some_of(turning(2700, top_um, [0], 4 * mm), top_percent, ~seed)
  expect blame(marked(bottom_marks + top_marks)) == only_worn([bottom_at, top_at])
}

test "two eccentric front rollers are both worn, though one swings further" {
  (bottom_swing, top_swing) = each((0.2, 0.35), (0.35, 0.2))
  verdicts = noisy(300 * meter, 0.1, 1, at => both_swinging(at, bottom_swing, top_swing))
  expect blame(verdicts) == only_worn([bottom_at, top_at])
}

test "wear that comes and goes in a long lot is named" {
  wear = turning(150, top_um, [1500 * meter], 4 * mm)
  expect blame(marked(wear + scattered(6000, 3000 * meter, 1))) == only_worn([top_at])
}

// Returns the marks of a patch on the back roller that has one at each of these steps.
fn ribbed(steps: [Int], step_um: Int, turn_um: Int = back_um) -> List<Mark> {
  turning(100, turn_um, steps.map(step => step * step_um), 4 * mm)
}

fn steps_in_half_turn(step_um: Int) -> List<Int> {
  List.filled_by((back_um / 2).ceil_div(step_um), step => step)
}

test "marks on every front turn of under half the back one are the back roller's wear" {
  step_um = each(bottom_um, top_um) / each(1..=3)
  expect blame(marked(ribbed(steps_in_half_turn(step_um), step_um))) == only_worn([back_at])
}

type FrontParts = Int where 1 <= it <= 3

test "marks that keep to under half the back roller's turn are its wear, on any of a front's steps" (
  front: Front,
  parts: FrontParts,
  is_skipped: List<Bool>,
  slip: SlipMm,
  seed: u32,
) {
  set_time_limit(120s)

  step_um = front.roller.circumference_um / parts
  steps = steps_in_half_turn(step_um).filter(step => is_skipped.get(step) != true)
  marks = ribbed(steps, step_um, back_um + slip * mm) + scattered(76, 100 * back_um, seed)
  expect blame(marked(marks)) == only_worn(if steps.is_empty() { [] } else { [back_at] })
}

test "the fewest marks that are every number of front turns apart are the back roller's wear" {
  expect blame(marked(ribbed([0, 1, 2, 6, 10, 13], top_um))) == only_worn([back_at])
}

test "a patch on any longer roller is its wear, whether or not the front one's turn divides it" {
  turn_um = each(283, 471, 700, 1225, 2500, 3300) * mm
  steps = List.filled_by((turn_um / 2).ceil_div(top_um), step => step)
  longer = Roller { circumference_um: turn_um, tolerance_um: turn_um / 100 }
  expect blame(marked(ribbed(steps, top_um, turn_um), [front_top, longer])) == [:no_pattern, :worn]
}

test "a front roller isn't blamed for the back one's patch even in a short lot" {
  marks = turning(each(1..=12), back_um, steps_in_half_turn(top_um).map(at => at * top_um), 4 * mm)
  expect marked(marks)[..2] == [:no_pattern, :no_pattern]
}

test "a patch so dense that each of its marks is bound to repeat is wear" {
  step_um = each(12 * mm, bottom_um / 4, bottom_um / 3)
  marks = ribbed(steps_in_half_turn(step_um), step_um) + scattered(76, 100 * back_um, 1)
  expect blame(marked(marks)) == only_worn([back_at])
}

test "a part of twice a roller's size doesn't pass for a dense patch on it" {
  expect marked(turning(2000, 2 * bottom_um, [0], 4 * mm))[0] is :no_pattern
}

test "random faults don't make a part of twice a roller's size pass for a patch on it" {
  marks = turning(200, 2 * back_um, List.filled_by(8, nick => nick * 33 * mm), 4 * mm)
  expect marked(marks + scattered(7000, 1000 * meter, 1)) == only_worn([])
}

type Multiple = Int where 2 <= it <= 4
type ManyPerMeter = Int where 0 <= it <= 10

test "a roller isn't blamed for a patch that only comes every few turns, among any random faults" (
  multiple: Multiple,
  places_mm: [BackPlaceMm; 10],
  random_per_meter: ManyPerMeter,
  seed: u32,
) {
  set_time_limit(120s)

  marks = turning(240 / multiple, multiple * back_um, places_mm.map(place => place * mm), 4 * mm)
  random_marks = scattered(610 * random_per_meter, 610 * meter, seed)
  expect marked(marks + random_marks, [back]) == [:no_pattern]
}

// README.md gives a seventh of the faults as the least patch that shows beside another part's.
type NickCount = Int where 4 <= it <= 8

test "a worn front roller doesn't hide a patch on the back one" (
  front: Front,
  nicks: NickCount,
  seed: u32,
) {
  set_time_limit(120s)

  front_marks = some_of(turning(3000, front.roller.circumference_um, [0], 4 * mm), 80, seed)
  patch = turning(100, back_um, List.filled_by(nicks, nick => nick * 33 * mm), 4 * mm)
  expect marked(front_marks + patch) == only_worn([front.at, back_at])
}

test "a patch that's too small to show beside a worn front roller also fits that one" {
  front_marks = some_of(turning(1500, bottom_um, [0], 4 * mm), 80, 0)
  patch = turning(50, back_um, [0, 33 * mm, 66 * mm], 4 * mm)
  expect marked(front_marks + patch) == [:worn, :no_pattern, :also_fits(0)]
}

test "the back roller isn't called worn where the marks of two shorter parts merge" {
  turn_um = each(191_900, 231_300, 293_400)
  marks =
    turning(3000, top_um, [0], 4 * mm) + turning(3000 * top_um / turn_um, turn_um, [0], 4 * mm)
  expect blame(marked(marks)) == only_worn([top_at])
}

test "a patch on a roller that slips is measured against half of the turn that it really makes" {
  marks = some_of(turning(100, back_um - 18 * mm, [1240 * mm, 0, 4 * mm], 6 * mm), 35, 4)
  expect marked(marks, [back]) == [:worn]
}

test "a part has its shorter spacing though its marks fall on both sides of where its turns end" {
  marks = some_of(turning(3200, 159 * mm, [0], 4 * mm), each(30, 100), 0)
  expect marked(marks, [back]) == [:shorter_spacing(159 * mm)]
}

// Its thick places only reach the table's first percent on one turn in five, which is 424 mm.
test "a listed roller that explains one kind of fault comes before a shorter spacing in the other" {
  expect eccentric(bottom_um, 45, 0, 0) == [:worn, :no_pattern, :also_fits(0)]
}

test "a few random marks that land in place don't bear out two marks on some other part" {
  marks = turning(400, 1598 * mm, [0, top_um], 4 * mm) + scattered(199, 400 * 1598 * mm, 500)
  expect marked(marks) == only_worn([])
}

test "two readings that are missed don't stop two worn front rollers from being named" {
  var marks =
    some_of(turning(220, bottom_um, [0], 4 * mm) + turning(200, top_um, [0], 4 * mm), 80, 1)
  marks[32].missed = each(0, 2)
  expect marked(marks, [front_bottom, front_top]) == [:worn, :worn]
}

test "a sound roller isn't called worn for one that slips to nearly its size" {
  sound = Roller { ..back, circumference_um: 2600 * mm }
  marks = turning(200, back_um + 24 * mm, [0, 20 * mm], 6 * mm)
  expect marked(marks, [back, sound]) == [:also_fits(1), :also_fits(0)]
}

type MissedReadings = Int where 0 <= it <= 4

test "two front rollers that leave marks are both worn, though the sensor often misses readings" (
  missed: MissedReadings,
  seed: u32,
) {
  all = turning(2200, bottom_um, [0], 4 * mm) + turning(2000, top_um, [0], 4 * mm)
  var marks = some_of(all, 80, seed)
  for at in 0..marks.size by 5 { marks[at].missed = missed }
  expect marked(marks, [front_bottom, front_top]) == [:worn, :worn]
}

type LargerMm = Int where 0 <= it <= 120
type FullSlipMm = Int where -25 <= it <= 25

test "however close two rollers are in size, the sound one isn't called worn" (
  larger: LargerMm,
  slip: FullSlipMm,
  nicks_mm: [Nick; 5],
) {
  sound = Roller { ..back, circumference_um: back_um + larger * mm }
  marks = turning(100, back_um + slip * mm, nicks_mm.map(nick => nick * mm), 6 * mm)
  verdicts = blame(marked(marks, [back, sound]))
  expect verdicts == [:worn, :no_pattern] or verdicts == [:also_fits(1), :also_fits(0)]
}
