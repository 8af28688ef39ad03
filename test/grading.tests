// Runs whole lots with the sample caller's settings, and checks their figures and decisions.

import math { tau }
import yarn {
  Decision, Demands, Grade, GradeFigures, Limit, Lot, LotFigures, OffCount, Roller, Settings,
  Stretch, Summary, Table, Verdict,
}
import ./spinning { back, blame, front_bottom, front_top, meter, mm, roving }

const km = 1000 * meter

const fine = Grade {
  limits: [
    Limit { kind: :thick, percent: 150, length_um: 0 },
    Limit { kind: :thick, percent: 100, length_um: 10 * mm },
    Limit { kind: :thick, percent: 45, length_um: 80 * mm },
    Limit { kind: :thin, percent: 30, length_um: 80 * mm },
  ],
  demands: Demands {
    min_length_um: km,
    max_evenness: 1200,
    max_offset: 300,
    max_cuts_per_100_km: 1000,
    off_count: OffCount { limit_percent: 10, max_share: 200 },
    no_pattern: true,
    max_splices_per_100_km: 200,
  },
}

const coarse = Grade {
  limits: [
    Limit { kind: :thick, percent: 250, length_um: 20 * mm },
    Limit { kind: :thin, percent: 45, length_um: 320 * mm },
  ],
  demands: Demands {
    min_length_um: 100 * meter,
    max_evenness: 2000,
    max_cuts_per_100_km: 1000,
    max_splices_per_100_km: 200,
  },
}

fn fine_with(max_cuts_per_100_km: Int?, max_splices_per_100_km: Int?) -> Grade {
  Grade { ..fine, demands: Demands { ..fine.demands, max_cuts_per_100_km, max_splices_per_100_km } }
}

fn new_lot(
  grades: [Grade] = [fine, coarse],
  splice_reach_um: Int = meter,
  rollers: [Roller] = [front_bottom, front_top, back],
) -> Lot {
  Lot.new(Settings {
    nominal_thickness: 1000,
    stretch_um: 20 * meter,
    join_um: 4 * mm,
    table: Table {
      thick_percents: [45, 100, 150, 250, 400],
      thin_percents: [30, 45, 75],
      lengths_um: [0, 10 * mm, 20 * mm, 40 * mm, 80 * mm, 320 * mm],
    },
    grades,
    rollers,
    splice_reach_um,
  })
}

// Carries the lot on to `end_um`, with a reading every 2 mm, whose thickness goes by its total.
fn run_to(edit lot: Lot, end_um: Int, thickness_at: fn(Int) -> u32) {
  for traveled_um in lot.summary().length_um + 2 * mm..=end_um by 2 * mm {
    _ = lot.push(traveled_um, thickness_at(traveled_um))
  }
}

fn finished(edit lot: Lot) -> Summary {
  _ = lot.finish()
  lot.summary()
}

fn spun(length_um: Int, thickness_at: fn(Int) -> u32, grades: [Grade] = [fine, coarse]) -> Summary {
  var lot = new_lot(grades)
  run_to(edit lot, length_um, thickness_at)
  finished(edit lot)
}

fn from_readings(readings: [(Int, u32)]) -> Summary {
  var lot = new_lot()
  for (traveled_um, thickness) in readings { _ = lot.push(traveled_um, thickness) }
  finished(edit lot)
}

fn figures_of(summary: Summary) -> LotFigures { summary.figures else panic("no stretch is full") }

fn evenness_and_offset(summary: Summary) -> (Int, Int) {
  (figures_of(summary).evenness, figures_of(summary).offset)
}

fn for_fine(summary: Summary) -> GradeFigures {
  summary.grades[0].figures else panic("no stretch is full")
}

fn decisions(summary: Summary) -> List<Decision> { summary.grades.map(report => report.decision) }

fn stretch_at(start_um: Int, evenness: Int, offset: Int) -> Stretch {
  Stretch { start_um, length_um: 20 * meter, evenness, offset }
}

test "a kilometer of perfect yarn" {
  summary = spun(km, _ => 1000)
  expect evenness_and_offset(summary) == (0, 0)
  expect decisions(summary) == [:passed, :passed] and summary.first_passed == 0
}

test "a lot that's a reading short of a kilometer" {
  summary = spun(km - 2 * mm, _ => 1000)
  expect decisions(summary) == [:too_short, :passed] and summary.first_passed == 1
}

test "a lot that's a reading short of a stretch" {
  summary = spun(20 * meter - 2 * mm, _ => 1000)
  expect summary.figures is none and summary.grades.all(report => report.figures is none)
  expect decisions(summary) == [:too_short, :too_short] and summary.first_passed is none
}

test "a grade with no demands passes a lot as soon as a stretch is full" {
  var lot = new_lot([Grade { limits: [] }])
  run_to(edit lot, 20 * meter - 2 * mm, _ => 1000)
  expect decisions(finished(edit lot)) == [:too_short]
  run_to(edit lot, 20 * meter, _ => 1000)
  expect decisions(finished(edit lot)) == [:passed]
}

fn by_turns(traveled_um: Int, swing: u32) -> u32 {
  if traveled_um % (4 * mm) == 0 { 1000 + swing } else { 1000 - swing }
}

test "yarn that's just even enough, or just too uneven, with or without a stop" {
  (swing, evenness, decision) =
    each((120, 1200, Decision.passed), (121, 1210, Decision.failed([:evenness])))
  var lot = new_lot()
  run_to(edit lot, 500 * meter, at => by_turns(at, u32(swing)))
  for _ in 0..each(0, 10_000) { _ = lot.push(500 * meter, 5000) }
  run_to(edit lot, km, at => by_turns(at, u32(swing)))

  summary = finished(edit lot)
  expect evenness_and_offset(summary) == (evenness, 0)
  expect decisions(summary) == [decision, :passed]
}

test "a lot that's 20% thin all through" {
  summary = spun(km, _ => 800)
  first = stretch_at(0, 0, -2000)
  expect summary.fault_count == 0
  expect summary.figures
    == LotFigures { evenness: 0, offset: -2000, least_even: first, furthest_off: first }

  expect for_fine(summary).off_count_share == 10_000
  expect summary.grades[1].figures == GradeFigures {
    cuts_per_100_km: 0,
    off_count_share: none,
    splices_per_100_km: 0,
    judged_splices_per_100_km: 0,
  }

  expect decisions(summary) == [:failed([:offset, :off_count]), :passed]
    and summary.first_passed == 1
}

fn heavy_from_100_m(end_um: Int, thickness: u32) -> Summary {
  spun(km, at => if 100 * meter < at <= end_um { thickness } else { 1000 })
}

test "one stretch that's just off count" {
  summary = heavy_from_100_m(120 * meter, 1101)
  expect figures_of(summary).offset == 21 and for_fine(summary).off_count_share == 200
  expect figures_of(summary).furthest_off == stretch_at(100 * meter, 0, 1010)
  expect decisions(summary) == [:passed, :passed] and summary.first_passed == 0
}

test "two stretches that are just off count" {
  summary = heavy_from_100_m(140 * meter, 1101)
  expect for_fine(summary).off_count_share == 400
  expect figures_of(summary).furthest_off == stretch_at(100 * meter, 0, 1010)
  expect decisions(summary) == [:failed([:off_count]), :passed] and summary.first_passed == 1
}

test "two stretches that are just on count" {
  summary = heavy_from_100_m(140 * meter, 1100)
  expect for_fine(summary).off_count_share == 0
  expect decisions(summary) == [:passed, :passed] and summary.first_passed == 0
}

fn with_three_slubs(traveled_um: Int) -> u32 {
  is_slub = [110, 310, 510].any(start => start * meter < traveled_um <= start * meter + 4 * mm)
  if is_slub { 2600 } else { 1000 }
}

test "three slubs in 1,500 m" {
  summary = spun(1500 * meter, with_three_slubs, [fine_with(200, none), coarse])
  expect figures_of(summary).evenness == 10 and for_fine(summary).cuts_per_100_km == 200
  expect figures_of(summary).least_even == stretch_at(100 * meter, 227, 4)
  expect decisions(summary) == [:passed, :passed] and summary.first_passed == 0
}

test "three slubs in a reading less than 1,500 m" {
  summary = spun(1500 * meter - 2 * mm, with_three_slubs, [fine_with(200, none), coarse])
  expect for_fine(summary).cuts_per_100_km == 201
  expect decisions(summary) == [:failed([:cuts]), :passed] and summary.first_passed == 1
}

test "a grade that demands no cuts at all" {
  strict = Grade { ..fine, demands: Demands { ..fine.demands, max_cuts_per_100_km: 0 } }
  var perfect = new_lot([strict]), slubbed = new_lot([strict])
  run_to(edit perfect, km, _ => 1000)
  run_to(edit slubbed, 1500 * meter, with_three_slubs)
  expect decisions(finished(edit perfect)) == [:passed]
  expect decisions(finished(edit slubbed)) == [:failed([:cuts])]
}

test "a summary in mid-lot doesn't count a fault that's still open" {
  var lot = new_lot()
  _ = lot.push(km, 1000)
  _ = lot.push(km + 4 * mm, 2600)
  expect for_fine(lot.summary()).cuts_per_100_km == 0
  expect for_fine(finished(edit lot)).cuts_per_100_km == 100
}

test "a worn roller whose marks aren't cut" {
  summary = spun(km, at => if at % 94_200 < 4 * mm { 1500 } else { 1000 })
  expect summary.cuts == [0, 0] and evenness_and_offset(summary) == (988, 213)
  expect decisions(summary) == [:failed([:no_pattern]), :passed] and summary.first_passed == 1
}

test "just two readings" {
  summary = from_readings([(15 * meter, 1000), (20 * meter, 2000)])
  expect evenness_and_offset(summary) == (3465, 2500)
  expect decisions(summary) == [:too_short, :too_short] and summary.first_passed is none
}

test "just the least and the largest thickness" {
  summary = from_readings([(10 * meter, 0), (20 * meter, 0xffff_ffff)])
  expect evenness_and_offset(summary) == (10_000, 21_474_826_475)
  expect decisions(summary) == [:too_short, :too_short] and summary.first_passed is none
}

test "a kilometer with no yarn" {
  summary = from_readings([(km, 0)])
  expect evenness_and_offset(summary) == (10_000, -10_000)
  expect summary.grades.all(report => report.figures?.cuts_per_100_km == 100)
  expect decisions(summary) == [:failed([:evenness, :offset, :off_count]), :failed([:evenness])]
  expect summary.first_passed is none
}

test "the longest and thickest lot meets the largest demands" {
  most = Int.max_value()
  demands = Demands {
    min_length_um: most,
    max_evenness: most,
    max_offset: most,
    max_cuts_per_100_km: most,
    max_splices_per_100_km: most,
    off_count: OffCount { limit_percent: most, max_share: 0 },
  }

  var lot = new_lot([Grade { ..fine, demands }])
  _ = lot.push(1, 0)
  _ = lot.push(most, 0xffff_ffff)
  summary = finished(edit lot)
  expect evenness_and_offset(summary) == (1, 42_949_662_950)
  expect for_fine(summary) == GradeFigures {
    cuts_per_100_km: 1,
    off_count_share: 0,
    splices_per_100_km: 1,
    judged_splices_per_100_km: 1,
  }

  expect decisions(summary) == [:passed]
}

test "the yarn after the last full stretch counts in the offset, but not in the evenness" {
  summary = from_readings([(20 * meter, 1000), (25 * meter, 0), (30 * meter, 500)])
  first = stretch_at(0, 0, 0)
  expect summary.figures
    == LotFigures { evenness: 0, offset: -2500, least_even: first, furthest_off: first }
}

test "the earlier of two stretches wins if they only differ before rounding, or in sign" {
  summary =
    from_readings([(1, 999), (20 * meter, 1000), (20 * meter + 2, 1001), (40 * meter, 1000)])
  expect figures_of(summary).least_even == stretch_at(0, 1, -1)
  expect figures_of(summary).furthest_off == stretch_at(0, 1, -1)
}

data Place { start_um: Int, length_um: Int = 4 * mm, thickness: u32 = 2600 }

fn slubs(starts_mm: [Int]) -> List<Place> { starts_mm.map(start => Place { start_um: start * mm }) }

// The yarn is 1000 thick, apart from these places. Where two overlap, the first is what's read.
fn with_places(
  places: [Place],
  length_um: Int = km,
  grades: [Grade] = [fine, coarse],
  reach_um: Int = meter,
) -> Summary {
  var lot = new_lot(grades, reach_um)
  run_to(edit lot, length_um, at => thickness_among(places, at))
  finished(edit lot)
}

fn thickness_among(places: [Place], traveled_um: Int) -> u32 {
  places.first_where(place => 0 < traveled_um - place.start_um <= place.length_um)?.thickness
    else 1000
}

test "a burst of three slubs is one splice" {
  summary = with_places(slubs([110_000, 110_300, 110_600]))
  expect summary.cuts == [3, 0] and summary.splices == [1, 0]
  expect for_fine(summary).cuts_per_100_km == 300 and for_fine(summary).splices_per_100_km == 100
  expect decisions(summary) == [:passed, :passed] and summary.first_passed == 0
}

test "a grade may demand both cuts and splices, and splices are listed last" {
  grades = [fine_with(200, 200), fine_with(200, 0)]
  summary = with_places(slubs([110_000, 110_300, 110_600]), grades: grades)
  expect decisions(summary) == [:failed([:cuts]), :failed([:cuts, :splices])]
}

test "splices per 100 km are rounded up" {
  (length_um, figure, decision) = each(
    (1500 * meter, 200, Decision.passed),
    (1500 * meter - 2 * mm, 201, Decision.failed([:splices])),
  )
  summary = spun(length_um, with_three_slubs)
  expect summary.splices == [3, 0] and for_fine(summary).splices_per_100_km == figure
  expect decisions(summary) == [decision, :passed]
}

test "a lot that's short of a stretch has splices, but no figure for them" {
  summary = with_places(slubs([10_000]), 20 * meter - 2 * mm)
  expect summary.splices == [1, 0] and summary.grades.all(report => report.figures is none)
  expect decisions(summary) == [:too_short, :too_short]
}

test "two slubs share a splice if no more than the reach lies between them, in any stretch" {
  (first, second, splices) =
    each((110_000, 111_004, 1), (110_000, 111_006, 2), (119_900, 120_100, 1))
  expect with_places(slubs([first, second])).splices == [splices, 0]
}

test "a slub and a thin place share a splice, and with no reach only if they touch" {
  (thin_mm, reach_um, splices) = each((110_500, meter, 1), (110_500, 0, 2), (110_004, 0, 1))
  thin = Place { start_um: thin_mm * mm, length_um: 100 * mm, thickness: 600 }
  summary = with_places(slubs([110_000]) + [thin], reach_um: reach_um)
  expect summary.cuts == [2, 0] and summary.splices == [splices, 0]
}

test "the reach is measured from the end of a long fault" {
  thin = Place { start_um: 102 * meter, length_um: 5 * meter, thickness: 500 }
  summary = with_places(slubs([107_500]) + [thin])
  expect summary.cuts == [2, 1] and summary.splices == [1, 1]
}

test "a splice carries on from slub to slub, but not through one that isn't rejected" {
  (thickness, splices) = each((2600, 1), (2000, 2))
  middle = Place { start_um: 110_800 * mm, thickness: u32(thickness) }
  expect with_places(slubs([110_000, 111_600]) + [middle]).splices == [splices, 0]
}

test "a tighter limit that joins two splices doesn't make the lot pass" {
  loose = fine_with(none, 100)
  tight = Grade {
    ..loose,
    limits: loose.limits + [Limit { kind: :thick, percent: 100, length_um: 0 }],
  }

  mild = Place { start_um: 110_800 * mm, thickness: 2000 }
  summary = with_places(slubs([110_000, 111_600]) + [mild], grades: [loose, tight])
  expect summary.cuts == [2, 3] and summary.splices == [2, 1]
  expect summary.grades.map(report => report.figures?.splices_per_100_km) == [200, 100]
  expect summary.grades.all(report => report.figures?.judged_splices_per_100_km == 200)
  expect decisions(summary) == [:failed([:splices]), :failed([:splices])]
}

test "a burst that no looser grade could part is judged as one splice, however long it is" {
  summary = with_places(slubs(List.filled_by(10, at => 110_000 + 800 * at)))
  expect summary.cuts == [10, 0] and for_fine(summary).judged_splices_per_100_km == 100
  expect decisions(summary) == [:passed, :passed]
}

test "a long fault joins the splices inside it once it's returned, if it's rejected" {
  thin = Place { start_um: 102 * meter, length_um: 5 * meter, thickness: 600 }
  places = slubs([99_000, 101_500, 103_000, 104_500, 106_000]) + [thin]
  var lot = new_lot([fine, Grade { limits: fine.limits.filter(limit => limit.kind is :thick) }])
  run_to(edit lot, 107 * meter, at => thickness_among(places, at))
  expect lot.summary().cuts == [5, 5] and lot.summary().splices == [5, 5]
  run_to(edit lot, 108 * meter, _ => 1000)
  expect lot.summary().cuts == [6, 5] and lot.summary().splices == [2, 5]
}

test "finishing doesn't part a splice" {
  var lot = new_lot()
  _ = lot.push(4 * mm, 2600)
  expect lot.summary().splices == [0, 0] and finished(edit lot).splices == [1, 0]
  _ = lot.push(8 * mm, 2600)
  summary = finished(edit lot)
  expect summary.cuts == [2, 0] and summary.splices == [1, 0]
}

test "the longest reach joins the two ends of the longest lot" {
  most = Int.max_value()
  (reach_um, splices) = each((most, 1), (most - 2, 1), (most - 3, 2))
  var lot = new_lot([fine], reach_um)
  for (traveled_um, thickness) in [(1, 2600), (most - 1, 1000), (most, 2600)] {
    _ = lot.push(traveled_um, u32(thickness))
  }

  expect finished(edit lot).splices == [splices]
}

// The reviews draw their readings with this, and not with `random`.
fn next_draw(draw: Int) -> Int { draw * 16_807 % 2_147_483_647 }

fn verdicts(summary: Summary) -> List<Verdict> { summary.rollers.map(report => report.verdict) }

fn expect_only_worn(summary: Summary, worn: Int) {
  var expected = List.filled(summary.rollers.size, Verdict.no_pattern)
  expected[worn] = :worn
  expect blame(verdicts(summary)) == expected
}

// A roller marks so many turns in a row, and then misses `least_missed` or up to 49 more.
fn with_runs(roller: Roller, run: Int, least_missed: Int) -> Summary {
  var lot = new_lot(), draw = 1, from = 0
  run_to(edit lot, 5 * km, at => {
    turn = at / roller.circumference_um
    if turn >= from + run {
      draw = next_draw(draw)
      from = turn + least_missed + draw % 50
    }

    if turn >= from and at % roller.circumference_um < 4 * mm { 1600 } else { 1000 }
  })

  finished(edit lot)
}

test "a front roller that marks in runs is worn, and fails the lot" {
  set_time_limit(120s)

  worn = each(0, 1)
  (run, least_missed) = each((12, 25), (12, 10), (8, 25), (16, 25))
  summary = with_runs([front_bottom, front_top][worn], run, least_missed)
  if (worn, run, least_missed) == (1, 12, 25) { expect summary.fault_count == 10_452 }
  expect_only_worn(summary, worn)
  expect decisions(summary) == [:failed([:no_pattern]), :passed]
}

test "a front roller that slips within its tolerance is worn, though a 20 m one is listed" {
  (tolerance_um, swing_um) = each((mm, 900.0), (2 * mm, 1200.0), (2 * mm, 1500.0), (2 * mm, 1800.0))
  fronts = [front_bottom, front_top].map(roller => Roller { ..roller, tolerance_um })
  var lot = new_lot(rollers: fronts + [back, roving]), mark_um = 0.0
  run_to(edit lot, km, at => {
    if F64(at) > mark_um + 4000.0 {
      mark_um += 84_800.0 + swing_um * (0.8 + tau * F64(at) / 1e7).sin()
    }

    if F64(at) > mark_um { 1500 } else { 1000 }
  })

  summary = finished(edit lot)
  expect_only_worn(summary, 0)
  expect decisions(summary) == [:failed([:no_pattern]), :passed]
}

test "twelve marks that are a front turn apart on every back turn are the back roller's wear" {
  var lot = new_lot(rollers: [front_bottom, front_top, back, roving].first_items(each(3, 4)))
  run_to(edit lot, km, at => {
    place_um = (at - 1) % back.circumference_um
    if place_um < 12 * 94_200 and place_um % 94_200 < 4 * mm { 1600 } else { 1000 }
  })

  expect_only_worn(finished(edit lot), 2)
}

test "an eccentric roller of a quarter the back one's size never gets that one called worn" {
  set_time_limit(120s)

  middle = Roller { circumference_um: 636 * mm, tolerance_um: 8 * mm }
  var lot = new_lot(rollers: [front_bottom, front_top, back, middle]), draw = 10
  for end_um in 100 * meter..=20 * km by 100 * meter {
    run_to(edit lot, end_um, at => {
      var thickness = 1000.0 + 120.0 * (tau * F64(at) / 636_000.0).sin()
      for _ in 0..6 {
        draw = next_draw(draw)
        thickness += 170.0 * (F64(draw) / 2_147_483_647.0 - 0.5)
      }

      u32(thickness.to_int(0, 2000) else panic("the noise is bounded"))
    })

    expect_only_worn(lot.summary(), 3)
  }

  expect_only_worn(finished(edit lot), 3)
}

test "random faults give no roller a pattern with three or four readings to its turn" {
  reading_um = each(21_200, 23_550, 28_270, 31_400)
  var lot = new_lot(), draw = 1
  for traveled_um in reading_um..=5 * km by reading_um {
    draw = next_draw(draw)
    _ = lot.push(traveled_um, if draw % 20 == 0 { 1500 } else { 1000 })
  }

  summary = finished(edit lot)
  expect verdicts(summary) == [:no_pattern, :no_pattern, :no_pattern]

  // With the longer readings, three thick ones in a row are long enough to be cut.
  expect decisions(summary)[0]
    == if reading_um < 28 * mm { Decision.passed } else { :failed([:splices]) }
}

test "a worn front roller is named with a reading every 10 mm" {
  var lot = new_lot()
  for traveled_um in 10 * mm..=km by 10 * mm {
    _ = lot.push(traveled_um, if traveled_um % 94_200 < 10 * mm { 1600 } else { 1000 })
  }

  expect_only_worn(finished(edit lot), 1)
}

// How many readings in 10,000 are random faults.
const few = 6
const many = 80

// A roller has so many places, a front top turn apart, and marks each on a percent of its turns.
// To save time, one reading stands for all the even yarn between two thick ones.
fn seldom_marked(
  roller: Roller,
  percent: Int,
  random_faults: Int,
  lot_um: Int,
  places: Int = 1,
  rollers: [Roller] = [front_bottom, front_top, back],
) -> Summary {
  var lot = new_lot(rollers: rollers), mark_draw = 1, random_draw = 12_345
  var passed = 0, place_um = 0, thick_readings = 0
  for traveled_um in 2 * mm..=lot_um by 2 * mm {
    if traveled_um > place_um {
      mark_draw = next_draw(mark_draw)
      if mark_draw % 100 < percent { thick_readings = 2 }
      passed += 1
      place_um = passed / places * roller.circumference_um + passed % places * 94_200
    }

    random_draw = next_draw(random_draw)
    if thick_readings > 0 or random_draw % 10_000 < random_faults {
      _ = lot.push(traveled_um - 2 * mm, 1000)
      _ = lot.push(traveled_um, 1600)
    }

    thick_readings = max(thick_readings - 1, 0)
  }

  _ = lot.push(lot_um, 1000)
  finished(edit lot)
}

test "a front roller that marks 3 turns in 100 is worn, and fails the lot" {
  set_time_limit(120s)

  (worn, listed, lot_km, faults) =
    each((1, 3, 20, 12_333), (1, 3, 100, 61_712), (1, 4, 20, 12_333), (0, 3, 20, 13_060))
  rollers = [front_bottom, front_top, back, roving].first_items(listed)
  summary = seldom_marked(rollers[worn], 3, few, lot_km * km, rollers: rollers)
  expect summary.fault_count == faults
  expect_only_worn(summary, worn)
  expect decisions(summary) == [:failed([:no_pattern]), :passed]
}

test "a front roller that seldom marks is worn, in clean yarn or among random faults" {
  set_time_limit(120s)

  (percent, random_faults, lot_km, faults) =
    each((1, 0, 50, 5312), (10, many, 20, 97_958), (5, few, 2, 1675))
  summary = seldom_marked(front_top, percent, random_faults, lot_km * km)
  expect summary.fault_count == faults
  expect_only_worn(summary, 1)
}

test "twelve places on the back roller that seldom mark are its wear" {
  set_time_limit(120s)

  (percent, faults) = each((3, 22_071), (10, 38_603), (40, 108_923))
  summary = seldom_marked(back, percent, few, 50 * km, places: 12)
  expect summary.fault_count == faults
  expect_only_worn(summary, 2)
}

test "50 km in which no roller marks have no pattern, and pass fine" {
  set_time_limit(120s)

  (random_faults, faults) = each((few, 15_035), (many, 195_483))
  summary = seldom_marked(front_top, 0, random_faults, 50 * km)
  expect summary.fault_count == faults
  expect verdicts(summary) == [:no_pattern, :no_pattern, :no_pattern]
  expect decisions(summary) == [:passed, :passed]
}
