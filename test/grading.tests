// Runs whole lots with the sample caller's settings, and checks their figures and decisions.

import yarn {
  Decision, Demands, Grade, GradeFigures, Limit, LotFigures, OffCount, Stretch, Summary,
}
import ./sample {
  Place, coarse, decisions, fine, finished, from_readings, km, meter, mm, new_lot, run_to, slubs,
  spun, thickness_among, with_places,
}

fn fine_with(max_cuts_per_100_km: Int?, max_splices_per_100_km: Int?) -> Grade {
  Grade { ..fine, demands: Demands { ..fine.demands, max_cuts_per_100_km, max_splices_per_100_km } }
}

fn figures_of(summary: Summary) -> LotFigures { summary.figures else panic("no stretch is full") }

fn evenness_and_offset(summary: Summary) -> (Int, Int) {
  (figures_of(summary).evenness, figures_of(summary).offset)
}

fn for_fine(summary: Summary) -> GradeFigures {
  summary.grades[0].figures else panic("no stretch is full")
}

fn stretch_at(start_um: Int, evenness: Int, offset: Int) -> Stretch {
  Stretch { start_um, length_um: 20 * meter, evenness, offset }
}

test "a kilometer of perfect yarn" {
  summary = spun(km, _ => 1000)
  expect evenness_and_offset(summary) == (0, 0)
  expect decisions(summary) == [:passed, :passed] and summary.first_passed == 0
}

test "a lot that's a reading short of a kilometer" {
  summary = spun(km - 2 * mm, _ => 1000)
  expect decisions(summary) == [:too_short, :passed] and summary.first_passed == 1
}

test "a lot that's a reading short of a stretch" {
  summary = spun(20 * meter - 2 * mm, _ => 1000)
  expect summary.figures is none and summary.grades.all(report => report.figures is none)
  expect decisions(summary) == [:too_short, :too_short] and summary.first_passed is none
}

test "a grade with no demands passes a lot as soon as a stretch is full" {
  var lot = new_lot([Grade { limits: [] }])
  run_to(edit lot, 20 * meter - 2 * mm, _ => 1000)
  expect decisions(finished(edit lot)) == [:too_short]
  run_to(edit lot, 20 * meter, _ => 1000)
  expect decisions(finished(edit lot)) == [:passed]
}

fn by_turns(traveled_um: Int, swing: u32) -> u32 {
  if traveled_um % (4 * mm) == 0 { 1000 + swing } else { 1000 - swing }
}

test "yarn that's just even enough, or just too uneven, with or without a stop" {
  (swing, evenness, decision) =
    each((120, 1200, Decision.passed), (121, 1210, Decision.failed([:evenness])))
  var lot = new_lot()
  run_to(edit lot, 500 * meter, at => by_turns(at, u32(swing)))
  for _ in 0..each(0, 10_000) { _ = lot.push(500 * meter, 5000) }
  run_to(edit lot, km, at => by_turns(at, u32(swing)))

  summary = finished(edit lot)
  expect evenness_and_offset(summary) == (evenness, 0)
  expect decisions(summary) == [decision, :passed]
}

test "a lot that's 20% thin all through" {
  summary = spun(km, _ => 800)
  first = stretch_at(0, 0, -2000)
  expect summary.fault_count == 0
  expect summary.figures
    == LotFigures { evenness: 0, offset: -2000, least_even: first, furthest_off: first }

  expect for_fine(summary).off_count_share == 10_000
  expect summary.grades[1].figures == GradeFigures {
    cuts_per_100_km: 0,
    off_count_share: none,
    splices_per_100_km: 0,
    judged_splices_per_100_km: 0,
  }

  expect decisions(summary) == [:failed([:offset, :off_count]), :passed]
    and summary.first_passed == 1
}

fn heavy_from_100_m(end_um: Int, thickness: u32) -> Summary {
  spun(km, at => if 100 * meter < at <= end_um { thickness } else { 1000 })
}

test "one stretch that's just off count" {
  summary = heavy_from_100_m(120 * meter, 1101)
  expect figures_of(summary).offset == 21 and for_fine(summary).off_count_share == 200
  expect figures_of(summary).furthest_off == stretch_at(100 * meter, 0, 1010)
  expect decisions(summary) == [:passed, :passed] and summary.first_passed == 0
}

test "two stretches that are just off count" {
  summary = heavy_from_100_m(140 * meter, 1101)
  expect for_fine(summary).off_count_share == 400
  expect figures_of(summary).furthest_off == stretch_at(100 * meter, 0, 1010)
  expect decisions(summary) == [:failed([:off_count]), :passed] and summary.first_passed == 1
}

test "two stretches that are just on count" {
  summary = heavy_from_100_m(140 * meter, 1100)
  expect for_fine(summary).off_count_share == 0
  expect decisions(summary) == [:passed, :passed] and summary.first_passed == 0
}

fn with_three_slubs(traveled_um: Int) -> u32 {
  is_slub = [110, 310, 510].any(start => start * meter < traveled_um <= start * meter + 4 * mm)
  if is_slub { 2600 } else { 1000 }
}

test "three slubs in 1,500 m" {
  summary = spun(1500 * meter, with_three_slubs, [fine_with(200, none), coarse])
  expect figures_of(summary).evenness == 10 and for_fine(summary).cuts_per_100_km == 200
  expect figures_of(summary).least_even == stretch_at(100 * meter, 227, 4)
  expect decisions(summary) == [:passed, :passed] and summary.first_passed == 0
}

test "three slubs in a reading less than 1,500 m" {
  summary = spun(1500 * meter - 2 * mm, with_three_slubs, [fine_with(200, none), coarse])
  expect for_fine(summary).cuts_per_100_km == 201
  expect decisions(summary) == [:failed([:cuts]), :passed] and summary.first_passed == 1
}

test "a grade that demands no cuts at all" {
  strict = Grade { ..fine, demands: Demands { ..fine.demands, max_cuts_per_100_km: 0 } }
  var perfect = new_lot([strict]), slubbed = new_lot([strict])
  run_to(edit perfect, km, _ => 1000)
  run_to(edit slubbed, 1500 * meter, with_three_slubs)
  expect decisions(finished(edit perfect)) == [:passed]
  expect decisions(finished(edit slubbed)) == [:failed([:cuts])]
}

test "a summary in mid-lot doesn't count a fault that's still open" {
  var lot = new_lot()
  _ = lot.push(km, 1000)
  _ = lot.push(km + 4 * mm, 2600)
  expect for_fine(lot.summary()).cuts_per_100_km == 0
  expect for_fine(finished(edit lot)).cuts_per_100_km == 100
}

test "a worn roller whose marks aren't cut" {
  summary = spun(km, at => if at % 94_200 < 4 * mm { 1500 } else { 1000 })
  expect summary.cuts == [0, 0] and evenness_and_offset(summary) == (988, 213)
  expect decisions(summary) == [:failed([:no_pattern]), :passed] and summary.first_passed == 1
}

test "just two readings" {
  summary = from_readings([(15 * meter, 1000), (20 * meter, 2000)])
  expect evenness_and_offset(summary) == (3465, 2500)
  expect decisions(summary) == [:too_short, :too_short] and summary.first_passed is none
}

test "just the least and the largest thickness" {
  summary = from_readings([(10 * meter, 0), (20 * meter, 0xffff_ffff)])
  expect evenness_and_offset(summary) == (10_000, 21_474_826_475)
  expect decisions(summary) == [:too_short, :too_short] and summary.first_passed is none
}

test "a kilometer with no yarn" {
  summary = from_readings([(km, 0)])
  expect evenness_and_offset(summary) == (10_000, -10_000)
  expect summary.grades.all(report => report.figures?.cuts_per_100_km == 100)
  expect decisions(summary) == [:failed([:evenness, :offset, :off_count]), :failed([:evenness])]
  expect summary.first_passed is none
}

test "the longest and thickest lot meets the largest demands" {
  most = Int.max_value()
  demands = Demands {
    min_length_um: most,
    max_evenness: most,
    max_offset: most,
    max_cuts_per_100_km: most,
    max_splices_per_100_km: most,
    off_count: OffCount { limit_percent: most, max_share: 0 },
  }

  var lot = new_lot([Grade { ..fine, demands }])
  _ = lot.push(1, 0)
  _ = lot.push(most, 0xffff_ffff)
  summary = finished(edit lot)
  expect evenness_and_offset(summary) == (1, 42_949_662_950)
  expect for_fine(summary) == GradeFigures {
    cuts_per_100_km: 1,
    off_count_share: 0,
    splices_per_100_km: 1,
    judged_splices_per_100_km: 1,
  }

  expect decisions(summary) == [:passed]
}

test "the yarn after the last full stretch counts in the offset, but not in the evenness" {
  summary = from_readings([(20 * meter, 1000), (25 * meter, 0), (30 * meter, 500)])
  first = stretch_at(0, 0, 0)
  expect summary.figures
    == LotFigures { evenness: 0, offset: -2500, least_even: first, furthest_off: first }
}

test "the earlier of two stretches wins if they only differ before rounding, or in sign" {
  summary =
    from_readings([(1, 999), (20 * meter, 1000), (20 * meter + 2, 1001), (40 * meter, 1000)])
  expect figures_of(summary).least_even == stretch_at(0, 1, -1)
  expect figures_of(summary).furthest_off == stretch_at(0, 1, -1)
}

test "a burst of three slubs is one splice" {
  summary = with_places(slubs([110_000, 110_300, 110_600]))
  expect summary.cuts == [3, 0] and summary.splices == [1, 0]
  expect for_fine(summary).cuts_per_100_km == 300 and for_fine(summary).splices_per_100_km == 100
  expect decisions(summary) == [:passed, :passed] and summary.first_passed == 0
}

test "a grade may demand both cuts and splices, and splices are listed last" {
  grades = [fine_with(200, 200), fine_with(200, 0)]
  summary = with_places(slubs([110_000, 110_300, 110_600]), grades: grades)
  expect decisions(summary) == [:failed([:cuts]), :failed([:cuts, :splices])]
}

test "splices per 100 km are rounded up" {
  (length_um, figure, decision) = each(
    (1500 * meter, 200, Decision.passed),
    (1500 * meter - 2 * mm, 201, Decision.failed([:splices])),
  )
  summary = spun(length_um, with_three_slubs)
  expect summary.splices == [3, 0] and for_fine(summary).splices_per_100_km == figure
  expect decisions(summary) == [decision, :passed]
}

test "a lot that's short of a stretch has splices, but no figure for them" {
  summary = with_places(slubs([10_000]), 20 * meter - 2 * mm)
  expect summary.splices == [1, 0] and summary.grades.all(report => report.figures is none)
  expect decisions(summary) == [:too_short, :too_short]
}

test "two slubs share a splice if no more than the reach lies between them, in any stretch" {
  (first, second, splices) =
    each((110_000, 111_004, 1), (110_000, 111_006, 2), (119_900, 120_100, 1))
  expect with_places(slubs([first, second])).splices == [splices, 0]
}

test "a slub and a thin place share a splice, and with no reach only if they touch" {
  (thin_mm, reach_um, splices) = each((110_500, meter, 1), (110_500, 0, 2), (110_004, 0, 1))
  thin = Place { start_um: thin_mm * mm, length_um: 100 * mm, thickness: 600 }
  summary = with_places(slubs([110_000]) + [thin], reach_um: reach_um)
  expect summary.cuts == [2, 0] and summary.splices == [splices, 0]
}

test "the reach is measured from the end of a long fault" {
  thin = Place { start_um: 102 * meter, length_um: 5 * meter, thickness: 500 }
  summary = with_places(slubs([107_500]) + [thin])
  expect summary.cuts == [2, 1] and summary.splices == [1, 1]
}

test "a splice carries on from slub to slub, but not through one that isn't rejected" {
  (thickness, splices) = each((2600, 1), (2000, 2))
  middle = Place { start_um: 110_800 * mm, thickness: u32(thickness) }
  expect with_places(slubs([110_000, 111_600]) + [middle]).splices == [splices, 0]
}

test "a tighter limit that joins two splices doesn't make the lot pass" {
  loose = fine_with(none, 100)
  tight = Grade {
    ..loose,
    limits: loose.limits + [Limit { kind: :thick, percent: 100, length_um: 0 }],
  }

  mild = Place { start_um: 110_800 * mm, thickness: 2000 }
  summary = with_places(slubs([110_000, 111_600]) + [mild], grades: [loose, tight])
  expect summary.cuts == [2, 3] and summary.splices == [2, 1]
  expect summary.grades.map(report => report.figures?.splices_per_100_km) == [200, 100]
  expect summary.grades.all(report => report.figures?.judged_splices_per_100_km == 200)
  expect decisions(summary) == [:failed([:splices]), :failed([:splices])]
}

test "a burst that no looser grade could part is judged as one splice, however long it is" {
  summary = with_places(slubs(List.filled_by(10, at => 110_000 + 800 * at)))
  expect summary.cuts == [10, 0] and for_fine(summary).judged_splices_per_100_km == 100
  expect decisions(summary) == [:passed, :passed]
}

test "a long fault joins the splices inside it once it's returned, if it's rejected" {
  thin = Place { start_um: 102 * meter, length_um: 5 * meter, thickness: 600 }
  places = slubs([99_000, 101_500, 103_000, 104_500, 106_000]) + [thin]
  var lot = new_lot([fine, Grade { limits: fine.limits.filter(limit => limit.kind is :thick) }])
  run_to(edit lot, 107 * meter, at => thickness_among(places, at))
  expect lot.summary().cuts == [5, 5] and lot.summary().splices == [5, 5]
  run_to(edit lot, 108 * meter, _ => 1000)
  expect lot.summary().cuts == [6, 5] and lot.summary().splices == [2, 5]
}

test "finishing doesn't part a splice" {
  var lot = new_lot()
  _ = lot.push(4 * mm, 2600)
  expect lot.summary().splices == [0, 0] and finished(edit lot).splices == [1, 0]
  _ = lot.push(8 * mm, 2600)
  summary = finished(edit lot)
  expect summary.cuts == [2, 0] and summary.splices == [1, 0]
}

test "the longest reach joins the two ends of the longest lot" {
  most = Int.max_value()
  (reach_um, splices) = each((most, 1), (most - 2, 1), (most - 3, 2))
  var lot = new_lot([fine], reach_um)
  for (traveled_um, thickness) in [(1, 2600), (most - 1, 1000), (most, 2600)] {
    _ = lot.push(traveled_um, u32(thickness))
  }

  expect finished(edit lot).splices == [splices]
}
