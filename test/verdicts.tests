// Runs whole lots with the sample caller's settings, and checks the verdicts on its rollers and the
// decisions that follow from them.

import math { tau }
import yarn { Decision, Roller, Summary }
import ./sample {
  back, back_at, back_um, bottom_at, decisions, finished, front_bottom, front_top, km, meter, mm,
  new_lot, roving, run_to, sample_rollers, top_at, top_um, verdicts,
}
import ./spinning { blame, only_worn }

// The counts of faults below depend on these very draws, which awk can repeat for the C caller.
fn next_draw(draw: Int) -> Int { draw * 16_807 % 2_147_483_647 }

// A roller marks so many turns in a row, and then misses `least_missed` or up to 49 more.
fn with_runs(roller: Roller, run: Int, least_missed: Int) -> Summary {
  var lot = new_lot(), draw = 1, from = 0
  run_to(edit lot, 5 * km, at => {
    turn = at / roller.circumference_um
    if turn >= from + run {
      draw = next_draw(draw)
      from = turn + least_missed + draw % 50
    }

    if turn >= from and at % roller.circumference_um < 4 * mm { 1600 } else { 1000 }
  })

  finished(edit lot)
}

test "a front roller that marks in runs is worn, and fails the lot" {
  set_time_limit(120s)

  worn = each(bottom_at, top_at)
  (run, least_missed) = each((12, 25), (12, 10), (8, 25), (16, 25))
  summary = with_runs([front_bottom, front_top][worn], run, least_missed)
  if (worn, run, least_missed) == (top_at, 12, 25) { expect summary.fault_count == 10_452 }
  expect blame(verdicts(summary)) == only_worn([worn])
  expect decisions(summary) == [:failed([:no_pattern]), :passed]
}

test "a front roller that slips within its tolerance is worn, though a 20 m one is listed" {
  (tolerance_um, swing_um) = each((mm, 900.0), (2 * mm, 1200.0), (2 * mm, 1500.0), (2 * mm, 1800.0))
  fronts = [front_bottom, front_top].map(roller => Roller { ..roller, tolerance_um })
  var lot = new_lot(rollers: fronts + [back, roving]), mark_um = 0.0
  run_to(edit lot, km, at => {
    if F64(at) > mark_um + 4000.0 {
      mark_um += 84_800.0 + swing_um * (0.8 + tau * F64(at) / 1e7).sin()
    }

    if F64(at) > mark_um { 1500 } else { 1000 }
  })

  summary = finished(edit lot)
  expect blame(verdicts(summary)) == only_worn([bottom_at], listed: 4)
  expect decisions(summary) == [:failed([:no_pattern]), :passed]
}

test "twelve marks that are a front turn apart on every back turn are the back roller's wear" {
  listed = each(3, 4)
  var lot = new_lot(rollers: [front_bottom, front_top, back, roving].first_items(listed))
  run_to(edit lot, km, at => {
    place_um = (at - 1) % back_um
    if place_um < 12 * 94_200 and place_um % 94_200 < 4 * mm { 1600 } else { 1000 }
  })

  expect blame(verdicts(finished(edit lot))) == only_worn([back_at], listed)
}

test "an eccentric roller of a quarter the back one's size never gets that one called worn" {
  set_time_limit(120s)

  middle = Roller { circumference_um: 636 * mm, tolerance_um: 8 * mm }
  var lot = new_lot(rollers: [front_bottom, front_top, back, middle]), draw = 10
  for end_um in 100 * meter..=20 * km by 100 * meter {
    run_to(edit lot, end_um, at => {
      var thickness = 1000.0 + 120.0 * (tau * F64(at) / 636_000.0).sin()
      for _ in 0..6 {
        draw = next_draw(draw)
        thickness += 170.0 * (F64(draw) / 2_147_483_647.0 - 0.5)
      }

      u32(thickness.to_int(0, 2000) else panic("the noise is bounded"))
    })

    expect blame(verdicts(lot.summary())) == only_worn([3], listed: 4)
  }

  expect blame(verdicts(finished(edit lot))) == only_worn([3], listed: 4)
}

test "random faults give no roller a pattern with three or four readings to its turn" {
  reading_um = each(21_200, 23_550, 28_270, 31_400)
  var lot = new_lot(), draw = 1
  for traveled_um in reading_um..=5 * km by reading_um {
    draw = next_draw(draw)
    _ = lot.push(traveled_um, if draw % 20 == 0 { 1500 } else { 1000 })
  }

  summary = finished(edit lot)
  expect verdicts(summary) == only_worn([])

  // With the longer readings, three thick ones in a row are long enough to be cut.
  expect decisions(summary)[0]
    == if reading_um < 28 * mm { Decision.passed } else { :failed([:splices]) }
}

test "a worn front roller is named with a reading every 10 mm" {
  var lot = new_lot()
  for traveled_um in 10 * mm..=km by 10 * mm {
    _ = lot.push(traveled_um, if traveled_um % 94_200 < 10 * mm { 1600 } else { 1000 })
  }

  expect blame(verdicts(finished(edit lot))) == only_worn([top_at])
}

// How many readings in 10,000 are random faults.
const few = 6
const many = 80

// A roller has so many places, a front top turn apart, and marks each on a percent of its turns.
// To save time, one reading stands for all the even yarn between two thick ones.
fn seldom_marked(
  roller: Roller,
  percent: Int,
  random_faults: Int,
  lot_um: Int,
  places: Int = 1,
  rollers: [Roller] = sample_rollers,
) -> Summary {
  var lot = new_lot(rollers: rollers), mark_draw = 1, random_draw = 12_345
  var passed = 0, place_um = 0, thick_readings = 0
  for traveled_um in 2 * mm..=lot_um by 2 * mm {
    if traveled_um > place_um {
      mark_draw = next_draw(mark_draw)
      if mark_draw % 100 < percent { thick_readings = 2 }
      passed += 1
      place_um = passed / places * roller.circumference_um + passed % places * 94_200
    }

    random_draw = next_draw(random_draw)
    if thick_readings > 0 or random_draw % 10_000 < random_faults {
      _ = lot.push(traveled_um - 2 * mm, 1000)
      _ = lot.push(traveled_um, 1600)
    }

    thick_readings = max(thick_readings - 1, 0)
  }

  _ = lot.push(lot_um, 1000)
  finished(edit lot)
}

test "a front roller that marks 3 turns in 100 is worn, and fails the lot" {
  set_time_limit(120s)

  (worn, listed, lot_km, faults) = each(
    (top_at, 3, 20, 12_333),
    (top_at, 3, 100, 61_712),
    (top_at, 4, 20, 12_333),
    (bottom_at, 3, 20, 13_060),
  )
  rollers = [front_bottom, front_top, back, roving].first_items(listed)
  summary = seldom_marked(rollers[worn], 3, few, lot_km * km, rollers: rollers)
  expect summary.fault_count == faults
  expect blame(verdicts(summary)) == only_worn([worn], listed)
  expect decisions(summary) == [:failed([:no_pattern]), :passed]
}

test "a front roller that seldom marks is worn, in clean yarn or among random faults" {
  set_time_limit(120s)

  (percent, random_faults, lot_km, faults) =
    each((1, 0, 50, 5312), (10, many, 20, 97_958), (5, few, 2, 1675))
  summary = seldom_marked(front_top, percent, random_faults, lot_km * km)
  expect summary.fault_count == faults
  expect blame(verdicts(summary)) == only_worn([top_at])
}

test "a front roller that leaves thin marks on 3 turns in 100 is worn, and fails the lot" {
  set_time_limit(120s)

  var lot = new_lot(), draw = 1, next_turn_um = 0, marked_to_um = 0
  run_to(edit lot, 20 * km, at => {
    if at > next_turn_um {
      draw = next_draw(draw)
      if draw % 100 < 3 { marked_to_um = at + 2 * mm }
      next_turn_um += top_um
    }

    if at <= marked_to_um { 600 } else { 1000 }
  })

  summary = finished(edit lot)
  expect summary.fault_count == 6345
  expect verdicts(summary) == only_worn([top_at])
  expect decisions(summary)[0] == :failed([:no_pattern])
}

test "twelve places on the back roller that seldom mark are its wear" {
  set_time_limit(120s)

  (percent, faults) = each((3, 22_071), (10, 38_603), (40, 108_923))
  summary = seldom_marked(back, percent, few, 50 * km, places: 12)
  expect summary.fault_count == faults
  expect blame(verdicts(summary)) == only_worn([back_at])
}

test "50 km in which no roller marks have no pattern, and pass fine" {
  set_time_limit(120s)

  (random_faults, faults) = each((few, 15_035), (many, 195_483))
  summary = seldom_marked(front_top, 0, random_faults, 50 * km)
  expect summary.fault_count == faults
  expect verdicts(summary) == only_worn([])
  expect decisions(summary) == [:passed, :passed]
}
