// A summary's figures are exact, and its decisions follow from them.

part of proved

// A reading of moving yarn, with the length that it stands for.
pub data Reading { thickness: u32, length_um: Length }

// A full stretch's figures, with the readings and the sums that they came from.
pub data Full { stretch: Stretch, readings: List<Reading>, sums: Sums }

// All of a lot's readings, its full stretches, and the readings since the last of those.
pub data Survey { readings: List<Reading> = [], full: List<Full> = [], rest: List<Reading> = [] }

// Makes the calls, and sums up the lot, which is only finished if they say so.
pub fn survey(settings: Settings, calls: [Call]) -> (Survey, Summary) {
  claim succeeds == settings.is_usable()

  // **Each stretch's figures are exact.**
  claim if succeeds { are_measured(result.0.full, settings) }

  // **There are figures as soon as the lot is one stretch long,** and they sum up its readings.
  claim if succeeds {
    (result.1.figures is none) == (result.1.length_um < settings.stretch_um)
  }

  claim if succeeds { shows_lot(result.1, result.0, settings) }
  claim if succeeds { shows_grades(result.1, result.0.full, settings) }

  // **A lot passes a grade exactly when it's long enough and meets every demand.**
  claim if succeeds { result.1.decides(settings.grades) }

  // **Planners are never told that bad yarn will do,** not even through rounding.
  claim if succeeds { passes_only_good_yarn(result.1, result.0.readings, settings) }

  var lot = Lot.new(settings), seen = Survey {}
  for call in calls { call_and_survey(edit lot, call, settings, edit seen) }

  (seen, sum_up_survey(lot, settings, seen))
}

spec fn volume_of(readings: [Reading]) -> Int {
  readings.sum(each => each.thickness * each.length_um)
}

spec fn adds_up(sums: Sums, readings: [Reading]) -> Bool {
  sums.length_um == readings.sum(each => each.length_um)
    and sums.volume == volume_of(readings)
    and sums.squares == readings.sum(each => each.thickness * each.length_um * each.thickness)
}

spec fn length_of(full: [Full]) -> Int { full.sum(each => each.stretch.length_um) }

spec fn weighted_evenness_of(full: [Full]) -> Int {
  full.sum(each => each.stretch.evenness * each.stretch.length_um)
}

spec fn off_count_of(full: [Full], limit_percent: Int?) -> Int {
  full.sum(each => {
    if each.stretch.is_off_count(limit_percent) { each.stretch.length_um } else { 0 }
  })
}

spec fn is_measured(full: Full, settings: Settings) -> Bool {
  opaque
  adds_up(full.sums, full.readings)
    and full.stretch.length_um == full.sums.length_um
    and full.stretch.length_um >= settings.stretch_um
    and full.sums.has_evenness(full.stretch.evenness)
    and full.sums.has_offset(full.stretch.offset, settings.nominal_thickness)
}

spec fn are_measured(full: [Full], settings: Settings) -> Bool {
  every at, each in full {
    is_measured(each, settings) and each.stretch.start_um == length_of(full[..at])
  }
}

spec fn is_least_even(worst: Stretch, full: [Full]) -> Bool {
  (any each in full { each.stretch == worst }) and every each in full {
    each.stretch.evenness < worst.evenness
      or (each.stretch.evenness == worst.evenness and each.stretch.start_um >= worst.start_um)
  }
}

spec fn is_furthest_off(worst: Stretch, full: [Full]) -> Bool {
  (any each in full { each.stretch == worst }) and every each in full {
    each.stretch.offset.abs() < worst.offset.abs()
      or (each.stretch.offset.abs() == worst.offset.abs()
        and each.stretch.start_um >= worst.start_um)
  }
}

spec fn shows_lot(summary: Summary, seen: Survey, settings: Settings) -> Bool {
  figures = summary.figures else return seen.full.is_empty()
  nominal_volume = settings.nominal_thickness * summary.length_um
  is_ratio(figures.evenness, weighted_evenness_of(seen.full), length_of(seen.full))
    and is_ratio(
      figures.offset,
      10_000 * (volume_of(seen.readings) - nominal_volume),
      nominal_volume,
    )
    and is_least_even(figures.least_even, seen.full)
    and is_furthest_off(figures.furthest_off, seen.full)
}

spec fn shows_grades(summary: Summary, full: [Full], settings: Settings) -> Bool {
  summary.grades.size == settings.grades.size
    and summary.cuts.size == settings.grades.size
    and summary.splices.size == settings.grades.size
    and every at, report in summary.grades {
      limit_percent = settings.grades[at].demands.off_count?.limit_percent
      (report.figures is none) == (summary.figures is none)
        and if report.figures is some(figures) {
          is_per_100_km(figures.cuts_per_100_km, summary.cuts[at], summary.length_um)
            and is_per_100_km(figures.splices_per_100_km, summary.splices[at], summary.length_um)
            and (figures.off_count_share is none) == (limit_percent is none)
            and if figures.off_count_share is some(share) {
              is_ratio(share, 10_000 * off_count_of(full, limit_percent), length_of(full))
            }
        }
    }
}

// This goes by the readings and the counts of cuts and splices, and not by any figure.
spec fn passes_only_good_yarn(summary: Summary, readings: [Reading], settings: Settings) -> Bool {
  nominal_volume = settings.nominal_thickness * summary.length_um
  off_volume = (volume_of(readings) - nominal_volume).abs()
  summary.grades.size == settings.grades.size
    and summary.cuts.size == settings.grades.size
    and summary.splices.size == settings.grades.size
    and every at, grade in settings.grades {
      if summary.grades[at].decision is :passed {
        (if grade.demands.max_offset is some(most) { 10_000 * off_volume <= most * nominal_volume })
          and (if grade.demands.max_splices_per_100_km is some(most) {
            is_at_most_per_100_km(most, summary.splices[at], summary.length_um)
          })
          and if grade.demands.max_cuts_per_100_km is some(most) {
            is_at_most_per_100_km(most, summary.cuts[at], summary.length_um)
          }
      }
    }
}

spec fn has_surveyed(lot: Lot, settings: Settings, seen: Survey) -> Bool {
  stretches = lot.stretches
  lot.tally.grades == settings.grades
    and lot.normal.stretch_um == settings.stretch_um
    and stretches.nominal == settings.nominal_thickness
    and adds_up(stretches.open, seen.rest)
    and stretches.full.volume + stretches.open.volume == volume_of(seen.readings)
    and stretches.full.length_um == length_of(seen.full)
    and (if seen.full.is_empty() {
      stretches.full.length_um == 0
    } else {
      stretches.full.length_um >= settings.stretch_um
    })
    and stretches.weighted_evenness == weighted_evenness_of(seen.full)
    and are_measured(seen.full, settings)
    and (if stretches.least_even is some(worst) {
      worst.start_um <= stretches.full.length_um and is_least_even(worst, seen.full)
    })
    and (if stretches.furthest_off is some(worst) {
      worst.start_um <= stretches.full.length_um and is_furthest_off(worst, seen.full)
    })
    and every at, limit_percent in stretches.limit_percents {
      stretches.off_count_um[at] == off_count_of(seen.full, limit_percent)
    }
}

fn call_and_survey(edit lot: Lot, call: Call, settings: Settings, edit seen: Survey) {
  proved require has_surveyed(lot, settings, seen)

  claim has_surveyed(lot, settings, seen)

  if call is :push(traveled_um, thickness) and traveled_um > lot.length_um {
    reading = Reading { thickness, length_um: traveled_um - lot.length_um }
    seen.readings.push(reading)
    seen.rest.push(reading)

    // A stretch ends with the first reading that completes it.
    sums = lot.stretches.open.plus(Sums.of(thickness, reading.length_um))
    if sums.length_um >= settings.stretch_um {
      full = Full { stretch: lot.stretches.measure(sums), readings: seen.rest, sums }
      prove is_measured(full, settings)
      seen.full.push(full)
      seen.rest = []
    }
  }

  _ = make_call(edit lot, call)
  prove adds_up(lot.stretches.open, seen.rest)
  prove lot.stretches.full.volume + lot.stretches.open.volume == volume_of(seen.readings)
  prove lot.stretches.full.length_um == length_of(seen.full)
  prove lot.stretches.weighted_evenness == weighted_evenness_of(seen.full)
  prove are_measured(seen.full, settings)
  prove if lot.stretches.least_even is some(worst) { is_least_even(worst, seen.full) }
  prove if lot.stretches.furthest_off is some(worst) { is_furthest_off(worst, seen.full) }
  prove every at, limit_percent in lot.stretches.limit_percents {
    lot.stretches.off_count_um[at] == off_count_of(seen.full, limit_percent)
  }
}

fn sum_up_survey(lot: Lot, settings: Settings, seen: Survey) -> Summary {
  proved require has_surveyed(lot, settings, seen)

  claim (result.figures is none) == (result.length_um < settings.stretch_um)
  claim shows_lot(result, seen, settings)
  claim shows_grades(result, seen.full, settings)
  claim result.decides(settings.grades)
  claim passes_only_good_yarn(result, seen.readings, settings)

  summary = lot.summary()
  prove every at, report in summary.grades {
    if report.decision is :passed
        and settings.grades[at].demands.max_splices_per_100_km is some(most) {
      is_at_most_per_100_km(most, summary.splices[at], summary.length_um)
    }
  }

  summary
}
