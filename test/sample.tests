// Has the sample caller's settings, and runs whole lots with them for the other tests.

import yarn {
  Decision, Demands, Grade, Limit, Lot, OffCount, Roller, Settings, Summary, Table, Verdict,
}

pub const mm = 1000
pub const meter = 1000 * mm
pub const km = 1000 * meter

pub const front_bottom = Roller { circumference_um: 84_800, tolerance_um: mm }
pub const front_top = Roller { circumference_um: 94_200, tolerance_um: mm }
pub const back = Roller { circumference_um: 2544 * mm, tolerance_um: 25 * mm }
pub const sample_rollers: List<Roller> = [front_bottom, front_top, back]

// Their positions in the settings, which the verdicts follow.
pub const bottom_at = 0
pub const top_at = 1
pub const back_at = 2

pub const bottom_um = front_bottom.circumference_um
pub const top_um = front_top.circumference_um
pub const back_um = back.circumference_um

// The back roller, drafted 8 times more. The sample doesn't list it.
pub const roving = Roller { circumference_um: 20_352 * mm, tolerance_um: 200 * mm }

pub const fine = Grade {
  limits: [
    Limit { kind: :thick, percent: 150, length_um: 0 },
    Limit { kind: :thick, percent: 100, length_um: 10 * mm },
    Limit { kind: :thick, percent: 45, length_um: 80 * mm },
    Limit { kind: :thin, percent: 30, length_um: 80 * mm },
  ],
  demands: Demands {
    min_length_um: km,
    max_evenness: 1200,
    max_offset: 300,
    max_cuts_per_100_km: 1000,
    off_count: OffCount { limit_percent: 10, max_share: 200 },
    no_pattern: true,
    max_splices_per_100_km: 200,
  },
}

pub const coarse = Grade {
  limits: [
    Limit { kind: :thick, percent: 250, length_um: 20 * mm },
    Limit { kind: :thin, percent: 45, length_um: 320 * mm },
  ],
  demands: Demands {
    min_length_um: 100 * meter,
    max_evenness: 2000,
    max_cuts_per_100_km: 1000,
    max_splices_per_100_km: 200,
  },
}

pub fn new_lot(
  grades: [Grade] = [fine, coarse],
  splice_reach_um: Int = meter,
  rollers: [Roller] = sample_rollers,
) -> Lot {
  Lot.new(Settings {
    nominal_thickness: 1000,
    stretch_um: 20 * meter,
    join_um: 4 * mm,
    table: Table {
      thick_percents: [45, 100, 150, 250, 400],
      thin_percents: [30, 45, 75],
      lengths_um: [0, 10 * mm, 20 * mm, 40 * mm, 80 * mm, 320 * mm],
    },
    grades,
    rollers,
    splice_reach_um,
  })
}

// Carries the lot on to `end_um`, with a reading every 2 mm, whose thickness goes by its total.
pub fn run_to(edit lot: Lot, end_um: Int, thickness_at: fn(Int) -> u32) {
  for traveled_um in lot.summary().length_um + 2 * mm..=end_um by 2 * mm {
    _ = lot.push(traveled_um, thickness_at(traveled_um))
  }
}

pub fn finished(edit lot: Lot) -> Summary {
  _ = lot.finish()
  lot.summary()
}

pub fn spun(
  length_um: Int,
  thickness_at: fn(Int) -> u32,
  grades: [Grade] = [fine, coarse],
) -> Summary {
  var lot = new_lot(grades)
  run_to(edit lot, length_um, thickness_at)
  finished(edit lot)
}

pub fn from_readings(readings: [(Int, u32)]) -> Summary {
  var lot = new_lot()
  for (traveled_um, thickness) in readings { _ = lot.push(traveled_um, thickness) }
  finished(edit lot)
}

// A thick or thin place, which is a slub unless it says otherwise. It covers the readings whose
// totals are past its start, and not past its end.
pub data Place { start_um: Int, length_um: Int = 4 * mm, thickness: u32 = 2600 }

pub fn slubs(starts_mm: [Int]) -> List<Place> {
  starts_mm.map(start => Place { start_um: start * mm })
}

// The yarn is 1000 thick, apart from these places. Where two overlap, the first is what's read.
pub fn with_places(
  places: [Place],
  length_um: Int = km,
  grades: [Grade] = [fine, coarse],
  reach_um: Int = meter,
) -> Summary {
  var lot = new_lot(grades, reach_um)
  run_to(edit lot, length_um, at => thickness_among(places, at))
  finished(edit lot)
}

pub fn thickness_among(places: [Place], traveled_um: Int) -> u32 {
  places.first_where(place => 0 < traveled_um - place.start_um <= place.length_um)?.thickness
    else 1000
}

pub fn decisions(summary: Summary) -> List<Decision> {
  summary.grades.map(report => report.decision)
}

pub fn verdicts(summary: Summary) -> List<Verdict> { summary.rollers.map(report => report.verdict) }
