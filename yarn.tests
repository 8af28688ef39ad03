const mm = 1000
const meter = 1000 * mm

fn limit_of(kind: Kind, percent: Int, length_um: Int) -> Limit {
  Limit { kind, percent, length_um }
}

fn sample_settings() -> Settings {
  Settings {
    nominal_thickness: 1000,
    stretch_um: 10 * meter,
    join_um: 4 * mm,
    table: Table {
      thick_percents: [45, 100, 150, 250, 400],
      thin_percents: [30, 45],
      lengths_um: [0, 10 * mm, 20 * mm, 40 * mm, 80 * mm, 320 * mm],
    },
    grades: [
      Grade { limits: [limit_of(:thick, 100, 10 * mm), limit_of(:thin, 30, 80 * mm)] },
      Grade { limits: [limit_of(:thick, 250, 20 * mm)] },
    ],
    rollers: [
      Roller { circumference_um: 80 * mm, tolerance_um: mm },
      Roller { circumference_um: 94 * mm, tolerance_um: mm },
    ],
  }
}

// Runs yarn of one thickness through the lot, with a reading every 2 mm.
fn Lot.run(edit self, thickness: u32, length_um: Int) -> List<Finding> {
  var found = List<Finding>()
  for _ in 0..length_um / (2 * mm) { found.append(@push(@length_um + 2 * mm, thickness)) }
  found
}

test "a slub is returned once even yarn has followed it" {
  var lot = Lot.new(sample_settings())
  expect lot.run(1000, meter).is_empty()
  expect lot.run(2600, 30 * mm).is_empty()
  expect lot.run(1000, 4 * mm).is_empty()

  fault = Fault {
    kind: :thick,
    start_um: meter,
    length_um: 30 * mm,
    peak_percent: 160,
    resolution_um: 2 * mm,
  }

  class = Class { kind: :thick, size_band: 2, length_band: 2 }
  expect lot.run(1000, 2 * mm) == [Finding { fault, class }]
}

test "finishing returns the faults that are still open, once" {
  var lot = Lot.new(sample_settings())
  _ = lot.run(2000, 10 * mm)
  _ = lot.run(500, 2 * mm)
  expect lot.finish().map(found => found.fault.kind) == [:thick, :thin]
  expect lot.finish().is_empty()
}

test "slow drift isn't a fault, and later faults are measured from the new normal" {
  var lot = Lot.new(sample_settings())
  for thickness in 1000..=2000 by 100 { expect lot.run(u32(thickness), 10 * meter).is_empty() }
  _ = lot.run(1000, 20 * mm)
  expect lot.finish().map(found => (found.fault.kind, found.fault.peak_percent)) == [(:thin, 50)]
}

// A fault counts in the normal like any other yarn, though as at most a quarter off.
test "a long thick place makes a slub in the next stretch measure smaller" {
  var lot = Lot.new(sample_settings())
  _ = lot.run(2000, meter)
  _ = lot.run(1000, 10 * meter)
  _ = lot.run(2000, 10 * mm)
  expect lot.finish().map(found => found.fault.peak_percent) == [95]
}

test "a stop in the middle of a fault neither ends it nor adds to it" {
  var lot = Lot.new(sample_settings())
  _ = lot.run(2000, 10 * mm)
  for thickness in [u32(0), 1000, 9000] { expect lot.push(10 * mm, thickness).is_empty() }
  _ = lot.run(2000, 10 * mm)
  expect lot.finish().map(found => found.fault.length_um) == [20 * mm]
  expect lot.summary().length_um == 20 * mm and lot.summary().fault_count == 1
}

test "yarn that rolls back and forward again isn't counted twice" {
  var lot = Lot.new(sample_settings())
  _ = lot.run(1000, 10 * mm)
  expect lot.push(each(9 * mm, -1), 5000) fails WentBackward { furthest_um: 10 * mm }
  expect lot.push(10 * mm, 5000).is_empty()
  expect lot.finish().is_empty()
}

test "bad settings are refused" {
  good = sample_settings()
  expect Lot.new(Settings { ..good, nominal_thickness: 0 }) fails :nominal_is_zero
  expect Lot.new(Settings { ..good, stretch_um: 0 }) fails :stretch_not_positive
  expect Lot.new(Settings { ..good, join_um: -1 }) fails :join_is_negative
}

test "a table with a gap or an overlap is refused" {
  good = sample_settings()
  thick = Table { ..good.table, thick_percents: each<List<Int>>([], [0, 45], [45, 45]) }
  thin = Table { ..good.table, thin_percents: each<List<Int>>([], [-30], [45, 30], [30, 101]) }
  lengths = Table { ..good.table, lengths_um: each<List<Int>>([], [1, 2], [0, 2, 1]) }
  expect Lot.new(Settings { ..good, table: thick }) fails :bad_thick_percents
  expect Lot.new(Settings { ..good, table: thin }) fails :bad_thin_percents
  expect Lot.new(Settings { ..good, table: lengths }) fails :bad_lengths
}

// Runs a fault through the lot, and enough even yarn to finish it.
fn Lot.run_fault(edit self, thickness: u32, length_um: Int) {
  _ = @run(thickness, length_um)
  _ = @run(1000, 10 * mm)
}

test "the summary counts each class, and lists the empty ones too" {
  var lot = Lot.new(sample_settings())
  lot.run_fault(2000, 10 * mm)
  lot.run_fault(500, 100 * mm)
  lot.run_fault(2490, 18 * mm)

  summary = lot.summary()
  expect summary.fault_count == 3 and summary.classes.size == 42
  expect summary.classes.filter(row => row.count > 0) == [
    ClassCount { class: Class { kind: :thick, size_band: 1, length_band: 1 }, count: 2 },
    ClassCount { class: Class { kind: :thin, size_band: 1, length_band: 4 }, count: 1 },
  ]
}

test "the summary gives each grade's cuts" {
  var lot = Lot.new(sample_settings())
  lot.run_fault(2000, 8 * mm)  // Both pass this.
  lot.run_fault(2000, 10 * mm)
  lot.run_fault(700, 80 * mm)
  lot.run_fault(3500, 20 * mm)  // Both reject this.
  expect lot.summary().cuts == [3, 1]
}

test "a limit that couldn't be applied is refused, and its grade is named" {
  bad = each(
    limit_of(:thick, 44, 0),
    limit_of(:thin, 29, 0),
    limit_of(:thin, 101, 0),
    limit_of(:thick, 100, -1),
  )

  var settings = sample_settings()
  settings.grades[1].limits.push(bad)
  expect Lot.new(settings) fails :bad_limit(1)
}

test "faults at one roller's circumference point to it, even across stops" {
  var lot = Lot.new(sample_settings())
  for _ in 0..30 {
    _ = lot.run(1600, 6 * mm)
    _ = lot.push(lot.length_um, 5000)
    _ = lot.run(1000, 88 * mm)
  }

  expect lot.summary().rollers == [
    RollerReport { verdict: :no_pattern, thick_repeats: 0, thin_repeats: 0 },
    RollerReport { verdict: :worn, thick_repeats: 29, thin_repeats: 0 },
  ]
}

test "a roller that could never be matched is refused, and named" {
  (circumference_um, tolerance_um) = each((0, 0), (-80, 1), (80, -1), (80, 40))
  var settings = sample_settings()
  settings.rollers.push(Roller { circumference_um, tolerance_um })
  expect Lot.new(settings) fails :bad_roller(2)
}

test "a negative demand is refused, and the first grade that has one is named" {
  demands = each(
    Demands { min_length_um: -1 },
    Demands { max_evenness: -1 },
    Demands { max_offset: -1 },
    Demands { max_cuts_per_100_km: -1 },
    Demands { max_splices_per_100_km: -1 },
    Demands { off_count: OffCount { limit_percent: -1, max_share: 0 } },
    Demands { off_count: OffCount { limit_percent: 0, max_share: -1 } },
  )

  var settings = sample_settings()
  settings.grades[1].demands = demands
  expect Lot.new(settings) fails :negative_demand(1)
  settings.grades[0].demands = demands
  expect Lot.new(settings) fails :negative_demand(0)
}

test "a bad limit or roller comes before a negative demand, as the reason for refusing settings" {
  var settings = sample_settings()
  settings.grades[0].demands.max_offset = -1
  settings.rollers[1].tolerance_um = -1
  expect Lot.new(settings) fails :bad_roller(1)
  settings.grades[1].limits.push(limit_of(:thick, 44, 0))
  expect Lot.new(settings) fails :bad_limit(1)
}

test "a negative reach is refused, but only if nothing else is wrong" {
  var settings = Settings { ..sample_settings(), splice_reach_um: -1 }
  expect Lot.new(settings) fails :reach_is_negative
  settings.grades[1].demands.max_offset = -1
  expect Lot.new(settings) fails :negative_demand(1)
  settings.nominal_thickness = 0
  expect Lot.new(settings) fails :nominal_is_zero
}

test "the reach is zero unless it's set" { expect sample_settings().splice_reach_um == 0 }
