// Runs generated lots through the library as a caller would, and compares it with a plain model.
// The numbers are small, so that readings often land exactly on a band's edge or on a limit.

import yarn { Class, Fault, Finding, Grade, Kind, Limit, Lot, Roller, Settings, Summary, Table }

type Advance = Int where 0 <= it <= 4
type Tenths = Int where 0 <= it <= 30
type Slack = Int where 0 <= it <= 6
data Reading { advance: Advance, tenths: Tenths }

fn settings_with(join_um: Int, stretch_um: Int) -> Settings {
  Settings {
    nominal_thickness: 100,
    stretch_um,
    join_um,
    table: Table { thick_percents: [50, 100, 150], thin_percents: [30, 60], lengths_um: [0, 3, 6] },
    grades: [
      Grade { limits: [Limit { kind: :thick, percent: 100, length_um: 4 }] },
      Grade {
        limits: [
          Limit { kind: :thick, percent: 50, length_um: 7 },
          Limit { kind: :thin, percent: 60, length_um: 3 },
        ],
      },
    ],
    rollers: [Roller { circumference_um: 12, tolerance_um: 1 }],
  }
}

fn inspect(settings: Settings, readings: [Reading]) -> (List<Finding>, Summary) {
  var lot = Lot.new(settings), findings = List<Finding>(), traveled_um = 0
  for reading in readings {
    traveled_um += reading.advance
    findings.append(lot.push(traveled_um, u32(reading.tenths * 10)))
  }

  findings.append(lot.finish())
  (findings, lot.summary())
}

// The model lays the whole lot out, with a deviation for each micrometer.
fn model_deviations(settings: Settings, readings: [Reading]) -> List<Int> {
  var normal = Int(settings.nominal_thickness) * 1000
  var deviations = List<Int>(), stretch = List<Int>()
  for reading in readings {
    thickness = reading.tenths * 10 * 1000
    for _ in 0..reading.advance {
      deviations.push((thickness - normal) * 100 / normal)
      stretch.push(max(1000, thickness.clamp(normal - normal / 4, normal + normal / 4)))
    }

    if stretch.size >= settings.stretch_um {
      normal = stretch.sum() / stretch.size
      stretch.clear()
    }
  }

  deviations
}

// Returns (start, length, peak) for each group of places that reach the threshold.
fn model_faults(percents: [Int], threshold: Int, join_um: Int) -> List<(Int, Int, Int)> {
  var groups = List<(Int, Int)>()
  for at, percent in percents {
    if percent < threshold { continue }
    if groups.last() is some((start, end)) and at - end <= join_um {
      groups[groups.size - 1] = (start, at + 1)
    } else {
      groups.push((at, at + 1))
    }
  }

  groups.map(((start, end)) => (start, end - start, percents[start..end].max() else panic("empty")))
}

fn model_class(table: Table, fault: Fault) -> Class {
  percents = if fault.kind is :thick { table.thick_percents } else { table.thin_percents }
  Class {
    kind: fault.kind,
    size_band: percents.count(percent => percent <= fault.peak_percent) - 1,
    length_band: table.lengths_um.count(length => length <= fault.length_um) - 1,
  }
}

fn model_repeats(faults: [Fault]) -> Int {
  faults.count(fault => faults.any(earlier => {
    (fault.start_um - earlier.start_um - 12).abs() <= 1 + fault.resolution_um
  }))
}

fn faults_of(findings: [Finding], kind: Kind) -> List<Fault> {
  findings.map(finding => finding.fault).filter(fault => fault.kind == kind)
}

fn measures(faults: [Fault]) -> List<(Int, Int, Int)> {
  faults.map(fault => (Int(fault.start_um), Int(fault.length_um), fault.peak_percent))
}

test "a lot agrees with the plain model" (readings: List<Reading>, join: Slack, stretch: Slack) {
  settings = settings_with(join, 1 + stretch * stretch)
  (findings, summary) = inspect(settings, readings)
  thick = faults_of(findings, :thick)
  thin = faults_of(findings, :thin)

  deviations = model_deviations(settings, readings)
  expect measures(thick) == model_faults(deviations, 50, join)
  expect measures(thin) == model_faults(deviations.map(percent => -percent), 30, join)
  expect findings.all(finding => finding.class == model_class(settings.table, finding.fault))

  expect summary.length_um == deviations.size and summary.fault_count == findings.size
  expect summary.classes.size == 15 and summary.classes.sum(row => row.count) == findings.size
  expect summary.classes.all(row => row.count == findings.count(each => each.class == row.class))
  expect summary.cuts == [
    thick.count(fault => fault.peak_percent >= 100 and fault.length_um >= 4),
    thick.count(fault => fault.length_um >= 7)
      + thin.count(fault => fault.peak_percent >= 60 and fault.length_um >= 3),
  ]

  expect summary.rollers[0].thick_repeats == model_repeats(thick)
  expect summary.rollers[0].thin_repeats == model_repeats(thin)
}

test "a lot comes out the same without the readings from its stops" (readings: List<Reading>) {
  settings = settings_with(2, 10)
  moving = readings.filter(reading => reading.advance > 0)
  expect inspect(settings, readings) == inspect(settings, moving)
}

// Lower thresholds and a longer joining distance change the faults themselves, and may merge them.
test "yarn that was cut is still cut when any of the settings is tightened" (
  readings: List<Reading>,
  slack: [Slack; 5],
) {
  loose = settings_with(1, 10)
  var tight = settings_with(1 + slack[0], 10)
  tight.table.thick_percents[0] -= 5 * slack[1]
  tight.table.thin_percents[0] -= 4 * slack[2]
  for edit grade in tight.grades {
    for edit limit in grade.limits {
      limit.percent -= 5 * min(slack[1], slack[3])
      limit.length_um -= slack[4] / 2
    }
  }

  (before, _) = inspect(loose, readings)
  (after, _) = inspect(tight, readings)
  for at, grade in loose.grades {
    cuts = after.map(finding => finding.fault).filter(fault => tight.grades[at].rejects(fault))
    for finding in before.filter(each => grade.rejects(each.fault)) {
      expect cuts.any(cut => contains(cut, finding.fault))
    }
  }
}

fn contains(outer: Fault, inner: Fault) -> Bool {
  outer.kind == inner.kind
    and outer.start_um <= inner.start_um
    and outer.start_um + outer.length_um >= inner.start_um + inner.length_um
}
