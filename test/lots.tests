// Runs generated lots through the library as a caller would, and compares it with a plain model.
// The numbers are small, so that readings often land exactly on a band's edge or on a limit.

import big { Integer }
import yarn {
  Class, ClassCount, Decision, Demand, Demands, Fault, Finding, Grade, GradeFigures, Kind, Limit,
  Lot, LotFigures, OffCount, Roller, Settings, Stretch, Summary, Table, WentBackward,
}

// A reading is this far past the furthest one so far, and this many tenths of the nominal thick.
type Advance = Int where -1 <= it <= 4
type Tenths = Int where 0 <= it <= 30
data Reading { advance: Advance, tenths: Tenths }

// Some readings, after which the caller asks for a summary, and may call `finish` first.
type Readings = List<Reading> where it.size <= 60
data Leg { readings: Readings, is_finished: Bool }
type Legs = List<Leg> where it.size <= 5

// Settings are drawn as small steps up from the least that's allowed, so none is refused.
type Slack = Int where 0 <= it <= 6
type Rises = List<Slack> where 1 <= it.size <= 3
data DrawnLimit { kind: Kind, percent: Slack, length: Slack }
type DrawnLimits = List<DrawnLimit> where it.size <= 3

data DrawnGrade {
  limits: DrawnLimits,
  length: Slack?,
  evenness: Slack?,
  offset: Slack?,
  cuts: Slack?,
  off_count: (Slack, Slack)?,
  no_pattern: Bool,
  splices: Slack?,
}

type DrawnGrades = List<DrawnGrade> where it.size <= 3
data DrawnRoller { size: Slack, tolerance: Slack }
type DrawnRollers = List<DrawnRoller> where it.size <= 3

table Sensor | nominal: Int {
  fine       | 100
  coarse     | 10
  crude      | 1
  widest     | 1_000_000_000
}

data DrawnSettings {
  sensor: Sensor,
  stretch: Slack,
  join_um: Slack,
  thick: Rises,
  thin: Rises,
  lengths: Rises,
  grades: DrawnGrades,
  rollers: DrawnRollers,
  reach: Slack,
}

fn bands(rises: [Slack], unit: Int) -> List<Int> {
  List.filled_by(rises.size, at => rises[..at + 1].sum(rise => unit * (1 + rise)))
}

fn DrawnSettings.settings(self) -> Settings {
  table = Table {
    thick_percents: bands(@thick, 10),
    thin_percents: bands(@thin, 10).filter(percent => percent <= 100),
    lengths_um: [0] + bands(@lengths[1..], 1),
  }

  Settings {
    nominal_thickness: u32(@sensor.nominal),
    stretch_um: 1 + @stretch * @stretch,
    join_um: @join_um,
    table,
    grades: @grades.map(each => each.grade(table)),
    rollers: @rollers.map(each => each.roller()),
    splice_reach_um: @reach * @reach / 2,
  }
}

// The lots are so short that a cut in every 50 micrometers is a usual rate.
fn DrawnGrade.grade(self, table: Table) -> Grade {
  demands = Demands {
    min_length_um: @length.map(slack => 10 * slack),
    max_evenness: @evenness.map(slack => 1250 * slack),
    max_offset: @offset.map(slack => 2000 * slack),
    max_cuts_per_100_km: @cuts.map(slack => 2_000_000_000 * slack),
    off_count: @off_count.map(((limit, share)) => OffCount {
      limit_percent: 20 * limit,
      max_share: 2500 * share,
    }),
    no_pattern: @no_pattern,
    max_splices_per_100_km: @splices.map(slack => 1_000_000_000 * slack),
  }

  Grade { limits: @limits.map(each => each.limit(table)), demands }
}

fn DrawnLimit.limit(self, table: Table) -> Limit {
  percent = match @kind {
    :thick => table.thick_percents[0] + 20 * @percent
    :thin => min(table.thin_percents[0] + 10 * @percent, 100)
  }

  Limit { kind: @kind, percent, length_um: @length }
}

fn DrawnRoller.roller(self) -> Roller {
  circumference_um = 2 + 5 * @size
  Roller { circumference_um, tolerance_um: @tolerance % (circumference_um / 2) }
}

fn Reading.thickness(self, settings: Settings) -> u32 {
  u32(@tenths * Int(settings.nominal_thickness) / 10)
}

// The model lays the whole lot out, with a spot for each micrometer.
data Spot { thickness: Int, deviation: Int, reading_um: Int }

data Model {
  settings: Settings,
  // In thousandths of a sensor unit.
  normal: Int,
  stretch: List<Int> = [],
  spots: List<Spot> = [],
  finished_at: List<Int> = [],
  full: List<Stretch> = [],
}

fn Model.advance(edit self, reading_um: Int, thickness: Int) {
  for _ in 0..reading_um {
    deviation = (thickness * 1000 - @normal) * 100 / @normal
    @spots.push(Spot { thickness, deviation, reading_um })
    @stretch.push(max(1000, (thickness * 1000).clamp(@normal - @normal / 4, @normal + @normal / 4)))
  }

  if @stretch.size >= @settings.stretch_um {
    @normal = @stretch.sum() / @stretch.size
    spots = @spots.last_items(@stretch.size)
    @full.push(Stretch {
      start_um: @spots.size - spots.size,
      length_um: spots.size,
      evenness: model_evenness(spots),
      offset: @offset(spots),
    })

    @stretch.clear()
  }
}

fn away_from_zero(part: Int, whole: Int) -> Int { part.sign() * part.abs().ceil_div(whole) }

fn Model.offset(self, spots: [Spot]) -> Int {
  nominal = Int(@settings.nominal_thickness)
  away_from_zero(10_000 * spots.sum(spot => spot.thickness - nominal), nominal * spots.size)
}

// Each spot's distance from the mean is multiplied by the number of spots, to keep it whole.
fn model_evenness(spots: [Spot]) -> Int {
  total = spots.sum(spot => spot.thickness)
  if total == 0 { return 10_000 }

  var spread = Integer.from_int(0)
  for spot in spots {
    spread = spread.add(Integer.from_int(10_000 * (spot.thickness * spots.size - total)).pow(2))
  }

  whole = Integer.from_int(total).pow(2).mul_int(spots.size)
  square = spread.div_rounded(whole, :up)?.to_int() else panic("too uneven")
  if square == 0 { 0 } else { (square - 1).isqrt() + 1 }
}

fn Model.figures(self) -> LotFigures? {
  if @full.is_empty() { return none }

  weighted = @full.sum(each => each.evenness * each.length_um)
  LotFigures {
    evenness: away_from_zero(weighted, @full.sum(each => each.length_um)),
    offset: @offset(@spots),
    least_even: @full.sorted_by(each => (-each.evenness, each.start_um))[0],
    furthest_off: @full.sorted_by(each => (-each.offset.abs(), each.start_um))[0],
  }
}

fn Model.percents(self, kind: Kind) -> [Int] {
  if kind is :thick { @settings.table.thick_percents } else { @settings.table.thin_percents }
}

// Says whether a place that begins at `at` would join one that ended at `end`.
fn Model.joins(self, end: Int, at: Int) -> Bool {
  at - end <= @settings.join_um and not @finished_at.any(finish => end <= finish <= at)
}

// Returns the faults that are over, which are the groups of spots that no later one could join.
fn Model.findings(self, kind: Kind) -> List<Finding> {
  percents = @spots.map(spot => if kind is :thick { spot.deviation } else { -spot.deviation })
  var groups = List<(Int, Int)>()
  for at, percent in percents {
    if percent < @percents(kind)[0] { continue }
    if groups.last() is some((start, end)) and @joins(end, at) {
      groups[groups.size - 1] = (start, at + 1)
    } else {
      groups.push((at, at + 1))
    }
  }

  groups.filter(((_, end)) => not @joins(end, @spots.size)).map(((start, end)) => {
    @classify(Fault {
      kind,
      start_um: start,
      length_um: end - start,
      peak_percent: percents[start..end].max() else panic("empty"),
      resolution_um: @spots[start].reading_um,
    })
  })
}

fn Model.classify(self, fault: Fault) -> Finding {
  class = Class {
    kind: fault.kind,
    size_band: @percents(fault.kind).count(percent => percent <= fault.peak_percent) - 1,
    length_band: @settings.table.lengths_um.count(length => length <= fault.length_um) - 1,
  }

  Finding { fault, class }
}

fn Model.class_counts(self, kind: Kind) -> List<ClassCount> {
  findings = @findings(kind)
  lengths = @settings.table.lengths_um.size
  List.filled_by(@percents(kind).size * lengths, at => {
    class = Class { kind, size_band: at / lengths, length_band: at % lengths }
    ClassCount { class, count: findings.count(found => found.class == class) }
  })
}

fn model_rejected(grade: Grade, findings: [Finding]) -> List<Fault> {
  findings.map(found => found.fault).filter(fault => grade.limits.any(limit => {
    limit.kind == fault.kind
      and limit.percent <= fault.peak_percent
      and limit.length_um <= fault.length_um
  }))
}

fn model_cuts(grade: Grade, findings: [Finding]) -> Int { model_rejected(grade, findings).size }

fn Model.are_near(self, a: Fault, b: Fault) -> Bool {
  between_um = max(a.start_um, b.start_um) - min(a.start_um + a.length_um, b.start_um + b.length_um)
  between_um <= @settings.splice_reach_um
}

// Each fault begins with a splice of its own, and any two that are near are then made to share.
fn Model.splices(self, rejected: [Fault]) -> Int {
  var splice_of = List.filled_by(rejected.size, at => at)
  for i, a in rejected {
    for j, b in rejected {
      (kept, dropped) = (splice_of[i], splice_of[j])
      if kept != dropped and @are_near(a, b) {
        splice_of = splice_of.map(splice => if splice == dropped { kept } else { splice })
      }
    }
  }

  Set.of(splice_of).size
}

// Says whether `other` is near `fault`, and would be rejected by any grade that rejects it.
fn Model.goes_with(self, fault: Fault, other: Fault) -> Bool {
  limit = Limit { kind: fault.kind, percent: fault.peak_percent, length_um: fault.length_um }
  @are_near(fault, other) and Grade { limits: [limit] }.rejects(other)
}

// Each fault is widened both ways over those that go with it. This is the most that are then apart.
fn Model.judged_splices(self, rejected: [Fault]) -> Int {
  faults = rejected.sorted_by(fault => fault.start_um + fault.length_um)
  var apart = List<Fault>()
  for at in 0..faults.size {
    var first = at, last = at
    while first > 0 and @goes_with(faults[first], faults[first - 1]) { first -= 1 }
    while last + 1 < faults.size and @goes_with(faults[last], faults[last + 1]) { last += 1 }
    length_um = faults[last].start_um + faults[last].length_um - faults[first].start_um
    widened = Fault { ..faults[first], length_um }
    if not apart.any(other => @are_near(other, widened)) { apart.push(widened) }
  }

  apart.size
}

fn Model.per_100_km(self, count: Int) -> Int { (count * 100_000 * 1_000_000).ceil_div(@spots.size) }

fn Model.grade_figures(self, grade: Grade, findings: [Finding]) -> GradeFigures? {
  if @full.is_empty() { return none }

  rejected = model_rejected(grade, findings)
  GradeFigures {
    cuts_per_100_km: @per_100_km(rejected.size),
    splices_per_100_km: @per_100_km(@splices(rejected)),
    judged_splices_per_100_km: @per_100_km(@judged_splices(rejected)),
    off_count_share: grade.demands.off_count.map(demand => {
      off = @full.filter(each => each.offset.abs() > 100 * demand.limit_percent)
      away_from_zero(10_000 * off.sum(each => each.length_um), @full.sum(each => each.length_um))
    }),
  }
}

// The model has no verdicts on rollers, so this goes by the summary, whose figures it has checked.
fn model_decision(demands: Demands, summary: Summary, at: Size) -> Decision {
  lot = summary.figures else return :too_short
  if summary.length_um < (demands.min_length_um else 0) { return :too_short }

  grade = summary.grades[at].figures else panic("no figures")
  missed = Demand.all.filter(demand => match demand {
    :evenness => lot.evenness > (demands.max_evenness else Int.max_value())
    :offset => lot.offset.abs() > (demands.max_offset else Int.max_value())
    :cuts => grade.cuts_per_100_km > (demands.max_cuts_per_100_km else Int.max_value())
    :off_count => (grade.off_count_share else 0) > (demands.off_count?.max_share else 10_000)
    :no_pattern => demands.no_pattern and summary.rollers.any(each => each.verdict != :no_pattern)
    :splices =>
      grade.judged_splices_per_100_km > (demands.max_splices_per_100_km else Int.max_value())
  })

  if missed.is_empty() { :passed } else { :failed(missed) }
}

fn model_repeats(roller: Roller, findings: [Finding]) -> Int {
  findings.count(later => findings.any(earlier => {
    off_um = (later.fault.start_um - earlier.fault.start_um - roller.circumference_um).abs()
    off_um <= roller.tolerance_um + later.fault.resolution_um
      and 2 * off_um <= roller.circumference_um
  }))
}

fn Model.expect_summary(self, summary: Summary) {
  thick = @findings(:thick)
  thin = @findings(:thin)
  expect summary.length_um == @spots.size and summary.fault_count == thick.size + thin.size
  expect summary.normal_thickness == (@normal + 500) / 1000
  expect summary.classes == @class_counts(:thick) + @class_counts(:thin)
  expect summary.cuts == @settings.grades.map(grade => model_cuts(grade, thick + thin))
  expect summary.splices
    == @settings.grades.map(grade => @splices(model_rejected(grade, thick + thin)))
  expect summary.rollers.map(report => (report.thick_repeats, report.thin_repeats))
    == @settings.rollers.map(roller => (model_repeats(roller, thick), model_repeats(roller, thin)))
  expect summary.figures == @figures()
  expect summary.grades.map(report => report.figures)
    == @settings.grades.map(grade => @grade_figures(grade, thick + thin))

  decisions = List.filled_by(@settings.grades.size, at => {
    model_decision(@settings.grades[at].demands, summary, at)
  })

  expect summary.grades.map(report => report.decision) == decisions
  expect summary.first_passed == decisions.find(:passed)
}

// A call has to return just the faults that are newly over, and the thick one first.
fn Model.expect_returned(self, returned: [Finding], edit earlier: List<Finding>) {
  expect returned == (@findings(:thick) + @findings(:thin)).filter(found => not earlier.has(found))
  earlier.extend(returned)
}

test "a lot agrees with the plain model after every call" (drawn: DrawnSettings, legs: Legs) {
  settings = drawn.settings()
  var lot = Lot.new(settings), findings = List<Finding>()
  var model = Model { settings, normal: drawn.sensor.nominal * 1000 }
  for leg in legs {
    for reading in leg.readings {
      furthest_um = model.spots.size
      thickness = reading.thickness(settings)
      if reading.advance < 0 {
        expect lot.push(furthest_um + reading.advance, thickness) fails WentBackward { furthest_um }
        continue
      }

      model.advance(reading.advance, thickness)
      model.expect_returned(lot.push(furthest_um + reading.advance, thickness), edit findings)
    }

    if leg.is_finished {
      model.finished_at.push(model.spots.size)
      model.expect_returned(lot.finish(), edit findings)
    }

    model.expect_summary(lot.summary())
  }
}

fn inspect(settings: Settings, legs: [Leg]) -> (List<Finding>, Summary) {
  var lot = Lot.new(settings), findings = List<Finding>(), furthest_um = 0
  for leg in legs {
    for reading in leg.readings {
      found = lot.push(furthest_um + reading.advance, reading.thickness(settings)) catch _ {
        continue
      }

      findings.append(found)
      furthest_um += reading.advance
    }

    if leg.is_finished { findings.append(lot.finish()) }
  }

  findings.append(lot.finish())
  (findings, lot.summary())
}

test "a lot comes out the same without the readings from its stops, or those that go backward" (
  drawn: DrawnSettings,
  legs: Legs,
) {
  moving = legs.map(leg => Leg { ..leg, readings: leg.readings.filter(each => each.advance > 0) })
  expect inspect(drawn.settings(), legs) == inspect(drawn.settings(), moving)
}

test "the reach changes nothing but splices, and the decisions of grades that demand them" (
  drawn: DrawnSettings,
  legs: Legs,
  reach: Slack,
) {
  settings = drawn.settings()
  (findings, summary) = inspect(settings, legs)
  (other_findings, other) = inspect(Settings { ..settings, splice_reach_um: reach }, legs)
  expect other_findings == findings
  expect Summary {
    ..other,
    splices: summary.splices,
    grades: summary.grades,
    first_passed: summary.first_passed,
  } == summary

  for at, grade in settings.grades {
    if grade.demands.max_splices_per_100_km is none {
      expect other.grades[at].decision == summary.grades[at].decision
    }
  }
}

// Lower thresholds and a longer joining distance change the faults themselves, and may merge them.
test "yarn that was cut is still cut when any of the settings is tightened" (
  drawn: DrawnSettings,
  legs: Legs,
  slack: [Slack; 5],
) {
  loose = drawn.settings()
  var tight = Settings { ..loose, join_um: loose.join_um + slack[0] }
  tight.table.thick_percents[0] = max(1, loose.table.thick_percents[0] - 5 * slack[1])
  tight.table.thin_percents[0] = max(1, loose.table.thin_percents[0] - 4 * slack[2])
  for edit grade in tight.grades {
    for edit limit in grade.limits {
      limit.percent = max(tight.table.percents(limit.kind)[0], limit.percent - 5 * slack[3])
      limit.length_um = max(0, limit.length_um - slack[4] / 2)
    }
  }

  (before, _) = inspect(loose, legs)
  (after, _) = inspect(tight, legs)
  for at, grade in loose.grades {
    cuts = after.map(finding => finding.fault).filter(fault => tight.grades[at].rejects(fault))
    for finding in before.filter(each => grade.rejects(each.fault)) {
      expect cuts.any(cut => contains(cut, finding.fault))
    }
  }
}

fn lower_of(first: Int?, second: Int?) -> Int? { [first, second].filter_map(each => each).min() }

// Returns a grade that asks all that either does.
fn both_grades(first: Grade, second: Grade) -> Grade {
  (a, b) = (first.demands, second.demands)
  demands = Demands {
    min_length_um: [a.min_length_um, b.min_length_um].filter_map(each => each).max(),
    max_evenness: lower_of(a.max_evenness, b.max_evenness),
    max_offset: lower_of(a.max_offset, b.max_offset),
    max_cuts_per_100_km: lower_of(a.max_cuts_per_100_km, b.max_cuts_per_100_km),
    off_count: (a.off_count else b.off_count).map(each => OffCount {
      limit_percent: min(each.limit_percent, b.off_count?.limit_percent else each.limit_percent),
      max_share: min(each.max_share, b.off_count?.max_share else each.max_share),
    }),
    no_pattern: a.no_pattern or b.no_pattern,
    max_splices_per_100_km: lower_of(a.max_splices_per_100_km, b.max_splices_per_100_km),
  }

  Grade { limits: first.limits + second.limits, demands }
}

test "a lot that was too short or missed a demand is no better off when its grade is tightened" (
  drawn: DrawnSettings,
  legs: Legs,
  extra: DrawnGrade,
) {
  loose = drawn.settings()
  grades = loose.grades.map(grade => both_grades(grade, extra.grade(loose.table)))
  (_, before) = inspect(loose, legs)
  (_, after) = inspect(Settings { ..loose, grades }, legs)
  for at, report in after.grades {
    match before.grades[at].decision {
      :too_short => expect report.decision is :too_short
      :failed(missed) => expect report.decision is :too_short
        or (report.decision is :failed(still) and missed.all(demand => still.has(demand)))
      :passed => {}
    }

    if report.figures is some(more) and before.grades[at].figures is some(less) {
      expect more.judged_splices_per_100_km >= less.judged_splices_per_100_km
    }
  }
}

fn contains(outer: Fault, inner: Fault) -> Bool {
  outer.kind == inner.kind
    and outer.start_um <= inner.start_um
    and outer.start_um + outer.length_um >= inner.start_um + inner.length_um
}
