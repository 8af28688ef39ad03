// Finds thick and thin places in running yarn, classifies them, and points to worn rollers.
// Lengths are in micrometers. A thickness is in the sensor's own unit, in which 0 means no yarn.

pub module

// A panic would end the program that holds the sensor connection.
must only panic explicitly

import ./src/classes { are_rising }
import ./src/demands { Showing }
import ./src/faults { Gatherer, Piece }
import ./src/geometry
import ./src/grades
import ./src/normal { Normal }
import ./src/rollers { Rollers, are_reports_on }
import ./src/splices { Splices, end_apart }
import ./src/stretches { Stretches }
import ./src/sums { Sums, is_ratio }
import ./src/tally { Tally, is_per_100_km, per_100_km }

pub type Length = normal.Length
pub type Kind = faults.Kind
pub type Fault = faults.Fault
pub type Table = classes.Table
pub type Class = classes.Class
pub type Limit = grades.Limit
pub type Grade = grades.Grade
pub type Demands = demands.Demands
pub type OffCount = demands.OffCount
pub type Demand = demands.Demand
pub type Decision = demands.Decision
pub type GradeFigures = demands.GradeFigures
pub type GradeReport = demands.GradeReport
pub type ClassCount = tally.ClassCount
pub type Roller = geometry.Roller
pub type Verdict = rollers.Verdict
pub type RollerReport = rollers.RollerReport
pub type Stretch = stretches.Stretch
pub type LotFigures = stretches.LotFigures

pub data Settings {
  // The thickness that the lot should have. It serves as the normal for the first stretch.
  nominal_thickness: u32,
  // The normal is measured again after each stretch of this length.
  stretch_um: Int,
  // Deviations of one kind are one fault if no more than this lies between them.
  join_um: Int,
  table: Table,
  grades: List<Grade>,
  rollers: List<Roller>,
  // Two faults that a grade rejects share a splice if no more than this lies between them.
  splice_reach_um: Int = 0,
}

// None of the reasons in `BadSettings` applies.
internal spec fn Settings.is_usable(self) -> Bool {
  @nominal_thickness > 0
    and @stretch_um > 0
    and @join_um >= 0
    and @splice_reach_um >= 0
    and is_usable_table(@table)
    and (every grade in @grades {
      every limit in grade.limits {
        limit.length_um >= 0 and match limit.kind {
          :thick => @table.thick_percents[0] <= limit.percent
          :thin => @table.thin_percents[0] <= limit.percent <= 100
        }
      }
    })
    and (every grade in @grades { grade.demands.are_usable() })
    and every roller in @rollers { 0 <= roller.tolerance_um < roller.circumference_um / 2 }
}

spec fn is_usable_table(table: Table) -> Bool {
  table.is_valid()
    and (every percent in table.thick_percents { 1 <= percent })
    and every percent in table.thin_percents { 1 <= percent <= 100 }
}

// Why the settings were refused.
pub type BadSettings =
  | nominal_is_zero
  | stretch_not_positive
  | join_is_negative
  // There have to be some, rising from 1 or more.
  | bad_thick_percents
  // There have to be some, rising from 1 or more to 100 or less.
  | bad_thin_percents
  // There have to be some, rising from 0.
  | bad_lengths
  // The grade at this position has a limit with a negative length, with a percent that's under the
  // table's first for its kind, or for thin places over 100 percent.
  | bad_limit(Int)
  // The roller at this position needs a tolerance of 0 or more, and under half its circumference.
  | bad_roller(Int)
  // The grade at this position is the first with a negative demand, and none of the above applies.
  | negative_demand(Int)
  // The splice reach is negative, and nothing else is wrong.
  | reach_is_negative

// A reading's length traveled was less than an earlier one's.
pub data WentBackward { furthest_um: Int }

// A fault that's over, with its class.
pub data Finding { fault: Fault, class: Class }

pub data Summary {
  length_um: Length,
  normal_thickness: u32,
  fault_count: Int,
  // Every class of the table, thick before thin, and then by size and by length.
  classes: List<ClassCount>,
  // How many cuts each grade would require, in the order of the settings.
  cuts: List<Int>,
  // How many splices those cuts come to, in the same order.
  splices: List<Int>,
  // What the faults say about each roller, in the order of the settings.
  rollers: List<RollerReport>,
  // How even the lot is. There are no figures until a stretch is full.
  figures: LotFigures?,
  // How the lot stands with each grade, in the order of the settings.
  grades: List<GradeReport>,
  // The position of the first grade that the lot passes, if there is one.
  first_passed: Int?,
}

// One lot of yarn, as it runs through one sensor.
pub type Lot {
  // The laws in proved.stet read the internal fields.
  internal readonly table: Table,
  internal readonly length_um: Length = 0,
  internal readonly normal: Normal,
  internal readonly thick: Gatherer,
  internal readonly thin: Gatherer,
  internal readonly tally: Tally,
  // These are in the order of the grades.
  internal readonly splices: List<Splices>,
  internal readonly stretches: Stretches,
  internal readonly rollers: Rollers,
}
  claim is_usable_table(@table)
  claim @thick.kind is :thick and @thick.threshold_percent == @table.thick_percents[0]
  claim @thin.kind is :thin and @thin.threshold_percent == @table.thin_percents[0]
  claim @thick.is_before(@length_um) and @thin.is_before(@length_um)
  // The figures cover all the yarn, in the stretches that the normal uses.
  claim @stretches.length_um() == @length_um and @stretches.open.length_um == @normal.covered_um
  claim @stretches.limit_percents == off_count_limits(@tally.grades)
  // Each fault has a reading of its own among those of its kind, so the cuts per 100 km fit.
  claim @faults_begun() <= 2 * @length_um
  // Each splice has a cut of its own, and each cut has a splice.
  claim @splices.size == @tally.cuts.size
  claim every at, each in @splices {
    each.judged <= @tally.cuts[at] and (each.last is none) == (@tally.cuts[at] == 0)
  }
  // An open fault ends after any that's finished, since both kinds wait for the same `join_um`.
  claim @thick.join_um == @thin.join_um >= 0
  claim end_apart(@thick.open, @thin.open)
  claim @thick.is_recent(@length_um) and @thin.is_recent(@length_um)
  claim every each in @splices {
    each.is_before(@thick.open)
      and each.is_before(@thin.open)
      and if each.last is some(last) { last.end_um() <= @length_um }
  }
  // The rollers are judged on every fault that has been returned.
  claim @rollers.fault_count() == @tally.total
  claim every pub method { @rollers.count() == (old @rollers).count() }
  claim every pub method {
    @thick.join_um == old @thick.join_um and @thin.join_um == old @thin.join_um
  }

spec fn Lot.faults_begun(self) -> Int {
  @tally.total + Int(@thick.open is not none) + Int(@thin.open is not none)
}

// Begins a lot. It keeps its own copy of the settings.
export fn Lot.new(settings: Settings) -> Lot fails BadSettings {
  claim succeeds == settings.is_usable()
  claim if succeeds { result.length_um == 0 and result.tally.total == 0 }
  claim if succeeds { result.rollers.count() == settings.rollers.size }
  claim if succeeds { result.thick.open is none and result.thin.open is none }
  claim if succeeds {
    result.normal.begins_at(settings.nominal_thickness, settings.stretch_um)
  }

  claim if succeeds {
    result.table == settings.table and result.tally.grades == settings.grades
  }

  claim if succeeds {
    result.thick.join_um == settings.join_um and result.thin.join_um == settings.join_um
  }

  claim if succeeds {
    every cuts in result.tally.cuts { cuts == 0 }
  }

  claim if succeeds {
    identical(result.rollers, Rollers.new(settings.rollers, settings.join_um))
  }

  claim if succeeds {
    every each in result.splices { each == Splices.new(settings.splice_reach_um) }
  }

  claim if succeeds { result.stretches.nominal == settings.nominal_thickness }

  if settings.nominal_thickness == 0 { fail :nominal_is_zero }
  if settings.stretch_um <= 0 { fail :stretch_not_positive }
  if settings.join_um < 0 { fail :join_is_negative }
  check_table(settings.table)
  for at, grade in settings.grades {
    if not grade.limits.all(limit => can_apply(limit, settings.table)) { fail :bad_limit(at) }
  }

  if settings.rollers.find_where(roller => not roller.is_valid()) is some(at) {
    fail :bad_roller(at)
  }

  if settings.grades.find_where(grade => grade.demands.has_negative()) is some(at) {
    fail :negative_demand(at)
  }

  if settings.splice_reach_um < 0 { fail :reach_is_negative }

  Lot {
    table: settings.table,
    normal: Normal.new(settings.nominal_thickness, settings.stretch_um),
    thick: Gatherer.new(:thick, settings.table.threshold(:thick), settings.join_um),
    thin: Gatherer.new(:thin, settings.table.threshold(:thin), settings.join_um),
    tally: Tally.new(settings.table.classes(), settings.grades),
    splices: List.filled(settings.grades.size, Splices.new(settings.splice_reach_um)),
    stretches: Stretches.new(settings.nominal_thickness, off_count_limits(settings.grades)),
    rollers: Rollers.new(settings.rollers, settings.join_um),
  }
}

fn off_count_limits(grades: [Grade]) -> List<Int?> {
  grades.map(grade => grade.demands.off_count?.limit_percent)
}

fn check_table(table: Table) fails BadSettings {
  claim succeeds == is_usable_table(table)

  thick = table.thick_percents
  thin = table.thin_percents
  if not are_rising(thick) or thick[0] < 1 { fail :bad_thick_percents }
  if not are_rising(thin) or thin[0] < 1 or thin[thin.size - 1] > 100 { fail :bad_thin_percents }
  if not are_rising(table.lengths_um) or table.lengths_um[0] != 0 { fail :bad_lengths }
}

// A limit under the table's threshold would silently pass what it's meant to cut, since that yarn
// is never gathered into faults. So would a thin limit that no yarn can reach.
fn can_apply(limit: Limit, table: Table) -> Bool {
  proved require table.is_valid()

  is_reachable = limit.kind is :thick or limit.percent <= 100
  limit.percent >= table.threshold(limit.kind) and is_reachable and limit.length_um >= 0
}

// Takes one reading, and returns the faults that it finishes. `traveled_um` is the total since the
// lot began, and the thickness stands for all the yarn that has passed since the last reading.
export fn Lot.push(edit self, traveled_um: Int, thickness: u32) -> List<Finding>
    fails WentBackward {
  claim fails == (traveled_um < old @length_um)
  claim @length_um == max(old @length_um, traveled_um)

  // **Stopped yarn.** Unless the yarn has moved on, a reading changes nothing at all.
  claim if traveled_um <= old @length_um { identical(self, old self) }
  claim if traveled_um == old @length_um { succeeds and result.is_empty() }

  // **Nothing is lost, and nothing is made up.**
  spec deviation_before = (old @normal).deviation(thickness)
  claim if traveled_um > old @length_um {
    @thick.has_taken(old @thick, old @length_um, traveled_um, deviation_before)
      and @thin.has_taken(old @thin, old @length_um, traveled_um, deviation_before)
  }

  claim if succeeds { @accounts_for(old self, result) }
  claim if traveled_um > old @length_um {
    @normal.has_followed(old @normal, thickness, traveled_um - old @length_um)
  }

  claim if traveled_um > old @length_um {
    identical(
      @rollers,
      (old @rollers).after(@thick.closed(old @thick)).after(@thin.closed(old @thin)),
    )
  }

  // **The figures take the thickness as read,** in the stretches that the normal uses.
  claim if traveled_um > old @length_um {
    before = old @stretches
    yarn = before.open.plus(Sums.of(thickness, traveled_um - old @length_um))
    if yarn.length_um < @normal.stretch_um {
      @stretches.has_only_opened(before, yarn)
    } else {
      @stretches.has_added_stretch(before, yarn, before.measure(yarn))
    }
  }

  if traveled_um < @length_um { fail WentBackward { furthest_um: @length_um } }
  if traveled_um == @length_um { return [] }

  deviation = @normal.deviation(thickness)
  piece = Piece { start_um: @length_um, end_um: traveled_um, deviation }
  @normal.follow(thickness, traveled_um - @length_um)
  @stretches.add(thickness, traveled_um - @length_um)
  if @normal.covered_um == 0 { @stretches.end() }
  @length_um = traveled_um
  thick = @thick.step(piece)
  thin = @thin.step(piece)

  // Most readings finish nothing, and are faster for not making the call.
  if thick is none and thin is none { return [] }
  @record(thick, thin)
}

// Ends any faults that are still open, and returns them. Call it when the yarn runs out.
export fn Lot.finish(edit self) -> List<Finding> {
  claim @thick.open is none and @thin.open is none
  claim @length_um == old @length_um and @normal == old @normal
  claim @accounts_for(old self, result)
  claim @stretches == old @stretches
  claim identical(@rollers, (old @rollers).after(old @thick.open).after(old @thin.open))

  thick = @thick.close()
  thin = @thin.close()
  @record(thick, thin)
}

// Sums up the readings so far, and the faults that have been returned.
export fn Lot.summary(self) -> Summary {
  claim result.length_um == @length_um and result.fault_count == @tally.total
  claim result.cuts == @tally.cuts and result.normal_thickness == @normal.thickness()
  claim result.splices.size == @splices.size
  claim every at, each in @splices { result.splices[at] == each.count }
  claim are_reports_on(result.rollers, @rollers.count())

  // **The counts add up.**
  claim result.classes.sum(row => row.count) == result.fault_count
  claim every row in result.classes { row.count == @tally.count_of(row.class) }
  claim every at, row in result.classes {
    not result.classes[..at].any(each => each.class == row.class)
  }

  // **A grade has no more splices than cuts,** and has none only if it has no cuts.
  claim every at, cuts in result.cuts {
    0 <= result.splices[at] <= cuts and (result.splices[at] == 0) == (cuts == 0)
  }

  // **Each decision is the one that the figures shown call for.**
  claim result.decides(@tally.grades)
  claim every at, report in result.grades {
    report.decision == result.showing(at).decide(@tally.grades[at].demands)
  }

  claim result.figures == @stretches.figures() and result.rollers == @rollers.reports()
  claim every at, report in result.grades { @has_figures(at, report.figures) }

  figures = @stretches.figures()
  reports = @rollers.reports()
  decided = List.filled_by(@tally.grades.size, at => {
    grade = @grade_figures(at)
    showing = Showing { length_um: @length_um, lot: figures, grade, rollers: reports }
    GradeReport { figures: grade, decision: showing.decide(@tally.grades[at].demands) }
  })

  Summary {
    length_um: @length_um,
    normal_thickness: @normal.thickness(),
    fault_count: @tally.total,
    classes: @tally.class_counts(),
    cuts: @tally.cuts,
    splices: @splices.map(each => each.count),
    rollers: reports,
    figures,
    first_passed: decided.find_where(report => report.decision is :passed),
    grades: decided,
  }
}

// What it shows of the lot for the grade at this position.
internal spec fn Summary.showing(self, at: Int) -> Showing {
  Showing {
    length_um: @length_um,
    lot: @figures,
    grade: @grades.get(at)?.figures,
    rollers: @rollers,
  }
}

internal spec fn Summary.decides(self, settings_grades: [Grade]) -> Bool {
  @grades.size == settings_grades.size
    and (every at, report in @grades {
      @showing(at).calls_for(settings_grades[at].demands, report.decision)
    })
    and if @first_passed is some(first) {
      0 <= first < @grades.size
        and @grades[first].decision is :passed
        and every report in @grades[..first] { report.decision is not :passed }
    } else {
      every report in @grades { report.decision is not :passed }
    }
}

internal spec fn Lot.has_figures(self, at: Int, shown: GradeFigures?) -> Bool {
  full_um = @stretches.full.length_um
  figures = shown else return full_um == 0
  full_um > 0
    and 0 <= at < @tally.grades.size
    and is_per_100_km(figures.cuts_per_100_km, @tally.cuts[at], @length_um)
    and is_per_100_km(figures.splices_per_100_km, @splices[at].count, @length_um)
    and is_per_100_km(figures.judged_splices_per_100_km, @splices[at].judged, @length_um)
    and (figures.off_count_share is none) == (@tally.grades[at].demands.off_count is none)
    and if figures.off_count_share is some(share) {
      is_ratio(share, 10_000 * @stretches.off_count_um[at], full_um)
    }
}

fn Lot.grade_figures(self, at: Size) -> GradeFigures? {
  proved require at < @tally.grades.size

  claim @has_figures(at, result)

  if @stretches.full.length_um == 0 { return none }
  GradeFigures {
    cuts_per_100_km: per_100_km(@tally.cuts[at], @length_um),
    off_count_share: @stretches.off_count_share(at),
    splices_per_100_km: per_100_km(@splices[at].count, @length_um),
    judged_splices_per_100_km: per_100_km(@splices[at].judged, @length_um),
  }
}

// These findings are the faults that have closed since `before`, and each has been counted once.
spec fn Lot.accounts_for(self, before: Lot, findings: [Finding]) -> Bool {
  finished = findings.map(finding => finding.fault)
  @thick.has_kept(before.thick, finished.filter(fault => fault.kind is :thick))
    and @thin.has_kept(before.thin, finished.filter(fault => fault.kind is :thin))
    and @has_classified(before, findings)
    and @has_cut(before, findings)
    and @has_spliced(before, @thick.closed(before.thick), @thin.closed(before.thin))
    and findings
      == @finding_of(@thick.closed(before.thick)) + @finding_of(@thin.closed(before.thin))
}

spec fn Lot.finding_of(self, closed: Fault?) -> [Finding] {
  fault = closed else return []
  if fault.peak_percent < @table.threshold(fault.kind) { return [] }
  [Finding { fault, class: @table.class_of(fault) }]
}

// The counts have grown since `before` by exactly these findings, each in the class it belongs to.
spec fn Lot.has_classified(self, before: Lot, findings: [Finding]) -> Bool {
  @table == before.table
    and (every finding in findings { @table.puts(finding.fault, finding.class) })
    and @tally.total == before.tally.total + findings.size
    and every class: Class {
      @tally.count_of(class)
        == before.tally.count_of(class) + findings.count(finding => finding.class == class)
    }
}

// Each grade's cuts have grown since `before` by the number of these findings that it rejects.
spec fn Lot.has_cut(self, before: Lot, findings: [Finding]) -> Bool {
  @tally.grades == before.tally.grades and every at, grade in @tally.grades {
    @tally.cuts[at] == before.tally.cuts[at] + findings.count(found => grade.rejects(found.fault))
  }
}

// Each grade's splices have taken in the faults that have closed since `before`.
spec fn Lot.has_spliced(self, before: Lot, thick: Fault?, thin: Fault?) -> Bool {
  every at, grade in @tally.grades {
    @splices[at] == before.splices[at].after(grade, thick, thin, @thick.open else @thin.open)
  }
}

fn Lot.record(edit self, thick: Fault?, thin: Fault?) -> List<Finding> {
  proved require if thick is some(fault) { fault.peak_percent >= @table.threshold(fault.kind) }
  proved require if thin is some(fault) { fault.peak_percent >= @table.threshold(fault.kind) }
  proved require @faults_begun() + Int(thick is not none) + Int(thin is not none) <= 2 * @length_um
  proved require end_apart(thick, thin)
  proved require @is_next(thick) and @is_next(thin)

  claim identical(@rollers, (old @rollers).after(thick).after(thin))
  claim @has_classified(old self, result) and @has_cut(old self, result)
  claim @has_spliced(old self, thick, thin)
  claim result == @finding_of(thick) + @finding_of(thin)

  open = @thick.open else @thin.open
  for at, grade in @tally.grades { @splices[at] = @splices[at].after(grade, thick, thin, open) }

  var findings = List<Finding>()
  if thick is some(fault) {
    findings.push(record_one(edit @tally, edit @rollers, @table, fault))
  }

  if thin is some(fault) {
    findings.push(record_one(edit @tally, edit @rollers, @table, fault))
  }

  findings
}

// The fault ends after those that have been returned, and before any that's still open.
spec fn Lot.is_next(self, closed: Fault?) -> Bool {
  fault = closed else return true
  fault.end_um() <= @length_um
    and (every each in @splices { each.is_before(fault) })
    and (if @thick.open is some(open) { fault.end_um() < open.end_um() })
    and if @thin.open is some(open) { fault.end_um() < open.end_um() }
}

fn record_one(edit counts: Tally, edit watched: Rollers, table: Table, fault: Fault) -> Finding {
  proved require table.is_valid() and fault.peak_percent >= table.threshold(fault.kind)

  class = table.class_of(fault)
  counts.add(fault, class)
  watched.add(fault)
  Finding { fault, class }
}
