// Laws about whole lots. Each is a function that makes the real calls, in any number and order.
// This file is only here for its proofs, and isn't part of the library.

import ./src/demands { Decision, Demands, Showing }
import ./src/faults { Gatherer, Piece }
import ./src/splices {
  counting_stays_exact, in_order_of_end, splices_for, tightening_lowers_no_judged_count,
}
import ./src/sums { Sums, is_ratio }
import ./src/tally { is_at_most_per_100_km, is_per_100_km }
import ./yarn { Class, Fault, Finding, Grade, Kind, Length, Lot, Settings, Stretch, Summary }

pub type Call = push(Int, u32) | finish

// A reading that goes backward is skipped, as a caller would.
fn make_call(edit lot: Lot, call: Call) -> List<Finding> {
  match call {
    :push(traveled_um, thickness) => lot.push(traveled_um, thickness) catch _ { [] }
    :finish => lot.finish()
  }
}

// Makes the calls, and finishes the lot. Returns all of its faults, and its last summary.
pub fn sum_up(settings: Settings, calls: [Call]) -> (List<Finding>, Summary) {
  claim succeeds == settings.is_usable()

  // **The length** is the furthest total that was pushed.
  claim if succeeds { is_furthest(result.1.length_um, calls) }

  // **Each fault is counted once,** in its own class, and is a cut for each grade that rejects it.
  claim if succeeds {
    (findings, summary) = result
    summary.fault_count == findings.size
      and summary.classes.sum(row => row.count) == findings.size
      and (every found in findings { settings.table.puts(found.fault, found.class) })
      and (every row in summary.classes {
        row.count == findings.count(found => found.class == row.class)
      })
      and summary.cuts.size == settings.grades.size
      and every at, grade in settings.grades {
        summary.cuts[at] == findings.count(found => grade.rejects(found.fault))
      }
  }

  var lot = Lot.new(settings), findings = List<Finding>()
  for at, call in calls {
    invariant is_furthest(lot.length_um, calls[..at]) and has_tallied(lot, settings, findings)

    call_and_count(edit lot, call, settings, edit findings)
  }

  call_and_count(edit lot, :finish, settings, edit findings)
  (findings, lot.summary())
}

spec fn is_furthest(length_um: Int, calls: [Call]) -> Bool {
  (every call in calls {
    if call is :push(traveled_um, _) { traveled_um <= length_um }
  })
    and (length_um == 0
      or any call in calls { call is :push(traveled_um, _) and traveled_um == length_um })
}

spec fn has_tallied(lot: Lot, settings: Settings, findings: [Finding]) -> Bool {
  lot.table == settings.table
    and lot.tally.grades == settings.grades
    and lot.tally.total == findings.size
    and (every found in findings { settings.table.puts(found.fault, found.class) })
    and (every class: Class {
      lot.tally.count_of(class) == findings.count(found => found.class == class)
    })
    and every at, grade in settings.grades {
      lot.tally.cuts[at] == findings.count(found => grade.rejects(found.fault))
    }
}

fn call_and_count(edit lot: Lot, call: Call, settings: Settings, edit findings: List<Finding>) {
  proved require has_tallied(lot, settings, findings)

  claim has_tallied(lot, settings, findings)
  claim lot.length_um
    == if call is :push(traveled_um, _) {
      max(old lot.length_um, traveled_um)
    } else {
      old lot.length_um
    }

  findings.append(make_call(edit lot, call))
}

// The pieces of yarn that passed between a lot's readings, and its faults of one kind.
pub data Measured { pieces: List<Piece> = [], faults: List<Fault> = [] }

// Makes the calls, and finishes the lot.
pub fn measure(settings: Settings, calls: [Call], kind: Kind) -> Measured {
  claim succeeds == settings.is_usable()

  // **No place is lost.** Each piece that reaches the table is in a fault that's at least as large.
  claim if succeeds {
    every piece in result.pieces {
      if percent_of(piece, kind) >= first_percent(settings, kind) {
        any fault in result.faults { holds(fault, piece) }
      }
    }
  }

  // **No fault is larger or longer than its readings.**
  claim if succeeds {
    every fault in result.faults {
      is_borne_out(fault, result.pieces, first_percent(settings, kind))
    }
  }

  // **No yarn is in two faults of one kind,** so none is returned twice.
  claim if succeeds { are_in_order(result.faults) }

  var lot = Lot.new(settings), measured = Measured {}
  for call in calls {
    // The claims hold all along, if the open fault is counted among the others.
    invariant lot.table == settings.table and has_gathered(lot, kind, measured)

    call_and_measure(edit lot, call, kind, edit measured)
  }

  call_and_measure(edit lot, :finish, kind, edit measured)
  measured
}

spec fn first_percent(settings: Settings, kind: Kind) -> Int {
  percents = if kind is :thick {
    settings.table.thick_percents
  } else {
    settings.table.thin_percents
  }

  percents.first() else 0
}

spec fn percent_of(piece: Piece, kind: Kind) -> Int {
  if kind is :thick { piece.deviation } else { -piece.deviation }
}

spec fn holds(fault: Fault, piece: Piece) -> Bool {
  fault.start_um <= piece.start_um
    and piece.end_um <= fault.end_um()
    and percent_of(piece, fault.kind) <= fault.peak_percent
}

// The fault begins and ends with pieces that reach the threshold, and its peak is one of its own.
spec fn is_borne_out(fault: Fault, pieces: [Piece], threshold: Int) -> Bool {
  (any first in pieces {
    first.start_um == fault.start_um and percent_of(first, fault.kind) >= threshold
  })
    and (any last in pieces {
      last.end_um == fault.end_um() and percent_of(last, fault.kind) >= threshold
    })
    and any peak in pieces {
      holds(fault, peak) and percent_of(peak, fault.kind) == fault.peak_percent
    }
}

spec fn are_in_order(faults: [Fault]) -> Bool {
  every at, later in faults {
    later.length_um > 0 and every earlier in faults[..at] { earlier.end_um() <= later.start_um }
  }
}

spec fn has_gathered(lot: Lot, kind: Kind, measured: Measured) -> Bool {
  gatherer = if kind is :thick { lot.thick } else { lot.thin }
  (every piece in measured.pieces {
    if percent_of(piece, kind) >= gatherer.threshold_percent {
      (gatherer.open is some(open) and holds(open, piece))
        or any fault in measured.faults { holds(fault, piece) }
    }
  })
    and are_in_order(measured.faults)
    and (every fault in measured.faults {
      fault.end_um() <= lot.length_um
        and is_borne_out(fault, measured.pieces, gatherer.threshold_percent)
    })
    and if gatherer.open is some(open) {
      open.length_um > 0
        and is_borne_out(open, measured.pieces, gatherer.threshold_percent)
        and every fault in measured.faults { fault.end_um() <= open.start_um }
    }
}

fn call_and_measure(edit lot: Lot, call: Call, kind: Kind, edit measured: Measured) {
  proved require has_gathered(lot, kind, measured)

  claim has_gathered(lot, kind, measured) and lot.table == old lot.table
  claim if call is :finish { lot.thick.open is none and lot.thin.open is none }

  if call is :push(end_um, thickness) and end_um > lot.length_um {
    deviation = lot.normal.deviation(thickness)
    measured.pieces.push(Piece { start_um: lot.length_um, end_um, deviation })
  }

  finished = make_call(edit lot, call).map(found => found.fault)
  measured.faults.append(finished.filter(fault => fault.kind == kind))
}

// The yarn is measured alike, but the table's first percents may be lower, `join_um` may be longer
// and the grades may be tighter. The table's other bands and the rollers may be anything.
spec fn tightens(tight: Settings, loose: Settings) -> Bool {
  tight.nominal_thickness == loose.nominal_thickness
    and tight.stretch_um == loose.stretch_um
    and tight.join_um >= loose.join_um
    and tight.table.is_valid()
    and loose.table.is_valid()
    and tight.table.thick_percents[0] <= loose.table.thick_percents[0]
    and tight.table.thin_percents[0] <= loose.table.thin_percents[0]
    and tight.grades.size == loose.grades.size
    and every at, grade in loose.grades { tight.grades[at].tightens(grade) }
}

spec fn contains(outer: Fault, inner: Fault) -> Bool {
  outer.kind == inner.kind
    and outer.start_um <= inner.start_um
    and outer.end_um() >= inner.end_um()
    and outer.peak_percent >= inner.peak_percent
}

spec fn is_in_any(findings: [Finding], inner: Fault) -> Bool {
  any found in findings { contains(found.fault, inner) }
}

spec fn is_in_open(gatherer: Gatherer, inner: Fault) -> Bool {
  gatherer.open is some(outer) and contains(outer, inner)
}

spec fn covers(tight: Gatherer, loose: Gatherer) -> Bool {
  tight.threshold_percent <= loose.threshold_percent
    and tight.join_um >= loose.join_um
    and if loose.open is some(fault) { is_in_open(tight, fault) }
}

spec fn keeps_up(tight: Lot, loose: Lot) -> Bool {
  tight.length_um == loose.length_um
    and tight.normal == loose.normal
    and covers(tight.thick, loose.thick)
    and covers(tight.thin, loose.thin)
}

spec fn is_open_in(lot: Lot, fault: Fault) -> Bool {
  is_in_open(lot.thick, fault) or is_in_open(lot.thin, fault)
}

pub data Compared { loose: List<Finding> = [], tight: List<Finding> = [] }

fn call_both(edit loose: Lot, edit tight: Lot, call: Call) -> Compared {
  proved require keeps_up(tight, loose)

  claim keeps_up(tight, loose)
  claim every found in result.loose { is_open_in(old tight, found.fault) }
  claim every fault: Fault {
    if is_open_in(old tight, fault) { is_open_in(tight, fault) or is_in_any(result.tight, fault) }
  }

  claim if call is :finish { tight.thick.open is none and tight.thin.open is none }

  Compared { loose: make_call(edit loose, call), tight: make_call(edit tight, call) }
}

// Runs the same yarn through two lots, and finishes both.
pub fn compare(loose: Settings, tight: Settings, calls: [Call]) -> Compared {
  proved require tightens(tight, loose)

  claim succeeds == (loose.is_usable() and tight.is_usable())

  // **Tightening.** Yarn that a grade cut is still cut, as part of one fault of the same kind.
  claim if succeeds {
    every at, grade in loose.grades {
      every found in result.loose {
        if grade.rejects(found.fault) {
          any cut in result.tight {
            contains(cut.fault, found.fault) and tight.grades[at].rejects(cut.fault)
          }
        }
      }
    }
  }

  var loose_lot = Lot.new(loose), tight_lot = Lot.new(tight), all = Compared {}
  for call in calls {
    // Whenever the loose lot has a fault open, the tight one has one open around it.
    invariant keeps_up(tight_lot, loose_lot)
    invariant every found in all.loose {
      is_in_any(all.tight, found.fault) or is_open_in(tight_lot, found.fault)
    }

    latest = call_both(edit loose_lot, edit tight_lot, call)
    all.loose.append(latest.loose)
    all.tight.append(latest.tight)
  }

  last = call_both(edit loose_lot, edit tight_lot, :finish)
  all.loose.append(last.loose)
  all.tight.append(last.tight)
  prove every found in all.loose { is_in_any(all.tight, found.fault) }
  all
}

// Each grade keeps or tightens all the limits and demands of the one at its position.
spec fn are_stricter(tight: [Grade], loose: [Grade]) -> Bool {
  tight.size == loose.size and every at, grade in loose {
    tight[at].tightens(grade) and tight[at].demands.tightens(grade.demands)
  }
}

// The lots have measured the same yarn, and the tight one's grades have found as much wrong.
spec fn is_judged_harder(tight: Lot, loose: Lot) -> Bool {
  are_stricter(tight.tally.grades, loose.tally.grades)
    and tight.table == loose.table
    and tight.length_um == loose.length_um
    and tight.normal == loose.normal
    and tight.thick == loose.thick
    and tight.thin == loose.thin
    and identical(tight.rollers, loose.rollers)
    and tight.stretches.nominal == loose.stretches.nominal
    and tight.stretches.full == loose.stretches.full
    and tight.stretches.open == loose.stretches.open
    and tight.stretches.weighted_evenness == loose.stretches.weighted_evenness
    and (every at, cuts in loose.tally.cuts { tight.tally.cuts[at] >= cuts })
    and (every at, grade in loose.tally.grades {
      tight.splices[at].is_judged_harder(loose.splices[at], grade)
    })
    and every at, off_count_um in loose.stretches.off_count_um {
      tight.stretches.off_count_um[at] >= off_count_um
    }
}

fn call_with_both_grades(edit loose: Lot, edit tight: Lot, call: Call) {
  proved require is_judged_harder(tight, loose)

  claim is_judged_harder(tight, loose)

  _ = make_call(edit loose, call)
  _ = make_call(edit tight, call)
  prove tight.normal == loose.normal
  prove tight.thick == loose.thick and tight.thin == loose.thin
  prove tight.stretches.open == loose.stretches.open
  prove tight.stretches.full == loose.stretches.full
  prove every at, off_count_um in loose.stretches.off_count_um {
    tight.stretches.off_count_um[at] >= off_count_um
  }

  prove are_stricter(tight.tally.grades, loose.tally.grades)
  prove every at, grade in loose.tally.grades {
    every fault: Fault {
      if grade.rejects(fault) { tight.tally.grades[at].rejects(fault) }
    }
  }

  prove every at, cuts in loose.tally.cuts { tight.tally.cuts[at] >= cuts }
  prove every at, grade in loose.tally.grades {
    tight.splices[at].is_judged_harder(loose.splices[at], grade)
  } by {
    tightening_lowers_no_judged_count(
      (old loose).splices[at],
      (old tight).splices[at],
      grade,
      tight.tally.grades[at],
      loose.thick.closed((old loose).thick),
      loose.thin.closed((old loose).thin),
      loose.thick.open else loose.thin.open,
    )
  }
}

fn sum_up_both(loose: Lot, tight: Lot) -> (Summary, Summary) {
  proved require is_judged_harder(tight, loose)

  claim passes_no_more(result.1, result.0)

  (before, after) = (loose.summary(), tight.summary())
  prove before.rollers == after.rollers
  prove before.figures?.evenness == after.figures?.evenness
  prove before.figures?.offset == after.figures?.offset
  prove every at, report in after.grades {
    if report.figures is some(more) {
      before.grades[at].figures is some(less) and less.cuts_per_100_km <= more.cuts_per_100_km
    }
  }

  prove every at, report in after.grades {
    if report.figures is some(more) {
      before.grades[at].figures is some(less)
        and less.judged_splices_per_100_km <= more.judged_splices_per_100_km
    }
  }

  prove every at, report in after.grades {
    if before.grades[at].figures?.off_count_share is some(less) {
      report.figures?.off_count_share is some(more) and less <= more
    }
  }

  prove every at, report in after.grades {
    if report.decision is :passed { before.grades[at].decision is :passed }
  } by {
    passing_is_no_easier(
      before.showing(at),
      after.showing(at),
      loose.tally.grades[at].demands,
      tight.tally.grades[at].demands,
      before.grades[at].decision,
    )
  }

  (before, after)
}

proof fn passing_is_no_easier(
  before: Showing,
  after: Showing,
  loose: Demands,
  tight: Demands,
  decision: Decision,
) {
  require tight.tightens(loose) and before.length_um == after.length_um
  require before.rollers == after.rollers
  require before.lot?.evenness == after.lot?.evenness and before.lot?.offset == after.lot?.offset
  require if after.grade is some(more) {
    before.grade is some(less)
      and less.cuts_per_100_km <= more.cuts_per_100_km
      and less.judged_splices_per_100_km <= more.judged_splices_per_100_km
      and if loose.off_count is not none {
        less.off_count_share is some(low) and more.off_count_share is some(high) and low <= high
      }
  }

  require before.calls_for(loose, decision) and after.calls_for(tight, :passed)

  claim decision is :passed
}

spec fn passes_no_more(tight: Summary, loose: Summary) -> Bool {
  tight.grades.size == loose.grades.size and every at, report in tight.grades {
    if report.decision is :passed { loose.grades[at].decision is :passed }
  }
}

// Runs the same yarn through two lots that only differ in their grades, and sums up both. They're
// only finished if the calls say so.
pub fn regrade(settings: Settings, stricter: [Grade], calls: [Call]) -> (Summary, Summary) {
  proved require are_stricter(stricter, settings.grades)

  claim succeeds == (settings.is_usable() and Settings { ..settings, grades: stricter }.is_usable())

  // **Tightening a grade never makes a lot pass that didn't.**
  claim if succeeds { passes_no_more(result.1, result.0) }

  var loose = Lot.new(settings), tight = Lot.new(Settings { ..settings, grades: stricter })
  for call in calls { call_with_both_grades(edit loose, edit tight, call) }

  sum_up_both(loose, tight)
}

// Makes the calls, and sums up the lot, which is only finished if they say so. Also returns the
// faults that the grade at this position has rejected, in the order that they end.
pub fn splice(settings: Settings, at: Size, calls: [Call]) -> (Outcome, List<Fault>) {
  proved require at < settings.grades.size

  claim succeeds == settings.is_usable()

  // **The splices are exact** for the faults that have been returned, in whatever order they were.
  claim if succeeds {
    (outcome, rejected) = result
    are_rejected(rejected, outcome.findings, settings.grades[at])
      and outcome.summary.splices.get(at) == splices_for(rejected, settings.splice_reach_um)
  }

  var lot = Lot.new(settings), findings = List<Finding>(), rejected = List<Fault>()
  for call in calls {
    call_and_splice(edit lot, call, at, edit findings, edit rejected)
  }

  (Outcome { findings, summary: lot.summary() }, rejected)
}

spec fn are_rejected(rejected: [Fault], findings: [Finding], grade: Grade) -> Bool {
  (every fault in rejected {
    grade.rejects(fault) and any found in findings { found.fault == fault }
  })
    and (every found in findings {
      if grade.rejects(found.fault) { rejected.has(found.fault) }
    })
    and every at in 1..rejected.size { rejected[at - 1].end_um() < rejected[at].end_um() }
}

spec fn has_exact_splices(lot: Lot, at: Size, findings: [Finding], rejected: [Fault]) -> Bool {
  at < lot.splices.size
    and are_rejected(rejected, findings, lot.tally.grades[at])
    and lot.splices[at].are_exact_for(rejected)
    and lot.splices[at].is_ready_for(rejected, lot.thick.open)
    and lot.splices[at].is_ready_for(rejected, lot.thin.open)
}

fn call_and_splice(
  edit lot: Lot,
  call: Call,
  at: Size,
  edit findings: List<Finding>,
  edit rejected: List<Fault>,
) {
  proved require has_exact_splices(lot, at, findings, rejected)

  claim has_exact_splices(lot, at, findings, rejected) and lot.tally.grades == old lot.tally.grades
  claim lot.splices[at].reach_um == (old lot).splices[at].reach_um

  (was_thick, was_thin) = (lot.thick.open, lot.thin.open)
  findings.append(make_call(edit lot, call))
  thick = if lot.thick.open is none { was_thick } else { none }
  thin = if lot.thin.open is none { was_thin } else { none }
  grade = lot.tally.grades[at]
  proof counting_stays_exact(
    (old lot).splices[at],
    rejected,
    grade,
    thick,
    thin,
    lot.thick.open else lot.thin.open,
  )

  (first, second) = in_order_of_end(thick, thin)
  if first is some(fault) and grade.rejects(fault) { rejected.push(fault) }
  if second is some(fault) and grade.rejects(fault) { rejected.push(fault) }
  prove lot.splices[at].are_exact_for(rejected)
  prove lot.splices[at].is_ready_for(rejected, lot.thick.open)
  prove lot.splices[at].is_ready_for(rejected, lot.thin.open)
  prove every i in 1..rejected.size { rejected[i - 1].end_um() < rejected[i].end_um() }
  prove every fault in rejected {
    any found in findings { found.fault == fault }
  }

  prove every found in findings {
    if grade.rejects(found.fault) { rejected.has(found.fault) }
  }
}

// The lots only differ in their splices.
spec fn is_cut_alike(one: Lot, other: Lot) -> Bool {
  one.table == other.table
    and one.length_um == other.length_um
    and one.normal == other.normal
    and one.thick == other.thick
    and one.thin == other.thin
    and one.tally.grades == other.tally.grades
    and one.tally.total == other.tally.total
    and one.tally.cuts == other.tally.cuts
    and (every class: Class { one.tally.count_of(class) == other.tally.count_of(class) })
    and one.stretches == other.stretches
    and identical(one.rollers, other.rollers)
}

fn call_with_both_reaches(
  edit one: Lot,
  edit other: Lot,
  call: Call,
) -> (List<Finding>, List<Finding>) {
  proved require is_cut_alike(one, other)

  claim is_cut_alike(one, other) and result.0 == result.1
  claim one.tally.grades == old one.tally.grades

  (first, second) = (make_call(edit one, call), make_call(edit other, call))
  prove one.normal == other.normal
  prove one.thick == other.thick and one.thin == other.thin
  prove one.stretches.open == other.stretches.open
  prove one.stretches.full == other.stretches.full
  prove one.stretches.off_count_um == other.stretches.off_count_um
  prove one.stretches == other.stretches
  prove one.tally.cuts == other.tally.cuts
  prove first == second
  (first, second)
}

spec fn differ_only_in_splices(one: Summary, other: Summary, grades: [Grade]) -> Bool {
  one.fault_count == other.fault_count
    and (every row in one.classes {
      every same in other.classes {
        if same.class == row.class { same.count == row.count }
      }
    })
    and one.cuts == other.cuts
    and one.rollers == other.rollers
    and one.figures == other.figures
    and one.grades.size == grades.size
    and other.grades.size == grades.size
    and every at, grade in grades {
      if grade.demands.max_splices_per_100_km is none {
        one.grades[at].decision == other.grades[at].decision
      }
    }
}

fn sum_up_both_reaches(one: Lot, other: Lot) -> (Summary, Summary) {
  proved require is_cut_alike(one, other)

  claim differ_only_in_splices(result.0, result.1, one.tally.grades)

  (first, second) = (one.summary(), other.summary())
  prove first.figures == second.figures and first.rollers == second.rollers
  prove every at, report in first.grades {
    report.figures?.cuts_per_100_km == second.grades[at].figures?.cuts_per_100_km
  }

  prove every at, report in first.grades {
    report.figures?.off_count_share == second.grades[at].figures?.off_count_share
  }

  (first, second)
}

pub data Outcome { findings: List<Finding>, summary: Summary }

// Runs the same yarn through two lots that only differ in their reach, and sums up both. They're
// only finished if the calls say so.
pub fn change_reach(settings: Settings, reach_um: Length, calls: [Call]) -> (Outcome, Outcome) {
  claim succeeds == settings.is_usable()

  // **The reach changes nothing but the splices,** and the decisions of grades that demand them.
  claim if succeeds { result.0.findings == result.1.findings }
  claim if succeeds {
    differ_only_in_splices(result.0.summary, result.1.summary, settings.grades)
  }

  var one = Lot.new(settings), other = Lot.new(Settings { ..settings, splice_reach_um: reach_um })
  var first = List<Finding>(), second = List<Finding>()
  for call in calls {
    invariant is_cut_alike(one, other) and first == second and one.tally.grades == settings.grades

    latest = call_with_both_reaches(edit one, edit other, call)
    first.append(latest.0)
    second.append(latest.1)
  }

  both = sum_up_both_reaches(one, other)
  (Outcome { findings: first, summary: both.0 }, Outcome { findings: second, summary: both.1 })
}

// A reading of moving yarn, with the length that it stands for.
pub data Reading { thickness: u32, length_um: Length }

// A full stretch's figures, with the readings and the sums that they came from.
pub data Full { stretch: Stretch, readings: List<Reading>, sums: Sums }

// All of a lot's readings, its full stretches, and the readings since the last of those.
pub data Survey { readings: List<Reading> = [], full: List<Full> = [], rest: List<Reading> = [] }

// Makes the calls, and sums up the lot, which is only finished if they say so.
pub fn survey(settings: Settings, calls: [Call]) -> (Survey, Summary) {
  claim succeeds == settings.is_usable()

  // **Each stretch's figures are exact.**
  claim if succeeds { are_measured(result.0.full, settings) }

  // **There are figures as soon as the lot is one stretch long,** and they sum up its readings.
  claim if succeeds {
    (result.1.figures is none) == (result.1.length_um < settings.stretch_um)
  }

  claim if succeeds { shows_lot(result.1, result.0, settings) }
  claim if succeeds { shows_grades(result.1, result.0.full, settings) }

  // **A lot passes a grade exactly when it's long enough and meets every demand.**
  claim if succeeds { result.1.decides(settings.grades) }

  // **Planners are never told that bad yarn will do,** not even through rounding.
  claim if succeeds { passes_only_good_yarn(result.1, result.0.readings, settings) }

  var lot = Lot.new(settings), seen = Survey {}
  for call in calls { call_and_survey(edit lot, call, settings, edit seen) }

  (seen, sum_up_survey(lot, settings, seen))
}

spec fn volume_of(readings: [Reading]) -> Int {
  readings.sum(each => each.thickness * each.length_um)
}

spec fn adds_up(sums: Sums, readings: [Reading]) -> Bool {
  sums.length_um == readings.sum(each => each.length_um)
    and sums.volume == volume_of(readings)
    and sums.squares == readings.sum(each => each.thickness * each.length_um * each.thickness)
}

spec fn length_of(full: [Full]) -> Int { full.sum(each => each.stretch.length_um) }

spec fn weighted_evenness_of(full: [Full]) -> Int {
  full.sum(each => each.stretch.evenness * each.stretch.length_um)
}

spec fn off_count_of(full: [Full], limit_percent: Int?) -> Int {
  full.sum(each => {
    if each.stretch.is_off_count(limit_percent) { each.stretch.length_um } else { 0 }
  })
}

spec fn is_measured(full: Full, settings: Settings) -> Bool {
  opaque
  adds_up(full.sums, full.readings)
    and full.stretch.length_um == full.sums.length_um
    and full.stretch.length_um >= settings.stretch_um
    and full.sums.has_evenness(full.stretch.evenness)
    and full.sums.has_offset(full.stretch.offset, settings.nominal_thickness)
}

spec fn are_measured(full: [Full], settings: Settings) -> Bool {
  every at, each in full {
    is_measured(each, settings) and each.stretch.start_um == length_of(full[..at])
  }
}

spec fn is_least_even(worst: Stretch, full: [Full]) -> Bool {
  (any each in full { each.stretch == worst }) and every each in full {
    each.stretch.evenness < worst.evenness
      or (each.stretch.evenness == worst.evenness and each.stretch.start_um >= worst.start_um)
  }
}

spec fn is_furthest_off(worst: Stretch, full: [Full]) -> Bool {
  (any each in full { each.stretch == worst }) and every each in full {
    each.stretch.offset.abs() < worst.offset.abs()
      or (each.stretch.offset.abs() == worst.offset.abs()
        and each.stretch.start_um >= worst.start_um)
  }
}

spec fn shows_lot(summary: Summary, seen: Survey, settings: Settings) -> Bool {
  figures = summary.figures else return seen.full.is_empty()
  nominal_volume = settings.nominal_thickness * summary.length_um
  is_ratio(figures.evenness, weighted_evenness_of(seen.full), length_of(seen.full))
    and is_ratio(
      figures.offset,
      10_000 * (volume_of(seen.readings) - nominal_volume),
      nominal_volume,
    )
    and is_least_even(figures.least_even, seen.full)
    and is_furthest_off(figures.furthest_off, seen.full)
}

spec fn shows_grades(summary: Summary, full: [Full], settings: Settings) -> Bool {
  summary.grades.size == settings.grades.size
    and summary.cuts.size == settings.grades.size
    and summary.splices.size == settings.grades.size
    and every at, report in summary.grades {
      limit_percent = settings.grades[at].demands.off_count?.limit_percent
      (report.figures is none) == (summary.figures is none)
        and if report.figures is some(figures) {
          is_per_100_km(figures.cuts_per_100_km, summary.cuts[at], summary.length_um)
            and is_per_100_km(figures.splices_per_100_km, summary.splices[at], summary.length_um)
            and (figures.off_count_share is none) == (limit_percent is none)
            and if figures.off_count_share is some(share) {
              is_ratio(share, 10_000 * off_count_of(full, limit_percent), length_of(full))
            }
        }
    }
}

// This goes by the readings and the counts of cuts and splices, and not by any figure.
spec fn passes_only_good_yarn(summary: Summary, readings: [Reading], settings: Settings) -> Bool {
  nominal_volume = settings.nominal_thickness * summary.length_um
  off_volume = (volume_of(readings) - nominal_volume).abs()
  summary.grades.size == settings.grades.size
    and summary.cuts.size == settings.grades.size
    and summary.splices.size == settings.grades.size
    and every at, grade in settings.grades {
      if summary.grades[at].decision is :passed {
        (if grade.demands.max_offset is some(most) { 10_000 * off_volume <= most * nominal_volume })
          and (if grade.demands.max_splices_per_100_km is some(most) {
            is_at_most_per_100_km(most, summary.splices[at], summary.length_um)
          })
          and if grade.demands.max_cuts_per_100_km is some(most) {
            is_at_most_per_100_km(most, summary.cuts[at], summary.length_um)
          }
      }
    }
}

spec fn has_surveyed(lot: Lot, settings: Settings, seen: Survey) -> Bool {
  stretches = lot.stretches
  lot.tally.grades == settings.grades
    and lot.normal.stretch_um == settings.stretch_um
    and stretches.nominal == settings.nominal_thickness
    and adds_up(stretches.open, seen.rest)
    and stretches.full.volume + stretches.open.volume == volume_of(seen.readings)
    and stretches.full.length_um == length_of(seen.full)
    and (if seen.full.is_empty() {
      stretches.full.length_um == 0
    } else {
      stretches.full.length_um >= settings.stretch_um
    })
    and stretches.weighted_evenness == weighted_evenness_of(seen.full)
    and are_measured(seen.full, settings)
    and (if stretches.least_even is some(worst) {
      worst.start_um <= stretches.full.length_um and is_least_even(worst, seen.full)
    })
    and (if stretches.furthest_off is some(worst) {
      worst.start_um <= stretches.full.length_um and is_furthest_off(worst, seen.full)
    })
    and every at, limit_percent in stretches.limit_percents {
      stretches.off_count_um[at] == off_count_of(seen.full, limit_percent)
    }
}

fn call_and_survey(edit lot: Lot, call: Call, settings: Settings, edit seen: Survey) {
  proved require has_surveyed(lot, settings, seen)

  claim has_surveyed(lot, settings, seen)

  if call is :push(traveled_um, thickness) and traveled_um > lot.length_um {
    reading = Reading { thickness, length_um: traveled_um - lot.length_um }
    seen.readings.push(reading)
    seen.rest.push(reading)

    // A stretch ends with the first reading that completes it.
    sums = lot.stretches.open.plus(Sums.of(thickness, reading.length_um))
    if sums.length_um >= settings.stretch_um {
      full = Full { stretch: lot.stretches.measure(sums), readings: seen.rest, sums }
      prove is_measured(full, settings)
      seen.full.push(full)
      seen.rest = []
    }
  }

  _ = make_call(edit lot, call)
  prove adds_up(lot.stretches.open, seen.rest)
  prove lot.stretches.full.volume + lot.stretches.open.volume == volume_of(seen.readings)
  prove lot.stretches.full.length_um == length_of(seen.full)
  prove lot.stretches.weighted_evenness == weighted_evenness_of(seen.full)
  prove are_measured(seen.full, settings)
  prove if lot.stretches.least_even is some(worst) { is_least_even(worst, seen.full) }
  prove if lot.stretches.furthest_off is some(worst) { is_furthest_off(worst, seen.full) }
  prove every at, limit_percent in lot.stretches.limit_percents {
    lot.stretches.off_count_um[at] == off_count_of(seen.full, limit_percent)
  }
}

fn sum_up_survey(lot: Lot, settings: Settings, seen: Survey) -> Summary {
  proved require has_surveyed(lot, settings, seen)

  claim (result.figures is none) == (result.length_um < settings.stretch_um)
  claim shows_lot(result, seen, settings)
  claim shows_grades(result, seen.full, settings)
  claim result.decides(settings.grades)
  claim passes_only_good_yarn(result, seen.readings, settings)

  summary = lot.summary()
  prove every at, report in summary.grades {
    if report.decision is :passed
        and settings.grades[at].demands.max_splices_per_100_km is some(most) {
      is_at_most_per_100_km(most, summary.splices[at], summary.length_um)
    }
  }

  summary
}
