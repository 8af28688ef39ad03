// Tightening a grade never makes a lot pass that didn't.

part of proved

// Runs the same yarn through two lots that only differ in their grades, and sums up both. They're
// only finished if the calls say so.
pub fn regrade(settings: Settings, stricter: [Grade], calls: [Call]) -> (Summary, Summary) {
  proved require are_stricter(stricter, settings.grades)

  claim succeeds == (settings.is_usable() and Settings { ..settings, grades: stricter }.is_usable())

  // **Tightening a grade never makes a lot pass that didn't.**
  claim if succeeds { passes_no_more(result.1, result.0) }

  var loose = Lot.new(settings), tight = Lot.new(Settings { ..settings, grades: stricter })
  for call in calls { call_with_both_grades(edit loose, edit tight, call) }

  sum_up_both_grades(loose, tight)
}

// Each grade keeps or tightens all the limits and demands of the one at its position.
spec fn are_stricter(tight: [Grade], loose: [Grade]) -> Bool {
  tight.size == loose.size and every at, grade in loose {
    tight[at].tightens(grade) and tight[at].demands.tightens(grade.demands)
  }
}

// The lots have measured the same yarn, and the tight one's grades have found as much wrong.
spec fn is_judged_harder(tight: Lot, loose: Lot) -> Bool {
  are_stricter(tight.tally.grades, loose.tally.grades)
    and tight.table == loose.table
    and tight.length_um == loose.length_um
    and tight.normal == loose.normal
    and tight.thick == loose.thick
    and tight.thin == loose.thin
    and identical(tight.rollers, loose.rollers)
    and tight.stretches.nominal == loose.stretches.nominal
    and tight.stretches.full == loose.stretches.full
    and tight.stretches.open == loose.stretches.open
    and tight.stretches.weighted_evenness == loose.stretches.weighted_evenness
    and (every at, cuts in loose.tally.cuts { tight.tally.cuts[at] >= cuts })
    and (every at, grade in loose.tally.grades {
      tight.splices[at].is_judged_harder(loose.splices[at], grade)
    })
    and every at, off_count_um in loose.stretches.off_count_um {
      tight.stretches.off_count_um[at] >= off_count_um
    }
}

fn call_with_both_grades(edit loose: Lot, edit tight: Lot, call: Call) {
  proved require is_judged_harder(tight, loose)

  claim is_judged_harder(tight, loose)

  _ = make_call(edit loose, call)
  _ = make_call(edit tight, call)
  prove tight.normal == loose.normal
  prove tight.thick == loose.thick and tight.thin == loose.thin
  prove tight.stretches.open == loose.stretches.open
  prove tight.stretches.full == loose.stretches.full
  prove every at, off_count_um in loose.stretches.off_count_um {
    tight.stretches.off_count_um[at] >= off_count_um
  }

  prove are_stricter(tight.tally.grades, loose.tally.grades)
  prove every at, grade in loose.tally.grades {
    every fault: Fault {
      if grade.rejects(fault) { tight.tally.grades[at].rejects(fault) }
    }
  }

  prove every at, cuts in loose.tally.cuts { tight.tally.cuts[at] >= cuts }
  prove every at, grade in loose.tally.grades {
    tight.splices[at].is_judged_harder(loose.splices[at], grade)
  } by {
    tightening_lowers_no_judged_count(
      (old loose).splices[at],
      (old tight).splices[at],
      grade,
      tight.tally.grades[at],
      loose.thick.closed((old loose).thick),
      loose.thin.closed((old loose).thin),
      loose.thick.open else loose.thin.open,
    )
  }
}

fn sum_up_both_grades(loose: Lot, tight: Lot) -> (Summary, Summary) {
  proved require is_judged_harder(tight, loose)

  claim passes_no_more(result.1, result.0)

  (before, after) = (loose.summary(), tight.summary())
  prove before.rollers == after.rollers
  prove before.figures?.evenness == after.figures?.evenness
  prove before.figures?.offset == after.figures?.offset
  prove every at, report in after.grades {
    if report.figures is some(more) {
      before.grades[at].figures is some(less) and less.cuts_per_100_km <= more.cuts_per_100_km
    }
  }

  prove every at, report in after.grades {
    if report.figures is some(more) {
      before.grades[at].figures is some(less)
        and less.judged_splices_per_100_km <= more.judged_splices_per_100_km
    }
  }

  prove every at, report in after.grades {
    if before.grades[at].figures?.off_count_share is some(less) {
      report.figures?.off_count_share is some(more) and less <= more
    }
  }

  prove every at, report in after.grades {
    if report.decision is :passed { before.grades[at].decision is :passed }
  } by {
    passing_is_no_easier(
      before.showing(at),
      after.showing(at),
      loose.tally.grades[at].demands,
      tight.tally.grades[at].demands,
      before.grades[at].decision,
    )
  }

  (before, after)
}

proof fn passing_is_no_easier(
  before: Showing,
  after: Showing,
  loose: Demands,
  tight: Demands,
  decision: Decision,
) {
  require tight.tightens(loose) and before.length_um == after.length_um
  require before.rollers == after.rollers
  require before.lot?.evenness == after.lot?.evenness and before.lot?.offset == after.lot?.offset
  require if after.grade is some(more) {
    before.grade is some(less)
      and less.cuts_per_100_km <= more.cuts_per_100_km
      and less.judged_splices_per_100_km <= more.judged_splices_per_100_km
      and if loose.off_count is not none {
        less.off_count_share is some(low) and more.off_count_share is some(high) and low <= high
      }
  }

  require before.calls_for(loose, decision) and after.calls_for(tight, :passed)

  claim decision is :passed
}

spec fn passes_no_more(tight: Summary, loose: Summary) -> Bool {
  tight.grades.size == loose.grades.size and every at, report in tight.grades {
    if report.decision is :passed { loose.grades[at].decision is :passed }
  }
}
