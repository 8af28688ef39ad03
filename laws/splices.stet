// A grade's splices are exactly those that its cuts need.

part of proved

// Makes the calls, and sums up the lot, which is only finished if they say so. Also returns the
// faults that the grade at this position has rejected, in the order that they end.
pub fn splice(settings: Settings, at: Size, calls: [Call]) -> (Outcome, List<Fault>) {
  proved require at < settings.grades.size

  claim succeeds == settings.is_usable()

  // **The splices are exact** for the faults that have been returned, in whatever order they were.
  claim if succeeds {
    (outcome, rejected) = result
    are_rejected(rejected, outcome.findings, settings.grades[at])
      and outcome.summary.splices.get(at) == splices_for(rejected, settings.splice_reach_um)
  }

  var lot = Lot.new(settings), findings = List<Finding>(), rejected = List<Fault>()
  for call in calls {
    call_and_splice(edit lot, call, at, edit findings, edit rejected)
  }

  (Outcome { findings, summary: lot.summary() }, rejected)
}

spec fn are_rejected(rejected: [Fault], findings: [Finding], grade: Grade) -> Bool {
  (every fault in rejected {
    grade.rejects(fault) and any found in findings { found.fault == fault }
  })
    and (every found in findings {
      if grade.rejects(found.fault) { rejected.has(found.fault) }
    })
    and every at in 1..rejected.size { rejected[at - 1].end_um() < rejected[at].end_um() }
}

spec fn has_exact_splices(lot: Lot, at: Size, findings: [Finding], rejected: [Fault]) -> Bool {
  at < lot.splices.size
    and are_rejected(rejected, findings, lot.tally.grades[at])
    and lot.splices[at].are_exact_for(rejected)
    and lot.splices[at].is_ready_for(rejected, lot.thick.open)
    and lot.splices[at].is_ready_for(rejected, lot.thin.open)
}

fn call_and_splice(
  edit lot: Lot,
  call: Call,
  at: Size,
  edit findings: List<Finding>,
  edit rejected: List<Fault>,
) {
  proved require has_exact_splices(lot, at, findings, rejected)

  claim has_exact_splices(lot, at, findings, rejected) and lot.tally.grades == old lot.tally.grades
  claim lot.splices[at].reach_um == (old lot).splices[at].reach_um

  (was_thick, was_thin) = (lot.thick.open, lot.thin.open)
  findings.append(make_call(edit lot, call))
  thick = if lot.thick.open is none { was_thick } else { none }
  thin = if lot.thin.open is none { was_thin } else { none }
  grade = lot.tally.grades[at]
  proof counting_stays_exact(
    (old lot).splices[at],
    rejected,
    grade,
    thick,
    thin,
    lot.thick.open else lot.thin.open,
  )

  (first, second) = in_order_of_end(thick, thin)
  if first is some(fault) and grade.rejects(fault) { rejected.push(fault) }
  if second is some(fault) and grade.rejects(fault) { rejected.push(fault) }
  prove lot.splices[at].are_exact_for(rejected)
  prove lot.splices[at].is_ready_for(rejected, lot.thick.open)
  prove lot.splices[at].is_ready_for(rejected, lot.thin.open)
  prove every i in 1..rejected.size { rejected[i - 1].end_um() < rejected[i].end_um() }
  prove every fault in rejected {
    any found in findings { found.fault == fault }
  }

  prove every found in findings {
    if grade.rejects(found.fault) { rejected.has(found.fault) }
  }
}
