// Each fault is counted once, in its own class, and is a cut for each grade that rejects it.

part of proved

// Makes the calls, and finishes the lot. Returns all of its faults, and its last summary.
pub fn sum_up(settings: Settings, calls: [Call]) -> (List<Finding>, Summary) {
  claim succeeds == settings.is_usable()

  // **The length** is the furthest total that was pushed.
  claim if succeeds { is_furthest(result.1.length_um, calls) }

  // **Each fault is counted once,** in its own class, and is a cut for each grade that rejects it.
  claim if succeeds {
    (findings, summary) = result
    summary.fault_count == findings.size
      and summary.classes.sum(row => row.count) == findings.size
      and (every found in findings { settings.table.puts(found.fault, found.class) })
      and (every row in summary.classes {
        row.count == findings.count(found => found.class == row.class)
      })
      and summary.cuts.size == settings.grades.size
      and every at, grade in settings.grades {
        summary.cuts[at] == findings.count(found => grade.rejects(found.fault))
      }
  }

  var lot = Lot.new(settings), findings = List<Finding>()
  for at, call in calls {
    invariant is_furthest(lot.length_um, calls[..at]) and has_tallied(lot, settings, findings)

    call_and_count(edit lot, call, settings, edit findings)
  }

  call_and_count(edit lot, :finish, settings, edit findings)
  (findings, lot.summary())
}

spec fn is_furthest(length_um: Int, calls: [Call]) -> Bool {
  (every call in calls {
    if call is :push(traveled_um, _) { traveled_um <= length_um }
  })
    and (length_um == 0
      or any call in calls { call is :push(traveled_um, _) and traveled_um == length_um })
}

spec fn has_tallied(lot: Lot, settings: Settings, findings: [Finding]) -> Bool {
  lot.table == settings.table
    and lot.tally.grades == settings.grades
    and lot.tally.total == findings.size
    and (every found in findings { settings.table.puts(found.fault, found.class) })
    and (every class: Class {
      lot.tally.count_of(class) == findings.count(found => found.class == class)
    })
    and every at, grade in settings.grades {
      lot.tally.cuts[at] == findings.count(found => grade.rejects(found.fault))
    }
}

fn call_and_count(edit lot: Lot, call: Call, settings: Settings, edit findings: List<Finding>) {
  proved require has_tallied(lot, settings, findings)

  claim has_tallied(lot, settings, findings)
  claim lot.length_um
    == if call is :push(traveled_um, _) {
      max(old lot.length_um, traveled_um)
    } else {
      old lot.length_um
    }

  findings.append(make_call(edit lot, call))
}
