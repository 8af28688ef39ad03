// The splice reach changes nothing but the splices, and the decisions that go by them.

part of proved

// Runs the same yarn through two lots that only differ in their reach, and sums up both. They're
// only finished if the calls say so.
pub fn change_reach(settings: Settings, reach_um: Length, calls: [Call]) -> (Outcome, Outcome) {
  claim succeeds == settings.is_usable()

  // **The reach changes nothing but the splices,** and the decisions of grades that demand them.
  claim if succeeds { result.0.findings == result.1.findings }
  claim if succeeds {
    differ_only_in_splices(result.0.summary, result.1.summary, settings.grades)
  }

  var one = Lot.new(settings), other = Lot.new(Settings { ..settings, splice_reach_um: reach_um })
  var first = List<Finding>(), second = List<Finding>()
  for call in calls {
    invariant is_cut_alike(one, other) and first == second and one.tally.grades == settings.grades

    latest = call_with_both_reaches(edit one, edit other, call)
    first.append(latest.0)
    second.append(latest.1)
  }

  both = sum_up_both_reaches(one, other)
  (Outcome { findings: first, summary: both.0 }, Outcome { findings: second, summary: both.1 })
}

// The lots only differ in their splices.
spec fn is_cut_alike(one: Lot, other: Lot) -> Bool {
  one.table == other.table
    and one.length_um == other.length_um
    and one.normal == other.normal
    and one.thick == other.thick
    and one.thin == other.thin
    and one.tally.grades == other.tally.grades
    and one.tally.total == other.tally.total
    and one.tally.cuts == other.tally.cuts
    and (every class: Class { one.tally.count_of(class) == other.tally.count_of(class) })
    and one.stretches == other.stretches
    and identical(one.rollers, other.rollers)
}

fn call_with_both_reaches(
  edit one: Lot,
  edit other: Lot,
  call: Call,
) -> (List<Finding>, List<Finding>) {
  proved require is_cut_alike(one, other)

  claim is_cut_alike(one, other) and result.0 == result.1
  claim one.tally.grades == old one.tally.grades

  (first, second) = (make_call(edit one, call), make_call(edit other, call))
  prove one.normal == other.normal
  prove one.thick == other.thick and one.thin == other.thin
  prove one.stretches.open == other.stretches.open
  prove one.stretches.full == other.stretches.full
  prove one.stretches.off_count_um == other.stretches.off_count_um
  prove one.stretches == other.stretches
  prove one.tally.cuts == other.tally.cuts
  prove first == second
  (first, second)
}

spec fn differ_only_in_splices(one: Summary, other: Summary, grades: [Grade]) -> Bool {
  one.fault_count == other.fault_count
    and (every row in one.classes {
      every same in other.classes {
        if same.class == row.class { same.count == row.count }
      }
    })
    and one.cuts == other.cuts
    and one.rollers == other.rollers
    and one.figures == other.figures
    and one.grades.size == grades.size
    and other.grades.size == grades.size
    and every at, grade in grades {
      if grade.demands.max_splices_per_100_km is none {
        one.grades[at].decision == other.grades[at].decision
      }
    }
}

fn sum_up_both_reaches(one: Lot, other: Lot) -> (Summary, Summary) {
  proved require is_cut_alike(one, other)

  claim differ_only_in_splices(result.0, result.1, one.tally.grades)

  (first, second) = (one.summary(), other.summary())
  prove first.figures == second.figures and first.rollers == second.rollers
  prove every at, report in first.grades {
    report.figures?.cuts_per_100_km == second.grades[at].figures?.cuts_per_100_km
  }

  prove every at, report in first.grades {
    report.figures?.off_count_share == second.grades[at].figures?.off_count_share
  }

  (first, second)
}
