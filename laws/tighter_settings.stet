// Yarn that a grade cut is still cut when the settings are tightened.

part of proved

pub data Compared { loose: List<Finding> = [], tight: List<Finding> = [] }

// Runs the same yarn through two lots, and finishes both.
pub fn compare(loose: Settings, tight: Settings, calls: [Call]) -> Compared {
  proved require tightens(tight, loose)

  claim succeeds == (loose.is_usable() and tight.is_usable())

  // **Tightening.** Yarn that a grade cut is still cut, as part of one fault of the same kind.
  claim if succeeds {
    every at, grade in loose.grades {
      every found in result.loose {
        if grade.rejects(found.fault) {
          any cut in result.tight {
            contains(cut.fault, found.fault) and tight.grades[at].rejects(cut.fault)
          }
        }
      }
    }
  }

  var loose_lot = Lot.new(loose), tight_lot = Lot.new(tight), all = Compared {}
  for call in calls {
    // Whenever the loose lot has a fault open, the tight one has one open around it.
    invariant keeps_up(tight_lot, loose_lot)
    invariant every found in all.loose {
      is_in_any(all.tight, found.fault) or is_open_in(tight_lot, found.fault)
    }

    latest = call_with_both_settings(edit loose_lot, edit tight_lot, call)
    all.loose.append(latest.loose)
    all.tight.append(latest.tight)
  }

  last = call_with_both_settings(edit loose_lot, edit tight_lot, :finish)
  all.loose.append(last.loose)
  all.tight.append(last.tight)
  prove every found in all.loose { is_in_any(all.tight, found.fault) }
  all
}

// The yarn is measured alike, but the table's first percents may be lower, `join_um` may be longer
// and the grades may be tighter. The table's other bands and the rollers may be anything.
spec fn tightens(tight: Settings, loose: Settings) -> Bool {
  tight.nominal_thickness == loose.nominal_thickness
    and tight.stretch_um == loose.stretch_um
    and tight.join_um >= loose.join_um
    and tight.table.is_valid()
    and loose.table.is_valid()
    and tight.table.thick_percents[0] <= loose.table.thick_percents[0]
    and tight.table.thin_percents[0] <= loose.table.thin_percents[0]
    and tight.grades.size == loose.grades.size
    and every at, grade in loose.grades { tight.grades[at].tightens(grade) }
}

spec fn contains(outer: Fault, inner: Fault) -> Bool {
  outer.kind == inner.kind
    and outer.start_um <= inner.start_um
    and outer.end_um() >= inner.end_um()
    and outer.peak_percent >= inner.peak_percent
}

spec fn is_in_any(findings: [Finding], inner: Fault) -> Bool {
  any found in findings { contains(found.fault, inner) }
}

spec fn is_in_open(gatherer: Gatherer, inner: Fault) -> Bool {
  gatherer.open is some(outer) and contains(outer, inner)
}

spec fn covers(tight: Gatherer, loose: Gatherer) -> Bool {
  tight.threshold_percent <= loose.threshold_percent
    and tight.join_um >= loose.join_um
    and if loose.open is some(fault) { is_in_open(tight, fault) }
}

spec fn keeps_up(tight: Lot, loose: Lot) -> Bool {
  tight.length_um == loose.length_um
    and tight.normal == loose.normal
    and covers(tight.thick, loose.thick)
    and covers(tight.thin, loose.thin)
}

spec fn is_open_in(lot: Lot, fault: Fault) -> Bool {
  is_in_open(lot.thick, fault) or is_in_open(lot.thin, fault)
}

fn call_with_both_settings(edit loose: Lot, edit tight: Lot, call: Call) -> Compared {
  proved require keeps_up(tight, loose)

  claim keeps_up(tight, loose)
  claim every found in result.loose { is_open_in(old tight, found.fault) }
  claim every fault: Fault {
    if is_open_in(old tight, fault) { is_open_in(tight, fault) or is_in_any(result.tight, fault) }
  }

  claim if call is :finish { tight.thick.open is none and tight.thin.open is none }

  Compared { loose: make_call(edit loose, call), tight: make_call(edit tight, call) }
}
