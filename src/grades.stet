// Decides which faults a quality grade needs to have cut out.

import ./demands { Demands }
import ./faults { Fault, Kind }

// Rejects a fault of this kind that's at least this large and at least this long.
pub data Limit { kind: Kind, percent: Int, length_um: Int }

pub data Grade {
  // These are floors, with no ceilings, so a worse fault can't pass where a milder one fails.
  limits: List<Limit>,
  // What it asks of the lot as a whole.
  demands: Demands = Demands {},
}

// Returns whether this grade needs the fault to be cut out.
export fn Grade.rejects(self, fault: Fault) -> Bool {
  claim result == any limit in @limits { limit.is_reached_by(fault) }

  @limits.any(limit => {
    fault.kind == limit.kind
      and fault.peak_percent >= limit.percent
      and fault.length_um >= limit.length_um
  })
}

pub spec fn Limit.is_reached_by(self, fault: Fault) -> Bool {
  @kind == fault.kind and @percent <= fault.peak_percent and @length_um <= fault.length_um
}

// Each of the other grade's limits is kept or lowered here, and there may be new ones.
pub spec fn Grade.tightens(self, other: Grade) -> Bool {
  every loose in other.limits {
    any tight in @limits {
      tight.kind == loose.kind
        and tight.percent <= loose.percent
        and tight.length_um <= loose.length_um
    }
  }
}

pub proof fn tightening_lets_no_rejected_fault_pass(loose: Grade, tight: Grade, fault: Fault) {
  require tight.tightens(loose)

  claim if loose.rejects(fault) { tight.rejects(fault) }
}

pub proof fn a_worse_fault_is_rejected_too(grade: Grade, mild: Fault, worse: Fault) {
  require worse.kind == mild.kind
  require worse.peak_percent >= mild.peak_percent and worse.length_um >= mild.length_um

  claim if grade.rejects(mild) { grade.rejects(worse) }
}
