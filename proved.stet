// Laws about whole lots. Each is a function that makes the real calls, in any number and order.
// They're only here for their proofs, and aren't part of the library.
//
// Each law has a file in laws/, which begins with the law and goes on to what its proof needs. This
// file has what they share.

part laws/counts
part laws/faults
part laws/tighter_settings
part laws/tighter_grades
part laws/splices
part laws/reach
part laws/figures

import ./src/demands { Decision, Demands, Showing }
import ./src/faults { Gatherer, Piece }
import ./src/splices {
  counting_stays_exact, in_order_of_end, splices_for, tightening_lowers_no_judged_count,
}
import ./src/sums { Sums, is_ratio }
import ./src/tally { is_at_most_per_100_km, is_per_100_km }
import ./yarn { Class, Fault, Finding, Grade, Kind, Length, Lot, Settings, Stretch, Summary }

pub type Call = push(Int, u32) | finish

pub data Outcome { findings: List<Finding>, summary: Summary }

// A reading that goes backward is skipped, as a caller would.
fn make_call(edit lot: Lot, call: Call) -> List<Finding> {
  match call {
    :push(traveled_um, thickness) => lot.push(traveled_um, thickness) catch _ { [] }
    :finish => lot.finish()
  }
}
