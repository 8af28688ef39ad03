// Shows each fault of one kind to a watch on each roller.

import ./faults { Fault }
import ./geometry { Roller }
import ./starts { Starts }
import ./watches { Watch }

// Follows the faults of one kind.
pub type Spacings {
  starts: Starts,
  // Only the claims read this, to show that no fault is left out.
  pub readonly fault_count: Int = 0,
  pub readonly watches: List<Watch>,
}
  claim every watch in @watches { watch.is_valid() }

pub fn Spacings.new(rollers: [Roller], join_um: Int) -> Spacings {
  proved require rollers.all(roller => roller.is_valid())

  claim result.watches.size == rollers.size

  Spacings {
    starts: Starts.new(rollers.map(roller => roller.circumference_um).max() else 0),
    watches: rollers.map(roller => Watch.new(roller, join_um, rollers)),
  }
}

// Takes in a fault, which has to begin after the earlier ones.
pub fn Spacings.add(edit self, fault: Fault) {
  claim @watches.size == old @watches.size and @fault_count == old @fault_count + 1

  @fault_count += 1
  for edit watch in @watches { watch.add(fault, @starts) }
  @starts.add(fault.start_um)
}
