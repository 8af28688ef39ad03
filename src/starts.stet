// Searches the places where recent faults began, which are in order.

import ./normal { Length }

pub fn count_near(starts: [Length], center_um: i128, reach_um: Length) -> Int {
  starts.partition_point(start => i128(start) - reach_um <= center_um)
    - starts.partition_point(start => i128(start) + reach_um < center_um)
}

// Returns the start that's nearest to the center, if any is in reach.
pub fn nearest(starts: [Length], center_um: Int, reach_um: Length) -> Length? {
  after = starts.partition_point(start => start < center_um)
  either_side = starts[max(after - 1, 0)..min(after + 1, starts.size)]
  found = try either_side.min_by(start => (i128(start) - center_um).abs())
  if is_near(found, center_um, reach_um) { found } else { none }
}

pub fn is_near(start_um: Length, center_um: Int, reach_um: Length) -> Bool {
  (i128(start_um) - center_um).abs() <= reach_um
}
