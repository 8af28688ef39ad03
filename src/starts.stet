// Keeps the places where recent faults began, and searches them.

import ./normal { Length }

pub type Starts {
  // The longest turn that's watched. Starts are kept for at least two of them.
  longest_um: Int,
  // These are in order.
  pub readonly recent: List<Length> = [],
}

pub fn Starts.new(longest_um: Int) -> Starts { Starts { longest_um } }

// Takes in a start, which has to be after the earlier ones.
pub fn Starts.add(edit self, start_um: Length) {
  // Old starts are dropped in bulk, so that each is moved about once. The last is kept however old
  // it is, for `last_two`.
  stale = @recent.partition_point(start => (i128(start_um) - start) / 2 > @longest_um)
  if stale > @recent.size / 2 { @recent.remove_range(0, stale - 1) }
  @recent.push(start_um)
}

pub fn Starts.last_two(self) -> (Length, Length)? {
  [.., first_um, second_um] = @recent else return none
  (first_um, second_um)
}

pub fn Starts.count_near(self, center_um: i128, reach_um: Length) -> Int {
  @recent.partition_point(start => i128(start) - reach_um <= center_um)
    - @recent.partition_point(start => i128(start) + reach_um < center_um)
}

// Returns the start that's nearest to the center, if any is in reach.
pub fn Starts.nearest(self, center_um: Int, reach_um: Length) -> Length? {
  after = @recent.partition_point(start => start < center_um)
  either_side = @recent[max(after - 1, 0)..min(after + 1, @recent.size)]
  found = try either_side.min_by(start => (i128(start) - center_um).abs())
  if is_near(found, center_um, reach_um) { found } else { none }
}

pub fn is_near(start_um: Length, center_um: Int, reach_um: Length) -> Bool {
  (i128(start_um) - center_um).abs() <= reach_um
}
