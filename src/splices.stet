// Counts the splices that take out the faults which one grade rejects.

import ./faults { Fault }
import ./normal { Length }

pub type Splices {
  pub readonly reach_um: Length,
  pub readonly count: Int = 0,
  // The fault that was added last. None of the others ends later.
  pub readonly last: Fault? = none,
  // How many splices are out of reach of the fault that was open when the last was added. It may
  // yet be rejected, and then it joins all the others, however many they've become.
  before_open: Int = 0,
  // Rejecting one more fault can join two splices, so a tighter grade may have a lower `count`.
  // This count never falls that way, since a fault only joins others here if any grade that
  // rejects them would have to reject it too.
  pub readonly judged: Int = 0,
  // The fault that the next to be judged a splice has to be out of reach of.
  pub readonly anchor: Fault? = none,
}

pub fn Splices.new(reach_um: Length) -> Splices { Splices { reach_um } }

// Takes in a rejected fault. They have to come in the order that they end. `open` is the fault of
// the other kind that has begun and is still to come, if there is one.
pub fn Splices.add(edit self, fault: Fault, open: Fault?) {
  before = @count_before(fault)
  if open is some(other) { @before_open = min(before, @count_before(other)) }
  @count = before + 1
  @judge(fault)
  @last = fault
}

fn Splices.judge(edit self, fault: Fault) {
  if @last is some(last) and gap_between(last, fault) <= @reach_um {
    if @anchor == last and fault.is_as_bad_as(last) {
      @anchor = fault
      return
    }

    if last.is_as_bad_as(fault) { return }
  }

  if @anchor is some(anchor) and gap_between(anchor, fault) <= @reach_um { return }
  @judged += 1
  @anchor = fault
}

// Returns how many splices end more than the reach before this fault, which is still to be added.
fn Splices.count_before(self, fault: Fault) -> Int {
  last = @last else return 0
  gap_um = gap_between(last, fault)
  if gap_um > @reach_um { @count } else if gap_um >= 0 { @count - 1 } else { @before_open }
}

// It's negative if the later fault begins before the earlier one ends.
fn gap_between(earlier: Fault, later: Fault) -> i128 {
  i128(later.start_um) - earlier.start_um - earlier.length_um
}
