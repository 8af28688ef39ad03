// Counts the splices that take out the faults which one grade rejects.

import ./faults { Fault }
import ./grades { Grade }
import ./normal { Length }

pub type Splices {
  pub readonly reach_um: Length,
  pub readonly count: Int = 0,
  // The fault that was added last. All the others end before it does.
  pub readonly last: Fault? = none,
  // How many splices are out of reach of the fault that was open when the last was added. It may
  // yet be rejected, and then it joins all the others, however many they've become.
  before_open: Int = 0,
  // Rejecting one more fault can join two splices, so a tighter grade may have a lower `count`.
  // This count never falls that way, since a fault only joins others here if any grade that
  // rejects them would have to reject it too.
  pub readonly judged: Int = 0,
  // The fault that the next to be judged a splice has to be out of reach of.
  anchor: Fault? = none,
}
  claim if @last is some(last) {
    @anchor is some(anchor)
      and 0 <= @before_open < @count <= @judged <= anchor.end_um() <= last.end_um()
  } else {
    @anchor is none and @count == 0 and @judged == 0
  }

pub fn Splices.new(reach_um: Length) -> Splices { Splices { reach_um } }

// The fault, if there is one, ends after all that have been added.
pub spec fn Splices.is_before(self, next: Fault?) -> Bool {
  if next is some(fault) {
    fault.length_um > 0
      and fault.end_um() <= Int.max_value()
      and if @last is some(last) { last.end_um() < fault.end_um() }
  }
}

pub spec fn end_apart(thick: Fault?, thin: Fault?) -> Bool {
  if thick is some(one) and thin is some(other) { one.end_um() != other.end_um() }
}

// Returns the splices once a call has finished these faults, and left another one open.
pub fn Splices.after(self, grade: Grade, thick: Fault?, thin: Fault?, open: Fault?) -> Splices {
  proved require @is_before(thick) and @is_before(thin) and end_apart(thick, thin)

  claim never panics
  claim result.reach_um == @reach_um
  claim result.last == @last or (result.last is some(last) and (thick == last or thin == last))
  claim @judged
    <= result.judged
    <= @judged + rejected_of(grade, thick).size + rejected_of(grade, thin).size
  claim (result.last is none)
    == (@last is none
      and rejected_of(grade, thick).is_empty()
      and rejected_of(grade, thin).is_empty())

  (first, second) = in_order_of_end(thick, thin)
  var next = self
  if first is some(fault) and grade.rejects(fault) { next = next.plus(fault, second else open) }
  if second is some(fault) and grade.rejects(fault) { next = next.plus(fault, open) }
  next
}

pub fn in_order_of_end(thick: Fault?, thin: Fault?) -> (Fault?, Fault?) {
  is_thin_first = thick is some(one) and thin is some(other) and other.ends_before(one)
  if is_thin_first { (thin, thick) } else { (thick, thin) }
}

// Adds a rejected fault. `open` is the one of the other kind that has begun and is still to come.
fn Splices.plus(self, fault: Fault, open: Fault?) -> Splices {
  proved require @is_before(fault)

  earliest = if open is some(other) and other.start_um < fault.start_um { other } else { fault }
  neighbor = @near(@last, fault)
  is_apart =
    @near(@anchor, fault) is none and not (neighbor is some(last) and last.is_as_bad_as(fault))
  moves_anchor = neighbor is some(last) and @anchor == last and fault.is_as_bad_as(last)
  Splices {
    reach_um: @reach_um,
    count: @count_before(fault) + 1,
    last: fault,
    before_open: @count_before(earliest),
    judged: @judged + Int(is_apart),
    anchor: if is_apart or moves_anchor { fault } else { @anchor },
  }
}

// Returns how many splices end more than the reach before this fault, which is still to be added.
fn Splices.count_before(self, fault: Fault) -> Int {
  last = @last else return 0
  gap_um = gap_between(last, fault)
  if gap_um > @reach_um { @count } else if gap_um >= 0 { @count - 1 } else { @before_open }
}

// Returns the earlier fault, if it's within reach of the later one.
fn Splices.near(self, earlier: Fault?, later: Fault) -> Fault? {
  if gap_between(try earlier, later) <= @reach_um { earlier } else { none }
}

// It's negative if the later fault begins before the earlier one ends.
fn gap_between(earlier: Fault, later: Fault) -> i128 {
  i128(later.start_um) - earlier.start_um - earlier.length_um
}

// Returns the splices that these faults need, given in the order that they end.
pub spec fn splices_for(faults: [Fault], reach_um: Int) -> Int {
  last = faults.last() else return 0
  splices_before(faults[..faults.size - 1], reach_um, last.start_um) + 1
}

// A fault ends a splice if it's out of reach of all the later ones, and of `next_um`.
spec fn splices_before(faults: [Fault], reach_um: Int, next_um: Int) -> Int {
  last = faults.last() else return 0
  splices_before(faults[..faults.size - 1], reach_um, min(next_um, last.start_um))
    + Int(next_um - last.end_um() > reach_um)
}

// These are the splices that just these faults need.
pub spec fn Splices.are_exact_for(self, faults: [Fault]) -> Bool {
  @last == faults.last() and @count == splices_for(faults, @reach_um)
}

// If the fault began before the last one ended, it hasn't been forgotten what lay before it.
pub spec fn Splices.is_ready_for(self, faults: [Fault], next: Fault?) -> Bool {
  if next is some(fault) and @last is some(last) and fault.start_um < last.end_um() {
    @before_open == splices_before(faults, @reach_um, fault.start_um)
  }
}

pub spec fn rejected_of(grade: Grade, closed: Fault?) -> [Fault] {
  if closed is some(fault) and grade.rejects(fault) { [fault] } else { [] }
}

// The tight splices are of all the faults that the loose ones are, and maybe of others.
pub spec fn Splices.is_judged_harder(self, loose: Splices, loose_grade: Grade) -> Bool {
  @reach_um == loose.reach_um
    and @judged >= loose.judged
    and (if loose.last is some(theirs) {
      loose_grade.rejects(theirs) and @last is some(ours) and theirs.end_um() <= ours.end_um()
    })
    and (if @last is some(ours) and loose_grade.rejects(ours) { loose.last == ours })
    and if @judged == loose.judged and @anchor is some(ours) and loose.anchor is some(theirs) {
      ours.end_um() <= theirs.end_um()
        and if @anchor == @last { ours == theirs and loose.last == ours }
    }
}

pub proof fn tightening_lowers_no_judged_count(
  loose: Splices,
  tight: Splices,
  loose_grade: Grade,
  tight_grade: Grade,
  thick: Fault?,
  thin: Fault?,
  open: Fault?,
) {
  require tight_grade.tightens(loose_grade) and tight.is_judged_harder(loose, loose_grade)
  require tight.is_before(thick) and tight.is_before(thin) and end_apart(thick, thin)

  claim tight.after(tight_grade, thick, thin, open)
    .is_judged_harder(loose.after(loose_grade, thick, thin, open), loose_grade)
}

pub proof fn counting_stays_exact(
  splices: Splices,
  faults: [Fault],
  grade: Grade,
  thick: Fault?,
  thin: Fault?,
  open: Fault?,
) {
  spec ordered = in_order_of_end(thick, thin)
  spec more = faults + rejected_of(grade, ordered.0) + rejected_of(grade, ordered.1)

  require splices.is_before(thick) and splices.is_before(thin) and end_apart(thick, thin)
  require thick is none or thin is none or open is none
  require splices.are_exact_for(faults) and splices.is_ready_for(faults, open)
  require splices.is_ready_for(faults, thick) and splices.is_ready_for(faults, thin)

  claim splices.after(grade, thick, thin, open).are_exact_for(more)
  claim splices.after(grade, thick, thin, open).is_ready_for(more, open)
}
