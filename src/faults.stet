// Gathers deviations from the normal thickness into faults.

import ./normal { Length }

pub type Kind = thick | thin

// A thick or thin place in the yarn.
pub data Fault {
  kind: Kind,
  // Where it begins, measured from the start of the lot.
  start_um: Length,
  length_um: Length,
  // Its largest deviation, over the normal if it's thick and under the normal if it's thin.
  peak_percent: Int,
  // The length of its first reading, which is how exactly its start is known.
  resolution_um: Length = 0,
}

pub spec fn Fault.end_um(self) -> Int { @start_um + @length_um }

pub fn Fault.ends_before(self, other: Fault) -> Bool {
  @start_um - other.start_um < other.length_um - @length_um
}

// Any grade that rejects the other fault rejects this one too.
pub fn Fault.is_as_bad_as(self, other: Fault) -> Bool {
  @kind == other.kind and @peak_percent >= other.peak_percent and @length_um >= other.length_um
}

// The piece of yarn that passed between two readings, and how far the second was from the normal.
pub data Piece { start_um: Length, end_um: Length, deviation: Int }
  where start_um < end_um and deviation >= -100

// Gathers the faults of one kind. Thick and thin places are gathered apart, so that a lower
// threshold for one kind can't break a fault of the other into parts that pass.
pub type Gatherer {
  pub readonly kind: Kind,
  pub readonly threshold_percent: Int,
  pub readonly join_um: Int,
  // The fault that the next pieces may still add to.
  pub readonly open: Fault? = none,
}
  claim if @open is some(fault) {
    fault.kind == @kind and fault.peak_percent >= @threshold_percent and fault.length_um > 0
  }

pub fn Gatherer.new(kind: Kind, threshold_percent: Int, join_um: Int) -> Gatherer {
  Gatherer { kind, threshold_percent, join_um }
}

pub spec fn Gatherer.is_before(self, position_um: Int) -> Bool {
  if @open is some(fault) { fault.end_um() <= position_um }
}

pub spec fn Gatherer.is_recent(self, position_um: Int) -> Bool {
  if @open is some(fault) { position_um - fault.end_um() <= @join_um }
}

// If this piece of yarn reaches the threshold, it begins a fault or adds just itself to the open
// one. If it doesn't, the open fault is left as it was, until more than `join_um` has passed.
pub spec fn Gatherer.has_taken(
  self,
  before: Gatherer,
  start_um: Int,
  end_um: Int,
  deviation: Int,
) -> Bool {
  percent = if @kind is :thick { deviation } else { -deviation }
  if percent < @threshold_percent {
    may_be_joined = before.open is some(earlier) and end_um - earlier.end_um() <= @join_um
    return if may_be_joined { @open == before.open } else { @open is none }
  }

  fault = @open else return false
  fault.end_um() == end_um
    and if before.open is some(earlier) {
      fault.start_um == earlier.start_um
        and fault.peak_percent == max(earlier.peak_percent, percent)
        and fault.resolution_um == earlier.resolution_um
    } else {
      fault.start_um == start_um
        and fault.peak_percent == percent
        and fault.resolution_um == end_um - start_um
    }
}

// The fault that was open before is either the one finished, or is still open and no smaller.
pub spec fn Gatherer.has_kept(self, before: Gatherer, finished: [Fault]) -> Bool {
  earlier = before.open else return finished.is_empty()
  later = @open else return finished == [earlier]
  finished.is_empty()
    and later.start_um == earlier.start_um
    and later.length_um >= earlier.length_um
    and later.peak_percent >= earlier.peak_percent
}

// Returns the fault that has been finished since `before`, if one has.
pub spec fn Gatherer.closed(self, before: Gatherer) -> Fault? {
  if @open is none { before.open } else { none }
}

// Takes in the next piece of yarn, and returns the open fault if the piece shows that it's over.
pub fn Gatherer.step(edit self, piece: Piece) -> Fault? {
  proved require @is_before(piece.start_um)

  claim @is_before(piece.end_um)
  claim @has_taken(old self, piece.start_um, piece.end_um, piece.deviation)
  claim @has_kept(old self, if result is some(fault) { [fault] } else { [] })

  percent = if @kind is :thick { piece.deviation } else { -piece.deviation }
  if percent >= @threshold_percent {
    @extend(piece, percent)
    return none
  }

  fault = try @open
  gap_um = piece.end_um - fault.start_um - fault.length_um
  if gap_um > @join_um { @close() } else { none }
}

// Returns the open fault, if there is one, as finished.
pub fn Gatherer.close(edit self) -> Fault? { @open.take() }

fn Gatherer.extend(edit self, piece: Piece, percent: Int) {
  proved require @is_before(piece.start_um) and percent >= @threshold_percent

  so_far = @open else Fault {
    kind: @kind,
    start_um: piece.start_um,
    length_um: 0,
    peak_percent: percent,
    resolution_um: piece.end_um - piece.start_um,
  }

  @open = Fault {
    ..so_far,
    length_um: piece.end_um - so_far.start_um,
    peak_percent: max(so_far.peak_percent, percent),
  }
}
