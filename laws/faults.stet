// No thick or thin place is lost, and no fault is more than its readings.

part of proved

// The pieces of yarn that passed between a lot's readings, and its faults of one kind.
pub data Measured { pieces: List<Piece> = [], faults: List<Fault> = [] }

// Makes the calls, and finishes the lot.
pub fn measure(settings: Settings, calls: [Call], kind: Kind) -> Measured {
  claim succeeds == settings.is_usable()

  // **No place is lost.** Each piece that reaches the table is in a fault that's at least as large.
  claim if succeeds {
    every piece in result.pieces {
      if percent_of(piece, kind) >= first_percent(settings, kind) {
        any fault in result.faults { holds(fault, piece) }
      }
    }
  }

  // **No fault is larger or longer than its readings.**
  claim if succeeds {
    every fault in result.faults {
      is_borne_out(fault, result.pieces, first_percent(settings, kind))
    }
  }

  // **No yarn is in two faults of one kind,** so none is returned twice.
  claim if succeeds { are_in_order(result.faults) }

  var lot = Lot.new(settings), measured = Measured {}
  for call in calls {
    // The claims hold all along, if the open fault is counted among the others.
    invariant lot.table == settings.table and has_gathered(lot, kind, measured)

    call_and_measure(edit lot, call, kind, edit measured)
  }

  call_and_measure(edit lot, :finish, kind, edit measured)
  measured
}

spec fn first_percent(settings: Settings, kind: Kind) -> Int {
  percents = if kind is :thick {
    settings.table.thick_percents
  } else {
    settings.table.thin_percents
  }

  percents.first() else 0
}

spec fn percent_of(piece: Piece, kind: Kind) -> Int {
  if kind is :thick { piece.deviation } else { -piece.deviation }
}

spec fn holds(fault: Fault, piece: Piece) -> Bool {
  fault.start_um <= piece.start_um
    and piece.end_um <= fault.end_um()
    and percent_of(piece, fault.kind) <= fault.peak_percent
}

// The fault begins and ends with pieces that reach the threshold, and its peak is one of its own.
spec fn is_borne_out(fault: Fault, pieces: [Piece], threshold: Int) -> Bool {
  (any first in pieces {
    first.start_um == fault.start_um and percent_of(first, fault.kind) >= threshold
  })
    and (any last in pieces {
      last.end_um == fault.end_um() and percent_of(last, fault.kind) >= threshold
    })
    and any peak in pieces {
      holds(fault, peak) and percent_of(peak, fault.kind) == fault.peak_percent
    }
}

spec fn are_in_order(faults: [Fault]) -> Bool {
  every at, later in faults {
    later.length_um > 0 and every earlier in faults[..at] { earlier.end_um() <= later.start_um }
  }
}

spec fn has_gathered(lot: Lot, kind: Kind, measured: Measured) -> Bool {
  gatherer = if kind is :thick { lot.thick } else { lot.thin }
  (every piece in measured.pieces {
    if percent_of(piece, kind) >= gatherer.threshold_percent {
      (gatherer.open is some(open) and holds(open, piece))
        or any fault in measured.faults { holds(fault, piece) }
    }
  })
    and are_in_order(measured.faults)
    and (every fault in measured.faults {
      fault.end_um() <= lot.length_um
        and is_borne_out(fault, measured.pieces, gatherer.threshold_percent)
    })
    and if gatherer.open is some(open) {
      open.length_um > 0
        and is_borne_out(open, measured.pieces, gatherer.threshold_percent)
        and every fault in measured.faults { fault.end_um() <= open.start_um }
    }
}

fn call_and_measure(edit lot: Lot, call: Call, kind: Kind, edit measured: Measured) {
  proved require has_gathered(lot, kind, measured)

  claim has_gathered(lot, kind, measured) and lot.table == old lot.table
  claim if call is :finish { lot.thick.open is none and lot.thin.open is none }

  if call is :push(end_um, thickness) and end_um > lot.length_um {
    deviation = lot.normal.deviation(thickness)
    measured.pieces.push(Piece { start_um: lot.length_um, end_um, deviation })
  }

  finished = make_call(edit lot, call).map(found => found.fault)
  measured.faults.append(finished.filter(fault => fault.kind == kind))
}
