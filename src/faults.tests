// Returns (start, length, peak) for each fault in pieces that are 10 µm long.
fn gathered(kind: Kind, join_um: Int, deviations: [Int]) -> List<(Int, Int, Int)> {
  var gatherer = Gatherer.new(kind, 40, join_um), found = List<Fault>()
  for at, deviation in deviations {
    piece = Piece { start_um: at * 10, end_um: at * 10 + 10, deviation }
    if gatherer.step(piece) is some(fault) { found.push(fault) }
  }

  found.map(fault => (Int(fault.start_um), Int(fault.length_um), fault.peak_percent))
}

test "a fault begins at the threshold, and keeps its peak" {
  expect gathered(:thick, 0, [39, -90, 0]).is_empty()
  expect gathered(:thick, 0, [0, 40, 90, 50, 0]) == [(10, 30, 90)]
  expect gathered(:thin, 0, [90, -39, -40, -70, 0]) == [(20, 20, 70)]
}

test "deviations are one fault if the gap between them is within the joining distance" {
  deviations = [50, 0, 0, 60, 0, 0, 0]
  expect gathered(:thick, 20, deviations) == [(0, 40, 60)]
  expect gathered(:thick, 19, deviations) == [(0, 10, 50), (30, 10, 60)]
}

test "a fault isn't finished while a later deviation could still join it" {
  expect gathered(:thick, 20, [50, 0, 0]).is_empty()
  expect gathered(:thick, 20, [50, 0, 0, 0]) == [(0, 10, 50)]
}

test "a short thin place doesn't split a thick fault" {
  expect gathered(:thick, 10, [50, -80, 50, 0, 0]) == [(0, 30, 50)]
}
