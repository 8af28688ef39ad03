import random
import ./evidence { Evidence }
import ./normal { Length }

const mm = 1000
const front = Roller { circumference_um: 80 * mm, tolerance_um: mm }

// Returns what faults at these places say about the front roller, with a reading every `step_um`.
fn evidence_from(starts: [Int], step_um: Length = mm) -> Evidence {
  var spacings = Spacings.new([front], 0), read_at = starts.map(start => start - start % step_um)
  read_at.sort()
  read_at.dedup()
  for start_um in read_at {
    spacings.add(Fault {
      kind: :thick,
      start_um,
      length_um: step_um,
      peak_percent: 50,
      resolution_um: step_um,
    })
  }

  spacings.watches[0].turn
}

fn every_turn(count: Size, spacing_um: Int) -> List<Int> {
  List.filled_by(count, turn => turn * spacing_um)
}

fn scattered(seed: u32, count: Size, length_um: Int) -> List<Int> {
  var rng = random.new(seed), starts = List<Int>()
  for _ in 0..count { starts.push(rng.below(length_um)) }
  starts
}

test "a fault on every turn is convincing after 14 turns, and a few are not" {
  expect evidence_from(every_turn(13, 80 * mm)).repeats == 12
  expect not evidence_from(every_turn(12, 80 * mm)).is_convincing
  expect evidence_from(every_turn(14, 80 * mm)).is_convincing
}

fn repeats_at(spacing_um: Int) -> Int { evidence_from(every_turn(50, spacing_um)).repeats }

// The tolerance and a reading are 1 mm each.
test repeats_at {
  77_000 => 0
  78_000 => 49
  82_000 => 49
  83_000 => 0
}

test "wear is found among three times as many random faults" (seed: u32) {
  var rng = random.new(Int(seed) + 1)
  some_turns = every_turn(3000, 80 * mm).filter(_ => rng.below(5) < 2)
  expect evidence_from(some_turns + scattered(seed, 3600, 240_000 * mm)).is_convincing
}

test "wear that comes and goes in a long lot is found, and remembered" {
  late = every_turn(30, 80 * mm).map(start => start + 900_000 * mm)
  expect evidence_from(late + scattered(1, 10_000, 2_000_000 * mm)).is_convincing
}

test "random faults convince nobody, however dense they are or coarse the readings" (seed: u32) {
  for mean_gap_um in [3 * mm, 30 * mm, 300 * mm] {
    for step_um in [mm, 20 * mm, 80 * mm] {
      expect not evidence_from(scattered(seed, 500, 500 * mean_gap_um), step_um).is_convincing
    }
  }
}

test "a patch with a fault at every other reading isn't blamed on the roller" {
  expect not evidence_from(every_turn(5000, 2 * mm)).is_convincing
}

test "only recent faults are kept" {
  var spacings = Spacings.new([front], 0)
  for start_um in every_turn(10_000, 10 * mm) {
    spacings.add(Fault { kind: :thin, start_um, length_um: mm, peak_percent: 50 })
    expect spacings.starts.recent.size < 40
  }
}

test "dense faults on the grid of coarse readings aren't taken for repeats" {
  expect not evidence_from(scattered(304, 500, 1500 * mm), each(mm, 20 * mm)).is_convincing
}
