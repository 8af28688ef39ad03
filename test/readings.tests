// Checks the verdicts when there are few readings to a roller's turn.

import random
import yarn { Roller, Verdict }
import ./sample { mm }
import ./spinning { Frame, verdicts_of }

type TurnMm = Int where 40 <= it <= 3000
type HalfReadings = Int where 1 <= it <= 20
type JitterPercent = Int where 0 <= it <= 40
type FaultPercent = Int where 1 <= it <= 15

// The readings keep time with the roller, as they do if its own counter sets them off.
test "random faults give a roller no pattern, however far apart the readings are" (
  turn_mm: TurnMm,
  per_turn: HalfReadings,
  jitter: JitterPercent,
  faults: FaultPercent,
  seed: u32,
) {
  set_time_limit(120s)

  turn_um = turn_mm * mm
  frame = Frame { rollers: [Roller { circumference_um: turn_um, tolerance_um: turn_um / 100 }] }
  jitter_um = 2 * turn_um / per_turn * jitter / 100
  var lot = frame.new_lot(), rng = random.new(seed)
  for reading in 1..=100_000 {
    traveled_um = reading * 2 * turn_um / per_turn + rng.below(2 * jitter_um + 1) - jitter_um
    _ = lot.push(traveled_um, if rng.below(100) < faults { 1700 } else { 1000 })
  }

  expect verdicts_of(edit lot) == [:no_pattern]
}

// The first reading of each 100 mm turn is thick.
fn verdict_with(reading_um: Int) -> Verdict {
  frame = Frame { rollers: [Roller { circumference_um: 100 * mm, tolerance_um: mm }] }
  var lot = frame.new_lot()
  for traveled_um in reading_um..=5000 * reading_um by reading_um {
    _ = lot.push(traveled_um, if traveled_um % (100 * mm) < reading_um { 1800 } else { 1000 })
  }

  verdicts_of(edit lot)[0]
}

// README.md gives five readings to a turn as the limit.
test verdict_with {
  10_000 => :worn
  20_000 => :worn
  20_001 => :no_pattern
  25_000 => :no_pattern
}
