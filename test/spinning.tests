// Makes up yarn and runs it through a lot, for the tests of the verdicts on rollers.

import math { tau }
import random
import yarn { Kind, Lot, Roller, Settings, Table, Verdict }
import ./sample { meter, mm, new_lot, sample_rollers }

// The position of either front roller.
pub type FrontAt = Int where 0 <= it <= 1

// A place in under half of a turn: on the back roller, or as a percent of any turn.
pub type BackPlaceMm = Int where 0 <= it <= 1240
pub type PlacePercent = Int where 0 <= it <= 40

// A frame and its sensor. The defaults are the sample caller's.
pub data Frame {
  rollers: List<Roller> = sample_rollers,
  join_um: Int = 4 * mm,
  thick_percent: Int = 45,
  thin_percent: Int = 30,
  reading_um: Int = 2 * mm,
}

pub fn Frame.new_lot(self) -> Lot {
  Lot.new(Settings {
    nominal_thickness: 1000,
    stretch_um: 20 * meter,
    join_um: @join_um,
    table: Table {
      thick_percents: [@thick_percent],
      thin_percents: [@thin_percent],
      lengths_um: [0],
    },
    grades: [],
    rollers: @rollers,
  })
}

pub fn verdicts_of(edit lot: Lot) -> List<Verdict> {
  _ = lot.finish()
  lot.summary().rollers.map(report => report.verdict)
}

// `missed` is how many readings were lost just before the mark's first.
pub data Mark { start_um: Int, length_um: Int, missed: Int = 0 }

// Returns the marks of something that turns. `offsets_um` says where they begin in each turn.
pub fn turning(turns: Int, turn_um: Int, offsets_um: [Int], length_um: Int) -> List<Mark> {
  var marks = List<Mark>()
  for turn in 1..=turns {
    for offset_um in offsets_um {
      marks.push(Mark { start_um: turn * turn_um + offset_um, length_um })
    }
  }

  marks
}

pub fn some_of(marks: [Mark], percent: Int, seed: u32) -> List<Mark> {
  var rng = random.stream(seed, 0)
  marks.filter(_ => rng.below(100) < percent)
}

pub fn scattered(count: Size, lot_um: Int, seed: u32) -> List<Mark> {
  var rng = random.stream(seed, 1), marks = List<Mark>()
  for _ in 0..count {
    marks.push(Mark { start_um: rng.below(lot_um), length_um: 4 * mm })
  }

  marks
}

pub fn Frame.marked(self, marks: [Mark], kind: Kind = :thick) -> List<Verdict> {
  var lot = @new_lot()
  @run_marks(edit lot, marks, kind)
  verdicts_of(edit lot)
}

// Runs even yarn with these marks. To save time, one reading stands for all the yarn between two.
pub fn Frame.run_marks(self, edit lot: Lot, marks: [Mark], kind: Kind = :thick) {
  percent = if kind is :thick { 115 + @thick_percent } else { 85 - @thin_percent }
  var traveled_um = lot.summary().length_um
  for mark in marks.sorted_by(each => each.start_um) {
    start_um = mark.start_um - mark.start_um % @reading_um
    _ = lot.push(max(traveled_um, start_um - mark.missed * @reading_um), 1000)
    traveled_um = max(traveled_um, start_um)
    while traveled_um + @reading_um <= mark.start_um + mark.length_um {
      traveled_um += @reading_um
      _ = lot.push(traveled_um, u32(10 * percent))
    }
  }
}

// Runs noisy yarn whose thickness at each place is given.
pub fn Frame.noisy(
  self,
  lot_um: Int,
  noise: F64,
  seed: u32,
  thickness_at: fn(Int) -> F64,
) -> List<Verdict> {
  var lot = @new_lot(), rng = random.new(seed)
  for traveled_um in @reading_um..=lot_um by @reading_um {
    thickness = thickness_at(traveled_um) * (1.0 + noise * rng.normal())
    _ = lot.push(traveled_um, u32(thickness.to_int_clamped(0, 10_000)))
  }

  verdicts_of(edit lot)
}

pub fn swinging(place_um: Int, turn_um: Int, swing: F64) -> F64 {
  1000.0 * (1.0 + swing * (tau * F64(place_um) / F64(turn_um)).sin())
}

// A pattern that also fits a worn roller blames nothing else, so it's as good as none.
pub fn blame(verdicts: [Verdict]) -> List<Verdict> {
  verdicts.map(verdict => {
    if verdict is :also_fits(cause) and verdicts[cause] is :worn { :no_pattern } else { verdict }
  })
}

// Returns the verdicts in which the rollers at these positions are worn, and no other has a
// pattern.
pub fn only_worn(positions: [Int], listed: Size = 3) -> List<Verdict> {
  List.filled_by(listed, at => if positions.has(at) { Verdict.worn } else { :no_pattern })
}
