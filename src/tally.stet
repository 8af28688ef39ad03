// Counts a lot's finished faults.

import ./classes { Class }
import ./faults { Fault }
import ./grades { Grade }
import ./normal { Length }
import ./sums { is_ratio }

const um_per_100_km = 100_000_000_000

pub data ClassCount { class: Class, count: Int }

pub type Tally {
  pub readonly total: Int = 0,
  by_class: Map<Class, Int>,
  pub readonly grades: List<Grade>,
  // How many faults each grade has rejected.
  pub readonly cuts: List<Int>,
}
  // **The counts add up.**
  claim @by_class.values().sum() == @total
  claim every _, count in @by_class { count >= 0 }
  claim @cuts.size == @grades.size
  claim every cuts in @cuts { 0 <= cuts <= @total }

// The classes are given in advance so that they're listed in order, even if they stay empty.
pub fn Tally.new(classes: [Class], grades: [Grade]) -> Tally {
  claim result.total == 0 and result.grades == grades
  claim every cuts in result.cuts { cuts == 0 }

  var by_class = Map<Class, Int>()
  for class in classes {
    invariant by_class.values().sum() == 0 and every _, count in by_class { count == 0 }

    by_class[class] = 0
  }

  Tally { by_class, grades, cuts: List.filled(grades.size, 0) }
}

pub spec fn Tally.count_of(self, class: Class) -> Int { @by_class.get(class) else 0 }

pub fn Tally.add(edit self, fault: Fault, class: Class) {
  claim @total == old @total + 1
  claim every each: Class {
    @count_of(each) == (old self).count_of(each) + Int(each == class)
  }

  claim @grades == old @grades
  claim every at, grade in @grades { @cuts[at] == (old @cuts)[at] + Int(grade.rejects(fault)) }

  @by_class.increment(class)
  @total += 1
  for at, grade in @grades {
    if grade.rejects(fault) { @cuts[at] += 1 }
  }
}

pub fn Tally.class_counts(self) -> List<ClassCount> {
  claim result.sum(row => row.count) == @total
  claim every row in result { row.count == @count_of(row.class) }

  @by_class.map((class, count) => ClassCount { class, count })
}

// The claims have their own 100 km, so that a slip in the code's can't pass.
spec fn times_100_km(count: Int) -> Int { count * 100 * 1000 * 1_000_000 }

// `figure` is the count for each 100 km of a lot of this length, rounded up.
pub spec fn is_per_100_km(figure: Int, count: Int, length_um: Int) -> Bool {
  is_ratio(figure, times_100_km(count), length_um)
}

// With no rounding, the count comes to no more than `most` for each 100 km.
pub spec fn is_at_most_per_100_km(most: Int, count: Int, length_um: Int) -> Bool {
  times_100_km(count) <= most * length_um
}

// Returns a count of cuts or splices, for each 100 km of a lot of this length.
pub fn per_100_km(count: Int, length_um: Length) -> Int {
  proved require length_um > 0 and 0 <= count <= 2 * length_um

  claim is_per_100_km(result, count, length_um)

  Int((i128(count) * um_per_100_km).div_round(length_um, :up) else never)
}
