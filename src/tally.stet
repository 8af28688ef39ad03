// Counts a lot's finished faults.

import ./classes { Class }
import ./faults { Fault }
import ./grades { Grade }

pub data ClassCount { class: Class, count: Int }

pub type Tally {
  pub readonly total: Int = 0,
  by_class: Map<Class, Int>,
  pub readonly grades: List<Grade>,
  // How many faults each grade has rejected.
  pub readonly cuts: List<Int>,
}
  // **The counts add up.**
  claim @by_class.values().sum() == @total
  claim every _, count in @by_class { count >= 0 }
  claim @cuts.size == @grades.size

// The classes are given in advance so that they're listed in order, even if they stay empty.
pub fn Tally.new(classes: [Class], grades: [Grade]) -> Tally {
  claim result.total == 0 and result.grades == grades
  claim every cuts in result.cuts { cuts == 0 }

  var by_class = Map<Class, Int>()
  for class in classes {
    invariant by_class.values().sum() == 0 and every _, count in by_class { count == 0 }

    by_class[class] = 0
  }

  Tally { by_class, grades, cuts: List.filled(grades.size, 0) }
}

pub spec fn Tally.count_of(self, class: Class) -> Int { @by_class.get(class) else 0 }

pub fn Tally.add(edit self, fault: Fault, class: Class) {
  claim @total == old @total + 1
  claim every each: Class {
    @count_of(each) == (old self).count_of(each) + Int(each == class)
  }

  claim @grades == old @grades
  claim every at, grade in @grades { @cuts[at] == (old @cuts)[at] + Int(grade.rejects(fault)) }

  @by_class.increment(class)
  @total += 1
  for at, grade in @grades {
    if grade.rejects(fault) { @cuts[at] += 1 }
  }
}

pub fn Tally.class_counts(self) -> List<ClassCount> {
  claim result.sum(row => row.count) == @total
  claim every row in result { row.count == @count_of(row.class) }

  @by_class.map((class, count) => ClassCount { class, count })
}
