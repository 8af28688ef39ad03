// Counts a lot's finished faults.

import ./classes { Class }

pub data ClassCount { class: Class, count: Int }

pub type Tally { pub readonly total: Int = 0, pub readonly by_class: Map<Class, Int> }
  // **The counts add up.**
  claim @by_class.values().sum() == @total
  claim every _, count in @by_class { count >= 0 }

// The classes are given in advance so that they're listed in order, even if they stay empty.
pub fn Tally.new(classes: [Class]) -> Tally {
  claim result.total == 0

  var by_class = Map<Class, Int>()
  for class in classes {
    invariant by_class.values().sum() == 0 and every _, count in by_class { count == 0 }

    by_class[class] = 0
  }

  Tally { by_class }
}

pub spec fn Tally.count_of(self, class: Class) -> Int { @by_class.get(class) else 0 }

pub fn Tally.add(edit self, class: Class) {
  claim @total == old @total + 1
  claim every each: Class {
    @count_of(each) == (old self).count_of(each) + Int(each == class)
  }

  @by_class.increment(class)
  @total += 1
}

pub fn Tally.class_counts(self) -> List<ClassCount> {
  claim result.sum(row => row.count) == @total
  claim every row in result { row.count == @count_of(row.class) }

  @by_class.map((class, count) => ClassCount { class, count })
}
