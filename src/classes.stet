// Puts each fault in one cell of the mill's table, by its kind, its size and its length.

import ./faults { Fault, Kind }

// The mill's table. Each list gives where its bands begin, in rising order. A band runs up to the
// next one's beginning, and the last has no end.
pub data Table {
  // Percent over the normal. Yarn that's under the first isn't a thick place.
  thick_percents: List<Int>,
  // Percent under the normal, up to 100. Yarn that's under the first isn't a thin place.
  thin_percents: List<Int>,
  // The first has to be 0, so that no fault is too short to have a class.
  lengths_um: List<Int>,
}

// A cell of the table. Its bands are positions in the table's lists, counted from 0.
pub data Class { kind: Kind, size_band: Int, length_band: Int }

pub fn Table.percents(self, kind: Kind) -> [Int] {
  if kind is :thick { @thick_percents } else { @thin_percents }
}

// Returns the smallest deviation that's a fault.
pub fn Table.threshold(self, kind: Kind) -> Int {
  proved require @is_valid()

  @percents(kind)[0]
}

pub spec fn Table.is_valid(self) -> Bool {
  are_bands(@thick_percents)
    and are_bands(@thin_percents)
    and are_bands(@lengths_um)
    and @lengths_um[0] == 0
}

pub spec fn are_bands(starts: [Int]) -> Bool {
  starts.size > 0 and every i in 0..starts.size {
    every j in 0..i { starts[j] < starts[i] }
  }
}

// Returns whether there's at least one band, and each begins after the one before it.
pub fn are_rising(starts: [Int]) -> Bool {
  claim result == are_bands(starts)

  if starts.is_empty() { return false }
  for i in 1..starts.size {
    if starts[i - 1] >= starts[i] { return false }
  }

  true
}

// What it means for a fault to belong to a class.
pub spec fn Table.puts(self, fault: Fault, class: Class) -> Bool {
  percents = if fault.kind is :thick { @thick_percents } else { @thin_percents }
  class.kind == fault.kind
    and is_in_band(percents, class.size_band, fault.peak_percent)
    and is_in_band(@lengths_um, class.length_band, fault.length_um)
}

pub spec fn is_in_band(starts: [Int], band: Int, value: Int) -> Bool {
  0 <= band < starts.size
    and starts[band] <= value
    and (band == starts.size - 1 or value < starts[band + 1])
}

pub fn Table.class_of(self, fault: Fault) -> Class {
  proved require @is_valid() and fault.peak_percent >= @threshold(fault.kind)

  // **One class.** The fault belongs to this class, and to no other.
  claim @puts(fault, result)
  claim every other: Class {
    if @puts(fault, other) { other == result }
  }

  Class {
    kind: fault.kind,
    size_band: band_of(@percents(fault.kind), fault.peak_percent),
    length_band: band_of(@lengths_um, fault.length_um),
  }
}

fn band_of(starts: [Int], value: Int) -> Int {
  (starts.find_where(start => start > value) else starts.size) - 1
}

// Lists the thick classes and then the thin ones, each by size and then by length.
pub fn Table.classes(self) -> List<Class> {
  var classes = List<Class>()
  for kind in Kind.all {
    for size_band in 0..@percents(kind).size {
      for length_band in 0..@lengths_um.size {
        classes.push(Class { kind, size_band, length_band })
      }
    }
  }

  classes
}
