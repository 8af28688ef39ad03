fn small_table() -> Table {
  Table { thick_percents: [45, 100], thin_percents: [30], lengths_um: [0, 10, 20] }
}

fn bands_of(kind: Kind, peak_percent: Int, length_um: Int) -> (Int, Int) {
  class = small_table().class_of(Fault { kind, start_um: 0, length_um, peak_percent })
  (class.size_band, class.length_band)
}

test bands_of {
  :thick, 45, 1      => (0, 0)
  :thick, 99, 9      => (0, 0)
  :thick, 100, 10    => (1, 1)
  :thick, 9000, 9000 => (1, 2)
  :thin, 100, 19     => (0, 1)
}

test are_rising {
  []        => false
  [1]       => true
  [1, 2, 3] => true
  [1, 1]    => false
  [1, 3, 2] => false
}

test "the classes are listed by kind, size and length" {
  classes = small_table().classes()
  expect classes.size == 9
  expect classes[4] == Class { kind: :thick, size_band: 1, length_band: 1 }
  expect classes[8] == Class { kind: :thin, size_band: 0, length_band: 2 }
}
