fn is_cut(kind: Kind, peak_percent: Int, length_um: Int) -> Bool {
  short_slub = Limit { kind: :thick, percent: 150, length_um: 10 }
  long_thick = Limit { kind: :thick, percent: 50, length_um: 80 }
  grade = Grade { limits: [short_slub, long_thick] }
  grade.rejects(Fault { kind, start_um: 0, length_um, peak_percent })
}

test is_cut {
  :thick, 150, 10 => true
  :thick, 149, 79 => false
  :thick, 900, 9  => false
  :thick, 50, 80  => true
  :thick, 49, 900 => false
  :thin, 100, 900 => false
}

test "a grade with no limits passes everything" (fault: Fault) {
  expect not Grade { limits: [] }.rejects(fault)
}
