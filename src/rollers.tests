import ./faults { Kind }

const mm = 1000

// Each source makes faults of one kind at one spacing, in millimeters, over 20 m.
fn verdicts(circumferences_mm: [Int], sources: [(Kind, Int)]) -> List<Verdict> {
  listed = circumferences_mm.map(size => Roller { circumference_um: size * mm, tolerance_um: mm })
  var rollers = Rollers.new(listed, 4 * mm)
  for position in 0..20_000 {
    for phase, (kind, spacing) in sources {
      if position % spacing != phase * 17 { continue }
      rollers.add(Fault { kind, start_um: position * mm, length_um: mm, peak_percent: 50 })
    }
  }

  rollers.reports().map(report => report.verdict)
}

test "the roller whose circumference matches is named" {
  kind = each(Kind.all)
  expect verdicts([80, 94, 126], [(kind, 94)]) == [:no_pattern, :worn, :no_pattern]
  expect verdicts([80, 94, 126], [(kind, 110)]) == [:no_pattern, :no_pattern, :no_pattern]
}

test "two worn rollers are both named" {
  expect verdicts([80, 94, 126], [(:thick, 80), (:thick, 126)]) == [:worn, :no_pattern, :worn]
}

test "a roller isn't called worn because a smaller one's faults fit it" {
  expect verdicts([320, 160, 80], [(:thick, 80)]) == [:also_fits(2), :also_fits(2), :worn]
}

test "a roller isn't blamed for a larger one's faults" {
  expect verdicts([80, 160], [(:thick, 160)]) == [:no_pattern, :worn]
}

test "rollers of one size can't be told apart" {
  expect verdicts([80, 81], [(:thin, 80)]) == [:also_fits(1), :also_fits(0)]
}

test "thick places from one roller don't explain thin places from another" {
  expect verdicts([80, 160], [(:thick, 80), (:thin, 160)]) == [:worn, :worn]
}

test "a roller isn't called worn because the faults of an unlisted part fit it" {
  expect verdicts([80], [(:thick, 40)]) == [:shorter_spacing(40 * mm)]
  expect verdicts([94, 660], [(:thin, 110)]) == [:no_pattern, :shorter_spacing(110 * mm)]
}

test "a roller with two worn spots is named" {
  expect verdicts([80], [(:thick, 80), (:thick, 80)]) == [:worn]
}
