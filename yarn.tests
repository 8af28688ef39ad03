const mm = 1000
const meter = 1000 * mm

fn sample_settings() -> Settings {
  Settings {
    nominal_thickness: 1000,
    stretch_um: 10 * meter,
    join_um: 4 * mm,
    thick_percent: 45,
    thin_percent: 30,
  }
}

// Runs yarn of one thickness through the lot, with a reading every 2 mm.
fn Lot.run(edit self, thickness: u32, length_um: Int) -> List<Fault> {
  var found = List<Fault>()
  for _ in 0..length_um / (2 * mm) { found.append(@push(@length_um + 2 * mm, thickness)) }
  found
}

test "a slub is returned once even yarn has followed it" {
  var lot = Lot.new(sample_settings())
  expect lot.run(1000, meter).is_empty()
  expect lot.run(2600, 30 * mm).is_empty()
  expect lot.run(1000, 4 * mm).is_empty()
  expect lot.run(1000, 2 * mm)
    == [Fault { kind: :thick, start_um: meter, length_um: 30 * mm, peak_percent: 160 }]
}

test "finishing returns the faults that are still open, once" {
  var lot = Lot.new(sample_settings())
  _ = lot.run(2000, 10 * mm)
  _ = lot.run(500, 2 * mm)
  expect lot.finish().map(fault => fault.kind) == [:thick, :thin]
  expect lot.finish().is_empty()
}

test "slow drift isn't a fault, and later faults are measured from the new normal" {
  var lot = Lot.new(sample_settings())
  for thickness in 1000..=2000 by 100 { expect lot.run(u32(thickness), 10 * meter).is_empty() }
  _ = lot.run(1000, 20 * mm)
  expect lot.finish().map(fault => (fault.kind, fault.peak_percent)) == [(:thin, 50)]
}

test "a stop in the middle of a fault neither ends it nor adds to it" {
  var lot = Lot.new(sample_settings())
  _ = lot.run(2000, 10 * mm)
  for thickness in [u32(0), 1000, 9000] { expect lot.push(10 * mm, thickness).is_empty() }
  _ = lot.run(2000, 10 * mm)
  expect lot.finish().map(fault => (fault.length_um, fault.peak_percent)) == [(20 * mm, 100)]
}

test "yarn that rolls back and forward again isn't counted twice" {
  var lot = Lot.new(sample_settings())
  _ = lot.run(1000, 10 * mm)
  expect lot.push(each(9 * mm, -1), 5000) fails WentBackward { furthest_um: 10 * mm }
  expect lot.push(10 * mm, 5000).is_empty()
  expect lot.finish().is_empty()
}

test "bad settings are refused" {
  good = sample_settings()
  expect Lot.new(Settings { ..good, nominal_thickness: 0 }) fails :nominal_is_zero
  expect Lot.new(Settings { ..good, stretch_um: 0 }) fails :stretch_not_positive
  expect Lot.new(Settings { ..good, join_um: -1 }) fails :join_is_negative
}
