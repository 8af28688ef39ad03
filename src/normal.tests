const meter = 1_000_000

fn deviation_from(nominal: u32, thickness: u32) -> Int {
  Normal.new(nominal, meter).deviation(thickness)
}

test deviation_from {
  1000, 1000     => 0
  1000, 1449     => 44
  1000, 1450     => 45
  1000, 701      => -29
  1000, 700      => -30
  1000, 0        => -100
  1, 0xffff_ffff => 429_496_729_400
}

test "the normal is the mean of the last full stretch, weighted by length" {
  var normal = Normal.new(1000, 10 * meter)
  normal.follow(1100, 9 * meter)
  expect normal.thickness() == 1000
  normal.follow(900, meter)
  expect normal.thickness() == 1080
}

test "a large slub hardly moves the normal" {
  var normal = Normal.new(1000, 10 * meter)
  normal.follow(9000, 80_000)
  normal.follow(1000, 10 * meter - 80_000)
  expect normal.thickness() == 1002
}

test "a lasting change becomes the normal" {
  var normal = Normal.new(1000, meter)
  for expected in [1250, 1563, 1953, 2000, 2000] {
    normal.follow(2000, meter)
    expect normal.thickness() == expected
  }
}

test "a coarse sensor's normal can lie between two of its units" {
  var normal = Normal.new(10, 2 * meter)
  normal.follow(10, meter)
  normal.follow(11, meter)
  expect normal.deviation(21) == 100
}

test "the normal recovers after the sensor has read zero for a long way" {
  var normal = Normal.new(1000, meter)
  for _ in 0..100 { normal.follow(0, meter) }
  expect normal.deviation(0) == -100
  for _ in 0..40 { normal.follow(1000, meter) }
  expect normal.thickness() == 1000
}

test "the largest thickness and lengths fit" {
  var normal = Normal.new(0xffff_ffff, Int.max_value())
  normal.follow(0xffff_ffff, Int.max_value() - 1)
  normal.follow(0xffff_ffff, Int.max_value())
  expect normal.thickness() == 0xffff_ffff
}
