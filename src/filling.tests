test "three faults are spread unless some half of the turn holds them all" {
  steps: Steps = each(3, 5, 7, 9, 23)
  for earlier in 0..steps {
    for later in 0..steps {
      places = [0, earlier, earlier + later]
      is_held =
        places.any(first => places.all(place => 2 * (place - first).floor_mod(steps) < steps))
      expect is_spread(earlier, later, steps) == not is_held
    }
  }
}
