// Shows the bad yarn that README.md warns can pass, with the sample caller's settings.

import math { tau }
import yarn { Fault, Kind, Summary }
import ./sample {
  Place, decisions, finished, km, meter, mm, new_lot, slubs, spun, thickness_among, top_um,
  verdicts, with_places,
}
import ./spinning { only_worn }

// Returns the faults of a kilometer that's 1000 thick, apart from these places.
fn faults_among(places: [Place]) -> List<Fault> {
  var lot = new_lot(), found = List<Fault>()
  for traveled_um in 2 * mm..=km by 2 * mm {
    found.append(
      lot.push(traveled_um, thickness_among(places, traveled_um)).map(each => each.fault)
    )
  }

  found + lot.finish().map(each => each.fault)
}

// A place of 4 mm starts at `first_um`, and every `step_um` after.
fn is_in_place(traveled_um: Int, first_um: Int, step_um: Int) -> Bool {
  traveled_um > first_um and (traveled_um - first_um - 1) % step_um < 4 * mm
}

fn counted_in_steps_of(step_um: Int) -> Summary {
  var lot = new_lot()
  for traveled_um in 2 * mm..=km by 2 * mm {
    is_slub = is_in_place(traveled_um, 5 * meter, 10 * meter)
    _ = lot.push(traveled_um - traveled_um % step_um, if is_slub { 2600 } else { 1000 })
  }

  finished(edit lot)
}

test "a coarse length counter hides the slubs between its steps" {
  exact = counted_in_steps_of(1)
  expect exact.fault_count == 100 and exact.cuts[0] == 100

  rounded = counted_in_steps_of(10 * mm)
  expect rounded.fault_count == 0 and decisions(rounded)[0] is :passed
}

test "a heavy stretch hides the cuts in the next" {
  nine = slubs(List.filled_by(9, at => 122_000 + 2000 * at))
  alone = with_places(nine)
  expect alone.cuts[0] == 9 and decisions(alone)[0] == :failed([:splices])

  places = nine + [Place { start_um: 100 * meter, length_um: 20 * meter, thickness: 1300 }]
  expect faults_among(places).map(fault => (Int(fault.start_um), fault.kind, fault.peak_percent))
    == nine.map(slub => (slub.start_um, Kind.thick, 108))

  hidden = with_places(places)
  expect hidden.cuts == [0, 0] and decisions(hidden)[0] is :passed
  expect hidden.grades[0].figures?.off_count_share == 200
}

test "the demand for no pattern misses a part that isn't listed" {
  summary = spun(km, at => if is_in_place(at, 0, 130 * mm) { 1600 } else { 1000 })
  expect summary.fault_count == 7693
  expect verdicts(summary) == only_worn([]) and decisions(summary)[0] is :passed
}

test "the demand for no pattern misses a swing that's too small to be a fault" {
  summary = spun(km, at => {
    thickness = 1000.0 + 160.0 * (tau * F64(at) / F64(top_um)).sin()
    u32(thickness.round().to_int(0, 2000) else panic("the swing is bounded"))
  })

  expect summary.fault_count == 0
  expect verdicts(summary) == only_worn([]) and decisions(summary)[0] is :passed
}

test "15 m with no yarn are one cut, and the lot passes" {
  places = [Place { start_um: 102 * meter, length_um: 15 * meter, thickness: 0 }]
  expect faults_among(places).map(fault => (fault.kind, fault.peak_percent, fault.length_um))
    == [(:thin, 100, 15 * meter)]

  summary = with_places(places)
  expect summary.cuts == [1, 1] and decisions(summary)[0] is :passed
  expect summary.figures?.evenness == 347 and summary.figures?.offset == -150
}
