import ./faults { Kind }
import ./grades { Grade, Limit }

type Small = Int where 0 <= it <= 3
data Drawn { kind: Kind, gap: Small, length: Small, peak: Small }
type Burst = List<Drawn> where it.size <= 7

fn laid_out(burst: [Drawn]) -> List<Fault> {
  var faults = List<Fault>(), start_um = 0
  for each in burst {
    start_um += each.gap
    length_um = 1 + each.length
    faults.push(Fault { kind: each.kind, start_um, length_um, peak_percent: each.peak })
    start_um += length_um
  }

  faults
}

fn spliced(faults: [Fault], reach_um: Length) -> Splices {
  var splices = Splices.new(reach_um)
  for fault in faults { splices = splices.plus(fault, none) }
  splices
}

// Tries every set of these faults that a grade could reject.
fn most_for_any_grade(faults: [Fault], reach_um: Length) -> Int {
  var most = 0
  for chosen in 0..(1 << faults.size) {
    var grade = Grade { limits: [] }
    for at, fault in faults {
      limit = Limit { kind: fault.kind, percent: fault.peak_percent, length_um: fault.length_um }
      if ((chosen >> at) & 1) == 1 { grade.limits.push(limit) }
    }

    most = max(most, spliced(faults.filter(fault => grade.rejects(fault)), reach_um).count)
  }

  most
}

test "no looser grade has more splices than are judged" (burst: Burst, reach_um: Small) {
  faults = laid_out(burst)
  expect spliced(faults, reach_um).judged >= most_for_any_grade(faults, reach_um)
}

test "three faults are judged as the most splices that any looser grade has" (
  burst: [Drawn; 3],
  reach_um: Small,
) {
  faults = laid_out(burst)
  expect spliced(faults, reach_um).judged == most_for_any_grade(faults, reach_um)
}

test "a burst is judged as one splice if its first and last faults are in reach" (burst: Burst) {
  faults = laid_out(burst)
  if faults.size < 2 { return }
  reach_um = Int(gap_between(faults[0], faults[faults.size - 1]))
  expect spliced(faults, reach_um).judged == 1
}

// Returns the splices and the judged ones, for faults that are each just in reach of the next.
fn chained(peaks: [Small]) -> (Int, Int) {
  splices = spliced(laid_out(peaks.map(peak => Drawn { kind: :thick, gap: 3, length: 0, peak })), 3)
  (splices.count, splices.judged)
}

test chained {
  []              => (0, 0)
  [2, 2, 2, 2, 2] => (1, 1)
  [0, 1, 2, 3]    => (1, 1)
  [3, 2, 1, 0]    => (1, 1)
  [1, 2, 3, 2, 1] => (1, 1)
  [2, 1, 2]       => (1, 2)
  [2, 1, 2, 1, 2] => (1, 3)
}
