import ./rollers { Verdict }
import ./stretches { Stretch }

const strictest = Demands {
  min_length_um: 0,
  max_evenness: 0,
  max_offset: 0,
  max_cuts_per_100_km: 0,
  off_count: OffCount { limit_percent: 0, max_share: 0 },
  no_pattern: true,
  max_splices_per_100_km: 0,
}

// Decides on a lot whose figures are all the same.
fn strictest_decision(figure: Int, verdicts: [Verdict]) -> Decision {
  stretch = Stretch { start_um: 0, length_um: 1, evenness: figure, offset: figure }
  lot = LotFigures { evenness: figure, offset: figure, least_even: stretch, furthest_off: stretch }
  grade = GradeFigures {
    cuts_per_100_km: figure,
    off_count_share: figure,
    splices_per_100_km: figure,
    judged_splices_per_100_km: figure,
  }

  rollers = verdicts.map(verdict => RollerReport { verdict, thick_repeats: 0, thin_repeats: 0 })
  Showing { length_um: 1, lot, grade, rollers }.decide(strictest)
}

test strictest_decision {
  0, []                                  => :passed
  0, [:no_pattern, :no_pattern]          => :passed
  0, [:no_pattern, :shorter_spacing(50)] => :failed([:no_pattern])
  0, [:also_fits(1), :also_fits(0)]      => :failed([:no_pattern])
  1, [:worn]                             => :failed([:evenness, :offset, :cuts, :off_count, :no_pattern, :splices])
}
