// Decides whether a lot meets what a grade demands of it as a whole.

import ./sums { Hundredths }

pub data OffCount {
  // A full stretch is off count if its offset is more than this either way, in whole percent.
  limit_percent: Int,
  // The largest share of the full stretches' length that may be, in hundredths of a percent.
  max_share: Hundredths,
}

// A demand that's left unset asks nothing, and zero is a real demand. None may be negative.
pub data Demands {
  // The shortest lot that the grade will judge.
  min_length_um: Int? = none,
  // The highest evenness figure, in hundredths of a percent.
  max_evenness: Hundredths? = none,
  // The largest offset of the lot either way, in hundredths of a percent.
  max_offset: Hundredths? = none,
  max_cuts_per_100_km: Int? = none,
  off_count: OffCount? = none,
  // Whether every roller has to show no pattern.
  no_pattern: Bool = false,
}

pub spec fn Demands.are_usable(self) -> Bool {
  (if @min_length_um is some(least) { least >= 0 })
    and (if @max_evenness is some(most) { most >= 0 })
    and (if @max_offset is some(most) { most >= 0 })
    and (if @max_cuts_per_100_km is some(most) { most >= 0 })
    and if @off_count is some(demand) { demand.limit_percent >= 0 and demand.max_share >= 0 }
}

pub fn Demands.has_negative(self) -> Bool {
  claim result == not @are_usable()

  [
    @min_length_um,
    @max_evenness,
    @max_offset,
    @max_cuts_per_100_km,
    @off_count?.limit_percent,
    @off_count?.max_share,
  ].any(demand => demand is some(value) and value < 0)
}

pub data GradeFigures {
  // Of the whole lot, rounded up.
  cuts_per_100_km: Int,
  // The length of the off-count stretches as a percent of all the full ones', in hundredths and
  // rounded up. There's only a share if the grade has an off-count limit.
  off_count_share: Hundredths?,
}

pub data GradeReport {
  // There are no figures until a stretch is full.
  figures: GradeFigures?,
}
