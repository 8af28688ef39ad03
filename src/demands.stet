// Decides whether a lot meets what a grade demands of it as a whole.

import ./normal { Length }
import ./rollers { RollerReport }
import ./stretches { LotFigures }
import ./sums { Hundredths }

pub data OffCount {
  // A full stretch is off count if its offset is more than this either way, in whole percent.
  limit_percent: Int,
  // The largest share of the full stretches' length that may be, in hundredths of a percent.
  max_share: Hundredths,
}

// A demand that's left unset asks nothing, and zero is a real demand. None may be negative.
pub data Demands {
  // The shortest lot that the grade will judge.
  min_length_um: Int? = none,
  // The highest evenness figure, in hundredths of a percent.
  max_evenness: Hundredths? = none,
  // The largest offset of the lot either way, in hundredths of a percent.
  max_offset: Hundredths? = none,
  max_cuts_per_100_km: Int? = none,
  off_count: OffCount? = none,
  // Whether every roller has to show no pattern.
  no_pattern: Bool = false,
  // This goes by `judged_splices_per_100_km`.
  max_splices_per_100_km: Int? = none,
}

pub spec fn Demands.are_usable(self) -> Bool {
  (if @min_length_um is some(least) { least >= 0 })
    and (if @max_evenness is some(most) { most >= 0 })
    and (if @max_offset is some(most) { most >= 0 })
    and (if @max_cuts_per_100_km is some(most) { most >= 0 })
    and (if @max_splices_per_100_km is some(most) { most >= 0 })
    and if @off_count is some(demand) { demand.limit_percent >= 0 and demand.max_share >= 0 }
}

// Each of the other's demands is kept or made harder here, and there may be new ones.
pub spec fn Demands.tightens(self, other: Demands) -> Bool {
  (if other.min_length_um is some(loose) { @min_length_um is some(tight) and tight >= loose })
    and is_no_higher(@max_evenness, other.max_evenness)
    and is_no_higher(@max_offset, other.max_offset)
    and is_no_higher(@max_cuts_per_100_km, other.max_cuts_per_100_km)
    and is_no_higher(@max_splices_per_100_km, other.max_splices_per_100_km)
    and is_no_higher(@off_count?.limit_percent, other.off_count?.limit_percent)
    and is_no_higher(@off_count?.max_share, other.off_count?.max_share)
    and (@no_pattern or not other.no_pattern)
}

spec fn is_no_higher(demand: Int?, other: Int?) -> Bool {
  if other is some(loose) { demand is some(tight) and tight <= loose }
}

pub fn Demands.has_negative(self) -> Bool {
  claim result == not @are_usable()

  [
    @min_length_um,
    @max_evenness,
    @max_offset,
    @max_cuts_per_100_km,
    @off_count?.limit_percent,
    @off_count?.max_share,
    @max_splices_per_100_km,
  ].any(demand => demand is some(value) and value < 0)
}

pub data GradeFigures {
  // Of the whole lot, rounded up.
  cuts_per_100_km: Int,
  // The length of the off-count stretches as a percent of all the full ones', in hundredths and
  // rounded up. There's only a share if the grade has an off-count limit.
  off_count_share: Hundredths?,
  // Of the whole lot, rounded up.
  splices_per_100_km: Int,
  // What a demand on splices goes by. It's more than the figure above if a burst is only held
  // together by faults that a looser grade could let pass, so that tightening never lowers it.
  judged_splices_per_100_km: Int,
}

// A demand that a lot can miss.
pub type Demand = evenness | offset | cuts | off_count | no_pattern | splices

pub type Decision =
  // The lot has no full stretch, or is under the grade's shortest.
  | too_short
  // It meets every demand.
  | passed
  // It misses these demands, which are in the order that they're declared in.
  | failed(List<Demand>)

pub data GradeReport {
  // There are no figures until a stretch is full.
  figures: GradeFigures?,
  decision: Decision,
}

// All that a summary shows of a lot that one grade is decided by.
pub data Showing {
  length_um: Length,
  lot: LotFigures?,
  grade: GradeFigures?,
  rollers: [RollerReport],
}

pub spec fn Showing.is_long_enough(self, demands: Demands) -> Bool {
  @lot is not none
    and @grade is not none
    and if demands.min_length_um is some(least) { @length_um >= least }
}

pub spec fn Showing.meets(self, demands: Demands, demand: Demand) -> Bool {
  lot = @lot else return false
  grade = @grade else return false
  match demand {
    :evenness => if demands.max_evenness is some(most) { lot.evenness <= most }
    :offset => if demands.max_offset is some(most) { -most <= lot.offset <= most }
    :cuts => if demands.max_cuts_per_100_km is some(most) { grade.cuts_per_100_km <= most }
    :off_count => if demands.off_count is some(asked) {
      grade.off_count_share is some(share) and share <= asked.max_share
    }
    :no_pattern => if demands.no_pattern {
      every report in @rollers { report.verdict is :no_pattern }
    }
    :splices => if demands.max_splices_per_100_km is some(most) {
      grade.judged_splices_per_100_km <= most
    }
  }
}

pub spec fn Showing.calls_for(self, demands: Demands, decision: Decision) -> Bool {
  match decision {
    :too_short => not @is_long_enough(demands)
    :passed => @is_long_enough(demands) and every demand: Demand { @meets(demands, demand) }
    :failed(missed) => @is_long_enough(demands)
      and not missed.is_empty()
      and every demand: Demand { missed.has(demand) == not @meets(demands, demand) }
  }
}

pub fn Showing.decide(self, demands: Demands) -> Decision {
  proved require if @grade is some(grade) {
    (grade.off_count_share is none) == (demands.off_count is none)
  }

  claim @calls_for(demands, result)

  lot = @lot else return :too_short
  grade = @grade else return :too_short
  if demands.min_length_um is some(least) and @length_um < least { return :too_short }

  var missed = List<Demand>()
  if is_over(lot.evenness, demands.max_evenness) { missed.push(:evenness) }
  if is_over(i128(lot.offset).abs(), demands.max_offset) { missed.push(:offset) }
  if is_over(grade.cuts_per_100_km, demands.max_cuts_per_100_km) { missed.push(:cuts) }
  if grade.off_count_share is some(share) and is_over(share, demands.off_count?.max_share) {
    missed.push(:off_count)
  }

  if demands.no_pattern and @rollers.any(report => report.verdict is not :no_pattern) {
    missed.push(:no_pattern)
  }

  if is_over(grade.judged_splices_per_100_km, demands.max_splices_per_100_km) {
    missed.push(:splices)
  }

  if missed.is_empty() { :passed } else { :failed(missed) }
}

fn is_over(figure: i128, demand: Int?) -> Bool { demand is some(most) and figure > most }
