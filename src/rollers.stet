// Decides which rollers the repeating faults point to.

import ./faults { Fault }
import ./spacing { Evidence, Roller, Spacings }

pub type Verdict =
  // Faults don't repeat at this roller's circumference more than chance explains.
  | no_pattern
  // They do, and no other roller explains it.
  | worn
  // They do, but the roller at this position shows the pattern too, and could be its cause. Its
  // circumference is the same, or goes into this one's a whole number of times.
  | also_fits(Int)

pub data RollerReport {
  verdict: Verdict,
  // How many faults came one turn after another of their kind, including any that did by chance.
  thick_repeats: Int,
  thin_repeats: Int,
}

// Thick and thin places are followed apart, so that noise of one kind can't hide a pattern in the
// other.
pub type Rollers { thick: Spacings, thin: Spacings }
  claim @thick.evidence.size == @thin.evidence.size

pub fn Rollers.new(rollers: [Roller]) -> Rollers {
  proved require rollers.all(roller => roller.is_valid())

  Rollers { thick: Spacings.new(rollers), thin: Spacings.new(rollers) }
}

pub fn Rollers.add(edit self, fault: Fault) {
  if fault.kind is :thick { @thick.add(fault) } else { @thin.add(fault) }
}

pub fn Rollers.reports(self) -> List<RollerReport> {
  List.filled_by(@thick.evidence.size, at => RollerReport {
    verdict: stronger(judge(@thick.evidence, at), judge(@thin.evidence, at)),
    thick_repeats: @thick.evidence[at].repeats,
    thin_repeats: @thin.evidence[at].repeats,
  })
}

fn judge(evidence: [Evidence], at: Size) -> Verdict {
  proved require at < evidence.size and every each in evidence { each.roller.is_valid() }

  if evidence[at].convincing_reach_um is none { return :no_pattern }

  // The smallest roller that fits is named, since it would explain any others too.
  cause = List
    .filled_by(evidence.size, other => other)
    .filter(other => other != at and could_cause(evidence[other], evidence[at]))
    .min_by(other => evidence[other].roller.circumference_um)

  if cause is some(other) { :also_fits(other) } else { :worn }
}

// Faults that repeat on every turn also repeat on every second turn, every third and so on.
fn could_cause(cause: Evidence, effect: Evidence) -> Bool {
  proved require cause.roller.is_valid() and effect.roller.is_valid()

  cause_reach_um = cause.convincing_reach_um else return false
  effect_reach_um = effect.convincing_reach_um else return false
  cause_um = i128(cause.roller.circumference_um)
  effect_um = i128(effect.roller.circumference_um)
  turns = (effect_um + cause_um / 2) / cause_um
  slack_um = effect_reach_um + turns * cause_reach_um
  turns >= 1 and -slack_um <= effect_um - turns * cause_um <= slack_um
}

table stronger(first: Verdict, second: Verdict) -> Verdict {
  _           | :worn => :worn
  :no_pattern | _     => second
  _           | _     => first
}
