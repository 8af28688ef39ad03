// Decides which rollers the repeating faults point to.

import ./faults { Fault }
import ./geometry { Roller }
import ./spacing { Spacings }
import ./watches { Watch }

pub type Verdict =
  // Faults don't repeat at this roller's circumference more than chance explains, or they don't
  // keep their place on its turn.
  | no_pattern
  // They do, and nothing else explains it.
  | worn
  // They do, but the roller at this position shows the pattern too, and could be its cause. Its
  // circumference is the same, goes into this one's a whole number of times or is in a simple ratio
  // to it, or else its turn fits more of the faults than this one's shorter spacing does. Or
  // it's such a cause of a third roller's pattern, which this one's fits.
  | also_fits(Int)
  // They do, but they also repeat all the way round the turn at about this many micrometers, which
  // goes into its circumference a whole number of times. So the cause is probably a part that isn't
  // in the settings.
  | shorter_spacing(Int)

pub data RollerReport {
  verdict: Verdict,
  // How many faults came one turn after another of their kind, including any that did by chance.
  thick_repeats: Int,
  thin_repeats: Int,
}

// Thick and thin places are followed apart, so that noise of one kind can't hide a pattern in the
// other.
pub type Rollers { thick: Spacings, thin: Spacings }
  claim @thick.watches.size == @thin.watches.size

pub spec fn Rollers.count(self) -> Int { @thick.watches.size }

pub spec fn Rollers.fault_count(self) -> Int { @thick.fault_count + @thin.fault_count }

pub fn Rollers.new(rollers: [Roller], join_um: Int) -> Rollers {
  proved require rollers.all(roller => roller.is_valid())

  claim result.count() == rollers.size

  Rollers { thick: Spacings.new(rollers, join_um), thin: Spacings.new(rollers, join_um) }
}

pub fn Rollers.add(edit self, fault: Fault) {
  if fault.kind is :thick { @thick.add(fault) } else { @thin.add(fault) }
}

// Returns what `add` would make of them. It's only here so that claims can say that.
pub fn Rollers.after(self, closed: Fault?) -> Rollers {
  var next = self
  if closed is some(fault) { next.add(fault) }
  next
}

// A caller looks a cause up in its own list of rollers, so it has to be another one of those.
pub spec fn are_reports_on(reports: [RollerReport], roller_count: Int) -> Bool {
  reports.size == roller_count and every at, report in reports {
    if report.verdict is :also_fits(cause) { 0 <= cause < roller_count and cause != at }
  }
}

pub fn Rollers.reports(self) -> List<RollerReport> {
  claim are_reports_on(result, @count())

  // **No blame without a pattern** that keeps its place on this roller's turn.
  claim every at, report in result {
    if report.verdict is :worn | :shorter_spacing(_) {
      @thick.watches[at].keeps_place() or @thin.watches[at].keeps_place()
    }
  }

  // **A patch is wear,** whatever the other kind of fault shows, unless another roller fits too.
  claim every at, report in result {
    if has_patch(@thick.watches[at]) or has_patch(@thin.watches[at]) {
      report.verdict is :worn | :also_fits(_)
    }
  }

  // **It's called worn,** unless a roller that's too close in size to tell from it has a pattern.
  claim every at, report in result {
    if has_own_patch(@thick.watches, at) or has_own_patch(@thin.watches, at) {
      report.verdict is :worn
    }
  }

  List.filled_by(@thick.watches.size, at => RollerReport {
    verdict: stronger(judge(@thick.watches, at), judge(@thin.watches, at)),
    thick_repeats: @thick.watches[at].turn.repeats,
    thin_repeats: @thin.watches[at].turn.repeats,
  })
}

spec fn has_patch(watch: Watch) -> Bool { watch.turn.is_convincing and watch.placing.is_lopsided() }

spec fn has_own_patch(watches: [Watch], at: Int) -> Bool {
  0 <= at < watches.size and has_patch(watches[at]) and every other, watch in watches {
    if other != at and watch.keeps_place() {
      not are_too_close(watch.turn.roller, watches[at].turn.roller)
    }
  }
}

// They're within both their tolerances, and about 0.6% of each. No reading has a say in that.
spec fn are_too_close(first: Roller, second: Roller) -> Bool {
  apart_um = (first.circumference_um - second.circumference_um).abs()
  160 * (apart_um - first.tolerance_um - second.tolerance_um)
    <= first.circumference_um + second.circumference_um
}

fn judge(watches: [Watch], at: Size) -> Verdict {
  proved require at < watches.size and every watch in watches { watch.is_valid() }

  claim if result is :also_fits(other) {
    0 <= other < watches.size and other != at and watches[other].keeps_place()
  }

  claim if result is :worn | :shorter_spacing(_) { watches[at].keeps_place() }
  claim if has_patch(watches[at]) { result is :worn | :also_fits(_) }
  claim if has_own_patch(watches, at) { result is :worn }

  // **A patch isn't put down to a shorter roller,** but only to one whose turn rounds to its own.
  claim if has_patch(watches[at]) and result is :also_fits(other) {
    3 * watches[other].turn.roller.circumference_um >= 2 * watches[at].turn.roller.circumference_um
  }

  if not watches[at].turn.is_convincing { return :no_pattern }

  if first_cause(watches, at) is some(other) { return :also_fits(other) }

  if watches[at].placing.is_lopsided() { return :worn }
  if not watches[at].keeps_place() { return :no_pattern }
  if is_one_of_worn_pair(watches, at) { return :worn }
  if shorter_spacing(watches[at]) is some(spacing_um) { return :shorter_spacing(spacing_um) }
  :worn
}

// A cause whose faults don't lean may only be passing on the pattern of one whose faults do.
fn first_cause(watches: [Watch], at: Size) -> Size? {
  proved require at < watches.size and every watch in watches { watch.is_valid() }

  cause = try smallest_cause(watches, at)
  if watches[at].placing.is_lopsided() or watches[cause].placing.is_lopsided() { return cause }

  smallest_cause(watches, cause, must_lean: true) else cause
}

// The smallest spacing that fits is named, since it would explain any others too. Between rollers
// of one size the tolerance decides, so that the order of the settings doesn't.
fn smallest_cause(watches: [Watch], at: Size, must_lean: Bool = false) -> Size? {
  proved require at < watches.size and every watch in watches { watch.is_valid() }

  var causes = List<Size>()
  for other, watch in watches {
    invariant every cause in causes {
      cause < watches.size
        and cause != at
        and could_cause(watches[cause], watches[at])
        and (not must_lean or watches[cause].placing.is_lopsided())
    }

    if must_lean and not watch.placing.is_lopsided() { continue }
    if other != at and could_cause(watch, watches[at]) { causes.push(other) }
  }

  causes.min_by(other => {
    roller = watches[other].turn.roller
    (roller.circumference_um, roller.tolerance_um)
  })
}

// Two worn rollers whose sizes are in a ratio such as 5 to 6 cancel each other out at the second
// lag, and each one's marks fall on even steps of the other's turn. That isn't a shorter spacing.
fn is_one_of_worn_pair(watches: [Watch], at: Size) -> Bool {
  proved require at < watches.size

  if not watches[at].placing.may_be_lopsided() { return false }

  turn_um = watches[at].turn.roller.circumference_um
  for other, watch in watches {
    other_um = watch.turn.roller.circumference_um
    is_like = other != at and other_um / 2 < turn_um and turn_um / 2 < other_um
    if is_like and watch.placing.may_be_lopsided() and watch.keeps_place() { return true }
  }

  false
}

// A fraction that's only near the true spacing catches a few of its repeats, so this passes over
// any that has under half as many as the best.
fn shorter_spacing(watch: Watch) -> Int? {
  convincing = watch.shorter_spacings().map(fraction => fraction.evidence)
  best = try convincing.max_by(each => each.repeats)
  convincing.last_where(each => each.repeats >= best.repeats / 2)?.roller.circumference_um
}

// Faults that repeat on every turn also repeat on every second turn, every third and so on. But
// they're then spread evenly round the longer turn, so they can't make it lopsided.
fn could_cause(cause: Watch, effect: Watch) -> Bool {
  proved require cause.is_valid() and effect.is_valid()

  claim if result { cause.keeps_place() }
  claim if result and has_patch(effect) {
    3 * cause.turn.roller.circumference_um >= 2 * effect.turn.roller.circumference_um
      and are_too_close(cause.turn.roller, effect.turn.roller)
  }

  cause_um = i128(cause.turn.roller.circumference_um)
  effect_um = i128(effect.turn.roller.circumference_um)
  turns = (effect_um + cause_um / 2) / cause_um
  if not cause.keeps_place() or (turns > 1 and effect.placing.is_lopsided()) { return false }
  if falls_on_steps(cause, effect) or outnumbers_fractions(cause, effect) { return true }

  cause.turn.roller.fits_into(effect.turn.roller) is not none
}

// The ratios of one roller's size to another's, from a half to triple, at which its marks fall on
// two, three or four even steps of the other's turn.
const stepping_ratios = [
  (2, 3),
  (3, 4),
  (5, 4),
  (4, 3),
  (3, 2),
  (5, 3),
  (7, 4),
  (9, 4),
  (7, 3),
  (5, 2),
  (8, 3),
  (11, 4),
]

// Such marks keep their places on both turns, but only lean to one side of their own.
fn falls_on_steps(cause: Watch, effect: Watch) -> Bool {
  if not cause.placing.is_lopsided() or effect.placing.may_be_lopsided() { return false }

  (worn, other) = (cause.turn.roller, effect.turn.roller)
  effect.keeps_place() and stepping_ratios.any(((other_turns, worn_turns)) => {
    off_um =
      F64(worn_turns) * F64(worn.circumference_um) - F64(other_turns) * F64(other.circumference_um)

    // The marks may drift a little beyond the other's tolerance, and still keep their places on it.
    drift_um = F64(other.tolerance_um) + F64(other.circumference_um / 100)
    off_um.abs() <= F64(worn_turns) * F64(worn.tolerance_um) + F64(other_turns) * drift_um
  })
}

// The gaps between a worn roller's marks can pass for a fraction of another turn. But more faults
// then repeat on its own turn than at that fraction, which isn't so if a shorter part makes them.
fn outnumbers_fractions(cause: Watch, effect: Watch) -> Bool {
  if not cause.placing.is_lopsided() or effect.placing.may_be_lopsided() { return false }

  // Where faults are dense, most of them repeat on a much longer turn by chance.
  if cause.turn.roller.circumference_um / 2 > effect.turn.roller.circumference_um { return false }

  not effect.placing.is_kept()
    and effect.keeps_place()
    and effect.shorter_spacings().all(fraction => fraction.evidence.repeats < cause.turn.repeats)
}

table stronger(first: Verdict, second: Verdict) -> Verdict {
  _                   | :worn         => :worn
  :no_pattern         | _             => second
  :shorter_spacing(_) | :also_fits(_) => second
  _                   | _             => first
}
