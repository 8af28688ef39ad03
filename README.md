# Yarn Fault Finder
A library for C that finds thick and thin places in running yarn. Your program keeps the sensor connection and pushes each reading. The library returns faults as they finish, each with its class in the mill's table. Its summary of the lot has the class counts, the cuts that each quality grade would require, and the rollers that repeating faults point to.

## Try it
    stet release yarn.stet --lib c -o out
    cc -O2 -iquote out hosts/c/inspect.c out/libyarn.a -pthread -lm -o out/inspect
    cc -O2 hosts/c/spin.c -lm -o out/spin
    out/spin 2000 94.2 | out/inspect | tail -n 20

`spin` makes up 2,000 m of yarn from a frame whose 94.2 mm roller is worn, and `inspect` names that roller. Start your own program from [hosts/c/inspect.c](hosts/c/inspect.c). test/hosts.sh builds and tests it.

## Calling it
out/yarn.h describes every type. Lengths are in micrometers, and a thickness is in the sensor's own unit, in which 0 means no yarn.

| Call | What it does |
|-|-|
| `yarn_Lot_new(&settings)` | Begins a lot, or says which setting is wrong. |
| `yarn_Lot_push(&lot, traveled_um, thickness)` | Takes a reading, and returns the faults that it finishes. `traveled_um` is the **total since the lot began**. A total that goes backward is refused and changes nothing, so you can carry on. |
| `yarn_Lot_finish(&lot)` | Returns the faults that were still open. Call it before the last summary. |
| `yarn_Lot_summary(&lot)` | Sums up the faults that have been returned so far. |
| `yarn_Grade_rejects(&grade, &fault)` | Says whether a grade would cut a fault. |

Free each result with `yarn_drop_FindingList`, `yarn_drop_Summary` or `yarn_drop_Lot`. Use a lot from one thread at a time. Its memory doesn't grow with the length of the yarn.

## How it judges yarn
- **The normal** starts at the nominal thickness, and is then the mean of the last full stretch, such as 20 m.
- **A fault** is yarn that's over or under the normal by at least the table's first percent. Places of one kind are one fault if no more than `join_um` lies between them. Its size is its peak.
- **Its class** is its kind, its size band and its length band. A value on an edge is in the higher band.
- **A grade** is a list of limits. It cuts a fault that reaches both the percent and the length of any limit of that kind.
- **A roller** shows a pattern when faults of one kind come one circumference apart far more often than chance explains. If the yarn is drafted after a roller, give its circumference times the draft.
- **It's only blamed if the faults keep their place** on its turn, up to 16 turns later, and go all the way round any listed roller that's over twice as long. Otherwise it shows `no_pattern`, or one that `also_fits` the roller that's the cause.
- **It's then called `worn`,** unless the pattern `also_fits` another roller or repeats at a `shorter_spacing`. In those cases, mend the other cause and run again, since it can hide wear in this roller. Faults that lean to one side of the turn are never put down to anything shorter.
- **A shorter spacing** has to go on all the way round the turn, though it may skip many steps. Faults that keep to under half of each turn are wear, however they're spaced there.

### Where the faults can't settle it
The first rule is that **faults that keep their place on a roller's turn are that roller's,** within its tolerance and about 0.6% more. For the sample's rollers, that's under 2%. So:
- A part that isn't listed is taken for a roller that it's that close to. If faults keep their place on two listed rollers that are within both their tolerances and two readings, each `also_fits` the other, and neither is called worn.
- An unlisted part can be taken for a roller that goes into it a whole number of times, if it has marks that roller's circumference apart. With just two marks, the part has to be at most three of the roller's turns long, and a ratio such as 3 to 2 will do. With five nicks, it happens to about one part in 25. List the part to settle it.

The second is that **a roller isn't named until its own faults stand out.** A short lot or a faint pattern gives `no_pattern`. Where there are two troubles, one can hide the other, so mend what's named and run again:
- A front roller can be hidden by the other one if it marks under about half as many turns, or swings under about half as far.
- A patch on the back roller shows beside a worn front one if it has about a seventh of the faults. Otherwise the back roller `also_fits` the front one, or shows no pattern.
- A back roller that's so eccentric that the front one's faults only reach the table in half of its turn is named alone.
- Two eccentric parts whose sizes differ by a fifth or more can hide each other, so that neither is named.

The third is that **a roller whose faults keep their place is worn until they're shown to go round.** What shows it is faults on the steps of the shorter spacing that leave no half of the turn clean, far more often than chance explains. So:
- Worn spots that balance one another round the turn can get `shorter_spacing`.
- So can a patch that's just two ends nearly half a turn apart, since a part that slips looks the same. That's within two readings, or an eighth of the tolerance if that's more. If the ends are ragged or are among many random faults, it's within half the tolerance plus a reading, which is 14.5 mm for the sample's back roller.
- An unlisted part of a half, a third or a quarter of a roller's size gets it called worn until the faults are shown to go round. That's brief unless they're faint or ragged. If a roller that's called worn looks sound, run a longer lot.
- If a roller leaves a patch and an unlisted part leaves marks too, the verdict can be either, and the spacing that's named may not be the part's.

## What's proved
- Each fault that's returned belongs to exactly one class and is counted once, in that class. The summary's class counts add up to its total.
- Each grade's cuts are the number of returned faults that it rejects.
- Lowering a grade's limits, or adding one, never lets a rejected fault pass. A fault that's larger or longer than a rejected one is rejected too.
- A reading that's taken while the yarn is stopped returns no faults and changes nothing at all. The lot's length is the furthest total that was pushed.
- A reading whose deviation reaches the table's first percent becomes part of a fault, and no other reading begins one. That fault never shrinks, and it's returned once, by `finish` at the latest. Working out the normal and the deviation is only tested.
- No index is out of range and no sum overflows, apart from counts of faults, which are checked at run time.

## What's only tested
- The normal, where faults are joined and split, their exact sizes and each roller's count of repeats, against a plain model.
- That yarn which was cut is still cut after you lower the table's first percents or raise `join_um`.
- Which settings are refused, and that the summary lists the empty classes too.
- The verdicts on rollers, on made-up yarn, including drawn patches, eccentric rollers and unlisted parts, with slip, skipped marks and random faults. They're statistical, and nothing here has been tried on a real sensor.
- The C caller, on lots of up to 100 km.
