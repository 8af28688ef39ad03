# Yarn Fault Finder
A library for C that finds thick and thin places in running yarn. Your program keeps the sensor connection and pushes each reading. The library returns faults as they finish, each with its class in the mill's table. Its summary of the lot has the class counts, the cuts that each quality grade would require, and the rollers that repeating faults point to.

## Try it
    stet release yarn.stet --lib c -o out
    cc -O2 -iquote out hosts/c/inspect.c out/libyarn.a -pthread -lm -o out/inspect
    cc -O2 hosts/c/spin.c -lm -o out/spin
    out/spin 2000 94.2 | out/inspect | tail -n 20

`spin` makes up 2,000 m of yarn from a frame whose 94.2 mm roller is worn, and `inspect` names that roller. Start your own program from [hosts/c/inspect.c](hosts/c/inspect.c). test/hosts.sh builds and tests it.

## Calling it
out/yarn.h describes every type. Lengths are in micrometers, and a thickness is in the sensor's own unit, in which 0 means no yarn.

| Call | What it does |
|-|-|
| `yarn_Lot_new(&settings)` | Begins a lot, or says which setting is wrong. |
| `yarn_Lot_push(&lot, traveled_um, thickness)` | Takes a reading, and returns the faults that it finishes. `traveled_um` is the **total since the lot began**. A total that goes backward is refused and changes nothing, so you can carry on. |
| `yarn_Lot_finish(&lot)` | Returns the faults that were still open. Call it before the last summary. |
| `yarn_Lot_summary(&lot)` | Sums up the faults that have been returned so far. |
| `yarn_Grade_rejects(&grade, &fault)` | Says whether a grade would cut a fault. |

Free each result with `yarn_drop_FindingList`, `yarn_drop_Summary` or `yarn_drop_Lot`. Use a lot from one thread at a time. Its memory doesn't grow with the length of the yarn.

## How it judges yarn
- **The normal** starts at the nominal thickness, and is then the mean of the last full stretch, such as 20 m.
- **A fault** is yarn that's over or under the normal by at least the table's first percent. Places of one kind are one fault if no more than `join_um` lies between them. Its size is its peak.
- **Its class** is its kind, its size band and its length band. A value on an edge is in the higher band.
- **A grade** is a list of limits. It cuts a fault that reaches both the percent and the length of any limit of that kind.
- **A roller** shows a pattern when faults of one kind come one circumference apart far more often than chance explains. If the yarn is drafted after a roller, give its circumference times the draft. It's called `worn` unless the pattern `also_fits` another roller, or repeats at a `shorter_spacing`. In those cases, mend the other cause and run again, since it can hide wear in this roller.
- **A shorter spacing** has to go on all the way round the turn, though it may skip many steps. Faults that keep to under half of each turn are wear, however they're spaced there.

### Where the faults can't settle it
The rule is that **a roller with a pattern is worn until faults are shown to go round.** What shows it is faults on the steps of the shorter spacing that leave no half of the turn clean, far more often than chance explains. So:
- A worn patch of half a turn or more can get `shorter_spacing`, and so can worn spots that are evenly spaced all the way round.
- So can a patch whose ends are nearly half a turn apart, since a part that slips looks the same. That's within two readings, or an eighth of the tolerance if that's more. If the ends are ragged or are among many random faults, it's within half the tolerance plus a reading, which is 14.5 mm for the sample's back roller.
- A part's faults can give a sound roller a pattern before they're shown to go round, and until then it's called worn. That's brief unless the pattern is barely there, as when the part skips most of its turns among random faults. One that marks one turn in ten, among as many random faults, can take kilometers. If a roller that's called worn looks sound, run a longer lot.
- Ragged faults can give a pattern to the wrong roller, mostly one that's within about a tenth of their source's circumference. If two such rollers are called worn, mend one and run again.
- If a roller leaves a patch and an unlisted part leaves marks too, the verdict can be either, and the spacing that's named may not be the part's.

## What's proved
- Each fault that's returned belongs to exactly one class and is counted once, in that class. The summary's class counts add up to its total.
- Each grade's cuts are the number of returned faults that it rejects.
- Lowering a grade's limits, or adding one, never lets a rejected fault pass. A fault that's larger or longer than a rejected one is rejected too.
- A reading that's taken while the yarn is stopped returns no faults and changes nothing at all. The lot's length is the furthest total that was pushed.
- A reading whose deviation reaches the table's first percent becomes part of a fault, and no other reading begins one. That fault never shrinks, and it's returned once, by `finish` at the latest. Working out the normal and the deviation is only tested.
- No index is out of range and no sum overflows, apart from counts of faults, which are checked at run time.

## What's only tested
- The normal, where faults are joined and split, their exact sizes and each roller's count of repeats, against a plain model.
- That yarn which was cut is still cut after you lower the table's first percents or raise `join_um`.
- Which settings are refused, and that the summary lists the empty classes too.
- The verdicts on rollers, on made-up yarn, including drawn patches and parts with slip, skipped marks and random faults. They're statistical, and nothing here has been tried on a real sensor.
- The C caller, on lots of up to 100 km.
