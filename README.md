# Yarn Fault Finder
This is a library for C that helps a mill's planners decide which lots of yarn are even enough for fine cloth. Your program keeps the sensor connection and pushes each reading. The library returns the thick and thin places that it finds, called faults, each with its class in the mill's table. Its summary of a lot says which quality grades the lot passes and why it fails the others, how many cuts and splices each grade would require, and which rollers are worn.

A planner needs only the next three sections. A programmer should go on to [calling it from C](#calling-it-from-c) and [what's proved](#whats-proved).

## Try it
These commands build the library, a sample caller named `inspect`, and `spin`, which makes up yarn. The first also runs the proofs and tests, so it takes a minute or two.

    stet release yarn.stet --lib c -o out
    cc -O2 -iquote out hosts/c/inspect.c out/libyarn.a -pthread -lm -o out/inspect
    cc -O2 hosts/c/spin.c -lm -o out/spin

`inspect` reads one lot from standard input. **Each line is one reading,** with two whole numbers and a space between them. The first is the total length since the lot began, in micrometers. The second is the thickness of the yarn since the last reading, in the sensor's own unit. The sample expects a thickness of 1000, so `1024000 3600` says that the yarn up to 1.024 m was 260% too thick.

This inspects 2,000 m of yarn from a frame whose 94.2 mm roller is worn:

    out/spin 2000 94.2 | out/inspect | tail -n 36

It prints a line for each fault, of which this shows the last, and then the summary. The table counts the faults by their size and length.

    1999.864 m: thick by 72% for 4 mm

    Length: 2000.000 m, faults: 9644
    from mm           0     10     20     40     80    320
    thick    45%   8892      0      1      0      0      0
    thick   100%     76      1      1      0      1      1
    thick   150%      4      1      1      0      0      0
    thick   250%      2      0      0      1      1      0
    thick   400%      0      0      1      0      0      0
    thin     30%    654      0      0      0      0      0
    thin     45%      1      1      0      1      2      0
    thin     75%      0      0      0      1      0      0
    Cuts for fine cloth: 17
    Splices for fine cloth: 17
    Cuts for coarse cloth: 3
    Splices for coarse cloth: 3
    The front bottom roller shows no pattern.
    The front top roller is worn.
    The back bottom roller shows a pattern that also fits the front top one.

    Evenness (CV): 12.87%
    Offset from the nominal: 1.07%
    Least even stretch: 20.000 m from 1400.000 m, with evenness 36.55% and offset -16.01%
    Stretch furthest from the nominal: 20.000 m from 440.000 m, with evenness 13.10% and offset 21.13%
    Cuts per 100 km for fine cloth: 850
    Splices per 100 km for fine cloth: 850
    Yarn more than 10% off count for fine cloth: 63.00%
    The lot fails for fine cloth:
    - Its evenness figure is over 12.00%.
    - Over 2.00% of it is off count.
    - A roller shows a pattern.
    - It's judged to need over 200 splices per 100 km.
    Cuts per 100 km for coarse cloth: 150
    Splices per 100 km for coarse cloth: 150
    The lot passes for coarse cloth.
    First grade that it passes: coarse

## What the verdicts mean
A worn roller marks the yarn in the same way on each turn. So the library looks for faults that repeat at each listed roller's circumference, and gives each roller one of four verdicts.

| Verdict | What it means | What to do |
|-|-|-|
| `worn` | Faults repeat on this roller's turn, and nothing else explains them. | Inspect the roller, and mend it. If it looks sound, run a longer lot, and look for an unlisted part of a related size. |
| `also_fits` | Faults repeat on its turn, but the other roller that's named could be making them. | Mend that one first and run a new lot, since it can hide wear in this one. If two rollers name each other, inspect both. |
| `shorter_spacing` | Faults repeat on its turn, but also at the shorter spacing that's given. The cause is probably a part that isn't listed. | Look for a part that makes that much yarn in one turn. Mend it or list it, and run a new lot. |
| `no_pattern` | No repeating faults were traced to this roller. | Do nothing, but don't take it as proof that the roller is sound. Faint wear needs a long lot to show. |

The verdicts are statistical, and have [limits](#limits-on-naming-rollers). Where there are two troubles, one can hide the other, so mend what's named and run again.

Each grade also gives the lot one of three decisions.

| Decision | What it means | What to do |
|-|-|-|
| `passed` | The lot meets all the grade's demands. | Use it for that cloth, once the faults that the grade rejects are cut out. |
| `failed` | The lot misses the demands that are listed. | Use it for a grade that it passes. If it failed for its offset or for being off count, check the sensor first, since one that drifts reads the same way. |
| `too_short` | The lot is under the grade's shortest, or under one stretch. A stretch is the length over which yarn is measured, which is 20 m in the sample. | Run more yarn. |

## When bad yarn can pass
The summary doesn't say when one of these has happened. The examples have the sample's settings.
- **A coarse length counter hides faults.** A reading that repeats the last total is taken for stopped yarn, and ignored. With readings every 2 mm and a total that moves in steps of 10 mm, a kilometer with 100 slubs can show no faults.
- **The yarn after the last full stretch isn't judged for evenness.** Nor does it count in the two worst stretches or an off-count share. It does count in the lot's length, offset, cuts and splices.
- **A heavy stretch can hide cuts in the next,** since faults are measured from the last stretch's mean. After one that's 30% heavy, a slub of 160% measures 108%, and isn't cut.
- **The demand for no pattern can miss an unlisted part,** such as one that marks every 130 mm. It also misses a swing that's too small to be a fault, such as 16% on each turn of a listed roller.
- **A `join_um` of nearly a roller's size hides its wear,** since its marks then join into one fault. So do readings that are too far apart, with under five to its turn.
- **The sample caller takes a last line that's cut short for a reading.** `1000000000 10`, with no newline, is a thin place of 99%.

## Calling it from C
Start your own program from [hosts/c/inspect.c](hosts/c/inspect.c), which has the sample's settings at its top and in `main`. The header out/yarn.h describes every type. Lengths are in micrometers, and a thickness is in the sensor's own unit, in which 0 means no yarn. Evenness, offsets and shares are in **hundredths of a percent,** so 1200 is 12.00%. A demand or a figure is only there if its `is_some` is true.

| Call | What it does |
|-|-|
| `yarn_Lot_new(&settings)` | Begins a lot, or says which setting is wrong. |
| `yarn_Lot_push(&lot, traveled_um, thickness)` | Takes a reading, and returns the faults that it finishes. `traveled_um` is the **total since the lot began**. A total that goes backward is refused and changes nothing. |
| `yarn_Lot_finish(&lot)` | Returns the faults that were still open. Call it before the last summary. |
| `yarn_Lot_summary(&lot)` | Sums up the readings so far and the faults that have been returned, and decides each grade on those. |
| `yarn_Grade_rejects(&grade, &fault)` | Says whether a grade would cut a fault. |

**It's only safe to carry on after a small step back,** as when the yarn rolls back at a stop. After a large one, an earlier total may have been wild, or the counter reset. Every reading is then refused until the total catches up, so that yarn's faults are never seen, and nothing in the summary shows it. The refusal gives `furthest_um`. If a total is more than 1 m behind that, the sample caller stops with status 1 and no summary, and yours should too. **A wild total with no lower one after it is taken for missed readings,** so its thickness stands for all the yarn up to it.

Free each result with `yarn_drop_FindingList`, `yarn_drop_Summary` or `yarn_drop_Lot`. Use a lot from one thread at a time. Its memory doesn't grow with the length of the yarn.

## How it finds faults
- **The normal** starts at the nominal thickness, and is then the mean of the last full stretch, such as 20 m. Faults count in it, as at most a quarter off.
- **A fault** is yarn that's over or under the normal by at least the table's first percent. Places of one kind are one fault if no more than `join_um` lies between them. Its size is its peak.
- **Its class** is its kind, its size band and its length band. A value on an edge is in the higher band.
- **A grade** has a list of limits. It cuts a fault that reaches both the percent and the length of any limit of that kind.
- **A splice** takes out a burst. Two faults that a grade rejects share one if no more than `splice_reach_um` lies between them, whatever their kinds, and that carries on from fault to fault. The reach is zero unless it's set, and then only faults that touch or overlap share.

## How it names a roller
A roller shows a pattern when faults of one kind come one circumference apart far more often than chance explains. If the yarn is drafted after a roller, give its circumference times the draft. The library then asks four questions, whose terms the rest of this page uses.

1. Do the faults **keep their place?** They do if they're still at the same point of the roller's turn up to 16 turns later. They may come in runs or seldom, or slip within its tolerance.
2. Do they **go round** each listed roller that's twice as long or more? They do if they fall on every side of it. Otherwise they may be a **patch** on that one, which is a group of marks in under half of its turn.
3. Do they **lean?** They do if they gather on one side of the roller's own turn. A shorter part's faults don't, so faults that lean are never put down to anything shorter.
4. Does a shorter spacing **fill the turn?** It does if faults on its steps leave no half of the turn clean, far more often than chance explains. They may skip many steps. A patch doesn't, so it's wear however its marks are spaced.

A roller is only blamed if the first two answers are yes. Otherwise it shows `no_pattern`, or one that `also_fits` the roller that's the cause. It's then called `worn`, unless the pattern `also_fits` another roller or a `shorter_spacing` fills the turn.

## How it grades a lot
The figures use the thicknesses as read, each weighted by the length that it stands for, and the same stretches as the normal. Each percent is the exact value, rounded away from zero. There are no figures until a stretch is full.
- **An offset** is how far a mean thickness is over the nominal, as a percent of it, and is negative if it's under. The lot's covers all its yarn.
- **A stretch's evenness** (CV%) is its population standard deviation as a percent of its own mean, or 100% if it has no yarn at all. The lot's is the mean of its full stretches' figures, weighted by length, so slow drift hardly affects it.
- **The two worst stretches** are the least even, and the one whose offset is furthest from zero. The earliest wins a tie.
- **A grade's cuts and splices per 100 km** are for the whole lot, and are rounded up. So are its **judged splices**, which are [explained below](#judged-splices).
- **Its off-count share** is how much of the full stretches' length has an offset of more than its off-count limit, either way. That limit is a whole percent. Off-count yarn isn't a fault or a cut.

A grade may set any of these demands. One that's left unset asks nothing, zero is a real demand, and a negative one is refused.

| Demand | What it sets |
|-|-|
| `min_length_um` | The shortest lot that the grade will judge |
| `max_evenness` | The highest evenness figure |
| `max_offset` | The largest offset of the lot, either way |
| `max_cuts_per_100_km` | The most cuts per 100 km |
| `off_count` | The off-count limit, with the largest share |
| `no_pattern` | That every roller has to show no pattern, since repeating faults stripe the cloth even when none is cut |
| `max_splices_per_100_km` | The most splices per 100 km, going by the judged figure |

A figure that equals its demand meets it. `first_passed` is the first grade in the settings that the lot passes, so list the finest first.

- Faults are measured from the normal, which follows drift, but offsets are measured from the nominal. That's why a drifting sensor reads as off-count yarn.
- Compare evenness figures only between lots that were read equally often. A reading stands for all the yarn since the last, so fewer readings can hide unevenness.
- A lower first percent in the table or a longer `join_um` can merge cuts, and so let a lot pass. Tightening a grade itself never does.
- A splice can be any length, so a kilometer with the same slub in every meter is one splice with a reach of 1 m. Demand cuts as well to fail such yarn, as the sample's grades do with up to 1,000 per 100 km. A fault is one cut however long it is, so a kilometer can pass fine though 15 m of it have no yarn.

### Judged splices
Slubs at 110 and 111.6 m are two splices with a reach of 1 m. For a tighter grade that also rejects a milder slub at 110.8 m, they're one. Tightening a grade mustn't make a lot pass, so the demand goes by `judged_splices_per_100_km`, in which that burst is two for both grades. There, a fault only holds others together if any grade that rejects them would have to reject it too. [NOTES.md](NOTES.md) has the exact rule.

A burst is judged as one splice if all its faults are within reach of each other. So is a longer one of one kind whose faults have just the same size and length, or only get worse and then milder. Other long bursts can be judged as several, even if their sizes only differ by one percent. The sample caller only prints the judged figure if it's higher.

It errs toward failing, since knowing just what each looser grade would need takes memory that grows with the lot. So a lot with bursts that hang on milder or unlike faults can fail, though no one looser grade would have too many splices.

## What's proved
These hold for any settings that are accepted, and any sequence of calls. The laws about whole lots are in [laws/](laws), and `stet prove` checks them with the other claims.

**Readings and faults**
- A reading that's taken while the yarn is stopped, or that goes backward, returns no faults and changes nothing at all. The lot's length is the furthest total that was pushed.
- The normal starts at the nominal, and only changes as a stretch ends. It becomes the stretch's mean, in which a reading counts as at most a quarter off, so it never moves by more than a quarter at a time.
- A reading that's at least the table's first percent from the normal is part of a fault. That fault is returned once, by `finish` at the latest.
- A fault begins and ends with such readings, and its size is their largest deviation. It's over just when more than `join_um` has passed without one, or at `finish`. Two faults of one kind never overlap.
- Each fault that's returned belongs to exactly one class and is counted once, in that class. The summary's class counts add up to its total.

**Cuts and splices**
- Each grade's cuts are the number of returned faults that it rejects. A fault that's at least as large and as long as a rejected one of its kind is rejected too.
- Each grade's splices are exactly those that its cuts need, even when a long fault is returned after others that lie inside it. It never has more splices than cuts, and has none only if it has no cuts.
- Changing the reach changes no fault, class count, cut or roller verdict, and no decision of a grade that has no demand on splices.

**Figures and decisions**
- There are figures exactly when the lot is at least one stretch long. Apart from the judged splices, each figure and the two worst stretches are just as defined above, for any readings.
- A lot passes a grade exactly when it's long enough and meets every demand, going by that summary. If it's long enough and fails, just the demands that it missed are listed. The grade that's named is the first that passes.
- A lot never passes if its offset, cuts or splices are over the demand, even by less than the rounding.
- **Two demands go by answers that are partly only tested.** The one for no pattern goes by the rollers' verdicts, which are covered below. The one on splices goes by the judged splices, which are proved to lie between the splices and the cuts, but not to be as low as they should be. So it isn't proved that a lot with few enough splices meets that demand, and [sometimes it doesn't](#judged-splices).

**Tightening,** with the same readings
- Lowering a grade's limits, or giving it another limit, never lets a rejected fault pass.
- Yarn that a grade cut is still cut by the end of the lot if you also lower the table's first percents or raise `join_um`. Two cuts may merge into one.
- Tightening a grade's limits or demands, or giving it more of either, never makes a lot pass that didn't, so long as the other settings stay the same.

**Settings and safety**
- Settings are accepted exactly when none of the reasons in `yarn_BadSettings` applies. That takes the C values to be valid: a limit whose `kind` is neither thick nor thin aborts your program.
- No index is out of range and no sum overflows, apart from counts of faults and turns, which are checked at run time.

**Rollers**

**It isn't proved that a worn roller is named, or that a sound one isn't** (rules 6 to 8 of NOTES.md). Statistics find whether there's a pattern, and whether its faults keep their place on the turn or lean to one side of it. Those findings are only tested, and can be wrong or missing. The last two also wait until the faults are shown to go round every listed roller that's twice as long or more. So listing a long roller can [delay the naming](#limits-on-naming-rollers) of a worn one.

What's proved is the step from those findings to a verdict:
- The summary has a report for each roller, and `also_fits` always gives the position of another one.
- A roller is only called worn or given a shorter spacing if faults were found to keep their place on its turn, or on a shorter spacing that fills it.
- Once a roller's pattern is found to lean to one side, it's never given a shorter spacing. It's called worn, unless faults also keep their place on another roller of nearly its size, and then it may get `also_fits`. Sizes are that near if they differ by no more than the two tolerances plus about 0.6% of each size.
- That pattern is never put down to a roller of under two thirds the size, though faults of the other kind may be.

## What's only tested
`stet test --scripts` runs the tests, including those of the C caller in [test/hosts.sh](test/hosts.sh).
- The verdicts on rollers are tested on made-up yarn, including drawn patches, eccentric rollers and unlisted parts, with slip, skipped marks, runs of marks, marks and patches on as few as 1 turn in 100, and random faults. They're statistical, and nothing here has been tried on a real sensor.
- Most of those tests have the sample's settings. Others draw front rollers of 70 to 182 mm, drafts of 10 to 45, tolerances of up to 1.5%, first percents of 25 to 60, a `join_um` of up to 12 mm and readings of 0.5 to 3 mm. Random faults are also drawn with from half a reading to ten readings to a turn.
- Tests check that the verdicts don't depend on the order of the rollers, how soon late wear is named, and that a pattern stays once it's found. They also check that the summary gives each roller its own verdict, and that two worn front rollers are named though readings are missed.
- Each roller's count of repeats, the exact number of judged splices, the list of classes and the order of the missed demands are compared with a plain model, on drawn settings. That also shows that no missed demand is listed twice, and checks every figure and decision again.
- Tests check which bursts are judged as one splice, and so that a lot isn't failed for splices without cause.
- Tests check which reason and which grade are given when settings are refused, and that memory doesn't grow with the lot.
- The C caller is tested on lots of up to 100 km, on damaged lines, on totals that go back and on a full disk.

## Limits on naming rollers
You can skip this section until a verdict surprises you. It uses the terms from [how it names a roller](#how-it-names-a-roller). In the sample, the two front rollers make 84.8 and 94.2 mm of yarn in a turn, and the back one makes 2,544 mm. An eccentric roller is one that's off center, so that the thickness swings on each turn.

### When the wrong roller can be named
Faults that keep their place on a roller's turn are taken to be that roller's, within its tolerance and about 0.6% more. For the sample's rollers, that's under 2%. So:
- A part that isn't listed is taken for a roller that it's that close to. If faults keep their place on two listed rollers that are within both their tolerances and 0.6% of each, each `also_fits` the other, and neither is called worn. But until both show the pattern, which can take hundreds of meters if it's ragged, the one that shows it first is called worn.
- An unlisted part can be taken for a roller that goes into it a whole number of times, if it has marks that roller's circumference apart. With just two marks, the part has to be at most three of the roller's turns long, and a ratio such as 3 to 2 will do. With five nicks, it happens to about one part in 25, and it often happens to an eccentric part of three times the roller's size. List the part to settle it.
- Rarely, a few marks that span nearly half of a listed roller's turn get a sound one blamed too, if their sizes are in a simple ratio such as 2 to 1. That's likeliest with three marks that seldom show, and are within a reading of spanning just half of a roller of four times the sound one's size.
- An eccentric listed roller of half the back one's size can, rarely, get that one called worn for a while.
- If a front roller marks in runs that come about one back turn apart, give or take a fifth, they keep their place on the back roller for a while, and it can be called worn too.
- Two marks on a front roller that are about `join_um` apart can join and part as they creep past the readings. If that happens to repeat once in each turn of the back roller, it's called worn too. The same goes for two worn front rollers whose marks meet once in each of its turns.

### When a worn roller can go unnamed
A roller isn't named until its own faults stand out. A short lot or a faint pattern gives `no_pattern`. So do under about a tenth of the faults of a kind, however long the lot, such as one mark on each back turn among four random faults a meter. So do five or more evenly spaced marks that are under 20 mm apart all the way round. One trouble can also hide another:
- A front roller can be hidden by the other one if it leaves under about half as many marks, or swings under about half as far. With other rollers than the sample's, it can be hidden though it marks about as many: in about one mill in 70, and most often if one is about a quarter, a third or two thirds larger. At just a quarter larger, either may get a shorter spacing instead. In about one mill in 400, neither is named.
- A patch on the back roller shows beside a worn front one if it has about a seventh of the faults, though in about one other mill in ten it takes more. Otherwise the back roller `also_fits` the front one, or shows no pattern.
- A back roller that's so eccentric that the front one's faults only reach the table in half of its turn is named alone.
- Two eccentric parts often hide each other. The sample's two front rollers are both named. But of other mills whose front rollers differ by 10 to 40%, both are named in about a quarter, and neither in another quarter.

**Listing a half, a third or a quarter of a roller can hold it back.** Rarely, a patch on it then goes unnamed for hundreds of turns, if the patch's ends are nearly half a turn apart. Its faults also have to keep their place in a way that the shorter one's couldn't, which takes somewhat longer among random faults.

**A roller with under five readings to its turn shows no pattern,** however worn it is, since even random faults would seem to keep their places on it. So the sample's rollers need a reading at least every 16.96 mm. Even with finer readings, marks that fall between readings can go unnamed, or be put down to the wrong roller. Nothing warns of either, and the lot can then meet the demand for no pattern.

**A roller waits until its marks are shown to go round each longer one.** If they're on every turn, that takes a little over half of the longer roller's turn. Runs take longer, the shorter and further apart they are, and random faults between them can then hide them. Runs that always come a whole number of the longer roller's turns apart, within its tolerance and 0.6%, can't be told from a patch on it that seldom shows, and may leave both unnamed. Any gap of over about 30 back turns is that near a whole number. A front roller whose runs are so far apart is only named if the gaps vary, and it slips steadily enough for its marks to keep their place from run to run. A slip that swings by 3% or more, about as slowly as the longer roller turns, can also hide the worn one.

**A front roller can mark as seldom as about 1 turn in 100, and still be named in 100 km.** Among random faults it has to mark more often. If it marks its turns at random, with the sample's settings:

| Random faults | It marks | And is named in about |
|-|-|-|
| none | 2 turns in 100 | 5 km |
| none | 1 in 100 | 30 km, and seldom over 50 |
| none | 1 in 200 | 200 km |
| one in 3 m | 3 in 100 | 3 km |
| one in 3 m | 3 in 200 | 30 km |
| one in 3 m | 1 in 100 | hundreds of kilometers, if ever |
| four a meter | 1 in 10 | 3 km |
| four a meter | 8 in 100 | 15 km |
| four a meter | 7 in 100 | about 100 km, if ever |

Where it may never be named, its own faults don't stand out, whatever is listed. Otherwise a sound, longer roller only delays it, and the more so the more seldom it marks. At 1 turn in 100, the back roller about doubles the length. It then takes some ten times longer again if the front roller's slip swings by its whole tolerance, or if a listed roller is only about ten times its size.

**Wear that begins late in a lot takes longer to stand out** from the random faults before it, and the lot may end first. Among two random faults a meter, with the sample's settings:

| A roller that leaves | Is named from the lot's start in | And late in a lot in up to |
|-|-|-|
| a mark on each front turn | about 30 turns, or 3 m | about 300 turns, or 30 m |
| a mark on each back turn | 60 to 300 turns, or up to 0.8 km | about 800 turns, or 2 km |
| a patch on the back one, with marks 25 mm apart or less | about 20 turns, or 50 m | about 280 turns, or 0.7 km |

The delays stop growing once the lot is about 5 km long. To look at a roller afresh, begin a new lot. Ragged wear also takes longer, even from the start, if the tolerance and a reading add up to under about 1% of the turn.

### When wear and a shorter spacing can be confused
A roller whose faults keep their place is worn until a shorter spacing is shown to fill its turn. So:
- Worn spots that balance one another round the turn can get `shorter_spacing`.
- So can a patch that's just two ends nearly half a turn apart, since a part that slips looks the same. That's within two readings, or an eighth of the tolerance if that's more. If the ends are ragged or are among many random faults, it's within half the tolerance plus a reading, which is 14.5 mm for the sample's back roller.
- An unlisted part of a half, a third or a quarter of a roller's size gets it called worn until that spacing is shown to fill the turn. That's brief unless the faults are faint or ragged. If a roller that's called worn looks sound, run a longer lot.
- A listed roller's ragged faults can give a longer one a shorter spacing of just its size, until they show its own pattern.
- If a roller leaves a patch and an unlisted part leaves marks too, the verdict can be either, and the spacing that's named may not be the part's.
