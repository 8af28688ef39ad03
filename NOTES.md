# Notes

## Rules that must always hold
1. Each fault belongs to exactly one class, and the class counts add up to the total.
2. Tightening a limit never lets a fault pass that was rejected before. Nor does tightening a grade's limits or demands, or adding one, ever make a lot pass that didn't.
3. Readings taken while the yarn is stopped add no length and no faults, and change no figure and no decision.
4. No thick or thin place is lost: each is part of a fault, and each fault is returned and counted once.
5. A grade's cuts are exactly the faults that it rejects. It never has more splices than cuts, and has none only if it has no cuts.
6. A worn roller is named, whether it leaves one clean mark on each turn, several, or a ragged patch, and though some of its marks are another roller's circumference apart. If its marks fall all the way round a sound, longer roller, that holds though they come in runs or slip within its tolerance. Listing a sound, longer roller may delay the naming of one that marks its turns at random, but doesn't hide it for good. Two front rollers that are both worn are both named.
7. A sound roller isn't called worn for random faults, however far apart the readings are, or for another part's, whether they're clean marks or ragged ones. Nor does it get a shorter spacing for faults that don't keep their place on its turn.
8. Repeating faults that keep to under half of a roller's turn are its wear, and never get the shorter-spacing verdict. A sound, shorter roller isn't blamed for such a patch, however seldom its marks show.
9. A lot passes a grade exactly when it's long enough and meets every demand, by the figures shown.
10. The splice reach changes no fault, class, cut or roller verdict, and no decision of a grade that has no demand on splices.
11. The sample caller never judges a lot in which a total went back more than 1 m.

README.md gives the limits of rules 6 to 8.

## Other rules

### Readings and faults
- The furthest total is zero at first, so the sample caller also stops at a first total of under -1 m. The faults that it has printed before it stops stay printed.
- Sizes are whole percents, rounded toward zero.
- A stretch ends with the first reading that completes it. In the normal, a reading never counts as less than one sensor unit.
- A lasting change of thickness, or a wrong nominal, is one long fault until the normal has caught up, and faults of the same kind inside it aren't counted apart. Slow drift is no fault at all.
- Thick and thin places are gathered apart, so a short thin place can lie inside a thick fault. They're two faults, and two cuts if both are rejected. If one call finishes both, the thick one is returned first.
- Readings may follow `finish`. They carry on the same lot and the same stretch, and begin new faults.

### Settings
- A grade's limit is refused if it's under the table's first percent for its kind, since it could never be applied.
- An off-count limit and its largest share are one demand, and are set together. If either is negative, so is the demand.
- A negative reach is only given as the reason for refusing settings if nothing else is wrong with them. A negative demand comes just before it, and names the first grade that has one.

### Cuts, splices and decisions
- The reach is measured from the end of one fault to the start of the next. A fault that the grade doesn't reject joins nothing, and neither `finish` nor a stretch's end parts a splice.
- A grade's splices can go down in mid-lot, when a long fault is returned that joins those of the other kind inside it.
- Judged splices take a grade's rejected faults in the order that they end. One is counted if it begins more than the reach past the end of the last that was counted, unless the fault just before it is within reach and as bad. The end of a counted fault moves on over each next one that's within reach and as bad as the one before. "As bad" means of the same kind, and no smaller or shorter.
- Missed demands are listed in the order evenness, offset, cuts, off count, pattern, splices. A lot that's too short for a grade has none listed, though it has the grade's figures once a stretch is full.
- If no rollers are listed, the demand for no pattern is always met.

### Finding a pattern
- Spacings are measured between the starts of faults. They may be off by the roller's tolerance, plus the length of the later fault's first reading, up to half a turn in all.
- A fault says nothing for a roller's pattern if its first reading is over a fifth of the turn, or if those of the last few dozen faults were on average. It still counts among the roller's repeats.
- A pattern needs odds of a billion to one over chance, and its faults have to be seen to keep their place. With a clean mark on every turn, that's about 22 turns of a front roller, or 17 of the back one. Once it's found, it stays for the rest of the lot.
- A patch that's too dense for those odds is a pattern if its faults lean to one side of the turn, and have others one turn back far more often than on the far side of the turn.
- Faults that are spread evenly round a turn in two, three or four places don't count as keeping their place on it if a listed roller goes into it that many times. Two opposite places count again if the faults seldom repeat at half a turn.

### Going round a longer roller
- Marks go round a longer roller once no half of its turn can hold them, even a half that slips by that roller's tolerance and 0.6% more. So do 20 clean runs in a row, if each comes over two of its turns after the last, and late enough for such slip to add up to an eighth of a turn. But then no steady slip may keep them to a half of that turn, and either some steady slip has to keep them to a quarter of the shorter one, or the odds against every half have to be a thousand to one.
- If the longer roller has eight or fewer of the shorter turns in its own, marks can also go round it by agreeing at least four fifths as well between its turns as at whole ones.
- Marks that seldom come go round a longer roller once those that are a few of its turns apart lean too little to one side of it, or to two opposite ones, to be any patch. That's counted from when they're seen to keep their place, and is never forgotten.

### Choosing a verdict
- If thick and thin places give a roller different verdicts, `worn` comes first, then `also_fits`, then `shorter_spacing`.
- A roller `also_fits` another that's its size or goes into it a whole number of times. If its own faults don't lean to one side, it also fits a worn one of a half to three times its size whose marks fall on two to four even steps of its turn, or a worn one whose turn fits more faults than its own shorter spacing does.
- Of several causes, the smallest is named, and then the one with the least tolerance. Of two rollers with just the same settings, it's the first. But if that cause's faults don't lean to one side, and it also fits a roller whose faults do, that roller is named.
- A shorter spacing is looked for down to a hundredth of the circumference, but not under 20 mm, at twice `join_um` or less, or at twice the sum of the roller's tolerance and a reading or less. Once it has been shown to fill the turn, that stays for the rest of the lot.
- The spacing that's named can be a multiple of the part's own, until there are enough faults to show that the finer one fills it too.
