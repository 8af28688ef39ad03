# Notes

## Open questions
SPEC.md is a brief, so these were decided here. The mill should confirm them.
- **Is "the length traveled" a running total?** It's taken as one, in micrometers since the lot began. A reading that repeats the total was taken while the yarn was stopped, and one with a lower total is refused.
- **Is a fault's size its peak or its mean?** It's the peak, so that a bad slub can't hide inside a long, mild fault. A mill that's used to means will see more cuts.
- **What does the mill's table look like?** It's taken as a grid of size bands and length bands for the classes, and a list of limits for each grade. The caller supplies both. The numbers in the sample caller aren't the mill's.

## Rules that must always hold
1. Each fault belongs to exactly one class, and the class counts add up to the total.
2. Tightening a limit never lets a fault pass that was rejected before.
3. Readings taken while the yarn is stopped add no length and no faults.
4. No thick or thin place is lost: each is part of a fault, and each fault is returned and counted once.
5. A grade's cuts are exactly the faults that it rejects.
6. A worn roller is named, and a sound one isn't blamed for random faults or for another roller's.

## Other rules
- A reading stands for all the yarn since the one before it. If readings are missed, the next one's thickness is taken for the whole gap.
- Sizes are whole percents, rounded toward zero.
- A stretch ends with the first reading that completes it. In its mean, a reading counts as at most a quarter over or under the normal, and never as less than one sensor unit.
- So a lasting change of thickness, or a wrong nominal, is one long fault until the normal has caught up, and faults of the same kind inside it aren't counted apart. Slow drift is no fault at all.
- Thick and thin places are gathered apart, so a short thin place can lie inside a thick fault. They're two faults, and two cuts if both are rejected. If one call finishes both, the thick one is returned first.
- A fault is one cut, however long it is. So a lower first percent or a longer `join_um` can merge two cuts into one.
- A grade's limit is refused if it's under the table's first percent for its kind, since it could never be applied.
- Readings may follow `finish`. They carry on the same lot, and begin new faults.
- Spacings are measured between the starts of faults. They may be off by the roller's tolerance, plus the length of the later fault's first reading.
- A pattern needs odds of a billion to one over chance, which is about 14 turns in a row for a front roller. Once it's found, it stays for the rest of the lot.
- A shorter spacing is looked for down to a hundredth of the circumference, but not under 20 mm, or at twice `join_um` or less. A roller with evenly spaced worn spots gets that verdict too.
