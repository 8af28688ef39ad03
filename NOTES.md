# Notes

## Open questions
SPEC.md is a brief, so these were decided here. The mill should confirm them.
- **Is "the length traveled" a running total?** It's taken as one, in micrometers since the lot began. A reading that repeats the total was taken while the yarn was stopped, and one with a lower total is refused.
- **Is a fault's size its peak or its mean?** It's the peak, so that a bad slub can't hide inside a long, mild fault. A mill that's used to means will see more cuts.
- **What does the mill's table look like?** It's taken as a grid of size bands and length bands for the classes, and a list of limits for each grade. The caller supplies both. The numbers in the sample caller aren't the mill's.

## Rules that must always hold
1. Each fault belongs to exactly one class, and the class counts add up to the total.
2. Tightening a limit never lets a fault pass that was rejected before.
3. Readings taken while the yarn is stopped add no length and no faults.
4. No thick or thin place is lost: each is part of a fault, and each fault is returned and counted once.
5. A grade's cuts are exactly the faults that it rejects.
6. A worn roller is named, and a sound one isn't blamed for random faults or for another roller's.
