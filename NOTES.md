# Notes

## Open questions
- **Should `also_fits` have to go all the way round too?** Marks on one roller that happen to be another's circumference apart can give that one a pattern. It's then called worn, and the first `also_fits` it. The mill asked for that verdict to stay as it is, so it has.
- **Should a pattern be harder to show?** Ragged faults from one part can give a pattern to a roller that the part's turn doesn't divide, mostly one of nearly its size. So an eccentric front roller can get the other front roller called worn too, against rule 7. Mending that would change which patterns `also_fits` rests on, so it's left for the mill to decide.

## Rules that must always hold
1. Each fault belongs to exactly one class, and the class counts add up to the total.
2. Tightening a limit never lets a fault pass that was rejected before.
3. Readings taken while the yarn is stopped add no length and no faults.
4. No thick or thin place is lost: each is part of a fault, and each fault is returned and counted once.
5. A grade's cuts are exactly the faults that it rejects.
6. A worn roller is named, whether it leaves one clean mark on each turn, several, or a ragged patch.
7. A sound roller isn't called worn for random faults, for another roller's, or for those of a part that really has a shorter spacing.
8. Repeating faults that keep to under half of each turn never get the shorter-spacing verdict. README.md gives the limits of this rule and the last.

## Other rules
- A reading that repeats the total length was taken while the yarn was stopped.
- A reading stands for all the yarn since the one before it. If readings are missed, the next one's thickness is taken for the whole gap.
- Sizes are whole percents, rounded toward zero.
- A stretch ends with the first reading that completes it. In its mean, a reading counts as at most a quarter over or under the normal, and never as less than one sensor unit.
- So a lasting change of thickness, or a wrong nominal, is one long fault until the normal has caught up, and faults of the same kind inside it aren't counted apart. Slow drift is no fault at all.
- Thick and thin places are gathered apart, so a short thin place can lie inside a thick fault. They're two faults, and two cuts if both are rejected. If one call finishes both, the thick one is returned first.
- A fault is one cut, however long it is. So a lower first percent or a longer `join_um` can merge two cuts into one.
- A grade's limit is refused if it's under the table's first percent for its kind, since it could never be applied.
- Readings may follow `finish`. They carry on the same lot, and begin new faults.
- Spacings are measured between the starts of faults. They may be off by the roller's tolerance, plus the length of the later fault's first reading.
- A pattern needs odds of a billion to one over chance, which is about 14 turns in a row for a front roller. Once it's found, it stays for the rest of the lot.
- A shorter spacing is looked for down to a hundredth of the circumference, but not under 20 mm, at twice `join_um` or less, or at twice the sum of the roller's tolerance and a reading or less. Once it has been shown to go round, that stays for the rest of the lot.
- The spacing that's named can be a multiple of the part's own, until there are enough faults to show that the finer one goes round too.
