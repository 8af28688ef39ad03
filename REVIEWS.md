# Reviews

## 2027-01-09, after splices were added
Two bugs were found. In each, a sound roller is called worn, which rule 7 of NOTES.md rules out, and README.md doesn't give the case among that rule's limits. None was found in the faults, classes, cuts, splices, figures or decisions.

**Tried,** through the library as released for C:
- 10,000 drawn lots against a model of the rules, after every call and under the sanitizers. They had stops, totals that go backward, `finish` in mid-lot, faults inside others, ties, and reaches from 0 to the largest. All 600,000 summaries agreed.
- Worn and sound rollers, with readings of 0.1 mm to 1 m, uneven readings, slip, bursts, noise, drafting waves, late wear, two worn rollers, wide tolerances, and unlisted parts of 20 mm to 8 m.
- A 1,000 km lot with 13 million faults. The whole test program stayed under 3 MB, and its time grew in step with the length.

### Bug 1: an eccentric roller gets a sound, longer one called worn too
**Input.** The sample caller, with a fourth roller named "middle": `{.circumference_um = 636 * MM, .tolerance_um = 8 * MM}`, a quarter of the back one. Only that roller is at fault. It swings the thickness by 12%, in yarn with 12% noise, for 3 km:

    awk 'BEGIN { s = 10; for (x = 2000; x <= 3e9; x += 2000) {
      t = 1000 + 120 * sin(6.283185307 * x / 636000)
      for (i = 0; i < 6; i++) { s = s * 16807 % 2147483647; t += 170 * (s / 2147483647 - 0.5) }
      printf "%.0f %d\n", x, t } }' | out/inspect | grep roller

**Right answer.** The middle roller is worn, and the back one `also_fits` it, as the caller says for the first 2 km. Nothing in the yarn goes with the back roller's own turn, and the part that's to blame is listed.

**What it did.** "The back bottom roller is worn", as well as the middle one, and the same at 20 km. Of seeds 1 to 40, seven blamed the back roller at some point in 20 km, and two still did at the end. With other noise, it was blamed at the end of 5 lots in 20 of 50 km. Middle rollers of 848 and 1,272 mm do it too. It wasn't seen with an eccentric front roller.

### Bug 2: random faults get a roller called worn if there are three or four readings to its turn
**Input.** The sample caller as it is, and 5 km with a reading every 21.2 mm, as from a counter that ticks four times in each turn of the front bottom roller. One reading in 20 is 50% thick, at random:

    awk 'BEGIN { s = 1; for (x = 21200; x <= 5e9; x += 21200) {
      s = s * 16807 % 2147483647; printf "%.0f %d\n", x, s % 20 ? 1000 : 1500 } }' | out/inspect | tail -n 20

**Right answer.** No roller shows a pattern, and the lot passes fine, as it does with a reading every 20 mm. The faults are random, and README.md sets no limit on how far apart readings may be.

**What it did.** "The front bottom roller is worn", and the lot fails fine for that alone. Readings every 28.27 mm do the same, and those every 23.55 or 31.4 mm blame the front top roller. So do round numbers, in 100 km of plain noise: 10 mm with a 40 mm roller, 20 mm with 60 or 80, and 25 mm with 75 or 100. It wasn't seen with five or more readings to a turn.

### For the owner to decide
These follow README.md or NOTES.md, but could hurt a planner. They have the sample's settings.
1. **One wild total can pass a bad lot.** After 200 m of good yarn, one reading says 9 km. The next 800 m have a slub every 3 m, but all go "backward" and are skipped. The summary says 9 km and no faults, and passes fine. Each push is refused, but nothing in the summary shows that. Should there be a longest reading?
2. **A coarse length counter hides faults without warning.** With a reading every 2 mm and a total that moves in 10 mm steps, four readings in five count as stopped. A kilometer with 100 slubs between the steps has no faults, and passes fine.
3. **A lot can fail for splices that it doesn't need** (open question 1). Five slubs 600 mm apart, at 2610 and 2600 by turns, are one splice in a kilometer, or 100 per 100 km. They're judged as 300, and fail fine. One percent of difference is enough, so real bursts that are longer than the reach will often do this.
4. **A splice has no longest length** (open question 2). A kilometer with 1,000 slubs, one in each meter, passes fine. So does one with 15 m of no yarn at all.
5. **The yarn after the last full stretch isn't judged for evenness.** A perfect kilometer and then 19.998 m that swings between 720 and 1400 has an evenness of 0.00%, and passes fine.
