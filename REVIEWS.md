# Reviews
Each review describes the code as it was then. Bugs 1 to 4 have since been mended, and their inputs are in test/grading.tests. Of the points for the owner, the sample caller now stops at the wild total in 1, and fails the 1,000 slubs in 4. The rest stay as they are.

## 2027-01-09, after splices were added
Two bugs were found. In each, a sound roller is called worn, which rule 7 of NOTES.md rules out, and README.md doesn't give the case among that rule's limits. None was found in the faults, classes, cuts, splices, figures or decisions.

**Tried,** through the library as released for C:
- 10,000 drawn lots against a model of the rules, after every call and under the sanitizers. They had stops, totals that go backward, `finish` in mid-lot, faults inside others, ties, and reaches from 0 to the largest. All 600,000 summaries agreed.
- Worn and sound rollers, with readings of 0.1 mm to 1 m, uneven readings, slip, bursts, noise, drafting waves, late wear, two worn rollers, wide tolerances, and unlisted parts of 20 mm to 8 m.
- A 1,000 km lot with 13 million faults. The whole test program stayed under 3 MB, and its time grew in step with the length.

### Bug 1: an eccentric roller gets a sound, longer one called worn too
**Input.** The sample caller, with a fourth roller named "middle": `{.circumference_um = 636 * MM, .tolerance_um = 8 * MM}`, a quarter of the back one. Only that roller is at fault. It swings the thickness by 12%, in yarn with 12% noise, for 3 km:

    awk 'BEGIN { s = 10; for (x = 2000; x <= 3e9; x += 2000) {
      t = 1000 + 120 * sin(6.283185307 * x / 636000)
      for (i = 0; i < 6; i++) { s = s * 16807 % 2147483647; t += 170 * (s / 2147483647 - 0.5) }
      printf "%.0f %d\n", x, t } }' | out/inspect | grep roller

**Right answer.** The middle roller is worn, and the back one `also_fits` it, as the caller says for the first 2 km. Nothing in the yarn goes with the back roller's own turn, and the part that's to blame is listed.

**What it did.** "The back bottom roller is worn", as well as the middle one, and the same at 20 km. Of seeds 1 to 40, seven blamed the back roller at some point in 20 km, and two still did at the end. With other noise, it was blamed at the end of 5 lots in 20 of 50 km. Middle rollers of 848 and 1,272 mm do it too. It wasn't seen with an eccentric front roller.

### Bug 2: random faults get a roller called worn if there are three or four readings to its turn
**Input.** The sample caller as it is, and 5 km with a reading every 21.2 mm, as from a counter that ticks four times in each turn of the front bottom roller. One reading in 20 is 50% thick, at random:

    awk 'BEGIN { s = 1; for (x = 21200; x <= 5e9; x += 21200) {
      s = s * 16807 % 2147483647; printf "%.0f %d\n", x, s % 20 ? 1000 : 1500 } }' | out/inspect | tail -n 20

**Right answer.** No roller shows a pattern, and the lot passes fine, as it does with a reading every 20 mm. The faults are random, and README.md sets no limit on how far apart readings may be.

**What it did.** "The front bottom roller is worn", and the lot fails fine for that alone. Readings every 28.27 mm do the same, and those every 23.55 or 31.4 mm blame the front top roller. So do round numbers, in 100 km of plain noise: 10 mm with a 40 mm roller, 20 mm with 60 or 80, and 25 mm with 75 or 100. It wasn't seen with five or more readings to a turn.

### For the owner to decide
These follow README.md or NOTES.md, but could hurt a planner. They have the sample's settings.
1. **One wild total can pass a bad lot.** After 200 m of good yarn, one reading says 9 km. The next 800 m have a slub every 3 m, but all go "backward" and are skipped. The summary says 9 km and no faults, and passes fine. Each push is refused, but nothing in the summary shows that. Should there be a longest reading?
2. **A coarse length counter hides faults without warning.** With a reading every 2 mm and a total that moves in 10 mm steps, four readings in five count as stopped. A kilometer with 100 slubs between the steps has no faults, and passes fine.
3. **A lot can fail for splices that it doesn't need** (open question 1). Five slubs 600 mm apart, at 2610 and 2600 by turns, are one splice in a kilometer, or 100 per 100 km. They're judged as 300, and fail fine. One percent of difference is enough, so real bursts that are longer than the reach will often do this.
4. **A splice has no longest length** (open question 2). A kilometer with 1,000 slubs, one in each meter, passes fine. So does one with 15 m of no yarn at all.
5. **The yarn after the last full stretch isn't judged for evenness.** A perfect kilometer and then 19.998 m that swings between 720 and 1400 has an evenness of 0.00%, and passes fine.

## 2027-01-09, a second look at the same code
Two more bugs were found. In each, a worn front roller is never named and the lot passes fine, though the roller is named at once if a sound, longer one is taken off the list. The two bugs above are still open.

**Tried,** through the library as released for C:
- Wear that comes and goes, slip that wanders, marks as wide as 70% of a turn, and listed rollers of up to 20 m.
- 310 drawn lots of 10 or 30 km with one of the sample's rollers worn, thick or thin marks, skipped turns, slip, changing speed and a rounded length counter. Each named the right roller, and no other.
- Slowly varying yarn, with stretches of just a roller's size. No sound roller was blamed.
- 32,000 lots with extreme settings, lengths and thicknesses. None panicked or hung.
- What a C program might do, also under the sanitizers: freeing the settings, moving a lot, keeping a summary longer than its lot, empty lists, eight lots on eight threads, one lot handed between threads, and other floating-point modes. Nothing went wrong. Time grew about in step with the number of rollers, up to 192.

### Bug 3: a front roller that marks in runs of up to 16 turns is never named
**Input.** The sample caller as it is, and 5 km of yarn that's perfect but for a nick in the front top roller. The nick marks 12 turns in a row, and then misses 25 to 74, as it might if the roving moves across the roller:

    awk 'BEGIN { s = 1; for (x = 2000; x <= 5e9; x += 2000) {
      turn = int(x / 94200)
      if (turn >= from + 12) { s = s * 16807 % 2147483647; from = turn + 25 + s % 50 }
      printf "%.0f %d\n", x, (turn >= from && x % 94200 < 4000 ? 1600 : 1000) } }' | out/inspect | tail -n 20

**Right answer.** The front top roller is worn, and the lot fails fine. All 10,452 faults are in one place on its turn, and the runs fall all the way round the back roller, so README.md's conditions are met. It's named if it marks as many turns at random, and within 20 m if the back roller isn't listed.

**What it did.** No roller shows a pattern, and the lot passes fine. It's the same at 50 km, for seeds 1 to 10, for runs of 8, 16 or 17 turns, and for the front bottom roller. With `turn + 10` for `turn + 25`, the front top roller still shows no pattern, and the sound back one "also repeats every 94 mm". That verdict sends the planner to look for an unlisted part. With a 20 m roller listed too, runs of 56 turns are missed.

### Bug 4: listing a long roller hides a front one that marks every turn and slips a little
**Input.** The sample caller, with a fourth roller named "roving": `{.circumference_um = 20352 * MM, .tolerance_um = 200 * MM}`, which is the back one drafted 8 times more. The front bottom roller leaves a clean mark on every turn for 1 km. Its slip swings by 0.9 mm either way over each 10 m, which is within its tolerance:

    awk 'BEGIN { for (x = 2000; x <= 1e9; x += 2000) {
      if (x > mark + 4000) mark += 84800 + 900 * sin(0.8 + 6.283185307 * x / 1e7)
      printf "%.0f %d\n", x, (x > mark ? 1500 : 1000) } }' | out/inspect | tail -n 20

**Right answer.** The front bottom roller is worn, by rule 6 of NOTES.md, and the lot fails fine. That's what the caller says without the fourth roller.

**What it did.** No roller shows a pattern, and the lot passes fine, even at 20 km. This takes just the wrong slip: two of eight starting points in that swing did it, and none with a swing over 8 m. With a tolerance of 2 mm, swings of 1.2, 1.5 and 1.8 mm over 10 m all did it. With only the sample's three rollers, it was seen with front tolerances of 3 and 4 mm, and not with 1 or 2.

### For the owner to decide
These also follow README.md or NOTES.md, and have the sample's settings unless they say otherwise.

6. **One heavy stretch hides cuts in the next.** Nine slubs at 2600 between 122 and 138 m fail a kilometer for fine. If the yarn from 100 to 120 m is also at 1300, which is no fault, they're measured as 108% and not 160%. None is cut, and that worse lot passes fine.
7. **"No pattern" passes yarn that would stripe the cloth.** A kilometer with a 60% mark every 130 mm passes fine, since no listed roller has that size. So does one in which the front top roller swings the thickness by 16%, since that's too little to be a fault.
8. **Settings or readings that can't show a roller's wear give no warning.** A front top roller that marks every turn shows no pattern, and its kilometer passes fine, with a `join_um` of 100 mm or a reading every 30, 40 or 50 mm. With one every 48 mm, the sound back roller is called worn in its place. Should there be a verdict for "can't tell"?
9. **The sample caller takes a last line that's cut short for a reading.** `1000000000 10`, with no newline, gives a thin place of 99%.
