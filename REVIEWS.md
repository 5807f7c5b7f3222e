# Reviews

## 2027-01-06, at ef401d0
Two bugs, both seen from C in a release build. The base is 100 MVA throughout.

### Bugs
**1. A healthy grid has no solution once it has a few hundred breakers, made as README.md advises.**
- Input: `mesh(10)` from hosts/c/large.c, which has 133 buses and 168 branches. Put a closed breaker at both ends of each branch. For each branch in turn, add two buses, move the branch's ends to them, and join each to its old end by a line with a reactance of 1e-6, no resistance or charging, and a rating of 1,000. README.md says to "give a closed breaker one of about 1e-6".
- Right answer: the solution without breakers, which serves all 1,342 MW with voltages from 1.007 to 1.028 and no loading above 0.68. Breakers of 1e-5 give that, to within 0.00001 per unit. It isn't one of the accepted misses, since the load is light and only the breakers differ.
- What it did: `solve` fails with `diverged`, "which usually means more demand than the lines can carry". With every `shed_order` at 1, the plan for no actions sheds all 33 towns, where it should be empty.
- With breakers on only the first 154 branches it solves, but ranks 108 of 476 outages as `unsolved`. At 1e-5 none is. With the first 156, `solve` blames `tap_steps`.
- Breakers of 1e-5 fail in the same way on `mesh(28)`, which has 1,045 buses.

**2. A surplus trips the large plant in place of the small one, and the town is then cut.**
- Input: a line from bus 0 to bus 1, with a reactance of 0.05, no resistance and a rating of 500. Bus 0 has two plants that hold 1.0. One makes 50 to 500 MW and ±200 MVAr, and is scheduled at 200. The other makes 60 to 70 MW and ±50 MVAr, and is scheduled at 60. Bus 1 wants 109 MW and 10 MVAr.
- Right answer: the 70 MW plant trips, and all 109 MW are served, as they are if it's stopped by hand. Either minimum covers the surplus of 1 MW, and NOTES.md trips "the smallest whose minimum covers the surplus".
- What it did: the 500 MW plant trips, and the town gets 70 MW, with 39 unserved. At 110 MW it's served in full, so wanting 1 MW less costs it 40. At 100 MW there's no plan if the town is protected, and otherwise the plan sheds all of it.
- If "smallest" was meant as "with the smallest minimum", the program follows the rule, and the owner should say whether this outcome is wanted.

### Named gaps that could hurt, for the owner to decide
- **Two collapses do hide each other, at voltages that look normal.** A plant holds 1.05, with ample MW and MVAr. It feeds two towns, each by its own line with a resistance of 0.06 and a reactance of 0.6. Each wants 80 MW and 60 MVAr, and has an 80 MVAr capacitor. Both are shown at 1.004, which is past collapse: at 78 MW they *fall* to 0.945. The two-bus formula's stable answer is 1.150, which is beyond limits. Add a third town on a pair of lines, and losing either of those is `harmless`. With only one such town, there's no solution. I saw this only with large capacitors on weak lines.
- **A plan can black out the grid for one town.** On `mesh(15)`, give town 0 a `shed_order` of 2 and the rest 1, and plan for it to want 90 MW. That takes 36 s and sheds all 75 towns, 3,119 MW, where town 0 alone would do. The owner has accepted this.
- **An action whose `kind` is 99 aborts the simulator,** with only "powergrid: Where at the boundary".

### What else I tried
- 120,000 random networks of 2 to 8 buses, against a separate solver that raises the load from nothing. They had capacitors, resistive lines, fixed ratios, breakers and shortages. Every generator's state fitted its voltage. The library missed 12 solutions, each with a bus outside 0.94 to 1.06. In 66 the two found different solutions, since generators that push against each other's MVAr limits can allow more than one. Those can be over 0.1 per unit apart, and README.md doesn't mention it.
- 60,000 copies of the lesson's grid with extreme numbers, and random actions, plans and rankings on the 35,000 that were accepted. None panicked or was slow.
- Deadbands down to 0, and demand from 15% to 160%, on meshes of up to 300 buses. No ranking that I timed took over 1.5 s. At 1,045 buses and 15% demand, one `solve` takes 9 s to find no solution.
- A returning tap whose partner is out of its range goes to its nearer end, as NOTES.md says.

## 2027-01-06, at d8c3df8
A second look, where the review above didn't go. The code hasn't changed, so its two bugs stand. I found one more, through the C interface of a release build. The base is 100 MVA throughout.

### Bug
**Both plants trip and the grid goes dark, at a demand that one of them can serve.**
- Input: a line from bus 0 to bus 1, with a resistance of 0.01, a reactance of 0.05 and a rating of 500. The plant at bus 0 makes 180 to 300 MW and ±150 MVAr, and is scheduled at 200. The one at bus 1 makes 200 to 500 MW and ±250 MVAr, and is scheduled at 300. Both hold 1.02. Bus 1 wants 199.5 MW and 20 MVAr.
- Right answer: only the plant at bus 1 trips, since only its minimum ends the surplus. The other then makes 203.6 MW and serves the whole town at 0.985, as it does if the plant at bus 1 is stopped by hand.
- What it did: both trip, and `solve` succeeds with nothing served. The plan is empty, and losing the line is `harmless`. The town is served in full at 199 MW and at 200 MW, so a demand that ramps between them gets a blackout from 199.12 to just under 200.
- It differs from bug 2 above: the plant at bus 0 is the smaller by either meaning of "smallest".

### Named gaps that could hurt, for the owner to decide
- **A tiny stranded plant leaves the whole grid with no solution.** To the lesson's grid add bus 6, on a line from Junction with a reactance of 0.05. Beyond it add bus 7, on a line with a resistance of 0.0125, a reactance of 0.1 and charging of 0.05. Bus 7 has a plant of 0 to 5 MW and ±2 MVAr that holds 1.02, and neither has a load. Open the line from Junction, and `solve` fails with `mvar_limits`, with no plan and no ranking, though all 205 MW on the main island could be served. Beforehand that outage ranks worst, above cutting off the village. With a minimum of 0.1 MW the plant trips, and the rest solves. A 1 MW plant with no MVAr range at the village does the same when the spur is opened.
- **One unsolved outage can make a ranking take a minute.** On `mesh(15)`, which has 300 buses, multiply each load's MW and MVAr by 1.43, and solve. With every load protected the ranking takes 2 s. With every `shed_order` at 1 it takes 56 s, for a single unsolved outage, whose plan sheds all 4,376 MW.
- **Earlier trouble can erase the order of the unsolved outages.** On `mesh(10)` at 1.5 times the demand, three transformers are up to 4% overloaded. With every `shed_order` at 1, all six unsolved outages report the whole 2,013 MW, so they go by branch number. With those three towns first in order, they report from 232.5 to 2,013 MW.
- **In a shortage, a little more loss outranks an overload.** In the lesson's grid, limit the dam to 180 MW, and set the city to 200 MW and 55 MVAr. All nine outages are `loses_demand`. The only two that overload a branch come last, since they lose 0.5 MW and the next lose 0.6.
- **Between equal minimums, the list's order decides which plant trips.** In bug 2 above, have the small plant make 50 to 60 MW, scheduled at 50, and the town want 95. It gets 60 MW if the large plant is listed first, and all 95 otherwise. NOTES.md gives no rule for that tie.

### What else I tried
- 40,000 random networks with step-up transformers, parallel automatic taps, trips and shortages. Each was solved again with its buses renumbered, on a base of 1,000 MVA, and with each load split in two. No answer changed. Reversing the list of plants changed whether there's a solution, or over 5 MW served, in 27.
- 1,500 meshes of up to 533 buses, with mixed targets and small plants of little or no MVAr range. Renumbering changed no answer, and none lost its solution when its limited plants' targets were moved further out of reach. 2,000 copies of the lesson's grid with the dam split into units behind breakers, with mixed targets, all solved.
- An empty network, and limits up to 1e150. A star, a chain and a set of islands, each with 20,000 towns, solved in under 0.5 s.
- From C: overwriting the caller's arrays after `Grid_new`, rounding upward, floating-point traps, and 6,000 short threads, four at a time on one grid, whose results another thread freed. The answers were the same, and memory didn't grow over those or over 9,000 plans and previews.
