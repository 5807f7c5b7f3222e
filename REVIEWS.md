# Reviews

## 2027-01-06, at ef401d0
Two bugs, both seen from C in a release build. The base is 100 MVA throughout.

### Bugs
**1. A healthy grid has no solution once it has a few hundred breakers, made as README.md advises.**
- Input: `mesh(10)` from hosts/c/large.c, which has 133 buses and 168 branches. Put a closed breaker at both ends of each branch. For each branch in turn, add two buses, move the branch's ends to them, and join each to its old end by a line with a reactance of 1e-6, no resistance or charging, and a rating of 1,000. README.md says to "give a closed breaker one of about 1e-6".
- Right answer: the solution without breakers, which serves all 1,342 MW with voltages from 1.007 to 1.028 and no loading above 0.68. Breakers of 1e-5 give that, to within 0.00001 per unit. It isn't one of the accepted misses, since the load is light and only the breakers differ.
- What it did: `solve` fails with `diverged`, "which usually means more demand than the lines can carry". With every `shed_order` at 1, the plan for no actions sheds all 33 towns, where it should be empty.
- With breakers on only the first 154 branches it solves, but ranks 108 of 476 outages as `unsolved`. At 1e-5 none is. With the first 156, `solve` blames `tap_steps`.
- Breakers of 1e-5 fail in the same way on `mesh(28)`, which has 1,045 buses.

**2. A surplus trips the large plant in place of the small one, and the town is then cut.**
- Input: a line from bus 0 to bus 1, with a reactance of 0.05, no resistance and a rating of 500. Bus 0 has two plants that hold 1.0. One makes 50 to 500 MW and ±200 MVAr, and is scheduled at 200. The other makes 60 to 70 MW and ±50 MVAr, and is scheduled at 60. Bus 1 wants 109 MW and 10 MVAr.
- Right answer: the 70 MW plant trips, and all 109 MW are served, as they are if it's stopped by hand. Either minimum covers the surplus of 1 MW, and NOTES.md trips "the smallest whose minimum covers the surplus".
- What it did: the 500 MW plant trips, and the town gets 70 MW, with 39 unserved. At 110 MW it's served in full, so wanting 1 MW less costs it 40. At 100 MW there's no plan if the town is protected, and otherwise the plan sheds all of it.
- If "smallest" was meant as "with the smallest minimum", the program follows the rule, and the owner should say whether this outcome is wanted.

### Named gaps that could hurt, for the owner to decide
- **Two collapses do hide each other, at voltages that look normal.** A plant holds 1.05, with ample MW and MVAr. It feeds two towns, each by its own line with a resistance of 0.06 and a reactance of 0.6. Each wants 80 MW and 60 MVAr, and has an 80 MVAr capacitor. Both are shown at 1.004, which is past collapse: at 78 MW they *fall* to 0.945. The two-bus formula's stable answer is 1.150, which is beyond limits. Add a third town on a pair of lines, and losing either of those is `harmless`. With only one such town, there's no solution. I saw this only with large capacitors on weak lines.
- **A plan can black out the grid for one town.** On `mesh(15)`, give town 0 a `shed_order` of 2 and the rest 1, and plan for it to want 90 MW. That takes 36 s and sheds all 75 towns, 3,119 MW, where town 0 alone would do. The owner has accepted this.
- **An action whose `kind` is 99 aborts the simulator,** with only "powergrid: Where at the boundary".

### What else I tried
- 120,000 random networks of 2 to 8 buses, against a separate solver that raises the load from nothing. They had capacitors, resistive lines, fixed ratios, breakers and shortages. Every generator's state fitted its voltage. The library missed 12 solutions, each with a bus outside 0.94 to 1.06. In 66 the two found different solutions, since generators that push against each other's MVAr limits can allow more than one. Those can be over 0.1 per unit apart, and README.md doesn't mention it.
- 60,000 copies of the lesson's grid with extreme numbers, and random actions, plans and rankings on the 35,000 that were accepted. None panicked or was slow.
- Deadbands down to 0, and demand from 15% to 160%, on meshes of up to 300 buses. No ranking that I timed took over 1.5 s. At 1,045 buses and 15% demand, one `solve` takes 9 s to find no solution.
- A returning tap whose partner is out of its range goes to its nearer end, as NOTES.md says.
