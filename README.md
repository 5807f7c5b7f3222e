# powergrid
This library is the solver for a grid operators' training simulator in C. The simulator gives it a made-up network of buses, lines, transformers, generators and loads, and then each switching action. The library solves the AC power flow within the generators' limits, steps the automatic transformer taps, and returns the voltages and loadings. On request, it ranks which single failure would hurt most, or says which loads to shed to save the grid.

## Getting started
You need `stet` and a C compiler. In this program, a plant feeds a town over two lines. It solves the grid, and then asks which line it would be worse to lose. Save it as example.c in this folder.
```c
#include "powergrid.h"
#include <stdio.h>

static int report(powergrid_Text why) {
  printf("%.*s\n", (int)why.size, why.data);
  powergrid_drop_Text(&why);
  return 1;
}

static int show(powergrid_Grid *grid) {
  powergrid_SolutionOrNoSolution solved = powergrid_Grid_solve(grid);
  if (solved.kind != powergrid_SolutionOrNoSolution_ok) return report(powergrid_NoSolution_message(&solved.failed));
  printf("The town is at %.3f per unit.\n", solved.ok.buses.data[1].voltage);
  for (int i = 0; i < 2; i++) printf("Line %d is %.0f%% loaded.\n", i, 100 * solved.ok.branches.data[i].loading);
  powergrid_drop_Solution(&solved.ok);

  powergrid_OutageListOrNoSolution ranked = powergrid_Grid_rank_outages(grid);
  if (ranked.kind != powergrid_OutageListOrNoSolution_ok) return report(powergrid_NoSolution_message(&ranked.failed));
  printf("Losing line %d would hurt most.\n", (int)ranked.ok.data[0].branch);
  powergrid_drop_OutageList(&ranked.ok);
  return 0;
}

int main(void) {
  powergrid_Bus bus = {.min_voltage = 0.95, .max_voltage = 1.05}, buses[] = {bus, bus};
  powergrid_Branch lines[] = {{.from = 0, .to = 1, .resistance = 0.02, .reactance = 0.2, .rating_mva = 50},
                              {.from = 0, .to = 1, .resistance = 0.01, .reactance = 0.1, .rating_mva = 100}};
  powergrid_Generator plant = {.bus = 0, .max_mw = 200, .min_mvar = -50, .max_mvar = 50, .target_voltage = 1};
  powergrid_Load town = {.bus = 1, .mw = 60, .mvar = 10};
  powergrid_Network network = {.base_mva = 100, .buses = {buses, 2, 0}, .branches = {lines, 2, 0},
                               .generators = {&plant, 1, 0}, .loads = {&town, 1, 0}};

  powergrid_GridOrInvalid grid = powergrid_Grid_new(&network);
  if (grid.kind != powergrid_GridOrInvalid_ok) return report(powergrid_Invalid_message(&grid.failed));
  int status = show(&grid.ok);
  powergrid_drop_Grid(&grid.ok);
  return status;
}
```
Build the library, and then compile and run the program. The first command also proves the claims and runs the tests, which takes a few minutes the first time.
```sh
stet release powergrid.stet --lib c -o out
cc -O2 -iquote out example.c out/libpowergrid.a -pthread -lm -o out/example
out/example
```
It prints this:
```text
The town is at 0.988 per unit.
Line 0 is 41% loaded.
Line 1 is 41% loaded.
Losing line 1 would hurt most.
```
For a longer example, compile hosts/c/lesson.c in the same way. It plays a lesson in which a line is opened on a hot afternoon, and ends with two shedding plans. It prints what's in hosts/c/lesson.txt.

## The calls
The header, out/powergrid.h, describes every field.

| `powergrid_…` | What it does |
|-|-|
| `Grid_new` | Checks a network, and makes a grid from a copy of it |
| `Grid_apply` | Switches branches, generators and loads, or sets demand, schedules and taps. It takes all of its actions, or is refused at the first that makes no sense and takes none |
| `Grid_solve` | Steps the taps until they rest, and returns voltages, flows and loadings, or says that there's no solution |
| `Grid_preview` | Returns what `apply` and `solve` would, and changes nothing |
| `Grid_plan_shedding` | Takes actions as a preview does. Returns the loads to disconnect after them, their `shed_mw` and the solution afterward, or fails with `NoPlan`. It changes nothing |
| `Grid_rank_outages` | Previews the loss of each closed branch, and returns them with the worst first |
| `Grid_snapshot` | Returns the network as it stands, for `Grid_new` to restore |
| `Invalid_message`, `NoSolution_message`, `NoPlan_message` | Put a failure into a sentence |

Power is in MW and MVAr, and voltages and impedances are per unit. Parts are named by their positions in the network's lists. A load's `shed_order` is 0 if its initializer leaves it out, so a caller that sets fields one by one has to set that too. Check each result's `kind`, and free its `ok` with the matching `powergrid_drop_…`. Threads may share a grid, except while `apply` or `solve` runs.

## How a grid is solved
The library uses Newton-Raphson with sparse LU, on one island at a time. There's no slack bus, so the generators share any imbalance in proportion to the room that each has left. One that reaches an MVAr limit lets its voltage go. If an island with a connected load can't be solved, even a load of 0 MW, the whole grid has no solution, and the failure names a bus on that island.

**A state past voltage collapse isn't a solution,** even though its power adds up. In such a state, more current would deliver less power.

**Nor is a state with a live bus below the floor of 0.5 per unit.** The floor is judged after any trips and cuts in demand, and changes none of them. The reason is `low_voltage`, even if a tap could have raised the voltage, or `tap_steps` if the taps led there. If the same solve also fails in some other way, that's the reason given.

**An island with no connected load goes dark in place of any failure.** Its plants with a minimum above 0 always trip, and it stays live if the others can run it. If it can't be solved, is below the floor or fails the check of its answer, all its generators trip, even the condensers, which make no MW. That counts as a solution, so taps that stepped there stay there. The tiny errors of about a hundred such islands can add up, and if the grid only passes its check without them, they all go dark.

**Automatic taps all take one step at a time,** while their voltage is out of its band. If their positions ever repeat, they're left at the point of that cycle that's nearest their targets, and any that's out of its band is reported as `held`. A tap is never held back from a step with no solution. If the taps step to such positions, whatever the cause, the grid has no solution, for `tap_steps`, and they stay where they were before the call. That goes for solving, previews and outages alike.

## Which plants trip
An island has a surplus when its running plants' minimums come to more than its demand and losses. While it has one, plants with a minimum above 0 trip one at a time, and each is chosen like this:
1. The island can spare a plant if the others' maximums cover its demand and losses. Choose among those that it can spare, or among all if it can spare none.
2. Of those whose trip ends the surplus, take the one with the smallest minimum. If no trip ends it, take the largest minimum.
3. A tie goes to the smaller maximum, and then to the earlier generator.

The losses that count are those after the trip. On an island with up to six plants that could trip, they're found by solving without each. With more, generous estimates rule most plants out first. If the trips then cut a town, it looks again for one trip that would serve the whole island.

## Bringing a transformer back
A transformer comes back when `close_branch` or `release_tap` makes it both closed and automatic, and it wasn't both just before. Its tap then takes its partner's position at once, so a snapshot shows it before any solve. A tap that was set by hand stays where it is until it's released.

Its partner is another closed transformer, automatic or manual, with exactly the same `from`, `to`, `ratio` and `step`. If there are several, it's the earliest branch. If there's none, the tap stays where it is. If the partner's position is outside the tap's own range, the tap goes to the nearer end of that range.

All this is judged as the network stands at that action, so earlier actions in the same call count, and later ones don't. It makes no difference whether the buses are live. Previews and shedding plans take these actions in the same way. Nothing else matches taps: a new grid keeps the positions that it's given, and solving steps each tap by its own target and deadband.

## How outages are ranked
The ranking tries losing each closed line and transformer. The kinds of outage, from the worst, are `unsolved`, `loses_demand`, `beyond_limits`, `isolates` and `harmless`.

An `unsolved` outage reports the `shed_mw` of the plan for opening its branch. Those with no plan come first, and then those that shed the most. The other kinds go by lost MW, then stress, then highest loading. A tie goes to the earlier branch. For the order alone, MW are rounded to 0.001, stress to 0.0001 and loading to 0.00001.

An outage is `loses_demand` if a connected town goes dark, even one that wants nothing, or if the loads lose more than 0.001 MW in all. What one load gains doesn't offset what another loses. Any other solved outage reports exactly 0 MW lost.

A voltage is outside its limits when it's more than 0.00001 per unit beyond one, and a branch is overloaded when its loading is above 1.00001. Anything within those margins adds nothing to the stress, and anything further is measured from the limit itself. A 10% overload adds 1 to the stress, as does a voltage that's 0.02 outside its limits, and twice as much adds 4.

## Shedding plans
A load whose `shed_order` is 0 is protected. The rest go lowest first, and a tie goes to the earlier load. Loads are shed whole, and only if they're connected after the actions. Solving and previews never shed by themselves.

Each try is a preview of the actions and then the disconnections so far, so its taps start from where the live grid has them. An island is in trouble if:
- the try has no solution, and names that island or no bus;
- a branch on it is overloaded, or a live bus is below its minimum, by the margins above;
- it's live, and its connected loads lack more than 0.001 MW in all; or
- it's dark, and has both a shed load and a connected one.

High voltage isn't trouble, nor is a dark island with nothing shed. The loads are chosen like this:
1. While there's trouble, shed the first load in order that's left on any island in trouble.
2. If there's none left, fail with `NoPlan`, which names the first bus of the first island still in trouble.
3. Once trouble ends, go back through the shed loads, from the last that was shed, and put back each whose return leaves no trouble. Repeat until a pass puts none back.

## Known limits
### Solving
- **"No solution" means that none was found.** The search can miss one when generators with narrow MVAr ranges push against each other. On random networks that were known to have one, it missed at most 0.2% at ordinary loadings, and 3% to 5% of large ones that were heavily loaded. After a miss, an outage can be `unsolved`, or a plan can shed loads, for no real cause.
- **One small island can leave the whole grid with no solution,** if it has a connected load and can't be solved. A village that's cut off with a plant that has no MVAr range is enough.
- **Rounding can defeat the search** on a reactance as small as 1e-10, so give a closed breaker one of about 1e-6. A grid can have thousands of those. The tiny errors of hundreds of islands with loads can also add up to a `failed_check`.
- **The search can end past voltage collapse though a stable state exists,** when weak lines have large capacitors. It then reports no solution.
- **The test for collapse is a close guide, and no proof.** It counts the negative pivots of the equations. Two collapses could still hide each other if both fell on one bus's pivot, and a stable state could be refused, most likely on very resistive lines or at very low voltages.
- **There can be more than one solution** when plants are at opposing MVAr limits, and those can be over 0.1 per unit apart. The same network always gives the same one, and nothing says that there's another.

### Trips
- **The rule can miss a better set.** With fixed plants of 50, 30 and 30 MW, tripping both small ones would serve a town of 50 MW. But the large one trips first, and then a small one, and the town gets 30.
- **Sparing goes by MW alone,** so the rule can trip a plant whose MVAr were needed, and leave no solution.
- **The order of the generators can change the answer,** since it settles the last tie.
- **The estimates can pass over the right plant** when more than six could trip. On random islands, they changed the choice in 1 of 100,000, or 1 of 400 with very lossy lines.

### Plans
- **A plan can shed more than the least possible, and can miss a set that would work.** That matters most when the load at fault is late in the order. Shedding all that come before it can trip the plants, and then there's no plan, or one that sheds the whole island. On the 300-bus grid below with no town protected, the plan for one overloaded town that's last in order sheds all 75 towns.
- **An empty plan doesn't mean that all is well.** A town can still be dark, or a voltage too high.

### The ranking
- **Earlier trouble can erase the order of the `unsolved` outages.** An outage's plan also has to end any trouble that was there before, on any island. Its `shed_mw` includes that, and is none if that trouble has no plan. So a slight overload in the live grid can make them all report the whole demand, and then they go by branch.
- **In a shortage, a little more loss outranks an overload.** Any outage that adds more than 0.001 MW to the losses is then `loses_demand`, and lost MW come before stress. So one that loses 0.5 MW and overloads a line comes after one that only loses 0.6 MW.

### Calling from C
- **An action's `kind` has to be one of the header's constants.** Any other aborts the caller.
- **A panic would abort the caller too,** unless it uses `powergrid_TRY`.

### Speed
These times come from hosts/c/large.c, and were all measured together on one core of one machine. For the plans, half of the towns can be shed, and one of those overloads its transformer. For the last column, so little is wanted that about a fifth of the plants trip.

| Buses | Branches | Towns | Solve | Ranking | Plan, if that town is first in order | Plan, if it's last | Solve with trips |
|-:|-:|-:|-:|-:|-:|-:|-:|
| 108 | 135 | 27 | 0.9 ms | 0.04 s | 2 ms | 0.02 s | 3 ms |
| 300 | 390 | 75 | 4 ms | 0.5 s | 6 ms | 0.2 s | 29 ms |
| 1,045 | 1,395 | 261 | 21 ms | 10 s | 37 ms | 5 s | 0.6 s |
| 2,133 | 2,873 | 533 | 70 ms | 88 s | 150 ms | 36 s | 10 s |

- **A solve is far slower when many plants trip.** Each trip costs about one more solve of the island, and the estimates about ten in all at 80 plants. At 1,045 buses and 15% of the demand or less, it can take 7 to 12 s to find that there's no solution.
- **A plan costs a preview for each load that it sheds,** and another for each in every pass that puts loads back. Its last tries can be that slow, since so little demand is left. The plan above that sheds all 75 towns takes about 40 s.
- **The ranking makes a plan for each `unsolved` outage,** unless every load is protected. The grids in the table have no such outage. With 43% more demand, the 300-bus grid has one, and its ranking takes 38 s if every town can be shed, or 1 s if none can.

## What's proved, checked and tested
Run `stet prove --thorough` to prove the claims, and `stet test --thorough --scripts` to run the tests.

### Checked on every call
The solver's arithmetic isn't proved. Each answer is checked instead, and one that fails is reported as no solution, unless darkening islands with no load mends it. It's proved that `solve` and `preview` return nothing that breaks these rules:
- Generation matches the demand served plus the losses to within 1 kW, and MW and MVAr balance as closely at every bus.
- A generator that's off or tripped makes nothing. Any other is running, and is within its MW and MVAr limits.
- Of two generators at one bus whose MVAr ranges both include 0, one never gives MVAr while the other absorbs it.
- No load gets more MW than it wants, and one that's off or dark gets none.
- A bus is live exactly when closed branches connect it to a running generator that can make MW.
- No live bus is below 0.5 per unit.

### Proved
These rules are proved for every call that returns. The claims are in powergrid.stet and proved.stet. Their terms are in src/rules.stet and src/rules/, and those for taps at rest are in src/taps/resting.stet. In these rules, "a solution" is one that the solver finds.

These rules are about the grid:
- `new` accepts exactly the valid networks, and otherwise names a part that's at fault. A grid stays valid whatever is done to it.
- Each action changes just what it names. `apply` is refused exactly when an action names a part or a tap that isn't there, or would leave the network invalid, whatever follows it in the call. So are previews and plans.
- A transformer that comes back takes its partner's position, or the nearest in its own range, by the rule above. Apart from that, `set_tap` is the only action that moves a tap.
- Closing or releasing a transformer changes no other branch. Closing a branch that exists is never refused by itself, wherever its partner's tap is.
- A tap that's set by hand stays manual and where it was last set until it's released, through any actions and solves.
- A refused `apply`, or a `solve` that finds no solution, changes nothing.
- `solve` changes nothing but the positions of automatic taps, and moves none out of its range.
- `solve` never returns a solution if the taps would step to positions with none within 1,024 rounds, either from where they were or from where they're left.
- `solve` fails in only two cases. If there's no solution with the taps where they are, it gives the solver's own reason. If they step to positions with none, it gives `tap_steps`.
- Solving again with nothing changed moves no tap, and gives the same solution.
- A preview gives the very solution or failure that `apply` and then `solve` would.

These are about a solution:
- It's the solver's answer for the grid as it now stands, with the taps where they were left.
- Its totals are the sums of its lists, and `unserved_mw` is the demand that's switched on, less what's served.
- Two buses have the same island exactly when closed branches connect them.
- An open or dark branch carries nothing. Any other's loading is the current at its busier end, by the reported flows and voltages, and its tap's state fits the reported voltage.

These are about a plan:
- Actions are refused exactly as a preview refuses them.
- Applying the actions and the plan's disconnections, and then solving, gives exactly the plan's solution. No island is in trouble in it.
- It leaves no branch overloaded and no live bus below its minimum, by the margins, and no connected load dark that has a path to a shed one.
- Each of its loads is named once, isn't protected, is connected after the actions, and couldn't be put back by itself without trouble. `shed_mw` is their demand after the actions.
- If the actions leave no island in trouble, there's a plan, which is empty and has 0 MW.

These are about the ranking that `rank_outages` returns:
- There's one exactly when the live grid has a solution. It has every closed branch once, in the whole order given above.
- Each outage is judged by what a preview of opening that branch gives, and is `unsolved` exactly when that finds no solution.
- An `unsolved` outage has the `shed_mw` of the plan for opening its branch, or none if there's no plan. Any other has none.
- A solved outage is `loses_demand` exactly when a connected town goes dark or the loads lose more than 0.001 MW in all, and then reports what the loads lose. Any other reports 0 MW lost.
- Failing that, it's `beyond_limits` exactly when a live bus's voltage or a branch's loading is past its limit by more than the margin. Failing that, it's `isolates` exactly when a live bus goes dark, or the branch was live and no other path joins its ends. Otherwise it's `harmless`.
- Its stress, highest loading and lowest voltage are those of that preview. With nothing past a margin, the stress is exactly 0.
- An outage is `unsolved` if the taps would then step to positions with no solution, within 1,024 rounds.
- An outage that splits a live island in two is never `harmless`.
- One that leaves a live, connected town with no path to a generator that's on and can make MW is `loses_demand` or `unsolved`. This rests on the check of live buses above.

`preview`, `plan_shedding` and `rank_outages` can't change the grid, because the compiler gives them only read access to it.

### Only tested
- A solution is found when there is one. A solver that always gave up would keep every rule above.
- The voltages and flows are right. They're compared with the published IEEE 14-bus solution, the two-bus formula, and random networks that are built from a known answer.
- Closed breakers make no difference to a solution, on random networks and on a mesh with 2,790 of them.
- A state past voltage collapse isn't reported, however many towns are in one. Random stars of towns are compared with the two-bus formula.
- A generator holds its target voltage until it reaches an MVAr limit, and its `state` says which it's doing.
- The right generators trip, as a slow model chooses them on random islands. In a solution, trips cut no town if tripping just one plant would have served its whole island.
- An island with no connected load never leaves the rest of the grid without a solution.
- The running generators share MW and MVAr as they should, and demand is only cut in a shortage, and evenly. The floor changes no trip or cut, and refuses nothing at or above 0.5.
- Taps step until they're in their bands or at a limit, or else stop at the best point of a cycle. Taps that never moved could keep the rules above.
- A plan's loads are the ones that the three steps choose, in their order, and `NoPlan` comes only when they say, with the right bus. A planner that gave up at any trouble would keep every rule above. Plans are compared with a slow model on random grids.
- `shed_order` makes no difference to a solution, or to a solved outage.
- A refusal gives the right flaw, a refused call gives the part and the flaw of its first senseless action, and a failure to solve names the right island.
- Every call returns, and extreme numbers cause no panic.
- C sees the same answers, from several threads too.
