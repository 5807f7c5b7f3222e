# powergrid
A library for a grid operators' training simulator in C. It solves the AC power flow within the generators' limits, steps automatic transformer taps, and ranks which single line failure would hurt most.

## Building and calling it
```sh
stet release powergrid.stet --lib c -o out
cc -O2 -iquote out hosts/c/lesson.c out/libpowergrid.a -pthread -lm -o out/lesson
out/lesson
```
That plays a lesson in which a line is opened on a hot afternoon. hosts/c/lesson.txt is what it prints, and out/powergrid.h describes every field. This is a smaller caller, which builds the same way:
```c
#include "powergrid.h"
#include <stdio.h>

int main(void) {
  powergrid_Bus buses[] = {{.min_voltage = 0.95, .max_voltage = 1.05}, {.min_voltage = 0.95, .max_voltage = 1.05}};
  powergrid_Branch line = {.from = 0, .to = 1, .resistance = 0.01, .reactance = 0.1, .rating_mva = 100};
  powergrid_Generator plant = {.bus = 0, .max_mw = 200, .min_mvar = -50, .max_mvar = 50, .target_voltage = 1};
  powergrid_Load town = {.bus = 1, .mw = 50, .mvar = 10};
  powergrid_Network network = {.base_mva = 100, .buses = {buses, 2, 0}, .branches = {&line, 1, 0},
                               .generators = {&plant, 1, 0}, .loads = {&town, 1, 0}};

  powergrid_GridOrInvalid grid = powergrid_Grid_new(&network);
  if (grid.kind != powergrid_GridOrInvalid_ok) return 1;

  powergrid_SolutionOrNoSolution solved = powergrid_Grid_solve(&grid.ok);
  if (solved.kind == powergrid_SolutionOrNoSolution_ok) {
    printf("The town is at %.3f per unit\n", solved.ok.buses.data[1].voltage);  // 0.984
    powergrid_drop_Solution(&solved.ok);
  } else {
    powergrid_Text why = powergrid_NoSolution_message(&solved.failed);
    printf("%.*s\n", (int)why.size, why.data);
    powergrid_drop_Text(&why);
  }

  powergrid_drop_Grid(&grid.ok);
}
```

| `powergrid_…` | What it does |
|-|-|
| `Grid_new` | Checks a network, and makes a grid from a copy of it |
| `Grid_apply` | Switches branches, generators and loads, or sets demand, schedules and taps. It takes all of its actions or none |
| `Grid_solve` | Steps the taps until they rest, and returns voltages, flows and loadings, or says that there's no solution |
| `Grid_preview` | Returns what `apply` and `solve` would, and changes nothing |
| `Grid_rank_outages` | Previews the loss of each closed branch, and returns them with the worst first |
| `Grid_snapshot` | Returns the network as it stands, for `Grid_new` to restore |
| `Invalid_message`, `NoSolution_message` | Put a failure into a sentence |

Power is in MW and MVAr, and voltages and impedances are per unit. Parts are named by their positions in the network's lists. Check each result's `kind`, and free its `ok` with the matching `powergrid_drop_…`. Threads may share a grid, except while `apply` or `solve` runs. An action's `kind` has to be one of the header's constants: any other aborts the caller, as a panic does.

## How it decides
- **The method** is Newton-Raphson with sparse LU, one island at a time. There's no slack bus: generators share any imbalance in proportion to the room that each has left. One that reaches an MVAr limit lets its voltage go.
- **The floor.** A state with a live bus below 0.5 per unit isn't a solution. The reason is `low_voltage`, or `tap_steps` if the taps led there.
- **Taps** all take one step at a time, while their voltage is out of its band. If their positions ever repeat, they're left at the point of that cycle that's nearest their targets, and any that's out of its band is reported as `held`. If they step to positions with no solution, the grid has none, for `tap_steps`, and they stay where they were before the call.
- **Outages** are ranked `unsolved`, `loses_demand`, `beyond_limits`, `isolates`, `harmless`. Within each, they go by lost MW, then stress, then highest loading, and a tie goes to the earlier branch. For the order alone, those are rounded to 0.001, 0.0001 and 0.00001. A 10% overload adds 1 to the stress, as does a voltage that's 0.02 outside its limits, and twice as much adds 4.
- **Lost demand.** An outage is `loses_demand` if a connected town goes dark, even one that wants nothing, or if the loads lose more than 0.001 MW in all. What one load gains doesn't offset what another loses. Any other solved outage reports exactly 0 MW lost.
- **Limits.** A voltage is outside its limits when it's more than 0.00001 per unit beyond one, and a branch is overloaded when its loading is above 1.00001. Anything nearer adds nothing to the stress. Anything further is measured from the limit itself.

| Buses | Branches | `solve` | `rank_outages` |
|-:|-:|-:|-:|
| 108 | 135 | 0.5 ms | 0.03 s |
| 300 | 390 | 3 ms | 0.4 s |
| 1,045 | 1,395 | 12 ms | 9 s |
| 2,133 | 2,873 | 70 ms | 84 s |

Those times are from hosts/c/large.c, on one core.

## What's proved, checked and tested
**Checked on every call.** The solver's arithmetic isn't proved. Each answer is checked instead, and one that fails is reported as no solution. It's proved that `solve` and `preview` return nothing that breaks these rules:
- Generation matches the demand served plus the losses to within 1 kW, and MW and MVAr balance as closely at every bus.
- Every running generator is switched on and within its limits, and any other makes nothing.
- Of two generators at one bus whose MVAr ranges both include 0, one never gives MVAr while the other absorbs it.
- No load gets more MW than it wants, and one that's off or dark gets none.
- A bus is live exactly when closed branches connect it to a running generator that can make MW.
- No live bus is below 0.5 per unit.

**Proved,** for every call that returns. The claims are in powergrid.stet and proved.stet, and their terms are in src/rules.stet, src/rules/ and src/taps/.

The grid:
- `new` accepts exactly the valid networks, and otherwise names a part that's at fault. A grid stays valid whatever is done to it.
- Each action changes just what it names. `apply` is refused exactly when an action names a part or a tap that isn't there, or the network would end up invalid.
- A refused `apply`, or a `solve` that finds no solution, changes nothing.
- `solve` changes nothing but the positions of automatic taps, and moves none out of its range.
- Taps aren't stopped short of a collapse. If there's a solution, there's also one after each of the next 1,024 rounds of steps, both from where the taps were and from where they're left.
- `solve` only fails if the solver finds nothing with the taps where they are, which gives the solver's own reason, or after some rounds of steps, which gives `tap_steps`.
- Solving again with nothing changed moves no tap, and gives the same solution.
- A preview gives the very solution or failure that `apply` and then `solve` would.

A solution:
- It's the solver's answer for the grid as it now stands, with the taps where they were left.
- Its totals are the sums of its lists, and `unserved_mw` is the demand that's switched on, less what's served.
- Two buses have the same island exactly when closed branches connect them.
- An open or dark branch carries nothing. Any other's loading is the current at its busier end, by the reported flows and voltages, and its tap's state fits the reported voltage.

The ranking that `rank_outages` returns:
- There's one exactly when the live grid has a solution. It has every closed branch once, in the whole order given above.
- Each outage is judged by what a preview of opening that branch gives, and is `unsolved` exactly when that finds no solution.
- A solved outage is `loses_demand` exactly when the rule above says so, and then reports what the loads lose. Any other reports 0 MW lost.
- Failing that, it's `beyond_limits` exactly when a live bus's voltage or a branch's loading is past its limit by more than the margin. Failing that, it's `isolates` exactly when a live bus goes dark, or the branch was live and no other path joins its ends. Otherwise it's `harmless`.
- Its stress, highest loading and lowest voltage are those of that preview. With nothing past a margin, the stress is exactly 0.
- An outage is `unsolved` if the taps would then step to positions with no solution, within 1,024 rounds.
- An outage that takes away a live bus's last path to any other bus is never `harmless`. This goes by the network's own branches.
- One that leaves a live, connected town with no path to a generator that's on and can make MW is `loses_demand` or `unsolved`. This rests on the check of live buses above.

`preview` and `rank_outages` can't change the grid, because the compiler gives them only read access to it.

**Only tested:**
- A solution is found when there is one. A solver that always gave up would keep every rule above.
- The voltages and flows are right. They're compared with the published IEEE 14-bus solution, the two-bus formula, and random networks that are built from a known answer.
- A state past voltage collapse isn't reported. The test for one goes by a determinant's sign, so two collapses in one island can hide each other.
- The right generators trip, the rest share MW and MVAr as they should, and demand is only cut in a shortage, and evenly. The floor changes no trip or cut, and refuses nothing at or above 0.5.
- Taps step until they're in their bands or at a limit, or else stop at the best point of a cycle. The rules above say that their steps would meet no failure, but not how many they take.
- A refusal gives the right flaw, a refused action names the right part, and a failure to solve names the right island.
- Every call returns, and extreme numbers cause no panic. A panic would abort the caller, unless it uses `powergrid_TRY`.
- C sees the same answers, from several threads too.

"No solution" means that none was found. The search can miss one when generators with narrow MVAr ranges push against each other. On random networks that were known to have one, it missed at most 0.2% at ordinary loadings, and 3% to 5% of large ones that were heavily loaded. It also fails on a reactance as small as 1e-10, so give a closed breaker one of about 1e-6.
