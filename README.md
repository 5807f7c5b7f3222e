# powergrid
A library for a grid operators' training simulator in C. It solves the AC power flow within the generators' limits, steps automatic transformer taps, and ranks which single line failure would hurt most.

## Building and calling it
```sh
stet release powergrid.stet --lib c -o out
cc -O2 -iquote out hosts/c/lesson.c out/libpowergrid.a -pthread -lm -o out/lesson
out/lesson
```
That plays a lesson in which a line is opened on a hot afternoon. hosts/c/lesson.txt is what it prints, and out/powergrid.h describes every field. This is a smaller caller, which builds the same way:
```c
#include "powergrid.h"
#include <stdio.h>

int main(void) {
  powergrid_Bus buses[] = {{.min_voltage = 0.95, .max_voltage = 1.05}, {.min_voltage = 0.95, .max_voltage = 1.05}};
  powergrid_Branch line = {.from = 0, .to = 1, .resistance = 0.01, .reactance = 0.1, .rating_mva = 100};
  powergrid_Generator plant = {.bus = 0, .max_mw = 200, .min_mvar = -50, .max_mvar = 50, .target_voltage = 1};
  powergrid_Load town = {.bus = 1, .mw = 50, .mvar = 10};
  powergrid_Network network = {.base_mva = 100, .buses = {buses, 2, 0}, .branches = {&line, 1, 0},
                               .generators = {&plant, 1, 0}, .loads = {&town, 1, 0}};

  powergrid_GridOrInvalid grid = powergrid_Grid_new(&network);
  if (grid.kind != powergrid_GridOrInvalid_ok) return 1;

  powergrid_SolutionOrNoSolution solved = powergrid_Grid_solve(&grid.ok);
  if (solved.kind == powergrid_SolutionOrNoSolution_ok) {
    printf("The town is at %.3f per unit\n", solved.ok.buses.data[1].voltage);  // 0.984
    powergrid_drop_Solution(&solved.ok);
  } else {
    powergrid_Text why = powergrid_NoSolution_message(&solved.failed);
    printf("%.*s\n", (int)why.size, why.data);
    powergrid_drop_Text(&why);
  }

  powergrid_drop_Grid(&grid.ok);
}
```

| `powergrid_…` | What it does |
|-|-|
| `Grid_new` | Checks a network, and makes a grid from a copy of it |
| `Grid_apply` | Switches branches, generators and loads, or sets demand, schedules and taps. It takes all of its actions or none |
| `Grid_solve` | Steps the taps until they rest, and returns voltages, flows and loadings, or says that there's no solution |
| `Grid_preview` | Returns what `apply` and `solve` would, and changes nothing |
| `Grid_rank_outages` | Previews the loss of each closed branch, and returns them with the worst first |
| `Grid_snapshot` | Returns the network as it stands, for `Grid_new` to restore |
| `Invalid_message`, `NoSolution_message` | Put a failure into a sentence |

Power is in MW and MVAr, and voltages and impedances are per unit. Parts are named by their positions in the network's lists. Check each result's `kind`, and free its `ok` with the matching `powergrid_drop_…`. Threads may share a grid, except while `apply` or `solve` runs.

## How it decides
- **The method** is Newton-Raphson with sparse LU, one island at a time. There's no slack bus: generators share any imbalance in proportion to the room that each has left. One that reaches an MVAr limit lets its voltage go.
- **Taps** all take one step at a time, while their voltage is out of its band. If their positions ever repeat, they're left at the point of that cycle that's nearest their targets, and any that's out of its band is reported as `held`.
- **Outages** are ranked `unsolved`, `loses_demand`, `beyond_limits`, `isolates`, `harmless`. Within each, they go by lost MW, then stress, then highest loading. A 10% overload adds 1 to the stress, as does a voltage that's 0.02 outside its limits, and twice as much adds 4.
- **Lost demand.** An outage is `loses_demand` if a connected town goes dark, even one that wants nothing, or if the loads lose more than 0.001 MW in all. What one load gains doesn't offset what another loses. Any other solved outage reports exactly 0 MW lost.
- **Limits.** A voltage is outside its limits when it's more than 0.00001 per unit beyond one, and a branch is overloaded when its loading is above 1.00001. Anything nearer adds nothing to the stress. Anything further is measured from the limit itself.

| Buses | Branches | `solve` | `rank_outages` |
|-:|-:|-:|-:|
| 108 | 135 | 0.5 ms | 0.03 s |
| 300 | 390 | 3 ms | 0.4 s |
| 1,045 | 1,395 | 12 ms | 9 s |
| 2,133 | 2,873 | 70 ms | 84 s |

Those times are from hosts/c/large.c, on one core.

## What's proved, checked and tested
**Checked on every call.** In each solution, generation matches the demand served plus the losses to within 1 kW, MW and MVAr balance at every bus, and every running generator is within its limits. An answer that fails is reported as no solution. It's proved that `solve` and `preview` return nothing that breaks the total or the limits. That the totals are the sums of the lists is only tested.

**Proved,** for every call that returns:
- A refused `apply`, or a `solve` that finds no solution, changes nothing.
- `solve` changes nothing but the positions of automatic taps, and moves none out of its range.
- The ranking has every closed branch exactly once, in order of severity.
- An outage is ranked `unsolved` exactly when the solver finds no solution for it.
- A solved outage is `loses_demand` exactly when the rule above says so, and then reports what the loads lose. Any other reports 0 MW lost.
- A solved outage that isn't `loses_demand` is `beyond_limits` exactly when a live bus's voltage or a branch's loading is past its limit by more than the margin. If none is, the stress is exactly 0.
- In the solution for a `harmless` outage, no bus has gone dark, a live branch's ends are still on one island, and the loads lose no more than 0.001 MW in all. No live bus is more than 0.00001 per unit beyond its limits, and no loading is above 1.00001.

`preview` and `rank_outages` can't change the grid, because the compiler gives them only read access to it.

**Only tested:**
- The voltages and flows are right. They're compared with the published IEEE 14-bus solution, the two-bus formula, and random networks that are built from a known answer.
- Taps come to rest, and stay there if nothing changes.
- A preview matches really taking the action.
- An outage's trial opens the right branch, and finds the right islands.
- An outage is only ranked `isolates` if it separates something or leaves a bus dark.
- The size of a stress that isn't 0 is right, and so is the order within a severity.
- Bad input is refused, and extreme numbers cause no panic. A panic would abort the caller, unless it uses `powergrid_TRY`.

"No solution" means that none was found. The search can miss one when generators with narrow MVAr ranges push against each other. On random networks that were known to have one, it missed at most 0.2% at ordinary loadings, and 3% of large ones that were heavily loaded.
