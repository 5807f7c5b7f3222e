// Solves, ranks and plans for a large grid, and prints how long that took. Usage: large SIDE

#include "mesh.h"
#include <assert.h>
#include <stdio.h>
#include <stdlib.h>
#include <time.h>

static double seconds(void) {
  struct timespec now;
  clock_gettime(CLOCK_MONOTONIC, &now);
  return now.tv_sec + now.tv_nsec / 1e9;
}

// Times the plan for when town 0 overloads its transformer. Each town that's earlier in the order
// is shed for nothing, and has to be put back.
static void time_plan(const powergrid_Network *network, const char *title) {
  powergrid_GridOrInvalid made = powergrid_Grid_new(network);
  assert(made.kind == powergrid_GridOrInvalid_ok);
  powergrid_Action surge = {.kind = powergrid_Action_set_demand, .set_demand = {.load = 0, .mw = 90, .mvar = 12}};

  double start = seconds();
  powergrid_PlanOrInvalidOrNoPlan plan = powergrid_Grid_plan_shedding(&made.ok, (powergrid_ActionSlice){&surge, 1});
  assert(plan.kind == powergrid_PlanOrInvalidOrNoPlan_ok && plan.ok.solution.unserved_mw == 0);
  assert(plan.ok.loads.size == 1 && plan.ok.loads.data[0] == 0 && plan.ok.shed_mw == 90);
  printf("  planned for the %s town in order in %.3f s\n", title, seconds() - start);

  powergrid_drop_Plan(&plan.ok);
  powergrid_drop_Grid(&made.ok);
}

// Every other town can be shed, in seven groups that are each scattered over the grid.
static void time_plans(const powergrid_Grid *grid) {
  powergrid_Network network = powergrid_Grid_snapshot(grid);
  for (size_t i = 0; i < network.loads.size; i += 2) network.loads.data[i].shed_order = 1 + i % 7;
  time_plan(&network, "first");
  network.loads.data[0].shed_order = 8;
  time_plan(&network, "last");
  powergrid_drop_Network(&network);
}

// Times a solve with so few MW wanted that about a fifth of the plants trip.
static void time_trips(int side) {
  powergrid_Network network = mesh(side);
  for (size_t i = 0; i < network.loads.size; i++) network.loads.data[i].mw *= 0.19;
  powergrid_GridOrInvalid made = powergrid_Grid_new(&network);
  assert(made.kind == powergrid_GridOrInvalid_ok);

  double start = seconds();
  powergrid_SolutionOrNoSolution solved = powergrid_Grid_solve(&made.ok);
  assert(solved.kind == powergrid_SolutionOrNoSolution_ok && solved.ok.unserved_mw == 0);
  printf("  solved with many trips in %.3f s\n", seconds() - start);

  powergrid_drop_Solution(&solved.ok);
  powergrid_drop_Grid(&made.ok);
  free_mesh(network);
}

int main(int argc, char **argv) {
  assert(argc == 2 && atoi(argv[1]) >= 4);
  powergrid_Network network = mesh(atoi(argv[1]));
  powergrid_GridOrInvalid made = powergrid_Grid_new(&network);
  assert(made.kind == powergrid_GridOrInvalid_ok);

  double start = seconds();
  powergrid_SolutionOrNoSolution solved = powergrid_Grid_solve(&made.ok);
  assert(solved.kind == powergrid_SolutionOrNoSolution_ok && solved.ok.unserved_mw == 0);
  printf("%zu buses, %zu branches: solved in %.1f ms", network.buses.size, network.branches.size,
         1000 * (seconds() - start));

  start = seconds();
  powergrid_OutageListOrNoSolution ranked = powergrid_Grid_rank_outages(&made.ok);
  assert(ranked.kind == powergrid_OutageListOrNoSolution_ok && ranked.ok.size == network.branches.size);
  printf(", ranked in %.2f s\n", seconds() - start);

  // Each town hangs on one transformer.
  for (size_t i = 0; i < ranked.ok.size; i++) {
    powergrid_Outage outage = ranked.ok.data[i];
    if (network.branches.data[outage.branch].transformer.is_some) {
      assert(outage.severity == powergrid_Severity_loses_demand);
    }
  }

  time_plans(&made.ok);
  time_trips(atoi(argv[1]));
  powergrid_drop_OutageList(&ranked.ok);
  powergrid_drop_Solution(&solved.ok);
  powergrid_drop_Grid(&made.ok);
  free_mesh(network);
}
