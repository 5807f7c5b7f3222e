// Solves, ranks and plans for a large grid, and prints how long that took. Usage: large SIDE
//
// The grid is a SIDE x SIDE mesh, with some lines missing. Every sixth bus has a plant, and every
// third feeds a town through a transformer with an automatic tap.

#include "powergrid.h"
#include <assert.h>
#include <stdio.h>
#include <stdlib.h>
#include <time.h>

#define PUSH(list, ...) ((list).data[(list).size++] = (__typeof__(*(list).data))__VA_ARGS__)

static double seconds(void) {
  struct timespec now;
  clock_gettime(CLOCK_MONOTONIC, &now);
  return now.tv_sec + now.tv_nsec / 1e9;
}

static void add_line(powergrid_Network *network, int from, int to) {
  double reactance = 0.04 + 0.01 * (from % 7);
  PUSH(network->branches, {.from = from, .to = to, .resistance = reactance / 8, .reactance = reactance,
                           .charging = 0.03, .rating_mva = 120});
}

static void add_town(powergrid_Network *network, int bus) {
  int town = network->buses.size;
  PUSH(network->buses, {.min_voltage = 0.95, .max_voltage = 1.06});
  PUSH(network->loads, {.bus = town, .mw = 30 + bus % 23, .mvar = 12});
  PUSH(network->branches, {.from = bus, .to = town, .reactance = 0.15, .rating_mva = 80,
                           .transformer = {true, {.ratio = 1, .step = 0.0125, .min_position = -8,
                                                  .max_position = 8, .is_automatic = true,
                                                  .target_voltage = 1.02, .deadband = 0.01}}});
}

static powergrid_Network mesh(int side) {
  int count = side * side;
  powergrid_Network network = {
      .base_mva = 100,
      .buses.data = calloc(2 * count, sizeof(powergrid_Bus)),
      .branches.data = calloc(3 * count, sizeof(powergrid_Branch)),
      .generators.data = calloc(count, sizeof(powergrid_Generator)),
      .loads.data = calloc(count, sizeof(powergrid_Load)),
  };
  for (int bus = 0; bus < count; bus++) PUSH(network.buses, {.min_voltage = 0.95, .max_voltage = 1.06});
  for (int bus = 0; bus < count; bus++) {
    if (bus % side + 1 < side) add_line(&network, bus, bus + 1);
    if (bus + side < count && (bus % side + bus / side) % 2 == 0) add_line(&network, bus, bus + side);
    if (bus % 3 == 1) add_town(&network, bus);
    if (bus % 6 == 0) {
      PUSH(network.generators, {.bus = bus, .scheduled_mw = 80, .min_mw = 20, .max_mw = 120, .min_mvar = -20,
                                .max_mvar = 15 + bus % 37, .target_voltage = 1.02 + 0.002 * (bus % 5)});
    }
  }
  return network;
}

// Times the plan for when town 0 overloads its transformer. Each town that's earlier in the order
// is shed for nothing, and has to be put back.
static void time_plan(const powergrid_Network *network, const char *title) {
  powergrid_GridOrInvalid made = powergrid_Grid_new(network);
  assert(made.kind == powergrid_GridOrInvalid_ok);
  powergrid_Action surge = {.kind = powergrid_Action_set_demand, .set_demand = {.load = 0, .mw = 90, .mvar = 12}};

  double start = seconds();
  powergrid_PlanOrInvalidOrNoPlan plan = powergrid_Grid_plan_shedding(&made.ok, (powergrid_ActionSlice){&surge, 1});
  assert(plan.kind == powergrid_PlanOrInvalidOrNoPlan_ok && plan.ok.solution.unserved_mw == 0);
  assert(plan.ok.loads.size == 1 && plan.ok.loads.data[0] == 0 && plan.ok.shed_mw == 90);
  printf("  planned for the %s town in order in %.3f s\n", title, seconds() - start);

  powergrid_drop_Plan(&plan.ok);
  powergrid_drop_Grid(&made.ok);
}

// Every other town can be shed, in seven groups that are each scattered over the grid.
static void time_plans(const powergrid_Grid *grid) {
  powergrid_Network network = powergrid_Grid_snapshot(grid);
  for (size_t i = 0; i < network.loads.size; i += 2) network.loads.data[i].shed_order = 1 + i % 7;
  time_plan(&network, "first");
  network.loads.data[0].shed_order = 8;
  time_plan(&network, "last");
  powergrid_drop_Network(&network);
}

int main(int argc, char **argv) {
  assert(argc == 2 && atoi(argv[1]) >= 4);
  powergrid_Network network = mesh(atoi(argv[1]));
  powergrid_GridOrInvalid made = powergrid_Grid_new(&network);
  assert(made.kind == powergrid_GridOrInvalid_ok);

  double start = seconds();
  powergrid_SolutionOrNoSolution solved = powergrid_Grid_solve(&made.ok);
  assert(solved.kind == powergrid_SolutionOrNoSolution_ok && solved.ok.unserved_mw == 0);
  printf("%zu buses, %zu branches: solved in %.1f ms", network.buses.size, network.branches.size,
         1000 * (seconds() - start));

  start = seconds();
  powergrid_OutageListOrNoSolution ranked = powergrid_Grid_rank_outages(&made.ok);
  assert(ranked.kind == powergrid_OutageListOrNoSolution_ok && ranked.ok.size == network.branches.size);
  printf(", ranked in %.2f s\n", seconds() - start);

  // Each town hangs on one transformer.
  for (size_t i = 0; i < ranked.ok.size; i++) {
    powergrid_Outage outage = ranked.ok.data[i];
    if (network.branches.data[outage.branch].transformer.is_some) {
      assert(outage.severity == powergrid_Severity_loses_demand);
    }
  }

  time_plans(&made.ok);
  powergrid_drop_OutageList(&ranked.ok);
  powergrid_drop_Solution(&solved.ok);
  powergrid_drop_Grid(&made.ok);
  free(network.buses.data);
  free(network.branches.data);
  free(network.generators.data);
  free(network.loads.data);
}
