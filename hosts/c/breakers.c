// Tests that a large grid solves with breakers as it does without them.

#include "mesh.h"
#include <assert.h>
#include <math.h>

// Returns a new bus, which a closed breaker joins to `bus`.
static int64_t add_breaker(powergrid_Network *network, int64_t bus, double reactance) {
  int64_t added = network->buses.size;
  network->buses.data[network->buses.size++] = network->buses.data[bus];
  PUSH(network->branches, {.from = bus, .to = added, .reactance = reactance, .rating_mva = 1000});
  return added;
}

// The mesh, with a breaker at both ends of its first `count` branches, and no town protected.
static powergrid_Grid new_mesh(int side, int count, double reactance) {
  powergrid_Network network = mesh(side);
  for (size_t i = 0; i < network.loads.size; i++) network.loads.data[i].shed_order = 1;
  for (int i = 0; i < count; i++) {
    powergrid_Branch *branch = &network.branches.data[i];
    branch->from = add_breaker(&network, branch->from, reactance);
    branch->to = add_breaker(&network, branch->to, reactance);
  }
  powergrid_GridOrInvalid made = powergrid_Grid_new(&network);
  assert(made.kind == powergrid_GridOrInvalid_ok);
  free_mesh(network);
  return made.ok;
}

static powergrid_Solution solve_mesh(int side, int count, double reactance) {
  powergrid_Grid grid = new_mesh(side, count, reactance);
  powergrid_SolutionOrNoSolution solved = powergrid_Grid_solve(&grid);
  assert(solved.kind == powergrid_SolutionOrNoSolution_ok);
  powergrid_drop_Grid(&grid);
  return solved.ok;
}

static void breakers_change_no_voltage(int side, int count, double reactance, double demand_mw) {
  powergrid_Solution plain = solve_mesh(side, 0, 0), found = solve_mesh(side, count, reactance);
  assert(found.served_mw == demand_mw && found.unserved_mw == 0);
  for (size_t i = 0; i < plain.buses.size; i++) {
    assert(fabs(found.buses.data[i].voltage - plain.buses.data[i].voltage) < 0.0001);
  }
  powergrid_drop_Solution(&plain);
  powergrid_drop_Solution(&found);
}

static void breakers_cause_no_false_alarm(int side, int count, double reactance) {
  powergrid_Grid grid = new_mesh(side, count, reactance);
  powergrid_OutageListOrNoSolution ranked = powergrid_Grid_rank_outages(&grid);
  assert(ranked.kind == powergrid_OutageListOrNoSolution_ok);
  for (size_t i = 0; i < ranked.ok.size; i++) assert(ranked.ok.data[i].severity != powergrid_Severity_unsolved);

  powergrid_PlanOrInvalidOrNoPlan plan = powergrid_Grid_plan_shedding(&grid, (powergrid_ActionSlice){NULL, 0});
  assert(plan.kind == powergrid_PlanOrInvalidOrNoPlan_ok && plan.ok.loads.size == 0);
  powergrid_drop_Plan(&plan.ok);
  powergrid_drop_OutageList(&ranked.ok);
  powergrid_drop_Grid(&grid);
}

int main(void) {
  int counts[] = {168, 156, 154};
  for (int i = 0; i < 3; i++) {
    breakers_change_no_voltage(10, counts[i], 1e-6, 1342);
    breakers_cause_no_false_alarm(10, counts[i], 1e-6);
  }
  breakers_change_no_voltage(28, 1395, 1e-6, 10705);

  // One town is 0.00002 inside its tap's band, so the drop across these earns it another step.
  powergrid_Solution found = solve_mesh(28, 1395, 1e-5);
  assert(found.served_mw == 10705 && found.unserved_mw == 0);
  powergrid_drop_Solution(&found);
}
