// A small caller: a trainee opens a line for maintenance on a hot afternoon.

#include "valley.h"
#include <stdio.h>
#include <stdlib.h>

static const char *bus_names[] = {"Dam", "Junction", "City 230", "City 69", "Village", "Gas plant"};
static const char *branch_names[] = {
    "Dam line A",    "Dam line B",    "City line A",  "City line B", "Long line",
    "Transformer A", "Transformer B", "Village spur", "Gas line",
};
static const char *load_names[] = {
    "City center", "Village", "Mill", "Feeder 1", "Feeder 2", "Feeder 3", "Feeder 4", "Feeder 5",
};
static const char *severity_names[] = {
    [powergrid_Severity_unsolved] = "NO SOLUTION",
    [powergrid_Severity_loses_demand] = "loses demand",
    [powergrid_Severity_beyond_limits] = "beyond limits",
    [powergrid_Severity_isolates] = "isolates",
    [powergrid_Severity_harmless] = "harmless",
};

// The library's text has no zero byte after it.
static void say(powergrid_Text text) {
  printf("  %.*s\n", (int)text.size, text.data);
  powergrid_drop_Text(&text);
}

static void refuse(const powergrid_Invalid *invalid) {
  say(powergrid_Invalid_message(invalid));
  exit(1);
}

static void print_solution(const powergrid_Solution *solution) {
  printf("  %.1f MW generated = %.1f served + %.1f lost, with %.1f unserved\n",
         solution->generation_mw, solution->served_mw, solution->loss_mw, solution->unserved_mw);
  for (size_t i = 0; i < solution->branches.size; i++) {
    powergrid_BranchResult branch = solution->branches.data[i];
    printf("  %-14s %4.0f%%", branch_names[i], 100 * branch.loading);
    if (branch.tap_state != powergrid_TapState_idle) printf("  tap %+d", branch.tap_position);
    puts(branch.loading > 1.00001 ? "  OVERLOADED" : "");
  }
  for (size_t i = 0; i < solution->buses.size; i++) {
    printf("%s%s %.3f", i == 0 ? "  " : ", ", bus_names[i], solution->buses.data[i].voltage);
  }
  puts("");
}

static void show(powergrid_Solution *solution) {
  print_solution(solution);
  powergrid_drop_Solution(solution);
}

static void act(powergrid_Grid *grid, const char *title, powergrid_Action action) {
  printf("%s\n", title);
  powergrid_NothingOrInvalid applied = powergrid_Grid_apply(grid, (powergrid_ActionSlice){&action, 1});
  if (applied.kind != powergrid_NothingOrInvalid_ok) refuse(&applied.failed);

  powergrid_SolutionOrNoSolution solved = powergrid_Grid_solve(grid);
  if (solved.kind == powergrid_SolutionOrNoSolution_ok) show(&solved.ok);
  else say(powergrid_NoSolution_message(&solved.failed));
}

static void ask(const powergrid_Grid *grid, const char *title, powergrid_Action action) {
  printf("%s\n", title);
  powergrid_SolutionOrInvalidOrNoSolution answer =
      powergrid_Grid_preview(grid, (powergrid_ActionSlice){&action, 1});
  if (answer.kind == powergrid_SolutionOrInvalidOrNoSolution_ok) show(&answer.ok);
  else if (answer.failed.kind == powergrid_InvalidOrNoSolution_Invalid) refuse(&answer.failed.Invalid);
  else say(powergrid_NoSolution_message(&answer.failed.NoSolution));
}

static void rank(const powergrid_Grid *grid) {
  puts("Which failure would hurt most?");
  powergrid_OutageListOrNoSolution ranked = powergrid_Grid_rank_outages(grid);
  if (ranked.kind != powergrid_OutageListOrNoSolution_ok) {
    say(powergrid_NoSolution_message(&ranked.failed));
    return;
  }

  for (size_t i = 0; i < ranked.ok.size; i++) {
    powergrid_Outage outage = ranked.ok.data[i];
    printf("  %-14s %s", branch_names[outage.branch], severity_names[outage.severity]);
    if (outage.impact.is_some) {
      powergrid_Impact impact = outage.impact.value;
      powergrid_Reading busiest = impact.highest_loading.value, lowest = impact.lowest_voltage.value;
      if (impact.lost_mw > 0) printf(", %.0f MW lost", impact.lost_mw);
      if (impact.highest_loading.is_some) printf(", %s at %.0f%%", branch_names[busiest.index], 100 * busiest.value);
      if (impact.lowest_voltage.is_some) printf(", %s at %.3f", bus_names[lowest.index], lowest.value);
    }
    puts("");
  }
  powergrid_drop_OutageList(&ranked.ok);
}

static void plan(const powergrid_Grid *grid, const char *title, powergrid_ActionSlice actions) {
  printf("%s\n", title);
  powergrid_PlanOrInvalidOrNoPlan answer = powergrid_Grid_plan_shedding(grid, actions);
  if (answer.kind != powergrid_PlanOrInvalidOrNoPlan_ok) {
    if (answer.failed.kind == powergrid_InvalidOrNoPlan_Invalid) refuse(&answer.failed.Invalid);
    else say(powergrid_NoPlan_message(&answer.failed.NoPlan));
    return;
  }

  printf("  Shed %.0f MW", answer.ok.shed_mw);
  for (size_t i = 0; i < answer.ok.loads.size; i++) {
    printf("%s%s", i == 0 ? ": " : ", ", load_names[answer.ok.loads.data[i]]);
  }
  puts("");
  print_solution(&answer.ok.solution);
  powergrid_drop_Plan(&answer.ok);
}

int main(void) {
  powergrid_Network network = valley();
  powergrid_GridOrInvalid made = powergrid_Grid_new(&network);
  if (made.kind != powergrid_GridOrInvalid_ok) refuse(&made.failed);
  powergrid_Grid *grid = &made.ok;

  act(grid, "09:00  A mild morning", city_demand(150, 40));
  rank(grid);
  act(grid, "\n15:00  The air conditioners are on", city_demand(250, 70));
  act(grid, "\n15:10  City line A is opened for maintenance", open_branch(CITY_A));
  rank(grid);
  ask(grid, "\nWhat if City line B were opened too?", open_branch(CITY_B));

  powergrid_GridOrInvalid split = with_feeders(grid);
  if (split.kind != powergrid_GridOrInvalid_ok) refuse(&split.failed);
  powergrid_Action failure = open_branch(CITY_B);
  plan(&split.ok, "\nWhat should be shed to relieve City line B?", (powergrid_ActionSlice){NULL, 0});
  plan(&split.ok, "\nAnd if City line B were opened too?", (powergrid_ActionSlice){&failure, 1});
  powergrid_drop_Grid(&split.ok);
  powergrid_drop_Grid(grid);
}
