// Tests the library as C sees it. The helpers come first, and then the tests by topic.

#include "valley.h"
#include <assert.h>
#include <math.h>
#include <pthread.h>
#include <string.h>

#define ACTIONS(array) ((powergrid_ActionSlice){(array), COUNT(array)})

// ---- Calls that have to succeed

static void apply(powergrid_Grid *grid, powergrid_ActionSlice actions) {
  assert(powergrid_Grid_apply(grid, actions).kind == powergrid_NothingOrInvalid_ok);
}

static powergrid_Solution solve(powergrid_Grid *grid) {
  powergrid_SolutionOrNoSolution solved = powergrid_Grid_solve(grid);
  assert(solved.kind == powergrid_SolutionOrNoSolution_ok);
  assert(fabs(solved.ok.generation_mw - solved.ok.served_mw - solved.ok.loss_mw) <= 0.001);
  return solved.ok;
}

// Solves only to move the taps.
static void settle(powergrid_Grid *grid) {
  powergrid_Solution solution = solve(grid);
  powergrid_drop_Solution(&solution);
}

static powergrid_Plan plan(const powergrid_Grid *grid, powergrid_ActionSlice actions) {
  powergrid_PlanOrInvalidOrNoPlan answer = powergrid_Grid_plan_shedding(grid, actions);
  assert(answer.kind == powergrid_PlanOrInvalidOrNoPlan_ok);
  return answer.ok;
}

// ---- Other helpers

static powergrid_Action close_branch(int branch) {
  return (powergrid_Action){.kind = powergrid_Action_close_branch, .close_branch = branch};
}

static powergrid_Branch live_branch(const powergrid_Grid *grid, int index) {
  powergrid_Network network = powergrid_Grid_snapshot(grid);
  powergrid_Branch branch = network.branches.data[index];
  powergrid_drop_Network(&network);
  return branch;
}

static int live_tap(const powergrid_Grid *grid) {
  return live_branch(grid, TRANSFORMER_A).transformer.value.position;
}

static bool has_taps(const powergrid_Grid *grid, int a, int b) {
  return live_tap(grid) == a && live_branch(grid, TRANSFORMER_B).transformer.value.position == b;
}

static void expect_text(powergrid_Text text, const char *expected) {
  assert(text.size == strlen(expected) && memcmp(text.data, expected, text.size) == 0);
  powergrid_drop_Text(&text);
}

// ---- The grids that the tests start from

static powergrid_Grid new_valley(void) {
  powergrid_Network network = valley();
  powergrid_GridOrInvalid made = powergrid_Grid_new(&network);
  assert(made.kind == powergrid_GridOrInvalid_ok);
  return made.ok;
}

// The lesson's grid at 09:00, solved before and after the actions.
static powergrid_Grid morning_after(powergrid_ActionSlice actions) {
  powergrid_Grid grid = new_valley();
  settle(&grid);
  assert(has_taps(&grid, 3, 3));
  apply(&grid, actions);
  settle(&grid);
  return grid;
}

// Transformer A is out, and B's tap has moved on.
static powergrid_Grid new_maintenance(void) {
  powergrid_Action actions[] = {open_branch(TRANSFORMER_A), city_demand(200, 55)};
  powergrid_Grid grid = morning_after(ACTIONS(actions));
  assert(has_taps(&grid, 3, 9));
  return grid;
}

// The lesson's grid at 15:10, with its feeders.
static powergrid_Grid new_afternoon(void) {
  powergrid_Grid grid = new_valley();
  powergrid_Action day[] = {city_demand(150, 40), city_demand(250, 70), open_branch(CITY_A)};
  for (size_t i = 0; i < COUNT(day); i++) {
    apply(&grid, (powergrid_ActionSlice){&day[i], 1});
    settle(&grid);
  }
  powergrid_GridOrInvalid split = with_feeders(&grid);
  assert(split.kind == powergrid_GridOrInvalid_ok && live_tap(&split.ok) == 14);
  powergrid_drop_Grid(&grid);
  return split.ok;
}

// ---- What each thread does

static void *ask_questions(void *grid) {
  for (int round = 0; round < 20; round++) {
    powergrid_Action heat[] = {city_demand(250, 70)};
    powergrid_SolutionOrInvalidOrNoSolution answer = powergrid_Grid_preview(grid, ACTIONS(heat));
    assert(answer.kind == powergrid_SolutionOrInvalidOrNoSolution_ok);
    assert(answer.ok.branches.data[TRANSFORMER_A].tap_position == 9);
    powergrid_drop_Solution(&answer.ok);

    powergrid_OutageListOrNoSolution ranked = powergrid_Grid_rank_outages(grid);
    assert(ranked.kind == powergrid_OutageListOrNoSolution_ok && ranked.ok.size == 9);
    assert(ranked.ok.data[0].branch == SPUR && ranked.ok.data[0].severity == powergrid_Severity_loses_demand);
    powergrid_drop_OutageList(&ranked.ok);
  }
  return NULL;
}

static void *ask_for_plans(void *grid) {
  for (int round = 0; round < 20; round++) {
    powergrid_Plan now = plan(grid, (powergrid_ActionSlice){NULL, 0});
    powergrid_BranchResult *branches = now.solution.branches.data;
    assert(now.loads.size == 1 && now.loads.data[0] == 3 && now.shed_mw == 30);
    assert(fabs(branches[CITY_B].loading - 0.8528) < 0.00005);
    assert(branches[TRANSFORMER_A].tap_position == 11 && branches[TRANSFORMER_B].tap_position == 11);
    powergrid_drop_Plan(&now);

    powergrid_Action failure[] = {open_branch(CITY_B)};
    int64_t expected[] = {3, 4, 5, 6, 1};
    powergrid_Plan then = plan(grid, ACTIONS(failure));
    branches = then.solution.branches.data;
    assert(then.loads.size == COUNT(expected) && memcmp(then.loads.data, expected, sizeof expected) == 0);
    assert(then.shed_mw == 135 && fabs(branches[LONG_LINE].loading - 0.9463) < 0.00005);
    assert(branches[TRANSFORMER_A].tap_position == 5 && branches[TRANSFORMER_B].tap_position == 5);
    powergrid_drop_Plan(&then);

    powergrid_OutageListOrNoSolution ranked = powergrid_Grid_rank_outages(grid);
    assert(ranked.kind == powergrid_OutageListOrNoSolution_ok && !ranked.ok.data[1].shed_mw.is_some);
    powergrid_Outage worst = ranked.ok.data[0];
    assert(worst.branch == CITY_B && worst.shed_mw.is_some && worst.shed_mw.value == 135);
    powergrid_drop_OutageList(&ranked.ok);
  }
  return NULL;
}

// ---- Refusals

static void a_bad_network_is_refused(void) {
  powergrid_Network network = valley();
  network.base_mva = 0;
  powergrid_GridOrInvalid made = powergrid_Grid_new(&network);
  assert(made.kind == powergrid_GridOrInvalid_failed);
  expect_text(powergrid_Invalid_message(&made.failed), "The network is invalid: base_mva must be above 0.");
}

static void a_negative_shed_order_is_refused(void) {
  powergrid_Load loads[] = {FEEDER(1), FEEDER(-1)};
  powergrid_Network network = valley();
  network.loads = (powergrid_LoadList)LIST(loads);
  powergrid_GridOrInvalid made = powergrid_Grid_new(&network);
  assert(made.kind == powergrid_GridOrInvalid_failed);
  expect_text(powergrid_Invalid_message(&made.failed), "Invalid load 1: shed_order can't be negative.");
}

static void a_bad_action_changes_nothing(void) {
  powergrid_Grid grid = new_valley();
  powergrid_Action actions[] = {open_branch(SPUR), open_branch(99)};
  powergrid_NothingOrInvalid applied = powergrid_Grid_apply(&grid, ACTIONS(actions));
  assert(applied.kind == powergrid_NothingOrInvalid_failed && !live_branch(&grid, SPUR).is_open);
  expect_text(powergrid_Invalid_message(&applied.failed), "Invalid branch 99: there's no such part.");
  powergrid_drop_Grid(&grid);
}

static void flaws_keep_their_values(void) {
  assert(powergrid_Flaw_unknown == 0 && powergrid_Flaw_bad_demand == 14 && powergrid_Flaw_bad_shed_order == 15);
}

// ---- Solving

static void the_callers_arrays_are_left_alone(void) {
  powergrid_Grid grid = new_valley();
  powergrid_Action actions[] = {open_branch(SPUR)};
  apply(&grid, ACTIONS(actions));
  powergrid_Solution solution = solve(&grid);
  assert(!solution.buses.data[VILLAGE].is_live && solution.unserved_mw == 15 && live_tap(&grid) != 0);

  powergrid_Branch *mine = valley().branches.data;
  assert(!mine[SPUR].is_open && mine[TRANSFORMER_A].transformer.value.position == 0);
  powergrid_drop_Solution(&solution);
  powergrid_drop_Grid(&grid);
}

static void no_solution_is_said_plainly(void) {
  powergrid_Grid grid = new_valley();
  powergrid_Action actions[] = {city_demand(400, 300), open_branch(CITY_A), open_branch(CITY_B), open_branch(GAS_LINE)};
  apply(&grid, ACTIONS(actions));
  powergrid_SolutionOrNoSolution solved = powergrid_Grid_solve(&grid);
  assert(solved.kind == powergrid_SolutionOrNoSolution_failed && live_tap(&grid) == 0);
  expect_text(powergrid_NoSolution_message(&solved.failed),
              "No solution was found for the part of the grid with bus 0: the voltages don't settle, "
              "which usually means more demand than the lines can carry.");
  assert(powergrid_Grid_rank_outages(&grid).kind == powergrid_OutageListOrNoSolution_failed);
  powergrid_drop_Grid(&grid);
}

static void a_failure_of_the_taps_says_how_to_stop_it(void) {
  powergrid_NoSolution why = {.reason = powergrid_Reason_tap_steps, .bus = {true, 3}};
  expect_text(powergrid_NoSolution_message(&why),
              "No solution was found for the part of the grid with bus 3: the automatic taps stepped "
              "until there was no solution, and setting a tap by hand stops it.");
}

static void a_collapsed_voltage_is_said_plainly(void) {
  powergrid_NoSolution why = {.reason = powergrid_Reason_low_voltage, .bus = {true, 1}};
  expect_text(powergrid_NoSolution_message(&why),
              "No solution was found for the part of the grid with bus 1: the voltage has collapsed.");
}

// A simulator that was built against an earlier header has these numbers in it.
static void reasons_keep_their_values(void) {
  assert(powergrid_Reason_diverged == 0 && powergrid_Reason_mvar_limits == 1);
  assert(powergrid_Reason_mw_limits == 2 && powergrid_Reason_failed_check == 3);
  assert(powergrid_Reason_tap_steps == 4 && powergrid_Reason_low_voltage == 5);
}

// ---- Bringing a transformer back

static void a_transformer_is_closed_in_step_with_its_partner(void) {
  powergrid_Grid grid = new_maintenance();
  powergrid_Action closing[] = {close_branch(TRANSFORMER_A)};
  apply(&grid, ACTIONS(closing));
  assert(has_taps(&grid, 9, 9));

  powergrid_Solution solution = solve(&grid);
  assert(has_taps(&grid, 6, 6) && fabs(solution.buses.data[CITY_69].voltage - 1.0229) < 0.00005);
  for (int i = TRANSFORMER_A; i <= TRANSFORMER_B; i++) {
    powergrid_BranchResult found = solution.branches.data[i];
    assert(fabs(found.loading - 0.5090) < 0.00005 && fabs(found.at_from.mvar - 31.99) < 0.005);
  }
  powergrid_drop_Solution(&solution);
  powergrid_drop_Grid(&grid);
}

static void a_previewed_or_refused_closing_moves_no_live_tap(void) {
  powergrid_Grid grid = new_maintenance();
  powergrid_Action closing[] = {close_branch(TRANSFORMER_A)};
  powergrid_SolutionOrInvalidOrNoSolution answer = powergrid_Grid_preview(&grid, ACTIONS(closing));
  assert(answer.kind == powergrid_SolutionOrInvalidOrNoSolution_ok);
  powergrid_BranchResult *branches = answer.ok.branches.data;
  assert(branches[TRANSFORMER_A].tap_position == 6 && branches[TRANSFORMER_B].tap_position == 6);
  assert(has_taps(&grid, 3, 9) && live_branch(&grid, TRANSFORMER_A).is_open);
  powergrid_drop_Solution(&answer.ok);

  powergrid_Action refused[] = {close_branch(TRANSFORMER_A), open_branch(99)};
  assert(powergrid_Grid_apply(&grid, ACTIONS(refused)).kind == powergrid_NothingOrInvalid_failed);
  assert(has_taps(&grid, 3, 9) && live_branch(&grid, TRANSFORMER_A).is_open);
  powergrid_drop_Grid(&grid);
}

static void a_tap_set_by_hand_is_only_matched_once_released(void) {
  powergrid_Action setting[] = {{.kind = powergrid_Action_set_tap, .set_tap = {.branch = TRANSFORMER_A, .position = -4}}};
  powergrid_Grid grid = morning_after(ACTIONS(setting));
  assert(has_taps(&grid, -4, 9));
  powergrid_Action reclosing[] = {open_branch(TRANSFORMER_A), close_branch(TRANSFORMER_A)};
  apply(&grid, ACTIONS(reclosing));
  assert(has_taps(&grid, -4, 9));

  powergrid_Action release[] = {{.kind = powergrid_Action_release_tap, .release_tap = TRANSFORMER_A}};
  apply(&grid, ACTIONS(release));
  assert(has_taps(&grid, 9, 9));
  powergrid_Solution solution = solve(&grid);
  assert(has_taps(&grid, 4, 4) && fabs(solution.buses.data[CITY_69].voltage - 1.0245) < 0.00005);
  powergrid_drop_Solution(&solution);
  powergrid_drop_Grid(&grid);
}

// ---- Plans

static void no_plan_is_said_plainly(void) {
  powergrid_Grid grid = new_afternoon();
  powergrid_Action actions[] = {city_demand(400, 100)};
  powergrid_PlanOrInvalidOrNoPlan answer = powergrid_Grid_plan_shedding(&grid, ACTIONS(actions));
  assert(answer.kind == powergrid_PlanOrInvalidOrNoPlan_failed && answer.failed.kind == powergrid_InvalidOrNoPlan_NoPlan);
  expect_text(powergrid_NoPlan_message(&answer.failed.NoPlan),
              "Shedding in the given order doesn't save the part of the grid with bus 0.");
  powergrid_drop_Grid(&grid);
}

static void an_empty_plan_sheds_0_mw(void) {
  powergrid_Grid grid = new_valley();
  powergrid_Plan empty = plan(&grid, (powergrid_ActionSlice){NULL, 0});
  assert(empty.loads.size == 0 && empty.shed_mw == 0 && !signbit(empty.shed_mw));
  powergrid_drop_Plan(&empty);
  powergrid_drop_Grid(&grid);
}

// ---- Threads

static void questions_from_several_threads_leave_the_grid_untouched(void) {
  powergrid_Grid grid = new_valley();
  powergrid_Solution before = solve(&grid);
  pthread_t threads[4];
  for (size_t i = 0; i < COUNT(threads); i++) assert(pthread_create(&threads[i], NULL, ask_questions, &grid) == 0);
  for (size_t i = 0; i < COUNT(threads); i++) assert(pthread_join(threads[i], NULL) == 0);

  assert(live_tap(&grid) == 3);
  powergrid_Solution after = solve(&grid);
  for (size_t i = 0; i < before.buses.size; i++) assert(after.buses.data[i].voltage == before.buses.data[i].voltage);
  powergrid_drop_Solution(&before);
  powergrid_drop_Solution(&after);
  powergrid_drop_Grid(&grid);
}

static void plans_from_several_threads_leave_the_grid_untouched(void) {
  powergrid_Grid grid = new_afternoon();
  pthread_t threads[4];
  for (size_t i = 0; i < COUNT(threads); i++) assert(pthread_create(&threads[i], NULL, ask_for_plans, &grid) == 0);
  for (size_t i = 0; i < COUNT(threads); i++) assert(pthread_join(threads[i], NULL) == 0);

  powergrid_Network network = powergrid_Grid_snapshot(&grid);
  assert(network.branches.data[TRANSFORMER_A].transformer.value.position == 14);
  assert(network.branches.data[TRANSFORMER_B].transformer.value.position == 14);
  assert(network.loads.size == 8 && network.loads.data[VILLAGE_LOAD].shed_order == 4);
  for (size_t i = 0; i < network.loads.size; i++) assert(!network.loads.data[i].is_off);
  powergrid_drop_Network(&network);
  powergrid_drop_Grid(&grid);
}

int main(void) {
  a_bad_network_is_refused();
  a_negative_shed_order_is_refused();
  a_bad_action_changes_nothing();
  flaws_keep_their_values();

  the_callers_arrays_are_left_alone();
  no_solution_is_said_plainly();
  a_failure_of_the_taps_says_how_to_stop_it();
  a_collapsed_voltage_is_said_plainly();
  reasons_keep_their_values();

  a_transformer_is_closed_in_step_with_its_partner();
  a_previewed_or_refused_closing_moves_no_live_tap();
  a_tap_set_by_hand_is_only_matched_once_released();

  no_plan_is_said_plainly();
  an_empty_plan_sheds_0_mw();

  questions_from_several_threads_leave_the_grid_untouched();
  plans_from_several_threads_leave_the_grid_untouched();
}
