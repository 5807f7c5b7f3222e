// A network that makes no sense is refused. So is a call, at its first senseless action, with that
// action's reason.

import random
import ../powergrid { Grid }
import ../src/actions { Action, Schedule }
import ../src/network { Branch, Invalid, Transformer }
import ../src/samples { coarse_tap, feeder, ieee_14, line, set_demand, set_tap, substation, valley }

const transformer_a = 5
const gas_plant = 1

fn city_demand(mw: F64) -> Action { set_demand(0, mw, 40.0) }

fn expect_refused(take grid: Grid, actions: [Action], refusal: Invalid) {
  before = grid.snapshot()
  expect grid.preview(actions) fails Invalid(why) and why == refusal
  expect grid.plan_shedding(actions) fails Invalid(why) and why == refusal
  expect grid.apply(actions) fails why and why == refusal
  expect grid.snapshot() == before
}

test "an invalid network gives no grid" {
  expect Grid.new(feeder(-1.0, 0.0)) fails Invalid { flaw: :bad_demand, .. }
}

test "a negative shed_order is refused, even on a load that's off" {
  var network = ieee_14()
  network.loads[3].shed_order = each(-1, Int.min_value())
  network.loads[3].is_off = each(false, true)
  expect Grid.new(network) fails Invalid { part: :load, index: 3, flaw: :bad_shed_order }
}

test "if one action is refused, none is taken" {
  var grid = Grid.new(ieee_14())
  expect grid.apply([:open_branch(0), :open_branch(99)]) fails Invalid { index: 99, .. }
  expect grid.snapshot() == ieee_14()
}

test "a tap that's set out of its range is refused, whatever follows" {
  next = each(Action.release_tap(transformer_a), set_tap(transformer_a, 3), Action.open_branch(99))
  refusal = Invalid { part: :branch, index: transformer_a, flaw: :bad_position }
  expect_refused(Grid.new(valley()), [set_tap(transformer_a, 99)], refusal)
  expect_refused(Grid.new(valley()), [set_tap(transformer_a, 99), next], refusal)
}

test "a tap that's set out of its range is refused, even if matching a partner would put it right" {
  var network = substation(100.0, 20.0, coarse_tap(-4))
  network.branches[0].is_open = true
  network.branches.push(Branch { ..line(0, 1), transformer: coarse_tap(2) })
  grid = Grid.new(network)
  refusal = Invalid { part: :branch, index: 1, flaw: :bad_position }
  expect_refused(grid, [set_tap(1, 99), :close_branch(0)], refusal)
  expect_refused(grid, [set_tap(1, 99), :release_tap(1)], refusal)
  expect_refused(grid, [set_tap(1, 99), :close_branch(0), set_tap(1, 3)], refusal)
  expect_refused(grid, [:close_branch(0), set_tap(1, 99), :release_tap(1)], refusal)
}

test "a demand of NaN is refused, whatever follows" {
  next = each(city_demand(150.0), set_tap(transformer_a, 99))
  refusal = Invalid { part: :load, index: 0, flaw: :bad_number }
  expect_refused(Grid.new(valley()), [city_demand(F64.nan())], refusal)
  expect_refused(Grid.new(valley()), [city_demand(F64.nan()), next], refusal)
}

test "a schedule above a plant's maximum is refused, even if the same call has stopped it" {
  too_much = Schedule { generator: gas_plant, mw: 71.0, target_voltage: 1.02 }
  refusal = Invalid { part: :generator, index: gas_plant, flaw: :bad_mw }
  expect_refused(Grid.new(valley()), [:stop_generator(gas_plant), :set_schedule(too_much)], refusal)
  expect refusal.message() == "Invalid generator 1: it needs 0 <= min_mw <= scheduled_mw <= max_mw."
}

// They name few parts, so a later action often undoes an earlier one.
fn random_action(edit rng: random.Rng) -> Action {
  (branch, other) = ([0, 5, 5, 5, 6, 8, 99][rng.below(7)], [0, 0, 0, 1, -1][rng.below(5)])
  mw = [50.0, 60.0, 70.0, -1.0, 1e200, F64.nan()][rng.below(6)]
  match rng.below(13) {
    0 => :open_branch(branch)
    1 => :close_branch(branch)
    2 => :stop_generator(other)
    3 => :start_generator(other)
    4 => :disconnect_load(other)
    5 => :connect_load(other)
    6 | 7 => set_demand(other, mw)
    8 | 9 => :set_schedule(Schedule { generator: other, mw, target_voltage: 1.0 })
    10 | 11 => set_tap(branch, i8([0, 3, 99][rng.below(3)]))
    else => :release_tap(branch)
  }
}

test "a call is refused just as its actions would be, one at a time" (seed: Int) {
  // Branch 8 has no tap changer, so releasing it is senseless.
  var rng = random.new(seed), network = valley()
  network.branches[8].transformer = Transformer {}
  for _ in 0..20 {
    actions = List.filled_by(1 + rng.below(5), _ => random_action(edit rng))
    var singly = Grid.new(network), at_once = Grid.new(network)
    if first_refusal(edit singly, actions) is some(refusal) {
      expect_refused(at_once, actions, refusal)
    } else {
      at_once.apply(actions)
      expect at_once.snapshot() == singly.snapshot()
    }
  }
}

fn first_refusal(edit grid: Grid, actions: [Action]) -> Invalid? {
  for action in actions {
    grid.apply([action]) catch why { return why }
  }

  none
}
