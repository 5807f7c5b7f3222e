// A call is refused at its first senseless action, with that action's reason.

import ../powergrid { Grid }
import ../src/actions { Action, Demand, TapSetting }
import ../src/network { Invalid }
import ../src/samples { valley }

const transformer_a = 5

fn set_tap(branch: Int, position: i8) -> Action { :set_tap(TapSetting { branch, position }) }
fn city_demand(mw: F64) -> Action { :set_demand(Demand { load: 0, mw, mvar: 40.0 }) }

fn expect_refused(take grid: Grid, actions: [Action], refusal: Invalid) {
  before = grid.snapshot()
  expect grid.preview(actions) fails Invalid(why) and why == refusal
  expect grid.plan_shedding(actions) fails Invalid(why) and why == refusal
  expect grid.apply(actions) fails why and why == refusal
  expect grid.snapshot() == before
}

test "a tap that's set out of its range is refused, whatever follows" {
  next = each(Action.release_tap(transformer_a), set_tap(transformer_a, 3), Action.open_branch(99))
  refusal = Invalid { part: :branch, index: transformer_a, flaw: :bad_position }
  expect_refused(Grid.new(valley()), [set_tap(transformer_a, 99)], refusal)
  expect_refused(Grid.new(valley()), [set_tap(transformer_a, 99), next], refusal)
}

test "a demand of NaN is refused, whatever follows" {
  next = each(city_demand(150.0), set_tap(transformer_a, 99))
  refusal = Invalid { part: :load, index: 0, flaw: :bad_number }
  expect_refused(Grid.new(valley()), [city_demand(F64.nan())], refusal)
  expect_refused(Grid.new(valley()), [city_demand(F64.nan()), next], refusal)
}
