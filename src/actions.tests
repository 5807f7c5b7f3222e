import ./network { Branch, Load }
import ./samples { feeder, line, regulator }

// Branch 0 is a line, and branch 1 a transformer.
fn sample() -> Network {
  var network = feeder(50.0, 10.0)
  network.branches.push(Branch { ..line(0, 1), transformer: regulator() })
  network
}

test "switches open and close" {
  off = applied(sample(), [:open_branch(1), :stop_generator(0), :disconnect_load(0)])
  expect off.branches.map(branch => branch.is_open) == [false, true]
  expect off.generators[0].is_off and off.loads[0].is_off
  expect applied(off, [:close_branch(1), :start_generator(0), :connect_load(0)]) == sample()
}

test "demand and schedules can be set" {
  after = applied(sample(), [
    :set_demand(Demand { load: 0, mw: 70.0, mvar: 20.0 }),
    :set_schedule(Schedule { generator: 0, mw: 60.0, target_voltage: 1.02 }),
  ])

  expect after.loads == [Load { bus: 1, mw: 70.0, mvar: 20.0 }]
  expect after.generators[0].scheduled_mw == 60.0 and after.generators[0].target_voltage == 1.02
}

test "a tap that's set by hand is manual until it's released" {
  moved = Transformer { ..regulator(), position: -3 }
  manual = applied(sample(), [:set_tap(TapSetting { branch: 1, position: -3 })])
  expect manual.branches[1].transformer == Transformer { ..moved, is_automatic: false }
  expect applied(manual, [:release_tap(1)]).branches[1].transformer == moved
}

fn try_action(action: Action) fails Invalid { _ = applied(sample(), [action]) }

test "an action on a part that doesn't exist is refused" {
  expect try_action(:open_branch(2)) fails Invalid { part: :branch, index: 2, flaw: :unknown }
  expect try_action(:stop_generator(-1)) fails Invalid { part: :generator, index: -1, .. }
  expect try_action(:connect_load(1)) fails Invalid { part: :load, index: 1, .. }
  expect try_action(:release_tap(0)) fails Invalid { index: 0, flaw: :no_tap, .. }
}

test "an action that would make the network invalid is refused" {
  too_far = TapSetting { branch: 1, position: 17 }
  expect try_action(:set_tap(too_far)) fails Invalid { flaw: :bad_position, .. }
  too_much = Schedule { generator: 0, mw: 1e6, target_voltage: 1.0 }
  expect try_action(:set_schedule(too_much)) fails Invalid { flaw: :bad_mw, .. }
  not_a_number = Demand { load: 0, mw: F64.nan(), mvar: 0.0 }
  expect try_action(:set_demand(not_a_number)) fails Invalid { flaw: :bad_number, .. }
}
