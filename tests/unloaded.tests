// An island with no connected load goes dark if it can't be solved.

import random
import ../powergrid { Grid }
import ../src/flow
import ../src/network { Branch, Bus, Generator, Load, Network, Transformer }
import ../src/samples {
  empty_network, feeder, huge_plant, line, plant_between, regulator, strong_line, valley,
}
import ../src/solution { NoSolution }

const village_spur = 7
const from_junction = 9
const to_plant = 10

fn tiny_plant(bus: Int) -> Generator {
  Generator {
    bus,
    scheduled_mw: 0.0,
    max_mw: 5.0,
    min_mvar: -2.0,
    max_mvar: 2.0,
    target_voltage: 1.02,
  }
}

// The plant at bus 7 can't absorb the charging of its line from bus 6.
fn with_spur() -> Network {
  var network = valley()
  network.buses.extend([Bus {}, Bus {}])
  network.branches.push(Branch { ..line(1, 6, 0.0, 0.05), rating_mva: 500.0 })
  network.branches.push(Branch { ..line(6, 7, 0.0125, 0.1), charging: 0.05, rating_mva: 500.0 })
  network.generators.push(tiny_plant(7))
  network
}

test "a stranded plant that can't hold its voltage trips, and the rest of the grid is served" {
  var grid = Grid.new(with_spur())
  ranked = grid.rank_outages()
  expect ranked[0].branch == village_spur
  expect ranked.first_where(outage => outage.branch == from_junction)?.severity == :isolates

  grid.apply([:open_branch(from_junction)])
  solution = grid.solve()
  expect solution.generators[2].state is :tripped and solution.served_mw == 205.0
  expect not solution.buses[6].is_live and not solution.buses[7].is_live
  expect grid.rank_outages().size == 10

  grid.apply([:close_branch(from_junction)])
  expect grid.solve().generators[2].state is not :tripped
}

test "a stranded plant that can hold its voltage stays live" {
  bus = Grid.new(with_spur()).preview([:open_branch(to_plant)]).buses[7]
  expect bus.is_live and bus.voltage == 1.02
}

test "with any connected load there's still no solution, and the plan sheds just that load" {
  var network = with_spur()
  network.loads.push(Load { bus: 7, mw: each(1.0, 0.0), mvar: 0.0, shed_order: 1 })
  grid = Grid.new(network)
  expect grid.preview([:open_branch(from_junction)]) fails NoSolution(why)
    and why == NoSolution { reason: :mvar_limits, bus: 6 }
  expect grid.plan_shedding([:open_branch(from_junction)]).loads == [3]
}

test "a stranded plant trips, even if it couldn't have absorbed its line's charging" {
  var network = feeder(50.0, 10.0)
  network.buses.extend([Bus {}, Bus {}])
  network.branches.push(Branch { ..line(2, 3), charging: 0.4 })
  network.generators.push(Generator {
    ..huge_plant(2),
    min_mw: 20.0,
    scheduled_mw: 20.0,
    min_mvar: -10.0,
  })

  solution = flow.solve(network)
  expect solution.generators[1].state is :tripped and not solution.buses[3].is_live
  expect solution.unserved_mw == 0.0
}

test "a plant with no load trips if it would be below the floor" {
  buses = [Bus { shunt_mvar: -20.0 }]
  var grid = Grid.new(Network { buses, branches: [], generators: [tiny_plant(0)], loads: [] })
  solution = grid.solve()
  expect solution.generators[0].state is :tripped and not solution.buses[0].is_live
}

test "with no load, the plants that can idle keep running, but a condenser can't run alone" {
  var grid = Grid.new(Network {
    buses: [Bus {}, Bus {}],
    branches: [strong_line(0, 1)],
    generators: [plant_between(20.0, 100.0), plant_between(0.0, 50.0), plant_between(0.0, 0.0)],
    loads: [Load { bus: 1, mw: 50.0, mvar: 10.0, is_off: true }],
  })

  idling = grid.solve()
  expect idling.generators.map(each => each.state) == [:tripped, :holding_voltage, :holding_voltage]
  expect idling.buses.all(bus => bus.is_live and bus.voltage == 1.0)

  grid.apply([:stop_generator(1)])
  stopped = grid.solve()
  expect stopped.generators.map(each => each.state) == [:tripped, :off, :tripped]
  expect stopped.buses.all(bus => not bus.is_live)
}

// The tap aims for 0.3 per unit, so it steps down until bus 1 is below the floor.
fn sinking_tap(loads: [Load]) -> Network {
  transformer = Transformer { ..regulator(), step: 0.05, target_voltage: 0.3 }
  Network {
    buses: [Bus {}, Bus {}],
    branches: [Branch { ..strong_line(0, 1), transformer }],
    generators: [Generator { ..plant_between(0.0, 50.0), target_voltage: 1.02 }],
    loads,
  }
}

test "a tap that steps until an island with no load goes dark stays there" {
  var grid = Grid.new(sinking_tap([]))
  solution = grid.solve()
  expect solution.generators[0].state is :tripped and solution.buses.all(bus => not bus.is_live)
  expect solution.branches[0].tap_state is :idle and solution.branches[0].tap_position == -11
  expect grid.snapshot().branches[0].transformer?.position == -11
}

test "with a load of 0 MW, the same steps leave no solution, and the tap doesn't move" {
  var grid = Grid.new(sinking_tap([Load { bus: 1, mw: 0.0, mvar: 0.0 }]))
  expect grid.solve() fails NoSolution { reason: :tap_steps, bus: 0 }
  expect grid.snapshot().branches[0].transformer?.position == 0
}

// Adds an island with no connected load, which can fail in any of the ways that an island can.
fn add_unloaded_island(edit network: Network, seed: Int) {
  var rng = random.new(seed)
  (first, size) = (network.buses.size, 1 + rng.below(3))
  for i in 0..size {
    network.buses.push(Bus { shunt_mvar: [0.0, 0.0, -30.0, 30.0][rng.below(4)] * rng.float() })
    if i == 0 { continue }
    reactance = [0.1, 0.1, 0.1, 5.0, 1e-12, 1e-20][rng.below(6)]
    var branch = line(first + rng.below(i), first + i, reactance * F64(rng.below(2)), reactance)
    branch.charging = 0.05 * rng.float()
    if rng.below(3) == 0 {
      branch.transformer = Transformer {
        ..regulator(),
        step: 0.05,
        target_voltage: 0.3 + rng.float(),
      }
    }

    network.branches.push(branch)
  }

  for _ in 0..=rng.below(2) {
    mvar = [0.0, 2.0, 20.0, 500.0][rng.below(4)]
    network.generators.push(Generator {
      ..tiny_plant(first + rng.below(size)),
      max_mw: [0.0, 0.001, 5.0, 500.0][rng.below(4)],
      min_mvar: -mvar,
      max_mvar: mvar,
      target_voltage: [1.0, 1.0, 1.02, 0.4][rng.below(4)],
    })
  }

  network.loads.push(Load { bus: first, mw: 1.0, mvar: 0.0, is_off: true })
}

fn expect_no_difference(batch: u32) {
  var network = valley(), expected = voltages(valley())
  for seed in 10 * Int(batch)..10 * (Int(batch) + 1) {
    var alone = empty_network()
    add_unloaded_island(edit alone, seed)
    add_unloaded_island(edit network, seed)
    expected.extend(voltages(alone))
  }

  // Taps that hunt on several islands can rest at other positions than they would alone.
  found = voltages(network)
  expect found[..6] == expected[..6]
  expect found.map(voltage => voltage > 0.0) == expected.map(voltage => voltage > 0.0)
}

test "islands with no load make no difference to the rest, or to each other" (batch: u32) {
  expect_no_difference(batch)
}

test "losses that rounding takes below 0 aren't a surplus" { expect_no_difference(1024) }

test "the small errors of many islands with no load don't add up to no solution" {
  charging = 0.0002 * F64(each(1..=10))
  var network = valley()
  for _ in 0..1000 {
    bus = network.buses.size
    network.buses.extend([Bus {}, Bus {}])
    network.branches.push(Branch { ..line(bus, bus + 1, 0.3, 0.1), charging })
    network.generators.push(Generator { ..tiny_plant(bus), target_voltage: 1.0 })
  }

  expect voltages(network)[..6] == voltages(valley())
}

fn voltages(network: Network) -> List<F64> {
  Grid.new(network).preview([]).buses.map(bus => bus.voltage)
}
