// A generator holds its bus's voltage for as long as its MVAr limits allow.

import ../src/flow
import ../src/network { Bus, Generator, Load, Network }
import ../src/planted { plant_network }
import ../src/samples { feeder, huge_plant, line }
import ../src/solution { NoSolution }

// A large plant at bus 0, and a small one beside the town at bus 1.
fn with_local_unit(town_mvar: F64) -> Network {
  var network = feeder(50.0, town_mvar)
  network.generators.push(Generator {
    ..huge_plant(1),
    max_mw: 0.0,
    min_mvar: -10.0,
    max_mvar: 20.0,
  })

  network
}

test "a generator holds its voltage until it reaches an MVAr limit" {
  held = flow.solve(with_local_unit(5.0))
  expect held.generators[1].state is :holding_voltage and held.buses[1].voltage == 1.0

  sagging = flow.solve(with_local_unit(60.0))
  expect sagging.generators[1].state is :at_max_mvar and sagging.generators[1].output.mvar == 20.0
  expect sagging.buses[1].voltage.is_near(flow.solve(feeder(50.0, 40.0)).buses[1].voltage, 1e-7)

  rising = flow.solve(with_local_unit(-60.0))
  expect rising.generators[1].state is :at_min_mvar and rising.generators[1].output.mvar == -10.0
  expect rising.buses[1].voltage.is_near(flow.solve(feeder(50.0, -50.0)).buses[1].voltage, 1e-7)
}

test "a generator that was pushed to its limit by a neighbor comes back off it" {
  var network = with_local_unit(5.0)
  network.buses.push(Bus {})
  network.branches.push(line(1, 2))
  neighbor = Generator { ..huge_plant(2), max_mw: 0.0, max_mvar: 5.0, target_voltage: 1.1 }
  network.generators.push(neighbor)
  states = flow.solve(network).generators.map(generator => generator.state)
  expect states == [:holding_voltage, :holding_voltage, :at_max_mvar]
}

test "there's no solution if the only generator runs out of MVAr" {
  var network = feeder(50.0, 30.0)
  network.generators[0].max_mvar = each(10.0, 31.0)
  expect flow.solve(network) fails NoSolution { reason: :mvar_limits, bus: 0 }
}

test "starting a small generator at the end of a rural line raises its voltage" {
  var network = Network { ..feeder(20.0, 2.0), branches: [line(0, 1, 0.3, 0.1)] }
  expect flow.solve(network).buses[1].voltage.is_near(0.9335, 0.0001)

  network.generators.push(Generator {
    bus: 1,
    scheduled_mw: 1.0,
    max_mw: 1.0,
    min_mvar: -1.0,
    max_mvar: 1.0,
  })

  solution = flow.solve(network)
  expect solution.buses[1].voltage.is_near(0.938, 0.0001)
  expect solution.generators[1].state is :at_max_mvar
}

test "a generator at an MVAr limit is the same as a load, however far off its target is" {
  (size, gap) = (each(2, 3, 8), each(-0.2, -0.1, -0.05, 0.05, 0.1, 0.2))
  for seed in 0..100 {
    var network = plant_network(seed, size, 0.02, max_resistance_ratio: 4.0).network
    expected = flow.solve(network)
    plants = network.generators.map(generator => generator.bus)
    bus = network.loads.first_where(load => not plants.has(load.bus))?.bus else continue

    // A new load takes just what the new generator gives, so the same voltages still fit.
    target_voltage = expected.buses[bus].voltage + gap
    unit = Generator {
      ..huge_plant(bus),
      max_mw: 0.0,
      min_mvar: -1.0,
      max_mvar: 1.0,
      target_voltage,
    }

    network.generators.push(unit)
    network.loads.push(Load { bus, mw: 0.0, mvar: if gap > 0.0 { 1.0 } else { -1.0 } })
    for i, found in flow.solve(network).buses {
      expect found.voltage.is_near(expected.buses[i].voltage, 1e-6)
    }
  }
}

// A network with MVAr limits can have several solutions, so this accepts any that obeys them.
fn expect_solved_within_mvar_limits(network: Network) {
  solution = flow.solve(network)
  expect solution.buses.all(bus => 0.85 < bus.voltage < 1.15)
  for i, generator in network.generators {
    (voltage, mvar) = (solution.buses[generator.bus].voltage, solution.generators[i].output.mvar)
    if voltage < generator.target_voltage - 1e-6 { expect mvar == generator.max_mvar }
    if voltage > generator.target_voltage + 1e-6 { expect mvar == generator.min_mvar }
  }
}

// Limiting every station that's out of range at once found no solution for 15% of the smallest.
test "generators that push against each other's MVAr limits settle" {
  size = each(2, 3, 5, 8, 30)
  for seed in 0..200 {
    expect_solved_within_mvar_limits(plant_network(seed, size).network)
  }
}

test "a solution that the quick pace overshoots is found by the slow one" {
  expect_solved_within_mvar_limits(plant_network(2413, 8, 0.08).network)
  expect_solved_within_mvar_limits(plant_network(530, 120, 0.02).network)
}
