import ./network { Bus, Generator, Load }
import ./planted { Planted, plant_network }
import ./samples { feeder, huge_plant, ieee_14, line }

test "the IEEE 14-bus case gives its published solution" {
  voltages = [
    1.06, 1.045, 1.01, 1.018, 1.02, 1.07, 1.062, 1.09, 1.056, 1.051, 1.057, 1.055, 1.05, 1.036,
  ]

  angles = [
    0.0, -4.983, -12.725, -10.313, -8.774, -14.221, -13.36, -13.36, -14.939, -15.097, -14.791,
    -15.076, -15.156, -16.034,
  ]

  solution = solve(ieee_14())
  for i, bus in solution.buses {
    expect bus.voltage.is_near(voltages[i], 0.0005) and bus.angle_degrees.is_near(angles[i], 0.0005)
  }

  for i, mvar in [-16.55, 43.56, 25.08, 12.73, 17.62] {
    expect solution.generators[i].output.mvar.is_near(mvar, 0.005)
  }

  expect solution.generators[0].output.mw.is_near(232.39, 0.005)
  expect solution.branches[0].at_from.mw.is_near(156.88, 0.005)
  expect solution.loss_mw.is_near(13.393, 0.0005) and solution.unserved_mw == 0.0
}

test "the same network on another base has the same solution" {
  var network = ieee_14()
  network.base_mva = each(1.0, 250.0)
  scale = network.base_mva / 100.0
  for edit branch in network.branches {
    branch.resistance *= scale
    branch.reactance *= scale
    branch.charging /= scale
  }

  (found, expected) = (solve(network), solve(ieee_14()))
  for i, bus in found.buses { expect bus.voltage.is_near(expected.buses[i].voltage, 1e-9) }
  for i, branch in found.branches {
    expect branch.at_from.mw.is_near(expected.branches[i].at_from.mw, 1e-6)
    expect branch.loading.is_near(expected.branches[i].loading, 1e-9)
  }
}

test "loading goes by current, so it counts low voltage" {
  solution = solve(feeder(80.0, 60.0))
  expect solution.branches[0].loading.is_near(1.0 / solution.buses[1].voltage, 1e-6)
}

test "loading goes by the busier end, whichever way the line is drawn" {
  // The line's charging supplies nearly all of the town's MVAr, so little leaves the plant.
  var network = feeder(0.0, 40.0)
  (from, to) = each((0, 1), (1, 0))
  network.branches = [Branch { ..line(from, to), charging: 0.4, rating_mva: 50.0 }]
  solution = solve(network)
  expect solution.generators[0].output.mvar.abs() < 2.0
  expect solution.branches[0].loading.is_near(0.8 / solution.buses[1].voltage, 1e-6)
}

test "a town that's cut off is dark, and its demand isn't served" {
  var network = feeder(50.0, 10.0)
  network.branches[0].is_open = true
  solution = solve(network)
  expect solution.buses[0].is_live and solution.buses[1] == BusResult { island: 1 }
  expect solution.unserved_mw == 50.0 and solution.served_mw == 0.0
  expect solution.generation_mw == 0.0 and solution.branches[0] == BranchResult {}
}

test "an island with a generator of its own stays live" {
  var network = feeder(50.0, 10.0)
  network.branches[0].is_open = true
  network.generators.push(huge_plant(1))
  solution = solve(network)
  expect solution.generators[1].output.mw.is_near(50.0, 1e-5) and solution.unserved_mw == 0.0
}

test "a condenser can't keep an island live" {
  var network = feeder(0.0, 0.0)
  network.generators = [
    Generator { ..huge_plant(0), max_mw: 0.0 },
    Generator { ..huge_plant(1), is_off: true },
  ]
  solution = solve(network)
  expect solution.buses.all(bus => not bus.is_live)
  expect solution.generators.map(generator => generator.state) == [:tripped, :off]
}

test "demand beyond the generators' MW is cut evenly, and leaves room for the losses" {
  var network = feeder(60.0, 12.0)
  network.loads.push(Load { bus: 0, mw: 120.0, mvar: 0.0 })
  network.generators[0].max_mw = 90.0
  solution = solve(network)
  expect solution.generation_mw == 90.0 and solution.loss_mw > 0.05
  expect solution.unserved_mw.is_near(90.0 + solution.loss_mw, 1e-4)
  expect solution.served[1].mw.is_near(2.0 * solution.served[0].mw, 1e-9)
  expect solution.served[0].mvar.is_near(solution.served[0].mw / 5.0, 1e-9)
}

test "an island that can't be solved is named" {
  network = Network {
    buses: List.filled(3, Bus {}),
    branches: [line(1, 2)],
    generators: [huge_plant(0), huge_plant(1)],
    loads: [Load { bus: 2, mw: 900.0, mvar: 0.0 }],
  }

  expect solve(network) fails NoSolution { reason: :diverged, bus: 1 }
}

test "there's no solution if the generators can't cover the losses" {
  var network = feeder(each(0.0, 5.0), 0.0)
  network.buses[1].shunt_mvar = 100.0
  network.generators[0].max_mw = 0.5
  expect solve(network) fails NoSolution { reason: :mw_limits, bus: 0 }
}

test "an answer that rounding has spoiled is thrown away" {
  // Each island balances, but the small loads vanish when they're added to the huge one.
  small = Load { bus: 1, mw: 0.05, mvar: 0.0 }
  network = Network {
    buses: [Bus {}, Bus {}],
    branches: [],
    generators: [Generator { ..huge_plant(0), max_mw: 1e15 }, huge_plant(1)],
    loads: [Load { bus: 0, mw: 1e15, mvar: 0.0 }, small, small],
  }

  expect solve(network) fails NoSolution { reason: :failed_check, bus: none }
}

type BusCount = Int where 1 <= it <= 40

test "without MVAr limits, the planted voltages are found" (seed: Int, size: BusCount) {
  Planted { network, voltages } = plant_network(seed, size)
  generators = network.generators.map(generator => {
    target_voltage = voltages[generator.bus]
    Generator { ..generator, min_mvar: -1e9, max_mvar: 1e9, target_voltage }
  })

  for i, bus in solve(Network { ..network, generators }).buses {
    expect bus.voltage.is_near(voltages[i], 1e-6)
  }
}
