// No solution has a live bus below 0.5 per unit.

import ../powergrid { Grid }
import ../src/flow
import ../src/network { Bus, Generator, Load, Network, Transformer }
import ../src/samples {
  feeder, huge_plant, line, lossless, midsize_plant, regulator, severities, substation,
}
import ../src/solution { NoSolution }
import ../src/taps

test "a bus can be live at 0.5 per unit, and no lower" {
  var network = feeder(0.0, 0.0)
  network.loads[0].bus = 0
  network.generators[0].target_voltage = 0.5
  network.branches[0].is_open = true
  expect flow.solve(network).buses.map(bus => bus.voltage) == [0.5, 0.0]
  network.generators[0].target_voltage = 0.499999
  expect flow.solve(network) fails NoSolution { reason: :low_voltage, bus: 0 }
}

test "a voltage below the floor is named by the first bus of its island" {
  // The reactor takes bus 2 to 0.4, while bus 1 is held at 1.
  network = Network {
    buses: [Bus {}, Bus {}, Bus { shunt_mvar: -1500.0 }],
    branches: [line(1, 2, 0.0)],
    generators: [huge_plant(0), huge_plant(1)],
    loads: [Load { bus: 2, mw: 0.0, mvar: 0.0 }],
  }

  expect flow.solve(network) fails NoSolution { reason: :low_voltage, bus: 1 }
}

test "an island with no solution at all is named before one that's below the floor" {
  var network = feeder(0.0, 0.0)
  network.generators[0].target_voltage = 0.4
  network.buses.extend([Bus {}, Bus {}])
  network.branches.push(line(2, 3))
  network.generators.push(huge_plant(2))
  network.loads.push(Load { bus: 3, mw: 900.0, mvar: 0.0 })
  expect flow.solve(network) fails NoSolution { reason: :diverged, bus: 2 }
}

// A reactor takes 20 MVAr at 1 per unit, so with 2 to spare for it, the bus is at 0.32.
fn beside_reactor(generators: [Generator], town: Load) -> Network {
  Network { buses: [Bus { shunt_mvar: -20.0 }], branches: [], generators, loads: [town] }
}

test "the floor is judged after any trips" {
  town = Load { bus: 0, mw: 2.0, mvar: 0.0 }
  weak = Generator { ..huge_plant(0), max_mvar: 2.0 }
  stranded = Generator { ..weak, min_mw: 3.0, scheduled_mw: 3.0 }
  expect not flow.solve(beside_reactor([stranded], town)).buses[0].is_live

  // The one that trips had the MVAr.
  network = beside_reactor([weak, Generator { ..stranded, max_mvar: 50.0 }], town)
  expect flow.solve(network) fails NoSolution { reason: :low_voltage, bus: 0 }
}

test "the floor trips no plant that the losses keep above its minimum" {
  // The town is at 0.32, where the line loses 0.4 MW. At 1 per unit it'd lose only 0.04.
  var network = Network { ..feeder(2.0, 0.0), branches: [line(0, 1, 1.0, 0.01)] }
  network.buses[0].shunt_mvar = -20.0
  network.generators = [
    Generator { ..huge_plant(0), min_mw: 2.2, scheduled_mw: 2.2, max_mvar: 3.0 },
  ]
  expect flow.solve(network) fails NoSolution { reason: :low_voltage, bus: 0 }
}

test "the floor is judged after any cut in demand, and causes none" {
  town = Load { bus: 0, mw: 10.0, mvar: 8.0 }
  weak = Generator { ..huge_plant(0), max_mvar: 10.0 }
  expect flow.solve(beside_reactor([weak], town)) fails NoSolution { reason: :low_voltage, bus: 0 }

  // With half of the town cut, 6 MVAr are left for the reactor.
  solution = flow.solve(beside_reactor([Generator { ..weak, max_mw: 5.0 }], town))
  expect solution.served_mw.is_near(5.0, 1e-5) and solution.buses[0].voltage.is_near(0.5477, 0.0001)
}

test "a voltage below the floor is the taps' failure only once they've stepped" {
  var network = substation(0.0, 0.0, Transformer { ..regulator(), target_voltage: 0.4 })
  network.generators[0].target_voltage = 0.52
  expect taps.settle(network) fails NoSolution { reason: :tap_steps, bus: 0 }

  // This tap would raise the voltage, but there's no solution for it to start from.
  network.branches[0].transformer = Transformer { ..regulator(), position: -16 }
  expect taps.settle(network) fails NoSolution { reason: :low_voltage, bus: 0 }
}

// If the line is lost, the town is left with a reactor and a generator that can give `mvar`.
fn town_with_reactor(mvar: F64) -> Network {
  small = Generator { bus: 1, scheduled_mw: 2.0, max_mw: 5.0, min_mvar: -mvar, max_mvar: mvar }
  Network {
    buses: [Bus {}, Bus { shunt_mvar: -20.0 }],
    branches: [lossless(0, 1)],
    generators: [midsize_plant(0), small],
    loads: [Load { bus: 1, mw: 2.0, mvar: 0.0 }],
  }
}

test "a town that would be left below 0.5 per unit isn't shown with its lights on" {
  // They'd leave it at 0.3162 and 0.4899.
  var grid = Grid.new(town_with_reactor(each(2.0, 4.8)))
  expect severities(grid.rank_outages()) == [(0, :unsolved)]
  expect grid.preview([:open_branch(0)]) fails NoSolution(why) and why.reason is :low_voltage
  grid.apply([:open_branch(0)])
  expect grid.solve() fails NoSolution { reason: :low_voltage, bus: 1 }
}

test "a town that's left just above 0.5 per unit is served, and is beyond its limits" {
  grid = Grid.new(town_with_reactor(5.2))
  solution = grid.preview([:open_branch(0)])
  expect solution.buses[1].voltage.is_near(0.5099, 0.00005) and solution.served[0].mw == 2.0
  expect severities(grid.rank_outages()) == [(0, :beyond_limits)]
  expect (grid.rank_outages()[0].impact?.stress else 0.0).is_near(484.2, 0.05)
}
