// A closed breaker is a line with a tiny reactance, and makes no difference to a solution.

import ../powergrid { Grid }
import ../src/flow
import ../src/network { Branch, Bus, Generator, Load, Network }
import ../src/planted { plant_network }
import ../src/samples { huge_plant, line, plant_between, severities, strong_line }

// Puts `count` breakers in a row at both ends of each branch.
fn with_breakers(take network: Network, count: Int, reactance: F64) -> Network {
  for i in 0..network.branches.size {
    for _ in 0..count {
      (from, to) = (network.buses.size, network.buses.size + 1)
      network.buses.extend([Bus {}, Bus {}])
      old_from = replace(edit network.branches[i].from, from)
      old_to = replace(edit network.branches[i].to, to)
      network.branches.push(line(old_from, from, 0.0, reactance))
      network.branches.push(line(to, old_to, 0.0, reactance))
    }
  }

  network
}

fn expect_same_solution(network: Network, count: Int, reactance: F64) {
  expected = flow.solve(network) catch _ { return }
  found = flow.solve(with_breakers(network, count, reactance))
  expect found.served == expected.served
  for i, bus in expected.buses { expect found.buses[i].voltage.is_near(bus.voltage, 0.0001) }
}

type BusCount = Int where 2 <= it <= 120
type InRow = Int where 1 <= it <= 3

test "a network solves as it does without its breakers, however many it has" (
  seed: Int,
  size: BusCount,
  count: InRow,
  is_tighter: Bool,
) {
  reactance = if is_tighter { 1e-7 } else { 1e-6 }
  expect_same_solution(plant_network(seed, size, 0.02).network, count, reactance)
}

test "breakers don't hide the solution of a plant whose target is far out of reach" {
  (size, target_voltage) = (each(2, 3, 8), each(0.8, 0.9, 1.1, 1.2))
  for seed in 0..50 {
    var network = plant_network(seed, size, 0.02, max_resistance_ratio: 4.0).network
    plants = network.generators.map(generator => generator.bus)
    bus = network.loads.first_where(load => not plants.has(load.bus))?.bus else continue
    unit = Generator {
      ..huge_plant(bus),
      max_mw: 0.0,
      min_mvar: -1.0,
      max_mvar: 1.0,
      target_voltage,
    }

    network.generators.push(unit)
    expect_same_solution(network, 1, 1e-6)
  }
}

test "of two plants that a breaker joins, the one with the lower target goes to its MVAr limit" {
  plant = plant_between(0.0, 200.0)
  var grid = Grid.new(Network {
    buses: List.filled(3, Bus {}),
    branches: [Branch { ..strong_line(0, 1), reactance: 1e-6 }, strong_line(1, 2)],
    generators: [
      Generator { ..plant, target_voltage: 1.02 },
      Generator { ..plant, bus: 1, min_mvar: -20.0, max_mvar: 20.0 },
    ],
    loads: [Load { bus: 2, mw: 100.0, mvar: 10.0 }],
  })

  solution = grid.solve()
  expect solution.generators.map(generator => generator.output.mw.round_to(3)) == [50.0, 50.0]
  expect solution.generators[0].output.mvar.is_near(34.91, 0.005)
  expect solution.generators[1].state is :at_min_mvar
  expect solution.buses[2].voltage.is_near(1.0139, 0.00005)
  expect severities(grid.rank_outages()) == [(1, :loses_demand), (0, :isolates)]
}
