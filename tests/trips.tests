// Which plants trip when an island has a surplus.

import ../src/flow
import ../src/network { Bus, Generator, Load, Network }
import ../src/samples { feeder, line }

fn unit(min_mw: F64, max_mw: F64) -> Generator {
  Generator { bus: 0, scheduled_mw: min_mw, min_mw, max_mw, min_mvar: -100.0, max_mvar: 100.0 }
}

// The plants that trip, and the MW that are served.
fn outcome(network: Network) -> (List<Int>, F64) {
  solution = flow.solve(network)
  var tripped = List<Int>()
  for i, generator in solution.generators {
    if generator.state is :tripped { tripped.push(i) }
  }

  (tripped, solution.served_mw.round_to(3))
}

fn feed(generators: [Generator], mw: F64) -> (List<Int>, F64) {
  outcome(Network { ..feeder(mw, 10.0), branches: [line(0, 1, 0.0, 0.05)], generators })
}

test "a plant that the island can spare trips before one that it needs" {
  plants = [unit(50.0, 500.0), unit(60.0, 70.0)]
  expect feed(plants, 110.0) == ([], 110.0)
  for mw in [109.0, 100.0, 55.0] { expect feed(plants, mw) == ([1], mw) }
  expect feed(plants, 65.0) == ([0], 65.0)
}

test "between equal minimums, the smaller maximum trips" {
  mw = each(95.0, 55.0)
  expect feed([unit(50.0, 500.0), unit(50.0, 60.0)], mw) == ([1], mw)
  expect feed([unit(50.0, 60.0), unit(50.0, 500.0)], mw) == ([0], mw)
}

test "small plants trip in order, before a large one that's needed" {
  plants = [unit(50.0, 500.0), unit(30.0, 32.0), unit(30.0, 32.0)]
  expect feed(plants, 90.0) == ([1], 90.0)
  expect feed(plants, 70.0) == ([1, 2], 70.0)
}

test "if no plant can be spared, one trips all the same" {
  expect feed([unit(60.0, 80.0), unit(60.0, 70.0)], 100.0) == ([1], 80.0)
}

fn plant_at_each_end(mw: F64) -> Network {
  far = Generator { ..unit(180.0, 300.0), scheduled_mw: 200.0, max_mvar: 150.0 }
  near = Generator { ..unit(200.0, 500.0), bus: 1, scheduled_mw: 300.0, max_mvar: 250.0 }
  generators =
    [far, near].map(each => Generator { ..each, min_mvar: -each.max_mvar, target_voltage: 1.02 })
  Network { ..feeder(mw, 20.0), branches: [line(0, 1, 0.01, 0.05)], generators }
}

test "it's the losses after a trip that say whether it ends the surplus" {
  for mw in [199.0, 199.2, 199.5, 199.9] { expect outcome(plant_at_each_end(mw)) == ([1], mw) }
  expect outcome(plant_at_each_end(200.0)) == ([0], 200.0)

  solution = flow.solve(plant_at_each_end(199.5))
  expect solution.generators[0].output.mw.is_near(203.65, 0.005)
  expect solution.buses[1].voltage.is_near(0.9847, 0.00005)
}
