// Which plants trip when an island has a surplus.

import random
import ../powergrid { Grid }
import ../src/flow
import ../src/network { Branch, Bus, Generator, Load, Network }
import ../src/planted { plant_network }
import ../src/samples {
  feeder, huge_plant, line, plant_between, set_demand, severities, strong_line,
}
import ../src/solution { GeneratorState, NoSolution, Solution }

fn outcome(network: Network) -> (List<Int>, F64) { outcome_in(flow.solve(network)) }

// The plants that trip, and the MW that are served.
fn outcome_in(solution: Solution) -> (List<Int>, F64) {
  var tripped = List<Int>()
  for i, generator in solution.generators {
    if generator.state is :tripped { tripped.push(i) }
  }

  (tripped, solution.served_mw.round_to(3))
}

fn town_fed_by(generators: [Generator], mw: F64) -> Network {
  Network { ..feeder(mw, 10.0), branches: [strong_line(0, 1)], generators }
}

fn feed(generators: [Generator], mw: F64) -> (List<Int>, F64) {
  outcome(town_fed_by(generators, mw))
}

// The states of two generators whose minimums are 50 and 10 MW.
fn states_at(demand_mw: F64) -> List<GeneratorState> {
  var network = feeder(demand_mw, 0.0)
  network.generators =
    [50.0, 10.0].map(min_mw => Generator { ..huge_plant(0), min_mw, scheduled_mw: min_mw })
  flow.solve(network).generators.map(generator => generator.state)
}

test "generators trip until the rest can turn down to the demand" {
  expect states_at(60.0) == [:holding_voltage, :holding_voltage]
  expect states_at(55.0) == [:holding_voltage, :tripped]
  expect states_at(15.0) == [:tripped, :holding_voltage]
  expect states_at(5.0) == [:tripped, :tripped]
}

test "the smallest minimum that ends a surplus trips, or else the largest" {
  plants = [20.0, 50.0, 10.0, 30.0].map(min_mw => plant_between(min_mw, 100.0))
  expect feed(plants, 110.0) == ([], 110.0)
  expect feed(plants, 100.0) == ([2], 100.0)
  expect feed(plants, 85.0) == ([3], 85.0)
  expect feed(plants, 40.0) == ([0, 1], 40.0)
}

test "a plant with no maximum can be spared like any other" {
  expect feed([plant_between(50.0, 1e150), plant_between(60.0, 70.0)], 65.0) == ([0], 65.0)
}

test "a plant that the island can spare trips before one that it needs" {
  plants = [plant_between(50.0, 500.0), plant_between(60.0, 70.0)]
  expect feed(plants, 110.0) == ([], 110.0)
  for mw in [109.0, 100.0, 55.0] { expect feed(plants, mw) == ([1], mw) }
  expect feed(plants, 65.0) == ([0], 65.0)
}

test "between equal minimums, the smaller maximum trips" {
  mw = each(95.0, 55.0)
  expect feed([plant_between(50.0, 500.0), plant_between(50.0, 60.0)], mw) == ([1], mw)
  expect feed([plant_between(50.0, 60.0), plant_between(50.0, 500.0)], mw) == ([0], mw)
}

test "small plants trip in order, before a large one that's needed" {
  plants = [plant_between(50.0, 500.0), plant_between(30.0, 32.0), plant_between(30.0, 32.0)]
  expect feed(plants, 90.0) == ([1], 90.0)
  expect feed(plants, 70.0) == ([1, 2], 70.0)
}

test "if no plant can be spared, one trips all the same" {
  expect feed([plant_between(60.0, 80.0), plant_between(60.0, 70.0)], 100.0) == ([1], 80.0)
}

test "the rule can miss a better set, as README.md says" {
  expect feed([50.0, 30.0, 30.0].map(mw => plant_between(mw, mw)), 50.0) == ([0, 1], 30.0)
}

test "a plant that trips stays switched on, and runs again once there's demand for it" {
  var grid = Grid.new(town_fed_by([plant_between(50.0, 500.0), plant_between(60.0, 70.0)], 109.0))
  expect outcome_in(grid.solve()) == ([1], 109.0)
  expect not grid.snapshot().generators[1].is_off

  grid.apply([set_demand(0, 120.0, 10.0)])
  expect grid.solve().generators.map(each => each.output.mw.round_to(3)) == [59.783, 60.217]
}

test "of eight plants, the largest trip until a small one can end the surplus" {
  plants = List.filled_by(8, i => plant_between(F64(10 * i + 10), F64(10 * i + 15)))
  expect feed(plants, 195.0) == ([1, 6, 7], 195.0)
  expect feed(plants, 200.0) == ([0, 6, 7], 200.0)

  solution = flow.solve(town_fed_by(plants, 195.0))
  expect solution.generators.map(each => each.output.mw.round_to(3))
    == [11.0, 0.0, 31.0, 41.0, 51.0, 61.0, 0.0, 0.0]
}

test "an outage that cuts off one town and trips a plant loses only that town's demand" {
  var grid = Grid.new(Network {
    buses: List.filled(3, Bus {}),
    branches: [strong_line(0, 1), strong_line(0, 2)],
    generators: [plant_between(50.0, 500.0), plant_between(60.0, 70.0)],
    loads: [Load { bus: 1, mw: 65.0, mvar: 10.0 }, Load { bus: 2, mw: 60.0, mvar: 10.0 }],
  })

  expect outcome_in(grid.solve()) == ([], 125.0)
  expect outcome_in(grid.preview([:open_branch(0)])) == ([0], 60.0)
  expect outcome_in(grid.preview([:open_branch(1)])) == ([0], 65.0)

  ranked = grid.rank_outages()
  expect severities(ranked) == [(0, :loses_demand), (1, :loses_demand)]
  expect ranked.map(outage => outage.impact?.lost_mw) == [65.0, 60.0]
}

fn plant_at_each_end(mw: F64) -> Network {
  far = Generator { ..plant_between(180.0, 300.0), scheduled_mw: 200.0, max_mvar: 150.0 }
  near = Generator { ..plant_between(200.0, 500.0), bus: 1, scheduled_mw: 300.0, max_mvar: 250.0 }
  generators =
    [far, near].map(each => Generator { ..each, min_mvar: -each.max_mvar, target_voltage: 1.02 })
  Network { ..feeder(mw, 20.0), branches: [line(0, 1, 0.01, 0.05)], generators }
}

test "it's the losses after a trip that say whether it ends the surplus" {
  for mw in [199.0, 199.2, 199.5, 199.9] { expect outcome(plant_at_each_end(mw)) == ([1], mw) }
  expect outcome(plant_at_each_end(200.0)) == ([0], 200.0)

  solution = flow.solve(plant_at_each_end(199.5))
  expect solution.generators[0].output.mw.is_near(203.65, 0.005)
  expect solution.buses[1].voltage.is_near(0.9847, 0.00005)
}

test "with many plants, one whose trip multiplies the losses is still found" {
  // Without the last, bus 1 is held at 0.95, and the MVAr that flow to it lose 25 MW in the line.
  fixed = Generator { ..plant_between(20.0, 21.0), min_mvar: -999.0, max_mvar: 999.0 }
  var generators = List.filled(6, Generator { ..fixed, bus: 1, target_voltage: 0.95 })
  generators.push(Generator { ..fixed, min_mw: 0.0, scheduled_mw: 0.0, max_mw: 0.0 })
  generators.push(Generator { ..plant_between(1.0, 1.0), bus: 1 })
  network = Network { ..feeder(96.0, 0.0), branches: [line(0, 1, 0.01, 0.01)], generators }
  expect outcome(network) == ([7], 96.0)
}

test "a plant whose trip leaves no solution is still ranked, by an estimate of the losses" {
  weak = Generator { ..plant_between(60.0, 200.0), max_mvar: 1.0 }
  expect feed([plant_between(50.0, 500.0), weak], 109.0) fails why and why.reason is :mvar_limits
  expect feed([plant_between(50.0, 500.0), Generator { ..weak, max_mw: 70.0 }], 109.0)
    == ([1], 109.0)
}

test "a plant that the losses keep above its minimum doesn't trip for want of MVAr" {
  // The line loses about 1 MW.
  var network = feeder(100.0, 0.0)
  network.generators = [Generator { ..huge_plant(0), min_mw: 100.5, scheduled_mw: 101.0 }]
  expect flow.solve(network).unserved_mw == 0.0
  network.generators[0].max_mvar = 5.0
  expect flow.solve(network) fails NoSolution { reason: :mvar_limits, bus: 0 }
}

test "a plant that's stranded with a small town trips, and the rest of the grid is solved" {
  var network = feeder(50.0, 10.0)
  network.buses.extend([Bus {}, Bus {}])
  network.branches.push(Branch { ..line(2, 3), charging: 0.4 })
  stranded = Generator { ..huge_plant(2), min_mw: 20.0, scheduled_mw: 20.0, min_mvar: -10.0 }
  network.generators.push(stranded)
  mw = each(0.0, 5.0)
  network.loads.push(Load { bus: 3, mw, mvar: 0.0 })

  solution = flow.solve(network)
  expect solution.generators[1].state is :tripped and not solution.buses[3].is_live
  expect solution.served_mw == 50.0 and solution.unserved_mw == mw
}

test "a plant whose minimum is far above the demand is as good as off" {
  (size, excess) = (each(1, 2, 8), each(3.0, 100.0))
  (min_mvar, max_mvar) = each((0.0, 0.0), (-10.0, 10.0), (300.0, 400.0), (-400.0, -300.0))
  for seed in 0..30 {
    var network = plant_network(seed, size).network
    if seed % 2 == 0 { network.generators.clear() }
    mw = excess * network.loads.sum(load => load.mw)
    network.generators.insert(0, Generator {
      bus: seed % size,
      scheduled_mw: mw,
      min_mw: mw,
      max_mw: mw,
      min_mvar,
      max_mvar,
    })

    solution = flow.solve(network)
    expect solution.generators[0].state is :tripped
    network.generators[0].is_off = true
    expect solution.buses == flow.solve(network).buses
  }
}

// One island, whose demand is a little under what some of its plants make at their minimums or
// maximums, so that the losses often decide.
fn random_island(seed: Int, plant_count: Size) -> Network {
  var rng = random.new(seed)
  size = 2 + rng.below(4)
  branches = List.filled_by(size - 1, i => {
    line(rng.below(i + 1), i + 1, 0.03 * rng.float(), 0.03 + 0.04 * rng.float())
  })

  generators = List.filled_by(plant_count, _ => {
    min_mw = [0.0, 1.0, 10.0, 20.0, 20.0, 21.0, 50.0, 60.0][rng.below(8)]
    (room_mw, mvar) = ([0.0, 2.0, 30.0, 200.0][rng.below(4)], [60.0, 500.0][rng.below(2)])
    Generator {
      ..plant_between(min_mw, min_mw + room_mw),
      bus: rng.below(size),
      min_mvar: -mvar,
      max_mvar: mvar,
      target_voltage: 1.0 + 0.04 * rng.float(),
    }
  })

  is_near_maximums = rng.below(4) == 0
  edge_mw = generators.sum(each => {
    if rng.below(3) == 0 { 0.0 } else if is_near_maximums { each.max_mw } else { each.min_mw }
  })

  mw = min(edge_mw, generators.sum(each => each.min_mw)) * (1.0 - 0.03 * rng.float())
  loads = [0.25, 0.75].map(part => {
    Load { bus: rng.below(size), mw: mw * part, mvar: 20.0 * rng.float() }
  })

  Network { buses: List.filled(size, Bus {}), branches, generators, loads }
}

fn stopping(take network: Network, i: Int) -> Network {
  network.generators[i].is_off = true
  network
}

data Balance { has_surplus: Bool, is_short: Bool }

// Solves the island with no minimums, so that nothing trips. It's none if there's no solution.
fn model_balance(network: Network) -> Balance? {
  generators = network.generators.map(each => Generator { ..each, min_mw: 0.0 })
  solution = flow.solve(Network { ..network, generators }) catch _ { return none }
  least_mw = network.generators.sum(each => if each.is_off { 0.0 } else { each.min_mw })
  Balance {
    has_surplus: least_mw > solution.generation_mw + 1e-5,
    is_short: solution.unserved_mw > 1e-5,
  }
}

// The rule in README.md, with a solve for every plant at every step. It's none if one of them
// fails.
fn model_trips(take network: Network) -> List<Int>? {
  var tripped = List<Int>()
  while (try model_balance(network)).has_surplus {
    var choices = List<Int>(), spared = List<Int>(), ending = List<Int>()
    for i, generator in network.generators {
      if generator.is_off or generator.min_mw == 0.0 { continue }
      after = try model_balance(stopping(network, i))
      choices.push(i)
      if not after.is_short { spared.push(i) }
      if not after.has_surplus { ending.push(i) }
    }

    if not spared.is_empty() { choices = spared }
    ending.retain(i => choices.has(i))
    plants = network.generators
    smallest = ending.min_by(i => (plants[i].min_mw, plants[i].max_mw, i))
    chosen = smallest else try choices.min_by(i => (-plants[i].min_mw, plants[i].max_mw, i))
    tripped.push(chosen)
    network.generators[chosen].is_off = true
  }

  // Condensers can't run by themselves.
  if network.generators.all(each => each.is_off or each.max_mw == 0.0) {
    return List.filled_by(network.generators.size, i => i)
  }

  tripped.sorted()
}

fn expect_model_trips(network: Network) {
  expected = model_trips(network) else return
  expect outcome(network).0 == expected
}

test "the plants that trip are the ones that a slow model chooses" (batch: u32) {
  for i in 0..20 {
    expect_model_trips(random_island(20 * Int(batch) + i, 2 + i % 5))
  }
}

// The seeds are fixed, since README.md allows the estimates a rare miss.
test "with many plants, the estimates lead to the model's choice" {
  plant_count = each(7, 9, 12)
  for seed in 0..300 { expect_model_trips(random_island(seed, plant_count)) }
}

test "trips cut no town if stopping just one plant would have served them all" (batch: u32) {
  for draw in 0..20 {
    network = random_island(20 * Int(batch) + draw, 2 + draw % 10)
    solution = flow.solve(network) catch _ { continue }
    if solution.unserved_mw <= 0.001 or outcome(network).0.is_empty() { continue }
    for i, generator in network.generators {
      if generator.min_mw == 0.0 { continue }
      other = flow.solve(stopping(network, i)) catch _ { continue }
      expect other.unserved_mw > 0.0 or other.generators.any(each => each.state is :tripped)
    }
  }
}
