import ./network { Branch, Bus, Generator, Load, Transformer }
import ./planted { plant_network }
import ./samples { feeder, huge_plant, ieee_14, line, severities }

// Adds a town that's fed from bus 0 by these lines, whose ends are filled in.
fn add_town(edit network: Network, mw: F64, mvar: F64, lines: [Branch]) {
  bus = network.buses.size
  network.buses.push(Bus {})
  network.loads.push(Load { bus, mw, mvar })
  for branch in lines { network.branches.push(Branch { ..branch, from: 0, to: bus }) }
}

fn hub() -> Network {
  Network { buses: [Bus {}], branches: [], generators: [huge_plant(0)], loads: [] }
}

fn ranking(network: Network) -> List<(Int, Severity)> { severities(rank(network)) }

test "outages are ranked by severity, and an open line isn't tried" {
  strong = Branch { ..line(0, 1, 0.0, 0.01), rating_mva: 1000.0 }
  var network = hub()
  add_town(edit network, 20.0, 0.0, [strong, Branch { ..strong, is_open: true }])
  add_town(edit network, 30.0, 0.0, [strong])
  add_town(edit network, 120.0, 0.0, [strong, line(0, 1)])
  add_town(edit network, 200.0, 0.0, [strong, line(0, 1, 0.0, 0.5)])
  expect ranking(network) == [
    (5, :unsolved),
    (2, :loses_demand),
    (0, :loses_demand),
    (3, :beyond_limits),
    (6, :harmless),
    (4, :harmless),
  ]

  outages = rank(network)
  expect outages[0].impact is none and outages[1].impact?.lost_mw == 30.0
  expect outages[3].impact?.highest_loading?.index == 4
  expect outages[3].impact?.lowest_voltage?.index == 3
}

test "cutting off a town that wants nothing just now isn't harmless" {
  expect ranking(feeder(0.0, 0.0)) == [(0, :loses_demand)]
}

test "cutting off a town that has its own generator isn't harmless" {
  var network = feeder(50.0, 10.0)
  network.generators.push(huge_plant(1))
  expect ranking(network) == [(0, :isolates)]
  network.generators[1].max_mw = 30.0
  expect ranking(network) == [(0, :loses_demand)]
  expect (rank(network)[0].impact?.lost_mw else 0.0).is_near(20.0, 1e-4)
}

test "stranding a generator is ranked by what it does to the rest" {
  var network = feeder(50.0, 10.0)
  network.generators = [
    Generator { ..huge_plant(0), min_mw: 20.0, scheduled_mw: 20.0 },
    huge_plant(1),
  ]
  expect ranking(network) == [(0, :isolates)]
}

test "a town that's already dark doesn't count against other outages" {
  var network = hub()
  add_town(edit network, 20.0, 0.0, [Branch { ..line(0, 1), is_open: true }])
  add_town(edit network, 20.0, 0.0, [line(0, 1), line(0, 1)])
  expect ranking(network) == [(1, :harmless), (2, :harmless)]
}

test "an overload of 10% weighs as much as a voltage that's 0.02 out of its limits" {
  network = feeder(10.0, 0.0)
  before = taps.settle(network).solution
  var after = copy before
  match each(0..3) {
    0 => after.branches[0].loading = 1.2
    1 => after.buses[1].voltage = 0.91
    else => after.buses[1].voltage = 1.09
  }

  expect harm_of(network, 0, before, before).impact.stress == 0.0
  expect harm_of(network, 0, before, after).impact.stress.is_near(4.0, 1e-9)
  expect harm_of(network, 0, before, after).severity is :beyond_limits
}

test "a deep sag outranks a slight overload" {
  var network = hub()
  add_town(edit network, 104.0, 0.0, [line(0, 1), line(0, 1)])
  add_town(edit network, 20.0, 40.0, [line(0, 1, 0.0, 0.2), line(0, 1, 0.0, 0.2)])
  expect ranking(network) == [2, 3, 0, 1].map(branch => (branch, Severity.beyond_limits))
}

test "in the IEEE 14-bus case, losing the main line from the largest plant is worst" {
  outages = ranking(ieee_14())
  expect outages.size == 20 and outages[0].0 == 0 and outages.has((10, :isolates))
}

test "a grid with no solution has no ranking" {
  expect rank(feeder(900.0, 0.0)) fails NoSolution { reason: :diverged, .. }
}

// A plant at bus 0 that can make 100 MW, with nothing connected to it yet.
fn small_hub() -> Network {
  generator = Generator {
    bus: 0,
    scheduled_mw: 100.0,
    max_mw: 100.0,
    min_mvar: -200.0,
    max_mvar: 200.0,
  }

  Network { ..hub(), generators: [generator] }
}

fn two_lines(resistance: F64 = 0.0, rating_mva: F64 = 200.0) -> List<Branch> {
  List.filled(2, Branch { ..line(0, 1, resistance, 0.05), rating_mva })
}

// Two towns that each want `mw`. Branches 0 and 1 feed one, and the weaker 2 and 3 feed the other.
fn two_towns(mw: F64, weak_rating_mva: F64) -> Network {
  var network = small_hub()
  add_town(edit network, mw, 0.0, two_lines())
  add_town(edit network, mw, 0.0, two_lines(rating_mva: weak_rating_mva))
  network
}

fn impact(outage: Outage) -> Impact { outage.impact else panic("the outage should be solved") }

test "in a shortage, losing a stopped plant's transformer loses no demand" {
  mw = each(101..=200)
  var network = small_hub()
  add_town(edit network, F64(mw), 20.0, two_lines(0.01))
  network.buses.push(Bus {})
  network.generators.push(Generator { ..network.generators[0], bus: 2, is_off: true })
  network.branches.push(Branch {
    ..line(2, 1, 0.001, 0.1),
    rating_mva: 200.0,
    transformer: Transformer {},
  })

  expect ranking(network) == [(0, :loses_demand), (1, :loses_demand), (2, :isolates)]
  lost_mw = rank(network).map(outage => impact(outage).lost_mw)
  expect lost_mw[2] == 0.0
  if mw == 118 { expect lost_mw[..2].all(lost => lost.is_near(0.53, 0.005)) }
}

test "in a shortage, losing a line with no resistance doesn't outrank an overload" {
  network = two_towns(F64(each(51..=100)), 40.0)
  expect ranking(network)
    == [(2, :beyond_limits), (3, :beyond_limits), (0, :harmless), (1, :harmless)]

  impacts = rank(network).map(impact)
  expect impacts[..2].all(found => found.stress.is_near(6.27, 0.005))
  expect impacts.all(found => found.lost_mw == 0.0)
}

test "losing five kilowatts is lost demand, and losing half of one isn't" {
  var network = small_hub()
  add_town(edit network, 120.0, 0.0, two_lines(0.0001))
  expect ranking(network) == [(0, :loses_demand), (1, :loses_demand)]
  expect rank(network).all(outage => impact(outage).lost_mw.is_near(0.005, 0.00005))

  network.branches = two_lines(0.00001)
  expect ranking(network) == [(0, :harmless), (1, :harmless)]
  expect rank(network).all(outage => impact(outage).lost_mw == 0.0)
}

test "cutting off a town that wants less than a kilowatt loses its demand" {
  var network = small_hub()
  add_town(edit network, 0.0001, 0.0, two_lines()[..1])
  expect ranking(network) == [(0, :loses_demand)]
  expect impact(rank(network)[0]).lost_mw == 0.0001
}

// With no resistance there are no losses, so what's served doesn't depend on the path that it
// takes.
test "with no resistance, an outage that splits nothing loses no demand" (seed: Int, extra: u8) {
  var network = plant_network(seed, 8).network
  for edit branch in network.branches { branch.resistance = 0.0 }

  // The plants can make no more than they're scheduled to, and the towns want more than that.
  for edit generator in network.generators {
    generator = Generator { ..huge_plant(generator.bus), max_mw: generator.scheduled_mw }
  }

  for edit load in network.loads { load.mw *= 1.2 + F64(extra) / 255.0 }
  for outage in rank(network) {
    after = solve_without(network, outage.branch) else continue
    if after.buses.any(bus => bus.island != 0) { continue }
    expect after.unserved_mw > 0.0
    expect outage.severity is not :loses_demand and impact(outage).lost_mw == 0.0
  }
}

test "small losses add up over the loads, and one load's gain doesn't offset them" {
  var network = hub()
  for _ in 0..3 { add_town(edit network, 10.0, 0.0, two_lines()) }
  before = taps.settle(network).solution
  var after = copy before
  after.served[0].mw -= 0.0006
  expect harm_of(network, 0, before, after).severity is :harmless

  after.served[1].mw -= 0.0006
  after.served[2].mw += 1.0
  expect harm_of(network, 0, before, after).severity is :loses_demand
  expect harm_of(network, 0, before, after).impact.lost_mw.is_near(0.0012, 1e-9)
}

// The plant holds the highest voltage that's allowed. Bus 2 has nothing on it, so it's at that too.
fn spare_bus(max_voltage: F64) -> Network {
  var network = small_hub()
  network.generators[0].max_mw = 200.0
  network.generators[0].target_voltage = 1.05
  add_town(edit network, 100.0, 0.0, two_lines(0.01))
  network.buses.push(Bus { max_voltage })
  network.branches.extend(two_lines(0.01).map(branch => Branch { ..branch, to: 2 }))
  network
}

test "a voltage that's just at its limit is harmless" {
  outages = rank(spare_bus(1.05))
  expect outages.map(outage => outage.severity) == List.filled(4, Severity.harmless)
  expect outages.all(outage => impact(outage).stress == 0.0)
}

test "a voltage that's 0.0001 over its limit is beyond it, and is weighed from the limit" {
  outages = rank(spare_bus(1.0499))
  expect outages.map(outage => outage.severity) == List.filled(4, Severity.beyond_limits)
  expect outages.all(outage => impact(outage).stress.is_near(0.000025, 1e-9))
}

test "a loading of 1.000003 is harmless, and one of 1.000113 is an overload" {
  (rating_mva, loading, severity, stress) = each(
    (50.0155, 1.000003, Severity.harmless, 0.0),
    (50.01, 1.000113, Severity.beyond_limits, 1.27e-6),
  )

  outages = rank(two_towns(50.0, rating_mva))
  expect outages.map(outage => outage.branch) == [2, 3, 0, 1]
  for outage in outages[..2] {
    expect (impact(outage).highest_loading?.value else 0.0).is_near(loading, 5e-7)
    expect outage.severity == severity
    expect impact(outage).stress.is_near(stress, stress / 100.0)
  }
}

// How far a number is past its limit, in millionths. The margin is 10.
table Excess | millionths: F64 {
  inside     | -5.0
  at_limit   | 0.0
  near       | 9.0
  past       | 11.0
  far_past   | 5000.0
}

type Limit = min_voltage | max_voltage | rating
type Squeezes = List<(Limit, Excess)> where it.size <= 6

// Limits don't change a solution, so they can be set from it afterward, a known distance away.
test "only what's past a limit by more than the margin counts" (seed: Int, squeezes: Squeezes) {
  planted = plant_network(seed, 8)
  var network = copy planted.network
  for edit bus in network.buses { bus = Bus { min_voltage: 0.1, max_voltage: 2.0 } }
  for edit branch in network.branches { branch.rating_mva = 10_000.0 }
  for edit generator in network.generators {
    target_voltage = planted.voltages[generator.bus]
    generator = Generator { ..generator, min_mvar: -1e9, max_mvar: 1e9, target_voltage }
  }

  // The branch that's lost carries next to nothing, so the planted answer holds with or without it.
  spare = network.branches.size
  network.branches.push(line(0, 1, 0.0, 1000.0))
  after = solve_without(network, spare) else panic("a planted network has a solution")

  var stress = 0.0
  for i, (limit, excess) in squeezes {
    distance = excess.millionths / 1e6
    match limit {
      :min_voltage => network.buses[i].min_voltage = after.buses[i].voltage + distance
      :max_voltage => network.buses[i].max_voltage = after.buses[i].voltage - distance
      :rating => network.branches[i].rating_mva *= after.branches[i].loading / (1.0 + distance)
    }

    unit = if limit is :rating { 0.1 } else { 0.02 }
    if excess is :past | :far_past { stress += (distance / unit).powi(2) }
  }

  outage = try_outage(network, taps.settle(network).solution, spare)
  expect outage.severity == if stress == 0.0 { Severity.harmless } else { :beyond_limits }
  expect impact(outage).stress.is_near(stress, stress * 1e-6)
}

test "each key of the order decides only when those before it are tied" {
  worst_first = [(2.0, 0.0, 0.1), (1.0, 9.0, 0.2), (1.0, 8.0, 0.9), (1.0, 8.0, 0.3)]
  var outages = List.filled_by(5, branch => {
    (lost_mw, stress, value) = worst_first[min(4 - branch, 3)]
    highest_loading = Reading { index: 0, value }
    impact = Impact { lost_mw, stress, highest_loading, lowest_voltage: none }
    Outage { branch, severity: :loses_demand, impact }
  })

  sort_worst_first(edit outages)
  expect outages.map(outage => outage.branch) == [4, 3, 2, 0, 1]
}

test "an outage that leaves a plant's minimum with no way out isn't solved by tripping the plant" {
  var network = feeder(200.0, 0.0)
  network.branches = List.filled(2, line(0, 1, 0.02, 0.6))
  network.generators = [
    Generator { ..huge_plant(0), min_mw: 201.0, scheduled_mw: 201.0 },
    huge_plant(1),
  ]
  for edit branch in network.branches { branch.rating_mva = 300.0 }
  expect ranking(network) == [(0, :unsolved), (1, :unsolved)]
}

test "of two outages that each lose 20 MW, the one that also overloads a line comes first" {
  // Each town's own plant is 20 MW short. The larger town's is at the end of a weak line.
  mw = F64(each(50..150))
  var network = hub()
  add_town(edit network, 61.7, 0.0, two_lines(0.01)[..1])
  add_town(edit network, mw, 0.0, two_lines(0.01)[..1])
  network.buses.push(Bus {})
  network.branches.push(Branch { ..line(3, 2, 0.0), rating_mva: mw / 2.0 })
  network.generators.push(Generator { ..huge_plant(1), max_mw: 41.7 })
  network.generators.push(Generator { ..huge_plant(3), max_mw: mw - 20.0 })
  expect ranking(network) == [(1, :loses_demand), (0, :loses_demand), (2, :isolates)]
}

type Grade = Int where 1 <= it <= 2

test "the solver's rounding doesn't change the order" (drawn: [[(Grade, i8); 3]; 6]) {
  orders = [0.0, 1e-9].map(noise => {
    var outages = List.filled_by(drawn.size, branch => {
      figures = drawn[branch].map(((grade, error)) => F64(grade) + noise * F64(error))
      (lost_mw, stress, value) = (figures[0], figures[1], figures[2])
      highest_loading = Reading { index: 0, value }
      impact = Impact { lost_mw, stress, highest_loading, lowest_voltage: none }
      Outage { branch, severity: :loses_demand, impact }
    })

    sort_worst_first(edit outages)
    outages.map(outage => outage.branch)
  })

  expect orders[0] == orders[1]
}
