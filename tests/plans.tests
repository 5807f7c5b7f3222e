// Examples of shedding plans, through the calls that the simulator makes.

import ../powergrid { Grid }
import ../src/actions { Action }
import ../src/network { Branch, Bus, Generator, Invalid, Load, Network }
import ../src/samples {
  empty_network, huge_plant, line, lossless, midsize_plant, plant_between, set_demand,
}
import ../src/shedding { NoPlan }

fn town(bus: Int, mw: F64, shed_order: Int) -> Load { Load { bus, mw, mvar: 0.0, shed_order } }
fn rated_60(from: Int, to: Int) -> Branch { Branch { ..lossless(from, to), rating_mva: 60.0 } }

fn shed(network: Network, actions: [Action]) -> (List<Int>, F64) {
  plan = Grid.new(network).plan_shedding(actions)
  (plan.loads, plan.shed_mw)
}

// Bus 1 needs both of its lines. The first load in order is at bus 2, where it's no help.
fn fork() -> Network {
  Network {
    buses: List.filled(3, Bus {}),
    branches: [rated_60(0, 1), rated_60(0, 1), lossless(0, 2)],
    generators: [midsize_plant(0)],
    loads: [
      town(1, 40.0, 0),
      town(2, 30.0, 1),
      town(1, 5.0, 2),
      town(1, 25.0, 3),
      town(1, 10.0, 4),
    ],
  }
}

test "loads that were shed for nothing are put back" {
  plan = Grid.new(fork()).plan_shedding([:open_branch(0)])
  expect plan.loads == [3] and plan.shed_mw == 25.0
  expect plan.solution.branches[1].loading.is_near(0.9181, 0.00005)
}

test "with no trouble the plan is empty, even if a town is dark" {
  expect shed(fork(), []) == ([], 0.0)
  expect shed(fork(), [:open_branch(0), :disconnect_load(3)]) == ([], 0.0)
  expect shed(fork(), [:open_branch(2)]) == ([], 0.0)
  expect shed(empty_network(), []) == ([], 0.0)
}

test "a plan isn't made for an action or an order that makes no sense" {
  expect shed(fork(), [:open_branch(9)]) fails Invalid { part: :branch, index: 9, flaw: :unknown }
  var network = fork()
  network.loads[2].shed_order = -1
  expect Grid.new(network) fails Invalid { part: :load, index: 2, flaw: :bad_shed_order }
}

test "the more a protected load wants, the more is shed, until there's no plan" {
  expect shed(fork(), [:open_branch(0), set_demand(0, 47.0)]) == ([2, 3], 30.0)
  expect shed(fork(), [:open_branch(0), set_demand(0, 52.0)]) == ([3, 4], 35.0)
  expect shed(fork(), [:open_branch(0), set_demand(0, 70.0)]) fails NoPlan { bus: 0 }
}

test "a load is shed as the actions leave it" {
  var network = fork()
  network.loads[3].is_off = true
  expect shed(network, [:open_branch(0), :connect_load(3), set_demand(3, 27.0)]) == ([3], 27.0)
}

fn shortage(protected_mw: F64) -> Network {
  Network {
    buses: [Bus {}],
    branches: [],
    generators: [Generator { ..midsize_plant(0), max_mw: 100.0 }],
    loads: [town(0, protected_mw, 0), town(0, 20.0, 1), town(0, 20.0, 1)],
  }
}

test "a shortage of more than a kilowatt is trouble, and a tie goes to the earlier load" {
  expect shed(shortage(60.0005), []) == ([], 0.0)
  expect shed(shortage(90.0), []) == ([1, 2], 40.0)
  mw = each(60.002, 70.0)
  plan = Grid.new(shortage(mw)).plan_shedding([])
  expect plan.loads == [1] and plan.solution.served.map(power => power.mw) == [mw, 0.0, 20.0]
}

test "solving and previews shed nothing, and still cut evenly" {
  var grid = Grid.new(shortage(70.0))
  expect grid.preview([]).served[0].mw.is_near(63.636, 0.0005)
  expect grid.solve().served[0].mw.is_near(63.636, 0.0005)
  expect grid.snapshot() == shortage(70.0)
}

test "a load is shed for low voltage, but not for high" {
  var network = Network {
    buses: [Bus {}, Bus {}],
    branches: [lossless(0, 1)],
    generators: [midsize_plant(0)],
    loads: [Load { ..town(1, 40.0, 0), mvar: 30.0 }, Load { ..town(1, 20.0, 1), mvar: 20.0 }],
  }

  expect Grid.new(network).preview([]).buses[1].voltage.is_near(0.9451, 0.00005)
  low = Grid.new(network).plan_shedding([])
  expect low.loads == [1] and low.solution.buses[1].voltage.is_near(0.9682, 0.00005)

  network.buses[1].shunt_mvar = 100.0
  high = Grid.new(network).plan_shedding([])
  expect high.loads.is_empty() and high.solution.buses[1].voltage.is_near(1.0567, 0.00005)
}

fn stiff_plant(bus: Int) -> Generator { Generator { ..midsize_plant(bus), min_mw: 35.0 } }

// The plant trips below 35 MW, and the line is overloaded above 60.
fn narrow(loads: [Load]) -> Network {
  Network {
    buses: [Bus {}, Bus {}],
    branches: [rated_60(0, 1)],
    generators: [stiff_plant(0)],
    loads,
  }
}

test "an overload isn't cured by tripping the plant and leaving a connected load dark" {
  expect shed(narrow([town(1, 30.0, 0), town(1, 40.0, 1)]), []) fails NoPlan { bus: 0 }
  plan = Grid.new(narrow([town(1, 30.0, 2), town(1, 40.0, 1)])).plan_shedding([])
  expect plan.loads == [0] and plan.shed_mw == 30.0
  expect plan.solution.branches[0].loading.is_near(0.6672, 0.00005)
}

test "the order can miss a set that would work, or shed a whole island" {
  // Shedding load 2 alone would do in both.
  expect shed(narrow([town(1, 20.0, 0), town(1, 20.0, 1), town(1, 70.0, 2)]), []) fails NoPlan {
    bus: 0,
  }

  expect shed(narrow([town(1, 20.0, 3), town(1, 20.0, 1), town(1, 70.0, 2)]), [])
    == ([1, 2, 0], 110.0)
}

test "only an island in trouble sheds, and the one that can't be saved is named" {
  var network = Network {
    buses: List.filled(3, Bus {}),
    branches: [rated_60(0, 1)],
    generators: [midsize_plant(0), stiff_plant(2)],
    loads: [town(1, 50.0, 0), town(1, 20.0, 2), town(2, 30.0, 0), town(2, 30.0, 1)],
  }

  expect shed(network, []) == ([1], 20.0)
  expect shed(network, [set_demand(2, 250.0)]) fails NoPlan { bus: 2 }
  expect shed(network, [set_demand(2, 250.0), set_demand(0, 70.0)]) fails NoPlan { bus: 0 }
}

test "an island with no solution sheds first, since it hides the trouble on the others" {
  network = Network {
    buses: List.filled(4, Bus {}),
    branches: [rated_60(0, 1), Branch { ..lossless(2, 3), reactance: 0.8 }],
    generators: [midsize_plant(0), midsize_plant(2)],
    loads: [town(1, 50.0, 0), town(1, 20.0, 1), town(3, 30.0, 0), town(3, 40.0, 2)],
  }

  expect shed(network, []) == ([3, 1], 60.0)
}

test "a failure that names no bus sheds on every island, and then puts back what it can" {
  // The small loads vanish when they're added to the huge one, so the totals fail their check.
  network = Network {
    buses: List.filled(2, Bus {}),
    branches: [],
    generators: [Generator { ..huge_plant(0), max_mw: 1e15 }, huge_plant(1)],
    loads: [town(0, 1e15, 2), town(1, 0.05, 0), town(1, 0.05, 0), town(1, 10.0, 1)],
  }

  expect Grid.new(network).rank_outages() fails why and why.bus is none
  expect shed(network, []) == ([0], 1e15)
}

test "a load that can only return after another has is put back by a second pass" {
  // Load 1 gives the MVAr that load 2 needs, and load 3 is too much for the line.
  network = narrow([
    town(1, 40.0, 0),
    Load { ..town(1, 1.0, 1), mvar: -30.0 },
    Load { ..town(1, 1.0, 2), mvar: 50.0 },
    town(1, 30.0, 3),
  ])
  expect shed(network, [:disconnect_load(1)]) == ([2, 3], 31.0)
  expect shed(network, []) == ([3], 30.0)
}

test "of two loads that could each return, the one that was shed later does" {
  loads = [town(1, 40.0, 0), town(1, 15.0, 2), town(1, 15.0, 1), town(1, 30.0, Int.max_value())]
  expect shed(narrow(loads), []) == ([2, 3], 45.0)
}

test "a plant that can't cover the losses has no plan, unless its only load can be shed" {
  var network = Network {
    buses: [Bus {}, Bus { shunt_mvar: 100.0 }],
    branches: [Branch { ..line(0, 1), rating_mva: 500.0 }],
    generators: [Generator { ..plant_between(0.0, 0.5), min_mvar: -500.0, max_mvar: 500.0 }],
    loads: [town(1, 5.0, 0)],
  }

  var grid = Grid.new(network)
  message = "No solution was found for the part of the grid with bus 0: "
    + "its generators can't even cover the losses."
  expect grid.solve() fails why and why.reason is :mw_limits and why.message() == message
  expect shed(network, []) fails NoPlan { bus: 0 }

  network.loads[0].shed_order = 1
  plan = Grid.new(network).plan_shedding([])
  expect plan.loads == [0] and plan.shed_mw == 5.0
  expect plan.solution.buses.all(bus => not bus.is_live)
}

// Buses 1 to 3 each have a strong line, and then one that can't carry 70 MW alone.
fn spokes() -> Network {
  Network {
    buses: List.filled(4, Bus {}),
    branches: List.filled_by(6, i => Branch {
      ..lossless(0, 1 + i / 2),
      reactance: [0.2, 0.8][i % 2],
    }),
    generators: [Generator { ..midsize_plant(0), max_mw: 400.0 }],
    loads: [
      town(1, 30.0, 0),
      town(1, 40.0, 1),
      town(2, 20.0, 0),
      town(2, 50.0, 1),
      town(3, 70.0, 0),
    ],
  }
}

// The three outages that have no solution.
fn worst_of(network: Network) -> List<(Int, F64?)> {
  outages = Grid.new(network).rank_outages()
  expect outages[..3].all(outage => outage.severity is :unsolved and outage.impact is none)
  expect outages[3..].all(outage => outage.severity is not :unsolved and outage.shed_mw is none)
  outages[..3].map(outage => (outage.branch, outage.shed_mw))
}

test "unsolved outages with no plan come first, and then those that shed the most" {
  var network = spokes()
  expect worst_of(network) == [(4, none), (2, 50.0), (0, 40.0)]
  for edit load in network.loads { load.shed_order = 0 }
  expect worst_of(network) == [(0, none), (2, none), (4, none)]
}

test "plans that shed the same, to the kilowatt, are ranked by branch" {
  var network = spokes()
  network.loads[3].mw = 50.0004
  network.loads[1].mw = 49.9996
  expect worst_of(network) == [(4, none), (0, 49.9996), (2, 50.0004)]
  network.loads[3].mw = 50.0006
  expect worst_of(network) == [(4, none), (2, 50.0006), (0, 49.9996)]
}

test "a plan that sheds only MVAr isn't ranked as having no plan" {
  var network = spokes()
  network.loads[1] = Load { ..town(1, 0.0, 1), mvar: 30.0 }
  network.buses[1].min_voltage = 0.9
  expect worst_of(network) == [(4, none), (2, 50.0), (0, 0.0)]
}

test "there can be a plan while the live grid has no solution" {
  var grid = Grid.new(spokes())
  grid.apply([:open_branch(0)])
  expect grid.solve() fails _
  plan = grid.plan_shedding([])
  expect plan.loads == [1] and plan.solution.buses[1].voltage.is_near(0.9688, 0.00005)
}
