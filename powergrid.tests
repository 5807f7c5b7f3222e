import ./src/samples { empty_network, feeder, ieee_14, set_demand, substation }

test "opening a line shifts its load to its neighbor, and closing it shifts it back" {
  var grid = Grid.new(ieee_14())
  before = grid.solve()
  both_mw = before.branches[0].at_from.mw + before.branches[1].at_from.mw
  grid.apply([:open_branch(1)])
  after = grid.solve()
  expect after.branches[1].loading == 0.0 and after.branches[0].at_from.mw > both_mw
  grid.apply([:close_branch(1)])
  expect grid.solve() == before
}

test "a grid with no solution says so, and recovers when the cause is undone" {
  var grid = Grid.new(feeder(50.0, 10.0))
  before = grid.solve()
  grid.apply([set_demand(0, 900.0)])
  expect grid.solve() fails NoSolution { reason: :diverged, .. }
  grid.apply([set_demand(0, 50.0, 10.0)])
  expect grid.solve() == before
}

test "solving moves the live taps, and a preview doesn't" {
  var grid = Grid.new(substation(50.0, 30.0))
  before = grid.solve()
  standing = grid.snapshot()
  expect standing.branches[0].transformer?.position == 5

  heat = set_demand(0, 90.0, 60.0)
  previewed = grid.preview([heat])
  expect previewed.branches[0].tap_position > 5
  expect grid.snapshot() == standing and grid.solve() == before

  grid.apply([heat])
  expect grid.solve() == previewed
}

test "an extreme number is refused, solved or said to have no solution, and never panics" {
  extreme = each(0.0, 5e-324, 1e-300, 1e-12, 1e12, 1e150, F64.max_value()) * each(1.0, -1.0)
  var network = substation(50.0, 10.0)
  edit tap = network.branches[0].transformer else panic("a substation has a transformer")
  match each(0..14) {
    0 => tap.ratio = extreme
    1 => tap.step = extreme
    2 => tap.target_voltage = extreme
    3 => network.base_mva = extreme
    4 => network.buses[1].shunt_mvar = extreme
    5 => network.branches[0].resistance = extreme
    6 => network.branches[0].reactance = extreme
    7 => network.branches[0].charging = extreme
    8 => network.branches[0].rating_mva = extreme
    9 => network.generators[0].max_mw = extreme
    10 => network.generators[0].max_mvar = extreme
    11 => network.generators[0].target_voltage = extreme
    12 => network.loads[0].mw = extreme
    else => network.loads[0].mvar = extreme
  }

  var grid = Grid.new(network) catch _ { return }
  solution = grid.solve() catch _ { return }
  expect solution.buses.all(bus => bus.voltage.is_finite() and bus.angle_degrees.is_finite())
  expect grid.rank_outages().size == 1
}

test "a huge number can stand for a generator with no limits" {
  var network = feeder(50.0, 10.0)
  edit generator = network.generators[0]
  (generator.min_mvar, generator.max_mvar, generator.max_mw) = (-1e150, 1e150, 1e150)
  expect Grid.new(network).preview([]) == Grid.new(feeder(50.0, 10.0)).preview([])
}

test "an empty network has an empty solution" {
  var grid = Grid.new(empty_network())
  expect grid.solve().generation_mw == 0.0 and grid.rank_outages().is_empty()
}

test "a snapshot keeps each shed_order, whatever is done to the load" {
  var network = ieee_14()
  network.loads[1].shed_order = Int.max_value()
  var grid = Grid.new(network)
  grid.apply([:disconnect_load(1), set_demand(1, 5.0, 1.0)])
  _ = grid.solve()
  expect grid.snapshot().loads[..2].map(load => load.shed_order) == [0, Int.max_value()]
}
