import ./src/actions { Demand }
import ./src/samples { feeder, ieee_14, substation }

test "an invalid network gives no grid" {
  expect Grid.new(feeder(-1.0, 0.0)) fails Invalid { flaw: :bad_demand, .. }
}

test "if one action is refused, none is taken" {
  var grid = Grid.new(ieee_14())
  expect grid.apply([:open_branch(0), :open_branch(99)]) fails Invalid { index: 99, .. }
  expect grid.snapshot() == ieee_14()
}

test "opening a line shifts its load to its neighbor, and closing it shifts it back" {
  var grid = Grid.new(ieee_14())
  before = grid.solve()
  both_mw = before.branches[0].at_from.mw + before.branches[1].at_from.mw
  grid.apply([:open_branch(1)])
  after = grid.solve()
  expect after.branches[1].loading == 0.0 and after.branches[0].at_from.mw > both_mw
  grid.apply([:close_branch(1)])
  expect grid.solve() == before
}

test "a grid with no solution says so, and recovers when the cause is undone" {
  var grid = Grid.new(feeder(50.0, 10.0))
  before = grid.solve()
  grid.apply([:set_demand(Demand { load: 0, mw: 900.0, mvar: 0.0 })])
  expect grid.solve() fails NoSolution { reason: :diverged, .. }
  grid.apply([:set_demand(Demand { load: 0, mw: 50.0, mvar: 10.0 })])
  expect grid.solve() == before
}

test "solving moves the live taps, and a preview doesn't" {
  var grid = Grid.new(substation(50.0, 30.0))
  before = grid.solve()
  standing = grid.snapshot()
  expect standing.branches[0].transformer?.position == 5

  heat = Action.set_demand(Demand { load: 0, mw: 90.0, mvar: 60.0 })
  previewed = grid.preview([heat])
  expect previewed.branches[0].tap_position > 5
  expect grid.snapshot() == standing and grid.solve() == before

  grid.apply([heat])
  expect grid.solve() == previewed
}
