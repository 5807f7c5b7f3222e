// What the simulator sees when automatic taps step until there's no solution.

import ../powergrid { Grid }
import ../src/network { Bus, Generator, Load, Network, Transformer }
import ../src/samples { coarse_tap, lossless, midsize_plant, set_tap, severities }
import ../src/solution { NoSolution }

// Two lines and then two transformers lead from a plant to a city. Only branch 2's tap is
// automatic, so as it climbs, MVAr go around the pair, and the plant has to make them up.
fn city(max_mvar: F64, position: i8 = 3) -> Network {
  manual = Transformer { ..coarse_tap(0), is_automatic: false }
  Network {
    buses: List.filled(3, Bus {}),
    branches: [
      lossless(0, 1),
      lossless(0, 1),
      lossless(1, 2, coarse_tap(position)),
      lossless(1, 2, manual),
    ],
    generators: [Generator { ..midsize_plant(0), max_mvar, target_voltage: 1.02 }],
    loads: [Load { bus: 2, mw: 80.0, mvar: 40.0 }],
  }
}

test "an outage is unsolved if a tap would then climb until there's no solution" {
  var grid = Grid.new(city(56.0))
  solution = grid.solve()
  expect solution.branches[2].tap_position == 3
  expect solution.buses[2].voltage.is_near(0.9945, 0.00005)
  expect severities(grid.rank_outages())
    == [(0, :unsolved), (1, :unsolved), (2, :beyond_limits), (3, :harmless)]
}

test "a tap with no solution ahead of it isn't shown as holding a town on another island down" {
  var network = city(56.0, 6)
  network.branches[0].is_open = true
  network.buses.extend([Bus {}, Bus {}])
  network.branches.push(lossless(3, 4, coarse_tap(0)))
  network.generators.push(midsize_plant(3))
  network.loads.push(Load { bus: 4, mw: 80.0, mvar: 50.0 })
  var grid = Grid.new(network)
  expect grid.solve() fails NoSolution { reason: :tap_steps, bus: 0 }
  expect grid.snapshot() == network

  grid.apply([set_tap(2, 6)])
  solution = grid.solve()
  expect solution.branches[4].tap_position == 4
  expect solution.buses[4].voltage.is_near(0.9968, 0.00005)
}

test "taps that step until there's no solution are left where they were, and can be set by hand" {
  var grid = Grid.new(city(56.0))
  failure = NoSolution { reason: :tap_steps, bus: 0 }
  expect grid.preview([:open_branch(0)]) fails NoSolution(why) and why == failure
  grid.apply([:open_branch(0)])
  expect grid.solve() fails why and why == failure
  expect grid.rank_outages() fails why and why == failure
  expect grid.snapshot().branches[2].transformer?.position == 3

  grid.apply([set_tap(2, 6)])
  solution = grid.solve()
  expect solution.buses[2].voltage.is_near(0.9835, 0.00005)
  expect solution.generators[0].output.mvar.is_near(55.93, 0.005)

  // Before any tap has moved, the reason is the solver's own.
  grid.apply([set_tap(2, 7)])
  expect grid.solve() fails NoSolution { reason: :mvar_limits, bus: 0 }

  // With its partner out, it's released where it is.
  grid.apply([:open_branch(3), :release_tap(2), :close_branch(3)])
  expect grid.solve() fails NoSolution { reason: :mvar_limits, bus: 0 }

  // With its partner in, it starts from that one's 0, and climbs again.
  grid.apply([set_tap(2, 7), :release_tap(2)])
  expect grid.solve() fails why and why == failure
  expect grid.snapshot().branches[2].transformer?.position == 0
}

test "an outage is harmless if the plant has the MVAr for all of the tap's steps" {
  grid = Grid.new(city(60.0))
  ranked = severities(grid.rank_outages())
  expect ranked.has((0, :harmless)) and ranked.has((1, :harmless))
  solution = grid.preview([:open_branch(0)])
  expect solution.branches[2].tap_position == 8 and solution.branches[2].tap_state is :in_band
  expect solution.buses[2].voltage.is_near(0.9936, 0.00005)
  expect solution.generators[0].output.mvar.is_near(58.12, 0.005)
}
