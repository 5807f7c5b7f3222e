import ./flow
import ./network { Bus, Load }
import ./samples { huge_plant, line }

// Buses 0 and 2 are one island, with loads 0 and 2. Buses 1 and 3 are another, with loads 1 and 3.
fn two_islands() -> Network {
  Network {
    buses: List.filled(4, Bus {}),
    branches: [line(0, 2), line(1, 3)],
    generators: [huge_plant(0), huge_plant(1)],
    loads: [2, 3, 2, 3].map(bus => Load { bus, mw: 10.0, mvar: 0.0 }),
  }
}

const neither: List<Bool> = [false, false, false, false]
const second: List<Bool> = [false, true, false, true]

test "a failure troubles the island that it names, or all of them if it names no bus" {
  expect in_failure(two_islands(), NoSolution { reason: :diverged, bus: 1 }) == second
  expect in_failure(two_islands(), NoSolution { reason: :failed_check }) == List.filled(4, true)
}

test "an overload or a low voltage troubles its own island, once it's past the margin" {
  (excess, expected) = each((0.000009, neither), (0.000011, second), (F64.nan(), second))
  var solution = flow.solve(two_islands())
  if each(true, false) {
    solution.branches[1].loading = 1.0 + excess
  } else {
    solution.buses[3].voltage = 0.95 - excess
  }

  expect in_solution(two_islands(), [], solution) == expected
}

test "high voltage isn't trouble" {
  var solution = flow.solve(two_islands())
  solution.buses[3].voltage = 1.5
  expect in_solution(two_islands(), [], solution) == neither
}

test "what loads lack adds up over an island, and not over the grid" {
  var solution = flow.solve(two_islands())
  for load in [0, 1] { solution.served[load].mw -= 0.0006 }
  expect in_solution(two_islands(), [], solution) == neither
  solution.served[3].mw -= 0.0006
  expect in_solution(two_islands(), [], solution) == second
}

test "a dark island is only in trouble with both a shed load and a connected one" {
  var network = two_islands()
  network.generators[1].is_off = true
  network.loads[3].mw = each(0.0, 10.0)
  for load in [0, 1] { network.loads[load].is_off = true }
  expect in_solution(network, [0], flow.solve(network)) == neither
  expect in_solution(network, [1], flow.solve(network)) == second
  network.loads[3].is_off = true
  expect in_solution(network, [1], flow.solve(network)) == neither
}
