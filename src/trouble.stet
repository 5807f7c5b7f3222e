// Finds the islands that a shedding plan still has to save.
//
// Both functions say of each bus whether its island is in trouble.

import ./islands
import ./margins { demand_margin_mw, is_low, is_overloaded }
import ./network { Network }
import ./rules
import ./solution { NoSolution, Solution }

// The islands that a failure doesn't name have no numbers to be judged by.
pub fn in_failure(network: Network, why: NoSolution) -> List<Bool> {
  proved require rules.is_valid(network)

  bus = why.bus else return List.filled(network.buses.size, true)
  numbers = islands.number_buses(network)
  numbers.map(island => island == numbers[bus])
}

// `shed` has the loads that the plan has switched off in `network`.
pub fn in_solution(network: Network, shed: [Int], solution: Solution) -> List<Bool> {
  beyond_limits = islands_beyond_limits(network, solution)
  left_dark = islands_left_dark(network, shed, solution)
  lacking_mw = lacking_mw_by_island(network, solution)
  solution.buses.map(bus => {
    is_short = bus.is_live and not (lacking_mw.get(bus.island) else 0.0) <= demand_margin_mw
    is_short or beyond_limits.has(bus.island) or left_dark.has(bus.island)
  })
}

// High voltage doesn't count, since shedding would only raise it.
fn islands_beyond_limits(network: Network, solution: Solution) -> Set<Int> {
  var found = Set<Int>()
  for i, branch in network.branches {
    if is_overloaded(solution.branches[i]) { found.add(solution.buses[branch.from].island) }
  }

  for i, bus in solution.buses {
    if is_low(network.buses[i], bus) { found.add(bus.island) }
  }

  found
}

// Those that are dark, and have both a shed load and a connected one.
fn islands_left_dark(network: Network, shed: [Int], solution: Solution) -> Set<Int> {
  var shed_from = Set<Int>(), found = Set<Int>()
  for load in shed {
    shed_from.add(solution.buses[network.loads[load].bus].island)
  }

  for load in network.loads {
    bus = solution.buses[load.bus]
    if not load.is_off and not bus.is_live and shed_from.has(bus.island) { found.add(bus.island) }
  }

  found
}

// What each island's connected loads want, and don't get.
fn lacking_mw_by_island(network: Network, solution: Solution) -> Map<Int, F64> {
  var totals = Map<Int, F64>()
  for i, load in network.loads {
    if load.is_off { continue }
    totals.get_or_insert(solution.buses[load.bus].island, 0.0) += load.mw - solution.served[i].mw
  }

  totals
}
