// Finds the islands that a shedding plan still has to save.
//
// Both functions say of each bus whether its island is in trouble.

import ./islands
import ./margins { demand_margin_mw, is_low, is_overloaded }
import ./network { Network }
import ./rules
import ./solution { NoSolution, Solution }

// The islands that a failure doesn't name have no numbers to be judged by.
pub fn in_failure(network: Network, why: NoSolution) -> List<Bool> {
  proved require rules.is_valid(network)

  bus = why.bus else return List.filled(network.buses.size, true)
  numbers = islands.number_buses(network)
  numbers.map(island => island == numbers[bus])
}

// `shed` has the loads that the plan has switched off in `network`.
pub fn in_solution(network: Network, shed: [Int], solution: Solution) -> List<Bool> {
  proved require rules.is_valid(network), rules.fits(network, solution)

  claim result.size == solution.buses.size
  claim every i, bus in solution.buses {
    result[i] == rules.is_in_trouble(network, shed, solution, bus)
  }

  beyond_limits = islands_beyond_limits(network, solution)
  left_dark = islands_left_dark(network, shed, solution)
  lacking_mw = lacking_mw_by_island(network, solution)
  solution.buses.map(bus => {
    is_short = bus.is_live and not (lacking_mw.get(bus.island) else 0.0) <= demand_margin_mw
    is_short or beyond_limits.has(bus.island) or left_dark.has(bus.island)
  })
}

// High voltage doesn't count, since shedding would only raise it.
fn islands_beyond_limits(network: Network, solution: Solution) -> Set<Int> {
  proved require rules.is_valid(network), rules.fits(network, solution)

  claim every island: Int {
    result.has(island)
      == (rules.has_overload(network, solution, island)
        or rules.has_low_voltage(network, solution, island))
  }

  var found = Set<Int>()
  for i, branch in network.branches {
    invariant every island: Int {
      found.has(island) == any j in 0..i {
        rules.is_on(solution, network.branches[j].from, island)
          and is_overloaded(solution.branches[j])
      }
    }

    if is_overloaded(solution.branches[i]) { found.add(solution.buses[branch.from].island) }
  }

  for i, bus in solution.buses {
    invariant every island: Int {
      found.has(island)
        == (rules.has_overload(network, solution, island) or any j in 0..i {
          solution.buses[j].island == island and is_low(network.buses[j], solution.buses[j])
        })
    }

    if is_low(network.buses[i], bus) { found.add(bus.island) }
  }

  found
}

// Those that are dark, and have both a shed load and a connected one.
fn islands_left_dark(network: Network, shed: [Int], solution: Solution) -> Set<Int> {
  proved require rules.is_valid(network), rules.fits(network, solution)

  claim every island: Int {
    result.has(island)
      == (rules.has_shed_load(network, shed, solution, island)
        and rules.has_dark_load(network, solution, island))
  }

  var shed_from = Set<Int>()
  for i, load in shed {
    invariant every island: Int {
      shed_from.has(island) == rules.has_shed_load(network, shed[..i], solution, island)
    }

    shed_from.add(solution.buses[network.loads[load].bus].island)
  }

  var dark = Set<Int>()
  for i, load in network.loads {
    invariant every island: Int {
      dark.has(island) == any town in network.loads[..i] {
        rules.is_on(solution, town.bus, island)
          and not town.is_off
          and not solution.buses[town.bus].is_live
      }
    }

    bus = solution.buses[load.bus]
    if not load.is_off and not bus.is_live { dark.add(bus.island) }
  }

  dark.intersection(shed_from)
}

// What each island's connected loads want, and don't get.
fn lacking_mw_by_island(network: Network, solution: Solution) -> Map<Int, F64> {
  proved require rules.is_valid(network), rules.fits(network, solution)

  claim every island: Int {
    identical(result.get(island) else 0.0, rules.lacking_mw(network.loads, solution, island))
  }

  var totals = Map<Int, F64>()
  for i, load in network.loads {
    if load.is_off { continue }
    totals.get_or_insert(solution.buses[load.bus].island, 0.0) += load.mw - solution.served[i].mw
  }

  totals
}
