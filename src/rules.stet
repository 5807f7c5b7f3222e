// The terms that the claims are written in. They come from NOTES.md's rules, and call nothing of
// the code that they judge. A term may call the layer below that code, as those for plans call
// `taps.settle` to say what a preview gives.

part rules/branches, rules/connections, rules/impact, rules/partners, rules/plans
part rules/ranking, rules/stepping, rules/switching, rules/validity

import ./actions { Action, Demand, Schedule, TapSetting }
import ./flow
import ./network { Branch, Bus, Generator, Invalid, Load, Network, Transformer }
import ./outages { Impact, Outage, Reading, Severity }
import ./shedding { Plan }
import ./solution {
  BranchResult, BusResult, GeneratorResult, NoSolution, Power, Solution, TapState,
}
import ./taps

// All that a solution promises about its network.
pub spec fn is_solution(network: Network, solution: Solution) -> Bool {
  is_solution_at_any_voltage(network, solution) and keeps_voltage_up(solution)
}

// All of that but the floor, which is judged last.
pub spec fn is_solution_at_any_voltage(network: Network, solution: Solution) -> Bool {
  fits(network, solution)
    and adds_up(network, solution)
    and respects_limits(network.generators, solution)
    and pulls_together(network.generators, solution)
    and respects_demand(network, solution)
    and has_true_connections(network, solution)
    and describes_branches(network, solution)
}

// No live bus is below 0.5 per unit.
pub spec fn keeps_voltage_up(solution: Solution) -> Bool {
  every bus in solution.buses {
    if bus.is_live { bus.voltage >= 0.5 }
  }
}

// Power adds up to within a kilowatt, in total and at every bus, and the totals are what the lists
// add up to.
pub spec fn adds_up(network: Network, solution: Solution) -> Bool {
  opaque

  balances_in_total(solution)
    and has_true_totals(network, solution)
    and balances_at_every_bus(network, solution)
}

pub spec fn balances_in_total(solution: Solution) -> Bool {
  (solution.generation_mw - solution.served_mw - solution.loss_mw).abs() <= 0.001
}

pub spec fn has_true_totals(network: Network, solution: Solution) -> Bool {
  demand_mw = network.loads.sum(load => if load.is_off { 0.0 } else { load.mw })
  identical(solution.generation_mw, solution.generators.sum(unit => unit.output.mw))
    and identical(solution.served_mw, solution.served.sum(power => power.mw))
    and identical(solution.loss_mw, solution.branches.sum(flow => flow.at_from.mw + flow.at_to.mw))
    and identical(solution.unserved_mw, demand_mw - solution.served_mw)
}

// What a bus's generators and capacitors supply is what its loads and branches take.
pub spec fn balances_at_every_bus(network: Network, solution: Solution) -> Bool {
  fits(network, solution) and every bus, found in solution.buses {
    made = total_at(
      bus,
      network.generators.map(unit => unit.bus),
      solution.generators.map(unit => unit.output),
    )
    used = total_at(bus, network.loads.map(load => load.bus), solution.served)
    at_from = total_at(
      bus,
      network.branches.map(line => line.from),
      solution.branches.map(flow => flow.at_from),
    )
    at_to = total_at(
      bus,
      network.branches.map(line => line.to),
      solution.branches.map(flow => flow.at_to),
    )
    shunt_mvar = network.buses[bus].shunt_mvar * (found.voltage * found.voltage)
    (made.mw - used.mw - at_from.mw - at_to.mw).abs() <= 0.001
      and (made.mvar - used.mvar - at_from.mvar - at_to.mvar + shunt_mvar).abs() <= 0.001
  }
}

// Adds up the powers that are at `bus`, where `powers[i]` is at `buses[i]`.
pub spec fn total_at(bus: Int, buses: [Int], powers: [Power]) -> Power {
  last = buses.size - 1
  if last < 0 or last >= powers.size { return Power {} }
  rest = total_at(bus, buses[..last], powers)
  if buses[last] != bus { return rest }
  Power { mw: rest.mw + powers[last].mw, mvar: rest.mvar + powers[last].mvar }
}

// Each generator either makes nothing, or is switched on and within its limits.
pub spec fn respects_limits(generators: [Generator], solution: Solution) -> Bool {
  solution.generators.size == generators.size and every i, unit in generators {
    found = solution.generators[i]
    if found.state is :off | :tripped {
      found.output.mw == 0.0 and found.output.mvar == 0.0
    } else {
      not unit.is_off
        and unit.min_mw <= found.output.mw <= unit.max_mw
        and unit.min_mvar <= found.output.mvar <= unit.max_mvar
    }
  }
}

// Of two generators at one bus whose ranges both include 0, one never gives MVAr while the other
// absorbs it.
pub spec fn pulls_together(generators: [Generator], solution: Solution) -> Bool {
  solution.generators.size == generators.size and every i, a in generators {
    every j, b in generators {
      if a.bus == b.bus and a.min_mvar <= 0.0 <= a.max_mvar and b.min_mvar <= 0.0 <= b.max_mvar {
        not (solution.generators[i].output.mvar > 0.0 and solution.generators[j].output.mvar < 0.0)
      }
    }
  }
}

pub spec fn fits(network: Network, solution: Solution) -> Bool {
  solution.buses.size == network.buses.size
    and solution.branches.size == network.branches.size
    and solution.generators.size == network.generators.size
    and solution.served.size == network.loads.size
}

// Nothing differs but the positions of automatic taps, and none of those has left its range.
pub spec fn only_taps_moved(before: Network, after: Network) -> Bool {
  identical(after, Network { ..before, branches: after.branches })
    and after.branches.size == before.branches.size
    and every i, branch in before.branches { only_tap_moved(branch, after.branches[i]) }
}

pub spec fn only_tap_moved(before: Branch, after: Branch) -> Bool {
  tap = before.transformer else return identical(after, before)
  moved = after.transformer else return false
  may_move_to(before, moved.position) and identical(after, Branch {
    ..before,
    transformer: Transformer { ..tap, position: moved.position },
  })
}

pub spec fn may_move_to(branch: Branch, position: i8) -> Bool {
  tap = branch.transformer else return true
  is_allowed = tap.min_position <= position <= tap.max_position
  was_allowed = tap.min_position <= tap.position <= tap.max_position
  position == tap.position or (tap.is_automatic and (is_allowed or not was_allowed))
}
