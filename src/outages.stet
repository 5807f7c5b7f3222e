// Tries losing each closed branch in turn, and ranks the consequences.

part outages/harm, outages/order

import ./margins { demand_margin_mw, is_outside, is_overloaded }
import ./network { Network }
import ./rules
import ./shedding
import ./solution { BranchResult, BusResult, NoSolution, Solution }
import ./taps

// An outage has the first of these that applies, and they're ranked in this order.
pub type Severity =
  | unsolved
  // A connected town goes dark, or the loads lose more than 0.001 MW in all.
  | loses_demand
  // Afterward some loading is above 1.00001, or some voltage is more than 0.00001 beyond a limit.
  | beyond_limits
  // Part of the grid is separated or goes dark, though no demand is lost.
  | isolates
  | harmless

// The grid after an outage, once its taps have come to rest.
pub data Impact {
  // Demand that's served now, and wouldn't be. It's 0 unless the severity is `loses_demand`.
  lost_mw: F64,
  // The overloads and bad voltages, weighed together. It's 0 if there are none.
  stress: F64,
  // It's none if no branch carries anything.
  highest_loading: Reading?,
  // It's none if every bus is dark.
  lowest_voltage: Reading?,
}

// A value, and the position of the branch or the bus that has it.
pub data Reading { index: Int, value: F64 }

pub data Outage {
  branch: Int,
  severity: Severity,
  // An unsolved outage has none, since zeros would make it look harmless.
  impact: Impact?,
  // What the plan for an unsolved outage sheds. It's none if there's no plan, and for any other
  // outage.
  shed_mw: F64? = none,
}

// Returns the worst first.
pub fn rank(network: Network) -> List<Outage> fails NoSolution {
  proved require rules.is_valid(network)

  claim succeeds == (taps.settle(network) succeeds)
  claim if succeeds { rules.is_complete(network, result) }

  claim if succeeds { rules.is_worst_first(result) }
  claim if succeeds {
    now = taps.settle(network).solution
    every outage in result { rules.is_judged_by_trial(outage, network, now) }
  }

  claim if succeeds {
    now = taps.settle(network).solution
    every outage in result { rules.is_taken_seriously(outage, network, now) }
  }

  claim if succeeds {
    every outage in result { rules.reports_its_plan(outage, network) }
  }

  before = taps.settle(network).solution
  var outages = List<Outage>()
  for index, branch in network.branches {
    invariant every outage in outages { 0 <= outage.branch < index }

    // Each closed branch so far has been tried once.
    invariant every i in 0..index {
      outages.count(outage => outage.branch == i) == if network.branches[i].is_open { 0 } else { 1 }
    }

    // Each has been judged fairly.
    invariant every outage in outages { rules.is_judged_by_trial(outage, network, before) }

    // None that cuts off a town is harmless.
    invariant every outage in outages { rules.is_taken_seriously(outage, network, before) }

    // Each unsolved one has its plan's MW.
    invariant every outage in outages { rules.reports_its_plan(outage, network) }

    // They're ready to be sorted.
    invariant every outage in outages { rules.is_comparable(outage) }

    // They're in order of branch, so none is there twice.
    invariant every j, later in outages {
      every i in 0..j { outages[i].branch < later.branch }
    }

    if not branch.is_open { outages.push(try_outage(network, before, index)) }
  }

  sort_worst_first(edit outages)
  outages
}

fn try_outage(network: Network, before: Solution, branch: Int) -> Outage {
  proved require rules.is_valid(network), rules.fits(network, before)
  proved require rules.has_true_connections(network, before), 0 <= branch < network.branches.size
  proved require rules.serves_finite_mw(before)

  claim result.branch == branch and rules.is_comparable(result)
  claim rules.is_taken_seriously(result, network, before)
  claim rules.is_judged_by_trial(result, network, before)
  claim rules.reports_its_plan(result, network)

  after = solve_without(network, branch) else {
    shed_mw = shed_mw_without(network, branch)
    return Outage { branch, severity: :unsolved, impact: none, shed_mw }
  }

  proof rules.only_a_last_path_separates(network, branch, before)
  Harm { severity, impact } = harm_of(network, branch, before, after)
  Outage { branch, severity, impact }
}

fn solve_without(network: Network, branch: Int) -> Solution? {
  proved require rules.is_valid(network)

  claim if result is some(solution) {
    rules.fits(network, solution) and rules.serves_finite_mw(solution)
  }

  claim if result is some(solution) {
    rules.has_true_connections(rules.without(network, branch), solution)
  }

  claim if result is some(solution) {
    identical(solution, taps.settle(rules.without(network, branch)).solution)
  }

  claim if result is none { taps.settle(rules.without(network, branch)) fails _ }

  settled = taps.settle(opened(network, branch)) catch _ { return none }
  settled.solution
}

// What the plan for an unsolved outage sheds, if there is one.
fn shed_mw_without(network: Network, branch: Int) -> F64? {
  proved require rules.is_valid(network)
  proved require taps.settle(rules.without(network, branch)) fails _

  claim rules.is_planned_mw(result, rules.without(network, branch))
  claim if result is some(mw) { mw >= 0.0 }

  // With nothing to shed, planning would only repeat the solve that has just failed.
  if not network.loads.any(shedding.can_shed) { return none }
  plan = shedding.plan(opened(network, branch)) catch _ { return none }
  plan.shed_mw
}

fn opened(network: Network, branch: Int) -> Network {
  claim identical(result, rules.without(network, branch))

  var reduced = copy network
  reduced.branches[branch].is_open = true
  reduced
}
