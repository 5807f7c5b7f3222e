// How outages are judged. `before` is the live grid's solution, and `after` is an outage's.

part of rules

// The network with one branch open, and nothing else changed.
pub spec fn without(network: Network, branch: Int) -> Network {
  after_one(network, :open_branch(branch)) else network
}

// Every closed branch is there once, and nothing else is.
pub spec fn is_complete(network: Network, outages: [Outage]) -> Bool {
  (every outage in outages { 0 <= outage.branch < network.branches.size })
    and every index, branch in network.branches {
      outages.count(outage => outage.branch == index) == if branch.is_open { 0 } else { 1 }
    }
}

// None of the numbers that it's sorted by is NaN.
pub spec fn is_comparable(outage: Outage) -> Bool {
  impact =
    outage.impact else return outage.severity is :unsolved and (outage.shed_mw else 0.0) >= 0.0
  outage.severity is not :unsolved
    and impact.lost_mw >= 0.0
    and impact.stress >= 0.0
    and (impact.highest_loading?.value else 0.0) >= 0.0
}

// Each outage is worse than all that follow it.
pub spec fn is_worst_first(outages: [Outage]) -> Bool {
  every j, later in outages {
    every i in 0..j { is_worse(outages[i], later) }
  }
}

// By severity, then lost demand to 3 decimal places, stress to 4 and highest loading to 5. A tie
// goes to the earlier branch.
pub spec fn is_worse(a: Outage, b: Outage) -> Bool {
  if a.severity != b.severity { return gravity(a.severity) > gravity(b.severity) }
  first = a.impact else return is_harder_to_save(a, b)
  second = b.impact else return is_harder_to_save(a, b)
  kilowatts = ((first.lost_mw * 1e3).round(), (second.lost_mw * 1e3).round())
  if kilowatts.0 != kilowatts.1 { return kilowatts.0 > kilowatts.1 }
  stresses = ((first.stress * 1e4).round(), (second.stress * 1e4).round())
  if stresses.0 != stresses.1 { return stresses.0 > stresses.1 }
  loadings = (
    ((first.highest_loading?.value else 0.0) * 1e5).round(),
    ((second.highest_loading?.value else 0.0) * 1e5).round(),
  )
  if loadings.0 != loadings.1 { return loadings.0 > loadings.1 }
  a.branch < b.branch
}

// Of two unsolved outages, one with no plan is worse. Then they go by shed MW to 3 decimal places.
spec fn is_harder_to_save(a: Outage, b: Outage) -> Bool {
  first = a.shed_mw else return b.shed_mw is not none or a.branch < b.branch
  second = b.shed_mw else return false
  kilowatts = ((first * 1e3).round(), (second * 1e3).round())
  if kilowatts.0 != kilowatts.1 { kilowatts.0 > kilowatts.1 } else { a.branch < b.branch }
}

// It doesn't go by the order in which the severities are declared, as the code does.
spec fn gravity(severity: Severity) -> Int {
  match severity {
    :unsolved => 4
    :loses_demand => 3
    :beyond_limits => 2
    :isolates => 1
    :harmless => 0
  }
}

// The outage is judged by the network with its branch open, once the taps have come to rest.
pub spec fn is_judged_by_trial(outage: Outage, network: Network, before: Solution) -> Bool {
  opaque

  trial = without(network, outage.branch)
  if not is_valid(trial) { return false }
  if taps.settle(trial) returns settled {
    is_fair(outage, network, before, settled.solution) and has_solutions_ahead(trial)
  } else {
    taps.settle(trial) fails _ and is_fair(outage, network, before, none)
  }
}

// Only an unsolved outage has a `shed_mw`, which is that of the plan with its branch open.
pub spec fn reports_its_plan(outage: Outage, network: Network) -> Bool {
  if outage.severity is not :unsolved { return outage.shed_mw is none }
  is_planned_mw(outage.shed_mw, without(network, outage.branch))
}

pub spec fn is_planned_mw(shed_mw: F64?, trial: Network) -> Bool {
  opaque

  is_valid(trial)
    and (if shedding.plan(trial) returns plan { identical(shed_mw, plan.shed_mw) })
    and if shedding.plan(trial) fails _ { shed_mw is none }
}

// An outage is blamed for the harm that it does, and for no other.
pub spec fn is_fair(outage: Outage, network: Network, before: Solution, found: Solution?) -> Bool {
  opaque

  after = found else return outage.severity is :unsolved and outage.impact is none
  impact = outage.impact else return false
  if not has_true_readings(impact, network, after) { return false }
  is_within_limits = keeps_within_limits(network, after)
  if is_within_limits and impact.stress != 0.0 { return false }
  if loses_demand(network, before, after) {
    return outage.severity is :loses_demand and identical(impact.lost_mw, lost_mw(before, after))
  }

  impact.lost_mw == 0.0 and match outage.severity {
    :unsolved | :loses_demand => false
    :beyond_limits => not is_within_limits
    :isolates => is_within_limits and not cuts_nothing_off(network, outage.branch, before, after)
    :harmless => is_within_limits and cuts_nothing_off(network, outage.branch, before, after)
  }
}

// What the loads lose in all. One load's gain doesn't offset another's loss.
pub spec fn lost_mw(before: Solution, after: Solution) -> F64 {
  range_list(0, before.served.size).sum(i => {
    max(before.served[i].mw - (after.served.get(i)?.mw else 0.0), 0.0)
  })
}

pub spec fn serves_finite_mw(solution: Solution) -> Bool {
  every power in solution.served { power.mw.is_finite() }
}

// A connected town goes dark, whatever it wants, or the loads lose more than a kilowatt in all.
pub spec fn loses_demand(network: Network, before: Solution, after: Solution) -> Bool {
  lost_mw(before, after) > 0.001 or any load in network.loads {
    not load.is_off and is_live(before, load.bus) and not is_live(after, load.bus)
  }
}

// No live bus is more than 0.00001 per unit beyond a limit, and no loading is above 1.00001.
pub spec fn keeps_within_limits(network: Network, solution: Solution) -> Bool {
  solution.buses.size == network.buses.size
    and (every i, bus in solution.buses {
      limits = network.buses[i]
      if bus.is_live {
        limits.min_voltage - 0.00001 <= bus.voltage <= limits.max_voltage + 0.00001
      }
    })
    and every branch in solution.branches { branch.loading <= 1.00001 }
}

// After losing the branch, no bus that was live is dark, and if the branch was live, its ends are
// still connected some other way.
pub spec fn cuts_nothing_off(
  network: Network,
  branch: Int,
  before: Solution,
  after: Solution,
) -> Bool {
  lost = network.branches.get(branch) else return false
  (every bus in 0..network.buses.size {
    if is_live(before, bus) { is_live(after, bus) }
  })
    and if is_live(before, lost.from) {
      are_connected(without(network, branch), lost.from, lost.to)
    }
}

// The next two are the harm that must never be played down. They look only at the network's
// branches and generators, and not at what the solver made of the outage.

// A town that's live now would have no path to any generator that's switched on and can make MW.
pub spec fn strands_a_town(network: Network, branch: Int, now: Solution) -> Bool {
  opaque

  any town in network.loads {
    not town.is_off and is_live(now, town.bus) and every unit in network.generators {
      unit.is_off
        or unit.max_mw <= 0.0
        or not are_connected(without(network, branch), unit.bus, town.bus)
    }
  }
}

// A bus that's live now would lose its last path to some other bus.
pub spec fn separates_live_buses(network: Network, branch: Int, now: Solution) -> Bool {
  opaque

  any a in 0..network.buses.size {
    is_live(now, a) and any b in 0..network.buses.size {
      are_connected(network, a, b) and not are_connected(without(network, branch), a, b)
    }
  }
}

pub spec fn is_taken_seriously(outage: Outage, network: Network, now: Solution) -> Bool {
  (if strands_a_town(network, outage.branch, now) { outage.severity is :unsolved | :loses_demand })
    and if separates_live_buses(network, outage.branch, now) { outage.severity is not :harmless }
}

// If losing a branch separates two buses, it separates its own ends.
pub proof fn only_a_last_path_separates(network: Network, branch: Int, now: Solution) {
  require is_valid(network), has_true_connections(network, now), 0 <= branch < network.branches.size

  spec lost = network.branches[branch]
  claim if separates_live_buses(network, branch, now) {
    is_live(now, lost.from) and not are_connected(without(network, branch), lost.from, lost.to)
  }

  prove every a in 0..network.buses.size {
    every b in 0..network.buses.size {
      if are_connected(network, a, b) and not are_connected(without(network, branch), a, b) {
        are_connected(network, a, lost.from)
          and not are_connected(without(network, branch), lost.from, lost.to)
      }
    }
  } by {
    lost_path_went_through(
      network,
      branch,
      a,
      b,
      now.buses.map(bus => bus.island == now.buses[a].island),
    )
  }
}

// `reached` marks the buses that `a` is connected to.
proof fn lost_path_went_through(network: Network, branch: Int, a: Int, b: Int, reached: [Bool]) {
  require is_valid(network), 0 <= branch < network.branches.size
  require 0 <= a < network.buses.size,
    0 <= b < network.buses.size,
    reached.size == network.buses.size
  require every bus in 0..reached.size { reached[bus] == are_connected(network, a, bus) }
  require are_connected(network, a, b)

  spec lost = network.branches[branch]
  spec reduced = without(network, branch)
  claim if are_connected(reduced, lost.from, lost.to) { are_connected(reduced, a, b) }
  claim if not are_connected(network, a, lost.from) { are_connected(reduced, a, b) }

  prove every sides: List<Bool> {
    if is_division(reduced, sides) and not reached[lost.from] { sides.get(a) == sides.get(b) }
  } by {
    prove is_division(network, range_list(0, reached.size).map(bus => reached[bus] and sides[bus]))
  }
}
