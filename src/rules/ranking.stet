// How outages are judged. `before` is the live grid's solution, and `after` is an outage's.

part of rules

// The network with one branch open, and nothing else changed.
pub spec fn without(network: Network, branch: Int) -> Network {
  after_one(network, :open_branch(branch)) else network
}

// Every closed branch is there once, and nothing else is.
pub spec fn is_complete(network: Network, outages: [Outage]) -> Bool {
  (every outage in outages { 0 <= outage.branch < network.branches.size })
    and every index, branch in network.branches {
      outages.count(outage => outage.branch == index) == if branch.is_open { 0 } else { 1 }
    }
}

// An outage is blamed for the harm that it does, and for no other.
pub spec fn is_fair(outage: Outage, network: Network, before: Solution, found: Solution?) -> Bool {
  opaque

  after = found else return outage.severity is :unsolved and outage.impact is none
  impact = outage.impact else return false
  is_within_limits = keeps_within_limits(network, after)
  if is_within_limits and impact.stress != 0.0 { return false }
  if loses_demand(network, before, after) {
    return outage.severity is :loses_demand and identical(impact.lost_mw, lost_mw(before, after))
  }

  impact.lost_mw == 0.0 and match outage.severity {
    :unsolved | :loses_demand => false
    :beyond_limits => not is_within_limits
    :isolates => is_within_limits and not cuts_nothing_off(network, outage.branch, before, after)
    :harmless => is_within_limits and cuts_nothing_off(network, outage.branch, before, after)
  }
}

// What the loads lose in all. One load's gain doesn't offset another's loss.
pub spec fn lost_mw(before: Solution, after: Solution) -> F64 {
  range_list(0, before.served.size).sum(i => {
    max(before.served[i].mw - (after.served.get(i)?.mw else 0.0), 0.0)
  })
}

// A connected town goes dark, whatever it wants, or the loads lose more than a kilowatt in all.
pub spec fn loses_demand(network: Network, before: Solution, after: Solution) -> Bool {
  lost_mw(before, after) > 0.001 or any load in network.loads {
    not load.is_off and is_live(before, load.bus) and not is_live(after, load.bus)
  }
}

// No live bus is more than 0.00001 per unit beyond a limit, and no loading is above 1.00001.
pub spec fn keeps_within_limits(network: Network, solution: Solution) -> Bool {
  solution.buses.size == network.buses.size
    and (every i, bus in solution.buses {
      limits = network.buses[i]
      if bus.is_live {
        limits.min_voltage - 0.00001 <= bus.voltage <= limits.max_voltage + 0.00001
      }
    })
    and every branch in solution.branches { branch.loading <= 1.00001 }
}

// After losing the branch, no bus that was live is dark, and if the branch was live, its ends are
// still connected some other way.
pub spec fn cuts_nothing_off(
  network: Network,
  branch: Int,
  before: Solution,
  after: Solution,
) -> Bool {
  lost = network.branches.get(branch) else return false
  (every bus in 0..network.buses.size {
    if is_live(before, bus) { is_live(after, bus) }
  })
    and if is_live(before, lost.from) {
      are_connected(without(network, branch), lost.from, lost.to)
    }
}
