// What's connected to what. It goes by the network's own branches, and not by any solution.

part of rules

// However the buses are divided in two with `a` and `b` apart, some closed branch joins the halves.
// That's to say that a path of closed branches leads from one to the other.
pub spec fn are_connected(network: Network, a: Int, b: Int) -> Bool {
  opaque

  every sides: List<Bool> {
    if is_division(network, sides) { sides.get(a) == sides.get(b) }
  }
}

// Each bus is put on one of two sides, and no closed branch crosses between them.
pub spec fn is_division(network: Network, sides: [Bool]) -> Bool {
  sides.size == network.buses.size and every branch in network.branches {
    if not branch.is_open { sides.get(branch.from) == sides.get(branch.to) }
  }
}

// Two buses have the same island exactly when they're connected.
pub spec fn has_true_islands(network: Network, solution: Solution) -> Bool {
  numbers_islands(network, solution.buses)
}

pub spec fn numbers_islands(network: Network, buses: [BusResult]) -> Bool {
  buses.size == network.buses.size and every a, first in buses {
    every b, second in buses {
      (first.island == second.island) == are_connected(network, a, b)
    }
  }
}

// A bus is live exactly when it's connected to a running generator that can make MW.
pub spec fn has_true_live_buses(network: Network, solution: Solution) -> Bool {
  fits(network, solution) and every bus, found in solution.buses {
    found.is_live == any i, unit in network.generators {
      is_source(unit, solution.generators[i]) and are_connected(network, unit.bus, bus)
    }
  }
}

spec fn is_live(solution: Solution, bus: Int) -> Bool {
  solution.buses.get(bus)?.is_live else false
}

pub spec fn is_source(unit: Generator, found: GeneratorResult) -> Bool {
  not unit.is_off and unit.max_mw > 0.0 and found.state is not :off | :tripped
}

// No load gets more MW than it wants, and one that's off or dark gets none.
pub spec fn respects_demand(network: Network, solution: Solution) -> Bool {
  fits(network, solution) and every i, load in network.loads {
    is_supplied = not load.is_off and is_live(solution, load.bus)
    0.0 <= solution.served[i].mw <= if is_supplied { load.mw } else { 0.0 }
  }
}

// The solution is right about which buses share an island, and which are live.
pub spec fn has_true_connections(network: Network, solution: Solution) -> Bool {
  opaque

  has_true_islands(network, solution) and has_true_live_buses(network, solution)
}

pub proof fn taps_change_no_connection(before: Network, after: Network, solution: Solution) {
  require only_taps_moved(before, after), has_true_connections(after, solution)

  claim has_true_connections(before, solution)

  prove every sides: List<Bool> { is_division(before, sides) == is_division(after, sides) }
}
