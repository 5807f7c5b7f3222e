// What's connected to what. It goes by the network's own branches, and not by any solution.

part of rules

// However the buses are divided in two with `a` and `b` apart, some closed branch joins the halves.
// That's to say that a path of closed branches leads from one to the other.
pub spec fn are_connected(network: Network, a: Int, b: Int) -> Bool {
  opaque

  every sides: List<Bool> {
    if is_division(network, sides) { sides.get(a) == sides.get(b) }
  }
}

// Each bus is put on one of two sides, and no closed branch crosses between them.
pub spec fn is_division(network: Network, sides: [Bool]) -> Bool {
  sides.size == network.buses.size and every branch in network.branches {
    if not branch.is_open { sides.get(branch.from) == sides.get(branch.to) }
  }
}

// Two buses have the same island exactly when they're connected.
pub spec fn has_true_islands(network: Network, solution: Solution) -> Bool {
  solution.buses.size == network.buses.size and every a, first in solution.buses {
    every b, second in solution.buses {
      (first.island == second.island) == are_connected(network, a, b)
    }
  }
}
