// Where real taps would go, if nothing held them back.

part of rules

// There's a position for each branch that its tap may move to, and a line's is 0.
pub spec fn are_allowed(network: Network, positions: [i8]) -> Bool {
  positions.size == network.branches.size and every i, branch in network.branches {
    may_move_to(branch, positions[i]) and if branch.transformer is none { positions[i] == 0 }
  }
}

// The network after one round, in which each tap that's out of its band takes a step toward it.
pub spec fn stepped(network: Network, solution: Solution) -> Network {
  Network {
    ..network,
    branches: network.branches.map(branch => stepped_branch(branch, solution.buses)),
  }
}

spec fn stepped_branch(branch: Branch, buses: [BusResult]) -> Branch {
  tap = branch.transformer else return branch
  to = buses.get(branch.to) else return branch
  if not tap.is_automatic or branch.is_open or not to.is_live { return branch }
  if to.voltage < tap.target_voltage - tap.deadband and tap.position < tap.max_position {
    return Branch { ..branch, transformer: Transformer { ..tap, position: tap.position + 1 } }
  }

  if to.voltage > tap.target_voltage + tap.deadband and tap.position > tap.min_position {
    return Branch { ..branch, transformer: Transformer { ..tap, position: tap.position - 1 } }
  }

  branch
}

// The network after some rounds of steps. They go no further once there's no solution.
pub spec fn after_rounds(network: Network, rounds: Int) -> Network {
  if rounds <= 0 { network } else { after_round(after_rounds(network, rounds - 1)) }
}

pub spec fn after_round(network: Network) -> Network {
  opaque

  if not is_valid(network) { return network }
  if flow.solve(network) returns solution { stepped(network, solution) } else { network }
}

pub spec fn is_solvable(network: Network) -> Bool {
  opaque

  is_valid(network) and flow.solve(network) succeeds
}

// There's a solution with the taps where they are, and after each of their next 1,024 rounds.
pub spec fn has_solutions_ahead(network: Network) -> Bool {
  opaque

  every rounds in 0..=1024 { is_solvable(after_rounds(network, rounds)) }
}

// An `any` over Int would stop at 64 bits.
pub spec data Rounds { count: Int }

// There's no solution with the taps where they are, or after some number of rounds.
pub spec fn has_failure_ahead(network: Network) -> Bool {
  opaque

  any rounds: Rounds { not is_solvable(after_rounds(network, rounds.count)) }
}

// The failure is the solver's own if there's no solution before any tap moves.
pub spec fn is_reason_for(network: Network, why: NoSolution) -> Bool {
  opaque

  if is_solvable(network) { return why.reason is :tap_steps }
  is_valid(network) and flow.solve(network) fails own and own == why
}

// Some number of rounds takes the taps of `network` to those of `moved`.
pub spec fn leads_to(network: Network, moved: Network) -> Bool {
  opaque

  any rounds: Rounds {
    rounds.count >= 0 and identical(after_rounds(network, rounds.count), moved)
  }
}
