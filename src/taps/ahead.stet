// What lies ahead of the taps, and why `settle` doesn't stop short of it.

part of taps

// The network after some rounds of steps. They go no further once there's no solution.
pub spec fn after_rounds(network: Network, rounds: Int) -> Network {
  if rounds <= 0 { network } else { after_round(after_rounds(network, rounds - 1)) }
}

spec fn after_round(network: Network) -> Network {
  opaque

  if not rules.is_valid(network) { return network }
  if flow.solve(network) returns solution { rules.stepped(network, solution) } else { network }
}

spec fn is_solvable(network: Network) -> Bool {
  opaque

  rules.is_valid(network) and flow.solve(network) succeeds
}

// There's a solution with the taps where they are, and after each of their next 1,024 rounds.
pub spec fn has_solutions_ahead(network: Network) -> Bool {
  opaque

  every rounds in 0..=1024 { is_solvable(after_rounds(network, rounds)) }
}

// There's no solution with the taps where they are, or after some number of rounds.
pub spec fn has_failure_ahead(network: Network) -> Bool {
  opaque

  any rounds: Int { not is_solvable(after_rounds(network, rounds)) }
}
