// What lies ahead of the taps, and why `settle` doesn't stop short of it.

part of taps

// The network after some rounds of steps. They go no further once there's no solution.
pub spec fn after_rounds(network: Network, rounds: Int) -> Network {
  if rounds <= 0 { network } else { after_round(after_rounds(network, rounds - 1)) }
}

spec fn after_round(network: Network) -> Network {
  opaque

  if not rules.is_valid(network) { return network }
  if flow.solve(network) returns solution { rules.stepped(network, solution) } else { network }
}

spec fn is_solvable(network: Network) -> Bool {
  opaque

  rules.is_valid(network) and flow.solve(network) succeeds
}

// There's a solution with the taps where they are, and after each of their next 1,024 rounds.
pub spec fn has_solutions_ahead(network: Network) -> Bool {
  opaque

  every rounds in 0..=1024 { is_solvable(after_rounds(network, rounds)) }
}

// An `any` over Int would stop at 64 bits.
spec data Rounds { count: Int }

// There's no solution with the taps where they are, or after some number of rounds.
pub spec fn has_failure_ahead(network: Network) -> Bool {
  opaque

  any rounds: Rounds { not is_solvable(after_rounds(network, rounds.count)) }
}

// The failure is the solver's own if there's no solution before any tap moves.
pub spec fn is_reason_for(network: Network, why: NoSolution) -> Bool {
  opaque

  if is_solvable(network) { return why.reason is :tap_steps }
  rules.is_valid(network) and flow.solve(network) fails own and own == why
}

// Some number of rounds takes the taps of `network` to those of `moved`.
spec fn leads_to(network: Network, moved: Network) -> Bool {
  opaque

  any rounds: Rounds {
    rounds.count >= 0 and identical(after_rounds(network, rounds.count), moved)
  }
}

proof fn rounds_add_up(network: Network, first: Int, more: Int) {
  require first >= 0

  claim identical(
    after_rounds(after_rounds(network, first), more),
    after_rounds(network, first + max(more, 0)),
  )

  if more > 0 { rounds_add_up(network, first, more - 1) }
}

// What's ahead of a later run is ahead of the first.
proof fn runs_join(network: Network, start: Network) {
  require leads_to(network, start)

  claim every moved: Network {
    if leads_to(start, moved) { leads_to(network, moved) }
  }

  claim if has_failure_ahead(start) { has_failure_ahead(network) }

  prove every first: Rounds {
    every more: Rounds {
      if first.count >= 0 and identical(after_rounds(network, first.count), start) {
        (if not is_solvable(after_rounds(start, more.count)) { has_failure_ahead(network) })
          and leads_to(network, after_rounds(start, more.count))
      }
    }
  } by {
    rounds_add_up(network, first.count, more.count)
  }
}

// Names the rounds that `leads_to` and `has_failure_ahead` say exist.
proof fn is_ahead(network: Network, rounds: Rounds) {
  require rounds.count >= 0

  claim leads_to(network, after_rounds(network, rounds.count))
  claim if not is_solvable(after_rounds(network, rounds.count)) { has_failure_ahead(network) }
}

// A round of the code takes the steps that the rule gives.
proof fn visit_steps(network: Network, visit: Visit) {
  require is_visit(network, visit)

  spec moved = with_positions(network, visit.positions)
  claim is_solvable(moved)
  claim identical(after_round(moved), with_positions(network, visit.next))
}

// So a trail is where the rule leads.
proof fn trail_steps(network: Network, visits: [Visit], i: Int) {
  require rules.is_valid(network), is_trail(network, visits), 0 <= i < visits.size

  claim identical(after_rounds(network, i), with_positions(network, visits[i].positions))
  claim identical(after_rounds(network, i + 1), with_positions(network, visits[i].next))
  claim is_solvable(after_rounds(network, i)) and leads_to(network, after_rounds(network, i))

  if i > 0 { trail_steps(network, visits, i - 1) }
  visit_steps(network, visits[i])
}

// The taps can reach each point of a trail, and the next, with a solution all the way.
proof fn trail_is_ahead(network: Network, visits: [Visit]) {
  require rules.is_valid(network), is_trail(network, visits), visits.size > 0

  spec next = with_positions(network, visits[visits.size - 1].next)
  claim every visit in visits { leads_to(network, with_positions(network, visit.positions)) }
  claim if not is_solvable(next) { has_failure_ahead(network) }
  claim if visits.size == 1024 and is_solvable(next) { has_solutions_ahead(network) }

  prove every i in 0..visits.size {
    identical(after_rounds(network, i), with_positions(network, visits[i].positions))
      and is_solvable(after_rounds(network, i))
      and leads_to(network, after_rounds(network, i))
  } by {
    trail_steps(network, visits, i)
  }

  trail_steps(network, visits, visits.size - 1)
}

// The taps never leave a trail that leads back to itself.
proof fn stays_on_trail(network: Network, visits: [Visit], start: Int, rounds: Int) {
  require rules.is_valid(network), is_trail(network, visits), 0 <= start < visits.size
  require visits[start].positions == visits[visits.size - 1].next

  claim any visit in visits {
    identical(after_rounds(network, rounds), with_positions(network, visit.positions))
  }

  if rounds > 0 {
    stays_on_trail(network, visits, start, rounds - 1)
    prove every visit in visits {
      identical(
        after_round(with_positions(network, visit.positions)),
        with_positions(network, visit.next),
      )
    } by {
      visit_steps(network, visit)
    }
  } else {
    trail_steps(network, visits, 0)
  }
}

// So they never reach positions with no solution.
proof fn cycle_is_ahead(network: Network, visits: [Visit], start: Int) {
  require rules.is_valid(network), is_trail(network, visits), 0 <= start < visits.size
  require visits[start].positions == visits[visits.size - 1].next

  claim not has_failure_ahead(network) and has_solutions_ahead(network)
  claim every visit in visits { leads_to(network, with_positions(network, visit.positions)) }

  trail_is_ahead(network, visits)

  prove every rounds: Rounds { is_solvable(after_rounds(network, rounds.count)) } by {
    stays_on_trail(network, visits, start, rounds.count)
  }
}
