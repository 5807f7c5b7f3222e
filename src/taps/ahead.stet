// Why `settle` doesn't stop short of what lies ahead of the taps.

part of taps

proof fn rounds_add_up(network: Network, first: Int, more: Int) {
  require first >= 0

  claim identical(
    rules.after_rounds(rules.after_rounds(network, first), more),
    rules.after_rounds(network, first + max(more, 0)),
  )

  if more > 0 { rounds_add_up(network, first, more - 1) }
}

// What's ahead of a later run is ahead of the first.
proof fn runs_join(network: Network, start: Network) {
  require rules.leads_to(network, start)

  claim every moved: Network {
    if rules.leads_to(start, moved) { rules.leads_to(network, moved) }
  }

  claim if rules.has_failure_ahead(start) { rules.has_failure_ahead(network) }

  prove every first: Rounds {
    every more: Rounds {
      if first.count >= 0 and identical(rules.after_rounds(network, first.count), start) {
        (if not rules.is_solvable(rules.after_rounds(start, more.count)) {
          rules.has_failure_ahead(network)
        }) and rules.leads_to(network, rules.after_rounds(start, more.count))
      }
    }
  } by {
    rounds_add_up(network, first.count, more.count)
  }
}

// Names the rounds that `leads_to` and `has_failure_ahead` say exist.
proof fn is_ahead(network: Network, rounds: Rounds) {
  require rounds.count >= 0

  claim rules.leads_to(network, rules.after_rounds(network, rounds.count))
  claim if not rules.is_solvable(rules.after_rounds(network, rounds.count)) {
    rules.has_failure_ahead(network)
  }
}

// A round of the code takes the steps that the rule gives.
proof fn visit_steps(network: Network, visit: Visit) {
  require is_visit(network, visit)

  spec moved = with_positions(network, visit.positions)
  claim rules.is_solvable(moved)
  claim identical(rules.after_round(moved), with_positions(network, visit.next))
}

// So a trail is where the rule leads.
proof fn trail_steps(network: Network, visits: [Visit], i: Int) {
  require rules.is_valid(network), is_trail(network, visits), 0 <= i < visits.size

  claim identical(rules.after_rounds(network, i), with_positions(network, visits[i].positions))
  claim identical(rules.after_rounds(network, i + 1), with_positions(network, visits[i].next))
  claim rules.is_solvable(rules.after_rounds(network, i))
    and rules.leads_to(network, rules.after_rounds(network, i))

  if i > 0 { trail_steps(network, visits, i - 1) }
  visit_steps(network, visits[i])
}

// The taps can reach each point of a trail, and the next, with a solution all the way.
proof fn trail_is_ahead(network: Network, visits: [Visit]) {
  require rules.is_valid(network), is_trail(network, visits), visits.size > 0

  spec next = with_positions(network, visits[visits.size - 1].next)
  claim every visit in visits {
    rules.leads_to(network, with_positions(network, visit.positions))
  }

  claim if not rules.is_solvable(next) { rules.has_failure_ahead(network) }
  claim if visits.size == 1024 and rules.is_solvable(next) { rules.has_solutions_ahead(network) }

  prove every i in 0..visits.size {
    identical(rules.after_rounds(network, i), with_positions(network, visits[i].positions))
      and rules.is_solvable(rules.after_rounds(network, i))
      and rules.leads_to(network, rules.after_rounds(network, i))
  } by {
    trail_steps(network, visits, i)
  }

  trail_steps(network, visits, visits.size - 1)
}

// The taps never leave a trail that leads back to itself.
proof fn stays_on_trail(network: Network, visits: [Visit], start: Int, rounds: Int) {
  require rules.is_valid(network), is_trail(network, visits), 0 <= start < visits.size
  require visits[start].positions == visits[visits.size - 1].next

  claim any visit in visits {
    identical(rules.after_rounds(network, rounds), with_positions(network, visit.positions))
  }

  if rounds > 0 {
    stays_on_trail(network, visits, start, rounds - 1)
    prove every visit in visits {
      identical(
        rules.after_round(with_positions(network, visit.positions)),
        with_positions(network, visit.next),
      )
    } by {
      visit_steps(network, visit)
    }
  } else {
    trail_steps(network, visits, 0)
  }
}

// So they never reach positions with no solution.
proof fn cycle_is_ahead(network: Network, visits: [Visit], start: Int) {
  require rules.is_valid(network), is_trail(network, visits), 0 <= start < visits.size
  require visits[start].positions == visits[visits.size - 1].next

  claim not rules.has_failure_ahead(network) and rules.has_solutions_ahead(network)
  claim every visit in visits {
    rules.leads_to(network, with_positions(network, visit.positions))
  }

  trail_is_ahead(network, visits)

  prove every rounds: Rounds { rules.is_solvable(rules.after_rounds(network, rounds.count)) } by {
    stays_on_trail(network, visits, start, rounds.count)
  }
}
