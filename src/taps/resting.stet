// Why taps that have come to rest don't move again.
//
// These terms are about the module's own rounds and its private types, so they aren't in rules/.

part of taps

// A run of rounds succeeds, and leaves the taps where they are.
pub spec fn is_at_rest(network: Network) -> Bool {
  opaque

  if not rules.is_valid(network) { return false }
  if has_stopped(network) { return true }
  if run_rounds(network) returns run { identical(run.settled.network, network) } else { false }
}

// The taps are at the best point of a cycle. Taps that don't want to move are in a cycle of one.
spec fn has_stopped(network: Network) -> Bool {
  opaque

  any cycle: List<Visit> { is_best_of(network, cycle) }
}

spec fn is_best_of(network: Network, cycle: [Visit]) -> Bool {
  is_cycle(network, cycle) and any best in cycle {
    best.positions == positions_of(network) and every other in cycle { not is_better(other, best) }
  }
}

// Each visit leads to one of them, and no two lead to the same one.
spec fn is_cycle(network: Network, visits: [Visit]) -> Bool {
  (every visit in visits { is_visit(network, visit) })
    and (every visit in visits {
      any other in visits { other.positions == visit.next }
    })
    and every a in visits {
      every b in visits {
        if a.next == b.next { a.positions == b.positions }
      }
    }
}

// It's what a round finds with the taps at its positions.
spec fn is_visit(network: Network, visit: Visit) -> Bool {
  opaque

  moved = with_positions(network, visit.positions)
  if not rules.is_valid(moved) { return false }
  if flow.solve(moved) returns solution {
    current = Settled { network: moved, solution }
    visit_of(current) returns _ and identical(visit_of(current), visit)
  } else {
    false
  }
}

spec fn is_unsolvable(network: Network, positions: [i8]) -> Bool {
  opaque

  moved = with_positions(network, positions)
  rules.is_valid(moved) and flow.solve(moved) fails _
}

spec fn with_positions(network: Network, positions: [i8]) -> Network {
  opaque

  Network {
    ..network,
    branches: range_list(0, network.branches.size)
      .map(i => with_position(network.branches[i], positions.get(i) else 0)),
  }
}

spec fn with_position(branch: Branch, position: i8) -> Branch {
  tap = branch.transformer else return branch
  Branch { ..branch, transformer: Transformer { ..tap, position } }
}

// A round doesn't depend on where the taps were before it.
proof fn start_is_forgotten(network: Network, moved: Network) {
  require rules.only_taps_moved(network, moved)

  claim every visit: Visit { is_visit(moved, visit) == is_visit(network, visit) }

  prove every positions: List<i8> {
    identical(with_positions(moved, positions), with_positions(network, positions))
  }
}

// A round's positions decide all else about it.
proof fn visits_agree(network: Network, a: Visit, b: Visit) {
  about is_visit(network, a), is_visit(network, b)

  claim if is_visit(network, a) and is_visit(network, b) and a.positions == b.positions {
    identical(a, b)
  }
}

// The rounds so far: the first is at the start, each leads to the next, and none repeats.
spec fn is_trail(network: Network, visits: [Visit]) -> Bool {
  (every visit in visits { is_visit(network, visit) })
    and (if visits.size > 0 { visits[0].positions == positions_of(network) })
    and (every i in 1..visits.size { visits[i].positions == visits[i - 1].next })
    and every j, later in visits {
      every i in 0..j { visits[i].positions != later.positions }
    }
}

// A trail that starts on a cycle stays on it.
proof fn stays_on_cycle(network: Network, visits: [Visit], cycle: [Visit], i: Int) {
  require is_trail(network, visits), is_best_of(network, cycle), 0 <= i < visits.size

  claim any visit in cycle { identical(visit, visits[i]) }

  if i > 0 { stays_on_cycle(network, visits, cycle, i - 1) }
}

// The last round leads back to the one at `start`, and the taps are left at the best since then.
proof fn rests_after_cycle(
  network: Network,
  visits: [Visit],
  start: Int,
  best: Visit,
  moved: Network,
) {
  require is_trail(network, visits), 0 <= start < visits.size
  require visits[start].positions == visits[visits.size - 1].next
  require is_first_best(best, visits[start..])
  require rules.only_taps_moved(network, moved), positions_of(moved) == best.positions

  claim has_stopped(moved)
  claim if has_stopped(network) { best.positions == positions_of(network) }

  start_is_forgotten(network, moved)

  // The next solve goes around this cycle.
  spec cycle = visits[start..]
  prove is_cycle(moved, cycle)
  prove every other: List<Visit> {
    if is_best_of(network, other) { best.positions == positions_of(network) }
  } by {
    prove every i in 0..visits.size {
      any visit in other { identical(visit, visits[i]) }
    } by {
      stays_on_cycle(network, visits, other, i)
    }

    // No two points of a cycle lead to the same one, so the trail can only close at its start.
    prove start == 0
  }
}

// Taps that have stopped only step to positions that have a solution.
proof fn never_fails_on_cycle(network: Network, visits: [Visit]) {
  require is_trail(network, visits), visits.size > 0

  claim if has_stopped(network) { not is_unsolvable(network, visits[visits.size - 1].next) }

  prove every cycle: List<Visit> {
    if is_best_of(network, cycle) { not is_unsolvable(network, visits[visits.size - 1].next) }
  } by {
    stays_on_cycle(network, visits, cycle, visits.size - 1)
  }
}

// Taps that have stopped are at the best point of any trail from there.
proof fn start_stays_best(network: Network, visits: [Visit], best: Visit) {
  require is_trail(network, visits), visits.size > 1, is_first_best(best, visits)

  claim if has_stopped(network) { best.positions == positions_of(network) }

  prove every cycle: List<Visit> {
    if is_best_of(network, cycle) { best.positions == positions_of(network) }
  } by {
    prove every i in 0..visits.size {
      any visit in cycle { identical(visit, visits[i]) }
    } by {
      stays_on_cycle(network, visits, cycle, i)
    }
  }
}

// None is better than it, and it's either the first of them or better than the first.
spec fn is_first_best(best: Visit, visits: [Visit]) -> Bool {
  (any visit in visits { identical(visit, best) })
    and (every visit in visits { not is_better(visit, best) })
    and (identical(best, visits[0]) or is_better(best, visits[0]))
}

// The positions of the taps are all that can differ.
proof fn same_positions(network: Network, moved: Network) {
  require rules.only_taps_moved(network, moved)

  claim identical(moved, with_positions(network, positions_of(moved)))
  claim if positions_of(moved) == positions_of(network) { identical(moved, network) }
}
