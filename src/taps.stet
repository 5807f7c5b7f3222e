// Steps the automatic taps until they come to rest.
//
// In each round, every tap that's out of its band takes one step, and the network is solved again.
// The next round depends only on the positions, so if those ever repeat, the taps would hunt around
// that cycle forever. They're then left at the best point of the cycle. Solving again from there
// goes around the same cycle to the same point, so they stay still until something else changes.
//
// Many taps can hunt for a very long time without repeating. So a run of rounds has a limit, and
// then starts again from its best point, until a run finds nothing better than where it began.

part taps/ahead, taps/resting

import ./flow
import ./network { Branch, Network, Transformer }
import ./rules { Rounds }
import ./solution { NoSolution, Solution }
import ./tap_changer

// A network with its taps moved, and its solution.
pub data Settled { network: Network, solution: Solution }

// It's enough for a tap to cross the widest possible range four times. Taps that set each other
// off can need more.
const max_rounds = 4 * 256

// One round. `error` is how far the regulated voltages were from their targets, in all.
data Visit { positions: List<i8>, next: List<i8>, error: F64 }

// A run that reaches `max_rounds` is cut short, and leaves the taps at its best point.
data Run { settled: Settled, is_cut_short: Bool = false }

// It fails if there's no solution with the taps where they start, or at any positions they step to.
pub fn settle(network: Network) -> Settled fails NoSolution {
  proved require rules.is_valid(network)

  claim if succeeds { rules.fits(network, result.solution) }
  claim if succeeds { identical(result.solution, flow.solve(result.network)) }
  claim if succeeds { rules.only_taps_moved(network, result.network) }
  claim if succeeds { rules.is_solution(result.network, result.solution) }
  claim if succeeds { rules.has_true_connections(network, result.solution) } by {
    rules.taps_change_no_connection(network, result.network, result.solution)
  }

  // The taps are left at rest, and taps at rest don't move.
  claim if succeeds { is_at_rest(result.network) }
  claim if succeeds and is_at_rest(network) { identical(result.network, network) }

  // No tap is stopped short of positions with no solution.
  claim if succeeds {
    rules.has_solutions_ahead(network) and rules.has_solutions_ahead(result.network)
  }

  claim if fails { rules.has_failure_ahead(network) }
  claim if is_at_rest(network) { succeeds }
  claim if fails why { rules.is_reason_for(network, why) }

  var start = copy network, run = run_rounds(network)
  while run.is_cut_short and positions_of(run.settled.network) != positions_of(start) {
    invariant identical(run, run_rounds(start))

    // Taps that were at rest never get a second run.
    invariant if is_at_rest(network) { identical(start, network) }

    // Each run ends at positions that the taps would reach from where they first were.
    invariant rules.leads_to(network, run.settled.network)

    start = run.settled.network
    proof runs_join(network, start)
    run = run_rounds(start)
  }

  proof same_positions(start, run.settled.network)
  proof runs_join(start, run.settled.network)
  run.settled
}

fn run_rounds(network: Network) -> Run fails NoSolution {
  proved require rules.is_valid(network)

  claim if succeeds { rules.is_valid(result.settled.network) }
  claim if succeeds { flow.solve(result.settled.network) succeeds }
  claim if succeeds {
    identical(result.settled.solution, flow.solve(result.settled.network))
  }

  claim if succeeds { rules.only_taps_moved(network, result.settled.network) }
  claim if succeeds {
    rules.is_solution(result.settled.network, result.settled.solution)
  }

  claim if succeeds { result.is_cut_short or has_stopped(result.settled.network) }
  claim if succeeds and has_stopped(network) { identical(result.settled.network, network) }
  claim if has_stopped(network) { succeeds }
  claim if succeeds {
    rules.has_solutions_ahead(network) and rules.leads_to(network, result.settled.network)
  }

  claim if succeeds { result.is_cut_short or not rules.has_failure_ahead(network) }
  claim if succeeds {
    rules.is_solvable(network) and rules.is_solvable(result.settled.network)
  }

  claim if fails { rules.has_failure_ahead(network) }
  claim if fails why { rules.is_reason_for(network, why) }

  proof same_positions(network, network)
  proof is_ahead(network, Rounds { count: 0 })
  var current = solve_at(network, positions_of(network)), visits = List<Visit>()
  for round in 0..max_rounds {
    invariant visits.size == round
    invariant identical(current.solution, flow.solve(current.network))
    invariant every visit in visits { rules.are_allowed(network, visit.positions) }

    // The taps are where the rounds so far have led.
    invariant is_trail(network, visits)
    invariant positions_of(current.network) == (visits.last()?.next else positions_of(network))

    // They haven't been there before.
    invariant every visit in visits { visit.positions != positions_of(current.network) }

    visit = visit_of(current)
    proof same_positions(network, current.network)
    prove is_visit(network, visit)
    visits.push(visit)
    if visit.next == visit.positions {
      proof cycle_is_ahead(network, visits, visits.size - 1)
      proof rests_after_cycle(network, visits, visits.size - 1, visit, current.network)
      return Run { settled: current }
    }

    if visits.find_where(earlier => earlier.positions == visit.next) is some(start) {
      best = best_of(visits[start..])

      // The best was solved before, so this can't fail.
      prove not is_unsolvable(network, best.positions)
      rested = solve_at(network, best.positions)
      proof cycle_is_ahead(network, visits, start)
      proof rests_after_cycle(network, visits, start, best, rested.network)
      return Run { settled: rested }
    }

    current = solve_at(network, visit.next) catch why {
      proof never_fails_on_cycle(network, visits)
      proof trail_is_ahead(network, visits)
      fail NoSolution { reason: :tap_steps, bus: why.bus }
    }
  }

  best = best_of(visits)

  // This one was solved before too.
  prove not is_unsolvable(network, best.positions)
  proof start_stays_best(network, visits, best)
  proof same_positions(network, current.network)
  proof trail_is_ahead(network, visits)
  Run { settled: solve_at(network, best.positions), is_cut_short: true }
}

fn visit_of(current: Settled) -> Visit {
  Visit {
    positions: positions_of(current.network),
    next: next_positions(current),
    error: total_error(current),
  }
}

fn best_of(cycle: [Visit]) -> Visit {
  require not cycle.is_empty()

  claim is_first_best(result, cycle)

  var best = 0
  for i in 1..cycle.size {
    if is_better(cycle[i], cycle[best]) { best = i }
  }

  cycle[best]
}

// A tie goes by the positions, so that it doesn't matter where the cycle was entered.
fn is_better(a: Visit, b: Visit) -> Bool {
  a.error < b.error or (a.error == b.error and a.positions < b.positions)
}

// A line counts as being at 0.
fn positions_of(network: Network) -> List<i8> {
  network.branches.map(branch => branch.transformer?.position else 0)
}

fn next_positions(current: Settled) -> List<i8> {
  current.network.branches.map(branch => {
    tap = branch.transformer else return 0
    voltage = tap_changer.watched_voltage(branch, current.solution.buses) else return tap.position
    tap_changer.next_position(tap, voltage)
  })
}

fn total_error(current: Settled) -> F64 {
  current.network.branches.sum(branch => {
    tap = branch.transformer else return 0.0
    voltage = tap_changer.watched_voltage(branch, current.solution.buses) else return 0.0
    (voltage - tap.target_voltage).abs()
  })
}

fn solve_at(network: Network, positions: [i8]) -> Settled fails NoSolution {
  proved require rules.is_valid(network), rules.are_allowed(network, positions)

  claim if succeeds { identical(result.solution, flow.solve(result.network)) }
  claim if succeeds { rules.only_taps_moved(network, result.network) }
  claim if succeeds { rules.is_solution(result.network, result.solution) }
  claim if succeeds {
    identical(result.network, with_positions(network, positions))
  }

  claim if succeeds { positions_of(result.network) == positions }
  claim rules.is_valid(with_positions(network, positions))
  claim fails == is_unsolvable(network, positions)
  claim if fails why { rules.is_reason_for(with_positions(network, positions), why) }

  var moved = copy network
  for i, edit branch in moved.branches {
    if edit branch.transformer is some(tap) { tap.position = positions[i] }
  }

  prove identical(moved, with_positions(network, positions))
  Settled { solution: flow.solve(moved), network: moved }
}
