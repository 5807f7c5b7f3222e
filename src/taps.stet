// Steps the automatic taps until they come to rest.
//
// In each round, every tap that's out of its band takes one step, and the network is solved again.
// The next round depends only on the positions, so if those ever repeat, the taps would hunt around
// that cycle forever. They're then left at the best point of the cycle. Solving again from there
// goes around the same cycle to the same point, so they stay still until something else changes.

import ./flow
import ./network { Network }
import ./rules
import ./solution { NoSolution, Solution }
import ./tap_changer

// A network with its taps moved, and its solution.
pub data Settled { network: Network, solution: Solution }

// It's enough for a tap to cross the widest possible range four times. Taps that set each other
// off can need more.
const max_rounds = 4 * 256

// `error` is how far the regulated voltages were from their targets, in all.
data Visit { positions: List<i8>, error: F64 }

// It only fails if there's no solution with the taps where they start.
pub fn settle(network: Network) -> Settled fails NoSolution {
  proved require rules.is_valid(network)

  claim if succeeds { rules.fits(network, result.solution) }
  claim if succeeds { identical(result.solution, flow.solve(result.network)) }
  claim if succeeds { rules.only_taps_moved(network, result.network) }
  claim if succeeds { rules.is_solution(result.network, result.solution) }
  claim if succeeds { rules.has_true_connections(network, result.solution) } by {
    rules.taps_change_no_connection(network, result.network, result.solution)
  }

  var current = solve_at(network, positions_of(network)), visits = List<Visit>()
  for _ in 0..max_rounds {
    invariant rules.only_taps_moved(network, current.network)
    invariant identical(current.solution, flow.solve(current.network))
    invariant rules.is_solution(current.network, current.solution)
    invariant every visit in visits { are_allowed(network, visit.positions) }

    positions = positions_of(current.network)
    next = next_positions(current)
    if next == positions { return current }

    visits.push(Visit { positions, error: total_error(current) })
    if visits.find_where(visit => visit.positions == next) is some(start) {
      // A tie goes by the positions, so that it doesn't matter where the cycle was entered.
      best = visits[start..].min_by(visit => (visit.error, visit.positions[..]))
        else panic("a cycle isn't empty")
      return solve_at(network, best.positions)
    }

    // Taps are blocked from a step that would leave no solution, and are reported as held.
    current = solve_at(network, next) catch _ { return current }
  }

  // Taps that were left partway would go on at the next solve, so they're put back and held.
  solve_at(network, positions_of(network))
}

spec fn are_allowed(network: Network, positions: [i8]) -> Bool {
  positions.size == network.branches.size
    and every i, branch in network.branches { rules.may_move_to(branch, positions[i]) }
}

// A line counts as being at 0.
fn positions_of(network: Network) -> List<i8> {
  network.branches.map(branch => branch.transformer?.position else 0)
}

fn next_positions(current: Settled) -> List<i8> {
  current.network.branches.map(branch => {
    tap = branch.transformer else return 0
    voltage = tap_changer.watched_voltage(branch, current.solution.buses) else return tap.position
    tap_changer.next_position(tap, voltage)
  })
}

fn total_error(current: Settled) -> F64 {
  current.network.branches.sum(branch => {
    tap = branch.transformer else return 0.0
    voltage = tap_changer.watched_voltage(branch, current.solution.buses) else return 0.0
    (voltage - tap.target_voltage).abs()
  })
}

fn solve_at(network: Network, positions: [i8]) -> Settled fails NoSolution {
  proved require rules.is_valid(network), are_allowed(network, positions)

  claim if succeeds { identical(result.solution, flow.solve(result.network)) }
  claim if succeeds { rules.only_taps_moved(network, result.network) }
  claim if succeeds { rules.is_solution(result.network, result.solution) }

  var moved = copy network
  for i, edit branch in moved.branches {
    if edit branch.transformer is some(tap) { tap.position = positions[i] }
  }

  Settled { solution: flow.solve(moved), network: moved }
}
