// Rules about several calls. Each function makes the calls that the simulator would, and is only
// here for its proof.

import ./powergrid { Grid }
import ./src/actions { Action }
import ./src/network { Invalid }
import ./src/rules
import ./src/solution { NoSolution, Solution }

type Answer = solved(Solution) | refused(Invalid) | unsolved(NoSolution)

// A preview gives the solution or the failure that taking the actions and solving does.
pub fn preview_comes_true(edit grid: Grid, actions: [Action]) -> ProofOnly<Bool> {
  claim result

  previewed = (Answer.solved(grid.preview(actions))) catch failure {
    match failure {
      Invalid(why) => Answer.refused(why)
      NoSolution(why) => Answer.unsolved(why)
    }
  }

  grid.apply(actions) catch why { return proof_only(identical(previewed, Answer.refused(why))) }
  solution = grid.solve() catch why {
    return proof_only(identical(previewed, Answer.unsolved(why)))
  }

  proof_only(identical(previewed, Answer.solved(solution)))
}

// Taking the actions, disconnecting the plan's loads and solving gives the plan's solution.
pub fn plan_comes_true(edit grid: Grid, actions: [Action]) -> ProofOnly<Bool> {
  claim result

  plan = grid.plan_shedding(actions) catch _ { return proof_only(true) }
  grid.apply(actions) catch _ { return proof_only(false) }
  disconnections = plan.loads.map(load => Action.disconnect_load(load))
  proof rules.disconnecting_sheds(grid.snapshot(), plan.loads, disconnections)
  grid.apply(disconnections) catch _ { return proof_only(false) }
  solution = grid.solve() catch _ { return proof_only(false) }
  proof_only(identical(solution, plan.solution))
}

// Actions that are refused are still refused, whatever follows them in the call.
pub fn nothing_covers_a_refusal(
  edit grid: Grid,
  actions: [Action],
  count: Size,
) -> ProofOnly<Bool> {
  require count <= actions.size

  claim result

  proof rules.refusal_is_final(grid.snapshot(), actions, count)
  grid.apply(actions[..count]) catch _ {
    grid.apply(actions) catch _ { return proof_only(true) }
    return proof_only(false)
  }

  proof_only(true)
}

// If nothing has changed, solving again moves no tap and gives the same solution.
pub fn taps_stay_still(edit grid: Grid) -> ProofOnly<Bool> {
  claim result

  first = grid.solve() catch _ { return proof_only(true) }
  rested = grid.snapshot()
  second = grid.solve() catch _ { return proof_only(false) }
  proof_only(identical(grid.snapshot(), rested) and identical(second, first))
}

// Closing or releasing a transformer changes no other branch, and so moves no other tap.
pub fn other_taps_stay(edit grid: Grid, branch: Int, is_closing: Bool) -> ProofOnly<Bool> {
  claim result

  before = grid.snapshot().branches
  action: Action = if is_closing { :close_branch(branch) } else { :release_tap(branch) }
  grid.apply([action]) catch _ {}
  after = grid.snapshot().branches
  proof_only(
    after.size == before.size
      and every i, other in before { i == branch or identical(after[i], other) },
  )
}

// A branch can always be closed, wherever its partner's tap is.
pub fn closing_is_never_refused(edit grid: Grid, branch: Int) -> ProofOnly<Bool> {
  claim result

  exists = 0 <= branch < grid.snapshot().branches.size
  grid.apply([:close_branch(branch)]) catch _ { return proof_only(not exists) }
  proof_only(true)
}
