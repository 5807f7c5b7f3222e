// A power flow solver for a training simulator. C calls each `export fn` here.

import ./src/actions { Action, applied }
import ./src/flow
import ./src/network { Invalid, Network }
import ./src/outages { Outage }
import ./src/rules
import ./src/shedding { NoPlan, Plan }
import ./src/solution { NoSolution, Solution }
import ./src/taps

// The live grid: the network, with its switches and taps as they now stand.
pub type Grid { network: Network }
  claim rules.is_valid(@network)

// Makes a grid from its own copy of the network.
export fn Grid.new(network: Network) -> Grid fails Invalid {
  claim succeeds == rules.is_valid(network)
  claim if fails why { rules.is_at_fault(network, why) }
  claim if succeeds { identical(result.network, network) }

  network.validate()
  Grid { network }
}

// Returns a copy of the network as it now stands, which `Grid.new` can restore.
export fn Grid.snapshot(self) -> Network {
  claim identical(result, @network) and rules.is_valid(result)

  @network
}

// Takes the actions in order, or none of them if one makes no sense, and then gives the first such
// one's reason. Call `solve` to see what they did.
export fn Grid.apply(edit self, actions: [Action]) fails Invalid {
  claim succeeds == rules.can_take(old @network, actions)
  claim if succeeds { identical(rules.after_all(old @network, actions), @network) }
  claim if fails { identical(self, old self) }

  // A tap that's set by hand, in this call or before it, stays there until it's released.
  claim if succeeds {
    every i in 0..@network.branches.size { rules.keeps_setting(old @network, actions, @network, i) }
  }

  prove every i in 0..@network.branches.size {
    if rules.after_all(@network, actions) is some(after) {
      rules.keeps_setting(@network, actions, after, i)
    }
  } by {
    rules.settings_last(@network, actions, i)
  }

  @network = applied(@network, actions)
}

// Steps the automatic taps until they rest, and returns the voltages and flows. If there's no
// solution the grid is left as it was, so the trainee can undo the cause and solve again.
export fn Grid.solve(edit self) -> Solution fails NoSolution {
  claim if fails { identical(self, old self) }
  claim rules.only_taps_moved(old @network, @network)
  claim if succeeds { rules.is_solution(@network, result) }

  // The numbers are those of the grid as it now stands, with its taps where they were left.
  claim if succeeds { identical(result, flow.solve(@network)) }

  // There's no solution if the taps would step to positions with none, and only then.
  claim if succeeds {
    rules.has_solutions_ahead(old @network) and rules.has_solutions_ahead(@network)
  }

  claim if fails { rules.has_failure_ahead(old @network) }
  claim if fails why { rules.is_reason_for(old @network, why) }

  // The taps are left at rest, and taps at rest don't move.
  claim if succeeds { taps.is_at_rest(@network) }
  claim if taps.is_at_rest(old @network) { succeeds and identical(self, old self) }

  settled = taps.settle(@network)
  @network = settled.network
  settled.solution
}

// Returns what `apply` and then `solve` would, and leaves the grid untouched.
export fn Grid.preview(self, actions: [Action]) -> Solution fails Invalid | NoSolution {
  claim if succeeds {
    settled = taps.settle(applied(@network, actions)).network
    rules.only_taps_moved(applied(@network, actions), settled)
      and rules.is_solution(settled, result)
  }

  claim if applied(@network, actions) returns changed {
    if succeeds {
      identical(result, taps.settle(changed).solution)
    } else {
      taps.settle(changed) fails _
    }
  }

  claim if applied(@network, actions) fails _ { fails }
  claim if actions.is_empty() { succeeds == (taps.settle(@network) succeeds) }

  taps.settle(applied(@network, actions)).solution
}

// Says which loads to disconnect after the actions, so that no island is in trouble. It leaves the
// grid untouched, and works even if that has no solution.
export fn Grid.plan_shedding(self, actions: [Action]) -> Plan fails Invalid | NoPlan {
  claim if applied(@network, actions) fails refusal { fails Invalid(why) and why == refusal }
  claim if applied(@network, actions) returns changed {
    if succeeds {
      identical(result, shedding.plan(changed))
    } else {
      fails NoPlan(_) and shedding.plan(changed) fails _
    }
  }

  // It ends the trouble, and sheds no load that's protected, or that could be put back by itself.
  claim if succeeds {
    changed = applied(@network, actions)
    rules.is_plan_for(changed, result) and rules.needs_each(changed, result.loads)
  }

  // With no trouble at the start, the plan is empty.
  claim if applied(@network, actions) returns changed and rules.ends_trouble(changed, []) {
    succeeds and result.loads.is_empty() and result.shed_mw == 0.0
  }

  // It doesn't pass off a blackout as a cure, or move the strain somewhere else.
  claim if succeeds {
    reduced = rules.after_shedding(applied(@network, actions), result.loads)
    rules.leaves_no_neighbor_dark(reduced, result.loads, result.solution)
      and rules.leaves_nothing_strained(reduced, result.solution)
  } by {
    rules.no_trouble_is_no_harm(
      rules.after_shedding(applied(@network, actions), result.loads),
      result.loads,
      result.solution,
    )
  }

  shedding.plan(applied(@network, actions))
}

// Previews the loss of each closed line and transformer, and returns them with the worst first. It
// leaves the grid untouched, and only fails if that has no solution as it stands.
export fn Grid.rank_outages(self) -> List<Outage> fails NoSolution {
  claim if @preview([]) returns _ { succeeds }
  claim if @preview([]) fails _ { fails }
  claim if succeeds { rules.is_complete(@network, result) }
  claim if succeeds { rules.is_worst_first(result) }

  // One that cuts off a town is never harmless, whatever the solver makes of it.
  claim if succeeds and @preview([]) returns now {
    every outage in result { rules.is_taken_seriously(outage, @network, now) }
  }

  // Nor is one after which the taps would step until there's no solution.
  claim if succeeds {
    every outage in result {
      outage.severity is :unsolved
        or rules.has_solutions_ahead(rules.without(@network, outage.branch))
    }
  }

  // Each is judged by what a preview of opening its branch gives.
  claim if succeeds and @preview([]) returns now {
    every outage in result {
      opening = [Action.open_branch(outage.branch)]
      (if @preview(opening) returns after { rules.is_fair(outage, @network, now, after) })
        and if @preview(opening) fails _ { rules.is_fair(outage, @network, now, none) }
    }
  }

  // An unsolved one reports what the plan for opening its branch sheds, and no other reports any.
  claim if succeeds {
    every outage in result {
      opening = [Action.open_branch(outage.branch)]
      if outage.severity is :unsolved {
        (if @plan_shedding(opening) returns plan { identical(outage.shed_mw, plan.shed_mw) })
          and if @plan_shedding(opening) fails _ { outage.shed_mw is none }
      } else {
        outage.shed_mw is none
      }
    }
  }

  // Opening a branch is never refused, and gives the same network as the ranking's trial.
  prove every branch in 0..@network.branches.size {
    rules.can_take(@network, [Action.open_branch(branch)])
      and identical(
        rules.after_all(@network, [Action.open_branch(branch)]),
        rules.without(@network, branch),
      )
  }

  outages.rank(@network)
}
