// Chooses the loads to shed, so that no island is in trouble.
//
// It sheds in the given order until the trouble ends, and then puts back what it can. Shedding can
// cause trouble too, as when it trips a plant, so no try can be skipped or guessed from another.

import ./network { Load, Network }
import ./rules
import ./solution { Solution }
import ./taps
import ./trouble

pub data Plan {
  // The positions of the loads to disconnect, in the order that they were shed.
  loads: List<Int>,
  // What those loads want, in all.
  shed_mw: F64,
  // The grid without them, once its taps have come to rest.
  solution: Solution,
}

// `bus` is the first bus of the first island that's in trouble when nothing is left to shed.
pub data NoPlan { bus: Int }

pub NoPlan is Shown {
  fn text(self) -> Text {
    "Shedding in the given order doesn't save the part of the grid with bus {@bus}."
  }
}

// Says in a sentence for the trainee that there's no plan, and where.
export fn NoPlan.message(self) -> Text { "{self}" }

// `troubled` says of each bus whether its island is in trouble.
type Outcome = saved(Plan) | troubled(List<Bool>)

pub fn plan(network: Network) -> Plan fails NoPlan {
  proved require rules.is_valid(network)

  claim if succeeds {
    rules.is_plan_for(network, result) and rules.needs_each(network, result.loads)
  }

  claim if rules.ends_trouble(network, []) { succeeds and result.loads.is_empty() }
  claim if not network.loads.any(can_shed) and taps.settle(network) fails _ { fails }

  put_back(network, shed_until_saved(network))
}

pub fn can_shed(load: Load) -> Bool { load.shed_order > 0 and not load.is_off }

fn shed_until_saved(network: Network) -> Plan fails NoPlan {
  proved require rules.is_valid(network)

  claim if succeeds { rules.is_plan_for(network, result) }
  claim if rules.ends_trouble(network, []) { succeeds and result.loads.is_empty() }

  var left = in_order(network.loads), shed = List<Int>()
  loop {
    invariant rules.may_shed(network, shed) and rules.may_shed(network, left)
    invariant every load in left { not shed.has(load) }

    // Nothing is shed unless there was trouble at the start.
    invariant shed.is_empty() or not rules.ends_trouble(network, [])

    match try_shedding(network, shed) {
      :saved(found) => return found
      :troubled(is_troubled) => {
        bus = is_troubled.find(true) else panic("trouble is always on some island")
        next = left.find_where(load => is_troubled[network.loads[load].bus])
          else fail NoPlan { bus }
        shed.push(left.remove(next))
      }
    }
  }
}

// The positions of the loads that can be shed, with the first to go first.
fn in_order(loads: [Load]) -> List<Int> {
  claim every i in result { 0 <= i < loads.size and can_shed(loads[i]) }
  claim every j, later in result {
    every i in 0..j { result[i] != later }
  }

  var order = List<Int>()
  for i, load in loads {
    if can_shed(load) { order.push(i) }
  }

  order.sort_by(i => (loads[i].shed_order, i))
  order
}

// One load's return can make room for another's, so it goes on until a pass puts none back.
fn put_back(network: Network, take best: Plan) -> Plan {
  proved require rules.is_valid(network), rules.is_plan_for(network, best)

  claim rules.is_plan_for(network, result) and rules.needs_each(network, result.loads)
  claim result.loads.size <= (old best).loads.size

  loop {
    count = best.loads.size
    for i in reverse 0..count {
      invariant rules.is_plan_for(network, best) and i <= best.loads.size <= count

      // Until this pass puts a load back, each one that it has tried is needed.
      invariant if best.loads.size == count {
        every j in i..count { not rules.ends_trouble(network, best.loads.without(j)) }
      }

      var fewer = copy best.loads
      fewer.remove(i)
      if try_shedding(network, fewer) is :saved(better) { best = better }
    }

    if best.loads.size == count { return best }
  }
}

// Every try starts with the taps where `network` has them.
fn try_shedding(network: Network, shed: [Int]) -> Outcome {
  proved require rules.is_valid(network), rules.may_shed(network, shed)

  claim (result is :saved(_)) == rules.ends_trouble(network, shed)
  claim if result is :saved(found) { found.loads == shed and rules.is_plan_for(network, found) }

  var reduced = copy network, shed_mw = 0.0
  for i, load in shed {
    invariant identical(reduced, rules.after_shedding(network, shed[..i]))
    invariant identical(shed_mw, rules.demand_mw(network, shed[..i]))

    reduced.loads[load].is_off = true
    shed_mw += network.loads[load].mw
  }

  settled = taps.settle(reduced) catch why { return :troubled(trouble.in_failure(reduced, why)) }
  is_troubled = trouble.in_solution(reduced, shed, settled.solution)
  if is_troubled.has(true) { return :troubled(is_troubled) }
  :saved(Plan { loads: shed, shed_mw, solution: settled.solution })
}
