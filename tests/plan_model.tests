// Compares plans with a slow model, which follows README.md's words and only calls `preview`.

import random
import ../powergrid { Grid }
import ../src/actions { Action }
import ../src/network { Branch, Bus, Generator, Load, Network }
import ../src/samples { empty_network, line, midsize_plant, regulator, set_demand }
import ../src/shedding { NoPlan }
import ../src/solution { NoSolution }

data Question { network: Network, actions: List<Action> }

// A small grid that's often in several islands, with every kind of trouble.
fn random_question(seed: Int) -> Question {
  var rng = random.new(seed)
  var network = empty_network(), first = 0
  for bus in 0..6 {
    network.buses.push(Bus {})
    if bus == 0 or (bus > 1 and rng.below(4) == 0) {
      first = bus
      (min_mw, max_mw) = (F64(15 * rng.below(3)), F64(50 + rng.below(150)))
      network.generators.push(Generator {
        ..midsize_plant(bus),
        min_mw,
        scheduled_mw: 40.0,
        max_mw,
      })

      continue
    }

    from = first + rng.below(bus - first)
    for _ in 0..=rng.below(2) { network.branches.push(random_branch(edit rng, from, bus)) }
  }

  for _ in 0..9 { network.loads.push(random_load(edit rng)) }
  actions = List.filled_by(rng.below(3), _ => random_action(edit rng, network))
  Question { network, actions }
}

fn random_branch(edit rng: random.Rng, from: Int, to: Int) -> Branch {
  Branch {
    ..line(from, to, 0.01, if rng.below(3) == 0 { 0.9 } else { 0.1 }),
    rating_mva: F64(30 + rng.below(90)),
    transformer: if rng.below(4) == 0 { regulator() } else { none },
  }
}

fn random_load(edit rng: random.Rng) -> Load {
  Load {
    bus: rng.below(6),
    mw: F64(5 * rng.below(9)),
    mvar: F64(rng.below(20) - 5),
    is_off: rng.below(10) == 0,
    shed_order: rng.below(5),
  }
}

fn random_action(edit rng: random.Rng, network: Network) -> Action {
  load = rng.below(network.loads.size)
  match rng.below(6) {
    0 => :disconnect_load(load)
    1 => :connect_load(load)
    2 => set_demand(load, F64(rng.below(100)), 5.0)
    3 => :stop_generator(rng.below(network.generators.size))
    else => :open_branch(rng.below(network.branches.size))
  }
}

fn followed_by(actions: [Action], shed: [Int]) -> List<Action> {
  actions + shed.map(load => Action.disconnect_load(load))
}

fn network_after(grid: Grid, actions: [Action]) -> Network {
  var changed = copy grid
  changed.apply(actions)
  changed.snapshot()
}

// The model calls each island by its first bus.
fn first_buses(network: Network) -> List<Int> {
  var firsts = List.filled_by(network.buses.size, bus => Int(bus))
  for _ in network.buses {
    for branch in network.branches {
      if branch.is_open { continue }
      first = min(firsts[branch.from], firsts[branch.to])
      firsts[branch.from] = first
      firsts[branch.to] = first
    }
  }

  firsts
}

fn islands_in_trouble(grid: Grid, actions: [Action], shed: [Int]) -> List<Int> {
  network = network_after(grid, followed_by(actions, shed))
  firsts = first_buses(network)
  solution = grid.preview(followed_by(actions, shed)) catch NoSolution(why) {
    return if why.bus is some(bus) { [bus] } else { firsts }
  }

  var troubled = List<Int>()
  for i, branch in network.branches {
    if solution.branches[i].loading > 1.00001 { troubled.push(firsts[branch.to]) }
  }

  for bus, found in solution.buses {
    var lacking_mw = 0.0, has_shed = false, has_connected = false
    for i, load in network.loads {
      if firsts[load.bus] != firsts[bus] { continue }
      if shed.has(i) { has_shed = true }
      if load.is_off { continue }
      has_connected = true
      lacking_mw += load.mw - solution.served[i].mw
    }

    is_low = found.voltage < network.buses[bus].min_voltage - 0.00001
    is_troubled = if found.is_live {
      is_low or lacking_mw > 0.001
    } else {
      has_shed and has_connected
    }

    if is_troubled { troubled.push(firsts[bus]) }
  }

  troubled
}

fn model_plan(grid: Grid, actions: [Action]) -> List<Int> {
  network = network_after(grid, actions)
  firsts = first_buses(network)
  var shed = List<Int>()
  loop {
    troubled = islands_in_trouble(grid, actions, shed)
    bus = troubled.min() else break
    var next: Int? = none
    for i, load in network.loads {
      if load.shed_order == 0 or load.is_off or shed.has(i) { continue }
      if next is some(j) and network.loads[j].shed_order <= load.shed_order { continue }
      if troubled.has(firsts[load.bus]) { next = i }
    }

    shed.push(next else fail NoPlan { bus })
  }

  loop {
    before = copy shed
    for load in before.reversed() {
      others = shed.filter(other => other != load)
      if islands_in_trouble(grid, actions, others).is_empty() { shed = others }
    }

    if shed == before { return shed }
  }
}

test "a plan sheds what the model does, or fails where it does" (seed: Int) {
  Question { network, actions } = random_question(seed)
  grid = Grid.new(network)
  expected = model_plan(grid, actions) catch NoPlan(failure) {
    expect grid.plan_shedding(actions) fails NoPlan(why) and why == failure
    return
  }

  plan = grid.plan_shedding(actions)
  loads = network_after(grid, actions).loads
  expect plan.loads == expected and plan.shed_mw == expected.sum(load => loads[load].mw)
}

test "a plan comes true, sheds nothing that it needn't, and leaves the grid untouched" (seed: Int) {
  Question { network, actions } = random_question(seed)
  var grid = Grid.new(network)
  plan = grid.plan_shedding(actions) catch NoPlan(_) { return }
  expect grid.snapshot() == network
  expect islands_in_trouble(grid, actions, plan.loads).is_empty()
  for load in plan.loads {
    expect network.loads[load].shed_order > 0
    others = plan.loads.filter(other => other != load)
    expect not islands_in_trouble(grid, actions, others).is_empty()
  }

  grid.apply(followed_by(actions, plan.loads))
  expect grid.solve() == plan.solution
}

test "an unsolved outage reports its plan's MW, and shed_order changes nothing else" (seed: Int) {
  var network = random_question(seed).network
  grid = Grid.new(network)
  ranked = grid.rank_outages() catch _ { return }
  unsolved = ranked.count(outage => outage.severity is :unsolved)
  for outage in ranked[..unsolved] {
    shed: List<Int>? = model_plan(grid, [:open_branch(outage.branch)]) catch NoPlan(_) { none }
    expect outage.shed_mw == shed.map(loads => loads.sum(load => network.loads[load].mw))
  }

  for edit load in network.loads { load.shed_order = 0 }
  expect ranked[unsolved..] == Grid.new(network).rank_outages()[unsolved..]
  expect grid.preview([]) == Grid.new(network).preview([])
}
