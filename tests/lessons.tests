// Plays random lessons, and checks the rules after each move.

import ../powergrid { Grid }
import ../src/actions { Action }
import ../src/network { Generator, Network, Transformer }
import ../src/planted { plant_network }
import ../src/samples { regulator, set_demand }
import ../src/solution { GeneratorResult, Solution }

type Pick = Int where 0 <= it < 16
type Move = flip_branch(Pick) | flip_generator(Pick) | flip_load(Pick) | scale_load(Pick, u8)
type Moves = List<Move> where it.size <= 8

// Every third branch has an automatic tap, and half of those have a band that's too narrow to hit.
fn lesson(seed: Int) -> Network {
  var network = plant_network(seed, 8).network
  for i, edit branch in network.branches {
    if i % 3 != 0 { continue }
    branch.transformer = Transformer {
      ..regulator(),
      deadband: if i % 2 == 0 { 0.001 } else { 0.01 },
    }
  }

  for i, edit generator in network.generators {
    generator.min_mw = generator.scheduled_mw * F64(i % 2) / 2.0
    generator.min_mvar -= 50.0
    generator.max_mvar += 50.0
  }

  network
}

fn action_for(move: Move, network: Network) -> Action {
  match move {
    :flip_branch(pick) => {
      i = pick % network.branches.size
      if network.branches[i].is_open { :close_branch(i) } else { :open_branch(i) }
    }
    :flip_generator(pick) => {
      i = pick % network.generators.size
      if network.generators[i].is_off { :start_generator(i) } else { :stop_generator(i) }
    }
    :flip_load(pick) => {
      i = pick % network.loads.size
      if network.loads[i].is_off { :connect_load(i) } else { :disconnect_load(i) }
    }
    :scale_load(pick, size) => {
      load = pick % network.loads.size
      set_demand(load, F64(size), F64(size) / 3.0)
    }
  }
}

// The buses that closed branches connect to `start`, by a plain search.
fn reached_from(start: Int, network: Network) -> Set<Int> {
  var reached = Set.of([start])
  for _ in network.buses {
    for branch in network.branches {
      ends = [branch.from, branch.to]
      if not branch.is_open and ends.any(bus => reached.has(bus)) { reached.extend(ends) }
    }
  }

  reached
}

// Adds up the lists, and works out the losses from each branch's current and resistance.
fn expect_power_to_add_up(network: Network, solution: Solution) {
  var loss_mw = 0.0
  for i, branch in network.branches {
    (voltage, arriving) = (solution.buses[branch.to].voltage, solution.branches[i].at_to)
    if branch.is_open or voltage == 0.0 { continue }
    mvar = arriving.mvar + 50.0 * branch.charging * voltage * voltage
    loss_mw += branch.resistance * (arriving.mw.hypot(mvar) / voltage).powi(2) / 100.0
  }

  generation_mw = solution.generators.sum(generator => generator.output.mw)
  served_mw = solution.served.sum(power => power.mw)
  demand_mw = network.loads.filter(load => not load.is_off).sum(load => load.mw)
  expect generation_mw.is_near(served_mw + loss_mw, 0.001)
  expect solution.generation_mw == generation_mw and solution.served_mw == served_mw
  expect solution.loss_mw.is_near(loss_mw, 1e-6)
  expect solution.unserved_mw.is_near(demand_mw - served_mw, 1e-6)
}

test "the rules hold throughout a lesson" (seed: Int, moves: Moves) {
  var grid = Grid.new(lesson(seed))
  for move in moves {
    standing = grid.snapshot()
    action = action_for(move, standing)
    previewed: Solution? = grid.preview([action]) catch _ { none }
    expect grid.snapshot() == standing

    grid.apply([action])
    solved: Solution? = grid.solve() catch _ { none }
    expect solved == previewed
    solution = solved else continue
    network = grid.snapshot()
    expect_power_to_add_up(network, solution)
    expect grid.solve() == solution and grid.snapshot() == network

    for bus, found in solution.buses {
      reached = reached_from(bus, network)
      var is_fed = false
      for i, generator in network.generators {
        is_running = solution.generators[i].state is not :off | :tripped
        if is_running and reached.has(generator.bus) { is_fed = true }
      }

      expect found.is_live == is_fed
    }
  }
}

test "each ranked outage agrees with really opening the line" (seed: Int, moves: Moves) {
  var grid = Grid.new(lesson(seed))
  for move in moves { grid.apply([action_for(move, grid.snapshot())]) }
  before = grid.solve() catch _ { return }
  standing = grid.snapshot()
  ranked = grid.rank_outages()
  expect grid.snapshot() == standing

  for outage in ranked {
    var trial = copy grid
    trial.apply([:open_branch(outage.branch)])
    after = trial.solve() catch _ {
      expect outage.severity is :unsolved
      continue
    }

    var lost_mw = 0.0, is_cut_off = false
    for i, load in standing.loads {
      if load.is_off { continue }
      if after.served[i].mw < before.served[i].mw {
        lost_mw += before.served[i].mw - after.served[i].mw
      }

      if before.buses[load.bus].is_live and not after.buses[load.bus].is_live { is_cut_off = true }
    }

    loses_demand = is_cut_off or lost_mw > 0.001
    expect (outage.severity is :loses_demand) == loses_demand
    expect outage.impact?.lost_mw == if loses_demand { lost_mw } else { 0.0 }

    lost = standing.branches[outage.branch]
    if before.buses[lost.from].is_live
        and not reached_from(lost.from, trial.snapshot()).has(lost.to) {
      expect outage.severity is not :harmless
    }
  }
}

// No claim says any of this, so a solver could break it and still pass its audit.
fn expect_fair_dispatch(network: Network, solution: Solution, island: Int) {
  var running = List<(Generator, GeneratorResult)>(), all_min_mw = 0.0, has_tripped = false
  for i, unit in network.generators {
    found = solution.generators[i]
    expect (found.state is :off) == unit.is_off
    if unit.is_off or solution.buses[unit.bus].island != island { continue }
    all_min_mw += unit.min_mw
    if found.state is :tripped { has_tripped = true } else { running.push((unit, found)) }
  }

  // Each has used the same part of its room. It's 1 at the maximum, and -1 at the minimum.
  efforts = running.map(((unit, found)) => {
    change = found.output.mw - unit.scheduled_mw
    limit = if change > 0.0 { unit.max_mw } else { unit.min_mw }
    change / (limit - unit.scheduled_mw).abs()
  })

  expect efforts.all(effort => effort.is_near(efforts[0], 1e-6))
  for (unit, found) in running {
    above_target = solution.buses[unit.bus].voltage - unit.target_voltage
    expect match found.state {
      :at_max_mvar => above_target < 1e-6 and found.output.mvar == unit.max_mvar
      :at_min_mvar => above_target > -1e-6 and found.output.mvar == unit.min_mvar
      else => above_target == 0.0
    }
  }

  var wanted_mw = 0.0, served_mw = 0.0, has_load = false
  for i, load in network.loads {
    if load.is_off or solution.buses[load.bus].island != island { continue }
    has_load = true
    wanted_mw += load.mw
    served_mw += solution.served[i].mw
  }

  // Without a surplus, generators only trip all together, on an island with no load.
  if has_tripped {
    expect all_min_mw > wanted_mw or (not has_load and running.is_empty())
  }

  if served_mw < wanted_mw { expect efforts.all(effort => effort == 1.0) }
  for i, load in network.loads {
    if solution.buses[load.bus].island != island { continue }
    fraction = if load.is_off or wanted_mw == 0.0 { 0.0 } else { served_mw / wanted_mw }
    expect solution.served[i].mw.is_near(load.mw * fraction, 1e-9)
    expect solution.served[i].mvar.is_near(load.mvar * fraction, 1e-9)
  }
}

test "throughout a lesson, trips and cuts have a cause, and the work is shared" (
  seed: Int,
  moves: Moves,
) {
  var grid = Grid.new(lesson(seed))
  for move in moves {
    grid.apply([action_for(move, grid.snapshot())])
    solution = grid.solve() catch why {
      // With ordinary numbers, only a bug could fail the audit.
      expect why.reason is not :failed_check
      continue
    }

    for island in Set.of(solution.buses.map(bus => bus.island)) {
      expect_fair_dispatch(grid.snapshot(), solution, island)
    }
  }
}
