import ./src/network { Bus, Generator, Load, Transformer }
import ./src/planted { plant_network }
import ./src/samples {
  coarse_tap, empty_network, feeder, ieee_14, lossless, midsize_plant, regulator, set_demand,
  set_tap, severities, substation,
}
import ./src/solution { GeneratorResult }

test "opening a line shifts its load to its neighbor, and closing it shifts it back" {
  var grid = Grid.new(ieee_14())
  before = grid.solve()
  both_mw = before.branches[0].at_from.mw + before.branches[1].at_from.mw
  grid.apply([:open_branch(1)])
  after = grid.solve()
  expect after.branches[1].loading == 0.0 and after.branches[0].at_from.mw > both_mw
  grid.apply([:close_branch(1)])
  expect grid.solve() == before
}

test "a grid with no solution says so, and recovers when the cause is undone" {
  var grid = Grid.new(feeder(50.0, 10.0))
  before = grid.solve()
  grid.apply([set_demand(0, 900.0)])
  expect grid.solve() fails NoSolution { reason: :diverged, .. }
  grid.apply([set_demand(0, 50.0, 10.0)])
  expect grid.solve() == before
}

test "solving moves the live taps, and a preview doesn't" {
  var grid = Grid.new(substation(50.0, 30.0))
  before = grid.solve()
  standing = grid.snapshot()
  expect standing.branches[0].transformer?.position == 5

  heat = set_demand(0, 90.0, 60.0)
  previewed = grid.preview([heat])
  expect previewed.branches[0].tap_position > 5
  expect grid.snapshot() == standing and grid.solve() == before

  grid.apply([heat])
  expect grid.solve() == previewed
}

type Pick = Int where 0 <= it < 16
type Move = flip_branch(Pick) | flip_generator(Pick) | flip_load(Pick) | scale_load(Pick, u8)
type Moves = List<Move> where it.size <= 8

// Every third branch has an automatic tap, and half of those have a band that's too narrow to hit.
fn lesson(seed: Int) -> Network {
  var network = plant_network(seed, 8).network
  for i, edit branch in network.branches {
    if i % 3 != 0 { continue }
    branch.transformer = Transformer {
      ..regulator(),
      deadband: if i % 2 == 0 { 0.001 } else { 0.01 },
    }
  }

  for i, edit generator in network.generators {
    generator.min_mw = generator.scheduled_mw * F64(i % 2) / 2.0
    generator.min_mvar -= 50.0
    generator.max_mvar += 50.0
  }

  network
}

fn action_for(move: Move, network: Network) -> Action {
  match move {
    :flip_branch(pick) => {
      i = pick % network.branches.size
      if network.branches[i].is_open { :close_branch(i) } else { :open_branch(i) }
    }
    :flip_generator(pick) => {
      i = pick % network.generators.size
      if network.generators[i].is_off { :start_generator(i) } else { :stop_generator(i) }
    }
    :flip_load(pick) => {
      i = pick % network.loads.size
      if network.loads[i].is_off { :connect_load(i) } else { :disconnect_load(i) }
    }
    :scale_load(pick, size) => {
      load = pick % network.loads.size
      set_demand(load, F64(size), F64(size) / 3.0)
    }
  }
}

// The buses that closed branches connect to `start`, by a plain search.
fn reached_from(start: Int, network: Network) -> Set<Int> {
  var reached = Set.of([start])
  for _ in network.buses {
    for branch in network.branches {
      ends = [branch.from, branch.to]
      if not branch.is_open and ends.any(bus => reached.has(bus)) { reached.extend(ends) }
    }
  }

  reached
}

// Adds up the lists, and works out the losses from each branch's current and resistance.
fn expect_power_to_add_up(network: Network, solution: Solution) {
  var loss_mw = 0.0
  for i, branch in network.branches {
    (voltage, arriving) = (solution.buses[branch.to].voltage, solution.branches[i].at_to)
    if branch.is_open or voltage == 0.0 { continue }
    mvar = arriving.mvar + 50.0 * branch.charging * voltage * voltage
    loss_mw += branch.resistance * (arriving.mw.hypot(mvar) / voltage).powi(2) / 100.0
  }

  generation_mw = solution.generators.sum(generator => generator.output.mw)
  served_mw = solution.served.sum(power => power.mw)
  demand_mw = network.loads.filter(load => not load.is_off).sum(load => load.mw)
  expect generation_mw.is_near(served_mw + loss_mw, 0.001)
  expect solution.generation_mw == generation_mw and solution.served_mw == served_mw
  expect solution.loss_mw.is_near(loss_mw, 1e-6)
  expect solution.unserved_mw.is_near(demand_mw - served_mw, 1e-6)
}

test "the rules hold throughout a lesson" (seed: Int, moves: Moves) {
  var grid = Grid.new(lesson(seed))
  for move in moves {
    standing = grid.snapshot()
    action = action_for(move, standing)
    previewed: Solution? = grid.preview([action]) catch _ { none }
    expect grid.snapshot() == standing

    grid.apply([action])
    solved: Solution? = grid.solve() catch _ { none }
    expect solved == previewed
    solution = solved else continue
    network = grid.snapshot()
    expect_power_to_add_up(network, solution)
    expect grid.solve() == solution and grid.snapshot() == network

    for bus, found in solution.buses {
      reached = reached_from(bus, network)
      var is_fed = false
      for i, generator in network.generators {
        is_running = solution.generators[i].state is not :off | :tripped
        if is_running and reached.has(generator.bus) { is_fed = true }
      }

      expect found.is_live == is_fed
    }
  }
}

test "each ranked outage agrees with really opening the line" (seed: Int, moves: Moves) {
  var grid = Grid.new(lesson(seed))
  for move in moves { grid.apply([action_for(move, grid.snapshot())]) }
  before = grid.solve() catch _ { return }
  standing = grid.snapshot()
  ranked = grid.rank_outages()
  expect grid.snapshot() == standing

  for outage in ranked {
    var trial = copy grid
    trial.apply([:open_branch(outage.branch)])
    after = trial.solve() catch _ {
      expect outage.severity is :unsolved
      continue
    }

    var lost_mw = 0.0, is_cut_off = false
    for i, load in standing.loads {
      if load.is_off { continue }
      if after.served[i].mw < before.served[i].mw {
        lost_mw += before.served[i].mw - after.served[i].mw
      }

      if before.buses[load.bus].is_live and not after.buses[load.bus].is_live { is_cut_off = true }
    }

    loses_demand = is_cut_off or lost_mw > 0.001
    expect (outage.severity is :loses_demand) == loses_demand
    expect outage.impact?.lost_mw == if loses_demand { lost_mw } else { 0.0 }

    lost = standing.branches[outage.branch]
    if before.buses[lost.from].is_live
        and not reached_from(lost.from, trial.snapshot()).has(lost.to) {
      expect outage.severity is not :harmless
    }
  }
}

test "an extreme number is refused, solved or said to have no solution, and never panics" {
  extreme = each(0.0, 5e-324, 1e-300, 1e-12, 1e12, 1e150, F64.max_value()) * each(1.0, -1.0)
  var network = substation(50.0, 10.0)
  edit tap = network.branches[0].transformer else panic("a substation has a transformer")
  match each(0..14) {
    0 => tap.ratio = extreme
    1 => tap.step = extreme
    2 => tap.target_voltage = extreme
    3 => network.base_mva = extreme
    4 => network.buses[1].shunt_mvar = extreme
    5 => network.branches[0].resistance = extreme
    6 => network.branches[0].reactance = extreme
    7 => network.branches[0].charging = extreme
    8 => network.branches[0].rating_mva = extreme
    9 => network.generators[0].max_mw = extreme
    10 => network.generators[0].max_mvar = extreme
    11 => network.generators[0].target_voltage = extreme
    12 => network.loads[0].mw = extreme
    else => network.loads[0].mvar = extreme
  }

  var grid = Grid.new(network) catch _ { return }
  solution = grid.solve() catch _ { return }
  expect solution.buses.all(bus => bus.voltage.is_finite() and bus.angle_degrees.is_finite())
  expect grid.rank_outages().size == 1
}

test "a huge number can stand for a generator with no limits" {
  var network = feeder(50.0, 10.0)
  edit generator = network.generators[0]
  (generator.min_mvar, generator.max_mvar, generator.max_mw) = (-1e150, 1e150, 1e150)
  expect Grid.new(network).preview([]) == Grid.new(feeder(50.0, 10.0)).preview([])
}

test "an empty network has an empty solution" {
  var grid = Grid.new(empty_network())
  expect grid.solve().generation_mw == 0.0 and grid.rank_outages().is_empty()
}

// No claim says any of this, so a solver could break it and still pass its audit.
fn expect_fair_dispatch(network: Network, solution: Solution, island: Int) {
  var running = List<(Generator, GeneratorResult)>(), all_min_mw = 0.0, has_tripped = false
  for i, unit in network.generators {
    found = solution.generators[i]
    expect (found.state is :off) == unit.is_off
    if unit.is_off or solution.buses[unit.bus].island != island { continue }
    all_min_mw += unit.min_mw
    if found.state is :tripped { has_tripped = true } else { running.push((unit, found)) }
  }

  // Each has used the same part of its room. It's 1 at the maximum, and -1 at the minimum.
  efforts = running.map(((unit, found)) => {
    change = found.output.mw - unit.scheduled_mw
    limit = if change > 0.0 { unit.max_mw } else { unit.min_mw }
    change / (limit - unit.scheduled_mw).abs()
  })

  expect efforts.all(effort => effort.is_near(efforts[0], 1e-6))
  for (unit, found) in running {
    above_target = solution.buses[unit.bus].voltage - unit.target_voltage
    expect match found.state {
      :at_max_mvar => above_target < 1e-6 and found.output.mvar == unit.max_mvar
      :at_min_mvar => above_target > -1e-6 and found.output.mvar == unit.min_mvar
      else => above_target == 0.0
    }
  }

  var wanted_mw = 0.0, served_mw = 0.0, has_load = false
  for i, load in network.loads {
    if load.is_off or solution.buses[load.bus].island != island { continue }
    has_load = true
    wanted_mw += load.mw
    served_mw += solution.served[i].mw
  }

  // Without a surplus, generators only trip all together, on an island with no load.
  if has_tripped {
    expect all_min_mw > wanted_mw or (not has_load and running.is_empty())
  }

  if served_mw < wanted_mw { expect efforts.all(effort => effort == 1.0) }
  for i, load in network.loads {
    if solution.buses[load.bus].island != island { continue }
    fraction = if load.is_off or wanted_mw == 0.0 { 0.0 } else { served_mw / wanted_mw }
    expect solution.served[i].mw.is_near(load.mw * fraction, 1e-9)
    expect solution.served[i].mvar.is_near(load.mvar * fraction, 1e-9)
  }
}

test "throughout a lesson, trips and cuts have a cause, and the work is shared" (
  seed: Int,
  moves: Moves,
) {
  var grid = Grid.new(lesson(seed))
  for move in moves {
    grid.apply([action_for(move, grid.snapshot())])
    solution = grid.solve() catch why {
      // With ordinary numbers, only a bug could fail the audit.
      expect why.reason is not :failed_check
      continue
    }

    for island in Set.of(solution.buses.map(bus => bus.island)) {
      expect_fair_dispatch(grid.snapshot(), solution, island)
    }
  }
}

// Two lines and then two transformers lead from a plant to a city. Only branch 2's tap is
// automatic, so as it climbs, MVAr go around the pair, and the plant has to make them up.
fn city(max_mvar: F64, position: i8 = 3) -> Network {
  manual = Transformer { ..coarse_tap(0), is_automatic: false }
  Network {
    buses: List.filled(3, Bus {}),
    branches: [
      lossless(0, 1),
      lossless(0, 1),
      lossless(1, 2, coarse_tap(position)),
      lossless(1, 2, manual),
    ],
    generators: [Generator { ..midsize_plant(0), max_mvar, target_voltage: 1.02 }],
    loads: [Load { bus: 2, mw: 80.0, mvar: 40.0 }],
  }
}

test "an outage is unsolved if a tap would then climb until there's no solution" {
  var grid = Grid.new(city(56.0))
  solution = grid.solve()
  expect solution.branches[2].tap_position == 3
  expect solution.buses[2].voltage.is_near(0.9945, 0.00005)
  expect severities(grid.rank_outages())
    == [(0, :unsolved), (1, :unsolved), (2, :beyond_limits), (3, :harmless)]
}

test "a tap with no solution ahead of it isn't shown as holding a town on another island down" {
  var network = city(56.0, 6)
  network.branches[0].is_open = true
  network.buses.extend([Bus {}, Bus {}])
  network.branches.push(lossless(3, 4, coarse_tap(0)))
  network.generators.push(midsize_plant(3))
  network.loads.push(Load { bus: 4, mw: 80.0, mvar: 50.0 })
  var grid = Grid.new(network)
  expect grid.solve() fails NoSolution { reason: :tap_steps, bus: 0 }
  expect grid.snapshot() == network

  grid.apply([set_tap(2, 6)])
  solution = grid.solve()
  expect solution.branches[4].tap_position == 4
  expect solution.buses[4].voltage.is_near(0.9968, 0.00005)
}

test "taps that step until there's no solution are left where they were, and can be set by hand" {
  var grid = Grid.new(city(56.0))
  failure = NoSolution { reason: :tap_steps, bus: 0 }
  expect grid.preview([:open_branch(0)]) fails NoSolution(why) and why == failure
  grid.apply([:open_branch(0)])
  expect grid.solve() fails why and why == failure
  expect grid.rank_outages() fails why and why == failure
  expect grid.snapshot().branches[2].transformer?.position == 3

  grid.apply([set_tap(2, 6)])
  solution = grid.solve()
  expect solution.buses[2].voltage.is_near(0.9835, 0.00005)
  expect solution.generators[0].output.mvar.is_near(55.93, 0.005)

  // Before any tap has moved, the reason is the solver's own.
  grid.apply([set_tap(2, 7)])
  expect grid.solve() fails NoSolution { reason: :mvar_limits, bus: 0 }

  // With its partner out, it's released where it is.
  grid.apply([:open_branch(3), :release_tap(2), :close_branch(3)])
  expect grid.solve() fails NoSolution { reason: :mvar_limits, bus: 0 }

  // With its partner in, it starts from that one's 0, and climbs again.
  grid.apply([set_tap(2, 7), :release_tap(2)])
  expect grid.solve() fails why and why == failure
  expect grid.snapshot().branches[2].transformer?.position == 0
}

test "an outage is harmless if the plant has the MVAr for all of the tap's steps" {
  grid = Grid.new(city(60.0))
  ranked = severities(grid.rank_outages())
  expect ranked.has((0, :harmless)) and ranked.has((1, :harmless))
  solution = grid.preview([:open_branch(0)])
  expect solution.branches[2].tap_position == 8 and solution.branches[2].tap_state is :in_band
  expect solution.buses[2].voltage.is_near(0.9936, 0.00005)
  expect solution.generators[0].output.mvar.is_near(58.12, 0.005)
}

test "a snapshot keeps each shed_order, whatever is done to the load" {
  var network = ieee_14()
  network.loads[1].shed_order = Int.max_value()
  var grid = Grid.new(network)
  grid.apply([:disconnect_load(1), set_demand(1, 5.0, 1.0)])
  _ = grid.solve()
  expect grid.snapshot().loads[..2].map(load => load.shed_order) == [0, Int.max_value()]
}
