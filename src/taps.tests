import random
import ./network { Branch, Bus, Generator, Load, Transformer }
import ./samples { huge_plant, line, regulator, substation }
import ./solution { TapState }

fn taps_of(network: Network) -> List<(Int, TapState)> {
  settle(network).solution.branches.map(branch => (Int(branch.tap_position), branch.tap_state))
}

test "a tap steps just far enough to bring its voltage into the band" {
  // The drop is about 0.005 + 0.03 + 0.002, and each step is 0.00625.
  settled = settle(substation(50.0, 30.0))
  expect settled.network.branches[0].transformer == Transformer { ..regulator(), position: 5 }
  expect 0.99 <= settled.solution.buses[1].voltage < 0.9965
  expect taps_of(substation(50.0, 30.0)) == [(5, :in_band)]
  expect taps_of(substation(0.0, 0.0, Transformer { ..regulator(), position: 9 }))
    == [(1, :in_band)]
}

test "a tap stops at the end of its range" {
  expect taps_of(substation(50.0, 150.0)) == [(16, :at_limit)]
  expect taps_of(substation(0.0, -150.0)) == [(-16, :at_limit)]
}

test "a tap stays where it is if it's manual, open or dark" {
  var network = substation(50.0, 30.0, Transformer { ..regulator(), position: -2 })
  match each(0..3) {
    0 => network.branches[0].transformer = Transformer {
      ..regulator(),
      position: -2,
      is_automatic: false,
    }
    1 => network.branches[0].is_open = true
    else => network.generators[0].is_off = true
  }

  expect taps_of(network) == [(-2, :idle)]
}

test "an open transformer's tap stays where it is, though its bus is fed another way" {
  var network = substation(50.0, 30.0)
  network.branches[0].is_open = true
  network.branches.push(line(0, 1))
  expect settle(network).solution.buses[1].voltage < 0.99
  expect taps_of(network) == [(0, :idle), (0, :idle)]
}

test "a tap steps once its voltage is just outside the band, on either side" {
  // With no load, the voltage at position 0 is 1.
  (target_voltage, position) = each((0.9899, -1), (0.9901, 0), (1.0099, 0), (1.0101, 1))
  tap = Transformer { ..regulator(), target_voltage }
  expect taps_of(substation(0.0, 0.0, tap)) == [(position, :in_band)]
}

test "a tie in a cycle is settled the same way wherever the cycle was entered" {
  low = Visit { positions: [3], next: [4], error: 0.003 }
  high = Visit { positions: [4], next: [3], error: 0.003 }
  expect best_of([low, high]) == low and best_of([high, low]) == low
}

test "a tap whose band is narrower than its step rests at the nearer position, from any start" {
  tap = Transformer { ..regulator(), position: i8(each(-16..=16)), deadband: 0.0001 }
  expect taps_of(substation(0.0, 0.0, Transformer { ..tap, target_voltage: 1.02 })) == [(3, :held)]
  expect taps_of(substation(0.0, 0.0, Transformer { ..tap, target_voltage: 1.024 })) == [(4, :held)]
}

test "transformers in parallel step together" {
  var network = substation(100.0, 60.0)
  network.branches.push(network.branches[0])
  expect taps_of(network) == [(5, :in_band), (5, :in_band)]
}

test "a tap steps back down once the one that feeds it has caught up" {
  var network = substation(50.0, 0.0, Transformer { ..regulator(), position: -12 })
  network.buses.push(Bus {})
  network.branches.push(Branch { ..line(1, 2), transformer: regulator() })
  [(upstream, :in_band), (downstream, :in_band)] = taps_of(network) else panic("both are in band")
  expect upstream == 0 and downstream == 2
}

test "there's no solution if a tap steps down to where there's none" {
  // A lower voltage takes more MVAr from the generator, which has almost none to spare.
  var network = substation(100.0, 0.0, Transformer { ..regulator(), target_voltage: 0.9 })
  network.generators[0].max_mvar = 10.8
  expect settle(network) fails NoSolution { reason: :tap_steps, bus: 0 }
}

// A row of taps that each regulate the bus behind them, which they can't move. So each runs to the
// end of its range, and its last steps push the next one's voltage out of its band.
fn dominoes(count: Size) -> Network {
  branches = List.filled_by(count, bus => {
    tap = Transformer {
      step: 0.0001,
      max_position: 127,
      is_automatic: true,
      target_voltage: 1.0127.powi(-bus) + 0.2002,
      deadband: 0.2,
    }

    Branch { ..line(bus + 1, bus), transformer: tap }
  })

  Network {
    buses: List.filled(count + 1, Bus {}),
    branches,
    generators: [huge_plant(0)],
    loads: [],
  }
}

test "taps that need 1,000 rounds come to rest" {
  expect taps_of(dominoes(8)) == List.filled(8, (127, TapState.at_limit))
}

test "taps that need more than 1,024 rounds don't move again in the next solve" {
  settled = settle(dominoes(9))
  expect positions_of(settle(settled.network).network) == positions_of(settled.network)
  expect taps_of(dominoes(9))[..2] == [(0, :held), (0, :in_band)]
}

test "taps that don't come to rest don't keep a town on another island from its voltage" {
  var network = dominoes(9)
  network.buses.extend([Bus {}, Bus {}])
  network.branches.push(Branch { ..line(10, 11), transformer: regulator() })
  network.generators.push(huge_plant(10))
  network.loads.push(Load { bus: 11, mw: 50.0, mvar: 70.0 })
  expect taps_of(network)[9] == (11, :in_band)
}

// A mesh like a brick wall, in which half of the branches have taps that hunt, as does each town's.
fn hunting_mesh(seed: Int, side: Size) -> Network {
  var rng = random.new(seed), count = side * side
  var network = Network {
    buses: List.filled(count, Bus {}),
    branches: [],
    generators: [],
    loads: [],
  }

  tap = Transformer { ..regulator(), step: 0.0125, deadband: 0.0 }
  for bus in 0..count {
    goes_down = bus + side < count and (bus % side + bus / side) % 2 == 0
    for (is_there, next) in [(bus % side + 1 < side, bus + 1), (goes_down, bus + side)] {
      if not is_there { continue }
      transformer: Transformer? = if rng.below(2) == 0 { tap } else { none }
      network.branches.push(Branch {
        ..line(bus, next, 0.01, 0.04 + 0.06 * rng.float()),
        transformer,
      })
    }

    if bus % 6 == 0 { network.generators.push(huge_plant(bus)) }
    if bus % 3 == 1 {
      town = network.buses.size
      network.buses.push(Bus {})
      network.branches.push(Branch { ..line(bus, town, 0.0, 0.3), transformer: tap })
      network.loads.push(Load { bus: town, mw: 30.0, mvar: 20.0 })
    }
  }

  network
}

test "however many taps hunt, the towns end near their targets, and then no tap moves again" {
  set_time_limit(120s)
  network = hunting_mesh(each(0..6), each(3, 8, 12))
  settled = settle(network)

  // They start about 0.1 away. The best point is the best in all, so one town may still be far
  // off.
  error = network.loads.sum(town => (settled.solution.buses[town.bus].voltage - 1.0).abs())
  expect error / F64(network.loads.size) < 0.02
  expect positions_of(settle(settled.network).network) == positions_of(settled.network)
}

test "a failure after a step names the island that fails, though another's tap steps too" {
  var network = substation(50.0, 30.0)
  network.buses.extend([Bus {}, Bus {}])
  tap = Transformer { ..regulator(), target_voltage: 0.9 }
  network.branches.push(Branch { ..line(2, 3), transformer: tap })
  network.generators.push(Generator { ..huge_plant(2), max_mvar: 10.8 })
  network.loads.push(Load { bus: 3, mw: 100.0, mvar: 0.0 })
  expect settle(network) fails NoSolution { reason: :tap_steps, bus: 2 }
}

test "there's no solution if a tap steps past what its line can carry" {
  // At 1 per unit the line can deliver 452 MW, and at 0.9 only 366.
  network = substation(400.0, 0.0, Transformer { ..regulator(), target_voltage: 0.6 })
  expect flow.solve(network).unserved_mw == 0.0
  expect solve_at(network, [-16]) fails NoSolution { reason: :diverged, bus: 0 }
  expect settle(network) fails NoSolution { reason: :tap_steps, bus: 0 }
}

test "there's no solution if a tap steps to an answer that's thrown away" {
  // A step sends current around the pair, and its losses vanish beside the huge load.
  var network = substation(0.0, 0.0, Transformer { ..regulator(), target_voltage: 1.05 })
  network.branches.push(line(0, 1))
  network.buses.push(Bus {})
  network.generators.push(Generator { ..huge_plant(2), max_mw: 1e15 })
  network.loads.push(Load { bus: 2, mw: 1e15, mvar: 0.0 })
  expect solve_at(network, [16, 0]) fails NoSolution { reason: :failed_check, .. }
  expect settle(network) fails NoSolution { reason: :tap_steps, bus: none }
}
