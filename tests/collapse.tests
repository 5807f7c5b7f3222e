// A state past voltage collapse is never shown, however many towns are in one.

import random
import ../src/flow
import ../src/network { Branch, Bus, Generator, Load, Network }
import ../src/samples { feeder, huge_plant, ieee_14, line }
import ../src/solution { NoSolution }

// The equations also have roots at very low voltages, where no real grid could stay.
test "as demand grows the voltage falls until there's no solution, and none comes back" {
  var network = ieee_14(), lowest = F64.infinity(), is_collapsed = false
  network.generators[0].max_mvar = each(100.0, 10_000.0)
  for _ in 0..100 {
    for edit load in network.loads { (load.mw, load.mvar) = (load.mw * 1.01, load.mvar * 1.01) }
    solution = flow.solve(network) catch _ {
      is_collapsed = true
      continue
    }

    expect not is_collapsed and 0.5 < solution.buses[13].voltage < lowest
    lowest = solution.buses[13].voltage
  }

  expect is_collapsed and lowest < 1.0
}

test "a line that can't carry the demand has no solution, and isn't shown as a shortage" {
  // The line can deliver 207 MW at most, which takes 354 MW from the plant.
  var network = Network { ..feeder(400.0, 0.0), branches: [line(0, 1, 0.1, 0.1)] }
  network.generators[0].max_mw = 300.0
  expect flow.solve(network).served_mw.is_near(200.0, 0.001)
  network.generators[0].max_mw = 490.0
  expect flow.solve(network) fails NoSolution { reason: :diverged, bus: 0 }
}

type Tenths = Int where 0 <= it <= 20

// A town at the end of a line balances at two voltages, and a real grid only stays at the higher.
test "whatever the plant's size, a town is at the higher of its two voltages" (
  resistance: Tenths,
  lag: Tenths,
  extra_mw: u8,
) {
  (r, x, mw) = (0.01 * F64(resistance), 0.1, 100.0 + 3.0 * F64(extra_mw))
  var network = Network { ..feeder(mw, mw * F64(lag - 5) / 20.0), branches: [line(0, 1, r, x)] }
  for max_mw in 50..=800 by 10 {
    network.generators[0].max_mw = F64(max_mw)
    solution = flow.solve(network) catch _ {
      expect max_mw > 150  // Each of these lines can take that much.
      continue
    }

    // The two voltages multiply to the town's power times the line's impedance.
    mva = solution.served[0].mw.hypot(solution.served[0].mvar)
    expect solution.buses[1].voltage.powi(2) >= mva / 100.0 * r.hypot(x) - 1e-6
  }
}

test "two towns that collapse together have no solution, whichever bus comes first" {
  (hub, east, west) = each((0, 1, 2), (1, 0, 2))
  network = Network {
    buses: List.filled(3, Bus {}),
    branches: [east, west].map(town => line(hub, town, 0.1, 0.1)),
    generators: [Generator { ..huge_plant(hub), max_mw: 900.0 }],
    loads: [east, west].map(bus => Load { bus, mw: 400.0, mvar: 0.0 }),
  }

  expect flow.solve(network) fails NoSolution { reason: :diverged, bus: 0 }
}

// A town on a line of its own from the plant.
data Town { resistance: F64, reactance: F64, mw: F64, mvar: F64, capacitor_mvar: F64 }

// The plant is at bus `hub`, and the towns have the other buses in order.
fn star(target_voltage: F64, towns: [Town], hub: Int = 0) -> Network {
  plant = Generator {
    bus: hub,
    scheduled_mw: 100.0,
    max_mw: 2000.0,
    min_mvar: -9999.0,
    max_mvar: 9999.0,
    target_voltage,
  }

  buses = List.filled(towns.size + 1, Bus {})
  var network = Network { buses, branches: [], generators: [plant], loads: [] }
  for i, town in towns {
    bus = if i < hub { i } else { i + 1 }
    network.buses[bus].shunt_mvar = town.capacitor_mvar
    network.branches.push(line(hub, bus, town.resistance, town.reactance))
    network.loads.push(Load { bus, mw: town.mw, mvar: town.mvar })
  }

  network
}

test "towns with large capacitors are at their stable voltage, or have no solution" {
  (target_voltage, town, stable) = each(
    (
      1.05,
      Town { resistance: 0.06, reactance: 0.6, mw: 80.0, mvar: 60.0, capacitor_mvar: 80.0 },
      1.15,
    ),
    (
      1.0,
      Town { resistance: 0.01, reactance: 0.5, mw: 170.0, mvar: 0.0, capacitor_mvar: 100.0 },
      1.687,
    ),
  )

  network = star(target_voltage, List.filled(each(1..=4), town))
  shown = flow.solve(network).buses[1..].map(bus => bus.voltage) catch _ { List<F64>() }
  expect shown.all(voltage => voltage.is_near(stable, 0.0005))
}

// A town balances at two voltages. This is the higher, by the two-bus formula, if it has any.
fn stable_voltage(source: F64, town: Town) -> F64? {
  (r, x, b) = (town.resistance, town.reactance, town.capacitor_mvar / 100.0)
  (p, q, squared) = (town.mw / 100.0, town.mvar / 100.0, r * r + x * x)
  leading = 1.0 - 2.0 * x * b + squared * b * b
  half = source * source / 2.0 - r * p - x * q + squared * q * b
  discriminant = half * half - leading * squared * (p * p + q * q)
  if discriminant < 0.0 { none } else { ((half + discriminant.sqrt()) / leading).sqrt() }
}

// A weak line and a large capacitor, with which the lower of its two voltages is often near 1.
fn random_town(edit rng: random.Rng) -> Town {
  loop {
    reactance = 0.3 + 0.4 * rng.float()
    town = Town {
      resistance: reactance * 0.3 * rng.float(),
      reactance,
      mw: (30.0 + 60.0 * rng.float()) / reactance,
      mvar: 40.0 * rng.float() / reactance,
      capacitor_mvar: (35.0 + 25.0 * rng.float()) / reactance,
    }

    if stable_voltage(1.05, town) is not none { return town }
  }
}

test "every town that's shown is at the higher of its two voltages" (batch: u32) {
  var rng = random.new(batch)
  for _ in 0..50 {
    towns = List.filled_by(1 + rng.below(5), _ => random_town(edit rng))
    var network = star(1.05, towns, hub: rng.below(towns.size + 1))

    // The first town may have a small plant, which shares the imbalance but holds no voltage.
    bus = network.loads[0].bus
    local = Generator { bus, scheduled_mw: 0.0, max_mw: 5.0, min_mvar: 0.0, max_mvar: 0.0 }
    network.generators.push(Generator { ..local, is_off: rng.below(2) == 0 })

    solution = flow.solve(network) catch _ { continue }
    for i, town in towns {
      mw = town.mw - if i == 0 { solution.generators[1].output.mw } else { 0.0 }
      stable = stable_voltage(1.05, Town { ..town, mw }) else panic("it has just been solved")
      expect solution.buses[network.loads[i].bus].voltage.is_near(stable, 0.001)
    }
  }
}

test "a stable state isn't refused because its first plant makes a poor slack" {
  var network = star(1.011, [], hub: 2)
  network.buses = [Bus {}, Bus { shunt_mvar: 6.8 }, Bus {}]
  network.branches = [
    Branch { ..line(0, 1, 0.296, 0.085), charging: 0.045 },
    Branch { ..line(1, 2, 0.759, 0.2), charging: 0.028 },
  ]

  local = Generator { bus: 1, scheduled_mw: 54.0, max_mw: 76.0, min_mvar: -20.0, max_mvar: 20.0 }
  network.generators.push(local)
  network.loads = [Load { bus: 0, mw: 12.0, mvar: 11.6 }, Load { bus: 1, mw: 21.0, mvar: 20.5 }]
  before = flow.solve(network).buses[0].voltage

  // Past collapse, less demand would lower the voltage.
  network.loads[0].mw = 11.0
  expect flow.solve(network).buses[0].voltage > before
}
