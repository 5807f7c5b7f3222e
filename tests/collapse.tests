// A state past voltage collapse is never shown, however many towns are in one.

import ../src/flow
import ../src/network { Bus, Generator, Load, Network }
import ../src/samples { line }

// A town on a line of its own from the plant.
data Town { resistance: F64, reactance: F64, mw: F64, mvar: F64, capacitor_mvar: F64 }

// The plant is at bus `hub`, and the towns have the other buses in order.
fn star(target_voltage: F64, towns: [Town], hub: Int = 0) -> Network {
  plant = Generator {
    bus: hub,
    scheduled_mw: 100.0,
    max_mw: 2000.0,
    min_mvar: -9999.0,
    max_mvar: 9999.0,
    target_voltage,
  }

  buses = List.filled(towns.size + 1, Bus {})
  var network = Network { buses, branches: [], generators: [plant], loads: [] }
  for i, town in towns {
    bus = if i < hub { i } else { i + 1 }
    network.buses[bus].shunt_mvar = town.capacitor_mvar
    network.branches.push(line(hub, bus, town.resistance, town.reactance))
    network.loads.push(Load { bus, mw: town.mw, mvar: town.mvar })
  }

  network
}

test "towns with large capacitors are at their stable voltage, or have no solution" {
  (target_voltage, town, stable) = each(
    (
      1.05,
      Town { resistance: 0.06, reactance: 0.6, mw: 80.0, mvar: 60.0, capacitor_mvar: 80.0 },
      1.15,
    ),
    (
      1.0,
      Town { resistance: 0.01, reactance: 0.5, mw: 170.0, mvar: 0.0, capacitor_mvar: 100.0 },
      1.687,
    ),
  )

  network = star(target_voltage, List.filled(each(1..=4), town))
  shown = flow.solve(network).buses[1..].map(bus => bus.voltage) catch _ { List<F64>() }
  expect shown.all(voltage => voltage.is_near(stable, 0.0005))
}
