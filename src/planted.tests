// Random networks that are built backward from an answer, so each is known to have a solution.
//
// The voltages are chosen first, and the generators and loads are made to fit them. The flows come
// from the textbook's equations in real numbers, and use nothing of the solver's.

import random
import ./network { Branch, Bus, Generator, Load, Network, Transformer }

pub data Planted { network: Network, voltages: List<F64> }

fn between(edit rng: random.Rng, low: F64, high: F64) -> F64 { low + rng.float() * (high - low) }

// `spread` is the most that the angle changes along a branch of the spanning tree, in radians.
// A branch's resistance is at most `max_resistance_ratio` times its reactance.
pub fn plant_network(
  seed: Int,
  size: Size,
  spread: F64 = 0.05,
  max_resistance_ratio: F64 = 0.4,
) -> Planted {
  var rng = random.new(seed)
  var voltages: List<F64> = [between(edit rng, 0.98, 1.04)], angles: List<F64> = [0.0]
  var branches = List<Branch>()
  for bus in 1..size {
    parent = bus - 1 - rng.below(min(bus, 6))
    voltages.push(0.8 * voltages[parent] + 0.2 + between(edit rng, -0.02, 0.02))
    angles.push(angles[parent] + between(edit rng, -spread, spread))
    branches.push(random_branch(edit rng, parent, bus, max_resistance_ratio))
    if rng.below(2) == 0 {
      other = bus - 1 - rng.below(min(bus, 6))
      branches.push(random_branch(edit rng, bus, other, max_resistance_ratio))
    }
  }

  var mw = List.filled(size, 0.0), mvar = List.filled(size, 0.0)
  for branch in branches {
    squared = branch.resistance.powi(2) + branch.reactance.powi(2)
    (g, b) = (branch.resistance / squared, -branch.reactance / squared)
    from_voltage = voltages[branch.from] / (branch.transformer?.ratio else 1.0)
    ends = [(branch.from, from_voltage), (branch.to, voltages[branch.to])]
    for i, (bus, v) in ends {
      (other, w) = ends[1 - i]
      (sin, cos) = ((angles[bus] - angles[other]).sin(), (angles[bus] - angles[other]).cos())
      mw[bus] += 100.0 * (v * v * g - v * w * (g * cos + b * sin))
      mvar[bus] += 100.0 * (-v * v * (b + branch.charging / 2.0) - v * w * (g * sin - b * cos))
    }
  }

  var generators = List<Generator>(), loads = List<Load>()
  for bus in 0..size {
    if mw[bus] <= 0.0 and bus > 0 {
      loads.push(Load { bus, mw: -mw[bus], mvar: -mvar[bus] })
      continue
    }

    local_mw = max(-mw[bus], 0.0) + 10.0
    loads.push(Load { bus, mw: local_mw, mvar: 0.0 })
    generators.push(fitted_generator(edit rng, bus, mw[bus] + local_mw, mvar[bus], voltages[bus]))
  }

  Planted {
    network: Network { buses: List.filled(size, Bus {}), branches, generators, loads },
    voltages,
  }
}

fn random_branch(edit rng: random.Rng, from: Int, to: Int, max_resistance_ratio: F64) -> Branch {
  reactance = between(edit rng, 0.02, 0.2)
  resistance = reactance * between(edit rng, 0.0, max_resistance_ratio)
  branch = Branch { from, to, resistance, reactance, rating_mva: 200.0 }
  if rng.below(5) > 0 {
    return Branch { ..branch, charging: between(edit rng, 0.0, 0.05) }
  }

  Branch { ..branch, transformer: Transformer { ratio: between(edit rng, 0.97, 1.03) } }
}

// About a third are at an MVAr limit, with a target that they can't reach. Bus 0's never is.
fn fitted_generator(edit rng: random.Rng, bus: Int, mw: F64, mvar: F64, voltage: F64) -> Generator {
  holding = Generator {
    bus,
    scheduled_mw: mw,
    max_mw: mw * between(edit rng, 1.05, 1.5),
    min_mvar: mvar - between(edit rng, 1.0, 50.0),
    max_mvar: mvar + between(edit rng, 1.0, 50.0),
    target_voltage: voltage,
  }

  gap = between(edit rng, 0.001, 0.04)
  match if bus == 0 { 2 } else { rng.below(6) } {
    0 => Generator { ..holding, max_mvar: mvar, target_voltage: voltage + gap }
    1 => Generator { ..holding, min_mvar: mvar, target_voltage: voltage - gap }
    else => holding
  }
}
