// Spreads an island's supply over its generators.
//
// Each starts from its schedule and moves in proportion to the room that it has left, so they all
// reach their limits together. Supply that's wanted beyond their maximum is made up by cutting
// every load by the same fraction.

import ./network { Generator }

// A number at some total supply, and how much it changes with each further MW of that.
pub data Sloped { value: F64, slope: F64 = 0.0 }

pub data Dispatch {
  // Each generator's output.
  outputs_mw: List<Sloped>,
  // The fraction of the demand that's served.
  served: Sloped,
}

type Level = nothing | minimum | scheduled | maximum

fn output_at(generator: Generator, level: Level) -> F64 {
  match level {
    :nothing => 0.0
    :minimum => generator.min_mw
    :scheduled => generator.scheduled_mw
    :maximum => generator.max_mw
  }
}

fn total_at(generators: [Generator], level: Level) -> F64 {
  generators.sum(generator => output_at(generator, level))
}

pub fn capacity_mw(generators: [Generator]) -> F64 { total_at(generators, :maximum) }

// The outputs and the demand that's cut always add up to `supply_mw`, since Newton's method needs a
// slope wherever it looks. So a supply that's out of reach gives outputs that are beyond their
// limits, or a fraction below 0, and the caller has to test the one that it settles on.
pub fn spread(generators: [Generator], demand_mw: F64, supply_mw: F64) -> Dispatch {
  require capacity_mw(generators) > 0.0

  shortfall = supply_mw - capacity_mw(generators)
  if shortfall > 0.0 and demand_mw > 0.0 {
    return Dispatch {
      outputs_mw: generators.map(generator => Sloped { value: generator.max_mw }),
      served: Sloped { value: 1.0 - shortfall / demand_mw, slope: -1.0 / demand_mw },
    }
  }

  (low, high) = levels_around(generators, supply_mw)
  floor = total_at(generators, low)
  width = total_at(generators, high) - floor
  outputs_mw = generators.map(generator => {
    slope = (output_at(generator, high) - output_at(generator, low)) / width
    Sloped { value: output_at(generator, low) + slope * (supply_mw - floor), slope }
  })

  Dispatch { outputs_mw, served: Sloped { value: 1.0 } }
}

// Returns the two levels whose totals differ and have the supply between them, or else the nearest.
fn levels_around(generators: [Generator], supply_mw: F64) -> (Level, Level) {
  var around = (Level.nothing, Level.maximum)
  for i in 1..Level.all.size {
    top = total_at(generators, Level.all[i])
    if top == total_at(generators, Level.all[i - 1]) { continue }
    around = (Level.all[i - 1], Level.all[i])
    if supply_mw <= top { break }
  }

  around
}
