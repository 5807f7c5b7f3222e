// The generators at one bus make a station, which controls the bus's voltage within its MVAr
// limits.

import ./network { Generator }
import ./solution { GeneratorState }

// A station only changes mode once it's beyond a limit or its target by this much, so that rounding
// can't switch it back and forth.
const mvar_margin = 1e-5
const voltage_margin = 1e-7

const no_mvar_limit = 1e150

pub table Mode | state: GeneratorState {
  holding      | :holding_voltage
  at_max       | :at_max_mvar
  at_min       | :at_min_mvar
}

// How many of the stations that are beyond a limit are put on it before the next solution.
pub type Pace = all_at_once | worst_first

// With their limits lifted, the stations hold their targets whatever that takes.
pub type MvarLimits = kept | lifted

pub data Station {
  target_voltage: F64 = 0.0,
  min_mvar: F64 = 0.0,
  max_mvar: F64 = 0.0,
  // What it gives with each generator at the point of its range that's nearest 0.
  rest_mvar: F64 = 0.0,
  mode: Mode = :holding,
}

// Returns the stations by their buses. Each aims for the highest of its generators' targets.
pub fn of(generators: [Generator], limits: MvarLimits = :kept) -> Map<Int, Station> {
  var stations = Map<Int, Station>()
  for generator in generators {
    edit station = stations.get_or_insert(generator.bus, Station {})
    station.target_voltage = max(station.target_voltage, generator.target_voltage)
    station.min_mvar += generator.min_mvar
    station.max_mvar += generator.max_mvar
    station.rest_mvar += rest_mvar_of(generator)
  }

  if limits is :lifted {
    for _, edit station in stations {
      (station.min_mvar, station.max_mvar) = (-no_mvar_limit, no_mvar_limit)
    }
  }

  stations
}

// Its output if it's at a limit. Otherwise 0, since the solver finds what it needs.
pub fn Station.fixed_mvar(self) -> F64 {
  match @mode {
    :holding => 0.0
    :at_max => @max_mvar
    :at_min => @min_mvar
  }
}

// Changes the modes that don't fit the buses' voltages and MVAr. Returns false if they all fit.
//
// Stations whose targets differ push against each other, so one that's over its maximum often
// drives another under its minimum. Limiting both at once could leave nothing to hold the voltage.
// So each call makes only one kind of change, and the next solution shows what else is needed.
pub fn adjust(edit by_bus: Map<Int, Station>, voltages: [F64], mvars: [F64], pace: Pace) -> Bool {
  if by_bus.any((bus, station) => station.is_past_target(voltages[bus])) {
    for bus, edit station in by_bus {
      if station.is_past_target(voltages[bus]) { station.mode = :holding }
    }

    return true
  }

  var over = 0.0, under = 0.0
  for bus, station in by_bus {
    over += station.excess(:at_max, mvars[bus])
    under += station.excess(:at_min, mvars[bus])
  }

  if over == 0.0 and under == 0.0 { return false }
  limit = if over >= under { Mode.at_max } else { Mode.at_min }
  var worst = 0.0
  for bus, station in by_bus { worst = max(worst, station.excess(limit, mvars[bus])) }
  for bus, edit station in by_bus {
    excess = station.excess(limit, mvars[bus])
    if excess == worst or (excess > 0.0 and pace is :all_at_once) { station.mode = limit }
  }

  // With nothing to hold it, the voltage would drift until it reached the other side's targets.
  if by_bus.all((_, station) => station.mode is not :holding) {
    for _, edit station in by_bus {
      if station.mode != limit { station.mode = :holding }
    }
  }

  true
}

// A station that's at a limit can hold its voltage again once that has gone past its target.
fn Station.is_past_target(self, voltage: F64) -> Bool {
  match @mode {
    :holding => false
    :at_max => voltage > @target_voltage + voltage_margin
    :at_min => voltage < @target_voltage - voltage_margin
  }
}

// How far beyond a limit the station has to go to hold its voltage, or 0.
fn Station.excess(self, limit: Mode, mvar: F64) -> F64 {
  beyond = if limit is :at_max { mvar - @max_mvar } else { @min_mvar - mvar }
  if @mode is :holding and beyond > mvar_margin { beyond } else { 0.0 }
}

// The point of its MVAr range that's nearest 0.
fn rest_mvar_of(generator: Generator) -> F64 { 0.0.clamp(generator.min_mvar, generator.max_mvar) }

// A generator's part of the station's `mvar`. They all move the same way from their points of rest,
// in proportion to the room that each has left that way. Nothing is measured from a limit, so a
// huge number that stands for "no limit" loses no digits.
pub fn Station.share_of(self, generator: Generator, mvar: F64) -> F64 {
  if @mode is :at_max { return generator.max_mvar }
  if @mode is :at_min { return generator.min_mvar }

  (own_limit, limit) = if mvar > @rest_mvar {
    (generator.max_mvar, @max_mvar)
  } else {
    (generator.min_mvar, @min_mvar)
  }

  own_rest = rest_mvar_of(generator)
  if limit == @rest_mvar { return own_rest }
  weight = (own_limit - own_rest) / (limit - @rest_mvar)
  share = own_rest + weight * (mvar - @rest_mvar)

  // This only takes off the margin.
  share.clamp(generator.min_mvar, generator.max_mvar)
}
