// The generators at one bus make a station, which controls the bus's voltage within its MVAr
// limits.

import ./network { Generator }
import ./solution { GeneratorState }

// A station only changes mode once it's beyond a limit or its target by this much, so that rounding
// can't switch it back and forth.
const mvar_margin = 1e-5
const voltage_margin = 1e-7

pub table Mode | state: GeneratorState {
  holding      | :holding_voltage
  at_max       | :at_max_mvar
  at_min       | :at_min_mvar
}

pub data Station {
  target_voltage: F64 = 0.0,
  min_mvar: F64 = 0.0,
  max_mvar: F64 = 0.0,
  mode: Mode = :holding,
}

// Returns the stations by their buses. Each aims for the highest of its generators' targets.
pub fn of(generators: [Generator]) -> Map<Int, Station> {
  var stations = Map<Int, Station>()
  for generator in generators {
    edit station = stations.get_or_insert(generator.bus, Station {})
    station.target_voltage = max(station.target_voltage, generator.target_voltage)
    station.min_mvar += generator.min_mvar
    station.max_mvar += generator.max_mvar
  }

  stations
}

// Its output if it's at a limit. Otherwise 0, since the solver finds what it needs.
pub fn Station.fixed_mvar(self) -> F64 {
  match @mode {
    :holding => 0.0
    :at_max => @max_mvar
    :at_min => @min_mvar
  }
}

// A station gives up its voltage when holding it takes too much, and takes it up again when the
// voltage has gone past its target.
pub fn Station.next_mode(self, voltage: F64, mvar: F64) -> Mode {
  match @mode {
    :holding if mvar > @max_mvar + mvar_margin => :at_max
    :holding if mvar < @min_mvar - mvar_margin => :at_min
    :at_max if voltage > @target_voltage + voltage_margin => :holding
    :at_min if voltage < @target_voltage - voltage_margin => :holding
    else => @mode
  }
}

// A generator's part of the station's `mvar`. They're all at the same fraction of their ranges.
pub fn Station.share_of(self, generator: Generator, mvar: F64) -> F64 {
  if @mode is :at_max { return generator.max_mvar }
  if @mode is :at_min or @min_mvar == @max_mvar { return generator.min_mvar }

  // Measured from the middles, so that a huge range that stands for "no limit" loses no digits.
  middle = (generator.min_mvar + generator.max_mvar) / 2.0
  weight = (generator.max_mvar - generator.min_mvar) / (@max_mvar - @min_mvar)
  share = middle - weight * (@min_mvar + @max_mvar) / 2.0 + weight * mvar

  // This only takes off the margin.
  share.clamp(generator.min_mvar, generator.max_mvar)
}
