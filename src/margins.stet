// A solution's numbers are only nearly exact, so harm counts once it's beyond these margins.

import ./network { Bus }
import ./solution { BranchResult, BusResult }

pub const demand_margin_mw = 0.001
const voltage_margin = 0.00001
const loading_margin = 0.00001

// These are written so that a NaN can't pass for a safe number.

pub fn is_overloaded(branch: BranchResult) -> Bool { not branch.loading <= 1.0 + loading_margin }

pub fn is_outside(limits: Bus, bus: BusResult) -> Bool {
  is_low(limits, bus) or is_high(limits, bus)
}

pub fn is_low(limits: Bus, bus: BusResult) -> Bool {
  bus.is_live and not limits.min_voltage - voltage_margin <= bus.voltage
}

fn is_high(limits: Bus, bus: BusResult) -> Bool {
  bus.is_live and not bus.voltage <= limits.max_voltage + voltage_margin
}
