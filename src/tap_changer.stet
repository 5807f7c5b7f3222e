// What one tap changer does about the voltage that it sees.

import ./network { Branch, Transformer }
import ./solution { BusResult, TapState }

// The voltage that the branch's tap regulates. It's none unless the tap is automatic and energized.
pub fn watched_voltage(branch: Branch, buses: [BusResult]) -> F64? {
  transformer = try branch.transformer
  if not transformer.is_automatic or branch.is_open or not buses[branch.to].is_live { return none }
  buses[branch.to].voltage
}

fn is_low(tap: Transformer, voltage: F64) -> Bool { voltage < tap.target_voltage - tap.deadband }
fn is_high(tap: Transformer, voltage: F64) -> Bool { voltage > tap.target_voltage + tap.deadband }

pub fn next_position(tap: Transformer, voltage: F64) -> i8 {
  claim if tap.min_position <= tap.position <= tap.max_position {
    tap.min_position <= result <= tap.max_position
  }

  if is_low(tap, voltage) and tap.position < tap.max_position { return tap.position + 1 }
  if is_high(tap, voltage) and tap.position > tap.min_position { return tap.position - 1 }
  tap.position
}

// The state to report if the tap is left where it is.
pub fn state(branch: Branch, buses: [BusResult]) -> TapState {
  tap = branch.transformer else return :idle
  voltage = watched_voltage(branch, buses) else return :idle
  if not is_low(tap, voltage) and not is_high(tap, voltage) { return :in_band }
  if next_position(tap, voltage) == tap.position { :at_limit } else { :held }
}
