// Networks that several modules' tests use.

import ./network { Branch, Bus, Generator, Load, Network, Transformer }

pub fn line(from: Int, to: Int, resistance: F64 = 0.01, reactance: F64 = 0.1) -> Branch {
  Branch { from, to, resistance, reactance, rating_mva: 100.0 }
}

// A generator that's too large for its limits to matter.
pub fn plant(bus: Int) -> Generator {
  Generator { bus, scheduled_mw: 0.0, max_mw: 10_000.0, min_mvar: -10_000.0, max_mvar: 10_000.0 }
}

// Holds its bus within 1% of nominal, with 16 steps of 0.625% each way.
pub fn regulator() -> Transformer {
  Transformer {
    step: 0.00625,
    min_position: -16,
    max_position: 16,
    is_automatic: true,
    target_voltage: 1.0,
    deadband: 0.01,
  }
}

// A plant at bus 0 feeds a town at bus 1 over one line.
pub fn feeder(mw: F64, mvar: F64) -> Network {
  Network {
    buses: [Bus {}, Bus {}],
    branches: [line(0, 1)],
    generators: [plant(0)],
    loads: [Load { bus: 1, mw, mvar }],
  }
}
