// Networks, their parts and actions that several files of tests use.

import ./actions { Action, Demand, TapSetting }
import ./network { Branch, Bus, Generator, Load, Network, Transformer }
import ./outages { Outage, Severity }

pub fn line(from: Int, to: Int, resistance: F64 = 0.01, reactance: F64 = 0.1) -> Branch {
  Branch { from, to, resistance, reactance, rating_mva: 100.0 }
}

pub fn lossless(from: Int, to: Int, transformer: Transformer? = none) -> Branch {
  Branch { from, to, resistance: 0.0, reactance: 0.1, rating_mva: 200.0, transformer }
}

pub fn strong_line(from: Int, to: Int) -> Branch {
  Branch { from, to, resistance: 0.0, reactance: 0.05, rating_mva: 500.0 }
}

// A generator that's too large for its limits to matter.
pub fn huge_plant(bus: Int) -> Generator {
  Generator { bus, scheduled_mw: 0.0, max_mw: 10_000.0, min_mvar: -10_000.0, max_mvar: 10_000.0 }
}

// A generator whose limits a city or two can reach.
pub fn midsize_plant(bus: Int) -> Generator {
  Generator { bus, scheduled_mw: 100.0, max_mw: 200.0, min_mvar: -100.0, max_mvar: 100.0 }
}

// A generator at bus 0 that's scheduled at its minimum.
pub fn plant_between(min_mw: F64, max_mw: F64) -> Generator {
  Generator { bus: 0, scheduled_mw: min_mw, min_mw, max_mw, min_mvar: -100.0, max_mvar: 100.0 }
}

// Holds its bus within 1% of nominal, with 16 steps of 0.625% each way.
pub fn regulator() -> Transformer {
  Transformer {
    step: 0.00625,
    min_position: -16,
    max_position: 16,
    is_automatic: true,
    target_voltage: 1.0,
    deadband: 0.01,
  }
}

// The same, with steps of 1.25%.
pub fn coarse_tap(position: i8) -> Transformer {
  Transformer { ..regulator(), step: 0.0125, position }
}

pub fn empty_network() -> Network {
  Network { buses: [], branches: [], generators: [], loads: [] }
}

// A plant at bus 0 feeds a town at bus 1 over one line.
pub fn feeder(mw: F64, mvar: F64) -> Network {
  Network {
    buses: [Bus {}, Bus {}],
    branches: [line(0, 1)],
    generators: [huge_plant(0)],
    loads: [Load { bus: 1, mw, mvar }],
  }
}

// The same, with a transformer in place of the line.
pub fn substation(mw: F64, mvar: F64, transformer: Transformer = regulator()) -> Network {
  Network { ..feeder(mw, mvar), branches: [Branch { ..line(0, 1), transformer }] }
}

// The IEEE 14-bus test case, numbered from 0. As in its published solution, the generator at bus 0
// takes up the losses and has no MVAr limits. The ratings are made up.
pub fn ieee_14() -> Network {
  var buses = List.filled(14, Bus { min_voltage: 0.9, max_voltage: 1.1 })
  buses[8].shunt_mvar = 19.0

  lines = [
    (0, 1, 0.01938, 0.05917, 0.0528),
    (0, 4, 0.05403, 0.22304, 0.0492),
    (1, 2, 0.04699, 0.19797, 0.0438),
    (1, 3, 0.05811, 0.17632, 0.034),
    (1, 4, 0.05695, 0.17388, 0.0346),
    (2, 3, 0.06701, 0.17103, 0.0128),
    (3, 4, 0.01335, 0.04211, 0.0),
    (5, 10, 0.09498, 0.1989, 0.0),
    (5, 11, 0.12291, 0.25581, 0.0),
    (5, 12, 0.06615, 0.13027, 0.0),
    (6, 7, 0.0, 0.17615, 0.0),
    (6, 8, 0.0, 0.11001, 0.0),
    (8, 9, 0.03181, 0.0845, 0.0),
    (8, 13, 0.12711, 0.27038, 0.0),
    (9, 10, 0.08205, 0.19207, 0.0),
    (11, 12, 0.22092, 0.19988, 0.0),
    (12, 13, 0.17093, 0.34802, 0.0),
  ].map(((from, to, resistance, reactance, charging)) => {
    Branch { from, to, resistance, reactance, charging, rating_mva: 200.0 }
  })

  transformers = [(3, 6, 0.20912, 0.978), (3, 8, 0.55618, 0.969), (4, 5, 0.25202, 0.932)].map(
    ((from, to, reactance, ratio)) => {
      Branch { ..line(from, to, 0.0, reactance), transformer: Transformer { ratio } }
    }
  )

  fixed = [
    (1, 40.0, -40.0, 50.0, 1.045),
    (2, 0.0, 0.0, 40.0, 1.01),
    (5, 0.0, -6.0, 24.0, 1.07),
    (7, 0.0, -6.0, 24.0, 1.09),
  ].map(((bus, mw, min_mvar, max_mvar, target_voltage)) => {
    Generator { bus, scheduled_mw: mw, min_mw: mw, max_mw: mw, min_mvar, max_mvar, target_voltage }
  })

  loads = [
    (1, 21.7, 12.7),
    (2, 94.2, 19.0),
    (3, 47.8, -3.9),
    (4, 7.6, 1.6),
    (5, 11.2, 7.5),
    (8, 29.5, 16.6),
    (9, 9.0, 5.8),
    (10, 3.5, 1.8),
    (11, 6.1, 1.6),
    (12, 13.5, 5.8),
    (13, 14.9, 5.0),
  ].map(((bus, mw, mvar)) => Load { bus, mw, mvar })

  generators = [Generator { ..huge_plant(0), target_voltage: 1.06 }].list() + fixed
  Network { buses, branches: lines + transformers, generators, loads }
}

// The lesson's grid, as in hosts/c/valley.h.
pub fn valley() -> Network {
  tap = Transformer { ..regulator(), target_voltage: 1.02, deadband: 0.008 }
  transformer = Branch { ..line(2, 3, 0.002, 0.06), rating_mva: 220.0, transformer: tap }
  Network {
    buses: List.filled(6, Bus { max_voltage: 1.06 }),
    branches: [
      overhead(0, 1, 0.08, 150.0),
      overhead(0, 1, 0.08, 150.0),
      overhead(1, 2, 0.1, 150.0),
      overhead(1, 2, 0.1, 150.0),
      overhead(0, 2, 0.3, 100.0),
      transformer,
      transformer,
      overhead(3, 4, 0.2, 40.0),
      overhead(5, 2, 0.04, 150.0),
    ],
    generators: [
      (0, 170.0, 30.0, 400.0, -100.0, 200.0, 1.04),
      (5, 40.0, 20.0, 70.0, -20.0, 45.0, 1.02),
    ].map(((bus, scheduled_mw, min_mw, max_mw, min_mvar, max_mvar, target_voltage)) => {
      Generator { bus, scheduled_mw, min_mw, max_mw, min_mvar, max_mvar, target_voltage }
    }),
    loads: [(3, 150.0, 40.0), (4, 15.0, 5.0), (1, 40.0, 15.0)].map(((bus, mw, mvar)) => {
      Load { bus, mw, mvar }
    }),
  }
}

fn overhead(from: Int, to: Int, reactance: F64, rating_mva: F64) -> Branch {
  Branch { from, to, resistance: reactance / 8.0, reactance, charging: reactance / 2.0, rating_mva }
}

pub fn set_tap(branch: Int, position: i8) -> Action { :set_tap(TapSetting { branch, position }) }

pub fn set_demand(load: Int, mw: F64, mvar: F64 = 0.0) -> Action {
  :set_demand(Demand { load, mw, mvar })
}

// Each outage's branch and severity, in the ranking's order.
pub fn severities(ranked: [Outage]) -> List<(Int, Severity)> {
  ranked.map(outage => (outage.branch, outage.severity))
}
