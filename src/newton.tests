import ./network { Branch, Transformer }
import ./samples { feeder, line }

// Bus 0 is held at 1.0 and supplies everything. Bus 1 has the demand.
fn feed(branch: Branch, demand: Complex) -> State fails Diverged {
  var circuit = Circuit.new(Network { ..feeder(0.0, 0.0), branches: [branch] })
  var state = State.flat(2, demand.re)
  _ = circuit.balance(edit state, [true, false], supply_mw => [
    Injection { power: Complex { re: supply_mw }, slope: Complex { re: 1.0 } },
    Injection { power: -demand },
  ])

  state
}

type Mw = Int where 0 <= it <= 600
type Mvar = Int where -100 <= it <= 300

test "two buses match the textbook formula, and diverge just when it has no root" (
  mw: Mw,
  mvar: Mvar,
) {
  (p, q, r, x) = (F64(mw) / 100.0, F64(mvar) / 100.0, 0.03, 0.1)
  half = 0.5 - r * p - x * q
  discriminant = half * half - (r * r + x * x) * (p * p + q * q)
  demand = Complex { re: F64(mw), im: F64(mvar) }
  if discriminant < 0.0 {
    expect feed(line(0, 1, r, x), demand) fails Diverged {}
    return
  }

  squared = half + discriminant.sqrt()
  state = feed(line(0, 1, r, x), demand)
  expect state.magnitudes[1].is_near(squared.sqrt(), 1e-5)
  expect state.supply_mw.is_near(100.0 * (p + r * (p * p + q * q) / squared), 1e-3)
}

test "a lossless line carries up to 1 / 2X, and no more" {
  expect feed(line(0, 1, 0.0, 0.1), Complex { re: 499.99 }).angles[1]
    .to_degrees()
    .is_near(-45.0, 0.5)
  expect feed(line(0, 1, 0.0, 0.1), Complex { re: 500.01 }) fails Diverged {}
}

test "with no load, a transformer gives the voltage that its ratio and tap say" {
  transformer = Transformer { ratio: 0.95, step: 0.01, position: 4, max_position: 4 }
  state = feed(Branch { ..line(0, 1), transformer }, Complex {})
  expect state.magnitudes[1].is_near(1.04 / 0.95, 1e-7)
}
