// How the generators at one bus share the MVAr that it needs.

import ../src/flow
import ../src/network { Bus, Generator, Load, Network }
import ../src/samples { feeder, huge_plant }

test "generators at one bus hold the higher target, and share MVAr by the room that they have" {
  var network = feeder(0.0, 0.0)
  network.loads = [Load { bus: 0, mw: 10.0, mvar: 20.0 }]
  network.generators = [
    Generator { ..huge_plant(0), min_mvar: 0.0, max_mvar: 10.0, target_voltage: 1.03 },
    Generator { ..huge_plant(0), min_mvar: -20.0, max_mvar: 20.0 },
  ]

  solution = flow.solve(network)
  expect solution.buses[0].voltage == 1.03
  expect solution.generators.map(generator => generator.output.mvar.round_to(4))
    == [6.6667, 13.3333]

  network.generators.reverse()
  expect flow.solve(network).buses[0].voltage == 1.03
}

// What generators with these MVAr ranges give, at a bus whose town wants `mvar`.
fn shares_of(mvar: F64, ranges: [(F64, F64)]) -> List<F64> {
  generators = ranges.map(((min_mvar, max_mvar)) => {
    Generator { bus: 0, scheduled_mw: 100.0, max_mw: 200.0, min_mvar, max_mvar }
  })

  town = Load { bus: 0, mw: 50.0, mvar }
  solution = flow.solve(Network { buses: [Bus {}], branches: [], generators, loads: [town] })
  solution.generators.map(generator => generator.output.mvar.round_to(6))
}

test "generators at one bus don't push against each other" {
  uneven = [(-10.0, 60.0), (-50.0, 20.0)]
  expect shares_of(0.0, uneven) == [0.0, 0.0]
  expect shares_of(8.0, uneven) == [6.0, 2.0]
  expect shares_of(-30.0, uneven) == [-5.0, -25.0]
  expect shares_of(80.0, uneven) == [60.0, 20.0]
}

test "generators with wide ranges give no more MVAr than their town wants" {
  wide = [(0.0, 9999.0), (-9999.0, 9999.0)]
  expect shares_of(12.0, wide) == [6.0, 6.0]
  expect shares_of(-12.0, wide) == [0.0, -12.0]
}

test "a generator whose range doesn't include 0 starts from its nearer end" {
  expect shares_of(13.0, [(5.0, 25.0), (-40.0, 60.0)]) == [7.0, 6.0]
  expect shares_of(1.0, [(5.0, 25.0), (-40.0, 60.0)]) == [5.0, -4.0]
}

test "a generator with no limit takes all of the MVAr that are needed that way" {
  expect shares_of(12.0, [(0.0, 1e20), (-50.0, 50.0)]) == [12.0, 0.0]
  expect shares_of(-12.0, [(0.0, 1e20), (-50.0, 50.0)]) == [0.0, -12.0]
  expect shares_of(0.1, [(0.0, 1e150), (-1e150, 0.0)]) == [0.1, 0.0]
}

test "a generator with no upper MVAr limit can share its bus with another" {
  var network = feeder(50.0, 10.0)
  network.generators = [
    Generator { ..huge_plant(0), min_mvar: -50.0, max_mvar: 1e20 },
    Generator { ..huge_plant(0), min_mvar: -20.0, max_mvar: 20.0 },
  ]

  mvars = flow.solve(network).generators.map(generator => generator.output.mvar.round_to(2))
  expect mvars == [12.69, 0.0]
}

type Exponent = Int where 1 <= it <= 150
type OpenSide = upper | lower | both

test "the generators at a bus give the MVAr that it needs, however wide their ranges are" (
  side: OpenSide,
  exponents: [Exponent; 3],
) {
  var network = feeder(50.0, 10.0)
  needed = flow.solve(network).generators[0].output.mvar
  network.generators = exponents.map(exponent => {
    (wide, narrow) = (10.0.powi(exponent), 5.0 + F64(exponent))
    min_mvar = if side is :upper { -narrow } else { -wide }
    Generator { ..huge_plant(0), min_mvar, max_mvar: if side is :lower { narrow } else { wide } }
  })

  expect flow.solve(network).generators
    .sum(generator => generator.output.mvar)
    .is_near(needed, 1e-6)
}

// A limit is a whole number of MVAr, which may be scaled up until it stands for none.
table Scale | factor: F64 {
  plain     | 1.0
  wide      | 9999.0
  unlimited | 1e20
  largest   | 1e150
}

type Ranges = List<(i8, i8, Scale, Scale)> where 1 <= it.size <= 4

test "each generator at a bus uses the same part of its room, from its point nearest 0" (
  drawn: Ranges,
  town_mvar: i16,
) {
  ranges = drawn.map(((a, b, down, up)) => {
    (low, high) = (F64(min(a, b)), F64(max(a, b)))
    (min(low, low * down.factor), max(high, high * up.factor))
  })

  // The last generator is stopped, so its range counts for nothing.
  var network = feeder(0.0, 0.0)
  network.generators =
    ranges.map(((min_mvar, max_mvar)) => Generator { ..huge_plant(0), min_mvar, max_mvar })
  network.generators.push(Generator { ..huge_plant(0), min_mvar: 7.0, is_off: true })
  needed = (F64(town_mvar) / 10.0).clamp(ranges.sum(range => range.0), ranges.sum(range => range.1))
  network.loads = [Load { bus: 0, mw: 10.0, mvar: needed }]

  mvars = flow.solve(network).generators.map(generator => generator.output.mvar)
  expect mvars.sum().is_near(needed, 1e-9)

  starts = ranges.map(((low, high)) => if low > 0.0 { low } else { min(high, 0.0) })
  beyond = needed - starts.sum()
  rooms = List.filled_by(ranges.size, i => {
    (if beyond > 0.0 { ranges[i].1 } else { ranges[i].0 }) - starts[i]
  })

  part = if rooms.sum() == 0.0 { 0.0 } else { beyond / rooms.sum() }
  for i, room in rooms { expect mvars[i].is_near(starts[i] + part * room, 1e-9) }
}
