// Newton's method for the AC power flow of one island, in polar form.
//
// No bus is the slack. Instead the island's total supply is one more unknown, and the caller says
// how any total is spread over the buses. Bus 0 is only the reference for angles.

import graph
import ./complex { Complex }
import ./network { Network }
import ./sparse { Block, Matrix, Pair }

// The most that the buses' mismatches may add up to, in MW and MVAr.
const tolerance = 1e-5

// A bus's power is a difference of terms as large as its admittance, so rounding leaves it off by
// up to this fraction of that. A few hundred breakers add up to more than the tolerance.
const rounding = 8.0 * F64.epsilon()

// At most this many MW are put down to rounding at one bus, which is a tenth of what the audit
// allows. So an island whose numbers are mostly rounding is still named as the one that diverged.
const max_rounding_mw = 1e-4

// A line counts as a closed breaker if its impedance is no more than this, per unit.
const breaker_impedance = 1e-4

// From a flat start it takes about 5, or 10 on the edge of voltage collapse.
const max_iterations = 30

// A step is shortened so that it changes no voltage by more than this fraction, and the angle
// across no branch by more than this many radians. So a voltage always stays above 0.
const max_voltage_step = 0.25
const max_angle_step = 0.75

const reference = 0

// A branch's entry in the admittance matrix, which is the same in both directions.
data Coupling { from: Int, to: Int, admittance: Complex }

// Admittances are scaled by base_mva, so that power comes out in MW and MVAr.
pub type Circuit {
  own_admittances: List<Complex>,
  couplings: List<Coupling>,
  // Each group of buses that closed breakers join.
  busbars: List<List<Int>>,
  // The most that rounding alone can make the mismatches add up to.
  rounding_mw: F64,
  jacobian: Matrix,
}

// The unknowns. Angles are in radians.
pub data State { magnitudes: List<F64>, angles: List<F64>, supply_mw: F64 }

// What a bus's generators and loads put into the circuit at some total supply, and how that changes
// with each further MW of the total.
pub data Injection { power: Complex = Complex {}, slope: Complex = Complex {} }

pub type Diverged {}

// The island has to be connected, and have no open branches.
pub fn Circuit.new(island: Network) -> Circuit {
  var own_admittances = island.buses.map(bus => Complex { im: bus.shunt_mvar })
  var couplings = List<Coupling>()
  for branch in island.branches {
    series = Complex { re: branch.resistance, im: branch.reactance }.inverse() * island.base_mva
    own = series + Complex { im: branch.charging / 2.0 * island.base_mva }
    boost = branch.boost()
    own_admittances[branch.from] += own * (boost * boost)
    own_admittances[branch.to] += own
    couplings.push(Coupling { from: branch.from, to: branch.to, admittance: -series * boost })
  }

  jacobian = Matrix.new(island.buses.size, couplings.map(each => (each.from, each.to)))
  rounding_mw =
    own_admittances.sum(own => min(rounding * (own.re.abs() + own.im.abs()), max_rounding_mw))
  Circuit { own_admittances, couplings, busbars: busbars_of(island), rounding_mw, jacobian }
}

fn busbars_of(island: Network) -> List<List<Int>> {
  var joined = graph.UnionFind.new(), ends = Set<Int>()
  for branch in island.branches {
    impedance = max(branch.resistance, branch.reactance)
    if impedance > breaker_impedance or branch.transformer is not none { continue }
    _ = joined.union(branch.from, branch.to)
    ends.extend([branch.from, branch.to])
  }

  firsts = joined.labels(island.buses.size)
  ends.keys().group_by(bus => firsts[bus]).values()
}

pub fn State.flat(bus_count: Size, supply_mw: F64) -> State {
  State { magnitudes: List.filled(bus_count, 1.0), angles: List.filled(bus_count, 0.0), supply_mw }
}

// Moves `state` to where power balances at every bus. A bus that `is_held` keeps its voltage, with
// whatever MVAr that takes. Returns the MVAr that each bus needs beyond its injection.
pub fn Circuit.balance(
  edit self,
  edit state: State,
  is_held: [Bool],
  injections_at: fn(F64) -> List<Injection>,
) -> List<F64> fails Diverged {
  @level_busbars(edit state, is_held)
  var was_close = false
  for _ in 0..max_iterations {
    injections = injections_at(state.supply_mw)
    drawn = @linearize(state, is_held)
    mismatches = mismatches_of(injections, drawn, is_held)

    // A NaN makes the sum NaN, so it can't pass for a small error.
    var error = 0.0
    for mismatch in mismatches { error += mismatch.first.abs() + mismatch.second.abs() }
    if not error.is_finite() { fail Diverged {} }

    // A real mismatch can be as small as rounding, so that takes one more step to rule out.
    is_close = error <= tolerance + @rounding_mw
    if error <= tolerance or (is_close and was_close) { return needed_mvar(injections, drawn) }
    was_close = is_close
    @advance(edit state, is_held, mismatches, slopes_of(injections, is_held))
  }

  fail Diverged {}
}

// Does as `balance` does, but stops after one step, so its answer is only rough.
pub fn Circuit.estimate(
  edit self,
  edit state: State,
  is_held: [Bool],
  injections: [Injection],
) -> List<F64> {
  @level_busbars(edit state, is_held)
  mismatches = mismatches_of(injections, @linearize(state, is_held), is_held)
  @advance(edit state, is_held, mismatches, slopes_of(injections, is_held))
  needed_mvar(injections, @linearize(state, is_held))
}

pub fn Circuit.losses_mw(self, state: State) -> F64 {
  var losses = 0.0
  for bus, own in @own_admittances { losses += own.re * state.magnitudes[bus].powi(2) }
  for coupling in @couplings {
    Coupling { from, to, admittance } = coupling
    across = state.angles[from] - state.angles[to]
    losses += 2.0 * admittance.re * state.magnitudes[from] * state.magnitudes[to] * across.cos()
  }

  losses
}

// Gives a held bus's voltage to the others on its busbar. Any gap across a breaker would drive so
// many MVAr that the first steps would go by nothing else.
fn Circuit.level_busbars(self, edit state: State, is_held: [Bool]) {
  for busbar in @busbars {
    held = busbar.first_where(bus => is_held[bus]) else continue
    for bus in busbar {
      if not is_held[bus] { state.magnitudes[bus] = state.magnitudes[held] }
    }
  }
}

// Power also balances at states where no real grid could stay, such as a very low voltage with a
// very large current. Each part of the island that's past the most that its lines can carry turns
// one pivot of the equations negative. They're counted, since two would cancel in the determinant.
pub fn Circuit.is_past_collapse(
  edit self,
  state: State,
  is_held: [Bool],
  injections: [Injection],
) -> Bool {
  slopes = slopes_of(injections, is_held)
  for slack, slope in slopes {
    if slope.first <= 0.0 and not is_held[slack] { continue }
    _ = @linearize(state, is_held, slack)
    @jacobian.factor()
    count = @jacobian.count_negative_pivots()

    // With the supply in place of the slack's free MW, the determinant is multiplied by this.
    factor = @jacobian.solve(slopes)[slack].first
    if (count % 2 == 1) != (factor < 0.0) { return true }
    if count == 0 { return false }

    // The signs cancel. That's either a pair of collapses, or just a bus that makes a poor slack,
    // as one behind a resistive line can. So the others get a turn.
  }

  true
}

fn needed_mvar(injections: [Injection], drawn: [Complex]) -> List<F64> {
  List.filled_by(drawn.size, bus => drawn[bus].im - injections[bus].power.im)
}

fn mismatches_of(injections: [Injection], drawn: [Complex], is_held: [Bool]) -> List<Pair> {
  List.filled_by(drawn.size, bus => equations(injections[bus].power - drawn[bus], is_held[bus]))
}

fn slopes_of(injections: [Injection], is_held: [Bool]) -> List<Pair> {
  List.filled_by(injections.size, bus => equations(injections[bus].slope, is_held[bus]))
}

// The parts of a bus's power that have to balance.
fn equations(power: Complex, is_held: Bool) -> Pair {
  Pair { first: power.re, second: if is_held { 0.0 } else { power.im } }
}

// Returns the power that the circuit draws from each bus, and fills in the Jacobian.
//
// A bus's two unknowns are its angle and the fraction by which its voltage changes. Where one is
// fixed, its column stands for the power that's free instead: MW at the slack, or MVAr at a
// held bus. So every block is 2x2, and the matrix has the shape of the grid.
fn Circuit.linearize(
  edit self,
  state: State,
  is_held: [Bool],
  slack: Int = reference,
) -> List<Complex> {
  voltages =
    List.filled_by(is_held.size, bus => { Complex.polar(state.magnitudes[bus], state.angles[bus]) })

  @jacobian.clear()
  var drawn = List.filled(voltages.size, Complex {})
  for coupling in @couplings {
    for (near, far) in [(coupling.from, coupling.to), (coupling.to, coupling.from)] {
      power = voltages[near] * (coupling.admittance * voltages[far]).conjugate()
      drawn[near] += power
      @jacobian.add(near, far, derivatives(-power, power, far == slack, is_held[far]))
    }
  }

  for bus, magnitude in state.magnitudes {
    own = @own_admittances[bus].conjugate() * (magnitude * magnitude)
    var block = derivatives(drawn[bus], drawn[bus] + own * 2.0, bus == slack, is_held[bus])
    if bus == slack { block.left.first = 1.0 }
    if is_held[bus] { block.right.second = 1.0 }
    @jacobian.add(bus, bus, block)
    drawn[bus] += own
  }

  drawn
}

// The block for a power in which `turned` turns with a bus's angle, and `scaled` grows with its
// voltage.
fn derivatives(turned: Complex, scaled: Complex, is_slack: Bool, is_held: Bool) -> Block {
  Block {
    left: if is_slack { Pair {} } else { Pair { first: -turned.im, second: turned.re } },
    right: if is_held { Pair {} } else { Pair { first: scaled.re, second: scaled.im } },
  }
}

// Takes one step of Newton's method.
fn Circuit.advance(
  edit self,
  edit state: State,
  is_held: [Bool],
  mismatches: [Pair],
  slopes: [Pair],
) {
  @jacobian.factor()
  var steps = @jacobian.solve(mismatches)

  // Change the supply by just enough that the reference bus needs no free MW.
  per_mw = @jacobian.solve(slopes)
  extra_mw = -steps[reference].first / per_mw[reference].first
  for bus, edit step in steps {
    step += per_mw[bus] * extra_mw
    if bus == reference { step.first = 0.0 }
    if is_held[bus] { step.second = 0.0 }
  }

  var excess = 1.0
  for step in steps { excess = max(excess, step.second.abs() / max_voltage_step) }
  for coupling in @couplings {
    across = steps[coupling.from].first - steps[coupling.to].first
    excess = max(excess, across.abs() / max_angle_step)
  }

  state.supply_mw += extra_mw / excess
  for bus, step in steps {
    state.angles[bus] += step.first / excess
    state.magnitudes[bus] *= 1.0 + step.second / excess
  }
}
