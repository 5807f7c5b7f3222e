// A transformer that comes back takes its partner's tap position.

import random
import ../powergrid { Grid }
import ../src/actions { Action }
import ../src/network { Branch, Bus, Load, Network, Transformer }
import ../src/samples { coarse_tap, lossless, midsize_plant, set_tap }
import ../src/solution { Solution }

fn with_tap(tap: Transformer?) -> Branch { Branch { ..lossless(0, 1, tap), rating_mva: 60.0 } }
fn automatic(position: i8) -> Branch { with_tap(coarse_tap(position)) }

fn manual(position: i8) -> Branch {
  with_tap(Transformer { ..coarse_tap(position), is_automatic: false })
}

fn opened(branch: Branch) -> Branch { Branch { ..branch, is_open: true } }

fn station(branches: [Branch]) -> Grid {
  Grid.new(Network {
    buses: [Bus {}, Bus {}],
    branches,
    generators: [midsize_plant(0)],
    loads: [
      Load { bus: 1, mw: 60.0, mvar: 20.0 },
      Load { bus: 1, mw: 40.0, mvar: 0.0, shed_order: 1 },
    ],
  })
}

fn positions(grid: Grid) -> List<i8> {
  grid.snapshot().branches.filter_map(branch => branch.transformer?.position)
}

fn after(branches: [Branch], actions: [Action]) -> List<i8> {
  var grid = station(branches)
  grid.apply(actions)
  positions(grid)
}

test "a plan for closing a transformer matches its tap, and so sheds nothing" {
  grid = station([opened(automatic(-4)), automatic(2)])
  plan = grid.plan_shedding([:close_branch(0)])
  expect plan.loads.is_empty() and positions(grid) == [-4, 2]
  for branch in plan.solution.branches {
    expect branch.tap_position == 1 and branch.loading.is_near(0.8594, 0.00005)
  }
}

test "the partner is the earliest that's closed at that action, live or not" {
  bank = [opened(automatic(-4)), opened(automatic(7)), manual(2), automatic(5)]
  expect after(bank, [:close_branch(1)]) == [-4, 2, 2, 5]
  expect after(bank, [:stop_generator(0), :close_branch(1)]) == [-4, 2, 2, 5]
  expect after(bank, [:open_branch(2), :close_branch(1)]) == [-4, 5, 2, 5]
  expect after(bank, [set_tap(2, 3), :close_branch(1)]) == [-4, 3, 3, 5]
  expect after(bank, [:close_branch(1), set_tap(2, 3)]) == [-4, 2, 3, 5]
}

test "of two that are open, the second to close follows the first" {
  pair = [opened(automatic(-4)), opened(automatic(7))]
  expect after(pair, [:close_branch(0), :close_branch(1)]) == [-4, -4]
  expect after(pair, [:close_branch(1), :close_branch(0)]) == [7, 7]
}

test "a line is no partner, nor is a transformer with another direction, ratio or step" {
  other = each(
    Branch { ..automatic(2), from: 1, to: 0 },
    with_tap(Transformer { ..coarse_tap(2), ratio: 0.98 }),
    with_tap(Transformer { ..coarse_tap(2), step: 0.00625 }),
    with_tap(none),
  )

  expect after([opened(automatic(-4)), other], [:close_branch(0)])[0] == -4
}

test "one that's already closed and automatic isn't matched, by an action or a solve" {
  var grid = station([automatic(-2), automatic(4)])
  grid.apply([:close_branch(0), :release_tap(0)])
  expect positions(grid) == [-2, 4]
  _ = grid.solve()
  expect positions(grid) == [-2, 4]
}

test "a transformer only comes back once it's both closed and automatic" {
  expect after([automatic(-2), automatic(4)], [:open_branch(0), :close_branch(0)]) == [4, 4]
  pair = [opened(manual(-2)), automatic(4)]
  expect after(pair, [:release_tap(0)]) == [-2, 4]
  expect after(pair, [:close_branch(0)]) == [-2, 4]
  expect after(pair, [:release_tap(0), :close_branch(0)]) == [4, 4]
  expect after(pair, [:close_branch(0), :release_tap(0)]) == [4, 4]
}

test "a tap that can't reach its partner stops at the end of its own range" {
  narrow = opened(with_tap(Transformer { ..coarse_tap(0), min_position: -6, max_position: 8 }))
  expect after([narrow, automatic(12)], [:close_branch(0)]) == [8, 12]
  expect after([narrow, automatic(-12), automatic(3)], [:close_branch(0)]) == [-6, -12, 3]
}

// About half of these are alike, and each of the others differs in one way.
fn random_branch(edit rng: random.Rng) -> Branch {
  (low, high) = (-rng.below(17), rng.below(17))
  tap = Transformer {
    ..coarse_tap(i8(low + rng.below(high - low + 1))),
    min_position: i8(low),
    max_position: i8(high),
    is_automatic: rng.below(3) > 0,
  }

  var branch = Branch { ..with_tap(tap), is_open: rng.below(2) == 0 }
  match rng.below(14) {
    0 => branch.from = 2
    1 => branch.to = 2
    2 => (branch.from, branch.to) = (1, 0)
    3 => branch.reactance = 0.2
    4 => branch.transformer = none
    5 => branch.transformer = Transformer { ..tap, ratio: 0.98 }
    6 => branch.transformer = Transformer { ..tap, step: 0.00625 }
    7 => branch.transformer = Transformer { ..tap, target_voltage: 1.005 }
    else => {}
  }

  branch
}

fn random_grid(edit rng: random.Rng) -> Grid {
  var network = station([]).snapshot()
  network.buses.push(Bus {})
  for _ in 0..6 { network.branches.push(random_branch(edit rng)) }
  Grid.new(network)
}

fn random_action(edit rng: random.Rng, branches: [Branch]) -> Action {
  i = rng.below(branches.size)
  tap = branches[i].transformer else return :close_branch(i)
  match rng.below(6) {
    0 => :open_branch(i)
    1 => set_tap(i, tap.min_position + i8(rng.below(tap.max_position - tap.min_position + 1)))
    2 | 3 => :close_branch(i)
    else => :release_tap(i)
  }
}

// Where README.md puts a tap that wasn't set by hand, given the branches around one action.
fn model_position(before: [Branch], now: [Branch], i: Int) -> i8? {
  (was, tap) = (try before[i].transformer, try now[i].transformer)
  was_both = not before[i].is_open and was.is_automatic
  if was_both or now[i].is_open or not tap.is_automatic { return was.position }

  var goal = was.position
  for j, other in reverse before {
    theirs = other.transformer else continue
    is_alike = (other.from, other.to, theirs.ratio, theirs.step)
      == (now[i].from, now[i].to, tap.ratio, tap.step)
    if j != i and not other.is_open and is_alike { goal = theirs.position }
  }

  var position = was.position
  while position < goal and position < tap.max_position { position += 1 }
  while position > goal and position > tap.min_position { position -= 1 }
  position
}

test "taps go where the model puts them, in one call or several, and in a preview" (seed: Int) {
  var rng = random.new(seed)
  var at_once = random_grid(edit rng)
  var grid = copy at_once, actions = List<Action>()
  for _ in 0..12 {
    before = grid.snapshot().branches
    action = random_action(edit rng, before)
    actions.push(action)
    grid.apply([action])
    now = grid.snapshot().branches
    for i, branch in now {
      expect branch.transformer?.position == match action {
        :set_tap(setting) if setting.branch == i => setting.position
        else => model_position(before, now, i)
      }
    }
  }

  previewed: Solution? = at_once.preview(actions) catch _ { none }
  at_once.apply(actions)
  expect at_once.snapshot() == grid.snapshot()
  solved: Solution? = grid.solve() catch _ { none }
  expect solved == previewed
}
