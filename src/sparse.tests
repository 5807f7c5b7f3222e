import random

type Node = Int where 0 <= it < 12

fn random_pair(edit rng: random.Rng) -> Pair { Pair { first: rng.float(), second: -rng.float() } }

test "solving undoes a multiplication" (pairs: List<(Node, Node)>, seed: Int) {
  var rng = random.new(seed)
  links = pairs.filter(((a, b)) => a != b).map(((a, b)) => (Int(a), Int(b)))
  x = List.filled_by(12, _ => random_pair(edit rng))

  // A heavy diagonal keeps the matrix far from singular.
  weight = 4.0 * F64(links.size + 1)
  heavy = Block { left: Pair { first: weight, second: 1.0 }, right: Pair { second: weight } }
  var entries = List.filled_by(12, node => (node, node, heavy))
  for (a, b) in links {
    entries.push((a, b, Block { left: random_pair(edit rng), right: random_pair(edit rng) }))
    entries.push((b, a, Block { left: random_pair(edit rng), right: random_pair(edit rng) }))
  }

  var matrix = Matrix.new(12, links), product = List.filled(12, Pair {})
  for (row, column, block) in entries {
    matrix.add(row, column, block)
    product[row] += block.left * x[column].first + block.right * x[column].second
  }

  matrix.factor()
  for node, found in matrix.solve(product) {
    expect found.first.is_near(x[node].first, 1e-12) and found.second.is_near(x[node].second, 1e-12)
  }
}

test "a star gains no entries, since its hub is eliminated late" {
  matrix = Matrix.new(100, List.filled_by(99, leaf => (0, leaf + 1)))
  expect matrix.blocks.size == 100 + 2 * 99
}

test "a singular matrix gives NaN, and doesn't panic" {
  var matrix = Matrix.new(2, [(0, 1)])
  matrix.factor()
  expect matrix.solve([Pair { first: 1.0 }, Pair {}]).all(pair => pair.first.is_nan())
}
