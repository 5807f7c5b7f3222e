// Solves a sparse system of equations whose entries are 2x2 blocks, by LU factorization.
//
// A bus has only a few neighbors, so if the least connected are eliminated first, the factors stay
// nearly as sparse as the grid. Rows aren't exchanged. A poor pivot gives a poor or NaN answer, so
// the caller has to test what it gets, as Newton's method does anyway.

pub data Pair { first: F64 = 0.0, second: F64 = 0.0 }
pub Pair is vector

// A 2x2 matrix, by its columns.
pub data Block { left: Pair = Pair {}, right: Pair = Pair {} }
pub Block is vector

fn Block.apply(self, pair: Pair) -> Pair { @left * pair.first + @right * pair.second }

fn Block.times(self, other: Block) -> Block {
  Block { left: @apply(other.left), right: @apply(other.right) }
}

fn Block.determinant(self) -> F64 { @left.first * @right.second - @right.first * @left.second }

fn Block.inverse(self) -> Block {
  left = Pair { first: @right.second, second: -@left.second }
  right = Pair { first: -@right.first, second: @left.first }
  Block { left, right } * (1.0 / @determinant())
}

// Where a row's entries are in a Matrix's lists.
data Row { start: Int, diagonal: Int, end: Int }

// Inside it, rows and columns are numbered by rank, which is the order of elimination.
pub type Matrix { ranks: List<Int>, rows: List<Row>, columns: List<Int>, blocks: List<Block> }

// Makes a matrix of zeros, with room for the diagonal, and for each link in both directions.
pub fn Matrix.new(size: Size, links: [(Int, Int)]) -> Matrix {
  (ranks, later) = eliminate(size, links)
  var linked = List.filled_by(size, rank => [rank].list())
  for node, others in later {
    for other in others {
      linked[ranks[node]].push(ranks[other])
      linked[ranks[other]].push(ranks[node])
    }
  }

  var rows = List<Row>(), columns = List<Int>()
  for rank, edit row in linked {
    row.sort()
    start = columns.size
    columns.extend(row)
    rows.push(Row {
      start,
      diagonal: start + row.count(column => column < rank),
      end: columns.size,
    })
  }

  Matrix { ranks, rows, blocks: List.filled(columns.size, Block {}), columns }
}

// Removes the node with the fewest neighbors and links those to each other, until none is left.
// Returns each node's rank in that order, and the neighbors that it had when it was removed.
fn eliminate(size: Size, links: [(Int, Int)]) -> (List<Int>, List<List<Int>>) {
  var neighbors = List.filled(size, List<Int>())
  for (from, to) in links {
    _ = neighbors[from].push_unique(to)
    _ = neighbors[to].push_unique(from)
  }

  var ranks = List.filled(size, 0), is_removed = List.filled(size, false), removed = 0
  var queue = Heap.of(List.filled_by(size, node => (neighbors[node].size, node)), (a, b) => a < b)
  while queue.pop((a, b) => a < b) is some((degree, node)) {
    // A node is queued again whenever its neighbors change, so this entry may be out of date.
    if is_removed[node] or degree != neighbors[node].size { continue }
    is_removed[node] = true
    ranks[node] = removed
    removed += 1

    others = copy neighbors[node]
    for other in others {
      edit theirs = neighbors[other]
      theirs.retain(next => next != node)
      for next in others {
        if next != other { _ = theirs.push_unique(next) }
      }

      queue.push((theirs.size, other), (a, b) => a < b)
    }
  }

  (ranks, neighbors)
}

pub fn Matrix.clear(edit self) { @blocks.fill(Block {}) }

pub fn Matrix.add(edit self, row: Int, column: Int, block: Block) {
  Row { start, end, .. } = @rows[@ranks[row]]
  offset = @columns[start..end].find(@ranks[column]) else panic("only linked nodes have an entry")
  @blocks[start + offset] += block
}

// Replaces the entries with their LU factors, and each pivot with its inverse.
pub fn Matrix.factor(edit self) {
  var slot_of_column = List.filled(@rows.size, 0)
  for row in @rows {
    for slot in row.start..row.end { slot_of_column[@columns[slot]] = slot }
    for slot in row.start..row.diagonal {
      above = @rows[@columns[slot]]
      multiplier = @blocks[slot] * @blocks[above.diagonal]
      @blocks[slot] = multiplier
      for source in above.diagonal + 1..above.end {
        @blocks[slot_of_column[@columns[source]]] -= multiplier * @blocks[source]
      }
    }

    @blocks[row.diagonal] = @blocks[row.diagonal].inverse()
  }
}

// Returns the x for which the matrix times x is `wanted`. Call `factor` first.
pub fn Matrix.solve(self, wanted: [Pair]) -> List<Pair> {
  require wanted.size == @ranks.size

  var x = List.filled(wanted.size, Pair {})
  for node, rank in @ranks { x[rank] = wanted[node] }
  for rank, row in @rows { x[rank] -= @row_times(row.start, row.diagonal, x) }
  for rank, row in reverse @rows {
    x[rank] = @blocks[row.diagonal].apply(x[rank] - @row_times(row.diagonal + 1, row.end, x))
  }

  @ranks.map(rank => x[rank])
}

// Call `factor` first.
pub fn Matrix.count_negative_pivots(self) -> Int {
  @rows.count(row => @blocks[row.diagonal].determinant() < 0.0)
}

fn Matrix.row_times(self, start: Int, end: Int, x: [Pair]) -> Pair {
  var sum = Pair {}
  for slot in start..end { sum += @blocks[slot].apply(x[@columns[slot]]) }
  sum
}
