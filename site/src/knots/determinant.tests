// A second opinion for the tests, which knows nothing of moves or histories. A knot's determinant
// is the same however the cord lies: 1 for a plain cord, and 3, 5 and 7 for the three known
// knots.
import ./diagram { Pass }

pub fn determinant(passes: [Pass]) -> Int {
  crossing_count = passes.size / 2
  if crossing_count == 0 { return 1 }

  // An arc runs from one underpass to the next. With the ends joined, the last is the first again.
  arcs = List.filled_by(passes.size + 1, at => {
    passes[..at].count(pass => not pass.is_over) % crossing_count
  })

  var rows = List<List<Int>>()
  for at, pass in passes {
    if pass.is_over { continue }
    var row = List.filled(crossing_count, 0)
    row[arcs[pass.partner]] += 2
    row[arcs[at]] -= 1
    row[arcs[at + 1]] -= 1
    rows.push(row[1..].list())
  }

  eliminate(rows[1..].list()).abs()
}

// Bareiss's method, which stays in whole numbers. The sign of its answer is of no use here.
fn eliminate(take rows: List<List<Int>>) -> Int {
  var divisor = 1
  for column in 0..rows.size {
    offset = rows[column..].find_where(row => row[column] != 0) else return 0
    rows.swap(column, column + offset)
    pivot = copy rows[column]
    for edit row in rows[column + 1..] {
      factor = row[column]
      for at in 0..row.size {
        row[at] = (row[at] * pivot[column] - factor * pivot[at]) / divisor
      }
    }

    divisor = pivot[column]
  }

  divisor
}
