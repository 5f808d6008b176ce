// Solves (A / radians + i) y = b directly, for the same A and b as the series.
//
// Plain elimination would take n^3 steps for each frequency. Here the basis is changed once, so
// that b is its first vector and A is zero below the first subdiagonal. That leaves the identity as
// it is, and each frequency then takes n^2 / 2 steps, by Hyman's method.

import ./chebyshev { Values, degree, derivative, every_node, node_count, tail_start, transform }
import ./fixed
import ./lanes { Complexes, Lanes, Mask, Row, has, larger, smaller }
import ./probes { Probes, probe_count }

// An entry for each node, and then one for each probe, which follows the change of basis for free.
type Column = Lanes<32>
type Node = u8 where it < node_count

const unreduced: [Column; node_count] = fixed.filled_by(j => {
  Column.of(i => if i < node_count { derivative[j][i] } else { probe_weight(i - node_count, j) })
})

fn probe_weight(probe: Int, node: Int) -> F64 {
  match probe {
    0 => if node == 0 { 1.0 } else { 0.0 }
    1 => if node == degree { 1.0 } else { 0.0 }
    else => if probe < probe_count { transform[tail_start + probe - 2][node] } else { 0.0 }
  }
}

// A smaller pivot is raised to this, which changes A by far less than rounding did.
const least_pivot = 1e-18

// Rows are never swapped. Row k of the reduced matrix is entry `rows[k]` of each column.
pub type Hessenberg {
  columns: List<Column>,
  rows: [Node; node_count],
  inverse_pivots: Values,  // After the first, the pivots are the subdiagonal.
  right: F64,              // The only entry that's left of b.
}

const in_order: [Node; node_count] = fixed.filled_by(k => Node(k))

// The factors should be no larger than 1, and the right side no larger than 2.
//
// Each step uses its pivot to clear the rows that haven't had one from the latest column, starting
// with b, and then does the inverse to the columns.
pub simd fn Hessenberg.new(factors: Values, right: Values) -> Hessenberg {
  row_factors = Column.of(i => if i < node_count { factors[i] } else { 1.0 })
  var work = [Column.all(0.0); node_count], columns = List<Column>()
  for j in 0..node_count {
    for i in 0..32 { work[j].at[i] = unreduced[j].at[i] * row_factors.at[i] }
  }

  columns.reserve_exact(node_count)
  var latest = Column.of(i => if i < node_count { right[i] } else { 0.0 })
  var rows = copy in_order, inverse_pivots = [0.0; node_count], open = every_node

  // The compiler would unroll a `for`, into more code than the processor's cache holds.
  while open != 0 {
    k = columns.size
    row = largest_row(latest, open)
    inverse = if latest.at[row].abs() < least_pivot {
      1.0 / least_pivot
    } else {
      1.0 / latest.at[row]
    }

    (rows[k], inverse_pivots[k]) = (row, inverse)
    open &= ~(u32(1) << row)
    multipliers = Column.all(0.0).blend(open, latest) * inverse

    var total = Column.of(i => work[row].at[i]), total_entry = work[row].at[row]
    lanes.visit(open, j => {
      (weight, entry) = (multipliers.at[j], work[j].at[row])
      total_entry = entry.mul_add(weight, total_entry)
      for i in 0..32 { total.at[i] = work[j].at[i].mul_add(weight, total.at[i]) }
      for i in 0..32 {
        work[j].at[i] = (-multipliers.at[i]).mul_add(entry, work[j].at[i])
      }
    })

    latest = (-multipliers).mul_add(Column.all(total_entry), total)
    columns.push(latest)
  }

  Hessenberg { columns, rows, inverse_pivots, right: right[rows[0]] }
}

// Each entry's last five bits are replaced by its row, so that the largest says where it was.
inline fn largest_row(column: Column, open: Mask) -> Node {
  keys = Column.of(i => {
    if has(open, i) { F64.from_bits(column.at[i].abs().bits() & ~31 | u64(i)) } else { -1.0 }
  })

  Node(keys.fold(larger).bits() & 31)
}

// Rows are worked on four at a time, so that their sums needn't wait for each other.
const block = 4

// Returns y's probes, which aren't finite if the system is singular.
//
// The last unknown is taken to be 1, and each row from the bottom up then gives the one before. The
// top row, which alone has a right side, says what to scale them all by.
pub simd fn Hessenberg.solve(self, radians: Row) -> Probes {
  require @columns.size == node_count

  var z = [Complexes.zero(); node_count]
  z[degree].re = Row.all(1.0)
  for done in 0..degree / block {
    bottom = degree - block * done
    rows: [Node; block] = fixed.filled_by(r => @rows[bottom - r])
    var sums = [Complexes.zero(); block]
    for j in reverse bottom + 1..node_count {
      for r in 0..block { sums[r].add_multiple(z[j], @columns[j].at[rows[r]]) }
    }

    var unknown = z[bottom]
    for step in 0..block {
      k = bottom - step
      for r in 0..block {
        if r >= step { sums[r].add_multiple(unknown, @columns[k].at[rows[r]]) }
      }

      unknown = add_shift(sums[step], unknown, radians) * -@inverse_pivots[k]
      z[k - 1] = unknown
    }
  }

  var top = Complexes.zero(), probes = [Complexes.zero(); probe_count]
  for j in reverse 0..node_count {
    top.add_multiple(z[j], @columns[j].at[@rows[0]])
    for p in 0..probe_count { probes[p].add_multiple(z[j], @columns[j].at[node_count + p]) }
  }

  scale = divide(radians * @right, add_shift(top, z[0], radians))
  for p in 0..probe_count { probes[p] = probes[p] * scale }
  probes
}

// Returns sum + i * radians * z.
inline fn add_shift(sum: Complexes, z: Complexes, radians: Row) -> Complexes {
  Complexes { re: z.im.mul_add(-radians, sum.re), im: z.re.mul_add(radians, sum.im) }
}

// The divisor can be too large to square, so it's scaled first.
inline fn divide(x: Row, z: Complexes) -> Complexes {
  shrink = Row.all(1.0) / z.rough_abs()
  unit = z.scaled(shrink)
  factor = x * shrink / (unit.re * unit.re + unit.im * unit.im)
  Complexes { re: unit.re * factor, im: -unit.im * factor }
}
