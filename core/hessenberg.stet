// Solves (A / radians + i) y = b directly, for the same A and b as the series.
//
// Plain elimination would take n^3 steps for each frequency. Here the basis is changed once, so
// that b is its first vector and A is zero below the first subdiagonal. That leaves the identity as
// it is, and each frequency then takes n^2 / 2 steps, by Hyman's method.
//
// A constant has no derivative, so the middle node's equation is subtracted from the rest, and the
// unknowns are y's rises from its middle value. That leaves 24, which fill whole vectors.

import ./chebyshev { Values, degree, derivative, middle, tail_size, tail_start, transform }
import ./fixed
import ./lanes { Complexes, Lanes, Mask, Row, has, lane_count, larger }
import ./probes { Probes, probe_count }

const size = degree

type Vector = Lanes<size>
type Index = u8 where it < size

inline fn node(index: Int) -> Int {
  if index < middle { index } else { index + 1 }
}

inline fn without_middle(values: Values) -> Vector { Vector.of(i => values[node(i)]) }

// The probes go through the change of basis with the matrix. One more gives the derivative at the
// middle, from which its own equation gives y there.
data Column { entries: Vector, probes: Row }

const middle_slope = probe_count

const unreduced: [Column; size] = fixed.filled_by(j => Column {
  entries: without_middle(derivative[node(j)]),
  probes: Row.of(probe => probe_weight(probe, node(j))),
})

fn probe_weight(probe: Int, at: Int) -> F64 {
  if probe < 2 {
    return if at == probe * degree { 1.0 } else { 0.0 }
  }

  if probe < 2 + tail_size { return transform[tail_start + probe - 2][at] }
  if probe == middle_slope { derivative[at][middle] } else { 0.0 }
}

// A smaller pivot is raised to this, which changes A by far less than rounding did.
const least_pivot = 1e-18

// Rows are never swapped. Row k of the reduced matrix is entry `rows[k]` of each column.
pub type Hessenberg {
  columns: List<Column>,
  rows: [Index; size],
  inverse_subdiagonal: [F64; size],  // By row, with 1 for the top one.
  right: F64,                        // The only entry that's left of b.
  middle_factor: F64,
  middle_right: F64,
}

// The factors should be no larger than 1, and the right side no larger than 2.
//
// Each step uses its pivot to clear the rows that haven't had one from the latest column, starting
// with b, and then does the inverse to the columns.
pub simd fn Hessenberg.new(factors: Values, right: Values) -> Hessenberg {
  (middle_factor, middle_right) = (factors[middle], right[middle])
  row_factors = without_middle(factors)
  var work = [Vector.all(0.0); size], columns = List<Column>()
  for j in 0..size {
    shift = -middle_factor * unreduced[j].probes.at[middle_slope]
    for i in 0..size {
      work[j].at[i] = unreduced[j].entries.at[i].mul_add(row_factors.at[i], shift)
    }
  }

  columns.reserve_exact(size)
  var latest = without_middle(right) - Vector.all(middle_right), open: Mask = (1 << size) - 1
  var rows = [Index(0); size], inverse_subdiagonal = [1.0; size]

  // The compiler would unroll a `for`, into more code than the processor's cache holds.
  while open != 0 {
    row = largest_row(latest, open)
    pivot = latest.at[row]
    inverse = if pivot.abs() < least_pivot { 1.0 / least_pivot } else { 1.0 / pivot }
    rows[columns.size] = row
    if not columns.is_empty() { inverse_subdiagonal[columns.size] = inverse }
    open &= ~(u32(1) << row)
    multipliers = Vector.all(0.0).blend(open, latest) * inverse

    var total = Vector.of(i => work[row].at[i]), total_entry = work[row].at[row]
    var probes = Row.of(p => unreduced[row].probes.at[p])

    // Whole-row operations here would also copy each total to memory.
    lanes.visit(open, j => {
      (weight, entry) = (multipliers.at[j], work[j].at[row])
      total_entry = entry.mul_add(weight, total_entry)
      for p in 0..lane_count {
        probes.at[p] = unreduced[j].probes.at[p].mul_add(weight, probes.at[p])
      }

      for i in 0..size { total.at[i] = work[j].at[i].mul_add(weight, total.at[i]) }
      for i in 0..size {
        work[j].at[i] = (-multipliers.at[i]).mul_add(entry, work[j].at[i])
      }
    })

    latest = (-multipliers).mul_add(Vector.all(total_entry), total)
    columns.push(Column { entries: latest, probes: Row.of(p => probes.at[p]) })
  }

  rise = right[node(rows[0])] - middle_right
  Hessenberg { columns, rows, inverse_subdiagonal, right: rise, middle_factor, middle_right }
}

// Each entry's last five bits are replaced by its row, so that the largest says where it was.
inline fn largest_row(column: Vector, open: Mask) -> Index {
  keys = Vector.of(i => {
    if has(open, i) { F64.from_bits(column.at[i].abs().bits() & ~31 | u64(i)) } else { -1.0 }
  })

  Index(keys.fold(larger).bits() & 31)
}

// Rows are worked on four at a time, so that their sums needn't wait for each other.
const block = 4

// Returns y's probes, which aren't finite if the system is singular.
//
// The last unknown is taken to be 1, and each row from the bottom up then gives the one before. The
// top row, which alone has a right side, says what to scale them all by.
pub simd fn Hessenberg.solve(self, radians: Row) -> Probes {
  require @columns.size == size

  var z = [Complexes.zero(); size], unknown = Complexes { re: Row.all(1.0), im: Row.all(0.0) }
  for done in 0..size / block {
    bottom = size - 1 - block * done
    rows: [Index; block] = fixed.filled_by(r => @rows[bottom - r])
    var sums = [Complexes.zero(); block]
    for j in reverse bottom + 1..size {
      for r in 0..block { sums[r].add_multiple(z[j], @columns[j].entries.at[rows[r]]) }
    }

    for step in 0..block {
      k = bottom - step
      z[k] = unknown
      for r in 0..block {
        if r >= step {
          sums[r].add_multiple(unknown, @columns[k].entries.at[rows[r]])
        }
      }

      unknown = add_shift(sums[step], unknown, radians) * -@inverse_subdiagonal[k]
    }
  }

  var probes = [Complexes.zero(); probe_count], slope = Complexes.zero()
  for j in reverse 0..size {
    for p in 0..probe_count { probes[p].add_multiple(z[j], @columns[j].probes.at[p]) }
    slope.add_multiple(z[j], @columns[j].probes.at[middle_slope])
  }

  inverse = divide(Row.all(-@right), unknown)
  var center = (slope * inverse).times_i() * @middle_factor
  center.im -= Row.all(@middle_right)

  scale = inverse.scaled(radians)
  for p in 0..probe_count { probes[p] = probes[p] * scale }
  for end in 0..2 { probes[end] += center }
  probes
}

// Returns sum + i * radians * z.
inline fn add_shift(sum: Complexes, z: Complexes, radians: Row) -> Complexes {
  Complexes { re: z.im.mul_add(-radians, sum.re), im: z.re.mul_add(radians, sum.im) }
}

// The divisor can be too large to square, so it's scaled first.
inline fn divide(x: Row, z: Complexes) -> Complexes {
  shrink = Row.all(1.0) / z.rough_abs()
  unit = z.scaled(shrink)
  factor = x * shrink / (unit.re * unit.re + unit.im * unit.im)
  Complexes { re: unit.re * factor, im: -unit.im * factor }
}
