// Vectors and symmetric matrices that are mostly zeros.

pub data Term { index: Size, value: F64 }

// The terms are in order, with one at most for each index.
pub type Vector { pub readonly terms: List<Term> }

pub fn Vector.zero() -> Vector { Vector { terms: [] } }

pub fn Vector.single(index: Size, value: F64) -> Vector {
  Vector { terms: [Term { index, value }] }
}

pub fn Vector.add_at(edit self, index: Size, value: F64) {
  at = @terms.partition_point(term => term.index < index)
  if at < @terms.size and @terms[at].index == index {
    @terms[at].value += value
  } else {
    @terms.insert(at, Term { index, value })
  }
}

pub fn Vector.clear(edit self) { @terms.clear() }
pub fn Vector.drop_zeros(edit self) { @terms.retain(term => term.value != 0.0) }

// Leaves out the other's terms whose index is above `up_to`.
pub fn Vector.add(edit self, other: Vector, times: F64, up_to: Int = Int.max_value()) {
  @terms.reserve(max(other.terms.size - @terms.size, 0))
  var at = 0
  for Term { index, value } in other.terms {
    if index > up_to { break }
    while at < @terms.size and @terms[at].index < index { at += 1 }
    if at == @terms.size {
      @terms.push(Term { index, value: times * value })
    } else if @terms[at].index == index {
      @terms[at].value += times * value
    } else {
      @terms.insert(at, Term { index, value: times * value })
    }

    at += 1
  }
}

pub fn Vector.dot(self, dense: [F64]) -> F64 {
  var sum = 0.0
  for term in @terms { sum += term.value * dense[term.index] }
  sum
}

// Adds up many vectors. Unlike Vector.add, it takes no longer as the sum gets more terms.
pub type Sum { values: List<F64>, is_used: List<Bool>, used: List<Size> = [] }

pub fn Sum.new(size: Size) -> Sum {
  Sum { values: List.filled(size, 0.0), is_used: List.filled(size, false) }
}

pub fn Sum.add(edit self, vector: Vector, times: F64) {
  for Term { index, value } in vector.terms {
    if not replace(edit @is_used[index], true) { @used.push(index) }
    @values[index] += times * value
  }
}

// Returns the sum, and starts again from zero.
pub fn Sum.finish(edit self) -> Vector {
  @used.sort()
  terms = @used.map(index => Term { index, value: @values[index] })
  for index in @used { (@values[index], @is_used[index]) = (0.0, false) }
  @used.clear()
  Vector { terms }
}

// A row starts at the diagonal, and goes left only as far as it has anything but zeros.
pub type Symmetric { rows: List<List<F64>> }

pub fn Symmetric.zero(size: Size) -> Symmetric { Symmetric { rows: List.filled(size, [0.0]) } }

// Adds a multiple of a vector to a row, as far as the diagonal.
pub fn Symmetric.add_to_row(edit self, row: Size, vector: Vector, times: F64) {
  first = vector.terms.first() else return
  edit cells = @rows[row]
  if cells.size <= row - first.index { cells.grow_to(row - first.index + 1, 0.0) }
  for Term { index, value } in vector.terms {
    if index > row { break }
    cells[row - index] += times * value
  }
}

// Adds the outer product of two vectors, and its mirror image.
pub fn Symmetric.add_products(edit self, first: Vector, second: Vector, times: F64) {
  for one in first.terms { @add_to_row(one.index, second, times * one.value) }
  for other in second.terms { @add_to_row(other.index, first, times * other.value) }
}

pub fn Symmetric.diagonal(self) -> List<F64> { @rows.map(row => row[0]) }

// A matrix's lower Cholesky factor. It has no cells outside the matrix's own rows.
pub type Factor { rows: List<List<F64>> }

// Adds `extra` to the diagonal first. Returns none unless that's positive definite.
pub simd fn Symmetric.factor(self, extra: [F64]) -> Factor? {
  var rows = List<List<F64>>()
  for index, given in @rows {
    var row = given
    for back in reverse 1..row.size {
      above = rows[index - back]
      row[back] = (row[back] - overlap(row[back + 1..], above[1..])) / above[0]
    }

    pivot = row[0] + extra[index] - overlap(row[1..], row[1..])
    if not pivot > 0.0 { return none }
    row[0] = pivot.sqrt()
    rows.push(row)
  }

  Factor { rows }
}

// The dot product of two rows. The shorter one goes on with zeros. The first few cells were only
// just worked out, so they're added last and one at a time, and the rest needn't wait for them.
inline fn overlap(first: [F64], second: [F64]) -> F64 {
  var sum = 0.0, left = min(first.size, second.size)
  if left >= 12 {
    var sums = [0.0; 8]
    while left >= 12 {
      left -= 8
      for lane in 0..8 { sums[lane] += first[left + lane] * second[left + lane] }
    }

    sum = (sums[0] + sums[4] + (sums[1] + sums[5])) + (sums[2] + sums[6] + (sums[3] + sums[7]))
  }

  for at in reverse 0..left { sum += first[at] * second[at] }
  sum
}

// Returns the vector that the matrix takes to this one.
pub fn Factor.solve(self, wanted: Vector) -> List<F64> {
  var found = List.filled(@rows.size, 0.0)
  for term in wanted.terms { found[term.index] = term.value }
  for index, row in @rows {
    var left = found[index]
    for back in reverse 1..row.size { left -= row[back] * found[index - back] }
    found[index] = left / row[0]
  }

  for index, row in reverse @rows {
    found[index] /= row[0]
    for back in 1..row.size { found[index - back] -= row[back] * found[index] }
  }

  found
}
