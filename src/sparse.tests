import random

fn vector_of(terms: [(u8, i8)]) -> Vector {
  var vector = Vector.zero()
  for (index, value) in terms { vector.add_at(index % 16, F64(value)) }
  vector
}

test "vectors add up as dense ones do" (first: List<(u8, i8)>, second: List<(u8, i8)>, times: i8) {
  var sum = vector_of(first), dense = List.filled(16, 0.0)
  sum.add(vector_of(second), F64(times))
  for (index, value) in first { dense[index % 16] += F64(value) }
  for (index, value) in second { dense[index % 16] += F64(times) * F64(value) }

  for at in 1..sum.terms.size { expect sum.terms[at - 1].index < sum.terms[at].index }
  for index, value in dense {
    expect sum.dot(List.filled_by(16, at => F64(Int(at == index)))) == value
  }
}

test "a sum is that of its vectors, each time it's used" (parts: List<(List<(u8, i8)>, i8)>) {
  var sum = Sum(16)
  for batch in parts.chunks(3) {
    var expected = Vector.zero()
    for (terms, times) in batch {
      sum.add(vector_of(terms), F64(times))
      expected.add(vector_of(terms), F64(times))
    }

    expect sum.finish().terms == expected.terms
  }
}

test "products fill a matrix as dense ones do" (first: List<(u8, i8)>, second: List<(u8, i8)>) {
  var matrix = Symmetric.zero(16)
  matrix.add_products(vector_of(first), vector_of(second), 2.0)
  [one, other] = [first, second].map(terms => List.filled_by(16, at => {
    terms.filter(((index, _)) => index % 16 == at).sum(((_, value)) => Int(value))
  })) else panic("there are two")

  for row, cells in matrix.rows {
    for column in 0..=row {
      expected = 2 * (one[row] * other[column] + other[row] * one[column])
      expect (cells.get(row - column) else 0.0) == F64(expected)
    }
  }
}

test "solving undoes multiplying" (seed: u32) {
  var rng = random.new(seed)
  size = 1 + rng.below(48)
  answer = List.filled_by(size, _ => rng.normal())
  var matrix = Symmetric.zero(size), product = Vector.zero()
  for row in 0..size {
    product.add_at(row, 50.0 * answer[row])
    for column in 0..=row {
      if rng.chance(0.6) { continue }
      value = 2.0 * rng.float() - 1.0
      matrix.add_to_row(row, Vector.single(column, value), 1.0)
      product.add_at(row, value * answer[column])
      if column < row { product.add_at(column, value * answer[row]) }
    }
  }

  factor = matrix.factor(List.filled(size, 50.0)) else panic("its diagonal outweighs the rest")
  for at, value in factor.solve(product) { expect value.is_near(answer[at], 1.0e-12) }
}

test "only a positive definite matrix has a factor" {
  var saddle = Symmetric.zero(2)
  saddle.add_to_row(1, Vector.single(0, 2.0), 1.0)
  expect saddle.factor([1.0, 4.0]) is none and saddle.factor([1.0, 4.1]) is not none
}
