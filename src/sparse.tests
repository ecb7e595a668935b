import random

fn vector_of(terms: [(u8, i8)]) -> Vector {
  var vector = Vector.zero()
  for (index, value) in terms { vector.add_at(index % 16, F64(value)) }
  vector
}

test "vectors add up as dense ones do" (first: List<(u8, i8)>, second: List<(u8, i8)>, times: i8) {
  var sum = vector_of(first), dense = List.filled(16, 0.0)
  sum.add(vector_of(second), F64(times))
  for (index, value) in first { dense[index % 16] += F64(value) }
  for (index, value) in second { dense[index % 16] += F64(times) * F64(value) }

  for at in 1..sum.terms.size { expect sum.terms[at - 1].index < sum.terms[at].index }
  for index, value in dense {
    expect sum.dot(List.filled_by(16, at => F64(Int(at == index)))) == value
  }
}

test "solving undoes multiplying" (seed: u32) {
  var rng = random.new(seed)
  size = 1 + rng.below(12)
  answer = List.filled_by(size, _ => rng.normal())
  var matrix = Symmetric.zero(size), product = Vector.zero()
  for row in 0..size {
    product.add_at(row, 20.0 * answer[row])
    for column in 0..=row {
      if rng.chance(0.6) { continue }
      value = 2.0 * rng.float() - 1.0
      matrix.add_at(row, column, value)
      product.add_at(row, value * answer[column])
      if column < row { product.add_at(column, value * answer[row]) }
    }
  }

  factor = matrix.factor(List.filled(size, 20.0)) else panic("its diagonal outweighs the rest")
  for at, value in factor.solve(product) { expect value.is_near(answer[at], 1.0e-12) }
}

test "only a positive definite matrix has a factor" {
  var saddle = Symmetric.zero(2)
  saddle.add_at(1, 0, 2.0)
  expect saddle.factor([1.0, 4.0]) is none and saddle.factor([1.0, 4.1]) is not none
}
