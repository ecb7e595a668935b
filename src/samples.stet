// Adds up the samples, a line at a time. A line is an address, and optionally a count.

// The sampled time is kept below this, so that a float holds any count of runs exactly.
pub const max_cycles = 1_000_000_000_000_000

// The cycles from one sample to the next.
pub type Period = Int where 1 <= it <= 1_000_000_000, "has to be from 1 to 1,000,000,000"

pub table Problem | message: Str {
  bad_line        | "expected an address and an optional count, as whole decimal numbers"
  too_many        | "the samples stand for more than 10^15 cycles"
}

pub type Samples {
  pub readonly period: Period,
  pub readonly by_address: List<Size>,
  pub readonly outside_code: Size = 0,
  pub readonly total: Size = 0,
}
  claim @total == @by_address.sum() + @outside_code
  claim @total * @period <= max_cycles

pub fn Samples.new(code_size: Size, period: Period) -> Samples {
  Samples { period, by_address: List.filled(code_size, 0) }
}

pub fn Samples.add_line(edit self, line: [u8]) fails Problem {
  // Most lines are just an address.
  if line.to_u64() is some(address) { return @add(address, 1) }

  var words = line.cut('#').0.words()
  first = words.next() else return
  address = first.to_u64() else fail :bad_line
  count = (words.next() else "1".bytes).to_u64() else fail :bad_line
  if words.next() is not none { fail :bad_line }
  @add(address, count)
}

fn Samples.add(edit self, address: u64, count: u64) fails Problem {
  claim fails == ((old @total + count) * @period > max_cycles)
  claim if succeeds { @total == old @total + count }
  claim @by_address.size == old @by_address.size
  claim every at in 0..@by_address.size {
    @by_address[at] == (old @by_address)[at] + if succeeds and at == address { count } else { 0 }
  }

  number = Size.of(count) else fail :too_many
  if number > max_cycles or i128(@total + number) * @period > max_cycles { fail :too_many }
  @total += number
  if address < u64(@by_address.size) {
    @by_address[Int(address)] += number
  } else {
    @outside_code += number
  }
}
