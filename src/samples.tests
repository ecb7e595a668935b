fn read_all(text: Str, period: Period = 1000) -> Samples {
  var samples = Samples(3, period)
  for line in text.lines() { samples.add_line(line) }
  samples
}

test "lines add up, in any order" {
  samples = read_all("2\n# comment\n\n  0\t5 # five\n2 2\n1 0\n3\n18446744073709551615 4")
  expect samples.by_address == [5, 0, 3]
  expect samples.outside_code == 5 and samples.total == 13
}

test "a line that isn't one or two whole numbers is refused" {
  expect read_all(each("x", "-1", "1 -1", "1 2 3", "1.5", "0x1", "1 x")) fails :bad_line
}

test "the limit is on the time that the samples stand for" {
  expect read_all("0 999999999999\n9").total == 1_000_000_000_000
  expect read_all("0 1000000000000\n9") fails :too_many
  expect read_all("0 18446744073709551615", each(1, 1_000_000_000)) fails :too_many
}

test "each sample is counted at its own address" (lines: List<(u8, u16)>) {
  samples = read_all(lines.map(((address, count)) => "{address % 5} {count}").join("\n"))
  for address, count in samples.by_address {
    expect count == lines.sum(line => if line.0 % 5 == address { Int(line.1) } else { 0 })
  }

  expect samples.total == lines.sum(line => Int(line.1))
}
