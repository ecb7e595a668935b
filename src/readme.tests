import server/scenarios
import ./main { expect_report }

const readme: Str = embed "../README.md"

// Returns the lines of README.md that come between these two.
fn lines_between(start: Str, end: Str) -> Str {
  rest = readme.cut_text("{start}\n").1 else panic("README.md has no {start}")
  rest.cut_text("\n{end}\n").0
}

test "README.md's example prints what it shows" with scenarios {
  expect_report(
    lines_between("cat > tmp/lookup.asm <<'END'", "END"),
    "",
    lines_between("cat > tmp/lookup.samples <<'END'", "END"),
    lines_between("```text", "```"),
  )
}
