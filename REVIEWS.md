# Reviews

## 2027-01-08, of 64431f7

### What I tried
- 8,000 random functions, with endless loops, tangles and dead code, periods from 1 to 10^9, skids from 0 to 16 and up to 10^15 cycles. Each ran with and without `--round`, and the small ones with `--ranges`. None panicked, and the edges, balance, shifted weight, rounding and ranges all kept their rules.
- 10,400 small functions with noiseless samples that were built from known chances, and 800 with nearly 10^15 samples. Every range held the true chance, but see bug 1.
- Functions with up to 2,000 branches, interpreters and state machines. See bug 2.
- The edges of the options and of the samples' limit, odd text, CR LF, empty and swapped files, folders, a full disk and the report piped back in.

I found nothing wrong with `--round`.

### Bug 1: a branch that's taken 5% of the time is reported at 23%, however many samples there are
A loop that's seldom entered, with the default options:

```text
fn f
  load r
  branch r, done
spin:
  sub r
  branch r, spin
done:
  load r
  ret
```

    printf '1 133333\n2 53333\n3 55000\n4 163333\n5 795000\n' | tmp/main spin.asm -

**The right answer** is about 5% for `@0` to `spin`, and about 90% for `spin` to itself. These are the samples that those chances give under README.md's timer, with no noise. By a separate scan of both chances, the samples allow only 3.8% to 6.2% for the first.

**The program** prints 23.0% and 30.8%, with no warning. So it says that the loop usually leaves at once, where it really goes around ten times. The route `spin > (back to spin)` should be second, with about 405,000,000 runs. It gets 32,459,712, and so isn't among the three that are printed.

- It isn't noise. A hundredth of those samples and a hundred times as many both give 23.0%. Five simulated runs with real noise gave 22.9% to 23.1%.
- README.md said that samples with no noise give counts that explain them. These counts miss by a chi-squared of 874, where that test allows 16.
- With `--ranges`, the ranges are widened to hold the wrong chances, to `3-24%` and `30-93%`, and `spin` is marked undecided.
- It isn't rare. With the default skid, 142 of 3,888 random functions missed their noiseless samples by more than noise would.
- NOTES.md says when shifting stops, and this function doesn't reach its limit of 1,000 rounds. I count it as a bug all the same, like the 5% that was reported as 14% in 7af4be1.

### Bug 2: `--ranges` takes minutes on a small threaded interpreter
Each of N handlers ends with a switch to all of them, and each address has 100 samples:

```python
n = 20
labels = ", ".join(f"op{i}" for i in range(n))
handlers = "".join(f"op{i}:\nload r\nadd r\nswitch r, {labels}, halt\n" for i in range(n))
open("vm.asm", "w").write(f"fn vm\n{handlers}halt:\nret\n")
open("vm.samples", "w").write("".join(f"{address} 100\n" for address in range(3 * n + 1)))
```

    tmp/main vm.asm vm.samples --ranges

**It should take seconds.** That's 61 instructions with 20 branches, and README.md gives 5 seconds for 100 branches, and 17 for a switch with 250 cases.

**The program** took 4 seconds for 12 handlers, 24 for 16 and 115 for 20, on four cores. I stopped 24 handlers after 7 minutes. Without `--ranges`, each takes under a tenth of a second. `--top` is no help, since an interpreter would be the hottest function.

### Known gaps, for the owner to decide
- **Should a function that hasn't settled after 1,000 rounds say so?** It's printed like any other. That happened in 6 of 3,186 functions, none with the default skid. In one, with a skid of 4 to 8 and a million noiseless samples, a 23% way was printed as 77.9%. Its range was `0-100%`.
- **Should a way that no sample favors be printed as certain?** Take `load r`, `branch r, b`, `a:`, `ret`, `b:`, `ret`, with 5 samples at address 1. It prints 0.0% and 100.0%, which README.md's reader would take for never and always. Without `--ranges`, the only hint is that both blocks are `inferred`.
- **Should the table add up after `--round`, at the cost of the nearest multiples?** That's still NOTES.md's open question. I saw no figure move by N or more.
