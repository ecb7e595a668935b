# Reviews
Bugs 1 to 4 below have been fixed, and the owner has decided each of the known gaps. README.md and NOTES.md say what holds now.

## 2027-01-08, of 64431f7

### What I tried
- 8,000 random functions, with endless loops, tangles and dead code, periods from 1 to 10^9, skids from 0 to 16 and up to 10^15 cycles. Each ran with and without `--round`, and the small ones with `--ranges`. None panicked, and the edges, balance, shifted weight, rounding and ranges all kept their rules.
- 10,400 small functions with noiseless samples that were built from known chances, and 800 with nearly 10^15 samples. Every range held the true chance, but see bug 1.
- Functions with up to 2,000 branches, interpreters and state machines. See bug 2.
- The edges of the options and of the samples' limit, odd text, CR LF, empty and swapped files, folders, a full disk and the report piped back in.

I found nothing wrong with `--round`.

### Bug 1: a branch that's taken 5% of the time is reported at 23%, however many samples there are
A loop that's seldom entered, with the default options:

```text
fn f
  load r
  branch r, done
spin:
  sub r
  branch r, spin
done:
  load r
  ret
```

    printf '1 133333\n2 53333\n3 55000\n4 163333\n5 795000\n' | tmp/main spin.asm -

**The right answer** is about 5% for `@0` to `spin`, and about 90% for `spin` to itself. These are the samples that those chances give under README.md's timer, with no noise. By a separate scan of both chances, the samples allow only 3.8% to 6.2% for the first.

**The program** prints 23.0% and 30.8%, with no warning. So it says that the loop usually leaves at once, where it really goes around ten times. The route `spin > (back to spin)` should be second, with about 405,000,000 runs. It gets 32,459,712, and so isn't among the three that are printed.

- It isn't noise. A hundredth of those samples and a hundred times as many both give 23.0%. Five simulated runs with real noise gave 22.9% to 23.1%.
- README.md said that samples with no noise give counts that explain them. These counts miss by a chi-squared of 874, where that test allows 16.
- With `--ranges`, the ranges are widened to hold the wrong chances, to `3-24%` and `30-93%`, and `spin` is marked undecided.
- It isn't rare. With the default skid, 142 of 3,888 random functions missed their noiseless samples by more than noise would.
- NOTES.md says when shifting stops, and this function doesn't reach its limit of 1,000 rounds. I count it as a bug all the same, like the 5% that was reported as 14% in 7af4be1.

### Bug 2: `--ranges` takes minutes on a small threaded interpreter
Each of N handlers ends with a switch to all of them, and each address has 100 samples:

```python
n = 20
labels = ", ".join(f"op{i}" for i in range(n))
handlers = "".join(f"op{i}:\nload r\nadd r\nswitch r, {labels}, halt\n" for i in range(n))
open("vm.asm", "w").write(f"fn vm\n{handlers}halt:\nret\n")
open("vm.samples", "w").write("".join(f"{address} 100\n" for address in range(3 * n + 1)))
```

    tmp/main vm.asm vm.samples --ranges

**It should take seconds.** That's 61 instructions with 20 branches, and README.md gives 5 seconds for 100 branches, and 17 for a switch with 250 cases.

**The program** took 4 seconds for 12 handlers, 24 for 16 and 115 for 20, on four cores. I stopped 24 handlers after 7 minutes. Without `--ranges`, each takes under a tenth of a second. `--top` is no help, since an interpreter would be the hottest function.

### Known gaps, for the owner to decide
- **Should a function that hasn't settled after 1,000 rounds say so?** It's printed like any other. That happened in 6 of 3,186 functions, none with the default skid. In one, with a skid of 4 to 8 and a million noiseless samples, a 23% way was printed as 77.9%. Its range was `0-100%`.
- **Should a way that no sample favors be printed as certain?** Take `load r`, `branch r, b`, `a:`, `ret`, `b:`, `ret`, with 5 samples at address 1. It prints 0.0% and 100.0%, which README.md's reader would take for never and always. Without `--ranges`, the only hint is that both blocks are `inferred`.
- **Should the table add up after `--round`, at the cost of the nearest multiples?** That's still NOTES.md's open question. I saw no figure move by N or more.

## 2027-01-08, second review, of a6382d1
The code is the same as above, so bugs 1 and 2 are still open, and the numbers go on from there.

### What I tried
- How often ranges hold the truth, and how long they take, for one shape of code at a time: checks that share an exit, else-if chains, cleanup ladders, retries, trees, state machines, and ifs or loops in a row. See bugs 3 and 4.
- 2,000 endless event loops with noisy samples. At least 96% of their ranges held.
- 4,000 files of several functions, with one of them there twice. Each function's section was the same as when it's alone, `--top` printed the start of the whole report, and the routes matched a list of every path.
- 3,000 functions with another period, or with a label on every instruction. No chance of a well sampled branch moved by more than 4 points.
- 12,000 small functions with noisy samples. They showed more of bug 1, and nothing else.
- Links, pipes, closed input and output, files cut short or doubled, other encodings, labels that look like code, a 300 MB line and 200 million lines. They showed only the last gap below.

### Bug 3: with short loops in a row, a third of the ranges can miss, and branches are decided the wrong way
Each of these loops really goes around again 20% of the time. The 30 samples are from the first run that I drew, with the default options:

```python
n = 20
loops = "".join(f"l{i}:\nload r\nadd r\nbranch r, l{i}\n" for i in range(n))
open("loops.asm", "w").write(f"fn f\n{loops}ret\n")
```

    echo 7 16 16 18 19 20 25 26 27 29 30 31 32 36 38 38 42 45 47 47 48 50 52 55 56 56 56 56 59 60 |
      tr ' ' '\n' | tmp/main loops.asm - --ranges

**The right answer** has ranges that nearly all hold 20%. Rule 11 in NOTES.md says that at least nine in ten hold the true chance, "whether functions have 30 samples or 20,000". README.md says to expect one miss in twenty, and that a narrow range is a finding.

**The program** gives `l18` a 97.1% chance of going around, with a range of `82-100%`, from five samples. Nine of the 20 branches have ranges that miss, and five are decided, all the wrong way. It prints 239 entries, where the truth is about 1,970.

It isn't bad luck. Each row is 100 drawn runs, or 20 for the last:

| Loops | Samples | Ranges that held | Decided branches | Of those, the wrong way |
|-|-|-|-|-|
| 12 | 30 | 86% | 53 | 53 |
| 20 | 30 | 75% | 357 | 357 |
| 40 | 100 | 67% | 773 | 773 |
| 40 | 300 | 83% | 124 | 91 |
| 100 | 1,000 | 77% | 48 | 35 |

- The entries were too low in every one of those runs, which shows without `--ranges` too. With 40 loops and 100 samples, they were typically 39% of the truth.
- It isn't README.md's limit about a distant fit, which can't happen with no skid. With no skid, 20 loops and 30 samples, 67% held.
- A separate machine that steps through the instructions gave the same. With 40 loops of mixed bodies and chances, and 100 samples, 67% held. With up to two instructions between the loops, 91% held, but 47 of the 48 decided branches were still the wrong way.
- With 20 loops and 1,000 samples, 97% held. So did 96% or more in test/ranges.py's mixed code, even with 100 branches.

### Bug 4: `--ranges` takes minutes on 100 checks that share an error exit
This may have the same cause as bug 2, but it has no switch and no loop:

```python
n = 100
open("checks.asm", "w").write("fn f\n" + "load r\ncmp r\nbranch r, bad\n" * n + "ret\nbad:\nret\n")
open("checks.samples", "w").write("".join(f"{address} 100\n" for address in range(3 * n + 2)))
```

    tmp/main checks.asm checks.samples --ranges

**It should take seconds.** README.md says that one function with 100 branches takes 5.

**The program** took 1 second for 25 checks, 6 for 50 and 220 for 100, on four cores. Without `--ranges`, it takes 0.02.

With 20,000 simulated samples and 100 branches, I stopped it after a minute on these checks, on an else-if chain, on a loop with 100 ways back to its top, and on a state machine. 100 separate ifs took a second.

### Known gaps, for the owner to decide
- **Should the report say when the samples don't fit the skid?** README.md warns that a wrong skid gives wrong ranges, but the report doesn't. With `--min-skid 0 --max-skid 0`, the demo's 13% way to `miss` is printed as 38.9%, with a range of `28-52%`. The only hint is that `hit` and `done` always run together, yet their estimates are 41,500 and 1,205,000.
- **Should a label that's joined to the register by a typo be refused?** `switch r;a, b` is accepted, since only whole words are checked. The way to `a` is dropped, so `a` is printed as `unreachable`, even with samples in it.
