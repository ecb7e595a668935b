# branchcounts
This command tells you how often each part of a program ran, and which way its branches went, from occasional samples of the instruction being run. It's for a service that's too busy to count everything, and it reads the code of a small invented machine.

Samples are noisy, and they land a little late. So it shifts each one back along the paths that could lead to it, allows for what each instruction costs, and adjusts the counts as little as it can until they agree with each other.

## An example
Run this from the top of the project. It builds the command, writes one function's code, and gives it that function's samples, each line of which is an address and how many samples landed there.

```sh
stet build
cat > tmp/lookup.asm <<'END'
fn lookup
  load r1, [r0]   # address 0
  branch r1, hit  # 1
miss:
  div r1, r2, r3  # 2
  store r1, [r0]  # 3
hit:
  mul r4, r1, 7   # 4
  ret             # 5
END
cat > tmp/lookup.samples <<'END'
1 130
2 18
3 85
4 240
5 747
END
tmp/main tmp/lookup.asm tmp/lookup.samples
```

It prints this report, which says that the function ran about a million times, and missed about one time in nine.

```text
1,220 samples, one every 10,000 cycles, landing 1 to 3 instructions late

fn lookup: 1,220 samples (100.0%), 986,579 entries
  block  cycles  landed  shifted  estimate    count  basis    goes to     times  chance
  @0          5     130    497.3   994,568  986,579  sampled  miss      106,101   10.8%
                                                              hit       880,478   89.2%
  miss       22     103    234.3   106,493  106,101  sampled  hit       106,101
  hit         5     987    488.4   976,862  986,579  sampled  (return)  986,579

     runs  cycles  likely route (? is inferred)
  880,478      10  @0 > hit > (return)
  106,101      32  @0 > miss > hit > (return)
```

- A **block** is a stretch of code that always runs as a whole. One without a label is named by its address, as in `@0`, and **cycles** is what one run of it costs.
- **landed** is the samples at the block's addresses, and **shifted** is its share once they've been moved back. Here half of those in `hit` were moved back to earlier blocks.
- **estimate** is shifted × period ÷ cycles, and **count** is that once it's been adjusted. Samples that crossed a branch while they were late also weigh on which way it went, but add no running time.
- **basis** is `inferred` if no sample landed in the block, and `unreachable` if it's dead code.
- **goes to**, **times** and **chance** give each way out of the block, and how often it was taken.
- A **route** starts at the entry or the top of a loop, and ends at an exit or by going around again. Its runs assume that branches are independent.

There's a larger example in demo/.

## The input
In both files, `#` starts a comment.

**The code** has `fn NAME`, `LABEL:` or one instruction on each line. Instructions have the addresses 0, 1, 2 and so on through the file. A label belongs to its function, which has to end with `ret`, `jump` or `switch`. Operands other than labels aren't read, but the code is refused if a label stands where a `branch` or a `switch` needs its register.

| Cycles | Instructions |
|-|-|
| 1 | `nop`, `mov`, `add`, `sub`, `xor`, `mask`, `shift`, `cmp`, `jump LABEL`, `branch REGISTER, LABEL` |
| 2 | `store`, `call`, `ret` |
| 3 | `mul`, `switch REGISTER, LABEL, LABEL...` |
| 4 | `load` |
| 20 | `div` |

**The samples** have a decimal address on each line, and optionally a count. Pass `-` in place of the file to read them from standard input. The timer can fire in any cycle, and its sample lands a few instructions later, or at a `call` or `ret` if one comes first. That delay is the **skid**, and each one in its range is equally likely.

## What's proved, and what's only tested
The proofs say that the counts agree with each other, and not that they're near the truth. They start once the files have been parsed, and stop at the cells of a function's table. It isn't proved that the program ends, or that it never panics. `stet prove --list-claims` lists the claims.

**These are proved:**
- Adding a sample counts it once, and a block's `landed` is the sum of the samples at its addresses.
- Each instruction is in one block, and a block's cycles are the sum of its instructions'. The edges are exactly the ways that the code can go.
- Before `--round`, what flows into each block and what flows out both equal its count, and runs end only at exits. No count is negative or fractional.
- A block is `unreachable` exactly if no path leads to it from the entry. Any other is `inferred` exactly if no sample landed in it.
- A table has each block once, with its own `landed`, `count` and `basis`, and each of its ways out with that way's `times`. Those counts don't depend on `--ranges` or `--top`.
- With `--ranges`, each edge of a branch that ran has a range that holds the report's own chance. The way that decides a branch has more runs than its other edges.
- With `--round N`, each `count` and `times` is a multiple of N that's less than N from the exact count.

**These are checked on every run,** and a failure stops the program before it prints anything:
- A reachable block in which a sample landed has run.
- Each block that ran is reached from the entry by edges that ran. A function is solved again until that's so.
- The counts stand for the sampled time, apart from the exceptions in rule 7 of NOTES.md. This check could miss an excess in a large function with many counts of 1.
- Each flow that's solved has the lowest cost, with prices rounded to about a millionth of a cycle. If it misses the sampled time, the counts are a multiple of it.
- The counts still balance after `--round`.

**Everything else is only tested,** including that valid input passes those checks:
- The counts are compared with the true ones on a simulated machine, and so are the ranges.
- Shifting, the flow, the runs that a sampled loop forces, the ends of ranges and the nearest rounding are each compared with a slow, plain search on small inputs.
- Estimates that already agree are left alone, and the counts make the samples at least a seventh as likely as the true counts do, in drawn functions.
- Reading the files, choosing the functions, the routes, the table's other cells and the printed text have ordinary tests.

`stet prove` checks the proofs, and `stet test --scripts` runs the tests.

## Options
| Option | Default | Meaning |
|-|-|-|
| `--period CYCLES` | 10000 | The cycles from one sample to the next, up to 10^9 |
| `--min-skid N`, `--max-skid N` | 1 and 3 | How many instructions late a sample can be, from 0 to 16 |
| `--routes N` | 3 | The most routes for each function, up to 100 |
| `--ranges` | off | Gives each chance a range, and marks the undecided branches |
| `--top N` | all | Solves and prints just the N functions with the most samples, from 1 up. A last line counts the rest |
| `--round N` | off | Prints runs as multiples of N, from 1 to 10^9 |

The command exits with 1 for a mistake in either file, with 2 for a wrong option or a file that it can't read, and with 101 if it can't write the report.

**`--ranges`** shows the chances that your samples can't rule out, as in `19-32%`. A narrow range is a finding, and a wide one is a guess. It's the usual 95% likelihood interval, so expect about one in twenty to miss the truth. A branch is decided if one way's range starts above the end of each other way's. The other branches that ran are counted as `undecided`, and routes step out of them with `~`.

**`--round`** rounds the entries, the `estimate`, `count` and `times` columns, and a route's `runs`. A 0 stays `0`, and any other figure that comes down to 0 is written as in `<1,000`. Each figure goes to its nearest multiple, unless the table would then no longer add up. So with `--round 1000`, 2,800 runs that split evenly are printed as 3,000, 1,000 and 2,000, and both ways still say 50.0%.

## Limits
The samples can stand for up to 10^15 cycles.

### Accuracy
This is how far the block counts were from the truth, on 20 simulated functions with the default skid.

| A sample every | Each block's own samples | branchcounts |
|-|-|-|
| 20 cycles | 56% | 1.2% |
| 500 cycles | 58% | 8% |
| 10,000 cycles, or about 80 for a function | 87% | 26% |

- **A wrong skid gets no warning,** except as the last point says, and nor do wrong costs. More samples then just give a narrower range around the wrong chance.
- **A way that no sample favors may still get 100.0%.** If the samples can't tell two ways apart, the cheaper one gets all of the runs, and a tie goes to either. Only `--ranges` shows that it's a guess.
- **A distant fit can be missed, with no warning.** The program checks its counts by climbing to the likeliest ones nearby, but late samples can suit counts that are far apart, especially with short blocks and a long skid. It only looks further if the nearby counts miss by more than noise would, and if the function's branches have at most 128 ways. Even then it can miss, as it did in one of 25,000 drawn functions.
- **The program can give up on a function.** It then prints `not settled: these counts may be far off` under the title, and still exits with 0. That happens if a climb runs out of steps.
- **A function can be too large to climb.** That takes 400 to 700 cases in a switch, about 750 checks that share an exit, or 36 handlers that can each go to every other. Length alone doesn't count. Such a function is `not settled` only if its rounds of shifting and adjusting ran out, or if it misses its samples by more than noise. So a miss that noise could explain gets no warning, even if the samples have no noise. And a wrong skid does get the warning, if the blocks are too short to show that the skid is to blame.

### Ranges
This is how often ranges held the true chance, in 60 simulated functions with a dozen branches each.

| Samples in each function | Held the truth | Mean width |
|-|-|-|
| 30 | 97.6% | 82 points |
| 100 | 96.8% | 68 points |
| 1,000 | 96.9% | 37 points |
| 20,000 | 96.9% | 12 points |

- A distant fit that's missed can leave a range too narrow or too wide. That can't happen with no skid, and is likelier in a function whose branches have more than 64 ways.
- With few samples, loops in a row get too few entries, and go around too often. Their ranges are widened to allow for that, even where the samples do settle them. A branch that leads into the row, a loop around it and a loop with several ways in aren't widened, and can miss far more often than one time in ten.
- If an endless loop starts its function, a branch back to its top has a range from 0%, since samples can't tell going around from entering again.
- With more than about 10^12 samples in a function, rounding in the arithmetic can move an end.

### Speed
These times are for four cores.

| Input | Time |
|-|-|
| 10,000 functions, with 1.1 million instructions and 2 million samples | 4 seconds and 150 MB, and ten times as many take 40 seconds |
| The hottest 20 of those | 0.4 seconds, or 3 with `--ranges` |
| A switch with 1,000, 8,000 or 20,000 cases | 2 seconds, a minute or six minutes |
| Ranges for twenty functions with a dozen branches | 2 seconds, or 9 with a skid of up to 16 |
| Ranges for one function with 100 or 300 branches | 5 or 50 seconds, so thousands would take hours |
| Ranges for twenty handlers that can each go to every other | 11 seconds, or 3 minutes if they have two instructions and not three |

A wrong skid can take nearly four times as long, since more functions are searched. With the default options, 5,000 functions took 1.6 seconds when the true skid was 1 to 3, and 5.9 when it was 3 to 6.

Checking the counts can add a few seconds to a function with hundreds of cases or shared exits, and so can sharing forced runs among thousands of loops with several ways in. Ranges are slowest where many ways lead into short blocks, and for handlers the time grows with about the sixth power of their number.

NOTES.md has the finer rules.
