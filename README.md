# branchcounts
Turns noisy instruction samples into block and branch counts that agree with each other. It shifts each late sample back along the paths that could lead to it, allows for what each instruction costs, and solves a minimum-cost flow for each function. It prints the counts, each branch's probabilities and the likeliest routes, and can say how far each probability can be trusted.

    stet build
    tmp/main demo/stream.asm demo/stream.samples

The report begins like this. The simulated run behind it had 500,000 entries, and went around `packet` 3,998,045 times.

```text
6,415 samples, one every 10,000 cycles, landing 1 to 3 instructions late

fn send_chunk: 5,543 samples (86.4%), 514,014 entries
  block    cycles  landed  shifted   estimate      count  basis     goes to       times  chance
  @0            6     142    278.5    464,167    514,014  sampled   lookup      514,014  100.0%
                                                                    expired           0    0.0%
  lookup       10     452    512.5    512,512    514,014  sampled   miss         68,131   13.3%
                                                                    hit         445,883   86.7%
  miss          5      47     34.9     69,775     68,131  sampled   hit          68,131
  hit          20      83   1043.3    521,666    514,014  sampled   packet      514,014
  packet        9   4,578   3562.5  3,958,376  3,950,756  sampled   packet    3,436,742   87.0%
                                                                    done        514,014   13.0%
  done          2     241    111.2    556,154    514,014  sampled   (return)    514,014
  expired       4       0      0.0          0          0  inferred  (return)          0

       runs  cycles  likely route (? is inferred)
  2,989,604       9  packet > (back to packet)
    447,138      11  packet > done > (return)
    387,871      45  @0 > lookup > hit > packet > (back to packet)
```

- **cycles** is what one run of the block or route costs. A block without a label is named by its address, as in `@0`.
- **landed** is the samples at the block's addresses, and **shifted** is its share once they've been moved back. `hit` is a `div`, and most of its samples landed in `packet`.
- **estimate** is shifted × period ÷ cycles, and **count** is that once it's been adjusted. The samples that crossed a branch while they were late also weigh on which way it went, but add no running time. Over a function, counts × cycles come to its samples × period, apart from rounding to whole runs, the fewest runs that a sampled block forces, unfinished runs and samples in dead code. A loop gets no forced run of its own if the run that's forced for another loop goes through it anyway. Beyond that, loops with several ways in may get more than the fewest runs.
- **basis** is `inferred` if no sample landed in the block, and `unreachable` if it's dead code.
- A **route** starts at the entry or the top of a loop, and ends at an exit or by going around again. Its runs assume that branches are independent.

| Option | Default | Meaning |
|-|-|-|
| `--period CYCLES` | 10000 | The cycles from one sample to the next, up to 10^9 |
| `--min-skid N`, `--max-skid N` | 1 and 3 | How many instructions late a sample can be, from 0 to 16 |
| `--routes N` | 3 | The most routes for each function, up to 100 |
| `--ranges` | off | Gives each chance a [range](#ranges), and marks the undecided branches |
| `--top N` | all | Solves and prints just the N functions with the most samples, from 1 up. A last line counts the rest |
| `--round N` | off | Prints runs in [round numbers](#round-numbers), as multiples of N, from 1 to 10^9 |

It exits with 1 for a mistake in either file, with 2 for a wrong option or a file that it can't read, and with 101 if it can't write the report.

## How the counts are checked
Shifting and adjusting take turns, and can stall a long way from the counts that fit best. So the program then climbs from their counts to the likeliest nearby, and if those still miss the samples by more than noise would, it looks further afield. If it finds counts that make the samples over seven times as likely, it shifts and adjusts by those instead. So each chance is one that the samples allow, apart from whole, forced and unfinished runs and the limits below.

If it gives up on a function, it says so under the title, and still exits with 0:

```text
  not settled: these counts may be far off
```

That happens if a climb runs out of steps. It also happens in a function that's too large to climb, if its turns ran out or its counts miss the samples by more than noise. Too large means 400 to 700 cases in a switch, about 750 checks that share an exit, or 36 handlers that can each go to every other. Length alone doesn't count.

**A way that no sample favors may still get 100.0%.** If the samples can't tell two ways apart, the cheaper one gets all of the runs, and a tie goes to either. Only `--ranges` shows that it's a guess.

**A wrong skid gets no warning.** The one exception is a function that's too large to climb, and whose blocks are too short to show that the skid is to blame.

**A distant fit can still be missed,** with no warning:
- if the nearby fit misses the samples by no more than noise would, even when they have none
- in a function whose branches have more than 128 ways between them, which only gets the nearby climb. One that's too large for that can have any miss that noise could explain
- if none of the starts leads to it. The search stops once 12 ways in a row have gained little

A distant fit needs a late sample to pass a join and then cross a branch, so it's likeliest with short blocks and a long skid. Of 25,000 drawn functions with noiseless samples, one missed a fit that was over seven times as likely, with a skid of 8.

## Round numbers
With `--round 1000`, the 514,014 entries above are printed as 514,000. That rounds a function's entries, the `estimate`, `count` and `times` columns, and a route's `runs`. Everything else comes from the exact counts, so the chances, ranges, labels, rows and routes stay the same. A 0 stays `0`, and any other figure that comes down to 0 is written `<1,000`.

Each figure goes to its nearest multiple, and a half goes up, **unless the table would then no longer add up.** If 2,800 runs split into 1,400 and 1,400, they're printed as 3,000, 1,000 and 2,000, and both ways still say 50.0%. The entries, counts and times move as little as they can in total, so that what flows into each block still flows out, with `<1,000` taken as 0. No figure moves by N or more. Estimates and routes' runs always go to the nearest, so a count can be printed one multiple away from an estimate that it equals.

## Ranges
A range is the chances that your samples can't rule out. A narrow one is a finding, and a wide one is a guess. With `--ranges`, these two branches have the same chances, from 720 samples and from 9:

```text
goes to   times  chance   range        goes to   times  chance   range
miss      1,600   25.0%  19-32%        miss         20   25.0%  1-100%
hit       4,800   75.0%  68-81%        hit          60   75.0%   0-99%
```

A range runs from the lowest to the highest chance of any balanced counts that make the function's samples at least a seventh as likely as the likeliest counts do. That's the usual 95% likelihood interval, so expect about one range in twenty to miss the truth. Its ends are rounded outward, and widened if the report's own chance is outside them. `(unfinished)` has no range.

**Loops in a row get wider ranges.** They share their entries, and the likeliest counts enter them too seldom, and go around too often to make up for it. So toward leaving a loop more often, the seventh is divided by 1.5 for each other loop in its row. Two loops are in a row if neither is inside the other, and every way to one goes through the other. A function with at most one loop has no row. With 12 to 100 short loops and 30 to 1,000 samples, 97% or more of the ranges held.

**A range relies on the skid being right,** and on the instructions' costs. It only allows for the luck of sampling. With the wrong skid, more samples just give a narrower range around the wrong chance.

A branch or switch is **decided** if one way's range starts above the end of each other way's. The second one above is undecided, so its function says `undecided: 1 of 1 branch`, and its routes step out of it with `~`, as in `@0 ~ hit > (return)`.

This is how often ranges held the true chance, in 60 simulated functions of about 120 instructions and a dozen branches, with the default skid. test/ranges.py measures it, from about 1,500 ranges for each row.

| Samples in each function | Held the truth | Mean width |
|-|-|-|
| 30 | 97.6% | 82 points |
| 100 | 96.8% | 68 points |
| 1,000 | 96.9% | 37 points |
| 20,000 | 96.9% | 12 points |

On four cores, twenty such functions take 1 to 2 seconds, or 9 with a skid of up to 16. One function with 100 branches takes about 5 seconds, whether they're nested, share an exit or form a state machine. One with 300 takes 50 seconds and 120 MB, and a switch with 250 cases takes under a second. That grows at least with the square of the branches, so thousands would take hours.

**The slowest shapes** have many ways into the same blocks, as when each handler of an interpreter can go to every other. Twenty handlers of three instructions take 11 seconds, and that grows with about the sixth power of their number. It's worst if the blocks are so short that a late sample can enter one and then cross its branch: with the default skid, twenty handlers of two instructions take 3 minutes, and 100 such checks that go back to one top take 30 seconds. For a whole service, add `--top`: the hottest 20 of 10,000 functions take 3 seconds with ranges, and 0.4 without.

**Limits**
- A distant fit can be missed. Late samples can suit several sets of counts that are far apart, and the search only climbs from a number of starts. Missing one can leave a range too narrow, or too wide if it was the likeliest. That can't happen with no skid, and is likeliest with a long one across many short blocks. A separate search was run once on 8,200 random functions, with up to about a dozen branches and 5 to 100 samples. It agreed on every end, to a tenth of a point before rounding, in all but two functions.
- A function whose branches have more than 64 ways between them gets fewer starts, so a miss is likelier there.
- The rule for loops in a row only widens ranges. Their entries are still too low when samples are few, and so their chances of going around are too high. It doesn't widen a branch that leads into the row, or a loop around it, and those can miss far more often than one time in ten. A loop with several ways in isn't counted. It also goes by the code alone, so loops that the samples do settle get wider ranges than they need.
- With more than about 10^12 samples in a function, rounding in the arithmetic can move an end.
- Unfinished runs are as free to change as any others. If an endless loop starts its function, samples can't tell going around from stopping and entering again, so a branch back to its top has a range from 0%. That's too wide on purpose, since a limit on those runs would make ranges depend on the period.

## The input
In both files, `#` starts a comment.

**Code** has `fn NAME`, `LABEL:` or one instruction on each line, as in demo/stream.asm. Instructions have the addresses 0, 1, 2 and so on through the file. A label belongs to its function, which has to end with `ret`, `jump` or `switch`. The first operand of a `branch` or a `switch` is refused if a label of its function appears in it with no letter, digit or `_` touching it, as `a` does in `switch r;a, b`. The message names the leftmost such label, and of those the longest. `ra` stays a register, so `switch ra, b` has no way to `a`. Otherwise, operands other than labels aren't read.

| Cycles | Instructions |
|-|-|
| 1 | `nop`, `mov`, `add`, `sub`, `xor`, `mask`, `shift`, `cmp`, `jump LABEL`, `branch REGISTER, LABEL` |
| 2 | `store`, `call`, `ret` |
| 3 | `mul`, `switch REGISTER, LABEL, LABEL...` |
| 4 | `load` |
| 20 | `div` |

The timer can fire in any cycle. Its interrupt lands a few instructions later, with each delay in the range equally likely, or at a `call` or `ret` if one comes first.

**Samples** have a decimal address on each line, and optionally a count. Together they can stand for up to 10^15 cycles. To read them from standard input, pass `-`:

    echo '12 40' | tmp/main demo/stream.asm - --period 5000

## Accuracy and speed
This is how far the block counts were from the truth, on 20 simulated functions with the default skid.

| A sample every | Each block's own samples | branchcounts |
|-|-|-|
| 20 cycles | 56% | 1.2% |
| 500 cycles | 58% | 8% |
| 10,000 cycles, or about 80 for a function | 87% | 26% |

On four cores, 10,000 functions with 1.1 million instructions and 2 million samples take about 4 seconds and 150 MB, a third of it to check the counts, and ten times that takes 40 seconds. With the wrong skid, more functions are searched, and it takes nearly twice as long. One huge function is slower: a switch with 1,000 cases takes a second or two, but one with 8,000 takes a minute, and one with 20,000 takes six. Checking the counts can add a few seconds to a function with hundreds of cases or shared exits. Once a loop with several ways in needs a forced run, sharing the runs adds a few seconds to a function with 8,000 sampled loops, and that grows with the square of their number.

## What's proved, checked and tested
`stet prove --list-claims` lists the claims. They have three gaps in common:
- They say that the counts agree with each other, and not that they're near the truth. Accuracy is only tested.
- They start once the files have been parsed, and stop at the cells of a function's table. Reading the text, choosing which functions get a table, and lining up and printing the cells are only tested.
- They're about runs that print a report. It isn't proved that the program ends, or that it never panics.

**Proved**
- **Samples.** Adding a sample counts it once, at its own address or as outside the code. No address is in two functions, and a block's `landed` is the sum of the samples at its addresses. That each line is added just once is only tested, as is shifting the samples back.
- **Blocks and edges.** Each instruction is in one block, and a block's cycles are the sum of its instructions'. The edges are exactly the ways that the blocks' last instructions can go, and a block returns just if it ends with `ret`. Each jump goes to a label in its own function. The blocks' names and where the `(unfinished)` exits go are only tested.
- **Balance.** What flows into each block and what flows out both equal its count, and runs end only at exits. After `--round`, that's checked on every run instead.
- **Labels.** A block is `unreachable` exactly if no path leads to it from the entry. Any other is `inferred` exactly if no sample landed in it.
- **Rows.** A function's table has each block once, with its own `landed`, `count` and `basis`. It lists each of the block's ways out with that way's `times`, and no others. The other columns, the entries in the title and the routes are only tested.
- **Ranges.** Each range holds the report's own chance for its way, and is widened no further than that takes. In a table with ranges, each edge of a branch that ran has one, and nothing else does. The way that decides a branch has more runs than any of its other edges. That a range has the right ends, and usually holds the true chance, is only tested.
- **Options.** The counts in a function's table depend only on its code, its samples, the skid, the period and `--round`, and not on `--ranges` or `--top`. That its routes stay the same is only tested.
- **Rounding.** With `--round N`, each `count` and `times` is a multiple of N that's less than N from the unrounded count, and one that came down to 0 is `<N`. Without it, they aren't changed. That they're as near as they can be is only tested, as is rounding the entries, estimates and routes' runs.

**Ruled out by types:** a count can't be negative or fractional, and a range's ends are from 0 to 100%.

**Checked on every run,** so that a failure stops the program before it prints anything
- A reachable block in which a sample landed has run.
- Each block that ran is reached from the entry by edges that ran. A function is solved again until that's so, and the check is proved to mean that.
- The counts stand for the sampled time, give or take one run of each block, and less a sample at most for each unfinished run. There are no more of those than samples and blocks together. This check is generous to forced runs: each count of 1, up to one for each sampled block, allows for two more runs of every block. So in a large function with many sampled blocks and many such counts, it could miss an excess.
- The counts still balance once `--round` has rounded them.
- Each flow that's solved has the lowest cost for its estimates and required runs, with prices rounded to about a millionth of a cycle. If that flow misses the sampled time, the counts are a multiple of it, rounded to whole runs.

**Only tested**
- Valid input passes those checks.
- Each label that's given to a `branch` or a `switch` is one of its targets, or the code is refused. A first operand is refused just if a label stands apart in it.
- Shifting loses no weight, and matches a plain version that lists every path.
- The flow matches a search of all small flows.
- Estimates that agree are the counts, however many samples crossed each branch in the same proportions. From samples to report, that's drawn with samples that only one block could have fired.
- Forced runs are as few as a search of every walk finds, where each loop is entered at one block, or has just one way on. In other tangles, no forced run can be taken away with each sampled block still reached. Both are drawn with a run that costs far more than a way around any loop. In any code, forced runs add no more than the cheapest run through each sampled block, which is drawn up to 64 steps, and for three functions of 300 to 475. With a long period, unfinished runs are limited by the samples that nothing else can explain.
- Scaling to the sampled time keeps each branch's probabilities, apart from rounding.
- The printed text has those rows, with the right chances, and has the functions in order.
- The routes add up to the edge counts. The ones printed are the likeliest, with their own runs, cycles and `?` marks.
- In 100 drawn functions, samples with no noise give counts that explain them, to within the noise that real ones would have.
- In 300 drawn tangles of short blocks, with noise or without and skids up to 16, the counts make the samples at least a seventh as likely as the true counts do. Before a switch that's too large to climb, they're within noise of that, or `not settled`.
- The counts are near the true ones on a simulated machine. The demo's are within 20,000 runs of those that a separate search finds likeliest for its samples.
- A range's ends match those for a coin where the ways cost the same, and those of a scan of every chance in functions with two branches. The likelihood behind them matches a plain version.
- The ranges of 100 branches take seconds in six shapes, and so do those of twenty handlers.
- A function is only searched from a single start if its samples have a single peak.
- At least nine ranges in ten hold the true chance on a simulated machine, with 30 to 20,000 samples in a function, and for 12 to 100 loops in a row.
- The `undecided` line and the `~` marks follow from the printed ranges, and `--ranges` changes no other cell or route. That's drawn up to 16 steps.
- `--top` prints the start of the whole report, and adds up what's left.
- `--round` changes no word of a report but the runs, and adds its line. The printed runs balance, and estimates and routes' runs are at their nearest multiples. With `--ranges`, that's drawn up to 16 steps.
- No rounding that balances is nearer, by a search of all of them in functions with up to four switches.
