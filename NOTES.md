# Notes

## Rules that must always hold
1. What flows into a block is what flows out of it, in whole numbers, counting the function's entries and exits. That holds of the figures that `--round` prints too, where `<N` stands for 0.
2. No count is negative, and none is on a branch that my code doesn't have.
3. A reachable block in which no sample landed is labeled as inferred, even if some weight was shifted back to it, and no other block is.
4. None of my samples is lost or counted twice, and its weight only moves to code that could have run just before it.
5. The counts are adjusted no more than they have to be, next to the sampling noise. If a function's estimates agree, and the samples that crossed its branches don't favor other ways, its counts are those estimates.
6. The counts describe runs that could have happened: a block that was sampled ran, and a block that ran was reached from its function's entry.
7. A function's counts stand for the time that was sampled in it, no more and no less: counts times cycles add up to its samples times the period. The only exceptions are rounding to whole runs, by up to one run of each block, the fewest runs that a sampled block forces, unfinished runs, and samples in dead code. A loop gets no forced run of its own if the run that's forced for another loop goes through it anyway. Beyond that, loops with several ways in may get more than the fewest runs.
8. No label that I give to a `branch` or a `switch` is silently dropped. It's one of that block's ways, or my code is refused. That includes one that stands apart in the first operand.
9. Every printed chance lies within its range, and every range within 0 to 100%.
10. On simulated runs with the right skid, at least nine ranges in ten hold the true chance, whether functions have 30 samples or 20,000, and for loops in a row too.
11. `--ranges`, `--top` and `--round` only change what's shown. A function that's printed has the same exact counts, chances and labels, and the same rows and routes in the same order. `--round` changes no range or undecided mark, and moves no figure by N or more. It comes last, so rules 5 and 7 are about the counts before it.
12. Samples with no noise give chances that they allow, or the report says `not settled`. The exceptions are whole, forced and unfinished runs, and README.md's limits on a distant fit and on a function that's too large to climb.

## Other rules

### Code and samples
- Several labels on one instruction name one block, by the first of them. Several ways from a branch to one block are one edge, so a `branch` or `switch` whose ways all go to one block has no chances, and isn't counted as a branch.
- The first operand of a `branch` or a `switch` is refused if a label of its function stands apart in it, with no letter, digit or `_` of any script touching it. So `switch r;a, b` is refused, while `ra` and `éa` are registers. The message names the leftmost such label, and of those the longest. Any other mistake in that function's body is reported first.
- Samples outside the code are left out, and the report says how many.
- A sample that no path leads to, such as one just after a `call` when the least skid is 1, stays where it landed, and the report says how many did. In dead code, it adds no runs.

### Counts
- Each function is solved by itself, so its entries needn't match its callers' calls.
- The same input always gives the same report, even where a tie could go either way.
- Shifting and adjusting take turns until a round moves no block by more than a twentieth of its sampling noise, or for 1,000 rounds. A function whose rounds ran out is still settled if the climb from its counts finishes.
- Those counts stand unless a search finds some that make the samples over seven times as likely, with each unfinished run accounting for a sample. Then the samples are shifted and adjusted once more, by those. The search for a distant fit stops once 12 ways in a row have gained little.
- Counts miss their samples by more than noise if that's by two standard deviations in all, or at one address by what noise gives one function in a thousand.
- A switch with many thousands of cases may be slow. Accuracy isn't traded for its speed.

### Forced and unfinished runs
- A sampled loop that the samples give no way into is entered at least once. That's a floor, and not an estimate of how often it was entered. Loops with one way in share runs where they can, and take the ways that adjust the counts least. Those with several share them as rule 7 says, with no search whose time can grow exponentially, so a run that can leave before the next loop needn't go on to it.
- A forced run may go through a loop with several ways in and pass by an inner loop that has the samples. It's sent around to that, in place of another run, if the function's detours save cycles between them. No detour replaces a run that's forced from inside a loop with several ways in.
- A loop in which no sample landed forces no run. If the weight that was shifted to it is too little to enter it, that time is spread over the rest of its function.
- A loop that can never return gets an `(unfinished)` exit, for the run that was still going when the sampling stopped. Each unfinished run can account for up to one sample's time. There are no more of them than the function has samples, apart from rounding and forced runs, which add at most one for each block. Code before such a loop runs once for each entry, so with the default period, 884 samples there give 884 entries.

### The report
- Functions are printed with the most samples first, and then by address. One with no samples gets one line and no counts.
- A branch that never ran has no chances. Only a way that was never or always taken shows 0.0% or 100.0%.
- With `--top`, the functions' shares are still of all the samples. The `not shown` line counts the other functions, even those with no samples, and leaves out samples outside the code.
- `--round N` rounds the whole number that would be printed without it, and a half goes up. So an estimate of 499.5 counts as 500, and one of 0.4 stays `0`. A route's `<1` becomes `<N`.
- Where their nearest multiples don't balance, the entries, counts and times move as little as they can in total, and sending a half down counts as a thousandth of a run more than sending it up. Estimates and routes' runs always go to the nearest, so a count can be printed one multiple away from an estimate that it equals.

### Ranges
- A range runs from the lowest to the highest chance of any balanced counts, whole or not, that make the function's samples at least a seventh as likely as the likeliest counts do. Unfinished runs are as free as any others, so that it doesn't depend on the period. Samples outside the code or in dead code play no part, and any other that no path leads to is time in its own block.
- Two loops with one way in each are in a row if neither is inside the other, and every way to one goes through the other. Toward leaving a loop more often, the seventh is divided by 1.5 for each other loop in its row. So a way out of the loop gets a higher high end, and its branch's other ways get lower low ends. A way that leaves several loops goes by the longest of their rows.
- A range's ends are rounded outward to whole percents, and then widened to hold the exact share of the report's own counts. So 1 run in 99 needs 2%, though it's printed as 1.0%.
- `(unfinished)` has no range, and no say in whether a branch is decided.
