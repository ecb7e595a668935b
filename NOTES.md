# Notes

## Open questions
- What should a function that's too large to search say? Rule 15 would have it print `not settled` unless its samples fit exactly, and then every huge switch with real samples would. So it's only printed if the rounds ran out, or if the counts miss the samples by more than noise. That leaves two gaps, in such functions alone. A miss that noise could explain gets no warning, even if the samples have no noise. And a wrong skid gets the warning, unless the samples inside the blocks show that it's the skid.

## Rules that must always hold
1. What flows into a block is what flows out of it, in whole numbers, counting the function's entries and exits. That holds of the figures that `--round` prints too, where `<N` stands for 0.
2. No count is negative, and none is on a branch that my code doesn't have.
3. A reachable block in which no sample landed is labeled as inferred, and no other is.
4. None of my samples is lost or counted twice, and its weight only moves to code that could have run just before it.
5. The counts are adjusted no more than they have to be. If a function's estimates agree, and the samples that crossed its branches don't favor other ways, its counts are those estimates.
6. The counts describe runs that could have happened: a block that was sampled ran, and a block that ran was reached from its function's entry.
7. A function's counts stand for the time that was sampled in it, no more and no less: counts times cycles add up to its samples times the period. The only exceptions are rounding to whole runs, the fewest runs that a sampled block forces, unfinished runs, and samples in dead code. A loop gets no forced run of its own if the run that's forced for another loop goes through it anyway. Beyond that, loops with several ways in may get more than the fewest runs.
8. No label that I give to a `branch` or a `switch` is silently dropped. It's one of that block's ways, or my code is refused. That includes one that stands apart in the first operand.
9. Every printed chance lies within its range, and every range within 0 to 100%.
10. Neither `--ranges` nor `--top` changes a count, chance or label of a function that's shown, or which routes it has.
11. On simulated runs with the right skid, at least nine ranges in ten hold the true chance, whether functions have 30 samples or 20,000, and for loops in a row too.
12. `--round N` moves no figure by N or more. It rounds the counts once they've been found, so rules 5 and 7 are about the counts before that.
13. `--round` changes no chance, range, label or undecided mark, and the same rows and routes are shown, in the same order.
14. Without `--round`, every report is what it would be if there were no such option, and is as fast.
15. Samples with no noise give chances that they allow, or the report says `not settled`. The exceptions are whole, forced and unfinished runs, and README.md's limits on a distant fit.

## Other rules
- A sample is late by a number of instructions in a range that the user gives, each as likely as the others. A `call` or a `ret` takes any interrupt that's waiting, so a sample never leaves its function.
- The smallest adjustments are those that are smallest next to the sampling noise. Adding up plain differences would give a thinly sampled function no runs at all.
- Shifting and adjusting take turns until a round moves no block by more than a twentieth of its sampling noise, or for 1,000 rounds. Their counts stand unless a search finds some that make the samples more than seven times as likely. Then the samples are shifted and adjusted once more, by those. The search only goes far afield if the nearest fit misses the samples by more than two standard deviations of noise in all, or at one address by what noise gives one function in a thousand. In that search each unfinished run accounts for a sample, as rule 7 has it.
- A function is `not settled` if the climb to its best fit ran out of steps, or as the first open question says. One whose rounds ran out is settled if the climb finished.
- A block in which no sample landed is inferred, even if some weight was shifted back to it. Dead code is labeled unreachable instead.
- Each function is solved by itself, so its entries needn't match its callers' calls.
- Samples that crossed a branch while late weigh on which way it went. They don't add or remove running time.
- Samples outside the code are left out, and the report says how many.
- A sample that no path leads to, such as one just after a `call` when the least skid is 1, stays where it landed, and the report says how many did. In dead code, it adds no runs.
- A function with no samples gets one line and no counts. Functions are printed with the most samples first, and then by address.
- A sampled loop that the samples give no way into is entered at least once. That's a floor, and not an estimate of how often it was entered. Loops with one way in share runs where they can, and take the ways that adjust the counts least. Those with several share them as rule 7 says, with no search whose time can grow exponentially, so a run that can leave before the next loop needn't go on to it.
- A forced run may go through a loop with several ways in and pass by an inner loop that has the samples. It's sent around to that, in place of another run, if the function's detours save cycles between them. No detour replaces a run that's forced from inside a loop with several ways in.
- A loop in which no sample landed forces no run. If the weight that was shifted to it is too little to enter it, that time is spread over the rest of its function.
- A loop that can never return gets an `(unfinished)` exit, for the run that was still going when the sampling stopped. Each unfinished run can account for up to one sample's time. There are no more of them than the function has samples, apart from rounding and forced runs, which add at most one for each block.
- Samples that land before an endless loop count as that many entries, since code there runs once for each entry, and each entry is an unfinished run. With the default period, 884 such samples give 884 entries.
- A switch with many thousands of cases may be slow. Accuracy isn't traded for its speed.
- Rounding to whole runs can leave a function's time off by up to one run of each of its blocks.
- Where no samples tell two ways of a branch apart, the one that adds fewer cycles gets all of the runs, and a tie goes to either. The same input always gives the same report.
- A branch that never ran has no probabilities. Only a way that was never or always taken shows 0.0% or 100.0%.
- Several labels on one instruction name one block, by the first of them. Several ways from a branch to one block are one edge.
- A label that stands apart in a `branch`'s or a `switch`'s first operand is refused, as README.md says. The letters and digits that can touch it are those of any script, so `éa` is a register. Any other mistake in that function's body is reported first.
- A range runs from the lowest to the highest chance of any balanced counts, whole or not, that make the function's samples at least a seventh as likely as the likeliest counts do, or less for loops in a row, as README.md says. There a way out of the loop gets a higher high end, and its branch's other ways get lower low ends. A way that leaves several loops goes by the longest of their rows. Unfinished runs are free too, so that it doesn't depend on the period. Samples outside the code or in dead code play no part, and any other that no path leads to is time in its own block.
- A range's ends are rounded outward to whole percents, and then widened to hold the report's own chance. That's the exact share, so 1 run in 99 needs 2%, though it's printed as 1.0%.
- A branch that ran is decided if one way's printed range starts above the end of each other way's. `(unfinished)` has no range, and no say in that. A `branch` or `switch` whose ways all go to one block has no chances, and isn't counted as a branch.
- `--top N` solves only the functions that it prints. Their shares are still of all the samples. The `not shown` line counts the other functions, even those with no samples, and leaves out samples outside the code.
- `--round N` rounds the whole number that would be printed without it, so an estimate of 499.5 counts as 500, and one of 0.4 stays `0`. A route's `<1` becomes `<N`.
- Where balance takes figures away from their nearest multiples, sending a half down counts as a thousandth of a run more than sending it up. Any other tie goes to either, and the same input always gives the same report.
