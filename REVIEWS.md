# Reviews

## 2027-01-08, at 99dec3f
I called the package from small programs, as a user would.
- 335 small fitted models, most with a stay set, agree with exact fractions on `with_stay`,
  `estimate`, a watch's log-likelihood, `forecast`, `risk` and `wait`. So do stays from 1 to the
  largest float, read back. The README's example prints what it says.
- I fitted data made from known models: five patterns of forbidden transitions, labels, missing
  readings, one glitch of up to 1e37, and long stays. Labels given in another order change nothing.
- I also tried a million steps, up to 240 modes, and wild readings in a watch and an estimate.

Both bugs use the README's Poisson functions, and the default options unless they say otherwise.

### Bug 1: long stays with rare faults are missed, and one mode is recommended with no warning
**Input.** A machine whose faults become ten times as common halfway through its log:
```stet
faults = List.filled_by(40000, i => if i % (if i < 20000 { 1000 } else { 100 }) == 50 { 1 } else { 0 })
var rng = random.new(1)
regimes.compare(family, [Sequence { observations: faults }], [1, 2], edit rng)
```
**Right answer.** Two modes, with rates of 0.001 and 0.01, since the halves have 20 and 200 faults.
Fit the log with its halves labeled 0 and 1, and that model's `estimate` of the unlabeled log has a
log-likelihood of -1284.7. That's -1311.2 with the penalty, which beats one mode by 59.

**What it did.**
```text
modes  parameters  log-likelihood  penalized  notes
    1           1         -1364.7    -1370.0  recommended
    2           5         -1365.0    -1391.5
```
The two-mode fit is marked as converged and as using both modes, and 17 of its 20 starts are within
2 of it. So the README's sign of a local best, that few starts are near the fit, says that all is
well. Its cure doesn't work either: 1000 starts still recommend one mode. So do seeds 2 to 10, a
tolerance of 0 with 3000 iterations, and a log ten times as long, where the fit is 850 short.

The even spacing isn't needed. With each step's fault drawn at random at those rates, 8 of 10 logs
got one mode. Rates of 0.01 and 0.05, with stays of 2000, were found.

### Bug 2: an estimate drifts on a long sequence, and then disagrees with a watch
**Input.** Fit three modes to the logs 100000, 100000 and 100100, 100100 and 200000, 200000, with
every step of the first labeled 0, of the second 1 and of the third 2. The fit's own model has those
three rates, starts evenly and never switches. With it, estimate one sequence of 100,050 readings of
200000 and then 99,950 readings of 0.

**Right answer.** Mode 1 has a probability of 0.840905. There are only three paths, mode 2's is far
behind by the end, and so the log-odds of mode 1 to mode 0 are the sum of their scores' differences.
A watch gives 0.840905. Rules 5 and 10 in NOTES.md promise that answer "however long or unlikely"
the sequence. No score's size is above about 2e5, so their limit of 16 digits of the scores is no
excuse.

**What it did.** `estimate` gave 0.839678. With rates and readings a hundredth as large, and 500,250
and then 499,750 steps, it gave 0.520385 for 0.520801. With a family whose scores I gave directly,
up to 3e5 in size, a million steps gave 0.578 for 0.5. This takes two modes that stay far behind a
third for a long time, so few users will meet it.

### For the owner to decide
I saw each of these. They're deliberate or documented, but could hurt a user.
- **A stay set in a fit's own model can send every exit to a mode that no data points to.** Fit three
  modes to 1, 0, 1, 1, 20, 22, 19, 21, 60, 58, 61. The last mode is never left, but its chances of
  leaving are about 1e-26 and 1e-97, and not 0. With a stay of 10, it goes back to the middle mode
  with 0.1, and to the first with 1e-72. The ticket says "however small". Should a mode with no
  typical stay share evenly? For now, set the stay in the model for new sequences.
- **A mode that's forbidden to be left gets no stay,** as with the worn mode in the README's example.
  This is the open question in NOTES.md.
- **`model.chain.typical_stay` gives none for a stay that's too long for a float,** where NOTES.md
  says infinity, and a test expects none. Fit two modes to 1, 0, 1, 1, 243, 243, 243. The high mode's
  chance of leaving is 5e-310, its stay is none, and a watch's wait to leave it is infinity. Is that
  rule only for `fit.typical_stays()`?
- **One glitch can fix a watch on a mode that's never left.** With normal modes, of which the widest
  can't be left, one reading of 9999 gave that mode a probability of 1, and so it stayed through
  1000 ordinary readings. That's right for the model, and a label puts it back.
- **A score of -1e30 in every mode, at one step, makes `compare` recommend one mode,** with no note in
  its table. On constant data, comparing 2 and 3 modes recommends 2.
- **A fit's own model can be sure of a wrong mode in a new log.** The README's example fit gives the
  first day of 9, 8, 10 a probability of 1 of being sound.
- **`likeliest_mode` can pick a forbidden pair at neighboring steps.** It did in 6 of 300 fits to noise.
- **A glitch makes a local best likelier with only a few modes.** With six modes, a seventh for one
  glitch and a few labels, 7 of 12 fits were 16 to 101 short of the true model. In six of those, few
  starts were near the fit, so the README's sign showed it.
- **Many labeled modes are slow.** With every step labeled, 240 modes and 720 steps took 72 seconds,
  or about 100 estimates. All 20 starts gave the same likelihood.

## 2027-01-08, a second review, at 29f5ec5
I looked where the first didn't, from a project of my own that adds the package with `stet add`. The
code hasn't changed, so bugs 1 and 2 are still open.
- These were fitted as well as their true models: modes that differ only in spread, a loaded die,
  200 symbols, rare spikes, a narrow mode between two wide ones, a weekly cycle, modes that can't be
  stayed in, two modes that only their order tells apart, and logs that each keep to one mode.
- 100,000 steps take 2 to 4 seconds, whether they're one log, 1000 logs or 100,000. Texts work as
  observations, and Maps as parameters.
- I also tried 2 to 30 stages that run one way, `min_steps` with a glitch, and modes that can only
  produce a range of readings. Both new bugs came from the last of those.

Both use the default options, this log and this score:
```stet
log = Sequence { observations: List.filled_by(200, i => i % 6 + if i < 100 { 1 } else { 101 }) }

data Range { low: Int, high: Int }

fn score(mode: Range, x: Int) -> F64 {
  if mode.low <= x <= mode.high { -F64(mode.high - mode.low + 1).ln() } else { -F64.infinity() }
}
```
The first 100 readings are from 1 to 6, and the rest are from 101 to 106. What's impossible is scored
as negative infinity, as the README advises.

### Bug 3: modes that have a range are never told apart, and one mode is recommended with no warning
**Input.** This `refit` is exact: it gives the highest weighted sum of scores, as `Family` asks.
```stet
fn refit(xs: [Int], weights: [F64]) -> Range? {
  var seen = List<Int>()
  for at, x in xs { if weights[at] > 0.0 { seen.push(x) } }
  Range { low: try seen.min(), high: try seen.max() }
}

var rng = random.new(1)
regimes.compare(Family { score, refit, parameter_count: 2 }, [log], [1, 2], edit rng)
```
**Right answer.** Two modes, of 1 to 6 and 101 to 106. A fit with every step labeled finds them, and
its `estimate` of the unlabeled log has a log-likelihood of -364.0. That's -382.5 with the penalty,
which beats one mode by 555.

**What it did.**
```text
modes  parameters  log-likelihood  penalized  notes
    1           2          -932.7     -938.0  recommended
    2           7          -932.7     -951.2
```
Both modes of the second fit are 1 to 106. It's marked as converged, and all 20 starts agree, so the
README's sign of a local best doesn't show. Seeds 2 to 10 recommend one mode too, and with 1000
starts all 1000 agree. Unlike bug 1, it needs no long log and no faint difference.
- Labels hardly help. With all but steps 50 and 150 labeled, the modes are 1 to 101 and 3 to 106, and
  the log-likelihood is -931.6.
- Ranges that overlap fare no better. 500 random rolls, of a die with 6 sides and one with 20, got
  one mode, and the two-mode fit was 234 short of the true model.
- One bound is enough. Take delays that are a minimum plus an exponential wait with a mean of 5,
  where one mode's minimum is 10 and the other's is 50. On 500 steps, the recommended fit gave both a
  minimum of 10, and one a mean wait of 42. It was 511 short, and again all 20 starts agreed.

### Bug 4: a fully labeled log is refused if no one mode could produce all of it
**Input.** Each mode now covers just six numbers, like a level that's read with a bounded error.
Label the log's first 100 steps 0 and the rest 1, and `fit` two modes with this:
```stet
fn refit_six(xs: [Int], weights: [F64]) -> Range? {
  range = try refit(xs, weights)
  if range.high - range.low > 5 { none } else { Range { low: range.low, high: range.low + 5 } }
}
```
**Right answer.** The same two modes, with a log-likelihood of -364.0. The labels leave only one path,
and `refit_six` gives each mode from its own steps. README.md says that small requests are fitted if
their labels and forbidden transitions can be met. NOTES.md says that a failure that only comes while
a guess ignores the labels doesn't count.

**What it did.** It failed with "the refit function found no parameters for mode 0". If `refit_six`
never returns none, and always gives the six numbers from `range.low`, it fails with "the scores,
labels and transitions leave no possible mode for step 100 of sequence 0". Both blame a request that
can be met.

### For the owner to decide
I saw each of these, with the README's Poisson functions. They're deliberate or documented, but could
hurt a user.
- **With `min_steps` above 1, one glitch can leave one mode as the recommendation.** Take 600 steps
  that go through 1, 8 and 20 in runs of 50, and make step 300 read 9999. With a `min_steps` of 2,
  comparing 1 to 5 modes recommends one, at -56818, over four, at -1200. Every larger fit gives the
  glitch a mode of its own, and is marked as having an unused mode. That follows rule 4.
- **Forbidding what truly never happens can make a fit much worse.** Take 12 stages of 20 steps, in
  which stage n reads 10n², from 1 to 12. With nothing forbidden, all of 10 seeds found them. With
  only staying and going on to the next stage allowed, none did, and they were 189 to 939 short. With
  10 stages, 3 did. The README's sign shows it, and 1000 starts cure those two, but not 16 stages.
- **One-way stages that look alike are missed with only a few modes.** With 100 steps each of 1, 9, 1,
  9 and 1, and going back forbidden, 5 of 10 seeds were about 362 short. 500 starts found them.
- **Bug 1 has a relative that needs no rare faults.** In 20,000 random steps whose rate goes from 1 to
  1.2 halfway, with going back forbidden, 2 of 10 logs got one mode. Their two-mode fits were over 70
  short, with all 20 starts agreeing. Here 500 starts do cure it, and so does forbidding nothing.
