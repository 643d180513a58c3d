# regimes
This Stet package finds the hidden modes behind noisy sequences, such as whether a machine is
straining, a market is calm or an animal is resting. You give it your sequences, with any type of
observation. It tells you how many modes there seem to be, what each is like, how long it lasts and
how likely it is at each step. It can then watch a new sequence as it happens, and look ahead.

It does that by fitting hidden Markov models with the Baum-Welch algorithm. You can label the steps
whose mode you know, and forbid the transitions between modes that can't happen.

## A first fit
Make a project and add this package to it. Here DIR stands for the folder that holds this README.
```sh
stet new faults tool empty
cd faults
stet add DIR local/regimes
```
Put this program in src/main.stet, and run it with `stet run`. It learns from two machines' daily
counts of faults, and prints the text that's shown under it.

```stet
import math
import random
import local/regimes { Family, Sequence, Transition, Watch }

// Faults per day have a Poisson distribution, so a mode is just a rate.
fn score(rate: F64, faults: Int) -> F64 {
  F64(faults) * rate.ln() - rate - F64(faults + 1).ln_gamma()
}

fn refit(days: [Int], weights: [F64]) -> F64? {
  total = math.sum_of_pairs(days, weights, (faults, weight) => F64(faults) * weight)
  max(total / weights.sum(), 1e-9)  // A rate of 0 would have no logarithm.
}

fn main() {
  var machines: List<Sequence<Int>> = [
    Sequence { observations: [0, 1, 0, 0, 2, 1, 7, 9, 6, 8] },
    Sequence { observations: [1, 0, 0, 1, 8, 6, 10] },
  ]

  // The first machine was in mode 0 on day 2, and one that's worn never recovers.
  machines[0].labels[2] = 0
  forbidden = [Transition { from: 1, to: 0 }]

  var rng = random.new(1)
  family = Family { score, refit, parameter_count: 1 }
  comparison = regimes.compare(family, machines, [1, 2, 3], edit rng, forbidden)
  Console.print("{comparison}")

  if comparison.recommended() is some(fit) {
    Console.print("rates: {fit.model.modes.map(rate => rate.round_to(1))}")
    Console.print("modes: {fit.probabilities[1].map(row => regimes.likeliest_mode(row))}")
    if fit.typical_stays()[0] is some(days) { Console.print("sound for {days.to_fixed(1)} days") }

    // This machine's log begins in mid-life, as neither of the others did.
    new_machine = Sequence { observations: [9, 8, 10] }
    estimate = fit.model_for_new_sequences().estimate(family, [new_machine])
    Console.print("new: {estimate.probabilities[0].map(row => regimes.likeliest_mode(row))}")

    // This one is still running, and sent no count on its third day.
    var watch = Watch(fit.model_for_new_sequences(), score)
    watch.observe(0, label: 0)
    watch.observe(1)
    watch.miss()
    watch.observe(3)
    if watch.latest is some(today) {
      Console.print("worn now: {today.probabilities[1].to_fixed(2)}")
    }

    Console.print("worn within a week: {watch.risk([1], 7).to_fixed(2)}")
    if watch.wait([1]) is some(days) { Console.print("worn in {days.to_fixed(1)} days") }

    // These logs were short, and a machine is known to stay sound for about 25 days.
    corrected = fit.model_for_new_sequences().with_stay(0, 25.0)
    var fresh = Watch(corrected, score)
    fresh.observe(0, label: 0)
    Console.print("a sound one wears within a week: {fresh.risk([1], 7).to_fixed(2)}")
  }
}
```
```text
modes  parameters  log-likelihood  penalized  notes
    1           1           -55.8      -57.2
    2           4           -29.2      -34.9  recommended
    3          10           -27.9      -42.1
rates: [0.6, 7.7]
modes: [0, 0, 0, 0, 1, 1, 1]
sound for 5.0 days
new: [1, 1, 1]
worn now: 0.55
worn within a week: 0.93
worn in 2.5 days
a sound one wears within a week: 0.25
```
The table has a row for each number of modes that was tried. The log-likelihood says how well a fit
explains the data, and higher is better. The next column takes off a penalty for the fit's size, and
by that measure two modes are best: a sound one with 0.6 faults a day, and a worn one with 7.7. The
later lines come from using that fit, as the sections below explain.

demo/main.stet is a larger example, whose observations are records. Run it from this folder with
`stet run demo/main.stet`.

## Fitting your own data
A `Family` describes your kind of mode, by two functions and a number.
- `score(parameters, observation)` returns the natural logarithm of an observation's probability, or
  its density, in one mode.
- `refit(observations, weights)` returns the parameters with the highest weighted sum of scores, or
  none if there aren't any. It gets the observations of all your sequences, each with a weight from
  0 to 1.
- `parameter_count` is how many numbers `refit` chooses. The size penalty uses it.

Put each unbroken run of observations in a `Sequence` of its own. Sequences, steps and modes are all
numbered from 0. To forbid staying in a mode, forbid the transition from it to itself.

- **Give a spread a floor in `refit`,** as the demo does, or a mode can shrink onto one value. If your
  readings are rounded, keep the floor near the size of that rounding.
- **Score what's impossible as negative infinity,** and not as a number like -1e30. A step with a
  vast score in every mode is accepted, but it swamps the likelihood, so training stops early and too
  few modes are recommended.
- **For missing observations,** use an optional type. Score none as 0, and skip it in `refit`.
- **Labels give the modes their numbers.** Without them, the order is whatever suits the forbidden
  transitions, and it can change with the random numbers.
- **Include 1 among the counts that you compare.** A mode that's a copy of another can count as used,
  so comparing only 2 and 3 modes on constant data can recommend 2 that are alike.

### The calls
| Call | What it does |
|-|-|
| `fit(family, sequences, mode_count, edit rng, forbidden, options)` | It returns a `Fit` with that many modes. The last two arguments are optional. |
| `compare(family, sequences, mode_counts, edit rng, forbidden, options)` | It returns a `Comparison`, which has the `fits` and any `unfitted` counts, and prints as a table. |
| `comparison.recommended()` | It picks the fit with the best penalized likelihood among those that use every mode. A tie goes to fewer modes. |
| `model.estimate(family, sequences)` | It gives the probabilities and the likelihood of some sequences. |
| `likeliest_mode(row)` | It picks the likeliest mode from one step's probabilities. |

`fit`, `compare` and `estimate` can fail with a `Problem` that says what's wrong, such as labels that
need a forbidden transition.

**`likeliest_mode` looks at one step.** Where the model is unsure, its picks for two neighboring steps
can be a forbidden pair, though no path that the model allows has both.

### What a fit holds
| In a `Fit` | What it is |
|-|-|
| `model.modes[mode]` | Your parameters for the mode. |
| `model.chain.initial[mode]`, `model.chain.transitions[from][to]` | The chances of starting and of switching. |
| `counts` | The expected numbers of starts and transitions, which are the evidence behind those chances. |
| `probabilities[sequence][step][mode]` | The chance of the mode at that step, given the whole sequence. |
| `rating` | The log-likelihood with and without the size penalty, and whether every mode is used. |
| `is_converged`, `iterations`, `starts`, `failed_starts` | How the search went. |

### Options
| In `Options` | Default | What it sets |
|-|-|-|
| `starts` | 20 | This many random guesses are trained, on all cores, and the best is kept. |
| `stopping` | `Stopping { tolerance: 1e-6, max_iterations: 500 }` | Training ends when the log-likelihood per step changes by no more than the tolerance. |
| `criterion` | `:bic` | This is the size penalty. `:aic` usually favors more modes. |
| `min_steps` | 1 | A mode counts as used if it's the likeliest one at this many steps. |

**With `min_steps` above 1, a single glitch can leave one mode as the recommendation.** Every larger
fit may give the glitch a mode of its own, which then counts as unused. So look in the table for a
far better fit that "has an unused mode", and if there's one, treat the glitch as missing.

A fit's time grows with the steps, starts and iterations, and with the square of the modes. On four
cores, a million steps with four clear modes took 10 seconds and 550 MB. Asking for more modes than
the data has can take ten times the iterations.

## Typical stays
`fit.typical_stays()[mode]` is the mean length of a stay in the mode, in steps, which is 1 over the
chance of leaving it. It's none if the mode has less than half a departure. Its departures are its
expected transitions to all the other modes, added over all your sequences.

**None means that the data shows no stay ending,** and not that none ever can. A breakdown that's
only seen on the last day of each log has none.

`model.chain.typical_stay(mode)` goes by any model's chances alone, **so it can give a number that no
data supports.** It's none for a mode that's never left.

## New sequences
Every fit has two models. Its own `model` is the likeliest one for the data that you fitted, and the
fit's probabilities, counts, typical stays and rating come from it. **It gives a chance at or near 0
to any start or switch that your data never showed,** so on a new sequence it can be sure of a wrong
mode, or refuse a true label. Only use it on new sequences if you know that they can only begin and
switch as the old ones did.

Otherwise use `fit.model_for_new_sequences()`, which goes wherever `fit.model` does. It has the same
modes, parameters and forbidden transitions. Its chances come from the fit's `counts`, as if one more
sequence had started, and one more transition had been made from each mode:
- With K modes, a mode's starting chance is (its starts + 1/K) / (all starts + 1).
- With N transitions allowed from a mode, counting staying if it's allowed, each has the chance
  (its count + 1/N) / (all counts from that mode + 1). A forbidden one has exactly 0.

**A start or a switch that your data never showed gets that small chance by rule, and not by
measurement.** The chance shrinks as the counts grow, however common the start or the switch is in
your new sequences. So it takes a clear observation to overcome it, and it's still best to fit to
sequences that begin as the new ones will.

## Watching
`Watch(model, score)` follows one sequence as it happens, with any model and your scoring function.
It gives each step's probabilities from the steps up to it, and its memory and its time per step
don't grow.

**Watch when you have to act today, and estimate to explain the past.** An estimate also uses the
steps that came later. That makes it the better account of a finished log, but it overstates what
could have been known on the day, so test an alarm with a watch. The two agree on the latest step.

| In a `Watch` | What it is |
|-|-|
| `observe(observation, label)` | It takes the next step. The label is optional. |
| `miss(label)` | It takes a step with no observation, which scores 0 in every mode. The label is optional. |
| `steps`, `log_likelihood` | These are the number of steps so far, and their log-likelihood. Both start at 0. |
| `latest` | It's none before any step. Then it has the latest step's `probabilities[mode]`, and its own part of the `log_likelihood`, which is far below the usual for a wild reading. |

A step fails with the `Problem` that estimating the sequence so far would, as sequence 0. The watch
is then unchanged, and you can go on. To try a reading, give it to `var trial = copy watch`.

### Looking ahead
| In a `Watch` | What it gives |
|-|-|
| `forecast(h)[mode]` | The chance of the mode at exactly h steps ahead. |
| `risk(modes, h)` | The chance that at least one of the next h steps is in one of the modes. A visit counts even if it has ended by then, and the latest step doesn't count. |
| `wait(modes)` | The mean number of steps ahead of the first coming step in one of the modes, so at least 1. It's none if there's any chance, however small, that no such step comes. |

The next step is 1 ahead. Before any step, that's the first one, which has the starting chances. A
mode that's named twice counts once. A set that's empty, or has a mode that the model lacks, fails
with a `Problem`. With ten modes, looking a billion steps ahead takes under a millisecond.

- **Looking ahead trusts the model's chances, even those given by rule,** so a wait can be a number
  that no data supports. A fit's `counts` show the evidence.
- **The model doesn't know how long a stay has already lasted.** A machine that's known to have been
  worn for a year has the same wait as one that became worn today.

## Setting a stay
If you know how long a mode lasts better than your logs do, `model.with_stay(mode, steps)` returns a
new model with that typical stay, which needn't be whole. The old model is unchanged. You can
estimate or watch with the new one, or set another stay in it.
- The chance of leaving the mode is 1/`steps`, and the chance of staying is the rest. So a stay of 1
  is always left at once. A very long one, such as 1e20, keeps its leading digits.
- The chance of leaving is shared among the other modes in proportion to their old chances from that
  mode, however small. If those are all 0, it's shared evenly among the ones that you didn't forbid.
- Nothing else in the model changes.

**For a mode that your logs never left, those old chances may rest on no data.** In a fit's own model
they can be leftovers of training, such as 1e-26 and 1e-97, and every exit then goes to the first.
Set the stay in the model for new sequences, which shares such exits about evenly.

**A stay that you set is your word, and not evidence.** So no fit's counts, rating or typical stays
change, and nor does its `model_for_new_sequences()`. To use both, set the stay in that model, as the
example does. Read it back with `model.chain.typical_stay(mode)`.

It fails with a `Problem` for a mode that the model lacks, a model with only one mode, and a stay
that's below 1, infinite or NaN. A forbidden transition stays forbidden, so it also fails if you
forbade every way out of the mode, or if you forbade staying in it and the stay is above 1.

## What a search can miss
Baum-Welch finds a local best, so a fit is the best of several starts. Most begin each mode from a few
steps. Every fourth divides the logs into stays, which is what finds long stays with rare faults,
modes that can only produce a range of readings, and long lines of stages. So keep `starts` at 20 or
more for those.

**Starts that agree don't prove a fit the best,** since they can all miss the same mode. Nor is a fit
wrong because only a few of `fit.starts` are near `fit.rating`, though more may then find a better.

| What can still be missed | What to try |
|-|-|
| Many modes that switch at almost every step | Raise `starts`. |
| Stays too faint to show one at a time, such as those with only a few faults each | Label a stretch of each mode, or add up the steps into longer ones. |
| Ranges that overlap, if stays last under about 20 steps, and any ranges if they last a step or two. Training can't move a limit that's a little off. | Raise `starts`, or label steps that include each mode's extreme readings. Or score what's beyond a limit as unlikely, and not as impossible. |
| Stages that look alike, or last only a step or two, when transitions are forbidden | Label a step of each stage. Or fit with nothing forbidden, and see whether that's far likelier. |

**A log that no one mode could produce can still be refused,** as with modes of a fixed width, if the
search finds no way to share its steps among the modes. The problem then says that `refit` declined,
or that a step is impossible, though both your functions and your labels may be right. Try more modes,
more `starts` or more labels. If you label every step, and each mode has some, there's no search:
each mode is what `refit` gives for its own steps alone.

To test a hunch, label every step as you suspect and fit that. If that model's `estimate` of the logs
as they were is likelier than your fit, the search missed something.

## At the limits of floats
These only matter with extreme scores or chances.
- **A stay or a wait can be too long for a float.** It's then infinity in `fit.typical_stays()` and in
  a watch's `wait`, but none in `model.chain.typical_stay(mode)`.
- **After a wild reading, a watch need only be exact to about 16 digits of that reading's scores.**
- **When outliers in one sequence disagree,** an estimate of the steps between them is exact to about
  30 digits of their scores. So if some favor one mode by about 1e30, later ones overrule it, and no
  path can suit both, the other modes can come out as equally likely.
- **A watch can accept a step that an estimate refuses as an overflow.** That takes scores above about
  +1e290, or a log-likelihood that's the lowest float to 16 digits.

## What's proved
`stet prove` checks the rules in this section for every input. Three limits apply to all of them.
- **That the numbers are right is only tested.** That goes for the size of each probability,
  likelihood, count, chance, stay and wait, beyond what a rule says of it.
- **Nothing proves that a fit is a good one,** or that a fit or a step is ever accepted. "Best" means
  the best that the search found, so the recommendation can miss a mode that your data has.
- **The proofs are about calls that return,** so they don't rule out a panic. They're checked for the
  types of observations and parameters that this package and its programs use, which may not include
  yours.

For every fit that `fit` or `compare` returns:
- A forbidden transition's chance is exactly 0. If one names a mode beyond the largest count that you
  asked for, you get no fit.
- Every step has a probability for each mode. A labeled step's are exactly 1 for its label and 0
  for the other modes. That goes for `estimate` too.
- No transition is counted between sequences, in a fit or by `estimate`: each count adds up only
  pairs of neighboring steps within a sequence. The fit's chances are learned from such counts,
  unless you allow no iterations.
- The probabilities, counts and likelihood are just what `estimate` gives for the fit's own model.
- The rating says that every mode is used exactly when each is the likeliest at `min_steps` steps or
  more. Its size penalty is the one that your `criterion` gives.
- Every start that you asked for is listed, in `starts` or `failed_starts`. The fit has the best
  penalized likelihood of the starts that are rated as using every mode. If there are none, it's the
  likeliest start.
- `typical_stays()` has none for a mode exactly when the fit's `counts` have less than half a
  departure from it. Adding up those departures is only tested.
- The model for new sequences has the fit's parameters. A forbidden transition's chance is exactly 0
  in it, and every other transition and every start has a chance above 0. That rests on the fit's
  counts being in range, which is checked on every call.

For a comparison, as `compare` returns it:
- It has at least one fit, and a fit or a problem for each count that you asked for.
- `recommended()` uses every mode, and has the best penalized likelihood among the fits that do. It's
  none exactly when there's no such fit.

For a watch:
- A labeled step's probabilities are exactly 1 for its label and 0 for the other modes.
- A step that's refused changes nothing. Which steps are refused is only tested.
- A mode's probability or forecast, or a set's risk, is exactly 0 if it needs a forbidden transition,
  given the starting chances and the labels so far. When a wait is none is only tested.
- Every forecast and risk is from 0 to 1. That rests on the model's chances and their totals being in
  range, which is checked on every call.
- A set of modes is refused exactly when it's empty or has a mode that the model lacks.
- Its lists don't grow, however many steps it takes.

For `with_stay`:
- It's refused in just the cases that "Setting a stay" lists. Which problem it names is only tested.
- The parameters, the starting chances, the forbidden transitions and the chances from the other
  modes are exactly as they were.
- A forbidden transition's chance is still exactly 0.
- The chance of staying is 0 exactly when the stay is 1. That the model has the stay that you set is
  only tested.

## What's only tested
`stet test --scripts` tries these on chosen and random inputs. slow/rare_faults.sh tries the long logs
with rare faults with more seeds.

For estimates and watches:
- The probabilities, likelihoods and expected transitions match those from weighing every path of
  each sequence alone. That includes starts and transitions whose chances are as small as a float
  can be, paths whose chances are too small for one, and one outlier of any size in a sequence.
- On a million steps, the probabilities and the likelihood match the textbook algorithm's.
- A mode that leads and then loses changes no other mode's probabilities. That's tried with leads of
  up to 1e13 a step, and on a million steps.
- After each step, a watch's probabilities and log-likelihood match an estimate's, and so do its
  refusals. That includes missed steps, wild readings and modes too unlikely for a float.
- Forecasts, risks and waits match those from going one step at a time, and keep their digits for
  rare switches. A forecast adds up to 1 at any horizon. A wait is none just when some path can get
  to a mode that doesn't lead to the set.

For fitting:
- Known models, their stays and their numbers of modes are recovered from simulated data. Labels on
  steps that look like another mode don't lead the search astray.
- Drawn logs are fitted as well as their true labels would fit them, with long stays and rare faults,
  with ranges, minimums and fixed widths, and with up to 14 stages that only run one way.
- Where one mode could produce every step, small requests are fitted if their labels and forbidden
  transitions can be met, and refused if not. A refusal names the right problem and place.
- With every step labeled, each mode rests on its own steps alone, even if it can't produce the others.
- With an exact `refit`, no iteration lowers the likelihood.
- Training stops just when `stopping` says, and `iterations` and `is_converged` report that. A fall
  by more than the tolerance isn't convergence.
- `compare` gives the fits that `fit` would with the same options, and a tie is broken as
  "The calls" says.
- The same data and random numbers give the same answer, on one core or several.

For stays and new sequences:
- The modes that have a typical stay are those with half a departure or more, as found by weighing
  every path.
- A stay that you set is the model's typical stay, from 1 up to the largest float. The chances from
  that mode add up to 1 and keep their proportions, and a switch that was possible stays possible.
- The chances for new sequences follow their rule, and labels that show any start or allowed switch
  are accepted. Logs cut from the middle of simulated lives mostly get the right first mode.

## What's checked as it runs
Labels, forbidden transitions and the scores behind each estimate are checked on every call. So are
indexes, and a mode count or a horizon below 1, an empty list of counts or an option out of range is
a panic. `model_for_new_sequences()` panics if you've changed one of a fit's `counts` to NaN, a
negative number or more than any data could give.
