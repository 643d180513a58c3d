# Notes

## Open questions about the spec
None.

## Rules that must always hold
1. A transition that I forbid has a probability of exactly zero, in the model for new sequences too,
   and after I set a stay.
2. No transition is counted from the end of one of my sequences to the start of another.
3. A step that I labeled keeps its label.
4. The recommended model has the best size-penalized likelihood among the fits that use every mode.
   If no fit does, nothing is recommended.
5. The probabilities and the likelihood that I get are those of the model that I get, however long
   or unlikely my sequences are. So are an estimate's probabilities, up to rounding, at every step,
   however far behind a mode has been. When outliers in one sequence disagree, that rounding is at
   about the 30th digit of their scores.
6. If my refit function finds the best parameters for its weights, no iteration makes the fit worse.
7. The same data and random numbers give me the same answer.
8. A fit gives me a typical stay for a mode exactly when it expects at least half a departure from
   it in my sequences.
9. In the model for new sequences, every start and every transition that I didn't forbid has a
   chance above zero.
10. A watch's probabilities and log-likelihood are, up to rounding, what estimating the steps so far
    gives for the last of them, however long or unlikely the sequence. After a wild reading, they're
    exact to about 16 digits of its scores.
11. Watching or looking ahead, whatever needs a forbidden transition has a chance of exactly zero.
12. A watch refuses a step exactly when estimating the sequence so far would, with the same problem
    and step, as sequence 0. The watch is then unchanged. But it may accept a step that an estimate
    refuses as an overflow, in two corners: with scores above about +1e290, and when the
    log-likelihood is the lowest float to 16 digits.
13. A watch's memory and its time per step don't grow.
14. Looking ahead, every chance is from 0 to 1, a forecast adds up to 1 within 1e-9, and rare things
    keep their leading digits.
15. A wait is at least 1. It's none exactly when there's any chance, however small, that no step in
    its set ever comes.
16. When I set a mode's stay, the model that I get has that typical stay, up to rounding, and its
    chances from that mode add up to 1.
17. Nothing else in that model differs from the one that I gave, which is unchanged.
18. If I label every step, and each mode has some, each mode is what my refitting gives for its own
    steps alone, once I allow an iteration. That fit is never refused over parameters made from other
    steps.

## Other rules
- A mode is used when it's the likeliest mode of at least one step, with a tie going to the lower
  number. `Options.min_steps` can ask for more steps. A mode that has some probability everywhere,
  but never the most, isn't used.
- A mode that's a copy of another can count as used.
- A step with a vast score in every mode, such as -1e30, is accepted.
- A stay that's too long for a float is infinity among a fit's typical stays. A model's own is none.
- The size penalty is BIC, with the number of steps as the sample size. AIC is an option.
- Labels and forbidden transitions name modes by number, whatever the number of modes. A count
  that's too small for a label gets no fit, since the label would be lost. A forbidden transition
  doesn't affect a count that lacks one of its modes.
- An empty sequence is accepted, and counts for nothing. A fit needs at least one step in all.
- Staying in a mode can be forbidden too, but a count that leaves a mode with no successor gets no fit.
- A forbidden transition whose mode is beyond even the largest count is refused.
- The likelihood is that of the observations and the labels together.
- The penalty counts each mode's parameters, the starting chances and the allowed transitions, less
  one for each set of chances that has to add up to 1.
- A tie for the recommendation goes to fewer modes.
- Among one count's starts, one that uses every mode beats one that doesn't, whatever their
  likelihoods. If none does, the likeliest is returned, and isn't recommended.
- A start is set aside if `refit` returns none, a score is NaN or positive infinity, or the likelihood
  is 0 or overflows. If all are, the fit fails with the first one's problem. A failure that only
  comes while a guess divides the logs, or trains without the labels and the forbidden transitions,
  doesn't count: that start is guessed again from a few steps, with a little weight on the rest.
- `compare` fails, with the largest count's problem, if no count could be fitted.
- A fit that ran out of iterations is marked, and can still be recommended.
- A mode whose probability is at most 2.2e-16 at every step keeps its last parameters.
- If a mode's expected transitions are all exactly 0, the allowed ones get equal chances.
- A watch's overflow can name an earlier step than the one that's refused, as an estimate's does,
  when the new step rules out every path whose likelihood still fitted in a float.
- A set of modes with several that the model lacks is refused for the first of them.
- A stay that's wrong in several ways is refused for the first of these: a mode that the model lacks,
  a model with one mode, its length, forbidden leaving, and forbidden staying.
- When a stay is set, a chance of switching that's below about 1e-307 is rounded up, by about 5e-324.
  So a switch that was possible stays possible, and even the largest float is a stay that ends.
