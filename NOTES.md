# Notes

## Open questions about the spec
None.

## Rules that must always hold
1. A transition that I forbid has a probability of exactly zero, in the model for new sequences too,
   and after I set a stay. So does whatever needs one, when I watch or look ahead.
2. No transition is counted from the end of one of my sequences to the start of another.
3. A step that I labeled keeps its label.
4. The recommended model has the best size-penalized likelihood among the fits that use every mode.
   If no fit does, nothing is recommended.
5. The probabilities and the likelihood that I get from a fit or an estimate are those of its model,
   up to rounding, at every step. A watch's are what estimating the steps so far gives for the last
   of them. That holds however long or unlikely my sequences are, and however far behind a mode has
   been. When outliers in one sequence disagree, an estimate's rounding is at about the 30th digit of
   their scores. After a wild reading, a watch's is at about the 16th.
6. If my refit function finds the best parameters for its weights, no iteration makes the fit worse.
7. If I label every step, and each mode has some, each mode is what my refitting gives for its own
   steps alone, once I allow an iteration. That fit is never refused over parameters made from other
   steps.
8. The same data and random numbers give me the same answer.
9. A fit gives me a typical stay for a mode exactly when it expects at least half a departure from
   it in my sequences.
10. When I set a mode's stay, the model that I get has that typical stay, up to rounding, and its
    chances from that mode add up to 1. Nothing else in it differs from the model that I gave, which
    is unchanged.
11. In the model for new sequences, every start and every transition that I didn't forbid has a
    chance above zero.
12. A watch refuses a step exactly when estimating the sequence so far would, with the same problem
    and step, as sequence 0. The watch is then unchanged. But it may accept a step that an estimate
    refuses as an overflow, in two corners: with scores above about +1e290, and when the
    log-likelihood is the lowest float to 16 digits.
13. A watch's memory and its time per step don't grow.
14. Looking ahead, every chance is from 0 to 1, a forecast adds up to 1 within 1e-9, and rare things
    keep their leading digits.
15. A wait is at least 1. It's none exactly when there's any chance, however small, that no step in
    its set ever comes.

## Other rules
These are the ones that neither SPEC.md nor README.md gives.

### Requests
- An empty sequence is accepted, and counts for nothing. A fit needs at least one step in all.
- Labels and forbidden transitions name modes by number, whatever the number of modes. A count
  that's too small for a label gets no fit, since the label would be lost. A forbidden transition
  doesn't affect a count that lacks one of its modes.
- A count that leaves a mode with no successor, not even itself, gets no fit.

### Training
- A start is set aside if `refit` returns none, a score is NaN or positive infinity, or the likelihood
  is 0 or overflows. A failure that only comes while a guess divides the logs, or trains without the
  labels and the forbidden transitions, doesn't count: that start is guessed again from a few steps,
  with a little weight on the rest.
- A mode whose probability is at most 2.2e-16 at every step keeps its last parameters.
- If a mode's expected transitions are all exactly 0, the allowed ones get equal chances.

### Ratings
- The likelihood is that of the observations and the labels together.
- The size penalty counts each mode's parameters, the starting chances and the allowed transitions,
  less one for each set of chances that has to add up to 1. BIC's sample size is the number of steps.
- A tie for a step's likeliest mode goes to the lower number, so only that mode is used there.
- A fit that ran out of iterations can still be recommended.

### Which problem is named
- If every start is set aside, the fit fails with the first one's problem.
- If no count could be fitted, `compare` fails with the largest count's problem.
- A watch's overflow can name an earlier step than the one that's refused, as an estimate's does,
  when the new step rules out every path whose likelihood still fitted in a float.
- A set of modes with several that the model lacks is refused for the first of them.
- A stay that's wrong in several ways is refused for the first of these: a mode that the model lacks,
  a model with one mode, its length, forbidden leaving, and forbidden staying.

### Rounding
- When a stay is set, a chance of switching that's below about 1e-307 is rounded up, by about 5e-324.
  So a switch that was possible stays possible, and even the largest float is a stay that ends.
