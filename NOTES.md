# Notes

## Open questions about the spec
- **When is a mode "actually used"?** Here, when it's the likeliest mode of at least one step, with
  a tie going to the lower number. `Options.min_steps` can ask for more steps. A mode that has some
  probability everywhere, but never the most, isn't used.
- **Which size penalty?** BIC, with the number of steps as the sample size. AIC is an option.
- **What do labels and forbidden transitions mean when the number of modes varies?** They name modes
  by number. A count that's too small for a label gets no fit, since the label would be lost. A
  forbidden transition doesn't affect a count that lacks one of its modes.

## Rules that must always hold
1. A transition that I forbid has a probability of exactly zero.
2. No transition is counted from the end of one of my sequences to the start of another.
3. A step that I labeled keeps its label.
4. The recommended model has the best size-penalized likelihood among the fits that use every mode.
   If no fit does, nothing is recommended.
5. The probabilities and the likelihood that I get are those of the model that I get, however long
   or unlikely my sequences are.
6. If my refit function finds the best parameters for its weights, no iteration makes the fit worse.
7. The same data and random numbers give me the same answer.
