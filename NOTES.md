# Notes

## Open questions about the spec
- **What makes a cut "responsible"?** Taken here as the usual cut-set importance: the share of
  disconnections in which every link of the cut is down. Two cuts can be down at once, so shares may
  add up to more than one.
- **What is "its error"?** Taken as one standard error of the sampling.

## Rules that must always hold
1. If I remove the links of a reported cut, my chosen nodes really are apart.
2. If my nodes are already apart, I get exactly one. If links that never fail join them, I get
   exactly zero. No other network is given either verdict.
3. A network that simplifies completely is answered without sampling, and simplifying never changes
   the odds.
4. The true odds are within a few errors of my answer, however rare failure is.
5. A failure probability that isn't between zero and one is refused, never guessed at.
6. The same network and seed give me the same answer.
