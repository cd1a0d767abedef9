# Notes

## Open questions
SPEC.md is a brief, so these were decided without a hydrologist. Each should be confirmed by one.

- **What counts as reproducing a flood?** A model has to fit every gauge in every storm. Its fit is measured against a prediction of no flow at all, and not against the mean reading as Nash-Sutcliffe's is, so that it still works for a gauge that caught only the crest.
- **Is one set of values enough for a whole wadi?** Each model uses the same soil, speed and bed in every branch, and large floods travel no faster than small ones. So a forecast for rain far heavier than any past storm may be late.
- **What about ground that's already wet?** Every storm starts on dry soil and a dry bed, and the soil doesn't dry out during one. Rain that has already fallen belongs at the top of the rain file.
- **Does "gauge" cover rain gauges?** It's taken to. A missing flow reading is left out of the fit. Missing rain can't be left out, so the file is refused.

## Rules that must always hold
1. No water appears or vanishes: rain equals outflow plus losses plus stored water, within tolerance.
2. The models that are kept are exactly those that a plain version, run one model at a time, would keep.
3. A missing gauge reading is never treated as dry.
4. If no model fits, there's no forecast. Nor is there one if the gauges never saw a flood to fit.
5. No kept model's flood is hidden: the ranges cover every one, and a crossing is only shown as dry if it stays dry in all of them.
