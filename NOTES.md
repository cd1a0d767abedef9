# Notes

## Rules that must always hold
1. No water appears or vanishes: rain equals outflow plus losses plus stored water, within tolerance.
2. The models that are kept are exactly those that a plain version, run one model at a time, would keep. So each one's fit is at least the minimum.
3. A missing gauge reading is never treated as dry. A lost gauge rules out no model in that storm, and nor does a storm with no readings.
4. If no model fits, there's no forecast. Nor is there one if the gauges never saw a flood to fit.
5. No kept model's flood is hidden. Every flood ends, and a forecast waits for it, however slowly it creeps.
   - The ranges cover every flood, and a crossing is only shown as dry if it stays dry in every model. With `--from`, that's every flood at or after that time, whenever its rain fell, and a road that's only flooded earlier is named under the table.
   - Each model in which water arrives has a clear time, which is later than that arrival. No model has a road clear while it still has a flood to come there.
6. With `speed_power` fixed at 0, the kept models, their fits, and every arrival, clear time and peak are exactly those of a run that doesn't go by depth.
7. A forecast has the same values with `--clear` as without it, apart from the three columns that it adds.

## Other rules
These are the ones that neither SPEC.md nor README.md gives.

### Input
- A number that no real wadi has is refused as a typing mistake. A branch is 0.01 to 1,000 km long, up to 100 km wide and drains up to a million km². A row has up to 10,000 mm of rain, and a storm lasts up to 366 days. A flow is up to 10 million m³/s, and `arrival_m3_s` is at least 0.1.
- A negative reading, such as a logger's -999, is refused rather than taken for missing.
- ranges.csv may ask for up to 1,000 for `soil_mm` and `soak_mm_h`, 1,440 for `hill_minutes` and 10,000 for `bed_mm_h`, and for a `speed_m_s` from 0.1 to 20.
- Even a `speed_power` row from 0 to 0 makes speed go by depth. So it adds the column and the line, and has a branch of width 0 refused.
- Of several branches of width 0, the first in the file is named. A mistake in a past storm or in ranges.csv is reported before it.
- Past storms are taken in the order of their names, which doesn't change the models that are kept. A name in storms/ that begins with a dot is ignored.
- A link that leads out of the wadi's folder is refused. So is a link that leads out of storms/, even if it stays in the wadi's folder.

### The model
- Each model uses the same soil, speed and bed in every branch.
- Every storm starts on a dry bed.
- Every cell's bed takes at least a liter a minute, and a hillside gives up its last liter at once, so that every flood ends.
- A flow reading is compared with the model's mean flow in the minute before it. An arrival is timed at the start of the first minute whose mean flow is at least the crossing's `arrival_m3_s`.
- A crossing that has no gauge near it is still forecast, from the values that fit the gauges elsewhere.

### Output
- Both commands begin standard error with the outlets, in the order of branches.csv, then the lost gauges, then the storms with over 48 hours between rains. They do so even when there's no flood to fit or no model fits, but not when a file or an option is refused.
- A storm gets at most one warning about those 48 hours, and gets it even if it has no readings.
- A past storm with no readings is shown with 0 readings, and leaves as many models as the storm before it.
- A forecast's second line says that the soil is taken as dry when its rain file starts, even with `--from`.
- Of two middle values, the median is the lower. Peaks are rounded to 0.1 m³/s. The best fit that's given when no model fits is rounded down.
- With fewer than 20 models kept, the forecast warns that its ranges are likely too narrow.
- Of the warnings under the table, the roads that are only flooded before `--from` come first, in the table's order. A long row of rain comes last, and is named even if it's before `--from`.
