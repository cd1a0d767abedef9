# Notes

## Open questions
None.

## Rules that must always hold
1. No water appears or vanishes: rain equals outflow plus losses plus stored water, within tolerance. That goes for any depth and any `speed_power`.
2. The models that are kept are exactly those that a plain version, run one model at a time, would keep, whether or not speed goes by depth. So each one's fit is at least the minimum.
3. A missing gauge reading is never treated as dry, and a lost gauge rules out no model in that storm.
4. If no model fits, there's no forecast. Nor is there one if the gauges never saw a flood to fit.
5. No kept model's flood is hidden: the ranges cover every one, and a crossing is only shown as dry if it stays dry in all of them. With `--from`, that's every flood at or after that time, whenever its rain fell. Every flood ends, and a forecast waits for it, however slowly it creeps. No model has a road clear while it still has a flood to come there.
6. With `speed_power` fixed at 0, the kept models, their fits, and every arrival, clear time and peak are exactly those of a run that doesn't go by depth.
7. Each model in which water arrives has a clear time, and it's later than that arrival.
8. `--clear` only adds its three columns. Every other column and line has the same values as without it.
9. If any kept model floods a road, at any time, the forecast gives that road an arrival or names it under the table. So a road that's only flooded before `--from` is named.
10. A past storm with no readings rules out no model.

## Other rules
- Each model uses the same soil, speed and bed in every branch. Unless speed goes by depth, large floods travel no faster than small ones, so a forecast for rain far heavier than any past storm may be late.
- Any `speed_power` row in ranges.csv makes speed go by depth, even one from 0 to 0. So it also adds the column and the line, and has a branch of width 0 refused.
- Of several branches of width 0, the first in the file is named. A mistake in a past storm or in ranges.csv is reported before it.
- When speed goes by depth, the water balance allows for the time that a model's water really spent in the channels, and never for more than it would take at a depth of 0.01 m.
- Every storm starts on a dry bed, as well as dry soil. A forecast's second line says when the soil is taken as dry, which is when its rain file starts, even with `--from`.
- A past storm gets one warning if over 48 hours ever pass from the end of one wet row to the start of the next, even if it has no readings. A row is wet if it has any rain at a gauge that some branch uses.
- A wadi with more than one outlet gets a warning, which names them all in the order of branches.csv.
- Both commands begin standard error with the outlets, then the lost gauges, then the storms with over 48 hours between rains. They do so even when there's no flood to fit or no model fits, but not when a file or an option is refused.
- The line that names the roads that are only flooded before `--from` comes first of the warnings under the table, and has them in the table's order.
- A past storm with no flow readings is shown with 0 readings, and leaves as many models as the storm before it.
- A negative reading, such as a logger's -999, is refused rather than taken for missing.
- A flow reading is compared with the model's mean flow in the minute before it. An arrival is timed at the start of the first minute whose mean flow is at least the crossing's `arrival_m3_s`.
- A crossing that has no gauge near it is still forecast, from the values that fit the gauges elsewhere.
- Of two middle values, the median is the lower. Peaks are rounded to 0.1 m³/s. The best fit that's given when no model fits is rounded down.
- With fewer than 20 models kept, the forecast warns that its ranges are likely too narrow.
- The warning of a long row of rain comes last, and is given even if the row is before `--from`.
- Every cell's bed takes at least a liter a minute, and a hillside gives up its last liter at once, so that every flood ends.
- A number that no real wadi has is refused as a typing mistake. A branch is 0.01 to 1,000 km long, up to 100 km wide and drains up to a million km². A row has up to 10,000 mm of rain, and a storm lasts up to 366 days. A flow is up to 10 million m³/s, and `arrival_m3_s` is at least 0.1.
- ranges.csv may ask for up to 1,000 for `soil_mm` and `soak_mm_h`, 1,440 for `hill_minutes` and 10,000 for `bed_mm_h`, and for a `speed_m_s` from 0.1 to 20.
- Past storms are tried in the order of their names, which doesn't change the models that are kept. A name in storms/ that begins with a dot is ignored.
- A link that leads out of the wadi's folder is refused.
