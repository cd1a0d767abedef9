# Wadi flood model ensemble

`wadi` tests thousands of runoff models against a wadi's past floods, keeps those that reproduce them, and runs those on new rain. It says when water will reach each road crossing, how high the flow will peak and, if asked, when the road will be clear again. If no model fits, it gives no forecast.

## Running it
Build it with `stet build -o tmp/wadi`. The wadi in example/ is invented, and so are its readings.

    $ tmp/wadi forecast example example/tonight.csv
    Left out gorge in 2023-04-14: it was lost before its flow fell.
    Past storm  Readings  Models left
    2023-04-14        25        4,770
    2024-02-12        62        1,241
    2025-08-03        42          339

    Kept 339 of 50,000 models.
    Rain from 19:00 on 2027-01-07 (UTC+04:00) to 20:30, and none after that.
    The soil is taken as dry at 19:00. Any earlier rain belongs in the file.

                     Reached in  Arrival                     Peak m³/s
    Crossing             models  earliest  median  latest       lowest  median  highest
    Gorge track      339 of 339  19:22     19:30   19:38         161.4   257.2    355.1
    Palm Creek ford    0 of 339  -         -       -               0.0     0.0      0.0
    Market road      339 of 339  20:32     20:57   21:24         141.4   209.3    298.9
    Coast highway    338 of 339  22:09     23:23   00:43+1d        4.5   118.4    241.5

Each range covers every kept model. Arrivals are among the models in which water arrives, and `+1d` is the next day. The lines up to `Kept` go to standard error.

**The soil starts dry, and never dries again.** So put any rain that has already fallen at the top of the rain file. Leaving out the morning's drizzle can hide the evening's flood.

If a road floods twice, only the first arrival is shown. To see a later one, give `forecast` a time, as in `--from 2027-01-07T18:00:00+04:00`. All the rain is still routed, but arrivals, peaks and "Reached in" count only the minutes that start then or later. So a road that's already flooded has that time as its arrival. The time may have any offset, and may be after the rain ends, but not before the rain file starts.

A mistyped time can show every road as dry. So a crossing is named under the table if some kept model floods it before that time, and none does from then on:

    Flooded only before 19:00+175d: Gorge track, Market road, Coast highway.

`tmp/wadi calibrate example` lists the kept models as CSV, with each one's values and worst fit. Both commands take these options:

| Option | Default | Meaning |
|-|-|-|
| `--models N` | 50000 | How many models to try, up to 10 million. Model 7 has the same values for any N |
| `--min-fit FIT` | 0.8 | The fit that a model needs at every gauge in every storm |
| `--gauge-error FLOW` | 0.5 | How far off a flow gauge may be, in m³/s |
| `--by-depth` | off | Let deep floods travel faster than shallow ones, as below |

The exit code is 1 if no model fits or no gauge ever read a flood, 2 for a mistake in a file or an option, and 3 if output was lost.

### When a road is clear again
Give `forecast` the option `--clear`, and its table gains three columns:

    $ tmp/wadi forecast example example/tonight.csv --clear
    ...
                     Reached in  Arrival                     Clear                         Peak m³/s
    Crossing             models  earliest  median  latest    earliest  median    latest       lowest  median  highest
    Gorge track      339 of 339  19:22     19:30   19:38     22:49     23:53     02:29+1d      161.4   257.2    355.1
    Palm Creek ford    0 of 339  -         -       -         -         -         -               0.0     0.0      0.0
    Market road      339 of 339  20:32     20:57   21:24     00:01+1d  00:50+1d  03:25+1d      141.4   209.3    298.9
    Coast highway    338 of 339  22:09     23:23   00:43+1d  00:33+1d  01:50+1d  04:34+1d        4.5   118.4    241.5

**The times are for the water alone, with no more rain. Mud or damage may keep a road shut for longer.**

In one model, a road is clear from the start of the minute in which its mean flow drops below the crossing's `arrival_m3_s` for the last time. So a road that floods twice is only clear after the second flood, even if the first was higher, and a dry spell between them isn't shown. The three times are among the models that "Reached in" counts, with or without `--from`. The option works when speed goes by depth too.

## The files
A wadi is a folder of CSV files. Times are on whole minutes and have an offset, as in `2027-01-07T19:00:00+04:00`.

| File | Columns | Each row is |
|-|-|-|
| branches.csv | `name`, `flows_into`, `area_km2`, `length_km`, `width_m`, `rain_gauge` | A stretch of channel, and the land that drains directly into it. `flows_into` is blank at an outlet |
| crossings.csv | `name`, `branch`, `arrival_m3_s` | A road at the foot of a branch, and the flow that counts as water arriving |
| storms/NAME/rain.csv | `start`, `end`, and one for each rain gauge | The millimeters that fell in that period. Each row starts when the last one ends |
| storms/NAME/flow.csv | `time`, and one for each branch with a gauge at its foot | Flows in m³/s. Leave a missing reading blank, or write `NA`. 0 means dry |
| ranges.csv, optional | `parameter`, `low`, `high` | A range to try in place of the default below |

New rain has the same form as rain.csv. No rain may be missing, and a past storm's rows have to last until its final flow reading. Each row's rain is spread evenly over its period, so a long row can hide a cloudburst and its flood. A forecast ends with a warning that names the first row of new rain that lasts over 60 minutes, and has rain at a gauge that some branch uses. Past storms get no such warning. For a road or a gauge partway along a branch, split the branch there.

A `flows_into` that's left blank by mistake cuts the wadi in two, and can show the roads below it as dry. So if there's more than one outlet, both commands name them all on standard error.

### A past storm with a long dry spell
In a past storm too, the soil starts dry and never dries again. So a shower from weeks before leaves it wet for the flood. The models that then fit tend to have too deep a soil, and their forecasts may be too low. Both commands warn of each past storm in which over 48 hours pass from the end of one wet row to the start of the next. A row is wet if it has any rain at a gauge that some branch uses. Split such a storm in two, or delete the early rain.

**A shorter spell isn't caught, and nor is one that's broken by drizzle.** Dry time at either end of a file gets no warning, and nor does new rain.

### A gauge that's lost
Floods often take gauges away. The mere start of a flood would rule out models that the whole of it would keep, so both commands leave a lost gauge out of that storm, and say so. A gauge is *lost* if its cell in flow.csv's last row is missing, and its last reading is at least as high as all its earlier ones, even if they're all 0. A gauge with no readings isn't lost. Nor is one whose only reading is above `--gauge-error`, which is taken for a crest.

The rule has limits:
- **Other gaps can still narrow the ranges,** and make the earliest arrival later. A gauge still counts if it missed the peak and came back, or if it stopped below an earlier reading, as on a second rise.
- **A record that simply stops isn't seen as lost.** Add a later row with the gauge's cell blank, to mark the loss. rain.csv has to last until that row.

## The model
| Parameter | Default range | Meaning |
|-|-|-|
| `soil_mm` | 0 to 30 | The rain that dry soil takes before any runs off |
| `soak_mm_h` | 0 to 30 | The rate at which it goes on soaking in after that |
| `hill_minutes` | 5 to 60 | The mean time for runoff to reach the channel |
| `speed_m_s` | 0.5 to 4 | How fast a flood moves down the channel. If speed goes by depth, this is at a depth of one meter |
| `bed_mm_h` | 0 to 200 | The rate at which the bed takes water, across its full width |
| `speed_power` | 0 to 0.8 | The power of the depth that the speed goes by. It's only used if speed goes by depth |

Time moves in steps of a minute. Each channel is cut into equal cells of at most 500 m, which its hillsides drain into evenly. Each minute, a cell takes in that water and the water from above, loses some to its bed, and passes on a share of the rest. A hillside or a cell that delays water by T minutes passes on 1 / (1 + T) of it. A forecast runs until no water can leave a branch again.

A model's fit at a gauge is 1 − E / D. E is the sum of its squared misses, each less the gauge's error, and D is the same for a prediction of no flow. So 1 is perfect, and 0 is no better than saying that the wadi stayed dry. Where all of a gauge's readings are dry, the model has to be within the gauge's error at every one.

### Speed that goes by depth
A real flood runs faster the deeper it is, but by default each model has one speed. Use `--by-depth` if large floods reach your gauges sooner than small ones, if no model fits them both, or if the new rain is much heavier than the past storms'. When no model fits without it, the command suggests it. A `speed_power` row in ranges.csv, within 0 to 1, turns it on too, so that nobody has to remember it on the night.

Each minute, once a cell has lost water to its bed, its depth is what's left over its length times its width. That counts as at least 0.01 m and at most 10 m. The cell's speed is `speed_m_s` times the depth to the power `speed_power`, which would be 2/3 by Manning's equation. A branch of width 0 has no depth, and is refused. `calibrate` gains a `speed_power` column, and a forecast gives the kept models' lowest and highest power. With a sixth value to fit, fewer models are usually kept, so you may want more `--models`.

It has limits:
- **Every channel is taken as a rectangle,** with no banks to spill over and no floodplain.
- **Cutting a branch into shorter cells changes its depths a little,** and so its speeds. Splitting a branch for a road or a gauge can do that.
- **Peaks far beyond any past flood may still be too low.**

It's much slower. These times are for a forecast with 50,000 models, on four cores with AVX-512. All but the first are for 200 branches, 800 km of channel and 20 day-long storms.

| Load | Models kept | Time |
|-|-|-|
| The example | 54 | 0.4 s |
| `slow/load.py --by-depth`, with four hours of showers in each storm | 6 to 24 | 2 to 12 s |
| Two hours of heavy rain in each storm | 2,500 | 31 s |
| Showers all day | 160 to 710 | 20 to 48 s |
| Showers all day, and only one flow gauge | 1,900 | 97 s |

The time goes on the models that outlast each storm, at up to 0.6 ms for a model and a storm. So it can pass a minute if the readings rule few out, and then a higher `--min-fit`, narrower ranges or fewer models will shorten it. A forecast also waits for its last shallow water, which can take minutes in a channel that's hundreds of kilometers long and loses nothing to its bed.

## How it's made fast
Models run 16 at a time in SIMD lanes, on every core, with like models side by side. The kept models are the same as if every one had been routed exactly through every storm, but few are.

1. **Rough routing** (src/rough.stet) takes under half the arithmetic, and rounds differently. It comes with a limit on how far its flows can be from the exact ones, which puts each model's fit between two bounds (src/screen.stet).
2. **Bounds decide most models** (src/sieve.stet). Small gauged catchments are tried first, and a batch stops once all its models are sure to fail.
3. **Exact routing** (src/routing.stet) decides the few whose bounds lie on both sides of the minimum. It then takes every kept model through every past storm, to confirm its fit, and gives every fit, time and peak that's printed.

With four cores and AVX-512, the example takes 0.01 s. slow/load.py times a forecast with 200,000 models, for a wadi of 200 branches and 20 past storms. That takes 0.2 to 0.9 s, by the wadi's shape, and about 9 MB. Over a third of the time goes on confirming the kept models, so it takes longer if more are kept. Each kept model also takes under 200 bytes, and 12 more for each crossing. With only AVX2 it takes a little over twice as long.

Speed that goes by depth has no rough routing. If a storm rules out most of a sample, its gauged catchments are routed exactly, smallest first, and a batch stops once all its models have failed. The models that are left then go through the whole storm, which gives their fits. Storms with no readings go last whatever their names, so only the kept models are routed through them. Depths are raised to their power by two polynomials (src/depth.stet), to within 2 parts in a million.

## What's proved, checked and tested
The proofs assume that each amount of water is between 0 and a limit far above any real flood's. That the routing stays in that range is only tested. All that follows holds when speed goes by depth too, except where it says otherwise. The *plain version* (src/plain.tests) is a separate, slow one that routes one model at a time.

### No water appears or vanishes
- **Proved:** Each step of either routing conserves its water to within 4 parts in 10 million: a minute's soaking, a hillside's minute and a cell's minute (src/stores.stet). For a rough cell, that's a part of its water and of what its bed could take. The proof stops at one step, and doesn't cover passing water between cells and branches.
- **Proved, by depth:** A cell's minute conserves its water just as closely at any power, as long as the logarithm of its depth is within 7 of 0. The depth that counts is proved to be from 0.01 to 10 m, but its logarithm is only tested.
- **Checked on every run:** Rain equals outflow plus losses plus stored water, for every model that's routed exactly. That includes every kept model, in every past storm and in the new rain. The tolerance is 0.02% of the rain, plus 0.04% for each day that the model's water takes to run the wadi. If water can pass more than 800 cells and tributaries, the 0.02% grows in proportion. By depth, water may take longer than `speed_m_s` says. Then the days are those that it was seen to spend in the channels, to within two hours, and never more than it would take at a depth of 0.01 m. If the balance is broken, the program panics and gives no forecast.
- **Checked on a sample:** The first batch of each rough pass, and every 64th after it, keeps the same account (src/audit.stet). It may also be off by about 0.002% of what its wet beds could have taken. A model that's dropped in any other rough batch isn't checked.
- **Only tested:** An audited batch has the same flows as any other, and both routings balance at the ends of the inputs' ranges.

### The kept models are the plain version's
- **Checked on every run:** Each kept model's exact fit is at least the minimum in every storm, for `forecast` as for `calibrate`. It's proved that neither gets a model that hasn't passed this check.
- **Proved:** A model is only dropped if, in some storm, its exact fit or its upper bound was below the minimum. So a model that fits is kept, as long as its bounds hold its fit, and the others in its batch don't change it.
- **Only tested:** The bounds do hold each model's fit. They rest on the *slack*, a limit on how far rough flows can be from the plain version's, which is derived in a comment on `Batch.slack`. If it were too small, a model that fits could be dropped, and no check would notice.
- **Proved, in parts:** A gauge's bounds allow for the whole slack, and they only decide a model if both are on the same side of the minimum. Each shortcut is safe for one cell in one minute: a dry cell that's skipped would have stayed dry, and a cell with ample water doesn't run dry. The test for taking a shortcut covers every minute and model that it's taken for. Joining these parts up over a whole storm isn't proved.
- **Only tested:** Exact flows and fits are the plain version's to the bit, whichever models share a batch. Each model's number is tried once, and the counts of models left are right.
- **Only tested, by depth:** A model's upper bound is its exact fit over the readings so far, and needs no slack. The plain version has its own copy of the two polynomials, and both copies are compared with the true power.
- **Only tested:** With `speed_power` fixed at 0, the kept models, their fits, and every arrival, clear time and peak are exactly those of a run that doesn't go by depth.

The routings, the bounds and the sieve are tested on small generated wadis, and on ones of 200 to 300 branches with day-long storms (src/full_size.tests).

### A missing reading is never treated as dry
- **Proved:** Each flow reading is a number that was written in its cell, and only blank and `NA` cells are left out as a column is read. A cell of rain is refused unless it has a number.
- **Proved:** A gauge that's found to be lost then keeps no readings, and any other keeps them all. One whose last cell is missing only keeps them if its last reading is below an earlier one, or its only reading is above `--gauge-error`. Neither shows that it saw the peak, since any dip counts, however small.
- **Proved:** Within each spell of time, both the exact fit and the rough one count each reading once. A minute with no reading counts for nothing, whatever flowed then. If all of a storm's readings are missing, every exact fit is 1.
- **Proved:** A model is only ever dropped for a storm that has readings. By depth, a storm with none is only routed for models that fit all the storms that have some. Its count of models left, and the time that it takes, are only tested.
- **Only tested:** No other gauge is taken for lost, and each lost one is named. On drawn gaps, the kept models are the plain version's with the lost gauges left out.
- **Only tested:** Splitting the CSV into cells, reading the rain for every gauge and minute with no gaps, and giving each gauge its own branch's flows for each spell in turn.
- **Not guaranteed:** That losing readings only widens the ranges. A missing reading adds nothing to D either, so a gauge that has gaps but isn't lost can judge models more strictly. That can make the earliest arrival later, the latest clear time earlier and the highest peak lower.

### If no model fits, there's no forecast
- **Proved:** No forecast or list of models is printed unless at least one model was kept, and some gauge read a flow above its error.

### No kept model's flood is hidden
This is about the kept models' floods. A real flood may fall outside the ranges, and trying more models can widen them. With `--from`, only the flows at or after that time count toward the ranges, whenever their rain fell.

- **Proved:** No flow that the routing reports at a crossing is above that model's peak. None floods the road before the model's arrival, or from its clear time on. A crossing's ranges cover every kept model's arrival, clear time and rounded peak.
- **Proved:** If any flow that the routing reports floods a road, even before `--from`, that road has an arrival or is in the list of those to name under the table. Printing that list, in order and with no other road in it, is only tested.
- **Only tested:** The routing runs each kept model with its own values on the new rain, and reports every flow at the right time. The proofs above rely on that.
- **Proved:** Each model in which water arrives has a clear time, which is later than its arrival. No other model has one.
- **Checked on every run:** A forecast only ends once the rain is over, every channel is dry and each bed can take all the runoff that's left. It's proved that no water then leaves a branch again. That every flood does end is only tested.
- **Proved:** Each crossing gets a row with the ends of its own ranges, and `-` for an arrival or a clear time only if it has none.
- **Only tested:** The ranges are no wider than the kept models' floods, and the medians and "Reached in" are right. Times, peaks and the table are written out correctly. `--from` is turned into the right minute.
- **Only tested:** `--clear` changes no other column or line. The line about dry soil is right, and so are the warnings of a long row of new rain, of several outlets and of a past storm's long dry spell.

Tests read the printed ranges back and compare them with the plain version's, on generated wadis, with and without `--from`. On a large wadi, one model's forecast matches a separate 64-bit model in Python, and the ensemble's ranges hold that flood. Both are tried with and without `--by-depth`.

It hasn't been tried on a real wadi's records.
