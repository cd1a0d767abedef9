# Wadi flood model ensemble

A wadi is a dry valley that can flood within an hour of distant rain. The `wadi` command forecasts when that water will reach each road that crosses the valley, and how high its flow will peak.

You give it the wadi's branches, and the rain and flows of some past storms. It tries thousands of runoff models on those storms, keeps the ones that reproduce the floods, and runs them on the new rain. The forecast is the range of their answers. If no model fits, it gives no forecast.

It hasn't been tried on a real wadi's records.

## Running a forecast
Build the program, and run it on the invented wadi in example/. Its arguments are the wadi's folder and a file of new rain.

    $ stet build -o tmp/wadi
    ...
    $ tmp/wadi forecast example example/tonight.csv
    Left out gorge in 2023-04-14: it was lost before its flow fell.
    Past storm  Readings  Models left
    2023-04-14        25        4,770
    2024-02-12        62        1,241
    2025-08-03        42          339

    Kept 339 of 50,000 models.
    Rain from 19:00 on 2027-01-07 (UTC+04:00) to 20:30, and none after that.
    The soil is taken as dry at 19:00. Any earlier rain belongs in the file.

                     Reached in  Arrival                     Peak m³/s
    Crossing             models  earliest  median  latest       lowest  median  highest
    Gorge track      339 of 339  19:22     19:30   19:38         161.4   257.2    355.1
    Palm Creek ford    0 of 339  -         -       -               0.0     0.0      0.0
    Market road      339 of 339  20:32     20:57   21:24         141.4   209.3    298.9
    Coast highway    338 of 339  22:09     23:23   00:43+1d        4.5   118.4    241.5

The lines up to `Kept` go to standard error, and show how the past storms cut 50,000 models down to 339. The first is about [a gauge that was lost](#a-gauge-thats-lost).

The table has a row for each crossing. At the Coast highway, water arrives in 338 of the 339 kept models, between 22:09 and 00:43 on the next day, which is what `+1d` means. Arrivals are among the models in which water arrives, and peaks are among all the kept models. A real flood may fall outside these ranges, and trying more models can widen them.

**The soil starts dry, and never dries again.** So put any rain that has already fallen at the top of the rain file. Leaving out the morning's drizzle can hide the evening's flood.

## Describing your own wadi
A wadi is a folder of CSV files, like example/. Times are on whole minutes and have an offset, as in `2027-01-07T19:00:00+04:00`.

| File | Columns | Each row is |
|-|-|-|
| branches.csv | `name`, `flows_into`, `area_km2`, `length_km`, `width_m`, `rain_gauge` | A stretch of channel, and the land that drains directly into it. `flows_into` is blank at an outlet |
| crossings.csv | `name`, `branch`, `arrival_m3_s` | A road at the foot of a branch, and the flow that counts as water arriving |
| storms/NAME/rain.csv | `start`, `end`, and one for each rain gauge | The millimeters that fell in that period. Each row starts when the last one ends |
| storms/NAME/flow.csv | `time`, and one for each branch with a gauge at its foot | Flows in m³/s. Leave a missing reading blank, or write `NA`. 0 means dry |
| ranges.csv, optional | `parameter`, `low`, `high` | A range to try in place of [the default](#the-model) |

New rain has the same form as rain.csv. No rain may be missing, and a past storm's rows have to last until its final flow reading. For a road or a gauge partway along a branch, split the branch there.

Before you rely on a forecast, read [Records that can mislead](#records-that-can-mislead).

## What's proved, and what's only tested
The program is written in Stet, whose compiler proves claims about code. Some other rules are checked each time that it runs, and it stops with no forecast if one is broken. The rest are only tested, mostly against a *plain version* (src/plain.tests), which is a separate, slow one that routes one model at a time.

- **No water appears or vanishes.** That's proved for a single step of the routing, to within rounding. Over a whole storm, it's checked on every run for every kept model.
- **The models that are kept are the plain version's.** Every run checks that each kept model fits. It's proved that a model is only dropped if its fit, or a quick upper bound on its fit, is too low. That those bounds are right, and that the fits are the plain version's, is only tested.
- **A missing reading is never treated as dry.** It's proved that a missing reading is left out as its column is read, and that a minute with no reading counts for nothing in a fit. Splitting the file into cells, and matching each gauge with its branch's flows, are only tested.
- **If no model fits, there's no forecast.** It's proved that no forecast or list of models is printed unless some model was kept, and some gauge read a flow above its error.
- **No kept model's flood is hidden.** It's proved that a crossing's ranges cover every flood that the routing reports there, from any `--from` time on. That the routing reports the right flows, and that the table is printed correctly, are only tested.

[The last section](#where-the-proofs-stop) says exactly where each proof stops.

## Commands and options
Besides `forecast`, there's `calibrate`. `tmp/wadi calibrate example` lists the kept models as CSV, with each one's values and worst fit. Both commands take these options:

| Option | Default | Meaning |
|-|-|-|
| `--models N` | 50000 | How many models to try, up to 10 million. Model 7 has the same values for any N |
| `--min-fit FIT` | 0.8 | The fit that a model needs at every gauge in every storm |
| `--gauge-error FLOW` | 0.5 | How far off a flow gauge may be, in m³/s |
| `--by-depth` | off | Let deep floods travel faster than shallow ones |

The exit code is 1 if no model fits or no gauge ever read a flood, 2 for a mistake in a file or an option, and 3 if output was lost.

### A later flood: `--from`
If a road floods twice, only the first arrival is shown. To see a later one, give `forecast` a time, as in `--from 2027-01-07T23:00:00+04:00`. All the rain is still routed, but arrivals, peaks and "Reached in" count only the minutes that start then or later. So a road that's already flooded has that time as its arrival. The time may have any offset, and may be after the rain ends, but not before the rain file starts.

A mistyped time can show every road as dry. So a crossing is named under the table if some kept model floods it before that time, and none does from then on:

    Flooded only before 19:00+175d: Gorge track, Market road, Coast highway.

### When a road is clear again: `--clear`
Give `forecast` the option `--clear`, and its table gains three columns:

    $ tmp/wadi forecast example example/tonight.csv --clear
    ...
                     Reached in  Arrival                     Clear                         Peak m³/s
    Crossing             models  earliest  median  latest    earliest  median    latest       lowest  median  highest
    Gorge track      339 of 339  19:22     19:30   19:38     22:49     23:53     02:29+1d      161.4   257.2    355.1
    Palm Creek ford    0 of 339  -         -       -         -         -         -               0.0     0.0      0.0
    Market road      339 of 339  20:32     20:57   21:24     00:01+1d  00:50+1d  03:25+1d      141.4   209.3    298.9
    Coast highway    338 of 339  22:09     23:23   00:43+1d  00:33+1d  01:50+1d  04:34+1d        4.5   118.4    241.5

**The times are for the water alone, with no more rain. Mud or damage may keep a road shut for longer.**

In one model, a road is clear from the start of the minute in which its mean flow drops below the crossing's `arrival_m3_s` for the last time. So a road that floods twice is only clear after the second flood, even if the first was higher, and a dry spell between them isn't shown. The three times are among the models that "Reached in" counts, with or without `--from`. The option works when speed goes by depth too.

With one speed, a real flood's shallow tail can keep a road flooded past the latest clear time.

### Deep floods that travel faster: `--by-depth`
A real flood runs faster the deeper it is, but by default each model has one speed. So a forecast for rain that's far heavier than any past storm's may be late. Use `--by-depth` for such rain, if large floods reach your gauges sooner than small ones, or if no model fits them both. When no model fits without it, the command suggests it. A `speed_power` row in ranges.csv, within 0 to 1, turns it on too, so that nobody has to remember it on the night. It's [much slower](#how-long-it-takes).

Each minute, once a cell has lost water to its bed, its depth is what's left over its length times its width. That counts as at least 0.01 m and at most 10 m. The cell's speed is `speed_m_s` times the depth to the power `speed_power`, which would be 2/3 by Manning's equation. A branch of width 0 has no depth, and is refused. `calibrate` gains a `speed_power` column, and a forecast gives the kept models' lowest and highest power. With a sixth value to fit, fewer models are usually kept, so you may want more `--models`.

It has limits:
- **Every channel is taken as a rectangle,** with no banks to spill over and no floodplain.
- **Cutting a branch into shorter cells changes its depths a little,** and so its speeds. Splitting a branch for a road or a gauge can do that.
- **Peaks far beyond any past flood may still be too low.**

## Records that can mislead
### Mistakes in the files
- **A long row of rain can hide a cloudburst and its flood,** since each row's rain is spread evenly over its period. A forecast ends with a warning that names the first row of new rain that lasts over 60 minutes, and has rain at a gauge that some branch uses. Past storms get no such warning.
- **A `flows_into` that's left blank by mistake cuts the wadi in two,** and can show the roads below it as dry. So if there's more than one outlet, both commands name them all on standard error.
- **A rain file that's cut short inside its last number is accepted,** so 15 mm can be read as 1 mm.
- **A misnamed ranges.csv, such as `Ranges.csv`, is ignored without a word.** The default ranges are then used.

### A past storm with a long dry spell
In a past storm too, the soil starts dry and never dries again. So a shower from weeks before leaves it wet for the flood. The models that then fit tend to have too deep a soil, and their forecasts may be too low. Both commands warn of each past storm in which over 48 hours pass from the end of one wet row to the start of the next. A row is wet if it has any rain at a gauge that some branch uses. Split such a storm in two, or delete the early rain.

**A shorter spell isn't caught, and nor is one that's broken by drizzle.** Dry time at either end of a file gets no warning, and nor does new rain.

### A gauge that's lost
Floods often take gauges away. The mere start of a flood would rule out models that the whole of it would keep, so both commands leave a lost gauge out of that storm, and say so. A gauge is *lost* if its cell in flow.csv's last row is missing, and its last reading is at least as high as all its earlier ones, even if they're all 0. A gauge with no readings isn't lost. Nor is one whose only reading is above `--gauge-error`, which is taken for a crest.

The rule has limits:
- **Other gaps can still narrow the ranges.** A gauge still counts if it missed the peak and came back, or if it stopped below an earlier reading, as on a second rise. It can then judge models more strictly, which can make the earliest arrival later, the latest clear time earlier and the highest peak lower.
- **A record that simply stops isn't seen as lost.** Add a later row with the gauge's cell blank, to mark the loss. rain.csv has to last until that row.

## The model
Each model has its own value for each of these parameters, from within its range.

| Parameter | Default range | Meaning |
|-|-|-|
| `soil_mm` | 0 to 30 | The rain that dry soil takes before any runs off |
| `soak_mm_h` | 0 to 30 | The rate at which it goes on soaking in after that |
| `hill_minutes` | 5 to 60 | The mean time for runoff to reach the channel |
| `speed_m_s` | 0.5 to 4 | How fast a flood moves down the channel. If speed goes by depth, this is at a depth of one meter |
| `bed_mm_h` | 0 to 200 | The rate at which the bed takes water, across its full width |
| `speed_power` | 0 to 0.8 | The power of the depth that the speed goes by. It's only used if speed goes by depth |

Time moves in steps of a minute. Each channel is cut into equal cells of at most 500 m, which its hillsides drain into evenly. Each minute, a cell takes in that water and the water from above, loses some to its bed, and passes on a share of the rest. A hillside or a cell that delays water by T minutes passes on 1 / (1 + T) of it. A forecast runs until no water can leave a branch again.

A model's fit at a gauge is 1 − E / D. E is the sum of its squared misses, each less the gauge's error, and D is the same for a prediction of no flow. So 1 is perfect, and 0 is no better than saying that the wadi stayed dry. Where all of a gauge's readings are dry, the model has to be within the gauge's error at every one.

## How long it takes
With four cores and AVX-512, the example takes 0.01 s. slow/load.py times a forecast with 200,000 models, for a wadi of 200 branches and 20 past storms. That takes 0.2 to 0.9 s, by the wadi's shape, and about 9 MB. Over a third of the time goes on confirming the kept models, so it takes longer if more are kept. Each kept model also takes under 200 bytes, and 12 more for each crossing. With only AVX2 it takes a little over twice as long.

"No model fits" can take about ten times as long as a forecast, as when a gauge is stuck at 0 in the first storm.

Speed that goes by depth is much slower. These times are for a forecast with 50,000 models, on four cores with AVX-512. All but the first are for 200 branches, 800 km of channel and 20 day-long storms.

| Load | Models kept | Time |
|-|-|-|
| The example | 54 | 0.4 s |
| `slow/load.py --by-depth`, with four hours of showers in each storm | 6 to 24 | 2 to 12 s |
| Two hours of heavy rain in each storm | 2,500 | 31 s |
| Showers all day | 160 to 710 | 20 to 48 s |
| Showers all day, and only one flow gauge | 1,900 | 97 s |

The time goes on the models that outlast each storm, at up to 0.6 ms for a model and a storm. So it can pass a minute if the readings rule few out, and then a higher `--min-fit`, narrower ranges or fewer models will shorten it. A forecast also waits for its last shallow water, which can take minutes in a channel that's hundreds of kilometers long and loses nothing to its bed.

### How it's made fast
Models run in batches of 16, in SIMD lanes, on every core. The kept models are the same as if every one had been routed exactly through every storm, but few are (src/sieve.stet).

1. **Rough routing** (src/rough.stet) takes under half the arithmetic, and rounds differently. It comes with a limit on how far its flows can be from the exact ones, which puts each model's fit between two bounds (src/screen.stet).
2. **The bounds decide most models** (src/sieve/). Small gauged catchments are tried first, and a batch stops once all its models are sure to fail.
3. **Exact routing** (src/routing.stet) decides the few whose bounds lie on both sides of the minimum. It then takes every kept model through every past storm, to confirm its fit, and gives every fit, time and peak that's printed.

Speed that goes by depth has no rough routing, so the models that reach each storm are routed exactly, and only the kept ones go through a storm with no readings. Depths are raised to their power by two polynomials (src/depth.stet), to within 2 parts in a million.

## Where the proofs stop
This adds to [the summary above](#whats-proved-and-whats-only-tested). It holds when speed goes by depth too, except where it says otherwise. The proofs assume that each amount of water is between 0 and a limit far above any real flood's. That the routing stays in that range is only tested.

### The water balance
Each step of either routing is proved to conserve its water to within 4 parts in 10 million (src/stores.stet). A step is one minute of the soil, a hillside or a cell, so passing water between cells and branches isn't covered. For a rough cell, the part is of its water and of what its bed could take. By depth, the proof needs the depth's logarithm to be within 7 of 0, which is only tested.

Every model that's routed exactly has its balance checked, in past storms and new rain alike. The tolerance is 0.02% of the rain, plus 0.04% for each day that its water takes to run the wadi. If water can pass more than 800 cells and tributaries, the 0.02% grows in proportion. By depth, the days may be more than `speed_m_s` says: they're those that the water was seen to spend in the channels, to within two hours, and never more than it would take at a depth of 0.01 m.

Rough routing is only checked in the first batch of each pass, and in every 64th after it (src/audit.stet), so most dropped models aren't checked. A checked batch may also be off by about 0.002% of what its wet beds could have taken. It's only tested that such a batch has the same flows as any other, and that both routings balance at the ends of the inputs' ranges.

### The kept models
It's proved that neither command gets a model whose exact fits weren't checked. But the bounds that drop a model rest on the *slack*, a limit on how far rough flows can be from exact ones, which is derived in a comment on `Batch.slack`. **If it were too small, a model that fits could be dropped, and no check would notice.** It's proved that the bounds allow for the whole slack, that they only decide a model if both are on one side of the minimum, and that each of the rough routing's shortcuts is safe for one cell in one minute. Joining these parts up over a whole storm isn't proved.

These are only tested:
- Exact flows and fits are the plain version's to the bit, whichever models share a batch. Each model is tried once, and the counts of models left are right.
- By depth, a model's upper bound is its exact fit over the readings so far. The plain version has its own copy of the two polynomials, and both copies are compared with the true power.
- With `speed_power` fixed at 0, the kept models, their fits and their floods are exactly those of a run that doesn't go by depth.

### Missing readings
It's proved that each reading is a number that was written in its cell, and that a cell of rain is refused unless it has one. Within each spell of time, a fit counts each reading once. A gauge that's found to be lost keeps no readings, and any other keeps them all. One whose last cell is missing only keeps them if its flow dipped, however slightly, or its only reading is above `--gauge-error`. Neither shows that it saw the peak. A storm with no readings is proved to rule out no model, and by depth to be routed only for models that fit the rest.

It's only tested that no other gauge is taken for lost, that each lost one is named, and that the rain is read for every gauge and minute. So are the time that a storm with no readings takes, and its count of models left.

### The forecast
It's proved that no flow that the routing reports is above that model's peak, or floods the road before its arrival or from its clear time on. With `--from`, that's of the flows from then on, and a road that any earlier flow floods has an arrival or is in the list to name under the table. A model has a clear time just if it has an arrival, and that time is later. Each crossing gets a row with the ends of its own ranges, and `-` for a time only if it has none.

Every run checks that the rain is over, every channel is dry and each bed can take all the runoff that's left. It's proved that no water then leaves a branch again.

These are only tested:
- Every flood does end. Each kept model is run with its own values, and every flow is reported at the right time, which the proofs rely on.
- The ranges are no wider than the kept models' floods, and the medians and "Reached in" are right.
- `--from` is turned into the right minute, and `--clear` changes no other column or line.
- The line about dry soil and all the warnings are printed correctly, including the list of roads under the table.

### The tests
`stet prove --thorough` proves the claims, and `stet test --thorough --scripts` runs all the tests. Each module's tests are beside it in src/, and use generated wadis of up to 300 branches. Those in src/commands/ run the whole command, and compare the printed ranges with the plain version's. The scripts in test/ run the built program, and compare a large forecast with a separate 64-bit model in Python.
