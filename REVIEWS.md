# Reviews

## 2027-01-08, at eea20ba
One bug was found, and it's of speed. No wrong answer or panic was found.

### What was tried
- **3,800 generated wadis, against a separate 64-bit model.** It compared the kept models, fits and counts, and in 2,100 forecasts every column. They had lost gauges, mixed offsets, several outlets, second floods, `--from`, `--clear` and speed by depth. Three differed, each by a fit or a flow within 1 part in 100,000 of its threshold.
- **10,000 wadis at the ends of the limits,** and a year of one-minute rain. Three took over 20 s, all with a `speed_power` range of 0 to 1e-45, which nobody would give.
- **Odd files and options:** a byte order mark, CRLF, repeated and blank columns, files cut short, Arabic and control characters in names, a storm twice and one inside another, links, pipes, a full disk, and `--from` on each side of a clear time.
- **Forecasts and refusals for 200 branches,** with up to 10 million models.

### Bug: "no model fits" can take minutes, over ten times as long as a whole forecast
**Input:** Have `slow/load.py long` write its wadi. In long/storms/00/flow.csv, set every cell of `b0` to 0, as a stuck gauge would read. Run `wadi forecast long long/new.csv --models 2000000`.

**The right answer:** A refusal within seconds. The first of the 20 storms rules out every model, so there's less to decide than in a forecast. Someone who is told that no model fits is likely to try more models, and to be waiting for a forecast.

**What it did:** It refused correctly, after 118 s with no output. Both runs took that long.

| On four cores | Forecast, with the files as written | Refusal, with the stuck gauge |
|-|-|-|
| 200,000 models | 1.2 s | 13 s |
| 2 million | 11 s | 118 s |
| 10 million | 62 s | 744 s |
| 500,000, with `slow/load.py --by-depth long` and `--by-depth` | 31 s | 203 s |

With 2 million models, a refusal by the same storm for `--min-fit 1` takes 2.3 s. If the storm with the stuck gauge is renamed to come last, it takes 14 s. With the default 50,000 models, the slow refusal takes only 4 s.

### Known gaps that could hurt, for the owner to decide
These aren't counted as bugs. Each was tried on the example, with `--clear`, and gets no warning unless one is named. As it stands, the Coast highway's earliest arrival is 22:09, its latest clear time is 04:34+1d and its highest peak is 241.5 m³/s.

1. **A gauge that misses the peak, but isn't "lost", closes a road late and now also opens it early.** The rule was settled before `--clear` existed. Should such a gauge get a warning? These are changes to 2023-04-14's flow.csv:

   | Change | Earliest arrival | Latest clear | Highest peak |
   |-|-|-|-|
   | Delete the rows from 17:00 | 23:04 | 03:27+1d | 174.6 |
   | Blank `plain` from 17:00, and make it 0.5 at 16:30, so that it dips by 0.1 | 23:04 | 03:27+1d | 174.6 |
   | Blank `plain` from 17:00 to 20:45 (it warns that few models fit) | 23:03 | 02:17+1d | 142.4 |
   | Blank all of `plain` but 17:00's 13.5, which is taken for the crest of a flood of 455 | 22:29 | 03:46+1d | 205.9 |

2. **A row of exactly an hour can hide a cloudburst.** With 14 mm at every gauge from 19:00 to 19:10, water can reach the Market road at 19:06, peak at 119.3 and stay until 02:16+1d. As one row to 20:00, that's 19:41, 41.9 and 01:11+1d. The warning for longer rows recommends rows of an hour or less. Should its limit be shorter?
3. **A long row in a past storm narrows the ranges.** With 2024-02-12's four wet hours as one row, the highway's times become 22:18 and 04:14+1d. Should past storms get the warning too?
4. **The latest clear time depends on how many models are tried,** even with 339 kept. With 10 million, the highway's times are 21:55 and 05:19+1d. Should the forecast say so?
5. **A rain file that's cut inside a row's last number is accepted.** With `summit` as the last column and the file ending at the second row, cutting its 15 to 1 takes the highway from 159 of 339 models to 9. The "Rain from" line does show where the record ends. Should a missing final newline get a warning?
6. **A dry spell between two floods isn't shown,** which is NOTES.md's open question. Add 8 mm at `summit` and `plateau` from 19:00 to 19:15 the next day, and the Gorge track reads as shut until at least 22:04+1d. Every model has its first flood over by 02:29+1d. This errs on the safe side.

## 2027-01-08, a second look, at a2c29e3
The code is the same as above. One more bug was found, and it too is of speed. No wrong answer or panic was found.

### What was tried
- **Exact ties, against a separate 32-bit model that rounds as the plain version does.** That was 8,801 runs of `calibrate` on 1,425 generated wadis, 280 of them by depth. `--min-fit` was 0.8, 1, exactly some model's fit, or the next number above that. Many had ranges so narrow that all the models nearly tied. Every kept model, printed fit, count of models left and refusal matched.
- **Other shapes of record:** 1,002 past storms, a rain gauge for each of 200 branches, shuffled branches, a dry month before each storm, storms with one gauge or none, a year of new rain, and 2 million models that are all kept. The last took 290 MB, which is within README.md's figure.
- **Names and surroundings:** odd names for storms, including one that isn't UTF-8, branches named `NA` or `0`, paths with `..`, dates back to the year 1, closed standard streams, one core, and files replaced during a run.
- **The model's limits** in README.md and NOTES.md that the first review didn't list.

### Bug: by depth, past storms with no readings can add minutes to a forecast
**Input:** Have `slow/load.py --by-depth long` write its wadi. In the flow.csv of storms 00 to 09, blank every reading, as if the flow gauges were put in later than the rain gauges. Run `wadi forecast long-by-depth long-by-depth/new.csv --by-depth`.

**The right answer:** A forecast in about 2 s, as when those ten storms are deleted. NOTES.md allows a storm with no readings, and says that it rules out no model, so there's nothing to decide in it. The ticket for `--by-depth` (b3df2bd) asks for under a minute at just this size. README.md does warn that a run can pass a minute "if the readings rule few out", but these readings leave only 22 of 50,000.

**What it did:** It gave the right forecast after 96 s, and after 99 s in a second run. Each such storm at the start adds about 10 s, and so does one whose gauges were all lost.

| On four cores | As named | With those storms renamed to come last |
|-|-|-|
| Storm 00 blank | 12 s | 2.5 s |
| Storm 00 blank, and 500,000 models | 113 s | 21 s |
| Storms 00 to 04 blank | 53 s | 2.4 s |
| Storms 00 to 09 blank | 96 s | 2.0 s |
| The same, with `slow/load.py long` and no `--by-depth` | 0.3 s | 0.3 s |

### More gaps that could hurt, for the owner to decide
These aren't counted as bugs, and are numbered on from the six above. Each was tried on the example, and exits with 0 and no warning.

7. **Earlier rain in one past storm's file can halve the forecast.** The soil never dries out, so the models that are kept have a deeper soil, which then swallows the new rain. Begin 2025-08-03's rain.csv 30 days sooner, with 10 mm at every gauge in six hours, and then one dry row. 232 models are still kept. The Market road's earliest arrival goes from 20:32 to 20:47, and its highest peak from 298.9 to 143.5. The highway is reached in 116 of 232 models, against 338 of 339. README.md doesn't say that the soil stays wet, and a storm may last 366 days. Should a long dry spell between rains get a warning?
8. **Leaving out the morning's rain hides a flood.** With 8 mm at every gauge from 19:00 to 19:15, the Market road is reached in 5 of 339 models, from 19:36, and peaks at up to 18.3. Put 2 mm an hour from 07:00 to 15:00 above that row, and it's reached in all 339, from 19:02, at up to 119.5. Only NOTES.md says that rain that has already fallen belongs in the file. Should README.md and the forecast say that it starts on dry soil?
9. **A `flows_into` that's left blank by mistake shows a road as dry.** Blank `plain`'s, and the same 339 models are kept, but the highway is reached in 0 of them, since no gauge lies below the break. Should the command name the outlets when there's more than one?
10. **A mistyped `--from` shows every road as dry.** With the day and the month swapped, as `--from 2027-07-01T19:00:00+04:00`, every crossing is reached in 0 of 339. The only sign is `+175d` in the line above the table. Should the forecast say when every flood ended before that time?

Two smaller things were seen. `Ranges.csv` and `ranges.csv.txt` are ignored without a word, so a `speed_power` row in them does nothing. And a link that leads out of storms/ is refused with "access is denied" even if it stays in the wadi's folder, which is stricter than NOTES.md says.
