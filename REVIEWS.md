# Reviews

## 2027-01-08, at eea20ba
One bug was found, and it's of speed. No wrong answer or panic was found.

### What was tried
- **3,800 generated wadis, against a separate 64-bit model.** It compared the kept models, fits and counts, and in 2,100 forecasts every column. They had lost gauges, mixed offsets, several outlets, second floods, `--from`, `--clear` and speed by depth. Three differed, each by a fit or a flow within 1 part in 100,000 of its threshold.
- **10,000 wadis at the ends of the limits,** and a year of one-minute rain. Three took over 20 s, all with a `speed_power` range of 0 to 1e-45, which nobody would give.
- **Odd files and options:** a byte order mark, CRLF, repeated and blank columns, files cut short, Arabic and control characters in names, a storm twice and one inside another, links, pipes, a full disk, and `--from` on each side of a clear time.
- **Forecasts and refusals for 200 branches,** with up to 10 million models.

### Bug: "no model fits" can take minutes, over ten times as long as a whole forecast
**Input:** Have `slow/load.py long` write its wadi. In long/storms/00/flow.csv, set every cell of `b0` to 0, as a stuck gauge would read. Run `wadi forecast long long/new.csv --models 2000000`.

**The right answer:** A refusal within seconds. The first of the 20 storms rules out every model, so there's less to decide than in a forecast. Someone who is told that no model fits is likely to try more models, and to be waiting for a forecast.

**What it did:** It refused correctly, after 118 s with no output. Both runs took that long.

| On four cores | Forecast, with the files as written | Refusal, with the stuck gauge |
|-|-|-|
| 200,000 models | 1.2 s | 13 s |
| 2 million | 11 s | 118 s |
| 10 million | 62 s | 744 s |
| 500,000, with `slow/load.py --by-depth long` and `--by-depth` | 31 s | 203 s |

With 2 million models, a refusal by the same storm for `--min-fit 1` takes 2.3 s. If the storm with the stuck gauge is renamed to come last, it takes 14 s. With the default 50,000 models, the slow refusal takes only 4 s.

### Known gaps that could hurt, for the owner to decide
These aren't counted as bugs. Each was tried on the example, with `--clear`, and gets no warning unless one is named. As it stands, the Coast highway's earliest arrival is 22:09, its latest clear time is 04:34+1d and its highest peak is 241.5 m³/s.

1. **A gauge that misses the peak, but isn't "lost", closes a road late and now also opens it early.** The rule was settled before `--clear` existed. Should such a gauge get a warning? These are changes to 2023-04-14's flow.csv:

   | Change | Earliest arrival | Latest clear | Highest peak |
   |-|-|-|-|
   | Delete the rows from 17:00 | 23:04 | 03:27+1d | 174.6 |
   | Blank `plain` from 17:00, and make it 0.5 at 16:30, so that it dips by 0.1 | 23:04 | 03:27+1d | 174.6 |
   | Blank `plain` from 17:00 to 20:45 (it warns that few models fit) | 23:03 | 02:17+1d | 142.4 |
   | Blank all of `plain` but 17:00's 13.5, which is taken for the crest of a flood of 455 | 22:29 | 03:46+1d | 205.9 |

2. **A row of exactly an hour can hide a cloudburst.** With 14 mm at every gauge from 19:00 to 19:10, water can reach the Market road at 19:06, peak at 119.3 and stay until 02:16+1d. As one row to 20:00, that's 19:41, 41.9 and 01:11+1d. The warning for longer rows recommends rows of an hour or less. Should its limit be shorter?
3. **A long row in a past storm narrows the ranges.** With 2024-02-12's four wet hours as one row, the highway's times become 22:18 and 04:14+1d. Should past storms get the warning too?
4. **The latest clear time depends on how many models are tried,** even with 339 kept. With 10 million, the highway's times are 21:55 and 05:19+1d. Should the forecast say so?
5. **A rain file that's cut inside a row's last number is accepted.** With `summit` as the last column and the file ending at the second row, cutting its 15 to 1 takes the highway from 159 of 339 models to 9. The "Rain from" line does show where the record ends. Should a missing final newline get a warning?
6. **A dry spell between two floods isn't shown,** which is NOTES.md's open question. Add 8 mm at `summit` and `plateau` from 19:00 to 19:15 the next day, and the Gorge track reads as shut until at least 22:04+1d. Every model has its first flood over by 02:29+1d. This errs on the safe side.
