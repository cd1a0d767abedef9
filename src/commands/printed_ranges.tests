// Reads a forecast's table back, and compares it with the plain version's floods.
import sim
import server/scenarios { run_command, write_file }
import /src/main { minutes_in, with_empty_disk }
import /src/models
import /src/plain
import /src/samples { any_wadi, at }
import /src/wadi

// Writes the wadi to g/, with a crossing on every branch and one more branch that's gauged. Its one
// reading is so large that any flow at all is a fit above 0.
fn write_wadi(valley: wadi.Wadi, arrival_m3_s: F64, gauged_width_m: Int) {
  var text = "name,flows_into,area_km2,length_km,width_m,rain_gauge\ngauged,,100,0.01,{gauged_width_m},hill\n"
  var roads = "name,branch,arrival_m3_s\n"
  for index, branch in valley.branches {
    below = valley.branches.first_where(other => other.tributaries.has(index))?.name else ""
    text.add("{branch.name},{below},{branch.area_km2},{branch.length_km},{branch.width_m},")
    text.add("{valley.rain_gauges[branch.rain_gauge]}\n")
    roads.add("{branch.name},{branch.name},{arrival_m3_s}\n")
  }

  write_file("g/branches.csv", text)
  write_file("g/crossings.csv", roads)
  write_file("g/storms/past/rain.csv", "start,end,hill,coast\n{at(0)},{at(60)},1000,0\n")
  write_file("g/storms/past/flow.csv", "time,gauged\n{at(60)},10000000\n")
}

// `flows` has each model's flow at each branch, in each minute from `begins` on.
fn expect_ranges(
  rows: [Str],
  valley: wadi.Wadi,
  flows: [List<List<F32>>],
  arrival_m3_s: F64,
  begins: Int,
) {
  for index, branch in valley.branches {
    [name, reached, "of", kept, earliest, _, latest, lowest, _, highest] =
      rows[index].words().list() else panic("not a crossing's row")
    arrivals = flows.filter_map(all => all[index].find_where(flow => F64(flow) >= arrival_m3_s))
    expect (name, reached.to_int(), kept.to_int()) == (branch.name, arrivals.size, flows.size)
    for (shown, arrival) in [(earliest, arrivals.min()), (latest, arrivals.max())] {
      expect if arrival is some(minute) {
        minutes_in(shown) == begins + minute
      } else {
        shown == "-"
      }
    }

    peaks = flows.map(all => F64(all[index].max() else 0.0))
    for (shown, peak) in [(lowest, peaks.min()), (highest, peaks.max())] {
      expect shown.to_float() is some(number)
        and peak is some(flow)
        and (number - flow).abs() < 0.0501
    }
  }
}

// `rows` were printed with --clear and `rows_without` without it. The rest is as above.
fn expect_clear_times(
  rows: [Str],
  rows_without: [Str],
  flows: [List<List<F32>>],
  arrival_m3_s: F64,
  begins: Int,
) {
  for branch in 0..flows[0].size {
    cells = rows[branch].words().list()
    expect cells[..7] + cells[10..] == rows_without[branch].words().list()

    clears = flows.filter_map(all => plain.clear_minute(all[branch], arrival_m3_s)).sorted()
    if clears.is_empty() {
      expect cells[7..10] == ["-", "-", "-"]
      continue
    }

    shown = cells[7..10].map(cell => minutes_in(cell) - begins)
    expect shown == [clears[0], clears[(clears.size - 1) / 2], clears[clears.size - 1]]
    for column in 4..7 {
      expect minutes_in(cells[column]) < minutes_in(cells[column + 3])
    }

    // Whoever waits for the latest time meets no model's flood.
    expect flows.all(all => all[branch][shown[2]..].all(flow => F64(flow) < arrival_m3_s))
  }
}

// `rows` are a forecast's lines from its first crossing's on, and `flows` start with its rain.
fn expect_earlier_floods(
  rows: [Str],
  valley: wadi.Wadi,
  flows: [List<List<F32>>],
  arrival_m3_s: F64,
  from: Int,
) {
  var expected = List<Str>(), named = List<Str>()
  under = rows[valley.branches.size..]
  if under.get(1)?.strip_prefix("Flooded only before ") is some(rest) {
    (time, names) = rest.trim_suffix(".").cut_text(": ")
    expect (under[0], minutes_in(time)) == ("", from)
    named = (names else "").split_text(", ").list()
  }

  for index, branch in valley.branches {
    floods = flows.filter_map(all => all[index].find_last_where(flow => F64(flow) >= arrival_m3_s))
    if floods.max() is some(last) and last < from { expected.push(branch.name) }

    // Nobody is left to think that a road stays dry if any model floods it.
    if floods.size > 0 {
      expect rows[index].words().get(4) != "-" or named.has(branch.name)
    }
  }

  expect named == expected
}

// A forecast's lines from its first crossing's on.
fn from_first_row(stdout: Str) -> List<Str> {
  lines = stdout.lines()
  headings = lines.find_where(line => line.starts_with("Crossing ")) else panic("there's no table")
  copy lines[headings + 1..]
}

// New rain on some wadi, with every model that's tried kept.
data Trial {
  valley: wadi.Wadi,
  periods: List<(Int, F64, F64)>,  // As `samples.rain_file` takes them.
  model_count: Size,
  arrival_m3_s: F64,
  begins: Int = 0,  // When the rain starts, in minutes after midnight.
  is_by_depth: Bool = false,
}

// Each model's flow at each branch, in each minute from the start of the rain until it's all gone.
fn Trial.plain_flows(self) -> List<List<List<F32>>> {
  power = if @is_by_depth { "speed_power,0,0.8" } else { "" }
  tried = models.read_ranges("parameter,low,high\n{power}")
  rainfall = samples.rain_of(@valley, @periods)
  List.filled_by(
    @model_count,
    index => plain.flows(@valley, rainfall, tried.model(index + 1), 1500),
  )
}

// Runs the forecast with and without --clear. `from` counts from the start of the rain.
fn Trial.expect_printed(self, flows: [List<List<F32>>], from: Int?) {
  var command = "forecast g new.csv --models {@model_count} --min-fit 1e-9"
  if @is_by_depth { command.add(" --by-depth") }
  if from is some(minute) { command.add(" --from {at(@begins + minute)}") }

  skipped = from else 0
  later = flows.map(all => all.map(flow => copy flow[skipped..]))
  with_empty_disk(() => {
    write_wadi(@valley, @arrival_m3_s, gauged_width_m: Int(@is_by_depth))
    write_file("new.csv", samples.rain_file(@periods, @begins))
    (ran, cleared) = (run_command(command), run_command("{command} --clear"))
    expect (ran.exit_code, cleared.exit_code) == (0, 0)

    // Each option adds a line above the table, and --clear adds none anywhere.
    above = ran.stdout.cut_text("\n\n").0
    expect above.lines().size == 2 + Int(from is not none) + Int(@is_by_depth)
    expect cleared.stdout.lines().size == ran.stdout.lines().size

    (rows, clear_rows) = (from_first_row(ran.stdout), from_first_row(cleared.stdout))
    expect_ranges(rows, @valley, later, @arrival_m3_s, @begins + skipped)
    expect_clear_times(clear_rows, rows, later, @arrival_m3_s, @begins + skipped)
    expect_earlier_floods(rows, @valley, flows, @arrival_m3_s, skipped)
  })
}

fn any_arrival_m3_s() -> F64 { sim.one_of([1.0, 0.1, 100.0]) }

fn any_burst() -> List<(Int, F64, F64)> {
  [(25, sim.one_of([45.0, 0.0, 17.0]), sim.one_of([30.0, 0.0, 90.0]))]
}

test "on any wadi, the printed ranges are those of the plain version's floods" (count: u8)
    with scenarios {
  trial = Trial {
    valley: any_wadi(),
    periods: any_burst(),
    model_count: 1 + count % 40,
    arrival_m3_s: any_arrival_m3_s(),
    begins: sim.one_of([0, 1430]),
  }

  trial.expect_printed(trial.plain_flows(), from: none)
}

test "from any minute on, the printed ranges are those of the plain version's floods" (count: u8)
    with scenarios {
  (first_mm, second_mm) = (sim.one_of([45.0, 17.0, 0.0]), sim.one_of([17.0, 45.0, 0.0]))
  dry_minutes = sim.one_of([275, 1, 65])
  trial = Trial {
    valley: any_wadi(),
    periods: [(25, first_mm, 30.0), (dry_minutes, 0.0, 0.0), (25, second_mm, 9.0)],
    model_count: 1 + count % 20,
    arrival_m3_s: any_arrival_m3_s(),
  }

  // Some of these are the first or the last minute of a flood, or are next to it.
  flows = trial.plain_flows()
  rises = flows[0][0].find_where(flow => F64(flow) >= trial.arrival_m3_s) else 0
  falls = flows[0][0].find_last_where(flow => F64(flow) >= trial.arrival_m3_s) else 0
  from = sim.one_of([Sim.below(500), rises, falls, 0, 59, 1440]) + Sim.below(2)
  trial.expect_printed(flows, from)
}

test "by depth, the printed ranges on any wadi are those of the plain version's floods" (count: u8)
    with scenarios {
  trial = Trial {
    valley: samples.any_wadi_with_widths(),
    periods: any_burst(),
    model_count: 1 + count % 20,
    arrival_m3_s: any_arrival_m3_s(),
    is_by_depth: true,
  }

  trial.expect_printed(trial.plain_flows(), from: sim.one_of([0, Sim.below(200)]))
}
