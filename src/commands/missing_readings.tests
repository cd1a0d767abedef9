// Gaps in the flow readings, lost gauges, and storms with no readings at all.
import sim
import server/scenarios { CommandResult, run_command, write_file }
import /src/fit
import /src/gauges { Gauge, Reading }
import /src/main {
  Shower, april, left_out, lower_flows, march, may, refused, tonight, two_branches, unread,
  upper_flows, with_small_and_large_floods, with_two_branches, write_storm,
}
import /src/plain
import /src/samples { at }
import /src/wadi

test "a gauge that's lost as the flood rises doesn't narrow the forecast" with scenarios {
  stdout = """
    Rain from 19:00 on 2027-01-07 (UTC+04:00) to 19:30, and none after that.
    The soil is taken as dry at 19:00. Any earlier rain belongs in the file.

              Reached in  Arrival                   Peak m³/s
    Crossing      models  earliest  median  latest     lowest  median  highest
    Ford      160 of 160  19:03     19:13   19:26        36.0    62.5    111.6
    Highway   160 of 160  19:17     19:34   20:12        25.0    50.7    100.5

    """
  stderr = """
    Left out lower in march: it was lost before its flow fell.
    Past storm  Readings  Models left
    march              8          160

    Kept 160 of 500 models.

    """
  with_two_branches(() => {
    write_storm(march, upper_flows, each("0,0,15,,,,,", "0,0,NA,NA,NA,NA,NA,NA"))
    expect run_command("forecast w new.csv --models 500") == CommandResult { stdout, stderr }
  })
}

test "a lone crest still counts, and so does a gauge that stops after its flow fell"
    with scenarios {
  stdout = """
    Rain from 19:00 on 2027-01-07 (UTC+04:00) to 19:30, and none after that.
    The soil is taken as dry at 19:00. Any earlier rain belongs in the file.

              Reached in  Arrival                   Peak m³/s
    Crossing      models  earliest  median  latest     lowest  median  highest
    Ford      105 of 105  19:04     19:13   19:26        32.7    54.9     98.5
    Highway   105 of 105  19:22     19:35   19:50        27.9    46.8     75.7

    """
  stderr = """
    Past storm  Readings  Models left
    march              7          105

    Kept 105 of 500 models.

    """
  with_two_branches(() => {
    write_storm(march, ",,88,,,,,", "0,0,15,62,70,41,,")
    expect run_command("forecast w new.csv --models 500") == CommandResult { stdout, stderr }
  })
}

test "a lost gauge's readings aren't a flood to fit" with scenarios {
  command = each("calibrate w", "forecast w new.csv")
  stderr = left_out("upper", "march")
    + "wadi: no gauge read a flood in any past storm, so there's nothing to test models against\n"
  with_two_branches(() => {
    write_storm(march, "0,22,88,88,,,,", ",,,,,,,")
    expect run_command("{command} --models 500") == CommandResult { exit_code: 1, stderr }
  })
}

// A gauge that read these flows, or stuck at some level, with any gaps at its start, middle and
// end.
fn any_cells(flows: Str) -> List<F64?> {
  most = sim.one_of([100.0, 100.0, 100.0, 60.0, 0.5, 0.0])
  (first, end) = (sim.one_of([0, 0, 1, 2]), sim.one_of([8, 7, 5, 4, 3, 3, 2, 1]))
  var cells = List<F64?>()
  for row, flow in flows.split(',').filter_map(cell => cell.to_float()) {
    cells.push(if first <= row < end and Sim.below(6) < 5 { min(flow, most) } else { none })
  }

  cells
}

fn written(cells: [F64?]) -> Text {
  cells.map(cell => if cell is some(flow) { "{flow}" } else { sim.one_of(["", "NA"]) }).join(",")
}

fn gauge_of(branch: Size, cells: [F64?]) -> Gauge {
  var readings = List<Reading>()
  for row, cell in cells {
    if cell is some(flow_m3_s) { readings.push(Reading { minute: 20 * row, flow_m3_s }) }
  }

  Gauge { branch, readings }
}

test "whatever the gaps, each lost gauge is named, and only the others rule models out" (_seed: u32)
    with scenarios {
  valley = wadi.read(two_branches)
  rainfall = samples.rain_of(valley, [(30, 30.0, 0.0), (110, 0.0, 0.0)])
  gauge_error = sim.one_of([0.5, 15.0, 22.0, 0.0])
  with_two_branches(() => {
    var kept = samples.first_models(40), notices = "", rows = List<Text>(), has_flood = false
    for name in ["april", "march"] {
      (upper, lower) = (any_cells(upper_flows), any_cells(lower_flows))
      write_storm(Shower { ..march, name }, written(upper), written(lower))

      var storm = fit.Storm { name, rain: rainfall, gauges: [] }
      for (branch, cells) in [(1, lower), (0, upper)] {
        if plain.is_lost(cells, gauge_error) {
          notices.add(left_out(valley.branches[branch].name, name))
        } else {
          storm.gauges.push(gauge_of(branch, cells))
        }
      }

      readings = storm.gauges.flat_map(gauge => gauge.readings)
      if readings.any(reading => reading.flow_m3_s > gauge_error) { has_flood = true }
      kept.retain(model => plain.worst_fit(valley, storm, model, gauge_error) >= 0.8)
      rows.push("{name} {readings.size} {kept.size}")
    }

    ran = run_command("calibrate w --models 40 --gauge-error {gauge_error}")
    expect ran.stderr.starts_with(notices)
    rest = ran.stderr.trim_prefix(notices).lines().map(line => line.words().list().join(" "))
    if has_flood and kept.size > 0 {
      expect rest[..3] == ["Past storm Readings Models left", rows[0], rows[1]]
      expect ran.stdout.lines()[1..].map(line => "{line.cut(',').0}")
        == kept.map(model => "{model.number}")
    } else {
      expect (ran.exit_code, ran.stdout) == (1, "")
      expect rest[0].starts_with(if has_flood { "wadi: no model fits" } else { "wadi: no gauge" })
    }
  })
}

test "by depth, a first storm with no readings keeps its row, and every model" with scenarios {
  stdout = """
    Rain from 19:00 on 2027-01-07 (UTC+04:00) to 19:30, and none after that.
    The soil is taken as dry at 19:00. Any earlier rain belongs in the file.
    Speed goes by depth, with a power of 0.00 to 0.79.

              Reached in  Arrival                   Peak m³/s
    Crossing      models  earliest  median  latest     lowest  median  highest
    Ford        90 of 90  19:05     19:07   19:10       232.0   282.4    381.3
    Highway     90 of 90  19:23     19:36   19:47       187.8   224.4    281.5

    """
  counts = """
    Past storm  Readings  Models left
    april              0          300
    may               24           90

    Kept 90 of 300 models.

    """
  (upper, notice) = each((unread, ""), ("0,14,,,,,,,,,,", left_out("upper", "april")))
  with_small_and_large_floods(() => {
    write_storm(april, upper, unread)
    write_file("new.csv", "{tonight},45")
    expect run_command("forecast w new.csv --models 300 --by-depth")
      == CommandResult { stdout, stderr: notice + counts }
  })
}

test "by depth, a storm with no readings between two others changes no fit" with scenarios {
  stdout = """
    model,soil_mm,soak_mm_h,hill_minutes,speed_m_s,bed_mm_h,speed_power,fit
    58,7.4375,5.876543,19.84,1.5816326,62.809917,0.38816568,0.890
    114,7.21875,4.9547324,23.68,1.6632653,89.256195,0.65325445,0.966
    190,7.953125,5.415638,12.064,1.4591837,64.613075,0.49740556,0.976

    """
  counts = """
    Past storm  Readings  Models left
    april             24            6
    june               0            6
    may               24            3

    Kept 3 of 200 models.

    """
  with_small_and_large_floods(() => {
    write_storm(Shower { ..may, name: "june" }, unread, unread)
    expect run_command("calibrate w --models 200 --by-depth --min-fit 0.85")
      == CommandResult { stdout, stderr: counts }
  })
}

test "by depth, a storm with no readings isn't blamed when no model fits" with scenarios {
  with_small_and_large_floods(() => {
    write_storm(april, unread, unread)
    write_file("w/storms/may/flow.csv", "time,upper,lower\n{at(30)},900,900\n")
    expect run_command("calibrate w --models 200 --by-depth")
      == refused(1, "no model fits: storm may ruled out the last 200, whose best fit was 0.518")
  })
}
