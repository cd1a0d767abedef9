// These tests run the real main on a simulated machine.
import sim
import server/scenarios { CommandResult, run_command, start_command, write_file }
import ./samples { any_wadi, at }

// 36 mm/h on 10 km² is 100 m³/s, once the flow is steady.
pub const branches = "name,flows_into,area_km2,length_km,width_m,rain_gauge\nmouth,,10,1,10,hill\n"
pub const past_rain = "start,end,hill\n2026-03-01T10:00:00+04:00,2026-03-01T12:00:00+04:00,72\n"
pub const new_period = "2027-01-07T23:50:00-03:30,2027-01-08T01:50:00-03:30"

// Only the soil's steady rate varies. The first three models have 18, 36 and 6 mm/h.
const ranges = """
  parameter,low,high
  soil_mm,0,0
  soak_mm_h,0,54
  hill_minutes,0,0
  speed_m_s,2,2
  bed_mm_h,0,0
  """

pub fn flow_file(first: Str, second: Str) -> Text {
  "time,mouth\n2026-03-01T11:30:00+04:00,{first}\n2026-03-01T12:00:00+04:00,{second}\n"
}

pub fn with_empty_disk(scene: fn()) { scenarios.run(main, autostart: false, scene) }

pub fn with_wadi(scene: fn()) {
  with_empty_disk(() => {
    write_file("w/branches.csv", branches)
    write_file("w/ranges.csv", ranges)
    write_file("w/storms/.DS_Store", "")
    write_file("w/storms/march/rain.csv", past_rain)
    write_file("w/storms/march/flow.csv", flow_file("65", ""))
    write_file(
      "w/crossings.csv",
      "name,branch,arrival_m3_s\nFord,mouth,1\nBridge,mouth,60\nDam,mouth,99\n",
    )
    write_file("new.csv", "start,end,hill\n{new_period},72\n")
    scene()
  })
}

pub fn refused(exit_code: u8, message: Str) -> CommandResult {
  CommandResult { exit_code, stderr: "wadi: {message}\n" }
}

test "an option that's out of range is refused" with scenarios {
  option = each("--models 0", "--min-fit 0", "--min-fit 1.1", "--min-fit NaN", "--gauge-error=-1")
  with_wadi(() => { expect run_command("calibrate w {option}").exit_code == 2 })
}

test "output that's lost is reported" with scenarios {
  with_wadi(() => {
    process = start_command("calibrate w --models 3")
    process.close_output()
    expect process.wait_for_exit(1m) == 3
  })
}

test "help is printed, or else reported as lost" with scenarios {
  command = each("--help", "-h", "help", "help forecast", "calibrate --help")
  with_wadi(() => {
    ran = run_command(command)
    expect (ran.exit_code, ran.stderr) == (0, "")
    expect ran.stdout.starts_with("usage: wadi ") and ran.stdout.ends_with("\n  -h, --help\n")

    process = start_command(command)
    process.close_output()
    expect process.wait_for_exit(1m) == 3
  })
}

// Reads a time such as "01:30+1d" as the minutes since the first midnight.
pub fn minutes_in(clock: Str) -> Int {
  (time_of_day, days) = clock.trim_suffix("d").cut('+')
  [hour, minute] = time_of_day.split(':').filter_map(part => part.to_int()) else panic("not a time")
  (days?.to_int() else 0) * 1440 + hour * 60 + minute
}

pub const upper_flows = "0,22,88,81,42,18,7,2"
pub const lower_flows = "0,0,15,62,70,41,16,4"

// A past storm whose rain all falls in its first half hour. Its gauges are read every `interval`
// minutes, from `first_minute` on.
pub data Shower { name: Text, depth_mm: Int, first_minute: Int, interval: Int }

pub const march = Shower { name: "march", depth_mm: 30, first_minute: 0, interval: 20 }
pub const april = Shower { name: "april", depth_mm: 14, first_minute: 15, interval: 15 }
pub const may = Shower { ..april, name: "may", depth_mm: 40 }

// `upper` and `lower` are each gauge's cells. The columns aren't in the order of the branches.
pub fn write_storm(shower: Shower, upper: Str, lower: Str) {
  var flows = "time,lower,upper\n", minute = 0
  lower_cells = lower.split(',').list()
  for row, cell in upper.split(',').list() {
    minute = shower.first_minute + row * shower.interval
    flows.add("{at(minute)},{lower_cells[row]},{cell}\n")
  }

  depths = "start,end,hill\n{at(0)},{at(30)},{shower.depth_mm}\n{at(30)},{at(minute)},0"
  write_file("w/storms/{shower.name}/rain.csv", depths)
  write_file("w/storms/{shower.name}/flow.csv", flows)
}

pub const two_branches = """
  name,flows_into,area_km2,length_km,width_m,rain_gauge
  upper,lower,20,3,15,hill
  lower,,0,3,40,hill
  """

pub fn with_two_branches(scene: fn()) {
  with_empty_disk(() => {
    write_file("w/branches.csv", two_branches)
    write_file("w/crossings.csv", "name,branch,arrival_m3_s\nFord,upper,2\nHighway,lower,5\n")
    write_storm(march, upper_flows, lower_flows)
    write_file("new.csv", "start,end,hill\n2027-01-07T19:00:00+04:00,2027-01-07T19:30:00+04:00,26")
    scene()
  })
}

pub fn left_out(gauge: Str, storm: Str) -> Text {
  "Left out {gauge} in {storm}: it was lost before its flow fell.\n"
}

pub const unread = ",,,,,,,,,,,"

pub fn write_widths(upper_m: Int, lower_m: Int) {
  write_file(
    "w/branches.csv",
    """
      name,flows_into,area_km2,length_km,width_m,rain_gauge
      upper,lower,20,3,{upper_m},hill
      lower,,0,5,{lower_m},hill
      """,
  )
}

pub const hill_ranges = "parameter,low,high\nsoil_mm,6,10\nsoak_mm_h,4,8\nhill_minutes,10,25\n"
pub const tonight = "start,end,hill\n2027-01-07T19:00:00+04:00,2027-01-07T19:30:00+04:00"

// No one speed fits both of these floods.
pub fn with_small_and_large_floods(scene: fn()) {
  with_empty_disk(() => {
    write_widths(15, 40)
    write_file("w/crossings.csv", "name,branch,arrival_m3_s\nFord,upper,2\nHighway,lower,5\n")
    write_file("w/ranges.csv", hill_ranges)
    write_storm(april, "0,14,36,22,12,6,4,2,1,1,0,0", "0,0,0,0,0,3,13,13,10,8,5,4")
    write_storm(may, "39,283,175,79,37,18,9,5,3,2,1,1", "0,0,56,197,122,74,46,30,20,14,10,7")
    write_file("new.csv", "{tonight},60")
    scene()
  })
}

pub fn with_floods_of_one_speed(scene: fn()) {
  with_small_and_large_floods(() => {
    write_storm(april, "0,16,31,27,16,7,3,1,0,0,0,0", "0,0,0,1,8,16,20,17,11,6,2,0")
    write_storm(may, "29,144,193,146,81,38,16,6,2,0,0,0", "0,0,4,31,82,127,135,109,72,40,19,7")
    scene()
  })
}

test "--by-depth fits both a small flood and a large one" with scenarios {
  stdout = """
    Rain from 19:00 on 2027-01-07 (UTC+04:00) to 19:30, and none after that.
    The soil is taken as dry at 19:00. Any earlier rain belongs in the file.
    Speed goes by depth, with a power of 0.26 to 0.77.

              Reached in  Arrival                   Peak m³/s
    Crossing      models  earliest  median  latest     lowest  median  highest
    Ford        31 of 31  19:05     19:06   19:07       341.1   436.7    541.5
    Highway     31 of 31  19:31     19:35   19:40       280.1   367.3    451.4

    """
  with_small_and_large_floods(() => {
    ran = run_command("forecast w new.csv --models 1000 --by-depth")
    expect (ran.exit_code, ran.stdout) == (0, stdout)
  })
}

test "by depth, calibrate lists each model's power" with scenarios {
  stdout = """
    model,soil_mm,soak_mm_h,hill_minutes,speed_m_s,bed_mm_h,speed_power,fit
    58,7.4375,5.876543,19.84,1.5816326,62.809917,0.38816568,0.890
    114,7.21875,4.9547324,23.68,1.6632653,89.256195,0.65325445,0.966
    190,7.953125,5.415638,12.064,1.4591837,64.613075,0.49740556,0.976
    199,9.546875,5.563786,24.664,2.0408163,29.902328,0.25598544,0.807

    """
  with_small_and_large_floods(() => {
    ran = run_command("calibrate w --models 200 --by-depth")
    expect (ran.exit_code, ran.stdout) == (0, stdout)
  })
}

test "a range for speed_power makes speed go by depth, without the option" with scenarios {
  stdout = """
    Rain from 19:00 on 2027-01-07 (UTC+04:00) to 19:30, and none after that.
    The soil is taken as dry at 19:00. Any earlier rain belongs in the file.
    Speed goes by depth, with a power of 1.00 to 1.00.

              Reached in  Arrival                   Peak m³/s
    Crossing      models  earliest  median  latest     lowest  median  highest
    Ford          1 of 1  19:06     19:06   19:06       462.5   462.5    462.5
    Highway       1 of 1  20:14     20:14   20:14       159.2   159.2    159.2

    So few models fit that these ranges are likely too narrow. Try more with --models.

    """
  with_small_and_large_floods(() => {
    write_widths(2, 150)
    write_storm(april, "0,35,35,16,8,4,2,1,1,1,0,0", "0,0,0,0,0,0,0,0,0,0,0,0")
    write_storm(may, "90,279,181,64,26,12,6,3,2,1,1,1", "0,0,0,0,0,0,5,40,57,52,43,35")
    write_file(
      "w/ranges.csv",
      """
        parameter,low,high
        soil_mm,8,8
        soak_mm_h,6,6
        hill_minutes,15,15
        speed_m_s,0.5,0.5
        bed_mm_h,40,40
        speed_power,1,1
        """,
    )
    ran = run_command("forecast w new.csv --models 1")
    expect (ran.exit_code, ran.stdout) == (0, stdout)
  })
}

test "with a power of 0, the answers are those of a run that doesn't go by depth" with scenarios {
  stdout = """
    Rain from 19:00 on 2027-01-07 (UTC+04:00) to 19:30, and none after that.
    The soil is taken as dry at 19:00. Any earlier rain belongs in the file.
    Speed goes by depth, with a power of 0.00 to 0.00.

              Reached in  Arrival                   Peak m³/s
    Crossing      models  earliest  median  latest     lowest  median  highest
    Ford        37 of 37  19:04     19:05   19:06       251.2   298.9    351.1
    Highway     37 of 37  19:33     19:38   19:50       186.2   219.2    246.7

    """
  with_floods_of_one_speed(() => {
    write_file("new.csv", "{tonight},58")
    steady = run_command("forecast w new.csv --models 300")
    cleared = run_command("forecast w new.csv --models 300 --clear").stdout.lines()
    listed = run_command("calibrate w --models 300").stdout.lines()

    write_file("w/ranges.csv", "{hill_ranges}speed_power,0,0")
    ran = run_command("forecast w new.csv --models 300 --by-depth")
    expect (ran.exit_code, ran.stdout) == (0, stdout)
    expect ran.stderr == steady.stderr
    expect stdout.lines()[3..] == steady.stdout.lines()[2..]
    expect run_command("forecast w new.csv --models 300 --clear").stdout.lines()[3..]
      == cleared[2..]
    expect run_command("calibrate w --models 300").stdout.lines()[1..].map(line => "{line}")
      == listed[1..].map(line => {
        (values, worst_fit) = line.cut_last(',')
        "{values},0,{worst_fit else ""}"
      })
  })
}

test "by depth, --from, a lost gauge and a long row of rain work as before" with scenarios {
  stdout = """
    Rain from 07:00 on 2027-01-07 (UTC+04:00) to 20:30, and none after that.
    The soil is taken as dry at 07:00. Any earlier rain belongs in the file.
    Arrivals and peaks from 18:00 on.
    Speed goes by depth, with a power of 0.10 to 0.79.

              Reached in  Arrival                   Peak m³/s
    Crossing      models  earliest  median  latest     lowest  median  highest
    Ford        29 of 29  19:06     19:10   19:13        42.4    54.5     64.0
    Highway     29 of 29  19:59     20:17   20:29        34.3    47.1     60.7

    The rain from 19:00 to 20:30 is spread evenly, which can hide a flood. Give it in rows of an hour or less.

    """
  with_small_and_large_floods(() => {
    write_storm(may, "39,283,175,79,37,18,9,5,3,2,1,1", "0,0,,,,,,,,,,")
    write_file(
      "new.csv",
      """
        start,end,hill
        2027-01-07T07:00:00+04:00,2027-01-07T07:30:00+04:00,50
        2027-01-07T07:30:00+04:00,2027-01-07T19:00:00+04:00,0
        2027-01-07T19:00:00+04:00,2027-01-07T20:30:00+04:00,24
        """,
    )
    ran = run_command("forecast w new.csv --models 500 --by-depth --from 2027-01-07T18:00:00+04:00")
    expect (ran.exit_code, ran.stdout) == (0, stdout)
    expect ran.stderr.starts_with(left_out("lower", "may"))
  })
}

// Upstream first, the outlets would be side and then lower.
pub const two_outlets = "{two_branches}\nside, ,1,1,0,hill"

// Begins May's rain with 2 mm in an hour, and then so many dry minutes.
pub fn write_early_shower(dry_minutes: Int) {
  write_file(
    "w/storms/may/rain.csv",
    """
      start,end,hill
      {at(-dry_minutes - 60)},{at(-dry_minutes)},2
      {at(-dry_minutes)},{at(0)},0
      {at(0)},{at(30)},40
      {at(30)},{at(180)},0
      """,
  )
}
