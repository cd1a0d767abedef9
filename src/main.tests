// The wadis and helpers that the tests in commands/ share. Those run the real main on a simulated
// machine, and have a file for each subject.
import server/scenarios { CommandResult, write_file }
import ./samples { at }

pub fn with_empty_disk(scene: fn()) { scenarios.run(main, autostart: false, scene) }

// 36 mm/h on 10 km² is 100 m³/s, once the flow is steady.
pub const branches = "name,flows_into,area_km2,length_km,width_m,rain_gauge\nmouth,,10,1,10,hill\n"
pub const past_rain = "start,end,hill\n2026-03-01T10:00:00+04:00,2026-03-01T12:00:00+04:00,72\n"
pub const new_period = "2027-01-07T23:50:00-03:30,2027-01-08T01:50:00-03:30"

// Only the soil's steady rate varies. The first three models have 18, 36 and 6 mm/h.
const ranges = """
  parameter,low,high
  soil_mm,0,0
  soak_mm_h,0,54
  hill_minutes,0,0
  speed_m_s,2,2
  bed_mm_h,0,0
  """

pub fn flow_file(first: Str, second: Str) -> Text {
  "time,mouth\n2026-03-01T11:30:00+04:00,{first}\n2026-03-01T12:00:00+04:00,{second}\n"
}

pub fn with_wadi(scene: fn()) {
  with_empty_disk(() => {
    write_file("w/branches.csv", branches)
    write_file("w/ranges.csv", ranges)
    write_file("w/storms/.DS_Store", "")
    write_file("w/storms/march/rain.csv", past_rain)
    write_file("w/storms/march/flow.csv", flow_file("65", ""))
    write_file(
      "w/crossings.csv",
      "name,branch,arrival_m3_s\nFord,mouth,1\nBridge,mouth,60\nDam,mouth,99\n",
    )
    write_file("new.csv", "start,end,hill\n{new_period},72\n")
    scene()
  })
}

// A past storm whose rain all falls in its first half hour. Its gauges are read every `interval`
// minutes, from `first_minute` on.
pub data Shower { name: Text, depth_mm: Int, first_minute: Int, interval: Int }

pub const march = Shower { name: "march", depth_mm: 30, first_minute: 0, interval: 20 }
pub const april = Shower { name: "april", depth_mm: 14, first_minute: 15, interval: 15 }
pub const may = Shower { ..april, name: "may", depth_mm: 40 }

// The cells of a gauge that has no readings in April's storm, or in May's.
pub const unread = ",,,,,,,,,,,"

// `upper` and `lower` are each gauge's cells. The columns aren't in the order of the branches.
pub fn write_storm(shower: Shower, upper: Str, lower: Str) {
  var flows = "time,lower,upper\n", minute = 0
  lower_cells = lower.split(',').list()
  for row, cell in upper.split(',').list() {
    minute = shower.first_minute + row * shower.interval
    flows.add("{at(minute)},{lower_cells[row]},{cell}\n")
  }

  depths = "start,end,hill\n{at(0)},{at(30)},{shower.depth_mm}\n{at(30)},{at(minute)},0"
  write_file("w/storms/{shower.name}/rain.csv", depths)
  write_file("w/storms/{shower.name}/flow.csv", flows)
}

// What the two gauges read in March's storm.
pub const upper_flows = "0,22,88,81,42,18,7,2"
pub const lower_flows = "0,0,15,62,70,41,16,4"

pub const two_branches = """
  name,flows_into,area_km2,length_km,width_m,rain_gauge
  upper,lower,20,3,15,hill
  lower,,0,3,40,hill
  """

// Upstream first, the outlets would be side and then lower.
pub const two_outlets = "{two_branches}\nside, ,1,1,0,hill"

pub fn with_two_branches(scene: fn()) {
  with_empty_disk(() => {
    write_file("w/branches.csv", two_branches)
    write_file("w/crossings.csv", "name,branch,arrival_m3_s\nFord,upper,2\nHighway,lower,5\n")
    write_storm(march, upper_flows, lower_flows)
    write_file("new.csv", "start,end,hill\n2027-01-07T19:00:00+04:00,2027-01-07T19:30:00+04:00,26")
    scene()
  })
}

pub fn write_widths(upper_m: Int, lower_m: Int) {
  write_file(
    "w/branches.csv",
    """
      name,flows_into,area_km2,length_km,width_m,rain_gauge
      upper,lower,20,3,{upper_m},hill
      lower,,0,5,{lower_m},hill
      """,
  )
}

pub const hill_ranges = "parameter,low,high\nsoil_mm,6,10\nsoak_mm_h,4,8\nhill_minutes,10,25\n"
pub const tonight = "start,end,hill\n2027-01-07T19:00:00+04:00,2027-01-07T19:30:00+04:00"

// No one speed fits both of these floods.
pub fn with_small_and_large_floods(scene: fn()) {
  with_empty_disk(() => {
    write_widths(15, 40)
    write_file("w/crossings.csv", "name,branch,arrival_m3_s\nFord,upper,2\nHighway,lower,5\n")
    write_file("w/ranges.csv", hill_ranges)
    write_storm(april, "0,14,36,22,12,6,4,2,1,1,0,0", "0,0,0,0,0,3,13,13,10,8,5,4")
    write_storm(may, "39,283,175,79,37,18,9,5,3,2,1,1", "0,0,56,197,122,74,46,30,20,14,10,7")
    write_file("new.csv", "{tonight},60")
    scene()
  })
}

pub fn with_floods_of_one_speed(scene: fn()) {
  with_small_and_large_floods(() => {
    write_storm(april, "0,16,31,27,16,7,3,1,0,0,0,0", "0,0,0,1,8,16,20,17,11,6,2,0")
    write_storm(may, "29,144,193,146,81,38,16,6,2,0,0,0", "0,0,4,31,82,127,135,109,72,40,19,7")
    scene()
  })
}

// Begins May's rain with 2 mm in an hour, and then so many dry minutes.
pub fn write_early_shower(dry_minutes: Int) {
  write_file(
    "w/storms/may/rain.csv",
    """
      start,end,hill
      {at(-dry_minutes - 60)},{at(-dry_minutes)},2
      {at(-dry_minutes)},{at(0)},0
      {at(0)},{at(30)},40
      {at(30)},{at(180)},0
      """,
  )
}

pub fn refused(exit_code: u8, message: Str) -> CommandResult {
  CommandResult { exit_code, stderr: "wadi: {message}\n" }
}

pub fn left_out(gauge: Str, storm_name: Str) -> Text {
  "Left out {gauge} in {storm_name}: it was lost before its flow fell.\n"
}

// Reads a time such as "01:30+1d" as the minutes since the first midnight.
pub fn minutes_in(clock: Str) -> Int {
  (time_of_day, days) = clock.trim_suffix("d").cut('+')
  [hour, minute] = time_of_day.split(':').filter_map(part => part.to_int()) else panic("not a time")
  (days?.to_int() else 0) * 1440 + hour * 60 + minute
}
