// Mistakes in a wadi's files, and which of several is reported.
import server/scenarios { run_command, write_file }
import /src/main {
  flow_file, hill_ranges, march, may, new_period, refused, tonight, two_outlets, unread,
  upper_flows, with_floods_of_one_speed, with_small_and_large_floods, with_two_branches, with_wadi,
  write_early_shower, write_storm, write_widths,
}
import /src/samples { at }

test "a mistake is reported with its file and line" with scenarios {
  with_wadi(() => {
    expect run_command("calibrate x") == refused(2, "x/branches.csv: no such file or folder")

    write_file("w/storms/march/flow.csv", flow_file("65", "-999"))
    expect run_command("calibrate w") == refused(
      2,
      "w/storms/march/flow.csv:3: mouth must be a number from 0 to 10000000, not \"-999\"",
    )
  })
}

test "of several mistakes in the storms, the first is reported" with scenarios {
  with_wadi(() => {
    write_file("w/storms/may/flow.csv", "")
    expect run_command("calibrate w") == refused(2, "w/storms/may/rain.csv: no such file or folder")

    write_file("w/storms/march/flow.csv", "mouth\n")
    expect run_command("calibrate w")
      == refused(2, "w/storms/march/flow.csv: there's no column named time")
  })
}

test "missing rain gives no forecast" with scenarios {
  with_wadi(() => {
    write_file("new.csv", "start,end,hill\n{new_period},\n")
    expect run_command("forecast w new.csv")
      == refused(2, "new.csv:2: the rain at hill is missing: give an estimate, or 0 if it was dry")
  })
}

test "rain that's missing from the last row isn't taken for dry weather" with scenarios {
  with_floods_of_one_speed(() => {
    write_file("new.csv", "{tonight},50\n2027-01-07T19:30:00+04:00,2027-01-07T20:00:00+04:00,\n")
    expect run_command("forecast w new.csv --models 300")
      == refused(2, "new.csv:3: the rain at hill is missing: give an estimate, or 0 if it was dry")
  })
}

test "a lost gauge's bad cell is still refused" with scenarios {
  with_two_branches(() => {
    write_storm(march, upper_flows, "0,-999,15,,,,,")
    expect run_command("calibrate w") == refused(
      2,
      "w/storms/march/flow.csv:3: lower must be a number from 0 to 10000000, not \"-999\"",
    )
  })
}

test "a power above 1 is refused" with scenarios {
  with_small_and_large_floods(() => {
    write_file("w/ranges.csv", "parameter,low,high\nspeed_power,0.5,1.1\n")
    expect run_command("calibrate w --models 200")
      == refused(2, "w/ranges.csv:2: high must be a number from 0.5 to 1, not \"1.1\"")
  })
}

test "a branch with no width is refused, but only when speed goes by depth" with scenarios {
  command = each("calibrate w --models 200", "forecast w new.csv --models 200")
  refusal = refused(2, "w/branches.csv:3: width_m must be above 0 when speed goes by depth")
  with_small_and_large_floods(() => {
    write_widths(15, 0)
    expect run_command("{command} --min-fit 0.1").exit_code == 0
    expect run_command("{command} --by-depth") == refusal

    write_file("w/ranges.csv", "{hill_ranges}speed_power,0,{each(0, 1)}")
    expect run_command(command) == refusal
  })
}

test "the first branch in the file with no width is named, but only after a storm's mistake"
    with scenarios {
  downstream_first = """
    name,flows_into,area_km2,length_km,width_m,rain_gauge
    lower,,0,5,0,hill
    upper,lower,20,3,0,hill
    """
  command = "calibrate w --models 200 --by-depth"
  with_small_and_large_floods(() => {
    write_file("w/branches.csv", downstream_first)
    expect run_command(command)
      == refused(2, "w/branches.csv:2: width_m must be above 0 when speed goes by depth")

    write_storm(may, "-999,283,175,79,37,18,9,5,3,2,1,1", "0,0,56,197,122,74,46,30,20,14,10,7")
    expect run_command(command) == refused(
      2,
      "w/storms/may/flow.csv:2: upper must be a number from 0 to 10000000, not \"-999\"",
    )
  })
}

test "a file or an option that's refused gets its one line, and no warnings" with scenarios {
  (command, broken) = each(
    ("calibrate w", "w/ranges.csv"),
    ("calibrate w", "w/storms/may/rain.csv"),
    ("calibrate w --by-depth", "unused.csv"),
    ("calibrate w --clear", "unused.csv"),
    ("forecast w new.csv", "w/crossings.csv"),
    ("forecast w new.csv", "new.csv"),
    ("forecast w new.csv --from 2027-01-07T18:59:00+04:00", "unused.csv"),
  )
  with_two_branches(() => {
    write_file("w/branches.csv", two_outlets)
    write_storm(march, upper_flows, "0,0,15,,,,,")
    write_storm(may, unread, unread)
    write_early_shower(30 * 1440)
    write_file(broken, "nonsense\n")
    ran = run_command(command)
    expect (ran.exit_code, ran.stdout) == (2, "")
    expect ran.stderr.starts_with("wadi: ") and ran.stderr.lines().size == 1
  })
}
