// Speed that goes by depth.
import server/scenarios { run_command, write_file }
import /src/main {
  april, hill_ranges, left_out, may, tonight, with_floods_of_one_speed, with_small_and_large_floods,
  write_storm, write_widths,
}

test "--by-depth fits both a small flood and a large one" with scenarios {
  stdout = """
    Rain from 19:00 on 2027-01-07 (UTC+04:00) to 19:30, and none after that.
    The soil is taken as dry at 19:00. Any earlier rain belongs in the file.
    Speed goes by depth, with a power of 0.26 to 0.77.

              Reached in  Arrival                   Peak m³/s
    Crossing      models  earliest  median  latest     lowest  median  highest
    Ford        31 of 31  19:05     19:06   19:07       341.1   436.7    541.5
    Highway     31 of 31  19:31     19:35   19:40       280.1   367.3    451.4

    """
  with_small_and_large_floods(() => {
    ran = run_command("forecast w new.csv --models 1000 --by-depth")
    expect (ran.exit_code, ran.stdout) == (0, stdout)
  })
}

test "by depth, calibrate lists each model's power" with scenarios {
  stdout = """
    model,soil_mm,soak_mm_h,hill_minutes,speed_m_s,bed_mm_h,speed_power,fit
    58,7.4375,5.876543,19.84,1.5816326,62.809917,0.38816568,0.890
    114,7.21875,4.9547324,23.68,1.6632653,89.256195,0.65325445,0.966
    190,7.953125,5.415638,12.064,1.4591837,64.613075,0.49740556,0.976
    199,9.546875,5.563786,24.664,2.0408163,29.902328,0.25598544,0.807

    """
  with_small_and_large_floods(() => {
    ran = run_command("calibrate w --models 200 --by-depth")
    expect (ran.exit_code, ran.stdout) == (0, stdout)
  })
}

test "a range for speed_power makes speed go by depth, without the option" with scenarios {
  stdout = """
    Rain from 19:00 on 2027-01-07 (UTC+04:00) to 19:30, and none after that.
    The soil is taken as dry at 19:00. Any earlier rain belongs in the file.
    Speed goes by depth, with a power of 1.00 to 1.00.

              Reached in  Arrival                   Peak m³/s
    Crossing      models  earliest  median  latest     lowest  median  highest
    Ford          1 of 1  19:06     19:06   19:06       462.5   462.5    462.5
    Highway       1 of 1  20:14     20:14   20:14       159.2   159.2    159.2

    So few models fit that these ranges are likely too narrow. Try more with --models.

    """
  with_small_and_large_floods(() => {
    write_widths(2, 150)
    write_storm(april, "0,35,35,16,8,4,2,1,1,1,0,0", "0,0,0,0,0,0,0,0,0,0,0,0")
    write_storm(may, "90,279,181,64,26,12,6,3,2,1,1,1", "0,0,0,0,0,0,5,40,57,52,43,35")
    write_file(
      "w/ranges.csv",
      """
        parameter,low,high
        soil_mm,8,8
        soak_mm_h,6,6
        hill_minutes,15,15
        speed_m_s,0.5,0.5
        bed_mm_h,40,40
        speed_power,1,1
        """,
    )
    ran = run_command("forecast w new.csv --models 1")
    expect (ran.exit_code, ran.stdout) == (0, stdout)
  })
}

test "with a power of 0, the answers are those of a run that doesn't go by depth" with scenarios {
  stdout = """
    Rain from 19:00 on 2027-01-07 (UTC+04:00) to 19:30, and none after that.
    The soil is taken as dry at 19:00. Any earlier rain belongs in the file.
    Speed goes by depth, with a power of 0.00 to 0.00.

              Reached in  Arrival                   Peak m³/s
    Crossing      models  earliest  median  latest     lowest  median  highest
    Ford        37 of 37  19:04     19:05   19:06       251.2   298.9    351.1
    Highway     37 of 37  19:33     19:38   19:50       186.2   219.2    246.7

    """
  with_floods_of_one_speed(() => {
    write_file("new.csv", "{tonight},58")
    steady = run_command("forecast w new.csv --models 300")
    cleared = run_command("forecast w new.csv --models 300 --clear").stdout.lines()
    listed = run_command("calibrate w --models 300").stdout.lines()

    write_file("w/ranges.csv", "{hill_ranges}speed_power,0,0")
    ran = run_command("forecast w new.csv --models 300 --by-depth")
    expect (ran.exit_code, ran.stdout) == (0, stdout)
    expect ran.stderr == steady.stderr
    expect stdout.lines()[3..] == steady.stdout.lines()[2..]
    expect run_command("forecast w new.csv --models 300 --clear").stdout.lines()[3..]
      == cleared[2..]
    expect run_command("calibrate w --models 300").stdout.lines()[1..].map(line => "{line}")
      == listed[1..].map(line => {
        (values, worst_fit) = line.cut_last(',')
        "{values},0,{worst_fit else ""}"
      })
  })
}

test "by depth, --from, a lost gauge and a long row of rain work as before" with scenarios {
  stdout = """
    Rain from 07:00 on 2027-01-07 (UTC+04:00) to 20:30, and none after that.
    The soil is taken as dry at 07:00. Any earlier rain belongs in the file.
    Arrivals and peaks from 18:00 on.
    Speed goes by depth, with a power of 0.10 to 0.79.

              Reached in  Arrival                   Peak m³/s
    Crossing      models  earliest  median  latest     lowest  median  highest
    Ford        29 of 29  19:06     19:10   19:13        42.4    54.5     64.0
    Highway     29 of 29  19:59     20:17   20:29        34.3    47.1     60.7

    The rain from 19:00 to 20:30 is spread evenly, which can hide a flood. Give it in rows of an hour or less.

    """
  with_small_and_large_floods(() => {
    write_storm(may, "39,283,175,79,37,18,9,5,3,2,1,1", "0,0,,,,,,,,,,")
    write_file(
      "new.csv",
      """
        start,end,hill
        2027-01-07T07:00:00+04:00,2027-01-07T07:30:00+04:00,50
        2027-01-07T07:30:00+04:00,2027-01-07T19:00:00+04:00,0
        2027-01-07T19:00:00+04:00,2027-01-07T20:30:00+04:00,24
        """,
    )
    ran = run_command("forecast w new.csv --models 500 --by-depth --from 2027-01-07T18:00:00+04:00")
    expect (ran.exit_code, ran.stdout) == (0, stdout)
    expect ran.stderr.starts_with(left_out("lower", "may"))
  })
}
