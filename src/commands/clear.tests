// Forecasts with --clear.
import server/scenarios { CommandResult, run_command, write_file }
import /src/main { refused, tonight, with_floods_of_one_speed, with_small_and_large_floods }

test "--clear adds three columns, and changes nothing else" with scenarios {
  stdout = """
    Rain from 19:00 on 2027-01-07 (UTC+04:00) to 19:30, and none after that.
    The soil is taken as dry at 19:00. Any earlier rain belongs in the file.

              Reached in  Arrival                   Clear                     Peak m³/s
    Crossing      models  earliest  median  latest  earliest  median  latest     lowest  median  highest
    Ford        37 of 37  19:05     19:06   19:07   20:59     21:23   21:52       209.5   249.5    294.8
    Highway     37 of 37  19:35     19:40   19:52   21:41     22:08   22:39       154.7   183.1    205.0

    """
  without = """
    Rain from 19:00 on 2027-01-07 (UTC+04:00) to 19:30, and none after that.
    The soil is taken as dry at 19:00. Any earlier rain belongs in the file.

              Reached in  Arrival                   Peak m³/s
    Crossing      models  earliest  median  latest     lowest  median  highest
    Ford        37 of 37  19:05     19:06   19:07       209.5   249.5    294.8
    Highway     37 of 37  19:35     19:40   19:52       154.7   183.1    205.0

    """
  with_floods_of_one_speed(() => {
    write_file("new.csv", "{tonight},50")
    ran = run_command("forecast w new.csv --models 300 --clear")
    expect (ran.exit_code, ran.stdout) == (0, stdout)
    expect run_command("forecast w new.csv --models 300")
      == CommandResult { stdout: without, stderr: ran.stderr }
  })
}

test "clear times are among the models in which water arrives" with scenarios {
  stdout = """
    Rain from 19:00 on 2027-01-07 (UTC+04:00) to 19:30, and none after that.
    The soil is taken as dry at 19:00. Any earlier rain belongs in the file.

              Reached in  Arrival                   Clear                     Peak m³/s
    Crossing      models  earliest  median  latest  earliest  median  latest     lowest  median  highest
    Ford        37 of 37  19:19     19:22   19:29   20:30     20:42   21:01         9.6    21.9     31.1
    Highway     35 of 37  20:01     20:14   20:41   20:52     21:13   21:45         4.6    11.5     19.0

    """
  with_floods_of_one_speed(() => {
    write_file("new.csv", "{tonight},12")
    ran = run_command("forecast w new.csv --models 300 --clear")
    expect (ran.exit_code, ran.stdout) == (0, stdout)
  })
}

test "with two floods, --clear gives the end of the second, and no dry spell" with scenarios {
  rainfall = """
    {tonight},50
    2027-01-07T19:30:00+04:00,2027-01-08T05:30:00+04:00,0
    2027-01-08T05:30:00+04:00,2027-01-08T06:00:00+04:00,14
    """
  stdout = """
    Rain from 19:00 on 2027-01-07 (UTC+04:00) to 06:00+1d, and none after that.
    The soil is taken as dry at 19:00. Any earlier rain belongs in the file.

              Reached in  Arrival                   Clear                         Peak m³/s
    Crossing      models  earliest  median  latest  earliest  median    latest       lowest  median  highest
    Ford        13 of 13  19:05     19:06   19:07   07:15+1d  07:29+1d  07:47+1d      220.6   254.6    294.8
    Highway     13 of 13  19:35     19:40   19:49   07:52+1d  08:11+1d  08:38+1d      158.8   183.1    203.3

    So few models fit that these ranges are likely too narrow. Try more with --models.

    """
  with_floods_of_one_speed(() => {
    write_file("new.csv", rainfall)
    ran = run_command("forecast w new.csv --models 100 --clear")
    expect (ran.exit_code, ran.stdout) == (0, stdout)
  })
}

test "--clear works by depth, and marks the next day" with scenarios {
  stdout = """
    Rain from 21:30 on 2027-01-07 (UTC+04:00) to 22:00, and none after that.
    The soil is taken as dry at 21:30. Any earlier rain belongs in the file.
    Speed goes by depth, with a power of 0.26 to 0.77.

              Reached in  Arrival                   Clear                         Peak m³/s
    Crossing      models  earliest  median  latest  earliest  median    latest       lowest  median  highest
    Ford        31 of 31  21:35     21:36   21:37   23:34     00:09+1d  00:38+1d      341.1   436.7    541.5
    Highway     31 of 31  22:01     22:05   22:10   00:17+1d  00:48+1d  01:21+1d      280.1   367.3    451.4

    """
  with_small_and_large_floods(() => {
    write_file("new.csv", "start,end,hill\n2027-01-07T21:30:00+04:00,2027-01-07T22:00:00+04:00,60")
    ran = run_command("forecast w new.csv --models 1000 --by-depth --clear")
    expect (ran.exit_code, ran.stdout) == (0, stdout)
  })
}

test "with --from, a model whose road is already clear has no clear time" with scenarios {
  stdout = """
    Rain from 19:00 on 2027-01-07 (UTC+04:00) to 19:30, and none after that.
    The soil is taken as dry at 19:00. Any earlier rain belongs in the file.
    Arrivals and peaks from 21:52 on.

              Reached in  Arrival                   Clear                     Peak m³/s
    Crossing      models  earliest  median  latest  earliest  median  latest     lowest  median  highest
    Ford         0 of 37  -         -       -       -         -       -             0.0     0.0      2.0
    Highway     31 of 37  21:52     21:52   21:52   21:53     22:11   22:39         0.3    12.7     45.8

    Flooded only before 21:52: Ford.

    """
  with_floods_of_one_speed(() => {
    write_file("new.csv", "{tonight},50")
    ran = run_command("forecast w new.csv --models 300 --clear --from 2027-01-07T21:52:00+04:00")
    expect (ran.exit_code, ran.stdout) == (0, stdout)
  })
}

test "--clear leaves the warnings below the table" with scenarios {
  stdout = """
    Rain from 19:00 on 2027-01-07 (UTC+04:00) to 20:30, and none after that.
    The soil is taken as dry at 19:00. Any earlier rain belongs in the file.

              Reached in  Arrival                   Clear                     Peak m³/s
    Crossing      models  earliest  median  latest  earliest  median  latest     lowest  median  highest
    Ford          1 of 1  19:19     19:19   19:19   22:00     22:00   22:00       125.9   125.9    125.9
    Highway       1 of 1  20:04     20:04   20:04   22:48     22:48   22:48       106.7   106.7    106.7

    So few models fit that these ranges are likely too narrow. Try more with --models.

    The rain from 19:00 to 20:30 is spread evenly, which can hide a flood. Give it in rows of an hour or less.

    """
  with_floods_of_one_speed(() => {
    write_file(
      "w/ranges.csv",
      """
        parameter,low,high
        soil_mm,8,8
        soak_mm_h,6,6
        hill_minutes,15,15
        speed_m_s,1.5,1.5
        bed_mm_h,40,40
        """,
    )
    write_file("new.csv", "start,end,hill\n2027-01-07T19:00:00+04:00,2027-01-07T20:30:00+04:00,45")
    ran = run_command("forecast w new.csv --models 1 --clear")
    expect (ran.exit_code, ran.stdout) == (0, stdout)
  })
}

test "calibrate refuses --clear" with scenarios {
  with_floods_of_one_speed(() => {
    expect run_command("calibrate w --models 300 --clear")
      == refused(2, "--clear is only for forecast (see --help)")
  })
}
