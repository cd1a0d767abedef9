// Forecasts with --from.
import server/scenarios { run_command, write_file }
import /src/main {
  march, refused, tonight, with_floods_of_one_speed, with_two_branches, write_storm,
}
import /src/samples { at }

test "--from gives tonight's arrival, on the ground that this morning's flood left wet"
    with scenarios {
  rainfall = """
    start,end,hill
    2027-01-07T07:00:00+04:00,2027-01-07T07:30:00+04:00,34
    2027-01-07T07:30:00+04:00,2027-01-07T19:00:00+04:00,0
    2027-01-07T19:00:00+04:00,2027-01-07T19:30:00+04:00,14
    """
  stdout = """
    Rain from 07:00 on 2027-01-07 (UTC+04:00) to 19:30, and none after that.
    The soil is taken as dry at 07:00. Any earlier rain belongs in the file.
    Arrivals and peaks from 18:00 on.

              Reached in  Arrival                   Peak m³/s
    Crossing      models  earliest  median  latest     lowest  median  highest
    Ford        87 of 94  19:02     19:06   19:28         0.0    32.1    102.7
    Highway     75 of 94  19:17     19:31   20:05         0.0    25.7     88.3

    """
  with_two_branches(() => {
    write_file("new.csv", rainfall)
    expect run_command("forecast w new.csv --models 500 --from 2027-01-07T14:00:00+00:00").stdout
      == stdout
  })
}

test "a road that's still flooded at --from, after the rain, has that as its arrival"
    with scenarios {
  stdout = """
    Rain from 23:00 on 2027-01-07 (UTC+04:00) to 23:30, and none after that.
    The soil is taken as dry at 23:00. Any earlier rain belongs in the file.
    Arrivals and peaks from 00:20+1d on.

              Reached in  Arrival                       Peak m³/s
    Crossing      models  earliest  median    latest       lowest  median  highest
    Ford        94 of 94  00:20+1d  00:20+1d  00:20+1d        6.7    24.9     48.8
    Highway     94 of 94  00:20+1d  00:20+1d  00:20+1d       19.8    39.3     78.5

    """
  with_two_branches(() => {
    write_file("new.csv", "start,end,hill\n2027-01-07T23:00:00+04:00,2027-01-07T23:30:00+04:00,26")
    expect run_command("forecast w new.csv --models 500 --from 2027-01-08T00:20:00+04:00").stdout
      == stdout
  })
}

test "--from may be as early as the rain file's start, or any time later" with scenarios {
  command = "forecast w new.csv --models 200"
  with_two_branches(() => {
    expect run_command("{command} --from 2027-01-07T15:00:00Z").stdout
      == run_command(command).stdout
        .replace("file.\n", "file.\nArrivals and peaks from 19:00 on.\n")

    lines = run_command("{command} --from 9999-12-31T23:59:00+04:00").stdout.lines()
    expect lines[2] == "Arrivals and peaks from 23:59+2912071d on."
    expect lines[7].words().list().join(" ") == "Highway 0 of 41 - - - 0.0 0.0 0.0"
  })
}

test "a --from with its day and month swapped has the flooded roads named" with scenarios {
  stdout = """
    Rain from 19:00 on 2027-01-07 (UTC+04:00) to 19:30, and none after that.
    The soil is taken as dry at 19:00. Any earlier rain belongs in the file.
    Arrivals and peaks from 19:00+175d on.

              Reached in  Arrival                   Peak m³/s
    Crossing      models  earliest  median  latest     lowest  median  highest
    Ford         0 of 37  -         -       -             0.0     0.0      0.0
    Highway      0 of 37  -         -       -             0.0     0.0      0.0

    Flooded only before 19:00+175d: Ford, Highway.

    """
  command = "forecast w new.csv --models 300 --from 2027-07-01T19:00:00+04:00"
  with_floods_of_one_speed(() => {
    write_file("new.csv", "{tonight},50")
    ran = run_command(command)
    expect (ran.exit_code, ran.stdout) == (0, stdout)

    // Each has the name that the table shows, in the table's order.
    write_file("w/crossings.csv", "name,branch,arrival_m3_s\n\"Z\nZ\",lower,5\nA\tA,upper,2\n")
    expect run_command(command).stdout.ends_with("+175d: Z�Z, A�A.\n")
  })
}

test "roads that flood only before --from come ahead of the other warnings" with scenarios {
  stdout = """
    Rain from 19:00 on 2027-01-07 (UTC+04:00) to 20:30, and none after that.
    The soil is taken as dry at 19:00. Any earlier rain belongs in the file.
    Arrivals and peaks from 23:00 on.

              Reached in  Arrival                   Peak m³/s
    Crossing      models  earliest  median  latest     lowest  median  highest
    Ford         0 of 13  -         -       -             0.0     0.0      0.0
    Highway      0 of 13  -         -       -             0.0     0.0      0.0

    Flooded only before 23:00: Ford.

    So few models fit that these ranges are likely too narrow. Try more with --models.

    The rain from 19:00 to 20:30 is spread evenly, which can hide a flood. Give it in rows of an hour or less.

    """
  with_floods_of_one_speed(() => {
    write_file("new.csv", "start,end,hill\n2027-01-07T19:00:00+04:00,2027-01-07T20:30:00+04:00,10")
    ran = run_command("forecast w new.csv --models 100 --from 2027-01-07T23:00:00+04:00")
    expect (ran.exit_code, ran.stdout) == (0, stdout)
  })
}

test "a --from that's too early or given to calibrate is refused, before any model is tried"
    with scenarios {
  with_two_branches(() => {
    write_storm(march, "0,22,,,,,,", ",,,,,,,")
    expect run_command("forecast w new.csv --models 500 --from 2027-01-07T18:59:00+04:00")
      == refused(2, "--from is before the rain file starts, at 2027-01-07T19:00:00+04:00")
    expect run_command("calibrate w --from 2027-01-07T19:00:00+04:00")
      == refused(2, "--from is only for forecast (see --help)")
  })
}

test "a --from that's badly written is refused" with scenarios {
  from =
    each("", "19:00", "2027-01-07T19:00:00", "2027-01-07T19:00:30Z", "2027-01-07T19:00:00.0001Z")
  with_two_branches(() => {
    expect run_command("forecast w new.csv --from={from}") == refused(
      2,
      "--from must be a time on a whole minute, such as 2027-01-07T14:30:00+04:00 (see --help)",
    )
  })
}
