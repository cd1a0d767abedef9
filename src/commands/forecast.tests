// A forecast's table, and what it says of the new rain.
import sim
import server/scenarios { run_command, write_file }
import /src/main {
  branches, hill_ranges, minutes_in, past_rain, with_empty_disk, with_floods_of_one_speed,
  with_two_branches, with_wadi,
}
import /src/samples { at, rain_file }

test "forecast gives ranges at each crossing, in the rain file's local time" with scenarios {
  // The two models level off at 50 and 83.3 m³/s.
  stdout = """
    Rain from 23:50 on 2027-01-07 (UTC-03:30) to 01:50+1d, and none after that.
    The soil is taken as dry at 23:50. Any earlier rain belongs in the file.

              Reached in  Arrival                   Peak m³/s
    Crossing      models  earliest  median  latest     lowest  median  highest
    Ford          2 of 2  23:50     23:50   23:50        50.0    50.0     83.3
    Bridge        1 of 2  23:58     23:58   23:58        50.0    50.0     83.3
    Dam           0 of 2  -         -       -            50.0    50.0     83.3

    So few models fit that these ranges are likely too narrow. Try more with --models.

    The rain from 23:50 to 01:50+1d is spread evenly, which can hide a flood. Give it in rows of an hour or less.

    """
  with_wadi(() => {
    expect run_command("forecast w new.csv --models 3").stdout == stdout
  })
}

test "each fork gets its own gauge's rain, whatever the order of the rows and columns"
    with scenarios {
  forks = """
    name,flows_into,area_km2,length_km,width_m,rain_gauge
    lower,,0,5,40,hill
    east,lower,12,2.2,10,coast
    upper,lower,20,3,15,hill
    """
  lower = "0,0,3,27,NA,123,131,105,67,37,17,6".split(',').list()
  east = [5, 48, 62, 39, 18, 7, 3, 1, 0, 0, 0, 0]
  readings = List.filled_by(12, row => "{at(15 * row + 15)},{lower[row]},{east[row]}\n")
  stdout = """
    Rain from 23:20 on 2027-01-07 (UTC-03:30) to 23:40, and none after that.
    The soil is taken as dry at 23:20. Any earlier rain belongs in the file.

                Reached in  Arrival                       Clear                         Peak m³/s
    Crossing        models  earliest  median    latest    earliest  median    latest       lowest  median  highest
    Highway     100 of 100  23:51     00:03+1d  00:19+1d  01:26+1d  01:51+1d  02:36+1d       52.3    73.6     91.5
    Ford          0 of 100  -         -         -         -         -         -               0.0     0.0      0.0
    East track  100 of 100  23:25     23:26     23:28     00:48+1d  01:17+1d  01:43+1d       87.7   113.7    150.4

    """
  with_empty_disk(() => {
    write_file("w/branches.csv", forks)
    write_file("w/ranges.csv", hill_ranges)
    write_file(
      "w/crossings.csv",
      "name,branch,arrival_m3_s\nHighway,lower,5\nFord,upper,2\nEast track,east,2\n",
    )
    write_file("w/storms/april/rain.csv", rain_file([(30, 30.0, 24.0), (150, 0.0, 0.0)]))
    write_file("w/storms/april/flow.csv", "time,lower,east\n{readings.join("")}")
    write_file(
      "new.csv",
      "start,end,coast,hill\n2027-01-07T23:20:00-03:30,2027-01-07T23:40:00-03:30,35,0\n",
    )
    ran = run_command("forecast w new.csv --models 400 --clear")
    expect (ran.exit_code, ran.stdout) == (0, stdout)
  })
}

test "the soil is taken as dry when the rain file starts, so the morning's rain counts"
    with scenarios {
  rainfall = """
    start,end,hill
    2027-01-07T07:00:00+04:00,2027-01-07T08:00:00+04:00,2
    2027-01-07T08:00:00+04:00,2027-01-07T09:00:00+04:00,2
    2027-01-07T09:00:00+04:00,2027-01-07T10:00:00+04:00,2
    2027-01-07T10:00:00+04:00,2027-01-07T11:00:00+04:00,2
    2027-01-07T11:00:00+04:00,2027-01-07T19:00:00+04:00,0
    2027-01-07T19:00:00+04:00,2027-01-07T19:15:00+04:00,9
    """
  stdout = """
    Rain from 07:00 on 2027-01-07 (UTC+04:00) to 19:15, and none after that.
    The soil is taken as dry at 07:00. Any earlier rain belongs in the file.

              Reached in  Arrival                   Peak m³/s
    Crossing      models  earliest  median  latest     lowest  median  highest
    Ford        37 of 37  19:02     19:03   19:06        36.6    47.2     57.7
    Highway     37 of 37  19:39     19:46   20:06        20.9    31.3     38.7

    """
  with_floods_of_one_speed(() => {
    write_file("new.csv", rainfall)
    ran = run_command("forecast w new.csv --models 300")
    expect (ran.exit_code, ran.stdout) == (0, stdout)
  })
}

test "the first row of new rain that lasts over an hour gets a warning" with scenarios {
  rainfall = """
    start,end,hill
    2027-01-07T22:00:00+04:00,2027-01-07T23:00:00+04:00,30
    2027-01-07T23:00:00+04:00,2027-01-08T00:01:00+04:00,12
    2027-01-08T00:01:00+04:00,2027-01-08T02:01:00+04:00,2
    """
  stdout = """
    Rain from 22:00 on 2027-01-07 (UTC+04:00) to 02:01+1d, and none after that.
    The soil is taken as dry at 22:00. Any earlier rain belongs in the file.

              Reached in  Arrival                   Peak m³/s
    Crossing      models  earliest  median  latest     lowest  median  highest
    Ford        41 of 41  22:08     22:27   22:44        10.8    45.1    105.5
    Highway     41 of 41  22:32     22:52   23:19         5.7    37.2     95.7

    The rain from 23:00 to 00:01+1d is spread evenly, which can hide a flood. Give it in rows of an hour or less.

    """
  with_two_branches(() => {
    write_file("new.csv", rainfall)
    ran = run_command("forecast w new.csv --models 200")
    expect (ran.exit_code, ran.stdout) == (0, stdout)
  })
}

test "whatever its rows, new rain is never spread over more than an hour without a warning" (
  _seed: u32,
) with scenarios {
  // No branch uses the gauge named "coast".
  var text = "start,end,coast,hill,plain\n", start = 1380, long_rows = List<(Int, Int)>()
  for _ in 0..1 + Sim.below(4) {
    end = start + sim.one_of([61, 60, 1, 360])
    depths = List.filled_by(3, _ => sim.one_of([0.0, 0.0, 26.0, 1e-50]))
    text.add("{at(start)},{at(end)},{depths[0]},{depths[1]},{depths[2]}\n")
    if end - start > 60 and depths[1] + depths[2] > 0.0 { long_rows.push((start, end)) }
    start = end
  }

  option = if Sim.below(2) == 0 { "" } else { " --from {at(start)}" }
  with_wadi(() => {
    write_file("w/branches.csv", "{branches}side,,1,1,10,plain\n")
    write_file(
      "w/storms/march/rain.csv",
      past_rain.replace("hill", "hill,plain").replace("72", "72,72"),
    )
    write_file("new.csv", text)
    ran = run_command("forecast w new.csv --models 3{option}")
    warnings = ran.stdout.lines().filter(line => line.contains("spread evenly"))
    named = warnings.map(line => {
      [_, _, "from", first, "to", last, ..] = line.words().list() else panic("no row is named")
      (minutes_in(first), minutes_in(last))
    })

    expect ran.exit_code == 0
    expect named == long_rows.first_items(1)

    // The past storm's one row lasts two hours.
    expect not ran.stderr.contains("spread evenly")
  })
}
