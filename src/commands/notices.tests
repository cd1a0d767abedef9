// The warnings of several outlets and of a past storm's long dry spell, and their order.
import sim
import server/scenarios { run_command, write_file }
import /src/main {
  Shower, april, branches, left_out, march, may, past_rain, tonight, two_outlets, unread,
  upper_flows, with_floods_of_one_speed, with_two_branches, with_wadi, write_early_shower,
  write_storm,
}
import /src/samples { at }

fn outlets_notice(names: Str) -> Text {
  "The wadi has more than one outlet: {names}. If that's wrong, fill in flows_into.\n"
}

fn lull_notice(storm_name: Str) -> Text {
  "Storm {storm_name} has over 48 hours between rains, but the soil never dries. Split it, or forecasts may be too low.\n"
}

test "a blank flows_into that shows the highway as dry has the outlets named" with scenarios {
  stdout = """
    Rain from 19:00 on 2027-01-07 (UTC+04:00) to 19:30, and none after that.
    The soil is taken as dry at 19:00. Any earlier rain belongs in the file.

              Reached in  Arrival                   Peak m³/s
    Crossing      models  earliest  median  latest     lowest  median  highest
    Ford      201 of 201  19:05     19:06   19:07       165.4   270.9    350.2
    Highway     0 of 201  -         -       -             0.0     0.0      0.0

    """
  with_floods_of_one_speed(() => {
    write_file(
      "w/branches.csv",
      "name,flows_into,area_km2,length_km,width_m,rain_gauge\nupper,,20,3,15,hill\nlower,,0,5,40,hill",
    )
    write_storm(april, "0,16,31,27,16,7,3,1,0,0,0,0", unread)
    write_storm(may, "29,144,193,146,81,38,16,6,2,0,0,0", unread)
    write_file("new.csv", "{tonight},50")
    ran = run_command("forecast w new.csv --models 300")
    expect (ran.exit_code, ran.stdout) == (0, stdout)
    expect ran.stderr.starts_with("{outlets_notice("upper, lower")}Past storm")
  })
}

test "a past storm with over 48 hours between rains gets a warning, and still counts"
    with scenarios {
  stdout = """
    Rain from 19:00 on 2027-01-07 (UTC+04:00) to 19:30, and none after that.
    The soil is taken as dry at 19:00. Any earlier rain belongs in the file.

              Reached in  Arrival                   Peak m³/s
    Crossing      models  earliest  median  latest     lowest  median  highest
    Ford        36 of 36  19:05     19:05   19:07       209.5   249.2    294.8
    Highway     36 of 36  19:35     19:40   19:52       154.7   179.1    205.0

    """
  with_floods_of_one_speed(() => {
    write_file("new.csv", "{tonight},50")
    write_early_shower(48 * 60 + 1)
    ran = run_command("forecast w new.csv --models 300")
    expect (ran.exit_code, ran.stdout) == (0, stdout)
    expect ran.stderr.starts_with("{lull_notice("may")}Past storm")

    write_early_shower(48 * 60)
    expect run_command("forecast w new.csv --models 300").stderr.starts_with("Past storm")
  })
}

// A rain file, and whether each of its minutes is wet. No branch uses the gauge named "coast".
fn any_rain_with_lulls() -> (Text, List<Bool>) {
  var text = "start,end,coast,hill,plain\n", is_wet = List<Bool>()
  for row in 0..1 + Sim.below(7) {
    minutes = sim.one_of([2881, 2880, 1440, 1])
    depths = List.filled_by(3, gauge => {
      if gauge > 0 and row % 3 > 0 and Sim.below(4) < 3 {
        0.0
      } else {
        sim.one_of([3.0, 0.0, 1e-50])
      }
    })

    text.add("{at(is_wet.size)},{at(is_wet.size + minutes)},{depths[0]},{depths[1]},{depths[2]}\n")
    is_wet.grow_by(minutes, depths[1] + depths[2] > 0.0)
  }

  (text, is_wet)
}

test "whatever its rows, a past storm is named once just if it has over 48 hours between rains" (
  _seed: u32,
) with scenarios {
  with_wadi(() => {
    write_file("w/branches.csv", "{branches}side,mouth,0,1,10,plain\n")
    write_file(
      "w/storms/march/rain.csv",
      past_rain.replace("hill", "hill,plain").replace("72", "72,72"),
    )

    var notices = ""
    for name in ["10", "9", "april", "may"] {
      (text, is_wet) = any_rain_with_lulls()
      write_file("w/storms/{name}/rain.csv", text)
      write_file("w/storms/{name}/flow.csv", "time\n")
      spells = is_wet.split_where(wet => wet).map(spell => spell.size)
      if spells.size > 2 and spells[1..spells.size - 1].any(minutes => minutes > 48 * 60) {
        notices.add(lull_notice(name))
      }
    }

    // New rain gets no such warning.
    write_file("new.csv", any_rain_with_lulls().0)
    ran = run_command("{sim.one_of(["forecast w new.csv", "calibrate w"])} --models 3")
    expect ran.exit_code == 0
    expect ran.stderr.starts_with("{notices}Past storm")
    expect (ran.stderr + ran.stdout).count("between rains") == notices.lines().size
  })
}

test "outlets are named before lost gauges, even if no model fits or there's no flood"
    with scenarios {
  command = each("calibrate w", "forecast w new.csv")
  (upper, min_fit, exit_code, next) = each(
    (upper_flows, 0.8, 0, "Past storm"),
    (upper_flows, 1.0, 1, "wadi: no model fits"),
    (",,,,,,,", 0.8, 1, "wadi: no gauge read a flood"),
  )
  with_two_branches(() => {
    write_file("w/branches.csv", two_outlets)
    write_storm(march, upper, "0,0,15,,,,,")
    ran = run_command("{command} --models 50 --min-fit {min_fit}")
    expect Int(ran.exit_code) == exit_code
    expect ran.stderr.starts_with(outlets_notice("lower, side") + left_out("lower", "march") + next)
  })
}

test "outlets come first, then lost gauges, then storms with a lull, though no model fits"
    with scenarios {
  command = each("calibrate w", "forecast w new.csv")
  with_floods_of_one_speed(() => {
    write_early_shower(30 * 1440 - 60)
    write_file("w/storms/may/flow.csv", "time,upper,lower\n{at(30)},900,900\n")
    ran = run_command("{command} --models 3")
    expect (ran.exit_code, ran.stdout) == (1, "")
    expect ran.stderr.starts_with("{lull_notice("may")}wadi: no model fits")

    write_file("w/branches.csv", two_outlets)
    write_storm(Shower { ..may, name: "october" }, "0,16,,,,,,,,,,", unread)
    expect run_command("{command} --models 3").stderr.starts_with(
      outlets_notice("lower, side")
        + left_out("upper", "october")
        + lull_notice("may")
        + "wadi: no model fits"
    )
  })
}
