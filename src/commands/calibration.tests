// Which models are listed, and what's said when there are none.
import server/scenarios { CommandResult, run_command, write_file }
import /src/main {
  flow_file, hill_ranges, refused, tonight, with_floods_of_one_speed, with_small_and_large_floods,
  with_wadi,
}

const advice = "If large floods travel faster than small ones here, try --by-depth."

test "calibrate lists the models that fit" with scenarios {
  stdout = """
    model,soil_mm,soak_mm_h,hill_minutes,speed_m_s,bed_mm_h,fit
    1,0,18,0,2,0,0.949
    3,0,6,0,2,0,0.924

    """
  stderr = """
    Past storm  Readings  Models left
    march              1            2

    Kept 2 of 3 models.

    """
  with_wadi(() => {
    expect run_command("calibrate w --models 3") == CommandResult { stdout, stderr }
    expect run_command("calibrate w --models 3 --min-fit 0.94").stderr.contains("Kept 1 of 3")
    expect run_command("calibrate w --models 3 --min-fit 1 --gauge-error 20").exit_code == 0
  })
}

test "a higher --min-fit lists only the models that reach it" with scenarios {
  stdout = """
    model,soil_mm,soak_mm_h,hill_minutes,speed_m_s,bed_mm_h,fit
    58,7.4375,5.876543,19.84,1.5816326,62.809917,0.994
    92,6.90625,6.831276,18.16,1.4387755,85.95042,0.985
    114,7.21875,4.9547324,23.68,1.6632653,89.256195,0.985
    190,7.953125,5.415638,12.064,1.4591837,64.613075,0.993

    """
  with_floods_of_one_speed(() => {
    ran = run_command("calibrate w --models 200 --min-fit 0.98")
    expect (ran.exit_code, ran.stdout) == (0, stdout)
  })
}

test "a forecast keeps its models by --gauge-error and --min-fit too" with scenarios {
  stdout = """
    Rain from 19:00 on 2027-01-07 (UTC+04:00) to 19:30, and none after that.
    The soil is taken as dry at 19:00. Any earlier rain belongs in the file.

              Reached in  Arrival                   Peak m³/s
    Crossing      models  earliest  median  latest     lowest  median  highest
    Ford        34 of 34  19:05     19:06   19:07       208.2   250.1    294.8
    Highway     34 of 34  19:35     19:41   19:52       153.4   179.1    205.0

    """
  with_floods_of_one_speed(() => {
    write_file("new.csv", "{tonight},50")
    ran = run_command("forecast w new.csv --models 200 --gauge-error 10 --min-fit 0.9")
    expect (ran.exit_code, ran.stdout) == (0, stdout)
  })
}

test "with no model that fits, or no flood to fit, there's no list and no forecast" with scenarios {
  command = each("calibrate w", "forecast w new.csv")
  with_wadi(() => {
    expect run_command("{command} --models 3 --min-fit 0.99") == refused(
      1,
      "no model fits: storm march ruled out the last 3, whose best fit was 0.949\n{advice}",
    )

    write_file("w/storms/march/flow.csv", flow_file("", each("", "0")))
    expect run_command("{command} --models 3") == refused(
      1,
      "no gauge read a flood in any past storm, so there's nothing to test models against",
    )
  })
}

test "a best fit that only just misses the minimum isn't shown as reaching it" with scenarios {
  // The first model is 15 m³/s below the reading, which is a fit of 0.9999.
  with_wadi(() => {
    expect run_command("calibrate w --models 3 --min-fit 1 --gauge-error 14.5") == refused(
      1,
      "no model fits: storm march ruled out the last 3, whose best fit was 0.999\n{advice}",
    )
  })
}

test "--by-depth is advised if no model fits, unless speed already goes by depth" with scenarios {
  command = each("calibrate w --models 1000", "forecast w new.csv --models 1000")
  with_small_and_large_floods(() => {
    ran = run_command(command)
    expect (ran.exit_code, ran.stdout) == (1, "")
    expect ran.stderr.starts_with("wadi: no model fits") and ran.stderr.lines()[1..] == [advice]

    option = each(" --by-depth", "")
    if option == "" { write_file("w/ranges.csv", "{hill_ranges}speed_power,0,0") }
    again = run_command("{command} --min-fit 1{option}")
    expect (again.exit_code, again.stdout) == (1, "")
    expect again.stderr.starts_with("wadi: no model fits") and again.stderr.lines().size == 1
  })
}
