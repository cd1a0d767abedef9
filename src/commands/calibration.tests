// Which models are listed, and what's said when there are none.
import server/scenarios { CommandResult, run_command, write_file }
import /src/main { flow_file, hill_ranges, refused, with_small_and_large_floods, with_wadi }

const advice = "If large floods travel faster than small ones here, try --by-depth."

test "calibrate lists the models that fit" with scenarios {
  stdout = """
    model,soil_mm,soak_mm_h,hill_minutes,speed_m_s,bed_mm_h,fit
    1,0,18,0,2,0,0.949
    3,0,6,0,2,0,0.924

    """
  stderr = """
    Past storm  Readings  Models left
    march              1            2

    Kept 2 of 3 models.

    """
  with_wadi(() => {
    expect run_command("calibrate w --models 3") == CommandResult { stdout, stderr }
    expect run_command("calibrate w --models 3 --min-fit 0.94").stderr.contains("Kept 1 of 3")
    expect run_command("calibrate w --models 3 --min-fit 1 --gauge-error 20").exit_code == 0
  })
}

test "with no model that fits, or no flood to fit, there's no list and no forecast" with scenarios {
  command = each("calibrate w", "forecast w new.csv")
  with_wadi(() => {
    expect run_command("{command} --models 3 --min-fit 0.99") == refused(
      1,
      "no model fits: storm march ruled out the last 3, whose best fit was 0.949\n{advice}",
    )

    write_file("w/storms/march/flow.csv", flow_file("", each("", "0")))
    expect run_command("{command} --models 3") == refused(
      1,
      "no gauge read a flood in any past storm, so there's nothing to test models against",
    )
  })
}

test "a best fit that only just misses the minimum isn't shown as reaching it" with scenarios {
  // The first model is 15 m³/s below the reading, which is a fit of 0.9999.
  with_wadi(() => {
    expect run_command("calibrate w --models 3 --min-fit 1 --gauge-error 14.5") == refused(
      1,
      "no model fits: storm march ruled out the last 3, whose best fit was 0.999\n{advice}",
    )
  })
}

test "--by-depth is advised if no model fits, unless speed already goes by depth" with scenarios {
  command = each("calibrate w --models 1000", "forecast w new.csv --models 1000")
  with_small_and_large_floods(() => {
    ran = run_command(command)
    expect (ran.exit_code, ran.stdout) == (1, "")
    expect ran.stderr.starts_with("wadi: no model fits") and ran.stderr.lines()[1..] == [advice]

    option = each(" --by-depth", "")
    if option == "" { write_file("w/ranges.csv", "{hill_ranges}speed_power,0,0") }
    again = run_command("{command} --min-fit 1{option}")
    expect (again.exit_code, again.stdout) == (1, "")
    expect again.stderr.starts_with("wadi: no model fits") and again.stderr.lines().size == 1
  })
}
