// Options that are out of range, help, and output that's lost.
import server/scenarios { run_command, start_command }
import /src/main { with_wadi }

test "an option that's out of range is refused" with scenarios {
  option = each("--models 0", "--min-fit 0", "--min-fit 1.1", "--min-fit NaN", "--gauge-error=-1")
  with_wadi(() => { expect run_command("calibrate w {option}").exit_code == 2 })
}

test "help is printed, or else reported as lost" with scenarios {
  command = each("--help", "-h", "help", "help forecast", "calibrate --help")
  with_wadi(() => {
    ran = run_command(command)
    expect (ran.exit_code, ran.stderr) == (0, "")
    expect ran.stdout.starts_with("usage: wadi ") and ran.stdout.ends_with("\n  -h, --help\n")

    process = start_command(command)
    process.close_output()
    expect process.wait_for_exit(1m) == 3
  })
}

test "output that's lost is reported" with scenarios {
  with_wadi(() => {
    process = start_command("calibrate w --models 3")
    process.close_output()
    expect process.wait_for_exit(1m) == 3
  })
}
