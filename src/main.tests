// These tests run the real main on a simulated machine.
import server/scenarios { CommandResult, run_command }

const header = "name,flows_into,area_km2,length_km,width_m,rain_gauge\n"

test "a mistake is reported with its file and line" with scenarios {
  scenarios.run(
    main,
    autostart: false,
    files: [("w/branches.csv", "{header}a,b,1,1,1,g\n")],
    () => {
      stderr = "wadi: w/branches.csv:2: there's no branch named b\n"
      expect run_command("w") == CommandResult { exit_code: 2, stderr }
    },
  )
}
