// The command line, the output and the exit codes.
import cli
import io
import system
import ./ensemble { Ensemble, Refusal, Standard }
import ./files { BadInput, Survey }
import ./report

// Tests runoff models against a wadi's past floods.
data Options {
  command: Command,
  models: ModelCount = 50_000,  // how many models to try
  min_fit: ensemble.MinFit = 0.8,  // the fit that a model needs at every gauge, where 1 is perfect
  gauge_error: ensemble.GaugeError = 0.5,  // how far off a flow gauge may be, in m³/s
}

type Command =
  | calibrate(wadi: cli.File)  // list the models that reproduce the past floods, as CSV

type ModelCount = Int where 1 <= it <= 10_000_000

Options is cli.Cli {
  command as "COMMAND", min_fit as "--min-fit FIT", gauge_error as "--gauge-error FLOW"
}

fn calibrate(survey: Survey, options: Options) -> Ensemble {
  standard = Standard { min_fit: options.min_fit, gauge_error: options.gauge_error }
  ensemble.calibrate(survey.valley, survey.storms, survey.ranges.sample(options.models), standard)
}

fn run(options: Options) {
  match options.command {
    :calibrate(folder) => {
      survey = files.read_survey(folder.path())
      kept = calibrate(survey, options)
      io.write_stdout(report.members(kept))
      io.print_error(report.calibration(kept, survey.storms, options.models).trim_end())
    }
  }
}

fn main() -> u8 {
  options = cli.read<Options>("wadi") catch e { return cli.report(e) }
  run(options) catch e {
    (exit_code, message) = match e {
      Refusal(reason) => (u8(1), report.refusal(reason))
      BadInput(input) => (u8(2), input.message)
      io.Error(lost) => (u8(3), "the output is incomplete: {lost}")
    }

    return io.report(exit_code, "wadi: {system.unquoted_line(message)}")
  }

  0
}
