// The command line, the output and the exit codes.
import cli
import io
import system
import ./bulletin { Bulletin }
import ./ensemble { Ensemble }
import ./files { BadInput, Survey }
import ./fit { Standard }
import ./forecast
import ./rain { Rain }
import ./report
import ./sheet { LocalTime }

// Tests runoff models against a wadi's past floods, and forecasts with those that fit.
data Options {
  command: Command,
  models: ModelCount = 50_000,  // how many models to try
  min_fit: fit.MinFit = 0.8,  // the fit that a model needs at every gauge, where 1 is perfect
  gauge_error: fit.GaugeError = 0.5,  // how far off a flow gauge may be, in m³/s
  by_depth: Bool = false,  // let deep floods travel faster than shallow ones
  from: LocalTime?,  // in a forecast, count arrivals and peaks only from this time on
  clear: Bool = false,  // in a forecast, also say when each road is clear of water again
}
  where from is none or command is :forecast(_, _), "--from is only for forecast",
    not clear or command is :forecast(_, _), "--clear is only for forecast"

type Command =
  | calibrate(wadi: cli.File)  // list the models that reproduce the past floods, as CSV
  | forecast(wadi: cli.File, rain: cli.File)  // say when and how high water reaches each crossing

type ModelCount = Int where 1 <= it <= 10_000_000

Options is cli.Cli {
  command as "COMMAND",
  min_fit as "--min-fit FIT",
  gauge_error as "--gauge-error FLOW",
  from as "--from TIME"
}

fn Options.standard(self) -> Standard { Standard { min_fit: @min_fit, gauge_error: @gauge_error } }

// The minutes from the start of the rain's record to `--from`, if that was given.
fn Options.from_minute(self, rainfall: Rain) -> Size? {
  minute = (try @from).minutes_since(rainfall.start)
  if minute < 0 {
    fail BadInput { message: "--from is before the rain file starts, at {rainfall.start}" }
  }

  minute
}

// Why no model is kept, and a line to print after that.
data Refused { message: Text, advice: Text? }

fn calibrate(survey: Survey, options: Options) -> Ensemble {
  for notice in report.notices(survey.valley, survey.storms) { io.print_error(notice) }

  models = survey.ranges.first(u32(options.models))
  kept = ensemble.calibrate(survey.valley, survey.storms, models, options.standard()) catch reason {
    fail Refused {
      message: report.refusal(reason),
      advice: report.advice(reason, survey.ranges.is_by_depth),
    }
  }

  io.print_error(report.calibration(kept, survey.storms, options.models))
  kept
}

fn run(options: Options) {
  // Nothing is written to standard output unless some model has been found to fit.
  claim before io.write_stdout(_) { ensemble.calibrate returned _ }
  claim never uses Stdout except [io.write_stdout]

  match options.command {
    :calibrate(folder) => {
      survey = files.read_survey(folder.path(), options.gauge_error, options.by_depth)
      kept = calibrate(survey, options)
      io.write_stdout(report.members(kept.with_fits(), survey.ranges.is_by_depth))
    }
    :forecast(folder, rain_file) => {
      survey = files.read_survey(folder.path(), options.gauge_error, options.by_depth)
      roads = files.read_crossings(folder.path(), survey.valley)
      rainfall = files.read_rain(rain_file.path(), survey.valley)
      from = options.from_minute(rainfall)
      kept = calibrate(survey, options)
      outlooks = forecast.run(survey.valley, roads, kept, rainfall, from else 0)
      io.write_stdout(Bulletin { rainfall, from, kept, roads, outlooks }.text(options.clear))
    }
  }
}

fn run_or_help() {
  options = cli.read<Options>("wadi", prints_help: false) catch e {
    if e.reason is not :help { fail e }
    return io.write_stdout(e.help.map(line => "{line.unquoted()}\n").join(""))
  }

  run(options)
}

fn report_failure(exit_code: u8, message: Str) -> u8 {
  io.report(exit_code, "wadi: {system.unquoted_line(message)}")
}

fn main() -> u8 {
  // All output goes through the one call that fails if it's lost.
  claim never uses Stdout except [io.write_stdout, cli.read]
  claim before cli.read(prints_help: prints) { not prints }

  run_or_help() catch e {
    return match e {
      Refused(refused) => {
        exit_code = report_failure(1, refused.message)
        if refused.advice is some(line) { io.print_error(line) }
        exit_code
      }
      cli.Error(usage) => io.report(2, "wadi: {usage.text()} (see --help)")
      BadInput(input) => report_failure(2, input.message)
      io.Error(lost) => report_failure(3, "the output is incomplete: {lost}")
    }
  }

  0
}
