// The command. This is the only module that reads files or prints.
import cli
import io
import system
import ./sheet
import ./wadi

// Tests runoff models against a wadi's past floods.
data Options { folder: cli.File }

Options is cli.Cli { folder as "WADI" }

// An input file that can't be read, or has a mistake in it.
data BadInput { message: Text }

fn load<T: Owned>(path: Path, parse: fn(Str) -> T fails sheet.Mistake) -> T {
  text = io.read_text(path) catch e { fail BadInput { message: "{e.unquoted()}" } }
  parse(text) catch mistake {
    place = if mistake.line is some(line) { "{path}:{line}" } else { "{path}" }
    fail BadInput { message: "{place}: {mistake.message}" }
  }
}

fn main() -> u8 {
  options = cli.read<Options>("wadi") catch e { return cli.report(e) }
  valley = load("{options.folder.path()}/branches.csv", wadi.read) catch e {
    return io.report(2, "wadi: {system.unquoted_line(e.message)}")
  }

  Console.print(valley.branches.size.with_noun("branch", "branches"))
  0
}
