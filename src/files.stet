// Reads a wadi's folder. This is the only module that touches files.
import io
import parallel
import ./crossings { Crossing }
import ./fit { Storm }
import ./gauges
import ./models { Ranges }
import ./rain { Rain }
import ./sheet { Mistake }
import ./wadi { Wadi }

// A file that can't be read, has a mistake in it or is at odds with an option.
pub data BadInput { message: Text }

// All that's known of a wadi and its past.
pub data Survey { valley: Wadi, storms: List<Storm>, ranges: Ranges }

pub fn read_survey(folder: Path, gauge_error: F64, by_depth: Bool) -> Survey {
  branches: Path = "{folder}/branches.csv"
  valley = load(branches, wadi.read)
  storms = read_storms(folder, valley, gauge_error)
  ranges = read_ranges(folder, by_depth)
  if ranges.is_by_depth {
    valley.check_widths() catch mistake { fail mistake_in("{branches}", mistake) }
  }

  Survey { valley, storms, ranges }
}

pub fn read_crossings(folder: Path, valley: Wadi) -> List<Crossing> {
  load("{folder}/crossings.csv", text => crossings.read(text, valley))
}

pub fn read_rain(path: Path, valley: Wadi) -> Rain {
  load(path, text => rain.read(text, valley.rain_gauges))
}

// Enough storms to parse on several cores, without holding the text of them all.
const storms_at_once = 4

fn read_storms(folder: Path, valley: Wadi, gauge_error: F64) -> List<Storm> {
  var storms = List<Storm>()
  for names in list_visible("{folder}/storms").chunks(storms_at_once) {
    fetched = names.map(name => {
      (name, fetch("{folder}/storms/{name}/rain.csv"), fetch("{folder}/storms/{name}/flow.csv"))
    })

    storms.append(parallel.map(fetched, ((name, rain_file, flow_file)) => {
      rainfall = rain_file.parse(text => rain.read(text, valley.rain_gauges))
      readings = flow_file.parse(text => gauges.read(text, valley, rainfall, gauge_error))
      Storm { name, rain: rainfall, gauges: readings }
    }))
  }

  storms
}

fn read_ranges(folder: Path, by_depth: Bool) -> Ranges {
  if not list_visible(folder).has("ranges.csv") { return Ranges.defaults(by_depth) }
  load("{folder}/ranges.csv", text => models.read_ranges(text, by_depth))
}

fn list_visible(folder: Path) -> List<Text> {
  names = io.list_names(folder) catch e { fail BadInput { message: "{e.unquoted()}" } }
  names.filter(name => not name.starts_with("."))
}

fn load<T: Owned>(path: Path, parse: fn(Str) -> T fails Mistake) -> T { fetch(path).parse(parse) }

// A file that can't be read isn't reported until it's parsed, so the first mistake is the one
// shown.
type File = readable(path: Text, text: Text) | unreadable(BadInput)

fn fetch(path: Path) -> File {
  text = io.read_text(path) catch e { return :unreadable(BadInput { message: "{e.unquoted()}" }) }
  :readable("{path}", text)
}

fn File.parse<T: Owned>(self, parse: fn(Str) -> T fails Mistake) -> T {
  match self {
    :unreadable(problem) => fail problem
    :readable(path, text) => parse(text) catch mistake { fail mistake_in(path, mistake) }
  }
}

fn mistake_in(path: Str, mistake: Mistake) -> BadInput {
  place = if mistake.line is some(line) { "{path}:{line}" } else { "{path}" }
  BadInput { message: "{place}: {mistake.message}" }
}
