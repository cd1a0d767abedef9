// Reads a wadi's folder. This is the only module that touches files.
import io
import ./crossings { Crossing }
import ./fit { Storm }
import ./gauges
import ./models { Ranges }
import ./rain { Rain }
import ./sheet { Mistake }
import ./wadi { Wadi }

// A file that can't be read, or has a mistake in it.
pub data BadInput { message: Text }

// All that's known of a wadi and its past.
pub data Survey { valley: Wadi, storms: List<Storm>, ranges: Ranges }

pub fn read_survey(folder: Path) -> Survey {
  valley = load("{folder}/branches.csv", wadi.read)
  Survey { valley, storms: read_storms(folder, valley), ranges: read_ranges(folder) }
}

pub fn read_crossings(folder: Path, valley: Wadi) -> List<Crossing> {
  load("{folder}/crossings.csv", text => crossings.read(text, valley))
}

pub fn read_rain(path: Path, valley: Wadi) -> Rain {
  load(path, text => rain.read(text, valley.rain_gauges))
}

fn read_storms(folder: Path, valley: Wadi) -> List<Storm> {
  var storms = List<Storm>()
  for name in list_visible("{folder}/storms") {
    rainfall = read_rain("{folder}/storms/{name}/rain.csv", valley)
    readings = load("{folder}/storms/{name}/flow.csv", text => gauges.read(text, valley, rainfall))
    storms.push(Storm { name, rain: rainfall, gauges: readings })
  }

  storms
}

fn read_ranges(folder: Path) -> Ranges {
  if not list_visible(folder).has("ranges.csv") { return Ranges.defaults() }
  load("{folder}/ranges.csv", models.read_ranges)
}

fn list_visible(folder: Path) -> List<Text> {
  names = io.list_names(folder) catch e { fail BadInput { message: "{e.unquoted()}" } }
  names.filter(name => not name.starts_with("."))
}

fn load<T: Owned>(path: Path, parse: fn(Str) -> T fails Mistake) -> T {
  text = io.read_text(path) catch e { fail BadInput { message: "{e.unquoted()}" } }
  parse(text) catch mistake {
    place = if mistake.line is some(line) { "{path}:{line}" } else { "{path}" }
    fail BadInput { message: "{place}: {mistake.message}" }
  }
}
