// The branches of a wadi, and how they join.
import ./cells
import ./sheet { Mistake, Row }

// A stretch of channel, with the land that drains directly into it.
pub data Branch {
  name: Text,
  line: Int,  // Where it is in branches.csv.
  area_km2: F64,
  length_km: F64,
  width_m: F64,
  rain_gauge: Size,              // An index into the wadi's `rain_gauges`.
  tributaries: List<Size> = [],  // The branches that flow into its head, which all come before it.
  is_outlet: Bool,
}

pub type Wadi {
  pub readonly branches: List<Branch>,  // Upstream first.
  pub readonly rain_gauges: List<Text>,
  pub readonly runs: List<Run>,   // For each branch, the longest down to its foot.
  pub readonly longest_run: Run,  // To any outlet.
}

// The most kilometers, and the most cells and tributaries, that any water passes on its way.
pub data Run { km: F64 = 0.0, steps: Size = 0 }

// The branches have to be upstream first.
fn Wadi.new(take branches: List<Branch>, take rain_gauges: List<Text>) -> Wadi {
  var runs = List<Run>()
  for branch in branches {
    above = longest(branch.tributaries.map(index => runs[index]))
    steps = cells.of(branch).count + branch.tributaries.size
    runs.push(Run { km: branch.length_km + above.km, steps: steps + above.steps })
  }

  longest_run = longest(runs)
  Wadi { branches, rain_gauges, runs, longest_run }
}

pub fn Wadi.find_branch(self, name: Str) -> Size? {
  @branches.find_where(branch => branch.name == name)
}

// The outlets' names, in the file's order.
pub fn Wadi.outlets(self) -> List<Text> {
  outlets = @branches.filter(branch => branch.is_outlet)
  outlets.sorted_by(branch => branch.line).map(branch => branch.name)
}

// A channel with no width has no depth. This refuses the first such branch in the file.
pub fn Wadi.check_widths(self) {
  line =
    @branches.filter(branch => branch.width_m == 0.0).map(branch => branch.line).min() else return
  fail Mistake { line, message: "width_m must be above 0 when speed goes by depth" }
}

// The wadi that some branches make by themselves. They have to be upstream first, and be all those
// that drain through the last of them.
pub fn Wadi.part(self, indexes: [Size]) -> Wadi {
  var branches = List<Branch>(), places = Map<Size, Size>()
  for place, index in indexes {
    branch = @branches[index]
    tributaries = branch.tributaries.map(
      above => places.get(above) else panic("a part has all that's upstream")
    )
    branches.push(Branch { ..branch, tributaries, is_outlet: place == indexes.size - 1 })
    places[index] = place
  }

  Wadi.new(branches, @rain_gauges)
}

// Reads branches.csv, whose rows may be in any order.
pub fn read(text: Str) -> Wadi {
  file = sheet.read(text)
  name = file.column("name")
  flows_into = file.column("flows_into")
  area = file.column("area_km2")
  length = file.column("length_km")
  width = file.column("width_m")
  rain_gauge = file.column("rain_gauge")
  if file.rows.is_empty() {
    fail Mistake { line: none, message: "there are no branches" }
  }

  targets = find_targets(file.rows, name, flows_into)
  var branches = List<Branch>(), rain_gauges = List<Text>()
  var tributaries = List<List<Size>>.filled(file.rows.size, [])
  for index in upstream_first(file.rows, targets) {
    row = file.rows[index]
    if targets[index] is some(target) { tributaries[target].push(branches.size) }

    gauge = row.name(rain_gauge)
    rain_gauges.push_unique(gauge)
    branches.push(Branch {
      name: row.name(name),
      line: row.line,
      area_km2: row.number(area, 0.0, 1e6),
      length_km: row.number(length, 0.01, 1000.0),
      width_m: row.number(width, 0.0, 1e5),
      rain_gauge: rain_gauges.find(gauge) else panic("the gauge was just added"),
      tributaries: tributaries[index],
      is_outlet: targets[index] is none,
    })
  }

  Wadi.new(branches, rain_gauges)
}

fn longest(runs: [Run]) -> Run {
  Run { km: runs.map(run => run.km).max() else 0.0, steps: runs.map(run => run.steps).max() else 0 }
}

// For each row, finds the row that it flows into, or none if it leaves the wadi.
fn find_targets(rows: [Row], name: sheet.Column, flows_into: sheet.Column) -> List<Size?> {
  var by_name = Map<Text, Size>()
  for index, row in rows {
    if by_name.has(row.name(name)) { fail row.mistake("{row.name(name)} is listed twice") }
    by_name[row.name(name)] = index
  }

  rows.map(row => {
    target = row.text(flows_into)
    if target.is_empty() { return none }
    some(by_name.get(target) else fail row.mistake("there's no branch named {target}"))
  })
}

// Orders the rows so that each comes after all those that flow into it.
fn upstream_first(rows: [Row], targets: [Size?]) -> List<Size> {
  var waiting_for = List.filled(targets.size, 0), order = List<Size>()
  for target in targets {
    if target is some(below) { waiting_for[below] += 1 }
  }

  for index, count in waiting_for {
    if count == 0 { order.push(index) }
  }

  var next = 0
  while next < order.size {
    if targets[order[next]] is some(below) {
      waiting_for[below] -= 1
      if waiting_for[below] == 0 { order.push(below) }
    }

    next += 1
  }

  if waiting_for.find_where(count => count > 0) is some(index) {
    fail rows[index].mistake("this branch's water flows in a circle")
  }

  order
}
