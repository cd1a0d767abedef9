// Puts results into words and tables.
import time
import unicode
import ./crossings { Crossing }
import ./ensemble { Ensemble, Refusal }
import ./fit { Storm }
import ./forecast { Outlook }
import ./models { Parameter }
import ./rain { Rain }
import ./sheet { LocalTime }
import ./spread { Spread }
import ./wadi { Wadi }

// With fewer models than this, one more would fall outside their range a tenth of the time.
const enough_models = 20

// A past storm with longer than this between rains gets a warning.
const max_lull_hours = 48

// The kept models as CSV. Each value has enough digits to be read back exactly.
pub fn members(kept: Ensemble) -> Text {
  shown = Parameter.all.filter(parameter => kept.is_by_depth or parameter is not :speed_power)
  var text = "model,{shown.map(parameter => parameter.name).join(",")},fit\n"
  for member in kept.with_fits() {
    text.add("{member.model.number},")
    for parameter in shown { text.add("{member.model.value(parameter)},") }
    text.add("{member.fit.to_fixed(3)}\n")
  }

  text
}

// What may be wrong in a wadi's files, though they can still be used.
pub fn notices(valley: Wadi, storms: [Storm]) -> List<Text> {
  several_outlets(valley) + lost_gauges(valley, storms) + long_lulls(storms)
}

// A `flows_into` that's left blank by mistake would show every road below it as dry.
fn several_outlets(valley: Wadi) -> List<Text> {
  outlets = valley.outlets()
  if outlets.size < 2 { return [] }
  names = outlets.join(", ")
  ["The wadi has more than one outlet: {names}. If that's wrong, fill in flows_into."]
}

// A line for each gauge that's left out of a storm.
fn lost_gauges(valley: Wadi, storms: [Storm]) -> List<Text> {
  storms.flat_map(storm => storm.gauges.filter_map(gauge => {
    if not gauge.is_lost { return none }
    name = valley.branches[gauge.branch].name
    some("Left out {name} in {storm.name}: it was lost before its flow fell.")
  }))
}

// Real soil would have dried, so such a storm favors models whose soil is too deep.
fn long_lulls(storms: [Storm]) -> List<Text> {
  storms.filter_map(storm => {
    if storm.rain.longest_lull <= max_lull_hours * 60 { return none }
    some(
      "Storm {storm.name} has over {max_lull_hours} hours between rains, but the soil never dries."
        + " Split it, or forecasts may be too low."
    )
  })
}

// How many models each storm left.
pub fn calibration(kept: Ensemble, storms: [Storm], tried: Size) -> Text {
  var rows: List<List<Text>> = [["Past storm", "Readings", "Models left"]]
  for index, storm in storms {
    readings = storm.gauges.sum(gauge => gauge.readings.size)
    rows.push([storm.name, readings.with_commas(), kept.left_after[index].with_commas()])
  }

  summary = "Kept {kept.members.size.with_commas()} of {tried.with_commas()} models."
  "{unicode.format_table(rows, [:left, :right, :right])}\n{summary}"
}

pub fn refusal(reason: Refusal) -> Text {
  match reason {
    :no_flood =>
      "no gauge read a flood in any past storm, so there's nothing to test models against"
    :no_model_fits(last) => {
      best = if last.best_fit < 0.0 { "below 0" } else { rounded_down(last.best_fit).to_fixed(3) }
      "no model fits: storm {last.storm_name} ruled out the last {last.tried.with_commas()}, whose best fit was {best}"
    }
  }
}

// What to try after a refusal, if there's anything.
pub fn advice(reason: Refusal, is_by_depth: Bool) -> Text? {
  if reason is :no_flood or is_by_depth { return none }
  some("If large floods travel faster than small ones here, try --by-depth.")
}

// To three places, so that a fit that missed the minimum isn't shown as reaching it.
fn rounded_down(best_fit: F64) -> F64 {
  // The product may itself round up to a whole number, so its floor won't do.
  nearest = (best_fit * 1000.0).round()
  if nearest / 1000.0 <= best_fit { nearest / 1000.0 } else { (nearest - 1.0) / 1000.0 }
}

pub fn outlooks(
  roads: [Crossing],
  results: [Outlook],
  kept: Ensemble,
  rainfall: Rain,
  from: Size?,
  shows_clear: Bool,
) -> Text {
  start = rainfall.start
  rows = crossing_rows(roads, results, kept.members.size, start, shows_clear)
  var text = "Rain from {clock(start, 0)} on {time.date(local(start))} ({zone(start.offset)})"
  text.add(" to {clock(start, rainfall.minutes)}, and none after that.\n")
  text.add("The soil is taken as dry at {clock(start, 0)}. Any earlier rain belongs in the file.\n")
  if from is some(minute) {
    text.add("Arrivals and peaks from {clock(start, minute)} on.\n")
  }

  if kept.is_by_depth { text.add(power_range(kept)) }
  text.add("\n")
  text.add(under_headings(rows, shows_clear))
  missed = flooded_without_arrival(roads, results)
  if not missed.is_empty() {
    line = "Flooded only before {clock(start, from else 0)}: {missed.join(", ")}."

    // As a table of one cell, so that a name's control characters are replaced as they are above.
    text.add("\n{unicode.format_table([[line]], [:left])}")
  }

  if kept.members.size < enough_models {
    text.add(
      "\nSo few models fit that these ranges are likely too narrow. Try more with --models.\n"
    )
  }

  if rainfall.long_row is some(row) {
    text.add(
      "\nThe rain from {clock(start, row.start)} to {clock(start, row.end)} is spread evenly,"
    )
    text.add(" which can hide a flood. Give it in rows of an hour or less.\n")
  }

  text
}

// The names of the crossings that the table shows as dry, though some model floods them.
fn flooded_without_arrival(roads: [Crossing], results: [Outlook]) -> List<Text> {
  require roads.size == results.size

  // A road that's ever flooded has an arrival, or else is named.
  claim every index, outlook in results {
    if outlook.is_ever_flooded { outlook.arrival is not none or result.has(roads[index].name) }
  }

  var names = List<Text>()
  for index, outlook in results {
    if outlook.is_ever_flooded and outlook.arrival is none { names.push(roads[index].name) }
  }

  names
}

fn power_range(kept: Ensemble) -> Text {
  powers = kept.members.map(model => model.speed_power)
  (some(low), some(high)) = (powers.min(), powers.max()) else panic("an ensemble has a member")
  "Speed goes by depth, with a power of {low.to_fixed(2)} to {high.to_fixed(2)}.\n"
}

fn under_headings(rows: [List<Text>], shows_clear: Bool) -> Text {
  var titles: List<Text> = ["", "Reached in"], names: List<Text> = ["Crossing", "models"]
  var sides: List<unicode.Align> = [:left, :right]
  times: List<Text> = if shows_clear { ["Arrival", "Clear"] } else { ["Arrival"] }
  for title in times {
    titles.append([title, "", ""])
    names.append(["earliest", "median", "latest"])
    sides.append([:left, :left, :left])
  }

  titles.push("Peak m³/s")
  names.append(["lowest", "median", "highest"])
  sides.append([:right, :right, :right])
  unicode.format_table([titles, names] + rows, sides)
}

fn crossing_rows(
  roads: [Crossing],
  results: [Outlook],
  models: Size,
  start: LocalTime,
  shows_clear: Bool,
) -> List<List<Text>> {
  require roads.size == results.size

  // Each crossing has a row, which shows its own outlook.
  claim result.size == roads.size
  claim every index, row in result {
    row.size == (if shows_clear { 11 } else { 8 })
      and row[0] == roads[index].name
      and row[1..] == outlook_cells(results[index], models, start, shows_clear)
  }

  List.filled_by(
    roads.size,
    index => [roads[index].name] + outlook_cells(results[index], models, start, shows_clear),
  )
}

fn outlook_cells(
  outlook: Outlook,
  models: Size,
  start: LocalTime,
  shows_clear: Bool,
) -> List<Text> {
  claim result.size == if shows_clear { 10 } else { 7 }

  // A crossing is only shown as dry if water arrives in no model.
  claim (result[1] == "-") == (outlook.arrival is none)
  claim if shows_clear { (result[4] == "-") == (outlook.clear is none) }

  // The ends of the ranges are shown, each under its own heading.
  claim if outlook.arrival is some(arrival) {
    result[1] == clock(start, arrival.low) and result[3] == clock(start, arrival.high)
  }

  claim if shows_clear and outlook.clear is some(clear) {
    result[4] == clock(start, clear.low) and result[6] == clock(start, clear.high)
  }

  claim result[result.size - 3] == in_tenths(outlook.peak.low)
  claim result[result.size - 1] == in_tenths(outlook.peak.high)

  var cells: List<Text> = ["{outlook.reached_in.with_commas()} of {models.with_commas()}"]
  cells.append(time_cells(outlook.arrival, start))
  if shows_clear { cells.append(time_cells(outlook.clear, start)) }

  peak = outlook.peak
  for tenths in [peak.low, peak.median, peak.high] { cells.push(in_tenths(tenths)) }
  cells
}

fn time_cells(minutes: Spread?, start: LocalTime) -> List<Text> {
  range = minutes else return ["-", "-", "-"]
  [clock(start, range.low), clock(start, range.median), clock(start, range.high)]
}

fn in_tenths(tenths: Int) -> Text { "{tenths / 10}.{tenths % 10}" }

// A time of day, marked with the number of days since the rain began, as in "01:30+1d".
fn clock(start: LocalTime, minute: Int) -> Text {
  claim result != "-"

  first = time.time_of_day(local(start))
  minutes = first.hour * 60 + first.minute + minute
  days = if minutes < 1440 { "" } else { "+{minutes / 1440}d" }
  "{(minutes / 60 % 24).zero_pad(2)}:{(minutes % 60).zero_pad(2)}{days}"
}

// The moment whose date and time in UTC are the ones that the local clock showed.
fn local(start: LocalTime) -> Moment { start.moment + 1m * start.offset }

fn zone(offset: time.Offset) -> Text {
  minutes = offset.abs()
  "UTC{if offset < 0 { "-" } else { "+" }}{(minutes / 60).zero_pad(2)}:{(minutes % 60).zero_pad(2)}"
}
