// Puts the results of calibration into words and tables. A forecast's are in bulletin.stet.
import unicode
import ./ensemble { Ensemble, Member, Refusal }
import ./fit { Storm }
import ./models { Parameter }
import ./wadi { Wadi }

// A past storm with longer than this between rains gets a warning.
const max_lull_hours = 48

// The kept models as CSV. Each value has enough digits to be read back exactly.
pub fn members(kept: [Member], is_by_depth: Bool) -> Text {
  shown = Parameter.all.filter(parameter => is_by_depth or parameter is not :speed_power)
  var text = "model,{shown.map(parameter => parameter.name).join(",")},fit\n"
  for member in kept {
    text.add("{member.model.number},")
    for parameter in shown { text.add("{member.model.value(parameter)},") }
    text.add("{member.fit.to_fixed(3)}\n")
  }

  text
}

// What may be wrong in a wadi's files, though they can still be used.
pub fn notices(valley: Wadi, storms: [Storm]) -> List<Text> {
  several_outlets(valley) + lost_gauges(valley, storms) + long_lulls(storms)
}

// A `flows_into` that's left blank by mistake would show every road below it as dry.
fn several_outlets(valley: Wadi) -> List<Text> {
  outlets = valley.outlets()
  if outlets.size < 2 { return [] }
  names = outlets.join(", ")
  ["The wadi has more than one outlet: {names}. If that's wrong, fill in flows_into."]
}

// A line for each gauge that's left out of a storm.
fn lost_gauges(valley: Wadi, storms: [Storm]) -> List<Text> {
  storms.flat_map(storm => storm.gauges.filter_map(gauge => {
    if not gauge.is_lost { return none }
    name = valley.branches[gauge.branch].name
    some("Left out {name} in {storm.name}: it was lost before its flow fell.")
  }))
}

// Real soil would have dried, so such a storm favors models whose soil is too deep.
fn long_lulls(storms: [Storm]) -> List<Text> {
  storms.filter_map(storm => {
    if storm.rain.longest_lull <= max_lull_hours * 60 { return none }
    some(
      "Storm {storm.name} has over {max_lull_hours} hours between rains, but the soil never dries."
        + " Split it, or forecasts may be too low."
    )
  })
}

// How many models each storm left.
pub fn calibration(kept: Ensemble, storms: [Storm], tried: Size) -> Text {
  var rows: List<List<Text>> = [["Past storm", "Readings", "Models left"]]
  for index, storm in storms {
    readings = storm.gauges.sum(gauge => gauge.readings.size)
    rows.push([storm.name, readings.with_commas(), kept.left_after[index].with_commas()])
  }

  summary = "Kept {kept.members.size.with_commas()} of {tried.with_commas()} models."
  "{unicode.format_table(rows, [:left, :right, :right])}\n{summary}"
}

pub fn refusal(reason: Refusal) -> Text {
  match reason {
    :no_flood =>
      "no gauge read a flood in any past storm, so there's nothing to test models against"
    :no_model_fits(last) => {
      best = if last.best_fit < 0.0 { "below 0" } else { rounded_down(last.best_fit).to_fixed(3) }
      "no model fits: storm {last.storm_name} ruled out the last {last.tried.with_commas()}, whose best fit was {best}"
    }
  }
}

// What to try after a refusal, if there's anything.
pub fn advice(reason: Refusal, is_by_depth: Bool) -> Text? {
  if reason is :no_flood or is_by_depth { return none }
  some("If large floods travel faster than small ones here, try --by-depth.")
}

// To three places, so that a fit that missed the minimum isn't shown as reaching it.
fn rounded_down(best_fit: F64) -> F64 {
  // The product may itself round up to a whole number, so its floor won't do.
  nearest = (best_fit * 1000.0).round()
  if nearest / 1000.0 <= best_fit { nearest / 1000.0 } else { (nearest - 1.0) / 1000.0 }
}
