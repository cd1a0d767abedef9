// Puts results into words and tables.
import unicode
import ./ensemble { Ensemble, Refusal }
import ./fit { Storm }
import ./models { Parameter }

// The kept models as CSV. Each value has enough digits to be read back exactly.
pub fn members(kept: Ensemble) -> Text {
  var text = "model,{Parameter.all.map(parameter => parameter.name).join(",")},fit\n"
  for member in kept.members {
    model = member.model
    text.add("{model.number},{model.soil_mm},{model.soak_mm_h},{model.hill_minutes},")
    text.add("{model.speed_m_s},{model.bed_mm_h},{member.fit.to_fixed(3)}\n")
  }

  text
}

// How many models each storm left.
pub fn calibration(kept: Ensemble, storms: [Storm], tried: Size) -> Text {
  var rows: List<List<Text>> = [["Past storm", "Readings", "Models left"]]
  for index, storm in storms {
    readings = storm.gauges.sum(gauge => gauge.readings.size)
    rows.push([storm.name, readings.with_commas(), kept.kept_after[index].with_commas()])
  }

  summary = "Kept {kept.members.size.with_commas()} of {tried.with_commas()} models."
  "{unicode.format_table(rows, [:left, :right, :right])}\n{summary}\n"
}

pub fn refusal(reason: Refusal) -> Text {
  match reason {
    :no_flood =>
      "no gauge read a flood in any past storm, so there's nothing to test models against"
    :no_model_fits(last) => {
      best = if last.best_fit < 0.0 { "below 0" } else { last.best_fit.to_fixed(3) }
      "no model fits: storm {last.storm} ruled out the last {last.tried.with_commas()}, whose best fit was {best}"
    }
  }
}
