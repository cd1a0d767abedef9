// What the claims count as showing that a model misses the standard in a storm, or reaches it.
import /src/course { Stop }
import /src/fit { Standard, Storm }
import /src/models { Candidates, Model }
import /src/rows { lanes }
import /src/screen { Screen }
import /src/wadi { Wadi }

// Whether the model at `index` is shown to miss the standard in this storm: by its exact fit, or by
// its upper bound at the gauges of all that drains through some branch. Only a storm that has
// readings can show that.
pub spec fn is_ruled_out(
  valley: Wadi,
  storm: Storm,
  candidates: Candidates,
  standard: Standard,
  index: u32,
) -> Bool {
  opaque
  storm.has_readings()
    and candidates.at(index) returns _
    and (is_measured_out(valley, storm, standard, candidates.at(index))
      or course.through(valley) returns _ and any foot in 0..course.through(valley).size {
        is_screened_out_at(
          valley,
          course.through(valley),
          foot,
          storm,
          standard,
          candidates.at(index),
        )
      })
}

spec fn is_measured_out(valley: Wadi, storm: Storm, standard: Standard, model: Model) -> Bool {
  any batch: List<Model> {
    fit.measure(valley, storm, batch, standard.gauge_error) returns _
      and any place, exact in fit.measure(valley, storm, batch, standard.gauge_error) {
        place < batch.size and identical(batch[place], model) and exact < standard.min_fit
      }
  }
}

spec fn is_screened_out_at(
  valley: Wadi,
  stops: [Stop],
  foot: Int,
  storm: Storm,
  standard: Standard,
  model: Model,
) -> Bool {
  0 <= foot < stops.size
    and stops[foot].first <= foot + 1
    and Screen.new(valley, stops[stops[foot].first..=foot], storm, standard) returns _
    and is_screened_out(
      Screen.new(valley, stops[stops[foot].first..=foot], storm, standard),
      storm,
      model,
    )
}

pub spec fn is_screened_out(screen: Screen, storm: Storm, model: Model) -> Bool {
  opaque
  any batch: List<Model> {
    any is_audited: Bool {
      screen.bounds(storm, batch, is_audited) returns _ and any lane in 0..min(batch.size, lanes) {
        identical(batch[lane], model)
          and screen.bounds(storm, batch, is_audited).high[lane] < screen.standard.min_fit
      }
    }
  }
}

pub spec fn is_index_screened_out(
  screen: Screen,
  storm: Storm,
  candidates: Candidates,
  index: u32,
) -> Bool {
  candidates.at(index) returns _ and is_screened_out(screen, storm, candidates.at(index))
}

// Whether the model was routed exactly through the whole storm, and reached the standard.
pub spec fn is_measured_in(valley: Wadi, storm: Storm, standard: Standard, model: Model) -> Bool {
  opaque
  any batch: List<Model> {
    fit.measure(valley, storm, batch, standard.gauge_error) returns _
      and any place, exact in fit.measure(valley, storm, batch, standard.gauge_error) {
        place < batch.size and identical(batch[place], model) and exact >= standard.min_fit
      }
  }
}

pub spec fn has_passed(
  valley: Wadi,
  storm: Storm,
  candidates: Candidates,
  standard: Standard,
  index: u32,
) -> Bool {
  candidates.at(index) returns _ and is_measured_in(valley, storm, standard, candidates.at(index))
}
