// The values that a runoff model has, and how thousands of models are spread over their ranges.
import ./sheet

// `low` and `high` are the default range, and `least` and `most` limit what ranges.csv may ask for.
// `base` is a different prime for each, so that their values don't move in step.
pub table Parameter | low: F64 | high: F64 | least: F64 | most: F64 | base: Int {
  soil_mm           | 0.0      | 30.0      | 0.0        | 1000.0    | 2  // What the dry soil takes before any runoff.
  soak_mm_h         | 0.0      | 30.0      | 0.0        | 1000.0    | 3  // What it goes on taking after that.
  hill_minutes      | 5.0      | 60.0      | 0.0        | 1440.0    | 5  // The mean time for runoff to reach a channel.
  speed_m_s         | 0.5      | 4.0       | 0.1        | 20.0      | 7  // How fast a flood moves down a channel.
  bed_mm_h          | 0.0      | 200.0     | 0.0        | 10_000.0  | 11  // What a channel's bed takes while it's wet.
}

pub data Model {
  number: Int,
  soil_mm: F32,
  soak_mm_h: F32,
  hill_minutes: F32,
  speed_m_s: F32,
  bed_mm_h: F32,
}

pub type Ranges { given: Map<Parameter, (F64, F64)> }

pub fn Ranges.defaults() -> Ranges { Ranges { given: Map() } }

// Reads ranges.csv. A parameter that it leaves out keeps its default range.
pub fn read_ranges(text: Str) -> Ranges {
  file = sheet.read(text)
  name_column = file.column("parameter")
  low_column = file.column("low")
  high_column = file.column("high")

  var given = Map<Parameter, (F64, F64)>()
  for row in file.rows {
    name = row.name(name_column)
    parameter = Parameter.from_name(name) else fail row.mistake(
      "{name} isn't one of {Parameter.all.map(known => known.name).join(", ")}"
    )

    if given.has(parameter) { fail row.mistake("{name} is listed twice") }
    low = row.number(low_column, parameter.least, parameter.most)
    given[parameter] = (low, row.number(high_column, low, parameter.most))
  }

  Ranges { given }
}

// Models are numbered from 1. They follow a Halton sequence, which fills the ranges more evenly
// than random draws do, and gives each number the same values however many models are tried.
pub fn Ranges.sample(self, count: Size) -> List<Model> {
  List.filled_by(count, index => {
    number = index + 1
    Model {
      number,
      soil_mm: @value(:soil_mm, number),
      soak_mm_h: @value(:soak_mm_h, number),
      hill_minutes: @value(:hill_minutes, number),
      speed_m_s: @value(:speed_m_s, number),
      bed_mm_h: @value(:bed_mm_h, number),
    }
  })
}

fn Ranges.value(self, parameter: Parameter, number: Int) -> F32 {
  (low, high) = @given.get(parameter) else (parameter.low, parameter.high)
  F32(low + (high - low) * mirror_digits(number, parameter.base))
}

// Mirrors a number's digits about the point, so that in base 10, 123 becomes 0.321.
fn mirror_digits(number: Int, base: Int) -> F64 {
  var rest = number, mirrored = 0, scale = 1
  while rest > 0 {
    mirrored = mirrored * base + rest % base
    scale *= base
    rest /= base
  }

  F64(mirrored) / F64(scale)
}
