// The values that a runoff model has, and how thousands of models are spread over their ranges.
import ./sheet

// `low` and `high` are the default range, and `least` and `most` limit what ranges.csv may ask for.
// `base` is a different prime for each, so that their values don't move in step. `block` is a power
// of it, so that several digits are mirrored at once.
pub table Parameter | low: F64 | high: F64 | least: F64 | most: F64 | base: Int | block: Int {
  soil_mm           | 0.0      | 30.0      | 0.0        | 1000.0    | 2         | 512  // What the dry soil takes before any runoff.
  soak_mm_h         | 0.0      | 30.0      | 0.0        | 1000.0    | 3         | 729  // What it goes on taking after that.
  hill_minutes      | 5.0      | 60.0      | 0.0        | 1440.0    | 5         | 625  // The mean time for runoff to reach a channel.
  speed_m_s         | 0.5      | 4.0       | 0.1        | 20.0      | 7         | 2401  // How fast a flood moves down a channel.
  bed_mm_h          | 0.0      | 200.0     | 0.0        | 10_000.0  | 11        | 1331  // What a channel's bed takes while it's wet.
  speed_power       | 0.0      | 0.8       | 0.0        | 1.0       | 13        | 2197  // The power of the depth that the speed goes by.
}

pub data Model {
  number: Int,
  soil_mm: F32,
  soak_mm_h: F32,
  hill_minutes: F32,
  speed_m_s: F32,
  bed_mm_h: F32,
  speed_power: F32 = 0.0,  // At 0, its speed is the same at any depth.
}

pub fn Model.value(self, parameter: Parameter) -> F32 {
  match parameter {
    :soil_mm => @soil_mm
    :soak_mm_h => @soak_mm_h
    :hill_minutes => @hill_minutes
    :speed_m_s => @speed_m_s
    :bed_mm_h => @bed_mm_h
    :speed_power => @speed_power
  }
}

pub fn any_goes_by_depth(models: [Model]) -> Bool { models.any(model => model.speed_power > 0.0) }

// The low and high ends for each Parameter. `speed_power`'s are only used if speed goes by depth.
pub type Ranges { ends: List<(F64, F64)>, pub readonly is_by_depth: Bool }

pub fn Ranges.defaults(is_by_depth: Bool = false) -> Ranges {
  Ranges { ends: Parameter.all.map(parameter => (parameter.low, parameter.high)), is_by_depth }
}

// Reads ranges.csv. A parameter that it leaves out keeps its default range. Speed goes by depth if
// the file has a row for `speed_power`, or if `by_depth` asks for that.
pub fn read_ranges(text: Str, by_depth: Bool = false) -> Ranges {
  file = sheet.read(text)
  name_column = file.column("parameter")
  low_column = file.column("low")
  high_column = file.column("high")

  var ranges = Ranges.defaults(), given = Set<Parameter>()
  for row in file.rows {
    name = row.name(name_column)
    parameter = Parameter.from_name(name) else fail row.mistake(
      "{name} isn't one of {Parameter.all.map(known => known.name).join(", ")}"
    )

    if given.has(parameter) { fail row.mistake("{name} is listed twice") }
    low = row.number(low_column, parameter.least, parameter.most)
    given.add(parameter)
    ranges.ends[Int(parameter)] = (low, row.number(high_column, low, parameter.most))
  }

  ranges.is_by_depth = by_depth or given.has(:speed_power)
  ranges
}

// Models are numbered from 1. They follow a Halton sequence, which fills the ranges more evenly
// than random draws do, and gives each number the same values however many models are tried.
pub fn Ranges.model(self, number: Size) -> Model {
  Model {
    number,
    soil_mm: @value(:soil_mm, number),
    soak_mm_h: @value(:soak_mm_h, number),
    hill_minutes: @value(:hill_minutes, number),
    speed_m_s: @value(:speed_m_s, number),
    bed_mm_h: @value(:bed_mm_h, number),
    speed_power: if @is_by_depth { @value(:speed_power, number) } else { 0.0 },
  }
}

// The models to try. A sample's are made from their numbers as they're needed.
pub type Candidates = sample(ranges: Ranges, order: Order) | given(List<Model>)

pub fn Ranges.first(self, count: u32) -> Candidates { :sample(self, Order.new(count)) }

pub fn Candidates.size(self) -> Size {
  match self {
    :sample(_, order) => order.firsts.size * order.per_box + order.rest.size
    :given(models) => models.size
  }
}

pub fn Candidates.is_by_depth(self) -> Bool {
  match self {
    :sample(ranges, _) => ranges.is_by_depth
    :given(models) => any_goes_by_depth(models)
  }
}

pub fn Candidates.at(self, index: Size) -> Model {
  match self {
    :sample(ranges, order) => ranges.model(order.number(index))
    :given(models) => models[index]
  }
}

// The numbers from 1 to some count, with like models side by side. Those flood and dry out
// together, so a batch of them has less to route.
//
// A number's last digits in a parameter's base say which slice of its range the model is in. So
// the models in one box of a grid have the same remainder, and the boxes are visited in a zigzag.
pub type Order {
  firsts: List<u32>,  // Each box's first number.
  per_box: u32,
  rest: List<u32>,  // The numbers that are left over, which come last.
}

fn Order.new(count: u32) -> Order {
  slices: [(Parameter, Int); 5] = [
    (:speed_m_s, 7),
    (:soil_mm, 4),
    (:hill_minutes, 5),
    (:soak_mm_h, 3),
    (:bed_mm_h, 11),
  ]
  var boxes = 1
  for (_, across) in slices { boxes *= across }

  var firsts = List.filled_by(min(boxes, count), index => u32(index + 1))
  firsts.sort_by_int(first => {
    var place = 0
    for (parameter, across) in slices {
      slice = mirror_digits(first % across, parameter.base, across)
      place = place * across + if place % 2 == 0 { slice } else { across - 1 - slice }
    }

    place
  })

  (per_box, left_over) = (count / boxes, count % boxes)
  rest = firsts.filter(first => first <= left_over).map(first => u32(first + per_box * boxes))
  Order { firsts, per_box: u32(per_box), rest }
}

fn Order.number(self, place: Size) -> Size {
  in_boxes = @firsts.size * @per_box
  if place >= in_boxes { return @rest[place - in_boxes] }
  @firsts[place / @per_box] + place % @per_box * @firsts.size
}

// Mirrors the number's digits about the point, so that in base 10, 123 would become 0.321.
inline fn Ranges.value(self, parameter: Parameter, number: Size) -> F32 {
  blocks = mirrored_blocks[Int(parameter)]
  block = parameter.block
  var rest = number, mirrored = 0, scale = 1
  while rest > 0 {
    mirrored = mirrored * block + blocks[rest % block]
    scale *= block
    rest /= block
  }

  (low, high) = @ends[Int(parameter)]
  F32(low + (high - low) * (F64(mirrored) / F64(scale)))
}

// For each Parameter, every number below its `block`, mirrored.
const mirrored_blocks: List<List<u16>> = Parameter.all.map(parameter => {
  List.filled_by(parameter.block, low => u16(mirror_digits(low, parameter.base, parameter.block)))
})

// Reverses the digits of a number that's below `limit`, which is a power of the base.
fn mirror_digits(number: Int, base: Int, limit: Int) -> Int {
  var rest = number, mirrored = 0, scale = 1
  while scale < limit {
    mirrored = mirrored * base + rest % base
    scale *= base
    rest /= base
  }

  mirrored
}
