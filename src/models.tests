import ./sheet { Mistake }

fn read_rows(rows: Str) -> Ranges { read_ranges("parameter,low,high\n{rows}") }

fn Ranges.sample(self, count: Size) -> List<Model> {
  List.filled_by(count, index => @model(index + 1))
}

fn plain_mirror(number: Int, base: Int) -> F64 {
  var rest = number, mirrored = 0, scale = 1
  while rest > 0 {
    mirrored = mirrored * base + rest % base
    scale *= base
    rest /= base
  }

  F64(mirrored) / F64(scale)
}

expect plain_mirror(123, 10) == 0.321

test "each value comes from the number's mirrored digits" (number: u32) {
  for parameter in Parameter.all {
    width = parameter.high - parameter.low
    expect Ranges.defaults().value(parameter, number)
      == F32(parameter.low + width * plain_mirror(number, parameter.base))
  }
}

fn in_order(count: Size) -> List<Size> {
  sample = Ranges.defaults().first(u32(count))
  List.filled_by(sample.size(), index => sample.at(index).number)
}

test "every number is tried once" {
  count = each(0, 1, 33, 4619, 4620, 4621, 20_000)
  expect in_order(count).sorted() == List.filled_by(count, index => index + 1)
}

test "models that are tried one after another are alike" {
  tried = in_order(4 * 4620).map(number => Ranges.defaults().model(number))
  for next in 1..tried.size {
    expect (tried[next].bed_mm_h - tried[next - 1].bed_mm_h).abs() <= 2.0 * 200.0 / 11.0
    expect (tried[next].hill_minutes - tried[next - 1].hill_minutes).abs() <= 2.0 * 55.0 / 5.0
  }
}

test "a model doesn't depend on how many are tried" {
  expect Ranges.defaults().sample(100)[..7] == Ranges.defaults().sample(7)
}

test "the models cover every corner of the ranges evenly" {
  var corners = [0; 32]
  for model in Ranges.defaults().sample(3200) {
    corner = Int(model.soil_mm > 15.0)
      + 2 * Int(model.soak_mm_h > 15.0)
      + 4 * Int(model.hill_minutes > 32.5)
      + 8 * Int(model.speed_m_s > 2.25)
      + 16 * Int(model.bed_mm_h > 100.0)
    corners[corner] += 1
  }

  expect corners.all(count => 90 <= count <= 110)
}

test "a given range replaces the default, and may be a single value" {
  for model in read_rows("speed_m_s,5,6\nbed_mm_h,7,7").sample(50) {
    expect 5.0 <= model.speed_m_s <= 6.0
    expect model.bed_mm_h == 7.0
    expect 0.0 <= model.soil_mm <= 30.0
  }
}

test "only a row for speed_power makes speed go by depth, and it changes no other value" {
  expect not read_rows("speed_m_s,0.5,4").is_by_depth
  expect read_rows("speed_power,0,0").is_by_depth

  deep = read_rows("speed_power,0.25,1").sample(50)
  expect deep.all(model => 0.25 < model.speed_power < 1.0)
  expect deep.map(model => Model { ..model, speed_power: 0.0 }) == Ranges.defaults().sample(50)
}

test "by default, the powers are spread from 0 to 0.8, in base 13" (number: u32) {
  expect Ranges.defaults(is_by_depth: true).model(number).speed_power
    == F32(0.8 * plain_mirror(number, 13))
}

test "a bad range is refused" {
  expect read_rows(each("speed_power,-0.1,1", "speed_power,0.5,1.1")) fails Mistake { line: 2, .. }
  expect read_rows(
    each("speed,1,2", "speed_m_s,0,2", "speed_m_s,2,1", "soil_mm,0,")
  ) fails Mistake { line: 2, .. }
  expect read_rows("soil_mm,1,2\nsoil_mm,1,2") fails Mistake { line: 3, .. }
}
