// The rain of one storm, past or expected, minute by minute at each rain gauge.
import ./sheet { LocalTime, Mistake }

// The soil never dries out in the model, so a longer record can only be a mistyped date.
const max_minutes = 366 * 24 * 60
const max_depth_mm = 10_000.0

// The millimeters that fall in each minute of an hour.
pub type Hour = [F32; 60]

// `hours` ends with the last hour that has any rain.
pub data Record { hours: List<Hour> = [], total_mm: F64 = 0.0 }

// From `start` up to `end`, in minutes from the start of the rain's record.
pub data Period { start: Size, end: Size }

pub type Rain {
  pub readonly start: LocalTime,
  pub readonly minutes: Size,
  pub readonly wet_hours: Size,        // No rain falls after this many hours.
  pub readonly records: List<Record>,  // One for each of the wadi's rain gauges.
  pub readonly long_row: Period?,      // The first row with rain that lasts over an hour.
  pub readonly longest_lull: Size,     // The most minutes between one wet row and the next.
}
  claim every record in @records { record.hours.size <= @wet_hours }

pub fn Rain.hours(self) -> Size { @minutes.ceil_div(60) }

// The depths in some minutes of one hour, or no depths if none of them has any rain. After the
// storm's last row, no more rain falls.
pub inline fn Rain.wet_spell(self, start: Size, minutes: Size, gauge: Size) -> [F32] {
  hours = @records[gauge].hours
  if start / 60 >= hours.size { return [] }
  depths = hours[start / 60][start % 60..][..minutes]
  if depths.count(depth => depth > 0.0) > 0 { depths } else { [] }
}

// All that fell at a gauge in the storm's first `minutes`.
pub fn Rain.depth_mm(self, gauge: Size, minutes: Size) -> F64 {
  hours = @records[gauge].hours
  var total = 0.0
  for minute in 0..min(minutes, hours.size * 60) { total += F64(hours[minute / 60][minute % 60]) }
  total
}

// Reads a rain file. Every minute of every gauge has to be there, since a gap isn't a dry spell.
pub fn read(text: Str, gauges: [Text]) -> Rain {
  file = sheet.read(text)
  start_column = file.column("start")
  end_column = file.column("end")
  columns = gauges.map(name => file.column(name))
  first = file.rows.first() else fail Mistake { line: none, message: "there are no rows" }

  start = first.time(start_column)
  var records = List.filled(gauges.size, Record {}), minutes: Size = 0, long_row: Period? = none
  var wet_until: Size? = none, longest_lull: Size = 0
  for row in file.rows {
    if row.time(start_column).minutes_since(start) != minutes {
      fail row.mistake("this row must start when the one above it ends")
    }

    end = row.time(end_column).minutes_since(start)
    if end <= minutes { fail row.mistake("this row must end after it starts") }
    if end > max_minutes { fail row.mistake("a storm can't last more than 366 days") }

    var is_wet = false
    for gauge, column in columns {
      depth_mm = read_depth(row, column)
      records[gauge].add(minutes, end, depth_mm)
      if depth_mm > 0.0 { is_wet = true }
    }

    if is_wet {
      if long_row is none and end - minutes > 60 { long_row = Period { start: minutes, end } }
      if wet_until is some(stopped) { longest_lull = max(longest_lull, minutes - stopped) }
      wet_until = end
    }

    minutes = end
  }

  wet_hours = records.map(record => record.hours.size).max() else 0
  Rain { start, minutes, wet_hours, records, long_row, longest_lull }
}

fn read_depth(row: sheet.Row, column: sheet.Column) -> F64 {
  // A depth is only ever a number that was written in the cell.
  claim if succeeds { row.text(column).to_float() == result }

  if row.text(column).is_empty() {
    fail row.mistake("the rain at {column.name} is missing: give an estimate, or 0 if it was dry")
  }

  row.number(column, 0.0, max_depth_mm)
}

// Spreads the depth evenly over the minutes from `start` up to `end`.
fn Record.add(edit self, start: Size, end: Size, depth_mm: F64) {
  if depth_mm == 0.0 { return }

  @total_mm += depth_mm
  @hours.grow_to(end.ceil_div(60), [F32(0); 60])
  each_minute = F32(depth_mm / F64(end - start))
  for minute in start..end { @hours[minute / 60][minute % 60] = each_minute }
}
