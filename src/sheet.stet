// Reads a CSV file whose first row names its columns, and says where any mistake in it is.
import csv
import time

// Something in an input file that its author has to mend.
pub data Mistake { line: Int?, message: Text }

pub type Sheet { pub readonly columns: List<Column>, pub readonly rows: List<Row> }
pub type Column { pub readonly name: Text, index: Size }

// `cells` has them all run together, and `ends` says where each one stops.
pub type Row { pub readonly line: Int, cells: Text, ends: List<Size> }

pub fn read(text: Str) -> Sheet {
  read_csv(text) catch e { fail Mistake { line: none, message: "{e}" } }
}

fn read_csv(text: Str) -> Sheet {
  var reader = csv.named_reader(text, ','), rows = List<Row>()
  reader.rename_columns(name => name.trim())
  while reader.next() { rows.push(Row.new(reader.line, reader.row)) }

  columns = List.filled_by(reader.names.size, index => Column { name: reader.names[index], index })
  Sheet { columns, rows }
}

pub fn Sheet.column(self, name: Str) -> Column {
  @columns.first_where(column => column.name == name)
    else fail Mistake { line: none, message: "there's no column named {name}" }
}

fn Row.new(line: Int, cells: [Text]) -> Row {
  var ends = List.filled(cells.size, Size(0)), end: Size = 0
  for index, cell in cells {
    end += cell.size
    ends[index] = end
  }

  Row { line, cells: cells.join(""), ends }
}

pub fn Row.mistake(self, message: Str) -> Mistake { Mistake { line: @line, message } }

pub fn Row.text(self, column: Column) -> Str {
  start = if column.index == 0 { 0 } else { @ends[column.index - 1] }
  @cells[start..@ends[column.index]].trim()
}

pub fn Row.name(self, column: Column) -> Str {
  name = @text(column)
  if name.is_empty() { fail @mistake("{column.name} is blank") }
  name
}

pub fn Row.number(self, column: Column, low: F64, high: F64) -> F64 {
  claim if succeeds { @text(column).to_float() == result and low <= result <= high }

  text = @text(column)
  if text.to_float() is some(number) and low <= number <= high { return number }
  fail @mistake("{column.name} must be a number from {low} to {high}, not \"{text}\"")
}

// A time on a whole minute, and the offset from UTC that it was written with.
pub data LocalTime { moment: Moment, offset: time.Offset }

// An option's time is written just as a file's is.
pub LocalTime is FromText {
  misfit = "must be a time on a whole minute, such as 2027-01-07T14:30:00+04:00"

  fn read(text: Str) -> LocalTime? {
    some(parse_time(text)) catch _ { none }
  }
}

pub LocalTime is Shown {
  fn text(self) -> Text { time.Timestamp.of(@moment).format_with_offset(@offset) }
}

pub fn Row.time(self, column: Column) -> LocalTime {
  text = @text(column)
  parse_time(text) catch e {
    fail @mistake(match e {
      :malformed => "{column.name} must be a time such as 2027-01-07T14:30:00+04:00, not \"{text}\""
      :has_seconds => "{column.name} must be on a whole minute"
    })
  }
}

type BadTime = malformed | has_seconds

fn parse_time(text: Str) -> LocalTime {
  (stamp, offset) = time.Timestamp.parse_zoned(text) catch _ { fail BadTime.malformed }
  (seconds, nanos) = stamp.to_parts()
  if seconds % 60 != 0 or nanos != 0 { fail BadTime.has_seconds }
  LocalTime { moment: stamp.moment(), offset }
}

pub fn LocalTime.minutes_since(self, earlier: LocalTime) -> Int {
  (@moment - earlier.moment).seconds() / 60
}
