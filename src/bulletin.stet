// Puts a forecast into words: a heading, a table with a row for each crossing, and any warnings.
import printf
import time
import unicode
import ./crossings { Crossing }
import ./ensemble { Ensemble }
import ./forecast { Outlook }
import ./rain { Rain }
import ./sheet { LocalTime }

// With fewer models than this, one more would fall outside their range a tenth of the time.
const enough_models = 20

pub data Bulletin {
  rainfall: Rain,
  from: Size?,  // The first minute of the rain's record that counts, if one was asked for.
  kept: Ensemble,
  roads: List<Crossing>,
  outlooks: List<Outlook>,  // One for each road.
} where roads.size == outlooks.size

pub fn Bulletin.text(self, shows_clear: Bool) -> Text {
  warnings = [@earlier_floods_warning(), @few_models_warning(), @long_row_warning()]
  paragraphs = [@heading(), @crossings_table(columns_shown(shows_clear))]
    + warnings.filter_map(warning => warning.map(line => "{line}\n"))
  paragraphs.join("\n")
}

fn Bulletin.heading(self) -> Text {
  start = @rainfall.start
  var text = "Rain from {clock(start, 0)} on {time.date(local(start))} ({zone(start.offset)})"
  text.add(" to {clock(start, @rainfall.minutes)}, and none after that.\n")
  text.add("The soil is taken as dry at {clock(start, 0)}. Any earlier rain belongs in the file.\n")
  if @from is some(minute) {
    text.add("Arrivals and peaks from {clock(start, minute)} on.\n")
  }

  if @kept.is_by_depth { text.add(power_range(@kept)) }
  text
}

fn power_range(kept: Ensemble) -> Text {
  powers = kept.members.map(model => model.speed_power)
  (some(low), some(high)) = (powers.min(), powers.max()) else panic("an ensemble has a member")
  "Speed goes by depth, with a power of {low.to_fixed(2)} to {high.to_fixed(2)}.\n"
}

// The table's columns, from left to right. Each has a heading of two lines.
table Column       | title: Str   | label: Str | side: unicode.Align | is_clear_time: Bool {
  crossing         | ""           | "Crossing" | :left               | false
  reached_in       | "Reached in" | "models"   | :right              | false
  earliest_arrival | "Arrival"    | "earliest" | :left               | false
  median_arrival   | ""           | "median"   | :left               | false
  latest_arrival   | ""           | "latest"   | :left               | false
  earliest_clear   | "Clear"      | "earliest" | :left               | true
  median_clear     | ""           | "median"   | :left               | true
  latest_clear     | ""           | "latest"   | :left               | true
  lowest_peak      | "Peak m³/s"  | "lowest"   | :right              | false
  median_peak      | ""           | "median"   | :right              | false
  highest_peak     | ""           | "highest"  | :right              | false
}

fn columns_shown(shows_clear: Bool) -> List<Column> {
  // The ends of each range are in their places, and only the clear times are ever left out.
  claim result.size == if shows_clear { 11 } else { 8 }
  claim result[0] is :crossing and result[2] is :earliest_arrival and result[4] is :latest_arrival
  claim if shows_clear { result[5] is :earliest_clear and result[7] is :latest_clear }
  claim result[result.size - 3] is :lowest_peak and result[result.size - 1] is :highest_peak

  Column.all.filter(column => shows_clear or not column.is_clear_time)
}

fn Bulletin.crossings_table(self, columns: [Column]) -> Text {
  titles = columns.map(column => "{column.title}")
  labels = columns.map(column => "{column.label}")
  unicode.format_table([titles, labels] + @rows(columns), columns.map(column => column.side))
}

fn Bulletin.rows(self, columns: [Column]) -> List<List<Text>> {
  // Each crossing has a row, which shows its own outlook, with each cell under its own heading.
  claim result.size == @roads.size
  claim every index, row in result {
    row.size == columns.size and every place, column in columns {
      row[place]
        == column.cell(@roads[index], @outlooks[index], @kept.members.size, @rainfall.start)
    }
  }

  List.filled_by(@roads.size, index => columns.map(column => {
    column.cell(@roads[index], @outlooks[index], @kept.members.size, @rainfall.start)
  }))
}

fn Column.cell(self, road: Crossing, outlook: Outlook, models: Size, start: LocalTime) -> Text {
  claim if self is :crossing { result == road.name }

  // A crossing is only shown as dry if water arrives in no model.
  claim if self is :earliest_arrival | :median_arrival | :latest_arrival {
    (result == "-") == (outlook.arrival is none)
  }

  claim if self is :earliest_clear | :median_clear | :latest_clear {
    (result == "-") == (outlook.clear is none)
  }

  // The ends of the ranges are shown, each in its own column.
  claim if outlook.arrival is some(arrival) {
    (self is not :earliest_arrival or result == clock(start, arrival.low))
      and (self is not :latest_arrival or result == clock(start, arrival.high))
  }

  claim if outlook.clear is some(clear) {
    (self is not :earliest_clear or result == clock(start, clear.low))
      and (self is not :latest_clear or result == clock(start, clear.high))
  }

  claim if self is :lowest_peak { result == in_tenths(outlook.peak.low) }
  claim if self is :highest_peak { result == in_tenths(outlook.peak.high) }

  match self {
    :crossing => road.name
    :reached_in => "{outlook.reached_in.with_commas()} of {models.with_commas()}"
    :earliest_arrival => clock_or_dash(start, outlook.arrival?.low)
    :median_arrival => clock_or_dash(start, outlook.arrival?.median)
    :latest_arrival => clock_or_dash(start, outlook.arrival?.high)
    :earliest_clear => clock_or_dash(start, outlook.clear?.low)
    :median_clear => clock_or_dash(start, outlook.clear?.median)
    :latest_clear => clock_or_dash(start, outlook.clear?.high)
    :lowest_peak => in_tenths(outlook.peak.low)
    :median_peak => in_tenths(outlook.peak.median)
    :highest_peak => in_tenths(outlook.peak.high)
  }
}

fn Bulletin.earlier_floods_warning(self) -> Text? {
  names = flooded_without_arrival(@roads, @outlooks)
  if names.is_empty() { return none }
  "Flooded only before {clock(@rainfall.start, @from else 0)}: {printable(names.join(", "))}."
}

// The names of the crossings that the table shows as dry, though some model floods them.
fn flooded_without_arrival(roads: [Crossing], results: [Outlook]) -> List<Text> {
  require roads.size == results.size

  // A road that's ever flooded has an arrival, or else is named.
  claim every index, outlook in results {
    if outlook.is_ever_flooded { outlook.arrival is not none or result.has(roads[index].name) }
  }

  var names = List<Text>()
  for index, outlook in results {
    if outlook.is_ever_flooded and outlook.arrival is none { names.push(roads[index].name) }
  }

  names
}

// Text as the table would show it. The invisible direction marks that are common in Arabic names
// are left out, and any other control character is replaced.
fn printable(text: Str) -> Text {
  unmarked = text.replace("\u{200E}", "").replace("\u{200F}", "").replace("\u{061C}", "")
  printf.replace_control_chars(unmarked)
}

fn Bulletin.few_models_warning(self) -> Text? {
  if @kept.members.size >= enough_models { return none }
  "So few models fit that these ranges are likely too narrow. Try more with --models."
}

fn Bulletin.long_row_warning(self) -> Text? {
  row = try @rainfall.long_row
  start = @rainfall.start
  "The rain from {clock(start, row.start)} to {clock(start, row.end)} is spread evenly,"
    + " which can hide a flood. Give it in rows of an hour or less."
}

fn in_tenths(tenths: Int) -> Text { "{tenths / 10}.{tenths % 10}" }

fn clock_or_dash(start: LocalTime, minute: Int?) -> Text { clock(start, minute else return "-") }

// A time of day, marked with the number of days since the rain began, as in "01:30+1d".
fn clock(start: LocalTime, minute: Int) -> Text {
  claim result != "-"

  first = time.time_of_day(local(start))
  minutes = first.hour * 60 + first.minute + minute
  days = if minutes < 1440 { "" } else { "+{minutes / 1440}d" }
  "{(minutes / 60 % 24).zero_pad(2)}:{(minutes % 60).zero_pad(2)}{days}"
}

// The moment whose date and time in UTC are the ones that the local clock showed.
fn local(start: LocalTime) -> Moment { start.moment + 1m * start.offset }

fn zone(offset: time.Offset) -> Text {
  minutes = offset.abs()
  "UTC{if offset < 0 { "-" } else { "+" }}{(minutes / 60).zero_pad(2)}:{(minutes % 60).zero_pad(2)}"
}
