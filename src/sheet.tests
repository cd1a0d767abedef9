fn first_depth(text: Str) -> F64 {
  sheet = read(text)
  depth = sheet.column("depth")
  sheet.rows[0].number(depth, 0.0, 10.0)
}

test "columns are found by name, and spaces and a byte-order mark are ignored" {
  expect first_depth("\u{feff}note, depth\r\n\"a, b\", 2.5 \r\n") == 2.5
}

test "a number has to be in its range" {
  text = each("", "-1", "10.1", "NaN", "inf", "1e999", "deep")
  message = "depth must be a number from 0 to 10, not \"{text}\""
  expect first_depth("note,depth\n\nx,{text}\n") fails Mistake { line: 3, message }
}

test "a broken table is refused" {
  expect first_depth("note\nx\n") fails Mistake { message: "there's no column named depth", .. }
  expect first_depth(
    each("", "note,depth\nx\n", "depth,depth\n1,2\n", "depth, depth\n1,2\n")
  ) fails Mistake { .. }
}
