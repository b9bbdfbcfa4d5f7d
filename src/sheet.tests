fn crops(text: Str) -> List<(Text, F64)> {
  var found = List<(Text, F64)>()
  each_row(text, ["crop", "area"], row => {
    found.push((row.name("crop").text, row.zero_or_more("area")))
  })

  found
}

test "a file that a spreadsheet saved is read" {
  text = "\u{feff}Area ,Note,CROP\r\n 1.5,x,\" Sugar\r\n cane\"\r\n,,\r\n\r\n0,,گندم\r\n"
  expect crops(text) == [("Sugar cane", 1.5), ("گندم", 0.0)]
}

test "columns that aren't used may share a heading" {
  expect crops("code,crop,code,area,Remarks,remarks\n7,rice,2,1.5,,late\n") == [("rice", 1.5)]
}

test "an empty row above the headings is skipped like any other" {
  expect crops(",\ncrop,area\nrice,1.5\n") == [("rice", 1.5)]
}

test "a mistake is reported with its line" {
  expect crops("") fails Problem { line: 1, message: "there's no column headed \"crop\"" }
  expect crops("crop,area\nrice,1\n ,2\n") fails Problem { line: 3, message: "the crop is blank" }
  expect crops("crop,area\nrice,1,200\n") fails Problem { line: 2, .. }
  expect crops("crop,area,note\n,,\nrice,1\n") fails Problem { line: 3, .. }
  expect crops("crop,area\nrice,1\n\"gram,2\n") fails Problem { line: 3, .. }
  expect crops("crop,area,Area\n") fails Problem { line: 1, .. }
  expect crops(",,\narea,crop,area\n") fails Problem {
    line: 2,
    message: "two columns are headed \"area\"",
  }
}

test "an amount has to be a finite number that isn't negative" {
  cell = each("", "-1", "two", "inf", "nan", "1e999", "3 kanal")
  expect crops("crop,area\nrice,{cell}\n") fails Problem { line: 2, .. }
}

type Heading = blank | space | code | upper_code | remarks

table heading_text(heading: Heading) -> Str {
  :blank      => ""
  :space      => " "
  :code       => "code"
  :upper_code => "CODE"
  :remarks    => "remarks"
}

test "other columns and empty rows change nothing, wherever they are" (
  columns: List<(u8, Heading, Text)>,
  empty_rows: List<u8>,
) {
  var rows: List<List<Text>> = [["crop", "area"], ["rice", "1.5"], ["gram", "2"]]
  for (position, heading, cell) in columns {
    at = Int(position) % (rows[0].size + 1)
    rows[0].insert(at, heading_text(heading))
    for edit row in rows[1..] { row.insert(at, cell) }
  }

  for position in empty_rows {
    rows.insert(Int(position) % (rows.size + 1), List.filled(rows[0].size, Text("")))
  }

  var text = ""
  for row in rows { csv.add_exact_row(edit text, row, ',') }
  if columns.any(((_, _, cell)) => could_be_between_dittos(cell)) {
    expect crops(text) fails Problem { message: swallowed_rows, .. }
  } else {
    expect crops(text) == [("rice", 1.5), ("gram", 2.0)]
  }
}

test "no row is lost to ditto marks, whichever cells have them" {
  mark = each("\"", "\" ", " \"")
  line_end = each("\n", "\r\n")
  var text = ""
  for (crop, area) in [("crop", "area"), ("rice", "1.5"), ("gram", "2")] {
    text.add("{each("x", mark)},{crop},{each("x", mark)},{area},{each("x", mark)}{line_end}")
  }

  if text.has('"') {
    expect crops(text) fails Problem { .. }
  } else {
    expect crops(text) == [("rice", 1.5), ("gram", 2.0)]
  }
}

// The rule in README.md: several lines, with a comma or a line break at each end, spaces aside.
fn could_be_between_dittos(cell: Str) -> Bool {
  seen = cell.char_list()
    .filter(c => c is '\r' | '\n' or not (c.is_space() or unicode.is_default_ignorable(c)))
  cell.has('\n') and seen[0] is ',' | '\r' | '\n' and seen[seen.size - 1] is ',' | '\r' | '\n'
}

test "a cell is refused just when it could be what lies between two ditto marks" {
  var cell = ""
  for _ in 0..each(0..=4) { cell.add(each(",", "\n", "\r\n", " \t\u{a0}\u{200f}", "x")) }

  // It's a heading, a remark, all that a row has, or in a row that's too short.
  (line, text) = each(
    (1, "crop,area,\"{cell}\"\nrice,1.5,\n"),
    (2, "crop,area,note\nrice,1.5,\"{cell}\"\n"),
    (3, "crop,area,note\nrice,1.5,\n,,\"{cell}\"\n"),
    (3, "crop,area,note\nrice,1.5,\n\"{cell}\",gram\n"),
  )

  found = crops(text) catch problem {
    is_about_dittos = problem.message.contains("ditto marks")
    expect problem.line == line and is_about_dittos == could_be_between_dittos(cell)
    expect is_about_dittos or line == 3  // That row has no crop, or too few cells.
    return
  }

  expect not could_be_between_dittos(cell) and found == [("rice", 1.5)]
}
