import ./fixtures { typings_of }

fn crops(text: Str) -> List<(Text, F64)> {
  var found = List<(Text, F64)>()
  each_row(text, ["crop", "area"], row => {
    found.push((row.name("crop").text, row.zero_or_more("area")))
  })

  found
}

test "a file that a spreadsheet saved is read" {
  text = "\u{feff}Area ,Note,CROP\r\n 1.5,x,\" Sugar\r\n cane\"\r\n,,\r\n\r\n0,,گندم\r\n"
  expect crops(text) == [("Sugar cane", 1.5), ("گندم", 0.0)]
}

test "columns that aren't used may share a heading" {
  expect crops("code,crop,code,area,Remarks,remarks\n7,rice,2,1.5,,late\n") == [("rice", 1.5)]
}

test "an empty row above the headings is skipped like any other" {
  expect crops(",\ncrop,area\nrice,1.5\n") == [("rice", 1.5)]
}

test "a mistake is reported with its line" {
  expect crops("") fails Problem { line: 1, message: "there's no column headed \"crop\"" }
  expect crops("crop,area\nrice,1\n ,2\n") fails Problem { line: 3, message: "the crop is blank" }
  expect crops("crop,area\nrice,1,200\n") fails Problem { line: 2, .. }
  expect crops("crop,area,note\n,,\nrice,1\n") fails Problem { line: 3, .. }
  expect crops("crop,area\nrice,1\n\"gram,2\n") fails Problem { line: 3, .. }
  expect crops("crop,area,Area\n") fails Problem { line: 1, .. }
  expect crops(",,\narea,crop,area\n") fails Problem {
    line: 2,
    message: "two columns are headed \"area\"",
  }
}

test "an amount has to be a finite number that isn't negative" {
  cell = each("", "-1", "two", "inf", "nan", "1e999", "3 kanal")
  expect crops("crop,area\nrice,{cell}\n") fails Problem { line: 2, .. }
}

test "in every script, names match only if they have the same numbers" {
  ranges = unicode.category_ranges("Nd") else panic("Nd is the category of digits")
  for range in ranges.chunks(2) {
    for code in range[0]..=range[1] {
      digit = Char.of(u32(code)) else panic("a digit is a character")
      expect key_of("Chak {digit} {digit}") != key_of("Chak {digit}{digit}")
      expect key_of("Chak {digit} 1") != key_of("Chak {digit}1")
      expect key_of("Chak 1 {digit}") != key_of("Chak 1{digit}")
      expect key_of("Chak {digit}  {digit} A") == key_of("chak{digit} {digit}a")
    }
  }
}

type Heading = blank | space | code | upper_code | remarks

table heading_text(heading: Heading) -> Str {
  :blank      => ""
  :space      => " "
  :code       => "code"
  :upper_code => "CODE"
  :remarks    => "remarks"
}

test "other columns and empty rows change nothing, wherever they are" (
  columns: List<(u8, Heading, Text)>,
  empty_rows: List<u8>,
) {
  var rows: List<List<Text>> = [["crop", "area"], ["rice", "1.5"], ["gram", "2"]]
  for (position, heading, cell) in columns {
    at = Int(position) % (rows[0].size + 1)
    rows[0].insert(at, heading_text(heading))
    for edit row in rows[1..] { row.insert(at, cell) }
  }

  for position in empty_rows {
    rows.insert(Int(position) % (rows.size + 1), List.filled(rows[0].size, Text("")))
  }

  var text = ""
  for row in rows { csv.add_exact_row(edit text, row, ',') }
  if columns.any(((_, _, cell)) => could_be_between_dittos(cell)) {
    expect crops(text) fails Problem { message: ditto_marks, .. }
  } else {
    expect crops(text) == [("rice", 1.5), ("gram", 2.0)]
  }
}

fn is_about_dittos(problem: Problem) -> Bool { problem.message.contains("ditto marks") }

test "no row is lost to ditto marks, whichever cells have them" {
  mark = each("\"", "\" ", " \"")
  line_end = each("\n", "\r\n")
  var text = ""
  for (crop, area) in [("crop", "area"), ("rice", "1.5"), ("gram", "2")] {
    text.add("{each("x", mark)},{crop},{each("x", mark)},{area},{each("x", mark)}{line_end}")
  }

  if text.has('"') {
    expect crops(text) fails Problem { .. }
  } else {
    expect crops(text) == [("rice", 1.5), ("gram", 2.0)]
  }
}

// The rule in README.md: several lines, with a comma or a line break at each end, spaces aside.
fn could_be_between_dittos(cell: Str) -> Bool {
  seen = cell.char_list()
    .filter(c => c is '\r' | '\n' or not (c.is_space() or unicode.is_default_ignorable(c)))
  cell.has('\n') and seen[0] is ',' | '\r' | '\n' and seen[seen.size - 1] is ',' | '\r' | '\n'
}

test "a cell is refused just when it could be what lies between two ditto marks" {
  var cell = ""
  for _ in 0..each(0..=4) { cell.add(each(",", "\n", "\r\n", " \t\u{a0}\u{200f}", "x")) }

  // It's a heading, a remark, all that a row has, or in a row that's too short.
  (line, text) = each(
    (1, "crop,area,\"{cell}\"\nrice,1.5,\n"),
    (2, "crop,area,note\nrice,1.5,\"{cell}\"\n"),
    (3, "crop,area,note\nrice,1.5,\n,,\"{cell}\"\n"),
    (3, "crop,area,note\nrice,1.5,\n\"{cell}\",gram\n"),
  )

  found = crops(text) catch problem {
    expect problem.line == line and is_about_dittos(problem) == could_be_between_dittos(cell)
    expect is_about_dittos(problem) or line == 3  // That row has no crop, or too few cells.
    return
  }

  expect not could_be_between_dittos(cell) and found == [("rice", 1.5)]
}

// Urdu's kaf and yeh for Arabic's kaf, yeh and alef maksura.
table urdu_form(letter: Char) -> Char {
  '\u{643}'              => '\u{6a9}'
  '\u{64a}' or '\u{649}' => '\u{6cc}'
  else                   => letter
}

test "no two letters of the Arabic script match, except the forms of kaf and of yeh" {
  var letter_by_key = Map<Text, Char>()
  for code in 0x620..=0x77f {
    letter = Char.of(u32(code)) else panic("it's below the surrogates")
    expect key_of("{letter}") == key_of("{urdu_form(letter)}")
    expect letter_by_key.get_or_insert(key_of("{letter}"), urdu_form(letter)) == urdu_form(letter)
  }
}

// Unicode defines U+0626 as Arabic's yeh with a hamza above it.
test "a yeh with a hamza is the same in one character or two, whichever yeh it has" {
  yeh = each("\u{64a}", "\u{649}", "\u{6cc}")
  vowel = each("", "\u{64e}", "\u{650}")
  expect key_of("{yeh}{vowel}\u{654}") == key_of("\u{626}{vowel}")
  expect key_of("{yeh}\u{654}{vowel}") == key_of("\u{626}{vowel}")
}

// Returns why `cell` isn't a crop's name, or none if it is one.
fn refusal_of(cell: Str) -> Problem? {
  var text = "crop,area\n"
  csv.add_exact_row(edit text, [Text(cell), "1"], ',')
  _ = crops(text) catch problem { return problem }
  none
}

test "any run of ditto marks is refused, but not with anything else beside it" {
  var marks = ""
  for _ in 0..each(1..=3) { marks.add(each("\"", "“", "”", "'", "\u{3003}")) }
  for typed in typings_of(marks) {
    expect refusal_of(typed) is some(problem) and is_about_dittos(problem)
  }

  for name in ["{marks}A", "5{marks}", "{marks}گندم{marks}"] { expect refusal_of(name) is none }
}

test "a word for ditto is refused however it's typed, but only as the whole name" {
  word = each("-do-", "Ditto", "ایضاً", "ایضا")
  expect refusal_of(each(typings_of(word))) is some(problem) and is_about_dittos(problem)
  for name in ["{word} Khan", "Kot {word}", "Do", "Doaba"] { expect refusal_of(name) is none }
}

test "a spreadsheet's error is refused however it's typed, but only as the whole name" {
  error = each("#N/A", "#REF!", "#VALUE!", "#NAME?", "#DIV/0!", "#NULL!", "#NUM!")
  expect refusal_of(each(typings_of(error))) is some(problem)
    and problem.message.contains("spreadsheet's error")
  for name in [
    "{error} 2",
    "Chak {error}",
    "{error[1..]}",
    "{error[..error.size - 1]}",
    "#12",
    "#",
  ] {
    expect refusal_of(name) is none
  }
}
