// Reads the rows of an input file, which is CSV with a heading for each column.
import csv
import unicode

// A mistake in an input, or a warning about one.
pub data Problem { line: Int, message: Text }

// `key` is the same for two names that differ only in case, spacing, invisible characters or the
// keyboard that they were typed on.
pub data Name { text: Text, key: Text }

// `header` has the key of every heading, and `positions` says where the needed ones are.
pub type Row {
  pub readonly line: Int,
  cells: [Text],
  header: [Text],
  positions: read Map<Text, Int>,
}

// Headings may be in any order and any case, and each of `headings` is needed just once. Other
// columns may share a heading, which `csv.named_reader` would refuse.
pub fn each_row(text: Str, headings: [Str], handle: fn(Row) fails Problem) fails Problem {
  var reader = csv.reader(text, ',')
  header = if next_row(edit reader) { reader.row.map(cell => key_of(cell)) } else { [] }
  var positions = Map<Text, Int>()
  for heading in headings {
    positions[heading] = position_of(heading, header, reader.line)
  }

  while next_row(edit reader) {
    row = Row { line: reader.line, cells: reader.row, header, positions }
    if row.cells.size != header.size {
      fail row.problem("a row has a different number of cells than the header")
    }

    handle(row)
  }
}

// Skips empty rows, which a spreadsheet saves as lines of commas. Returns false at the end.
fn next_row(edit reader: csv.Reader) -> Bool fails Problem {
  loop {
    has_row = reader.next() catch e { fail Problem { line: e.line, message: "{e.kind.message()}" } }
    if not has_row { return false }
    if reader.row.any(cell => may_hide_rows(cell)) {
      fail Problem { line: reader.line, message: ditto_marks }
    }

    if reader.row.any(cell => not trim(cell).is_empty()) { return true }
  }
}

const ditto_marks = "a quoted cell runs over several lines, and may have swallowed the rows "
  + "between two ditto marks (\"). Write out what each mark stands for"

// CSV reads all that's between two bare ditto marks as one cell. Each mark was meant as a cell of
// its own, so what's between them begins and ends with a separator.
fn may_hide_rows(cell: Str) -> Bool {
  if not cell.has('\n') { return false }
  between = unicode.trim_where(cell, c => is_unseen(c) and c is not '\r' | '\n')
  separators.has(between[0]) and separators.has(between[between.size - 1])
}

const separators = ascii_set(",\r\n")

fn position_of(heading: Str, header: [Text], line: Int) -> Int fails Problem {
  if header.count(key => key == heading) > 1 {
    fail Problem { line, message: "two columns are headed \"{heading}\"" }
  }

  header.find_where(key => key == heading)
    else fail Problem { line, message: "there's no column headed \"{heading}\"" }
}

pub fn Row.problem(self, message: Str) -> Problem { Problem { line: @line, message } }

fn Row.cell(self, heading: Str) -> Str { @cells[@positions[heading]] }

// Urdu text often has marks of direction and joiners, which a spreadsheet doesn't show.
fn is_unseen(c: Char) -> Bool { c.is_space() or unicode.is_default_ignorable(c) }

fn trim(cell: Str) -> Str { unicode.trim_where(cell, c => is_unseen(c)) }

// An Arabic keyboard has its own kaf and yeh, which look like Urdu's.
fn add_as_urdu(edit key: Text, c: Char) {
  match c {
    '\u{643}' => key.push_char('\u{6a9}')
    '\u{649}' | '\u{64a}' => key.push_char('\u{6cc}')
    // This is the same as U+064A and a hamza, so the two have to get the same key.
    '\u{626}' => key.add("\u{6cc}\u{654}")
    else => key.push_char(c)
  }
}

// A space is only kept between two digits, since Chak 11 2 and Chak 1 12 are different villages.
pub fn key_of(name: Str) -> Text {
  var joined = "", previous = ' ', is_after_space = false
  for c in name.chars {
    if c.is_space() {
      is_after_space = true
    } else if not unicode.is_default_ignorable(c) {
      if is_after_space and unicode.is_digit(previous) and unicode.is_digit(c) { joined.push(' ') }
      add_as_urdu(edit joined, c)
      (previous, is_after_space) = (c, false)
    }
  }

  unicode.name_key(joined)
}

const ditto_keys: List<Text> = ["-do-", "ditto", "ایضاً", "ایضا"].map(word => key_of(word))

fn Name.is_ditto(self) -> Bool {
  ditto_keys.has(@key) or @key.chars.all(c => c is '"' | '“' | '”' | '\'' | '\u{3003}')
}

const error_keys: List<Text> =
  ["#N/A", "#REF!", "#VALUE!", "#NAME?", "#DIV/0!", "#NULL!", "#NUM!"].map(error => key_of(error))

// Every name is read here. What only stands in for one is refused, since all the rows that have it
// would be taken for the same place or crop.
fn Row.name_in(self, heading: Str, cell: Str) -> Name? {
  key = key_of(cell)
  if key.is_empty() { return none }
  name = Name { text: unicode.words(cell).join(" "), key }
  if name.is_ditto() {
    advice = "Write out what it stands for"
    fail @problem("the {heading} is \"{name.text}\", but ditto marks aren't names. {advice}")
  }

  if error_keys.has(name.key) {
    advice = "Put the name in its place"
    fail @problem("the {heading} is \"{name.text}\", which is a spreadsheet's error. {advice}")
  }

  name
}

pub fn Row.optional_name(self, heading: Str) -> Name? { @name_in(heading, @cell(heading)) }

// Finds a name other than `expected` under `heading`, which any number of columns may have.
pub fn Row.other_name(self, heading: Str, expected: Name) -> Name? {
  for at, key in @header {
    if key != heading or @cells[at] == expected.text { continue }
    if @name_in(heading, @cells[at]) is some(name) and name.key != expected.key { return name }
  }

  none
}

pub fn Row.name(self, heading: Str) -> Name {
  @optional_name(heading) else fail @problem("the {heading} is blank")
}

pub fn Row.zero_or_more(self, heading: Str) -> F64 {
  cell = trim(@cell(heading))
  if cell.to_float() is some(number) and 0 <= number <= F64.max_value() { return number }
  fail @problem("{heading} must be a number that's 0 or more, not \"{cell}\"")
}

pub fn Row.above_zero(self, heading: Str) -> F64 {
  cell = trim(@cell(heading))
  if cell.to_float() is some(number) and 0 < number <= F64.max_value() { return number }
  fail @problem("{heading} must be a number above 0, not \"{cell}\"")
}
