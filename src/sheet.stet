// Reads the rows of an input file, which is CSV with a heading for each column.
import csv
import unicode
import ./names { Name }

// A mistake in an input, or a warning about one.
pub data Problem { line: Int, message: Text }

// `header` has the key of every heading, and `positions` says where the needed ones are.
pub type Row {
  pub readonly line: Int,
  cells: [Text],
  header: [Text],
  positions: read Map<Text, Int>,
}

// Headings may be in any order and any case, and each of `headings` is needed just once. Other
// columns may share a heading, which `csv.named_reader` would refuse.
pub fn each_row(text: Str, headings: [Str], handle: fn(Row) fails Problem) fails Problem {
  var reader = csv.reader(text, ',')
  header = if next_row(edit reader) { reader.row.map(cell => names.key_of(cell)) } else { [] }
  var positions = Map<Text, Int>()
  for heading in headings {
    positions[heading] = position_of(heading, header, reader.line)
  }

  while next_row(edit reader) {
    row = Row { line: reader.line, cells: reader.row, header, positions }
    if row.cells.size != header.size {
      fail row.problem("a row has a different number of cells than the header")
    }

    handle(row)
  }
}

// Skips empty rows, which a spreadsheet saves as lines of commas. Returns false at the end.
fn next_row(edit reader: csv.Reader) -> Bool fails Problem {
  loop {
    has_row = reader.next() catch e { fail Problem { line: e.line, message: "{e.kind.message()}" } }
    if not has_row { return false }
    if reader.row.any(cell => may_hide_rows(cell)) {
      fail Problem { line: reader.line, message: swallowed_rows }
    }

    if reader.row.any(cell => not trim(cell).is_empty()) { return true }
  }
}

const swallowed_rows = "a quoted cell runs over several lines, and may have swallowed the rows "
  + "between two ditto marks (\"). Write out what each mark stands for"

// CSV reads all that's between two bare ditto marks as one cell. Each mark was meant as a cell of
// its own, so what's between them begins and ends with a separator.
fn may_hide_rows(cell: Str) -> Bool {
  if not cell.has('\n') { return false }
  between = unicode.trim_where(cell, c => is_unseen(c) and c is not '\r' | '\n')
  separators.has(between[0]) and separators.has(between[between.size - 1])
}

const separators = ascii_set(",\r\n")

fn position_of(heading: Str, header: [Text], line: Int) -> Int fails Problem {
  if header.count(key => key == heading) > 1 {
    fail Problem { line, message: "two columns are headed \"{heading}\"" }
  }

  header.find_where(key => key == heading)
    else fail Problem { line, message: "there's no column headed \"{heading}\"" }
}

pub fn Row.problem(self, message: Str) -> Problem { Problem { line: @line, message } }

fn Row.cell(self, heading: Str) -> Str { @cells[@positions[heading]] }

// Urdu text often has marks of direction and joiners, which a spreadsheet doesn't show.
fn is_unseen(c: Char) -> Bool { c.is_space() or unicode.is_default_ignorable(c) }

fn trim(cell: Str) -> Str { unicode.trim_where(cell, c => is_unseen(c)) }

// Every name is read here, so that none of them can be a stand-in.
fn Row.name_in(self, heading: Str, cell: Str) -> Name? {
  name = try Name.of(cell)
  if name.stand_in() is some(stand_in) {
    fail @problem("the {heading} is \"{name.text}\", {stand_in.objection}")
  }

  name
}

pub fn Row.optional_name(self, heading: Str) -> Name? { @name_in(heading, @cell(heading)) }

// Finds a name other than `expected` under `heading`, which any number of columns may have.
pub fn Row.other_name(self, heading: Str, expected: Name) -> Name? {
  for at, key in @header {
    if key != heading { continue }

    // This only saves time. Most rows repeat the name exactly, and working out a key is slow.
    if @cells[at] == expected.text { continue }
    if @name_in(heading, @cells[at]) is some(name) and name.key != expected.key { return name }
  }

  none
}

pub fn Row.name(self, heading: Str) -> Name {
  @optional_name(heading) else fail @problem("the {heading} is blank")
}

pub fn Row.zero_or_more(self, heading: Str) -> F64 {
  cell = trim(@cell(heading))
  if cell.to_float() is some(number) and 0 <= number <= F64.max_value() { return number }
  fail @problem("{heading} must be a number that's 0 or more, not \"{cell}\"")
}

pub fn Row.above_zero(self, heading: Str) -> F64 {
  cell = trim(@cell(heading))
  if cell.to_float() is some(number) and 0 < number <= F64.max_value() { return number }
  fail @problem("{heading} must be a number above 0, not \"{cell}\"")
}
