// Reads the rows of an input file, which is CSV with a heading for each column.
import csv
import unicode

// A mistake in an input, or a warning about one.
pub data Problem { line: Int, message: Text }

// `key` is the same for two names that differ only in case or spacing.
pub data Name { text: Text, key: Text }

pub type Row { reader: read csv.Reader }

// Headings may be in any order and any case, and columns that aren't in `headings` are ignored.
pub fn each_row(text: Str, headings: [Str], handle: fn(Row) fails Problem) fails Problem {
  {
    var reader = csv.named_reader(text, ',')
    reader.rename_columns(heading => unicode.name_key(heading))
    for heading in headings {
      if not reader.names.any(name => name == heading) {
        fail Problem { line: reader.line, message: "there's no column headed \"{heading}\"" }
      }
    }

    while reader.next() {
      // A spreadsheet saves an empty row as a line of commas.
      if not reader.row.all(cell => cell.is_blank()) { handle(Row { reader }) }
    }
  } catch csv.ParseError(e) {
    fail Problem { line: e.line, message: "{e.kind.message()}" }
  }
}

pub fn Row.line(self) -> Int { @reader.line }

pub fn Row.problem(self, message: Str) -> Problem { Problem { line: @line(), message } }

fn Row.cell(self, heading: Str) -> Str {
  unicode.trim(@reader.get(heading) else panic("each_row has checked the headings"))
}

// A space is only kept between two digits, since Chak 11 2 and Chak 1 12 are different villages.
fn key_of(words: [Str]) -> Text {
  if words is [only] { return unicode.name_key(only) }
  var joined = ""
  for word in words {
    if joined.bytes.last() is some('0'..='9') and word[0].is_digit() { joined.push(' ') }
    joined.add(word)
  }

  unicode.name_key(joined)
}

pub fn Row.optional_name(self, heading: Str) -> Name? {
  words = unicode.words(@cell(heading))
  if words.is_empty() { none } else { Name { text: words.join(" "), key: key_of(words) } }
}

pub fn Row.name(self, heading: Str) -> Name {
  @optional_name(heading) else fail @problem("the {heading} is blank")
}

pub fn Row.zero_or_more(self, heading: Str) -> F64 {
  if @cell(heading).to_float() is some(number) and 0 <= number <= F64.max_value() { return number }
  fail @problem("{heading} must be a number that's 0 or more, not \"{@cell(heading)}\"")
}

pub fn Row.above_zero(self, heading: Str) -> F64 {
  if @cell(heading).to_float() is some(number) and 0 < number <= F64.max_value() { return number }
  fail @problem("{heading} must be a number above 0, not \"{@cell(heading)}\"")
}
