// Decides when two names are the same, and what can't be a name.
import unicode

// `key` is the same for two names that differ only in case, spacing, invisible characters or the
// keyboard that they were typed on.
pub data Name { text: Text, key: Text }

// An Arabic keyboard has its own kaf and yeh, which look like Urdu's.
fn add_as_urdu(edit key: Text, c: Char) {
  match c {
    '\u{643}' => key.push_char('\u{6a9}')
    '\u{649}' | '\u{64a}' => key.push_char('\u{6cc}')
    // This is the same as U+064A and a hamza, so the two have to get the same key.
    '\u{626}' => key.add("\u{6cc}\u{654}")
    else => key.push_char(c)
  }
}

// A space is only kept between two digits, since Chak 11 2 and Chak 1 12 are different villages.
pub fn key_of(name: Str) -> Text {
  var joined = "", previous = ' ', is_after_space = false
  for c in name.chars {
    if c.is_space() {
      is_after_space = true
    } else if not unicode.is_default_ignorable(c) {
      if is_after_space and unicode.is_digit(previous) and unicode.is_digit(c) { joined.push(' ') }
      add_as_urdu(edit joined, c)
      (previous, is_after_space) = (c, false)
    }
  }

  unicode.name_key(joined)
}

// Returns none if nothing can be seen in `typed`.
pub fn Name.of(typed: Str) -> Name? {
  key = key_of(typed)
  if key.is_empty() { return none }
  Name { text: unicode.words(typed).join(" "), key }
}

// What only stands in for a name. All the rows that have one would be taken for the same place or
// crop. A message gives `objection` after the text that was found.
pub table StandIn   | objection: Str {
  ditto             | "but ditto marks aren't names. Write out what it stands for"
  spreadsheet_error | "which is a spreadsheet's error. Put the name in its place"
}

const ditto_keys: List<Text> = ["-do-", "ditto", "ایضاً", "ایضا"].map(word => key_of(word))

fn Name.is_ditto(self) -> Bool {
  ditto_keys.has(@key) or @key.chars.all(c => c is '"' | '“' | '”' | '\'' | '\u{3003}')
}

const error_keys: List<Text> =
  ["#N/A", "#REF!", "#VALUE!", "#NAME?", "#DIV/0!", "#NULL!", "#NUM!"].map(error => key_of(error))

pub fn Name.stand_in(self) -> StandIn? {
  if @is_ditto() { :ditto } else if error_keys.has(@key) { :spreadsheet_error } else { none }
}
