import csv
import ./fixtures { typings_of }
import ./sheet { Problem }

test "in every script, names match only if they have the same numbers" {
  ranges = unicode.category_ranges("Nd") else panic("Nd is the category of digits")
  for range in ranges.chunks(2) {
    for code in range[0]..=range[1] {
      digit = Char.of(u32(code)) else panic("a digit is a character")
      expect key_of("Chak {digit} {digit}") != key_of("Chak {digit}{digit}")
      expect key_of("Chak {digit} 1") != key_of("Chak {digit}1")
      expect key_of("Chak 1 {digit}") != key_of("Chak 1{digit}")
      expect key_of("Chak {digit}  {digit} A") == key_of("chak{digit} {digit}a")
    }
  }
}

// Urdu's kaf and yeh for Arabic's kaf, yeh and alef maksura.
table urdu_form(letter: Char) -> Char {
  '\u{643}'              => '\u{6a9}'
  '\u{64a}' or '\u{649}' => '\u{6cc}'
  else                   => letter
}

test "no two letters of the Arabic script match, except the forms of kaf and of yeh" {
  var letter_by_key = Map<Text, Char>()
  for code in 0x620..=0x77f {
    letter = Char.of(u32(code)) else panic("it's below the surrogates")
    expect key_of("{letter}") == key_of("{urdu_form(letter)}")
    expect letter_by_key.get_or_insert(key_of("{letter}"), urdu_form(letter)) == urdu_form(letter)
  }
}

// Unicode defines U+0626 as Arabic's yeh with a hamza above it.
test "a yeh with a hamza is the same in one character or two, whichever yeh it has" {
  yeh = each("\u{64a}", "\u{649}", "\u{6cc}")
  vowel = each("", "\u{64e}", "\u{650}")
  expect key_of("{yeh}{vowel}\u{654}") == key_of("\u{626}{vowel}")
  expect key_of("{yeh}\u{654}{vowel}") == key_of("\u{626}{vowel}")
}

// Returns why `cell` isn't a crop's name, or none if it is one.
fn refusal_of(cell: Str) -> Problem? {
  var text = "crop,area\n"
  csv.add_exact_row(edit text, [Text(cell), "1"], ',')
  sheet.each_row(text, ["crop"], row => { _ = row.name("crop") }) catch problem { return problem }
  none
}

test "any run of ditto marks is refused, but not with anything else beside it" {
  var marks = ""
  for _ in 0..each(1..=3) { marks.add(each("\"", "“", "”", "'", "\u{3003}")) }
  for typed in typings_of(marks) {
    expect refusal_of(typed) is some(problem) and problem.message.contains("ditto marks")
  }

  for name in ["{marks}A", "5{marks}", "{marks}گندم{marks}"] { expect refusal_of(name) is none }
}

test "a word for ditto is refused however it's typed, but only as the whole name" {
  word = each("-do-", "Ditto", "ایضاً", "ایضا")
  expect refusal_of(each(typings_of(word))) is some(problem)
    and problem.message.contains("ditto marks")
  for name in ["{word} Khan", "Kot {word}", "Do", "Doaba"] { expect refusal_of(name) is none }
}

test "a spreadsheet's error is refused however it's typed, but only as the whole name" {
  error = each("#N/A", "#REF!", "#VALUE!", "#NAME?", "#DIV/0!", "#NULL!", "#NUM!")
  expect refusal_of(each(typings_of(error))) is some(problem)
    and problem.message.contains("spreadsheet's error")
  for name in [
    "{error} 2",
    "Chak {error}",
    "{error[1..]}",
    "{error[..error.size - 1]}",
    "#12",
    "#",
  ] {
    expect refusal_of(name) is none
  }
}
