// Keeps a name that's written from right to left, as in Urdu, from reordering the words around it.

// Use this on any name that shares a line with other words. Without it, a viewer would draw the
// number that follows the name on its far side.
pub fn isolate(name: Str) -> Text {
  if name.is_ascii() { return name }
  var isolated = "\u{2068}"
  for c in name.chars {
    // The name's own isolating marks could end ours too early or too late.
    if c is not '\u{2066}'..='\u{2069}' { isolated.push_char(c) }
  }

  isolated + "\u{2069}"
}

expect isolate("Wheat") == "Wheat"
expect isolate("\u{2069}گندم\u{2067}") == "\u{2068}گندم\u{2069}"
