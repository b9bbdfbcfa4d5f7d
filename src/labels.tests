import ./fixtures { mosaic_of, wheat_district }

// Their middles are at 300, 752 and 964.
fn three_columns() -> (List<Column>, List<Stack>) {
  districts = [
    wheat_district("Punjab", "Okara", 2, 300),
    wheat_district("Punjab", "Attock", 1, 100),
    wheat_district("Punjab", "Chakwal", 1, 100),
    wheat_district("Punjab", "Jhelum", 1, 100),
    wheat_district("Sindh", "Dadu", 1, 100),
  ]
  columns = mosaic_of(districts).columns
  (columns, layout.place(columns, 1000, 400))
}

// Lists each piece of text after its x, which follows `marker` in the same line of the SVG.
fn placed_words(section: Section, marker: Str) -> List<Text> {
  section.content.text().lines().filter_map(line => {
    x = try (try line.cut_text(marker).1).split_in(ascii_set("\" ")).first()
    words = try (try line.strip_suffix("</text>")).cut_last('>').1
    "{x}: {words}"
  })
}

test "each province's name is above its own columns" {
  (columns, stacks) = three_columns()
  expect placed_words(provinces(columns, stacks), "<text x=\"") == ["451: Punjab", "964: Sindh"]
}

test "each column's name and total are below it" {
  (columns, stacks) = three_columns()
  expect placed_words(column_names(columns, stacks), "<text x=\"") == [
    "300: Okara",
    "300: 600 ha",
    "752: Attock",
    "752: &amp; 2 others",
    "752: 300 ha",
    "964: Dadu",
    "964: 100* ha",
  ]
  expect placed_words(slanted_names(columns, stacks), "translate(")
    == ["300: Okara", "752: Attock &amp; 2 others", "964: Dadu"]
}

test "labels are moved only if they would overlap or stick out" {
  slots = [
    Slot { middle: 5, width: 20 },
    Slot { middle: 50, width: 20 },
    Slot { middle: 150, width: 40 },
    Slot { middle: 160, width: 40 },
  ]
  expect spread(slots) == [10, 50, 135, 175]
}

test "labels never overlap" (drawn: List<(u16, u8)>) {
  slots = drawn.map(((middle, width)) => {
    Slot { middle: Pixels.units(middle), width: Pixels.units(2 * Int(width)) }
  })

  var free: Pixels = 0
  for at, middle in spread(slots) {
    expect middle - half(slots[at].width) >= free
    free = middle + half(slots[at].width)
  }
}
