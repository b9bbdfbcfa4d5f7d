// Gives each crop a color that's light enough for dark labels and hatching to show on it.

const chosen: List<Text> = [
  "#ecc561", "#86bd83", "#a9cfe8", "#d58f6c", "#f5e6a8", "#5fb0aa",
  "#c3a6d6", "#e89aac", "#c0d468", "#b8ab98", "#839fdb", "#f3ae7d",
]

pub type Palette { colors: Map<Text, Text> }

// Later crops step around the color wheel by about the golden angle, so that neighbours differ.
fn color_at(rank: Size) -> Text {
  if rank < chosen.size { return chosen[rank] }
  "hsl({rank * 137 % 360}, 50%, {66 + rank % 3 * 8}%)"
}

pub fn Palette.of(crops: [Text]) -> Palette {
  var colors = Map<Text, Text>()
  for rank, crop in crops { colors[crop] = color_at(rank) }
  Palette { colors }
}

pub fn Palette.color(self, crop: Str) -> Str { @colors[crop] }

expect Set.of(List.filled_by(300, rank => color_at(rank))).size == 300
