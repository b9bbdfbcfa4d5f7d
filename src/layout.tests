import ./area { hectare }
import ./combine { Minimum }
import ./mosaic { Mosaic }
import ./survey { District, Village }

fn district(province: Str, name: Str, wheat: Int, rice: Int) -> District {
  village = Village { crops: Map.of_pairs([("Wheat", wheat * hectare), ("Rice", rice * hectare)]) }
  District { province, name, villages: [village] }
}

fn columns_of(districts: [District]) -> List<Column> {
  Mosaic.of(districts, Minimum { villages: 1, farmland: 0 }, max_error: 30).columns
}

test "columns are as wide as their farmland, with a wider gap between provinces" {
  columns =
    columns_of([district("P", "a", 45, 15), district("P", "b", 0, 30), district("S", "c", 10, 0)])
  expect place(columns, 1000, 400).flat_map(stack => stack.tiles) == [
    Rect { x: 0, y: 100, width: 600, height: 300 },
    Rect { x: 0, y: 0, width: 600, height: 100 },
    Rect { x: 602, y: 0, width: 300, height: 400 },
    Rect { x: 914, y: 0, width: 100, height: 400 },
  ]
}

test "tiles fill their column, and never overlap" (drawn: List<(Bool, u16, u16)>) {
  var districts: List<District> = [district("P", "first", 1, 0)]
  for at, (is_sindh, wheat, rice) in drawn {
    districts.push(district(if is_sindh { "S" } else { "P" }, "d{at}", wheat, rice))
  }

  stacks = place(columns_of(districts), 1000, 400)
  expect stacks.sum(stack => stack.frame.width) == 1000
  for at, stack in stacks {
    if at > 0 { expect stack.frame.x > stacks[at - 1].frame.right() }
    var top: Pixels = 400
    for rect in stack.tiles {
      expect rect.x == stack.frame.x and rect.bottom() == top
      top = rect.y
    }

    expect stack.tiles.is_empty() or top == 0
  }
}
