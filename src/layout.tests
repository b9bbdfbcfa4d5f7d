import ./area { hectare }
import ./fixtures { district_of, mosaic_of, village_with }
import ./survey { District }

// A district of one village, with these hectares of each crop.
fn one_village(province: Str, name: Str, wheat: Int, rice: Int) -> District {
  village = village_with([("Wheat", wheat * hectare), ("Rice", rice * hectare)])
  district_of(province, name, [village])
}

test "columns are as wide as their farmland, with a wider gap between provinces" {
  districts = [
    one_village("P", "a", 45, 15),
    one_village("P", "b", 0, 30),
    one_village("S", "c", 10, 0),
  ]
  columns = mosaic_of(districts, min_villages: 1).columns
  expect place(columns, 1000, 400).flat_map(stack => stack.tiles) == [
    Rect { x: 0, y: 100, width: 600, height: 300 },
    Rect { x: 0, y: 0, width: 600, height: 100 },
    Rect { x: 602, y: 0, width: 300, height: 400 },
    Rect { x: 914, y: 0, width: 100, height: 400 },
  ]
}

test "tiles fill their column, and never overlap" (drawn: List<(Bool, u16, u16)>) {
  var districts: List<District> = [one_village("P", "first", 1, 0)]
  for at, (is_sindh, wheat, rice) in drawn {
    districts.push(one_village(if is_sindh { "S" } else { "P" }, "d{at}", wheat, rice))
  }

  stacks = place(mosaic_of(districts, min_villages: 1).columns, 1000, 400)
  expect stacks.sum(stack => stack.frame.width) == 1000
  for at, stack in stacks {
    if at > 0 { expect stack.frame.x > stacks[at - 1].frame.right() }
    var top: Pixels = 400
    for rect in stack.tiles {
      expect rect.x == stack.frame.x and rect.bottom() == top
      top = rect.y
    }

    expect stack.tiles.is_empty() or top == 0
  }
}
