// Places the tiles. Positions are measured from the top left of the plot.
import ./mosaic { Column }

pub type Pixels = Decimal(3)

pub data Rect { x: Pixels, y: Pixels, width: Pixels, height: Pixels }

pub fn Rect.right(self) -> Pixels { @x + @width }

pub fn Rect.middle(self) -> Pixels { @x + @width.div(2, :down) }

pub fn Rect.bottom(self) -> Pixels { @y + @height }

// A column's outline, and a rectangle for each of its tiles.
pub data Stack { frame: Rect, tiles: List<Rect> }

pub fn right_edge(stacks: [Stack]) -> Pixels { stacks[stacks.size - 1].frame.right() }

const district_gap: Pixels = 2
const province_gap: Pixels = 12

// Whether `size` is `part / whole` of `length`, to within a thousandth of a pixel.
spec fn is_share(size: Pixels, length: Pixels, part: Int, whole: Int) -> Bool {
  -whole < size.units * whole - length.units * part < whole
}

// Whether the rectangles are piled from the bottom of the frame to its top, with no gap or overlap.
spec fn is_piled_in(rects: [Rect], frame: Rect) -> Bool {
  every i, rect in rects {
    floor = if i == 0 { frame.y.units + frame.height.units } else { rects[i - 1].y.units }
    rect.x == frame.x
      and rect.width == frame.width
      and rect.y.units + rect.height.units == floor
      and (i < rects.size - 1 or rect.y == frame.y)
  }
}

// The first tile is at the bottom.
fn stack_tiles(column: Column, frame: Rect) -> List<Rect> {
  claim result.size == column.tiles.size
  claim is_piled_in(result, frame)
  claim every i, rect in result {
    rect.x == frame.x
      and rect.width == frame.width
      and is_share(rect.height, frame.height, column.tiles[i].estimate.area, column.total.area)
  }

  if column.tiles.is_empty() { return [] }
  heights = frame.height.split_by_weights(column.tiles.map(tile => tile.estimate.area))
    else panic("a tile has some area")
  var rects = List<Rect>(), y = frame.bottom()
  for at, height in heights {
    invariant y.units
      == if at == 0 { frame.y.units + frame.height.units } else { rects[at - 1].y.units }

    y -= height
    rects.push(Rect { ..frame, y, height })
  }

  rects
}

// The columns' widths add up to `width`. The gaps between them are extra, so that they take nothing
// from a narrow column.
pub fn place(columns: [Column], width: Pixels, height: Pixels) -> List<Stack> {
  require columns.any(column => column.total.area > 0)
  spec farmland = columns.sum(column => column.total.area)
  claim result.size == columns.size
  claim every c, column in columns {
    is_share(result[c].frame.width, width, column.total.area, farmland)
      and result[c].tiles.size == column.tiles.size
  }

  claim every c, column in columns {
    every i, rect in result[c].tiles {
      rect.width == result[c].frame.width
        and is_share(rect.height, height, column.tiles[i].estimate.area, column.total.area)
    }
  }

  // No tile hides another: the columns stand side by side, and each is filled by its own tiles.
  claim every stack in result {
    stack.frame.y == 0 and stack.frame.height == height and is_piled_in(stack.tiles, stack.frame)
  }

  claim every c in 1..result.size {
    result[c].frame.x.units > result[c - 1].frame.x.units + result[c - 1].frame.width.units
  }

  widths = width.split_by_weights(columns.map(column => column.total.area))
    else panic("a column has some area")
  var stacks = List<Stack>(), x: Pixels = 0
  for at, column in columns {
    invariant at == 0 or x.units == stacks[at - 1].frame.x.units + stacks[at - 1].frame.width.units

    if at > 0 {
      x += if column.province == columns[at - 1].province { district_gap } else { province_gap }
    }

    frame = Rect { x, y: 0, width: widths[at], height }
    stacks.push(Stack { frame, tiles: stack_tiles(column, frame) })
    x = frame.right()
  }

  stacks
}
