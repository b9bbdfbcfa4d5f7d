test "labels are moved only if they would overlap or stick out" {
  slots = [
    Slot { middle: 5, width: 20 },
    Slot { middle: 50, width: 20 },
    Slot { middle: 150, width: 40 },
    Slot { middle: 160, width: 40 },
  ]
  expect spread(slots) == [10, 50, 135, 175]
}

test "labels never overlap" (drawn: List<(u16, u8)>) {
  slots = drawn.map(((middle, width)) => {
    Slot { middle: Pixels.units(middle), width: Pixels.units(2 * Int(width)) }
  })

  var free: Pixels = 0
  for at, middle in spread(slots) {
    expect middle - half(slots[at].width) >= free
    free = middle + half(slots[at].width)
  }
}
