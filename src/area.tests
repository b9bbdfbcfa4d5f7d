fn rounded(hectares: [F64]) -> List<Int> {
  whole_hectares(hectares.map(amount => from_hectares(amount) else panic("it's in range")))
}

test "the largest fractions are rounded up" {
  expect rounded([1.2, 2.5, 3.4, 4.9]) == [1, 3, 3, 5]
  expect rounded([0.6, 0.6, 0.6]) == [1, 1, 0]
  expect rounded([0.1, 0.1]) == [0, 0]
  expect rounded([]) == []
}

test "a whole number of hectares is printed as it is" {
  expect rounded([100.0, 0.25, 0.25]) == [100, 1, 0]
}

test "a smaller part is never printed as more than a larger one" (amounts: List<u32>) {
  parts: List<Area> = amounts.map(amount => Int(amount) * 1_000_003)
  wholes = whole_hectares(parts)
  for i, part in parts {
    for j, other in parts {
      if part < other { expect wholes[i] <= wholes[j] }
    }
  }
}

test "an area is rounded to the nearest square centimetre" {
  expect from_hectares(1.4e-8) == 1 and from_hectares(1.6e-8) == 2
  expect from_hectares(0.29) == 29_000_000  // As floats, 0.29 × 1e8 falls just short.
}

test "an area has to fit on the Earth" {
  expect from_hectares(0.1 + 0.2) == 30_000_000
  expect from_hectares(51e9) == earth_surface
  expect from_hectares(each(-1.0, 52e9, F64.infinity())) is none
}
