// Areas of land, and how they're rounded to whole hectares for print.

// Areas are whole square centimetres, so that their sums are exact in any order.
pub const hectare = 100_000_000
pub const earth_surface = 51_000_000_000 * hectare

pub type Area = Int where 0 <= it <= earth_surface

// Returns none for a negative amount, or one that's larger than the Earth.
pub fn from_hectares(hectares: F64) -> Area? {
  (hectares * F64(hectare)).round().to_int(0, earth_surface)
}

// A half rounds up.
pub fn nearest_hectares(area: Area) -> Int {
  claim -hectare < 2 * (result * hectare - area) <= hectare

  (area + hectare / 2) / hectare
}

// Rounds each part up or down to whole hectares, so that they add up to their rounded total. The
// largest fractions are rounded up, and of two equal ones, the earlier.
//
// `decimal.split_by_weights` would scale the parts to the rounded total first, and so could print
// a part of exactly 100 hectares as 101.
pub fn whole_hectares(parts: [Area]) -> List<Int> {
  require parts.sum() <= earth_surface
  claim result.size == parts.size
  claim result.sum() == nearest_hectares(parts.sum())
  claim every i, part in parts { -hectare < result[i] * hectare - part < hectare }

  var wholes = List<Int>(), unprinted = List<Int>()
  for at, part in parts {
    invariant wholes.sum() * hectare + unprinted.sum() == parts[..at].sum()

    wholes.push(part / hectare)
    unprinted.push(part % hectare)
  }

  total = nearest_hectares(parts.sum())
  for printed in wholes.sum()..total {
    invariant wholes.sum() == printed

    // While the printed total falls short, some part has a fraction left to round up.
    invariant wholes.sum() * hectare + unprinted.sum() == parts.sum()
    invariant every i, part in parts { wholes[i] * hectare + unprinted[i] == part }

    largest = unprinted.find_max_by(rest => rest) else panic("only a part can leave a fraction")
    wholes[largest] += 1
    unprinted[largest] -= hectare
  }

  wholes
}
