import ./area { hectare }

fn estimate(hectares: [Int], min_villages: Int = 1, max_error: Percent = 30) -> Estimate {
  Estimate.of_sample(hectares.map(amount => amount * hectare), Standard { min_villages, max_error })
}

test "a worked example" {
  // The mean is 30, the squared deviations add up to 1,000, and 5 / 4 of that is 35.355².
  found = estimate([10, 20, 30, 40, 50])
  expect found.area == 150 * hectare and found.standard_error == 3_535_533_905
  expect found.error_percent() == 24 and found.doubt is none
}

test "a village without the crop adds to the variation" {
  expect estimate([7, 7]).standard_error == 0
  expect estimate([7, 7, 0]).error_percent() == 50
}

test "a single village is unreliable under the loosest standard" {
  expect estimate([9], max_error: 100).doubt == :one_village
  expect estimate([0, 9, 0, 0, 0, 0], max_error: 100).doubt == :one_village
  expect estimate([9]).standard_error is none
}

test "a small sample is unreliable even if its villages agree" {
  expect estimate([7, 7], min_villages: 3).doubt == :small_sample
  expect estimate([7, 7], min_villages: 2).doubt is none
}

test "an error that's just at the limit is accepted" {
  expect estimate([35, 65]).error_percent() == 30 and estimate([35, 65]).doubt is none
  expect estimate([3499, 6501]).error_percent() == 31
  expect estimate([3499, 6501]).doubt == :large_error
}

test "the smallest and largest totals" {
  expect estimate([0, 0]).doubt == :no_village and estimate([0, 0]).error_percent() is none
  expect estimate([51_000_000_000, 0, 0]).standard_error == area.earth_surface
}

test "the standard error matches the textbook's formula" (first: u16, others: List<u16>) {
  if others.is_empty() { return }
  hectares = [Int(first)] + others.map(amount => Int(amount))
  n = F64(hectares.size)
  mean = F64(hectares.sum()) / n
  var deviations = 0.0
  for amount in hectares { deviations += (F64(amount) - mean).powi(2) }

  error = estimate(hectares).standard_error else panic("there are at least two villages")
  expect (F64(error) / 1e8 - (n / (n - 1) * deviations).sqrt()).abs() < 1e-6
}

// Each village is given as its hectares of the crop, and of other crops.
fn share(
  villages: [(Int, Int)],
  min_villages: Int = 1,
  max_error: Percent = 30,
  is_dominated: Bool = false,
) -> Estimate {
  amounts: List<Area> = villages.map(((crop, _)) => crop * hectare)
  farmland: List<Area> = villages.map(((crop, others)) => (crop + others) * hectare)
  Estimate.of_share(amounts, farmland, is_dominated, Standard { min_villages, max_error })
}

test "a share of a record only varies with the villages' mix of crops, and not with their size" {
  expect share([(1, 3), (100, 300), (0, 0)]).standard_error == 0
  expect share([(65, 35), (35, 65)]).standard_error == 30 * hectare
}

test "a share of a record is judged by the usual rules" {
  expect share([(65, 35), (35, 65)]).doubt is none
  expect share([(65, 35), (35, 65)], max_error: 29).doubt == :large_error
  expect share([(65, 35), (35, 65)], min_villages: 3).doubt == :small_sample
  expect share([(9, 1), (0, 0)], max_error: 100).doubt == :one_village
  expect share([(9, 1)]).doubt == :one_village and share([(9, 1)]).standard_error is none
}

test "a dominant village is only given as the reason if there's no other" {
  (villages, min_villages, max_error, doubt) = each(
    ([(90, 10), (0, 10)], 3, 0, Doubt.one_village),
    ([(90, 10), (5, 5)], 3, 0, Doubt.small_sample),
    ([(90, 10), (5, 5)], 2, 0, Doubt.large_error),
    ([(90, 10), (5, 5)], 2, 100, Doubt.dominant_village),
  )
  expect share(villages, min_villages, max_error, is_dominated: true).doubt == doubt
}

test "the largest errors of a share" {
  expect share([(1, 0), (0, 50_999_999_999)]).error_percent() == 200
  expect share([(25_500_000_000, 0), (0, 25_500_000_000)]).standard_error == area.earth_surface / 2
}

test "the error of a share matches the formula in README.md" (
  first: u16,
  others: List<(u16, u16)>,
) {
  if others.is_empty() { return }
  villages = [(Int(first), 1)] + others.map(((crop, rest)) => (Int(crop), Int(rest)))
  n = F64(villages.size)
  r = F64(villages.sum(((crop, _)) => crop)) / F64(villages.sum(((crop, rest)) => crop + rest))
  var deviations = 0.0
  for (crop, rest) in villages { deviations += (F64(crop) - r * F64(crop + rest)).powi(2) }

  error = share(villages).standard_error else panic("there are at least two villages")
  expect (F64(error) / 1e8 - (n / (n - 1) * deviations).sqrt()).abs() < 1e-6
}
