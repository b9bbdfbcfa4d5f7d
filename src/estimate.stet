// Estimates an area from a sample of villages, and judges whether it can be relied on.
import big
import ./area { Area }

pub type Percent = Int where 0 <= it <= 100

// The evidence that a reliable estimate needs.
pub data Standard { min_villages: Int, max_error: Percent }

fn Standard.allows(self, standard_error: Area?, total: Area) -> Bool {
  standard_error is some(error) and i128(error) * 100 <= i128(total) * @max_error
}

// Why an estimate is unreliable. If several apply, the first is given.
pub table Doubt    | reason: Str {
  no_village       | "not found in any village"
  one_village      | "rests on a single village"
  small_sample     | "too few villages sampled"
  large_error      | "varies too much between villages"
  dominant_village | "one village has most of the land"
}

pub type Estimate {
  pub readonly area: Area,
  pub readonly found_in: Size,  // the number of villages that add anything to the area
  pub readonly standard_error: Area?,
  pub readonly doubt: Doubt?,
}

// What the claims say that an estimate was made from.
pub spec data Evidence {
  area: Int,
  found_in: Int,
  villages_counted: Int,  // those that count towards the standard's minimum
  is_dominated: Bool,     // whether one village has most of the land of a record
}

// The estimate is true to the evidence, and is reliable just when that meets the standard.
pub spec fn Estimate.rests_on(self, evidence: Evidence, standard: Standard) -> Bool {
  is_reliable = evidence.found_in >= 2
    and evidence.villages_counted >= standard.min_villages
    and not evidence.is_dominated
    and @standard_error is some(error)
    and error * 100 <= standard.max_error * evidence.area
  @area == evidence.area and @found_in == evidence.found_in and (@doubt is none) == is_reliable
}

// The usual estimator for villages drawn with replacement. For n villages, the variance of their
// total is (n Σy² - (Σy)²) / (n - 1). It's worked out exactly, since floats would cancel, and
// could put an error that's just at the limit on either side of it.
fn standard_error_of(amounts: [Area]) -> Area? {
  if amounts.size < 2 { return none }
  var squares = big.Integer.from_int(0)
  for amount in amounts { squares = squares.add(square(amount)) }
  spread = squares.mul_int(amounts.size).sub(square(amounts.sum()))
  root_of_quotient(spread, big.Integer.from_int(amounts.size - 1))
}

// The ratio estimator, for when the villages' farmland x has been scaled to a known total, so that
// only the crop's share r = Σy / Σx is in doubt. The variance is n / (n - 1) × Σ(y - r x)², which
// in whole numbers is n Σ(y Σx - x Σy)² / ((n - 1) (Σx)²).
fn ratio_error_of(amounts: [Area], farmland: [Area]) -> Area? {
  if amounts.size < 2 { return none }
  (total, all_farmland) = (amounts.sum(), farmland.sum())
  var squares = big.Integer.from_int(0)
  for at, amount in amounts {
    residual = big.Integer.from_i128(i128(amount) * all_farmland - i128(farmland[at]) * total)
    squares = squares.add(residual.mul(residual))
  }

  root_of_quotient(squares.mul_int(amounts.size), square(all_farmland).mul_int(amounts.size - 1))
}

fn square(amount: Int) -> big.Integer { big.Integer.from_i128(i128(amount) * amount) }

fn root_of_quotient(spread: big.Integer, divisor: big.Integer) -> Area {
  variance = spread.div_rounded(divisor, :floor) else panic("the divisor is above 0")
  variance.magnitude.sqrt().to_integer().to_int() else panic("the error is at most the farmland")
}

fn Estimate.judged(
  amounts: [Area],
  standard_error: Area?,
  standard: Standard,
  villages_counted: Int,
  is_dominated: Bool = false,
) -> Estimate {
  total = amounts.sum()
  found_in = amounts.count(amount => amount > 0)
  doubt: Doubt? = if found_in == 0 {
    :no_village
  } else if found_in == 1 {
    :one_village
  } else if villages_counted < standard.min_villages {
    :small_sample
  } else if not standard.allows(standard_error, total) {
    :large_error
  } else if is_dominated {
    // That village sets the shares, so it hardly differs from them, and the error looks small.
    :dominant_village
  } else {
    none
  }

  Estimate { area: total, found_in, standard_error, doubt }
}

// An area that only the sample gives. `amounts` has the expanded area from each sampled village,
// with a 0 where there was none.
pub fn Estimate.of_sample(amounts: [Area], standard: Standard) -> Estimate {
  spec evidence = Evidence {
    area: amounts.sum(),
    found_in: amounts.count(amount => amount > 0),
    villages_counted: amounts.size,
    is_dominated: false,
  }

  claim result.rests_on(evidence, standard)

  Estimate.judged(amounts, standard_error_of(amounts), standard, villages_counted: amounts.size)
}

// A crop's share of a record. `amounts` has each sampled village's scaled area of the crop, and
// `farmland` has all of its scaled land.
pub fn Estimate.of_share(
  amounts: [Area],
  farmland: [Area],
  is_dominated: Bool,
  standard: Standard,
) -> Estimate {
  spec evidence = Evidence {
    area: amounts.sum(),
    found_in: amounts.count(amount => amount > 0),
    villages_counted: farmland.count(amount => amount > 0),
    is_dominated,
  }

  claim result.rests_on(evidence, standard)

  // A village with no farmland shows how a sample's total varies, but says nothing about shares.
  with_farmland = farmland.count(amount => amount > 0)
  Estimate.judged(amounts, ratio_error_of(amounts, farmland), standard, with_farmland, is_dominated)
}

// The record itself, which doesn't rest on the villages. `farmland` has each sampled village's,
// after it's been scaled to add up to the record.
pub fn Estimate.of_record(farmland: [Area]) -> Estimate {
  claim result.area == farmland.sum() and result.found_in == farmland.count(amount => amount > 0)
  claim result.standard_error == 0 and result.doubt is none

  Estimate {
    area: farmland.sum(),
    found_in: farmland.count(amount => amount > 0),
    standard_error: 0,
    doubt: none,
  }
}

// Returns none if there's no area, or no standard error. This rounds up, so an error that's over
// the limit is never printed as the limit itself.
pub fn Estimate.error_percent(self) -> Int? { (try @standard_error).mul_div(100, @area, :ceiling) }
