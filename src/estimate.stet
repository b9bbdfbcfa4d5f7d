// Estimates an area from a sample of villages, and judges whether it can be relied on.
import big
import ./area { Area }

pub type Percent = Int where 0 <= it <= 100

// The evidence that a reliable estimate needs.
pub data Standard { min_villages: Int, max_error: Percent }

fn Standard.allows(self, standard_error: Area?, total: Area) -> Bool {
  standard_error is some(error) and i128(error) * 100 <= i128(total) * @max_error
}

// The land of a column whose districts have all been scaled to records.
pub data RecordedLand {
  farmland: List<Area>,        // each sampled village's
  has_dominant_village: Bool,  // whether one of them has more than half of it
}

// Why an estimate is unreliable. If several apply, the first is given.
pub table Doubt    | reason: Str {
  no_village       | "not found in any village"
  one_village      | "rests on a single village"
  small_sample     | "too few villages sampled"
  large_error      | "varies too much between villages"
  dominant_village | "one village has most of the land"
}

pub type Estimate {
  pub readonly area: Area,
  pub readonly found_in: Size,  // the number of villages that add anything to the area
  pub readonly standard_error: Area?,
  pub readonly doubt: Doubt?,
  pub readonly is_record: Bool = false,  // if so, the area doesn't rest on the villages
}
  // An estimate that rests on a single village is always unreliable.
  claim if @found_in <= 1 and not @is_record { @doubt is not none }
  claim if @is_record { @standard_error == 0 and @doubt is none }

// The estimate is `total`, from the `found_in` villages that have any, of the `counted` that are
// evidence for it. It's reliable if they're enough for the standard and no village dominates it,
// and only then.
pub spec fn Estimate.rests_on(
  self,
  total: Int,
  found_in: Int,
  counted: Int,
  is_dominated: Bool,
  standard: Standard,
) -> Bool {
  is_reliable = found_in >= 2
    and counted >= standard.min_villages
    and not is_dominated
    and @standard_error is some(error)
    and error * 100 <= standard.max_error * total
  @area == total and @found_in == found_in and (@doubt is none) == is_reliable and not @is_record
}

// The usual estimator for villages drawn with replacement. For n villages, the variance of their
// total is (n Σy² - (Σy)²) / (n - 1). It's worked out exactly, since floats would cancel, and
// could put an error that's just at the limit on either side of it.
fn standard_error_of(amounts: [Area]) -> Area? {
  if amounts.size < 2 { return none }
  var squares = big.Integer.from_int(0)
  for amount in amounts { squares = squares.add(square(amount)) }
  spread = squares.mul_int(amounts.size).sub(square(amounts.sum()))
  root_of_quotient(spread, big.Integer.from_int(amounts.size - 1))
}

// The ratio estimator, for when the villages' farmland x has been scaled to a known total, so that
// only the crop's share r = Σy / Σx is in doubt. The variance is n / (n - 1) × Σ(y - r x)², which
// in whole numbers is n Σ(y Σx - x Σy)² / ((n - 1) (Σx)²).
fn ratio_error_of(amounts: [Area], farmland: [Area]) -> Area? {
  if amounts.size < 2 { return none }
  (total, all_farmland) = (amounts.sum(), farmland.sum())
  var squares = big.Integer.from_int(0)
  for at, amount in amounts {
    residual = big.Integer.from_i128(i128(amount) * all_farmland - i128(farmland[at]) * total)
    squares = squares.add(residual.mul(residual))
  }

  root_of_quotient(squares.mul_int(amounts.size), square(all_farmland).mul_int(amounts.size - 1))
}

fn square(amount: Int) -> big.Integer { big.Integer.from_i128(i128(amount) * amount) }

fn root_of_quotient(spread: big.Integer, divisor: big.Integer) -> Area {
  variance = spread.div_rounded(divisor, :floor) else panic("the divisor is above 0")
  variance.magnitude.sqrt().to_integer().to_int() else panic("the error is at most the farmland")
}

// A village with no farmland shows how a sample's total varies, but says nothing about the crops'
// shares of a record.
fn villages_counted(amounts: [Area], recorded: RecordedLand?) -> Int {
  if recorded is some(land) { land.farmland.count(amount => amount > 0) } else { amounts.size }
}

// `amounts` has the expanded area from each sampled village, with a 0 where there was none. If
// they're a share of a record, `recorded` has the same villages' land.
pub fn Estimate.of(
  amounts: [Area],
  standard: Standard,
  recorded: RecordedLand? = none,
) -> Estimate {
  claim result.rests_on(
    amounts.sum(),
    amounts.count(amount => amount > 0),
    villages_counted(amounts, recorded),
    recorded is some(land) and land.has_dominant_village,
    standard,
  )

  total = amounts.sum()
  found_in = amounts.count(amount => amount > 0)
  standard_error = if recorded is some(land) {
    ratio_error_of(amounts, land.farmland)
  } else {
    standard_error_of(amounts)
  }

  doubt: Doubt? = if found_in == 0 {
    :no_village
  } else if found_in == 1 {
    :one_village
  } else if villages_counted(amounts, recorded) < standard.min_villages {
    :small_sample
  } else if not standard.allows(standard_error, total) {
    :large_error
  } else if recorded is some(land) and land.has_dominant_village {
    // That village sets the shares, so it hardly differs from them, and the error looks small.
    :dominant_village
  } else {
    none
  }

  Estimate { area: total, found_in, standard_error, doubt }
}

// `farmland` has each sampled village's, after it's been scaled to add up to the record.
pub fn Estimate.of_record(farmland: [Area]) -> Estimate {
  claim result.is_record and result.area == farmland.sum()
  claim result.found_in == farmland.count(amount => amount > 0)

  Estimate {
    area: farmland.sum(),
    found_in: farmland.count(amount => amount > 0),
    standard_error: 0,
    doubt: none,
    is_record: true,
  }
}

// Returns none if there's no area, or no standard error. This rounds up, so an error that's over
// the limit is never printed as the limit itself.
pub fn Estimate.error_percent(self) -> Int? { (try @standard_error).mul_div(100, @area, :ceiling) }
