// Estimates an area from a sample of villages, and judges whether it can be relied on.
import big
import ./area { Area }

pub type Percent = Int where 0 <= it <= 100

// The evidence that a reliable estimate needs.
pub data Standard { min_villages: Int, max_error: Percent }

// Why an estimate is unreliable. If several apply, the first is given.
pub table Doubt | reason: Str {
  no_village    | "not found in any village"
  one_village   | "rests on a single village"
  small_sample  | "too few villages sampled"
  large_error   | "varies too much between villages"
}

pub type Estimate {
  pub readonly area: Area,
  pub readonly found_in: Size,  // the number of villages that add anything to the area
  pub readonly standard_error: Area?,
  pub readonly doubt: Doubt?,
}
  // An estimate that rests on a single village is always unreliable.
  claim if @found_in <= 1 { @doubt is not none }

// The estimate is `total`, from the `found_in` of `sampled` villages that have any. It's reliable
// if they're enough for the standard, and only then.
pub spec fn Estimate.rests_on(
  self,
  total: Int,
  found_in: Int,
  sampled: Int,
  standard: Standard,
) -> Bool {
  is_reliable = found_in >= 2
    and sampled >= standard.min_villages
    and @standard_error is some(error)
    and error * 100 <= standard.max_error * total
  @area == total and @found_in == found_in and (@doubt is none) == is_reliable
}

// The usual estimator for villages drawn with replacement. For n villages, the variance of their
// total is (n Σy² - (Σy)²) / (n - 1). It's worked out exactly, since floats would cancel, and
// could put an error that's just at the limit on either side of it.
fn standard_error_of(amounts: [Area]) -> Area? {
  if amounts.size < 2 { return none }
  var squares = big.Integer.from_int(0)
  for amount in amounts { squares = squares.add(square(amount)) }
  spread = squares.mul_int(amounts.size).sub(square(amounts.sum()))
  variance = spread.div_rounded(big.Integer.from_int(amounts.size - 1), :floor)
    else panic("there are at least two villages")
  variance.magnitude.sqrt().to_integer().to_int() else panic("the error is at most the total")
}

fn square(amount: Int) -> big.Integer { big.Integer.from_i128(i128(amount) * amount) }

// `amounts` has the expanded area from each sampled village, with a 0 where there was none.
pub fn Estimate.of(amounts: [Area], standard: Standard) -> Estimate {
  claim result.rests_on(amounts.sum(), amounts.count(amount => amount > 0), amounts.size, standard)

  total = amounts.sum()
  found_in = amounts.count(amount => amount > 0)
  standard_error = standard_error_of(amounts)
  doubt: Doubt? = if found_in == 0 {
    :no_village
  } else if found_in == 1 {
    :one_village
  } else if amounts.size < standard.min_villages {
    :small_sample
  } else if standard_error is some(error)
      and i128(error) * 100 <= i128(total) * standard.max_error {
    none
  } else {
    :large_error
  }

  Estimate { area: total, found_in, standard_error, doubt }
}

// Returns none if there's no area, or only one village was sampled. This rounds up, so an error
// that's over the limit is never printed as the limit itself.
pub fn Estimate.error_percent(self) -> Int? { (try @standard_error).mul_div(100, @area, :ceiling) }
