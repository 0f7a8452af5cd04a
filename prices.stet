// A depot's price sheet: what it pays for each grade, and what it charges for each treatment.
pub module

import json { Json }
import ./grading { Rank }

pub type Rupees = Decimal(2) where 0 <= it <= 1_000_000
pub type Cleanings = Int where 0 <= it <= 5

pub data Prices {
  per_quintal: List<Rupees>,  // There's one for each of the standard's grades, best first.
  below_grade_per_quintal: Rupees,
  cleaning_per_quintal: Rupees,
  drying_per_quintal_point: Rupees,
  max_cleanings: Cleanings,
  screenings_per_quintal: Rupees? = none,  // What the cleaner takes out sells for this, as feed.
}

pub Prices is Json

pub type PricesError =
  | wrong_price_count(prices: Int, grades: Int)
  | rising_price(price: Rupees, previous: Rupees)

pub PricesError is Shown {
  fn text(self) -> Text {
    match self {
      :wrong_price_count(prices, grades) =>
        "there must be one price for each grade, which is {grades}, but the sheet has {prices}"
      :rising_price(price, previous) =>
        "the price {price} is higher than the one before it, which is {previous}"
    }
  }
}

// The price of a quintal in paise, at a grade or below them all.
pub spec fn price_at(prices: Prices, rank: Int) -> Int {
  (prices.per_quintal.get(rank) else prices.below_grade_per_quintal).units
}

// The price of a quintal of screenings in paise. They count for nothing if the sheet has none.
pub spec fn screenings_price(prices: Prices) -> Int {
  if prices.screenings_per_quintal is some(price) { price.units } else { 0 }
}

pub spec fn is_valid_sheet(prices: Prices, grade_count: Int) -> Bool {
  prices.per_quintal.size == grade_count
    and every rank in 0..grade_count { price_at(prices, rank + 1) <= price_at(prices, rank) }
}

// Returns the price of a quintal.
pub fn Prices.at_rank(self, rank: Rank) -> Rupees {
  require rank <= @per_quintal.size
  claim result.units == price_at(self, rank)

  if rank < @per_quintal.size { @per_quintal[rank] } else { @below_grade_per_quintal }
}

// Fails unless each grade has its price, and no price is higher than the one before it.
pub fn Prices.validate(self, grade_count: Size) fails PricesError {
  claim succeeds == is_valid_sheet(self, grade_count)

  if @per_quintal.size != grade_count {
    fail PricesError.wrong_price_count(@per_quintal.size, grade_count)
  }

  for rank, previous in @per_quintal {
    price = @at_rank(rank + 1)
    if price > previous { fail PricesError.rising_price(price, previous) }
  }
}
