// What the inspector records about one delivery.
pub module

import big { Nat }
import json { Json }
import ./fraction { Fraction, Moisture, nat, whole_percent }
import ./standard { Name }

pub type Milligrams = Int where it >= 0
pub type BagCount = Int where it >= 1
pub type Kilograms = Decimal(3) where it > 0

// Bags of one size. `net_kg` is what each holds, without the bag itself.
pub data Bags { count: BagCount, net_kg: Kilograms }

// One stage's sample: its weight before sorting, each defect that was picked out, and the rest.
pub data Sample { weight_mg: Milligrams, picked_mg: Map<Text, Milligrams>, rest_mg: Milligrams }

pub data Lot {
  name: Name,
  bags: List<Bags>,
  moisture_percent: List<Moisture>,
  samples: List<Sample>,  // There's one for each of the standard's stages, in order.
}
  where not bags.is_empty(), "needs some bags",
    not moisture_percent.is_empty(), "needs a moisture reading"

pub Lot is Json

pub spec fn delivered_mg(lot: Lot) -> Int {
  1000 * lot.bags.sum(bags => bags.count * bags.net_kg.units)
}

pub fn Lot.grams(self) -> Nat {
  claim result.value() == @bags.sum(bags => bags.count * bags.net_kg.units)

  var total = Nat.zero()
  for bags in @bags {
    total = total.add(nat(bags.count).mul(nat(bags.net_kg.units)))
  }

  total
}

// Returns the mean of the readings.
pub fn Lot.moisture(self) -> Fraction {
  claim result.top.value() == @moisture_percent.sum(reading => reading.units)
  claim result.bottom.value() == @moisture_percent.size * 10_000

  Fraction {
    top: nat(@moisture_percent.sum(reading => reading.units)),
    bottom: nat(@moisture_percent.size * whole_percent),
  }
}

// Returns the lowest reading and the highest.
pub fn Lot.moisture_range(self) -> (Moisture, Moisture) {
  claim @moisture_percent.has(result.0) and @moisture_percent.has(result.1)
  claim every reading in @moisture_percent { result.0 <= reading <= result.1 }

  (@moisture_percent.min() else never, @moisture_percent.max() else never)
}

// This is an i128 because nothing has yet checked the picked weights against the sample's.
pub fn Sample.picked_total(self) -> i128 {
  claim result == @picked_mg.values().sum()

  @picked_mg.values().sum(mg => i128(mg))
}

// What a picked weight is divided by to give its share. A sample of 0 mg stands in as 1 mg with
// nothing picked, so its defects are 0%, and what the stage before it lost counts as sound.
pub fn Sample.divisor(self) -> Int { max(@weight_mg, 1) }
