// What a homeowner has bought.
pub module

import json { Json }
import ./money { Amount }

pub type Coverage = building | contents

// At replacement cost, an item's wear is held until it's finished, and then paid, less whatever
// wasn't spent. Wear that the pool waives is paid at once. At cash value, wear is never paid.
pub type Basis = replacement_cost | actual_cash_value

pub data Terms { limit: Amount, deductible: Amount, basis: Basis }

pub data Policy is Json {
  building_value: Amount,  // What it would cost to rebuild the whole building.
  building: Terms,
  contents: Terms,
}

// A policy as its file may give it. A building that's worth nothing would never be underinsured.
type WrittenPolicy = Policy
  where it.building_value > 0 or it.building.limit == 0,
    "the building_value can't be 0 unless the building's limit is 0 too"

pub fn read_policy(source: [u8]) -> Policy fails json.Error {
  // An insured building has a value, so there's something to compare its limit with.
  claim if succeeds and result.building.limit > 0 { result.building_value > 0 }

  json.decode_strict<WrittenPolicy>(source)
}

pub fn Policy.terms(self, coverage: Coverage) -> Terms {
  match coverage {
    :building => @building
    :contents => @contents
  }
}
