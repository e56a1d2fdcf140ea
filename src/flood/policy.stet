// What a homeowner has bought.
pub module

import json { Json }
import ./money { Amount }

pub type Coverage = building | contents

// At replacement cost, wear is held until repairs are finished. At cash value, it's never paid.
pub type Basis = replacement_cost | actual_cash_value

pub data Terms { limit: Amount, deductible: Amount, basis: Basis }

pub data Policy is Json {
  building_value: Amount,  // What it would cost to rebuild the whole building.
  building: Terms,
  contents: Terms,
}

pub fn read_policy(source: [u8]) -> Policy fails json.Error {
  // An insured building has a value, so there's something to compare its limit with.
  claim if succeeds and result.building.limit > 0 { result.building_value > 0 }

  json.decode_strict<Policy>(source)
}

pub fn Policy.terms(self, coverage: Coverage) -> Terms {
  match coverage {
    :building => @building
    :contents => @contents
  }
}
