// What went into the crusher, and what came out.
import decimal

pub const kg_per_tonne = 1000

// The weights of one run, or of many together. `out_kg` is by pile for a run that's tipped, and by
// product for a total or a yield.
pub type Balance {
  pub readonly fed_kg: Size,
  pub readonly out_kg: Map<Int, Size>,
  pub readonly waste_kg: Size,
}
  // Every kilogram that was fed came out, as a product or as waste.
  claim @fed_kg == @out_kg.values().sum() + @waste_kg

pub fn Balance.of(fed_kg: Size, take out_kg: Map<Int, Size>, waste_kg: Size) -> Balance? {
  claim (result is not none) == (fed_kg == (old out_kg).values().sum() + waste_kg)
  claim if result is some(made) {
    made.fed_kg == fed_kg and identical(made.out_kg, old out_kg) and made.waste_kg == waste_kg
  }

  if fed_kg - waste_kg != out_kg.values().sum() { return none }
  Balance { fed_kg, out_kg, waste_kg }
}

pub fn Balance.empty() -> Balance { Balance { fed_kg: 0, out_kg: Map(), waste_kg: 0 } }

pub fn Balance.kg_of(self, key: Int) -> Size { @out_kg.get(key) else 0 }

pub fn Balance.plus(self, other: Balance) -> Balance {
  claim result.fed_kg == @fed_kg + other.fed_kg
  claim result.waste_kg == @waste_kg + other.waste_kg
  claim every key: Int { result.kg_of(key) == @kg_of(key) + other.kg_of(key) }

  var out_kg = copy @out_kg
  for key, kg in other.out_kg {
    invariant out_kg.values().sum() + _rest.entry_list().sum(entry => entry.value)
      == @out_kg.values().sum() + other.out_kg.values().sum()
    invariant every each_key: Int {
      (out_kg.get(each_key) else 0)
        == @kg_of(each_key) + if _rest.has(each_key) { 0 } else { other.kg_of(each_key) }
    }

    out_kg.get_or_insert(key, 0) += kg
  }

  Balance { fed_kg: @fed_kg + other.fed_kg, out_kg, waste_kg: @waste_kg + other.waste_kg }
}

pub fn Balance.times(self, factor: Size) -> Balance {
  claim result.fed_kg == @fed_kg * factor
  claim every key: Int { result.kg_of(key) == @kg_of(key) * factor }

  var out_kg = Map<Int, Size>()
  for key, kg in @out_kg {
    invariant every each_key: Int {
      (out_kg.get(each_key) else 0)
        == if _rest.has(each_key) { 0 } else { @kg_of(each_key) * factor }
    }

    out_kg[key] = kg * factor
  }

  Balance.of(@fed_kg * factor, out_kg, @waste_kg * factor) else panic("multiples still add up")
}

// The same proportions for one tonne, in whole kilograms. A planned run is a whole number of
// tonnes, so its weights then need no rounding. Returns none if nothing was fed.
pub fn Balance.per_tonne(self) -> Balance? {
  claim if result is some(tonne) { tonne.fed_kg == kg_per_tonne }

  keys = @out_kg.keys().sorted()
  weights: List<Int> = keys.map(key => Int(@out_kg[key])) + [@waste_kg]
  shares = try decimal.split_by_weights(kg_per_tonne, weights)

  var out_kg = Map<Int, Size>()
  for at, key in keys {
    if shares[at] > 0 { out_kg[key] = shares[at] }
  }

  Balance.of(kg_per_tonne, out_kg, shares[keys.size]) else panic("the shares add up to a tonne")
}

// The total, by product, of the runs that crushed the same rock in the same way. Stone that was
// mixed, or isn't classified, has no rock.
pub data Tally { setting: Int, is_recrush: Bool, rock: Text?, runs: Size, weights: Balance }
