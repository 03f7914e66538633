// How much the quarry has made.
import ./balance { Balance, Tally }
import ./yard { oversize }

// `made_kg` is by product. For oversize it's less what was crushed again, so it's negative over a
// period that used up older oversize.
pub data Production {
  quarried_kg: Size,
  recrushed_kg: Size,
  made_kg: Map<Int, Int>,
  waste_kg: Size,
}

pub fn of(tallies: [Tally]) -> Production {
  claim result.quarried_kg
    == tallies.sum(tally => if tally.is_recrush { 0 } else { tally.weights.fed_kg })

  claim result.recrushed_kg
    == tallies.sum(tally => if tally.is_recrush { tally.weights.fed_kg } else { 0 })

  // Each product is what came out, less what went back in.
  claim every product: Int {
    (result.made_kg.get(product) else 0)
      == tallies.sum(tally => tally.weights.kg_of(product))
        - if product == oversize { result.recrushed_kg } else { 0 }
  }

  // However often stone goes through, the products and waste come to the rock that was quarried.
  claim result.made_kg.values().sum() + result.waste_kg == result.quarried_kg

  var fresh = Balance.empty(), again = Balance.empty()
  for tally in tallies {
    if tally.is_recrush {
      again = again.plus(tally.weights)
    } else {
      fresh = fresh.plus(tally.weights)
    }
  }

  combine(fresh, again)
}

fn combine(fresh: Balance, again: Balance) -> Production {
  claim result.quarried_kg == fresh.fed_kg
  claim result.made_kg.values().sum() + result.waste_kg == fresh.fed_kg

  claim result.recrushed_kg == again.fed_kg
  claim result.waste_kg == fresh.waste_kg + again.waste_kg
  claim every product: Int {
    (result.made_kg.get(product) else 0)
      == fresh.kg_of(product)
        + again.kg_of(product)
        - if product == oversize { again.fed_kg } else { 0 }
  }

  both = fresh.plus(again)
  var made_kg = Map<Int, Int>()
  for product, kg in both.out_kg {
    invariant made_kg.values().sum() + _rest.entry_list().sum(entry => entry.value)
      == both.out_kg.values().sum()
    invariant every key: Int {
      (made_kg.get(key) else 0) == if _rest.has(key) { 0 } else { both.kg_of(key) }
    }

    made_kg[product] = kg
  }

  made_kg.get_or_insert(oversize, 0) -= again.fed_kg
  Production {
    quarried_kg: fresh.fed_kg,
    recrushed_kg: again.fed_kg,
    made_kg,
    waste_kg: both.waste_kg,
  }
}
