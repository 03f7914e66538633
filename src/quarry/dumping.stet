// What a dump takes, and what that costs. Real and planned hauls both go by this.
import sql { Row }
import ./balance { kg_per_tonne }
import ./yard { Money, Price }

// `kg` is what it holds.
pub data Dump is Row {
  cost_per_tonne: Price,
  product_ids: Set<Int>,
  permit_kg: Size,
  is_open: Bool,
  kg: Size = 0,
}

pub type Refusal = no_such_dump | dump_closed | wrong_product | over_permit

// Whether it's the other dump with this much more in it.
pub spec fn Dump.is_filled_from(self, other: Dump, kg: Int) -> Bool {
  @kg == other.kg + kg and identical(self, Dump { ..other, kg: @kg })
}

pub fn Dump.accept(edit self, product: Int, kg: Size) {
  claim if not (old @is_open) {
    fails Refusal.dump_closed
  } else if not (old @product_ids).has(product) {
    fails Refusal.wrong_product
  } else if (old @kg) + kg > (old @permit_kg) {
    fails Refusal.over_permit
  } else {
    succeeds
  }

  claim @is_filled_from(old self, if succeeds { kg } else { 0 })
  claim if succeeds { @kg <= @permit_kg }

  if not @is_open { fail Refusal.dump_closed }
  if not @product_ids.has(product) { fail Refusal.wrong_product }
  if kg > @permit_kg - @kg { fail Refusal.over_permit }
  @kg += kg
}

// It's rounded up to a cent.
pub fn Dump.cost_of(self, kg: Size) -> Money {
  claim (result.units - 1) * 1000 < @cost_per_tonne.units * kg <= result.units * 1000

  Money.units((@cost_per_tonne.units * kg).ceil_div(kg_per_tonne))
}

pub fn Dump.room_kg(self) -> Size { @permit_kg - @kg }

pub fn Dump.takes(self, product: Int) -> Bool { @is_open and @product_ids.has(product) }

// The dumps' ids, with the cheapest first.
pub fn by_price(dumps: Map<Int, Dump>) -> List<Int> {
  dumps.keys().sorted_by(id => dumps[id].cost_per_tonne)
}

// The price at the cheapest open dump that takes the product, however full it is.
fn lowest_price(dumps: Map<Int, Dump>, product: Int) -> Price? {
  claim every _, dump in dumps {
    if dump.is_open and dump.product_ids.has(product) {
      result is some(price) and price <= dump.cost_per_tonne
    }
  }

  claim if result is some(price) {
    any _, dump in dumps {
      dump.is_open and dump.product_ids.has(product) and dump.cost_per_tonne == price
    }
  }

  var lowest: Price? = none
  for _, dump in dumps {
    if dump.takes(product) {
      lowest = min(lowest else dump.cost_per_tonne, dump.cost_per_tonne)
    }
  }

  lowest
}

// What it would cost to be rid of these kilograms of each product, rounded up to a cent. One that
// no open dump takes adds nothing.
pub fn cost_of_all(dumps: Map<Int, Dump>, weights: [(Int, Int)]) -> Money {
  exact = weights.sum(((product, kg)) => i128(lowest_price(dumps, product)?.units else 0) * kg)
  Money.units(Int((exact + kg_per_tonne - 1) / kg_per_tonne))
}
