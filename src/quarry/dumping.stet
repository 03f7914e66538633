// What a dump takes, and what that costs. Real and planned hauls both go by this.
import sql { Row }
import ./balance { kg_per_tonne }
import ./yard { Money, Price }

// `kg` is what it holds.
pub data Dump is Row {
  cost_per_tonne: Price,
  product_ids: Set<Int>,
  permit_kg: Size,
  is_open: Bool,
  kg: Size = 0,
}

pub type Refusal = no_such_dump | dump_closed | wrong_product | over_permit

pub fn Dump.accept(edit self, product: Int, kg: Size) {
  claim if not (old @is_open) {
    fails Refusal.dump_closed
  } else if not (old @product_ids).has(product) {
    fails Refusal.wrong_product
  } else if (old @kg) + kg > (old @permit_kg) {
    fails Refusal.over_permit
  } else {
    succeeds
  }

  claim identical(self, Dump { ..old self, kg: (old @kg) + if succeeds { kg } else { 0 } })
  claim if succeeds { @kg <= @permit_kg }

  if not @is_open { fail Refusal.dump_closed }
  if not @product_ids.has(product) { fail Refusal.wrong_product }
  if kg > @permit_kg - @kg { fail Refusal.over_permit }
  @kg += kg
}

// It's rounded up to a cent.
pub fn Dump.cost_of(self, kg: Size) -> Money {
  claim (result.units - 1) * 1000 < @cost_per_tonne.units * kg <= result.units * 1000

  Money.units((@cost_per_tonne.units * kg).ceil_div(kg_per_tonne))
}
