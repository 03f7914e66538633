// A small quarry that several tests share.
import ./balance { Balance, Tally }
import ./dumping { Dump }
import ./works { Order, Setting, Works }
import ./yard { Face, Pile, Price, Stock, Stone, Yard, oversize }
import ./yields

// Products. Each has a pile with the same id.
pub const aggregate = 2
pub const chips = 3
pub const dust = 4

// Faces. The hard one is approved for concrete, and the soft one is cheaper.
pub const hard = 1
pub const soft = 2

pub fn weighed(out: List<(Int, Size)>, waste_kg: Size = 0) -> Balance {
  out_kg = Map.of_pairs(out)
  Balance.of(out_kg.values().sum() + waste_kg, out_kg, waste_kg) else panic("that adds up")
}

pub fn stock(kg: Size, faces: [Int]) -> Stock {
  Stock.of(kg, Set.of(faces)) else panic("stone has a face")
}

pub fn empty_pile(product: Int, capacity_kg: Size = 1_000_000) -> Pile {
  Pile { product, capacity_kg, kept_for: Set(), stock: stock(0, []) }
}

pub fn face(rock: Text, qualities: [Text], cost_per_tonne: Price) -> Face {
  Face { rock, qualities: Set.of(qualities), cost_per_tonne, is_open: true }
}

pub fn empty_yard() -> Yard {
  Yard {
    faces: Map.of_pairs([(hard, face("hard", ["concrete"], 4)), (soft, face("soft", [], 2))]),
    piles: Map.of([oversize, aggregate, chips, dust], product => (product, empty_pile(product))),
  }
}

pub fn tally(rock: Text?, setting: Int, is_recrush: Bool, weights: Balance) -> Tally {
  Tally { setting, is_recrush, rock, runs: 1, weights }
}

pub fn tonne(oversize_kg: Size, aggregate_kg: Size, chips_kg: Size, dust_kg: Size) -> Balance {
  weighed(
    [(oversize, oversize_kg), (aggregate, aggregate_kg), (chips, chips_kg), (dust, dust_kg)],
    1000 - oversize_kg - aggregate_kg - chips_kg - dust_kg,
  )
}

// Setting 1 is coarse. Setting 2 is fine, and slower and dearer.
pub fn sample_works() -> Works {
  site = empty_yard()
  tallies = [
    tally("hard", 1, false, tonne(200, 400, 200, 150)),
    tally("hard", 1, true, tonne(200, 400, 200, 200)),
    tally("hard", 2, false, tonne(0, 100, 600, 250)),
    tally("soft", 1, false, tonne(0, 400, 100, 400)),
  ]

  Works {
    yields: yields.learn(tallies),
    yard: site,
    settings: Map.of_pairs([
      (1, Setting { tonnes_per_hour: 100, cost_per_tonne: 1 }),
      (2, Setting { tonnes_per_hour: 50, cost_per_tonne: 2 }),
    ]),
    prices: Map.of_pairs([(oversize, 0), (aggregate, 15), (chips, 10), (dust, 3)]),
  }
}

pub fn order_for(id: Int, product: Int, kg: Size, quality: Text? = none) -> Order {
  Order { id, stone: Stone { product, quality }, kg, price_per_tonne: 15 }
}

pub fn dump_for(products: [Int], cost_per_tonne: Price, permit_kg: Size = 1_000_000_000) -> Dump {
  Dump { cost_per_tonne, product_ids: Set.of(products), permit_kg, is_open: true }
}

// Dumps.
pub const pit = 1
pub const field = 2

// A tonne gives 600 kg of aggregate and 400 of dust, which has room for 50 t.
pub fn with_dumps() -> Works {
  var works = sample_works()
  works.yard.piles[dust].capacity_kg = 50_000
  works.yields = yields.learn([tally("hard", 1, false, tonne(0, 600, 0, 400))])
  works.dumps[pit] = dump_for([dust], 2, 30_000)
  works.dumps[field] = dump_for([aggregate, dust], 5)
  works
}
