// A small quarry that several tests share.
import ./balance { Balance, Tally }
import ./yard { Face, Pile, Price, Stock, Yard, oversize }

// Products. Each has a pile with the same id.
pub const aggregate = 2
pub const chips = 3
pub const dust = 4

// Faces. The hard one is approved for concrete, and the soft one is cheaper.
pub const hard = 1
pub const soft = 2

pub fn weighed(out: List<(Int, Size)>, waste_kg: Size = 0) -> Balance {
  out_kg = Map.of_pairs(out)
  Balance.of(out_kg.values().sum() + waste_kg, out_kg, waste_kg) else panic("that adds up")
}

pub fn stock(kg: Size, faces: [Int]) -> Stock {
  Stock.of(kg, Set.of(faces)) else panic("stone has a face")
}

pub fn empty_pile(product: Int, capacity_kg: Size = 1_000_000) -> Pile {
  Pile { product, capacity_kg, kept_for: Set(), stock: stock(0, []) }
}

pub fn face(rock: Text, qualities: [Text], cost_per_tonne: Price) -> Face {
  Face { rock, qualities: Set.of(qualities), cost_per_tonne, is_open: true }
}

pub fn empty_yard() -> Yard {
  Yard {
    faces: Map.of_pairs([(hard, face("hard", ["concrete"], 4)), (soft, face("soft", [], 2))]),
    piles: Map.of([oversize, aggregate, chips, dust], product => (product, empty_pile(product))),
  }
}

pub fn tally(faces: [Int], setting: Int, is_recrush: Bool, weights: Balance) -> Tally {
  Tally { setting, is_recrush, faces: Set.of(faces), runs: 1, weights }
}
