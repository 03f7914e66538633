// How much a plan hauls to make room for a run. A run is sized as if all that's offered were
// hauled, and then only what it needs of that is. So each haul leaves just enough room.
import ./balance { Balance }
import ./choices { Choice }
import ./dumping
import ./schedule { Haul, Schedule }
import ./yard { Yard, oversize }

// By dump, how much more it may hold.
pub fn room_at_dumps(planned: Schedule) -> Map<Int, Size> {
  Map.of_pairs(planned.dumps.map((id, dump) => (id, dump.room_kg())))
}

pub fn kg_by_pile(hauls: [Haul]) -> Map<Int, Size> {
  var totals = Map<Int, Size>()
  for haul in hauls { totals.get_or_insert(haul.pile, 0) += haul.kg }
  totals
}

// Takes each of the `wanted` hauls in turn, and keeps as much of it as fits in the `room` at its
// dump, until `most_kg` has gone from its pile.
pub fn fill_dumps(
  wanted: [Haul],
  edit room: Map<Int, Size>,
  most_kg: fn(Int) -> Int,
) -> List<Haul> {
  var taken_kg = Map<Int, Size>(), hauls = List<Haul>()
  for haul in wanted {
    edit taken = taken_kg.get_or_insert(haul.pile, 0)
    kg = min(min(haul.kg, room[haul.dump]), most_kg(haul.pile) - taken)
    if kg == 0 { continue }
    hauls.push(Haul { ..haul, kg })
    room[haul.dump] -= kg
    taken += kg
  }

  hauls
}

// A haul of all `kg` to each of these dumps that takes it, for `fill_dumps` to cut down.
pub fn to_each(planned: Schedule, dumps: [Int], pile: Int, kg: Size) -> List<Haul> {
  product = planned.yard.piles[pile].product
  dumps.filter(dump => planned.dumps[dump].takes(product)).map(dump => Haul { pile, dump, kg })
}

// As much of these hauls as could be made now.
pub fn possible(planned: Schedule, hauls: [Haul]) -> List<Haul> {
  var room = room_at_dumps(planned)
  fill_dumps(hauls, edit room, pile => planned.yard.piles[pile].stock.kg)
}

// Offers what would let each of a choice's piles take one tonne of it, at the cheapest dumps.
pub fn for_a_tonne(planned: Schedule, choice: Choice) -> List<Haul> {
  piles = planned.yard.piles
  var lacking_kg = Map<Int, Int>()
  for (outlet, kg) in choice.outputs + choice.set_aside {
    for pile in outlet.piles {
      if choice.source == :pile(pile) { continue }
      lacking_kg.get_or_insert(pile, -piles[pile].net_room_kg()) += kg
    }
  }

  by_price = dumping.by_price(planned.dumps)
  var wanted = List<Haul>(), room = room_at_dumps(planned)
  for pile, kg in lacking_kg {
    if kg > 0 { wanted.append(to_each(planned, by_price, pile, kg)) }
  }

  fill_dumps(wanted, edit room, pile => min(lacking_kg[pile], piles[pile].stock.kg))
}

// The least of what's `offered` that makes room for a run's weights, and for what it sets aside.
pub fn needed(
  site: Yard,
  choice: Choice,
  tonnes: Size,
  weights: Balance,
  offered: [Haul],
) -> List<Haul> {
  if offered.is_empty() { return [] }
  var hauls = offered.map(haul => Haul { ..haul, kg: 0 })
  for pile, kg in weights.out_kg {
    if choice.source != :pile(pile) { free_up(site, [pile], kg, offered, edit hauls) }
  }

  for (outlet, kg) in choice.set_aside {
    if outlet.product == oversize { continue }
    free_up(site, outlet.piles, (choice.kg_of(outlet.product) + kg) * tonnes, offered, edit hauls)
  }

  hauls.filter(haul => haul.kg > 0)
}

// Raises `hauls` toward those that are `offered`, until these piles have room for `kg` between
// them.
fn free_up(site: Yard, piles: [Int], kg: Int, offered: [Haul], edit hauls: List<Haul>) {
  freed_kg = hauls.sum(haul => if piles.has(haul.pile) { haul.kg } else { 0 })
  var lacking_kg = kg - freed_kg - piles.sum(id => site.piles[id].net_room_kg())
  for at, offer in offered {
    if lacking_kg <= 0 or not piles.has(offer.pile) { continue }
    more_kg = min(lacking_kg, offer.kg - hauls[at].kg)
    hauls[at].kg += more_kg
    lacking_kg -= more_kg
  }
}
