// How much a plan hauls to make room for a run. A run is sized as if all that's offered were
// hauled, and then only what it needs of that is. So each haul leaves just enough room.
import ./balance { Balance }
import ./choices { Choice }
import ./dumping
import ./schedule { Haul, Schedule }
import ./yard { Yard, oversize }

// By dump, how much more it may hold.
pub fn room_at_dumps(planned: Schedule) -> Map<Int, Size> {
  Map.of_pairs(planned.dumps.map((id, dump) => (id, dump.room_kg())))
}

pub fn kg_by_pile(hauls: [Haul]) -> Map<Int, Size> {
  var totals = Map<Int, Size>()
  for haul in hauls { totals.get_or_insert(haul.pile, 0) += haul.kg }
  totals
}

// As much of these hauls as could be made now.
pub fn possible(planned: Schedule, hauls: [Haul]) -> List<Haul> {
  var room = room_at_dumps(planned), taken_kg = Map<Int, Size>(), found = List<Haul>()
  for haul in hauls {
    edit taken = taken_kg.get_or_insert(haul.pile, 0)
    kg = min(min(haul.kg, room[haul.dump]), planned.yard.piles[haul.pile].stock.kg - taken)
    if kg == 0 { continue }
    found.push(Haul { ..haul, kg })
    room[haul.dump] -= kg
    taken += kg
  }

  found
}

// Sends up to `kg` of what's on a pile to the cheapest dumps that have `room`.
pub fn cheapest(planned: Schedule, pile: Int, kg: Int, edit room: Map<Int, Size>) -> List<Haul> {
  held_kg = planned.yard.piles[pile].stock.kg
  sent_to(planned, dumping.by_price(planned.dumps), pile, min(kg, held_kg), edit room)
}

// Fills the `room` at each of these dumps in turn, if it takes the pile's product.
pub fn sent_to(
  planned: Schedule,
  dumps: [Int],
  pile: Int,
  kg: Int,
  edit room: Map<Int, Size>,
) -> List<Haul> {
  var left_kg = kg, hauls = List<Haul>()
  for dump in dumps {
    sent_kg = min(left_kg, room[dump])
    if sent_kg <= 0 or not planned.dumps[dump].takes(planned.yard.piles[pile].product) { continue }
    hauls.push(Haul { pile, dump, kg: sent_kg })
    room[dump] -= sent_kg
    left_kg -= sent_kg
  }

  hauls
}

// Offers what would let each of a choice's piles take one tonne of it.
pub fn for_a_tonne(planned: Schedule, choice: Choice) -> List<Haul> {
  var wanted_kg = Map<Int, Int>()
  for (outlet, kg) in choice.outputs + choice.set_aside {
    for pile in outlet.piles {
      if choice.source == :pile(pile) { continue }
      wanted_kg.get_or_insert(pile, -planned.yard.piles[pile].net_room_kg()) += kg
    }
  }

  var room = room_at_dumps(planned), offered = List<Haul>()
  for pile, kg in wanted_kg { offered.append(cheapest(planned, pile, kg, edit room)) }
  offered
}

// The least of what's `offered` that makes room for a run's weights, and for what it sets aside.
pub fn needed(
  site: Yard,
  choice: Choice,
  tonnes: Size,
  weights: Balance,
  offered: [Haul],
) -> List<Haul> {
  if offered.is_empty() { return [] }
  var hauls = offered.map(haul => Haul { ..haul, kg: 0 })
  for pile, kg in weights.out_kg {
    if choice.source != :pile(pile) { free_up(site, [pile], kg, offered, edit hauls) }
  }

  for (outlet, kg) in choice.set_aside {
    if outlet.product == oversize { continue }
    free_up(site, outlet.piles, (choice.kg_of(outlet.product) + kg) * tonnes, offered, edit hauls)
  }

  hauls.filter(haul => haul.kg > 0)
}

// Raises `hauls` toward those that are `offered`, until these piles have room for `kg` between
// them.
fn free_up(site: Yard, piles: [Int], kg: Int, offered: [Haul], edit hauls: List<Haul>) {
  freed_kg = hauls.sum(haul => if piles.has(haul.pile) { haul.kg } else { 0 })
  var lacking_kg = kg - freed_kg - piles.sum(id => site.piles[id].net_room_kg())
  for at, offer in offered {
    if lacking_kg <= 0 or not piles.has(offer.pile) { continue }
    more_kg = min(lacking_kg, offer.kg - hauls[at].kg)
    hauls[at].kg += more_kg
    lacking_kg -= more_kg
  }
}
