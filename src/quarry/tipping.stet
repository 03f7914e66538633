// How much of a run fits on the piles, and where its stone goes. Throughout, `freed_kg` has how
// much may be hauled from each pile first.
import ./balance { Balance, kg_per_tonne }
import ./choices { Choice, Outlet }
import ./targets { Shares }
import ./yard { Yard, oversize }

// The most that has a feed, and room for all that it may give.
pub fn tonnes_that_fit(
  site: Yard,
  freed_kg: Map<Int, Size>,
  choice: Choice,
  shares: Map<Outlet, Shares>,
) -> Int {
  var tonnes = Int.max_value()
  if choice.source is :pile(id) { tonnes = site.piles[id].stock.kg / kg_per_tonne }
  for (outlet, kg) in choice.outputs {
    tonnes = min(tonnes, kg_that_fits(site, freed_kg, shares[outlet]) / kg)
  }

  for (outlet, kg) in choice.set_aside {
    // The feed leaves room for all the oversize that could go back.
    if outlet.product == oversize { continue }
    room = outlet.piles.sum(id => room_after_hauls(site, freed_kg, id))
    tonnes = min(tonnes, room / (choice.kg_of(outlet.product) + kg))
  }

  tonnes
}

// What a run tips is taken out of the `shares`. The `tonnes` have to fit.
pub fn weights_by_pile(
  site: Yard,
  freed_kg: Map<Int, Size>,
  choice: Choice,
  tonnes: Size,
  edit shares: Map<Outlet, Shares>,
) -> Balance {
  var out_kg = Map<Int, Size>()
  if choice.source is :pile(id) and choice.returned_kg > 0 {
    out_kg[id] = choice.returned_kg * tonnes
  }

  // The room that's there already is used first.
  for (outlet, kg) in choice.outputs {
    fitting_kg = min(kg * tonnes, kg_that_fits(site, Map(), shares[outlet]))
    spread(site, Map(), fitting_kg, edit shares[outlet], edit out_kg)
    spread(site, freed_kg, kg * tonnes - fitting_kg, edit shares[outlet], edit out_kg)
  }

  Balance.of(tonnes * kg_per_tonne, out_kg, choice.waste_kg * tonnes)
    else panic("there was room for all of it")
}

// By pile, the room that a run needs beyond its weights. It's on the piles that the run tips on
// while they have any, since that's where a crew would put more than the step says.
pub fn set_aside(site: Yard, choice: Choice, tonnes: Size, weights: Balance) -> Map<Int, Size> {
  var kg_by_pile = Map<Int, Size>()
  for (outlet, kg) in choice.set_aside {
    var left_kg = kg * tonnes
    for id in outlet.piles.sorted_by(id => weights.kg_of(id) == 0) {
      fed_kg = if choice.source == :pile(id) { weights.fed_kg } else { 0 }
      kg_by_pile[id] = min(left_kg, site.piles[id].room_kg() + fed_kg - weights.kg_of(id))
      left_kg -= kg_by_pile[id]
    }

    if left_kg > 0 { panic("there was room for all of it") }
  }

  kg_by_pile
}

// How much can be tipped now, without giving a pile more than its share.
fn kg_that_fits(site: Yard, freed_kg: Map<Int, Size>, shares: Shares) -> Int {
  var room = 0, room_in_shares = 0
  for pile, share_kg in shares.kg_by_pile {
    room += room_after_hauls(site, freed_kg, pile)
    room_in_shares += min(room_after_hauls(site, freed_kg, pile), share_kg)
  }

  min(room, room_in_shares + shares.anywhere_kg)
}

// Tips on each pile up to its share, and puts the rest wherever there's room. It can't be more than
// `kg_that_fits`.
fn spread(
  site: Yard,
  freed_kg: Map<Int, Size>,
  kg: Size,
  edit shares: Shares,
  edit out_kg: Map<Int, Size>,
) {
  var left_kg = kg
  for is_past_share in [false, true] {
    for pile in shares.kg_by_pile.keys() {
      edit allowed_kg = if is_past_share { shares.anywhere_kg } else { shares.kg_by_pile[pile] }
      room = room_after_hauls(site, freed_kg, pile) - (out_kg.get(pile) else 0)
      tipped_kg = min(min(left_kg, room), allowed_kg)
      if tipped_kg == 0 { continue }
      out_kg.get_or_insert(pile, 0) += tipped_kg
      allowed_kg -= tipped_kg
      left_kg -= tipped_kg
    }
  }
}

fn room_after_hauls(site: Yard, freed_kg: Map<Int, Size>, pile: Int) -> Size {
  max(site.piles[pile].net_room_kg() + (freed_kg.get(pile) else 0), 0)
}
