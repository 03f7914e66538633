// Piles that a plan can't use until stone has been hauled off them. One that's over its capacity
// has to come down to that, and one with unapproved stone has to be emptied. Doing part of either
// gains nothing, so the linear program can't choose them.
import ./dumping
import ./hauling
import ./policy { Policy }
import ./schedule { Haul, Schedule }
import ./targets { Targets }
import ./works { Order }
import ./yard { Stone, oversize }

pub data Clearing { pile: Int, leaves_kg: Size }

pub fn Clearing.kg(self, planned: Schedule) -> Size {
  max(planned.yard.piles[@pile].stock.kg - @leaves_kg, 0)
}

// Those that might help to fill these orders, with the lightest first. `open` has every order that
// could take some of the stone.
pub fn possible(
  planned: Schedule,
  policy: Policy,
  orders: [Order],
  open: [Order],
) -> List<Clearing> {
  site = planned.yard
  var qualities = Map<Int, Set<Text>>()
  for order in orders {
    if order.stone.quality is some(quality) and site.are_approved(policy.faces, quality) {
      qualities.get_or_insert(order.stone.product, Set()).add(quality)
    }
  }

  var found = List<Clearing>()
  for id, pile in site.piles {
    if 0 < pile.space_kg() < pile.stock.kg {
      found.push(Clearing { pile: id, leaves_kg: pile.space_kg() })
    }

    // Room that's set aside would keep the pile's faces.
    if pile.stock.kg == 0 or pile.set_aside_kg > 0 { continue }
    spoils_loads = qualities.get(pile.product) is some(wanted)
      and wanted.any(quality => not site.are_approved(pile.stock.faces, quality))
    spoils_runs = pile.product == oversize
      and policy.may_recrush
      and not qualities.is_empty()
      and not policy.faces.has_all(pile.stock.faces)
    if spoils_loads or spoils_runs { found.push(Clearing { pile: id, leaves_kg: 0 }) }
  }

  found.retain(clearing => {
    product = site.piles[clearing.pile].product
    room_kg =
      planned.dumps.values().sum(dump => if dump.takes(product) { dump.room_kg() } else { 0 })
    ordered_kg = open.sum(order => if order.stone.product == product { order.kg } else { 0 })
    room_kg > 0 and clearing.kg(planned) <= room_kg + ordered_kg
  })

  found.sorted_by(clearing => clearing.kg(planned))
}

// A week that begins with these piles cleared, at no cost.
pub fn imagined(planned: Schedule, clearings: [Clearing]) -> Schedule {
  var site = copy planned.yard
  for clearing in clearings {
    pile = site.piles[clearing.pile]
    stone = Stone { product: pile.product, quality: none }
    site.load(clearing.pile, max(pile.stock.kg - clearing.leaves_kg, 0), stone) catch _ {
      panic("the pile holds that much")
    }
  }

  Schedule(site, planned.orders, planned.dumps)
}

// Whether the targets for an imagined week count on this.
pub fn Clearing.is_used_by(self, planned: Schedule, found: Targets) -> Bool {
  if @leaves_kg > 0 {
    return found.shares.any((_, shares) => (shares.kg_by_pile.get(@pile) else 0) > 0)
      or found.runs.any(run => run.choice.set_aside.any(((outlet, _)) => outlet.piles.has(@pile)))
  }

  faces = planned.yard.piles[@pile].stock.faces
  found.runs.any(run => run.choice.source == :pile(@pile)) or found.loads.any(load => {
    load.pile == @pile
      and load.wanted.quality is some(quality)
      and not planned.yard.are_approved(faces, quality)
  })
}

// The hauls that do it, or none if the dumps can't take it all. They follow those that are
// `proposed` as far as they can, and the rest goes to the cheapest dumps.
pub fn Clearing.hauls(self, planned: Schedule, proposed: [Haul]) -> List<Haul> {
  kg = @kg(planned)
  wanted = proposed.filter(haul => haul.pile == @pile)
    + hauling.to_each(planned, dumping.by_price(planned.dumps), @pile, kg)
  var room = hauling.room_at_dumps(planned)
  hauls = hauling.fill_dumps(wanted, edit room, _ => kg)
  if hauls.sum(haul => haul.kg) == kg { hauls } else { [] }
}

// Whether the steps that `after` adds to `before` would be refused, if the haul at step `at` were a
// kilogram lighter.
pub fn Clearing.is_needed(self, before: Schedule, after: Schedule, at: Size) -> Bool {
  // A pile is only emptied to be rid of its faces. Room can be made with less.
  var site = copy before.yard
  if @leaves_kg == 0 { site.piles[@pile].capacity_kg += site.piles[@pile].stock.kg }

  var week = Schedule(site, before.orders, before.dumps)
  for done in before.steps.size..after.steps.size {
    var step = copy after.steps[done]
    if done == at and edit step is :haul(haul) { haul.kg -= 1 }
    week.add(step) catch _ { return true }
  }

  false
}
