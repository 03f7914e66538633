// Which runs a plan may use, and where their products may be tipped.
import ./balance { Balance }
import ./effort { Effort }
import ./mixes { Mixes }
import ./policy { Policy }
import ./works { Works }
import ./yard { Money, Source, Yard, oversize }
import ./yields

// A product, and the piles that may take it.
pub data Outlet { product: Int, piles: List<Int> }

fn Outlet.space_kg(self, site: Yard) -> Int { @piles.sum(id => site.piles[id].space_kg()) }

// One way to run the crusher. `outputs` and `returned_kg` are for each tonne that's fed. Oversize
// that survives being crushed again goes back on its own pile, so it's `returned_kg` and isn't
// among the outputs. `set_aside` is the room that a tonne of mixed oversize needs beyond those.
pub data Choice {
  source: Source,
  setting: Int,
  faces: Set<Int>,
  outputs: List<(Outlet, Size)>,
  returned_kg: Size,
  set_aside: List<(Outlet, Size)> = [],
  waste_kg: Size,
  cost_per_tonne: Money,
}

// How much of the product a tonne is stated to give.
pub fn Choice.kg_of(self, product: Int) -> Int {
  if product == oversize and @source is :pile(_) { return @returned_kg }
  @outputs.sum(((outlet, kg)) => if outlet.product == product { kg } else { 0 })
}

// `reach` has, for each pile, the faces whose stone it holds now or could get from these choices.
pub data Choices { all: List<Choice>, reach: Map<Int, Set<Int>> }

pub fn under(
  works: Works,
  policy: Policy,
  site: Yard,
  mixes: Mixes,
  edit effort: Effort,
) -> Choices {
  var choices = Choices {
    all: [],
    reach: Map.of_pairs(site.piles.map((id, pile) => (id, pile.stock.faces))),
  }

  for id, face in works.yard.faces {
    if not face.is_open or not policy.may_dig(id) { continue }
    rock = face.rock else continue
    choices.add_source(
      works,
      site,
      mixes,
      :face(id),
      Set.of([id]),
      policy.to_lower,
      edit effort,
      setting => works.yields.fresh(rock, setting),
    )
  }

  if not policy.may_recrush { return choices }

  // These never tip on another oversize pile, so each one's reach is final by now.
  for id, pile in site.piles {
    faces = copy choices.reach[id]
    if pile.product != oversize or faces.is_empty() or not policy.faces.has_all(faces) { continue }
    rock = yields.common_rock(site.faces, faces)
    choices.add_source(
      works,
      site,
      mixes,
      :pile(id),
      faces,
      policy.to_lower,
      edit effort,
      setting => works.yields.again(rock, setting),
    )
  }

  choices
}

// By product, the piles that may take these faces' stone. One that's over its capacity takes none,
// unless it's one `to_lower`, and nor does one whose space is all set aside.
pub fn piles_for(site: Yard, faces: Set<Int>, to_lower: Set<Int> = Set()) -> Map<Int, List<Int>> {
  var piles = Map<Int, List<Int>>()
  for id, pile in site.piles {
    if pile.space_kg() > 0
        and (pile.excess_kg() == 0 or to_lower.has(id))
        and pile.kept_for.all(quality => site.are_approved(faces, quality)) {
      piles.get_or_insert(pile.product, []).push(id)
    }
  }

  piles
}

fn Choices.add_source(
  edit self,
  works: Works,
  site: Yard,
  mixes: Mixes,
  source: Source,
  faces: Set<Int>,
  to_lower: Set<Int>,
  edit effort: Effort,
  yield_at: fn(Int) -> Balance?,
) {
  piles = piles_for(site, faces, to_lower)
  kept_qualities = site.piles.map((_, pile) => pile.kept_for.size).sum()
  effort.spend(:checking_a_pile, site.piles.size)
  effort.spend(:checking_an_approval, faces.size * kept_qualities)
  var reached = Set<Int>()
  for setting, _ in works.settings {
    tonne = yield_at(setting) else continue
    effort.spend(:listing_a_product, tonne.out_kg.size)
    stated = choice_of(works, source, setting, faces, tonne, piles) else continue
    choice = stated.allowing_for(mixes, piles) else continue

    // A plan runs whole tonnes, so there has to be space for all that one gives.
    if choice.outputs.any(((outlet, kg)) => outlet.space_kg(site) < kg) { continue }
    for (outlet, _) in choice.outputs { reached.extend(outlet.piles) }
    for (outlet, _) in choice.set_aside { reached.extend(outlet.piles) }
    @all.push(choice)
  }

  for pile in reached { @reach[pile].add_all(faces) }
}

// Every size comes out whether it's wanted or not, so this is none unless each has `piles`.
fn choice_of(
  works: Works,
  source: Source,
  setting: Int,
  faces: Set<Int>,
  tonne: Balance,
  piles: Map<Int, List<Int>>,
) -> Choice? {
  is_recrush = source is :pile(_)
  tipped = tonne.out_kg.filter((product, _) => not (is_recrush and product == oversize))
  if not tipped.all((product, _) => piles.has(product)) { return none }
  Choice {
    source,
    setting,
    faces,
    outputs: tipped.map((product, kg) => (Outlet { product, piles: piles[product] }, kg)),
    returned_kg: if is_recrush { tonne.kg_of(oversize) } else { 0 },
    waste_kg: tonne.waste_kg,
    cost_per_tonne: works.cost_per_tonne(source, setting),
  }
}

// Adds the room that mixed oversize needs. Returns none if a product that it may give has no
// `piles`.
pub fn Choice.allowing_for(take self, mixes: Mixes, piles: Map<Int, List<Int>>) -> Choice? {
  :pile(id) = @source else return self
  for product, most_kg in mixes.most_kg(id, @setting) {
    kg = most_kg - @kg_of(product)
    if kg <= 0 { continue }
    takers: List<Int> = if product == oversize { [id] } else { try piles.get(product) }
    @set_aside.push((Outlet { product, piles: takers }, kg))
  }

  self
}

// The same choice with another yield, and no room set aside. Returns none if that would need
// another outlet.
pub fn Choice.yielding(self, works: Works, tonne: Balance) -> Choice? {
  piles = Map.of(@outputs, ((outlet, _)) => (outlet.product, outlet.piles))
  choice_of(works, @source, @setting, @faces, tonne, piles)
}
