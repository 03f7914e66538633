// A mix is oversize that's already mixed when a week begins. Nobody knows how much of each rock it
// has, so a run that it feeds needs room for the most of each product that any of them would give.
// Rocks that a plan puts together itself are a blend and not a mix, and are in blend.stet.
import ./works { Works }
import ./yard { Source, oversize }
import ./yields

// By setting and then by product, the most that a tonne could give.
data Mix { most_kg: Map<Int, Map<Int, Size>> = Map() }

// A pile stays mixed all week, even if it's emptied.
pub type Mixes { by_pile: Map<Int, Mix> }

pub fn Mixes.of(works: Works) -> Mixes {
  var mixes = Mixes { by_pile: Map() }
  for id, pile in works.yard.piles {
    if pile.product != oversize or pile.stock.kg == 0 { continue }
    if yields.common_rock(works.yard.faces, pile.stock.faces) is not none { continue }
    mixes.by_pile[id] = Mix {}
    for face in pile.stock.faces { mixes.add(works, id, face) }
  }

  mixes
}

pub fn Mixes.began_mixed(self, source: Source) -> Bool { source is :pile(id) and @by_pile.has(id) }

// Notes that the pile has held this face's stone.
pub fn Mixes.add(edit self, works: Works, pile: Int, face: Int) {
  edit mix = @by_pile.get(pile) else return
  for setting, _ in works.settings {
    tonne = works.yields.again(works.yard.faces[face].rock, setting) else continue
    edit most = mix.most_kg.get_or_insert(setting, Map())
    for product, kg in tonne.out_kg { most[product] = max(most.get(product) else 0, kg) }
  }
}

// By product, the room that a tonne from this pile needs. It's empty if the pile isn't mixed.
pub fn Mixes.most_kg(self, pile: Int, setting: Int) -> Map<Int, Size> {
  mix = @by_pile.get(pile) else return Map()
  copy mix.most_kg.get(setting) else Map()
}
