// The faces and the piles, and how stone moves between them. Real runs, sales and hauls go through
// these functions, and so do the steps of a plan.
import sql { Row }
import ./balance { Balance }

// The product that can be crushed again. The migration that creates the products adds it.
pub const oversize = 1

pub type Money = Decimal(2)
pub type Price = Money where 0 <= it <= 10_000
pub type TonnesPerHour = Int where 1 <= it <= 10_000

// A face has no rock until the geologist has classified it.
pub data Face is Row { rock: Text?, qualities: Set<Text>, cost_per_tonne: Price, is_open: Bool }

// Stone mixes on a pile, so any load from it may have stone from any of `faces`.
pub type Stock { pub readonly kg: Size, pub readonly faces: Set<Int> }
  // Stone from nowhere would count as approved for everything.
  claim @kg == 0 or not @faces.is_empty()

pub fn Stock.of(kg: Size, take faces: Set<Int>) -> Stock? {
  claim (result is none) == (kg > 0 and (old faces).is_empty())
  claim if result is some(made) { made.kg == kg and made.faces == old faces }

  if kg > 0 and faces.is_empty() { return none }
  Stock { kg, faces }
}

fn Stock.add(edit self, kg: Size, faces: Set<Int>) {
  require kg == 0 or not faces.is_empty()

  if kg == 0 { return }
  @kg += kg
  @faces.add_all(faces)
}

// A plan only tips stone on a pile if it's approved for all that the pile is `kept_for`. It sets
// room aside for stone that its runs may give, but that it can't count on.
pub data Pile {
  product: Int,
  capacity_kg: Size,
  kept_for: Set<Text>,
  stock: Stock,
  set_aside_kg: Size = 0,
}

// What it would hold if all the room that's set aside were used.
pub fn Pile.most_kg(self) -> Size { @stock.kg + @set_aside_kg }

// Its space is what's left of its capacity for stone that can be loaded again, however full it is.
pub fn Pile.space_kg(self) -> Size { max(@capacity_kg - @set_aside_kg, 0) }

// Its room is the part of that which is free now.
pub fn Pile.room_kg(self) -> Size { max(@capacity_kg - @stock.kg - @set_aside_kg, 0) }

// Its excess is how far it is over its capacity.
pub fn Pile.excess_kg(self) -> Size { max(@most_kg() - @capacity_kg, 0) }

// Its room less its excess. Each kilogram that's taken off adds one to this.
pub fn Pile.net_room_kg(self) -> Int { @capacity_kg - @most_kg() }

// A pile forgets its faces when the last stone that it may hold is taken.
fn Pile.remove(edit self, kg: Size) {
  require kg <= @stock.kg

  @stock.kg -= kg
  if kg > 0 and @stock.kg == 0 and @set_aside_kg == 0 { @stock.faces.clear() }
}

pub data Yard { faces: Map<Int, Face>, piles: Map<Int, Pile> }

// What a run is fed: fresh rock from a face, or oversize from a pile.
pub type Source = face(Int) | pile(Int)

// What an order asks for.
pub data Stone { product: Int, quality: Text? }

pub type Refusal =
  | no_such_face
  | no_such_pile
  | not_oversize
  | not_enough_stone
  | wrong_product
  | not_approved
  | unknown_origin

pub spec fn Yard.kg_on(self, pile: Int) -> Int {
  if @piles.get(pile) is some(found) { found.stock.kg } else { 0 }
}

pub spec fn Yard.set_aside_on(self, pile: Int) -> Int {
  if @piles.get(pile) is some(found) { found.set_aside_kg } else { 0 }
}

pub spec fn Yard.is_emptied_by(self, pile: Int, taken_kg: Int) -> Bool {
  0 < taken_kg == @kg_on(pile) and @set_aside_on(pile) == 0
}

pub spec fn Yard.has_stone_from(self, pile: Int, face: Int) -> Bool {
  @piles.get(pile) is some(found) and found.stock.faces.has(face)
}

pub spec fn Yard.is_approved(self, face: Int, quality: Text) -> Bool {
  @faces.get(face) is some(found) and found.qualities.has(quality)
}

// Only the stone on the piles, and the room that's set aside, may differ.
pub spec fn Yard.is_laid_out_as(self, other: Yard) -> Bool {
  identical(@faces, other.faces) and every id: Int {
    @piles.get(id)?.product == other.piles.get(id)?.product
      and @piles.get(id)?.capacity_kg == other.piles.get(id)?.capacity_kg
      and @piles.get(id)?.kept_for == other.piles.get(id)?.kept_for
  }
}

// Whether there's that much to feed from the source, and a pile for all that comes out.
pub spec fn Yard.can_crush(self, source: Source, weights: Balance) -> Bool {
  (every pile, _ in weights.out_kg { @piles.has(pile) }) and match source {
    :face(id) => @faces.has(id)
    :pile(id) => @piles.get(id)?.product == oversize and weights.fed_kg <= @kg_on(id)
  }
}

pub fn Yard.are_approved(self, faces: Set<Int>, quality: Text) -> Bool {
  claim result == every face in faces { @is_approved(face, quality) }

  faces.all(id => @faces.get(id) is some(face) and face.qualities.has(quality))
}

// The faces whose stone a run from `source` would crush.
pub fn Yard.origin(self, source: Source) -> Set<Int> {
  claim succeeds == match source {
    :face(id) => @faces.has(id)
    :pile(id) => @piles.has(id)
  }

  claim every face: Int {
    if succeeds {
      result.has(face) == match source {
        :face(id) => id == face
        :pile(id) => @has_stone_from(id, face)
      }
    }
  }

  match source {
    :face(id) => if @faces.has(id) { Set.of([id]) } else { fail Refusal.no_such_face }
    :pile(id) => copy (@piles.get(id) else fail Refusal.no_such_pile).stock.faces
  }
}

pub spec fn fed_from(pile: Int, source: Source, weights: Balance) -> Int {
  if source == :pile(pile) { weights.fed_kg } else { 0 }
}

// Takes a run's feed from its source, and tips what came out on the piles that `weights` names.
pub fn Yard.crush(edit self, source: Source, weights: Balance) {
  claim if fails { identical(self, old self) }
  claim @is_laid_out_as(old self)
  claim every pile: Int { @set_aside_on(pile) == (old self).set_aside_on(pile) }
  claim succeeds == (old self).can_crush(source, weights)
  claim every pile: Int {
    if succeeds {
      fed_from(pile, source, weights) <= (old self).kg_on(pile)
        and @kg_on(pile)
          == (old self).kg_on(pile) - fed_from(pile, source, weights) + weights.kg_of(pile)
    }
  }

  // A pile has the faces that it had, unless it was emptied, and those of what's tipped on it.
  claim every pile: Int, face: Int {
    if succeeds {
      @has_stone_from(pile, face)
        == (((old self).has_stone_from(pile, face)
            and not (old self).is_emptied_by(pile, fed_from(pile, source, weights)))
          or (weights.kg_of(pile) > 0 and match source {
            :face(id) => id == face
            :pile(id) => (old self).has_stone_from(id, face)
          }))
    }
  }

  faces = @origin(source)
  if not weights.out_kg.all((pile, _) => @piles.has(pile)) { fail Refusal.no_such_pile }
  if source is :pile(id) {
    edit feed = @piles[id]
    if feed.product != oversize { fail Refusal.not_oversize }
    if feed.stock.kg < weights.fed_kg { fail Refusal.not_enough_stone }
    feed.remove(weights.fed_kg)
  }

  spec untipped = self
  for pile, kg in weights.out_kg {
    // The proof passes without this, but only after a long search.
    invariant every id: Int {
      @kg_on(id) == untipped.kg_on(id) + if _rest.has(id) { 0 } else { weights.kg_of(id) }
    }

    invariant every id: Int, face: Int {
      @has_stone_from(id, face)
        == (untipped.has_stone_from(id, face)
          or (not _rest.has(id) and weights.kg_of(id) > 0 and faces.has(face)))
    }

    @piles[pile].stock.add(kg, faces)
  }
}

// Keeps room on these piles for stone from `faces`. It may come, so the piles get those faces.
pub fn Yard.set_aside(edit self, kg_by_pile: Map<Int, Size>, faces: Set<Int>) {
  require kg_by_pile.all((pile, _) => @piles.has(pile))
  claim @is_laid_out_as(old self)
  claim every pile: Int {
    @kg_on(pile) == (old self).kg_on(pile)
      and @set_aside_on(pile) == (old self).set_aside_on(pile) + (kg_by_pile.get(pile) else 0)
  }

  claim every pile: Int, face: Int {
    @has_stone_from(pile, face)
      == ((old self).has_stone_from(pile, face)
        or ((kg_by_pile.get(pile) else 0) > 0 and faces.has(face)))
  }

  for id, kg in kg_by_pile {
    invariant every other: Int {
      @kg_on(other) == (old self).kg_on(other)
        and @set_aside_on(other)
          == (old self).set_aside_on(other)
            + if _rest.has(other) { 0 } else { kg_by_pile.get(other) else 0 }
    }

    invariant every other: Int, face: Int {
      @has_stone_from(other, face)
        == ((old self).has_stone_from(other, face)
          or (not _rest.has(other) and (kg_by_pile.get(other) else 0) > 0 and faces.has(face)))
    }

    if kg == 0 { continue }
    edit pile = @piles[id]
    pile.set_aside_kg += kg
    pile.stock.faces.add_all(faces)
  }
}

// Takes stone off a pile for a customer or a dump.
pub fn Yard.load(edit self, pile: Int, kg: Size, wanted: Stone) {
  claim if fails { identical(self, old self) }
  claim @is_laid_out_as(old self)
  claim every id: Int { @set_aside_on(id) == (old self).set_aside_on(id) }
  claim succeeds
    == ((old @piles).get(pile)?.product == wanted.product
      and kg <= (old self).kg_on(pile)
      and if wanted.quality is some(quality) {
        every face: Int {
          if (old self).has_stone_from(pile, face) { (old self).is_approved(face, quality) }
        }
      })

  claim every id: Int {
    if succeeds {
      @kg_on(id) == (old self).kg_on(id) - if id == pile { kg } else { 0 }
    }
  }

  claim every id: Int, face: Int {
    if succeeds {
      @has_stone_from(id, face)
        == ((old self).has_stone_from(id, face)
          and not (id == pile and (old self).is_emptied_by(id, kg)))
    }
  }

  found = @piles.get(pile) else fail Refusal.no_such_pile
  if found.product != wanted.product { fail Refusal.wrong_product }
  if found.stock.kg < kg { fail Refusal.not_enough_stone }
  if wanted.quality is some(quality) and not @are_approved(found.stock.faces, quality) {
    fail Refusal.not_approved
  }

  @piles[pile].remove(kg)
}

// Sets a pile to the weight that was measured. If that's more than was known, `faces` has to say
// where the rest came from.
pub fn Yard.count(edit self, pile: Int, kg: Size, faces: Set<Int>) {
  claim if fails { identical(self, old self) }
  claim @is_laid_out_as(old self)
  claim every id: Int { id == pile or @piles.get(id) == (old @piles).get(id) }
  claim succeeds
    == ((old @piles).has(pile)
      and (every face in faces { (old @faces).has(face) })
      and (kg <= (old self).kg_on(pile) or not faces.is_empty()))

  claim if succeeds { @kg_on(pile) == kg }
  claim every face: Int {
    if succeeds {
      @has_stone_from(pile, face)
        == (kg > 0 and ((old self).has_stone_from(pile, face) or faces.has(face)))
    }
  }

  if not faces.all(face => @faces.has(face)) { fail Refusal.no_such_face }
  edit found = @piles.get(pile) else fail Refusal.no_such_pile
  if kg > found.stock.kg and faces.is_empty() { fail Refusal.unknown_origin }
  found.stock = Stock { kg, faces: if kg == 0 { Set() } else { found.stock.faces.union(faces) } }
}

// Takes back a change that was recorded by mistake. `faces` are all that the pile has held since.
// The books were wrong, so even a pile that this leaves empty isn't trusted to be clean.
pub fn Yard.undo(edit self, pile: Int, change_kg: Int, faces: Set<Int>) {
  require not faces.is_empty()
  claim if fails { identical(self, old self) }
  claim @is_laid_out_as(old self)
  claim every id: Int { id == pile or @piles.get(id) == (old @piles).get(id) }
  claim succeeds == ((old @piles).has(pile) and change_kg <= (old self).kg_on(pile))
  claim if succeeds { @kg_on(pile) == (old self).kg_on(pile) - change_kg }
  claim every face: Int {
    if succeeds {
      @has_stone_from(pile, face) == ((old self).has_stone_from(pile, face) or faces.has(face))
    }
  }

  edit found = @piles.get(pile) else fail Refusal.no_such_pile
  if change_kg > found.stock.kg { fail Refusal.not_enough_stone }
  found.stock = Stock { kg: found.stock.kg - change_kg, faces: found.stock.faces.union(faces) }
}

// Gives a pile back the faces that it has held since a mistake, if its weight is already right.
pub fn Yard.give_back(edit self, pile: Int, faces: Set<Int>) {
  claim if fails { identical(self, old self) }
  claim @is_laid_out_as(old self)
  claim every id: Int { id == pile or @piles.get(id) == (old @piles).get(id) }
  claim succeeds == (old @piles).has(pile)
  claim @kg_on(pile) == (old self).kg_on(pile)
  claim every face: Int {
    if succeeds {
      @has_stone_from(pile, face) == ((old self).has_stone_from(pile, face) or faces.has(face))
    }
  }

  edit found = @piles.get(pile) else fail Refusal.no_such_pile
  found.stock = Stock { kg: found.stock.kg, faces: found.stock.faces.union(faces) }
}
