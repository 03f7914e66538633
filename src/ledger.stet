// Loads the yard, and saves what has moved. A pile's row has its stock, and its movements say how
// it came to that. The database refuses a change after which they disagree.
import error
import sql { Row }
import server/db { Tx }
import ./access { Books }
import ./carried
import ./quarry/yard { Face, Pile, Refusal, Stock, Yard }

data StoredFace is Row { id: Int, face: Face }

data StoredPile is Row {
  id: Int,
  product_id: Int,
  capacity_kg: Size,
  kept_for: Set<Text>,
  kg: Size,
  face_ids: Set<Int>,
}

fn StoredPile.pile(self) -> Pile {
  claim result.product == @product_id and result.capacity_kg == @capacity_kg
  claim result.kept_for == @kept_for and result.set_aside_kg == 0
  claim result.stock.kg == @kg and result.stock.faces == @face_ids

  stock = Stock.of(@kg, @face_ids) else panic("a constraint gives all stone a face")
  Pile { product: @product_id, capacity_kg: @capacity_kg, kept_for: @kept_for, stock }
}

fn faces(edit tx: Tx) -> Map<Int, Face> {
  rows = tx.all<StoredFace>("select * from {access.faces()} order by id")
  Map.of(rows, stored => (stored.id, stored.face))
}

// Has every face, but only these piles, so that work on other piles doesn't conflict.
pub fn yard_with(edit tx: Tx, pile_ids: [Int]) -> Yard {
  piles =
    tx.all<StoredPile>("select * from {access.piles()} where id = any({pile_ids}) order by id")
  Yard { faces: faces(edit tx), piles: Map.of(piles, stored => (stored.id, stored.pile())) }
}

pub type Kind = count | feed | output | sale | haul
pub Kind is Row

// `face_ids` are the faces of the stone that moved.
pub data Movement is Row {
  pile_id: Int,
  kind: Kind,
  change_kg: Int,
  face_ids: Set<Int>,
  run_id: Int? = none,
  sale_id: Int? = none,
  haul_id: Int? = none,
}

pub fn save(edit tx: Tx, books: Books, after: Yard, movements: [Movement]) {
  _ = tx.insert_all(books.movements, movements)
  save_stocks(edit tx, books, after)
}

fn save_stocks(edit tx: Tx, books: Books, after: Yard) {
  for id, pile in after.piles {
    tx.must_change("""
      update {books.piles} set kg = {pile.stock.kg}, face_ids = {pile.stock.faces.keys().sorted()}::int8[]
      where id = {id}
      """)
  }
}

data StoredMovement is Row { id: Int, movement: Movement }

// The id of the first count after this movement that found its pile empty. A count's movement has
// only the change, but the pile's sum up to there never alters once it's been made.
fn counted_empty_since(edit tx: Tx, stored: StoredMovement) -> Int? {
  tx.one<Int>("""
    select id from (
      select id, kind, sum(change_kg) over (order by id) as left_kg from {access.movements()}
      where pile_id = {stored.movement.pile_id} and (not is_cancelled or is_absorbed)
    ) history
    where id > {stored.id} and kind = 'count' and left_kg = 0
    order by id limit 1
    """)
}

// The faces of all the stone that has come to or left a movement's pile, from that movement until
// `end_id`. If it was a mistake, the pile may not have been empty when the books said that it was.
fn faces_held_since(edit tx: Tx, stored: StoredMovement, end_id: Int) -> Set<Int> {
  Set.of(tx.all<Int>("""
    select distinct face_id from {access.movements()}, unnest(movement.face_ids) face_id
    where pile_id = {stored.movement.pile_id} and id >= {stored.id} and id < {end_id}
    """))
}

data Later is Row { pile_id: Int, kind: Kind }

// Takes back the movements of one run, sale or haul, which `entry` picks out.
pub fn cancel(edit tx: Tx, books: Books, entry: sql.Fragment<Movement>) {
  // What was taken is put back first, since a run may have tipped on the pile that fed it.
  moved = tx.all<StoredMovement>("select * from {books.movements} where {entry} order by change_kg")
  last_id = moved.map(stored => stored.id).max() else return
  pile_ids = moved.map(stored => stored.movement.pile_id)

  // A later run has passed the mistake on to other piles, but a count has put its own pile right.
  later = tx.all<Later>("""
    select distinct pile_id, kind from {books.movements}
    where pile_id = any({pile_ids}) and id > {last_id} and kind in ('count', 'feed')
      and not is_cancelled
    """)
  if later.any(found => found.kind is :feed) {
    fail error.conflict("A pile has been crushed again since then.", code: "settled")
  }

  counted = later.map(found => found.pile_id)
  var site = yard_with(edit tx, pile_ids)
  for stored in moved {
    pile_id = stored.movement.pile_id
    emptied_id = if counted.has(pile_id) { counted_empty_since(edit tx, stored) } else { none }
    end_id = emptied_id else Int.max_value()
    var held = faces_held_since(edit tx, stored, end_id)
    if emptied_id is none {
      change_kg = if counted.has(pile_id) { 0 } else { stored.movement.change_kg }
      site.undo(pile_id, change_kg, held) catch why { fail refuse(why) }

      // The pile now has all that it has held since, even faces that haven't moved in that time.
      held = site.piles[pile_id].stock.faces
    }

    among: sql.Fragment<Movement> = "pile_id = {pile_id} and id > {stored.id} and id < {end_id}"
    carried.add_traces(edit tx, books, among, held)
  }

  tx.execute("""
    update {books.movements} set is_cancelled = true, is_absorbed = (pile_id = any({counted}))
    where {entry}
    """)
  save_stocks(edit tx, books, site)
}

pub fn refuse(refusal: Refusal) -> error.Error {
  match refusal {
    :no_such_face => error.bad_request("There's no such face.", code: "no_such_face")
    :no_such_pile => error.bad_request("There's no such pile.", code: "no_such_pile")
    :not_oversize => error.bad_request("Only oversize can be crushed again.", code: "not_oversize")
    :unknown_origin => error.bad_request("Name the extra stone's faces.", code: "unknown_origin")
    :not_enough_stone =>
      error.conflict("The pile doesn't hold that much.", code: "not_enough_stone")
    :wrong_product => error.conflict("The pile holds another product.", code: "wrong_product")
    :not_approved =>
      error.conflict("The pile has stone from a face that isn't approved.", code: "not_approved")
  }
}
