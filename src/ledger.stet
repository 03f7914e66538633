// Loads the yard, and saves what has moved. A pile's row has its stock, and its movements say how
// it came to that. The database refuses a change after which they disagree.
import error
import sql { Row }
import server/db { Tx }
import ./access { Books }
import ./quarry/yard { Face, Pile, Refusal, Stock, Yard }

data StoredFace is Row { id: Int, face: Face }

data StoredPile is Row {
  id: Int,
  product_id: Int,
  capacity_kg: Size,
  kept_for: Set<Text>,
  kg: Size,
  face_ids: Set<Int>,
}

fn StoredPile.pile(self) -> Pile {
  claim result.product == @product_id and result.capacity_kg == @capacity_kg
  claim result.kept_for == @kept_for and result.set_aside_kg == 0
  claim result.stock.kg == @kg and result.stock.faces == @face_ids

  stock = Stock.of(@kg, @face_ids) else panic("a constraint gives all stone a face")
  Pile { product: @product_id, capacity_kg: @capacity_kg, kept_for: @kept_for, stock }
}

fn faces(edit tx: Tx) -> Map<Int, Face> {
  rows = tx.all<StoredFace>("select * from {access.faces()} order by id")
  Map.of(rows, stored => (stored.id, stored.face))
}

// Has every face, but only these piles, so that work on other piles doesn't conflict.
pub fn yard_with(edit tx: Tx, pile_ids: [Int]) -> Yard {
  piles =
    tx.all<StoredPile>("select * from {access.piles()} where id = any({pile_ids}) order by id")
  Yard { faces: faces(edit tx), piles: Map.of(piles, stored => (stored.id, stored.pile())) }
}

pub type Kind = count | feed | output | sale | haul
pub Kind is Row

// `face_ids` are the faces of the stone that moved.
pub data Movement is Row {
  pile_id: Int,
  kind: Kind,
  change_kg: Int,
  face_ids: Set<Int>,
  run_id: Int? = none,
  sale_id: Int? = none,
  haul_id: Int? = none,
}

pub fn save(edit tx: Tx, books: Books, after: Yard, movements: [Movement]) {
  _ = tx.insert_all(books.movements, movements)
  save_stocks(edit tx, books, after)
}

pub fn save_stocks(edit tx: Tx, books: Books, after: Yard) {
  for id, pile in after.piles {
    tx.must_change("""
      update {books.piles} set kg = {pile.stock.kg}, face_ids = {pile.stock.faces.keys().sorted()}::int8[]
      where id = {id}
      """)
  }
}

pub fn refuse(refusal: Refusal) -> error.Error {
  match refusal {
    :no_such_face => error.bad_request("There's no such face.", code: "no_such_face")
    :no_such_pile => error.bad_request("There's no such pile.", code: "no_such_pile")
    :not_oversize => error.bad_request("Only oversize can be crushed again.", code: "not_oversize")
    :unknown_origin => error.bad_request("Name the extra stone's faces.", code: "unknown_origin")
    :not_enough_stone =>
      error.conflict("The pile doesn't hold that much.", code: "not_enough_stone")
    :wrong_product => error.conflict("The pile holds another product.", code: "wrong_product")
    :not_approved =>
      error.conflict("The pile has stone from a face that isn't approved.", code: "not_approved")
  }
}
