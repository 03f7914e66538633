// The scale house records the stone that's hauled to a dump.
import error
import json { Json }
import sql { Row }
import server/db { Page, Tx }
import server/http { Created, SignedIn }
import server/row
import server/verbs { Verbs }
import ./access { ScaleHouse }
import ./api { Added, Kg, Paging }
import ./cancelling
import ./ledger { Movement }
import ./quarry/dumping { Dump }
import ./quarry/yard { Money, Stone }

pub fn add_routes(edit router: http.Router<Text>) {
  router.read("GET /hauls", list_hauls)
  router.change("POST /hauls", record_haul)
  router.change("POST /hauls/:id/cancel", cancel_haul)
}

data Haul is Json, Row {
  id: Int,
  pile_id: Int,
  dump_id: Int,
  kg: Int,
  recorded_at: Moment,
  is_cancelled: Bool,
  cost: Money,
}

fn list_hauls(_: SignedIn<Text>, paging: Paging) -> Page<Haul> {
  db.page<Haul>(access.hauls(), "id desc", paging.page())
}

data NewHaul is Json { pile_id: Int, dump_id: Int, kg: Kg }

fn record_haul(clerk: ScaleHouse, edit tx: Tx, new: NewHaul) -> Created<Added> {
  dumps = access.dumps_to_fill(clerk)
  var dump =
    tx.one<Dump>("select * from {dumps} where id = {new.dump_id}") else fail refuse(:no_such_dump)
  var site = ledger.yard_with(edit tx, [new.pile_id])
  pile = copy site.piles.get(new.pile_id) else fail ledger.refuse(:no_such_pile)
  dump.accept(pile.product, new.kg) catch why { fail refuse(why) }
  stone = Stone { product: pile.product, quality: none }
  site.load(new.pile_id, new.kg, stone) catch why { fail ledger.refuse(why) }

  tx.must_change("update {dumps} set kg = {dump.kg} where id = {new.dump_id}")
  haul = row.required(tx.execute_one<Added>("""
    insert into {access.hauls_to_record(clerk)} (pile_id, dump_id, kg, cost)
    values ({new.pile_id}, {new.dump_id}, {new.kg}, {dump.cost_of(new.kg)}) returning id
    """))
  movement = Movement {
    pile_id: new.pile_id,
    kind: :haul,
    change_kg: -new.kg,
    face_ids: pile.stock.faces,
    haul_id: haul.id,
  }

  ledger.save(edit tx, access.books_for_hauls(clerk), site, [movement])
  Created(haul)
}

// Its dump has the room again, and its pile has the stone back unless it's been counted since.
fn cancel_haul(clerk: ScaleHouse, edit tx: Tx, id: Int) {
  hauls = access.hauls_to_record(clerk)
  haul = error.found(tx.find<Haul>(hauls, id))
  if haul.is_cancelled { return }
  tx.must_change("update {hauls} set is_cancelled = true where id = {id}")
  tx.must_change(
    "update {access.dumps_to_fill(clerk)} set kg = kg - {haul.kg} where id = {haul.dump_id}"
  )
  cancelling.cancel(edit tx, access.books_for_hauls(clerk), "haul_id = {id}")
}

fn refuse(refusal: dumping.Refusal) -> error.Error {
  match refusal {
    :no_such_dump => error.bad_request("There's no such dump.", code: "no_such_dump")
    :dump_closed => error.conflict("That dump is closed.", code: "dump_closed")
    :wrong_product => error.conflict("The dump doesn't take that product.", code: "wrong_product")
    :over_permit => error.conflict("The dump may not hold that much more.", code: "over_permit")
  }
}
