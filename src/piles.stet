// The piles, and the counts that correct them.
import error
import json { Json }
import sql { Row }
import server/db { Page, Tx }
import server/http { Created, SignedIn }
import server/row
import server/verbs { Verbs }
import ./access { Manager }
import ./api { Added, Kg, KgOrZero, Name, Paging, Qualities }
import ./catalog
import ./ledger { Movement }
import ./quarry/yard { Refusal }

pub fn add_routes(edit router: http.Router<Text>) {
  router.read("GET /piles", list_piles)
  router.change("POST /piles", add_pile)
  router.change("PATCH /piles/:id", change_pile)
  router.change("POST /piles/:id/counts", count_pile)
}

const max_piles = 100

// `approved_for` has the qualities that all of a pile's faces are approved for now.
data Shown is Json, Row {
  id: Int,
  name: Text,
  product_id: Int,
  capacity_kg: Int,
  kept_for: List<Text>,
  kg: Int,
  face_ids: List<Int>,
  approved_for: List<Text>,
}

fn list_piles(_: SignedIn<Text>, paging: Paging) -> Page<Shown> {
  rows: sql.Rows<Shown> = """
    select pile.*, array(
      select quality from {access.faces()}, unnest(face.qualities) quality
      where face.id = any(pile.face_ids)
      group by quality having count(*) = cardinality(pile.face_ids) order by quality
    ) as approved_for
    from {access.piles()}
    """
  db.page<Shown>(rows, "id", paging.page())
}

data NewPile is Json { name: Name, product_id: Int, capacity_kg: Kg, kept_for: Qualities = Set() }

fn add_pile(manager: Manager, edit tx: Tx, new: NewPile) -> Created<Added> {
  catalog.check_product(edit tx, new.product_id)
  piles = access.piles_to_manage(manager)
  api.check_quota(row.required(tx.one<Int>("select count(*) from {piles}")), max_piles)
  Created(row.required(tx.execute_one<Added>("""
    insert into {piles} (name, product_id, capacity_kg, kept_for)
    values ({new.name}, {new.product_id}, {new.capacity_kg}, {new.kept_for}::text[]) returning id
    """)))
}

// A pile's product never changes, since its history is counted by that.
data Details is Json, Row { name: Name, capacity_kg: Kg, kept_for: Qualities }
data Stored is Row { id: Int, details: Details }

fn change_pile(manager: Manager, edit tx: Tx, id: Int, patch: http.Patch<Details>) {
  piles = access.piles_to_manage(manager)
  before = error.found(tx.find<Stored>(piles, id))
  tx.save(piles, before, Stored { id, details: patch.applied_to(before.details) })
}

data Count is Json { kg: KgOrZero, face_ids: Set<Int> = Set() }

// Sets a pile to what was measured, as for opening stock. That isn't production.
fn count_pile(manager: Manager, edit tx: Tx, id: Int, count: Count) {
  var site = ledger.yard_with(edit tx, [id])
  change_kg = count.kg - error.found(site.piles.get(id)?.stock.kg)
  site.count(id, count.kg, count.face_ids) catch Refusal(why) { fail ledger.refuse(why) }

  movement = Movement { pile_id: id, kind: :count, change_kg, face_ids: count.face_ids }
  ledger.save(edit tx, access.books_for_counts(manager), site, [movement])
}
