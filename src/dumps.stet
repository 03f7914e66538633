// Where surplus stone can be hauled.
import error
import json { Json }
import sql { Row }
import server/db { Page, Tx }
import server/http { Created, SignedIn }
import server/row
import server/verbs { Verbs }
import ./access { Manager }
import ./api { Added, KgOrZero, Name, Paging }
import ./catalog
import ./quarry/yard { Price }

pub fn add_routes(edit router: http.Router<Text>) {
  router.read("GET /dumps", list_dumps)
  router.change("POST /dumps", add_dump)
  router.change("PATCH /dumps/:id", change_dump)
}

const max_dumps = 10

// `product_ids` are what it takes, and `permit_kg` is the most that it may hold.
data Details is Json, Row {
  name: Name,
  cost_per_tonne: Price,
  product_ids: Set<Int>,
  permit_kg: KgOrZero,
  is_open: Bool = true,
}

data Stored is Row { id: Int, details: Details, kg: Size }

data Shown is Json, Row {
  id: Int,
  name: Text,
  cost_per_tonne: Price,
  product_ids: List<Int>,
  permit_kg: Int,
  is_open: Bool,
  kg: Int,
}

fn list_dumps(_: SignedIn<Text>, paging: Paging) -> Page<Shown> {
  db.page<Shown>(access.dumps(), "id", paging.page())
}

fn add_dump(manager: Manager, edit tx: Tx, new: Details) -> Created<Added> {
  for product in new.product_ids { catalog.check_product(edit tx, product) }
  dumps = access.dumps_to_manage(manager)
  api.check_quota(row.required(tx.one<Int>("select count(*) from {dumps}")), max_dumps)
  Created(row.required(tx.execute_one<Added>("""
    insert into {dumps} (name, cost_per_tonne, product_ids, permit_kg, is_open)
    values ({new.name}, {new.cost_per_tonne}, {new.product_ids}::int8[], {new.permit_kg},
      {new.is_open})
    returning id
    """)))
}

fn change_dump(manager: Manager, edit tx: Tx, id: Int, patch: http.Patch<Details>) {
  dumps = access.dumps_to_manage(manager)
  before = error.found(tx.find<Stored>(dumps, id))
  details = patch.applied_to(before.details)
  for product in details.product_ids { catalog.check_product(edit tx, product) }
  if details.permit_kg < before.kg {
    fail error.conflict("The dump already holds more than that.", code: "over_permit")
  }

  tx.save(dumps, before, Stored { ..before, details })
}
