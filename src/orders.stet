// What customers have ordered.
import error
import json { Json }
import sql { Row }
import server/db { Page, Tx }
import server/http { Created, SignedIn }
import server/row
import server/verbs { Verbs }
import ./access { Manager }
import ./api { Added, Kg, Monday, Name, Paging, Tag }
import ./carried
import ./catalog
import ./quarry/yard { Price }

pub fn add_routes(edit router: http.Router<Text>) {
  router.read("GET /orders", list_orders)
  router.change("POST /orders", add_order)
  router.change("PATCH /orders/:id", change_order)
  router.change("POST /orders/:id/close", close_order)
}

const max_open_orders = 1000

// An order is open until it has all been sold, or a manager closes it.
pub data StoredOrder is Json, Row {
  id: Int,
  customer: Text,
  product_id: Int,
  quality: Text?,
  kg: Kg,
  sold_kg: Size,
  price_per_tonne: Price,
  week: Monday,
  is_open: Bool,
}

data Filter is http.Query { is_open: Bool? = none }

fn list_orders(_: SignedIn<Text>, filter: Filter, paging: Paging) -> Page<StoredOrder> {
  var rows = access.orders()
  if filter.is_open is some(is_open) { rows = rows.where("is_open = {is_open}") }
  db.page<StoredOrder>(rows, "id", paging.page())
}

data NewOrder is Json {
  customer: Name,
  product_id: Int,
  quality: Tag? = none,
  kg: Kg,
  price_per_tonne: Price,
  week: Monday,
}

fn add_order(manager: Manager, edit tx: Tx, new: NewOrder) -> Created<Added> {
  catalog.check_product(edit tx, new.product_id)
  orders = access.orders_to_manage(manager)
  open_count = row.required(tx.one<Int>("select count(*) from {orders} where is_open"))
  api.check_quota(open_count, max_open_orders)
  Created(row.required(tx.execute_one<Added>("""
    insert into {orders} (customer, product_id, quality, kg, price_per_tonne, week)
    values ({new.customer}, {new.product_id}, {new.quality}, {new.kg}, {new.price_per_tonne},
      {new.week})
    returning id
    """)))
}

// `kg` is the whole order, including what's been sold.
data Terms is Json, Row {
  customer: Name,
  quality: Tag?,
  kg: Kg,
  price_per_tonne: Price,
  week: Monday,
}

data StoredTerms is Row { id: Int, terms: Terms, sold_kg: Size, is_open: Bool }

fn change_order(manager: Manager, edit tx: Tx, id: Int, patch: http.Patch<Terms>) {
  orders = access.orders_to_manage(manager)
  before = error.found(tx.find<StoredTerms>(orders, id))
  terms = patch.applied_to(before.terms)
  if not before.is_open { fail not_open() }
  if terms.kg < before.sold_kg {
    fail error.conflict("More than that has already been sold.", code: "less_than_sold")
  }

  if terms.quality != before.terms.quality and terms.quality is some(quality) {
    check_loads_meet(edit tx, id, quality)
  }

  tx.save(orders, before, StoredTerms { ..before, terms })
}

// An order keeps its sales, so a new quality has to suit the stone that it has already had.
fn check_loads_meet(edit tx: Tx, order_id: Int, quality: Tag) {
  unapproved = tx.one<Int>("""
    select sale.id from {carried.loads()} sale
    where sale.order_id = {order_id} and not sale.is_cancelled
      and not sale.face_ids <@ array(
        select face.id from {access.faces()} where {quality} = any(face.qualities))
    limit 1
    """)
  if unapproved is not none {
    fail error.conflict(
      "A load may have carried stone that isn't approved for that.",
      code: "not_approved",
    )
  }
}

// What's left of the order is no longer wanted.
fn close_order(manager: Manager, edit tx: Tx, id: Int) {
  tx.must_change("update {access.orders_to_manage(manager)} set is_closed = true where id = {id}")
}

pub fn not_open() -> error.Error {
  error.conflict("That order isn't open.", code: "order_not_open")
}

pub fn find(edit tx: Tx, id: Int) -> StoredOrder {
  tx.find<StoredOrder>(access.orders(), id)
    else fail error.bad_request("There's no such order.", code: "no_such_order")
}
