// The scale house records each load that leaves.
import error
import json { Json }
import sql { Row }
import server/db { Page, Tx }
import server/http { Created, SignedIn }
import server/row
import server/verbs { Verbs }
import ./access { ScaleHouse }
import ./api { Added, Kg, Paging }
import ./cancelling
import ./carried
import ./ledger { Movement }
import ./orders
import ./quarry/yard { Refusal, Stone }

pub fn add_routes(edit router: http.Router<Text>) {
  router.read("GET /sales", list_sales)
  router.change("POST /sales", record_sale)
  router.change("POST /sales/:id/cancel", cancel_sale)
}

data ShownSale is Json, Row {
  id: Int,
  pile_id: Int,
  order_id: Int?,
  kg: Int,
  recorded_at: Moment,
  is_cancelled: Bool,
  is_in_doubt: Bool,
}

data Filter is http.Query { is_in_doubt: Bool? = none }
data Approved is Row { quality: Text, face_ids: List<Int> }

// Doubt isn't stored, since it goes by the approvals as they are now. A sale answers to the quality
// that it left for, and to its order's if that has since changed.
fn list_sales(_: SignedIn<Text>, filter: Filter, paging: Paging) -> Page<ShownSale> {
  approved: sql.Rows<Approved> = """
    select quality, array_agg(id) as face_ids from {access.faces()}, unnest(face.qualities) quality
    group by quality
    """

  // With `or` in place of `case`, Postgres expects few sales to be clear, and reads all for one
  // page.
  var rows: sql.Rows<ShownSale> = """
    select sale.*, case
      when sale.is_cancelled then false
      when sale.quality is not null
        and not sale.face_ids <@ coalesce(left_for.face_ids, array[]::bigint[])
        then true
      else nullif(customer_order.quality, sale.quality) is not null
        and not sale.face_ids <@ coalesce(ordered.face_ids, array[]::bigint[])
      end as is_in_doubt
    from {carried.loads()} sale
    left join {access.orders()} on customer_order.id = sale.order_id
    left join {approved} left_for on left_for.quality = sale.quality
    left join {approved} ordered on ordered.quality = customer_order.quality
    """
  if filter.is_in_doubt is some(is_in_doubt) { rows = rows.where("is_in_doubt = {is_in_doubt}") }
  db.page<ShownSale>(rows, "id desc", paging.page())
}

// With no order, it's a sale at the gate, which promises no quality.
data NewSale is Json { pile_id: Int, kg: Kg, order_id: Int? = none }

// Counts a load toward an order, and returns what the order asks for.
fn charge_to_order(clerk: ScaleHouse, edit tx: Tx, id: Int, kg: Kg) -> Stone {
  order = orders.find(edit tx, id)
  if not order.is_open { fail orders.not_open() }
  if kg > order.kg - order.sold_kg {
    fail error.conflict("That's more than is left of the order.", code: "more_than_ordered")
  }

  tx.must_change(
    "update {access.orders_to_fill(clerk)} set sold_kg = sold_kg + {kg} where id = {id}"
  )
  Stone { product: order.product_id, quality: order.quality }
}

fn record_sale(clerk: ScaleHouse, edit tx: Tx, new: NewSale) -> Created<Added> {
  var site = ledger.yard_with(edit tx, [new.pile_id])
  pile = copy site.piles.get(new.pile_id) else fail ledger.refuse(:no_such_pile)
  wanted = match new.order_id {
    some(id) => charge_to_order(clerk, edit tx, id, new.kg)
    none => Stone { product: pile.product, quality: none }
  }

  site.load(new.pile_id, new.kg, wanted) catch Refusal(why) { fail ledger.refuse(why) }

  sale = row.required(tx.execute_one<Added>("""
    insert into {access.sales_to_record(clerk)} (pile_id, order_id, kg, quality)
    values ({new.pile_id}, {new.order_id}, {new.kg}, {wanted.quality}) returning id
    """))
  movement = Movement {
    pile_id: new.pile_id,
    kind: :sale,
    change_kg: -new.kg,
    face_ids: pile.stock.faces,
    sale_id: sale.id,
  }

  ledger.save(edit tx, access.books_for_sales(clerk), site, [movement])
  Created(sale)
}

data StoredSale is Row { id: Int, order_id: Int?, kg: Int, is_cancelled: Bool }

// Its order is owed the stone again, and its pile has that back unless it's been counted since.
fn cancel_sale(clerk: ScaleHouse, edit tx: Tx, id: Int) {
  sales = access.sales_to_record(clerk)
  sale = error.found(tx.find<StoredSale>(sales, id))
  if sale.is_cancelled { return }
  tx.must_change("update {sales} set is_cancelled = true where id = {id}")
  if sale.order_id is some(order_id) {
    tx.must_change(
      "update {access.orders_to_fill(clerk)} set sold_kg = sold_kg - {sale.kg} where id = {order_id}"
    )
  }

  cancelling.cancel(edit tx, access.books_for_sales(clerk), "sale_id = {id}")
}
