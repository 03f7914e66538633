// What the service works out for the manager. Nothing here is saved.
import json { Json }
import sql { Row }
import time
import server/db { Tx }
import server/http
import server/verbs { Verbs }
import ./access { Manager }
import ./api { Items, Monday, ProductKg }
import ./history
import ./ledger
import ./orders { StoredOrder }
import ./plan_reply { PlanReply }
import ./quarry/dumping { Dump }
import ./quarry/margins { Making, Margin, Verdict }
import ./quarry/planner
import ./quarry/works { Order, Setting, Works }
import ./quarry/yard { Money, Price, Stone }
import ./quarry/yields

pub fn add_routes(edit router: http.Router<Text>) {
  router.read("GET /margins", list_margins)
  router.read("GET /plan", show_plan)
}

data StoredSetting is Row { id: Int, setting: Setting }
data StoredDump is Row { id: Int, dump: Dump }
data StoredPrice is Row { id: Int, price_per_tonne: Price }

fn load_works(edit tx: Tx) -> Works {
  pile_ids = tx.all<Int>("select id from {access.piles()}")
  site = ledger.yard_with(edit tx, pile_ids)
  known = yields.learn(history.tallies(edit tx, access.runs()))
  settings =
    tx.all<StoredSetting>("select * from {access.settings()} where is_available order by id")
  prices = tx.all<StoredPrice>("select * from {access.products()} order by id")
  dumps = tx.all<StoredDump>("select * from {access.dumps()} order by id")
  Works {
    yard: site,
    settings: Map.of(settings, stored => (stored.id, stored.setting)),
    prices: Map.of(prices, stored => (stored.id, stored.price_per_tonne)),
    yields: known,
    dumps: Map.of(dumps, stored => (stored.id, stored.dump)),
  }
}

// The earliest week comes first, and then the order that was taken first.
fn open_orders(edit tx: Tx) -> List<StoredOrder> {
  tx.all<StoredOrder>("select * from {access.orders()} where is_open order by week, id")
}

fn left_of(order: StoredOrder) -> Order {
  claim result.id == order.id and result.price_per_tonne == order.price_per_tonne
  claim result.stone.product == order.product_id and result.stone.quality == order.quality
  claim result.kg + order.sold_kg == order.kg

  Order {
    id: order.id,
    stone: Stone { product: order.product_id, quality: order.quality },
    kg: order.kg - order.sold_kg,
    price_per_tonne: order.price_per_tonne,
  }
}

// ## Margins

data ShownMaking is Json {
  face_id: Int,
  setting_id: Int,
  recrush_setting_id: Int?,
  quarried_kg: Int,
  cost: Money,
  margin_alone: Money,
  byproducts: List<ProductKg>,
  byproduct_value: Money,
  margin_with_byproducts: Money,
  haul_cost: Money,
  margin_if_hauled: Money,
}

data ShownMargin is Json { order_id: Int, verdict: Verdict, revenue: Money, making: ShownMaking? }

fn show_making(making: Making, revenue: Money, dumps: Map<Int, Dump>) -> ShownMaking {
  haul_cost = dumping.cost_of_all(dumps, making.byproducts)
  ShownMaking {
    face_id: making.method.face,
    setting_id: making.method.setting,
    recrush_setting_id: making.method.recrush_setting,
    quarried_kg: making.quarried_kg,
    cost: making.cost,
    margin_alone: revenue - making.cost,
    byproducts: api.by_product(making.byproducts),
    byproduct_value: making.byproduct_value,
    margin_with_byproducts: revenue - making.cost + making.byproduct_value,
    haul_cost,
    margin_if_hauled: revenue - making.cost - haul_cost,
  }
}

fn show_margin(margin: Margin, dumps: Map<Int, Dump>) -> ShownMargin {
  claim result.order_id == margin.order and result.verdict == margin.verdict
  claim result.revenue == margin.revenue and result.making?.cost == margin.making?.cost
  claim result.making?.byproduct_value == margin.making?.byproduct_value

  ShownMargin {
    order_id: margin.order,
    verdict: margin.verdict,
    revenue: margin.revenue,
    making: margin.making.map(making => show_making(making, margin.revenue, dumps)),
  }
}

fn list_margins(_: Manager, request: http.Request) -> Items<ShownMargin> {
  (known, open) = db.snapshot(tx => (load_works(edit tx), open_orders(edit tx)))
  found = request.compute(() => margins.of(known, open.map(order => left_of(order))))
  Items { items: found.map(margin => show_margin(margin, known.dumps)) }
}

// ## The plan

type Hours = Int where 0 <= it <= 168

// `hours` is how long the crusher can run.
data PlanQuery is http.Query { week: Monday? = none, hours: Hours = 40 }

fn show_plan(_: Manager, request: http.Request, query: PlanQuery) -> PlanReply {
  week: time.Date = query.week else next_monday()
  (known, open) = db.snapshot(tx => (load_works(edit tx), open_orders(edit tx)))
  due = open.filter(order => order.week <= week).map(order => left_of(order))
  request.compute(() => plan_reply.of(planner.propose(known, due, 1h * query.hours), week, due))
}

fn next_monday() -> Monday {
  time.date(Clock.now()).monday().plus_days(7) else panic("the clock is before the year 9999")
}
