// What the scenes share: the calls that each role makes, and the quarries that they start from.
import json
import sql
import server/db
import server/scenarios { Reply, TestClient, as_user }
import server/test_db
import /src/api { PileKg }
import /src/main { admin_token, with_server }
import /src/quarry/samples { aggregate, chips, dust, hard, soft }
import /src/quarry/yard { oversize }

// ## Callers and replies

pub fn with_token(name: Str, token: Str) -> TestClient {
  as_user(name).with_header("authorization", "Bearer {token}")
}

pub fn manager() -> TestClient { with_token("admin", admin_token) }

pub fn hire(role: Str) -> TestClient {
  id = added(
    manager().post("/accounts", json.object().put("name", role).put("role", role).finish())
  )
  with_token("{role}{id}", manager().post("/accounts/{id}/token", "").text_at("token"))
}

pub data Crew { geologist: TestClient, operator: TestClient, scale_house: TestClient }

pub fn hire_crew() -> Crew {
  Crew {
    geologist: hire("geologist"),
    operator: hire("operator"),
    scale_house: hire("scale_house"),
  }
}

pub fn added(reply: Reply) -> Int {
  expect reply.status() == 201
  reply.int_at("id")
}

pub fn is_conflict(reply: Reply, code: Str) -> Bool {
  reply.status() == 409 and reply.contains(code)
}

pub fn change(path: Str, body: Str) { expect manager().patch(path, body).status() == 204 }

// Sends a statement that no route would, and returns whether the database refused it.
pub fn is_refused(statement: sql.Statement) -> Bool {
  with db.Pool = db.new_pool(), db.Db = test_db.of_scene() {
    db.transaction(tx => tx.execute(statement)) catch _ { return true }
  }

  false
}

// ## Setting up

pub fn add_face(name: Str, cost_per_tonne: Int) -> Int {
  body = json.object().put("name", name).put("cost_per_tonne", cost_per_tonne)
  added(manager().post("/faces", body.finish()))
}

pub fn set_open(face: Int, is_open: Bool) {
  change("/faces/{face}", json.object().put("is_open", is_open).finish())
}

pub fn Crew.classify(self, face: Int, rock: Str, qualities: List<Text>) {
  body = json.object().put("rock", rock).put("qualities", qualities).finish()
  expect @geologist.put("/faces/{face}/classification", body).status() == 204
}

pub fn add_product(name: Str, price_per_tonne: Int) -> Int {
  body = json.object().put("name", name).put("price_per_tonne", price_per_tonne)
  added(manager().post("/products", body.finish()))
}

pub fn post_setting(name: Str) -> Reply {
  body = json.object().put("name", name).put("tonnes_per_hour", 100).put("cost_per_tonne", 1)
  manager().post("/settings", body.finish())
}

pub fn add_pile(name: Str, product: Int) -> Int {
  body = json.object().put("name", name).put("product_id", product).put("capacity_kg", 1_000_000)
  added(manager().post("/piles", body.finish()))
}

pub fn set_capacity(pile: Int, kg: Int) {
  change("/piles/{pile}", json.object().put("capacity_kg", kg).finish())
}

pub fn post_dump(name: Str, cost_per_tonne: Int, products: List<Int>, permit_kg: Int) -> Reply {
  body = json.object()
    .put("name", name)
    .put("cost_per_tonne", cost_per_tonne)
    .put("product_ids", products)
    .put("permit_kg", permit_kg)
  manager().post("/dumps", body.finish())
}

pub fn change_dump(id: Int, body: Str) { change("/dumps/{id}", body) }

// ## Orders

pub fn post_order(product: Int, kg: Int, quality: Text?, price: Int, week: Str) -> Reply {
  var body = json.object()
    .put("customer", "Roadworks")
    .put("product_id", product)
    .put("kg", kg)
    .put("price_per_tonne", price)
    .put("week", week)
  if quality is some(tag) { body = body.put("quality", tag) }
  manager().post("/orders", body.finish())
}

// By default it's for next week.
pub fn add_order(
  product: Int,
  kg: Int,
  quality: Text? = none,
  price: Int = 15,
  week: Str = "2027-03-08",
) -> Int {
  added(post_order(product, kg, quality, price, week))
}

pub fn close_order(id: Int) {
  expect manager().post("/orders/{id}/close", "").status() == 204
}

pub const to_concrete: Str = `{"quality":"concrete"}`

// These two are for order 1.
pub fn patch_order(body: Str) -> Reply { manager().patch("/orders/1", body) }
pub fn change_order(body: Str) { change("/orders/1", body) }

// ## Moving stone

pub fn count(pile: Int, kg: Int, faces: List<Int>) -> Reply {
  manager()
    .post("/piles/{pile}/counts", json.object().put("kg", kg).put("face_ids", faces).finish())
}

// `source` is "face_id" or "from_pile_id".
pub fn run_body(source: Str, id: Int, outputs: [(Int, Int)], waste_kg: Int) -> Text {
  tipped = outputs.map(((pile_id, kg)) => PileKg { pile_id, kg })
  json.object()
    .put("setting_id", 1)
    .put(source, id)
    .put("fed_kg", tipped.sum(output => output.kg) + waste_kg)
    .put("outputs", tipped)
    .put("waste_kg", waste_kg)
    .finish()
}

pub fn Crew.crush(self, face: Int, outputs: [(Int, Int)], waste_kg: Int = 0) -> Reply {
  @operator.post("/runs", run_body("face_id", face, outputs, waste_kg))
}

pub fn Crew.recrush(self, outputs: [(Int, Int)], waste_kg: Int = 0) -> Reply {
  @operator.post("/runs", run_body("from_pile_id", oversize, outputs, waste_kg))
}

pub fn Crew.make_ten_tonnes(self, face: Int) -> Int { added(@crush(face, [(aggregate, 10_000)])) }

// Ten tonnes of hard rock, and then its oversize twice. The piles are emptied afterward.
pub fn Crew.teach_yields(self) {
  _ = added(@crush(hard, [(oversize, 2000), (aggregate, 4000), (chips, 2000), (dust, 1500)], 500))
  for _ in 0..2 {
    _ = added(@recrush([(oversize, 200), (aggregate, 400), (chips, 200), (dust, 200)]))
  }

  for pile in [oversize, aggregate, chips, dust] { expect count(pile, 0, []).status() == 204 }
}

pub fn Crew.sell(self, pile: Int, kg: Int, order: Int? = none) -> Reply {
  var body = json.object().put("pile_id", pile).put("kg", kg)
  if order is some(id) { body = body.put("order_id", id) }
  @scale_house.post("/sales", body.finish())
}

pub fn haul_body(pile: Int, dump: Int, kg: Int) -> Text {
  json.object().put("pile_id", pile).put("dump_id", dump).put("kg", kg).finish()
}

pub fn Crew.haul(self, pile: Int, dump: Int, kg: Int) -> Reply {
  @scale_house.post("/hauls", haul_body(pile, dump, kg))
}

// ## Cancelling

pub fn Crew.try_cancel_run(self, id: Int) -> Reply { @operator.post("/runs/{id}/cancel", "") }
pub fn Crew.try_cancel_sale(self, id: Int) -> Reply { @scale_house.post("/sales/{id}/cancel", "") }
pub fn Crew.try_cancel_haul(self, id: Int) -> Reply { @scale_house.post("/hauls/{id}/cancel", "") }

pub fn Crew.cancel_run(self, id: Int) { expect @try_cancel_run(id).status() == 204 }
pub fn Crew.cancel_sale(self, id: Int) { expect @try_cancel_sale(id).status() == 204 }
pub fn Crew.cancel_haul(self, id: Int) { expect @try_cancel_haul(id).status() == 204 }

// ## Reading the books

pub fn pile_field(pile: Int, name: Str) -> Text {
  manager().get("/piles").json_at("items.{pile - 1}.{name}")
}

pub fn pile_weights() -> List<Int> {
  listed = manager().get("/piles")
  List.filled_by(listed.int_at("items.size"), at => listed.int_at("items.{at}.kg"))
}

pub fn kg_at(dump: Int) -> Int { manager().get("/dumps").int_at("items.{dump - 1}.kg") }

pub fn open_order_count() -> Int { manager().get("/orders?is_open=true").int_at("items.size") }

// A field of order 1.
pub fn order_field(name: Str) -> Text { manager().get("/orders").json_at("items.0.{name}") }

pub fn listed_sales(query: Str) -> List<(Int, Bool)> {
  listed = manager().get("/sales{query}")
  List.filled_by(listed.int_at("items.size"), at => {
    (listed.int_at("items.{at}.id"), listed.json_at("items.{at}.is_in_doubt") == "true")
  })
}

// The sales that are in doubt, newest first. Each filter has to agree with the whole list.
pub fn doubted() -> List<Int> {
  sales = listed_sales("")
  for wanted in [true, false] {
    expect listed_sales("?is_in_doubt={wanted}") == sales.filter(sale => sale.1 == wanted)
  }

  sales.filter(sale => sale.1).map(sale => sale.0)
}

// Of next week's plan, this looks at the first run and the first order.
pub fn expect_plan(fed_kg: Int, hauls: Str, cost: Str, short_kg: Int) {
  plan = manager().get("/plan")
  expect plan.int_at("runs.0.fed_kg") == fed_kg and plan.json_at("hauls") == hauls
  expect plan.json_at("cost") == cost and plan.int_at("orders.0.short_kg") == short_kg
}

// ## Quarries to start from

// Sets up the quarry of samples.tests, with the same ids, and one setting.
pub fn open_quarry() -> Crew {
  crew = hire_crew()
  crew.classify(add_face("North", 4), "hard", ["concrete"])
  crew.classify(add_face("South", 2), "soft", [])
  _ = added(post_setting("20 mm"))
  _ = add_pile("oversize", oversize)
  _ = add_pile("aggregate", add_product("aggregate", 15))
  _ = add_pile("chips", add_product("chips", 10))
  _ = add_pile("dust", add_product("dust", 3))
  crew
}

// The oversize and the aggregate each have space for 500 t. The tests of races try fewer orders if
// a scene is long, so the quarries that build on this set nothing twice.
fn with_small_piles(dust_capacity_kg: Int, scene: fn(Crew)) {
  with_server(() => {
    crew = open_quarry()
    for pile in [oversize, aggregate] { set_capacity(pile, 500_000) }
    set_capacity(dust, dust_capacity_kg)
    scene(crew)
  })
}

// Both faces cost 4.00, and are approved for nothing.
pub fn with_plain_quarry(scene: fn(Crew)) {
  with_small_piles(500_000, crew => {
    crew.classify(hard, "hard", [])
    change("/faces/{soft}", `{"cost_per_tonne":4}`)
    scene(crew)
  })
}

// South costs 3.00, and dust sells for 2.00. Ten tonnes from each of `faces` give six of aggregate
// and four of dust, and both piles are emptied afterward.
fn Crew.teach_dusty_yield(self, faces: [Int]) {
  change("/faces/{soft}", `{"cost_per_tonne":3}`)
  change("/products/{dust}", `{"price_per_tonne":2}`)
  for face in faces { _ = added(@crush(face, [(aggregate, 6000), (dust, 4000)])) }
  for pile in [aggregate, dust] { _ = count(pile, 0, []) }
}

pub const pit = 1
pub const field = 2

// Only North has a yield, and there's space for 50 t of dust.
pub fn with_dumps(scene: fn(Crew)) {
  with_small_piles(50_000, crew => {
    crew.teach_dusty_yield([hard])
    expect added(post_dump("Pit", 2, [dust], 30_000)) == pit
    expect added(post_dump("Field", 5, [dust, aggregate], 1_000_000)) == field
    scene(crew)
  })
}

// Both faces have a yield. Order 1 is for 60 t of aggregate at 9.00, next week.
pub fn with_order(scene: fn(Crew)) {
  with_small_piles(500_000, crew => {
    crew.teach_dusty_yield([hard, soft])
    expect add_order(aggregate, 60_000, price: 9) == 1
    scene(crew)
  })
}
