// These tests run the real server beside an empty database, on a simulated network and clock. It
// starts on Monday 2027-03-01.
import json
import keys { FakeKeys }
import server/db { Schema }
import server/scenarios { Reply, TestClient, anonymous, as_user }
import server/test_db

with scenarios

const admin_token: Str = "the admin's token for tests"

// The test database accepts any client, so its password is empty.
with Keys, KeyChecks =
  FakeKeys.with_keys([("DATABASE_URL", "".bytes), ("ADMIN_TOKEN", admin_token.bytes)])

fn with_server(scene: fn()) { test_db.run(main, database.Migrations.steps, scene) }

fn with_token(name: Str, token: Str) -> TestClient {
  as_user(name).with_header("authorization", "Bearer {token}")
}

fn manager() -> TestClient { with_token("admin", admin_token) }

fn added(reply: Reply) -> Int {
  expect reply.status() == 201
  reply.int_at("id")
}

fn hire(role: Str) -> TestClient {
  id = added(
    manager().post("/accounts", json.object().put("name", role).put("role", role).finish())
  )
  with_token("{role}{id}", manager().post("/accounts/{id}/token", "").text_at("token"))
}

// ## Accounts

test "only a manager hands out tokens, and a new token ends the last one" {
  with_server(() => {
    (deputy, operator) = (hire("manager"), hire("operator"))
    expect deputy.get("/accounts").text_at("items.2.role") == "operator"
    expect anonymous().get("/accounts").status() == 401
    expect operator.post("/accounts/2/token", "").status() == 403
    expect manager().post("/accounts/2/token", "").status() == 201
    expect deputy.get("/accounts").status() == 401
  })
}

// ## Setting up

fn add_face(name: Str, cost_per_tonne: Int) -> Int {
  body = json.object().put("name", name).put("cost_per_tonne", cost_per_tonne)
  added(manager().post("/faces", body.finish()))
}

test "only the geologist classifies a face" {
  with_server(() => {
    (geologist, id) = (hire("geologist"), add_face("North", 4))
    (path, found) = ("/faces/{id}/classification", `{"rock":"hard","qualities":["concrete"]}`)
    expect manager().put(path, found).status() == 403
    expect manager().patch("/faces/{id}", `{"qualities":["concrete"]}`).status() == 400
    expect geologist.get("/faces").json_at("items.0.qualities") == "[]"

    expect geologist.put(path, `{"rock":"hard","qualities":["Concrete"]}`).status() == 400
    expect geologist.put("/faces/9/classification", found).status() == 404
    expect geologist.put(path, found).status() == 204
    expect manager().patch("/faces/{id}", `{"is_open":false}`).status() == 204
    expect geologist.get("/faces").json_at("items.0")
      == `{"id":1,"name":"North","cost_per_tonne":4.00,"is_open":false,"rock":"hard","qualities":["concrete"]}`
  })
}

fn add_product(name: Str, price_per_tonne: Int) -> Int {
  body = json.object().put("name", name).put("price_per_tonne", price_per_tonne)
  added(manager().post("/products", body.finish()))
}

fn post_setting(name: Str) -> Reply {
  body = json.object().put("name", name).put("tonnes_per_hour", 100).put("cost_per_tonne", 1)
  manager().post("/settings", body.finish())
}

test "oversize is there from the start, and a product's price can change" {
  with_server(() => {
    id = add_product("dust", 3)
    expect manager().patch("/products/{id}", `{"price_per_tonne":-1}`).status() == 400
    expect manager().patch("/products/{id}", `{"price_per_tonne":2.5}`).status() == 204
    expect manager().get("/products").json_at("items")
      == `[{"id":1,"name":"oversize","price_per_tonne":0.00},{"id":2,"name":"dust","price_per_tonne":2.50}]`
  })
}

test "settings have their own names, and a quota" {
  with_server(() => {
    for number in 1..30 { _ = added(post_setting("gap {number}")) }
    expect post_setting("gap 1").status() == 409
    expect post_setting("gap 30").status() == 201
    expect post_setting("gap 31").contains("quota")
  })
}
