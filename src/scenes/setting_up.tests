// Accounts, and the faces, products, settings, piles and dumps that a quarry is made of.
import server/scenarios { anonymous }
import /src/main { with_server }
import /src/quarry/samples { chips, dust, hard, soft }
import /src/quarry/yard { oversize }
import ./crew {
  add_face, add_pile, add_product, added, change, change_dump, hire, is_conflict, is_refused,
  manager, open_quarry, pile_field, post_dump, post_setting, set_open, with_token,
}

with main

// ## Accounts

test "only a manager hands out tokens, and a new token ends the last one" {
  with_server(() => {
    (deputy, operator) = (hire("manager"), hire("operator"))
    expect deputy.get("/accounts").text_at("items.2.role") == "operator"
    expect anonymous().get("/accounts").status() == 401
    expect operator.post("/accounts/2/token", "").status() == 403
    expect manager().post("/accounts/2/token", "").status() == 201
    expect deputy.get("/accounts").status() == 401
  })
}

test "no account ever has two tokens that work" {
  with_server(() => {
    holders = [manager(), hire("manager"), hire("geologist"), hire("operator"), hire("scale_house")]
    for at, holder in holders {
      reply = manager().post("/accounts/{at + 1}/token", "")
      is_replaced = reply.status() == 201
      expect holder.get("/piles").status() == if is_replaced { 401 } else { 200 }
      if is_replaced {
        expect with_token("new{at}", reply.text_at("token")).get("/piles").status() == 200
      }
    }
  })
}

test "each request for a token makes a new one, even if it repeats a key" {
  with_server(() => {
    _ = hire("geologist")
    repeater = manager().with_header("idempotency-key", "k")
    replies = List.filled_by(2, _ => repeater.post("/accounts/2/token", ""))
    expect replies.all(reply => reply.status() == 201)
    expect with_token("first", replies[0].text_at("token")).get("/piles").status() == 401
    expect with_token("second", replies[1].text_at("token")).get("/piles").status() == 200
  })
}

test "a manager can't get a spare token as the admin" {
  with_server(() => {
    expect hire("manager").post("/accounts/1/token", "").status() == 409
    expect is_refused("update account set token_hash = sha256('spare') where id = 1")
  })
}

// ## Faces, products and settings

test "only the geologist classifies a face" {
  with_server(() => {
    (geologist, id) = (hire("geologist"), add_face("North", 4))
    (path, found) = ("/faces/{id}/classification", `{"rock":"hard","qualities":["concrete"]}`)
    expect manager().put(path, found).status() == 403
    expect manager().patch("/faces/{id}", `{"qualities":["concrete"]}`).status() == 400
    expect manager().patch("/faces/{id}", `{"rock":"hard"}`).status() == 400
    approved = `{"name":"South","cost_per_tonne":2,"qualities":["concrete"]}`
    expect manager().post("/faces", approved).status() == 400
    expect geologist.get("/faces").json_at("items.0.qualities") == "[]"

    expect geologist.put(path, `{"rock":"hard","qualities":["Concrete"]}`).status() == 400
    expect geologist.put("/faces/9/classification", found).status() == 404
    expect geologist.put(path, found).status() == 204
    set_open(id, false)
    expect geologist.get("/faces").json_at("items.0")
      == `{"id":1,"name":"North","cost_per_tonne":4.00,"is_open":false,"rock":"hard","qualities":["concrete"]}`
  })
}

test "oversize is there from the start, and a product's price can change" {
  with_server(() => {
    id = add_product("dust", 3)
    expect manager().patch("/products/{id}", `{"price_per_tonne":-1}`).status() == 400
    change("/products/{id}", `{"price_per_tonne":2.5}`)
    expect manager().get("/products").json_at("items")
      == `[{"id":1,"name":"oversize","price_per_tonne":0.00},{"id":2,"name":"dust","price_per_tonne":2.50}]`
  })
}

test "settings have their own names, and a quota" {
  with_server(() => {
    for number in 1..30 { _ = added(post_setting("gap {number}")) }
    expect post_setting("gap 1").status() == 409
    expect post_setting("gap 30").status() == 201
    expect is_conflict(post_setting("gap 31"), "quota")
  })
}

// ## Piles

test "a pile needs a real product, and keeps it" {
  with_server(() => {
    expect manager().post("/piles", `{"name":"a","product_id":9,"capacity_kg":5}`).status() == 400
    id = add_pile("a", oversize)
    expect manager().patch("/piles/{id}", `{"product_id":2}`).status() == 400
    change("/piles/{id}", `{"kept_for":["concrete"]}`)
    expect pile_field(id, "kept_for") == `["concrete"]`
  })
}

test "a pile is only shown as approved for what every one of its faces is" {
  with_server(() => {
    crew = open_quarry()
    (east, west) = (add_face("East", 3), add_face("West", 3))
    crew.classify(hard, "hard", ["rail", "lime", "concrete"])
    crew.classify(soft, "soft", ["rail", "concrete"])
    crew.classify(east, "hard", ["rail", "lime"])
    for (face, approved_for) in [
      (hard, `["concrete","lime","rail"]`),
      (soft, `["concrete","rail"]`),
      (east, `["rail"]`),
      (west, "[]"),
    ] {
      _ = added(crew.crush(face, [(chips, 10)]))
      expect pile_field(chips, "approved_for") == approved_for
    }
  })
}

// ## Dumps

test "a dump takes real products, and all but what it holds can be changed" {
  with_server(() => {
    crew = open_quarry()
    expect post_dump("Pit", 2, [dust, 9], 30_000).contains("no_such_product")
    id = added(post_dump("Pit", 2, [dust], 30_000))
    expect crew.operator.get("/dumps").json_at("items")
      == `[{"id":1,"name":"Pit","cost_per_tonne":2.00,"product_ids":[4],"permit_kg":30000,"is_open":true,"kg":0}]`

    for bad in [`{"kg":5}`, `{"product_ids":[9]}`, `{"permit_kg":-1}`] {
      expect manager().patch("/dumps/{id}", bad).status() == 400
    }

    expect manager().patch("/dumps/9", `{"is_open":false}`).status() == 404
    change_dump(id, `{"product_ids":[2,3],"permit_kg":0,"is_open":false}`)
    expect crew.operator.get("/dumps").json_at("items")
      == `[{"id":1,"name":"Pit","cost_per_tonne":2.00,"product_ids":[2,3],"permit_kg":0,"is_open":false,"kg":0}]`
  })
}

test "dumps have their own names, and a quota" {
  with_server(() => {
    for number in 1..10 { _ = added(post_dump("dump {number}", 1, [], 1)) }
    expect post_dump("dump 1", 1, [], 1).status() == 409
    expect post_dump("dump 10", 1, [], 1).status() == 201
    expect is_conflict(post_dump("dump 11", 1, [], 1), "quota")
  })
}
