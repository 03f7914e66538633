// Taking an order, and changing it. doubt.tests has what a change does to the loads in doubt.
import tasks
import /src/main { with_server }
import /src/quarry/samples { aggregate, hard, soft }
import /src/quarry/yard { oversize }
import ./crew {
  add_order, added, change_order, close_order, count, doubted, expect_plan, is_conflict, is_refused,
  manager, open_order_count, order_field, patch_order, pile_field, pile_weights, post_order,
  to_concrete, with_order,
}

with main

fn listed_orders() -> Text { manager().get("/orders").json_at("items") }

fn expect_filled_from(face: Int, fed_kg: Int, cost: Str) {
  plan = manager().get("/plan")
  expect plan.int_at("runs.size") == 1 and plan.int_at("runs.0.face_id") == face
  expect_plan(fed_kg, "[]", cost, 0)
}

fn expect_margin(verdict: Str, margin_alone: Str) {
  listed = manager().get("/margins")
  expect listed.text_at("items.0.verdict") == verdict
  expect listed.json_at("items.0.making.margin_alone") == margin_alone
}

fn expect_only_a_load(kg: Int) {
  expect manager().get("/plan").json_at("steps")
    == `[{"do":"load","order_id":1,"pile_id":2,"kg":` + "{kg}}]"
}

// ## Taking an order

test "an order is for a real product, in a week that begins on Monday" {
  with_server(() => {
    expect post_order(9, 100, none, 15, "2027-03-08").contains("no_such_product")
    expect post_order(oversize, 100, none, 15, "2027-03-09").status() == 400
    expect post_order(oversize, 100, none, 15, "9999-12-27").status() == 201
  })
}

// ## Changing its terms

test "only a manager changes an order, while it's open, and to what a new one could have" {
  with_order(crew => {
    before = listed_orders()
    for bad in [
      `{"product_id":2}`,
      `{"product_id":null}`,
      `{"sold_kg":0}`,
      `{"is_open":true}`,
      `{"kg":0}`,
      `{"kg":1000000001}`,
      `{"customer":null}`,
      `{"customer":""}`,
      `{"quality":""}`,
      `{"quality":"Concrete"}`,
      `{"price_per_tonne":10000.01}`,
      `{"price_per_tonne":9.001}`,
      `{"week":"2027-03-09"}`,
      `{"customer":"Bridgeworks","week":null}`,
      "null",
      "[]",
    ] {
      expect patch_order(bad).status() == 400
    }

    expect crew.scale_house.patch("/orders/1", `{"kg":5}`).status() == 403
    expect manager().patch("/orders/99", `{"kg":5}`).status() == 404
    change_order(`{}`)
    expect listed_orders() == before

    close_order(1)
    for body in [`{"price_per_tonne":8}`, `{}`] {
      expect is_conflict(patch_order(body), "order_not_open")
    }

    expect listed_orders() == before.replace(`"is_open":true`, `"is_open":false`)
  })
}

test "margins and plans go by an order's new weight and price" {
  with_order(_ => {
    expect_margin("profitable", "140.00")
    change_order(`{"kg":120000,"price_per_tonne":6.00}`)
    expect listed_orders()
      == `[{"id":1,"customer":"Roadworks","product_id":2,"kg":120000,"sold_kg":0,"price_per_tonne":6.00,"week":"2027-03-08","is_open":true}]`
    expect_margin("needs_byproducts", "-80.00")
    expect_filled_from(soft, 200_000, "800.00")
  })
}

test "an order that's put back a week keeps its place by when it was taken" {
  with_order(_ => {
    _ = add_order(aggregate, 60_000, price: 9, week: "2027-03-15")
    change_order(`{"week":"2027-03-15"}`)
    expect manager().get("/plan?week=2027-03-08").json_at("orders") == "[]"
    expect manager().get("/plan?week=2027-03-15&hours=1").json_at("orders")
      == `[{"order_id":1,"planned_kg":60000,"short_kg":0},{"order_id":2,"planned_kg":0,"short_kg":60000}]`
  })
}

test "an order can be cut down to what's been sold, which fills it, but no further" {
  with_order(crew => {
    _ = count(aggregate, 40_000, [hard])
    load = added(crew.sell(aggregate, 24_000, 1))
    before = listed_orders()
    body = `{"customer":"Bridgeworks","quality":"concrete","kg":23999}`
    expect is_conflict(patch_order(body), "less_than_sold") and listed_orders() == before

    change_order(body.replace("23999", "30000"))
    expect listed_orders()
      == `[{"id":1,"customer":"Bridgeworks","product_id":2,"quality":"concrete","kg":30000,"sold_kg":24000,"price_per_tonne":9.00,"week":"2027-03-08","is_open":true}]`
    expect pile_weights() == [0, 16_000, 0, 0]
    expect is_conflict(crew.sell(aggregate, 6001, 1), "more_than_ordered")
    expect_only_a_load(6000)

    change_order(`{"kg":24000}`)
    expect open_order_count() == 0 and manager().get("/plan").json_at("orders") == "[]"
    expect manager().get("/margins").json_at("items") == "[]"
    expect is_conflict(patch_order(`{"kg":30000}`), "order_not_open")
    expect is_refused("update customer_order set kg = 23999")

    crew.cancel_sale(load)
    expect open_order_count() == 1
    expect_only_a_load(24_000)
  })
}

test "loads that race with a cut never pass the order's weight" {
  with_order(crew => {
    _ = count(aggregate, 40_000, [hard])
    statuses = simulate(only: [], () => tasks.map_index(3, i => {
      if i == 1 { return patch_order(`{"kg":20000}`).status() }
      crew.sell(aggregate, 12_000, 1).status()
    }))

    is_cut = statuses[1] == 204
    expect statuses.sorted() == if is_cut { [201, 204, 409] } else { [201, 201, 409] }
    expect (order_field("kg"), order_field("sold_kg"), pile_field(aggregate, "kg"))
      == if is_cut { ("20000", "12000", "28000") } else { ("60000", "24000", "16000") }
  })
}

test "two changes to an order at the same time are both kept" {
  with_order(_ => {
    changes = [`{"kg":20000}`, `{"price_per_tonne":7}`]
    _ = simulate(only: [], () => tasks.map_index(2, i => change_order(changes[i])))
    expect order_field("kg") == "20000" and order_field("price_per_tonne") == "7.00"
  })
}

// ## Changing its quality

test "an order's quality can be corrected, left as it is, or dropped" {
  with_order(_ => {
    change_order(`{"quality":"concret"}`)
    expect manager().get("/margins").text_at("items.0.verdict") == "no_known_way"
    expect manager().get("/plan").int_at("orders.0.short_kg") == 60_000

    change_order(`{"quality":"concrete"}`)
    expect_filled_from(hard, 100_000, "500.00")
    plan = manager().get("/plan").body
    change_order(`{"customer":"Bridgeworks"}`)
    expect manager().get("/plan").body == plan

    change_order(`{"quality":null}`)
    expect_filled_from(soft, 100_000, "400.00")
  })
}

test "an order can't be given a quality while it has a load that isn't approved for that" {
  with_order(crew => {
    _ = count(aggregate, 40_000, [soft])
    _ = added(crew.sell(aggregate, 1000, add_order(aggregate, 1000)))
    load = added(crew.sell(aggregate, 24_000, 1))
    before = listed_orders()
    expect is_conflict(patch_order(`{"quality":"concrete","kg":23999}`), "less_than_sold")
    expect is_conflict(patch_order(`{"quality":"concrete","kg":24000}`), "not_approved")
    expect is_refused("update customer_order set quality = 'concrete' where id = 1")
    expect listed_orders() == before

    if each(false, true) {
      crew.cancel_sale(load)
    } else {
      crew.classify(soft, "soft", ["concrete"])
    }

    change_order(to_concrete)
    expect doubted() == []
  })
}

test "a face that a cancellation traced to a load keeps a quality off its order too" {
  with_order(crew => {
    _ = crew.make_ten_tonnes(soft)
    mistake = added(crew.sell(aggregate, 10_000))
    _ = crew.make_ten_tonnes(hard)
    _ = added(crew.sell(aggregate, 4000, 1))
    crew.cancel_sale(mistake)
    expect is_conflict(patch_order(to_concrete), "not_approved")
    expect is_refused("update customer_order set quality = 'concrete'")
  })
}

test "if unapproved stone races with a new quality, just one of them reaches the order" {
  with_order(crew => {
    _ = count(aggregate, 40_000, [soft])
    replies = simulate(only: [], () => tasks.map_index(2, i => {
      if i == 0 { patch_order(to_concrete) } else { crew.sell(aggregate, 1000, 1) }
    }))

    is_changed = replies[0].status() == 204
    expect is_conflict(replies[if is_changed { 1 } else { 0 }], "not_approved")
    expect listed_orders().contains("concrete") == is_changed
    expect order_field("sold_kg") == if is_changed { "0" } else { "1000" }
  })
}
