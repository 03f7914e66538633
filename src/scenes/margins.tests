// What `GET /margins` shows. quarry/margins.tests has the costing itself.
import json
import /src/main { with_server }
import /src/quarry/samples { aggregate, chips, dust, hard, soft }
import ./crew {
  add_order, added, change, change_dump, count, field, manager, open_quarry, pit, with_dumps,
}

with main

test "the manager sees which open orders only pay if their dust and chips are sold" {
  with_server(() => {
    crew = open_quarry()
    crew.teach_yields()
    for price in [15, 10, 4] { _ = add_order(aggregate, 100_000, price: price) }
    _ = add_order(aggregate, 100_000, "rail")

    listed = manager().get("/margins")
    verdicts = List.filled_by(4, at => listed.text_at("items.{at}.verdict"))
    expect verdicts == ["profitable", "needs_byproducts", "unprofitable", "no_known_way"]
    expect listed.json_at("items.1.making")
      == `{"face_id":1,"setting_id":1,"recrush_setting_id":1,"quarried_kg":200000,"cost":1050.00,"margin_alone":-50.00,`
        + `"byproducts":[{"product_id":3,"kg":50000},{"product_id":4,"kg":40000}],"byproduct_value":620.00,"margin_with_byproducts":570.00,`
        + `"haul_cost":0.00,"margin_if_hauled":-50.00}`

    _ = count(aggregate, 40_000, [hard])
    _ = added(crew.sell(aggregate, 40_000, 1))
    expect manager().get("/margins").json_at("items.0.revenue") == "900.00"
  })
}

// The order brings in 700. South makes it for 800, with worthless dust, and North for 1,000, with
// chips.
test "an order that only pays at a dearer face needs its by-products, unless it just breaks even" {
  with_server(() => {
    crew = open_quarry()
    change("/faces/{soft}", `{"cost_per_tonne":3}`)
    change("/products/{dust}", `{"price_per_tonne":0}`)
    _ = added(crew.crush(soft, [(aggregate, 5000), (dust, 5000)]))
    _ = added(crew.crush(hard, [(aggregate, 5000), (chips, 5000)]))
    _ = add_order(aggregate, 100_000, price: 7)
    for (chips_price, verdict, face, cost, value) in [
      (10, "needs_byproducts", hard, "1000.00", "1000.00"),
      (3, "unprofitable", soft, "800.00", "0.00"),
    ] {
      body = json.object().put("price_per_tonne", chips_price).finish()
      change("/products/{chips}", body)
      listed = manager().get("/margins")
      expect listed.text_at("items.0.verdict") == verdict
      expect listed.int_at("items.0.making.face_id") == face
      expect listed.json_at("items.0.making.cost") == cost
      expect listed.json_at("items.0.making.byproduct_value") == value
    }
  })
}

test "a margin shows what's left if the by-products go to the cheapest open dump" {
  with_dumps(_ => {
    _ = add_order(aggregate, 300_000, price: 9)
    for (closed, cost, margin) in [
      (pit, "400.00", "-200.00"),
      (field, "1000.00", "-800.00"),
      (field, "0.00", "200.00"),
    ] {
      listed = manager().get("/margins")
      expect listed.text_at("items.0.verdict") == "profitable"
      expect listed.json_at("items.0.making.margin_alone") == "200.00"
      expect listed.json_at("items.0.making.haul_cost") == cost
      expect listed.json_at("items.0.making.margin_if_hauled") == margin
      change_dump(closed, `{"is_open":false}`)
    }
  })
}
