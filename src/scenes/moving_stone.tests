// Recording counts, runs, sales and hauls.
import tasks
import server/test_db
import /src/main { with_server }
import /src/quarry/samples { aggregate, chips, dust, hard, soft }
import /src/quarry/yard { oversize }
import ./crew {
  add_order, add_pile, added, change_dump, close_order, count, field, haul_body, is_conflict,
  is_refused, kg_at, manager, open_order_count, open_quarry, pile_field, pile_weights, pit,
  post_dump, run_body, with_dumps,
}

with main

// ## Counts

test "a count sets a pile, and extra stone has to come from somewhere" {
  with_server(() => {
    _ = open_quarry()
    expect count(chips, 500, []).contains("unknown_origin")
    expect count(chips, 500, [9]).contains("no_such_face")
    expect count(9, 500, [hard]).status() == 404
    expect count(chips, 500, [hard]).status() == 204
    expect pile_field(chips, "kg") == "500" and pile_field(chips, "approved_for") == `["concrete"]`

    expect count(chips, 400, [soft]).status() == 204
    expect pile_field(chips, "face_ids") == "[1,2]" and pile_field(chips, "approved_for") == "[]"
    expect count(chips, 0, []).status() == 204
    expect pile_field(chips, "face_ids") == "[]"
  })
}

// ## Runs

test "runs fill the piles, and crushing again takes from the oversize" {
  with_server(() => {
    crew = open_quarry()
    _ = added(crew.crush(hard, [(oversize, 200), (aggregate, 400), (chips, 150), (chips, 50)], 9))
    expect pile_weights() == [200, 400, 200, 0]
    expect is_conflict(crew.recrush([(aggregate, 201)]), "not_enough_stone")
    _ = added(crew.recrush([(oversize, 20), (aggregate, 100), (dust, 70)], 10))
    expect pile_weights() == [20, 500, 200, 70]
    expect pile_field(dust, "face_ids") == "[1]"

    listed = manager().get("/runs")
    expect listed.int_at("items.0.from_pile_id") == oversize
    expect listed.json_at("items.1.outputs.2") == `{"pile_id":3,"kg":200}`
  })
}

test "a run that doesn't add up, or names what isn't there, changes nothing" {
  with_server(() => {
    crew = open_quarry()
    good = run_body("face_id", hard, [(chips, 90)], 10)
    for (old_part, new_part, code) in [
      (`"fed_kg":100`, `"fed_kg":101`, "unbalanced"),
      (`"fed_kg":100`, `"fed_kg":99`, "unbalanced"),
      (`"face_id":1`, `"face_id":1,"from_pile_id":1`, "one_source"),
      (`"face_id":1,`, "", "one_source"),
      (`"face_id":1`, `"face_id":9`, "no_such_face"),
      (`"face_id":1`, `"from_pile_id":3`, "not_oversize"),
      (`"pile_id":3`, `"pile_id":9`, "no_such_pile"),
      (`"setting_id":1`, `"setting_id":9`, "no_such_setting"),
    ] {
      reply = crew.operator.post("/runs", good.replace(old_part, new_part))
      expect reply.status() == 400 and reply.contains(code)
    }

    expect crew.crush(hard, [(chips, 110), (dust, -10)]).status() == 400
    expect pile_weights() == [0, 0, 0, 0]
  })
}

test "a run that really overfilled a pile is still recorded" {
  with_server(() => {
    _ = added(open_quarry().crush(hard, [(dust, 1_000_001)]))
    expect pile_field(dust, "kg") == "1000001"
  })
}

test "a retry doesn't record a run twice, even if a reply is lost" {
  with_server(() => {
    var crew = open_quarry()
    crew.operator = crew.operator.with_header("idempotency-key", "k")
    _ = simulate(only: [:lost_reply], () => crew.crush(hard, [(chips, 90)]))
    expect crew.crush(hard, [(chips, 90)]).status() == 201
    expect pile_weights() == [0, 0, 90, 0]
  })
}

// ## Sales

test "sales take from a pile, and fill an order no further than it goes" {
  with_server(() => {
    crew = open_quarry()
    _ = crew.crush(hard, [(aggregate, 500), (dust, 100)])
    (order, dropped) = (add_order(aggregate, 300), add_order(aggregate, 300))
    close_order(dropped)

    expect is_conflict(crew.sell(aggregate, 1, dropped), "order_not_open")
    expect crew.sell(aggregate, 1, 9).contains("no_such_order")
    expect crew.sell(9, 1).contains("no_such_pile")
    expect is_conflict(crew.sell(dust, 1, order), "wrong_product")
    expect is_conflict(crew.sell(dust, 101), "not_enough_stone")
    _ = added(crew.sell(aggregate, 200, order))
    expect is_conflict(crew.sell(aggregate, 101, order), "more_than_ordered")
    expect open_order_count() == 1

    _ = added(crew.sell(aggregate, 100, order))
    _ = added(crew.sell(dust, 100))
    expect pile_weights() == [0, 200, 0, 0] and open_order_count() == 0
    expect manager().get("/sales").int_at("items.1.order_id") == order
    expect is_refused("update customer_order set sold_kg = 1")
  })
}

test "an order for a quality is only loaded while all of the pile's faces are approved" {
  with_server(() => {
    crew = open_quarry()
    order = add_order(aggregate, 300, "concrete")
    _ = crew.crush(hard, [(aggregate, 500)])
    _ = added(crew.sell(aggregate, 10, order))

    _ = crew.crush(soft, [(oversize, 100)])
    _ = crew.recrush([(aggregate, 100)])
    expect is_conflict(crew.sell(aggregate, 10, order), "not_approved")
    crew.classify(soft, "soft", ["concrete"])
    _ = added(crew.sell(aggregate, 10, order))
    crew.classify(hard, "hard", [])
    expect is_conflict(crew.sell(aggregate, 10, order), "not_approved")
    expect pile_field(aggregate, "kg") == "580"
  })
}

test "loads and runs at the same time never share a kilogram" {
  with_server(() => {
    crew = open_quarry()
    _ = crew.crush(hard, [(oversize, 100)])
    statuses = tasks.map_index(4, i => {
      if i % 2 == 0 {
        crew.sell(oversize, 40).status()
      } else {
        crew.recrush([(dust, 40)]).status()
      }
    })

    expect statuses.sorted() == [201, 201, 409, 409]
    expect pile_field(oversize, "kg") == "20"
  })
}

test "a load that races with unapproved stone, or a withdrawn approval, is clean or is refused" {
  with_server(() => {
    crew = open_quarry()
    order = add_order(aggregate, 300, "concrete")
    _ = added(crew.crush(hard, [(aggregate, 100)]))
    is_withdrawn = each(false, true)
    statuses = simulate(only: [], () => tasks.map_index(3, i => {
      if i != 1 { return crew.sell(aggregate, 10, order).status() }
      if not is_withdrawn { return crew.crush(soft, [(aggregate, 5)]).status() }
      crew.classify(hard, "hard", [])
      201
    }))

    expect statuses[1] == 201 and statuses.all(status => status is 201 | 409)
    loads = statuses.count(status => status == 201) - 1
    expect pile_weights()[aggregate - 1] == 100 - 10 * loads + if is_withdrawn { 0 } else { 5 }
    expect test_db.rows("select id from movement where kind = 'sale' and face_ids = '\{1}'").size
      == loads
    expect is_conflict(crew.sell(aggregate, 10, order), "not_approved")
  })
}

// ## Hauls

test "a haul moves stone to a dump at that day's price, and can be cancelled once it has closed" {
  with_dumps(crew => {
    _ = count(dust, 40_000, [hard])
    id = added(crew.haul(dust, pit, 20_001))
    expect pile_field(dust, "kg") == "19999" and kg_at(pit) == 20_001
    expect is_conflict(crew.haul(dust, pit, 10_000), "over_permit")
    expect is_conflict(manager().patch("/dumps/{pit}", `{"permit_kg":20000}`), "over_permit")
    change_dump(pit, `{"cost_per_tonne":9,"permit_kg":20001}`)
    listed = crew.operator.get("/hauls").json_at("items.0")
    expect listed.starts_with(
      `{"id":1,"pile_id":4,"dump_id":1,"kg":20001,"recorded_at":"2027-03-01`
    )
    expect listed.ends_with(`"is_cancelled":false,"cost":40.01}`)
    expect manager().get("/sales").int_at("items.size") == 0
    expect manager().get("/production").body
      == `{"quarried_kg":10000,"recrushed_kg":0,"products":[{"product_id":1,"kg":0},{"product_id":2,"kg":6000},{"product_id":4,"kg":4000}],`
        + `"waste_kg":0,"hauled":[{"product_id":4,"kg":20001}],"haul_cost":40.01}`

    change_dump(pit, `{"is_open":false}`)
    expect is_conflict(crew.haul(dust, pit, 10_000), "dump_closed")
    expect crew.operator.post("/hauls", haul_body(dust, field, 1)).status() == 403
    _ = tasks.map_index(2, _ => crew.cancel_haul(id))
    expect pile_field(dust, "kg") == "40000" and kg_at(pit) == 0
    expect manager().get("/hauls").json_at("items.0.is_cancelled") == "true"
    expect manager().get("/production").body.ends_with(`"hauled":[],"haul_cost":0.00}`)
    expect crew.try_cancel_haul(9).status() == 404
  })
}

test "the largest haul is costed at the highest price" {
  with_dumps(crew => {
    change_dump(pit, `{"cost_per_tonne":10000,"permit_kg":1000000000}`)
    _ = count(dust, 1_000_000_000, [hard])
    _ = added(crew.haul(dust, pit, 1_000_000_000))
    expect manager().get("/production").json_at("haul_cost") == "10000000000.00"
  })
}

test "a haul is refused for the first reason that applies, and changes nothing" {
  with_dumps(crew => {
    _ = count(dust, 10, [hard])
    closed = added(post_dump("Bog", 1, [], 0))
    change_dump(closed, `{"is_open":false}`)
    for (pile, dump, kg, status, code) in [
      (9, 9, 1, 400, "no_such_dump"),
      (9, closed, 1, 400, "no_such_pile"),
      (aggregate, closed, 30_001, 409, "dump_closed"),
      (aggregate, pit, 30_001, 409, "wrong_product"),
      (dust, pit, 30_001, 409, "over_permit"),
      (dust, pit, 11, 409, "not_enough_stone"),
      (dust, pit, 0, 400, "kg"),
    ] {
      reply = crew.haul(pile, dump, kg)
      expect reply.status() == status and reply.contains(code)
    }

    expect pile_field(dust, "kg") == "10" and kg_at(pit) == 0
  })
}

test "hauls at the same time never pass a permit, even one that's being lowered" {
  with_dumps(crew => {
    piles = [dust, add_pile("more dust", dust)]
    for pile in piles { _ = count(pile, 40_000, [hard]) }
    statuses = simulate(only: [], () => tasks.map_index(4, i => {
      if i == 2 {
        return manager().patch("/dumps/{pit}", `{"permit_kg":20000}`).status()
      }

      crew.haul(piles[i % 2], pit, 12_000).status()
    }))

    hauls = statuses.count(status => status == 201)
    expect statuses.sorted() == if hauls == 1 { [201, 204, 409, 409] } else { [201, 201, 409, 409] }
    expect kg_at(pit) == 12_000 * hauls and pile_weights().sum() == 80_000 - 12_000 * hauls
  })
}
