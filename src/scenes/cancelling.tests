// Cancelling a run, a sale or a haul: what's undone, and what's refused. doubt.tests has what that
// shows about the loads that have left.
import tasks
import /src/main { with_server }
import /src/quarry/samples { aggregate, chips, dust, hard, soft }
import /src/quarry/yard { oversize }
import ./crew {
  add_order, added, close_order, count, doubted, field, is_conflict, kg_at, manager,
  open_order_count, open_quarry, order_field, pile_field, pile_weights, pit, with_dumps,
  with_plain_quarry,
}

with main

// ## What's undone

test "a cancelled run counts for nothing, but its face stays on the pile" {
  with_server(() => {
    crew = open_quarry()
    _ = crew.crush(hard, [(aggregate, 500)])
    mistake = added(crew.crush(soft, [(aggregate, 9000), (dust, 100)]))
    for _ in 0..2 { crew.cancel_run(mistake) }

    expect pile_weights() == [0, 500, 0, 0] and pile_field(aggregate, "approved_for") == "[]"
    expect manager().get("/production").int_at("quarried_kg") == 500
    expect manager().get("/yields").int_at("items.size") == 1
    expect manager().get("/runs").json_at("items.0.is_cancelled") == "true"
    expect crew.try_cancel_run(9).status() == 404
  })
}

test "a cancelled sale reopens its order, and brings back the faces of the pile that it emptied" {
  with_server(() => {
    crew = open_quarry()
    _ = crew.crush(soft, [(aggregate, 100)])
    sale = added(crew.sell(aggregate, 100, add_order(aggregate, 100)))
    _ = crew.crush(hard, [(aggregate, 30)])
    expect pile_field(aggregate, "approved_for") == `["concrete"]` and open_order_count() == 0

    _ = tasks.map_index(2, _ => crew.cancel_sale(sale))
    expect pile_field(aggregate, "kg") == "130"
    expect pile_field(aggregate, "approved_for") == "[]" and open_order_count() == 1
  })
}

test "a cancelled sale doesn't reopen an order that the manager has closed" {
  with_plain_quarry(crew => {
    _ = count(aggregate, 20_000, [hard])
    order = add_order(aggregate, 60_000)
    load = added(crew.sell(aggregate, 15_000, order))
    close_order(order)
    crew.cancel_sale(load)
    expect pile_field(aggregate, "kg") == "20000"
    expect order_field("sold_kg") == "0" and order_field("is_open") == "false"
    expect manager().get("/plan").json_at("orders") == "[]"
    expect manager().get("/margins").json_at("items") == "[]"
  })
}

// The pile was never really empty, so what's left of it is mixed with all that was tipped since.
test "a cancelled sale brings back a face that was tipped later, and seemed to have been sold" {
  with_server(() => {
    crew = open_quarry()
    _ = added(crew.crush(hard, [(aggregate, 100), (chips, 100)]))
    mistake = added(crew.sell(aggregate, 60))
    _ = added(crew.crush(soft, [(aggregate, 50)]))
    _ = added(crew.sell(aggregate, 90))
    crew.cancel_sale(mistake)
    order = add_order(aggregate, 60, "concrete")
    expect is_conflict(crew.sell(aggregate, 60, order), "not_approved")
    expect pile_field(aggregate, "face_ids") == "[1,2]" and pile_field(chips, "face_ids") == "[1]"
  })
}

test "a cancelled run gives each of its piles the faces that that pile has held since" {
  with_server(() => {
    crew = open_quarry()
    _ = added(crew.crush(soft, [(chips, 5)]))
    _ = added(crew.sell(chips, 5))
    _ = added(crew.crush(hard, [(oversize, 100)]))
    mistake = added(crew.recrush([(chips, 60)]))
    _ = added(crew.crush(soft, [(oversize, 50)]))
    _ = added(crew.sell(oversize, 90))
    crew.cancel_run(mistake)
    expect pile_field(oversize, "face_ids") == "[1,2]" and pile_field(chips, "face_ids") == "[1]"
  })
}

// ## What's refused

test "a run can't be cancelled once its stone has been sold or crushed again" {
  with_server(() => {
    crew = open_quarry()
    (sold, counted) =
      (added(crew.crush(hard, [(chips, 50)])), added(crew.crush(hard, [(dust, 50)])))
    fed = added(crew.crush(hard, [(oversize, 50)]))
    _ = added(crew.sell(chips, 1))
    _ = count(dust, 50, [])
    again = added(crew.recrush([(oversize, 45), (aggregate, 5)]))
    expect is_conflict(crew.try_cancel_run(sold), "not_enough_stone")
    crew.cancel_run(counted)
    expect is_conflict(crew.try_cancel_run(fed), "settled")
    expect pile_weights() == [45, 5, 49, 50]

    for id in [again, fed] { crew.cancel_run(id) }

    expect pile_weights() == [0, 0, 49, 50]
  })
}

test "a wrong recrush whose stone has been sold can be cancelled once the sale has been" {
  with_server(() => {
    crew = open_quarry()
    _ = count(oversize, 50_000, [hard])
    mistake = added(crew.recrush([(aggregate, 8000), (dust, 2000)]))
    sale = added(crew.sell(aggregate, 5000))
    expect is_conflict(crew.try_cancel_run(mistake), "not_enough_stone")
    crew.cancel_sale(sale)
    crew.cancel_run(mistake)
    _ = (added(crew.recrush([(aggregate, 6000), (dust, 4000)])), added(crew.sell(aggregate, 5000)))
    expect pile_weights() == [40_000, 1000, 0, 4000]
  })
}

// ## After a count

test "a mistyped run can be cancelled after a count, and only the counted pile keeps its weight" {
  with_server(() => {
    crew = open_quarry()
    right = [(aggregate, 6000), (dust, 4000)]
    _ = added(crew.crush(hard, right))
    mistake = added(crew.crush(hard, [(aggregate, 6000), (dust, 400_000)]))
    _ = count(dust, 8000, [])
    for _ in 0..2 {
      crew.cancel_run(mistake)
      expect pile_weights() == [0, 6000, 0, 8000]
      expect manager().get("/yields").contains(`{"product_id":2,"kg":600}`)
      expect manager().get("/production").int_at("quarried_kg") == 10_000
    }

    _ = added(crew.crush(hard, right))
    expect pile_weights() == [0, 12_000, 0, 12_000]
  })
}

test "a recrush can be cancelled after a count of the pile that it both fed from and tipped on" {
  with_plain_quarry(crew => {
    _ = count(oversize, 50_000, [hard])
    mistake = added(crew.recrush([(oversize, 2000), (aggregate, 6000), (dust, 2000)]))
    _ = count(oversize, 40_000, [])
    crew.cancel_run(mistake)
    expect pile_weights() == [40_000, 0, 0, 0]
    expect manager().get("/production").int_at("recrushed_kg") == 0
    expect manager().get("/yields").json_at("items") == "[]"
  })
}

test "a run whose stone has been sold can be cancelled once that pile has been counted too" {
  with_plain_quarry(crew => {
    mistake = added(crew.crush(hard, [(aggregate, 6000), (dust, 4000)]))
    _ = added(crew.sell(aggregate, 1000))
    _ = count(dust, 3000, [])
    expect is_conflict(crew.try_cancel_run(mistake), "not_enough_stone")
    expect manager().get("/production").int_at("quarried_kg") == 10_000
    expect pile_weights() == [0, 5000, 0, 3000]

    _ = count(aggregate, 5000, [])
    crew.cancel_run(mistake)
    expect manager().get("/production").int_at("quarried_kg") == 0
    expect pile_weights() == [0, 5000, 0, 3000]
  })
}

test "a load and a haul can be cancelled after a count, but not once their pile is crushed again" {
  with_dumps(crew => {
    for (pile, kg) in [(oversize, 50_000), (aggregate, 20_000), (dust, 200_000)] {
      _ = count(pile, kg, [hard])
    }

    load = added(crew.sell(aggregate, 15_000, add_order(aggregate, 15_000)))
    (haul, sale) = (added(crew.haul(dust, field, 80_000)), added(crew.sell(oversize, 5000)))
    _ = added(crew.recrush([], 10_000))
    for (pile, kg) in [(oversize, 35_000), (aggregate, 5000), (dust, 120_000)] {
      _ = count(pile, kg, [])
    }

    crew.cancel_sale(load)
    crew.cancel_haul(haul)
    expect open_order_count() == 1 and order_field("sold_kg") == "0" and kg_at(field) == 0
    expect manager().get("/production").json_at("hauled") == "[]"
    expect is_conflict(crew.try_cancel_sale(sale), "settled")
    expect pile_weights() == [35_000, 5000, 0, 120_000]
  })
}

test "a cancellation's faces and doubt reach past a count, unless that found the pile empty" {
  with_server(() => {
    crew = open_quarry()
    order = add_order(aggregate, 60_000, "concrete")
    _ = count(aggregate, 10_000, [soft])
    mistake = added(crew.sell(aggregate, 10_000))
    _ = crew.make_ten_tonnes(hard)
    first = added(crew.sell(aggregate, 4000, order))
    was_empty = each(false, true)
    if was_empty { _ = count(aggregate, 0, []) }
    _ = count(aggregate, 6000, if was_empty { [hard] } else { [] })
    second = added(crew.sell(aggregate, 1000, order))
    crew.cancel_sale(mistake)
    expect pile_field(aggregate, "kg") == "5000"
    expect pile_field(aggregate, "face_ids") == if was_empty { "[1]" } else { "[1,2]" }
    expect doubted() == if was_empty { [first] } else { [second, first] }
  })
}

test "a count of 0 keeps later faces from earlier loads, however many records are cancelled" {
  with_server(() => {
    crew = open_quarry()
    runs = [crew.make_ten_tonnes(hard), crew.make_ten_tonnes(hard)]
    _ = added(crew.sell(aggregate, 4000, add_order(aggregate, 60_000, "concrete")))
    _ = count(aggregate, 0, [soft])
    _ = crew.make_ten_tonnes(soft)
    for run in runs { crew.cancel_run(run) }
    expect doubted() == [] and pile_field(aggregate, "face_ids") == "[2]"
    expect pile_field(aggregate, "kg") == "10000"
  })
}

test "of two counts of 0, the first ends a cancellation's reach" {
  with_plain_quarry(crew => {
    crew.classify(hard, "hard", ["concrete"])
    mistake = crew.make_ten_tonnes(hard)
    _ = added(crew.sell(aggregate, 4000, add_order(aggregate, 60_000, "concrete")))
    _ = count(aggregate, 0, [])
    _ = crew.make_ten_tonnes(soft)
    _ = count(aggregate, 0, [])
    crew.cancel_run(mistake)
    expect pile_field(aggregate, "kg") == "0" and pile_field(aggregate, "face_ids") == "[]"
    expect doubted() == []
  })
}

test "a pile ends at what was counted, whichever cancellations race with the count" {
  with_dumps(crew => {
    _ = count(dust, 900, [hard])
    run = added(crew.crush(soft, [(dust, 100)]))
    (sale, haul) = (added(crew.sell(dust, 20)), added(crew.haul(dust, pit, 3)))
    kg = each(0, 500)
    statuses = simulate(only: [], () => tasks.map_index(4, i => match i {
      0 => crew.try_cancel_run(run).status()
      1 => count(dust, kg, []).status()
      2 => crew.try_cancel_sale(sale).status()
      else => crew.try_cancel_haul(haul).status()
    }))

    expect statuses == [204, 204, 204, 204] and pile_field(dust, "kg") == "{kg}"
    expect pile_field(dust, "face_ids") == if kg == 0 { "[]" } else { "[1,2]" }
  })
}
