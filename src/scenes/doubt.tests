// Which loads are shown as in doubt, since they may have carried unapproved stone.
import tasks
import /src/main { with_server }
import /src/quarry/samples { aggregate, dust, hard, soft }
import ./crew {
  add_face, add_order, added, change_order, count, doubted, field, is_conflict, listed_sales,
  manager, open_quarry, pile_field, pit, to_concrete, with_dumps, with_order,
}

with main

// ## When an approval is withdrawn

test "a load is in doubt while a face that it carried isn't approved for its order's quality" {
  with_server(() => {
    crew = open_quarry()
    (order, plain) = (add_order(aggregate, 20, "concrete"), add_order(aggregate, 20))
    _ = added(crew.crush(hard, [(aggregate, 100)]))
    (first, second) =
      (added(crew.sell(aggregate, 10, order)), added(crew.sell(aggregate, 10, order)))
    _ = added(crew.crush(soft, [(aggregate, 100)]))
    _ = (added(crew.sell(aggregate, 10, plain)), added(crew.sell(aggregate, 10)))
    expect doubted() == []

    crew.classify(hard, "hard", ["rail"])
    expect doubted() == [second, first]
    expect manager().get("/orders").int_at("items.0.sold_kg") == 20
    next = manager().get("/sales?is_in_doubt=true&limit=1").text_at("next")
    expect listed_sales("?is_in_doubt=true&limit=1&after={next}") == [(first, true)]
    expect manager().get("/sales?is_in_doubt=maybe").status() == 400

    crew.cancel_sale(second)
    expect doubted() == [first]
    for face in [hard, soft] { crew.classify(face, "hard", ["concrete"]) }
    expect doubted() == []
  })
}

// ## When an earlier record is cancelled

test "cancelling the sale that seemed to empty a pile puts the next load in doubt" {
  with_server(() => {
    crew = open_quarry()
    order = add_order(aggregate, 100_000, "concrete")
    _ = crew.make_ten_tonnes(soft)
    mistake = added(crew.sell(aggregate, 10_000))
    _ = crew.make_ten_tonnes(hard)
    load = added(crew.sell(aggregate, 4000, order))
    expect doubted() == []
    crew.cancel_sale(mistake)
    expect doubted() == [load]

    crew.classify(soft, "soft", ["concrete"])
    expect doubted() == []
    crew.classify(hard, "hard", [])
    expect doubted() == [load]
    crew.cancel_sale(load)
    expect doubted() == []
  })
}

test "cancelling the haul that seemed to empty a pile puts the next load in doubt" {
  with_dumps(crew => {
    _ = count(aggregate, 10_000, [soft])
    expect is_conflict(crew.haul(aggregate, pit, 10_000), "wrong_product")
    mistake = added(crew.haul(aggregate, field, 10_000))
    _ = added(crew.crush(hard, [(aggregate, 6000), (dust, 4000)]))
    load = added(crew.sell(aggregate, 4000, add_order(aggregate, 4000, "concrete", 9)))
    expect doubted() == []
    crew.cancel_haul(mistake)
    expect pile_field(aggregate, "kg") == "12000" and pile_field(aggregate, "face_ids") == "[1,2]"
    expect doubted() == [load]
  })
}

test "a cancelled run puts only the loads between it and its cancellation in doubt" {
  with_server(() => {
    crew = open_quarry()
    order = add_order(aggregate, 100_000, "concrete")
    _ = crew.make_ten_tonnes(hard)
    _ = added(crew.sell(aggregate, 10_000, order))
    mistake = crew.make_ten_tonnes(hard)
    second = added(crew.sell(aggregate, 10_000, order))
    _ = crew.make_ten_tonnes(soft)
    crew.cancel_run(mistake)
    expect doubted() == [second]

    _ = count(aggregate, 0, [])
    _ = crew.make_ten_tonnes(hard)
    _ = added(crew.sell(aggregate, 10_000, order))
    crew.cancel_run(mistake)
    expect doubted() == [second]
  })
}

test "a load keeps what one cancellation traced, and a face that another gave back counts" {
  with_server(() => {
    crew = open_quarry()
    (order, east) = (add_order(aggregate, 100_000, "concrete"), add_face("East", 3))
    _ = crew.make_ten_tonnes(soft)
    first = added(crew.sell(aggregate, 10_000))
    _ = crew.make_ten_tonnes(hard)
    second = added(crew.sell(aggregate, 1000))
    load = added(crew.sell(aggregate, 1000, order))
    crew.cancel_sale(first)
    _ = crew.make_ten_tonnes(east)
    crew.cancel_sale(second)
    for (approved, other) in [(soft, east), (east, soft)] {
      crew.classify(approved, "soft", ["concrete"])
      crew.classify(other, "soft", [])
      expect doubted() == [load]
    }
  })
}

test "a load that races with a cancellation is refused, or is in doubt" {
  with_server(() => {
    crew = open_quarry()
    order = add_order(aggregate, 100_000, "concrete")
    _ = crew.make_ten_tonnes(soft)
    mistake = added(crew.sell(aggregate, 10_000))
    _ = crew.make_ten_tonnes(hard)
    statuses = simulate(only: [], () => tasks.map_index(3, i => {
      if i != 1 { return crew.sell(aggregate, 10, order).status() }
      crew.try_cancel_sale(mistake).status()
    }))

    expect statuses[1] == 204 and [statuses[0], statuses[2]].all(status => status is 201 | 409)
    expect doubted().size == statuses.count(status => status == 201)
  })
}

// ## When its order's quality changes

test "a load is in doubt for the quality that it left for, whatever its order has become" {
  with_order(crew => {
    crew.classify(hard, "hard", ["concrete", "rail"])
    _ = count(aggregate, 40_000, [hard])
    change_order(to_concrete)
    load = added(crew.sell(aggregate, 1000, 1))
    crew.classify(hard, "hard", ["rail"])
    for body in [`{"kg":50000}`, to_concrete, `{"quality":"rail"}`, `{"quality":null}`] {
      change_order(body)
      expect doubted() == [load]
    }

    _ = added(crew.sell(aggregate, 1000, 1))
    expect doubted() == [load]
    crew.classify(hard, "hard", ["concrete"])
    expect doubted() == []
  })
}

test "a load is also in doubt for a quality that its order was given later, while it has that" {
  with_order(crew => {
    _ = count(aggregate, 40_000, [hard])
    load = added(crew.sell(aggregate, 1000, 1))
    change_order(to_concrete)
    expect doubted() == []
    crew.classify(hard, "hard", [])
    expect doubted() == [load] and is_conflict(crew.sell(aggregate, 1, 1), "not_approved")
    change_order(`{"quality":null}`)
    expect doubted() == []
  })
}
