// What `GET /plan` shows, and that it can be recorded. quarry/planner.tests has the search itself.
import json
import server/scenarios { Reply }
import /src/api { PileKg }
import /src/main { with_server }
import /src/quarry/samples { aggregate, chips, dust, hard, soft }
import /src/quarry/yard { oversize }
import ./crew {
  Crew, add_order, add_pile, added, change, change_dump, change_order, close_order, count, doubted,
  expect_plan, field, manager, open_order_count, open_quarry, pile_weights, pit, post_dump,
  post_setting, run_body, set_capacity, set_open, with_dumps, with_plain_quarry,
}

with main

fn Crew.record_step(self, plan: Reply, at: Int) {
  kind = plan.text_at("steps.{at}.do")
  body = plan.json_at("steps.{at}").replace(`"do":"` + kind + `",`, "")
  _ = added(match kind {
    "run" => @operator.post("/runs", body)
    "load" => @scale_house.post("/sales", body)
    else => @scale_house.post("/{kind}s", body)
  })
}

// ## What a plan covers and shows

test "next week's plan covers what's due by then, within the hours that are given" {
  with_server(() => {
    open_quarry().teach_yields()
    _ = add_order(aggregate, 60_000)
    overdue = add_order(aggregate, 40_000, week: "2027-02-22")
    _ = add_order(aggregate, 50_000, week: "2027-03-15")

    // The last 800 kg of oversize is too little to feed, so one more fresh tonne makes up for it.
    plan = manager().get("/plan")
    expect plan.text_at("week") == "2027-03-08" and plan.json_at("cost") == "1054.00"
    expect plan.int_at("spare_minutes") == 40 * 60 - 150
    expect plan.int_at("runs.0.fed_kg") == 201_000 and plan.int_at("runs.1.fed_kg") == 49_000
    expect plan.json_at("orders")
      == `[{"order_id":2,"planned_kg":40000,"short_kg":0},{"order_id":1,"planned_kg":60000,"short_kg":0}]`
    expect manager().get("/plan?week=2027-03-15").int_at("orders.size") == 3

    rushed = manager().get("/plan?hours=1")
    expect rushed.int_at("orders.0.order_id") == overdue and rushed.int_at("orders.0.short_kg") == 0
    expect rushed.int_at("orders.1.planned_kg") == 0
    for bad in ["hours=169", "week=2027-03-09"] {
      expect manager().get("/plan?{bad}").status() == 400
    }

    change("/settings/1", `{"is_available":false}`)
    expect manager().get("/plan").int_at("steps.size") == 0
  })
}

test "an order that's closed or filled is neither costed nor planned" {
  with_server(() => {
    crew = open_quarry()
    _ = added(crew.crush(hard, [(chips, 1000)]))
    (closed, filled, open) = (add_order(chips, 500), add_order(chips, 500), add_order(chips, 500))
    close_order(closed)
    _ = added(crew.sell(chips, 500, filled))
    margins = manager().get("/margins")
    expect margins.int_at("items.size") == 1 and margins.int_at("items.0.order_id") == open
    expect manager().get("/plan").json_at("steps")
      == `[{"do":"load","order_id":3,"pile_id":3,"kg":500}]`
  })
}

test "margins and plans keep two settings apart" {
  with_server(() => {
    crew = open_quarry()
    fine = added(post_setting("10 mm"))
    change("/settings/{fine}", `{"cost_per_tonne":2}`)
    _ = added(crew.crush(hard, [(oversize, 500), (aggregate, 500)]))
    for body in [
      run_body("from_pile_id", oversize, [(aggregate, 500)], 0),
      run_body("face_id", hard, [(chips, 1000)], 0),
    ] {
      _ = added(crew.operator.post("/runs", body.replace(`"setting_id":1`, `"setting_id":2`)))
    }

    _ = (add_order(aggregate, 101_000), add_order(chips, 11_000))
    margins = manager().get("/margins")
    expect margins.json_at("items.0.making").starts_with(
      `{"face_id":1,"setting_id":1,"recrush_setting_id":2,"quarried_kg":101000,"cost":606.00,`
    )

    plan = manager().get("/plan")
    totals = List.filled_by(plan.int_at("runs.size"), at => {
      (plan.int_at("runs.{at}.setting_id"), plan.int_at("runs.{at}.fed_kg"))
    })

    expect totals == [(1, 100_000), (fine, 10_000), (fine, 50_000)]
  })
}

test "a plan tips no unapproved stone on a pile that's kept for concrete, though that's cheaper" {
  with_server(() => {
    crew = open_quarry()
    _ = added(crew.crush(hard, [(aggregate, 1000)]))
    _ = added(crew.crush(soft, [(aggregate, 1000)]))
    _ = count(aggregate, 0, [])
    _ = add_order(aggregate, 10_000)
    expect manager().get("/plan").int_at("runs.0.face_id") == soft

    change("/piles/{aggregate}", `{"kept_for":["concrete"]}`)
    expect manager().get("/plan").json_at("runs")
      == `[{"setting_id":1,"face_id":1,"fed_kg":10000,"outputs":[{"pile_id":2,"kg":10000}],"waste_kg":0}]`
  })
}

test "a plan that leaves an order short says which pile is full" {
  with_server(() => {
    crew = open_quarry()
    _ = added(crew.crush(hard, [(aggregate, 500), (dust, 500)]))
    _ = add_order(aggregate, 10_000)
    for (capacity_kg, short_kg, end_kg, is_full) in [
      (5000, 5000, 5000, "true"),
      (10_999, 0, 10_000, "true"),
      (11_000, 0, 10_000, "false"),
    ] {
      set_capacity(dust, capacity_kg)
      plan = manager().get("/plan")
      expect plan.int_at("orders.0.short_kg") == short_kg
      expect plan.int_at("piles.3.start_kg") == 500 and plan.int_at("piles.3.end_kg") == end_kg
      expect List.filled_by(4, at => plan.json_at("piles.{at}.is_full"))
        == ["false", "false", "false", is_full]
    }
  })
}

test "a plan's steps can be recorded as they stand, and no pile overflows on the way" {
  with_server(() => {
    crew = open_quarry()
    crew.teach_yields()
    _ = crew.crush(soft, [(aggregate, 4000), (dust, 4000)], 2000)
    for pile in [oversize, aggregate, dust] { set_capacity(pile, 30_000) }
    _ = add_order(aggregate, 50_000, "concrete")
    _ = add_order(aggregate, 4000)
    _ = add_order(dust, 20_000)

    plan = manager().get("/plan")
    for at in 0..plan.int_at("steps.size") {
      crew.record_step(plan, at)
      weights = pile_weights()
      expect [oversize, aggregate, dust].all(pile => weights[pile - 1] <= 30_000)
    }

    expect open_order_count() == 0
    expect pile_weights() == List.filled_by(4, at => plan.int_at("piles.{at}.end_kg"))
  })
}

// ## Crushing oversize again

type Feed = fresh | again

// Records a run of 100 t that gives these tonnes of oversize, aggregate and dust, and then counts
// those piles as 0.
fn Crew.teach(self, face: Int, feed: Feed, tonnes: [Int; 3]) {
  piles = [oversize, aggregate, dust]
  outputs = List.filled_by(3, at => (piles[at], tonnes[at] * 1000))
  if feed is :again { _ = count(oversize, 100_000, [face]) }
  _ = added(if feed is :again { @recrush(outputs) } else { @crush(face, outputs) })
  for pile in piles { _ = count(pile, 0, []) }
}

fn stated_kg(plan: Reply, step: Int, pile: Int) -> Int {
  outputs = json.decode<List<PileKg>>(plan.json_at("steps.{step}.outputs"))
  outputs.sum(output => if output.pile_id == pile { output.kg } else { 0 })
}

test "a plan that crushes two rocks' oversize more than once knows which rock went back" {
  with_plain_quarry(crew => {
    crew.teach(soft, :fresh, [50, 50, 0])
    crew.teach(soft, :again, [0, 100, 0])
    crew.teach(hard, :again, [50, 10, 40])
    set_open(hard, false)
    set_capacity(oversize, 100_000)
    _ = count(oversize, 50_000, [hard])
    _ = add_order(aggregate, each(400_000, 500_000, 800_000))
    plan = manager().get("/plan")
    expect plan.int_at("orders.0.short_kg") == 0

    // A run is stated to a kilogram in the tonne, and `rounding_kg` adds that up.
    var hard_kg = 50_000, rounding_kg = 0
    for at in 0..plan.int_at("steps.size") {
      held = pile_weights()
      if plan.text_at("steps.{at}.do") == "load" {
        _ = added(crew.sell(aggregate, min(plan.int_at("steps.{at}.kg"), held[aggregate - 1]), 1))
      } else if plan.json_at("steps.{at}").contains("face_id") {
        crew.record_step(plan, at)
      } else {
        fed_kg = min(plan.int_at("steps.{at}.fed_kg"), held[oversize - 1])
        fed_hard_kg = fed_kg * hard_kg / held[oversize - 1]
        (back_kg, dust_kg) = (fed_hard_kg / 2, fed_hard_kg * 2 / 5)
        made = [(oversize, back_kg), (aggregate, fed_kg - back_kg - dust_kg), (dust, dust_kg)]
        _ = added(crew.recrush(made))
        hard_kg += back_kg - fed_hard_kg
        rounding_kg += fed_kg / 1000
        expect made.all(((pile, kg)) => (kg - stated_kg(plan, at, pile)).abs() <= rounding_kg)
      }

      expect pile_weights()[oversize - 1] <= 100_000 + rounding_kg
    }

    order = manager().get("/orders")
    expect order.int_at("items.0.kg") - order.int_at("items.0.sold_kg") <= rounding_kg
  })
}

// Expects a plan that fills the one order with no hauls, and returns its tonnes from North and from
// the oversize. It takes nothing from South.
fn tonnes_to_fill(cost: Str) -> (Int, Int) {
  plan = manager().get("/plan")
  expect plan.int_at("orders.0.short_kg") == 0 and plan.json_at("cost") == cost
  expect plan.json_at("hauls") == "[]" and plan.json_at("is_cut_short") == "false"
  var fresh_kg = 0, recrushed_kg = 0
  for at in 0..plan.int_at("runs.size") {
    if plan.json_at("runs.{at}").contains("face_id") {
      expect plan.int_at("runs.{at}.face_id") == hard
      fresh_kg += plan.int_at("runs.{at}.fed_kg")
    } else {
      recrushed_kg += plan.int_at("runs.{at}.fed_kg")
    }
  }

  (fresh_kg / 1000, recrushed_kg / 1000)
}

test "an unused face whose oversize is dustier doesn't stop a plan from crushing again" {
  with_plain_quarry(crew => {
    crew.teach(hard, :fresh, [40, 50, 10])
    crew.teach(soft, :fresh, [10, 30, 60])
    crew.teach(hard, :again, [0, 90, 10])
    crew.teach(soft, :again, [0, 30, 70])
    set_capacity(oversize, 2_000_000)
    set_capacity(dust, 100_000)
    set_open(soft, each(false, true))
    _ = add_order(aggregate, 600_000)
    expect tonnes_to_fill("3769.00") == (698, 279)

    _ = added(post_dump("Pit", 20, [dust], 1_000_000))
    expect tonnes_to_fill("3769.00") == (698, 279)

    change_dump(pit, `{"is_open":false}`)
    _ = count(oversize, 500_000, [hard])
    change_order(`{"kg":750000}`)
    _ = tonnes_to_fill("2389.00")
  })
}

test "an unused face that isn't approved doesn't keep oversize from a pile that's kept" {
  with_plain_quarry(crew => {
    crew.classify(hard, "hard", ["concrete"])
    crew.classify(soft, "hard", [])
    crew.teach(hard, :fresh, [40, 50, 10])
    crew.teach(hard, :again, [0, 90, 10])
    change("/piles/{dust}", `{"kept_for":["concrete"]}`)
    for (pile, kg) in [(oversize, 100_000), (add_pile("more dust", dust), 50_000)] {
      set_capacity(pile, kg)
      _ = count(pile, kg, [hard])
    }

    set_open(soft, each(false, true))
    _ = add_order(aggregate, 300_000)
    _ = tonnes_to_fill("1423.00")
  })
}

test "oversize that's over its pile's capacity is crushed down to let fresh rock in" {
  with_plain_quarry(crew => {
    crew.teach(hard, :fresh, [20, 60, 20])
    crew.teach(hard, :again, [0, 0, 100])
    set_capacity(oversize, 100_000)
    _ = add_order(aggregate, 60_000)
    (kg, cost, recrushed) =
      each((100_000, "520.00", 20), (100_001, "521.00", 21), (130_000, "550.00", 50))
    _ = count(oversize, kg, [hard])
    expect tonnes_to_fill(cost) == (100, recrushed)

    plan = manager().get("/plan")
    for at in 0..plan.int_at("steps.size") {
      crew.record_step(plan, at)
      expect pile_weights()[oversize - 1] <= 100_000
    }

    expect open_order_count() == 0
  })
}

// ## Mixed oversize

// The oversize is 99 t of soft rock, which gives 900 kg of dust in a tonne, and 1 t of hard, which
// gives none. Their average is 90 kg. There's an order for 91 t of aggregate.
fn Crew.mix_oversize(self) {
  _ = count(oversize, 10_000, [soft])
  _ = added(@recrush([(aggregate, 1000), (dust, 9000)]))
  _ = count(oversize, 90_000, [hard])
  _ = added(@recrush([(aggregate, 90_000)]))
  for pile in [aggregate, dust] { _ = count(pile, 0, []) }
  _ = count(oversize, 99_000, [soft])
  _ = count(oversize, 100_000, [hard])
  _ = add_order(aggregate, 91_000)
}

test "mixed oversize is only crushed as far as there's room for its dustiest rock" {
  with_server(() => {
    open_quarry().mix_oversize()
    set_capacity(dust, 50_000)
    plan = manager().get("/plan")
    expect plan.int_at("runs.0.fed_kg") == 55_000 and plan.int_at("orders.0.short_kg") == 40_950
    expect plan.json_at("piles.1")
      == `{"pile_id":2,"start_kg":0,"end_kg":0,"most_kg":4950,"is_full":false}`
    expect plan.json_at("piles.3")
      == `{"pile_id":4,"start_kg":0,"end_kg":4950,"most_kg":49500,"is_full":true}`
  })
}

test "mixed oversize is all crushed if there's just room for the worst" {
  with_server(() => {
    open_quarry().mix_oversize()
    set_capacity(dust, 90_000)
    plan = manager().get("/plan")
    expect plan.int_at("runs.0.fed_kg") == 100_000 and plan.int_at("orders.0.short_kg") == 0
    expect plan.json_at("piles.3")
      == `{"pile_id":4,"start_kg":0,"end_kg":9000,"most_kg":90000,"is_full":true}`
  })
}

test "oversize that's been counted as all one rock needs no room set aside" {
  with_server(() => {
    open_quarry().mix_oversize()
    set_capacity(dust, 50_000)
    _ = (count(oversize, 0, []), count(oversize, 100_000, [hard]))
    plan = manager().get("/plan")
    expect plan.int_at("runs.0.fed_kg") == 91_000 and plan.int_at("orders.0.short_kg") == 0
    for at in 0..4 {
      expect plan.int_at("piles.{at}.most_kg") == plan.int_at("piles.{at}.end_kg")
    }
  })
}

// ## Hauling

test "a plan hauls the dust that has no room, and its steps can be recorded as they stand" {
  with_dumps(crew => {
    _ = add_order(aggregate, 300_000, price: 9)
    plan = manager().get("/plan")
    expect plan.int_at("runs.0.fed_kg") == 500_000 and plan.int_at("orders.0.short_kg") == 0
    expect plan.json_at("hauls")
      == `[{"pile_id":4,"dump_id":1,"kg":30000},{"pile_id":4,"dump_id":2,"kg":120000}]`
    expect plan.json_at("steps").count(`"do":"haul"`) <= 6
    expect plan.int_at("piles.3.end_kg") == 50_000 and plan.int_at("spare_minutes") == 35 * 60
    expect plan.json_at("haul_cost") == "660.00" and plan.json_at("cost") == "3160.00"

    for at in 0..plan.int_at("steps.size") {
      crew.record_step(plan, at)
      expect pile_weights()[dust - 1] <= 50_000
    }

    expect open_order_count() == 0 and pile_weights() == [0, 0, 0, 50_000]
    expect manager().get("/production").json_at("haul_cost") == "660.00"

    // Pit is now full.
    _ = add_order(aggregate, 600, price: 9)
    expect manager().get("/plan").json_at("steps.0")
      == `{"do":"haul","pile_id":4,"dump_id":2,"kg":400}`
  })
}

test "a plan only hauls to open dumps, as far as their permits go, and if it has to" {
  with_dumps(_ => {
    _ = add_order(aggregate, 300_000, price: 9)
    change_dump(field, `{"is_open":false}`)
    expect_plan(200_000, `[{"pile_id":4,"dump_id":1,"kg":30000}]`, "1060.00", 180_000)
    change_dump(pit, `{"is_open":false}`)
    expect_plan(125_000, "[]", "625.00", 225_000)
    for dump in [pit, field] { change_dump(dump, `{"is_open":true}`) }
    set_capacity(dust, 200_000)
    expect_plan(500_000, "[]", "2500.00", 0)
  })
}

test "oversize that's over its capacity is only hauled if there's no room to crush it down" {
  with_plain_quarry(crew => {
    set_capacity(oversize, 100_000)
    crew.teach(hard, :fresh, [20, 60, 20])
    crew.teach(hard, :again, [0, 0, 100])
    _ = count(oversize, 130_000, [hard])
    change_dump(added(post_dump("Pit", 1, [oversize], 1_000_000)), `{"cost_per_tonne":0.50}`)
    _ = add_order(aggregate, 60_000)
    expect tonnes_to_fill("550.00") == (100, 50)

    set_capacity(dust, 20_000)
    expect_plan(100_000, `[{"pile_id":1,"dump_id":1,"kg":50000}]`, "525.00", 0)
  })
}

test "a plan empties a spoiled pile for a quality, after loading what it can from there" {
  with_dumps(crew => {
    _ = count(aggregate, 10_000, [soft])
    _ = (add_order(aggregate, 60_000, "concrete", 9), add_order(aggregate, 4000, price: 9))
    expect_plan(100_000, `[{"pile_id":2,"dump_id":2,"kg":6000}]`, "530.00", 0)
    plan = manager().get("/plan")
    expect plan.json_at("steps.0") == `{"do":"load","order_id":2,"pile_id":2,"kg":4000}`
    for at in 0..plan.int_at("steps.size") { crew.record_step(plan, at) }
    expect open_order_count() == 0 and doubted() == []
  })
}

test "a plan hauls the dust that a mix is stated to give, but none from the room set aside" {
  with_dumps(crew => {
    crew.mix_oversize()
    for face in [hard, soft] { set_open(face, false) }
    expect_plan(61_000, `[{"pile_id":4,"dump_id":1,"kg":4900}]`, "70.80", 35_490)
    expect manager().get("/plan").json_at("piles.3")
      == `{"pile_id":4,"start_kg":0,"end_kg":590,"most_kg":50000,"is_full":true}`
  })
}
