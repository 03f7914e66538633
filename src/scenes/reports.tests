// What `GET /production` and `GET /yields` show.
import server/db
import server/scenarios { day, kill, start, wait }
import server/test_db
import /src/access
import /src/history
import /src/main { with_server }
import /src/quarry/samples { aggregate, dust, hard, soft }
import /src/quarry/yard { oversize }
import ./crew { add_face, add_pile, added, count, field, manager, open_quarry, pit, with_dumps }

with main

// ## Production

test "neither stone that's crushed again nor a count is new production" {
  with_server(() => {
    crew = open_quarry()
    _ = count(dust, 5000, [hard])
    _ = crew.crush(hard, [(oversize, 300), (aggregate, 650)], 50)
    _ = crew.crush(soft, [], 7)

    kill()
    wait(day)
    start([])
    _ = crew.recrush([(oversize, 50), (aggregate, 140)], 10)
    expect manager().get("/production").body
      == `{"quarried_kg":1007,"recrushed_kg":200,"products":[{"product_id":1,"kg":150},{"product_id":2,"kg":790}],"waste_kg":67,"hauled":[],"haul_cost":0.00}`
    expect manager().get("/production?from=2027-03-02").body
      == `{"quarried_kg":0,"recrushed_kg":200,"products":[{"product_id":1,"kg":-150},{"product_id":2,"kg":140}],"waste_kg":10,"hauled":[],"haul_cost":0.00}`
    expect manager().get("/production?to=2027-03-01").int_at("recrushed_kg") == 0
    expect manager().get("/production?to=2027-03-01").int_at("quarried_kg") == 1007
    expect manager().get("/production?from=2027-03-02&to=2027-03-01").status() == 400
  })
}

test "hauls are totalled by product for the days that are asked for, and teach no yield" {
  with_dumps(crew => {
    learned = manager().get("/yields").body
    piles = [dust, add_pile("more dust", dust), aggregate]
    for pile in piles { _ = count(pile, 5000, [hard]) }
    _ = added(crew.haul(dust, pit, 1))

    kill()
    wait(day)
    start([])
    for pile in piles { _ = added(crew.haul(pile, field, 1001)) }
    for (query, hauled, cost) in [
      ("", `[{"product_id":2,"kg":1001},{"product_id":4,"kg":2003}]`, "15.04"),
      ("?from=2027-03-02", `[{"product_id":2,"kg":1001},{"product_id":4,"kg":2002}]`, "15.03"),
      ("?to=2027-03-01", `[{"product_id":4,"kg":1}]`, "0.01"),
    ] {
      made = manager().get("/production{query}")
      expect made.json_at("hauled") == hauled and made.json_at("haul_cost") == cost
    }

    expect manager().get("/yields").body == learned
  })
}

// ## Yields

test "yields are learned for each pass, and follow the geologist's classification" {
  with_server(() => {
    crew = open_quarry()
    crew.teach_yields()
    listed = crew.operator.get("/yields")
    expect listed.int_at("items.size") == 3
    expect listed.json_at("items.0.per_tonne")
      == `{"products":[{"product_id":1,"kg":200},{"product_id":2,"kg":400},{"product_id":3,"kg":200},{"product_id":4,"kg":150}],"waste_kg":50}`
    expect listed.json_at("items.0.per_tonne_with_recrush")
      == `{"products":[{"product_id":2,"kg":500},{"product_id":3,"kg":250},{"product_id":4,"kg":200}],"waste_kg":50}`
    expect listed.json_at("items.1.is_recrush") == "true" and listed.int_at("items.1.runs") == 2

    crew.classify(hard, "dolomite", [])
    expect crew.operator.get("/yields").text_at("items.0.rock") == "dolomite"
  })
}

test "oversize of two rocks teaches neither one's yield" {
  with_server(() => {
    crew = open_quarry()
    for face in [hard, soft] { _ = added(crew.crush(face, [(oversize, 50)])) }
    _ = added(crew.recrush([(dust, 100)]))
    listed = manager().get("/yields")
    expect listed.int_at("items.size") == 3
    expect listed.json_at("items.2").starts_with(`{"setting_id":1,"is_recrush":true,`)
  })
}

type Rock = hard | soft

test "however faces are mixed, the history has one total for each rock and one for the rest" (
  rocks: [Rock?; 4],
  mixes: [[Bool; 4]; 6],
) {
  with_server(() => {
    crew = open_quarry()
    faces = List.filled_by(4, at => add_face("face {at}", 1))
    for at, rock in rocks {
      if rock is some(known) { crew.classify(faces[at], known.name, []) }
    }

    var runs = Map<Text, Int>()
    for mix in mixes {
      chosen = List.filled_by(4, at => at).filter(at => mix[at])
      if chosen.is_empty() { continue }
      expect count(oversize, 10, chosen.map(at => faces[at])).status() == 204
      _ = added(crew.recrush([(dust, 10)]))
      found = Set.of(chosen.map(at => rocks[at])).keys()
      runs.increment(if found is [some(rock)] { rock.name } else { "" })
    }

    with db.Pool = db.new_pool(), db.Db = test_db.of_scene() {
      expect db.snapshot(tx => history.tallies(edit tx, access.runs())).size == runs.size
    }

    listed = manager().get("/yields")
    for rock in Rock.all {
      prefix = `{"rock":"` + rock.name + `","setting_id":1,"is_recrush":true,"runs":`
      expect if runs.get(rock.name) is some(number) {
        listed.body.contains("{prefix}{number},")
      } else {
        not listed.body.contains(prefix)
      }
    }
  })
}
