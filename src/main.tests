// Scenes that span the whole server: upgrading its database, and trying every route. The others are
// in scenes/, with a file for each subject, and main.fakes starts the server for all of them.
import sql
import server/access_test { Customer }
import server/db { Schema }
import server/request_search
import server/test_db
import ./quarry/yard { oversize }
import ./scenes/crew {
  add_face, add_order, add_pile, add_product, added, change_order, count, doubted, hire, hire_crew,
  pile_field, post_dump, post_setting, run_body,
}

with main

// ## Upgrades

// Earlier builds, and how many steps of the migrations each had.
table OldBuild        | steps: Size {
  // Its cancellations could leave a face off a pile. It lacks "restore_lost_faces".
  losing_faces        | 17
  // It could store a token for the admin. It lacks "admin_has_no_stored_token".
  storing_admin_token | 24
  // It put no load in doubt, and had no dumps or changes to orders. It lacks "create_trace".
  before_doubt        | 25
}

// Starts today's server on a database that an earlier build left with these `rows`.
fn after_upgrade(build: OldBuild, rows: Sql, scene: fn()) {
  test_db.run(main, database.Migrations.steps[..build.steps], inserts: [rows], scene)
}

// Both piles were emptied of face 2's stone, but on the first that rested on a cancelled sale.
const rows_with_a_lost_face: Sql = """
  with piles as (
    insert into pile (name, product_id, capacity_kg, kept_for, kg, face_ids) values
      ('mixed', 1, 999, array[]::text[], 60, array[1]),
      ('clean', 1, 999, array[]::text[], 9, array[1]))
  insert into movement (pile_id, kind, change_kg, face_ids, is_cancelled) values
    (1, 'count', 100, array[1], false), (1, 'sale', -60, array[1], true),
    (1, 'output', 50, array[2], false), (1, 'sale', -90, array[1, 2], false),
    (2, 'count', 50, array[2], false), (2, 'sale', -50, array[2], false),
    (2, 'output', 9, array[1], false)
  """

test "an upgrade gives a pile the faces that an earlier cancellation left off" {
  after_upgrade(:losing_faces, rows_with_a_lost_face, () => {
    expect pile_field(1, "face_ids") == "[1,2]" and pile_field(2, "face_ids") == "[1]"
  })
}

// Face 1 seemed to be sold out, and a load of 5 kg left for concrete. A sale of 9 kg was cancelled,
// and the pile was counted as 0 and then as 6 kg from face 2, which is approved.
const rows_with_an_old_count: Sql = """
  with faces as (
    insert into face (name, cost_per_tonne, is_open, qualities) values
      ('South', 1, true, array[]::text[]), ('North', 1, true, array['concrete'])),
  piles as (
    insert into pile (name, product_id, capacity_kg, kept_for, kg, face_ids)
    values ('a', 1, 99, array[]::text[], 6, array[2])),
  orders as (
    insert into customer_order (customer, product_id, quality, kg, sold_kg, price_per_tonne, week)
    values ('Ann', 1, 'concrete', 9, 5, 1, '2027-03-08')),
  sales as (
    insert into sale (pile_id, order_id, kg, is_cancelled)
    values (1, null, 7, false), (1, 1, 5, false), (1, null, 9, true))
  insert into movement (pile_id, kind, change_kg, face_ids, sale_id, is_cancelled) values
    (1, 'count', 7, array[1], null, false), (1, 'sale', -7, array[1], 1, false),
    (1, 'output', 20, array[2], null, false), (1, 'sale', -5, array[2], 2, false),
    (1, 'sale', -9, array[2], 3, true), (1, 'count', -15, array[]::int[], null, false),
    (1, 'count', 6, array[2], null, false)
  """

test "a count of 0 from before the upgrade ends a cancellation's reach too" {
  after_upgrade(:losing_faces, rows_with_an_old_count, () => {
    hire_crew().cancel_sale(1)
    expect pile_field(1, "kg") == "6" and pile_field(1, "face_ids") == "[2]" and doubted() == [2]
  })
}

const spare_admin_token: Sql = "update account set token_hash = sha256('spare') where id = 1"

test "an upgrade ends a token that was stored for the admin" {
  after_upgrade(:storing_admin_token, spare_admin_token, () => {
    expect test_db.rows("select id from account where token_hash is not null").is_empty()
  })
}

// Face 1 seemed to be sold out, and then a load for concrete left with face 2, which is approved.
const rows_with_an_old_load: Sql = """
  with faces as (
    insert into face (name, cost_per_tonne, is_open, qualities) values
      ('South', 1, true, array[]::text[]), ('North', 1, true, array['concrete'])),
  piles as (
    insert into pile (name, product_id, capacity_kg, kept_for) values ('a', 1, 99, array[]::text[])),
  orders as (
    insert into customer_order (customer, product_id, quality, kg, sold_kg, price_per_tonne, week)
    values ('Ann', 1, 'concrete', 9, 5, 1, '2027-03-08')),
  sales as (insert into sale (pile_id, order_id, kg) values (1, null, 7), (1, 1, 5))
  insert into movement (pile_id, kind, change_kg, face_ids, sale_id) values
    (1, 'count', 7, array[1], null), (1, 'sale', -7, array[1], 1),
    (1, 'output', 5, array[2], null), (1, 'sale', -5, array[2], 2)
  """

test "a load from before the upgrade can be put in doubt" {
  after_upgrade(:before_doubt, rows_with_an_old_load, () => {
    crew = hire_crew()
    expect doubted() == []
    if each(false, true) { crew.cancel_sale(1) } else { crew.classify(2, "hard", []) }
    expect doubted() == [2]
  })
}

test "a load records the quality that it left for, and so does one from before the upgrade" {
  after_upgrade(:before_doubt, rows_with_an_old_load, () => {
    crew = hire_crew()
    _ = count(1, 2, [2])
    _ = (added(crew.sell(1, 1)), added(crew.sell(1, 1, 1)))
    expect test_db.rows("select id from sale where quality = 'concrete' order by id")
      == [["2"], ["4"]]
  })
}

test "a load from before the upgrade stays in doubt when its order's quality is dropped" {
  after_upgrade(:before_doubt, rows_with_an_old_load, () => {
    hire_crew().classify(2, "hard", [])
    change_order(`{"quality":null}`)
    expect doubted() == [2]
  })
}

// ## Every route

// Everyone works for the one quarry, so each "customer" is just another crew with some records.
fn set_up_crew(name: Str) -> Customer {
  crew = hire_crew()
  boss = hire("manager")
  face = add_face(name, 4)
  crew.classify(face, "hard", ["concrete"])
  _ = added(post_setting(name))
  product = add_product(name, 15)
  (coarse, fine) = (add_pile("{name}'s oversize", oversize), add_pile(name, product))
  _ = count(fine, 2, [face])
  _ = added(crew.crush(face, [(coarse, 2), (fine, 2)], 1))
  _ = added(crew.operator.post("/runs", run_body("from_pile_id", coarse, [(fine, 1)], 0)))
  _ = added(crew.sell(fine, 1, add_order(product, 3000, "concrete")))
  _ = added(crew.haul(fine, added(post_dump(name, 2, [product], 3000)), 1))

  records =
    "/faces /products /settings /piles /orders /runs /sales /dumps /hauls /production /yields"
  Customer {
    people: [boss, crew.geologist, crew.operator, crew.scale_house],
    refused: [
      (boss, "POST PUT /faces/:id/classification"),
      (boss, "POST /runs/*"),
      (boss, "POST /sales/*"),
      (boss, "POST /hauls/*"),
      (crew.geologist, "POST PUT PATCH /* except /faces/:id/classification"),
      (crew.operator, "POST PUT PATCH /* except /runs/*"),
      (crew.scale_house, "POST PUT PATCH /* except /sales/* /hauls/*"),
      (crew.geologist, "GET /* except /healthz {records}"),
      (crew.operator, "GET /* except /healthz {records}"),
      (crew.scale_house, "GET /* except /healthz {records}"),
    ],
  }
}

test "each role is refused the routes of the others" {
  set_time_limit(5m)
  access_test.run(with_server, set_up_crew, [:shared("/*")])
}

test "no run of requests breaks a rule or gets a 500" (seed: request_search.Seed) {
  set_time_limit(5m)
  request_search.run(with_server, seed, set_up_crew)
}
