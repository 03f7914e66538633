// These tests run the real server beside an empty database, on a simulated network and clock. It
// starts on Monday 2027-03-01.
import json
import sql
import tasks
import server/access_test { Customer }
import server/db { Schema }
import server/request_search
import server/scenarios { Reply, TestClient, anonymous, as_user, day, kill, start, wait }
import server/test_db
import ./quarry/samples { aggregate, chips, dust, hard, soft }
import ./quarry/yard { oversize }
import ./scenes/crew {
  Crew, add_face, add_order, add_pile, add_product, added, change, change_dump, change_order,
  close_order, count, doubted, expect_plan, field, haul_body, hire, hire_crew, is_conflict,
  is_refused, kg_at, listed_sales, manager, open_order_count, open_quarry, order_field, patch_order,
  pile_field, pile_weights, pit, post_dump, post_order, post_setting, run_body, set_capacity,
  set_open, to_concrete, with_dumps, with_order, with_plain_quarry, with_token,
}

with main

// ## Against a plain ledger

// There are few faces, piles and kilograms, so that piles are often mixed and emptied.
type FaceId = Int where 1 <= it <= 3
type PileId = Int where 1 <= it <= 2
type Amount = one | all | too_much
type FewKg = Int where 0 <= it <= 3
type Weight = unchanged | under_sold | just_sold | one_more | plenty

type Action =
  | crush(FaceId, PileId)
  | recrush(Amount)
  | sell(PileId, Amount)
  | sell_to_order(PileId, Amount)
  | change_order(PileId, Bool, Weight)
  | haul(PileId, Amount)
  | count(PileId, FewKg, FaceId?)
  | cancel(u8)
  | classify(FaceId, Bool)

// Stone that a count named, or that came from a face, has its `faces`. Otherwise it's `from` a
// pile. `carried` has the faces that a sale may have had.
data Entry {
  path: Text,
  from: Int? = none,
  to: Int? = none,
  kg: Int,
  faces: Set<Int> = Set(),
  carried: Set<Int> = Set(),
  is_ordered: Bool = false,
  is_for_concrete: Bool = false,
  is_cancelled: Bool = false,
}

fn Entry.is_count(self) -> Bool { @path.is_empty() }
fn Entry.counts_empty(self, pile: Int) -> Bool { @is_count() and @to == pile and @kg == 0 }
fn Entry.is_haul(self) -> Bool { @path.starts_with("/hauls") }
fn Entry.is_recrush(self) -> Bool { @from is not none and @to is not none }
fn Entry.piles(self) -> List<Int> { [@from, @to].filter_map(pile => pile) }

data Heaped { kg: Int = 0, faces: Set<Int> = Set() }

// What's really on the piles, which is what would be there if no cancelled entry had been made.
fn replayed(entries: [Entry]) -> Map<Int, Heaped> {
  var piles = Map.of([oversize, aggregate], id => (id, Heaped {}))
  for entry in entries.filter(entry => not entry.is_cancelled) {
    var moved = copy entry.faces
    if entry.from is some(id) {
      moved = piles[id].faces
      piles[id].kg -= entry.kg
    }

    if entry.to is some(id) {
      piles[id].kg = entry.kg + if entry.is_count() { 0 } else { piles[id].kg }
      piles[id].faces.add_all(moved)
    }

    for id in entry.piles() {
      if piles[id].kg == 0 { piles[id].faces.clear() }
    }
  }

  piles
}

const plenty_kg = 1000

data PlainOrder { kg: Int = plenty_kg, is_for_concrete: Bool = true }

// `faces` is what the service should show for each pile, and `shown` has all that it has shown just
// before each entry, or from then until a count of 0. Each pile has one order, with the same id.
data PlainLedger {
  entries: List<Entry> = [],
  faces: Map<Int, Set<Int>> = Map.of_pairs([(oversize, Set()), (aggregate, Set())]),
  shown: List<Map<Int, Set<Int>>> = [],
  approved: Set<Int> = Set.of([hard]),
  orders: Map<Int, PlainOrder> = Map.of([oversize, aggregate], id => (id, PlainOrder {})),
}

fn PlainLedger.loads(self, order: Int) -> List<Entry> {
  @entries.filter(entry => entry.is_ordered and entry.from == order and not entry.is_cancelled)
}

fn PlainLedger.sold_kg(self, order: Int) -> Int { @loads(order).sum(entry => entry.kg) }

fn PlainLedger.kg_on(self, pile: Int) -> Int { replayed(@entries)[pile].kg }

fn PlainLedger.kg_for(self, pile: Int, amount: Amount) -> Int {
  match amount {
    :one => 1
    :all => max(@kg_on(pile), 1)
    :too_much => @kg_on(pile) + 1
  }
}

fn PlainLedger.is_counted_empty(self, pile: Int, since: Int) -> Bool {
  @entries[since..].any(entry => entry.counts_empty(pile))
}

fn PlainLedger.note_faces(edit self, pile: Int) {
  for at in 0..@shown.size {
    if not @is_counted_empty(pile, at) { @shown[at][pile].add_all(@faces[pile]) }
  }
}

fn PlainLedger.enter(edit self, entry: Entry) {
  @entries.push(entry)
  @shown.push(@faces)
  moved = if entry.from is some(id) { copy @faces[id] } else { copy entry.faces }
  if entry.to is some(id) { @faces[id].add_all(moved) }
  for id in entry.piles() {
    @note_faces(id)
    if @kg_on(id) == 0 { @faces[id].clear() }
  }
}

fn PlainLedger.sell(edit self, crew: Crew, pile: Int, amount: Amount, is_ordered: Bool) {
  kg = @kg_for(pile, amount)
  reply = crew.sell(pile, kg, if is_ordered { pile } else { none })
  is_for_concrete = is_ordered and @orders[pile].is_for_concrete
  is_too_much = kg > @kg_on(pile) or (is_ordered and @sold_kg(pile) + kg > @orders[pile].kg)
  if is_too_much or (is_for_concrete and not @approved.has_all(@faces[pile])) {
    expect reply.status() == 409
    return
  }

  // This is the harm, and it doesn't go by what the service believes.
  if is_for_concrete { expect @approved.has_all(replayed(@entries)[pile].faces) }
  carried = copy @faces[pile]
  @enter(Entry {
    path: "/sales/{added(reply)}",
    from: pile,
    kg,
    carried,
    is_ordered,
    is_for_concrete,
  })
}

fn PlainLedger.change_order(edit self, id: Int, is_for_concrete: Bool, weight: Weight) {
  (before, sold_kg) = (@orders[id], @sold_kg(id))
  kg = match weight {
    :unchanged => before.kg
    :under_sold => sold_kg - 1
    :just_sold => sold_kg
    :one_more => sold_kg + 1
    :plenty => plenty_kg
  }

  quality = if is_for_concrete { `"concrete"` } else { "null" }
  reply = manager().patch("/orders/{id}", `{"quality":` + quality + `,"kg":` + "{kg}}")
  is_stricter = is_for_concrete and not before.is_for_concrete
  if kg < 1 {
    expect reply.status() == 400
  } else if sold_kg == before.kg {
    expect is_conflict(reply, "order_not_open")
  } else if kg < sold_kg {
    expect is_conflict(reply, "less_than_sold")
  } else if is_stricter and @loads(id).any(load => not @approved.has_all(load.carried)) {
    expect is_conflict(reply, "not_approved")
  } else {
    expect reply.status() == 204
    @orders[id] = PlainOrder { kg, is_for_concrete }
  }
}

const small_permit_kg = 8

fn PlainLedger.hauled_kg(self) -> Int {
  @entries.filter(entry => entry.is_haul() and not entry.is_cancelled).sum(entry => entry.kg)
}

fn PlainLedger.haul(edit self, crew: Crew, pile: Int, amount: Amount) {
  kg = @kg_for(pile, amount)
  reply = crew.haul(pile, pit, kg)
  if kg > @kg_on(pile) or @hauled_kg() + kg > small_permit_kg {
    expect reply.status() == 409
  } else {
    @enter(Entry { path: "/hauls/{added(reply)}", from: pile, kg })
  }
}

fn PlainLedger.cancel(edit self, crew: Crew, at: Int) {
  entry = copy @entries[at]
  clerk = if entry.to is none { crew.scale_house } else { crew.operator }
  status = clerk.post("{entry.path}/cancel", "").status()
  is_settled = entry.piles().has(oversize)
    and @entries[at + 1..].any(later => later.is_recrush() and not later.is_cancelled)
  is_gone = entry.to is some(id)
    and @kg_on(id) < entry.kg
    and not @entries[at + 1..].any(later => later.is_count() and later.to == id)
  expect status == if not entry.is_cancelled and (is_settled or is_gone) { 409 } else { 204 }
  if status == 409 or entry.is_cancelled { return }
  @entries[at].is_cancelled = true
  for id in entry.piles() {
    for later in at + 1..@entries.size {
      if @entries[later].counts_empty(id) { break }
      if @entries[later].from == id { @entries[later].carried.add_all(@shown[at][id]) }
    }

    if not @is_counted_empty(id, at) { @faces[id].add_all(@shown[at][id]) }
    @note_faces(id)
  }
}

// Takes the action on the server too, and expects it to be accepted exactly if it's valid.
fn PlainLedger.act(edit self, crew: Crew, action: Action) {
  match action {
    :crush(face, pile) => {
      id = added(crew.crush(face, [(pile, 2)]))
      @enter(Entry { path: "/runs/{id}", to: pile, kg: 2, faces: Set.of([Int(face)]) })
    }
    :recrush(amount) => {
      kg = @kg_for(oversize, amount)
      reply = crew.recrush([(aggregate, kg)])
      if kg > @kg_on(oversize) {
        expect reply.status() == 409
      } else {
        @enter(Entry { path: "/runs/{added(reply)}", from: oversize, to: aggregate, kg })
      }
    }
    :sell(pile, amount) => @sell(crew, pile, amount, false)
    :sell_to_order(pile, amount) => @sell(crew, pile, amount, true)
    :change_order(id, is_for_concrete, weight) => @change_order(id, is_for_concrete, weight)
    :haul(pile, amount) => @haul(crew, pile, amount)
    :count(pile, kg, face) => {
      named: List<Int> = if face is some(id) { [id] } else { [] }
      is_valid = kg <= @kg_on(pile) or face is not none
      expect count(pile, kg, named).status() == if is_valid { 204 } else { 400 }
      if is_valid {
        @enter(Entry { path: "", to: pile, kg, faces: Set.of(named) })
      }
    }
    :cancel(choice) => {
      // It's one of the last few, since older ones are often settled.
      at = @entries.size - 1 - Int(choice % 5)
      if at >= 0 and not @entries[at].is_count() { @cancel(crew, at) }
    }
    :classify(face, is_approved) => {
      crew.classify(face, "hard", if is_approved { ["concrete"] } else { [] })
      if is_approved { @approved.add(face) } else { @approved.swap_remove(face) }
    }
  }
}

fn PlainLedger.expect_piles(self) {
  listed = manager().get("/piles")
  for id, real in replayed(@entries) {
    faces = @faces[id]
    expect listed.int_at("items.{id - 1}.kg") == real.kg and faces.has_all(real.faces)
    expect listed.json_at("items.{id - 1}.face_ids") == json.encode(faces.keys().sorted())
    is_approved = not faces.is_empty() and @approved.has_all(faces)
    expect listed.json_at("items.{id - 1}.approved_for")
      == if is_approved { `["concrete"]` } else { "[]" }
  }
}

fn PlainLedger.expect_doubts(self) {
  listed = listed_sales("").filter(sale => sale.1).map(sale => "/sales/{sale.0}")
  for at, entry in @entries {
    is_wanted_now = entry.is_ordered and entry.from is some(id) and @orders[id].is_for_concrete
    is_promised = (entry.is_for_concrete or is_wanted_now) and not entry.is_cancelled
    expect listed.has(entry.path) == (is_promised and not @approved.has_all(entry.carried))

    // This is the harm: what was really on its pile isn't approved, and nobody is told.
    if is_promised and entry.from is some(pile) and not listed.has(entry.path) {
      expect @approved.has_all(replayed(@entries[..at])[pile].faces)
    }
  }
}

fn PlainLedger.expect_totals(self) {
  real = @entries.filter(entry => not entry.is_cancelled)
  made = manager().get("/production")
  expect made.int_at("quarried_kg")
    == real.filter(entry => entry.from is none and not entry.is_count()).sum(entry => entry.kg)
  expect made.int_at("recrushed_kg")
    == real.filter(entry => entry.is_recrush()).sum(entry => entry.kg)
  hauled = List.filled_by(made.int_at("hauled.size"), at => made.int_at("hauled.{at}.kg"))
  expect hauled.sum() == @hauled_kg() and kg_at(pit) == @hauled_kg()
  listed = manager().get("/orders")
  for id, order in @orders {
    expect listed.int_at("items.{id - 1}.sold_kg") == @sold_kg(id)
    expect listed.int_at("items.{id - 1}.kg") == order.kg and @sold_kg(id) <= order.kg
    expect listed.json_at("items.{id - 1}").contains("concrete") == order.is_for_concrete
  }
}

test "any mix of runs, sales, hauls, counts, changes and cancellations agrees with a plain ledger" (
  actions: [Action; 48],
) {
  set_time_limit(5m)
  with_server(() => {
    crew = open_quarry()
    _ = add_face("East", 3)
    for product in [oversize, aggregate] { _ = add_order(product, plenty_kg, "concrete") }
    _ = added(post_dump("Pit", 2, [oversize, aggregate], small_permit_kg))
    var plain = PlainLedger {}
    for action in actions {
      plain.act(crew, action)
      plain.expect_piles()
      plain.expect_doubts()
    }

    plain.expect_totals()
  })
}

// ## Upgrades

// Earlier builds, and how many steps of the migrations each had.
table OldBuild        | steps: Size {
  // Its cancellations could leave a face off a pile. It lacks "restore_lost_faces".
  losing_faces        | 17
  // It could store a token for the admin. It lacks "admin_has_no_stored_token".
  storing_admin_token | 24
  // It put no load in doubt, and had no dumps or changes to orders. It lacks "create_trace".
  before_doubt        | 25
}

// Starts today's server on a database that an earlier build left with these `rows`.
fn after_upgrade(build: OldBuild, rows: Sql, scene: fn()) {
  test_db.run(main, database.Migrations.steps[..build.steps], inserts: [rows], scene)
}

// Both piles were emptied of face 2's stone, but on the first that rested on a cancelled sale.
const rows_with_a_lost_face: Sql = """
  with piles as (
    insert into pile (name, product_id, capacity_kg, kept_for, kg, face_ids) values
      ('mixed', 1, 999, array[]::text[], 60, array[1]),
      ('clean', 1, 999, array[]::text[], 9, array[1]))
  insert into movement (pile_id, kind, change_kg, face_ids, is_cancelled) values
    (1, 'count', 100, array[1], false), (1, 'sale', -60, array[1], true),
    (1, 'output', 50, array[2], false), (1, 'sale', -90, array[1, 2], false),
    (2, 'count', 50, array[2], false), (2, 'sale', -50, array[2], false),
    (2, 'output', 9, array[1], false)
  """

test "an upgrade gives a pile the faces that an earlier cancellation left off" {
  after_upgrade(:losing_faces, rows_with_a_lost_face, () => {
    expect pile_field(1, "face_ids") == "[1,2]" and pile_field(2, "face_ids") == "[1]"
  })
}

// Face 1 seemed to be sold out, and a load of 5 kg left for concrete. A sale of 9 kg was cancelled,
// and the pile was counted as 0 and then as 6 kg from face 2, which is approved.
const rows_with_an_old_count: Sql = """
  with faces as (
    insert into face (name, cost_per_tonne, is_open, qualities) values
      ('South', 1, true, array[]::text[]), ('North', 1, true, array['concrete'])),
  piles as (
    insert into pile (name, product_id, capacity_kg, kept_for, kg, face_ids)
    values ('a', 1, 99, array[]::text[], 6, array[2])),
  orders as (
    insert into customer_order (customer, product_id, quality, kg, sold_kg, price_per_tonne, week)
    values ('Ann', 1, 'concrete', 9, 5, 1, '2027-03-08')),
  sales as (
    insert into sale (pile_id, order_id, kg, is_cancelled)
    values (1, null, 7, false), (1, 1, 5, false), (1, null, 9, true))
  insert into movement (pile_id, kind, change_kg, face_ids, sale_id, is_cancelled) values
    (1, 'count', 7, array[1], null, false), (1, 'sale', -7, array[1], 1, false),
    (1, 'output', 20, array[2], null, false), (1, 'sale', -5, array[2], 2, false),
    (1, 'sale', -9, array[2], 3, true), (1, 'count', -15, array[]::int[], null, false),
    (1, 'count', 6, array[2], null, false)
  """

test "a count of 0 from before the upgrade ends a cancellation's reach too" {
  after_upgrade(:losing_faces, rows_with_an_old_count, () => {
    hire_crew().cancel_sale(1)
    expect pile_field(1, "kg") == "6" and pile_field(1, "face_ids") == "[2]" and doubted() == [2]
  })
}

const spare_admin_token: Sql = "update account set token_hash = sha256('spare') where id = 1"

test "an upgrade ends a token that was stored for the admin" {
  after_upgrade(:storing_admin_token, spare_admin_token, () => {
    expect test_db.rows("select id from account where token_hash is not null").is_empty()
  })
}

// Face 1 seemed to be sold out, and then a load for concrete left with face 2, which is approved.
const rows_with_an_old_load: Sql = """
  with faces as (
    insert into face (name, cost_per_tonne, is_open, qualities) values
      ('South', 1, true, array[]::text[]), ('North', 1, true, array['concrete'])),
  piles as (
    insert into pile (name, product_id, capacity_kg, kept_for) values ('a', 1, 99, array[]::text[])),
  orders as (
    insert into customer_order (customer, product_id, quality, kg, sold_kg, price_per_tonne, week)
    values ('Ann', 1, 'concrete', 9, 5, 1, '2027-03-08')),
  sales as (insert into sale (pile_id, order_id, kg) values (1, null, 7), (1, 1, 5))
  insert into movement (pile_id, kind, change_kg, face_ids, sale_id) values
    (1, 'count', 7, array[1], null), (1, 'sale', -7, array[1], 1),
    (1, 'output', 5, array[2], null), (1, 'sale', -5, array[2], 2)
  """

test "a load from before the upgrade can be put in doubt" {
  after_upgrade(:before_doubt, rows_with_an_old_load, () => {
    crew = hire_crew()
    expect doubted() == []
    if each(false, true) { crew.cancel_sale(1) } else { crew.classify(2, "hard", []) }
    expect doubted() == [2]
  })
}

test "a load records the quality that it left for, and so does one from before the upgrade" {
  after_upgrade(:before_doubt, rows_with_an_old_load, () => {
    crew = hire_crew()
    _ = count(1, 2, [2])
    _ = (added(crew.sell(1, 1)), added(crew.sell(1, 1, 1)))
    expect test_db.rows("select id from sale where quality = 'concrete' order by id")
      == [["2"], ["4"]]
  })
}

test "a load from before the upgrade stays in doubt when its order's quality is dropped" {
  after_upgrade(:before_doubt, rows_with_an_old_load, () => {
    hire_crew().classify(2, "hard", [])
    change_order(`{"quality":null}`)
    expect doubted() == [2]
  })
}

// ## Every route

// Everyone works for the one quarry, so each "customer" is just another crew with some records.
fn set_up_crew(name: Str) -> Customer {
  crew = hire_crew()
  boss = hire("manager")
  face = add_face(name, 4)
  crew.classify(face, "hard", ["concrete"])
  _ = added(post_setting(name))
  product = add_product(name, 15)
  (coarse, fine) = (add_pile("{name}'s oversize", oversize), add_pile(name, product))
  _ = count(fine, 2, [face])
  _ = added(crew.crush(face, [(coarse, 2), (fine, 2)], 1))
  _ = added(crew.operator.post("/runs", run_body("from_pile_id", coarse, [(fine, 1)], 0)))
  _ = added(crew.sell(fine, 1, add_order(product, 3000, "concrete")))
  _ = added(crew.haul(fine, added(post_dump(name, 2, [product], 3000)), 1))

  records =
    "/faces /products /settings /piles /orders /runs /sales /dumps /hauls /production /yields"
  Customer {
    people: [boss, crew.geologist, crew.operator, crew.scale_house],
    refused: [
      (boss, "POST PUT /faces/:id/classification"),
      (boss, "POST /runs/*"),
      (boss, "POST /sales/*"),
      (boss, "POST /hauls/*"),
      (crew.geologist, "POST PUT PATCH /* except /faces/:id/classification"),
      (crew.operator, "POST PUT PATCH /* except /runs/*"),
      (crew.scale_house, "POST PUT PATCH /* except /sales/* /hauls/*"),
      (crew.geologist, "GET /* except /healthz {records}"),
      (crew.operator, "GET /* except /healthz {records}"),
      (crew.scale_house, "GET /* except /healthz {records}"),
    ],
  }
}

test "each role is refused the routes of the others" {
  set_time_limit(5m)
  access_test.run(with_server, set_up_crew, [:shared("/*")])
}

test "no run of requests breaks a rule or gets a 500" (seed: request_search.Seed) {
  set_time_limit(5m)
  request_search.run(with_server, seed, set_up_crew)
}
