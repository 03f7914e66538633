// Compares the server with a plain ledger, on any mix of actions. That's written from the rules in
// README.md and NOTES.md, and has to share no code with the server, or one slip would be in both.
import json
import /src/main { with_server }
import /src/quarry/samples { aggregate, hard }
import /src/quarry/yard { oversize }
import ./crew {
  Crew, add_face, add_order, added, change_order, count, is_conflict, kg_at, listed_sales, manager,
  open_quarry, pit, post_dump,
}

with main

// There are few faces, piles and kilograms, so that piles are often mixed and emptied.
type FaceId = Int where 1 <= it <= 3
type PileId = Int where 1 <= it <= 2
type Amount = one | all | too_much
type FewKg = Int where 0 <= it <= 3
type Weight = unchanged | under_sold | just_sold | one_more | plenty

type Action =
  | crush(FaceId, PileId)
  | recrush(Amount)
  | sell(PileId, Amount)
  | sell_to_order(PileId, Amount)
  | change_order(PileId, Bool, Weight)
  | haul(PileId, Amount)
  | count(PileId, FewKg, FaceId?)
  | cancel(u8)
  | classify(FaceId, Bool)

// Stone that a count named, or that came from a face, has its `faces`. Otherwise it's `from` a
// pile. `carried` has the faces that a sale may have had.
data Entry {
  path: Text,
  from: Int? = none,
  to: Int? = none,
  kg: Int,
  faces: Set<Int> = Set(),
  carried: Set<Int> = Set(),
  is_ordered: Bool = false,
  is_for_concrete: Bool = false,
  is_cancelled: Bool = false,
}

fn Entry.is_count(self) -> Bool { @path.is_empty() }
fn Entry.counts_empty(self, pile: Int) -> Bool { @is_count() and @to == pile and @kg == 0 }
fn Entry.is_haul(self) -> Bool { @path.starts_with("/hauls") }
fn Entry.is_recrush(self) -> Bool { @from is not none and @to is not none }
fn Entry.piles(self) -> List<Int> { [@from, @to].filter_map(pile => pile) }

data Heaped { kg: Int = 0, faces: Set<Int> = Set() }

// What's really on the piles, which is what would be there if no cancelled entry had been made.
fn replayed(entries: [Entry]) -> Map<Int, Heaped> {
  var piles = Map.of([oversize, aggregate], id => (id, Heaped {}))
  for entry in entries.filter(entry => not entry.is_cancelled) {
    var moved = copy entry.faces
    if entry.from is some(id) {
      moved = piles[id].faces
      piles[id].kg -= entry.kg
    }

    if entry.to is some(id) {
      piles[id].kg = entry.kg + if entry.is_count() { 0 } else { piles[id].kg }
      piles[id].faces.add_all(moved)
    }

    for id in entry.piles() {
      if piles[id].kg == 0 { piles[id].faces.clear() }
    }
  }

  piles
}

const plenty_kg = 1000

data PlainOrder { kg: Int = plenty_kg, is_for_concrete: Bool = true }

// `faces` is what the service should show for each pile, and `shown` has all that it has shown just
// before each entry, or from then until a count of 0. Each pile has one order, with the same id.
data PlainLedger {
  entries: List<Entry> = [],
  faces: Map<Int, Set<Int>> = Map.of_pairs([(oversize, Set()), (aggregate, Set())]),
  shown: List<Map<Int, Set<Int>>> = [],
  approved: Set<Int> = Set.of([hard]),
  orders: Map<Int, PlainOrder> = Map.of([oversize, aggregate], id => (id, PlainOrder {})),
}

fn PlainLedger.loads(self, order: Int) -> List<Entry> {
  @entries.filter(entry => entry.is_ordered and entry.from == order and not entry.is_cancelled)
}

fn PlainLedger.sold_kg(self, order: Int) -> Int { @loads(order).sum(entry => entry.kg) }

fn PlainLedger.kg_on(self, pile: Int) -> Int { replayed(@entries)[pile].kg }

fn PlainLedger.kg_for(self, pile: Int, amount: Amount) -> Int {
  match amount {
    :one => 1
    :all => max(@kg_on(pile), 1)
    :too_much => @kg_on(pile) + 1
  }
}

fn PlainLedger.is_counted_empty(self, pile: Int, since: Int) -> Bool {
  @entries[since..].any(entry => entry.counts_empty(pile))
}

fn PlainLedger.note_faces(edit self, pile: Int) {
  for at in 0..@shown.size {
    if not @is_counted_empty(pile, at) { @shown[at][pile].add_all(@faces[pile]) }
  }
}

fn PlainLedger.enter(edit self, entry: Entry) {
  @entries.push(entry)
  @shown.push(@faces)
  moved = if entry.from is some(id) { copy @faces[id] } else { copy entry.faces }
  if entry.to is some(id) { @faces[id].add_all(moved) }
  for id in entry.piles() {
    @note_faces(id)
    if @kg_on(id) == 0 { @faces[id].clear() }
  }
}

fn PlainLedger.sell(edit self, crew: Crew, pile: Int, amount: Amount, is_ordered: Bool) {
  kg = @kg_for(pile, amount)
  reply = crew.sell(pile, kg, if is_ordered { pile } else { none })
  is_for_concrete = is_ordered and @orders[pile].is_for_concrete
  is_too_much = kg > @kg_on(pile) or (is_ordered and @sold_kg(pile) + kg > @orders[pile].kg)
  if is_too_much or (is_for_concrete and not @approved.has_all(@faces[pile])) {
    expect reply.status() == 409
    return
  }

  // This is the harm, and it doesn't go by what the service believes.
  if is_for_concrete { expect @approved.has_all(replayed(@entries)[pile].faces) }
  carried = copy @faces[pile]
  @enter(Entry {
    path: "/sales/{added(reply)}",
    from: pile,
    kg,
    carried,
    is_ordered,
    is_for_concrete,
  })
}

fn PlainLedger.change_order(edit self, id: Int, is_for_concrete: Bool, weight: Weight) {
  (before, sold_kg) = (@orders[id], @sold_kg(id))
  kg = match weight {
    :unchanged => before.kg
    :under_sold => sold_kg - 1
    :just_sold => sold_kg
    :one_more => sold_kg + 1
    :plenty => plenty_kg
  }

  quality = if is_for_concrete { `"concrete"` } else { "null" }
  reply = manager().patch("/orders/{id}", `{"quality":` + quality + `,"kg":` + "{kg}}")
  is_stricter = is_for_concrete and not before.is_for_concrete
  if kg < 1 {
    expect reply.status() == 400
  } else if sold_kg == before.kg {
    expect is_conflict(reply, "order_not_open")
  } else if kg < sold_kg {
    expect is_conflict(reply, "less_than_sold")
  } else if is_stricter and @loads(id).any(load => not @approved.has_all(load.carried)) {
    expect is_conflict(reply, "not_approved")
  } else {
    expect reply.status() == 204
    @orders[id] = PlainOrder { kg, is_for_concrete }
  }
}

const small_permit_kg = 8

fn PlainLedger.hauled_kg(self) -> Int {
  @entries.filter(entry => entry.is_haul() and not entry.is_cancelled).sum(entry => entry.kg)
}

fn PlainLedger.haul(edit self, crew: Crew, pile: Int, amount: Amount) {
  kg = @kg_for(pile, amount)
  reply = crew.haul(pile, pit, kg)
  if kg > @kg_on(pile) or @hauled_kg() + kg > small_permit_kg {
    expect reply.status() == 409
  } else {
    @enter(Entry { path: "/hauls/{added(reply)}", from: pile, kg })
  }
}

fn PlainLedger.cancel(edit self, crew: Crew, at: Int) {
  entry = copy @entries[at]
  clerk = if entry.to is none { crew.scale_house } else { crew.operator }
  status = clerk.post("{entry.path}/cancel", "").status()
  is_settled = entry.piles().has(oversize)
    and @entries[at + 1..].any(later => later.is_recrush() and not later.is_cancelled)
  is_gone = entry.to is some(id)
    and @kg_on(id) < entry.kg
    and not @entries[at + 1..].any(later => later.is_count() and later.to == id)
  expect status == if not entry.is_cancelled and (is_settled or is_gone) { 409 } else { 204 }
  if status == 409 or entry.is_cancelled { return }
  @entries[at].is_cancelled = true
  for id in entry.piles() {
    for later in at + 1..@entries.size {
      if @entries[later].counts_empty(id) { break }
      if @entries[later].from == id { @entries[later].carried.add_all(@shown[at][id]) }
    }

    if not @is_counted_empty(id, at) { @faces[id].add_all(@shown[at][id]) }
    @note_faces(id)
  }
}

// Takes the action on the server too, and expects it to be accepted exactly if it's valid.
fn PlainLedger.act(edit self, crew: Crew, action: Action) {
  match action {
    :crush(face, pile) => {
      id = added(crew.crush(face, [(pile, 2)]))
      @enter(Entry { path: "/runs/{id}", to: pile, kg: 2, faces: Set.of([Int(face)]) })
    }
    :recrush(amount) => {
      kg = @kg_for(oversize, amount)
      reply = crew.recrush([(aggregate, kg)])
      if kg > @kg_on(oversize) {
        expect reply.status() == 409
      } else {
        @enter(Entry { path: "/runs/{added(reply)}", from: oversize, to: aggregate, kg })
      }
    }
    :sell(pile, amount) => @sell(crew, pile, amount, false)
    :sell_to_order(pile, amount) => @sell(crew, pile, amount, true)
    :change_order(id, is_for_concrete, weight) => @change_order(id, is_for_concrete, weight)
    :haul(pile, amount) => @haul(crew, pile, amount)
    :count(pile, kg, face) => {
      named: List<Int> = if face is some(id) { [id] } else { [] }
      is_valid = kg <= @kg_on(pile) or face is not none
      expect count(pile, kg, named).status() == if is_valid { 204 } else { 400 }
      if is_valid {
        @enter(Entry { path: "", to: pile, kg, faces: Set.of(named) })
      }
    }
    :cancel(choice) => {
      // It's one of the last few, since older ones are often settled.
      at = @entries.size - 1 - Int(choice % 5)
      if at >= 0 and not @entries[at].is_count() { @cancel(crew, at) }
    }
    :classify(face, is_approved) => {
      crew.classify(face, "hard", if is_approved { ["concrete"] } else { [] })
      if is_approved { @approved.add(face) } else { @approved.swap_remove(face) }
    }
  }
}

fn PlainLedger.expect_piles(self) {
  listed = manager().get("/piles")
  for id, real in replayed(@entries) {
    faces = @faces[id]
    expect listed.int_at("items.{id - 1}.kg") == real.kg and faces.has_all(real.faces)
    expect listed.json_at("items.{id - 1}.face_ids") == json.encode(faces.keys().sorted())
    is_approved = not faces.is_empty() and @approved.has_all(faces)
    expect listed.json_at("items.{id - 1}.approved_for")
      == if is_approved { `["concrete"]` } else { "[]" }
  }
}

fn PlainLedger.expect_doubts(self) {
  listed = listed_sales("").filter(sale => sale.1).map(sale => "/sales/{sale.0}")
  for at, entry in @entries {
    is_wanted_now = entry.is_ordered and entry.from is some(id) and @orders[id].is_for_concrete
    is_promised = (entry.is_for_concrete or is_wanted_now) and not entry.is_cancelled
    expect listed.has(entry.path) == (is_promised and not @approved.has_all(entry.carried))

    // This is the harm: what was really on its pile isn't approved, and nobody is told.
    if is_promised and entry.from is some(pile) and not listed.has(entry.path) {
      expect @approved.has_all(replayed(@entries[..at])[pile].faces)
    }
  }
}

fn PlainLedger.expect_totals(self) {
  real = @entries.filter(entry => not entry.is_cancelled)
  made = manager().get("/production")
  expect made.int_at("quarried_kg")
    == real.filter(entry => entry.from is none and not entry.is_count()).sum(entry => entry.kg)
  expect made.int_at("recrushed_kg")
    == real.filter(entry => entry.is_recrush()).sum(entry => entry.kg)
  hauled = List.filled_by(made.int_at("hauled.size"), at => made.int_at("hauled.{at}.kg"))
  expect hauled.sum() == @hauled_kg() and kg_at(pit) == @hauled_kg()
  listed = manager().get("/orders")
  for id, order in @orders {
    expect listed.int_at("items.{id - 1}.sold_kg") == @sold_kg(id)
    expect listed.int_at("items.{id - 1}.kg") == order.kg and @sold_kg(id) <= order.kg
    expect listed.json_at("items.{id - 1}").contains("concrete") == order.is_for_concrete
  }
}

test "any mix of runs, sales, hauls, counts, changes and cancellations agrees with a plain ledger" (
  actions: [Action; 48],
) {
  set_time_limit(5m)
  with_server(() => {
    crew = open_quarry()
    _ = add_face("East", 3)
    for product in [oversize, aggregate] { _ = add_order(product, plenty_kg, "concrete") }
    _ = added(post_dump("Pit", 2, [oversize, aggregate], small_permit_kg))
    var plain = PlainLedger {}
    for action in actions {
      plain.act(crew, action)
      plain.expect_piles()
      plain.expect_doubts()
    }

    plain.expect_totals()
  })
}
