// What the database refuses by itself. These send statements that no route would.
import sql
import /src/main { with_server }
import /src/quarry/samples { aggregate, chips, dust, hard, soft }
import /src/quarry/yard { oversize }
import ./crew { Crew, add_order, added, count, field, is_refused, open_quarry, pit, with_dumps }

with main

// ## Totals

test "the database refuses a pile that disagrees with its movements" {
  with_server(() => {
    _ = open_quarry()
    _ = count(chips, 500, [hard])
    expect not is_refused("update pile set kg = 500 where name = 'chips'")
    expect is_refused("update pile set kg = 501 where name = 'chips'")
  })
}

test "the database refuses a run that doesn't balance" {
  with_server(() => {
    _ = added(open_quarry().crush(hard, [(oversize, 90)], 10))
    expect is_refused("update run set waste_kg = 11")
    expect is_refused("update run set face_id = null, from_pile_id = 1")
  })
}

test "the database refuses a dump that's over its permit, or a haul that differs from its books" {
  with_dumps(crew => {
    _ = count(dust, 100, [hard])
    _ = added(crew.haul(dust, pit, 60))
    expect not is_refused("update dump set permit_kg = 60")
    expect is_refused("update dump set permit_kg = 59")
    expect is_refused("update dump set kg = 0")
    expect is_refused("update haul set dump_id = {field}")
    expect is_refused("update haul set pile_id = {chips}")
    expect is_refused("with freed as (update dump set kg = 0) update haul set is_cancelled = true")
  })
}

// ## Faces and cancellations

// The aggregate has 100 kg from the hard face, and so have the chips and the oversize, mixed with
// some from the soft one. Orders 1 and 2 want aggregate and chips for concrete.
fn with_mixed_piles(scene: fn(Crew)) {
  with_server(() => {
    crew = open_quarry()
    _ = added(crew.crush(hard, [(aggregate, 100), (chips, 50), (oversize, 50)]))
    _ = added(crew.crush(soft, [(chips, 50), (oversize, 50)]))
    for product in [aggregate, chips] { _ = add_order(product, 100, "concrete") }
    scene(crew)
  })
}

// A sale as a route with a bug might save it. The movement has `sold`, and the pile keeps `left`.
fn forged_sale(
  pile: Int,
  kg: Int,
  order: Int?,
  sold: [Int],
  left: [Int],
  quality: Text? = "concrete",
) -> sql.Statement {
  """
    with saved as (
        insert into sale (pile_id, order_id, kg, quality)
        values ({pile}, {order}, {kg}, {quality}) returning id),
      charged as (update customer_order set sold_kg = sold_kg + {kg} where id = {order}),
      taken as (update pile set kg = kg - {kg}, face_ids = {left}::int8[] where id = {pile})
    insert into movement (pile_id, kind, change_kg, face_ids, sale_id)
    select {pile}, 'sale', {-kg}, {sold}::int8[], id from saved
    """
}

test "the database refuses a sale that doesn't suit its order, or that hides a face" {
  with_mixed_piles(_ => {
    both: List<Int> = [hard, soft]
    expect is_refused(forged_sale(chips, 10, 2, both, both))
    expect is_refused(forged_sale(aggregate, 10, 2, [hard], [hard]))
    expect is_refused(forged_sale(chips, 10, 2, [hard], both))
    expect is_refused(forged_sale(chips, 100, 2, [hard], []))
    expect is_refused(forged_sale(chips, 10, none, both, [hard], quality: none))
    expect is_refused(forged_sale(aggregate, 10, 1, [hard], [hard], quality: none))

    expect not is_refused(forged_sale(aggregate, 10, 1, [hard], [hard]))
    expect not is_refused(forged_sale(chips, 100, none, both, [], quality: none))
  })
}

// Crushes 10 kg of oversize into dust. Each list has the faces that one of its rows is given.
fn forged_recrush(feed: [Int], run: [Int], output: [Int], pile: [Int]) -> sql.Statement {
  """
    with saved as (
        insert into run (setting_id, from_pile_id, face_ids, fed_kg, waste_kg)
        values (1, {oversize}, {run}::int8[], 10, 0) returning id),
      taken as (update pile set kg = kg - 10 where id = {oversize}),
      tipped as (update pile set kg = kg + 10, face_ids = {pile}::int8[] where id = {dust})
    insert into movement (pile_id, kind, change_kg, face_ids, run_id)
    select {oversize}, 'feed', -10, {feed}::int8[], id from saved
    union all select {dust}, 'output', 10, {output}::int8[], id from saved
    """
}

test "the database refuses a run that loses a face at any point on the way to its pile" {
  with_mixed_piles(_ => {
    both: List<Int> = [hard, soft]
    expect is_refused(forged_recrush([hard], [hard], [hard], [hard]))
    expect is_refused(forged_recrush(both, [hard], [hard], [hard]))
    expect is_refused(forged_recrush(both, both, [hard], [hard]))
    expect is_refused(forged_recrush(both, both, both, [hard]))
    expect not is_refused(forged_recrush(both, both, both, both))

    expect is_refused("update run set face_id = {hard} where face_id = {soft}")
    expect is_refused("update run set from_pile_id = {chips} where from_pile_id = {oversize}")
  })
}

fn forged_count(pile: Int, extra_kg: Int, named: [Int], left: [Int]) -> sql.Statement {
  """
    with counted as (update pile set kg = kg + {extra_kg}, face_ids = {left}::int8[] where id = {pile})
    insert into movement (pile_id, kind, change_kg, face_ids)
    values ({pile}, 'count', {extra_kg}, {named}::int8[])
    """
}

test "the database refuses a count that cleans a pile, or finds stone from nowhere" {
  with_mixed_piles(_ => {
    expect is_refused(forged_count(chips, -1, [hard], [hard]))
    expect is_refused(forged_count(aggregate, 1, [], [hard]))
    expect is_refused(forged_count(aggregate, 1, [soft], [hard]))
    expect not is_refused(forged_count(aggregate, 1, [soft], [hard, soft]))
    expect not is_refused(forged_count(chips, -100, [], []))
  })
}

// Cancels the first sale, which was of 60 kg of aggregate.
fn forged_cancelling(left: [Int], is_absorbed: Bool = false) -> sql.Statement {
  returned_kg = if is_absorbed { 0 } else { 60 }
  """
    with sold as (update sale set is_cancelled = true where id = 1),
      moved as (update movement set is_cancelled = true, is_absorbed = {is_absorbed} where sale_id = 1)
    update pile set kg = kg + {returned_kg}, face_ids = {left}::int8[] where id = {aggregate}
    """
}

test "the database refuses a cancellation that's half done, or that forgets a face" {
  with_mixed_piles(crew => {
    _ = added(crew.sell(aggregate, 60))
    _ = added(crew.crush(soft, [(aggregate, 50)]))
    _ = added(crew.sell(aggregate, 90))
    expect is_refused("update run set is_cancelled = true where id = 1")
    expect is_refused("update sale set is_cancelled = true where id = 1")
    expect is_refused("update sale set kg = 61 where id = 1")
    expect is_refused("update sale set pile_id = {chips} where id = 1")
    expect is_refused(forged_cancelling([hard]))
    expect not is_refused(forged_cancelling([hard, soft]))
  })
}

test "the database refuses a cancellation that changes a counted pile, or spares an uncounted one" {
  with_mixed_piles(crew => {
    _ = added(crew.sell(aggregate, 60))
    _ = added(crew.crush(soft, [(aggregate, 50)]))
    _ = added(crew.sell(aggregate, 90))
    expect is_refused(forged_cancelling([hard, soft], true))

    _ = count(aggregate, 5, [hard])
    expect is_refused(forged_cancelling([hard, soft]))
    expect is_refused(forged_cancelling([hard], true))
    expect not is_refused(forged_cancelling([hard, soft], true))
  })
}
