// Takes back the movements of a run, a sale or a haul that was recorded by mistake.
import error
import sql { Row }
import server/db { Tx }
import ./access { Books }
import ./carried
import ./ledger { Movement }
import ./quarry/yard { Yard }

data Mistake is Row { id: Int, movement: Movement }

// What has become of a pile since a mistake.
type Since =
  // It gets its weight and its faces back.
  | uncounted
  // The count has put its weight right, so it only gets its faces back.
  | counted
  // It was found empty, so it gets nothing back, and the mistake's reach ends at that count.
  | counted_empty(count_id: Int)

// `entry` picks out the movements of one record.
pub fn cancel(edit tx: Tx, books: Books, entry: sql.Fragment<Movement>) {
  // What was taken is put back first, since a run may have tipped on the pile that fed it.
  mistakes = tx.all<Mistake>("select * from {books.movements} where {entry} order by change_kg")
  last_id = mistakes.map(mistake => mistake.id).max() else return
  pile_ids = mistakes.map(mistake => mistake.movement.pile_id)

  // A later run has passed the mistake on to other piles, but a count has put its own pile right.
  later = feeds_and_counts_after(edit tx, last_id, pile_ids)
  if later.any(found => found.kind is :feed) {
    fail error.conflict("A pile has been crushed again since then.", code: "settled")
  }

  counted_piles = later.map(found => found.pile_id)
  var site = ledger.yard_with(edit tx, pile_ids)
  for mistake in mistakes {
    since = mistake.pile_since(edit tx, counted_piles)
    reach = mistake.reach(since)
    moved_faces = mistake.movement.face_ids.union(faces_moved(edit tx, reach))
    restore(edit site, mistake.movement, since, moved_faces) catch why { fail ledger.refuse(why) }
    held_faces = faces_held(site, mistake.movement, since, moved_faces)
    carried.add_traces(edit tx, books, reach, held_faces)
  }

  tx.execute("""
    update {books.movements} set is_cancelled = true, is_absorbed = (pile_id = any({counted_piles}))
    where {entry}
    """)
  ledger.save_stocks(edit tx, books, site)
}

data Later is Row { pile_id: Int, kind: ledger.Kind }

fn feeds_and_counts_after(edit tx: Tx, movement_id: Int, pile_ids: [Int]) -> List<Later> {
  tx.all<Later>("""
    select distinct pile_id, kind from {access.movements()}
    where pile_id = any({pile_ids}) and id > {movement_id} and kind in ('count', 'feed')
      and not is_cancelled
    """)
}

fn Mistake.pile_since(self, edit tx: Tx, counted_piles: [Int]) -> Since {
  if not counted_piles.has(@movement.pile_id) { return :uncounted }

  // A count's movement has only the change, but the pile's sum up to there never alters once it's
  // been made.
  first_empty = tx.one<Int>("""
    select id from (
      select id, kind, sum(change_kg) over (order by id) as left_kg from {access.movements()}
      where pile_id = {@movement.pile_id} and (not is_cancelled or is_absorbed)
    ) history
    where id > {@id} and kind = 'count' and left_kg = 0
    order by id limit 1
    """)
  if first_empty is some(count_id) { :counted_empty(count_id) } else { :counted }
}

// The later movements on its pile that a mistake casts doubt on.
fn Mistake.reach(self, since: Since) -> sql.Fragment<Movement> {
  match since {
    :uncounted | :counted => "pile_id = {@movement.pile_id} and id > {@id}"
    :counted_empty(count_id) => "pile_id = {@movement.pile_id} and id > {@id} and id < {count_id}"
  }
}

fn faces_moved(edit tx: Tx, among: sql.Fragment<Movement>) -> Set<Int> {
  Set.of(tx.all<Int>("""
    select distinct face_id from {access.movements()}, unnest(movement.face_ids) face_id
    where {among}
    """))
}

// The pile may not have been empty when the books said that it was. So it may still have any of the
// `moved_faces`, which are those of all the stone that has come or gone from the mistake on.
fn restore(edit site: Yard, mistaken: Movement, since: Since, moved_faces: Set<Int>) {
  match since {
    :uncounted => site.undo(mistaken.pile_id, mistaken.change_kg, moved_faces)
    :counted => site.give_back(mistaken.pile_id, moved_faces)
    :counted_empty(_) => {}
  }
}

// All that the pile has held within the mistake's reach. Once it's been restored, it has those,
// including any that haven't moved in that time.
fn faces_held(restored: Yard, mistaken: Movement, since: Since, moved_faces: Set<Int>) -> Set<Int> {
  match since {
    :uncounted | :counted => restored.piles[mistaken.pile_id].stock.faces
    :counted_empty(_) => moved_faces
  }
}
