// A manager adds the quarry's faces, and the geologist classifies them.
import error
import json { Json }
import sql { Row }
import server/db { Page, Tx }
import server/http { Created, SignedIn }
import server/row
import server/verbs { Verbs }
import ./access { Geologist, Manager }
import ./api { Added, Name, Paging, Qualities, Tag }
import ./quarry/yard { Price }

pub fn add_routes(edit router: http.Router<Text>) {
  router.read("GET /faces", list_faces)
  router.change("POST /faces", add_face)
  router.change("PATCH /faces/:id", change_face)
  router.change("PUT /faces/:id/classification", classify)
}

const max_faces = 200

// The cost is that of getting a tonne to the crusher. A plan only digs at a face that's open.
data Details is Json, Row { name: Name, cost_per_tonne: Price, is_open: Bool = true }
data Stored is Row { id: Int, details: Details }

data Shown is Row {
  id: Int,
  name: Text,
  cost_per_tonne: Price,
  is_open: Bool,
  rock: Text?,
  qualities: List<Text>,
}

Shown is Json { writes_null = true }

fn list_faces(_: SignedIn<Text>, paging: Paging) -> Page<Shown> {
  db.page<Shown>(access.faces(), "id", paging.page())
}

fn add_face(manager: Manager, edit tx: Tx, new: Details) -> Created<Added> {
  api.check_quota(row.required(tx.one<Int>("select count(*) from {access.faces()}")), max_faces)
  Created(row.required(tx.execute_one<Added>("""
    insert into {access.faces_to_manage(manager)} (name, cost_per_tonne, is_open)
    values ({new.name}, {new.cost_per_tonne}, {new.is_open}) returning id
    """)))
}

fn change_face(manager: Manager, edit tx: Tx, id: Int, patch: http.Patch<Details>) {
  faces = access.faces_to_manage(manager)
  before = error.found(tx.find<Stored>(faces, id))
  tx.save(faces, before, Stored { id, details: patch.applied_to(before.details) })
}

data Classification is Json { rock: Tag, qualities: Qualities }

fn classify(geologist: Geologist, edit tx: Tx, id: Int, found: Classification) {
  tx.must_change("""
    update {access.faces_to_classify(geologist)}
    set rock = {found.rock}, qualities = {found.qualities}::text[] where id = {id}
    """)
}
