// Who is calling, and which tables they may change. Everyone who is signed in works for the one
// quarry and may read its records. A statement that writes takes its table from a function here,
// which asks for the role that may.

import error
import json { Json }
import keys
import sql { Row }
import server/auth
import server/http { SignedIn }
import server/tables
import server/verbs { NoDatabase }

// ## Callers

// The roles aren't ranks. A manager can't approve a face, for one.
pub type Role = operator | scale_house | geologist | manager
pub Role is Json
pub Role is Row

// The first migration adds this account, which is a manager's.
pub const admin_id = 1

data TokenOwner is Row { id: Int, role: Role }

// The admin's token is a setting. Every other is stored, as its hash.
pub fn sign_in(request: http.SignInRequest, admin_token: keys.Key) -> auth.SignIn<Text> {
  proof = auth.verify_key("ADMIN_TOKEN", request.bearer(), admin_token) catch e {
    return auth.key_unavailable(e)
  }

  if proof is not none {
    return auth.by_proof_lookup(proof, _ => :found("{admin_id}", Int(Role.manager)))
  }

  auth.by_hash(request.bearer(), hash => {
    owner = Accounts.whole().find_by_token<TokenOwner>("token_hash", hash) else return :unknown
    :found("{owner.id}", Int(owner.role))
  })
}

fn require_role(caller: SignedIn<Text>, allowed: [Role]) {
  if not allowed.any(role => Int(role) == caller.role) { fail error.forbidden() }
}

pub check Manager {}

pub Manager is verbs.Caller<Text> {
  checks = ["manager"]
  fn admit(take by: SignedIn<Text>, _given: (), edit _tx: NoDatabase) -> Manager {
    claim succeeds == ((old by).role == Int(Role.manager))

    require_role(by, [:manager])
    Manager {}
  }
}

pub check Geologist {}

pub Geologist is verbs.Caller<Text> {
  checks = ["geologist"]
  fn admit(take by: SignedIn<Text>, _given: (), edit _tx: NoDatabase) -> Geologist {
    claim succeeds == ((old by).role == Int(Role.geologist))

    require_role(by, [:geologist])
    Geologist {}
  }
}

pub check Operator {}

pub Operator is verbs.Caller<Text> {
  checks = ["operator"]
  fn admit(take by: SignedIn<Text>, _given: (), edit _tx: NoDatabase) -> Operator {
    claim succeeds == ((old by).role == Int(Role.operator))

    require_role(by, [:operator])
    Operator {}
  }
}

pub check ScaleHouse {}

pub ScaleHouse is verbs.Caller<Text> {
  checks = ["scale_house"]
  fn admit(take by: SignedIn<Text>, _given: (), edit _tx: NoDatabase) -> ScaleHouse {
    claim succeeds == ((old by).role == Int(Role.scale_house))

    require_role(by, [:scale_house])
    ScaleHouse {}
  }
}

// ## Tables

pub type Editable<T> = sql.Writable<T, sql.Everyone>

pub type Accounts {}
Accounts is tables.Shared { name = "account" }

pub fn accounts(_: Manager) -> Editable<Accounts> { Accounts.rows() }

pub type Faces {}
Faces is tables.Shared { name = "face" }

pub fn faces() -> sql.Rows<Faces> { Faces.rows().read_only() }
pub fn faces_to_manage(_: Manager) -> Editable<Faces> { Faces.rows() }
pub fn faces_to_classify(_: Geologist) -> Editable<Faces> { Faces.rows() }

pub type Products {}
Products is tables.Shared { name = "product" }

pub fn products() -> sql.Rows<Products> { Products.rows().read_only() }
pub fn products_to_manage(_: Manager) -> Editable<Products> { Products.rows() }

pub type Settings {}
Settings is tables.Shared { name = "setting" }

pub fn settings() -> sql.Rows<Settings> { Settings.rows().read_only() }
pub fn settings_to_manage(_: Manager) -> Editable<Settings> { Settings.rows() }

pub type Piles {}

Piles is tables.Shared {
  name = "pile"
  fixed = ["product_id"]
}

pub type Movements {}

// What has been recorded can be cancelled, but not rewritten. So can runs, sales and hauls.
Movements is tables.Shared {
  name = "movement"
  fixed = ["pile_id", "kind", "change_kg", "face_ids", "run_id", "sale_id", "haul_id"]
}

pub type Traces {}

Traces is tables.Shared {
  name = "trace"
  fixed = ["sale_id"]
}

pub fn piles() -> sql.Rows<Piles> { Piles.rows().read_only() }
pub fn piles_to_manage(_: Manager) -> Editable<Piles> { Piles.rows() }
pub fn movements() -> sql.Rows<Movements> { Movements.rows().read_only() }
pub fn traces() -> sql.Rows<Traces> { Traces.rows().read_only() }

// The tables that change whenever stone moves.
pub data Books { piles: Editable<Piles>, movements: Editable<Movements>, traces: Editable<Traces> }

fn books() -> Books {
  Books { piles: Piles.rows(), movements: Movements.rows(), traces: Traces.rows() }
}

pub fn books_for_counts(_: Manager) -> Books { books() }
pub fn books_for_runs(_: Operator) -> Books { books() }
pub fn books_for_sales(_: ScaleHouse) -> Books { books() }
pub fn books_for_hauls(_: ScaleHouse) -> Books { books() }

pub type Runs {}

Runs is tables.Shared {
  name = "run"
  fixed = ["setting_id", "face_id", "from_pile_id", "face_ids", "fed_kg", "waste_kg"]
}

pub fn runs() -> sql.Rows<Runs> { Runs.rows().read_only() }
pub fn runs_to_record(_: Operator) -> Editable<Runs> { Runs.rows() }

pub type Orders {}

// A sale's product is only checked against its order's once, so that can't change.
Orders is tables.Shared {
  name = "customer_order"
  fixed = ["product_id"]
}

pub fn orders() -> sql.Rows<Orders> { Orders.rows().read_only() }
pub fn orders_to_manage(_: Manager) -> Editable<Orders> { Orders.rows() }
pub fn orders_to_fill(_: ScaleHouse) -> Editable<Orders> { Orders.rows() }

pub type Sales {}

Sales is tables.Shared {
  name = "sale"
  fixed = ["pile_id", "order_id", "kg", "quality"]
}

pub fn sales() -> sql.Rows<Sales> { Sales.rows().read_only() }
pub fn sales_to_record(_: ScaleHouse) -> Editable<Sales> { Sales.rows() }

pub type Dumps {}
Dumps is tables.Shared { name = "dump" }

pub fn dumps() -> sql.Rows<Dumps> { Dumps.rows().read_only() }
pub fn dumps_to_manage(_: Manager) -> Editable<Dumps> { Dumps.rows() }
pub fn dumps_to_fill(_: ScaleHouse) -> Editable<Dumps> { Dumps.rows() }

pub type Hauls {}

Hauls is tables.Shared {
  name = "haul"
  fixed = ["pile_id", "dump_id", "kg", "cost"]
}

pub fn hauls() -> sql.Rows<Hauls> { Hauls.rows().read_only() }
pub fn hauls_to_record(_: ScaleHouse) -> Editable<Hauls> { Hauls.rows() }
