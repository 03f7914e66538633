// Operators record the crusher's runs.
import error
import json { Json }
import sql { Row }
import server/db { Page, Tx }
import server/http { Created, SignedIn }
import server/row
import server/verbs { Verbs }
import ./access { Operator }
import ./api { Added, Kg, KgOrZero, Paging, PileKg }
import ./cancelling
import ./ledger { Movement }
import ./quarry/balance { Balance }
import ./quarry/yard { Refusal, Source }

pub fn add_routes(edit router: http.Router<Text>) {
  router.read("GET /runs", list_runs)
  router.change("POST /runs", record_run)
  router.change("POST /runs/:id/cancel", cancel_run)
}

data ShownRun is Json, Row {
  id: Int,
  setting_id: Int,
  face_id: Int?,
  from_pile_id: Int?,
  fed_kg: Int,
  outputs: json.AsText<List<PileKg>>,
  waste_kg: Int,
  recorded_at: Moment,
  is_cancelled: Bool,
}

fn list_runs(_: SignedIn<Text>, paging: Paging) -> Page<ShownRun> {
  rows: sql.Rows<ShownRun> = """
    select run.*, coalesce((
      select jsonb_agg(jsonb_build_object('pile_id', pile_id, 'kg', change_kg) order by movement.id)
      from {access.movements()} where movement.run_id = run.id and kind = 'output'
    ), '[]') as outputs
    from {access.runs()}
    """
  db.page<ShownRun>(rows, "id desc", paging.page())
}

data Output is Json { pile_id: Int, kg: KgOrZero }

data NewRun is Json {
  setting_id: Int,
  face_id: Int? = none,
  from_pile_id: Int? = none,
  fed_kg: Kg,
  outputs: List<Output>,
  waste_kg: KgOrZero,
}

fn NewRun.source(self) -> Source {
  match (@face_id, @from_pile_id) {
    (some(face), none) => :face(face)
    (none, some(pile)) => :pile(pile)
    else => fail error.bad_request("Give either face_id or from_pile_id.", code: "one_source")
  }
}

fn NewRun.weights(self) -> Balance {
  // A run is accepted exactly if the weights that were sent add up.
  claim succeeds == (@fed_kg == @outputs.sum(output => output.kg) + @waste_kg)
  claim if succeeds { result.fed_kg == @fed_kg and result.waste_kg == @waste_kg }
  claim every pile: Int {
    if succeeds {
      result.kg_of(pile)
        == @outputs.sum(output => if output.pile_id == pile { output.kg } else { 0 })
    }
  }

  var out_kg = Map<Int, Size>()
  for at, output in @outputs {
    invariant out_kg.values().sum() == @outputs[..at].sum(done => done.kg)
    invariant every pile: Int {
      (out_kg.get(pile) else 0)
        == @outputs[..at].sum(done => if done.pile_id == pile { done.kg } else { 0 })
    }

    out_kg.get_or_insert(output.pile_id, 0) += output.kg
  }

  Balance.of(@fed_kg, out_kg, @waste_kg)
    else fail error.bad_request("The outputs and waste don't add up to fed_kg.", code: "unbalanced")
}

fn record_run(operator: Operator, edit tx: Tx, new: NewRun) -> Created<Added> {
  (source, weights) = (new.source(), new.weights())
  if tx.find<Added>(access.settings(), new.setting_id) is none {
    fail error.bad_request("There's no such setting.", code: "no_such_setting")
  }

  var pile_ids = weights.out_kg.keys()
  if source is :pile(id) { pile_ids.push(id) }
  var site = ledger.yard_with(edit tx, pile_ids)
  face_ids = site.origin(source) catch Refusal(why) { fail ledger.refuse(why) }
  site.crush(source, weights) catch Refusal(why) { fail ledger.refuse(why) }

  run = row.required(tx.execute_one<Added>("""
    insert into {access.runs_to_record(operator)}
      (setting_id, face_id, from_pile_id, face_ids, fed_kg, waste_kg)
    values ({new.setting_id}, {new.face_id}, {new.from_pile_id}, {face_ids.keys().sorted()}::int8[],
      {weights.fed_kg}, {weights.waste_kg})
    returning id
    """))

  var movements = List<Movement>()
  if source is :pile(pile_id) {
    change_kg = -weights.fed_kg
    movements.push(Movement { pile_id, kind: :feed, change_kg, face_ids, run_id: run.id })
  }

  for pile_id, change_kg in weights.out_kg {
    if change_kg == 0 { continue }
    movements.push(Movement { pile_id, kind: :output, change_kg, face_ids, run_id: run.id })
  }

  ledger.save(edit tx, access.books_for_runs(operator), site, movements)
  Created(run)
}

// A cancelled run stays in the list, but no longer counts toward piles, yields or production.
fn cancel_run(operator: Operator, edit tx: Tx, id: Int) {
  runs = access.runs_to_record(operator)
  if error.found(tx.one<Bool>("select is_cancelled from {runs} where id = {id}")) { return }
  tx.must_change("update {runs} set is_cancelled = true where id = {id}")
  cancelling.cancel(edit tx, access.books_for_runs(operator), "run_id = {id}")
}
