// Which faces a load may have carried: those that were on its pile when it left, and any that a
// cancellation has traced to it since. The database's rule "new_quality_suits_its_sales" works that
// out for itself, as a check on this.
import sql { Row }
import server/db { Tx }
import ./access { Books }
import ./ledger { Movement }

// A sale, and the faces that it may have carried. `quality` is the one that it left for.
pub data Load is Row {
  id: Int,
  pile_id: Int,
  order_id: Int?,
  kg: Int,
  quality: Text?,
  recorded_at: Moment,
  is_cancelled: Bool,
  face_ids: List<Int>,
}

// Most sales have no trace.
pub fn loads() -> sql.Rows<Load> {
  """
    select sale.*, movement.face_ids || coalesce(trace.face_ids, array[]::bigint[]) as face_ids
    from {access.sales()}
    join {access.movements()} on movement.sale_id = sale.id
    left join {access.traces()} on trace.sale_id = sale.id
    """
}

// Notes that each sale among these movements may have carried any of these faces.
pub fn add_traces(edit tx: Tx, books: Books, among: sql.Fragment<Movement>, faces: Set<Int>) {
  face_ids = faces.keys().sorted()
  tx.execute("""
    insert into {books.traces} (sale_id, face_ids)
    select sale_id, {face_ids}::int8[] from {access.movements()}
    where {among} and kind = 'sale' and not face_ids @> {face_ids}::int8[]
    on conflict (sale_id) do update
    set face_ids = array(select distinct unnest(trace.face_ids || excluded.face_ids))
    """)
}
