// Adds up the runs that have been recorded.
import sql { Row }
import server/db { Tx }
import ./access { Runs }
import ./quarry/balance { Balance, Tally }

data Group is Row { setting_id: Int, is_recrush: Bool, rock: Text? }
data Grouped is Row { id: Int, group: Group, fed_kg: Size, waste_kg: Size }
data Fed is Row { group: Group, runs: Size, fed_kg: Size, waste_kg: Size }
data Made is Row { group: Group, product_id: Int, kg: Size }

// Runs are grouped by their faces' present rock, so the quotas limit how many totals there are.
pub fn tallies(edit tx: Tx, recorded: sql.Rows<Runs>) -> List<Tally> {
  // `offset 0` has Postgres find each run's rock once, and not again for each of its movements.
  runs: sql.Rows<Grouped> = """
    select id, setting_id, from_pile_id is not null as is_recrush, fed_kg, waste_kg, (
      select min(rock) from {access.faces()} where face.id = any(run.face_ids)
      having count(rock) = count(*) and min(rock) = max(rock)
    ) as rock
    from {recorded.where("not is_cancelled")} offset 0
    """
  fed = tx.all<Fed>("""
    select setting_id, is_recrush, rock, count(*) as runs,
      sum(fed_kg)::bigint as fed_kg, sum(waste_kg)::bigint as waste_kg
    from {runs} run group by 1, 2, 3 order by 1, 2, 3
    """)
  made = tx.all<Made>("""
    select run.setting_id, run.is_recrush, run.rock,
      pile.product_id, sum(movement.change_kg)::bigint as kg
    from {runs} run
    join {access.movements()} on movement.run_id = run.id and movement.kind = 'output'
    join {access.piles()} on pile.id = movement.pile_id
    group by 1, 2, 3, 4 order by 4
    """)

  var outputs = Map<Group, Map<Int, Size>>()
  for each_made in made {
    outputs.get_or_insert(each_made.group, Map())[each_made.product_id] = each_made.kg
  }

  fed.map(total => Tally {
    setting: total.group.setting_id,
    is_recrush: total.group.is_recrush,
    rock: total.group.rock,
    runs: total.runs,
    // A run may have made nothing but waste.
    weights: Balance.of(total.fed_kg, copy outputs.get(total.group) else Map(), total.waste_kg)
      else panic("the database balances every run"),
  })
}
