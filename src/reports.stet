// What the recorded runs and hauls add up to.
import error
import json { Json }
import sql { Row }
import time { Date }
import server/db { Tx }
import server/http { SignedIn }
import server/verbs { Verbs }
import ./api { Items, ProductKg }
import ./history
import ./quarry/balance { Balance }
import ./quarry/production
import ./quarry/yard { Money }
import ./quarry/yields { Combination, Yields }
import ./access

pub fn add_routes(edit router: http.Router<Text>) {
  router.query("GET /production", show_production)
  router.query("GET /yields", list_yields)
}

// ## Production

// Both days are included, in UTC.
data Period is http.Query { from: Date? = none, to: Date? = none }

data ShownProduction is Json {
  quarried_kg: Int,
  recrushed_kg: Int,
  products: List<ProductKg>,
  waste_kg: Int,
  hauled: List<ProductKg>,
  haul_cost: Money,
}

fn Period.covering<T: sql.Named>(self, take rows: sql.Rows<T>) -> sql.Rows<T> {
  if @from is some(day) {
    rows = rows.where("(recorded_at at time zone 'UTC')::date >= {day}")
  }

  if @to is some(day) {
    rows = rows.where("(recorded_at at time zone 'UTC')::date <= {day}")
  }

  rows
}

data Hauled is Row { product_id: Int, kg: Int, cost: Money }

fn hauled_in(edit tx: Tx, period: Period) -> List<Hauled> {
  tx.all<Hauled>("""
    select pile.product_id, sum(haul.kg)::bigint as kg, sum(haul.cost) as cost
    from {period.covering(access.hauls()).where("not is_cancelled")}
    join {access.piles()} on pile.id = haul.pile_id
    group by 1
    """)
}

fn show_production(_: SignedIn<Text>, edit tx: Tx, period: Period) -> ShownProduction {
  if period.from is some(first) and period.to is some(last) and first > last {
    fail error.bad_request("The period ends before it begins.")
  }

  made = production.of(history.tallies(edit tx, period.covering(access.runs())))
  hauled = hauled_in(edit tx, period)
  ShownProduction {
    quarried_kg: made.quarried_kg,
    recrushed_kg: made.recrushed_kg,
    products: api.by_product(made.made_kg.map((product, kg) => (product, kg))),
    waste_kg: made.waste_kg,
    hauled: api.by_product(hauled.map(total => (total.product_id, total.kg))),
    haul_cost: hauled.sum(total => total.cost),
  }
}

// ## Yields

data ShownTonne is Json { products: List<ProductKg>, waste_kg: Int }

fn show_tonne(tonne: Balance) -> ShownTonne {
  products = api.by_product(tonne.out_kg.map((product, kg) => (product, Int(kg))))
  ShownTonne { products, waste_kg: tonne.waste_kg }
}

data ShownYield is Json {
  rock: Text?,
  setting_id: Int,
  is_recrush: Bool,
  runs: Int,
  fed_kg: Int,
  per_tonne: ShownTonne,
  per_tonne_with_recrush: ShownTonne?,
}

// What a tonne of fresh rock comes to, once its oversize has gone through the same setting until
// none is left.
fn with_recrush(known: Yields, combination: Combination) -> Balance? {
  if combination.is_recrush { return none }
  fresh = try known.fresh(try combination.rock, combination.setting)
  again = try known.again(combination.rock, combination.setting)
  (try yields.closed_circuit(fresh, again)).made.per_tonne()
}

fn list_yields(_: SignedIn<Text>, edit tx: Tx) -> Items<ShownYield> {
  known = yields.learn(history.tallies(edit tx, access.runs()))
  Items {
    items: known.learned.map((combination, learned) => ShownYield {
      rock: combination.rock,
      setting_id: combination.setting,
      is_recrush: combination.is_recrush,
      runs: learned.runs,
      fed_kg: learned.fed_kg,
      per_tonne: show_tonne(learned.tonne),
      per_tonne_with_recrush: with_recrush(known, combination).map(tonne => show_tonne(tonne)),
    }),
  }
}
