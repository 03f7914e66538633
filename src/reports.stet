// What the recorded runs add up to.
import error
import json { Json }
import time { Date }
import server/db { Tx }
import server/http { SignedIn }
import server/verbs { Verbs }
import ./api { ProductKg }
import ./history
import ./quarry/production
import ./access

pub fn add_routes(edit router: http.Router<Text>) {
  router.query("GET /production", show_production)
}

// Both days are included, in UTC.
data Period is http.Query { from: Date? = none, to: Date? = none }

data ShownProduction is Json {
  quarried_kg: Int,
  recrushed_kg: Int,
  products: List<ProductKg>,
  waste_kg: Int,
}

fn show_production(_: SignedIn<Text>, edit tx: Tx, period: Period) -> ShownProduction {
  if period.from is some(first) and period.to is some(last) and first > last {
    fail error.bad_request("The period ends before it begins.")
  }

  var runs = access.runs()
  if period.from is some(day) {
    runs = runs.where("(recorded_at at time zone 'UTC')::date >= {day}")
  }

  if period.to is some(day) {
    runs = runs.where("(recorded_at at time zone 'UTC')::date <= {day}")
  }

  made = production.of(history.tallies(edit tx, runs))
  ShownProduction {
    quarried_kg: made.quarried_kg,
    recrushed_kg: made.recrushed_kg,
    products: api.by_product(made.made_kg.map((product, kg) => (product, kg))),
    waste_kg: made.waste_kg,
  }
}
