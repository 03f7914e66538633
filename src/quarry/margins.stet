// Whether an order pays for the crushing that it needs. Each is costed by itself, as if it were all
// made from fresh rock, since stone that's taken from stock has to be replaced.
import json { Json }
import ./balance { kg_per_tonne }
import ./works { Order, Works }
import ./yard { Money }
import ./yields { Batch }

pub type Verdict = profitable | needs_byproducts | unprofitable | no_known_way
pub Verdict is Json

// One way to crush a face's rock. With no `recrush_setting`, the oversize is a by-product.
pub data Method { face: Int, setting: Int, recrush_setting: Int? }

// `cost` is that of the whole batch, and `worth` is what all its products would fetch, in
// thousandths of a cent.
data Recipe { method: Method, batch: Batch, cost: Money, worth: Int }

// What one recipe would cost for one order, and what its other products would fetch.
data Costing { recipe: Size, cost: Money, byproduct_value: Money }

// `byproducts` has the kilograms of each other product.
pub data Making {
  method: Method,
  quarried_kg: Int,
  cost: Money,
  byproducts: List<(Int, Int)>,
  byproduct_value: Money,
}

pub data Margin { order: Int, verdict: Verdict, revenue: Money, making: Making? }

pub fn of(works: Works, orders: [Order]) -> List<Margin> {
  var by_product = Map<Int, List<Recipe>>()
  for product, _ in works.prices { by_product[product] = [] }
  for face, _ in works.yard.faces {
    recipes = recipes_at(works, face)
    for product, _ in works.prices {
      if cheapest_for(product, recipes) is some(at) { by_product[product].push(recipes[at]) }
    }
  }

  orders.map(order => margin_of(works, by_product[order.stone.product], order))
}

fn recipes_at(works: Works, face: Int) -> List<Recipe> {
  if not works.yard.faces[face].is_open { return [] }
  rock = works.yard.faces[face].rock else return []

  var recipes = List<Recipe>()
  for setting, _ in works.settings {
    fresh = works.yields.fresh(rock, setting) else continue
    once = Batch { fresh_tonnes: 1, recrushed_tonnes: 0, made: fresh }
    recipes.push(priced(works, Method { face, setting, recrush_setting: none }, once))
    for recrush_setting, _ in works.settings {
      again = works.yields.again(rock, recrush_setting) else continue
      batch = yields.closed_circuit(fresh, again) else continue
      recipes.push(priced(works, Method { face, setting, recrush_setting }, batch))
    }
  }

  recipes
}

// Which recipe costs least for each kilogram of the product. Of two that cost the same, it's the
// one whose products are worth more.
fn cheapest_for(product: Int, recipes: [Recipe]) -> Size? {
  var best: Size? = none
  for at, recipe in recipes {
    kg = recipe.batch.made.kg_of(product)
    if kg == 0 { continue }
    if best is some(other_at) {
      other = recipes[other_at]
      other_kg = other.batch.made.kg_of(product)
      if (other.cost * kg, -other.worth * kg)
          <= (recipe.cost * other_kg, -recipe.worth * other_kg) {
        continue
      }
    }

    best = at
  }

  best
}

fn priced(works: Works, method: Method, take batch: Batch) -> Recipe {
  var cost = works.cost_per_tonne(:face(method.face), method.setting) * batch.fresh_tonnes
  if method.recrush_setting is some(setting) {
    cost += works.settings[setting].cost_per_tonne * batch.recrushed_tonnes
  }

  worth = batch.made.out_kg.map((product, kg) => works.prices[product].units * kg).sum()
  Recipe { method, batch, cost, worth }
}

fn scaled(amount: Int, numerator: Int, denominator: Int, rounding: Round) -> Int {
  amount.mul_div(numerator, denominator, rounding) else panic("weights and prices have limits")
}

// `recipes` has each face's cheapest for the order's product. Costs are rounded up and takings
// down, so rounding never makes an order look profitable.
fn margin_of(works: Works, recipes: [Recipe], order: Order) -> Margin {
  product = order.stone.product
  price = works.prices[product].units
  var costings = List<Costing>()
  for at, recipe in recipes {
    qualities = works.yard.faces[recipe.method.face].qualities
    if order.stone.quality is some(quality) and not qualities.has(quality) { continue }
    made_kg = recipe.batch.made.kg_of(product)
    others_worth = recipe.worth - price * made_kg
    costings.push(Costing {
      recipe: at,
      cost: Money.units(scaled(recipe.cost.units, order.kg, made_kg, :ceiling)),
      byproduct_value: Money.units(scaled(others_worth, order.kg, made_kg * kg_per_tonne, :floor)),
    })
  }

  revenue = Money.units(scaled(order.price_per_tonne.units, order.kg, kg_per_tonne, :floor))
  (verdict, chosen) = judge(revenue, costings)
  making = chosen.map(costing => making_by(recipes[costing.recipe], costing, order))
  Margin { order: order.id, verdict, revenue, making }
}

fn making_by(recipe: Recipe, costing: Costing, order: Order) -> Making {
  made = recipe.batch.made
  wanted_kg = made.kg_of(order.stone.product)
  others = made.out_kg.filter((product, _) => product != order.stone.product)
  Making {
    method: recipe.method,
    quarried_kg: scaled(made.fed_kg, order.kg, wanted_kg, :ceiling),
    cost: costing.cost,
    byproducts: others
      .map((product, kg) => (product, scaled(kg, order.kg, wanted_kg, :floor)))
      .sorted(),
    byproduct_value: costing.byproduct_value,
  }
}

// Goes by the cheapest way of making the order, and returns that too. Any order at all could be
// made to pay by a wasteful way, whose by-products are really another order's stone.
fn judge(revenue: Money, costings: [Costing]) -> (Verdict, Costing?) {
  claim (result.0 == :profitable) == any way in costings { way.cost < revenue }
  claim (result.0 == :no_known_way) == costings.is_empty()
  claim (result.1 is none) == costings.is_empty()
  claim if result.1 is some(chosen) {
    costings.has(chosen) and every way in costings { chosen.cost <= way.cost }
  }

  claim if result.1 is some(chosen) {
    (result.0 == :needs_byproducts) == (revenue <= chosen.cost < revenue + chosen.byproduct_value)
  }

  cheapest =
    costings.min_by(way => (way.cost, -way.byproduct_value)) else return (:no_known_way, none)
  if cheapest.cost < revenue { return (:profitable, cheapest) }
  if cheapest.cost < revenue + cheapest.byproduct_value { return (:needs_byproducts, cheapest) }
  (:unprofitable, cheapest)
}
