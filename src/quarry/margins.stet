// Whether an order pays for the crushing that it needs. Each is costed by itself, as if it were all
// made from fresh rock, since stone that's taken from stock has to be replaced.
part proofs/margins

import json { Json }
import ./balance { kg_per_tonne }
import ./ways { Method }
import ./works { Order, Works }
import ./yard { Money }
import ./yields { Batch }

pub type Verdict = profitable | needs_byproducts | unprofitable | no_known_way
pub Verdict is Json

// `cost` is that of the whole batch, and `worth` is what all its products would fetch, in
// thousandths of a cent.
data Recipe { method: Method, batch: Batch, cost: Money, worth: Int }

// What one recipe would cost for one order, and what its other products would fetch.
data Costing { recipe: Size, cost: Money, byproduct_value: Money }

// `byproducts` has the kilograms of each other product.
pub data Making {
  method: Method,
  quarried_kg: Int,
  cost: Money,
  byproducts: List<(Int, Int)>,
  byproduct_value: Money,
}

pub data Margin { order: Int, verdict: Verdict, revenue: Money, making: Making? }

pub fn of(works: Works, orders: [Order]) -> List<Margin> {
  claim result.size == orders.size
  claim every at, margin in result { margin.has_true_amounts(works, orders[at]) }
  claim every at, margin in result { margin.is_by_right_way(works, orders[at]) }
  claim every margin in result { margin.has_true_verdict() }

  // An order that needs its by-products sold is never called profitable.
  claim every at, margin in result {
    if margin.verdict == :profitable {
      margin.making is some(making) and pays_alone(works, orders[at], making.method)
    }
  }

  // An order is never called unprofitable if some way would make it pay.
  claim every at, margin in result {
    if margin.verdict == :unprofitable {
      every method: Method { not method.pays_for(works, orders[at]) }
    }
  }

  by_product = cheapest_at_each_face(works)
  margins = orders.map(order => margin_of(works, by_product[order.stone.product], order))
  is_losing = margins.map(margin => margin.verdict is :needs_byproducts | :unprofitable)
  if not is_losing.has(true) { return margins }

  // A dearer way may pay where the cheapest doesn't, if its by-products are worth more.
  paying = cheapest_that_pay(works, orders, is_losing)
  List.filled_by(orders.size, at => {
    margin = margins[at]
    if not is_losing[at] or paying[at] is none { return copy margin }
    Margin { ..margin, verdict: :needs_byproducts, making: paying[at] }
  })
}

// By product, each face's cheapest recipe for it.
fn cheapest_at_each_face(works: Works) -> Map<Int, List<Recipe>> {
  claim every product, recipes in result { are_cheapest(works, recipes, product) }

  var by_product = Map<Int, List<Recipe>>()
  for product, _ in works.prices {
    invariant every id, found in by_product { works.prices.has(id) and found.is_empty() }

    by_product[product] = []
  }

  for face, _ in works.yard.faces {
    invariant every id, found in by_product { works.prices.has(id) and all_make(works, found, id) }
    invariant every id, found in by_product {
      every method: Method {
        if method.is_known(works) and method.kg(works, id) > 0 and not _rest.has(method.face) {
          has_match(works, found, method, id)
        }
      }
    }

    spec earlier = by_product
    recipes = recipes_at(works, face)
    for product, _ in works.prices {
      invariant every id, found in by_product {
        works.prices.has(id) and earlier.has(id) and all_make(works, found, id)
      }

      invariant every id, found in by_product {
        every method: Method {
          if has_match(works, earlier[id], method, id)
              or (method.is_known(works)
                and method.kg(works, id) > 0
                and method.face == face
                and not _rest.has(id)) {
            has_match(works, found, method, id)
          }
        }
      }

      if cheapest_for(product, recipes) is some(at) { by_product[product].push(recipes[at]) }
    }
  }

  by_product
}

fn recipes_at(works: Works, face: Int) -> List<Recipe> {
  claim every recipe in result { recipe.is_priced(works) and recipe.method.face == face }
  claim every method: Method {
    if method.face == face and method.is_known(works) { has_method(result, method) }
  }

  if not works.yard.faces[face].is_open { return [] }
  rock = works.yard.faces[face].rock else return []

  var recipes = List<Recipe>()
  for setting, _ in works.settings {
    invariant every recipe in recipes { recipe.is_priced(works) and recipe.method.face == face }
    invariant every method: Method {
      if method.face == face and method.is_known(works) and not _rest.has(method.setting) {
        has_method(recipes, method)
      }
    }

    spec earlier = recipes
    fresh = works.yields.fresh(rock, setting) else continue
    once = Batch { fresh_tonnes: 1, recrushed_tonnes: 0, made: fresh }
    recipes.push(priced(works, Method { face, setting, recrush_setting: none }, once))
    for recrush_setting, _ in works.settings {
      invariant every recipe in recipes { recipe.is_priced(works) and recipe.method.face == face }
      invariant every method: Method {
        if has_method(earlier, method) { has_method(recipes, method) }
      }

      invariant every method: Method {
        if method.face == face and method.setting == setting and method.is_known(works) {
          has_method(recipes, method) or (method.recrush_setting is some(id) and _rest.has(id))
        }
      }

      again = works.yields.again(rock, recrush_setting) else continue
      batch = yields.closed_circuit(fresh, again) else continue
      recipes.push(priced(works, Method { face, setting, recrush_setting }, batch))
    }
  }

  recipes
}

// Given how much of a product each makes, whether this one costs less for a kilogram of it, or
// costs the same and is worth at least as much.
fn Recipe.beats(self, kg: Size, other: Recipe, other_kg: Size) -> Bool {
  (@cost * other_kg, -@worth * other_kg) <= (other.cost * kg, -other.worth * kg)
}

// Which recipe costs least for each kilogram of the product. Of two that cost the same, it's the
// one whose products are worth more.
fn cheapest_for(product: Int, recipes: [Recipe]) -> Size? {
  claim if result is some(at) {
    at < recipes.size and recipes[at].batch.made.kg_of(product) > 0
  }

  claim every recipe in recipes {
    if recipe.batch.made.kg_of(product) > 0 {
      result is some(at) and recipes[at].is_as_good_as(recipe, product)
    }
  }

  var best: Size? = none
  for at, recipe in recipes {
    kg = recipe.batch.made.kg_of(product)
    if kg == 0 { continue }
    if best is some(other_at) {
      other = recipes[other_at]
      if other.beats(other.batch.made.kg_of(product), recipe, kg) { continue }
    }

    best = at
  }

  best
}

fn priced(works: Works, method: Method, take batch: Batch) -> Recipe {
  proved require batch.fresh_tonnes == method.fresh_tonnes(works)
  proved require batch.recrushed_tonnes == method.recrushed_tonnes(works)
  proved require every product: Int { batch.made.kg_of(product) == method.kg(works, product) }
  claim result.method == method and identical(result.batch, old batch)
  claim result.cost.units == method.cents(works)
  claim result.worth == method.worth(works)

  var cost = works.cost_per_tonne(:face(method.face), method.setting) * batch.fresh_tonnes
  if method.recrush_setting is some(setting) {
    cost += works.settings[setting].cost_per_tonne * batch.recrushed_tonnes
  }

  worth = works.prices.map((product, price) => price.units * batch.made.kg_of(product)).sum()
  Recipe { method, batch, cost, worth }
}

fn scaled(amount: Int, numerator: Int, denominator: Int, rounding: Round) -> Int {
  amount.mul_div(numerator, denominator, rounding) else panic("weights and prices have limits")
}

fn suits(works: Works, face: Int, order: Order) -> Bool {
  quality = order.stone.quality else return true
  works.yard.faces[face].qualities.has(quality)
}

// Takings are rounded down and costs up, so rounding never makes an order look profitable.
fn revenue_of(order: Order) -> Money {
  Money.units(scaled(order.price_per_tonne.units, order.kg, kg_per_tonne, :floor))
}

fn costing_of(works: Works, recipes: [Recipe], at: Size, order: Order) -> Costing {
  proved require at < recipes.size and recipes[at].batch.made.kg_of(order.stone.product) > 0
  claim result.recipe == at
  claim recipes[at].comes_to(works, order, result.cost, result.byproduct_value)

  recipe = recipes[at]
  made_kg = recipe.batch.made.kg_of(order.stone.product)
  others_worth = recipe.worth - works.prices[order.stone.product].units * made_kg
  Costing {
    recipe: at,
    cost: Money.units(scaled(recipe.cost.units, order.kg, made_kg, :ceiling)),
    byproduct_value: Money.units(scaled(others_worth, order.kg, made_kg * kg_per_tonne, :floor)),
  }
}

// Goes by the order's cheapest way. `recipes` has each face's cheapest for its product.
fn margin_of(works: Works, recipes: [Recipe], order: Order) -> Margin {
  proved require are_cheapest(works, recipes, order.stone.product)
  claim result.has_true_amounts(works, order)
  claim result.is_by_cheapest_way(works, order)
  claim result.has_true_verdict()
  claim if result.verdict == :profitable {
    result.making is some(making) and pays_alone(works, order, making.method)
  }

  var costings = List<Costing>()
  for at, recipe in recipes {
    invariant are_costings(works, recipes, order, costings)

    invariant every done in 0..at {
      if recipes[done].method.can_make(works, order.stone) {
        any way in costings { way.recipe == done }
      }
    }

    if suits(works, recipe.method.face, order) {
      costings.push(costing_of(works, recipes, at, order))
    }
  }

  revenue = revenue_of(order)
  (verdict, chosen) = judge(revenue, costings)
  proof no_way_is_cheaper(works, recipes, order, costings, chosen)
  prove if verdict == :profitable and chosen is some(way) {
    pays_alone(works, order, recipes[way.recipe].method)
  } by {
    if chosen is some(way) {
      rounding_adds_no_profit(works, order, recipes[way.recipe], way)
    }
  }

  if chosen is some(way) {
    proof rounds_as_specified(works, order, recipes[way.recipe], way.cost, way.byproduct_value)
  }

  making = chosen.map(costing => making_by(recipes[costing.recipe], costing, order))
  Margin { order: order.id, verdict, revenue, making }
}

fn making_by(recipe: Recipe, costing: Costing, order: Order) -> Making {
  made = recipe.batch.made
  wanted_kg = made.kg_of(order.stone.product)
  others = made.out_kg.filter((product, _) => product != order.stone.product)
  Making {
    method: recipe.method,
    quarried_kg: scaled(made.fed_kg, order.kg, wanted_kg, :ceiling),
    cost: costing.cost,
    byproducts: others
      .map((product, kg) => (product, scaled(kg, order.kg, wanted_kg, :floor)))
      .sorted(),
    byproduct_value: costing.byproduct_value,
  }
}

// Goes by the cheapest way of making the order, and returns that too.
fn judge(revenue: Money, costings: [Costing]) -> (Verdict, Costing?) {
  claim (result.0 == :profitable) == any way in costings { way.cost < revenue }
  claim (result.0 == :no_known_way) == costings.is_empty()
  claim (result.1 is none) == costings.is_empty()
  claim if result.1 is some(chosen) {
    costings.has(chosen) and every way in costings { chosen.cost <= way.cost }
  }

  claim every way in costings {
    if result.1 is some(chosen) and way.cost == chosen.cost {
      way.byproduct_value <= chosen.byproduct_value
    }
  }

  claim if result.1 is some(chosen) {
    (result.0 == :needs_byproducts) == (revenue <= chosen.cost < revenue + chosen.byproduct_value)
  }

  cheapest =
    costings.min_by(way => (way.cost, -way.byproduct_value)) else return (:no_known_way, none)
  if cheapest.cost < revenue { return (:profitable, cheapest) }
  if cheapest.cost < revenue + cheapest.byproduct_value { return (:needs_byproducts, cheapest) }
  (:unprofitable, cheapest)
}

// ## Dearer ways

// For each order that `is_sought`, the cheapest way that pays if its by-products are sold. There
// can be too many recipes to keep, so this takes a face at a time.
fn cheapest_that_pay(works: Works, orders: [Order], is_sought: [Bool]) -> List<Making?> {
  proved require is_sought.size == orders.size
  claim result.size == orders.size
  claim every at, making in result { is_paying(works, orders[at], making) }
  claim every at, making in result {
    every method: Method {
      if is_sought[at] { is_no_dearer(works, orders[at], making, method) }
    }
  }

  var best: List<Making?> = List.filled(orders.size, none)
  for face, _ in works.yard.faces {
    invariant every at, making in best {
      every method: Method {
        if is_sought[at] and not _rest.has(method.face) {
          is_no_dearer(works, orders[at], making, method)
        }
      }
    }

    consider_face(works, face, orders, is_sought, edit best)
  }

  best
}

fn consider_face(
  works: Works,
  face: Int,
  orders: [Order],
  is_sought: [Bool],
  edit best: List<Making?>,
) {
  proved require best.size == is_sought.size == orders.size
  proved require every at, making in best { is_paying(works, orders[at], making) }
  claim best.size == orders.size
  claim every at, making in best { is_paying(works, orders[at], making) }
  claim every at, making in best {
    if is_sought[at] { improves_on(works, orders[at], face, making, (old best)[at]) }
  }

  recipes = recipes_at(works, face)
  var made_kg = Map<Int, List<Size>>()
  for at, order in orders {
    invariant best.size == orders.size
    invariant every id, making in best { is_paying(works, orders[id], making) }
    invariant every done in 0..at {
      if is_sought[done] {
        improves_on(works, orders[done], face, best[done], (old best)[done])
      }
    }

    invariant every left in at..orders.size { identical(best[left], (old best)[left]) }
    invariant every id, weights in made_kg { are_weights_of(recipes, weights, id) }

    if not is_sought[at] or not suits(works, face, order) { continue }
    product = order.stone.product
    if not made_kg.has(product) {
      made_kg[product] = recipes.map(recipe => recipe.batch.made.kg_of(product))
    }

    consider(works, recipes, made_kg[product], order, edit best[at])
  }
}

// Finds a face's cheapest recipe that pays, which becomes the `best` if it costs less, or the same
// with better by-products. `made_kg` has how much of the order's product each recipe makes.
fn consider(works: Works, recipes: [Recipe], made_kg: [Size], order: Order, edit best: Making?) {
  proved require are_weights_of(recipes, made_kg, order.stone.product)
  proved require every recipe in recipes {
    recipe.is_priced(works)
      and if recipe.batch.made.kg_of(order.stone.product) > 0 {
        recipe.method.can_make(works, order.stone)
      }
  }

  proved require is_paying(works, order, best)
  claim is_paying(works, order, best) and costs_no_more(best, old best)
  claim every recipe in recipes { is_no_dearer(works, order, best, recipe.method) }

  revenue = revenue_of(order)
  premium = order.price_per_tonne.units - works.prices[order.stone.product].units
  var cheapest: Costing? = none
  for at, recipe in recipes {
    invariant if cheapest is some(way) {
      way.recipe < at
        and recipes[way.recipe].method.pays_for(works, order)
        and way.cost.units == recipes[way.recipe].method.cents_for(works, order)
        and way.byproduct_value.units
          == recipes[way.recipe].method.byproduct_cents_for(works, order)
    }

    invariant every done in 0..at {
      is_no_dearer(works, order, best, recipes[done].method)
        or (cheapest is some(way)
          and way.cost.units <= recipes[done].method.cents_for(works, order))
    }

    // Nearly all make a loss or cost more than the best, which is quick to see before rounding.
    kg = made_kg[at]
    if kg == 0 { continue }
    proof rounding_rescues_nothing(works, order, recipe)
    if recipe.cost.units * kg_per_tonne >= recipe.worth + premium * kg { continue }
    if best is some(other) and i128(recipe.cost.units) * order.kg > i128(other.cost.units) * kg {
      proof rounds_up_past(recipe.cost.units * order.kg, kg, other.cost.units)
      continue
    }

    way = costing_of(works, recipes, at, order)
    proof rounds_as_specified(works, order, recipe, way.cost, way.byproduct_value)
    if way.cost >= revenue + way.byproduct_value { continue }
    if cheapest is some(other) {
      if other.cost < way.cost { continue }
      if other.cost == way.cost and recipes[other.recipe].beats(made_kg[other.recipe], recipe, kg) {
        continue
      }
    }

    cheapest = way
  }

  way = cheapest else return
  if best is some(other)
      and (other.cost, -other.byproduct_value) <= (way.cost, -way.byproduct_value) {
    return
  }

  best = making_by(recipes[way.recipe], way, order)
}

// ## What the claims mean

spec fn Recipe.is_priced(self, works: Works) -> Bool {
  @method.is_known(works)
    and @cost.units == @method.cents(works)
    and @worth == @method.worth(works)
    and every product: Int { @batch.made.kg_of(product) == @method.kg(works, product) }
}

// For each kilogram of the product, it costs less, or costs the same and is worth at least as much.
spec fn Recipe.is_as_good_as(self, other: Recipe, product: Int) -> Bool {
  (kg, other_kg) = (@batch.made.kg_of(product), other.batch.made.kg_of(product))
  @cost.units * other_kg < other.cost.units * kg
    or (@cost.units * other_kg == other.cost.units * kg and @worth * other_kg >= other.worth * kg)
}

// Whether the price of a tonne is more than it costs to make one, with nothing else sold.
spec fn pays_alone(works: Works, order: Order, method: Method) -> Bool {
  method.can_make(works, order.stone)
    and method.cents(works) * 1000
      < order.price_per_tonne.units * method.kg(works, order.stone.product)
}

// Whether these are the amounts for making the order by that recipe. The cost is rounded up to a
// cent, and the by-products' value down.
spec fn Recipe.comes_to(self, works: Works, order: Order, cost: Money, value: Money) -> Bool {
  kg = @batch.made.kg_of(order.stone.product)
  others_worth = @worth - (works.prices.get(order.stone.product)?.units else 0) * kg
  (cost.units - 1) * kg < @cost.units * order.kg <= cost.units * kg
    and value.units * (kg * 1000) <= others_worth * order.kg < (value.units + 1) * (kg * 1000)
}

spec fn Making.has_true_amounts(self, works: Works, order: Order) -> Bool {
  @method.can_make(works, order.stone)
    and @cost.units == @method.cents_for(works, order)
    and @byproduct_value.units == @method.byproduct_cents_for(works, order)
}

spec fn Margin.has_true_amounts(self, works: Works, order: Order) -> Bool {
  @order == order.id
    and @revenue.units == order.price_per_tonne.units * order.kg / 1000
    and if @making is some(making) { making.has_true_amounts(works, order) }
}

// No way of making the order would save a whole cent.
spec fn Margin.is_by_cheapest_way(self, works: Works, order: Order) -> Bool {
  every method: Method {
    if method.can_make(works, order.stone) {
      @making is some(making) and making.cost.units <= method.cents_for(works, order)
    }
  }
}

// It's by the cheapest way, or else none is profitable and it's by the cheapest of those that pay.
spec fn Margin.is_by_right_way(self, works: Works, order: Order) -> Bool {
  if @verdict != :needs_byproducts { return @is_by_cheapest_way(works, order) }
  every method: Method {
    (if method.can_make(works, order.stone) { @revenue.units <= method.cents_for(works, order) })
      and if method.pays_for(works, order) {
        @making is some(making) and making.cost.units <= method.cents_for(works, order)
      }
  }
}

spec fn Margin.has_true_verdict(self) -> Bool {
  making = @making else return @verdict == :no_known_way
  if making.cost < @revenue { return @verdict == :profitable }
  @verdict
    == if making.cost < @revenue + making.byproduct_value {
      :needs_byproducts
    } else {
      :unprofitable
    }
}
