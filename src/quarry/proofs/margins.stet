// Why the cheapest of each face's cheapest recipes is the cheapest way of all, why rounding never
// makes an order look profitable, and why no way that pays is missed.
part of margins

spec fn has_method(recipes: [Recipe], method: Method) -> Bool {
  any recipe in recipes { recipe.method == method }
}

// Whether one of the recipes is at the method's face, and makes the product for no more.
spec fn has_match(works: Works, recipes: [Recipe], method: Method, product: Int) -> Bool {
  any recipe in recipes {
    recipe.method.face == method.face
      and recipe.cost.units * method.kg(works, product)
        <= method.cents(works) * recipe.batch.made.kg_of(product)
  }
}

spec fn all_make(works: Works, recipes: [Recipe], product: Int) -> Bool {
  every recipe in recipes {
    recipe.is_priced(works) and recipe.batch.made.kg_of(product) > 0
  }
}

spec fn are_cheapest(works: Works, recipes: [Recipe], product: Int) -> Bool {
  all_make(works, recipes, product) and every method: Method {
    if method.is_known(works) and method.kg(works, product) > 0 {
      has_match(works, recipes, method, product)
    }
  }
}

spec fn are_costings(works: Works, recipes: [Recipe], order: Order, costings: [Costing]) -> Bool {
  every way in costings {
    way.recipe < recipes.size
      and recipes[way.recipe].method.can_make(works, order.stone)
      and recipes[way.recipe].comes_to(works, order, way.cost, way.byproduct_value)
  }
}

proof fn rounding_adds_no_profit(works: Works, order: Order, recipe: Recipe, way: Costing) {
  require recipe.is_priced(works) and recipe.method.can_make(works, order.stone)
  require recipe.comes_to(works, order, way.cost, way.byproduct_value)
  require way.cost.units < order.price_per_tonne.units * order.kg / 1000
  claim pays_alone(works, order, recipe.method)

  kg = recipe.batch.made.kg_of(order.stone.product)
  under_price(recipe.cost.units, kg, order.price_per_tonne.units, order.kg, way.cost.units)
}

proof fn under_price(cents: Int, kg: Int, price: Int, ordered: Int, cost: Int) {
  require kg > 0 and ordered >= 0 and price >= 0 and cents * ordered <= cost * kg
  require cost < price * ordered / 1000
  claim cents * 1000 < price * kg

  prove cost * 1000 * kg < price * ordered * kg
}

proof fn no_way_is_cheaper(
  works: Works,
  recipes: [Recipe],
  order: Order,
  costings: [Costing],
  chosen: Costing?,
) {
  require are_cheapest(works, recipes, order.stone.product)
  require are_costings(works, recipes, order, costings)
  require every at, recipe in recipes {
    if recipe.method.can_make(works, order.stone) {
      any way in costings { way.recipe == at }
    }
  }

  require every way in costings { chosen is some(best) and best.cost <= way.cost }
  claim every method: Method {
    if method.can_make(works, order.stone) {
      chosen is some(best)
        and (best.cost.units - 1) * method.kg(works, order.stone.product)
          < method.cents(works) * order.kg
    }
  }

  product = order.stone.product
  prove every way in costings {
    every method: Method {
      if chosen is some(best)
          and method.kg(works, product) > 0
          and recipes[way.recipe].cost.units * method.kg(works, product)
            <= method.cents(works) * recipes[way.recipe].batch.made.kg_of(product) {
        (best.cost.units - 1) * method.kg(works, product) < method.cents(works) * order.kg
      }
    }
  }
}

// ## Dearer ways

spec fn is_paying(works: Works, order: Order, best: Making?) -> Bool {
  if best is some(making) {
    making.has_true_amounts(works, order) and making.method.pays_for(works, order)
  }
}

// If the method pays, `best` costs no more than it.
spec fn is_no_dearer(works: Works, order: Order, best: Making?, method: Method) -> Bool {
  if method.pays_for(works, order) {
    best is some(making) and making.cost.units <= method.cents_for(works, order)
  }
}

spec fn costs_no_more(best: Making?, earlier: Making?) -> Bool {
  if earlier is some(before) { best is some(making) and making.cost <= before.cost }
}

spec fn improves_on(
  works: Works,
  order: Order,
  face: Int,
  best: Making?,
  earlier: Making?,
) -> Bool {
  costs_no_more(best, earlier) and every method: Method {
    if method.face == face { is_no_dearer(works, order, best, method) }
  }
}

spec fn are_weights_of(recipes: [Recipe], made_kg: [Size], product: Int) -> Bool {
  made_kg.size == recipes.size
    and every at, recipe in recipes { made_kg[at] == recipe.batch.made.kg_of(product) }
}

proof fn rounds_as_specified(
  works: Works,
  order: Order,
  recipe: Recipe,
  cost: Money,
  value: Money,
) {
  require recipe.is_priced(works) and recipe.batch.made.kg_of(order.stone.product) > 0
  require recipe.comes_to(works, order, cost, value)
  claim cost.units == recipe.method.cents_for(works, order)
  claim value.units == recipe.method.byproduct_cents_for(works, order)
}

// A way that pays after rounding also pays for each tonne, with nothing rounded.
proof fn rounding_rescues_nothing(works: Works, order: Order, recipe: Recipe) {
  require recipe.is_priced(works) and recipe.batch.made.kg_of(order.stone.product) > 0
  claim if recipe.method.pays_for(works, order) {
    premium = order.price_per_tonne.units - (works.prices.get(order.stone.product)?.units else 0)
    recipe.cost.units * 1000 < recipe.worth + premium * recipe.batch.made.kg_of(order.stone.product)
  }

  kg = recipe.batch.made.kg_of(order.stone.product)
  others_worth = recipe.worth - (works.prices.get(order.stone.product)?.units else 0) * kg
  if recipe.method.pays_for(works, order) {
    under_takings(recipe.cost.units, kg, order.price_per_tonne.units, others_worth, order.kg)
  }
}

proof fn under_takings(cents: Int, kg: Int, price: Int, others: Int, ordered: Int) {
  require kg > 0 and ordered >= 0 and price >= 0
  require (cents * ordered).ceil_div(kg)
    < price * ordered / 1000 + (others * ordered).floor_div(kg * 1000)
  claim cents * 1000 < price * kg + others

  revenue = price * ordered / 1000
  prove revenue * 1000 * kg <= price * ordered * kg
}

proof fn rounds_up_past(amount: Int, kg: Int, cost: Int) {
  require kg > 0 and amount > cost * kg
  claim amount.ceil_div(kg) > cost
}
