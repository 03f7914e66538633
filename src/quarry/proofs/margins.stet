// Why the cheapest of each face's cheapest recipes is the cheapest way of all, why rounding never
// makes an order look profitable, and why no way that pays is missed.
part of margins

spec fn has_method(recipes: [Recipe], method: Method) -> Bool {
  any recipe in recipes { recipe.method == method }
}

// Whether one of the recipes is at the method's face, and makes the product for no more.
spec fn has_match(works: Works, recipes: [Recipe], method: Method, product: Int) -> Bool {
  any recipe in recipes {
    recipe.method.face == method.face
      and recipe.cost.units * method.kg(works, product)
        <= method.cents(works) * recipe.batch.made.kg_of(product)
  }
}

spec fn all_make(works: Works, recipes: [Recipe], product: Int) -> Bool {
  every recipe in recipes {
    recipe.is_priced(works) and recipe.batch.made.kg_of(product) > 0
  }
}

spec fn are_cheapest(works: Works, recipes: [Recipe], product: Int) -> Bool {
  all_make(works, recipes, product) and every method: Method {
    if method.is_known(works) and method.kg(works, product) > 0 {
      has_match(works, recipes, method, product)
    }
  }
}

spec fn are_costings(works: Works, recipes: [Recipe], order: Order, costings: [Costing]) -> Bool {
  every way in costings {
    way.recipe < recipes.size
      and recipes[way.recipe].method.can_make(works, order.stone)
      and recipes[way.recipe].comes_to(works, order, way.cost, way.byproduct_value)
  }
}

proof fn rounding_adds_no_profit(works: Works, order: Order, recipe: Recipe, way: Costing) {
  require recipe.is_priced(works) and recipe.method.can_make(works, order.stone)
  require recipe.comes_to(works, order, way.cost, way.byproduct_value)
  require way.cost.units < order.price_per_tonne.units * order.kg / 1000
  claim pays_alone(works, order, recipe.method)

  kg = recipe.batch.made.kg_of(order.stone.product)
  under_price(recipe.cost.units, kg, order.price_per_tonne.units, order.kg, way.cost.units)
}

proof fn under_price(cents: Int, kg: Int, price: Int, ordered: Int, cost: Int) {
  require kg > 0 and ordered >= 0 and price >= 0 and cents * ordered <= cost * kg
  require cost < price * ordered / 1000
  claim cents * 1000 < price * kg

  prove cost * 1000 * kg < price * ordered * kg
}

proof fn no_way_is_cheaper(
  works: Works,
  recipes: [Recipe],
  order: Order,
  costings: [Costing],
  chosen: Costing?,
) {
  require are_cheapest(works, recipes, order.stone.product)
  require are_costings(works, recipes, order, costings)
  require every at, recipe in recipes {
    if recipe.method.can_make(works, order.stone) {
      any way in costings { way.recipe == at }
    }
  }

  require every way in costings { chosen is some(best) and best.cost <= way.cost }
  claim every method: Method {
    if method.can_make(works, order.stone) {
      chosen is some(best)
        and (best.cost.units - 1) * method.kg(works, order.stone.product)
          < method.cents(works) * order.kg
    }
  }

  product = order.stone.product
  prove every way in costings {
    every method: Method {
      if chosen is some(best)
          and method.kg(works, product) > 0
          and recipes[way.recipe].cost.units * method.kg(works, product)
            <= method.cents(works) * recipes[way.recipe].batch.made.kg_of(product) {
        (best.cost.units - 1) * method.kg(works, product) < method.cents(works) * order.kg
      }
    }
  }
}

// ## Dearer ways

spec fn is_paying(works: Works, order: Order, best: Making?) -> Bool {
  if best is some(making) {
    making.has_true_amounts(works, order) and making.method.pays_for(works, order)
  }
}

// If the method pays, `best` costs no more than it.
spec fn is_no_dearer(works: Works, order: Order, best: Making?, method: Method) -> Bool {
  if method.pays_for(works, order) {
    best is some(making) and making.cost.units <= method.cents_for(works, order)
  }
}

spec fn costs_no_more(best: Making?, earlier: Making?) -> Bool {
  if earlier is some(before) { best is some(making) and making.cost <= before.cost }
}

spec fn improves_on(
  works: Works,
  order: Order,
  face: Int,
  best: Making?,
  earlier: Making?,
) -> Bool {
  is_paying(works, order, best) and costs_no_more(best, earlier) and every method: Method {
    if method.face == face { is_no_dearer(works, order, best, method) }
  }
}

spec fn Recipe.outdoes(self, other: Recipe, product: Int) -> Bool {
  (kg, other_kg) = (@batch.made.kg_of(product), other.batch.made.kg_of(product))
  @cost.units * other_kg <= other.cost.units * kg and @worth * other_kg >= other.worth * kg
}

spec fn are_contenders(recipes: [Recipe], which: [Size], product: Int) -> Bool {
  (every at in which {
    at < recipes.size and recipes[at].batch.made.kg_of(product) > 0
  })
    and every recipe in recipes {
      if recipe.batch.made.kg_of(product) > 0 {
        any at in which { recipes[at].outdoes(recipe, product) }
      }
    }
}

proof fn rounds_as_specified(
  works: Works,
  order: Order,
  recipe: Recipe,
  cost: Money,
  value: Money,
) {
  require recipe.is_priced(works) and recipe.batch.made.kg_of(order.stone.product) > 0
  require recipe.comes_to(works, order, cost, value)
  claim cost.units == recipe.method.cents_for(works, order)
  claim value.units == recipe.method.byproduct_cents_for(works, order)
}

proof fn rounding_keeps_order(low: Int, low_kg: Int, high: Int, high_kg: Int, ordered: Int) {
  require low_kg > 0 and high_kg > 0 and ordered >= 0 and low * high_kg <= high * low_kg
  claim (low * ordered).ceil_div(low_kg) <= (high * ordered).ceil_div(high_kg)
  claim (low * ordered).floor_div(low_kg) <= (high * ordered).floor_div(high_kg)

  prove low * ordered * high_kg <= high * ordered * low_kg

  (down, up) = ((low * ordered).floor_div(low_kg), (high * ordered).ceil_div(high_kg))
  stays_in_order(down, 1, low * ordered, low_kg, high * ordered, high_kg)
  stays_in_order(low * ordered, low_kg, high * ordered, high_kg, up, 1)
}

// If a / a_under <= b / b_under <= c / c_under, then the first is at most the last.
proof fn stays_in_order(a: Int, a_under: Int, b: Int, b_under: Int, c: Int, c_under: Int) {
  require a_under > 0 and b_under > 0 and c_under > 0
  require a * b_under <= b * a_under and b * c_under <= c * b_under
  claim a * c_under <= c * a_under

  prove a * b_under * c_under <= b * a_under * c_under <= c * b_under * a_under
}

proof fn outdoing_pays_more(works: Works, order: Order, better: Recipe, worse: Recipe) {
  require better.is_priced(works) and better.batch.made.kg_of(order.stone.product) > 0
  require worse.is_priced(works) and worse.batch.made.kg_of(order.stone.product) > 0
  require better.outdoes(worse, order.stone.product)
  claim better.method.cents_for(works, order) <= worse.method.cents_for(works, order)
  claim better.method.byproduct_cents_for(works, order)
    >= worse.method.byproduct_cents_for(works, order)

  product = order.stone.product
  (kg, worse_kg) = (better.batch.made.kg_of(product), worse.batch.made.kg_of(product))
  price = works.prices.get(product)?.units else 0
  rounding_keeps_order(better.cost.units, kg, worse.cost.units, worse_kg, order.kg)
  (others, worse_others) = (better.worth - price * kg, worse.worth - price * worse_kg)
  rounding_keeps_order(worse_others, worse_kg * 1000, others, kg * 1000, order.kg)
}

proof fn contenders_are_enough(
  works: Works,
  order: Order,
  recipes: [Recipe],
  which: [Size],
  best: Making?,
) {
  require are_contenders(recipes, which, order.stone.product)
  require every recipe in recipes { recipe.is_priced(works) }
  require every at in which {
    recipes[at].method.can_make(works, order.stone)
      and is_no_dearer(works, order, best, recipes[at].method)
  }

  claim every recipe in recipes { is_no_dearer(works, order, best, recipe.method) }

  prove every recipe in recipes {
    every at in which {
      if recipe.batch.made.kg_of(order.stone.product) > 0
          and recipes[at].outdoes(recipe, order.stone.product) {
        is_no_dearer(works, order, best, recipe.method)
      }
    }
  } by {
    if recipe.batch.made.kg_of(order.stone.product) > 0
        and recipes[at].outdoes(recipe, order.stone.product) {
      outdoing_pays_more(works, order, recipes[at], recipe)
    }
  }
}
