import ./samples { aggregate, chips, dust, hard, order_for, sample_works, soft }
import ./yard { Price, oversize }

fn margin_at(price_per_tonne: Price, quality: Text?, works: Works = sample_works()) -> Margin {
  of(works, [Order { ..order_for(1, aggregate, 100_000, quality), price_per_tonne }])[0]
}

// A hundred tonnes take 200 of hard rock at 5.00, and 50 through again at 1.00. That's 1,050.00,
// and it leaves 50 tonnes of chips at 10.00 and 40 of dust at 3.00.
test "an order is costed with its oversize crushed again" {
  expect margin_at(10, "concrete") == Margin {
    order: 1,
    verdict: :needs_byproducts,
    revenue: 1000,
    making: Making {
      method: Method { face: hard, setting: 1, recrush_setting: 1 },
      quarried_kg: 200_000,
      cost: 1050,
      byproducts: [(chips, 50_000), (dust, 40_000)],
      byproduct_value: 620,
    },
  }
}

fn coarse_only() -> Works {
  var works = sample_works()
  works.settings.swap_remove(2)
  works
}

test "breaking even isn't a profit" {
  expect margin_at(10.51, "concrete", coarse_only()).verdict == :profitable
  expect margin_at(10.50, "concrete", coarse_only()).verdict == :needs_byproducts
  expect margin_at(4.31, "concrete", coarse_only()).verdict == :needs_byproducts
  expect margin_at(4.30, "concrete", coarse_only()).verdict == :unprofitable
}

test "a cheaper face only counts if it's open, and approved for the order" {
  expect margin_at(10, none).verdict == :profitable
  expect margin_at(10, none).making?.method.face == soft
  expect margin_at(10, "rail").verdict == :no_known_way

  var works = sample_works()
  works.yard.faces[soft].is_open = false
  expect margin_at(10, none, works).verdict == :needs_byproducts
}

// The fine setting would make 100 tonnes of aggregate too, beside 600 of chips that pay for it all.
test "even a wasteful way of making an order rescues it, but only if no cheaper way pays" {
  margin = margin_at(0, "concrete")
  expect margin.verdict == :needs_byproducts and margin.making?.method.setting == 2
  expect margin.making?.cost == 6000 and margin.making?.byproduct_value == 6750
  expect margin_at(4.31, "concrete").making?.cost == 1050
}

// The cheapest way makes only dust. Face 3's costs a little more, and face 4's is worth the most.
test "of the dearer ways that pay, the cheapest is shown, and then the one that's worth more" {
  var works = sample_works()
  works.yard.faces[3] = samples.face("flint", [], 3)
  works.yard.faces[4] = samples.face("chalk", [], 3.01)
  works.settings[2].cost_per_tonne = 1
  (better, worse) = each((1, 2), (2, 1))
  works.yields = yields.learn([
    samples.tally("soft", 1, false, samples.tonne(0, 500, 0, 100)),
    samples.tally("flint", better, false, samples.tonne(0, 500, 401, 0)),
    samples.tally("flint", worse, false, samples.tonne(0, 500, 400, 0)),
    samples.tally("chalk", 1, false, samples.tonne(0, 500, 500, 0)),
  ])
  margin = margin_at(1, none, works)
  expect margin.making?.method == Method { face: 3, setting: better, recrush_setting: none }
  expect margin_at(1, "concrete", works).verdict == :no_known_way
}

test "oversize that can't be crushed again is a by-product" {
  var works = sample_works()
  works.prices[oversize] = 20
  works.yields.learned.retain((combination, _) => not combination.is_recrush)
  making = margin_at(1, "concrete", works).making else panic("there's a way")
  expect making.method.recrush_setting is none and making.byproducts[0] == (oversize, 50_000)
  expect making.cost == 1250 and making.byproduct_value == 1612.50
}

test "the largest order at the highest costs and the poorest yields can be costed" {
  var works = sample_works()
  works.yard.faces[hard].cost_per_tonne = 10_000
  works.settings[1].cost_per_tonne = 10_000
  works.prices[dust] = 10_000
  works.yields = yields.learn([
    samples.tally("hard", 1, false, samples.tonne(1, 0, 0, 999)),
    samples.tally("hard", 1, true, samples.tonne(0, 1, 0, 999)),
  ])
  margin = of(works, [order_for(1, aggregate, 1_000_000_000)])[0]
  expect margin.verdict == :unprofitable and margin.making?.quarried_kg == 1_000_000_000_000_000
}

test "oversize is charged at the setting that crushes it again" {
  var works = sample_works()
  works.yields = yields.learn([
    samples.tally("hard", 1, false, samples.tonne(500, 500, 0, 0)),
    samples.tally("hard", 2, true, samples.tonne(0, 1000, 0, 0)),
  ])

  // A hundred tonnes at 5.00, and 50 of them again at 2.00.
  margin = margin_at(5.75, none, works)
  expect margin.making?.method.recrush_setting == 2 and margin.making?.cost == 600
  expect margin.verdict == :unprofitable
}

// Three kilograms bring in 3.6 cents and cost 3.15, and their chips and dust would fetch 1.86.
test "costs are rounded up, and takings down" {
  order = Order { ..order_for(1, aggregate, 3, "concrete"), price_per_tonne: 12 }
  margin = of(coarse_only(), [order])[0]
  expect margin.revenue == 0.03 and margin.making?.cost == 0.04
  expect margin.making?.byproduct_value == 0.01 and margin.verdict == :unprofitable
}

test "of two ways that cost the same, the one whose by-products are worth more counts" {
  (better, worse) = each((1, 2), (2, 1))
  var works = sample_works()
  works.settings[2].cost_per_tonne = 1
  works.yields = yields.learn([
    samples.tally("hard", better, false, samples.tonne(0, 500, 500, 0)),
    samples.tally("hard", worse, false, samples.tonne(0, 500, 0, 500)),
  ])
  margin = margin_at(5, none, works)
  expect margin.making?.method.setting == better and margin.verdict == :needs_byproducts
}

// Every way rounds up to a cent. The hard face's cheapest makes nothing else, and so doesn't pay.
test "a tie between ways that pay goes to the one worth more, though its face has a cheaper" {
  var works = sample_works()
  for _, edit face in works.yard.faces { face.cost_per_tonne = 0 }
  works.settings[2].cost_per_tonne = 1
  works.yields = yields.learn([
    samples.tally("hard", 1, false, samples.tonne(0, 250, 500, 0)),
    samples.tally("hard", 2, false, samples.tonne(0, 1000, 0, 0)),
    samples.tally("soft", 1, false, samples.tonne(0, 250, 250, 0)),
  ])
  margin = of(works, [Order { ..order_for(1, aggregate, 2), price_per_tonne: 0 }])[0]
  expect margin.making?.method.face == hard and margin.making?.byproduct_value == 0.04
}

// ## Against a plain costing

// The fraction `over / under`.
data Exact { over: i128, under: i128 }

fn Exact.floor(self) -> Int { Int(@over / @under) }
fn Exact.ceiling(self) -> Int { Int((@over + @under - 1) / @under) }
fn Exact.is_under(self, other: Exact) -> Bool { @over * other.under < other.over * @under }

data PlainWay {
  method: Method,
  cents: Exact,
  quarried_kg: Exact,
  others_kg: List<(Int, Exact)>,
  others_cents: Exact,
}

// Follows 1,000 kg of fresh rock. If a share `s` of oversize survives each later pass, each
// kilogram of it is fed `1 / (1 - s)` times, so the amounts here are `broken` times too large.
fn plain_way(works: Works, order: Order, method: Method) -> PlainWay? {
  face = works.yard.faces[method.face]
  if not face.is_open { return none }
  if order.stone.quality is some(quality) and not face.qualities.has(quality) { return none }
  fresh = try works.yields.fresh(try face.rock, method.setting)

  var cents = i128(face.cost_per_tonne.units + works.settings[method.setting].cost_per_tonne.units)
  var kg = Map.of(works.prices.keys(), product => (product, i128(fresh.kg_of(product))))
  var broken = i128(1)
  if method.recrush_setting is some(setting) {
    again = try works.yields.again(face.rock, setting)
    left_kg = kg[oversize]
    broken = 1000 - i128(again.kg_of(oversize))
    if left_kg == 0 or broken == 0 { return none }
    cents = cents * broken + left_kg * works.settings[setting].cost_per_tonne.units
    for product in works.prices.keys() {
      kg[product] = kg[product] * broken + left_kg * again.kg_of(product)
    }

    kg[oversize] = 0
  }

  under = kg[order.stone.product]
  if under == 0 { return none }
  others = kg.filter((product, weight) => product != order.stone.product and weight > 0)
  worth = others.map((product, weight) => weight * works.prices[product].units).sum()
  PlainWay {
    method,
    cents: Exact { over: cents * order.kg, under },
    quarried_kg: Exact { over: broken * 1000 * order.kg, under },
    others_kg: others.map((product, weight) => (product, Exact { over: weight * order.kg, under })),
    others_cents: Exact { over: worth * order.kg, under: under * 1000 },
  }
}

fn expect_plain_margin(works: Works, order: Order, margin: Margin) {
  var ways = List<PlainWay>()
  for face, _ in works.yard.faces {
    for setting, _ in works.settings {
      for recrush_setting in [none] + works.settings.map((id, _) => some(id)) {
        ways.push(plain_way(works, order, Method { face, setting, recrush_setting }) else continue)
      }
    }
  }

  revenue = order.price_per_tonne.units * order.kg / 1000
  expect margin.order == order.id and margin.revenue.units == revenue
  making = margin.making else {
    expect ways.is_empty() and margin.verdict == :no_known_way
    return
  }

  way = ways.first_where(way => way.method == making.method) else panic("there's no such way")
  (cost, value) = (way.cents.ceiling(), way.others_cents.floor())
  expect making.cost.units == cost and making.byproduct_value.units == value
  expect making.quarried_kg == way.quarried_kg.ceiling()
  expect making.byproducts == way.others_kg.map(((product, kg)) => (product, kg.floor()))
  expect margin.verdict
    == if cost < revenue {
      :profitable
    } else if cost < revenue + value {
      :needs_byproducts
    } else {
      :unprofitable
    }

  paying = ways.filter(one => one.cents.ceiling() < revenue + one.others_cents.floor())
  expect (margin.verdict == :unprofitable) == paying.is_empty()

  rivals = if margin.verdict == :needs_byproducts { paying } else { copy ways }
  for other in rivals.filter(one => not rivals.any(rival => rival.cents.is_under(one.cents))) {
    expect cost == other.cents.ceiling() and value >= other.others_cents.floor()
  }

  expect (margin.verdict == :profitable) == ways.any(one => one.cents.ceiling() < revenue)
}

// Costs and shares have few values, so that ways often tie.
type Few = Int where 0 <= it <= 2
type Product = Int where 1 <= it <= 4
type OrderKg = Int where 1 <= it <= 1_000_000_000

data DrawnFace { is_hard: Bool, is_approved: Bool, is_closed: Few, cost: Few }
data DrawnOrder { product: Product, kg: OrderKg, is_for_concrete: Bool, cents_per_tonne: u16 }

test "any quarry's margins agree with a plain costing of every way" (
  faces: [DrawnFace; 3],
  setting_costs: [Few; 2],
  prices: [u16; 4],
  shares: [[Few; 5]; 8],
  wanted: [DrawnOrder; 4],
) {
  var works = sample_works()
  for at, cost in setting_costs {
    works.settings[at + 1].cost_per_tonne = Money.units(cost * 137)
  }

  for at, cents in prices { works.prices[at + 1] = Money.units(cents) }

  // Each rock, setting and pass has a yield, unless its shares are all 0.
  var tallies = List<balance.Tally>()
  for at, parts in shares {
    weights = samples.weighed(List.filled_by(4, id => (id + 1, Size(parts[id]))), parts[4])
    if weights.fed_kg == 0 { continue }
    tallies.push(samples.tally(works.yard.faces[at % 2 + 1].rock, at / 2 % 2 + 1, at >= 4, weights))
  }

  works.yields = yields.learn(tallies)
  for at, drawn in faces {
    works.yard.faces[at + 1] = yard.Face {
      rock: if drawn.is_hard { "hard" } else { "soft" },
      qualities: if drawn.is_approved { Set.of(["concrete"]) } else { Set() },
      cost_per_tonne: Money.units(drawn.cost * 137),
      is_open: drawn.is_closed < 2,
    }
  }

  orders = List.filled_by(4, id => Order {
    ..order_for(
      id,
      wanted[id].product,
      wanted[id].kg,
      if wanted[id].is_for_concrete { "concrete" } else { none },
    ),
    price_per_tonne: Money.units(wanted[id].cents_per_tonne % 2000),
  })

  for at, margin in of(works, orders) { expect_plain_margin(works, orders[at], margin) }
}
