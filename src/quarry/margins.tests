import ./samples { aggregate, chips, dust, hard, order_for, sample_works, soft }
import ./yard { Price, oversize }

fn margin_at(price_per_tonne: Price, quality: Text?, site: Works = sample_works()) -> Margin {
  of(site, [Order { ..order_for(1, aggregate, 100_000, quality), price_per_tonne }])[0]
}

// A hundred tonnes take 200 of hard rock at 5.00, and 50 through again at 1.00. That's 1,050.00,
// and it leaves 50 tonnes of chips at 10.00 and 40 of dust at 3.00.
test "an order is costed with its oversize crushed again" {
  expect margin_at(10, "concrete") == Margin {
    order: 1,
    verdict: :needs_byproducts,
    revenue: 1000,
    making: Making {
      method: Method { face: hard, setting: 1, recrush_setting: 1 },
      quarried_kg: 200_000,
      cost: 1050,
      byproducts: [(chips, 50_000), (dust, 40_000)],
      byproduct_value: 620,
    },
  }
}

test "breaking even isn't a profit" {
  expect margin_at(10.51, "concrete").verdict == :profitable
  expect margin_at(10.50, "concrete").verdict == :needs_byproducts
  expect margin_at(4.31, "concrete").verdict == :needs_byproducts
  expect margin_at(4.30, "concrete").verdict == :unprofitable
}

test "a cheaper face only counts if it's open, and approved for the order" {
  expect margin_at(10, none).verdict == :profitable
  expect margin_at(10, none).making?.method.face == soft
  expect margin_at(10, "rail").verdict == :no_known_way

  var site = sample_works()
  site.yard.faces[soft].is_open = false
  expect margin_at(10, none, site).verdict == :needs_byproducts
}

// The fine setting would make 100 tonnes of aggregate too, beside 600 of chips that pay for it all.
test "a wasteful way of making an order doesn't rescue it" {
  expect margin_at(0, "concrete").verdict == :unprofitable
}

test "oversize that can't be crushed again is a by-product" {
  var site = sample_works()
  site.prices[oversize] = 20
  site.yields.learned.retain((combination, _) => not combination.is_recrush)
  making = margin_at(1, "concrete", site).making else panic("there's a way")
  expect making.method.recrush_setting is none and making.byproducts[0] == (oversize, 50_000)
  expect making.cost == 1250 and making.byproduct_value == 1612.50
}

test "the largest order at the highest costs and the poorest yields can be costed" {
  var site = sample_works()
  site.yard.faces[hard].cost_per_tonne = 10_000
  site.settings[1].cost_per_tonne = 10_000
  site.prices[dust] = 10_000
  site.yields = yields.learn(
    [
      samples.tally([hard], 1, false, samples.tonne(1, 0, 0, 999)),
      samples.tally([hard], 1, true, samples.tonne(0, 1, 0, 999)),
    ],
    site.yard.faces,
  )
  margin = of(site, [order_for(1, aggregate, 1_000_000_000)])[0]
  expect margin.verdict == :unprofitable and margin.making?.quarried_kg == 1_000_000_000_000_000
}
