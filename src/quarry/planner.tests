import ./samples {
  aggregate, chips, dust, empty_pile, hard, order_for, sample_works, soft, stock, tally, tonne,
}
import ./schedule { Step }
import ./yard { Source, oversize }

fn Plan.tonnes_from(self, source: Source) -> Int {
  @draft.schedule.steps.sum(step => {
    if step is :run(run) and run.source == source { run.weights.fed_kg / 1000 } else { 0 }
  })
}

fn Plan.shortfalls(self) -> List<Int> { @draft.orders.map(order => Int(order.kg)) }

fn hard_rock_only() -> Works {
  var site = sample_works()
  site.yard.faces[soft].is_open = false
  site
}

test "with no orders, or enough in stock, nothing is crushed" {
  var site = sample_works()
  site.yard.piles[chips].stock = stock(5000, [soft])
  expect propose(site, [], 40h).draft.schedule.steps.is_empty()
  plan = propose(site, [order_for(1, chips, 5000)], 0h)
  expect plan.shortfalls() == [0] and plan.draft.cost == 0
}

test "each order gets the setting that makes it cheapest" {
  plan = propose(sample_works(), [order_for(1, chips, 60_000)], 40h)
  expect plan.draft.schedule.steps[0] is :run(run) and run.setting == 2
  expect plan.shortfalls() == [0] and plan.draft.cost == 600 and plan.draft.time_left == 38h
}

test "whole tonnes never leave an order a little short, or make much too much" {
  kg = each(1, 399, 401, 1234, 99_999, 100_000, 100_001, 777_777)
  plan = propose(hard_rock_only(), [order_for(1, aggregate, kg)], 40h)
  expect plan.shortfalls() == [0] and plan.draft.schedule.yard.piles[aggregate].stock.kg < 1000
}

test "dust that nobody wants stops the crusher, until somebody does" {
  var site = sample_works()
  site.yard.piles[dust].capacity_kg = 20_000
  wanted = order_for(1, aggregate, 100_000)
  blocked = propose(site, [wanted], 40h)
  expect 46_000 <= blocked.shortfalls()[0] <= 47_000 and not blocked.is_cut_short
  expect propose(site, [wanted, order_for(2, dust, 30_000)], 40h).shortfalls() == [0, 0]
}

test "small piles pass on far more than they hold" {
  var site = hard_rock_only()
  for pile in [oversize, aggregate] { site.yard.piles[pile].capacity_kg = 10_000 }
  plan = propose(site, [order_for(1, aggregate, 500_000)], 40h)
  expect plan.shortfalls() == [0] and plan.tonnes_from(:pile(oversize)) >= 249
}

test "a pile that's over its capacity is used again once loads have brought it down" {
  var site = sample_works()
  site.yard.piles[chips] = yard.Pile { ..empty_pile(chips, 10_000), stock: stock(30_000, [hard]) }
  expect propose(site, [order_for(1, chips, 90_000)], 40h).shortfalls() == [0]
}

test "when there isn't time for all, the order that comes first is filled first" {
  plan = propose(sample_works(), [order_for(7, chips, 50_000), order_for(3, chips, 50_000)], 2h)
  expect plan.shortfalls() == [0, 40_000]
}

test "one pile serves a quality first, and then takes the cheaper face" {
  orders = [order_for(1, aggregate, 400_000), order_for(2, aggregate, 100_000, "concrete")]
  plan = propose(sample_works(), orders, 40h)
  expect plan.shortfalls() == [0, 0]
  expect 200 <= plan.tonnes_from(:face(hard)) <= 201 and plan.tonnes_from(:face(soft)) >= 999
}

test "a spoiled pile fills no order for a quality, but a clean one beside it does" {
  var site = sample_works()
  site.yard.piles[aggregate].stock = stock(500_000, [hard, soft])
  orders = [order_for(1, aggregate, 100_000, "concrete")]
  expect propose(site, orders, 40h).draft.schedule.steps.is_empty()

  site.yard.piles[5] = empty_pile(aggregate)
  expect propose(site, orders, 40h).shortfalls() == [0]
}

test "oversize of one rock is planned by that rock's yield, though another could have joined it" {
  var site = sample_works()
  site.yields = yields.learn(
    [
      tally([hard], 1, false, tonne(500, 500, 0, 0)),
      tally([hard], 1, true, tonne(0, 1000, 0, 0)),
      tally([soft], 1, false, tonne(10, 10, 0, 980)),
      tally([soft], 1, true, tonne(0, 500, 0, 500)),
    ],
    site.yard.faces,
  )
  plan = propose(site, [order_for(1, aggregate, 100_000)], 40h)
  expect plan.tonnes_from(:face(hard)) == 100 and plan.tonnes_from(:pile(oversize)) == 50
}

test "a plan that needs too many steps says that it was cut short" {
  var site = hard_rock_only()
  site.yard.piles[aggregate].capacity_kg = 400
  site.yard.piles[chips].capacity_kg = 9_000_000
  plan = propose(site, [order_for(1, aggregate, 9_000_000)], 168h)
  expect plan.is_cut_short and plan.draft.schedule.steps.size == 5000
}
