// The examples come first, and then the tests on quarries from drawn_quarries.tests. The checks
// that they share are in plan_checks.tests.
import ./drawn_quarries {
  DrawnFace, DrawnOrder, DrawnPile, DrawnYield, Part, Product, blending_quarry, drawn_orders,
  drawn_works, hauling_quarry, large_quarry, mixed_quarry, one_way_quarry, overfull_quarry,
  plain_hauling_quarry, quarry_of_forty_faces, roomy_quarry, seeds_that_add_hauls,
  seeds_with_a_choice_of_dumps, seeds_with_a_dusty_blend,
}
import ./plan_checks { checked_plan, expect_safe_in_truth, expect_workable, is_mixed }
import ./samples {
  aggregate, chips, dump_for, dust, empty_pile, field, hard, order_for, pit, sample_works, soft,
  stock, tally, tonne, with_dumps,
}
import ./yard { Source, oversize }
import ./yields

fn Plan.tonnes_from(self, source: Source) -> Int {
  @draft.schedule.steps.sum(step => {
    if step is :run(run) and run.source == source { run.weights.fed_kg / 1000 } else { 0 }
  })
}

fn Plan.shortfalls(self) -> List<Int> { @draft.orders.map(order => Int(order.kg)) }

// The week's total for each pile and dump.
fn Plan.hauled(self) -> List<(Int, Int, Int)> {
  var totals = Map<(Int, Int), Int>()
  for haul in @draft.schedule.hauls() { totals.get_or_insert((haul.pile, haul.dump), 0) += haul.kg }
  totals.map((key, kg) => (key.0, key.1, kg)).sorted()
}

fn hard_rock_only() -> Works {
  var works = sample_works()
  works.yard.faces[soft].is_open = false
  works
}

// ## Examples: orders and hours

test "with no orders, or enough in stock, nothing is crushed" {
  var works = sample_works()
  works.yard.piles[chips].stock = stock(5000, [soft])
  expect propose(works, [], 40h).draft.schedule.steps.is_empty()
  plan = propose(works, [order_for(1, chips, 5000)], 0h)
  expect plan.shortfalls() == [0] and plan.draft.cost() == 0
}

test "each order gets the setting that makes it cheapest" {
  plan = propose(sample_works(), [order_for(1, chips, 60_000)], 40h)
  expect plan.draft.schedule.steps[0] is :run(run) and run.setting == 2
  expect plan.shortfalls() == [0] and plan.draft.cost() == 600 and plan.draft.time_left == 38h
}

test "when there isn't time for all, the order that comes first is filled first" {
  plan = propose(sample_works(), [order_for(7, chips, 50_000), order_for(3, chips, 50_000)], 2h)
  expect plan.shortfalls() == [0, 40_000]
}

// The order for chips is the only way to be rid of new ones, so those in stock are kept back.
test "an order is loaded from stock, if the runs that were to fill it can't all be made" {
  var works = hard_rock_only()
  for _, edit pile in works.yard.piles { pile.capacity_kg = 5000 }
  works.yard.piles[5] = yard.Pile { ..empty_pile(chips, 5000), stock: stock(40_000, [hard]) }
  works.yields = yields.learn([
    tally("hard", 1, false, tonne(280, 140, 560, 0)),
    tally("hard", 1, true, tonne(0, 0, 0, 875)),
  ])
  orders = [order_for(1, chips, 40_000), order_for(2, oversize, 1), order_for(3, aggregate, 10_000)]
  expect propose(works, orders, 40h).shortfalls()[0] == 0
}

// ## Examples: whole tonnes

test "whole tonnes never leave an order a little short, or make much too much" {
  kg = each(1, 399, 401, 1234, 99_999, 100_000, 100_001, 777_777)
  plan = propose(hard_rock_only(), [order_for(1, aggregate, kg)], 40h)
  expect plan.shortfalls() == [0] and plan.draft.schedule.yard.piles[aggregate].stock.kg < 1000
}

// The cheapest mix has a fraction of a tonne at setting 1, and a whole one makes too many chips.
test "rounding one run up doesn't use the space that a longer one needs" {
  var works = hard_rock_only()
  works.yard.faces[hard].cost_per_tonne = 0
  works.yard.piles[chips].capacity_kg = 5000
  works.yields = yields.learn([
    tally("hard", 1, false, tonne(0, 412, 412, 0)),
    tally("hard", 2, false, tonne(0, 688, 99, 99)),
  ])
  expect propose(works, [order_for(1, aggregate, 34_060)], 1h).shortfalls() == [0]
}

test "more rock is dug if the last of an order needs less than a tonne of oversize crushed again" {
  var works = hard_rock_only()
  works.yields = yields.learn([
    tally("hard", 1, false, tonne(412, 0, 0, 0)),
    tally("hard", 1, true, tonne(each(0, 28), 0, 0, 972)),
  ])
  expect propose(works, [order_for(1, dust, each(1, 1000, 36_274))], 40h).shortfalls() == [0]
}

test "oversize that's left from a quality, and gives nothing by itself, doesn't stop a small order" {
  var works = sample_works()
  works.yields = yields.learn([
    tally("hard", 1, false, tonne(875, 0, 0, 0)),
    tally("hard", 1, true, tonne(0, 0, 0, 0)),
    tally("soft", 1, false, tonne(900, 0, 0, 0)),
    tally("soft", 1, true, tonne(0, 800, 0, 0)),
  ])
  orders = [order_for(1, oversize, 1, "concrete"), order_for(2, aggregate, 2)]
  expect propose(works, orders, 40h).shortfalls() == [0, 0]
}

// ## Examples: room on the piles

test "dust that nobody wants stops the crusher, until somebody does" {
  var works = sample_works()
  works.yard.piles[dust].capacity_kg = 20_000
  wanted = order_for(1, aggregate, 100_000)
  blocked = propose(works, [wanted], 40h)
  expect 46_000 <= blocked.shortfalls()[0] <= 47_000 and not blocked.is_cut_short
  expect propose(works, [wanted, order_for(2, dust, 30_000)], 40h).shortfalls() == [0, 0]
}

test "small piles pass on far more than they hold" {
  var works = hard_rock_only()
  for pile in [oversize, aggregate] { works.yard.piles[pile].capacity_kg = 10_000 }
  plan = propose(works, [order_for(1, aggregate, 500_000)], 40h)
  expect plan.shortfalls() == [0] and plan.tonnes_from(:pile(oversize)) >= 249
}

// A pile can't be deleted, so this is how a manager would take one out of use.
test "a pile with almost no space doesn't keep a plan from using the large one beside it" {
  var works = sample_works()
  works.yard.piles[aggregate].capacity_kg = each(1, 300, 5000)
  works.yard.piles[5] = empty_pile(aggregate)
  plan = propose(works, [order_for(1, aggregate, 1_000_000)], 40h)
  expect plan.shortfalls() == [0] and plan.draft.schedule.steps.size == 2
}

test "a setting whose dust has no room doesn't keep a plan from using one that makes none" {
  var works = hard_rock_only()
  works.yard.piles[dust].capacity_kg = 100
  works.yields = yields.learn([
    tally("hard", 1, false, tonne(0, 800, 0, 200)),
    tally("hard", 2, false, tonne(0, 500, 0, 0)),
  ])
  plan = propose(works, [order_for(1, aggregate, 40_000), order_for(2, dust, 10_000)], 40h)
  expect plan.shortfalls() == [0, 10_000]
}

test "a pile that's over its capacity is used again once loads have brought it down" {
  var works = sample_works()
  works.yard.piles[chips] = yard.Pile { ..empty_pile(chips, 10_000), stock: stock(30_000, [hard]) }
  expect propose(works, [order_for(1, chips, 90_000)], 40h).shortfalls() == [0]
}

// ## Examples: qualities

test "one pile serves a quality first, and then takes the cheaper face" {
  orders = [order_for(1, aggregate, 400_000), order_for(2, aggregate, 100_000, "concrete")]
  plan = propose(sample_works(), orders, 40h)
  expect plan.shortfalls() == [0, 0]
  expect 200 <= plan.tonnes_from(:face(hard)) <= 201 and plan.tonnes_from(:face(soft)) >= 999
}

test "the rarer quality goes first, so that the commoner one's leftovers don't spoil its pile" {
  var works = sample_works()
  works.yard.faces[hard].qualities.add("rail")
  works.yard.faces[soft].qualities.add("concrete")
  orders = [order_for(1, dust, 1, "concrete"), order_for(2, dust, 1, "rail")]
  expect propose(works, orders, 40h).shortfalls() == [0, 0]
}

test "two qualities that share a pile get the one face that's approved for both" {
  var works = sample_works()
  works.yard.faces[hard].qualities.add("rail")
  works.yard.faces[soft].qualities.add("concrete")
  works.yard.faces[3] = samples.face("soft", ["rail"], 2)
  orders = [order_for(1, dust, 1, "concrete"), order_for(2, dust, 1, "rail")]
  expect propose(works, orders, 40h).shortfalls() == [0, 0]
}

test "a spoiled pile fills no order for a quality, but a clean one beside it does" {
  var works = sample_works()
  works.yard.piles[aggregate].stock = stock(500_000, [hard, soft])
  orders = [order_for(1, aggregate, 100_000, "concrete")]
  expect propose(works, orders, 40h).draft.schedule.steps.is_empty()

  works.yard.piles[5] = empty_pile(aggregate)
  expect propose(works, orders, 40h).shortfalls() == [0]
}

// ## Examples: oversize that another rock could join

test "oversize of one rock is planned by that rock's yield, though another could have joined it" {
  var works = sample_works()
  works.yields = yields.learn([
    tally("hard", 1, false, tonne(500, 500, 0, 0)),
    tally("hard", 1, true, tonne(0, 1000, 0, 0)),
    tally("soft", 1, false, tonne(10, 10, 0, 980)),
    tally("soft", 1, true, tonne(0, 500, 0, 500)),
  ])
  plan = propose(works, [order_for(1, aggregate, 100_000)], 40h)
  expect plan.tonnes_from(:face(hard)) == 100 and plan.tonnes_from(:pile(oversize)) == 50
}

test "oversize that's worse than the average doesn't use up the space that fresh rock needs" {
  var works = sample_works()
  works.yard.piles[oversize].stock = stock(500_000, [soft])
  works.yard.piles[dust].capacity_kg = 50_000
  works.yields = yields.learn([
    tally("hard", 1, false, tonne(100, 600, 0, 300)),
    tally("hard", 1, true, samples.weighed([(aggregate, 9000)])),
    tally("soft", 1, true, tonne(0, 100, 0, 900)),
  ])
  expect propose(works, [order_for(1, aggregate, 90_000)], 40h).shortfalls() == [0]
}

// The setting's average is 90 kg of dust in a tonne of oversize, but this pile's rock gives 900.
test "dusty oversize doesn't overfill the dust pile, though a cleaner rock could join it" {
  var works = sample_works()
  works.yard.piles[oversize].stock = stock(100_000, [soft])
  works.yard.piles[dust].capacity_kg = 50_000
  works.yields = yields.learn([
    tally("hard", 1, false, tonne(100, 100, 0, 800)),
    tally("hard", 2, false, tonne(0, 0, 1000, 0)),
    tally("hard", 1, true, samples.weighed([(aggregate, 9000)])),
    tally("soft", 1, true, tonne(0, 100, 0, 900)),
  ])
  plan = propose(works, [order_for(1, aggregate, 91_000), order_for(2, chips, 10_000)], 40h)
  expect plan.shortfalls()[1] == 0 and plan.shortfalls()[0] <= 86_000

  // Ten tonnes are for the chips. A tenth of the rest joins the oversize, and gives no more dust.
  coarse = plan.tonnes_from(:face(hard)) - 10
  expect coarse * 800 + plan.tonnes_from(:pile(oversize)) * 900 - coarse * 90 <= 50_000
}

// Only the last face's oversize can be crushed again, since the dust's one pile is kept for
// concrete.
test "a face that's worth a try gets one, however many others are alike" {
  var works = sample_works()
  works.yard.faces = Map.of_pairs(List.filled_by(200, id => {
    (id, samples.face("hard", if id == 199 { ["concrete"] } else { [] }, 4))
  }))

  works.yard.piles[oversize] = yard.Pile { ..empty_pile(oversize, 9000), stock: stock(9000, [199]) }
  works.yard.piles[dust].kept_for.add("concrete")
  works.yields = yields.learn([
    tally("hard", 1, false, tonne(400, 600, 0, 0)),
    tally("hard", 1, true, tonne(0, 900, 0, 100)),
  ])
  expect checked_plan(works, [order_for(1, aggregate, 300_000)]).shortfalls() == [0]
}

// ## Examples: mixed oversize

// A tonne of the mix is stated to give 500 kg each of aggregate and dust, and may give all of
// either.
fn with_mixed_oversize(kg: Size) -> Works {
  var works = sample_works()
  works.yard.piles[oversize].stock = stock(kg, [hard, soft])
  works.yields = yields.learn([
    tally("hard", 1, true, tonne(0, 1000, 0, 0)),
    tally("soft", 1, true, tonne(0, 0, 0, 1000)),
  ])

  works
}

test "room for a mix is set aside where the run tips, and then on the product's other piles" {
  var works = with_mixed_oversize(100_000)
  works.yard.piles[dust].capacity_kg = 30_000
  works.yard.piles[5] = empty_pile(dust, 30_000)
  works.yard.piles[6] = yard.Pile { ..empty_pile(dust), kept_for: Set.of(["concrete"]) }
  plan = propose(works, [order_for(1, aggregate, 50_000)], 40h)
  expect plan.shortfalls() == [20_000]
  expect [dust, 5, 6].map(id => plan.draft.schedule.yard.piles[id].most_kg()) == [30_000, 30_000, 0]
}

test "a mix isn't crushed if one of its rocks makes a product that has no pile" {
  var works = with_mixed_oversize(100_000)
  works.yard.piles.swap_remove(dust)
  works.yields = yields.learn([
    tally("hard", 1, true, samples.weighed([(aggregate, 9_000_000)])),
    tally("soft", 1, true, tonne(0, 0, 0, 1000)),
  ])
  expect propose(works, [order_for(1, aggregate, 1000)], 40h).draft.schedule.steps.is_empty()
}

test "a pile whose space is all set aside doesn't keep a plan from using the one beside it" {
  var works = with_mixed_oversize(500_000)
  works.yard.piles[aggregate].capacity_kg = 30_000
  works.yard.piles[5] = empty_pile(aggregate)
  expect propose(works, [order_for(1, aggregate, 250_000)], 40h).shortfalls() == [0]
}

test "a clean mix is crushed before a dusty rock joins it, if there'd be no room afterward" {
  var works = with_mixed_oversize(100_000)
  works.yard.faces[3] = samples.face("chalk", [], 1)
  works.yard.piles[dust].capacity_kg = 10_000
  works.yields = yields.learn([
    tally("hard", 1, true, samples.weighed([(aggregate, 9000)])),
    tally("soft", 1, true, tonne(0, 1000, 0, 0)),
    tally("chalk", 1, false, tonne(100, 0, 900, 0)),
    tally("chalk", 1, true, samples.weighed([(dust, 100)])),
  ])
  orders = [order_for(1, aggregate, 90_000), order_for(2, chips, 9000)]
  expect propose(works, orders, 40h).shortfalls() == [0, 0]
}

// ## Examples: hauling to make room for a run

test "just the dust that has no room is hauled, to the cheapest dump first" {
  kg = each(75_001, 120_000, 120_001, 299_999, 300_000)
  plan = checked_plan(with_dumps(), [order_for(1, aggregate, kg)])
  tonnes = kg.ceil_div(600)
  surplus_kg = tonnes * 400 - 50_000
  expect plan.shortfalls() == [0] and plan.tonnes_from(:face(hard)) == tonnes
  expect plan.hauled()
    == [(dust, pit, min(surplus_kg, 30_000)), (dust, field, surplus_kg - 30_000)].filter(
      total => total.2 > 0
    )
}

test "nothing is hauled just to save money" {
  var works = with_dumps()
  works.yard.faces[soft].cost_per_tonne = 100
  works.yields = yields.learn([
    tally("hard", 1, false, tonne(0, 600, 0, 400)),
    tally("soft", 1, false, tonne(0, 600, 0, 0)),
  ])
  plan = checked_plan(works, [order_for(1, aggregate, 300_000)])
  expect plan.shortfalls() == [0] and plan.hauled() == []
}

test "the price of hauling counts in choosing the rock" {
  var works = with_dumps()
  works.yard.piles[dust].stock = stock(50_000, [hard])
  works.yields = yields.learn([
    tally("hard", 1, false, tonne(0, 600, 0, 100)),
    tally("soft", 1, false, tonne(0, 600, 0, 400)),
  ])
  (price, face) = each((1, soft), (9, hard))
  works.dumps = Map.of_pairs([(pit, dump_for([dust], yard.Money.units(price * 100)))])
  expect checked_plan(works, [order_for(1, aggregate, 60_000)]).tonnes_from(:face(face)) == 100
}

test "a cheap dump is kept for the product that has no other" {
  var works = with_dumps()
  works.yard.piles[chips].capacity_kg = 10_000
  works.dumps[pit].product_ids.add(chips)
  works.yields = yields.learn([tally("hard", 1, false, tonne(0, 500, 100, 400))])
  plan = checked_plan(works, [order_for(1, aggregate, 200_000)])
  expect plan.shortfalls() == [0]
    and plan.hauled() == [(chips, pit, 30_000), (dust, field, 110_000)]
}

test "dust that an order can take isn't hauled, even while a quality is being made" {
  var works = with_dumps()
  works.yields = yields.learn([
    tally("hard", 1, false, tonne(0, 600, 0, 400)),
    tally("soft", 1, false, tonne(0, 0, 1000, 0)),
    tally("hard", 2, false, tonne(0, 0, 1000, 0)),
  ])
  plan = checked_plan(works, [
    order_for(1, aggregate, 300_000, "concrete"),
    order_for(2, dust, 130_000),
    order_for(3, chips, 100_000),
  ])
  expect plan.hauled() == [(dust, pit, 20_000)] and plan.draft.cost() == 2500 + 300 + 40
}

test "oversize is hauled if that's cheaper than crushing it again" {
  var works = with_dumps()
  works.yard.piles[oversize].capacity_kg = 10_000
  works.yields = yields.learn([
    tally("hard", 1, false, tonne(400, 600, 0, 0)),
    tally("hard", 1, true, tonne(0, 0, 0, 1000)),
  ])
  works.dumps[pit] = dump_for([oversize], 2)
  plan = checked_plan(works, [order_for(1, aggregate, 120_000)])
  expect plan.hauled() == [(oversize, pit, 20_000)] and plan.tonnes_from(:pile(oversize)) == 50
}

test "hauls are few and large, though a small pile keeps each run to a tonne" {
  var works = with_dumps()
  works.yard.piles[aggregate].capacity_kg = 1000
  plan = checked_plan(works, [order_for(1, aggregate, 300_000)])
  expect plan.hauled() == [(dust, pit, 30_000), (dust, field, 120_000)]
  expect plan.draft.schedule.hauls().size == 4
}

test "oversize is hauled in large loads too, though some of it is crushed again" {
  var works = with_dumps()
  works.yard.piles[aggregate].capacity_kg = 1000
  works.yard.piles[oversize].capacity_kg = 50_000
  works.yields = yields.learn([
    tally("hard", 1, false, tonne(400, 600, 0, 0)),
    tally("hard", 1, true, tonne(0, 100, 0, 900)),
  ])
  works.dumps = Map.of_pairs([(pit, dump_for([oversize], 2))])
  plan = checked_plan(works, [order_for(1, aggregate, 200_000)])
  expect plan.shortfalls() == [0] and plan.tonnes_from(:pile(oversize)) > 50
  expect plan.draft.schedule.hauls().size == 1
}

// ## Examples: clearing a pile

test "piles that are over their capacity come down just far enough, even two at once" {
  var works = with_dumps()
  works.yard.piles[dust].stock = stock(70_000, [hard])
  works.yard.piles[chips] = yard.Pile { ..empty_pile(chips, 10_000), stock: stock(10_001, [hard]) }
  works.dumps[field].product_ids.add(chips)
  works.yields = yields.learn([tally("hard", 1, false, tonne(0, 600, 100, 300))])
  plan = checked_plan(works, [order_for(1, aggregate, 6000), order_for(2, dust, 5000)])
  expect plan.shortfalls() == [0, 0]
    and plan.hauled() == [(chips, field, 1001), (dust, pit, 18_000)]
  expect plan.draft.schedule.hauls().size == 2
}

test "a pile isn't brought down if the permit would then leave no room for a run" {
  var works = with_dumps()
  works.dumps[field].is_open = false
  (kg, short_kg) = each((79_600, 5400), (79_601, 6000), (90_000, 6000))
  works.yard.piles[dust].stock = stock(kg, [hard])
  expect checked_plan(works, [order_for(1, aggregate, 6000)]).shortfalls() == [short_kg]
}

test "a pile is brought down first, if the hours would otherwise go on a poorer run" {
  var works = with_dumps()
  works.yard.piles[dust].stock = stock(51_000, [hard])
  works.yields = yields.learn([
    tally("hard", 1, false, tonne(0, 600, 0, 400)),
    tally("hard", 2, false, tonne(0, 600, 0, 0)),
  ])
  expect checked_plan(works, [order_for(1, aggregate, 60_000)], 1h).shortfalls() == [0]
}

test "of several spoiled piles, only the lightest is emptied for a quality" {
  var works = with_dumps()
  lightest = each(aggregate, 5, 6)
  for id in [aggregate, 5, 6] {
    kg = if id == lightest { 1000 } else { 9000 + id }
    works.yard.piles[id] = yard.Pile { ..empty_pile(aggregate), stock: stock(kg, [soft]) }
  }

  plan = checked_plan(works, [order_for(1, aggregate, 60_000, "concrete")])
  expect plan.shortfalls() == [0] and plan.hauled() == [(lightest, field, 1000)]
}

test "a spoiled pile is left alone unless all of it can go" {
  var works = with_dumps()
  works.yard.piles[aggregate].stock = stock(10_000, [soft])
  (permit_kg, short_kg) = each((9999, 60_000), (10_000, 0))
  works.dumps[field].permit_kg = permit_kg
  expect checked_plan(works, [order_for(1, aggregate, 60_000, "concrete")]).shortfalls()
    == [short_kg]
}

test "emptying a pile leaves the cheap dump to the dust, if that has no other" {
  var works = with_dumps()
  works.yard.piles[aggregate].stock = stock(10_000, [soft])
  works.dumps[pit].product_ids.add(aggregate)
  works.dumps[field].product_ids = Set.of([aggregate])
  plan = checked_plan(works, [order_for(1, aggregate, 120_000, "concrete")])
  expect plan.shortfalls() == [0]
  expect plan.hauled() == [(aggregate, field, 10_000), (dust, pit, 30_000)]
}

test "spoiled oversize is only emptied if crushing again for a quality is worth that" {
  var works = with_dumps()
  works.yard.piles[aggregate].stock = stock(1000, [soft])
  (kg, is_emptied) = each((1000, true), (100_000, false))
  works.yard.piles[oversize].stock = stock(kg, [soft])
  works.dumps[field].product_ids.add(oversize)
  works.yields = yields.learn([
    tally("hard", 1, false, tonne(400, 600, 0, 0)),
    tally("hard", 1, true, tonne(0, 1000, 0, 0)),
  ])
  plan = checked_plan(works, [order_for(1, aggregate, 60_100, "concrete")])
  expect plan.shortfalls() == [0] and plan.hauled().has((oversize, field, kg)) == is_emptied
}

test "two qualities that no face shares use one pile in turn, once its leftovers are hauled" {
  var works = with_dumps()
  works.yard.faces[3] = samples.face("hard", ["rail"], 4)
  orders = [order_for(1, aggregate, 1000, "concrete"), order_for(2, aggregate, 1000, "rail")]
  plan = checked_plan(works, orders)
  expect plan.shortfalls() == [0, 0] and plan.hauled() == [(aggregate, field, 200)]
}

// ## Examples: the limit on steps

test "a plan that needs too many steps says that it was cut short" {
  var works = hard_rock_only()
  works.yard.piles[aggregate].capacity_kg = 400
  works.yard.piles[chips].capacity_kg = 9_000_000
  plan = propose(works, [order_for(1, aggregate, 9_000_000)], 168h)
  expect plan.is_cut_short and plan.draft.schedule.steps.size == 5000
}

test "a plan that hauls stops at the same number of steps" {
  var works = with_dumps()
  works.yard.piles[dust].capacity_kg = 400
  plan = propose(works, [order_for(1, aggregate, 9_000_000)], 168h)
  expect plan.is_cut_short and 4990 < plan.draft.schedule.steps.size <= 5000
}

// ## Drawn: any plan can be carried out

test "any quarry's plan can be carried out" (
  faces: [DrawnFace; 3],
  piles: [DrawnPile],
  learned: [DrawnYield; 6],
  wanted: [DrawnOrder],
  hours: Part,
) {
  set_time_limit(120s)
  (works, orders) = (drawn_works(faces, piles, learned), drawn_orders(wanted))
  expect_workable(works, orders, 2h * hours, propose(works, orders, 2h * hours))
}

// Few of those quarries have rocks whose oversize differs, and a pile that they compete for.
test "a plan can be carried out when each rock's oversize has a yield of its own" (
  parts: [[Part; 5]; 9],
  piles: [DrawnPile; 5],
  wanted: [DrawnOrder; 3],
) {
  faces = List.filled_by(3, rock => DrawnFace { rock, qualities: rock, cost: 1 })
  learned = List.filled_by(9, at => {
    DrawnYield { face: at / 3, is_fine: at % 3 == 1, is_recrush: at % 3 == 2, parts: parts[at] }
  })

  roomy = piles[..].map(pile => DrawnPile { ..pile, capacity_kg: 300_000, kept_for: none })
  (works, orders) = (drawn_works(faces, roomy, learned), drawn_orders(wanted))
  expect_workable(works, orders, 40h, propose(works, orders, 40h))
}

test "whatever a mixed pile really holds, following the plan overfills and spoils nothing" (
  seed: u32,
) {
  set_time_limit(120s)
  for turn in 0..10 {
    (works, orders) = mixed_quarry(Int(seed) * 10 + turn)
    plan = propose(works, orders, 40h)
    expect_workable(works, orders, 40h, plan)
    for face in 0..3 { expect_safe_in_truth(works, orders, plan, face) }
  }
}

// ## Drawn: a plan fills well

// The most that one order could get from stock and a single run of fresh rock.
fn simplest_kg(works: Works, order: Order, hours: Int) -> Int {
  in_stock = works.yard.piles[order.stone.product].stock.kg
  var best = in_stock
  for _, face in works.yard.faces {
    for id, setting in works.settings {
      made = works.yields.fresh(face.rock else continue, id) else continue
      var tonnes = hours * setting.tonnes_per_hour
      for product, kg in made.out_kg {
        pile = works.yard.piles[product]
        tonnes = min(tonnes, pile.room_kg() / kg)
      }

      best = max(best, in_stock + tonnes * made.kg_of(order.stone.product))
    }
  }

  min(best, order.kg)
}

test "a plan does as well as the simplest one, give or take two tonnes" (
  faces: [DrawnFace; 3],
  piles: [DrawnPile; 4],
  learned: [DrawnYield; 6],
  wanted: DrawnOrder,
  hours: Part,
) {
  // That one knows nothing of qualities, and would gain from a pile too small to take a few tonnes.
  plain = piles[..].map(pile => DrawnPile {
    ..pile,
    kept_for: none,
    capacity_kg: max(pile.capacity_kg, 5000),
  })

  works = drawn_works(faces, plain, learned)
  order = order_for(0, wanted.product, wanted.kg * 3 + 1)
  short_kg = propose(works, [order], 1h * hours).shortfalls()[0]
  expect order.kg - short_kg >= simplest_kg(works, order, hours) - 2000
}

test "piles that are too small to use make a plan neither shorter of stone nor longer" (
  faces: [DrawnFace; 3],
  learned: [DrawnYield; 6],
  wanted: [DrawnOrder; 3],
  tiny_kg: [Part; 4],
  unpiled: Product?,
) {
  var plain = drawn_works(faces, [], learned)
  for _, edit pile in plain.yard.piles { pile.capacity_kg = 1_000_000_000 }
  if unpiled is some(product) { plain.yard.piles.swap_remove(product) }

  var cluttered = copy plain
  cluttered.yard.piles = Map.of([1, 2, 3, 4], id => (id + 4, empty_pile(id, tiny_kg[id - 1] + 1)))
  for id, pile in plain.yard.piles { cluttered.yard.piles[id] = pile }

  orders = drawn_orders(wanted[..].map(order => DrawnOrder { ..order, quality: 0 }))
  (before, after) = (propose(plain, orders, 10_000h), propose(cluttered, orders, 10_000h))
  expect after.draft.short_kg() <= before.draft.short_kg()
  expect after.draft.schedule.steps.size <= before.draft.schedule.steps.size + 20
}

fn can_be_made(works: Works, order: Order) -> Bool {
  works.yard.faces.any((_, face) => {
    is_approved = if order.stone.quality is some(quality) {
      face.qualities.has(quality)
    } else {
      true
    }

    is_approved and [1, 2].any(setting => {
      works.yields.fresh(face.rock else "", setting) is some(made)
        and made.kg_of(order.stone.product) > 0
    })
  })
}

test "with space and time to spare, every order that some approved face can make is filled" (
  faces: [DrawnFace; 3],
  learned: [DrawnYield; 6],
  wanted: [DrawnOrder; 4],
) {
  var works = drawn_works(faces, [], learned)
  for id in 1..=4 { works.yard.piles[id].capacity_kg = 1_000_000_000 }
  orders = drawn_orders(wanted)
  plan = propose(works, orders, 10_000h)
  expect plan.draft.orders.all(order => order.kg == 0 or not can_be_made(works, order))
}

test "opening faces that a plan then doesn't use makes it neither shorter of stone nor dearer" (
  seed: u32,
) {
  set_time_limit(120s)
  for turn in 0..5 {
    (works, orders) = roomy_quarry(Int(seed) * 5 + turn)
    plan = checked_plan(works, orders)
    for kept in 0..4 {
      if not [0, 1, 2, 3].all(id => id == kept or plan.tonnes_from(:face(id)) == 0) { continue }
      var fewer = copy works
      for id, edit face in fewer.yard.faces { face.is_open = id == kept }
      before = propose(fewer, orders, 40h).draft
      expect (plan.draft.short_kg(), plan.draft.cost()) <= (before.short_kg(), before.cost())
    }
  }
}

test "oversize that's over its capacity leaves no order short if there's room to crush it down" (
  seed: u32,
) {
  set_time_limit(120s)
  (works, orders) = overfull_quarry(seed)
  plan = checked_plan(works, orders, 10_000h)
  for face in 0..3 { expect_safe_in_truth(works, orders, plan, face) }

  // A mixed pile can lose all its space to the room that's set aside.
  if works.dumps.is_empty() and not works.yard.piles.any((_, pile) => is_mixed(works, pile)) {
    expect plan.shortfalls() == [0]
  }
}

// ## Drawn: blends

test "however a plan blends oversize, each run states what the rocks that it's fed will give" (
  seed: u32,
) {
  set_time_limit(120s)
  for turn in 0..5 {
    (works, orders) = blending_quarry(Int(seed) * 5 + turn)
    _ = checked_plan(works, orders)
  }
}

test "a blend that's dustier than the average doesn't stop fresh rock while the dust has room" {
  (works, orders) = overfull_quarry(each(seeds_with_a_dusty_blend))
  expect checked_plan(works, orders, 10_000h).shortfalls() == [0]
}

// ## Drawn: hauling

test "a plan hauls only to fill more, hauls nothing that it could leave, and is still safe" (
  seed: u32,
) {
  set_time_limit(120s)
  for turn in 0..10 {
    (works, orders) = hauling_quarry(Int(seed) * 10 + turn)
    plan = checked_plan(works, orders)
    for face in 0..3 { expect_safe_in_truth(works, orders, plan, face) }

    var closed = copy works
    for _, edit dump in closed.dumps { dump.is_open = false }
    unhauled = propose(closed, orders, 40h).draft
    if plan.hauled().is_empty() {
      expect plan.draft.schedule.steps == unhauled.schedule.steps
    } else {
      expect plan.draft.short_kg() < unhauled.short_kg()
    }
  }
}

fn expect_filled_with_a_dump_for_everything(seed: Int) {
  var (works, orders) = plain_hauling_quarry(seed)
  works.dumps[9] = dump_for([1, 2, 3, 4], 7)
  plan = propose(works, orders, 10_000h)
  expect_workable(works, orders, 10_000h, plan)
  expect plan.draft.orders.all(order => order.kg == 0 or not can_be_made(works, order))
}

test "with a dump for everything, every order that some approved face can make is filled" (
  seed: u32,
) {
  set_time_limit(120s)
  expect_filled_with_a_dump_for_everything(seed)
}

test "hauls are added to the plan without them, if starting afresh doesn't fill as much" {
  expect_filled_with_a_dump_for_everything(each(seeds_that_add_hauls))
}

// The least that hauling costs, in thousandths of a cent, if the pit takes only dust and the field
// takes everything. Returns none if their permits are too small.
fn least_haul_cost(works: Works, dust_kg: Int, other_kg: Int) -> Int? {
  (cheap, dear) = (works.dumps[pit], works.dumps[field])
  pit_kg = min(dust_kg, cheap.permit_kg)
  field_kg = dust_kg - pit_kg + other_kg
  if field_kg > dear.permit_kg { return none }
  pit_kg * cheap.cost_per_tonne.units + field_kg * dear.cost_per_tonne.units
}

fn expect_best_with_one_way(seed: Int) {
  (works, orders) = one_way_quarry(seed)
  order = orders[0]
  made = works.yields.fresh("hard", 1) else panic("that's the one way")
  piles = works.yard.piles
  var best = (Int(order.kg), 0)
  for tonnes in 1..=order.kg.ceil_div(made.kg_of(aggregate)) {
    [chips_kg, dust_kg] = [chips, dust].map(id => {
      max(piles[id].stock.kg + tonnes * made.kg_of(id) - piles[id].capacity_kg, 0)
    }) else panic("there are two")

    hauling_cost = least_haul_cost(works, dust_kg, chips_kg + piles[aggregate].stock.kg) else break
    best = (max(order.kg - tonnes * made.kg_of(aggregate), 0), tonnes * 500_000 + hauling_cost)
  }

  // Each haul is rounded up to a cent.
  plan = checked_plan(works, orders)
  expect plan.draft.short_kg() == best.0
  expect 0 <= plan.draft.cost().units * 1000 - best.1 <= plan.draft.schedule.hauls().size * 999
}

test "with one way to crush, a plan is the best of every number of tonnes" (seed: u32) {
  expect_best_with_one_way(seed)
}

test "a pile is cleared to the dump that leaves the most for the rest of the week" {
  expect_best_with_one_way(each(seeds_with_a_choice_of_dumps))
}

// ## Drawn: large quarries

test "a quarry of forty faces is planned to the end" {
  set_time_limit(120s)
  (works, orders) = quarry_of_forty_faces()
  plan = propose(works, orders, 40h)
  expect plan.draft.short_kg() < 1_100_000 and not plan.is_cut_short
}

test "no quarry of twenty faces uses up the search, and its plan can be carried out" (
  seed: u32,
  hours: Part,
) {
  set_time_limit(120s)
  (works, orders) = large_quarry(seed, 5, 5)
  plan = propose(works, orders, 5h * hours)
  expect not plan.is_cut_short
  expect_workable(works, orders, 5h * hours, plan)
}
