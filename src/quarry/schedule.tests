import ./samples { aggregate, dump_for, dust, empty_yard, hard, order_for, soft, stock, weighed }
import ./yard { oversize }

fn run_of(source: Source, out: List<(Int, Size)>, set_aside: List<(Int, Size)> = []) -> Step {
  :run(Run { source, setting: 1, weights: weighed(out), set_aside_kg: Map.of_pairs(set_aside) })
}

const for_dust = 1
const for_concrete = 2

const pit = 1
const field = 2
const closed = 3

fn week_at(site: Yard) -> Schedule {
  orders = [order_for(for_dust, dust, 100), order_for(for_concrete, aggregate, 100, "concrete")]
  dumps = Map.of_pairs([
    (pit, Dump { ..dump_for([dust], 2, 30), kg: 10 }),
    (field, dump_for([dust, aggregate], 5)),
    (closed, Dump { ..dump_for([dust], 1), is_open: false }),
  ])
  Schedule(site, orders, dumps)
}

fn load_of(pile: Int, kg: Size, order: Int) -> Step { :load(Load { order, pile, kg }) }

test "a pile can be filled to the brim, and further only once a load has left" {
  var week = week_at(empty_yard())
  week.add(run_of(:face(hard), [(dust, 1_000_000)]))
  expect week.add(run_of(:face(hard), [(dust, 1)])) fails Overfilled {}
  week.add(load_of(dust, 1, for_dust))
  week.add(run_of(:face(hard), [(dust, 1)]))
  expect week.steps.size == 3
}

test "an oversize pile that's already too full can still be crushed down" {
  var site = empty_yard()
  site.piles[oversize].stock = stock(2_000_000, [hard])
  var week = week_at(site)
  week.add(run_of(:pile(oversize), [(oversize, 200), (dust, 800)]))
  expect week.add(run_of(:face(hard), [(oversize, 1)])) fails Overfilled {}
}

test "a load for a quality can't follow unapproved stone on to its pile" {
  var week = week_at(empty_yard())
  week.add(run_of(:face(hard), [(aggregate, 100)]))
  week.add(load_of(aggregate, 10, for_concrete))
  week.add(run_of(:face(soft), [(aggregate, 100)]))
  expect week.add(load_of(aggregate, 10, for_concrete)) fails yard.Refusal.not_approved
}

test "a load has to be for one of the week's orders, and of its product" {
  var week = week_at(empty_yard())
  week.add(run_of(:face(hard), [(dust, 100)]))
  expect week.add(load_of(dust, 1, 9)) fails NoSuchOrder {}
  expect week.add(load_of(dust, 1, for_concrete)) fails yard.Refusal.wrong_product
}

test "a pile that's kept for a quality takes no unapproved stone, except its own oversize" {
  var site = empty_yard()
  site.piles[oversize].stock = stock(100, [hard, soft])
  for pile in [oversize, aggregate] { site.piles[pile].kept_for.add("concrete") }
  var week = week_at(site)
  week.add(run_of(:face(hard), [(oversize, 1), (aggregate, 1)]))
  week.add(run_of(:pile(oversize), [(oversize, 1), (dust, 1)]))
  expect week.add(run_of(each(:face(soft), :pile(oversize)), [(aggregate, 1)])) fails Spoiled {}
}

test "room that's set aside stays taken, and there's nothing in it to load" {
  var week = week_at(empty_yard())
  expect week.add(run_of(:face(hard), [(dust, 10)], [(dust, 999_991)])) fails Overfilled {}
  week.add(run_of(:face(hard), [(dust, 10)], [(dust, 999_990)]))
  expect week.add(load_of(dust, 11, for_dust)) fails yard.Refusal.not_enough_stone
  week.add(load_of(dust, 10, for_dust))
  expect week.add(run_of(:face(hard), [(dust, 11)])) fails Overfilled {}
  expect week.add(run_of(:face(hard), [(aggregate, 1)], [(dust, 11)])) fails Overfilled {}
  week.add(run_of(:face(hard), [(dust, 10)]))
}

test "a pile with room set aside for unapproved stone is never clean again that week" {
  var week = week_at(empty_yard())
  week.add(run_of(:face(soft), [(oversize, 10)], [(oversize, 1)]))
  week.add(run_of(:pile(oversize), [(dust, 10)]))
  if each(false, true) {
    week.add(run_of(:face(hard), [(oversize, 10)]))
    week.add(run_of(:pile(oversize), [(aggregate, 10)]))
  } else {
    week.add(run_of(:face(hard), [(aggregate, 10)]))
    week.add(run_of(:face(soft), [(dust, 10)], [(aggregate, 1)]))
  }

  expect week.add(load_of(aggregate, 10, for_concrete)) fails yard.Refusal.not_approved
}

test "no room is set aside for unapproved stone on a pile that's kept for a quality" {
  var site = empty_yard()
  site.piles[aggregate].kept_for.add("concrete")
  var week = week_at(site)
  expect week.add(run_of(:face(soft), [(dust, 1)], [(aggregate, 1)])) fails Spoiled {}
}

fn haul_of(pile: Int, kg: Size, dump: Int) -> Step { :haul(Haul { pile, dump, kg }) }

test "a haul makes room, and only goes where the scale house could send it" {
  var week = week_at(empty_yard())
  week.add(run_of(:face(hard), [(dust, 1_000_000), (aggregate, 5)]))
  expect week.add(haul_of(dust, 1, 9)) fails dumping.Refusal.no_such_dump
  expect week.add(haul_of(dust, 1, closed)) fails dumping.Refusal.dump_closed
  expect week.add(haul_of(aggregate, 1, pit)) fails dumping.Refusal.wrong_product
  for _ in 0..2 { week.add(haul_of(dust, 10, pit)) }
  expect week.add(haul_of(dust, 1, pit)) fails dumping.Refusal.over_permit
  week.add(run_of(:face(hard), [(dust, 20)]))

  week.add(haul_of(aggregate, 1, field))
  expect week.haul_cost() == 0.05
}

test "a haul cleans a pile only by emptying it, and takes nothing from room that's set aside" {
  var week = week_at(empty_yard())
  week.add(run_of(:face(soft), [(aggregate, 10), (dust, 10)], [(dust, 5)]))
  expect week.add(haul_of(dust, 11, field)) fails yard.Refusal.not_enough_stone
  expect week.dumps[field].kg == 0

  kg = each(9, 10)
  week.add(haul_of(aggregate, kg, field))
  week.add(run_of(:face(hard), [(aggregate, 10)]))
  if kg == 10 { return week.add(load_of(aggregate, 10, for_concrete)) }
  expect week.add(load_of(aggregate, 10, for_concrete)) fails yard.Refusal.not_approved
}
