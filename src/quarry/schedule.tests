import ./samples { aggregate, dust, empty_yard, hard, soft, stock, weighed }
import ./yard { oversize }

fn run_of(source: Source, out: List<(Int, Size)>) -> Step {
  :run(Run { source, setting: 1, weights: weighed(out) })
}

fn load_of(product: Int, kg: Size, quality: Text? = none) -> Step {
  :load(Load { order: 1, wanted: Stone { product, quality }, pile: product, kg })
}

test "a pile can be filled to the brim, and further only once a load has left" {
  var week = Schedule(empty_yard())
  week.add(run_of(:face(hard), [(dust, 1_000_000)]))
  expect week.add(run_of(:face(hard), [(dust, 1)])) fails Overfilled {}
  week.add(load_of(dust, 1))
  week.add(run_of(:face(hard), [(dust, 1)]))
  expect week.steps.size == 3
}

test "an oversize pile that's already too full can still be crushed down" {
  var site = empty_yard()
  site.piles[oversize].stock = stock(2_000_000, [hard])
  var week = Schedule(site)
  week.add(run_of(:pile(oversize), [(oversize, 200), (dust, 800)]))
  expect week.add(run_of(:face(hard), [(oversize, 1)])) fails Overfilled {}
}

test "a load for a quality can't follow unapproved stone on to its pile" {
  var week = Schedule(empty_yard())
  week.add(run_of(:face(hard), [(aggregate, 100)]))
  week.add(load_of(aggregate, 10, "concrete"))
  week.add(run_of(:face(soft), [(aggregate, 100)]))
  expect week.add(load_of(aggregate, 10, "concrete")) fails yard.Refusal.not_approved
}
