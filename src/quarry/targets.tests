import ./policy { Policy }
import ./samples { aggregate, chips, dust, hard, order_for, sample_works, soft, stock }
import ./yard { Source, oversize }

fn targets_for(works: Works, faces: [Int], orders: [Order], time: Duration = 40h) -> Targets {
  var effort = Effort(1_000_000)
  policy = Policy { faces: Set.of(faces) }
  found = choices.under(works, policy, works.yard, Mixes.of(works), edit effort)
  solve(works, works.yard, works.dumps, found, orders, time, edit effort)
}

fn Targets.tonnes(self) -> List<(Source, Int, Int)> {
  @runs.map(run => (run.choice.source, run.choice.setting, Int(run.tonnes)))
}

fn Targets.loaded_kg(self) -> Int { @loads.sum(load => load.kg) }

test "oversize is crushed again when that's cheaper than digging" {
  found = targets_for(sample_works(), [hard], [order_for(1, aggregate, 100_000)])
  expect found.tonnes() == [(:face(hard), 1, 200), (:pile(oversize), 1, 50)]
}

test "one run's by-product fills another order" {
  orders = [order_for(1, aggregate, 100_000), order_for(2, dust, 100_000)]
  found = targets_for(sample_works(), [hard, soft], orders)
  expect found.tonnes() == [(:face(soft), 1, 250)] and found.loaded_kg() == 200_000
}

test "the hours limit what's made" {
  found = targets_for(sample_works(), [hard], [order_for(1, chips, 900_000)], 2h)
  expect found.tonnes() == [(:face(hard), 2, 100)] and found.loaded_kg() == 60_000
}

test "only the opening stock counts for a quality if unapproved stone may be tipped on it" {
  var works = sample_works()
  works.yard.piles[aggregate].stock = stock(7000, [hard])
  orders = [order_for(1, aggregate, 100_000, "concrete")]
  expect targets_for(works, [hard, soft], orders).loaded_kg() == 7000
  expect targets_for(works, [hard], orders).loaded_kg() == 100_000
}
