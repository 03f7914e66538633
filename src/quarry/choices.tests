import ./samples { aggregate, chips, dust, hard, sample_works, soft, stock }

fn choices_in(works: Works, faces: [Int] = [hard, soft]) -> Choices {
  var effort = Effort(1_000_000)
  policy = Policy { faces: Set.of(faces) }
  under(works, policy, works.yard, Mixes.of(works), edit effort)
}

fn Choices.names(self) -> List<(Source, Int)> {
  @all.map(choice => (choice.source, choice.setting))
}

test "each combination that has been learned is a choice" {
  found = choices_in(sample_works())
  expect found.names()
    == [(:face(hard), 1), (:face(hard), 2), (:face(soft), 1), (:pile(oversize), 1)]
  expect found.all[3].returned_kg == 200 and found.all[3].cost_per_tonne == 1
  expect found.reach[oversize] == Set.of([hard]) and found.reach[chips] == Set.of([hard, soft])
}

test "a pile that's kept for a quality takes nothing unapproved, even by way of the oversize" {
  var works = sample_works()
  works.yard.piles[aggregate].kept_for.add("concrete")
  works.yard.piles[oversize].stock = stock(1, [soft])
  expect choices_in(works).names() == [(:face(hard), 1), (:face(hard), 2)]
  expect choices_in(works).reach[aggregate] == Set.of([hard])
}

test "nothing can run with nowhere to put its dust" {
  var works = sample_works()
  works.yard.piles.swap_remove(dust)
  expect choices_in(works).all.is_empty()
}

test "a closed face isn't dug, though its oversize can still be crushed" {
  var works = sample_works()
  works.yard.faces[hard].is_open = false
  works.yard.piles[oversize].stock = stock(5000, [hard])
  expect choices_in(works, [hard]).names() == [(:pile(oversize), 1)]
  expect choices_in(works, [soft]).names() == [(:face(soft), 1)]
}
