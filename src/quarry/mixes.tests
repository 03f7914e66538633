import ./samples { aggregate, chips, dust, hard, sample_works, soft, stock, tally, weighed }

// Face 3's rock makes chips, and face 4's has never been crushed again.
fn works_with(kg: Size, faces: [Int]) -> Works {
  var works = sample_works()
  works.yard.faces[3] = samples.face("flint", [], 1)
  works.yard.faces[4] = samples.face("chalk", [], 1)
  works.yard.piles[oversize].stock = stock(kg, faces)
  works.yields = yields.learn([
    tally("hard", 1, true, weighed([(oversize, 100), (aggregate, 900)])),
    tally("soft", 1, true, weighed([(aggregate, 400), (dust, 600)])),
    tally("flint", 1, true, weighed([(chips, 2000)])),
  ])

  works
}

test "a pile that's empty, or all of one classified rock, isn't mixed by what's tipped later" {
  var works = each(works_with(0, [hard, soft]), works_with(5, [hard, 4]))
  works.yard.faces[4].rock = "hard"
  var found = Mixes.of(works)
  found.add(works, oversize, 3)
  expect found.most_kg(oversize, 1).is_empty()
}

test "a mix may give the most of each product that any rock it has held gives" {
  works = works_with(5, [hard, soft])
  var found = Mixes.of(works)
  expect found.most_kg(oversize, 1)
    == Map.of_pairs([(oversize, 100), (aggregate, 900), (dust, 600)])
  found.add(works, oversize, 3)
  expect found.most_kg(oversize, 1)[chips] == 1000 and found.most_kg(oversize, 2).is_empty()
}

test "rock that's unclassified, or has never been crushed again, counts at the average" {
  var works = works_with(5, [soft, 4])
  if each(false, true) { works.yard.faces[4].rock = none }
  expect Mixes.of(works).most_kg(oversize, 1)
    == Map.of_pairs([(oversize, 25), (aggregate, 400), (chips, 500), (dust, 600)])
}

test "unclassified stone is mixed, though it's all from one face" {
  var works = works_with(5, [4])
  works.yard.faces[4].rock = none
  expect Mixes.of(works).most_kg(oversize, 1)[chips] == 500
}
