import ./samples { aggregate, chips, dump_for, dust }

test "by-products are costed at the cheapest open dump, however full, and rounded up once" {
  dumps = Map.of_pairs([
    (1, dump_for([dust, chips], 5)),
    (2, Dump { ..dump_for([dust], 2, 10), kg: 10 }),
    (3, Dump { ..dump_for([dust, chips, aggregate], 1), is_open: false }),
  ])
  expect cost_of_all(dumps, [(dust, 1000), (chips, 1000), (aggregate, 1000)]) == 7
  expect cost_of_all(dumps, [(dust, 1), (chips, 1)]) == 0.01
  expect cost_of_all(dumps, []) == 0 and cost_of_all(Map(), [(dust, 1000)]) == 0
}

// A million tonnes of a product that's a millionth of its rock leave this much.
test "the most by-product that an order can have is costed at the highest price" {
  dumps = Map.of_pairs([(1, dump_for([dust], 10_000))])
  expect cost_of_all(dumps, [(dust, 1_000_000_000_000_000)]) == 10_000_000_000_000_000
}
