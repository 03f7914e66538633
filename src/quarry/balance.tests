import ./samples { weighed }

test "a kilogram too many or too few is refused" {
  expect Balance.of(each(99, 101), Map.of_pairs([(1, 60), (2, 30)]), 10) is none
}

test "thirds still make a whole tonne" {
  expect weighed([(2, 7), (1, 7)], 7).per_tonne() == weighed([(1, 334), (2, 333)], 333)
}

test "a trace that rounds to nothing is left out of a tonne" {
  expect weighed([(1, 100_000), (2, 1)], 0).per_tonne() == weighed([(1, 1000)], 0)
}

expect Balance.empty().per_tonne() is none

test "each share of a tonne is within a kilogram of its proportion" (out: [(u8, u32)], waste: u32) {
  whole = weighed(out.map(((key, kg)) => (Int(key), Size(kg))), Size(waste) + 1)
  tonne = whole.per_tonne() else panic("something was fed")
  for key, kg in whole.out_kg {
    expect (tonne.kg_of(key) * whole.fed_kg - kg * 1000).abs() < whole.fed_kg
  }
}
