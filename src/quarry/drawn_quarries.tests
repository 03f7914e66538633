// Quarries that are drawn at random, for planner.tests.
//
// Some tests pin the seeds of rare quarries, which are listed at the end. If you add, remove or
// reorder a draw, or change the samples that it starts from, those seeds will give other quarries,
// and their tests would pass without trying what they're for. So write a new generator instead.
// `mixed_quarry` is pinned too, since `hauling_quarry` and `plain_hauling_quarry` build on it.
import random
import ./balance
import ./dumping { Dump }
import ./samples {
  aggregate, chips, dump_for, dust, empty_pile, field, order_for, pit, sample_works, soft, stock,
  tally, tonne, with_dumps,
}
import ./works { Order, Setting, Works }
import ./yard { Yard, oversize }
import ./yields

// ## From a test's parameters

pub type Few = Int where 0 <= it <= 2
pub type Product = Int where 1 <= it <= 4
pub type Part = Int where 0 <= it <= 9
pub type Weight = Int where 0 <= it <= 300_000

const quality_sets: List<List<Text>> = [[], ["concrete"], ["concrete", "rail"]]

pub data DrawnFace { rock: Few, qualities: Few, cost: Part }
pub data DrawnPile { product: Product, capacity_kg: Weight, kg: Weight, face: Few, kept_for: Few? }
pub data DrawnYield { face: Few, is_fine: Bool, is_recrush: Bool, parts: [Part; 5] }
pub data DrawnOrder { product: Product, kg: Weight, quality: Few }

pub fn drawn_works(faces: [DrawnFace], piles: [DrawnPile], learned: [DrawnYield]) -> Works {
  var works = sample_works()
  works.yard.faces.clear()
  for id, drawn in faces {
    works.yard.faces[id] = samples.face(
      "rock {drawn.rock}",
      quality_sets[drawn.qualities],
      yard.Money.units(drawn.cost * 100),
    )
  }

  // The first four replace the sample's empty piles.
  for at, drawn in piles {
    works.yard.piles[at + 1] = yard.Pile {
      product: if at < 4 { at + 1 } else { drawn.product },
      capacity_kg: drawn.capacity_kg + 1,
      kept_for: Set.of(quality_sets[drawn.kept_for else 0]),
      stock: stock(drawn.kg, [drawn.face]),
    }
  }

  tallies = learned.map(drawn => {
    out = List.filled_by(4, at => (at + 1, Size(drawn.parts[at] * 7)))
    tally(
      works.yard.faces[drawn.face].rock,
      if drawn.is_fine { 2 } else { 1 },
      drawn.is_recrush,
      samples.weighed(out, drawn.parts[4] + 1),
    )
  })

  works.yields = yields.learn(tallies)
  works
}

pub fn drawn_orders(drawn: [DrawnOrder]) -> List<Order> {
  List.filled_by(drawn.size, id => {
    order_for(id, drawn[id].product, drawn[id].kg + 1, copy quality_sets[drawn[id].quality].last())
  })
}

// ## From a seed

// The first pile of oversize begins with stone from two faces, or now and then from one. Piles are
// small enough to fill up, and one product has a second pile.
pub fn mixed_quarry(seed: Int) -> (Works, List<Order>) {
  var rng = random.new(seed)
  faces = List.filled_by(3, rock => {
    DrawnFace { rock, qualities: rng.below(3), cost: rng.below(10) }
  })

  var learned = List.filled_by(9, at => {
    var parts: [Part; 5] = [0; 5]
    for edit part in parts { part = max(rng.below(14) - 4, 0) }
    DrawnYield { face: at / 3, is_fine: at % 3 == 1, is_recrush: at % 3 == 2, parts }
  })

  learned.retain(drawn => rng.chance(if drawn.is_recrush { 0.8 } else { 0.5 }))
  piles = List.filled_by(5, _ => DrawnPile {
    product: rng.between(1, 4),
    capacity_kg: rng.below(100_000),
    kg: if rng.chance(0.3) { rng.below(50_000) } else { 0 },
    face: rng.below(3),
    kept_for: if rng.chance(0.15) { 1 } else { 0 },
  })

  var works = drawn_works(faces, piles, learned)
  works.yard.piles[oversize].stock = stock(1000 * rng.between(1, 90), [rng.below(3), rng.below(3)])
  if rng.chance(0.2) { works.yard.faces[rng.below(3)].rock = none }
  wanted = List.filled_by(rng.between(1, 4), _ => DrawnOrder {
    product: rng.between(1, 4),
    kg: rng.below(200_000),
    quality: max(rng.below(4) - 1, 0),
  })

  (works, drawn_orders(wanted))
}

// One of the quarries with mixed oversize, or half the time with less of one rock there. It has
// more piles, some of them full or over, and up to three dumps.
pub fn hauling_quarry(seed: Int) -> (Works, List<Order>) {
  var (works, orders) = mixed_quarry(seed), rng = random.new(seed + 1)
  if rng.chance(0.5) {
    works.yard.piles[oversize].stock = stock(rng.below(9000), [rng.below(3)])
  }

  for id in 6..6 + rng.below(3) {
    works.yard.piles[id] = empty_pile(rng.between(1, 4), rng.between(1, 30_000))
  }

  for _, edit pile in works.yard.piles {
    if rng.chance(0.15) {
      pile.stock = stock(pile.capacity_kg + 5000 * rng.below(2), [rng.below(3)])
    }
  }

  for id in 0..rng.between(1, 3) {
    products = [1, 2, 3, 4].filter(_ => rng.chance(0.7))
    dump = dump_for(products, yard.Money.units(rng.below(5) * 123), rng.below(300_000))
    works.dumps[id] = Dump {
      ..dump,
      kg: rng.below(dump.permit_kg / 2 + 1),
      is_open: rng.chance(0.9),
    }
  }

  (works, orders)
}

// Has no mixed oversize, whose room stays taken, and no pile that's kept for a quality or that
// can't hold a tonne.
pub fn plain_hauling_quarry(seed: Int) -> (Works, List<Order>) {
  var (works, orders) = hauling_quarry(seed)
  for _, edit pile in works.yard.piles {
    faces = if pile.stock.kg == 0 {
      []
    } else {
      pile.stock.faces.keys().first_items(1).map(id => id)
    }

    pile.stock = stock(pile.stock.kg, faces)
    pile.capacity_kg = max(pile.capacity_kg, 5000)
    pile.kept_for.clear()
  }

  for id, edit face in works.yard.faces { face.rock = "rock {id}" }
  (works, orders)
}

// Only one rock and setting have a yield, and the one order is for concrete. Each pile has some
// unapproved stone. The pit takes only dust, and the field takes everything.
pub fn one_way_quarry(seed: Int) -> (Works, List<Order>) {
  var works = with_dumps(), rng = random.new(seed)
  made = tonne(0, rng.between(100, 400), rng.between(1, 300), rng.between(1, 300))
  works.yields = yields.learn([tally("hard", 1, false, made)])
  works.dumps[field] = dump_for([aggregate, chips, dust], 5, rng.below(60_000))
  works.dumps[pit].permit_kg = rng.below(30_000)
  for id in [aggregate, chips, dust] {
    works.yard.piles[id].capacity_kg = rng.between(1000, 30_000)
    works.yard.piles[id].stock = stock(rng.between(1, 20_000), [soft])
  }

  (works, [order_for(0, aggregate, rng.between(1, 80_000), "concrete")])
}

// Its oversize begins as one rock, and only others can be dug. Each rock sends its own share of
// that back, and the piles are small, so a blend is crushed many times between tips, loads and
// hauls.
pub fn blending_quarry(seed: Int) -> (Works, List<Order>) {
  var works = sample_works(), rng = random.new(seed), tallies = List<balance.Tally>()
  works.yard.faces = Map.of([0, 1, 2], id => (id, samples.face("rock {id}", [], 4)))
  works.yard.faces[0].is_open = false
  for _, face in works.yard.faces {
    for is_recrush in [false, true] {
      made = tonne(rng.below(500), rng.below(300), rng.below(100), rng.below(100))
      tallies.push(tally(face.rock, 1, is_recrush, made))
    }
  }

  works.yields = yields.learn(tallies)
  for _, edit pile in works.yard.piles { pile.capacity_kg = rng.between(2000, 40_000) }
  works.yard.piles[oversize].stock = stock(rng.between(1, 30_000), [0])
  works.dumps[pit] = dump_for([oversize, chips, dust].filter(_ => rng.chance(0.8)), 1)
  (works, List.filled_by(2, id => order_for(id, aggregate + id, rng.between(1, 100_000))))
}

// Each of four faces has one of three rocks, and each rock has its own yields. Some piles are full,
// and some are kept for concrete.
pub fn roomy_quarry(seed: Int) -> (Works, List<Order>) {
  var rng = random.new(seed), works = sample_works(), tallies = List<balance.Tally>()
  works.yard.faces = Map.of([0, 1, 2, 3], id => {
    (id, samples.face("rock {rng.below(3)}", quality_sets[rng.below(2)], 4))
  })

  for rock in 0..3 {
    for is_recrush in [false, true] {
      out = List.filled_by(4, at => (at + 1, Size(max(rng.below(12) - 3, 0) * 10)))
      tallies.push(tally("rock {rock}", 1, is_recrush, samples.weighed(out, 1)))
    }
  }

  works.yields = yields.learn(tallies)
  for id in 1..=6 {
    var pile = empty_pile(if id <= 4 { id } else { rng.between(2, 4) }, 1000 * rng.between(20, 500))
    if rng.chance(0.3) { pile.stock = stock(pile.capacity_kg, [0]) }
    if rng.chance(0.2) { pile.kept_for.add("concrete") }
    works.yard.piles[id] = pile
  }

  orders = List.filled_by(rng.between(1, 2), id => {
    quality = if rng.chance(0.2) { some("concrete") } else { none }
    order_for(id, rng.between(2, 4), 1000 * rng.between(10, 700), quality)
  })

  (works, orders)
}

// Its oversize is on one or two piles, which are both over, and may be mixed. Crushing that again
// gives nothing that's ordered. Half the time there's a small dump.
pub fn overfull_quarry(seed: Int) -> (Works, List<Order>) {
  var works = sample_works(), rng = random.new(seed), tallies = List<balance.Tally>()
  works.yard.faces = Map.of([0, 1, 2], id => (id, samples.face("rock {id}", [], 4)))
  for _, face in works.yard.faces {
    made = tonne(rng.between(1, 500), rng.between(100, 300), rng.below(100), rng.below(100))
    tallies.push(tally(face.rock, 1, false, made))
    tallies.push(tally(face.rock, 1, true, tonne(rng.below(800), 0, 0, rng.below(200))))
  }

  works.yields = yields.learn(tallies)
  for _, edit pile in works.yard.piles { pile.capacity_kg = 1_000_000_000 }
  for id in [oversize, 5].first_items(rng.between(1, 2)) {
    capacity_kg = rng.between(20_000, 60_000)
    kg = capacity_kg + if rng.chance(0.5) { 1 } else { rng.between(1, 100_000) }
    faces: List<Int> = if rng.chance(0.2) { [0, 1] } else { [rng.below(3)] }
    works.yard.piles[id] = yard.Pile {
      ..empty_pile(oversize, capacity_kg),
      stock: stock(kg, faces),
    }
  }

  if rng.chance(0.5) {
    works.dumps[pit] = dump_for([oversize, dust].filter(_ => rng.chance(0.7)), 1, rng.below(50_000))
    works.yard.piles[dust].capacity_kg = rng.between(1000, 50_000)
  }

  (works, [order_for(0, aggregate, rng.between(1, 100_000))])
}

// Has 30 products on 100 piles, four faces of each rock and five orders for each face. The first
// pile of each product has a little mixed stone, and each of the others is kept for a quality.
pub fn large_quarry(seed: Int, rocks: Int, qualities: Int) -> (Works, List<Order>) {
  var rng = random.new(seed), site = Yard { faces: Map(), piles: Map() }
  for id in 0..rocks * 4 {
    approved = List.filled_by(rng.below(qualities / 2 + 2), _ => "q{rng.below(qualities)}")
    cost = yard.Money.units(rng.between(200, 900))
    site.faces[id] = samples.face("rock {id % rocks}", approved, cost)
  }

  for id in 0..100 {
    var pile = empty_pile(1 + id % 30, 1000 * rng.between(200, 3000))
    if id < 30 {
      pile.stock = stock(rng.below(20_000), [0, 1, 2])
    } else {
      pile.kept_for.add("q{rng.below(qualities)}")
    }

    site.piles[id] = pile
  }

  var settings = Map<Int, Setting>(), tallies = List<balance.Tally>()
  for id in 0..10 {
    settings[id] = Setting { tonnes_per_hour: rng.between(200, 900), cost_per_tonne: 2 }
    for face in 0..=rocks {
      out = List.filled_by(6, _ => (rng.between(2, 30), Size(rng.between(100, 900))))
      weights = samples.weighed(out + [(oversize, 900)], 100)
      tallies.push(tally(site.faces[face].rock, id, face == rocks, weights))
    }
  }

  orders = List.filled_by(rocks * 20, id => {
    quality = if rng.chance(0.5) { some("q{rng.below(qualities)}") } else { none }
    order_for(id, rng.between(1, 30), rng.between(1000, 100_000), quality)
  })

  prices = Map.of_pairs(List.filled_by(30, at => (at + 1, yard.Price(0))))
  (Works { yields: yields.learn(tallies), yard: site, settings, prices }, orders)
}

// ## Pinned seeds

// For `plain_hauling_quarry`. Starting afresh finds a plan with no hauls, which doesn't count.
pub const seeds_that_add_hauls = [1329, 7230, 7531, 14_572]

// For `one_way_quarry`. The best plan depends on which dump a pile is cleared to.
pub const seeds_with_a_choice_of_dumps = [118, 119, 168, 182, 331, 1072]

// For `overfull_quarry`. The plan makes a blend that's dustier than the average.
pub const seeds_with_a_dusty_blend = [1391, 4860, 11_344, 12_989]

pub fn quarry_of_forty_faces() -> (Works, List<Order>) { large_quarry(9, 10, 12) }

// A number that changes with nearly any change to what's drawn.
fn fingerprint(quarry: (Works, List<Order>)) -> Int {
  (works, orders) = quarry
  works.yard.faces.values().sum(face => face.cost_per_tonne.units + face.qualities.size)
    + works.yard.piles.values().sum(pile => pile.capacity_kg + pile.stock.kg + pile.kept_for.size)
    + works.yields.learned.values().sum(learned => learned.fed_kg + learned.tonne.kg_of(dust))
    + works.dumps.values().sum(dump => dump.permit_kg + dump.kg + dump.product_ids.size)
    + orders.sum(order => order.kg + order.stone.product)
}

test "the pinned seeds still draw the quarries that they were chosen for" {
  expect seeds_that_add_hauls[..].sum(seed => fingerprint(plain_hauling_quarry(seed))) == 3_283_220
  expect seeds_with_a_choice_of_dumps[..].sum(seed => fingerprint(one_way_quarry(seed)))
    == 6_935_460
  expect seeds_with_a_dusty_blend[..].sum(seed => fingerprint(overfull_quarry(seed)))
    == 12_000_660_095
  expect fingerprint(quarry_of_forty_faces()) == 161_296_344
}
