// What every plan has to pass. These look like copies of the planner's code, but have to stay apart
// from it, or one slip would be in both.
import ./balance
import ./planner { Plan, propose }
import ./samples { stock }
import ./schedule { Schedule, Step }
import ./works { Order, Works }
import ./yard { Yard, oversize }
import ./yields

// Plans a week, and expects that to keep every rule.
pub fn checked_plan(works: Works, orders: [Order], time: Duration = 40h) -> Plan {
  numbered = List.filled_by(orders.size, id => Order { ..orders[id], id })
  plan = propose(works, numbered, time)
  expect_workable(works, numbered, time, plan)
  expect_no_spare_haul(works, numbered, plan)
  plan
}

// ## Walking through a plan

// Walks through a plan as a foreman would, with none of the yard's own code.
pub fn expect_workable(works: Works, orders: [Order], time: Duration, plan: Plan) {
  piles = works.yard.piles
  var held = Map.of_pairs(piles.map((id, pile) => (id, Int(pile.stock.kg))))
  var origins = Map.of_pairs(piles.map((id, pile) => (id, pile.stock.faces.keys())))
  var set_aside = Map.of(piles.keys(), id => (id, 0))
  var dumped = Map.of_pairs(works.dumps.map((id, dump) => (id, Int(dump.kg))))
  var owed = orders.map(order => Int(order.kg)), hours = 0.0, cents = 0
  for step in plan.draft.schedule.steps {
    before = Map.of_pairs(held.map((id, kg) => (id, kg + set_aside[id])))
    (source_pile, taken_kg) = match step {
      :run(run) => (if run.source is :pile(id) { some(id) } else { none }, run.weights.fed_kg)
      :load(load) => (some(load.pile), load.kg)
      :haul(haul) => (some(haul.pile), haul.kg)
    }

    var moved = List<Int>()
    if source_pile is some(id) {
      moved = origins[id]
      expect 0 < taken_kg <= held[id]
      held[id] -= taken_kg
      if held[id] + set_aside[id] == 0 { origins[id] = [] }
    }

    match step {
      :load(load) => {
        stone = orders[load.order].stone
        expect piles[load.pile].product == stone.product
        if stone.quality is some(quality) {
          expect moved.all(face => works.yard.faces[face].qualities.has(quality))
        }

        owed[load.order] -= load.kg
      }
      :haul(haul) => {
        dump = works.dumps[haul.dump]
        dumped[haul.dump] += haul.kg
        expect dump.is_open and dump.product_ids.has(piles[haul.pile].product)
        expect dumped[haul.dump] <= dump.permit_kg
        cents += (dump.cost_per_tonne.units * haul.kg + 999) / 1000
      }
      :run(run) => {
        if run.source is :face(id) {
          moved = [id]
          cents += works.yard.faces[id].cost_per_tonne.units * taken_kg / 1000
        }

        cents += works.settings[run.setting].cost_per_tonne.units * taken_kg / 1000
        hours += F64(taken_kg) / 1000.0 / F64(works.settings[run.setting].tonnes_per_hour)
        for id, _ in piles {
          (kg, extra_kg) = (run.weights.kg_of(id), run.set_aside_kg.get(id) else 0)
          if kg + extra_kg == 0 { continue }
          held[id] += kg
          set_aside[id] += extra_kg
          for face in moved { origins[id].push_unique(face) }
          if source_pile == id { continue }
          expect held[id] + set_aside[id] <= piles[id].capacity_kg
          expect moved.all(face => works.yard.faces[face].qualities.has_all(piles[id].kept_for))
        }
      }
    }

    expect held.all((id, kg) => kg + set_aside[id] <= max(piles[id].capacity_kg, before[id]))
  }

  expect owed == plan.draft.orders.map(order => Int(order.kg)) and owed.all(kg => kg >= 0)
  expect hours <= time.float_seconds() / 3600.0 + 1.0e-9 and cents == plan.draft.cost().units
  expect_true_weights(works, plan)
  expect_room_for_the_worst(works, plan)

  // No order goes short while there's stone on a pile that it could have had.
  for order in plan.draft.orders.filter(order => order.kg > 0 and not plan.draft.is_too_long()) {
    expect piles.all((id, pile) => {
      is_unapproved = order.stone.quality is some(quality)
        and origins[id].any(face => not works.yard.faces[face].qualities.has(quality))
      pile.product != order.stone.product or held[id] == 0 or is_unapproved
    })
  }
}

// ## Each run's weights

// Each rock's part of some stone. What's already mixed when the week begins has no rock.
type Rocks = Map<Text?, F64>

fn rocks_from(works: Works, faces: Set<Int>, kg: Int) -> Rocks {
  rocks = Set.of(faces.map(face => copy works.yard.faces[face].rock)).keys()
  Map.of_pairs([(if rocks.size == 1 { copy rocks[0] } else { none }, F64(kg))])
}

// What the recorded runs say that a tonne of this rock gives, or else the setting's average.
fn learned_tonne(works: Works, rock: Text?, run: schedule.Run) -> balance.Balance {
  own = yields.Combination { rock, setting: run.setting, is_recrush: run.source is :pile(_) }
  average = yields.Combination { ..own, rock: none }
  copy (works.yields.learned.get(own) else works.yields.learned[average]).tonne
}

// By rock, how much of the product a tonne of these gives in this run.
fn learned_kg(works: Works, run: schedule.Run, fed: Rocks, product: Int) -> Rocks {
  var kg: Rocks = Map()
  for rock, part in fed {
    kg[rock] = F64(learned_tonne(works, rock, run).kg_of(product)) * part / fed.values().sum()
  }

  kg
}

// A plan's piles are only safe if each run gives what the plan says, to a kilogram in the tonne.
fn expect_true_weights(works: Works, plan: Plan) {
  piles = works.yard.piles
  var held = Map.of_pairs(piles.map((id, pile) => (id, Int(pile.stock.kg))))
  var rocks =
    Map.of_pairs(piles.map((id, pile) => (id, rocks_from(works, pile.stock.faces, held[id]))))
  for step in plan.draft.schedule.steps {
    if step is :load(load) { held[load.pile] -= load.kg }
    if step is :haul(haul) { held[haul.pile] -= haul.kg }
    :run(run) = step else continue
    fed = match run.source {
      :face(id) => rocks_from(works, Set.of([id]), run.weights.fed_kg)
      :pile(id) => copy rocks[id]
    }

    for product, _ in works.prices {
      kg = run.weights.out_kg.filter((id, _) => piles[id].product == product).values().sum()
      per_tonne = F64(kg * 1000) / F64(run.weights.fed_kg)
      expect (per_tonne - learned_kg(works, run, fed, product).values().sum()).abs() < 0.9
    }

    if run.source is :pile(id) { held[id] -= run.weights.fed_kg }
    for id, kg in run.weights.out_kg {
      left = replace(edit rocks[id], Map()).filter((_, part) => part > 0.0)
      made = learned_kg(works, run, fed, piles[id].product)
      for (stone, stone_kg) in [(left, held[id]), (made, kg)] {
        for rock, part in stone {
          rocks[id].get_or_insert(rock, 0.0) += F64(stone_kg) * part / stone.values().sum()
        }
      }

      held[id] += kg
    }
  }
}

// ## Mixed oversize

pub fn is_mixed(works: Works, pile: yard.Pile) -> Bool {
  pile.product == oversize
    and pile.stock.kg > 0
    and rocks_from(works, pile.stock.faces, pile.stock.kg).has(none)
}

// Each run sets aside just what it needs beyond its weights, if its feed were any one of the rocks
// that a mixed pile has held.
fn expect_room_for_the_worst(works: Works, plan: Plan) {
  piles = works.yard.piles
  mixed = piles.filter((_, pile) => is_mixed(works, pile))
  var held = Map.of_pairs(mixed.map((id, pile) => (id, pile.stock.faces)))
  for step in plan.draft.schedule.steps {
    :run(run) = step else continue
    var most_kg = Map<Int, Int>()
    match run.source {
      :face(face) => for id, _ in run.weights.out_kg {
        if edit held.get(id) is some(faces) { faces.add(face) }
      }
      :pile(id) => for face in copy held.get(id) else Set() {
        for product, kg in learned_tonne(works, works.yard.faces[face].rock, run).out_kg {
          most_kg[product] = max(most_kg.get(product) else 0, kg * run.weights.fed_kg / 1000)
        }
      }
    }

    for product, _ in works.prices {
      stated_kg = run.weights.out_kg.filter((id, _) => piles[id].product == product).values().sum()
      expect run.set_aside_kg.filter((id, _) => piles[id].product == product).values().sum()
        == max((most_kg.get(product) else 0) - stated_kg, 0)
    }
  }
}

// Where a foreman tips what a run really gave, which is by product. He keeps to the step while he
// can. Any more goes on its piles until they're full, and then on the product's others that
// may take it.
fn really_tipped(site: Yard, run: schedule.Run, made_kg: Map<Int, Int>) -> Map<Int, Size> {
  var tipped = Map<Int, Size>()
  for product, kg in made_kg {
    if product == oversize and run.source is :pile(id) {
      tipped[id] = kg
      continue
    }

    var left_kg = kg
    piles = site.piles.filter((_, pile) => pile.product == product).keys()
    for id in piles {
      tipped[id] = min(left_kg, run.weights.kg_of(id))
      left_kg -= tipped[id]
    }

    for id in piles.sorted_by(id => run.weights.kg_of(id) == 0) {
      faces = site.origin(run.source)
      if not site.piles[id].kept_for.all(quality => site.are_approved(faces, quality)) { continue }
      more_kg = min(left_kg, max(site.piles[id].room_kg() - tipped[id], 0))
      tipped[id] += more_kg
      left_kg -= more_kg
    }

    expect left_kg == 0
  }

  tipped
}

// Follows a plan in the real yard, where a mixed pile turns out to be nearly all from `main_face`,
// if it has any of that. A step takes less than it says if that's all there is.
pub fn expect_safe_in_truth(works: Works, orders: [Order], plan: Plan, main_face: Int) {
  // The books may distrust an empty pile, but there's no stone on it.
  var real = copy works.yard
  for _, edit pile in real.piles {
    if pile.stock.kg == 0 { pile.stock = stock(0, []) }
  }

  for step in plan.draft.schedule.steps {
    before = copy real
    match step {
      // This fails if unapproved stone has reached the pile, or is still there.
      :load(load) => {
        kg = min(load.kg, real.piles[load.pile].stock.kg)
        real.load(load.pile, kg, orders[load.order].stone)
      }
      :haul(haul) => {
        pile = before.piles[haul.pile]
        stone = yard.Stone { product: pile.product, quality: none }
        real.load(haul.pile, min(haul.kg, pile.stock.kg), stone)
      }
      :run(run) => {
        var weights = copy run.weights
        if run.source is :pile(id) and is_mixed(works, works.yard.piles[id]) {
          feed = real.piles[id].stock
          fed_kg = min(run.weights.fed_kg, feed.kg)
          if fed_kg == 0 { continue }
          face = if feed.faces.has(main_face) { main_face } else { feed.faces.keys()[0] }
          made = learned_tonne(works, works.yard.faces[face].rock, run).out_kg
          made_kg = Map.of_pairs(made.map((product, kg) => (product, kg * fed_kg / 1000)))
          tipped = really_tipped(real, run, made_kg)
          weights =
            samples.weighed(tipped.map((pile, kg) => (pile, kg)), fed_kg - tipped.values().sum())
        }

        real.crush(run.source, weights)
        for id, kg in weights.out_kg {
          if kg == 0 or run.source == :pile(id) { continue }
          faces = before.origin(run.source)
          expect real.piles[id].kept_for.all(quality => real.are_approved(faces, quality))
        }
      }
    }

    for id, pile in real.piles {
      expect pile.stock.kg <= max(pile.capacity_kg, before.piles[id].stock.kg)
    }
  }
}

// ## Hauls

// Whether the steps can all be done, if each run sets its room aside by the rule in README.md.
fn can_be_done(works: Works, orders: [Order], steps: [Step]) -> Bool {
  var week = Schedule(works.yard, orders, works.dumps)
  for step in steps {
    done: Step = if step is :run(run) { :run(with_room_by_rule(week.yard, run)) } else { step }
    week.add(done) catch _ { return false }
  }

  true
}

// Room that no pile has is left where it was, for the step to be refused.
fn with_room_by_rule(site: Yard, take run: schedule.Run) -> schedule.Run {
  faces = site.origin(run.source) catch _ { panic("it was planned") }
  for planned_id, kg in replace(edit run.set_aside_kg, Map()) {
    product = site.piles[planned_id].product
    takers = site.piles.filter((_, pile) => {
      product != oversize
        and pile.product == product
        and pile.kept_for.all(quality => site.are_approved(faces, quality))
    })

    var left_kg = kg
    for id in takers.keys().sorted_by(id => (run.weights.kg_of(id) == 0, id)) {
      edit aside_kg = run.set_aside_kg.get_or_insert(id, 0)
      more_kg = min(left_kg, max(takers[id].room_kg() - run.weights.kg_of(id) - aside_kg, 0))
      aside_kg += more_kg
      left_kg -= more_kg
    }

    run.set_aside_kg.get_or_insert(planned_id, 0) += left_kg
  }

  run
}

// No haul could be a kilogram lighter or go to a cheaper dump, and none comes after the last load.
fn expect_no_spare_haul(works: Works, orders: [Order], plan: Plan) {
  steps = plan.draft.schedule.steps
  expect can_be_done(works, orders, steps)
  for at, step in steps {
    :haul(haul) = step else continue
    var lighter = copy steps
    lighter[at] = :haul(schedule.Haul { ..haul, kg: haul.kg - 1 })
    expect not can_be_done(works, orders, lighter)
    expect steps[at..].any(later => later is :load(_))
    expect not plan.draft.schedule.dumps.any((_, dump) => {
      dump.is_open
        and dump.product_ids.has(works.yard.piles[haul.pile].product)
        and dump.kg < dump.permit_kg
        and dump.cost_per_tonne < works.dumps[haul.dump].cost_per_tonne
    })
  }
}
