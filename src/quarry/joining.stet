// Makes a plan's hauls few and large. A draft hauls just enough for each run, so short runs have
// small hauls. This moves each one up to join the last from its pile to its dump, if that changes
// nothing for the steps in between. The totals stay the same, so none gets any stone to spare.
import ./dumping
import ./hauling
import ./schedule { Haul, Run, Schedule, Step }
import ./yard { Yard }
import ./yields

// A haul that later ones may join. It's step `at`, and they may add up to `may_add_kg` to it.
data Earlier { at: Size, haul: Haul, may_add_kg: Int }

// By pile, the last haul to each dump.
type Joinable = Map<Int, Map<Int, Earlier>>

pub fn joined(planned: Schedule) -> Schedule {
  claim result.is_same_week(planned)

  var week = Schedule(planned.start, planned.orders, planned.start_dumps)
  for step in joined_steps(planned, rerouted_steps(planned)) {
    week.add(step) catch _ {
      panic("a haul is only moved if its stone and its room are spare")
    }
  }

  week
}

// The solver may have kept room at a cheap dump for part of a tonne that was never crushed. This
// sends stone there that was to go to a dearer one.
fn rerouted_steps(planned: Schedule) -> List<Step> {
  var room = hauling.room_at_dumps(planned), parts = Map<Size, List<Haul>>()
  for id in dumping.by_price(planned.dumps) {
    for at, step in planned.steps {
      :haul(haul) = step else continue
      if haul.dump != id { continue }
      cheaper = dumping.by_price(planned.dumps)
        .filter(other => planned.dumps[other].cost_per_tonne < planned.dumps[id].cost_per_tonne)
      wanted = hauling.to_each(planned, cheaper, haul.pile, haul.kg)
      moved = hauling.fill_dumps(wanted, edit room, _ => haul.kg)
      moved_kg = moved.sum(part => part.kg)
      room[id] += moved_kg
      parts[at] = moved + [Haul { ..haul, kg: haul.kg - moved_kg }]
    }
  }

  var steps = List<Step>()
  for at, step in planned.steps {
    if step is not :haul(_) { steps.push(step) }
    for part in copy parts.get(at) else [] {
      if part.kg > 0 { steps.push(:haul(part)) }
    }
  }

  steps
}

fn joined_steps(planned: Schedule, apart: [Step]) -> List<Step> {
  var last_fed = Map<Int, Size>()
  for at, step in apart {
    if step is :run(run) and run.source is :pile(id) { last_fed[id] = at }
  }

  var week = Schedule(planned.start, planned.orders, planned.start_dumps)
  var steps = List<Step>(), joinable: Joinable = Map()
  for at, step in apart {
    site = week.yard
    match step {
      :haul(haul) => place(site, haul, edit steps, edit joinable)
      :load(load) => limit(edit joinable, load.pile, site.piles[load.pile].stock.kg - load.kg)
      :run(run) => for pile in joinable.keys() {
        is_fed_later = last_fed.get(pile) is some(last) and last > at
        limit(edit joinable, pile, kg_unneeded_by(site, run, pile, is_fed_later) else continue)
      }
    }

    if step is not :haul(_) { steps.push(step) }
    week.add(step) catch _ { panic("it has been added before") }
  }

  steps
}

fn limit(edit joinable: Joinable, pile: Int, may_add_kg: Int) {
  edit by_dump = joinable.get(pile) else return
  for _, edit earlier in by_dump { earlier.may_add_kg = min(earlier.may_add_kg, may_add_kg) }
}

fn place(site: Yard, haul: Haul, edit steps: List<Step>, edit joinable: Joinable) {
  edit by_dump = joinable.get_or_insert(haul.pile, Map())
  if edit by_dump.get(haul.dump) is some(earlier) and haul.kg <= earlier.may_add_kg {
    earlier.haul.kg += haul.kg
    steps[earlier.at] = :haul(earlier.haul)
    for _, edit each_earlier in by_dump { each_earlier.may_add_kg -= haul.kg }
    return
  }

  left_kg = site.piles[haul.pile].stock.kg - haul.kg
  by_dump[haul.dump] = Earlier { at: steps.size, haul, may_add_kg: left_kg }
  steps.push(:haul(haul))
  limit(edit joinable, haul.pile, left_kg)
}

// How much less the pile could hold, with no change to what this run does. Returns none if the run
// has nothing to do with it.
fn kg_unneeded_by(site: Yard, run: Run, id: Int, is_fed_later: Bool) -> Int? {
  pile = site.piles[id]

  // The room that went on another pile would go on this one.
  if run.set_aside_kg.any((other, kg) => {
    kg > 0 and other != id and site.piles[other].product == pile.product
  }) {
    return 0
  }

  // The pile's rocks would be in other proportions, and give other weights when it's crushed.
  if is_fed_later
      and run.source is :face(face)
      and run.weights.kg_of(id) > 0
      and yields.common_rock(site.faces, pile.stock.faces) != site.faces[face].rock {
    return 0
  }

  // A kilogram stays, or the pile would lose its faces, and a later haul might no longer be needed.
  if run.source == :pile(id) { return pile.stock.kg - run.weights.fed_kg - 1 }
  if run.most_kg(id) > 0 { pile.stock.kg - 1 } else { none }
}
