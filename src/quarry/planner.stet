// Proposes a week's work. Which faces share a pile decides which orders it can fill, and a linear
// program can't choose that. So this tries a few orders of work, and keeps the best.
import ./balance { kg_per_tonne }
import ./choices { Policy }
import ./draft { Draft }
import ./dumping { Dump }
import ./joining
import ./mixes { Mixes }
import ./schedule { Schedule }
import ./simplex { Effort }
import ./targets { Targets }
import ./works { Order, Works }
import ./yard { Yard }
import ./yields

// A few seconds' worth.
const max_effort = 5_000_000_000

// It `is_cut_short` if the search or the steps reached their limit, so more might be possible.
pub data Plan { draft: Draft, is_cut_short: Bool }

// Which faces are crushed. It's for all the orders, unless it's `only_for` those of one quality.
data Pass { faces: Set<Int>, only_for: Text? = none }

// `orders` are in order of priority.
pub fn propose(works: Works, orders: [Order], time: Duration) -> Plan {
  claim identical(result.draft.schedule.start, works.yard)
  claim result.draft.schedule.orders == orders

  // Its hauls were checked against the real dumps.
  claim identical(result.draft.schedule.start_dumps, works.dumps)
    or result.draft.schedule.start_dumps.is_empty()

  unhauled = search(works, blank_draft(works, Map(), orders, time))
  has_dump = works.dumps.any((_, dump) => dump.is_open and dump.room_kg() > 0)
  if unhauled.draft.short_kg() == 0 or not has_dump { return unhauled }

  // Hauling has to fill more, and not just cost less.
  var hauled = search(works, blank_draft(works, works.dumps, orders, time))
  if hauled.draft.short_kg() < unhauled.draft.short_kg() {
    hauled.draft.schedule = joining.joined(hauled.draft.schedule)
    return hauled
  }

  Plan { ..unhauled, is_cut_short: unhauled.is_cut_short or hauled.is_cut_short }
}

fn blank_draft(works: Works, dumps: Map<Int, Dump>, orders: [Order], time: Duration) -> Draft {
  schedule = Schedule(works.yard, orders, dumps)
  Draft { schedule, orders, time_left: time, mixes: Mixes.of(works) }
}

// If `blank` has dumps, only the attempts that haul count.
fn search(works: Works, blank: Draft) -> Plan {
  claim result.draft.is_same_week(blank)

  var best = blank, effort = Effort { cells_left: max_effort }
  for may_recrush in [true, false] {
    for passes in strategies(works, blank.orders) {
      var attempt = blank
      for pass in passes {
        make_pass(works, pass, may_recrush, edit attempt, edit effort)
      }

      // A pass may have kept stock back for a run that didn't fit, or have had no effort left.
      attempt = attempt.after(works, targets.from_stock(attempt.schedule.yard, attempt.orders))
      if not blank.schedule.dumps.is_empty() and attempt.schedule.hauls().is_empty() { continue }
      if (attempt.short_kg(), attempt.cost()) < (best.short_kg(), best.cost()) { best = attempt }
    }

    // Otherwise try fresh rock alone, since oversize may give less than its average promised.
    if best.short_kg() == 0 { break }
  }

  is_cut_short = effort.is_spent() or best.is_too_long()
  Plan { draft: best, is_cut_short }
}

fn faces_approved_for(works: Works, qualities: [Text]) -> Set<Int> {
  approved =
    works.yard.faces.filter((_, face) => qualities.all(quality => face.qualities.has(quality)))
  Set.of(approved.keys())
}

fn strategies(works: Works, orders: [Order]) -> List<List<Pass>> {
  any_face: List<Pass> = [Pass { faces: faces_approved_for(works, []) }]
  var qualities = Set.of(orders.filter_map(order => copy order.stone.quality)).keys()
  if qualities.is_empty() { return [any_face] }

  // The rarest goes first, since what's left of a commoner one would spoil its piles.
  qualities.sort_by(quality => faces_approved_for(works, [quality]).size)
  approved = qualities.map(quality => Pass { faces: faces_approved_for(works, [quality]) })
  only = qualities.map(quality => Pass {
    faces: faces_approved_for(works, [quality]),
    only_for: quality,
  })

  var found: List<List<Pass>> = [
    only + any_face + approved,
    approved + any_face,
    any_face + approved,
  ]
  if qualities.size > 1 {
    best_faces: List<Pass> = [Pass { faces: faces_approved_for(works, qualities) }]
    found.push(best_faces + approved + any_face)
  }

  found
}

// Rounding to whole tonnes can leave an order a little short, and loads can make a pile usable
// again, so this goes on for as long as it gains.
fn make_pass(works: Works, pass: Pass, may_recrush: Bool, edit draft: Draft, edit effort: Effort) {
  claim draft.is_same_week(old draft)

  policy = Policy { faces: pass.faces, may_recrush }
  while not effort.is_spent() and not draft.is_too_long() {
    orders = draft.orders.filter(order => order.kg > 0 and pass.serves(order))
    if orders.is_empty() { return }
    draft = improved(policy, works, draft, orders, edit effort) else return
  }
}

// Returns none if no more of these orders can be filled.
fn improved(
  policy: Policy,
  works: Works,
  draft: Draft,
  orders: [Order],
  edit effort: Effort,
) -> Draft? {
  claim if result is some(better) { better.is_same_week(draft) }

  found = targets_under(policy, works, draft, orders, edit effort)
  if extended_by(works, draft, found) is some(better) { return better }

  // Less than a tonne of oversize can't be crushed, so the last of an order may have to come from
  // fresh rock.
  if not policy.may_recrush or effort.is_spent() { return none }
  fresh = targets_under(Policy { ..policy, may_recrush: false }, works, draft, orders, edit effort)
  if extended_by(works, draft, fresh) is some(better) { return better }

  // If fresh rock doesn't make it, aiming a tonne higher digs enough oversize to feed.
  if effort.is_spent() { return none }
  higher = orders.map(order => Order { ..order, kg: order.kg + kg_per_tonne })
  extended_by(works, draft, targets_under(policy, works, draft, higher, edit effort))
}

// Returns none if following the targets gains nothing. A run that's rounded up can take the space
// that many tonnes of another needed, so if the loads fall short, this tries rounding down too.
fn extended_by(works: Works, draft: Draft, found: Targets) -> Draft? {
  claim if result is some(better) { better.is_same_week(draft) }

  var best = draft.after(works, found)
  if draft.short_kg() - best.short_kg() < found.loads.sum(load => load.kg) {
    down = draft.after(works, found.rounded_down())
    if does_more(down, best) { best = down }

    // Fresh rock that joins a mixed pile can add to the room that all of it needs.
    if found.runs.any(run => draft.mixes.has(run.choice.source)) {
      early = draft.after(works, found.mixes_first(draft.mixes))
      if does_more(early, best) { best = early }
    }
  }

  if best.short_kg() < draft.short_kg() { best } else { none }
}

// Whether it fills more, or as much with less hauling.
fn does_more(one: Draft, other: Draft) -> Bool {
  (one.short_kg(), one.schedule.haul_cost()) < (other.short_kg(), other.schedule.haul_cost())
}

fn Pass.serves(self, order: Order) -> Bool { @only_for is none or order.stone.quality == @only_for }

// Oversize that may be a mix of rocks has only an average yield. So if some of those rocks turn out
// not to be needed, this solves again without them.
fn targets_under(
  take policy: Policy,
  works: Works,
  draft: Draft,
  orders: [Order],
  edit effort: Effort,
) -> Targets {
  (site, dumps) = (draft.schedule.yard, draft.schedule.dumps)
  loop {
    allowed = choices.under(policy, works, site, draft.mixes)
    found = targets.solve(works, site, dumps, allowed, orders, draft.time_left, edit effort)
    used = faces_crushed(site, found)
    has_mix = found.runs.any(run => yields.common_rock(site.faces, run.choice.faces) is none)
    if not has_mix or used == policy.faces or effort.is_spent() { return found }
    policy.faces = used
  }
}

fn faces_crushed(site: Yard, found: Targets) -> Set<Int> {
  var faces = Set<Int>()
  for run in found.runs {
    match run.choice.source {
      :face(id) => faces.add(id)
      :pile(id) => faces.add_all(site.piles[id].stock.faces)
    }
  }

  faces
}
