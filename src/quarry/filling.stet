// Fills what one pass can, in rounds. A round solves for some targets, and then follows them. These
// are the innermost layers of the search in planner.stet.
import ./balance { kg_per_tonne }
import ./choices
import ./draft { Draft }
import ./dumping { Dump }
import ./effort { Effort }
import ./policy { Policy }
import ./targets { Targets }
import ./works { Order, Works }
import ./yard { Yard }

// Rounding to whole tonnes can leave an order a little short, and loads can make a pile usable
// again, so this goes on for as long as it gains.
pub fn fill(works: Works, policy: Policy, edit draft: Draft, edit effort: Effort) {
  claim draft.is_same_week(old draft)

  while not effort.is_spent() and not draft.is_too_long() {
    draft = vary_aim(works, policy, draft, edit effort) else return
  }
}

// What a round's targets aim at. Each is only tried if those before it gained nothing.
type Aim =
  | as_ordered
  // Less than a tonne of oversize can't be crushed, so the last of an order may have to come from
  // fresh rock.
  | fresh_rock_alone
  // If fresh rock doesn't make it, aiming a tonne higher digs enough oversize to feed.
  | a_tonne_higher
  // A blend can give more of a product than the average, and use up another run's share of that. So
  // the last targets are followed again, with a tonne more to tip anywhere.
  | past_the_shares

// Returns the draft after one more round, or none if no aim gains anything.
fn vary_aim(works: Works, policy: Policy, draft: Draft, edit effort: Effort) -> Draft? {
  claim if result is some(better) { better.is_same_week(draft) }

  orders = policy.to_fill(draft.orders)
  if orders.is_empty() { return none }

  var found = Targets {}
  for aim in Aim.all {
    may_solve_again = policy.may_recrush and not effort.is_spent()
    found = match aim {
      :as_ordered => targets_under(works, policy, draft, orders, edit effort)
      :fresh_rock_alone => {
        if not may_solve_again { break }
        targets_under(works, Policy { ..policy, may_recrush: false }, draft, orders, edit effort)
      }
      :a_tonne_higher => {
        if not may_solve_again { break }
        higher = orders.map(order => Order { ..order, kg: order.kg + kg_per_tonne })
        targets_under(works, policy, draft, higher, edit effort)
      }
      :past_the_shares => {
        if not found.uses_average_yield(works.yard) { break }
        found.with_a_tonne_anywhere()
      }
    }

    next = vary_following(works, draft, found, edit effort)
    if has_gained(policy, draft, next) { return next }
  }

  none
}

// Lowering a pile counts, since its own rock may break less than the targets took it to, and it can
// then need several rounds.
fn has_gained(policy: Policy, before: Draft, after: Draft) -> Bool {
  after.short_kg() < before.short_kg()
    or policy.kg_to_lower(after.schedule.yard) < policy.kg_to_lower(before.schedule.yard)
}

// Follows the targets as they are, and then in other ways if their loads fall short.
fn vary_following(works: Works, draft: Draft, found: Targets, edit effort: Effort) -> Draft {
  claim result.is_same_week(draft)

  var best = draft.after(works, found, edit effort)
  if draft.short_kg() - best.short_kg() >= found.loads.sum(load => load.kg) { return best }

  // A run that's rounded up can take the room that many tonnes of another needed.
  down = draft.after(works, found.rounded_down(), edit effort)
  if does_more(down, best) { best = down }

  // Fresh rock that joins a mixed pile can add to the room that all of it needs.
  if found.runs.any(run => draft.mixes.began_mixed(run.choice.source)) {
    early = draft.after(works, found.mixes_first(draft.mixes), edit effort)
    if does_more(early, best) { best = early }
  }

  best
}

// Whether it fills more, or as much with less hauling.
fn does_more(one: Draft, other: Draft) -> Bool {
  (one.short_kg(), one.schedule.haul_cost()) < (other.short_kg(), other.schedule.haul_cost())
}

// Oversize that may be of several rocks has only an average yield. So if some of those rocks turn
// out not to be needed, this solves again without them. `targets.solve` explains `cleared_kg`.
pub fn targets_under(
  works: Works,
  take policy: Policy,
  draft: Draft,
  orders: [Order],
  edit effort: Effort,
  cleared_kg: Map<Int, Size> = Map(),
) -> Targets {
  draft.spend_on_copying(edit effort)
  site = draft.schedule.yard
  dumps: Map<Int, Dump> = if draft.may_haul { draft.schedule.dumps } else { Map() }
  loop {
    allowed = choices.under(works, policy, site, draft.mixes, edit effort)
    found =
      targets.solve(works, site, dumps, allowed, orders, draft.time_left, edit effort, cleared_kg)
    used = faces_crushed(site, found)
    if not found.uses_average_yield(site) or used == policy.faces or effort.is_spent() {
      return found
    }

    policy.faces = used
  }
}

fn faces_crushed(site: Yard, found: Targets) -> Set<Int> {
  var faces = Set<Int>()
  for run in found.runs {
    match run.choice.source {
      :face(id) => faces.add(id)
      :pile(id) => faces.add_all(site.piles[id].stock.faces)
    }
  }

  faces
}
