// Proposes a week's work. Which faces share a pile decides which orders it can fill, and a linear
// program can't choose that. So this tries a few orders of work, and keeps the best.
import ./clearing_search
import ./draft { Draft }
import ./effort { Effort, Search }
import ./filling
import ./joining
import ./mixes { Mixes }
import ./policy { Policy }
import ./schedule { Schedule }
import ./strategies
import ./targets
import ./works { Order, Works }
import ./yard { Yard, oversize }
import ./yields

// It `is_cut_short` if the search or the steps reached their limit, so more might be possible.
pub data Plan { draft: Draft, is_cut_short: Bool }

// `orders` are in order of priority.
pub fn propose(works: Works, orders: [Order], time: Duration) -> Plan {
  claim identical(result.draft.schedule.start, works.yard)
  claim result.draft.schedule.orders == orders
  claim identical(result.draft.schedule.start_dumps, works.dumps)

  schedule = Schedule(works.yard, orders, works.dumps)
  blank = Draft { schedule, orders, time_left: time, mixes: Mixes.of(works) }
  var effort = Effort.for_a_plan()
  unhauled = search(works, blank, :without_hauls, edit effort)
  has_dump = works.dumps.any((_, dump) => dump.is_open and dump.room_kg() > 0)
  if unhauled.draft.short_kg() == 0 or not has_dump { return unhauled }

  // Starting afresh is usually cheaper than adding to that plan, but doesn't always fill as much.
  var hauled = search(works, Draft { ..blank, may_haul: true }, :hauling_afresh, edit effort)
  if hauled.draft.short_kg() > 0 {
    added = search(works, Draft { ..unhauled.draft, may_haul: true }, :adding_hauls, edit effort)
    if added.draft.is_better_than(hauled.draft) { hauled.draft = added.draft }
    hauled.is_cut_short = hauled.is_cut_short or added.is_cut_short
  }

  // Hauling has to fill more, and not just cost less.
  is_cut_short = unhauled.is_cut_short or hauled.is_cut_short
  if hauled.draft.short_kg() >= unhauled.draft.short_kg() {
    return Plan { ..unhauled, is_cut_short }
  }

  hauled.draft.schedule = joining.joined(hauled.draft.schedule)
  Plan { draft: hauled.draft, is_cut_short }
}

// Oversize is planned as if every open face could join it, so one that's never dug can hide a way
// to crush it again. That's why this goes on to close some, until those tries have used their
// allowance.
fn search(works: Works, start: Draft, which: Search, edit total: Effort) -> Plan {
  claim result.draft.is_same_week(start)

  var effort = total.share_for(which)
  var policy = Policy.unrestricted(works.yard)
  var best = best_attempt(works, policy, start, edit effort)
  allowance = effort.allowance_for_fewer_faces()
  open = Set.of(works.yard.faces.filter((_, face) => face.is_open).keys())
  kinds = cheapest_of_each_kind(works.yard, open)
  var tried: List<Set<Int>> = [open]
  while works.yields.has_recrush() and not effort.is_spent() and effort.is_within(allowance) {
    faces = next_to_try(best.schedule.faces_dug(), kinds, tried) else break
    policy.closed = open.difference(faces)
    attempt = best_attempt(works, policy, start, edit effort)
    if attempt.is_better_than(best) { best = attempt }
    tried.push(faces)
  }

  total.deduct(effort)
  is_cut_short = effort.is_spent() or best.is_too_long()
  Plan { draft: best, is_cut_short }
}

// Faces are of one kind if they have the same rock and approvals.
fn cheapest_of_each_kind(site: Yard, faces: Set<Int>) -> List<Int> {
  var cheapest = Map<(Text?, List<Text>), Int>()
  for id in faces.keys().sorted_by(id => site.faces[id].cost_per_tonne) {
    face = site.faces[id]
    _ = cheapest.get_or_insert((face.rock, face.qualities.keys().sorted()), id)
  }

  cheapest.values()
}

// The faces that were `dug` come first, and then those with each of the `others` in turn.
fn next_to_try(dug: Set<Int>, others: [Int], tried: [Set<Int>]) -> Set<Int>? {
  if not tried.has(dug) { return dug }
  for face in others {
    faces = dug.union(Set.of([face]))
    if not tried.has(faces) { return faces }
  }

  none
}

fn best_attempt(works: Works, policy: Policy, start: Draft, edit effort: Effort) -> Draft {
  claim result.is_same_week(start)

  var best = start
  try_strategies(works, policy, start, edit best, edit effort)
  if best.short_kg() == 0 { return best }

  // Fresh rock alone is worth a try, since oversize may give less than its average promised.
  try_strategies(works, Policy { ..policy, may_recrush: false }, start, edit best, edit effort)

  // Crushing a pile down part of the way gains nothing, so the linear program can't choose that.
  var lowering = copy policy
  for id, pile in start.schedule.yard.piles {
    if pile.product != oversize or pile.excess_kg() == 0 { continue }
    short_kg = best.short_kg()
    if short_kg == 0 or effort.is_spent() or not works.yields.has_recrush() { break }
    lowering.to_lower.add(id)
    try_strategies(works, lowering, start, edit best, edit effort)
    if best.short_kg() == short_kg { lowering.to_lower.swap_remove(id) }
  }

  best
}

// An attempt that may haul only counts if it does, since a plan with no hauls has to be the same
// whichever dumps are open.
fn try_strategies(
  works: Works,
  policy: Policy,
  start: Draft,
  edit best: Draft,
  edit effort: Effort,
) {
  claim if (old best).is_same_week(start) { best.is_same_week(start) }

  for passes in strategies.worth_trying(works.yard, start.orders) {
    var attempt = start
    for pass in passes {
      if effort.is_spent() { break }
      narrowed = pass.narrow(works.yard, policy)
      attempt.spend_on_copying(edit effort)
      if attempt.may_haul {
        clearing_search.vary_timing(works, narrowed, edit attempt, edit effort)
      } else {
        filling.fill(works, narrowed, edit attempt, edit effort)
      }
    }

    // A pass may have kept stock back for a run that didn't fit, or have had no effort left.
    attempt =
      attempt.after(works, targets.from_stock(attempt.schedule.yard, attempt.orders), edit effort)
    is_idle = attempt.may_haul and attempt.schedule.hauls().is_empty()
    if not is_idle and attempt.is_better_than(best) { best = attempt }
    if effort.is_spent() { return }
  }
}
