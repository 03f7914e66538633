// Proposes a week's work. A linear program chooses the tonnes, but it can't make a choice that's
// all or nothing, such as which faces share a pile. So the search tries those choices, and keeps
// the draft that fills the most and then costs the least.
//
// Each layer varies one thing, in the order given here, and calls the next layer for each try.
// effort.stet limits how long they go on.
//
// 1. `propose` varies hauling. It first tries none, since a plan only hauls to fill more. If orders
//    are short, it starts afresh with hauls, which is usually cheapest. If they still are, it adds
//    hauls to the first plan, which sometimes fills more.
// 2. `vary_open_faces` tries every open face, then just those that were dug, and then those with
//    one more of each kind. Oversize is planned as if every open face could join it, so a face
//    that's never dug can hide a way to crush it again.
// 3. `vary_recrushing` first lets oversize be crushed again. If orders are short, it tries fresh
//    rock alone, since oversize may give less than its average promised. If they still are, it
//    tries crushing down each pile that's over its capacity, which gains nothing if it's half done.
// 4. `vary_strategy` tries each order of serving the qualities, since one's leftovers can spoil a
//    pile for another. A strategy is a list of passes, and strategies.stet has them.
// 5. If the draft may haul, `clearing_search.vary_timing` tries clearing piles late in each pass,
//    and then early, before the hours have gone on poorer runs. Its `vary_piles` tries clearing all
//    that might help, and then fewer, which may cost less.
// 6. `filling.fill` makes a pass in rounds. In each, `vary_aim` solves for the orders as they are.
//    If that gains nothing, it tries three other aims, which make up for running whole tonnes and
//    for going by an average yield.
// 7. `filling.vary_following` turns those targets into steps. If the loads fall short, it tries
//    rounding the runs down, and then crushing mixed oversize first, since each can leave more
//    room.
import ./clearing_search
import ./draft { Draft }
import ./effort { Effort, Search }
import ./filling
import ./joining
import ./mixes { Mixes }
import ./policy { Policy }
import ./schedule { Schedule }
import ./strategies { Pass }
import ./targets
import ./works { Order, Works }
import ./yard { Yard, oversize }

// It `is_cut_short` if the search or the steps reached their limit, so more might be possible.
pub data Plan { draft: Draft, is_cut_short: Bool }

// ## 1. Hauling

// `orders` are in order of priority.
pub fn propose(works: Works, orders: [Order], time: Duration) -> Plan {
  claim identical(result.draft.schedule.start, works.yard)
  claim result.draft.schedule.orders == orders
  claim identical(result.draft.schedule.start_dumps, works.dumps)

  schedule = Schedule(works.yard, orders, works.dumps)
  blank = Draft { schedule, orders, time_left: time, mixes: Mixes.of(works) }
  var effort = Effort.for_a_plan()
  unhauled = vary_open_faces(works, blank, :without_hauls, edit effort)
  has_dump = works.dumps.any((_, dump) => dump.is_open and dump.room_kg() > 0)
  if unhauled.draft.short_kg() == 0 or not has_dump { return unhauled }

  afresh = Draft { ..blank, may_haul: true }
  var hauled = vary_open_faces(works, afresh, :hauling_afresh, edit effort)
  if hauled.draft.short_kg() > 0 {
    continued = Draft { ..unhauled.draft, may_haul: true }
    added = vary_open_faces(works, continued, :adding_hauls, edit effort)
    if added.draft.is_better_than(hauled.draft) { hauled.draft = added.draft }
    hauled.is_cut_short = hauled.is_cut_short or added.is_cut_short
  }

  // Hauling has to fill more, and not just cost less.
  is_cut_short = unhauled.is_cut_short or hauled.is_cut_short
  if hauled.draft.short_kg() >= unhauled.draft.short_kg() {
    return Plan { ..unhauled, is_cut_short }
  }

  hauled.draft.schedule = joining.joined(hauled.draft.schedule)
  Plan { draft: hauled.draft, is_cut_short }
}

// ## 2. Which faces are open

// This is one whole search, which has its own share of the `total`.
fn vary_open_faces(works: Works, start: Draft, search: Search, edit total: Effort) -> Plan {
  claim result.draft.is_same_week(start)

  var effort = total.share_for(search)
  var policy = Policy.unrestricted(works.yard)
  var best = vary_recrushing(works, policy, start, edit effort)

  allowance = effort.allowance_for_fewer_faces()
  open = Set.of(works.yard.faces.filter((_, face) => face.is_open).keys())
  kinds = cheapest_of_each_kind(works.yard, open)
  var tried: List<Set<Int>> = [open]
  while works.yields.has_recrush() and not effort.is_spent() and effort.is_within(allowance) {
    faces = next_to_try(best.schedule.faces_dug(), kinds, tried) else break
    policy.closed = open.difference(faces)
    attempt = vary_recrushing(works, policy, start, edit effort)
    if attempt.is_better_than(best) { best = attempt }
    tried.push(faces)
  }

  total.deduct(effort)
  is_cut_short = effort.is_spent() or best.is_too_long()
  Plan { draft: best, is_cut_short }
}

// Faces are of one kind if they have the same rock and approvals.
fn cheapest_of_each_kind(site: Yard, faces: Set<Int>) -> List<Int> {
  var cheapest = Map<(Text?, List<Text>), Int>()
  for id in faces.keys().sorted_by(id => site.faces[id].cost_per_tonne) {
    face = site.faces[id]
    _ = cheapest.get_or_insert((face.rock, face.qualities.keys().sorted()), id)
  }

  cheapest.values()
}

// The faces that were `dug` come first, and then those with each of the `others` in turn.
fn next_to_try(dug: Set<Int>, others: [Int], tried: [Set<Int>]) -> Set<Int>? {
  if not tried.has(dug) { return dug }
  for face in others {
    faces = dug.union(Set.of([face]))
    if not tried.has(faces) { return faces }
  }

  none
}

// ## 3. Crushing oversize again

fn vary_recrushing(works: Works, policy: Policy, start: Draft, edit effort: Effort) -> Draft {
  claim result.is_same_week(start)

  var best = start
  vary_strategy(works, policy, start, edit best, edit effort)
  if best.short_kg() == 0 { return best }
  vary_strategy(works, Policy { ..policy, may_recrush: false }, start, edit best, edit effort)

  // Once crushing a pile down has helped, the later piles are only tried together with that one.
  var lowering = copy policy
  for id, pile in start.schedule.yard.piles {
    if pile.product != oversize or pile.excess_kg() == 0 { continue }
    short_kg = best.short_kg()
    if short_kg == 0 or effort.is_spent() or not works.yields.has_recrush() { break }
    lowering.to_lower.add(id)
    vary_strategy(works, lowering, start, edit best, edit effort)
    if best.short_kg() == short_kg { lowering.to_lower.swap_remove(id) }
  }

  best
}

// ## 4. The order of the qualities

// An attempt that may haul only counts if it does, since a plan with no hauls has to be the same
// whichever dumps are open.
fn vary_strategy(
  works: Works,
  policy: Policy,
  start: Draft,
  edit best: Draft,
  edit effort: Effort,
) {
  claim if (old best).is_same_week(start) { best.is_same_week(start) }

  for passes in strategies.worth_trying(works.yard, start.orders) {
    attempt = after_passes(works, policy, start, passes, edit effort)
    is_idle = attempt.may_haul and attempt.schedule.hauls().is_empty()
    if not is_idle and attempt.is_better_than(best) { best = attempt }
    if effort.is_spent() { return }
  }
}

fn after_passes(
  works: Works,
  policy: Policy,
  start: Draft,
  passes: [Pass],
  edit effort: Effort,
) -> Draft {
  claim result.is_same_week(start)

  var draft = copy start
  for pass in passes {
    if effort.is_spent() { break }
    narrowed = pass.narrow(works.yard, policy)
    draft.spend_on_copying(edit effort)
    if draft.may_haul {
      clearing_search.vary_timing(works, narrowed, edit draft, edit effort)
    } else {
      filling.fill(works, narrowed, edit draft, edit effort)
    }
  }

  // A pass may have kept stock back for a run that didn't fit, or have had no effort left.
  draft.after(works, targets.from_stock(draft.schedule.yard, draft.orders), edit effort)
}
