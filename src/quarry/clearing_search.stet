// Chooses which piles a pass clears, and when. These layers of the search in planner.stet are only
// for a draft that may haul, and clearing.stet says what clearing a pile is.
import ./clearing { Clearing }
import ./draft { Draft }
import ./effort { Allowance, Effort }
import ./filling
import ./policy { Policy }
import ./works { Works }

// Makes the pass, and clears piles once nothing more can be done without that. But by then the
// hours may have gone on poorer runs, so this tries clearing them first too.
pub fn vary_timing(works: Works, policy: Policy, edit draft: Draft, edit effort: Effort) {
  claim draft.is_same_week(old draft)

  allowance = effort.allowance_for_second_clearings()
  var early = copy draft
  filling.fill(works, policy, edit draft, edit effort)
  has_filled = draft.short_kg() < early.short_kg()
  vary_piles(works, policy, edit draft, allowance, edit effort)
  if not has_filled or not effort.is_within(allowance) { return }
  vary_piles(works, policy, edit early, allowance, edit effort)
  if early.is_better_than(draft) { draft = early }
}

// Starts from all the piles that it might help to clear, and then tries doing without each one that
// was used, heaviest first, while its `allowance` lasts. It repeats that for as long as it gains.
fn vary_piles(
  works: Works,
  policy: Policy,
  edit draft: Draft,
  allowance: Allowance,
  edit effort: Effort,
) {
  claim draft.is_same_week(old draft)

  while not effort.is_spent() and not draft.is_too_long() {
    possible = clearing.possible(draft.schedule, policy, policy.to_fill(draft.orders), draft.orders)
    var allowed = copy possible
    var (best, used) = clear_and_fill(works, policy, draft, allowed, edit effort)
    for left_out in reverse possible {
      if not effort.is_within(allowance) { break }
      fewer = allowed.filter(other => other != left_out)
      if used.has(left_out) {
        (other, other_used) = clear_and_fill(works, policy, draft, fewer, edit effort)
        if not other.is_better_than(best) { continue }
        (best, used) = (other, other_used)
      }

      allowed = fewer
    }

    if best.short_kg() == draft.short_kg() { return }
    draft = best
  }
}

// Clears those of the `allowed` piles that the pass would use, and fills what it then can. Returns
// that draft, and the ones that it set out to clear.
fn clear_and_fill(
  works: Works,
  policy: Policy,
  draft: Draft,
  allowed: [Clearing],
  edit effort: Effort,
) -> (Draft, List<Clearing>) {
  claim result.0.is_same_week(draft)

  orders = policy.to_fill(draft.orders)
  if allowed.is_empty() or orders.is_empty() or effort.is_spent() { return (draft, []) }
  imagined = as_if_cleared(draft, allowed)
  found = filling.targets_under(works, policy, imagined, orders, edit effort)
  used = allowed.filter(one => one.is_used_by(draft.schedule, found))

  // The real week may turn out not to need some of them, and is then planned again without those.
  var chosen = copy used
  while not chosen.is_empty() {
    var attempt = copy draft
    last_hauls = clear_all(works, policy, edit attempt, chosen, edit effort)
    filling.fill(works, policy, edit attempt, edit effort)
    needless = needless_in(draft, attempt, last_hauls, edit effort)
    if needless.is_empty() { return (attempt, used) }
    chosen.retain(one => not needless.has(one))
  }

  (draft, used)
}

// Loads what the orders can have from these piles, and hauls the rest to the dumps that the pass
// can best do without. Returns the step of each one's last haul.
fn clear_all(
  works: Works,
  policy: Policy,
  edit draft: Draft,
  chosen: [Clearing],
  edit effort: Effort,
) -> Map<Clearing, Size> {
  claim draft.is_same_week(old draft)

  for one in chosen { draft.load_from(one.pile) }

  // A pile that's to be emptied needn't be brought down first.
  left =
    chosen.filter(one => one.leaves_kg == 0 or not chosen.has(Clearing { ..one, leaves_kg: 0 }))
  cleared_kg = Map.of(left, one => (one.pile, one.kg(draft.schedule)))
  (imagined, orders) = (as_if_cleared(draft, left), policy.to_fill(draft.orders))
  found = filling.targets_under(works, policy, imagined, orders, edit effort, cleared_kg)

  var last_hauls = Map<Clearing, Size>()
  for one in left {
    if draft.clear(one, found.clearing_hauls) is some(at) { last_hauls[one] = at }
  }

  last_hauls
}

fn as_if_cleared(draft: Draft, clearings: [Clearing]) -> Draft {
  Draft { ..draft, schedule: clearing.imagined(draft.schedule, clearings) }
}

// The clearings that the steps in `after` could have done without. Each takes a replay of those.
fn needless_in(
  before: Draft,
  after: Draft,
  last_hauls: Map<Clearing, Size>,
  edit effort: Effort,
) -> List<Clearing> {
  step_count = after.schedule.steps.size - before.schedule.steps.size
  before.spend_on_copying(edit effort, copies: last_hauls.size)
  effort.spend(:adding_a_step, last_hauls.size * step_count)
  last_hauls.filter((one, at) => not one.is_needed(before.schedule, after.schedule, at)).keys()
}
