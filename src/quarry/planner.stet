// Proposes a week's work. Which faces share a pile decides which orders it can fill, and a linear
// program can't choose that. So this tries a few orders of work, and keeps the best.
import ./balance { kg_per_tonne }
import ./choices
import ./clearing { Clearing }
import ./draft { Draft }
import ./dumping { Dump }
import ./effort { Allowance, Effort, Search }
import ./joining
import ./mixes { Mixes }
import ./policy { Policy }
import ./schedule { Schedule }
import ./strategies
import ./targets { Targets }
import ./works { Order, Works }
import ./yard { Yard, oversize }
import ./yields

// It `is_cut_short` if the search or the steps reached their limit, so more might be possible.
pub data Plan { draft: Draft, is_cut_short: Bool }

// `orders` are in order of priority.
pub fn propose(works: Works, orders: [Order], time: Duration) -> Plan {
  claim identical(result.draft.schedule.start, works.yard)
  claim result.draft.schedule.orders == orders
  claim identical(result.draft.schedule.start_dumps, works.dumps)

  schedule = Schedule(works.yard, orders, works.dumps)
  blank = Draft { schedule, orders, time_left: time, mixes: Mixes.of(works) }
  var effort = Effort.for_a_plan()
  unhauled = search(works, blank, :without_hauls, edit effort)
  has_dump = works.dumps.any((_, dump) => dump.is_open and dump.room_kg() > 0)
  if unhauled.draft.short_kg() == 0 or not has_dump { return unhauled }

  // Starting afresh is usually cheaper than adding to that plan, but doesn't always fill as much.
  var hauled = search(works, Draft { ..blank, may_haul: true }, :hauling_afresh, edit effort)
  if hauled.draft.short_kg() > 0 {
    added = search(works, Draft { ..unhauled.draft, may_haul: true }, :adding_hauls, edit effort)
    if added.draft.is_better_than(hauled.draft) { hauled.draft = added.draft }
    hauled.is_cut_short = hauled.is_cut_short or added.is_cut_short
  }

  // Hauling has to fill more, and not just cost less.
  is_cut_short = unhauled.is_cut_short or hauled.is_cut_short
  if hauled.draft.short_kg() >= unhauled.draft.short_kg() {
    return Plan { ..unhauled, is_cut_short }
  }

  hauled.draft.schedule = joining.joined(hauled.draft.schedule)
  Plan { draft: hauled.draft, is_cut_short }
}

// Oversize is planned as if every open face could join it, so one that's never dug can hide a way
// to crush it again. That's why this goes on to close some, until those tries have used their
// allowance.
fn search(works: Works, start: Draft, which: Search, edit total: Effort) -> Plan {
  claim result.draft.is_same_week(start)

  var effort = total.share_for(which)
  var policy = Policy.unrestricted(works.yard)
  var best = best_attempt(works, policy, start, edit effort)
  allowance = effort.allowance_for_fewer_faces()
  open = Set.of(works.yard.faces.filter((_, face) => face.is_open).keys())
  kinds = cheapest_of_each_kind(works.yard, open)
  var tried: List<Set<Int>> = [open]
  while works.yields.has_recrush() and not effort.is_spent() and effort.is_within(allowance) {
    faces = next_to_try(best.schedule.faces_dug(), kinds, tried) else break
    policy.closed = open.difference(faces)
    attempt = best_attempt(works, policy, start, edit effort)
    if attempt.is_better_than(best) { best = attempt }
    tried.push(faces)
  }

  total.deduct(effort)
  is_cut_short = effort.is_spent() or best.is_too_long()
  Plan { draft: best, is_cut_short }
}

// Faces are of one kind if they have the same rock and approvals.
fn cheapest_of_each_kind(site: Yard, faces: Set<Int>) -> List<Int> {
  var cheapest = Map<(Text?, List<Text>), Int>()
  for id in faces.keys().sorted_by(id => site.faces[id].cost_per_tonne) {
    face = site.faces[id]
    _ = cheapest.get_or_insert((face.rock, face.qualities.keys().sorted()), id)
  }

  cheapest.values()
}

// The faces that were `dug` come first, and then those with each of the `others` in turn.
fn next_to_try(dug: Set<Int>, others: [Int], tried: [Set<Int>]) -> Set<Int>? {
  if not tried.has(dug) { return dug }
  for face in others {
    faces = dug.union(Set.of([face]))
    if not tried.has(faces) { return faces }
  }

  none
}

fn best_attempt(works: Works, policy: Policy, start: Draft, edit effort: Effort) -> Draft {
  claim result.is_same_week(start)

  var best = start

  // Fresh rock alone is worth a try, since oversize may give less than its average promised.
  for may_recrush in [true, false] {
    try_strategies(works, Policy { ..policy, may_recrush }, start, edit best, edit effort)
    if best.short_kg() == 0 { return best }
  }

  // Crushing a pile down part of the way gains nothing, so the linear program can't choose that.
  var lowering = copy policy
  for id, pile in start.schedule.yard.piles {
    if pile.product != oversize or pile.excess_kg() == 0 { continue }
    short_kg = best.short_kg()
    if short_kg == 0 or effort.is_spent() or not works.yields.has_recrush() { break }
    lowering.to_lower.add(id)
    try_strategies(works, lowering, start, edit best, edit effort)
    if best.short_kg() == short_kg { lowering.to_lower.swap_remove(id) }
  }

  best
}

// An attempt that may haul only counts if it does, since a plan with no hauls has to be the same
// whichever dumps are open.
fn try_strategies(
  works: Works,
  policy: Policy,
  start: Draft,
  edit best: Draft,
  edit effort: Effort,
) {
  claim if (old best).is_same_week(start) { best.is_same_week(start) }

  for passes in strategies.worth_trying(works.yard, start.orders) {
    var attempt = start
    for pass in passes {
      if effort.is_spent() { break }
      make_pass(works, pass.narrow(works.yard, policy), edit attempt, edit effort)
    }

    // A pass may have kept stock back for a run that didn't fit, or have had no effort left.
    attempt =
      attempt.after(works, targets.from_stock(attempt.schedule.yard, attempt.orders), edit effort)
    is_idle = attempt.may_haul and attempt.schedule.hauls().is_empty()
    if not is_idle and attempt.is_better_than(best) { best = attempt }
    if effort.is_spent() { return }
  }
}

// Piles are cleared once nothing more can be done without that. But by then the hours may have gone
// on poorer runs, so this tries clearing them first too.
fn make_pass(works: Works, policy: Policy, edit draft: Draft, edit effort: Effort) {
  claim draft.is_same_week(old draft)

  draft.spend_on_copying(edit effort)
  if not draft.may_haul { return fill(works, policy, edit draft, edit effort) }

  allowance = effort.allowance_for_second_clearings()
  var early = copy draft
  fill(works, policy, edit draft, edit effort)
  has_filled = draft.short_kg() < early.short_kg()
  clear_and_fill(works, policy, edit draft, edit effort, allowance)
  if not has_filled or not effort.is_within(allowance) { return }
  clear_and_fill(works, policy, edit early, edit effort, allowance)
  if early.is_better_than(draft) { draft = early }
}

// Rounding to whole tonnes can leave an order a little short, and loads can make a pile usable
// again, so this goes on for as long as it gains.
fn fill(works: Works, policy: Policy, edit draft: Draft, edit effort: Effort) {
  claim draft.is_same_week(old draft)

  while not effort.is_spent() and not draft.is_too_long() {
    orders = policy.to_fill(draft.orders)
    if orders.is_empty() { return }
    draft = improved(works, policy, draft, orders, edit effort) else return
  }
}

// Starts from all the piles that it might help to clear, and then tries doing without each one that
// was used, heaviest first, while its `allowance` lasts.
fn clear_and_fill(
  works: Works,
  policy: Policy,
  edit draft: Draft,
  edit effort: Effort,
  allowance: Allowance,
) {
  claim draft.is_same_week(old draft)

  while not effort.is_spent() and not draft.is_too_long() {
    possible = clearing.possible(draft.schedule, policy, policy.to_fill(draft.orders), draft.orders)
    var allowed = copy possible
    var (best, used) = try_clearing(works, policy, draft, allowed, edit effort)
    for left_out in reverse possible {
      if not effort.is_within(allowance) { break }
      fewer = allowed.filter(other => other != left_out)
      if used.has(left_out) {
        (other, other_used) = try_clearing(works, policy, draft, fewer, edit effort)
        if not other.is_better_than(best) { continue }
        (best, used) = (other, other_used)
      }

      allowed = fewer
    }

    if best.short_kg() == draft.short_kg() { return }
    draft = best
  }
}

// Clears those of the `allowed` piles that the pass would use, and fills what it then can. Returns
// that draft, and the ones that it set out to clear.
fn try_clearing(
  works: Works,
  policy: Policy,
  draft: Draft,
  allowed: [Clearing],
  edit effort: Effort,
) -> (Draft, List<Clearing>) {
  claim result.0.is_same_week(draft)

  orders = policy.to_fill(draft.orders)
  if allowed.is_empty() or orders.is_empty() or effort.is_spent() { return (draft, []) }
  imagined = Draft { ..draft, schedule: clearing.imagined(draft.schedule, allowed) }
  found = targets_under(works, policy, imagined, orders, edit effort)
  used = allowed.filter(one => one.is_used_by(draft.schedule, found))

  // The real week may turn out not to need some of them, and is then planned again without those.
  var chosen = copy used
  while not chosen.is_empty() {
    var attempt = copy draft
    last_hauls = clear_all(works, policy, chosen, edit attempt, edit effort)
    fill(works, policy, edit attempt, edit effort)
    replayed = last_hauls.size * (attempt.schedule.steps.size - draft.schedule.steps.size)
    draft.spend_on_copying(edit effort, copies: last_hauls.size)
    effort.spend(:adding_a_step, replayed)
    needless =
      last_hauls.filter((one, at) => not one.is_needed(draft.schedule, attempt.schedule, at))
    if needless.is_empty() { return (attempt, used) }
    chosen.retain(one => not needless.has(one))
  }

  (draft, used)
}

// Loads what the orders can have from these piles, and hauls the rest to the dumps that the pass
// can best spare. Returns the step of each one's last haul.
fn clear_all(
  works: Works,
  policy: Policy,
  chosen: [Clearing],
  edit draft: Draft,
  edit effort: Effort,
) -> Map<Clearing, Size> {
  claim draft.is_same_week(old draft)

  for one in chosen { draft.load_from(one.pile) }

  // A pile that's to be emptied needn't be brought down first.
  left =
    chosen.filter(one => one.leaves_kg == 0 or not chosen.has(Clearing { ..one, leaves_kg: 0 }))
  cleared_kg = Map.of(left, one => (one.pile, one.kg(draft.schedule)))
  imagined = Draft { ..draft, schedule: clearing.imagined(draft.schedule, left) }
  found =
    targets_under(works, policy, imagined, policy.to_fill(draft.orders), edit effort, cleared_kg)

  var last_hauls = Map<Clearing, Size>()
  for one in left {
    if draft.clear(one, found.clearing_hauls) is some(at) { last_hauls[one] = at }
  }

  last_hauls
}

// Returns none if no more of these orders can be filled, and no pile lowered.
fn improved(
  works: Works,
  policy: Policy,
  draft: Draft,
  orders: [Order],
  edit effort: Effort,
) -> Draft? {
  claim if result is some(better) { better.is_same_week(draft) }

  found = targets_under(works, policy, draft, orders, edit effort)
  if extended_by(works, policy, draft, found, edit effort) is some(better) { return better }

  // Less than a tonne of oversize can't be crushed, so the last of an order may have to come from
  // fresh rock.
  if not policy.may_recrush or effort.is_spent() { return none }
  fresh = targets_under(works, Policy { ..policy, may_recrush: false }, draft, orders, edit effort)
  if extended_by(works, policy, draft, fresh, edit effort) is some(better) { return better }

  // If fresh rock doesn't make it, aiming a tonne higher digs enough oversize to feed.
  if effort.is_spent() { return none }
  higher = orders.map(order => Order { ..order, kg: order.kg + kg_per_tonne })
  more = targets_under(works, policy, draft, higher, edit effort)
  if extended_by(works, policy, draft, more, edit effort) is some(better) { return better }

  // A blend can give more of a product than the average, and use up another run's share of that.
  if not more.uses_average_yield(works.yard) { return none }
  extended_by(works, policy, draft, more.with_a_tonne_anywhere(), edit effort)
}

// Returns none if following the targets gains nothing. A run that's rounded up can take the space
// that many tonnes of another needed, so if the loads fall short, this tries rounding down too.
fn extended_by(
  works: Works,
  policy: Policy,
  draft: Draft,
  found: Targets,
  edit effort: Effort,
) -> Draft? {
  claim if result is some(better) { better.is_same_week(draft) }

  var best = draft.after(works, found, edit effort)
  if draft.short_kg() - best.short_kg() < found.loads.sum(load => load.kg) {
    down = draft.after(works, found.rounded_down(), edit effort)
    if does_more(down, best) { best = down }

    // Fresh rock that joins a mixed pile can add to the room that all of it needs.
    if found.runs.any(run => draft.mixes.began_mixed(run.choice.source)) {
      early = draft.after(works, found.mixes_first(draft.mixes), edit effort)
      if does_more(early, best) { best = early }
    }
  }

  // A pile's own rock may break less than the targets took it to, so it can need several rounds.
  is_lower = policy.kg_to_lower(best.schedule.yard) < policy.kg_to_lower(draft.schedule.yard)
  if best.short_kg() < draft.short_kg() or is_lower { best } else { none }
}

// Whether it fills more, or as much with less hauling.
fn does_more(one: Draft, other: Draft) -> Bool {
  (one.short_kg(), one.schedule.haul_cost()) < (other.short_kg(), other.schedule.haul_cost())
}

// Oversize that may be of several rocks has only an average yield. So if some of those rocks turn
// out not to be needed, this solves again without them.
fn targets_under(
  works: Works,
  take policy: Policy,
  draft: Draft,
  orders: [Order],
  edit effort: Effort,
  cleared_kg: Map<Int, Size> = Map(),
) -> Targets {
  draft.spend_on_copying(edit effort)
  site = draft.schedule.yard
  dumps: Map<Int, Dump> = if draft.may_haul { draft.schedule.dumps } else { Map() }
  loop {
    allowed = choices.under(works, policy, site, draft.mixes, edit effort)
    found =
      targets.solve(works, site, dumps, allowed, orders, draft.time_left, edit effort, cleared_kg)
    used = faces_crushed(site, found)
    if not found.uses_average_yield(site) or used == policy.faces or effort.is_spent() {
      return found
    }

    policy.faces = used
  }
}

fn faces_crushed(site: Yard, found: Targets) -> Set<Int> {
  var faces = Set<Int>()
  for run in found.runs {
    match run.choice.source {
      :face(id) => faces.add(id)
      :pile(id) => faces.add_all(site.piles[id].stock.faces)
    }
  }

  faces
}
