// Puts a week's targets in order. Loads leave as early as they can, and each run goes on until a
// pile is full or its feed is gone, so a pile can pass on more in a week than it holds.
// Stone is only hauled when no run can go on without that.
import ./balance { Balance, kg_per_tonne }
import ./blend { Blend }
import ./choices { Choice, Outlet }
import ./clearing { Clearing }
import ./effort { Effort }
import ./hauling
import ./mixes { Mixes }
import ./schedule { Haul, Load, Run, Schedule, Step }
import ./targets { LoadTarget, RunTarget, Shares, Targets }
import ./tipping
import ./works { Order, Works }
import ./yard { Money, oversize }

// Far more than a crew could carry out in a week.
const max_steps = 5000

// `orders` has what the schedule leaves unfilled, and `blends` has each pile of oversize that it
// tips anything on. It `is_out_of_steps` once there were too few left for a run and its hauls.
pub data Draft {
  schedule: Schedule,
  orders: List<Order>,
  time_left: Duration,
  mixes: Mixes,
  may_haul: Bool = false,
  run_cost: Money = 0,
  blends: Map<Int, Blend> = Map(),
  is_out_of_steps: Bool = false,
}

pub fn Draft.short_kg(self) -> Int { @orders.sum(order => order.kg) }

pub fn Draft.cost(self) -> Money { @run_cost + @schedule.haul_cost() }

pub fn Draft.is_better_than(self, other: Draft) -> Bool {
  (@short_kg(), @cost()) < (other.short_kg(), other.cost())
}

pub fn Draft.is_too_long(self) -> Bool { @is_out_of_steps or @schedule.steps.size >= max_steps }

pub fn Draft.spend_on_copying(self, edit effort: Effort, copies: Int = 1) {
  site = @schedule.yard
  effort.spend(:copying_a_step_or_order, copies * (@schedule.steps.size + @orders.size))
  effort.spend(:copying_a_pile_or_face, copies * (site.piles.size + site.faces.size))
}

pub spec fn Draft.is_same_week(self, other: Draft) -> Bool {
  @schedule.is_same_week(other.schedule)
}

// Does as much of the targets as fits, but hauls for no run that comes after the last load.
pub fn Draft.after(self, works: Works, targets: Targets, edit effort: Effort) -> Draft {
  claim result.is_same_week(self)

  var all = copy self
  all.follow(works, targets, max_steps, edit effort)
  added = all.schedule.steps[@schedule.steps.size..]
  useful = (added.find_last_where(step => step is :load(_)) else -1) + 1
  if not added[useful..].any(step => step is :haul(_)) { return all }

  var fewer = copy self
  fewer.follow(works, targets, @schedule.steps.size + useful, edit effort)
  fewer.is_out_of_steps = all.is_too_long()
  fewer
}

// It hauls no more once the schedule has `hauls_until` steps. It goes on if the effort is spent,
// since the targets would otherwise be wasted.
fn Draft.follow(
  edit self,
  works: Works,
  take targets: Targets,
  hauls_until: Size,
  edit effort: Effort,
) {
  claim @is_same_week(old self)

  allowance = effort.allowance_for_following()
  @spend_on_copying(edit effort)
  while effort.is_within(allowance) {
    step_count = @schedule.steps.size
    for edit load in targets.loads { @load_toward(edit load) }
    for edit run in targets.runs { _ = @run_toward(works, edit run, edit targets.shares, []) }
    if @schedule.steps.size == step_count < hauls_until and @may_haul {
      @make_room(works, edit targets)
      effort.spend(:matching_an_order, targets.hauls.size * @orders.size)
    }

    targets.spend_on_trying(edit effort)
    effort.spend(:adding_a_step, @schedule.steps.size - step_count)
    if @schedule.steps.size == step_count { return }
  }
}

// Gets one run going again, if hauling can.
fn Draft.make_room(edit self, works: Works, edit targets: Targets) {
  claim @is_same_week(old self)

  step_count = @schedule.steps.size
  offered = hauling.possible(@schedule, targets.hauls)
  for pile, _ in hauling.kg_by_pile(offered) { @load_from(pile) }

  // Runs from a pile come last in the targets. They go first here, since they make room themselves.
  for at in reverse 0..targets.runs.size {
    if @schedule.steps.size > step_count { return }
    for made in @run_toward(works, edit targets.runs[at], edit targets.shares, offered) {
      for edit haul in targets.hauls {
        if haul.pile == made.pile and haul.dump == made.dump { haul.kg -= made.kg }
      }
    }
  }

  // The targets' hauls don't allow for rounding a run up to a whole tonne.
  for at in reverse 0..targets.runs.size {
    if @schedule.steps.size > step_count or targets.runs[at].tonnes != 1 { continue }
    extra = hauling.for_a_tonne(@schedule, @as_fed(works, targets.runs[at].choice) else continue)
    for pile, _ in hauling.kg_by_pile(extra) { @load_from(pile) }
    if @schedule.steps.size > step_count { return }
    _ = @run_toward(works, edit targets.runs[at], edit targets.shares, extra)
  }
}

// Returns the step of the last haul, if there is one.
pub fn Draft.clear(edit self, chosen: Clearing, proposed: [Haul]) -> Size? {
  claim @is_same_week(old self)

  hauls = chosen.hauls(@schedule, proposed)
  if hauls.is_empty() or @schedule.steps.size + hauls.size >= max_steps { return none }
  for haul in hauls { @add(:haul(haul)) }
  @schedule.steps.size - 1
}

fn Draft.add(edit self, take step: Step) {
  @schedule.add(step) catch _ { panic("the planner only takes steps that are safe") }
}

// The orders that come first are filled first.
fn Draft.load_toward(edit self, edit target: LoadTarget) {
  stock = @schedule.yard.piles[target.pile].stock
  var left_kg = min(target.kg, stock.kg)
  if left_kg == 0 { return }
  if target.wanted.quality is some(quality)
      and not @schedule.yard.are_approved(stock.faces, quality) {
    return
  }

  for at in 0..@orders.size {
    if @orders[at].stone != target.wanted or @orders[at].kg == 0 { continue }
    if left_kg == 0 or @is_too_long() { return }
    kg = min(left_kg, @orders[at].kg)
    @add(:load(Load { order: @orders[at].id, pile: target.pile, kg }))
    @orders[at].kg -= kg
    target.kg -= kg
    left_kg -= kg
  }
}

// Gives any order what it can have from a pile, so that none of that is hauled.
pub fn Draft.load_from(edit self, pile: Int) {
  claim @is_same_week(old self)

  product = @schedule.yard.piles[pile].product
  open = @orders.filter(order => order.kg > 0 and order.stone.product == product)
  var loads = targets.from_stock(@schedule.yard, open).loads
  for edit load in loads {
    if load.pile == pile { @load_toward(edit load) }
  }
}

// Returns the hauls that made room for the run, which are among those `offered`.
fn Draft.run_toward(
  edit self,
  works: Works,
  edit target: RunTarget,
  edit shares: Map<Outlet, Shares>,
  offered: [Haul],
) -> List<Haul> {
  if target.tonnes == 0 { return [] }
  choice = @as_fed(works, target.choice) else return []
  rate = works.settings[choice.setting].tonnes_per_hour
  time_allows = @time_left.micros() * rate / 1h.micros()
  freed_kg = hauling.kg_by_pile(offered)
  room_allows = tipping.tonnes_that_fit(@schedule.yard, freed_kg, choice, shares)
  tonnes = min(min(target.tonnes, time_allows), room_allows)
  if tonnes == 0 or @is_too_long() { return [] }

  weights = tipping.weights_by_pile(@schedule.yard, freed_kg, choice, tonnes, edit shares)
  hauls = hauling.needed(@schedule.yard, choice, tonnes, weights, offered)
  if @schedule.steps.size + hauls.size >= max_steps {
    @is_out_of_steps = true
    return []
  }

  for haul in hauls { @add(:haul(haul)) }
  set_aside_kg = tipping.set_aside(@schedule.yard, choice, tonnes, weights)
  @blend_in(works, choice, weights)
  @add(:run(Run { source: choice.source, setting: choice.setting, weights, set_aside_kg }))
  @time_left -= 1us * (tonnes * 1h.micros()).ceil_div(rate)
  @run_cost += choice.cost_per_tonne * tonnes
  target.tonnes -= tonnes
  hauls
}

// A choice's yield is a guess from all the faces that could reach its pile. The piles are only safe
// if the run goes by the rocks that are there when its turn comes.
fn Draft.as_fed(self, works: Works, choice: Choice) -> Choice? {
  :pile(id) = choice.source else return choice
  tonne = @blend_on(id).again(works.yields, choice.setting) else panic("a choice has a yield")
  site = @schedule.yard
  stated = try choice.yielding(works, tonne)
  stated.allowing_for(@mixes, choices.piles_for(site, site.piles[id].stock.faces))
}

fn Draft.blend_on(self, pile: Int) -> Blend {
  copy @blends.get(pile) else Blend.of(@schedule.yard, @schedule.yard.piles[pile].stock.faces)
}

// Notes the oversize of a run, which is about to be tipped.
fn Draft.blend_in(edit self, works: Works, choice: Choice, weights: Balance) {
  site = @schedule.yard
  for id, kg in weights.out_kg {
    if site.piles[id].product != oversize { continue }
    var blend = @blend_on(id)
    held_kg = site.piles[id].stock.kg
    if choice.source is :face(face) {
      blend.add(held_kg, Blend.of(site, choice.faces), kg)
      @mixes.add(works, id, face)
    } else {
      blend.add(held_kg - weights.fed_kg, blend.unbroken(works.yields, choice.setting), kg)
    }

    @blends[id] = blend
  }
}
