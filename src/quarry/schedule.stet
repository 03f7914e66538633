// A week's work, in order. A step can only be added if it's safe after those before it, so the
// planner may choose steps in any way that it likes.
import ./balance { Balance }
import ./dumping { Dump }
import ./works { Order }
import ./yard { Money, Source, Stone, Yard, fed_from }

// `weights` is by pile, and so is `set_aside_kg`, which is room for what the run may give beyond
// them. That room is never given back.
pub data Run {
  source: Source,
  setting: Int,
  weights: Balance,
  set_aside_kg: Map<Int, Size> = Map(),
}

pub data Load { order: Int, pile: Int, kg: Size }
pub data Haul { pile: Int, dump: Int, kg: Size }
pub type Step = run(Run) | load(Load) | haul(Haul)

pub data Overfilled {}
pub data Spoiled {}
pub data NoSuchOrder {}

// `orders` are those that may be loaded. `yard` and `dumps` are what `start` and `start_dumps`
// become after all the steps.
pub type Schedule {
  pub readonly start: Yard,
  pub readonly start_dumps: Map<Int, Dump>,
  pub readonly orders: List<Order>,
  pub readonly steps: List<Step>,
  pub readonly yard: Yard,
  pub readonly dumps: Map<Int, Dump>,
}
  // At no point is a pile over its capacity, or fuller than it began if it was over already, even
  // if all the room that's set aside is used. Nor is stone ever taken that may not be there.
  claim every done in 0..=@steps.size { is_within_space(@start, @steps[..done]) }

  // Each load is of its order's product, and has no stone from a face that isn't approved for that
  // order's quality.
  claim every at, step in @steps { is_fit_to_load(@start, @orders, @steps[..at], step) }

  // No run brings unapproved stone to a pile that's kept for a quality.
  claim every at, step in @steps { is_fit_to_tip(@start, @steps[..at], step) }

  // Each haul goes to an open dump that takes its pile's product, and none takes a dump past its
  // permit.
  claim every step in @steps { is_fit_to_haul(@start, @start_dumps, step) }
  claim every id, dump in @start_dumps { hauled_to(id, @steps) <= max(dump.permit_kg - dump.kg, 0) }

  claim every id: Int {
    match @start_dumps.get(id) {
      some(dump) => @dumps.get(id) is some(now) and now.is_filled_from(dump, hauled_to(id, @steps))
      none => not @dumps.has(id)
    }
  }

  claim @yard.is_laid_out_as(@start)
  claim every pile: Int { @yard.kg_on(pile) == kg_after(@start, @steps, pile) }
  claim every pile: Int {
    @yard.set_aside_on(pile) == set_aside_after(@start, @steps, pile)
  }
  claim every pile: Int, face: Int {
    @yard.has_stone_from(pile, face) == holds_after(@start, @steps, pile, face)
  }

spec fn taken_from(pile: Int, step: Step) -> Int {
  match step {
    :run(run) => fed_from(pile, run.source, run.weights)
    :load(load) => if load.pile == pile { load.kg } else { 0 }
    :haul(haul) => if haul.pile == pile { haul.kg } else { 0 }
  }
}

spec fn tipped_on(pile: Int, step: Step) -> Int {
  if step is :run(run) { run.weights.kg_of(pile) } else { 0 }
}

spec fn set_aside_on(pile: Int, step: Step) -> Int {
  if step is :run(run) { run.set_aside_kg.get(pile) else 0 } else { 0 }
}

spec fn may_tip_on(pile: Int, step: Step) -> Bool {
  tipped_on(pile, step) > 0 or set_aside_on(pile, step) > 0
}

spec fn set_aside_after(start: Yard, steps: [Step], pile: Int) -> Int {
  start.set_aside_on(pile) + steps.sum(step => set_aside_on(pile, step))
}

spec fn kg_after(start: Yard, steps: [Step], pile: Int) -> Int {
  start.kg_on(pile) + steps.sum(step => tipped_on(pile, step) - taken_from(pile, step))
}

// Whether the pile may have any of the face's stone after these steps.
spec fn holds_after(start: Yard, steps: [Step], pile: Int, face: Int) -> Bool {
  last = steps.last() else return start.has_stone_from(pile, face)
  earlier = steps[..steps.size - 1]
  is_emptied = 0 < taken_from(pile, last) == kg_after(start, earlier, pile)
    and set_aside_after(start, earlier, pile) == 0
  arrives = last is :run(run) and may_tip_on(pile, last) and match run.source {
    :face(id) => id == face
    :pile(id) => holds_after(start, earlier, id, face)
  }

  arrives or (holds_after(start, earlier, pile, face) and not is_emptied)
}

spec fn is_within_space(start: Yard, steps: [Step]) -> Bool {
  every id, pile in start.piles {
    0 <= kg_after(start, steps, id)
      and kg_after(start, steps, id) + set_aside_after(start, steps, id)
        <= max(pile.capacity_kg, pile.stock.kg + pile.set_aside_kg)
  }
}

spec fn is_all_approved(start: Yard, steps: [Step], pile: Int, quality: Text) -> Bool {
  every face: Int {
    if holds_after(start, steps, pile, face) { start.is_approved(face, quality) }
  }
}

spec fn is_fit_to_load(start: Yard, orders: [Order], earlier: [Step], step: Step) -> Bool {
  if step is :load(load) {
    orders.first_where(order => order.id == load.order) is some(order)
      and start.piles.get(load.pile)?.product == order.stone.product
      and if order.stone.quality is some(quality) {
        is_all_approved(start, earlier, load.pile, quality)
      }
  }
}

spec fn is_feed_approved(start: Yard, earlier: [Step], source: Source, quality: Text) -> Bool {
  match source {
    :face(face) => start.is_approved(face, quality)
    :pile(pile) => is_all_approved(start, earlier, pile, quality)
  }
}

// Oversize may go back on the pile that it came from, since that adds no face to it.
spec fn is_fit_to_tip(start: Yard, earlier: [Step], step: Step) -> Bool {
  if step is :run(run) {
    every id, pile in start.piles {
      if may_tip_on(id, step) and run.source != :pile(id) {
        every quality in pile.kept_for { is_feed_approved(start, earlier, run.source, quality) }
      }
    }
  }
}

spec fn hauled_to(dump: Int, steps: [Step]) -> Int {
  steps.sum(step => if step is :haul(haul) and haul.dump == dump { haul.kg } else { 0 })
}

spec fn is_fit_to_haul(start: Yard, dumps: Map<Int, Dump>, step: Step) -> Bool {
  if step is :haul(haul) {
    start.piles.get(haul.pile) is some(pile)
      and dumps.get(haul.dump) is some(dump)
      and dump.is_open
      and dump.product_ids.has(pile.product)
  }
}

// Whether the step can be done next, and would leave no pile both fuller and over its capacity.
spec fn Schedule.allows(self, step: Step) -> Bool {
  match step {
    :run(run) => @yard.can_crush(run.source, run.weights)
      and (every id, _ in run.set_aside_kg { @yard.piles.has(id) })
      and is_fit_to_tip(@start, @steps, step)
      and every id, pile in @yard.piles {
        tipped_on(id, step) + set_aside_on(id, step) - taken_from(id, step)
          <= max(pile.capacity_kg - pile.stock.kg - pile.set_aside_kg, 0)
      }
    :load(load) =>
      load.kg <= @yard.kg_on(load.pile) and is_fit_to_load(@start, @orders, @steps, step)
    :haul(haul) => haul.kg <= @yard.kg_on(haul.pile)
      and is_fit_to_haul(@start, @start_dumps, step)
      and @start_dumps.get(haul.dump) is some(dump)
      and dump.kg + hauled_to(haul.dump, @steps) + haul.kg <= dump.permit_kg
  }
}

pub fn Schedule.new(start: Yard, orders: [Order], dumps: Map<Int, Dump>) -> Schedule {
  claim identical(result.start_dumps, dumps)
  claim identical(result.start, start) and result.orders == orders and result.steps.is_empty()

  Schedule {
    start: copy start,
    start_dumps: copy dumps,
    orders,
    steps: [],
    yard: copy start,
    dumps: copy dumps,
  }
}

pub spec fn Schedule.is_same_week(self, other: Schedule) -> Bool {
  identical(@start, other.start)
    and identical(@start_dumps, other.start_dumps)
    and @orders == other.orders
}

pub fn Schedule.hauls(self) -> List<Haul> {
  @steps.filter_map(step => if step is :haul(haul) { haul } else { none })
}

pub fn Schedule.faces_dug(self) -> Set<Int> {
  Set.of(@steps.filter_map(step => {
    if step is :run(run) and run.source is :face(id) { id } else { none }
  }))
}

// Each haul is costed as it would be recorded.
pub fn Schedule.haul_cost(self) -> Money {
  @hauls().sum(haul => @dumps[haul.dump].cost_of(haul.kg))
}

pub fn Run.most_kg(self, pile: Int) -> Int {
  @weights.kg_of(pile) + (@set_aside_kg.get(pile) else 0)
}

fn Run.fits_on(self, site: Yard, id: Int) -> Bool {
  fed_kg = if @source == :pile(id) { @weights.fed_kg } else { 0 }
  site.piles.get(id) is some(pile) and @most_kg(id) - fed_kg <= pile.room_kg()
}

fn has_space_for(site: Yard, run: Run) -> Bool {
  run.weights.out_kg.all((id, _) => run.fits_on(site, id))
    and run.set_aside_kg.all((id, _) => run.fits_on(site, id))
}

fn Schedule.is_unspoiled_by(self, run: Run) -> Bool {
  claim if fails { not @yard.can_crush(run.source, run.weights) }
  claim if succeeds { result == is_fit_to_tip(@start, @steps, :run(run)) }

  faces = @yard.origin(run.source)
  prove every quality: Text {
    @yard.are_approved(faces, quality) == is_feed_approved(@start, @steps, run.source, quality)
  }

  @start.piles.all((id, pile) => {
    run.most_kg(id) == 0
      or run.source == :pile(id)
      or pile.kept_for.all(quality => @yard.are_approved(faces, quality))
  })
}

pub fn Schedule.add(edit self, take step: Step) {
  claim identical(@start, old @start) and @orders == old @orders
  claim identical(@start_dumps, old @start_dumps)
  claim succeeds == (old self).allows(old step)
  claim if fails { identical(self, old self) }
  claim if succeeds { identical(@steps, old @steps + [old step]) }

  prove is_within_space(@start, @steps[..@steps.size])
  match step {
    :run(run) => {
      if not has_space_for(@yard, run) { fail Overfilled {} }
      if not @is_unspoiled_by(run) { fail Spoiled {} }
      faces = @yard.origin(run.source)
      @yard.crush(run.source, run.weights)
      @yard.set_aside(run.set_aside_kg, faces)
    }
    :load(load) => {
      order = @orders.first_where(order => order.id == load.order) else fail NoSuchOrder {}
      @yard.load(load.pile, load.kg, order.stone)
    }
    :haul(haul) => {
      product = @yard.piles.get(haul.pile)?.product else fail yard.Refusal.no_such_pile
      var dump = copy @dumps.get(haul.dump) else fail dumping.Refusal.no_such_dump
      dump.accept(product, haul.kg)
      @yard.load(haul.pile, haul.kg, Stone { product, quality: none })
      @dumps[haul.dump] = dump
    }
  }

  prove every id, pile in @start.piles {
    @yard.kg_on(id) + @yard.set_aside_on(id)
      <= max(pile.capacity_kg, (old @yard).kg_on(id) + (old @yard).set_aside_on(id))
  }

  @steps.push(step)
  prove is_within_space(@start, @steps)
}
