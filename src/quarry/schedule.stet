// A week's work, in order. A step can only be added if it's safe after those before it, so the
// planner may choose steps in any way that it likes.
import ./balance { Balance }
import ./yard { Source, Stone, Yard, fed_from }

// `weights` is by pile.
pub data Run { source: Source, setting: Int, weights: Balance }
pub data Load { order: Int, wanted: Stone, pile: Int, kg: Size }
pub type Step = run(Run) | load(Load)

pub data Overfilled {}

// `yard` is what `start` becomes after all the steps.
pub type Schedule {
  pub readonly start: Yard,
  pub readonly steps: List<Step>,
  pub readonly yard: Yard,
}
  // At no point is a pile over its capacity, or fuller than it began if it was over already. Nor is
  // stone ever taken that isn't there.
  claim every done in 0..=@steps.size { is_within_space(@start, @steps[..done]) }

  // No load for a quality has stone from a face that isn't approved for it.
  claim every at, step in @steps { is_fit_to_load(@start, @steps[..at], step) }

  claim @yard.is_laid_out_as(@start)
  claim every pile: Int { @yard.kg_on(pile) == kg_after(@start, @steps, pile) }
  claim every pile: Int, face: Int {
    @yard.has_stone_from(pile, face) == holds_after(@start, @steps, pile, face)
  }

spec fn taken_from(pile: Int, step: Step) -> Int {
  match step {
    :run(run) => fed_from(pile, run.source, run.weights)
    :load(load) => if load.pile == pile { load.kg } else { 0 }
  }
}

spec fn tipped_on(pile: Int, step: Step) -> Int {
  if step is :run(run) { run.weights.kg_of(pile) } else { 0 }
}

spec fn kg_after(start: Yard, steps: [Step], pile: Int) -> Int {
  start.kg_on(pile) + steps.sum(step => tipped_on(pile, step) - taken_from(pile, step))
}

// Whether the pile has any of the face's stone after these steps.
spec fn holds_after(start: Yard, steps: [Step], pile: Int, face: Int) -> Bool {
  last = steps.last() else return start.has_stone_from(pile, face)
  earlier = steps[..steps.size - 1]
  is_emptied = 0 < taken_from(pile, last) == kg_after(start, earlier, pile)
  arrives = last is :run(run) and tipped_on(pile, last) > 0 and match run.source {
    :face(id) => id == face
    :pile(id) => holds_after(start, earlier, id, face)
  }

  arrives or (holds_after(start, earlier, pile, face) and not is_emptied)
}

spec fn is_within_space(start: Yard, steps: [Step]) -> Bool {
  every id, pile in start.piles {
    0 <= kg_after(start, steps, id) <= max(pile.capacity_kg, pile.stock.kg)
  }
}

spec fn is_fit_to_load(start: Yard, earlier: [Step], step: Step) -> Bool {
  if step is :load(load) and load.wanted.quality is some(quality) {
    every face: Int {
      if holds_after(start, earlier, load.pile, face) { start.is_approved(face, quality) }
    }
  }
}

pub fn Schedule.new(start: Yard) -> Schedule {
  claim identical(result.start, start) and result.steps.is_empty()

  Schedule { start, steps: [], yard: start }
}

fn has_space_for(site: Yard, run: Run) -> Bool {
  run.weights.out_kg.all((id, kg) => {
    fed_kg = if run.source == :pile(id) { run.weights.fed_kg } else { 0 }
    site.piles.get(id) is some(pile) and kg - fed_kg <= pile.room_kg()
  })
}

pub fn Schedule.add(edit self, take step: Step) {
  claim identical(@start, old @start)
  claim if succeeds { identical(@steps, old @steps + [old step]) }

  prove is_within_space(@start, @steps[..@steps.size])
  match step {
    :run(run) => {
      if not has_space_for(@yard, run) { fail Overfilled {} }
      @yard.crush(run.source, run.weights)
    }
    :load(load) => @yard.load(load.pile, load.kg, load.wanted)
  }

  prove every id, pile in @start.piles {
    @yard.kg_on(id) <= max(pile.capacity_kg, (old @yard).kg_on(id))
  }

  @steps.push(step)
  prove is_within_space(@start, @steps)
}
