// Chooses how much to run of each choice, as a linear program in tonnes. It looks only at the end
// of the week, and leaves the order of the work to draft.stet.
import ./balance { kg_per_tonne }
import ./choices { Choice, Choices, Outlet }
import ./dumping { Dump }
import ./effort { Effort }
import ./mixes { Mixes }
import ./schedule { Haul }
import ./simplex { Constraint, Program, Variable }
import ./works { Order, Works }
import ./yard { Pile, Stone, Yard }
import ./yields

pub data RunTarget { choice: Choice, tonnes: Size, is_rounded_up: Bool }
pub data LoadTarget { wanted: Stone, pile: Int, kg: Size }

// How much of an outlet's stone each pile should get. Rounding the runs up to whole tonnes makes
// `anywhere_kg` more, which may go on any of them.
pub data Shares { kg_by_pile: Map<Int, Size> = Map(), anywhere_kg: Size = 0 }

// The loads that need a quality come first, since some have to leave before anything is tipped.
// `hauls` has the most that each pile should send to each dump, with the cheapest first.
// `clearing_hauls` says where the stone from piles that are being cleared should go.
pub data Targets {
  runs: List<RunTarget> = [],
  shares: Map<Outlet, Shares> = Map(),
  loads: List<LoadTarget> = [],
  hauls: List<Haul> = [],
  clearing_hauls: List<Haul> = [],
}

pub fn Targets.rounded_down(take self) -> Targets {
  for edit run in @runs {
    if run.is_rounded_up {
      run = RunTarget { ..run, tonnes: run.tonnes - 1, is_rounded_up: false }
    }
  }

  self
}

pub fn Targets.mixes_first(take self, mixes: Mixes) -> Targets {
  @runs.sort_by(run => not mixes.began_mixed(run.choice.source))
  self
}

pub fn Targets.with_a_tonne_anywhere(take self) -> Targets {
  for _, edit shares in @shares { shares.anywhere_kg += kg_per_tonne }
  self
}

// Whether a run goes by the setting's average, since it may be fed several rocks. Those may be a
// mix that was there already, or a blend that the plan would make.
pub fn Targets.uses_average_yield(self, site: Yard) -> Bool {
  @runs.any(run => yields.common_rock(site.faces, run.choice.faces) is none)
}

// Spends for trying each load and run that's left.
pub fn Targets.spend_on_trying(self, edit effort: Effort) {
  outlets = @runs.sum(run => if run.tonnes > 0 { run.choice.outputs.size } else { 0 })
  effort.spend(:trying_a_load, @loads.size)
  effort.spend(:trying_an_outlet, outlets)
}

// Offers all that's on each pile to each order for its product.
pub fn from_stock(site: Yard, orders: [Order]) -> Targets {
  var loads = List<LoadTarget>()
  for wanted in Set.of(orders.filter(order => order.kg > 0).map(order => order.stone)) {
    for id, pile in site.piles {
      if pile.product != wanted.product { continue }
      loads.push(LoadTarget { wanted, pile: id, kg: pile.stock.kg })
    }
  }

  loads.sort_by(load => load.wanted.quality is none)
  Targets { loads }
}

// A pile ends the week neither over its capacity nor below empty, and can't give more than its
// `opening` stock before anything is tipped on it.
data PileLimits { room: Constraint, stock: Constraint, opening: Constraint }

type Model {
  program: Program,
  piles: Map<Int, PileLimits> = Map(),
  outlets: Map<Outlet, Constraint> = Map(),
  set_asides: Map<Outlet, Constraint> = Map(),
  runs: List<Variable> = [],
  tips: List<(Outlet, Int, Variable)> = [],
  loads: List<(Stone, Int, Variable)> = [],
  permits: Map<Int, Constraint> = Map(),
  hauls: List<(Int, Int, Variable)> = [],
  clearing_hauls: List<(Int, Int, Variable)> = [],
}

fn in_tonnes(kg: Int) -> F64 { F64(kg) / F64(kg_per_tonne) }

const solver_error = 1.0e-4

// Rounds up, unless the excess is only the solver's rounding error.
fn whole(amount: F64) -> Size {
  (amount - solver_error).ceil().to_int(0, 1 << 50) else panic("orders and hours have limits")
}

// Fills as many of the ordered tonnes as it can, and does that at the least cost. `cleared_kg` is
// by pile, for stone that's taken to be gone already, but still needs room at a dump.
pub fn solve(
  works: Works,
  site: Yard,
  dumps: Map<Int, Dump>,
  choices: Choices,
  orders: [Order],
  time: Duration,
  edit effort: Effort,
  cleared_kg: Map<Int, Size> = Map(),
) -> Targets {
  var model = Model { program: Program() }
  for id, pile in site.piles {
    model.piles[id] = PileLimits {
      room: model.program.at_most(in_tonnes(pile.room_kg())),
      stock: model.program.at_most(in_tonnes(pile.stock.kg)),
      opening: model.program.at_most(in_tonnes(pile.stock.kg)),
    }
  }

  minutes = model.program.at_most(time.float_seconds() / 60.0)
  for choice in choices.all { model.add_run(works, site, choice, minutes) }

  for id, pile in site.piles {
    if pile.excess_kg() > 0 and model.tips.any(tip => tip.1 == id) { model.add_excess(id, pile) }
  }

  var demand = Map<Stone, Int>()
  for order in orders { demand.get_or_insert(order.stone, 0) += order.kg }
  effort.spend(:matching_an_order, orders.size * site.piles.size)
  for wanted, kg in demand { model.add_demand(site, choices, wanted, kg) }

  for id in dumping.by_price(dumps) { model.add_dump(site, id, dumps[id]) }

  for pile, kg in cleared_kg { model.add_clearing(site, dumps, pile, kg) }

  model.rounded(choices, model.program.solve(edit effort))
}

fn Model.pile_terms(self, pile: Int, tonnes_added: F64) -> List<(Constraint, F64)> {
  [(@piles[pile].room, tonnes_added), (@piles[pile].stock, -tonnes_added)]
}

const lorry_kg = 25_000

// Each time a pile fills up, the plan needs another load and another run. So a pile that holds less
// than a lorry has a token cost for each tonne, and is passed over if there's a larger one.
fn cost_of_tipping(pile: Pile) -> F64 {
  if pile.space_kg() < lorry_kg { 0.01 / in_tonnes(pile.space_kg()) } else { 0.0 }
}

// All that comes out of an outlet is tipped on its piles.
fn Model.constraint_for(edit self, site: Yard, outlet: Outlet) -> Constraint {
  if @outlets.get(outlet) is some(known) { return known }
  all_tipped = @program.exactly_zero()
  @outlets[outlet] = all_tipped
  for pile in outlet.piles {
    terms = @pile_terms(pile, 1.0) + [(all_tipped, -1.0)]
    cost = cost_of_tipping(site.piles[pile])
    @tips.push((outlet, pile, @program.variable(terms, cost: cost)))
  }

  all_tipped
}

// Room that's set aside is taken from the outlet's piles, but adds nothing to their stock.
fn Model.set_aside_for(edit self, outlet: Outlet) -> Constraint {
  if @set_asides.get(outlet) is some(known) { return known }
  all_set_aside = @program.exactly_zero()
  @set_asides[outlet] = all_set_aside
  for pile in outlet.piles {
    _ = @program.variable([(@piles[pile].room, 1.0), (all_set_aside, -1.0)])
  }

  all_set_aside
}

fn Model.add_run(edit self, works: Works, site: Yard, choice: Choice, minutes: Constraint) {
  var terms: List<(Constraint, F64)> = [
    (minutes, 60.0 / F64(works.settings[choice.setting].tonnes_per_hour)),
  ]
  for (outlet, kg) in choice.outputs { terms.push((@constraint_for(site, outlet), in_tonnes(kg))) }

  for (outlet, kg) in choice.set_aside { terms.push((@set_aside_for(outlet), in_tonnes(kg))) }

  if choice.source is :pile(id) {
    terms.append(@pile_terms(id, in_tonnes(choice.returned_kg - kg_per_tonne)))
  }

  // The extra keeps a run that costs nothing from being made for no reason.
  @runs.push(@program.variable(terms, cost: F64(choice.cost_per_tonne.units) / 100.0 + 0.001))
}

fn Model.add_demand(edit self, site: Yard, choices: Choices, wanted: Stone, kg: Int) {
  if kg == 0 { return }
  ordered = @program.at_most(in_tonnes(kg))
  for id, pile in site.piles {
    if pile.product != wanted.product { continue }
    var terms = @pile_terms(id, -1.0) + [(ordered, 1.0)]
    if wanted.quality is some(quality) {
      if not site.are_approved(pile.stock.faces, quality) { continue }
      if not site.are_approved(choices.reach[id], quality) { terms.push((@piles[id].opening, 1.0)) }
    }

    @loads.push((wanted, id, @program.variable(terms, gain: 1.0)))
  }
}

fn Model.add_dump(edit self, site: Yard, id: Int, dump: Dump) {
  permit = @program.at_most(in_tonnes(dump.room_kg()))
  @permits[id] = permit
  for pile_id, pile in site.piles {
    if not dump.takes(pile.product) { continue }

    // The extra keeps a free dump from being used for no reason. It's less for a larger pile, which
    // needs fewer hauls.
    extra = 0.001 + 0.001 / max(in_tonnes(pile.space_kg()), 1.0)
    cost = F64(dump.cost_per_tonne.units) / 100.0 + extra
    terms = @pile_terms(pile_id, -1.0) + [(permit, 1.0)]
    @hauls.push((pile_id, id, @program.variable(terms, cost: cost)))
  }
}

// More than a tonne of a permit or a pile could gain in any other way.
const gain_to_come_first = 1.0e4

// The stone from a pile that's being cleared has the first call on the dumps' permits.
fn Model.add_clearing(edit self, site: Yard, dumps: Map<Int, Dump>, pile: Int, kg: Size) {
  cleared = @program.at_most(in_tonnes(kg))
  for id, dump in dumps {
    if not dump.takes(site.piles[pile].product) { continue }
    cost = F64(dump.cost_per_tonne.units) / 100.0
    terms: List<(Constraint, F64)> = [(cleared, 1.0), (@permits[id], 1.0)]
    @clearing_hauls.push((pile, id, @program.variable(terms, gain: gain_to_come_first, cost: cost)))
  }
}

// What's taken off a pile that's over its capacity makes no room until the excess has gone.
fn Model.add_excess(edit self, id: Int, pile: Pile) {
  excess = @program.at_most(in_tonnes(pile.excess_kg()))
  _ = @program.variable([(excess, 1.0), (@piles[id].room, 1.0)], gain: gain_to_come_first)
}

fn hauls_in(solution: simplex.Solution, variables: [(Int, Int, Variable)]) -> List<Haul> {
  hauls = variables.map(((pile, dump, hauled)) => {
    Haul { pile, dump, kg: whole(solution.of(hauled) * F64(kg_per_tonne)) }
  })

  hauls.filter(haul => haul.kg > 0)
}

fn Model.rounded(self, choices: Choices, solution: simplex.Solution) -> Targets {
  var runs = List<RunTarget>(), shares = Map<Outlet, Shares>()
  for at, choice in choices.all {
    tonnes = whole(solution.of(@runs[at]))
    if tonnes == 0 { continue }
    is_rounded_up = F64(tonnes) - solution.of(@runs[at]) > solver_error
    runs.push(RunTarget { choice, tonnes, is_rounded_up })
    for (outlet, kg) in choice.outputs {
      shares.get_or_insert(outlet, Shares {}).anywhere_kg += kg * tonnes
    }
  }

  for (outlet, pile, tipped) in @tips {
    edit share = shares.get(outlet) else continue
    kg = min(whole(solution.of(tipped) * F64(kg_per_tonne)), share.anywhere_kg)
    share.kg_by_pile[pile] = kg
    share.anywhere_kg -= kg
  }

  var loads = @loads.map(((wanted, pile, loaded)) => {
    LoadTarget { wanted, pile, kg: whole(solution.of(loaded) * F64(kg_per_tonne)) }
  })

  loads.retain(load => load.kg > 0)
  loads.sort_by(load => load.wanted.quality is none)
  Targets {
    runs,
    shares,
    loads,
    hauls: hauls_in(solution, @hauls),
    clearing_hauls: hauls_in(solution, @clearing_hauls),
  }
}
