// A plan, as it's sent.
import json { Json }
import time { Date }
import ./api { PileKg }
import ./quarry/balance { kg_per_tonne }
import ./quarry/planner { Plan }
import ./quarry/schedule { Haul, Run, Step }
import ./quarry/works { Order }
import ./quarry/yard { Money, Source }

// A run, a load and a haul have the fields that recording them takes.
data ShownRun {
  setting_id: Int,
  face_id: Int?,
  from_pile_id: Int?,
  fed_kg: Int,
  outputs: List<PileKg>,
  waste_kg: Int,
}

data ShownLoad { order_id: Int, pile_id: Int, kg: Int }
data ShownHaul { pile_id: Int, dump_id: Int, kg: Int }
type ShownStep = run(ShownRun) | load(ShownLoad) | haul(ShownHaul)
ShownStep is Json { tag = :member("do") }

data ShownOrder { order_id: Int, planned_kg: Int, short_kg: Int }

// `most_kg` includes the room that's set aside. A pile `is_full` if that leaves less than a tonne.
data ShownPile { pile_id: Int, start_kg: Int, end_kg: Int, most_kg: Int, is_full: Bool }

// `runs` has the week's total for each source and setting, and `hauls` for each pile and dump.
// `steps` has the order of work, and `cost` includes `haul_cost`.
pub data PlanReply is Json {
  week: Date,
  cost: Money,
  haul_cost: Money,
  spare_minutes: Int,
  is_cut_short: Bool,
  runs: List<ShownRun>,
  hauls: List<ShownHaul>,
  orders: List<ShownOrder>,
  piles: List<ShownPile>,
  steps: List<ShownStep>,
}

// `orders` are those that the plan was made for.
pub fn of(plan: Plan, week: Date, orders: [Order]) -> PlanReply {
  claim result.is_cut_short == plan.is_cut_short
  claim result.steps.size == plan.draft.schedule.steps.size
  claim every at, shown in result.steps { shown.says(plan.draft.schedule.steps[at]) }
  claim result.piles.size == plan.draft.schedule.yard.piles.size
  claim every shown in result.piles {
    plan.draft.schedule.yard.piles.get(shown.pile_id) is some(pile)
      and shown.start_kg == plan.draft.schedule.start.kg_on(shown.pile_id)
      and shown.end_kg == pile.stock.kg
      and shown.most_kg == shown.end_kg + pile.set_aside_kg
      and shown.is_full == (shown.most_kg + 1000 > pile.capacity_kg)
  }

  planned = plan.draft.schedule
  short_kg = Map.of(plan.draft.orders, order => (order.id, order.kg))
  PlanReply {
    week,
    cost: plan.draft.cost(),
    haul_cost: planned.haul_cost(),
    spare_minutes: plan.draft.time_left.seconds() / 60,
    is_cut_short: plan.is_cut_short,
    runs: totals(planned.steps).map(run => show_run(run)),
    hauls: haul_totals(planned.hauls()),
    orders: orders.map(order => ShownOrder {
      order_id: order.id,
      planned_kg: order.kg - short_kg[order.id],
      short_kg: short_kg[order.id],
    }),
    piles: planned.yard.piles.map((id, pile) => ShownPile {
      pile_id: id,
      start_kg: planned.start.piles[id].stock.kg,
      end_kg: pile.stock.kg,
      most_kg: pile.most_kg(),
      is_full: pile.room_kg() < kg_per_tonne,
    }),
    steps: planned.steps.map(step => show_step(step)),
  }
}

fn totals(steps: [Step]) -> List<Run> {
  var runs = Map<(Source, Int), Run>()
  for step in steps {
    :run(run) = step else continue
    key = (run.source, run.setting)
    if edit runs.get(key) is some(total) {
      total.weights = total.weights.plus(run.weights)
    } else {
      runs[key] = run
    }
  }

  runs.values()
}

fn haul_totals(hauls: [Haul]) -> List<ShownHaul> {
  var totals = Map<(Int, Int), Int>()
  for haul in hauls { totals.get_or_insert((haul.pile, haul.dump), 0) += haul.kg }
  totals.keys().sorted().map(key => ShownHaul { pile_id: key.0, dump_id: key.1, kg: totals[key] })
}

spec fn ShownRun.says(self, run: Run) -> Bool {
  @setting_id == run.setting
    and @fed_kg == run.weights.fed_kg
    and @waste_kg == run.weights.waste_kg
    and @outputs.size == run.weights.out_kg.size
    and (every output in @outputs { output.kg == run.weights.kg_of(output.pile_id) })
    and (every pile, _ in run.weights.out_kg {
      any output in @outputs { output.pile_id == pile }
    })
    and match run.source {
      :face(id) => @face_id == id and @from_pile_id is none
      :pile(id) => @from_pile_id == id and @face_id is none
    }
}

spec fn ShownStep.says(self, step: Step) -> Bool {
  match step {
    :run(run) => self is :run(shown) and shown.says(run)
    :load(load) => self is :load(shown)
      and shown.order_id == load.order
      and shown.pile_id == load.pile
      and shown.kg == load.kg
    :haul(haul) => self is :haul(shown)
      and shown.pile_id == haul.pile
      and shown.dump_id == haul.dump
      and shown.kg == haul.kg
  }
}

fn show_run(run: Run) -> ShownRun {
  claim result.says(run)

  ShownRun {
    setting_id: run.setting,
    face_id: if run.source is :face(id) { id } else { none },
    from_pile_id: if run.source is :pile(id) { id } else { none },
    fed_kg: run.weights.fed_kg,
    outputs: run.weights.out_kg.keys()
      .sorted()
      .map(pile_id => PileKg { pile_id, kg: run.weights.kg_of(pile_id) }),
    waste_kg: run.weights.waste_kg,
  }
}

fn show_step(step: Step) -> ShownStep {
  match step {
    :run(run) => :run(show_run(run))
    :load(load) => :load(ShownLoad { order_id: load.order, pile_id: load.pile, kg: load.kg })
    :haul(haul) => :haul(ShownHaul { pile_id: haul.pile, dump_id: haul.dump, kg: haul.kg })
  }
}
