// What a tonne gives, as learned from the recorded runs.
import ./balance { Balance, Tally, kg_per_tonne }
import ./yard { Face, oversize }

// With no rock, it stands for all the oversize that was crushed again at that setting.
pub data Combination { rock: Text?, setting: Int, is_recrush: Bool }

// `tonne` is by product, and the other fields say how much it's based on.
pub data Learned { runs: Size, fed_kg: Size, tonne: Balance }

pub data Yields { learned: Map<Combination, Learned> }

// Returns none if these faces differ, or one isn't classified.
pub fn common_rock(faces: Map<Int, Face>, ids: Set<Int>) -> Text? {
  rocks = Set.of(ids.map(id => copy faces[id].rock))
  [rock] = rocks.keys() else return none
  rock
}

fn combinations_taught_by(tally: Tally) -> List<Combination> {
  var rocks = List<Text?>()
  if tally.rock is some(rock) { rocks.push(rock) }
  if tally.is_recrush { rocks.push(none) }
  rocks.map(rock => Combination { rock, setting: tally.setting, is_recrush: tally.is_recrush })
}

// Each kilogram counts equally, so a long run outweighs a short one.
pub fn learn(tallies: [Tally]) -> Yields {
  var totals = Map<Combination, (Size, Balance)>()
  for tally in tallies {
    for combination in combinations_taught_by(tally) {
      edit total = totals.get_or_insert(combination, (0, Balance.empty()))
      total = (total.0 + tally.runs, total.1.plus(tally.weights))
    }
  }

  var learned = Map<Combination, Learned>()
  for combination, (runs, weights) in totals {
    tonne = weights.per_tonne() else panic("every run is fed something")
    learned[combination] = Learned { runs, fed_kg: weights.fed_kg, tonne }
  }

  Yields { learned }
}

pub fn Yields.fresh(self, rock: Text, setting: Int) -> Balance? {
  @learned.get(Combination { rock, setting, is_recrush: false })?.tonne
}

pub fn Yields.has_recrush(self) -> Bool { @learned.any((combination, _) => combination.is_recrush) }

// For a mix of rocks, or one that hasn't been crushed again yet, this is the setting's average.
pub fn Yields.again(self, rock: Text?, setting: Int) -> Balance? {
  @learned.get(Combination { rock, setting, is_recrush: true })?.tonne
    else @learned.get(Combination { rock: none, setting, is_recrush: true })?.tonne
}

// A batch of rock, and all that came of it. `made` is by product, and was fed only the fresh rock.
pub data Batch { fresh_tonnes: Size, recrushed_tonnes: Size, made: Balance }

// Sends the oversize round until none is left, given what a tonne gives on its first pass and on
// each later one. The batch is of a size that makes every weight exact. Returns none if there's no
// oversize to send, or if crushing it again never breaks it.
pub fn closed_circuit(fresh: Balance, again: Balance) -> Batch? {
  require fresh.fed_kg == kg_per_tonne and again.fed_kg == kg_per_tonne
  claim if result is some(batch) {
    batch.made.fed_kg == batch.fresh_tonnes * kg_per_tonne and batch.made.kg_of(oversize) == 0
  }

  claim (result is none) == (fresh.kg_of(oversize) == 0 or again.kg_of(oversize) == kg_per_tonne)
  claim if result is some(batch) {
    batch.fresh_tonnes == kg_per_tonne - again.kg_of(oversize)
      and batch.recrushed_tonnes == fresh.kg_of(oversize)
  }

  // Each other product is what the two passes make of it.
  claim every product: Int {
    if result is some(batch) and product != oversize {
      batch.made.kg_of(product)
        == fresh.kg_of(product) * batch.fresh_tonnes + again.kg_of(product) * batch.recrushed_tonnes
    }
  }

  // Each fresh tonne makes as many kilograms of oversize as there are recrushed tonnes, and each of
  // those breaks as many kilograms as there are fresh tonnes. So the oversize cancels out.
  recrushed_tonnes = fresh.kg_of(oversize)
  fresh_tonnes = kg_per_tonne - again.kg_of(oversize)
  if recrushed_tonnes == 0 or fresh_tonnes == 0 { return none }

  both = fresh.times(fresh_tonnes).plus(again.times(recrushed_tonnes))
  var out_kg = copy both.out_kg
  out_kg.swap_remove(oversize)
  made = Balance.of(fresh_tonnes * kg_per_tonne, out_kg, both.waste_kg)
    else panic("the oversize cancels out")
  Batch { fresh_tonnes, recrushed_tonnes, made }
}
