// The ways of making an order, and what each really costs, with nothing rounded. The claims in
// margins.stet are in these terms. Only `Method` is used by the code that they judge.
import ./balance { Balance }
import ./works { Order, Works }
import ./yard { Stone, oversize }

// One way to crush a face's rock. With no `recrush_setting`, the oversize is a by-product.
pub data Method { face: Int, setting: Int, recrush_setting: Int? }

// What a tonne of the face's rock gives, if the face is open and the setting is available.
pub spec fn Method.first_pass(self, works: Works) -> Balance? {
  face = works.yard.faces.get(@face) else return none
  rock = face.rock else return none
  if face.is_open and works.settings.has(@setting) {
    works.yields.fresh(rock, @setting)
  } else {
    none
  }
}

// What a tonne of its oversize gives.
pub spec fn Method.later_pass(self, works: Works) -> Balance? {
  face = works.yard.faces.get(@face) else return none
  setting = @recrush_setting else return none
  if works.settings.has(setting) { works.yields.again(face.rock, setting) } else { none }
}

spec fn kg_in(tonne: Balance?, product: Int) -> Int {
  if tonne is some(known) { known.kg_of(product) } else { 0 }
}

// A batch is as many tonnes of each pass as make the oversize cancel out.
pub spec fn Method.fresh_tonnes(self, works: Works) -> Int {
  if @recrush_setting is none { 1 } else { 1000 - kg_in(@later_pass(works), oversize) }
}

pub spec fn Method.recrushed_tonnes(self, works: Works) -> Int {
  if @recrush_setting is none { 0 } else { kg_in(@first_pass(works), oversize) }
}

pub spec fn Method.is_known(self, works: Works) -> Bool {
  @first_pass(works) is not none
    and if @recrush_setting is not none {
      @later_pass(works) is not none and @fresh_tonnes(works) != 0 and @recrushed_tonnes(works) != 0
    }
}

// How much of a product a batch makes.
pub spec fn Method.kg(self, works: Works, product: Int) -> Int {
  if @recrush_setting is none { return kg_in(@first_pass(works), product) }
  if product == oversize { return 0 }
  kg_in(@first_pass(works), product) * @fresh_tonnes(works)
    + kg_in(@later_pass(works), product) * @recrushed_tonnes(works)
}

spec fn crushing_cents(works: Works, setting: Int?) -> Int {
  if setting is some(id) and works.settings.get(id) is some(found) {
    found.cost_per_tonne.units
  } else {
    0
  }
}

// What a batch costs. Rock is dug once, and each pass is charged at its own setting.
pub spec fn Method.cents(self, works: Works) -> Int {
  digging = if works.yard.faces.get(@face) is some(face) { face.cost_per_tonne.units } else { 0 }
  (digging + crushing_cents(works, @setting)) * @fresh_tonnes(works)
    + crushing_cents(works, @recrush_setting) * @recrushed_tonnes(works)
}

pub spec fn Method.can_make(self, works: Works, wanted: Stone) -> Bool {
  @is_known(works)
    and @kg(works, wanted.product) > 0
    and if wanted.quality is some(quality) { works.yard.is_approved(@face, quality) }
}

// What all that a batch makes would fetch, in thousandths of a cent.
pub spec fn Method.worth(self, works: Works) -> Int {
  works.prices.entry_list().sum(entry => entry.value.units * @kg(works, entry.key))
}

// What it costs to make the order this way, rounded up to a cent.
pub spec fn Method.cents_for(self, works: Works, order: Order) -> Int {
  kg = @kg(works, order.stone.product)
  if kg > 0 { (@cents(works) * order.kg).ceil_div(kg) } else { 0 }
}

// What the by-products of that would fetch, rounded down to a cent.
pub spec fn Method.byproduct_cents_for(self, works: Works, order: Order) -> Int {
  kg = @kg(works, order.stone.product)
  others_worth = @worth(works) - (works.prices.get(order.stone.product)?.units else 0) * kg
  if kg > 0 { (others_worth * order.kg).floor_div(kg * 1000) } else { 0 }
}

// Whether the order and its by-products would bring in more than they cost.
pub spec fn Method.pays_for(self, works: Works, order: Order) -> Bool {
  @can_make(works, order.stone)
    and @cents_for(works, order)
      < order.price_per_tonne.units * order.kg / 1000 + @byproduct_cents_for(works, order)
}
