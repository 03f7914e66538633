# Every Size From One Crusher

An HTTP service on Postgres that tracks a quarry's stone piles. It learns what each rock yields at
each crusher setting, proposes next week's runs, and shows which orders only pay if their dust and
chips are sold too.

## Running it

Build it with `stet build`, which writes tmp/main. It needs Postgres 14 or later, and creates its
own tables. This runs it on a development database, at http://127.0.0.1:8080:

    export ADMIN_TOKEN=$(openssl rand -hex 16)
    kit/bin/with-database tmp/main &

In production, run it with `DATABASE_URL` set, and `HOST`, `PORT` and `HOSTS` (the names that it
answers to) as needed. `ADMIN_TOKEN` signs in the first manager.

When upgrading from a build that has no `PATCH /orders/:id`, stop that build first. Once the tables
are upgraded, it can't record a load for a quality, and won't start again.

## A first plan

    as() { curl -s -X "$2" "127.0.0.1:8080$3" -H "Authorization: Bearer $1" ${4:+--json "$4"}; echo; }
    token() { as $M POST /accounts/$1/token | cut -d'"' -f4; }
    M=$ADMIN_TOKEN
    as $M POST /accounts '{"name":"Gail","role":"geologist"}'; G=$(token 2)
    as $M POST /accounts '{"name":"Omar","role":"operator"}'; O=$(token 3)
    as $M POST /accounts '{"name":"Sam","role":"scale_house"}'; S=$(token 4)

    as $M POST /faces '{"name":"North","cost_per_tonne":4}'
    as $G PUT /faces/1/classification '{"rock":"hard","qualities":["concrete"]}'
    as $M POST /settings '{"name":"coarse","tonnes_per_hour":100,"cost_per_tonne":1}'
    as $M POST /products '{"name":"20 mm","price_per_tonne":15}'
    as $M POST /products '{"name":"dust","price_per_tonne":3}'
    for id in 1 2 3; do
      as $M POST /piles '{"name":"pile '$id'","product_id":'$id',"capacity_kg":500000}'
    done

    as $O POST /runs '{"setting_id":1,"face_id":1,"fed_kg":10000,"waste_kg":500,
      "outputs":[{"pile_id":1,"kg":2000},{"pile_id":2,"kg":4000},{"pile_id":3,"kg":3500}]}'
    as $O POST /runs '{"setting_id":1,"from_pile_id":1,"fed_kg":2000,"waste_kg":0,
      "outputs":[{"pile_id":1,"kg":400},{"pile_id":2,"kg":800},{"pile_id":3,"kg":800}]}'
    as $M POST /orders '{"customer":"Roadworks","product_id":2,"quality":"concrete",
      "kg":104000,"price_per_tonne":10,"week":"2027-03-08"}'
    as $S POST /sales '{"pile_id":2,"kg":4000,"order_id":1}'

    as $M GET /margins
    as $M GET '/plan?week=2027-03-08'

The 100 tonnes that are left bring in 1,000.00 and cost 1,050.00 to make, so the verdict is
`needs_byproducts`: the order only pays if some of its 90 tonnes of dust are sold.

## Routes

Weights are whole kilograms, and prices are per tonne. Product 1 is oversize. Anyone who's signed in
can GET `/faces`, `/products`, `/settings`, `/piles`, `/orders` (`?is_open=`), `/runs`, `/sales`
(`?is_in_doubt=`), `/dumps` and `/hauls`, which take `limit` and `after` (the last page's `next`),
and also `/yields` and `/production` (`?from=&to=`). A write that's repeated with the same
`Idempotency-Key` header within a day is only done once, except that each request for a token makes
a new one.

| Who | Route | Fields |
|-|-|-|
| manager | `GET`, `POST /accounts`, `POST /accounts/:id/token` | `name`, `role` |
| manager | `POST /faces`, `PATCH /faces/:id` | `name`, `cost_per_tonne`, `is_open` |
| manager | `POST /products`, `PATCH /products/:id` | `name`, `price_per_tonne` as a by-product |
| manager | `POST /settings`, `PATCH /settings/:id` | `name`, `tonnes_per_hour`, `cost_per_tonne`, `is_available` |
| manager | `POST /piles`, `PATCH /piles/:id` | `name`, `product_id` (fixed), `capacity_kg`, `kept_for` (qualities that plans mustn't spoil) |
| manager | `POST /piles/:id/counts` | `kg` as measured, and the `face_ids` of any extra stone |
| manager | `POST /orders`, `PATCH /orders/:id`, `POST /orders/:id/close` | `customer`, `product_id` (fixed), `quality` (optional), `kg`, `price_per_tonne`, `week` (a Monday) |
| manager | `POST /dumps`, `PATCH /dumps/:id` | `name`, `cost_per_tonne`, `product_ids` (what it takes), `permit_kg` (the most that it may hold), `is_open` |
| manager | `GET /plan` | `week` (next week by default), `hours` of crushing (40 by default) |
| manager | `GET /margins` | |
| geologist | `PUT /faces/:id/classification` | `rock`, `qualities` |
| operator | `POST /runs`, `POST /runs/:id/cancel` | `setting_id`, `face_id` or `from_pile_id`, `fed_kg`, `outputs`, `waste_kg` |
| scale_house | `POST /sales`, `POST /sales/:id/cancel` | `pile_id`, `kg`, `order_id` (optional) |
| scale_house | `POST /hauls`, `POST /hauls/:id/cancel` | `pile_id`, `dump_id`, `kg` |

An open **order** can be changed, even after loading has begun. A field that's left out stays as it
is, and a `quality` of null means none. The order keeps its id, its sales and its place by when it
was taken. `kg` includes what's been sold, so exactly `sold_kg` fills the order, and less is
`less_than_sold`. A new quality is `not_approved` if one of the order's uncancelled loads may have
carried stone that isn't approved for it. In that case, close the order and take a new one.

A **haul** takes stone off a pile as a sale with no order does, but is neither a sale nor waste. Its
`cost` is at the dump's price when it was recorded. A dump's `kg` is the total of its uncancelled
hauls, and can never pass its permit. `/production` has the period's uncancelled hauls as `hauled`,
by product, and `haul_cost`.

A run, a sale or a haul that was recorded by mistake can be **cancelled**, however old it is, unless
one of its piles has been crushed again since (`settled`). A pile that has been counted since keeps
its weight, and all else is undone: the other piles, yields, production, the order and the dump.
**Recording the right one afterwards moves stone as usual, so count that pile again.**

A **plan** fills as many ordered tonnes as it can, and then keeps the cost down. It has the week's
total `runs` and `hauls`, the `steps` in which to crush, load and haul, each order's `short_kg`, and
each pile's `end_kg`. If an order is short, look for a pile that `is_full` or for no
`spare_minutes`, and then at whether any pile is clean enough for its quality. Oversize that's over
its pile's capacity is crushed down if that fills more, and gets no new stone until then. The search
stops after a few seconds, and the plan then says `is_cut_short`.

A plan only hauls if it then fills more than it would with every dump closed, and its `cost`
includes that `haul_cost`. **This can dump saleable stone, of any product that a dump takes,**
however little it gains and whatever that costs. To keep a product, take it off the dumps'
`product_ids`. A plan hauls to make room, even on a pile that's over its capacity, or to empty a
pile whose faces keep it from serving a quality. Each haul is just enough for the later steps.

Nobody knows what's in **oversize that's already mixed**, so a plan states its runs by the setting's
average, and sets room aside for the worst of its rocks. A pile's `most_kg` is its `end_kg` plus
that room, and `is_full` goes by `most_kg`. If such a run gives more than its step says, tip the
rest on the step's own piles until they're full, and then on that product's others that may take it,
lowest id first. An order can still fall short if the mix gives less than the plan states, and a
haul then takes only what's there.

No room is set aside for **a pile that the plan mixes itself**. The plan knows each rock's weight,
including what goes back after a run, and takes them to be evenly stirred. If they're fed in layers,
a run can give more than its step has room for. Even a stirred one is only stated to a kilogram in
the tonne.

A **margin** costs what's left of an open order by the cheapest known way to make it from fresh
rock, and it's `profitable` if that pays by itself. Otherwise, if some way pays with its by-products
sold, it's `needs_byproducts`, and `making` shows the cheapest way that does. Failing that, it's
`unprofitable`, or there's `no_known_way`. In case nobody buys the rest, `haul_cost` sends each of
the `byproducts` to the cheapest open dump that takes it, however full, and `margin_if_hauled` is
`margin_alone` less that. A by-product that no open dump takes adds nothing.

A sale **`is_in_doubt`** if it isn't cancelled, and it may have carried stone from a face that isn't
now approved for its order's quality: either the one that the order named when the load left, or the
one that it names now. Those faces are the ones on its pile when it left. If an earlier run, sale or
haul on that pile is then cancelled, they include all that it held from that record to its
cancellation. This errs toward doubt, since some of that stone may only have come after the load had
gone. A count of 0 ends a cancellation's reach: the pile gets no face back, and only its loads from
before that count can be put in doubt, for what it held until then.

## Limits, and ways round them

**Correcting the books**
- If a run named the wrong face, record the right run before cancelling the wrong one. The other way
  round, loads that have left aren't put in doubt. Nor are they if the pile has been counted as 0
  since.
- That's also how to cancel a run of fresh rock whose stone has been sold. For a recrush, cancel the
  sale first and then the run, and record both again, since the right run would settle the wrong
  one.
- To correct a record that's `settled`, cancel the later runs from that pile, newest first, and
  record them again afterwards.
- A load isn't put in doubt by a count that finds another face, by a run that turns out to have been
  tipped on its pile, or by cancelling a record that came after it. Look in `/sales` for such loads.
- An order can't be given a quality that its loads don't meet. Close it, and take a new one.
- The manager is trusted, and can issue the geologist's token or count a pile with any faces. When
  one leaves, replace every token that they issued.

**Plans and margins**
- A plan may dump stone that a later week has ordered. Plan for that week, or take the product off
  the dumps.
- One quality's leftovers can keep a pile from a larger order for another. Open a dump, add a pile,
  or sell the leftovers and plan again.
- An empty pile can keep faces after a cancellation, and a plan doesn't say that's why an order for
  a quality is short. Count the pile as 0.
- A pile that the plan mixes has no room set aside. Stir it, or keep each rock on its own pile.
- A plan tries closing the faces that it doesn't use, but not in every combination. In a large
  quarry, or now and then in a plan that hauls, closing some yourself can still fill more.
- A margin doesn't say if it has borrowed other rocks' yield for oversize. Look for its rock's own
  in `/yields`, and record a run to teach that.

## What's proved, and what's tested

**Proved, for every input:**
- The weights of any run that's accepted or planned add up: the feed equals the products and waste.
- Production counts only fresh rock as quarried, and the products and waste come to exactly that,
  however often stone went through again. Oversize that went back in isn't counted as made.
- A run, a load or a haul changes each pile by just its own weights, and never takes more than is
  there. A pile keeps the faces of all that's tipped on it, including recrushed stone, until it's
  emptied.
- Counting a pile, or undoing a cancelled record on it, leaves the other piles alone, and takes no
  face off a pile that still has stone.
- A load for a quality is accepted only if each face on its pile is approved for that.
- The piles only refuse a change for a reason: an unknown pile or face, the wrong product, too
  little stone, an unapproved face, or extra stone with no face. They then stay as they were.
- A dump accepts a haul exactly if it's open, takes that product and stays within its permit, and
  otherwise gives the first of those reasons. The haul costs the dump's price, rounded up to a cent.
- An order is only `profitable` if some way of making it costs less than it brings in, with nothing
  else sold. It's only `needs_byproducts` if no way does, but one pays with its by-products sold.
  It's only `unprofitable` if no way pays even then, and it's `no_known_way` exactly if there's
  none.
- A margin's `cost` is that of the cheapest way, or for `needs_byproducts` the cheapest that pays.
  It's rounded up to a cent, and `revenue` and `byproduct_value` are rounded down. The verdict goes
  by those rounded amounts.
- A by-product is priced for hauling at the cheapest open dump that takes it, if there is one.
- A plan's reply has the steps that passed the check below. A pile's `most_kg` is its `end_kg` plus
  the room that they set aside, and `is_full` is true exactly if that leaves less than a tonne.
- The check for each role admits that role, and no other.

A **way** crushes rock from one open face that's approved for the order, at one available setting.
Its oversize is either a by-product, or goes round at one setting until none is left. The proofs
take the learned yields as true. If a rock's oversize has never been crushed at a setting, that
yield is the average of other stone, so even `profitable` can rest on a guess.

The proofs cover the rules, and not the SQL and JSON that bring them their values and carry off
their answers. Nor do they rule out a 500, or a request that times out.

**Checked on every call:** Each step of a plan has to pass a check, or no plan is sent. That check
is proved to accept a step exactly if all of these hold, even once the room that's set aside is
full:
- Every pile stays within its capacity, or gets no fuller if it's over already.
- The step only takes stone that's there, and doesn't count on any in the room that's set aside.
- A load is of its order's product, and only has stone that's approved for its order's quality.
- A run brings no new unapproved stone to a pile that's `kept_for` a quality.
- A haul goes to an open dump that takes its product, and the week's hauls stay within its permit.

The check believes the weights that each step states. **So it isn't proved that following a plan
never overfills a pile.** That the weights are right is only tested.

**Checked by the database, at each commit.** It refuses:
- a run that doesn't balance, a pile, a run, a sale or a haul that differs from its movements, and
  an order that differs from its sales, or that has more sold than its `kg`
- a cancellation that changes the weight of a pile that's been counted since, or that isn't undone
  on one that hasn't
- a dump that differs from its hauls, or that holds more than its permit
- a run, a sale, a haul or a count that loses a face on the way, or that takes one off a pile that
  still has stone, and a cancellation that doesn't give back the faces that its piles have held
  since, unless they've been counted as 0
- a new sale of the wrong product for its order, or with a face that isn't approved for its quality,
  or that doesn't record that quality
- a new quality for an order whose uncancelled sales may have carried a face that isn't approved for
  it

**Only tested:**
- The SQL and JSON around those rules, including `approved_for`, when a cancellation is allowed, how
  far it reaches, and which sales are in doubt. Mixes of runs, sales, hauls, counts, approvals,
  cancellations and changes to orders are compared with a plain ledger.
- Changing an order: what's refused, that no stone moves, that a refusal changes nothing, and that
  plans and margins go by the new terms.
- That hauls change no production or yield, and their totals in `/production`.
- Which role each route asks for, and signing in.
- Totalling the runs by rock, learning the yields, and looking up the one for a rock and a setting.
- The face and settings that a margin names, its `quarried_kg` and `byproducts`, and that a tie for
  the cheapest way goes to the one that's worth more. Margins are compared with a plain costing of
  every way.
- Adding up a margin's `margin_alone`, `margin_with_byproducts`, `haul_cost` and `margin_if_hauled`.
- That each planned run follows the yields of the rocks that it's fed, and sets aside just enough
  room for the worst rock of a mixed pile. Drawn plans are followed rock by rock, and with the mix
  as each of its rocks in turn. Real runs will differ from any learned yield.
- That faces which a plan doesn't use make it no worse, and that it crushes down oversize that's
  over its capacity. Both are tried on small drawn quarries, and the first with no dump.
- That a plan takes a few seconds at most. The built program is timed at every quota, and on
  quarries with thousands of steps.
- That a plan fills orders well and no further than they go, leaves none short while a pile could
  fill it, keeps to its hours and adds up its costs, `runs`, `hauls` and `short_kg`. A plan can fall
  far short of the best possible one, especially if several qualities share a pile.
- That a plan only hauls to fill more, and that its hauls are few and large. Each haul of a drawn
  plan is tried a kilogram lighter, and a later step has to be refused.
