# Every Size From One Crusher

This is an HTTP service for a quarry, which keeps its data in Postgres. Crushing rock always gives
several sizes at once, including some that nobody has ordered. The service keeps track of the piles,
and learns from the recorded runs what each rock gives at each crusher setting. It then plans next
week's runs, and shows which orders only pay if their dust and chips are sold too.

Rock is dug from a *face*, which the geologist may approve for a *quality*, such as concrete. A
*run* crushes it, and tips each *product* on a *pile*. One product is *oversize*, which can be
crushed again. Stone leaves as a *sale* (also called a load), or as a *haul* to a dump. A *count*
sets a pile to the weight that was measured.

Start with [a first plan](#a-first-plan). The rest of this page has the [routes](#routes), the
[rules](#rules), the [limits](#limits-and-ways-round-them),
[what's proved and what's tested](#whats-proved-and-whats-tested), and how to
[run it in production](#running-it-in-production). NOTES.md lists what must always hold, and a few
smaller rules.

## A first plan

You need Stet, Postgres 14 or later, and curl 7.82 or later. From this folder, build the service and
start it on a development database. `ADMIN_TOKEN` signs in the first manager.

    stet build
    export ADMIN_TOKEN=$(openssl rand -hex 16)
    DATA=$(mktemp -d) kit/bin/with-database tmp/main &
    curl -s --retry 30 --retry-connrefused --retry-delay 1 127.0.0.1:8080/healthz; echo

That database is new each time, so the ids below will be right. In the same shell, hire a crew, and
set up one face, one setting and three piles. Product 1 is always oversize.

    as() {
      curl -s -X "$2" "127.0.0.1:8080$3" -H "Authorization: Bearer $1" ${4:+--json} ${4:+"$4"}; echo
    }
    token() { as $M POST /accounts/$1/token | cut -d'"' -f4; }
    M=$ADMIN_TOKEN
    as $M POST /accounts '{"name":"Gail","role":"geologist"}'; G=$(token 2)
    as $M POST /accounts '{"name":"Omar","role":"operator"}'; O=$(token 3)
    as $M POST /accounts '{"name":"Sam","role":"scale_house"}'; S=$(token 4)

    as $M POST /faces '{"name":"North","cost_per_tonne":4}'
    as $G PUT /faces/1/classification '{"rock":"hard","qualities":["concrete"]}'
    as $M POST /settings '{"name":"coarse","tonnes_per_hour":100,"cost_per_tonne":1}'
    as $M POST /products '{"name":"20 mm","price_per_tonne":15}'
    as $M POST /products '{"name":"dust","price_per_tonne":3}'
    for id in 1 2 3; do
      as $M POST /piles '{"name":"pile '$id'","product_id":'$id',"capacity_kg":500000}'
    done

Record a run of fresh rock and a run of its oversize, which teach the yields. Then take an order for
105 tonnes of 20 mm, load the first 5, and ask for the plan.

    as $O POST /runs '{"setting_id":1,"face_id":1,"fed_kg":10000,"waste_kg":500,
      "outputs":[{"pile_id":1,"kg":2000},{"pile_id":2,"kg":4000},{"pile_id":3,"kg":3500}]}'
    as $O POST /runs '{"setting_id":1,"from_pile_id":1,"fed_kg":2000,"waste_kg":0,
      "outputs":[{"pile_id":2,"kg":1000},{"pile_id":3,"kg":1000}]}'
    as $M POST /orders '{"customer":"Roadworks","product_id":2,"quality":"concrete",
      "kg":105000,"price_per_tonne":10,"week":"2027-03-08"}'
    as $S POST /sales '{"pile_id":2,"kg":5000,"order_id":1}'

    as $M GET '/plan?week=2027-03-08'

### Reading the plan

This is the reply, with line breaks added:

```json
{"week":"2027-03-08","cost":1040.00,"haul_cost":0.00,"spare_minutes":2256,"is_cut_short":false,
 "runs":[
  {"setting_id":1,"face_id":1,"fed_kg":200000,"outputs":[
    {"pile_id":1,"kg":40000},{"pile_id":2,"kg":80000},{"pile_id":3,"kg":70000}],"waste_kg":10000},
  {"setting_id":1,"from_pile_id":1,"fed_kg":40000,"outputs":[
    {"pile_id":2,"kg":20000},{"pile_id":3,"kg":20000}],"waste_kg":0}],
 "hauls":[],
 "orders":[{"order_id":1,"planned_kg":100000,"short_kg":0}],
 "piles":[
  {"pile_id":1,"start_kg":0,"end_kg":0,"most_kg":0,"is_full":false},
  {"pile_id":2,"start_kg":0,"end_kg":0,"most_kg":0,"is_full":false},
  {"pile_id":3,"start_kg":4500,"end_kg":94500,"most_kg":94500,"is_full":false}],
 "steps":[
  {"do":"run","setting_id":1,"face_id":1,"fed_kg":200000,"outputs":[
    {"pile_id":1,"kg":40000},{"pile_id":2,"kg":80000},{"pile_id":3,"kg":70000}],"waste_kg":10000},
  {"do":"run","setting_id":1,"from_pile_id":1,"fed_kg":40000,"outputs":[
    {"pile_id":2,"kg":20000},{"pile_id":3,"kg":20000}],"waste_kg":0},
  {"do":"load","order_id":1,"pile_id":2,"kg":100000}]}
```

- `steps` is the work, in order. Crush 200 t from North, crush its 40 t of oversize again, and load
  100 t for the order. The piles are only safe if the steps are followed in that order. Apart from
  `do`, each has the fields that you post to `/runs`, `/sales` or `/hauls` once it's been done.
- `runs` and `hauls` are the week's totals of those steps.
- `orders` says how much of each order is filled. Here `short_kg` is 0, so all of it is.
- `piles` says how each pile begins and ends the week. The dust grows by 90 t that nobody has
  ordered. `most_kg` is only more than `end_kg` if there's [mixed oversize](#mixed-oversize).
- `cost` is for the digging, the crushing and the `haul_cost`. `spare_minutes` is what's left of the
  crusher's 40 hours.
- `is_cut_short` would be true if the search had stopped early, so that a better plan might exist.

If an order is short, look for a pile that `is_full` or for no `spare_minutes`. Then look at whether
any pile is clean enough for its quality.

### Does the order pay?

    as $M GET /margins
    kill $!

The 100 t bring in a `revenue` of 1,000.00 and cost 1,040.00 to make, so `margin_alone` is -40.00.
Their dust is worth 270.00, so the `verdict` is `needs_byproducts`: the order only pays if some of
that is sold. The second line stops the service.

## Routes

Weights are whole kilograms, and prices are per tonne. A write that's repeated with the same
`Idempotency-Key` header within a day is only done once, except that each request for a token makes
a new one.

Anyone who's signed in can GET `/faces`, `/products`, `/settings`, `/piles`, `/orders`
(`?is_open=`), `/runs`, `/sales` (`?is_in_doubt=`), `/dumps` and `/hauls`. Those take `limit`, and
`after`, which is the last page's `next`. They can also GET `/yields` and `/production`
(`?from=&to=`). The other routes are each for one role:

| Who | Route | Fields |
|-|-|-|
| manager | `GET`, `POST /accounts`, `POST /accounts/:id/token` | `name`, `role` |
| manager | `POST /faces`, `PATCH /faces/:id` | `name`, `cost_per_tonne`, `is_open` |
| manager | `POST /products`, `PATCH /products/:id` | `name`, `price_per_tonne` as a by-product |
| manager | `POST /settings`, `PATCH /settings/:id` | `name`, `tonnes_per_hour`, `cost_per_tonne`, `is_available` |
| manager | `POST /piles`, `PATCH /piles/:id` | `name`, `product_id` (fixed), `capacity_kg`, `kept_for` (qualities that plans mustn't spoil) |
| manager | `POST /piles/:id/counts` | `kg` as measured, and the `face_ids` of any extra stone |
| manager | `POST /orders`, `PATCH /orders/:id`, `POST /orders/:id/close` | `customer`, `product_id` (fixed), `quality` (optional), `kg`, `price_per_tonne`, `week` (a Monday) |
| manager | `POST /dumps`, `PATCH /dumps/:id` | `name`, `cost_per_tonne`, `product_ids` (what it takes), `permit_kg` (the most that it may hold), `is_open` |
| manager | `GET /plan` | `week` (next week by default), `hours` of crushing (40 by default) |
| manager | `GET /margins` | |
| geologist | `PUT /faces/:id/classification` | `rock`, `qualities` |
| operator | `POST /runs`, `POST /runs/:id/cancel` | `setting_id`, `face_id` or `from_pile_id`, `fed_kg`, `outputs`, `waste_kg` |
| scale_house | `POST /sales`, `POST /sales/:id/cancel` | `pile_id`, `kg`, `order_id` (optional) |
| scale_house | `POST /hauls`, `POST /hauls/:id/cancel` | `pile_id`, `dump_id`, `kg` |

## Rules

These cover [changing an order](#changing-an-order), [hauls and dumps](#hauls-and-dumps),
[cancelling](#cancelling), [loads in doubt](#loads-in-doubt), [plans](#plans),
[plans that haul](#plans-that-haul), [mixed oversize](#mixed-oversize) and [margins](#margins).

### Changing an order

- An open order can be changed, even after loading has begun. It keeps its id, its sales and its
  place by when it was taken. Later loads, plans and margins go by the new terms.
- A field that's left out stays as it is, and a `quality` of null means none.
- `kg` includes what's been sold, so exactly `sold_kg` fills the order.
- Only a new quality needs approval. Each face that the order's uncancelled loads
  [may have carried](#loads-in-doubt) has to be approved for it now.
- A change is refused for the first of these that applies: 404, 400 for a field, `order_not_open`
  (even if the change is empty), `less_than_sold` and `not_approved`.

### Hauls and dumps

- A haul is neither a sale nor waste, but on its pile it follows every rule for a sale with no
  order. `/production` has the period's uncancelled hauls as `hauled`, by product, and `haul_cost`.
- Its `cost` is at the dump's price when it was recorded, rounded up to a cent.
- It's refused for the first of these that applies: `no_such_dump`, `no_such_pile`, `dump_closed`,
  `wrong_product`, `over_permit` and `not_enough_stone`.
- Each dump has its own name, and takes only products that exist, or none. Its `kg` is the total of
  its uncancelled hauls. Its permit can be 0, but can't be set below that.

### Cancelling

A run, a sale or a haul that was recorded by mistake can be cancelled, however old it is. It then no
longer counts toward yields, production, its order or its dump, even a closed one. What happens to
each of its piles depends on whether that has been counted since:

| Since then, the pile has | Its weight | Its faces |
|-|-|-|
| not been counted | The record is undone. | It gets back each one that it has held since, even if it seemed to be empty in between. |
| been counted, but never as 0 | It stays the same. | It gets those back too. |
| been counted as 0 | It stays the same. | It gets none back. |

**Recording the right one afterwards moves stone as usual. So if a pile kept its weight, count it
again.**

A cancellation is refused as `settled` if one of its piles has been crushed again since, counted or
not. It's refused as `not_enough_stone` if a pile that hasn't been counted since now holds less than
a run put there. Stone that came later counts toward that.

### Loads in doubt

- A sale `is_in_doubt` if it isn't cancelled, and it may have carried stone from a face that isn't
  now approved for its order's quality. It still counts toward its order.
- It answers both to the quality that the order named when the load left, and to the one that it
  names now. So changing an order never clears a doubt about the first.
- A load may have carried the faces that were on its pile when it left. If an earlier run, sale or
  haul on that pile is cancelled after that, it may also have carried all that the pile held from
  that record to its cancellation. This errs toward doubt, since some of that stone may only have
  come after the load had gone.
- The first count of 0 after that record ends the cancellation's reach. Only the loads from before
  that count are affected, and only by what the pile held until then.

### Plans

- A plan starts from the piles as they are now, and covers each open order up to its week, including
  overdue ones. It isn't saved, and reserves nothing.
- It fills as many ordered tonnes as it can, and then keeps the cost down.
- It tips no new stone on a pile that's over its capacity. If that's oversize, it crushes the pile
  down when it can then fill more, and what survives goes back on the pile meanwhile.
- It `is_cut_short` if any of its searches, with hauls or without, stopped after a few seconds'
  work, or reached 5,000 steps before small hauls were joined. It's still safe, but may leave orders
  short or cost more than it has to. Orders for a quality are planned first, so it's mostly the
  others that go short.
- The work is counted and not timed, so the same quarry always gets the same plan.

### Plans that haul

- A plan only hauls if it then fills more than it would with every dump closed, and is otherwise the
  same as that plan. It hauls to make room, even on a pile that's over its capacity, or to empty a
  pile whose faces keep it from serving a quality.
- **This can dump saleable stone, of any product that a dump takes,** however little it gains and
  whatever that costs. It may empty a large pile to fill the last few kilograms of an order. To keep
  a product, take it off the dumps' `product_ids`.
- Before it hauls from a pile, it loads what any of its orders can take from there. It only empties
  a pile if the dumps can take all of it and no room is set aside there.
- Each haul is just enough for the later steps, and takes no crusher time. Hauls are few and large,
  unless short runs are crushing a pile of several rocks. Hauling earlier would then change what a
  run gives, or where its room is set aside.

### Mixed oversize

A pile of oversize is *mixed* if, when the plan begins, it holds stone that isn't all of one
classified rock. It stays so all week, even if it's emptied. Nobody knows how much of each rock it
has, so a plan sets room aside for the worst of them.

- A run states that stone at the setting's average for oversize, as it does for any rock that hasn't
  been crushed again at that setting. What the plan itself tips on the pile counts by its weight, at
  its own rock's yield.
- Each run needs room for the most of each product, oversize included, that any one rock that the
  pile has held so far would give. A rock that's unclassified, or has no recrush yield at that
  setting, counts at the average.
- Room beyond a step's weights is set aside for the rest of the week. It's on the step's own piles
  first, and then on the product's others that may take that stone, lowest id first. Oversize only
  goes back on the pile that fed it. **If a run gives more than its step says, tip the rest in that
  order.**
- A pile's `most_kg` is its `end_kg` plus that room, and `is_full` goes by `most_kg`.
- No load, haul or run counts on stone in that room. But its pile is taken to have the feed's faces,
  and never to be empty again that week. So if one of those isn't approved for a quality, the plan
  loads no more of that from it.
- An order can still fall short if the mix gives less than the plan states, and a haul then takes
  only what's there.

No room is set aside for a *blend*, which is a pile that the plan mixes itself. The plan knows each
rock's weight, and oversize that goes back belongs to the rock that gave it. It takes them to be
evenly stirred, so if they're fed in layers, a run can give more than its step has room for. Even a
stirred blend is only stated to a kilogram in the tonne, so a real pile can end up out by that much
of all that was fed.

### Margins

A margin costs what's left of an open order by the cheapest known way to make it from fresh rock.
Its `verdict` is the first of these that applies:

| Verdict | Meaning |
|-|-|
| `profitable` | That way pays by itself. |
| `needs_byproducts` | Some way pays with its by-products sold, and `making` shows the cheapest that does. |
| `unprofitable` | There's a way to make it, but none that pays. |
| `no_known_way` | There's no way to make it. |

In case nobody buys the rest, `haul_cost` sends each of the `byproducts` to the cheapest open dump
that takes it, however full, and rounds the total up. A by-product that no open dump takes adds
nothing. `margin_if_hauled` is `margin_alone` less that, and plays no part in choosing the verdict
or the way.

## Limits, and ways round them

**Correcting the books**
- If a run named the wrong face, record the right run before cancelling the wrong one. The other way
  round, loads that have left aren't put in doubt. Nor are they if the pile has been counted as 0
  since.
- That's also how to cancel a run of fresh rock whose stone has been sold. For a recrush, cancel the
  sale first and then the run, and record both again, since the right run would settle the wrong
  one.
- To correct a record that's `settled`, cancel the later runs from that pile, newest first, and
  record them again afterwards.
- A load isn't put in doubt by a count that finds another face, by a run that turns out to have been
  tipped on its pile, or by cancelling a record that came after it. Look in `/sales` for such loads.
- Cancellations that were made before the service showed doubt put no load in doubt. Look in
  `/sales` for those loads too.
- An order can't be given a quality that its loads don't meet. Close it, and take a new one.
- The manager is trusted, and can issue the geologist's token or count a pile with any faces. When
  one leaves, replace every token that they issued.

**Plans and margins**
- A plan may dump stone that a later week has ordered. Plan for that week, or take the product off
  the dumps.
- One quality's leftovers can keep a pile from a larger order for another. Open a dump, add a pile,
  or sell the leftovers and plan again.
- An empty pile can keep faces after a cancellation, and a plan doesn't say that's why an order for
  a quality is short. Count the pile as 0.
- A pile that the plan mixes has no room set aside. Stir it, or keep each rock on its own pile.
- Once oversize has a yield, a plan is tried again with the faces that it doesn't use closed, and
  then with the cheapest of each rock and set of approvals open in turn. That isn't every
  combination, and a large quarry only has time for the first few, which doesn't make the plan
  `is_cut_short`. There, or now and then in a plan that hauls, closing some yourself can fill more.
- With two piles of oversize over their capacity, a plan may crush down the first, though the second
  alone would fill more. Raise the second's capacity to what it holds.
- A margin doesn't say if it has borrowed other rocks' yield for oversize. Look for its rock's own
  in `/yields`, and record a run to teach that.

## What's proved, and what's tested

In short, it's proved that a run's weights add up, that a load for a quality only comes from a pile
whose faces are all approved, and that a margin's verdict follows from the learned yields. Each plan
is checked before it's sent, and the database checks each change. It's only tested that a plan's
weights are right, that it's a good plan, when a record can be cancelled and which loads are in
doubt. To check all of it, run `stet prove --thorough` and then `stet test --thorough --scripts`.

### Proved, for every input

- The weights of any run that's accepted or planned add up: the feed equals the products and waste.
- Production counts only fresh rock as quarried, and the products and waste come to exactly that,
  however often stone went through again. Oversize that went back in isn't counted as made.
- A run, a load or a haul changes each pile by just its own weights, and never takes more than is
  there. A pile keeps the faces of all that's tipped on it, including recrushed stone, until it's
  emptied.
- Counting a pile, or undoing a cancelled record on it, leaves the other piles alone, and takes no
  face off a pile that still has stone.
- A load for a quality is accepted only if each face on its pile is approved for that.
- The piles only refuse a change for a reason: an unknown pile or face, the wrong product, too
  little stone, an unapproved face, or extra stone with no face. They then stay as they were.
- A dump accepts a haul exactly if it's open, takes that product and stays within its permit, and
  otherwise gives the first of those reasons. The haul costs the dump's price, rounded up to a cent.
- An order is only `profitable` if some way of making it costs less than it brings in, with nothing
  else sold. It's only `needs_byproducts` if no way does, but one pays with its by-products sold.
  It's only `unprofitable` if no way pays even then, and it's `no_known_way` exactly if there's
  none.
- A margin's `cost` is that of the cheapest way, or for `needs_byproducts` the cheapest that pays.
  It's rounded up to a cent, and `revenue` and `byproduct_value` are rounded down. The verdict goes
  by those rounded amounts.
- A by-product is priced for hauling at the cheapest open dump that takes it, if there is one.
- A plan's reply has the steps that passed the check below. A pile's `most_kg` is its `end_kg` plus
  the room that they set aside, and `is_full` is true exactly if that leaves less than a tonne.
- The check for each role admits that role, and no other.

A **way** crushes rock from one open face that's approved for the order, at one available setting.
Its oversize is either a by-product, or goes round at one setting until none is left. The proofs
take the learned yields as true. If a rock's oversize has never been crushed at a setting, that
yield is the average of other stone, so even `profitable` can rest on a guess.

The proofs cover the rules, and not the SQL and JSON that bring them their values and carry off
their answers. Nor do they rule out a 500, or a request that times out.

### Checked on every call

Each step of a plan has to pass a check, or no plan is sent. That check is proved to accept a step
exactly if all of these hold, even once the room that's set aside is full:
- Every pile stays within its capacity, or gets no fuller if it's over already.
- The step only takes stone that's there, and doesn't count on any in the room that's set aside.
- A load is of its order's product, and only has stone that's approved for its order's quality.
- A run brings no new unapproved stone to a pile that's `kept_for` a quality.
- A haul goes to an open dump that takes its product, and the week's hauls stay within its permit.

The check believes the weights that each step states. **So it isn't proved that following a plan
never overfills a pile.** That the weights are right is only tested.

### Checked by the database

At each commit, it refuses:
- a run that doesn't balance, a pile, a run, a sale or a haul that differs from its movements, and
  an order that differs from its sales, or that has more sold than its `kg`
- a cancellation that changes the weight of a pile that's been counted since, or that isn't undone
  on one that hasn't
- a dump that differs from its hauls, or that holds more than its permit
- a run, a sale, a haul or a count that loses a face on the way, or that takes one off a pile that
  still has stone, and a cancellation that doesn't give back the faces that its piles have held
  since, unless they've been counted as 0
- a new sale of the wrong product for its order, or with a face that isn't approved for its quality,
  or that doesn't record that quality
- a new quality for an order whose uncancelled sales may have carried a face that isn't approved for
  it

### Only tested

Tests cover these, and proofs don't:
- The SQL and JSON around those rules, including `approved_for`, when a cancellation is allowed, how
  far it reaches, and which sales are in doubt. Mixes of runs, sales, hauls, counts, approvals,
  cancellations and changes to orders are compared with a plain ledger.
- Changing an order: what's refused, that no stone moves, that a refusal changes nothing, and that
  plans and margins go by the new terms.
- That hauls change no production or yield, and their totals in `/production`.
- Which role each route asks for, and signing in.
- Totalling the runs by rock, learning the yields, and looking up the one for a rock and a setting.
- The face and settings that a margin names, its `quarried_kg` and `byproducts`, and that a tie for
  the cheapest way goes to the one that's worth more. Margins are compared with a plain costing of
  every way.
- Adding up a margin's `margin_alone`, `margin_with_byproducts`, `haul_cost` and `margin_if_hauled`.
- That each planned run follows the yields of the rocks that it's fed, and sets aside just enough
  room for the worst rock of a mixed pile. Drawn plans are followed rock by rock, and with the mix
  as each of its rocks in turn. Real runs will differ from any learned yield.
- That faces which a plan doesn't use make it no worse, and that it crushes down oversize that's
  over its capacity. Both are tried on small drawn quarries, and the first with no dump.
- That a plan takes a few seconds at most. The built program is timed at every quota, and on
  quarries with thousands of steps.
- That a plan fills orders well and no further than they go, leaves none short while a pile could
  fill it, keeps to its hours and adds up its costs, `runs`, `hauls` and `short_kg`. A plan can fall
  far short of the best possible one, especially if several qualities share a pile.
- That a plan only hauls to fill more, and that its hauls are few and large. Each haul of a drawn
  plan is tried a kilogram lighter, and a later step has to be refused.

## Running it in production

Run tmp/main with `ADMIN_TOKEN` set, and with `DATABASE_URL` naming a database on Postgres 14 or
later. It creates and upgrades its own tables. Set `HOST`, `PORT` and `HOSTS` (the names that it
answers to) as needed.

When upgrading from a build that has no `PATCH /orders/:id`, stop that build first. Once the tables
are upgraded, it can't record a load for a quality, and won't start again.
