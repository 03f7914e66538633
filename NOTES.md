# Notes

## Open questions
None.

## What must always hold
1. The kilograms fed to the crusher equal the products and waste that come out.
2. Stone that's crushed again is never counted as new production.
3. Following a plan never overfills a pile, at any point in the week, if each rock gives its learned
   yield and piles are evenly stirred, however much of each rock a mixed pile really holds. Unless
   its oversize began mixed, its weights are right but for rounding.
4. An order that needs a rock quality only gets stone from faces approved for it, even if that
   stone has been mixed on a pile or crushed again.
5. A pile holds what was put on it less what was taken, and nobody takes stone that isn't there.
6. An order is never shown as profitable by itself if it needs its by-products sold to pay.
7. Only the geologist approves a face, and each other role only records its own work.
8. A load for a quality is shown as in doubt whenever it may have carried unapproved stone.
9. No order is called `unprofitable` if some known way would make it pay.
10. No dump ever holds more than its permit, whether hauls are recorded at the same moment or a plan
    is followed.
11. Hauling changes nothing that counts as produced, and never lets unapproved stone reach an order
    for a quality unnoticed.
12. A plan hauls no stone that it could leave on its pile: no haul could be a kilogram lighter with
    every later step still allowed.
13. No order has more sold than its `kg`, even if a change and a load come at the same moment.
14. Changing an order moves no stone, and a change that's refused changes nothing.
15. Within the quotas, a plan stops searching after a few seconds.
16. A cancellation never changes the weight of a pile that's been counted since, and takes no face
    off any pile.

## Other rules
- A manager is trusted. They hand out every token, including the geologist's, and a count can give a
  pile any faces. One who leaves may have kept tokens, so replace all that they issued.
- An approval covers all of a face's stone, including what's already on a pile or sold. So
  withdrawing one stops sales at once. When digging reaches different rock, add a new face.
- A pile that holds any stone from an unapproved face serves no order for that quality until it's
  emptied. A manager can also clear it by counting it as 0, and then counting it again with its
  true faces.
- `kept_for` binds plans only. An operator can still record what was really tipped there.
- A real run that overfills a pile is recorded, since it has happened.
- Only oversize can be crushed again. It can be sold too.
- A sale can't exceed what's left of its order. Record the rest as a sale with no order.
- A changed order keeps its id, its sales, and its place by when it was taken. Later loads, plans
  and margins go by the new terms. Its `kg` includes what's been sold, and exactly that fills it.
- An order can only be given another quality if each face that its uncancelled sales may have
  carried is approved for that now. Dropping its quality, or changing the rest, needs no approval.
- A change to an order is refused for the first of these that applies: 404, 400 for a field,
  `order_not_open` (even if it's empty), `less_than_sold` and `not_approved`.
- A run, a sale or a haul is dated when it's recorded. Days and weeks are in UTC.
- A count isn't production, and teaches no yield.
- A run or a sale can't be cancelled once one of its piles has been crushed again, counted or not.
- A run can't be cancelled if a pile that hasn't been counted since now holds less than the run put
  there. Later stone counts, so a wrong run of fresh rock whose stone has been sold can be cancelled
  once the right one is recorded. For a recrush, the sale has to be cancelled first, since recording
  the right one would settle the wrong one.
- A pile that has been counted since a record keeps its weight when that's cancelled. All else is
  undone as usual: the other piles, yields, production, the order and the dump.
- Cancelling gives a pile back every face that it has held since, even if it seemed to be empty in
  between. But a pile that has been counted as 0 since gets no face back.
- A sale answers to the quality that its order named when it left, and to the one that it names now.
  It's in doubt if it isn't cancelled, and a face that it may have carried isn't approved for one of
  those now. So changing an order never clears a doubt about the quality that a load left for. A
  sale in doubt still counts toward its order.
- A sale may have carried the faces that were on its pile when it left. Cancelling an earlier run,
  sale or haul on that pile adds all that the pile held from that record to its cancellation. That
  doesn't reach sales after the cancellation, and cancellations from before this rule weren't
  traced.
- A cancellation never reaches a sale that was recorded before the cancelled record. If the pile has
  been counted as 0 since, it only reaches the sales before the first such count, and adds only what
  the pile held until then.
- On its pile, a haul and its cancellation follow every rule for a sale with no order. Cancelling
  frees its room at the dump, even a closed one.
- A haul is refused for the first of these that applies: `no_such_dump`, `no_such_pile`,
  `dump_closed`, `wrong_product`, `over_permit` and `not_enough_stone`.
- A haul costs its dump's price when it's recorded, rounded up to a cent. It's neither a sale nor
  waste.
- Each dump has its own name, and takes only products that exist, or none. Its permit can be 0, but
  can't be set below what it holds.
- A yield is the average of all its runs by weight, to a kilogram in the tonne. It goes by each
  face's present rock. Fresh rock is only planned or costed at a setting that has crushed it.
- Oversize that's already a mix of rocks when a plan begins, or whose rock hasn't been crushed again
  yet, is taken to give the setting's average for oversize. What the plan itself tips on it counts
  by its weight, at its own rock's yield.
- A pile that a plan mixes itself is taken to be evenly stirred, and has no room set aside. Oversize
  that goes back on it belongs to the rock that gave it. Its runs are stated to a kilogram in the
  tonne, so a real pile can end up out by that much of all that was fed.
- A pile of oversize is mixed if, when the plan begins, it holds stone that isn't all of one
  classified rock. It stays so all week, even if it's emptied. Each run that it feeds needs room for
  the most of each product, oversize included, that any one rock that it has held so far would give.
  Rock that's unclassified, or has no recrush yield at that setting, counts at the average.
- Room beyond a step's weights is set aside for the rest of the week: on the step's own piles first,
  and then on the product's others that may take that stone, by id. Oversize only goes back on the
  pile that fed it. No load, haul or run counts on that stone.
- A pile with room set aside is taken to have the feed's faces, and never to be empty again that
  week. So if one of those isn't approved for a quality, the plan loads no more of that from it.
- A plan starts from the piles as they are now, and covers each open order up to its week, including
  overdue ones. It isn't saved, and reserves nothing.
- Once oversize has a yield, a plan is tried again with the faces that it doesn't use closed, and
  then with the cheapest of each rock and set of approvals open in turn. The best is kept. A large
  quarry only has time for the first few of those tries, which doesn't make it `is_cut_short`.
- A plan fills an order even if it loses money, until the manager closes it.
- An order names only its week. A plan assumes that the lorries come when its steps say, and its
  piles are only safe if the steps are followed in order.
- A plan runs whole tonnes, allows no time for changing settings, and doesn't count on selling
  anything that hasn't been ordered. It tips no new stone on a pile that's over its capacity, and
  passes over one that holds less than 25 t if a larger one will do.
- A plan crushes oversize that's over its pile's capacity down to that, if it can then fill more.
  What survives goes back on the pile meanwhile, but no new stone does.
- A plan hauls only if it then fills more than it would with every dump closed, and is otherwise the
  same as that plan. It hauls to make room, even on a pile that's over its capacity, or to empty a
  pile whose faces keep it from serving a quality. Hauls are few and large, and take no crusher
  time.
- Tonnes come first, at any price, and the manager chooses what the dumps may take. So a plan may
  empty a large pile of saleable stone to fill the last few kilograms of an order for a quality.
- Before a plan hauls from a pile, it loads what any of its orders can take from there. It only
  empties a pile if the dumps can take all of it and no room is set aside there. A pile that holds
  nothing, but still has faces after a cancellation, needs a count of 0 instead.
- A plan's hauls can be small if its runs are short and it's crushing mixed oversize, or a pile of
  several rocks. Hauling earlier would then change what a run gives, or where its room is set aside.
- If a plan can't fill everything, it goes for tonnes and not for revenue. Among orders for the same
  product and quality, the earlier week comes first, and then the order that was taken first.
- A plan says `is_cut_short` if it reached 5,000 steps before its small hauls were joined, or
  stopped searching after a few seconds' work. That includes either search, with hauls or without,
  whichever plan is sent. It's still safe, but may leave orders short or cost more than it has to.
  Orders for a quality are planned first, so it's mostly the others that go short. The work is
  counted and not timed, so the same quarry always gets the same plan.
- Margins cost each order by itself, and ignore stock, pile space and hours. Costs are rounded up
  and takings down, and breaking even isn't paying. By-products count at their full price, however
  many there are, so even an order that brings in nothing can be `needs_byproducts`.
- A margin's `haul_cost` sends each listed by-product to the cheapest open dump that takes it,
  however full, and rounds the total up. It changes neither the verdict nor the way.
- There can be 200 faces, 30 products, 30 settings, 100 piles, 10 dumps and 1,000 open orders, plus
  any that a cancelled sale reopens. A weight is at most a million tonnes, and a price at most
  10,000.00 a tonne.
- Accounts aren't deleted. To shut someone out, replace their token. The first manager's can only be
  replaced by changing `ADMIN_TOKEN`.
