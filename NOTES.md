# Notes

## Open questions
None.

## What must always hold
1. The kilograms fed to the crusher equal the products and waste that come out.
2. Stone that's crushed again is never counted as new production, and hauling changes nothing that
   counts as produced.
3. A pile holds what was put on it less what was taken, and nobody takes stone that isn't there.
4. A cancellation never changes the weight of a pile that's been counted since, and takes no face
   off any pile.
5. An order that needs a rock quality only gets stone from faces approved for it, even if that
   stone has been mixed on a pile or crushed again, or the pile has been hauled from. Whenever a
   load may have carried unapproved stone after all, it's shown as in doubt.
6. Only the geologist approves a face, and each other role only records its own work.
7. No order has more sold than its `kg`, even if a change and a load come at the same moment.
8. Changing an order moves no stone, and a change that's refused changes nothing.
9. An order is never shown as profitable by itself if it needs its by-products sold to pay, and is
   never called `unprofitable` if some known way would make it pay.
10. No dump ever holds more than its permit, whether hauls are recorded at the same moment or a plan
    is followed.
11. Following a plan never overfills a pile, at any point in the week, if each rock gives its
    learned yield and piles are evenly stirred, however much of each rock a mixed pile really holds.
    Unless its oversize began mixed, its weights are right but for rounding.
12. A plan hauls no stone that it could leave on its pile: no haul could be a kilogram lighter with
    every later step still allowed.
13. Within the quotas, a plan stops searching after a few seconds.

## Other rules
These are the ones that neither SPEC.md nor README.md gives.

### Accounts and quotas
- Accounts aren't deleted. To shut someone out, replace their token. The first manager's can only be
  replaced by changing `ADMIN_TOKEN`.
- There can be 200 faces, 30 products, 30 settings, 100 piles, 10 dumps and 1,000 open orders, plus
  any that a cancelled sale reopens. A weight is at most a million tonnes, and a price at most
  10,000.00 a tonne.

### Approvals
- An approval covers all of a face's stone, including what's already on a pile or sold. So
  withdrawing one stops sales at once. When digging reaches different rock, add a new face.
- A pile that holds any stone from an unapproved face serves no order for that quality until it's
  emptied. A manager can also clear it by counting it as 0, and then counting it again with its
  true faces.

### Records
- A real run is recorded even if it overfills a pile, or spoils one that's `kept_for` a quality,
  since it has happened.
- Only oversize can be crushed again. It can be sold too.
- A sale can't exceed what's left of its order. Record the rest as a sale with no order.
- A run, a sale or a haul is dated when it's recorded. Days and weeks are in UTC.
- A count isn't production, and teaches no yield.

### Yields, plans and margins
- A yield is the average of all its runs by weight, to a kilogram in the tonne. It goes by each
  face's present rock. Fresh rock is only planned or costed at a setting that has crushed it.
- A plan goes for tonnes and not for revenue, so it fills an order that loses money until the
  manager closes it. Among orders for the same product and quality, the earlier week comes first,
  and then the order that was taken first.
- An order names only its week, so a plan assumes that the lorries come when its steps say.
- A plan runs whole tonnes, allows no time for changing settings, and doesn't count on selling
  anything that hasn't been ordered. It passes over a pile with space for less than 25 t if a larger
  one will do.
- Margins cost each order by itself, and ignore stock, pile space and hours. Breaking even isn't
  paying. By-products count at their full price, however many there are, so even an order that
  brings in nothing can be `needs_byproducts`.
