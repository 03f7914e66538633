# Reviews

## 2027-01-09, at 53e4597

I tried the built program over HTTP, on Postgres:
- odd text, dates, numbers and nulls, strangers, wrong roles, and repeated keys
- 1,000 racing sales, hauls, cancellations and changes to an order, and a kill among 1,500 retried
  sales
- the largest weights and prices, a quarry at every quota, and many small piles with many orders
- about 3,600 drawn quarries. For 2,500, I walked through the plan, following each rock separately
  if no oversize began mixed. For the rest, I compared it with one that lacked a face, a setting or
  an order.

The books, the roles and the margins' amounts held. All three bugs are in plans. Below, piles 1, 2
and 3 hold oversize, 20 mm and dust, and plans are for the orders' week. Unless it says otherwise, a
face costs 4.00 a tonne, and the one setting does 100 t an hour at 1.00.

### Bug 1: Following a plan overfills a pile, though it's evenly stirred and every yield is exact

**Input.** North is `hard` and closed, and South is `soft`. Pile 1 has space for 100 t, and the
others for 500 t. Record runs that teach these yields:

| Feed | Oversize | 20 mm | Dust |
|-|-|-|-|
| fresh `soft` | 50% | 50% | |
| `soft` oversize | | 100% | |
| `hard` oversize | 50% | 10% | 40% |

Count each pile as 0, and then pile 1 as 50 t from North. Order 400 t of 20 mm, and get the plan.
Record its steps in order, with each rock giving just its own yield.

**The right answer.** Pile 1 never passes 100 t (rule 3), and each run counts each rock "by its
weight, at its own rock's yield" (NOTES.md). Step 2 crushes a whole pile of 50 t of each rock, and
the 25 t that go back can only be `hard`. Step 4 adds 75 t of `soft`. So step 5, which also crushes
the whole pile, gives 12.5 t of oversize, 77.5 t of 20 mm and 10 t of dust. Layers can't matter.

**What it did.** Step 5 states 6.3 t, 88.7 t and 5 t. After step 7, `/piles` shows **106 t** on pile
1. The order ends 14,966 kg short, where the plan says 0. The plan has no `is_full`, no room set
aside and no `is_cut_short`. Three of the drawn quarries overfilled a pile by more than a tonne too,
one by 16 t.

### Bug 2: With a dump open, a quarry that's within the quotas gets no plan

**Input.** Add 29 products, each with one pile of 25 t, and a setting of 500 t an hour. One `soft`
face costs 3.00 and is approved for nothing. Ten `hard` faces are approved for one quality each,
`q0` to `q9`. A run of each rock gives 1 t of each of the 29. Count each pile as 0, and then as
12.5 t from the `soft` face. Take 1,000 orders of 100 t, where order `i`, from 0, is for new product
`i % 28` and quality `i / 28 % 10`. Add a dump at 2.00 that takes all 29, with a permit of a million
tonnes. Get the plan with `hours=168`.

**The right answer.** A plan, with `is_cut_short` if need be, since the search stops "after a few
seconds' work" (NOTES.md).

**What it did.** **504 after 30 s**, each of four times. With the dump closed, it answers in 0.1 s,
but fills nothing. The default 40 hours got a 504 too, with 100 piles that each held 26 t, 20
qualities and orders of 25 t. Others with 100 piles took 19 to 29 s, and weren't cut short.

### Bug 3: One kilogram too much oversize leaves the crusher idle all week

**Input.** There's one face, and no dump. Its fresh rock gives 20% oversize, 60% 20 mm and 20% dust,
and its oversize gives only dust. Pile 1 has space for 100,000 kg, and holds 100,001 kg from that
face. The others have space for 500 t, and are empty. Order 60 t of 20 mm.

**The right answer.** Crush 21 t of the oversize, then 100 t of fresh rock, and load the order. I
recorded that, and it tips nothing on a pile that's over its capacity. A plan "fills as many ordered
tonnes as it can". It needn't be the best, but this one does nothing at all, in an ordinary state:
plans fill this pile to the brim, and real runs differ a little.

**What it did.** It has **no steps**, the order is 60 t short, and it isn't cut short. With 100,000
kg on the pile, it fills the order for 520.00.

### For the owner to decide

I saw each of these. README.md or NOTES.md allows them, but they could hurt.

1. **Should the order of a correction decide whether a load is in doubt?** A pile has 20 t from
   North, and then a run of 10 t that's typed as North but came from unapproved South. 15 t leave
   for concrete. If the operator records the right run and then cancels the wrong one, the load is
   in doubt. If they cancel first, which is the natural way, it isn't, in spite of rule 8. Nor is it
   if a count finds South's stone on the pile, or after the chain of cancellations in README.md.
2. **Should a mistyped run stay for good once its pile is counted or crushed again?** A run with
   400,000 kg of dust in place of 4,000 can't be cancelled after a count has put the pile right. The
   yield of 20 mm stayed at 29 kg a tonne in place of 600, and `/production` at 416 t in place of
   20. Margins and plans go by that yield. Likewise, oversize from a mistyped face that has been
   crushed again and sold can't be put in doubt, once a later run has fed from that pile.
3. **Should a margin say that it has borrowed another rock's yield?** An order was `profitable` by
   120.00, through crushing `hard` oversize at a yield that only `soft` had taught. After the first
   such run of `hard`, it was `unprofitable`, at -752.31. Nothing in the first reply marks the
   guess.
4. **May a small order's leftovers shut out a large one?** Two faces give 70% 20 mm, and one is
   approved for concrete and the other for rail. There's one pile of 20 mm, and no dump. With orders
   for 100 t of concrete and 1,000 t of rail, the plan fills the first, leaves 100 kg on the pile,
   and makes no rail. Cut the first order to 99.4 t, and it fills both.
5. **Should a pile that the plan mixes have room set aside?** With bug 1's yields, 100 t of `hard`
   oversize and an order of 245 t, a plan tipped 200 t of `soft` on top, and stated 8.5 t of dust
   from crushing 64 t. If the `hard` layer is fed first, that's 25.6 t.
6. **Should a plan say that an empty pile needs a count?** Cancel an unapproved run on an empty
   pile, and an order for concrete goes wholly short, with no `is_full` and all its hours spare.
7. **Is the manager still to be trusted with approvals?** They can issue the geologist's token. With
   two counts, I also had 39 t of stone that wasn't approved for concrete accepted for it.

## 2027-01-09, at bcaced8

The code is the same as above, so I looked elsewhere, again over HTTP and on Postgres:
- upgrading from the build before `PATCH /orders/:id` with up to 200,000 sales, and then racing
  sales and runs on that history
- two copies on one database, with their connections cut among 1,200 retried sales
- one key from two accounts, for another request, after a refusal and after a new token
- correcting a recrush, a run on the wrong pile, a sale and a haul
- sales and margins during five slow plans. Those were for a quarry like bug 2's, and took 19 to
  21 s.
- about 7,500 drawn quarries, with up to 18 piles and 40 orders, and some with extreme weights and
  prices. I walked through each plan at its stated weights, and looked for runs and hauls that it
  could do without. If it left an order short, I compared it with plans for fewer hours, a smaller
  pile and a closed dump.

I saw no lost data, 500 or wrong total. The numbers below go on from the first review's, and the
piles, costs and setting are as they are there. Every run gives its stated yield.

### Bug 4: A face that the plan doesn't use keeps it from crushing oversize again

**Input.** North is `hard` and South is `soft`, and both are open. Piles 1, 2 and 3 have space for
2,000 t, 500 t and 100 t. Teach each of these with a run of 1 t, and then count each pile as 0:

| Feed | Oversize | 20 mm | Dust |
|-|-|-|-|
| fresh `hard` | 40% | 50% | 10% |
| fresh `soft` | 10% | 30% | 60% |
| `hard` oversize | | 90% | 10% |
| `soft` oversize | | 30% | 70% |

Order 600 t of 20 mm, and get the plan. Then close South, and get it again.

**The right answer.** Crush 698 t from North and 279 t of its oversize, which fills the order for
3,769.00. That's the plan with South closed, and I recorded its steps with South open. A plan "fills
as many ordered tonnes as it can, and then keeps the cost down". README.md allows that it can fall
far short of the best. But this is the spec's central case, with one order, no quality and no mixed
pile, and the manager has no reason to try closing a face that the plan never names.

**What it did.** With South open, it crushes 1,000 t from North and none from South, and leaves all
400 t of oversize lying. The order is **100 t short, at 5,000.00**, and it isn't cut short. In each
of these variants too, the plan takes nothing from South:

| Change to the input | South open | South closed |
|-|-|-|
| A dump takes dust at 20.00 | 6,400.00, and hauls 20 t | 3,769.00, and no haul |
| Pile 1 holds 500 t from North, and the order is 750 t | 250 t short, at 5,000.00 | filled, at 2,389.00 |

**It can also leave the plan empty, with only one rock.** Make both faces `hard`, and approve only
North for `concrete`. Pile 1 is full, with 100 t from North. Pile 3 is empty, has space for 500 t
and is `kept_for` concrete. A second dust pile of 50 t is full. Order 300 t of 20 mm, with no
quality. The plan has **no steps**. With South closed, it fills the order for 1,423.00, and I
recorded those steps with South open, and spoiled no pile.

### Bug 5: The documented way to correct a run counts a recrush twice

**Input.** Count pile 1 as 50 t from North. Record a run from pile 1 as 8 t of 20 mm and 2 t of
dust, though it really gave 6 t and 4 t. Sell 5 t of the 20 mm. Cancelling the run is now
`not_enough_stone`, so record the right one, and cancel the wrong one again.

**The right answer.** 204, leaving 40 t, 1 t and 4 t on the piles. NOTES.md says that "a wrong run
whose stone has been sold can be cancelled once the right one is recorded", and that works for fresh
rock. The sentence before it bars cancelling once a pile has been crushed again, so for a recrush
the two can't both hold.

**What it did.** **409 `settled`**, because of the right run. The piles show 30 t, 9 t and 6 t, and
`/production` has 20 t recrushed in place of 10. This is the lesser bug, since the refusal is plain
and there's a way round: cancel the right run and the sale, and then the wrong run, and record the
first two again. That needs the scale house as well, and gives the sale a new id and date.

### For the owner to decide

I saw each of these, and README.md or NOTES.md allows them.

8. **May a plan dump stone that a later week has ordered?** A pile holds 400 t of 20 mm from an
   unapproved face, and there's an open order for just that in the next week. To fill 6 t for
   concrete this week, the plan hauls all 400 t away for 800.00. Tonnes come first at any price, but
   these tonnes are ordered too, and the reply doesn't mention that order.
9. **Should a load be in doubt if a run turns out to have been tipped on its pile?** A run of 10 t
   from unapproved South is typed onto the wrong 20 mm pile. Then 15 t leave the real one for
   concrete. The operator records the right run and then cancels the wrong one, which is the order
   that works in question 1. The load isn't in doubt, in spite of rule 8, and nothing lets them say
   when the run really took place.
10. **Should a count make a wrong order or dump permanent?** Book a load to the wrong order, which
    fills it, and a haul to the wrong dump. Then count their piles, even at just the weights in the
    books. Cancelling either is `settled`, though a count corrects neither an order nor a dump. The
    order stays filled and can't be changed, and a dump that really took 80 t of its 100 t permit
    accepted 80 t more. Question 2 is the same for runs.
