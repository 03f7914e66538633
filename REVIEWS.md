# Reviews

## 2027-01-09, at 53e4597

I tried the built program over HTTP, on Postgres:
- odd text, dates, numbers and nulls, strangers, wrong roles, and repeated keys
- 1,000 racing sales, hauls, cancellations and changes to an order, and a kill among 1,500 retried
  sales
- the largest weights and prices, a quarry at every quota, and many small piles with many orders
- about 3,600 drawn quarries. For 2,500, I walked through the plan, following each rock separately
  if no oversize began mixed. For the rest, I compared it with one that lacked a face, a setting or
  an order.

The books, the roles and the margins' amounts held. All three bugs are in plans. Below, piles 1, 2
and 3 hold oversize, 20 mm and dust, and plans are for the orders' week. Unless it says otherwise, a
face costs 4.00 a tonne, and the one setting does 100 t an hour at 1.00.

### Bug 1: Following a plan overfills a pile, though it's evenly stirred and every yield is exact

**Input.** North is `hard` and closed, and South is `soft`. Pile 1 has space for 100 t, and the
others for 500 t. Record runs that teach these yields:

| Feed | Oversize | 20 mm | Dust |
|-|-|-|-|
| fresh `soft` | 50% | 50% | |
| `soft` oversize | | 100% | |
| `hard` oversize | 50% | 10% | 40% |

Count each pile as 0, and then pile 1 as 50 t from North. Order 400 t of 20 mm, and get the plan.
Record its steps in order, with each rock giving just its own yield.

**The right answer.** Pile 1 never passes 100 t (rule 3), and each run counts each rock "by its
weight, at its own rock's yield" (NOTES.md). Step 2 crushes a whole pile of 50 t of each rock, and
the 25 t that go back can only be `hard`. Step 4 adds 75 t of `soft`. So step 5, which also crushes
the whole pile, gives 12.5 t of oversize, 77.5 t of 20 mm and 10 t of dust. Layers can't matter.

**What it did.** Step 5 states 6.3 t, 88.7 t and 5 t. After step 7, `/piles` shows **106 t** on pile
1. The order ends 14,966 kg short, where the plan says 0. The plan has no `is_full`, no room set
aside and no `is_cut_short`. Three of the drawn quarries overfilled a pile by more than a tonne too,
one by 16 t.

### Bug 2: With a dump open, a quarry that's within the quotas gets no plan

**Input.** Add 29 products, each with one pile of 25 t, and a setting of 500 t an hour. One `soft`
face costs 3.00 and is approved for nothing. Ten `hard` faces are approved for one quality each,
`q0` to `q9`. A run of each rock gives 1 t of each of the 29. Count each pile as 0, and then as
12.5 t from the `soft` face. Take 1,000 orders of 100 t, where order `i`, from 0, is for new product
`i % 28` and quality `i / 28 % 10`. Add a dump at 2.00 that takes all 29, with a permit of a million
tonnes. Get the plan with `hours=168`.

**The right answer.** A plan, with `is_cut_short` if need be, since the search stops "after a few
seconds' work" (NOTES.md).

**What it did.** **504 after 30 s**, each of four times. With the dump closed, it answers in 0.1 s,
but fills nothing. The default 40 hours got a 504 too, with 100 piles that each held 26 t, 20
qualities and orders of 25 t. Others with 100 piles took 19 to 29 s, and weren't cut short.

### Bug 3: One kilogram too much oversize leaves the crusher idle all week

**Input.** There's one face, and no dump. Its fresh rock gives 20% oversize, 60% 20 mm and 20% dust,
and its oversize gives only dust. Pile 1 has space for 100,000 kg, and holds 100,001 kg from that
face. The others have space for 500 t, and are empty. Order 60 t of 20 mm.

**The right answer.** Crush 21 t of the oversize, then 100 t of fresh rock, and load the order. I
recorded that, and it tips nothing on a pile that's over its capacity. A plan "fills as many ordered
tonnes as it can". It needn't be the best, but this one does nothing at all, in an ordinary state:
plans fill this pile to the brim, and real runs differ a little.

**What it did.** It has **no steps**, the order is 60 t short, and it isn't cut short. With 100,000
kg on the pile, it fills the order for 520.00.

### For the owner to decide

I saw each of these. README.md or NOTES.md allows them, but they could hurt.

1. **Should the order of a correction decide whether a load is in doubt?** A pile has 20 t from
   North, and then a run of 10 t that's typed as North but came from unapproved South. 15 t leave
   for concrete. If the operator records the right run and then cancels the wrong one, the load is
   in doubt. If they cancel first, which is the natural way, it isn't, in spite of rule 8. Nor is it
   if a count finds South's stone on the pile, or after the chain of cancellations in README.md.
2. **Should a mistyped run stay for good once its pile is counted or crushed again?** A run with
   400,000 kg of dust in place of 4,000 can't be cancelled after a count has put the pile right. The
   yield of 20 mm stayed at 29 kg a tonne in place of 600, and `/production` at 416 t in place of
   20. Margins and plans go by that yield. Likewise, oversize from a mistyped face that has been
   crushed again and sold can't be put in doubt, once a later run has fed from that pile.
3. **Should a margin say that it has borrowed another rock's yield?** An order was `profitable` by
   120.00, through crushing `hard` oversize at a yield that only `soft` had taught. After the first
   such run of `hard`, it was `unprofitable`, at -752.31. Nothing in the first reply marks the
   guess.
4. **May a small order's leftovers shut out a large one?** Two faces give 70% 20 mm, and one is
   approved for concrete and the other for rail. There's one pile of 20 mm, and no dump. With orders
   for 100 t of concrete and 1,000 t of rail, the plan fills the first, leaves 100 kg on the pile,
   and makes no rail. Cut the first order to 99.4 t, and it fills both.
5. **Should a pile that the plan mixes have room set aside?** With bug 1's yields, 100 t of `hard`
   oversize and an order of 245 t, a plan tipped 200 t of `soft` on top, and stated 8.5 t of dust
   from crushing 64 t. If the `hard` layer is fed first, that's 25.6 t.
6. **Should a plan say that an empty pile needs a count?** Cancel an unapproved run on an empty
   pile, and an order for concrete goes wholly short, with no `is_full` and all its hours spare.
7. **Is the manager still to be trusted with approvals?** They can issue the geologist's token. With
   two counts, I also had 39 t of stone that wasn't approved for concrete accepted for it.
