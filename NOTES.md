# Notes

## Open questions
- **Is an approval about a face's stone, or about a date?** It's taken to be about all of the
  face's stone, including what's already on a pile. So withdrawing one stops sales at once, and
  granting one covers old stone too. When digging reaches different rock, add a new face.
- **Should a plan leave out an order that loses money?** It doesn't. An order is a promise, so the
  plan fills it until the manager closes it.
- **Does a real run that overfills a pile get recorded?** It does, since it has happened. Only
  plans are held to a pile's space.

## What must always hold
1. The kilograms fed to the crusher equal the products and waste that come out.
2. Stone that's crushed again is never counted as new production.
3. A plan never overfills a pile, at any point in the week.
4. An order that needs a rock quality only gets stone from faces approved for it, even if that
   stone has been mixed on a pile or crushed again.
5. A pile holds what was put on it less what was taken, and nobody takes stone that isn't there.
6. An order is never shown as profitable by itself if it needs its by-products sold to pay.
7. Only the geologist approves a face, and each other role only records its own work.
