# Notes

## Open questions for the owner
1. **What if a line made more than its logged limits allow?** The limits then claim more tonnes than
   were lost. We trust the metered output: only the real shortfall is charged, and every slice's
   loss shrinks in proportion. So "surplus" means output above capacity, and nothing else. The other
   reading would charge the limits in full and call the difference surplus.
2. **What if a line made less than its tightest limit allows?** The limit is charged what its own
   rate accounts for, and the rest is unexplained, even if that limit lasted all day.
3. **Do tied limits share by record, or by department?** By record, equally. Equipment with two tied
   limits gets two shares.

## Rules that must always hold
1. Only the tightest limit in a slice is charged. Nobody is blamed for a time when their limit
   wasn't in force, or when another was tighter.
2. Tied limits share the loss equally, to the nearest whole tonne.
3. Output plus explained and unexplained loss equals capacity in whole tonnes, with any surplus
   shown separately. Nobody is charged for a tonne that wasn't lost.
4. A repair's estimated gain never exceeds the loss charged to it, and stops where the next limit
   takes over.
5. A month's figures are the sums of its days' figures, and each ranking adds up to the month's
   explained loss.
6. Only the plant's own people see the figures, and only engineers change what a line is measured
   against.
