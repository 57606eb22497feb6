# Notes

## Open questions about the spec

- **Is a tolerance a number of copies or a percentage, and of what?** Taken as two percentages for
  the order, one over and one under. They apply to each flexible address of each version, rounded
  toward the number ordered. So 10% of 9 copies allows no difference, and no total can be further
  out than the percentage.
- **Is there one report from the operator, or two?** Taken as two: the good copies after printing,
  and then those after binding. Only bound copies are shared out.
- **Who sets the prices and the allowance for waste?** Taken as the office, in a price list that
  customers order from.
- **Can a reprint have another cause than spoilage?** Taken as no. A customer who changes the text
  or wants more places a new order, which has its own setup charge.
- **Are overs charged if they came from a reprint?** Taken as yes, within the tolerance, like any
  other copy that's delivered.

## Rules that must always hold

1. An address that needs an exact count is filled before a flexible one gets a copy.
2. Extra copies of one version never cover a shortage of another.
3. A customer never pays for copies above the agreed tolerance, or for copies that they don't get.
4. A customer never pays for setting up a reprint.
5. An address that's short is never forgotten: it's on the office's list, and one batch is on its
   way for it. A run that's within the tolerance isn't reprinted.
6. No copy is counted twice, or promised before it's bound.
7. A customer sees nobody else's orders or invoices.
