# Notes

## Open questions about the spec

- **Is a tolerance a number of copies or a percentage, and of what?** Taken as two percentages for
  the order, one over and one under. They apply to each flexible address of each version, rounded
  toward the number ordered. So 10% of 9 copies allows no difference, and no total can be further
  out than the percentage.
- **Is there one report from the operator, or two?** Taken as two: the good copies after printing,
  and then those after binding. Only bound copies are shared out.
- **Who sets the prices and the allowance for waste?** Taken as the office, in a price list that
  customers order from.
- **Can a reprint have another cause than spoilage?** Taken as no. A customer who changes the text
  or wants more places a new order, which has its own setup charge.
- **Are overs charged if they came from a reprint?** Taken as yes, within the tolerance, like any
  other copy that's delivered.
- **May a customer learn how busy the shop is?** Taken as yes. Orders, versions, deliveries and
  batches are each numbered across the whole shop, so the gaps between a customer's own numbers show
  how many others were made. If just one order came between, that's its count of versions and
  addresses. They don't show whose, or for what. Random ids would hide it, but are harder to quote.
- **How much may one customer store?** Taken as 500 orders in production, of any size. The largest come
  to about 4 GB, slow `/shortages?awaits_reprint=true` to a few seconds, and have to be canceled one by
  one. The alternative is a limit on a customer's addresses in production.
- **Can an order be given up once printing has begun?** Taken as no, even if the printed count was sent
  for the wrong batch and then set to 0. It stays in production until it's finished. The alternative is
  to let the office take a report back or close the order, which needs a rule for what's charged.
- **May operators see prices?** Taken as yes. They can't read invoices, but an order shows them its
  prices and shares, which give the amount. The alternative is to leave prices out for them.
- **Does the office need to list or close accounts?** Taken as no. It shuts someone out by replacing
  their token, and can't see which accounts a person who has left the office had added.
- **Should names and addresses with invisible or control characters be refused?** Taken as no, except
  for NUL. So an address can look empty, and two versions' names can look the same to an operator.

## Rules that must always hold

1. An address that needs an exact count is filled before a flexible one gets a copy.
2. Extra copies of one version never cover a shortage of another.
3. A customer never pays for copies above the agreed tolerance, or for copies that they don't get.
4. A customer never pays for setting up a reprint.
5. An address that's short is never forgotten: it's on the office's list, and one batch is on its
   way for it. A run that's within the tolerance isn't reprinted.
6. No copy is counted twice, or promised before it's bound.
7. A customer sees nobody else's orders or invoices.
8. An order is in production exactly while one of its batches is open.
9. An issued invoice bills every version at the prices that it was ordered at, and is final.
10. An account has at most one token, and one that's been replaced can't change anything.

## Other rules

- Where addresses are equally in need, the one that's listed first is served first.
- Every address has to say whether it's exact. The same address may be exact for one version and
  flexible for another. One that's listed twice for a version counts as two deliveries.
- An order's versions need different names, ignoring case.
- A first batch has the same allowance for waste as a reprint.
- An order keeps the prices and the allowance that it was placed with. A product can't be edited,
  only removed and added again.
- A printed count may be above the plan, and can be replaced until the batch is bound. A bound count
  can't be above the printed one.
- Sending a finished batch's counts again changes nothing. Only the office can change them, and only
  until the invoice is issued.
- A correction shares the copies out again, and may reopen a complete order. It resizes or withdraws
  a reprint that's still waiting. One that's been printed has to be bound before the order is complete.
- An address is short when it has less than the least it accepts. That includes one whose first batch
  isn't finished, which the list shows with `awaits_reprint` false.
- A draft invoice charges the setups and the copies so far. There's one currency, and no tax or postage.
- A read that was on its way when its token was replaced may still be answered, for a few seconds.
- Each server saves one new order at a time, and customers take turns. An order that has waited 20 s
  gets a 503, and can be sent again.
- A canceled order is deleted. Numbers of orders and batches may have gaps.
- An order has at most 20 versions, 500 addresses for each, and 100,000 copies for each of those, in a
  body of up to 4 MiB. A name or a title has up to 200 characters, and an address 300.
- The tolerance is 0 to 100% over and 0 to 99% under, waste is 0 to 90%, and a price is 0 to 10,000.00.
- A customer has at most 500 orders in production, and a version at most a billion good copies.
