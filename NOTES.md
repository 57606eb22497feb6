# Notes

## Open questions about the spec

None.

## Rules that must always hold

1. An address that needs an exact count is filled before a flexible one gets a copy.
2. Extra copies of one version never cover a shortage of another.
3. A customer never pays for copies above the agreed tolerance, or for copies that they don't get.
4. A customer never pays for setting up a reprint.
5. An address that's short is never forgotten: it's on the office's list, and exactly one batch is on
   its way for it. Where no address of a version is short, no reprint is waiting.
6. No copy is counted twice, or promised before it's bound.
7. A customer sees nobody else's orders, shipments or invoices.
8. An order is in production exactly while one of its batches is open.
9. An issued invoice bills every version at the prices that it was ordered at, and is final.
10. An account has at most one token, and one that's been replaced or ended can't change anything.
11. Taking back a printed count never changes an address's share or an amount charged, and an address
    that's short still has exactly one batch on its way.
12. No new order takes a customer above 20,000 deliveries in production, even if several arrive together.
13. Following `next` through a list that isn't changing shows each entry that the caller may see,
    exactly once.
14. Shipped copies stay where they went: an address's share is never less than what's been shipped to it,
    even when requests arrive together. Nobody is shipped more than they accept.
15. No flexible address has been shipped a copy unless every exact address of its version has been
    shipped in full.
16. Recording a shipment changes no share. Recording, replacing or removing one changes no amount charged.
17. An order has one tolerance: every flexible address's `least` and `most` are just what the order's
    percentages give, in all of its versions.
18. An order whose tolerance has been changed is billed at its first prices, with one setup for each version.
19. A new invoice is issued only when every copy that it bills is recorded as shipped, even when requests
    arrive together.
20. An order always has a version, and no version with a printed count above 0 is canceled.
21. A new token names every account that it came through, however often it was passed on.

## Other rules

- A tolerance is two percentages for the order, one over and one under. They apply to each flexible
  address of each version, rounded toward the number ordered. So 10% of 9 copies allows no difference.
- Operators report twice, after printing and after binding. Only bound copies are shared out.
- The office sets the prices and the allowance for waste, in the price list.
- A reprint only makes up for spoilage, so one that's raised by a tighter tolerance is free too. A customer
  who changes the text or wants more places a new order, which has its own setup charge.
- The office can change an order's tolerance until the invoice is issued. Each version is then settled as
  after a correction. The earlier percentages aren't kept.
- The reply to a change of tolerance is read just after it's saved, so it may show a later change. A retry
  under its idempotency key changes nothing, and shows the order as it then is. If the order has been
  canceled by then, the reply is 409 `already_done`.
- Overs from a reprint are charged within the tolerance, like any other copy that's delivered.
- Where addresses are equally in need, the one that's listed first is served first.
- Every address has to say whether it's exact. The same address may be exact for one version and
  flexible for another. One that's listed twice for a version counts as two deliveries.
- An order's versions need different names, ignoring case.
- A first batch has the same allowance for waste as a reprint.
- An order keeps the prices and the allowance that it was placed with. A product can't be edited,
  only removed and added again.
- A printed count may be above the plan, and can be replaced until the batch is bound. A bound count
  can't be above the printed one.
- Sending a finished batch's counts again changes nothing. Only the office can change them, and only
  until the invoice is issued.
- A correction shares the copies out again, and may reopen a complete order. It resizes or withdraws
  a reprint that's still waiting. One that's been printed has to be bound, or have its count taken back,
  before the order is complete.
- A batch whose count is taken back is resized or withdrawn by the bound counts as they now stand,
  however many corrections came between. It's no longer one of the draft's `free_reprints`. Taking back
  changes nothing on a waiting batch, and is refused on a bound or a withdrawn one.
- An order can be canceled while none of its batches has a printed count above 0, whatever their stages.
- An address is short when it has less than the least it accepts. That includes one whose first batch
  isn't finished, which the list shows with `awaits_reprint` false.
- A shipment may hold several versions of its order. Its `shipped_at` is when it was first recorded. Its
  400s have the codes `duplicate_delivery` and `unknown_delivery`.
- A shipment's new lines are judged against the shares as they stand. So copies that one line gives up can
  only go to another address in a later request.
- The earlier lines aren't kept, but a retry under an idempotency key still gets its first reply, and
  changes nothing.
- A removed shipment is deleted. A retry under its idempotency key still gets the first reply, and doesn't
  record it again.
- Replacing or removing a shipment leaves a printed reprint open, as a correction does. After invoicing it
  may move copies between addresses, but never leaves one short.
- A draft invoice charges the setups and the copies so far. There's one currency, and no tax or postage.
- Operators can't read invoices, but an order shows them its prices and shares, which give the amount.
- An account's `token_issued_by` is the account that asked for its current token. It's left out if there's
  no token, if the token is from before that was recorded, and for account 1, which always `has_token`.
- `token_came_through` is left out just when `token_issued_by` is. A token from before the list was kept
  has only its `token_issued_by` on it. A list changes only when its own token is replaced or ended.
- Ending a token leaves the account, its orders and invoices, and the tokens that it handed out. A new
  token lets it back in.
- A read that was on its way when its token was replaced or ended may still be answered, for a few seconds.
- Each server saves one new order at a time, and customers take turns. An order that has waited 20 s
  gets a 503, and can be sent again.
- A canceled order or version is deleted. Numbers of orders, versions, batches and shipments may have gaps.
- A new order's retry under its idempotency key gets the first quote, even if a version has been canceled
  since. The draft invoice has the current one.
- Orders, versions, deliveries, batches and shipments are each numbered across the whole shop. So the gaps
  between a customer's own numbers show how many others were made, though not whose, or for what.
- Names and addresses may have invisible or control characters, except for NUL.
- An order has at most 20 versions, 500 addresses for each, and 100,000 copies for each of those, in a
  body of up to 4 MiB. A name or a title has up to 200 characters, and an address 300.
- The tolerance is 0 to 100% over and 0 to 99% under, waste is 0 to 90%, and a price is 0 to 10,000.00.
- A new order is refused if its customer has 500 in production. Otherwise it's refused if those and it
  would have over 20,000 deliveries, counting each address of each version. Only new orders are refused:
  a correction or a change of tolerance may still reopen one, a retry under its key gets its first reply,
  and a customer who's above a limit keeps their orders.
- A version has at most a billion good copies.
