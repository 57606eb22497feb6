# Notes

## Open questions about the spec

None.

## Rules that must always hold

Each holds even when requests arrive together.

1. Exact addresses come first. No flexible address has a share until every exact address of its version
   is filled, or has been shipped a copy unless they've all been shipped in full.
2. A version's shares come from its own bound copies. No copy is counted twice or promised before it's
   bound, and extra copies of one version never cover a shortage of another.
3. Shipped copies stay where they went: an address's share is never less than what's been shipped to it.
   Nobody is shipped more than they accept.
4. Recording a shipment changes no share. Recording, replacing or removing one changes no amount charged.
5. An address that's short is never forgotten: it's on the office's list, and exactly one batch is on
   its way for it. Where no address of a version is short, no reprint is waiting. Taking back a printed
   count keeps all of that true, and changes no share or amount charged.
6. An order is in production exactly while one of its batches is open.
7. An order has one tolerance: every flexible address's `least` and `most` are just what the order's
   percentages give, in all of its versions.
8. An order always has a version, and no version with a printed count above 0 is canceled.
9. No new order takes a customer above 20,000 deliveries in production.
10. A customer never pays for copies above the agreed tolerance, or for copies that they don't get. A new
    invoice is issued only when every copy that it bills is recorded as shipped.
11. An invoice bills every version at the prices that it was ordered at, with one setup, whatever reprints
    or changes of tolerance there have been. Once it's issued, it's final.
12. A customer sees nobody else's orders, shipments or invoices.
13. An account has at most one token, and one that's been replaced or ended can't change anything.
14. A new token names every account that it came through, however often it was passed on.
15. Following `next` through a list that isn't changing shows each entry that the caller may see,
    exactly once.

## Other rules

### Orders

- The tolerance is rounded toward the number ordered, so 10% of 9 copies allows no difference.
- Every address has to say whether it's exact. The same address may be exact for one version and
  flexible for another. One that's listed twice for a version counts as two deliveries.
- An order's versions need different names, ignoring case. Names and addresses may have invisible or
  control characters, except for NUL.
- An order keeps the allowance for waste that it was placed with. A product can't be edited, only removed
  and added again.
- A change of tolerance doesn't keep the earlier percentages. Its reply is read just after it's saved, so
  it may show a later change.
- A canceled order or version is deleted, and so is a removed shipment.
- Orders, versions, deliveries, batches and shipments are each numbered across the whole shop, and may skip
  numbers. The gaps between a customer's own numbers show how many others were made, though not whose, or
  for what.

### Batches

- A printed count may be above the plan, and can be replaced until the batch is bound. A bound count
  can't be above the printed one.
- Sending a finished batch's counts again changes nothing. The office can only correct them until the
  invoice is issued.
- Settling a version leaves a printed reprint open. It has to be bound, or have its count taken back,
  before the order is complete.
- A reprint counts as waiting until its printed copies are reported, so it can be withdrawn while it's on
  the press. The operator's report then gets 409 `withdrawn`, and those copies aren't counted.
- A batch whose count is taken back is resized or withdrawn by the bound counts as they now stand,
  however many corrections came between. It's no longer one of the draft's `free_reprints`. Taking back
  changes nothing on a waiting batch, and is refused on a withdrawn one.
- A batch that's bound by mistake stays bound, even once it's corrected to 0 and 0. So the real first run
  is raised as a reprint, with `awaits_reprint` true, and counts as one of the invoice's `free_reprints`.
- An address whose first batch isn't finished is on the list of shortages too, with `awaits_reprint` false.

### Shipments

- A shipment may hold several versions of its order. Its 400s have the codes `duplicate_delivery` and
  `unknown_delivery`.
- A shipment's new lines are judged against the shares as they stand. So copies that one line gives up can
  only go to another address in a later request. The earlier lines aren't kept.
- After invoicing, replacing or removing a shipment may move copies between addresses, but never leaves
  one short.

### Invoices

- A reprint only makes up for spoilage. A customer who changes the text or wants more places a new order,
  which has its own setup charge.
- Overs from a reprint are charged within the tolerance, like any other copy that's delivered.
- There's one currency, and no tax or postage.
- Operators can't read invoices, but an order shows them its prices and shares, which give the amount.

### Tokens

- An account's `token_issued_by` is the account that asked for its current token. It's left out if there's
  no token, if the token is from before that was recorded, and for account 1, which always `has_token`.
- `token_came_through` is left out just when `token_issued_by` is. It changes only when its own token is
  replaced or ended.
- Ending a token leaves the account, its orders and invoices, and the tokens that it handed out. A new
  token lets it back in.
- A read that was on its way when its token was replaced or ended may still be answered, for a few seconds.

### Retries

- A retry under an idempotency key changes nothing, and gets the first reply even if that's out of date.
  So it may show a quote from before a version was canceled, a shipment's earlier lines, or a shipment
  that's been removed, and no limit on new orders refuses it. Two routes differ. A change of tolerance
  shows the order as it now is, or gets 409 `already_done` if that's been canceled. A request for a token
  ignores the key, and gets a new token.

### Limits

- An order has at most 20 versions, 500 addresses for each, and 100,000 copies for each of those, in a
  body of up to 4 MiB. A name or a title has up to 200 characters, and an address 300.
- The tolerance is 0 to 100% over and 0 to 99% under, waste is 0 to 90%, and a price is 0 to 10,000.00.
- A version has at most a billion good copies.
- A customer's limit of 500 orders in production is checked before the one on deliveries. Only new orders
  are refused: a correction or a change of tolerance may still reopen one, and a customer who's above a
  limit keeps their orders.
- Each server saves one new order at a time, and customers take turns. An order that has waited 20 s
  gets a 503, and can be sent again.
