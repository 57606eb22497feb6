# Reviews

## 2027-01-08, at ccb5d01

**No bug found.** Tried on one running server:

- Every role and a stranger on the routes, the edges of percentages, prices, ids and paging, odd text,
  reused idempotency keys, and README.md's example.
- 28,000 random reports, corrections, shipments, removals, changes of tolerance and invoices on 500
  orders. Each refusal, order, shortage, packing list and amount agreed with a separately written model.
- Over 1,100 bursts of eight requests at once for one order, including cancellations. No rule broke.
- Killing the server while busy, restarting it, and retrying under the same keys. Nothing was lost or
  done twice, in 885 orders.
- The largest order (20 versions of 500 addresses) beside other writes, and lists of 300,000 deliveries.

### Gaps for the owner to decide

Each follows the written rules, but could hurt someone. The first five use the ticket's order: 40.00 and
1.50 a copy, 10% over and under, the Great Hall and the Chapel (100 each, flexible) and the Library (20,
exact). It's bound at 250, so the shares are 110, 110 and 20.

1. **A miscount that's found after invoicing can't be mended.** Issue the invoice at 400.00, and let the
   packers find only 190 copies. The correction gets 409 `already_invoiced`. The customer is billed for 50
   copies that don't exist, the packing list still asks for 240, and there's no reprint.
2. **A shipment that's removed to mend it can't always be recorded again.** Ship 5, 110 and 20, where
   the 5 should be 50. Change to 30% over, and remove the shipment. The shares become 130, 100 and 20, so
   recording 50, 110 and 20 gets 409 `not_allotted`, though the Chapel really has 110.
3. **Shipped overs can't be taken off the bill** (NOTES.md's open question). Ship the Library 20 and the
   Great Hall 110. A change to 0% over gets 409 `already_shipped`, and the draft stays at 400.00, which
   includes the Chapel's 10 overs that haven't left.
4. **A change of tolerance leaves no trace on the order.** A change to 20% over takes the draft from
   400.00 to 415.00, even once everything has been shipped. The order doesn't show what the customer first
   agreed, or who changed it.
5. **A late retry can report a shipment that's gone.** Record one under a key, remove it, and send it
   again. The reply is 201 with the shipment, but the order has none, and its copies are still to pack.
6. **A leaver's token can be hidden.** Someone in the office adds a second office account and gives it a
   token, which then replaces itself. That account's `token_issued_by` is now its own number, so nothing
   in `GET /accounts` ties it to the leaver, and it works after their token is ended.
7. **Two versions can look alike to operators.** "English", with and without a zero-width space inside,
   are accepted in one order.

Slow, but with right answers: 58 of the bursts took 1 to 4 s, and each of those had a cancellation.
Changing the largest order's tolerance took 0.8 s alone, and up to 4.4 s beside other writes. With 4 to 12
such changes at once, the slowest took 5 to 25 s, and other writes waited up to 3 s.
