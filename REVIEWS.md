# Reviews

## 2027-01-08, at ccb5d01

**No bug found.** Tried on one running server:

- Every role and a stranger on the routes, the edges of percentages, prices, ids and paging, odd text,
  reused idempotency keys, and README.md's example.
- 28,000 random reports, corrections, shipments, removals, changes of tolerance and invoices on 500
  orders. Each refusal, order, shortage, packing list and amount agreed with a separately written model.
- Over 1,100 bursts of eight requests at once for one order, including cancellations. No rule broke.
- Killing the server while busy, restarting it, and retrying under the same keys. Nothing was lost or
  done twice, in 885 orders.
- The largest order (20 versions of 500 addresses) beside other writes, and lists of 300,000 deliveries.

### Gaps for the owner to decide

Each follows the written rules, but could hurt someone. The first five use the ticket's order: 40.00 and
1.50 a copy, 10% over and under, the Great Hall and the Chapel (100 each, flexible) and the Library (20,
exact). It's bound at 250, so the shares are 110, 110 and 20.

1. **A miscount that's found after invoicing can't be mended.** Issue the invoice at 400.00, and let the
   packers find only 190 copies. The correction gets 409 `already_invoiced`. The customer is billed for 50
   copies that don't exist, the packing list still asks for 240, and there's no reprint.
2. **A shipment that's removed to mend it can't always be recorded again.** Ship 5, 110 and 20, where
   the 5 should be 50. Change to 30% over, and remove the shipment. The shares become 130, 100 and 20, so
   recording 50, 110 and 20 gets 409 `not_allotted`, though the Chapel really has 110.
3. **Shipped overs can't be taken off the bill** (NOTES.md's open question). Ship the Library 20 and the
   Great Hall 110. A change to 0% over gets 409 `already_shipped`, and the draft stays at 400.00, which
   includes the Chapel's 10 overs that haven't left.
4. **A change of tolerance leaves no trace on the order.** A change to 20% over takes the draft from
   400.00 to 415.00, even once everything has been shipped. The order doesn't show what the customer first
   agreed, or who changed it.
5. **A late retry can report a shipment that's gone.** Record one under a key, remove it, and send it
   again. The reply is 201 with the shipment, but the order has none, and its copies are still to pack.
6. **A leaver's token can be hidden.** Someone in the office adds a second office account and gives it a
   token, which then replaces itself. That account's `token_issued_by` is now its own number, so nothing
   in `GET /accounts` ties it to the leaver, and it works after their token is ended.
7. **Two versions can look alike to operators.** "English", with and without a zero-width space inside,
   are accepted in one order.

Slow, but with right answers: 58 of the bursts took 1 to 4 s, and each of those had a cancellation.
Changing the largest order's tolerance took 0.8 s alone, and up to 4.4 s beside other writes. With 4 to 12
such changes at once, the slowest took 5 to 25 s, and other writes waited up to 3 s.

## 2027-01-08, at 548d829

**No bug found.** This review looked where the one above didn't:

- **Upgrades.** Databases filled by the builds at 8fb00e8, db00873 and da0e341 were upgraded one build at
  a time, and from the oldest in one jump. Orders, invoices, tokens and replies kept for retries were
  unchanged, and only the invoiced orders became shipped. One with 10,000 orders and 500,000 deliveries
  took 8 s, while the old build went on serving without an error. Its lists then answered within 0.1 s.
- **Two servers on one database,** started together. After 900 bursts of up to eight writes to one order,
  every share, reprint, shortage, packing entry and amount was as the rules give. The limits of 500 orders
  and 20,000 deliveries held, and one key sent to both servers placed one order.
- **Tokens across servers.** One that was ended or replaced on one server couldn't finish a request that
  was arriving at the other. Of two office accounts ending each other's tokens at once, just one succeeded.
- **A failing database connection,** cut 271 times while 200 orders went through to their invoices, with
  retries under the same keys to either server. Nothing was lost or done twice.
- **Backups,** by `pg_dump` and `pg_restore`. The orders read back the same.
- One customer sending 48 of the largest orders at once, each refused at its last version, while another's
  orders took under 0.4 s. Also a version with 1,000 batches, altered `after` values, and odd JSON.

### More gaps for the owner to decide

These follow the written rules too, and use the same order as above, at other counts.

8. **A reprint can be withdrawn while it's on the press.** Bind 190, which raises a reprint of 38. It
   counts as waiting until its copies are reported, so a change to 15% under withdraws it. The operator's
   report then gets 409 `withdrawn`, and the order is complete at 85, 85 and 20, without those 38 copies.
9. **An order that's partly printed can't be closed short.** Order two versions, bind and ship 220 of the
   first, and let the customer drop the second. Even at 99% under, invoicing gets 409 `not_complete`, and
   canceling gets 409 `already_printed`. The shipped copies can't be billed unless the second version is
   printed, or reported as if it were. It's the same if only 15 are bound, and the Library would take them.
10. **A batch that's bound by mistake comes back as a reprint.** Report 250 on the wrong order's batch, and
    correct it to 0 and 0. Its real first run is then listed with `awaits_reprint` true, and the invoice
    shows `free_reprints` 1, though nothing was spoiled. The amount is right.
11. **Restoring a backup brings ended tokens back.** Take a backup, end an office account's token, and
    restore. That token can add office accounts again. README.md says nothing about backups.
12. **The first account's old token works until every server has the new `ADMIN_TOKEN`.** Restart one of two
    servers with a new one, and the other still accepts the old.

Slow, but with right answers: removing a shipment of 500 lines from the largest order took 0.3 s alone, and
about 5 s beside one other caller's steady writes to other orders.
