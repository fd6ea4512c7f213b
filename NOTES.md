# Notes

## Rules that must always hold
1. What staff are told to put out fits: the counted units, plus the picked cases times the pack size, never exceed the facing capacity. That holds on a trip too, whatever has changed since it started.
2. A pick is a whole number of cases, and is never negative.
3. No gap is lost. If a case fits, at least one is picked, and the shelf is on the pick list or on the open trip of someone who's still on the staff.
4. A count above capacity is flagged, and picks nothing.
5. A gap is filled once. Counts never add up, no shelf is on two trips, a trip's cases are recorded at most once, and cases that have been put out aren't asked for again unless they're taken back.
6. A count that says it's older never replaces a newer count, and never gets cases asked for again that were put out after it and are still recorded. That holds in whatever order things arrive, after an undo of other cases, and after a restart.
7. Only a scanner saves a count, in its own name, and none is dated later than it arrived.
8. An undo takes back only cases of one shelf's latest restock, and never more than it names. A restock is taken back once at most, and only by whoever recorded it or a manager.
9. A count, a restock or an undo that was acknowledged isn't lost, and the backroom's screen hears of it. A finish is saved whole or not at all.
10. Only a manager changes products, staff and scanners. A manager can remove another, however many invitations that one has tried to send.
11. Someone who has left, or a scanner that's been revoked, can't get in.

## Other rules
### Products
- There is one store, and a product has one shelf.
- A SKU is 1 to 64 ASCII letters, digits, hyphens and underscores, and case matters. A name has up to 200 characters, and a location up to 100. A path of over 4,096 bytes gets 414, and one with a control byte or a %2F gets a 400 that's about the path and not the SKU.
- Locations are sorted as text, so write A02 to have it come before A10.
- A capacity may be 0, or smaller than a pack. Such a shelf is never picked for.
- Changing a product's capacity or pack size works its pick and its flag out again from what's on the shelf.
- A flag stays until the shelf is counted again, or it fits after a larger capacity or an undo.
- A product that's removed and added again is a new shelf. So a count from before the removal is taken, and can ask for cases that are already out. A restock from before it can't be taken back.

### Counts
- A count up to 2^63 - 1 is accepted, so a product's barcode that's scanned into the quantity is flagged. A larger one gets 400.
- An `at` of null is the same as none. Neither a count's age nor a change to the product makes it out of date.
- A count's time is shown in UTC and kept to the microsecond, and the server's own times are whole milliseconds.
- A count that's the same as the present one, in its units, time and scanner, changes nothing unless it clears `no_stock`, so screens get no event.
- Setting the server's clock back doesn't let an older count in. So once a fast server clock is put right, it blocks dated counts of every shelf that was restocked or counted meanwhile, until that time comes round. A count with no `at` is still taken, and frees a shelf that was only counted. A restock stops blocking if it's taken back whole.

### Restocks and undo
- Only a trip reserves a pick. Without one, each of these leaves a shelf's record wrong until it's next counted, though an undo can put the last two right:
  - Two people set off with the same pick, or a count shrinks it while they're on their way. A report of more than is left is refused whole, so the rest is still asked for. A refused report makes no count out of date.
  - The shelf is counted after the cases go out, but before they're reported. If they'd fit again they're added again, and a real gap gets no pick.
  - The pack size is changed before the report, which is then taken at the new size.
- A restock belongs to a person and not to a session, and can be taken back at any age. Once they've been removed only a manager can do that, even if they're hired again.
- An undo doesn't bring back a count that was refused because of the restock. That count can be sent again.
- A line that's finished with no cases ends the chance to undo, but the restock before it still makes a late count out of date. Canceling a trip leaves an undo possible.
- Staff get `nothing_to_undo` before any 403, and 403 before `too_many_cases` or `cases_unknown`.

### Trips
- A trip belongs to a person and not to a session, so logging out or resetting a password leaves it open.
- A trip's lines show each product's present name and location, so moving a product can reorder them. It stays on the trip even if it leaves the trip's `aisle`.
- A line whose `cases` has fallen to 0 stays on its trip, and rises again if the pick does. Finishing it isn't a restock, so it makes no count out of date.
- An `aisle` that's empty or null is the same as none, and so is a `no_stock`. A SKU may be in `no_stock` twice, and its shelf is marked even if its line was for 0 cases.
- A `no_stock` mark stays through changes to the product. Any accepted count clears it, even one that was made before the mark.

### Staff and scanners
- An address that can't be mailed can't be invited. A mail that fails later isn't reported to the manager, and the person stays listed as invited.
- An invitation lasts a week. Inviting someone again before they accept ends the old code and sends a new one. So does each `POST /forgot` while the invitation is still open, and that gives it a whole new week too, so it can be kept open without a manager.
- An unaccepted invitation counts toward the limit of the manager who last sent it, even after its week is up. A manager who's at or over the limit can still send one of their own again, but can't take over another manager's.
- A reset code lasts an hour, and using it signs that person out everywhere. Nobody is mailed a second reset code within ten minutes of an unused one, and the second ends the first.
- A manager can remove anyone else, including another manager, without giving a password, but not themselves.
- Removing a manager also removes those whom they were the last to invite and who haven't accepted yet. To keep such an invitation, send it again first.
- The settings add an address as a manager only once, so a restart doesn't bring a removed one back or undo a reset.
- The store may have 1,000 scanners' keys, and each works until it's revoked.
