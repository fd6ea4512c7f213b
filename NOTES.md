# Notes

## Open questions
None.

## Rules that must always hold
1. What I bring out fits: the counted units, plus the picked cases times the pack size, never exceed the facing capacity.
2. I'm only asked for whole cases, and never a negative number of them.
3. If a case fits in the gap, at least one is picked.
4. A count above capacity is flagged, and picks nothing.
5. A gap is filled once: cases that have been put out aren't asked for again unless they're taken back, and counts never add up.
6. A count, a restock or an undo that was acknowledged isn't lost, and the backroom's screen hears of it.
7. Only a manager changes products, staff and scanners. Someone who has left, or a scanner that's been revoked, can't get in.
8. A count that says it was made before cases were put out never gets those cases asked for again, in whatever order things arrive, and after a restart too. Cases that have been taken back don't count as put out, but the rest of their report, and the reports before it, still do.
9. A count that says it's older never replaces a newer one.
10. Only a scanner saves a count, in its own name, and none is dated later than it arrived.
11. No shelf is on two trips, and what a trip says to put out always fits, whatever has changed since it started.
12. No gap is lost: a shelf with room for a case is on the pick list, or on the open trip of someone who's still on the staff.
13. A trip's cases are recorded at most once, and a finish is saved whole or not at all.
14. A restock is taken back once at most, and only by whoever recorded it or a manager.
15. An undo changes no other shelf.
16. A manager can remove another, however many invitations that one has tried to send.
17. An undo takes back only cases of the latest restock, and never more than it names.
18. Cases that stay recorded after an undo are never asked for again by a count that's dated before them.

## Other rules
- There is one store, and a product has one shelf.
- A product that's removed and added again is a new shelf. So a count from before the removal is taken, and can ask for cases that are already out. A restock from before it can't be taken back.
- A count that says it's older than the shelf's count or restock is refused even after the server's clock is set back. So once a fast server clock is put right, a shelf that was restocked meanwhile takes only counts with no `at` until that time comes round, or that restock is taken back whole.
- Only a trip reserves a pick. Without one, staff report the cases that they've put out, and it shrinks by that many. So each of these leaves a shelf's record wrong until it's next counted, though an undo can put the last two right:
  - Two people set off with the same pick, or a count shrinks it while they're on their way. A report of more than is left is refused whole, so the rest is still asked for. A refused report makes no count out of date.
  - The shelf is counted after the cases go out, but before they're reported. If they'd fit again they're added again, and a real gap gets no pick.
  - The pack size is changed before the report, which is then taken at the new size.
- A trip's lines show each product's present name and location, so moving a product can reorder them. It stays on the trip even if it leaves the trip's `aisle`.
- A line whose `cases` has fallen to 0 stays on its trip, and rises again if the pick does. Finishing it isn't a restock, so it makes no count out of date.
- An `aisle` that's empty or null is the same as none, and so is a `no_stock`. A SKU may be in `no_stock` twice, and its shelf is marked even if its line was for 0 cases.
- A `no_stock` mark stays through changes to the product. Any accepted count clears it, even one that was made before the mark.
- A line with no cases ends the chance to undo, whoever's trip it was on. If an earlier version finished it, that holds only for `no_stock`, since a line that had fallen to 0 left no trace.
- A shelf that's been counted since its restock has `nothing_to_undo`, because the count replaced the restock's units.
- An undo doesn't bring back a `no_stock` mark that the restock cleared, or a count that was refused because of it. That count can be sent again.
- A restock belongs to a person and not to a session, and can be taken back at any age. Once they've been removed only a manager can do that, even if they're hired again.
- A trip belongs to a person and not to a session, so logging out or resetting a password leaves it open.
- Only a scanner sends counts, and that's all that its key can do. Only a shelf's latest count is kept.
- A count up to 2^63 - 1 is accepted, so a product's barcode that's scanned into the quantity is flagged. A larger one gets 400.
- An `at` of null is the same as none. A count's time is kept to the microsecond, and the server's own times are whole milliseconds.
- A count that's the same as the present one, in its units, time and scanner, changes nothing unless it clears `no_stock`, so screens get no event.
- A flag stays until the shelf is counted again, or it fits after a larger capacity or an undo.
- Changing a product's capacity or pack size works its pick out again from what's on the shelf. If that no longer fits, the shelf is flagged.
- A capacity may be 0, or smaller than a pack. Such a shelf is never picked for.
- A SKU is 1 to 64 ASCII letters, digits, hyphens and underscores, and case matters. A name has up to 200 characters, and a location up to 100. A path of over 4,096 bytes gets 414, and one with a control byte or a %2F gets a 400 that's about the path and not the SKU.
- Locations are sorted as text, so write A02 to have it come before A10.
- An address that can't be mailed can't be invited. A mail that fails later isn't reported to the manager, and the person stays listed as invited.
- An invitation lasts a week. Inviting someone again before they accept sends a new one and ends the old, and so does `POST /forgot` until the week is up.
- An unaccepted invitation counts toward the limit of the manager who last sent it, even after its week is up. A manager who's at or over the limit can still send one of their own again, but can't take over another manager's.
- A reset code lasts an hour, and using it signs that person out everywhere. Nobody is mailed a second reset code within ten minutes of an unused one, and the second ends the first.
- An open `GET /updates` is sent nothing more once its session has ended, by a logout, a reset, a removal or age.
- A manager can remove anyone else, including another manager, without giving a password, but not themselves.
- Only the settings add a manager. They add an address only once, so a restart doesn't bring a removed one back or undo a reset. Nor do they promote someone who's already on the staff.
- Scanners' keys belong to the store. One works until it's revoked, even after the manager who made it has left. The store may have 1,000.
- Removing a manager also removes those whom they were the last to invite and who haven't accepted yet. To keep such an invitation, send it again first. One with no recorded sender, from an earlier version, ends when any manager is removed.
