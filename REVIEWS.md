# Reviews

## 2027-01-07, of 087392e (after undo was added)
**No bug found.** All of this was tried on the built server:
- 25,000 random steps against a separate model of the tickets: counts with old and future times, reports, undos, trips, edits, removals and keyed retries, with 98 restarts and 27 rehires. Locations had NULs, accents and emoji, and each list was read in small pages after every request.
- The edges: numbers up to 2^63 - 1, 19 spellings of `at`, odd JSON, SKUs and cursors, and keyed retries of 200-line trips with the longest names.
- Strangers and scanners' keys on staff routes, 500 races of undos with a report, two managers removing each other, and 400 reconnects of a screen.
- 50,000 products, with a kill in the middle of 8,000 reports and undos, and then retries. Nothing was lost or done twice.
- Data from before undo, and data behind a link, which both open. A second server on the same data, and a file cut short, are both refused at the start.
- Mail through a local relay with STARTTLS. A refused, a deferred and a hanging recipient didn't hold up the other 35 mails.

Not tried: a full disk, a change to the server's clock, and the expiry of codes, sessions and idempotency keys.

### For the owner to decide
These follow the tickets or the notes, but could hurt. In each, soup has a capacity of 24, a pack of 6 and a count of 3.
1. **Undoing a line that recorded no cases takes back an earlier, real restock.** Ann puts out 1 case and reports it. She starts a trip, finishes with soup as `no_stock` by mistake, and undoes soup. She gets 200, the mark stays, and `on_shelf` falls from 9 to 3. The pick is 3 cases, which would make 27. The same happens if the line's `cases` had fallen to 0. NOTES.md has this, but README.md doesn't warn of it. Should it be `nothing_to_undo`?
2. **A report that was partly right can't be corrected while someone else has the shelf on a trip.** Ann reports 2 cases but put out 1, and Bob's trip takes the third. She undoes, and reports the 1 again as README.md says, but gets 409 `on_trip`. Once Bob finishes, the record has 9 and the real shelf 15, so the pick of 2 would make 27. She can report it then, if she remembers.
3. **A retry of a refused undo can take back someone else's restock, even with an `idempotency-key`.** A manager's undo gets `nothing_to_undo`, and the reply is lost. Bob reports 3 cases. The retry, with the same key, gets 200 and asks for Bob's 3 again. README.md warns only of a retry with no key. Should an undo say which restock it means?
4. **A report that's sent again with its old key after an undo looks as if it worked.** It gets 200 with `on_shelf` 9, while the shelf stays at 3. README.md says so.
5. **A count ends the chance to undo** (the open question in NOTES.md). I found no harm in that, since the count replaces the mistaken units.

The owner's tickets have already accepted the following, and each behaves as written:
- Cases that are out are asked for again after a late count with no `at` or a fast clock, a canceled trip, or a product that's removed and added again.
- The record is wrong after a count between putting cases out and reporting them, or a new pack size before the report.
- A removed manager's scanner keys still work, and naming a member of staff in `MANAGER_EMAIL` bars that address from being a manager's.

### Slips in the documents, left as they are
- NOTES.md says that a flag stays until the shelf is counted or its capacity is raised. An undo can clear one too, as the ticket implies and a test expects: report 2 cases of 12 on a count of 5, lower the capacity from 30 to 20, and undo.
- README.md doesn't say that the relay has to offer TLS. With one that doesn't, invitations get 201 and no mail goes, and only the log says why.
- "An older count never replaces a newer one" holds to the millisecond. A count that's dated within the millisecond of its arrival is rounded down, so one that's a fraction older can replace it. No real shelf is counted that fast.

## 2027-01-07, of f19e92d (a second look, where the review above didn't go)
**One bug found.** It takes a hostile manager or a stolen manager's session. I found none in counts, picks, trips or undo.

### Bug: a manager who sends enough invitations can't be removed
- **Input.** Start with boss@example.com as a manager, and start again with mal@example.com. As Mal, send `POST /staff` for each of n0@example.com to n99999@example.com. All get 201, which takes about 50 s over 8 connections. No mail has to arrive, and the relay may be down. Then, as the boss, send `DELETE /staff/:id` for Mal.
- **The right answer** is 204, and then 401 for Mal's token and login. NOTES.md says that a manager can remove any other, and its rule 7 that someone who has left can't get in. Removal is also README.md's answer to a stolen account, so the thief mustn't be able to prevent it.
- **What it did.** It answered 422 `over_cpu` after about a second, and saved nothing. Each retry got the same, and so did a third manager after a restart. Mal then logged in, saved a product, made a scanner's key and removed the boss.
- **The size** depends on the machine and its load. Here removal worked with 40,000 open invitations, failed with 60,000 in one run, worked with 70,000 in another, and always failed from 80,000. Removing invitees one at a time got Mal out after 30,000 requests, but only with Mal idle, and nothing stops Mal from inviting more.

### Tried, and found right
On the built server:
- Writes that fail for lack of room, by a limit on file size. Each got 507 and changed nothing, and a keyed retry was then applied once.
- Data from the first version (742fe8d) and from before trips (253ee0b), with 3,000 products, after a kill and after a clean stop. Lists, sessions, keys, codes and retries carried over, and trips loaded every old pick.
- 40 s of 8 people's trips, cancels and reports, with 60 screens that read and 20 that didn't. Every case added up. Also one key sent 6 times at once, a retry after a logout or a reset, and one person's 100,000 keys.
- Paging while the shelves at the page's edge were restocked or removed.
- `SMTP_LOGIN` with odd passwords, a wrong login that's then mended, 27 odd addresses, and a promotion that's first tried with a bad password.
- Telling who has an account from `/forgot` or `/login` by their timing or on a full disk, or from `/forgot` by a reused key. None gave it away.

On a simulated clock: 800 days with an open trip and a restock to undo, an idempotency key through its whole day with power cuts, and the clock set back 5 hours, or forward a year and back.

Not tried: backups, running out of memory, and running behind a proxy.

### For the owner to decide
1. **Replacing a scanner's key forgets its retries.** Soup has a capacity of 24 and a pack of 6. A scanner counts 3, with an `idempotency-key` and no `at`, and the reply is lost. Staff put out 3 cases. The scanner gets a new key, as README.md advises when a manager leaves, and retries. The count is taken again, and the 3 cases are asked for again. Should README.md say to let a scanner finish sending first?
2. **An invitation can be kept open for ever without a manager.** Each `POST /forgot` gives it a whole new week, so one that was renewed every 6 days still worked after 60. NOTES.md's "until the week is up" could be read as the first week.
3. **A fast server clock also blocks shelves that were only counted.** With the clock a year ahead, count soup with no `at`, and put the clock right. A correctly dated count then gets `stale_count`. NOTES.md warns only of shelves that were restocked meanwhile.
4. **An invitation outlasts a manager who was removed by the first version.** Its code still works after the upgrade. That only matters if that version was ever used.
