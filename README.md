# Shelf Gap Restock Lists
An HTTP service that turns a grocery store's shelf counts into the backroom's pick list. Scanners send counts, each count becomes a number of whole cases that fit on the shelf, and the backroom's screen is told at once. It's a JSON API, with no page of its own.

## Running it
    stet build
    MANAGER_EMAIL=boss@example.com MANAGER_PASSWORD='a long password' \
      MAIL_FROM=restock@example.com SMTP=log tmp/main

| Setting | What it is |
|-|-|
| `MANAGER_EMAIL`, `MANAGER_PASSWORD` | A manager to add, which the first start needs. To add another, start with a new address |
| `MAIL_FROM` | The sender of invitations and reset codes |
| `SMTP` | The mail relay, as HOST:PORT. It has to offer TLS, or else invitations get 201 and no mail goes. With `log`, mail is printed instead |
| `SMTP_LOGIN` | user:password@HOST, if the relay needs a login |
| `HOST`, `PORT`, `DATA` | Where it listens and keeps its data: 127.0.0.1, 8080 and data/ by default |
| `HOSTS` | The names that it answers to once it's deployed |

Only the settings add a manager. To promote someone, first remove them with `DELETE /staff/:id`, and then start with their address in `MANAGER_EMAIL` and a password for them in `MANAGER_PASSWORD`. **Don't name a person who is still on the staff.** They won't be promoted, and that address can then never be a manager's.

Log in, and put the reply's `token` in TOKEN. Then add a product and a scanner, and put the scanner's `key` in KEY.

    curl 127.0.0.1:8080/login --json '{"email":"boss@example.com","password":"a long password"}'
    curl 127.0.0.1:8080/products/beans -X PUT --oauth2-bearer $TOKEN --json '{"name":"Baked beans","location":"A01","capacity":30,"pack_size":12}'
    curl 127.0.0.1:8080/scanners --oauth2-bearer $TOKEN --json '{"label":"Scanner 1","password":"a long password"}'

Count the shelf, read the pick list, and report the cases that were put out.

    curl 127.0.0.1:8080/products/beans/counts --oauth2-bearer $KEY --json '{"units":5}'
    curl 127.0.0.1:8080/picks --oauth2-bearer $TOKEN
    curl 127.0.0.1:8080/products/beans/restocks --oauth2-bearer $TOKEN --json '{"cases":2}'

## Routes
| Route | Who | What it does |
|-|-|-|
| `POST /products/:sku/counts` `{units, at}` | scanner | Replaces the shelf's count. `at` is optional. A count that's out of date gets 409 `stale_count` |
| `GET /picks` | staff | The shelves that need a case or more and aren't on a trip, by location |
| `GET /flags` | staff | The shelves that are over capacity, by location |
| `GET /updates` | staff | Server-sent events: `changed` at once, and whenever a shelf or a trip changes. Read the lists again at each. It ends when the session does |
| `POST /products/:sku/restocks` `{cases}` | staff | Takes cases that were put out off the pick. More than the pick gets 409 `no_room` |
| `POST /products/:sku/undo` `{cases}` | whoever recorded it, or a manager | Takes back the shelf's latest restock, or just `cases` of it. The body is optional. If there's none, it's 409 `nothing_to_undo` |
| `POST /trips` `{max_cases, aisle}` | staff | Starts the caller's trip. `aisle` is optional |
| `GET /trips`, `GET /trips/:id` | staff | Every open trip, oldest first, as `{trips}`, or one |
| `POST /trips/:id/finish` `{no_stock}` | its holder | Records the trip's cases as put out, and ends it. `no_stock` is optional |
| `DELETE /trips/:id` | its holder, or a manager | Ends a trip with nothing recorded |
| `GET /products`, `GET /products/:sku` | staff | Every shelf by SKU, or one |
| `PUT /products/:sku` `{name, location, capacity, pack_size}`, `DELETE /products/:sku` | manager | Adds, changes or removes a product. `location` is optional. Saving one with a bad SKU gets 400, which says what a SKU may be |
| `POST /staff` `{email}`, `GET /staff`, `DELETE /staff/:id` | manager | Mails a new hire a code, lists people, or removes one. Their trip is canceled, and a manager's open invitations go with them |
| `POST /scanners` `{label, password}`, `GET /scanners`, `DELETE /scanners/:id` | manager | Makes a scanner's key, which is shown once, lists keys, or revokes one |
| `POST /login` `{email, password}` | anyone | Returns a `token`, which works until `POST /logout` or for 30 days. Each person can have 20, and a further login ends the least recently used |
| `POST /forgot` `{email}` | anyone | Mails a reset code |
| `POST /reset` `{code, password}` | anyone | Sets a password, with the code from an invitation or a reset |
| `GET /healthz` | anyone | Says whether the server is up |

Managers are staff too. A shelf looks like this, and its `count` and `pick` are null until it's first counted:

    {"sku": "beans", "name": "Baked beans", "location": "A01", "capacity": 30, "pack_size": 12,
     "count": {"units": 5, "on_shelf": 5, "at": "2027-01-07T09:00:00Z", "scanner_id": "…"},
     "pick": {"cases": 2, "room_left": 1, "is_flagged": false},
     "trip_id": null, "no_stock": false}

- `on_shelf` is the counted `units` plus what has been put out since. `room_left` is the gap that the pick leaves, because part of a case is held back.
- A list of shelves is `{items, next}`, with 200 to a page. Pass `next` as `?from=` for the following page, and `?limit=` for up to 1,000.
- Each manager may have 1,000 invitations that haven't been accepted. One more gets 409 `too_many_invitations`, and sends no mail. To make room, remove someone who is still `is_invited`.
- Send an `idempotency-key` header with each count, restock and undo, and when you start or finish a trip, so that a retry within a day isn't applied twice. A retry of one that was accepted gets its first answer.

## Trips
A trip is a trolley of picks that nobody else will fetch. Count the beans at 5 again, and start one.

    curl 127.0.0.1:8080/products/beans/counts --oauth2-bearer $KEY --json '{"units":5}'
    curl 127.0.0.1:8080/trips --oauth2-bearer $TOKEN --json '{"max_cases":20,"aisle":"A"}'

    {"id": "…", "staff_id": "…", "started_at": "2027-01-07T09:05:00.000Z",
     "lines": [{"sku": "beans", "name": "Baked beans", "location": "A01", "taken": 2, "cases": 2}]}

Put its `id` in TRIP, and load what each line has `taken`. Read the trip again at each event, put out each line's `cases`, and finish. The shelf then has 29.

    curl 127.0.0.1:8080/trips/$TRIP --oauth2-bearer $TOKEN
    curl 127.0.0.1:8080/trips/$TRIP/finish --oauth2-bearer $TOKEN --json '{}'

**Starting.** `max_cases` is 1 to 200, and `aisle` keeps only the locations that begin with exactly that text. A trip loads the empty shelves' picks first and then the others, each in the pick list's order, until it's full. So only the last that's loaded may be partial. Its lines are shown by location, and then SKU. Someone who has an open trip gets 409 `trip_open`, and if nothing can be loaded it's 409 `nothing_to_pick`.

**On the way.** Its shelves show its `trip_id`, and are left out of `GET /picks`. They're counted and flagged as usual.
- `taken` never changes. `cases` is the lesser of that and the shelf's present pick, so a count can lower it.
- Changing such a product's pack size, or removing it, gets 409 `on_trip`.
- The holder may report one shelf's restock, of up to its line's `cases`, which takes the line off the trip. The trip ends with its last line. Anyone else's report gets 409 `on_trip`.

**Ending.** A finish records each remaining line's `cases` as a restock, and answers with the trip as it was recorded.
- If the backroom didn't have something, finish with `{"no_stock":["beans"]}`. That line records no cases, and its shelf shows `no_stock` true. It stays on the pick list, but new trips pass over it until its next accepted count or restock. A SKU that isn't on the trip gets 400, and nothing changes.
- Trips never lapse, so a manager should cancel one that's been abandoned. Its picks go back on the list.
- Anyone who may not finish or cancel a trip gets 403. One that has ended gets 404.

That has limits:
- **A count that's made during a trip is assumed not to include the trip's cases,** since nobody can tell. If they were already out and would fit again, finishing adds them again, and a real gap gets no pick until the shelf is next counted. To make that less likely, report each shelf as you fill it.
- Cases that were put out before a trip was canceled aren't recorded, so they're asked for again until the shelf is counted.
- A retry of a start gets its first answer, even if the trip has changed or ended since, so read the trip again.

## Undoing a restock
If the wrong shelf was reported, or a trip was finished with cases still on the trolley, take that shelf's restock back. After the trip above, this leaves the beans at 5, with a pick of 2.

    curl 127.0.0.1:8080/products/beans/undo -X POST --oauth2-bearer $TOKEN

The units that the restock added come off `on_shelf`, even if the pack size has changed since, and the answer is the shelf.

**If some of the cases did go out, name just those that didn't.** That works even while the shelf is on someone else's trip, when a new report would get `on_trip`. Sent in place of the undo above, this leaves the beans at 17.

    curl 127.0.0.1:8080/products/beans/undo --oauth2-bearer $TOKEN --json '{"cases":1}'

- No body, `{}` or a null `cases` takes back all of them, and so does naming them all. `cases` below 1, an unknown field or a body that can't be read gets 400, and more cases than were recorded gets 409 `too_many_cases`.
- There's one step of undo. Once any of a restock is taken back, neither the rest nor the one before it can be, though a new one can.
- Any member of staff gets 409 `nothing_to_undo` if the shelf has no restock, **if it's been counted since,** or if its restock was saved by a version without undo. Otherwise, anyone but its recorder or a manager gets 403.
- A line that's finished with no cases, or as `no_stock`, also leaves `nothing_to_undo` until the shelf is restocked again. The earlier restock still makes a late count out of date. Canceling a trip leaves an undo possible.
- A report that's taken back whole no longer makes a late count out of date. An earlier restock still does, and so does one with some of its cases left.
- No trip is reopened, and no line is put back. A shelf that's on a trip stays on it, with the same `taken`, and `no_stock` stays as it is.

That has limits:
- An undo takes back whichever restock is the latest when it arrives. So a manager's can take back one that was reported a moment before, and so can a retry with no `idempotency-key`. A refused undo isn't remembered under its key, so its retry can take back a later restock too.
- Once someone else has restocked the shelf, as by finishing their trip, an earlier mistake can only be put right by a count.
- A restock that was saved before undos could name cases can only be taken back whole. With `cases` it gets 409 `cases_unknown`.
- A retry of a report gets its first answer even after an undo, and records nothing. To report the shelf again, use a new key.

## Counts that arrive late
A scanner that may hold counts back should send `at`, the time at which the shelf was counted, such as `2026-01-05T09:00:00Z` or `2026-01-05T10:00:00+01:00`. One that can't be read, or has no zone, gets 400. The shelf's `count.at` shows it in UTC.
- A count is out of date if its `at` is earlier than the shelf's present count, or than the time at which a restock of that shelf was last reported, leaving out any that were undone whole. It changes nothing, and the shelf should be counted again. An equal time isn't earlier, and neither a count's age nor a change to the product matters.
- A count with no `at` is dated on arrival, and is never out of date. One whose `at` is later than its arrival is treated as having none.

That has limits:
- **It protects only counts that carry their time.** A late one without `at` still asks again for cases that are already out.
- **It trusts the scanner's clock,** and compares it with the server's, so keep both right. A fast scanner's late count can pass for a new one, and a slow scanner's new count can be refused.
- A restock that an earlier version saved has no time, so only the count's time is compared. Once this version has opened the data, an earlier one won't, so back it up first.

## When a manager leaves
Removing a manager ends their sessions and their open invitations. But scanners' keys belong to the store, and go on working. So when a manager leaves, or their account is stolen:
1. Note their `id` in `GET /staff`, and remove them.
2. Replace each key in `GET /scanners` whose `creator` they are, since a copy could still send counts. Make a new key, put it on the scanner, and revoke the old one. A new key forgets the scanner's retries, so let it finish sending first.
3. Look through `GET /staff`, and remove any account that you don't know. They may have accepted an invitation to a second address of their own.

A removal ends their invitations 100 at a time, and removes the manager with the last of them. So if it's cut short, as by a crash, send it again. Data from before the limit may have far more than 1,000, which takes a few seconds for each 100,000.

## What's proved, and what's tested
**Proved of picks and lists,** for every count, capacity and pack size:
- A pick is a whole number of cases, never negative, and the most that fit. So it never takes a shelf past its capacity, and a gap of a pack or more gets at least one case.
- A shelf is flagged exactly when it's over capacity, and then picks nothing.
- A shelf is shown with its stored SKU, name, location and count, and with that pick and flag. Its `room_left` is the gap that the pick leaves.
- The stored pick list has exactly the shelves that a case fits on and that aren't on a trip. The stored flags have exactly those that are over capacity. Reading either out in pages, with nothing missing or extra, is only tested.
- A trip is shown with a line for each of its shelves, and for no other. A line's `cases` are the most that now fit, up to what was `taken`.

**Proved of each action,** given a well-formed request from someone who may use its route:
- **A count** of a known product is accepted unless its `at` is earlier than the shelf's count or last restock. It replaces the count before, and clears `no_stock`. It's dated at its `at` or its arrival, whichever is earlier.
- **A report** is accepted exactly when the shelf has been counted, the cases fit, and any trip that it's on is the caller's and took at least that many. It takes just those cases off the pick, takes the shelf off the trip, and clears `no_stock`. A count that's dated before it is then out of date.
- **An undo** is accepted exactly when the shelf has a restock to take back, the caller recorded it or is a manager, and it's known to have had any `cases` that are named. It takes off just those cases, at the pack size that they were recorded at, or else all that was added. It never goes below what was counted, leaves nothing more to undo, and changes no trip. Straight after a restock, a whole undo leaves the same pick, and the same counts out of date, as before that restock. If some cases stay, a count that's dated before them is still out of date.
- **Saving a product** is refused only if it changes the pack size of a shelf that's on a trip. It leaves the shelf's count, restocks, trip and `no_stock` as they were.
- **A finish** is accepted exactly when it's the holder's, and `no_stock` names only the trip's shelves. It ends the trip, and records each line's `cases` or marks it `no_stock`. It leaves nothing to undo on those shelves but the cases that it recorded. Each line in its reply has the `cases` that were recorded. That the reply leaves no line out is only tested.
- **Canceling a trip** takes its shelves off it, and changes nothing else about them. Someone who's removed from the staff is left with no trip.
- A count, a report, an undo or a saved product changes no other shelf, and a finish or a cancel changes only its trip's.
- A refused count, report, undo or finish changes nothing.

Both lists are about the functions that do the work. It's only tested that each route calls the right one with what it was sent, changes nothing else, and sends back its answer.

**Proved of every route,** including any that's added later:
- A shelf that has been counted never goes back to having no count, unless its product is removed.
- Only a scanner saves a new count, in its own name and dated no later than it arrived. Cases that were put out earlier aren't added to it.
- A count that's dated before its arrival is never earlier than the one that it replaces, or than the shelf's last restock.
- Between counts, only a restock or an undo changes `on_shelf`, and neither changes what was counted.
- A restock only adds whole cases, and doesn't overfill the shelf. It's saved with who recorded it, what it added, and the pack size.
- A shelf keeps the time of its last restock until its product is removed. That time only goes back when all of that restock is undone, to what it was before.
- Only the latest restock since the count is taken back, once at most, and only by whoever recorded it or a manager. That takes off what it added or some of its whole cases, and leaves the shelf's product, trip and `no_stock` alone.
- A shelf is on one trip at most, and only on one that's open. It joins when the trip starts. Until it leaves, its `taken` and its pack size stay the same, and its product isn't removed.
- A trip belongs to whoever started it. Only they restock its shelves, by no more than was taken. That takes the shelf off the trip, so no line is recorded twice.
- Each change to a shelf or a trip raises the counter that `GET /updates` watches.
- No change that records a manager as an invitation's sender leaves them with more than 1,000. That the first 1,000 are sent, that the record has just the open ones, and that a removal ends them all in time, is only tested.
- Only `/login`, `/forgot`, `/reset` and `/healthz` can be used without signing in.

It's also proved that the routes for staff and scanners, and those that change a product, are marked as being for managers. That the server then refuses other staff is only tested.

**Where the proofs stop:**
- They're about the shelf as it's recorded. A late count with no `at`, a wrong clock, a late report or a mistaken undo can make that differ from the real one, as described above and in NOTES.md.
- They don't rule out a server error. A change that's accepted can also fail to be saved, as on a full disk.
- They trust Stet's server library to store the data, and to say who is calling and in what role.
- The rules on every route cover new changes, and don't check what an earlier version saved.

**Checked on every change,** and tested: only a manager changes a product, only staff put cases out, and nobody has two open trips.

**Only tested,** besides what's named above:
- That an out-of-date count is answered with `stale_count`, sends no event, and is still refused after a restart.
- Which status a refused undo gets, how its body is read, and that a restock can still be taken back after a restart.
- That a pick fits the real shelf, however late dated counts arrive, if the clocks are right, restocks are reported at once, and only cases that didn't go out are undone.
- Which picks a new trip loads and how many, the order of trips and their lines, who may cancel one, and that one ends with its last line.
- That someone who's removed while they're starting a trip is left with none.
- The order of the lists.
- That events reach the screen, and stop when its session ends.
- That a scanner's key opens no other route, and that someone who has left or a revoked scanner stays out, even in the middle of a request or after a restart. A manager's open invitations end when they leave, but the keys that they made don't.
- Invitations, resets and sessions, and when each ends.
- That no reply tells an outsider whether an address has an account. How long a reply takes isn't compared.
- That a key, a token, a code or a password isn't logged, even from a request that's refused for having it in the wrong place. With `SMTP=log`, codes are.
- That acknowledged counts, restocks, undos and trips survive crashes, races and retries, and that a crash never leaves a finish half saved.
- The built server with 50,000 products, trips of 200 lines, and 2,000 undos, and with a manager who tries to send 100,000 invitations.
