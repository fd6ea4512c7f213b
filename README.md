# Shelf Gap Restock Lists
This service turns a grocery store's shelf counts into the backroom's pick list. Staff count what's left on each shelf with a handheld scanner. The service works out how many whole cases fit in the gap, and tells the backroom's screen at once. It's a JSON API over HTTP, with no page of its own.

## From a count to cases on the shelf
Build the server, and start it with its first manager.

    stet build
    MANAGER_EMAIL=boss@example.com MANAGER_PASSWORD='a long password' \
      MAIL_FROM=restock@example.com SMTP=log tmp/main

In a second terminal, log in, add a product and make a scanner's key. The first line defines a helper that reads one field of a reply.

    field() { sed -E "s/.*\"$1\":\"([^\"]*)\".*/\1/"; }
    URL=127.0.0.1:8080
    TOKEN=$(curl -s $URL/login --json '{"email":"boss@example.com","password":"a long password"}' | field token)
    curl $URL/products/beans -X PUT --oauth2-bearer $TOKEN --json '{"name":"Baked beans","location":"A01","capacity":30,"pack_size":12}'
    KEY=$(curl -s $URL/scanners --oauth2-bearer $TOKEN --json '{"label":"Scanner 1","password":"a long password"}' | field key)

The scanner counts 5 tins, and the backroom reads its pick list.

    curl $URL/products/beans/counts --oauth2-bearer $KEY --json '{"units":5}'
    curl $URL/picks --oauth2-bearer $TOKEN

The list has this shelf. Two cases of 12 fit, and `room_left` is the gap that they leave.

    {"sku": "beans", "name": "Baked beans", "location": "A01", "capacity": 30, "pack_size": 12,
     "count": {"units": 5, "on_shelf": 5, "at": "2027-01-07T09:00:00.000Z", "scanner_id": "…"},
     "pick": {"cases": 2, "room_left": 1, "is_flagged": false},
     "trip_id": null, "no_stock": false}

Start a trip, so that nobody else fetches those cases. Put them on the shelf, and then finish the trip.

    TRIP=$(curl -s $URL/trips --oauth2-bearer $TOKEN --json '{"max_cases":20}' | field id)
    curl $URL/trips/$TRIP/finish --oauth2-bearer $TOKEN --json '{}'
    curl $URL/products/beans --oauth2-bearer $TOKEN

The shelf's `on_shelf` is now 29, which is the 5 that were counted plus the 24 that were put out. Its pick is 0 cases.

## Settings
| Setting | What it is |
|-|-|
| `MANAGER_EMAIL`, `MANAGER_PASSWORD` | A manager to add, which the first start needs |
| `MAIL_FROM` | The sender of invitations and reset codes |
| `SMTP` | The mail relay, as HOST:PORT. It has to offer TLS, or else invitations get 201 and no mail goes. With `log`, mail is printed instead |
| `SMTP_LOGIN` | user:password@HOST, if the relay needs a login |
| `HOST`, `PORT`, `DATA` | Where it listens and keeps its data, which by default are 127.0.0.1, 8080 and data/ |
| `HOSTS` | The names that it answers to once it's deployed |

## Routes
| Route | Who | What it does |
|-|-|-|
| `POST /products/:sku/counts` `{units, at?}` | scanner | Replaces the shelf's count |
| `GET /picks` | staff | Lists the shelves that need a case and aren't on a trip, by location |
| `GET /flags` | staff | Lists the shelves that are over capacity, by location |
| `GET /updates` | staff | Sends the server-sent event `changed` at once, and whenever a shelf or a trip changes, until the session ends. Read the lists again at each |
| `POST /products/:sku/restocks` `{cases}` | staff | Reports cases that were put out. More than the pick gets 409 `no_room` |
| `POST /products/:sku/undo` `{cases?}` | whoever recorded it, or a manager | Takes back the shelf's latest restock |
| `POST /trips` `{max_cases, aisle?}` | staff | Starts the caller's trip |
| `GET /trips`, `GET /trips/:id` | staff | Shows every open trip, oldest first, as `{trips}`, or just one |
| `POST /trips/:id/finish` `{no_stock?}` | its holder | Records the trip's cases as put out, and ends it |
| `DELETE /trips/:id` | its holder, or a manager | Cancels a trip, and puts its picks back on the list |
| `GET /products`, `GET /products/:sku` | staff | Shows every shelf by SKU, or just one |
| `PUT /products/:sku` `{name, location?, capacity, pack_size}`, `DELETE /products/:sku` | manager | Adds, changes or removes a product. Saving one with a bad SKU gets 400, which says what a SKU may be |
| `POST /staff` `{email}`, `GET /staff`, `DELETE /staff/:id` | manager | Mails a new hire a code, lists people, or removes one |
| `POST /scanners` `{label, password}`, `GET /scanners`, `DELETE /scanners/:id` | manager | Makes a scanner's key, lists keys, or revokes one. `password` is the manager's, and the key is shown once |
| `POST /login` `{email, password}` | anyone | Returns a `token` for 30 days. Each person can have 20, and a further login ends the least recently used |
| `POST /logout` | staff | Ends the caller's token |
| `POST /forgot` `{email}` | anyone | Mails a reset code |
| `POST /reset` `{code, password}` | anyone | Sets a password, with the code from an invitation or a reset |
| `GET /healthz` | anyone | Says whether the server is up |

- A field that's marked `?` is optional. Managers are staff too, and staff who may not do something get 403.
- A count, a report, an undo and a saved product are answered with the shelf. Its `count` and `pick` are null until it's first counted.
- A list of shelves is `{items, next}`, with 200 to a page. Pass `next` as `?from=` for the following page, and `?limit=` for 1 to 1,000.
- Send an `idempotency-key` header with each count, report and undo, and when you start or finish a trip. For a day, a retry of one that was accepted then gets its first answer and changes nothing, even if the trip has ended or the report has been undone since. So use a new key for each new action.

NOTES.md has the finer rules.

### Counts that arrive late
A scanner that may hold counts back should send `at`, the time at which the shelf was counted, with a zone, as in `2026-01-05T10:00:00+01:00`. A time that can't be read gets 400.

If `at` is earlier than the shelf's present count or its last restock, the count is out of date. It gets 409 `stale_count`, and the shelf should be counted again. An equal time isn't earlier, and a restock that was undone whole is left out.

A count with no `at` is dated on arrival and is never out of date, so a late one can ask again for cases that are already out. An `at` in the future is taken as the time of arrival. Keep the clocks right too, since a fast scanner's late count can pass for a new one, and a slow scanner's new count can be refused.

### Trips
A trip is a trolley of picks that nobody else will fetch. Its shelves show its `trip_id`, and it looks like this:

    {"id": "…", "staff_id": "…", "started_at": "2027-01-07T09:05:00.000Z",
     "lines": [{"sku": "beans", "name": "Baked beans", "location": "A01", "taken": 2, "cases": 2}]}

**Starting.** `max_cases` is 1 to 200, and `aisle` keeps only the locations that begin with exactly that text. A trip loads the empty shelves' picks first and then the others, each in the pick list's order, until it's full. Its lines are shown by location, and then SKU. Someone who has an open trip gets 409 `trip_open`, and if nothing can be loaded it's 409 `nothing_to_pick`.

**On the way.** Load what each line has `taken`, and put out its `cases`, which is the lesser of that and the shelf's present pick. A count can change `cases`, so read the trip again at each event.
- The holder may report one shelf's restock, of up to its line's `cases`, which takes that line off the trip. The trip ends with its last line.
- Anyone else's report gets 409 `on_trip`, and so does changing the product's pack size or removing it.
- A count during a trip is assumed not to include the trip's cases. If they were already out, a finish may add them again and hide a gap until the next count. So it's best to report each shelf as you fill it.

**Ending.** A finish answers with the trip as it was recorded. A trip that has ended gets 404.
- If the backroom didn't have something, finish with `{"no_stock":["beans"]}`. That line records no cases, and its shelf shows `no_stock` true. It stays on the pick list, but new trips pass over it until its next count or restock. A SKU that isn't on the trip gets 400.
- Trips never lapse, so a manager should cancel one that's been abandoned. A cancel records nothing, so any cases that were put out unreported are asked for again until the shelf is counted.

### Undoing a restock
If the wrong shelf was reported, or a trip was finished with cases still on the trolley, take that shelf's restock back. If some of the cases did go out, name just those that didn't. After the example above, this leaves the beans at 17.

    curl $URL/products/beans/undo --oauth2-bearer $TOKEN --json '{"cases":1}'

- With no body, or a missing or null `cases`, all of them are taken back. They come off at the pack size that they were recorded at.
- More cases than were recorded gets 409 `too_many_cases`. Fewer than 1, an unknown field or a body that can't be read gets 400.
- There's one step of undo. It's 409 `nothing_to_undo` if the shelf has no restock, or if any of the latest has been taken back. The same goes once the shelf has been counted again, or a trip has been finished with no cases for it.
- An undo works while the shelf is on anyone's trip. It changes no trip and no `no_stock` mark.
- An undo takes back whichever restock is the latest when it arrives, and an earlier mistake can only be put right by a count. A refused undo isn't remembered under its `idempotency-key`, so its retry can take back a later restock, as can any retry with no key.

### Staff and managers
Each manager may have 1,000 invitations that haven't been accepted, and one more gets 409 `too_many_invitations`. To make room, remove someone who is still `is_invited`.

Only the settings add a manager, so to add another, start the server with a new address. To promote someone, remove them first, and then start it with their address and a password for them. **Don't name a person who is still on the staff.** They won't be promoted, and that address can then never be a manager's.

Removing someone ends their sessions, their trip and their open invitations. Those end 100 at a time, with the person last, so if a removal is cut short, send it again. Scanners' keys belong to the store, and go on working. So when a manager leaves, or their account is stolen:
1. Note their `id` in `GET /staff`, and remove them.
2. Replace each key in `GET /scanners` whose `creator` they are, since a copy could still send counts. A scanner's new key forgets its retries, so let it finish sending first. Then give it the new key, and revoke the old one.
3. Remove any account in `GET /staff` that you don't know, since they may have invited a second address of their own.

## Upgrading
Back up the data first. This version opens an earlier version's data, but that version may then be unable to open it again. Some of what it saved is treated differently:
- A restock from before counts carried `at` has no time, so it makes no count out of date.
- A restock from before undo has `nothing_to_undo`. One from before undos could name cases can only be taken back whole, and with `cases` it gets 409 `cases_unknown`.
- A line that was finished with no cases ends the chance to undo only if it was marked `no_stock`.
- An invitation with no recorded sender ends when any manager is removed.
- A manager may have far more than 1,000 invitations. Removing them takes a few seconds for each 100,000.

## What's proved, and what's only tested
`stet prove --thorough` checks the proofs, and `stet test --thorough --scripts` runs the tests.

**These are proved of the functions that do the work,** for every input:
- A pick is the most whole cases that fit, and is never negative. A shelf is flagged exactly when it's over capacity, and then picks nothing.
- The stored pick list and flags have exactly the right shelves. A shelf is shown with what's stored and with its pick, and a trip with just its own lines and the cases that now fit.
- A scanner's count of a known product is accepted unless it's out of date, and replaces the one before.
- A report is accepted exactly when its cases fit, and any trip that the shelf is on is the caller's and took that many. Just those cases come off the pick.
- A restock's recorder or a manager can undo it while it's there to take back. Just the named cases come off, or all of them, and never what was counted.
- A trip's holder can finish it unless `no_stock` names a shelf that isn't on it. Each line's `cases` are recorded, or it's marked `no_stock`.
- Saving a product is refused only for a new pack size on a trip, and keeps the shelf's count.
- None of those five changes any other shelf, and a refused count, report, undo or finish changes nothing.
- A cancel only takes a trip's shelves off it, and someone who's removed is left with no trip.

**These are proved of every route,** including any that's added later:
- Only a scanner saves a count, in its own name and dated no later than it arrived. One that's dated before its arrival is never earlier than the shelf's count or last restock. A shelf only loses its count with its product.
- Between counts, only a restock or an undo changes `on_shelf`. A restock adds whole cases, never overfills the shelf, and has its time kept unless it's undone whole.
- Only the latest restock is taken back, once at most, by no more than it added, and only by whoever recorded it or a manager.
- A shelf is on one open trip at most, and keeps its pack size and `taken` while it's there. Only the trip's holder records its cases, once, and no more than were taken.
- Each change to a shelf or a trip raises the counter that `GET /updates` watches.
- No manager is recorded as the sender of an invitation past their 1,000.
- Only `/login`, `/forgot`, `/reset` and `/healthz` can be used without signing in. Today's routes for staff and scanners, and those that change a product, are marked as being for managers.

The proofs are about the shelf as it's recorded, which a wrong clock or a mistaken report can make differ from the real one. They don't rule out a server error or a failed save, and they don't check what an earlier version saved. They trust Stet's server library to store the data and to say who is calling.

**Three rules are checked on every change,** and tested: only a manager changes a product, only staff put cases out, and nobody has two open trips.

**Everything else is only tested.** That includes:
- Each route calls the right function, refuses the wrong callers, and answers with the right status and code. A finish's reply leaves no line out.
- The lists come in order, in pages that miss nothing, and events reach the screen until its session ends.
- A new trip loads the right picks, only the right people cancel it, and it ends with its last line.
- A pick fits the real shelf however late dated counts arrive, if the clocks are right, restocks are reported at once, and only cases that didn't go out are undone.
- What was acknowledged survives crashes, races and retries, and a finish is never half saved.
- Invitations, resets and sessions end when they should, and the record of senders has just the open invitations. A leaver or a revoked scanner stays out, even in the middle of a request.
- No reply tells an outsider whether an address has an account, though how long a reply takes isn't compared. No key, token, code or password is logged, except for codes with `SMTP=log`.
- The built server copes with 50,000 products, trips of 200 lines, 2,000 undos, and removing a manager who tried to send 100,000 invitations.
