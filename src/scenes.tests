// Steps for the tests that run the real server on a simulated network, disk and clock.
import json
import server/scenarios {
  OpenStream, Reply, TestClient, anonymous, as_user, becomes_true, checkpoint, consistently, kill,
  last_as_reply, mail_relay_address, power_loss, start,
}
import ./main

// ## The server

pub fn server_settings() -> List<Text> {
  [
    "MANAGER_EMAIL=boss@example.com",
    "MANAGER_PASSWORD=boss password",
    "MAIL_FROM=restock@example.com",
    "SMTP={mail_relay_address("smtp")}",
  ]
}

pub fn with_server(scene: fn()) { scenarios.run(main.main, settings: server_settings(), scene) }

// Cuts the power, which loses whatever wasn't synced, and starts the server again.
pub fn restart() {
  power_loss()
  start([])
}

pub fn restart_with_manager(name: Str) {
  kill()
  start(["MANAGER_EMAIL={name}@example.com", "MANAGER_PASSWORD={name} password"])
}

// The time on the server's clock.
pub fn now() -> Moment { Moment.from_ms(checkpoint().at) }

// ## Any request

pub fn keyed(client: TestClient, key: Str) -> TestClient {
  client.with_header("idempotency-key", key)
}

pub fn is_conflict(reply: Reply, code: Str) -> Bool {
  reply.status() == 409 and reply.text_at("error") == code
}

// ## Staff and scanners

pub fn try_login(name: Str, password: Str) -> Reply {
  body = json.object().put("email", "{name}@example.com").put("password", password)
  anonymous().post("/login", body.finish())
}

pub fn signed_in(name: Str) -> TestClient {
  as_user(name).with_login(try_login(name, "{name} password"))
}

pub fn id_of(name: Str) -> Text { try_login(name, "{name} password").text_at("id") }

pub fn address_of(name: Str) -> Text { json.object().put("email", "{name}@example.com").finish() }

// Takes a step, and returns the code in the mail that it sends to this person.
pub fn code_mailed_to(name: Str, step: fn()) -> Text {
  since = checkpoint()
  step()
  expect becomes_true(20s, () => not since.outgoing_calls("MAIL {name}@example.com").is_empty())
  mail = last_as_reply(since.outgoing_calls("MAIL {name}@example.com")).body
  (mail.cut_text("Code:").1 else panic("the mail has no code")).trim()
}

// Asks for a code for this person, and sees that none is sent.
pub fn expect_no_mail_for(name: Str) {
  since = checkpoint()
  expect anonymous().post("/forgot", address_of(name)).status() == 202
  expect consistently(20s, () => since.outgoing_calls("MAIL").is_empty())
}

pub fn invitation_for(manager: TestClient, name: Str) -> Text {
  code_mailed_to(name, () => {
    expect manager.post("/staff", address_of(name)).status() == 201
  })
}

pub fn forget_password(name: Str) -> Text {
  code_mailed_to(name, () => {
    expect anonymous().post("/forgot", address_of(name)).status() == 202
  })
}

pub fn use_code(code: Str, password: Str) -> Reply {
  anonymous().post("/reset", json.object().put("code", code).put("password", password).finish())
}

pub fn hire(manager: TestClient, name: Str) -> TestClient {
  expect use_code(invitation_for(manager, name), "{name} password").status() == 204
  signed_in(name)
}

pub fn invite_many(manager: TestClient, count: Int) {
  for i in 0..count {
    expect manager.post("/staff", address_of("n{i}")).status() == 201
  }
}

pub fn is_over_limit(manager: TestClient, name: Str) -> Bool {
  is_conflict(manager.post("/staff", address_of(name)), "too_many_invitations")
}

// Adds a second manager, who removes the first.
pub fn replace_boss() -> TestClient {
  restart_with_manager("heir")
  heir = signed_in("heir")
  expect heir.delete("/staff/{id_of("boss")}").status() == 204
  heir
}

pub fn add_scanner(boss: TestClient, label: Str) -> Reply {
  boss.post(
    "/scanners",
    json.object().put("label", label).put("password", "boss password").finish(),
  )
}

pub fn scanner_with(added: Reply) -> TestClient {
  as_user(added.text_at("label")).with_header("authorization", "Bearer {added.text_at("key")}")
}

// ## Shelves

pub fn save_product(
  manager: TestClient,
  sku: Str,
  capacity: Int,
  pack_size: Int,
  location: Str = "",
) -> Reply {
  body = json.object()
    .put("name", "Tinned {sku}")
    .put("location", location)
    .put("capacity", capacity)
    .put("pack_size", pack_size)
  manager.put("/products/{sku}", body.finish())
}

pub fn send_count(scanner: TestClient, sku: Str, units: Int) -> Reply {
  scanner.post("/products/{sku}/counts", json.object().put("units", units).finish())
}

// `at` is sent just as it's written, so it needn't be a real time.
pub fn send_count_at(scanner: TestClient, sku: Str, units: Int, at: Str) -> Reply {
  scanner.post("/products/{sku}/counts", json.object().put("units", units).put("at", at).finish())
}

pub fn send_dated_count(scanner: TestClient, sku: Str, units: Int, at: Moment) -> Reply {
  send_count_at(scanner, sku, units, "{at}")
}

pub fn put_out(client: TestClient, sku: Str, cases: Int) -> Reply {
  client.post("/products/{sku}/restocks", json.object().put("cases", cases).finish())
}

pub fn undo(client: TestClient, sku: Str, cases: Int? = none) -> Reply {
  body: Text = if cases is some(count) { json.object().put("cases", count).finish() } else { "" }
  client.post("/products/{sku}/undo", body)
}

// The `on_shelf` and the pick's cases in a reply, which has to be a 200.
pub fn level_and_pick(reply: Reply) -> (Int, Int) {
  expect reply.status() == 200
  (reply.int_at("count.on_shelf"), reply.int_at("pick.cases"))
}

// One page of a list, as in "beans:2 peas:1", with each shelf's number of cases.
pub fn listed(client: TestClient, path: Str) -> Text {
  page = client.get(path)
  var lines = List<Text>()
  for i in 0..page.int_at("items.size") {
    lines.push("{page.text_at("items.{i}.sku")}:{page.int_at("items.{i}.pick.cases")}")
  }

  lines.join(" ")
}

pub fn hears_of_change(screen: OpenStream) -> Bool {
  screen.read_for(2s).map(event => event.header("event")) == ["changed"]
}

// ## Trips

pub fn start_trip(client: TestClient, max_cases: Int, aisle: Str? = none) -> Reply {
  var body = json.object().put("max_cases", max_cases)
  if aisle is some(text) { body = body.put("aisle", text) }
  client.post("/trips", body.finish())
}

pub fn finish_trip(client: TestClient, trip: Reply, no_stock: List<Text> = []) -> Reply {
  var body = json.object()
  if not no_stock.is_empty() { body = body.put("no_stock", no_stock) }
  client.post("/trips/{trip.text_at("id")}/finish", body.finish())
}

pub fn path_of(trip: Reply) -> Text { "/trips/{trip.text_at("id")}" }

// A trip's lines, as in "beans:1/2", which is one case to put out, of two that were taken.
pub fn lines_in(trip: Reply, path: Str = "lines") -> Text {
  var lines = List<Text>()
  for i in 0..trip.int_at("{path}.size") {
    (cases, taken) = (trip.int_at("{path}.{i}.cases"), trip.int_at("{path}.{i}.taken"))
    lines.push("{trip.text_at("{path}.{i}.sku")}:{cases}/{taken}")
  }

  lines.join(" ")
}

// ## Stores to start from

pub type Store { pub boss: TestClient, pub scanner: TestClient }

// A store with one scanner, and a shelf for 30 tins of beans, which come in cases of 12.
pub fn open_store() -> Store {
  boss = signed_in("boss")
  expect save_product(boss, "beans", 30, 12).status() == 201
  Store { boss, scanner: scanner_with(add_scanner(boss, "aisles")) }
}

pub type Shift {
  pub boss: TestClient,
  pub scanner: TestClient,
  pub ann: TestClient,
  pub bob: TestClient,
}

// Three shelves were counted an hour ago. Their picks are 2 of beans, 3 of soup and 2 of rice.
pub fn on_shift(scene: fn(Shift)) {
  with_server(() => {
    store = open_store()
    for (sku, location, capacity, pack_size, units) in [
      ("beans", "A01", 30, 12, 5),
      ("soup", "A02", 24, 6, 3),
      ("rice", "B01", 20, 10, 0),
    ] {
      _ = save_product(store.boss, sku, capacity, pack_size, location)
      expect send_dated_count(store.scanner, sku, units, now() - 1h).status() == 200
    }

    (ann, bob) = (hire(store.boss, "ann"), hire(store.boss, "bob"))
    scene(Shift { boss: store.boss, scanner: store.scanner, ann, bob })
  })
}

pub const first_picks = "beans:2 soup:3 rice:2"

// What's recorded as being on the shelves of beans, soup and rice.
pub fn Shift.levels(self) -> List<Int> {
  ["beans", "soup", "rice"].map(sku => @boss.get("/products/{sku}").int_at("count.on_shelf"))
}
