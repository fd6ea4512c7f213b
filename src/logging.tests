// Tests of what the log has to say, and of what it mustn't.
import server/scenarios { Reply, anonymous, checkpoint, wait }
import ./scenes {
  add_scanner, finish_trip, hire, id_of, invitation_for, open_store, put_out, save_product,
  send_count, start_trip, try_login, undo, with_server,
}

// The places where a client can put text of its own, each marked with a $.
const requests: List<(Text, Text, Text)> = [
  ("POST", "/login", `{"email":"$","password":"$"}`),
  ("POST", "/forgot", `{"email":"$"}`),
  ("POST", "/reset", `{"code":"x$","password":"$"}`),
  ("POST", "/staff", `{"email":"$"}`),
  ("DELETE", "/staff/$", ""),
  ("POST", "/scanners", `{"label":"spare","password":"$"}`),
  ("DELETE", "/scanners/$", ""),
  ("GET", "/products/$", ""),
  ("PUT", "/products/$", `{"$":"$"}`),
  ("DELETE", "/products/$", ""),
  ("POST", "/products/$/counts", `{"units":5}`),
  ("POST", "/products/beans/counts", `{"units":5,"at":"$"}`),
  ("POST", "/products/$/restocks", `{"cases":1}`),
  ("POST", "/products/$/undo", ""),
  ("POST", "/products/beans/undo", `{"cases":"$","$":1}`),
  ("GET", "/picks?from=$&limit=$", ""),
  ("POST", "/trips", `{"max_cases":1,"aisle":"$"}`),
  ("GET", "/trips/$", ""),
  ("DELETE", "/trips/$", ""),
  ("POST", "/trips/$/finish", `{}`),
  ("POST", "/trips/unknown/finish", `{"no_stock":["$"]}`),
  ("POST", "/$", ""),
]

type Credential = key | token | code | password

test "a credential that's sent in the wrong place isn't logged" with scenarios {
  credential = each(Credential.all)
  with_server(() => {
    store = open_store()
    secret: Text = match credential {
      :key => add_scanner(store.boss, "spare").text_at("key")
      :token => try_login("boss", "boss password").text_at("token")
      :code => invitation_for(store.boss, "bo")
      :password => "open-sesame"
    }

    clients = [store.boss, hire(store.boss, "ann"), store.scanner, anonymous()]
    since = checkpoint()
    for client in clients {
      for (method, path, body) in requests {
        _ = client.call(method, path.replace("$", secret), body.replace("$", secret))
      }
    }

    wait(5s)  // Refusals are logged a little later.
    expect since.places_reached(secret).is_empty()
  })
}

test "the log says what each write was for" with scenarios {
  with_server(() => {
    store = open_store()
    ann = hire(store.boss, "ann")
    (ann_id, scanner_id) = (id_of("ann"), store.boss.get("/scanners").text_at("scanners.0.id"))
    expect_logged("peas", () => save_product(store.boss, "peas", 30, 12))
    expect_logged("peas", () => send_count(store.scanner, "peas", 5))
    expect_logged("peas", () => put_out(ann, "peas", 1))
    expect_logged("peas", () => undo(ann, "peas"))
    expect_logged(ann_id, () => start_trip(ann, 1))
    canceled = ann.get("/trips").text_at("trips.0.id")
    expect_logged(canceled, () => ann.delete("/trips/{canceled}"))
    finished = start_trip(ann, 1)
    expect_logged(finished.text_at("id"), () => finish_trip(ann, finished))
    expect_logged("peas", () => store.boss.delete("/products/peas"))
    expect_logged(ann_id, () => store.boss.delete("/staff/{ann_id}"))
    expect_logged(scanner_id, () => store.boss.delete("/scanners/{scanner_id}"))
  })
}

fn expect_logged(subject: Str, write: fn() -> Reply) {
  since = checkpoint()
  expect write().status() < 300
  wait(1s)
  expect since.was_logged(subject)
}
