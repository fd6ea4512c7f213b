import server/scenarios { checkpoint, count_writes_containing }
import ./scenes { add_scanner, hire, scanner_with, signed_in, with_server }

test "a manager adds, lists and revokes a scanner, whose key is only shown once" with scenarios {
  with_server(() => {
    boss = signed_in("boss")
    added = add_scanner(boss, "aisles")
    expect added.status() == 201
    listed = boss.get("/scanners")
    expect listed.text_at("scanners.0.label") == "aisles"
    expect not listed.contains(added.text_at("key"))
    expect count_writes_containing(added.text_at("key")) == 0

    expect boss.delete("/scanners/{added.text_at("id")}").status() == 204
    expect boss.delete("/scanners/{added.text_at("id")}").status() == 404
    expect boss.get("/scanners").int_at("scanners.size") == 0
  })
}

test "only a manager who knows their password makes a key" with scenarios {
  with_server(() => {
    boss = signed_in("boss")
    (ann, scanner) = (hire(boss, "ann"), scanner_with(add_scanner(boss, "aisles")))
    body = `{"label":"mine","password":"ann password"}`
    expect boss.post("/scanners", body).status() == 403
    expect ann.post("/scanners", body).status() == 403
    expect scanner.post("/scanners", body).status() == 401
    expect boss.get("/scanners").int_at("scanners.size") == 1
  })
}

test "a key that's given in place of its id isn't written to the log" with scenarios {
  with_server(() => {
    boss = signed_in("boss")
    key = add_scanner(boss, "aisles").text_at("key")
    since = checkpoint()
    expect boss.delete("/scanners/{key}").status() == 404
    expect since.places_reached(key).is_empty()
  })
}
