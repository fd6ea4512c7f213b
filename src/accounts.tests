import server/scenarios { anonymous, checkpoint, consistently, day, wait }
import ./scenes {
  address_of, use_code, forget_password, hire, open_store, send_count, signed_in, try_login,
  with_server,
}

test "a forgotten password is replaced once, which ends the old sessions" with scenarios {
  with_server(() => {
    ann = hire(signed_in("boss"), "ann")
    code = forget_password("ann")
    expect use_code("x{code}", "a thief's password").status() == 403
    expect use_code(code, "short").status() == 400
    expect use_code(code, "a newer password").status() == 204
    expect use_code(code, "a thief's password").status() == 403

    expect ann.post("/logout", "").status() == 401
    expect try_login("ann", "ann password").status() == 401
    expect try_login("ann", "a newer password").status() == 200
  })
}

test "a reset code lasts an hour" with scenarios {
  with_server(() => {
    code = forget_password("boss")
    wait(61m)
    expect use_code(code, "a newer password").status() == 403
    expect try_login("boss", "boss password").status() == 200
  })
}

test "a reset code still works just before its hour is up" with scenarios {
  with_server(() => {
    code = forget_password("boss")
    wait(59m)
    expect use_code(code, "a newer password").status() == 204
  })
}

test "a second reset code waits ten minutes, unless the first was used" with scenarios {
  with_server(() => {
    first = forget_password("boss")
    wait(9m + 30s)
    since = checkpoint()
    expect anonymous().post("/forgot", address_of("boss")).status() == 202
    expect consistently(40s, () => since.outgoing_calls("MAIL").is_empty())

    second = forget_password("boss")
    expect use_code(first, "a thief's password").status() == 403
    expect use_code(second, "a newer password").status() == 204
    expect use_code(forget_password("boss"), "the newest password").status() == 204
  })
}

test "a session ends after 30 days, however recently it was used" with scenarios {
  with_server(() => {
    store = open_store()
    wait(day * 30 - 1m)
    expect store.boss.get("/picks").status() == 200
    screen = store.boss.stream("/updates")
    expect screen.read_for(2s).size == 1

    wait(1m)
    expect send_count(store.scanner, "beans", 5).status() == 200  // A key doesn't expire.
    expect screen.read_for(2s).is_empty()
    expect screen.wait_for_close(0s) is not none
    expect store.boss.get("/picks").status() == 401
    expect signed_in("boss").get("/picks").status() == 200
  })
}

test "a stranger's address gets the same reply, and no mail" with scenarios {
  with_server(() => {
    _ = forget_password("boss")
    since = checkpoint()
    expect anonymous().post("/forgot", address_of("nobody")).status() == 202
    expect consistently(20s, () => since.outgoing_calls("MAIL").is_empty())
  })
}
