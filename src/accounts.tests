import server/scenarios { anonymous, checkpoint, consistently, count_writes_containing, day, wait }
import server/two_worlds
import ./scenes {
  address_of, forget_password, hire, invitation_for, open_store, put_out, send_count, signed_in,
  try_login, use_code, with_server,
}

test "a forgotten password is replaced once, which ends the old sessions" with scenarios {
  with_server(() => {
    ann = hire(signed_in("boss"), "ann")
    code = forget_password("ann")
    expect use_code("x{code}", "a thief's password").status() == 403
    expect use_code(code, "short").status() == 400
    expect use_code(code, "a newer password").status() == 204
    expect use_code(code, "a thief's password").status() == 403

    expect ann.post("/logout", "").status() == 401
    expect try_login("ann", "ann password").status() == 401
    expect try_login("ann", "a newer password").status() == 200
  })
}

test "a reset code lasts an hour" with scenarios {
  with_server(() => {
    code = forget_password("boss")
    wait(61m)
    expect use_code(code, "a newer password").status() == 403
    expect try_login("boss", "boss password").status() == 200
  })
}

test "a reset code still works just before its hour is up" with scenarios {
  with_server(() => {
    code = forget_password("boss")
    wait(59m)
    expect use_code(code, "a newer password").status() == 204
  })
}

test "a second reset code waits ten minutes, unless the first was used" with scenarios {
  with_server(() => {
    first = forget_password("boss")
    wait(9m + 30s)
    since = checkpoint()
    expect anonymous().post("/forgot", address_of("boss")).status() == 202
    expect consistently(40s, () => since.outgoing_calls("MAIL").is_empty())

    second = forget_password("boss")
    expect use_code(first, "a thief's password").status() == 403
    expect use_code(second, "a newer password").status() == 204
    expect use_code(forget_password("boss"), "the newest password").status() == 204
  })
}

test "a session ends after 30 days, however recently it was used" with scenarios {
  with_server(() => {
    store = open_store()
    wait(day * 30 - 1m)
    expect store.boss.get("/picks").status() == 200
    screen = store.boss.stream("/updates")
    expect screen.read_for(2s).size == 1

    wait(1m)
    expect send_count(store.scanner, "beans", 5).status() == 200  // A key doesn't expire.
    expect screen.read_for(2s).is_empty()
    expect screen.wait_for_close(0s) is not none
    expect store.boss.get("/picks").status() == 401
    expect signed_in("boss").get("/picks").status() == 200
  })
}

test "a 21st login ends the session that was used longest ago" with scenarios {
  with_server(() => {
    oldest = signed_in("boss")
    wait(1h)
    next = signed_in("boss")
    wait(1h)
    for _ in 0..19 { _ = signed_in("boss") }
    expect oldest.get("/picks").status() == 401 and next.get("/picks").status() == 200
  })
}

test "a stranger's address gets the same reply, and no mail" with scenarios {
  with_server(() => {
    _ = forget_password("boss")
    since = checkpoint()
    expect anonymous().post("/forgot", address_of("nobody")).status() == 202
    expect consistently(20s, () => since.outgoing_calls("MAIL").is_empty())
  })
}

// Anyone who could would know whose password to guess.
test "a stranger can't tell that an address has an account" with scenarios {
  two_worlds.run(with_server, worlds => {
    boss = signed_in("boss")
    _ = worlds.secretly(owner: boss, outsiders: [anonymous()], () => {
      use_code(invitation_for(boss, "ann"), "ann password")
    })

    _ = try_login("ann", "a thief's guess")
    _ = anonymous().post("/forgot", address_of("ann"))
  })
}

test "only a manager can tell who has been invited" with scenarios {
  two_worlds.run(with_server, worlds => {
    store = open_store()
    bo = hire(store.boss, "bo")
    _ = worlds.secretly(owner: store.boss, outsiders: [bo, store.scanner, anonymous()], () => {
      store.boss.post("/staff", address_of("ann"))
    })

    _ = try_login("ann", "a thief's guess")
    _ = anonymous().post("/forgot", address_of("ann"))
    _ = bo.post("/staff", address_of("ann"))
    _ = send_count(store.scanner, "beans", 0)
    _ = put_out(bo, "beans", 1)
  })
}

test "a code only goes to its owner's mail, and no code or password is saved or logged"
    with scenarios {
  with_server(() => {
    since = checkpoint()
    code = invitation_for(signed_in("boss"), "ann")
    expect use_code(code, "ann password").status() == 204
    _ = signed_in("ann")
    expect since.places_reached(code) == [:mail("ann@example.com")]
    expect since.places_reached("ann password").is_empty()
    expect count_writes_containing(code) == 0 and count_writes_containing("ann password") == 0
  })
}
