import server/scenarios { anonymous, checkpoint, consistently, wait }
import ./scenes { address_of, use_code, forget_password, hire, signed_in, try_login, with_server }

test "a forgotten password is replaced once, which ends the old sessions" with scenarios {
  with_server(() => {
    ann = hire(signed_in("boss"), "ann")
    code = forget_password("ann")
    expect use_code("x{code}", "a thief's password").status() == 403
    expect use_code(code, "short").status() == 400
    expect use_code(code, "a newer password").status() == 204
    expect use_code(code, "a thief's password").status() == 403

    expect ann.post("/logout", "").status() == 401
    expect try_login("ann", "ann password").status() == 401
    expect try_login("ann", "a newer password").status() == 200
  })
}

test "a reset code lasts an hour" with scenarios {
  with_server(() => {
    code = forget_password("boss")
    wait(61m)
    expect use_code(code, "a newer password").status() == 403
    expect try_login("boss", "boss password").status() == 200
  })
}

test "a stranger's address gets the same reply, and no mail" with scenarios {
  with_server(() => {
    _ = forget_password("boss")
    since = checkpoint()
    expect anonymous().post("/forgot", address_of("nobody")).status() == 202
    expect consistently(20s, () => since.outgoing_calls("MAIL").is_empty())
  })
}
