import server/scenarios { day, power_loss, set_peer, start, wait }
import ./scenes {
  address_of, use_code, code_mailed_to, hire, invitation_for, signed_in, save_product, try_login,
  with_server,
}

test "a new hire chooses a password by mail, and isn't a manager" with scenarios {
  with_server(() => {
    code = invitation_for(signed_in("boss"), "ann")
    expect try_login("ann", "ann password").status() == 401
    wait(day * 6)
    expect use_code(code, "ann password").status() == 204

    ann = signed_in("ann")
    expect ann.post("/staff", address_of("bo")).status() == 403
    expect save_product(ann, "beans", 30, 12).status() == 403
  })
}

test "an address that's in use, or isn't one, is refused" with scenarios {
  with_server(() => {
    boss = signed_in("boss")
    _ = hire(boss, "ann")
    expect boss.post("/staff", address_of("Ann")).status() == 409
    expect boss.post("/staff", `{"email":"ann"}`).status() == 400
  })
}

test "an invitation outlasts a mail outage and a power loss" with scenarios {
  with_server(() => {
    set_peer("smtp", :down)
    expect signed_in("boss").post("/staff", address_of("ann")).status() == 201
    wait(2s)  // for the first try to fail
    power_loss()
    code = code_mailed_to("ann", () => {
      set_peer("smtp", :ok)
      start([])
    })

    expect use_code(code, "ann password").status() == 204
  })
}
