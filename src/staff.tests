// Tests of inviting people. Those of removing them are in removal.tests.
import json
import tasks
import server/scenarios { day, power_loss, set_peer, start, wait }
import ./scenes {
  address_of, code_mailed_to, expect_no_mail_for, forget_password, hire, invitation_for,
  invite_many, is_over_limit, restart_with_manager, save_product, signed_in, try_login, use_code,
  with_server,
}

test "a new hire chooses a password by mail, and isn't a manager" with scenarios {
  with_server(() => {
    code = invitation_for(signed_in("boss"), "ann")
    expect try_login("ann", "ann password").status() == 401
    wait(day * 6)
    expect use_code(code, "ann password").status() == 204

    ann = signed_in("ann")
    expect ann.post("/staff", address_of("bo")).status() == 403
    expect save_product(ann, "beans", 30, 12).status() == 403
  })
}

test "an invitation ends after a week, and then only a manager can send another" with scenarios {
  with_server(() => {
    boss = signed_in("boss")
    (anns, bos) = (invitation_for(boss, "ann"), invitation_for(boss, "bo"))
    wait(day * 7 - 1m)
    expect use_code(anns, "ann password").status() == 204
    wait(2m)
    expect use_code(bos, "bo password").status() == 403
    expect_no_mail_for("bo")
    expect hire(boss, "bo").get("/picks").status() == 200
  })
}

type Asker = manager | new_hire

test "an invitation that's sent again has a new code and a new week" with scenarios {
  asker = each(Asker.all)
  with_server(() => {
    boss = signed_in("boss")
    first = invitation_for(boss, "ann")
    wait(day * 6)
    second = if asker is :manager { invitation_for(boss, "ann") } else { forget_password("ann") }
    expect use_code(first, "a thief's password").status() == 403

    wait(day * 6)
    expect use_code(second, "ann password").status() == 204
    expect boss.get("/staff").int_at("staff.size") == 2
  })
}

test "an address that's in use, or isn't one, is refused" with scenarios {
  with_server(() => {
    boss = signed_in("boss")
    _ = hire(boss, "ann")
    expect boss.post("/staff", address_of("Ann")).status() == 409
    expect boss.post("/staff", `{"email":"ann"}`).status() == 400
  })
}

test "an address that can't be mailed is refused, and nobody is added" with scenarios {
  address = each("ann@-example.com", "ann@example-.com")
  with_server(() => {
    boss = signed_in("boss")
    refused = boss.post("/staff", json.object().put("email", address).finish())
    expect refused.status() == 400 and refused.text_at("error") == "bad_name"
    expect boss.get("/staff").int_at("staff.size") == 1
  })
}

test "an invitation outlasts a mail outage and a power loss" with scenarios {
  with_server(() => {
    set_peer("smtp", :down)
    expect signed_in("boss").post("/staff", address_of("ann")).status() == 201
    wait(2s)  // for the first try to fail
    power_loss()
    code = code_mailed_to("ann", () => {
      set_peer("smtp", :ok)
      start([])
    })

    expect use_code(code, "ann password").status() == 204
  })
}

test "an invitation stops counting once it's accepted, removed or sent by another manager"
    with scenarios {
  set_time_limit(120s)
  with_server(() => {
    restart_with_manager("heir")
    (boss, heir) = (signed_in("boss"), signed_in("heir"))
    code = invitation_for(boss, "ann")
    bo_id = boss.post("/staff", address_of("bo")).text_at("id")
    invite_many(boss, 998)
    invite_many(boss, 1)  // Sending one again doesn't add to them.
    expect is_over_limit(boss, "cy")

    expect use_code(code, "ann password").status() == 204
    expect boss.delete("/staff/{bo_id}").status() == 204
    invite_many(heir, 1)
    statuses = tasks.map_index(8, i => boss.post("/staff", address_of("new{i}")).status())
    expect statuses.sorted() == [201, 201, 201, 409, 409, 409, 409, 409]
  })
}
