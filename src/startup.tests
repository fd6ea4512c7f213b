// Tests of the manager that the settings add. Old invitations are tested with their removal.
import server/scenarios { start, start_command }
import ./main
import ./scenes {
  forget_password, hire, id_of, replace_boss, restart_with_manager, signed_in, try_login, use_code,
  with_server,
}

test "a new server won't start without a manager" with scenarios {
  mail_settings: List<Text> = ["MAIL_FROM=restock@example.com", "SMTP=log"]
  scenarios.run(main.main, autostart: false, settings: mail_settings, () => {
    expect start_command("").wait_for_exit(5s) == 2
    start(["MANAGER_EMAIL=boss@example.com", "MANAGER_PASSWORD=boss password"])
    expect signed_in("boss").get("/staff").int_at("staff.size") == 1
  })
}

test "a removed manager stays out, though the server's settings still name them" with scenarios {
  spelling = each("boss", "Boss")
  with_server(() => {
    boss = signed_in("boss")
    heir = replace_boss()
    restart_with_manager(spelling)
    expect boss.get("/picks").status() == 401
    expect try_login(spelling, "{spelling} password").status() == 401
    expect heir.get("/staff").int_at("staff.size") == 1

    // If they're hired again, it's as ordinary staff.
    rehired = hire(heir, "boss")
    restart_with_manager(spelling)
    expect rehired.get("/picks").status() == 200 and rehired.get("/staff").status() == 403
  })
}

test "the settings don't promote a member of staff, or undo a manager's reset" with scenarios {
  with_server(() => {
    ann = hire(signed_in("boss"), "ann")
    expect use_code(forget_password("boss"), "a newer password").status() == 204
    restart_with_manager("boss")
    expect try_login("boss", "boss password").status() == 401
    restart_with_manager("ann")
    expect ann.get("/staff").status() == 403
  })
}

test "someone is promoted by removing them first, and only then naming them" with scenarios {
  is_named_too_soon = each(false, true)
  with_server(() => {
    boss = signed_in("boss")
    _ = hire(boss, "ann")
    if is_named_too_soon { restart_with_manager("ann") }
    expect boss.get("/staff").json_at("staff.1.is_manager") == "false"
    expect boss.delete("/staff/{id_of("ann")}").status() == 204

    restart_with_manager("ann")
    login = try_login("ann", "ann password")
    if is_named_too_soon {
      expect login.status() == 401
    } else {
      expect login.json_at("is_manager") == "true"
    }
  })
}
