import settings
import tasks
import server/password_reset
import server/rules
import server/saved_state
import server/scenarios {
  anonymous, becomes_true, checkpoint, consistently, day, run_command, set_peer, start, wait,
}
import server/store
import ./main
import ./scenes {
  address_of, code_mailed_to, expect_no_mail_for, forget_password, hire, id_of, invitation_for,
  invite_many, is_conflict, is_over_limit, keyed, open_store, replace_boss, restart,
  restart_with_manager, save_product, send_count, server_settings, signed_in, try_login, use_code,
  with_server,
}

// ## Leavers

test "someone who has left can't get in by a session, a password or a code" with scenarios {
  with_server(() => {
    boss = signed_in("boss")
    ann = hire(boss, "ann")
    id = id_of("ann")
    code = code_mailed_to("ann", () => { _ = anonymous().post("/forgot", address_of("ann")) })
    expect ann.delete("/staff/{id_of("boss")}").status() == 403
    expect boss.get("/staff").text_at("staff.1.email") == "ann@example.com"

    expect boss.delete("/staff/{id}").status() == 204
    expect boss.delete("/staff/{id}").status() == 404
    expect boss.get("/staff").int_at("staff.size") == 1
    expect ann.post("/logout", "").status() == 401
    expect try_login("ann", "ann password").status() == 401
    expect use_code(code, "a newer password").status() == 403

    // She can be hired again.
    expect hire(boss, "ann").post("/logout", "").status() == 204
  })
}

test "removing someone who never accepted ends their invitation" with scenarios {
  with_server(() => {
    boss = signed_in("boss")
    code = invitation_for(boss, "ann")
    listed = boss.get("/staff")
    expect listed.json_at("staff.1.is_invited") == "true"
    expect boss.delete("/staff/{listed.text_at("staff.1.id")}").status() == 204
    expect use_code(code, "ann password").status() == 403
  })
}

test "a scanner's key outlasts the manager who made it" with scenarios {
  with_server(() => {
    store = open_store()
    boss_id = id_of("boss")
    heir = replace_boss()
    wait(day * 2)  // for the library to clear up after the removal
    expect send_count(store.scanner, "beans", 5).status() == 200

    expect heir.get("/scanners").text_at("scanners.0.creator") == boss_id
    id = heir.get("/scanners").text_at("scanners.0.id")
    expect heir.delete("/scanners/{id}").status() == 204
    expect send_count(store.scanner, "beans", 5).status() == 401
  })
}

test "a manager can be replaced, but the store always keeps one" with scenarios {
  with_server(() => {
    restart_with_manager("heir")
    managers = [signed_in("boss"), signed_in("heir")]
    ids = [id_of("boss"), id_of("heir")]
    expect managers[0].delete("/staff/{ids[0]}").status() == 409

    statuses = simulate(only: [], () => {
      tasks.map_index(2, i => managers[i].delete("/staff/{ids[1 - i]}").status())
    })

    expect statuses.count(status => status == 204) == 1
    expect managers.count(manager => manager.get("/staff").status() == 200) == 1
  })
}

test "a manager who removes themselves under a used key is told of the key" with scenarios {
  with_server(() => {
    (boss, path) = (signed_in("boss"), "/staff/{id_of("boss")}")
    expect save_product(keyed(boss, "used"), "beans", 30, 12).status() == 201
    expect is_conflict(keyed(boss, "used").delete(path), "key_reused")
    expect is_conflict(keyed(boss, "new").delete(path), "self")
  })
}

// ## A manager's invitations

test "a removed manager can't come back by an invitation to their own address" with scenarios {
  with_server(() => {
    code = invitation_for(signed_in("boss"), "private")
    _ = replace_boss()
    expect use_code(code, "private password").status() == 403
    expect_no_mail_for("private")
  })
}

type Manager = boss | deputy | owner
type Hire = ann | bo
type Step = invite(Manager, Hire) | forget(Hire) | accept(Hire) | dismiss(Manager) | lose_power
data Invitation { sender: Manager, code: Text }

test "a code lets someone in just while the manager who last invited them works here" (
  steps: [Step; 6],
) with scenarios {
  with_server(() => {
    for manager in [Manager.deputy, :owner] { restart_with_manager(manager.name) }
    var managers = Set.of(Manager.all), joined = Set<Hire>(), sent = Map<Hire, Invitation>()
    opening = [Step.invite(:boss, :ann), :invite(:deputy, :bo)]
    closing = [Step.dismiss(:boss), :forget(:ann), :accept(:ann), :accept(:bo)]
    for step in opening[..] + steps[..] + closing[..] {
      match step {
        :invite(sender, person) => {
          if not managers.has(sender) or joined.has(person) { continue }
          code = invitation_for(signed_in(sender.name), person.name)
          sent[person] = Invitation { sender, code }
        }
        :forget(person) => {
          edit invitation = sent.get(person) else continue
          wait(10m)  // Nobody is mailed twice in less.
          if managers.has(invitation.sender) {
            invitation.code = forget_password(person.name)
          } else {
            expect_no_mail_for(person.name)
          }
        }
        :accept(person) => {
          invitation = sent.get(person) else continue
          status = use_code(invitation.code, "{person.name} password").status()
          expect status == if managers.has(invitation.sender) { 204 } else { 403 }
          if status == 204 {
            joined.add(person)
            _ = sent.swap_remove(person)
          }
        }
        :dismiss(leaver) => {
          if leaver is :owner or not managers.has(leaver) { continue }
          expect signed_in("owner").delete("/staff/{id_of(leaver.name)}").status() == 204
          _ = managers.swap_remove(leaver)
        }
        :lose_power => restart()
      }
    }

    // Those who had accepted keep their jobs, whoever invited them.
    for person in Hire.all {
      status = try_login(person.name, "{person.name} password").status()
      expect status == if joined.has(person) { 200 } else { 401 }
    }
  })
}

test "an invitation that's sent as its sender is removed doesn't outlast them" with scenarios {
  with_server(() => {
    restart_with_manager("heir")
    (boss, heir, id) = (signed_in("boss"), signed_in("heir"), id_of("boss"))
    (_, removed) = simulate(
      only: [],
      () => tasks.all(
        () => boss.post("/staff", address_of("private")),
        () => heir.delete("/staff/{id}"),
      ),
    )

    expect removed.status() == 204
    expect heir.get("/staff").int_at("staff.size") == 1
  })
}

test "a manager has 1,000 open invitations at most, and they all end with a removal"
    with scenarios {
  set_time_limit(120s)
  with_server(() => {
    restart_with_manager("mal")
    (boss, mal) = (signed_in("boss"), signed_in("mal"))
    code = invitation_for(mal, "private")
    invite_many(mal, 999)
    since = checkpoint()
    expect is_over_limit(mal, "extra")
    _ = code_mailed_to("cy", () => { expect boss.post("/staff", address_of("cy")).status() == 201 })
    expect is_over_limit(mal, "cy")
    expect consistently(20s, () => since.outgoing_calls("MAIL extra@example.com").is_empty())

    expect boss.delete("/staff/{id_of("mal")}").status() == 204
    for _ in 0..2 {
      expect mal.get("/picks").status() == 401 and try_login("mal", "mal password").status() == 401
      expect use_code(code, "private password").status() == 403
      staff = boss.get("/staff")
      expect staff.int_at("staff.size") == 2 and staff.text_at("staff.1.email") == "cy@example.com"
      restart_with_manager("mal")
    }
  })
}

test "whatever fails, no invitation outlasts its sender's removal" with scenarios {
  set_time_limit(120s)
  with_server(() => {
    restart_with_manager("mal")
    (boss, mal, mal_id) = (signed_in("boss"), signed_in("mal"), id_of("mal"))
    set_peer("smtp", :down)
    invite_many(mal, 101)
    removed = simulate(() => boss.delete("/staff/{mal_id}"))
    restart()

    is_gone = mal.get("/picks").status() == 401
    if removed.end is :status(204) { expect is_gone }
    if not is_gone { expect boss.delete("/staff/{mal_id}").status() == 204 }
    expect boss.get("/staff").int_at("staff.size") == 1
  })
}

// ## Invitations from before the limit

// The earlier versions' data, whose invitations had no limit.
type EarlierState { invited_by: store.Table<Text, Text> = store.Table() }
EarlierState is store.Tables

EarlierState is saved_state.Stored {
  keeps_members = true
  keeps_jobs = true

  fn rules(_before: EarlierState, _after: EarlierState, edit _tx: Tx) {}
}

const earlier_database = saved_state.Database<EarlierState>.new()

// Of the open invitations, 2,100 are Mal's, 1,100 have no sender and one is the boss's. Mal is also
// saved as the sender for the boss, who stands for anyone who had accepted.
fn save_as_earlier_version() {
  with saved_state.Store =
      earlier_database.open(saved_state.Options { members: members.Options { names: :emails } }) {
    members.add_admin_from_env("MANAGER_EMAIL", "MANAGER_PASSWORD", earlier_database)
    members.add_admin_from_env("MAL_EMAIL", "MAL_PASSWORD", earlier_database)
    earlier_database.change(rules.no_caller(), (state, tx) => {
      [boss, mal] =
        tx.members.list().items.map(member => member.id) else panic("there are two managers")
      state.invited_by.put(boss, mal)
      for i in 0..=3_200 {
        invitee = password_reset.invite(
          edit tx,
          "n{i}@example.com",
          members.allowed_by_app(),
          earlier_database,
        )
        if i <= 2_100 {
          state.invited_by.put(invitee.id, if i == 0 { boss } else { mal })
        }
      }
    })
  }
}

// The earlier version runs only if MAL_EMAIL is set.
fn either_version() -> u8 {
  if not settings.has("MAL_EMAIL") { return main.main() }
  save_as_earlier_version() catch e { panic("{e}") }
  0
}

test "a manager whose invitations are from before the limit is removed with them all"
    with scenarios {
  set_time_limit(120s)
  scenarios.run(either_version, autostart: false, settings: server_settings(), () => {
    earlier = run_command("DATA=data MAL_EMAIL=mal@example.com MAL_PASSWORD='mal password'")
    expect earlier.exit_code == 0
    start([])
    expect becomes_true(10s, () => anonymous().get("/healthz").end is :status(200))
    (boss, mal, mal_id) = (signed_in("boss"), signed_in("mal"), id_of("mal"))
    expect is_over_limit(mal, "extra")
    expect mal.post("/staff", address_of("n1")).status() == 201
    expect is_conflict(mal.delete("/staff/{mal_id}"), "self")
    expect boss.get("/staff").int_at("staff.size") == 3_203

    (removed, _) = tasks.all(
      () => boss.delete("/staff/{mal_id}"),
      () => {
        for i in 0..20 { _ = mal.post("/staff", address_of("late{i}")) }
      },
    )

    expect removed.status() == 204 and mal.get("/picks").status() == 401
    staff = boss.get("/staff")
    expect staff.int_at("staff.size") == 2 and staff.text_at("staff.1.email") == "n0@example.com"
  })
}
