import json
import random
import tasks
import server/scenarios { TestClient, anonymous, as_user, kill, power_loss, start }
import ./scenes {
  plain_terms, post_password, publish, restart_with_administrator, try_to_join, with_server,
}

with scenarios

test "a name belongs to one account, whatever its role" {
  with_server(() => {
    expect try_to_join("acme", "supplier").text_at("role") == "supplier"
    expect try_to_join("Acme", "evaluator").status() == 409
    expect try_to_join("bolt", "king").status() == 400
  })
}

test "an account survives a crash, and a token ends at logout" {
  with_server(() => {
    _ = scenes.join("acme", "supplier")
    kill()
    start([])
    acme = scenes.log_in("acme")
    expect acme.post("/logout", "").status() == 204
    expect acme.post("/logout", "").status() == 401
  })
}

const first_password = "acme has a password"
const second_password = "another long password"

fn try_password(name: Str, password: Str) -> scenarios.Reply {
  anonymous().post("/login", json.object().put("name", name).put("password", password).finish())
}

test "a new password ends the old one and every earlier token, for good" {
  with_server(() => {
    bid = "{publish(scenes.log_in("admin"), plain_terms())}/bid"
    earlier = [scenes.approved_supplier("acme"), scenes.log_in("acme")]
    expect earlier[0].put(bid, scenes.offer([(1, 80_000)])).status() == 201
    changed = post_password(earlier[0], first_password, second_password)
    expect changed.status() == 200
    for is_restarted in [false, true] {
      if is_restarted {
        power_loss()
        start([])
      }

      expect as_user("acme").with_login(changed).get(bid).int_at("offer.quotes.0.price_cents")
        == 80_000
      for client in earlier { expect client.get(bid).status() == 401 }
      expect try_password("acme", first_password).status() == 401
      expect try_to_join("acme", "supplier").status() == 409
      expect try_password("acme", second_password).status() == 200
    }
  })
}

test "a wrong old password is refused, and so is a new one that joining would refuse" {
  with_server(() => {
    acme = scenes.join("acme", "supplier")
    expect post_password(acme, "not the password", second_password).status() == 403
    expect acme.post("/password", `{"new_password": "another long password"}`).status() == 400
    for unfit in ["", "abc", "password", "xy".repeat(2_049)] {
      application = json.object().put("name", "bolt").put("password", unfit).put("role", "supplier")
      expect anonymous().post("/join", application.finish()).status() == 400
      expect post_password(acme, first_password, unfit).status() == 400
    }

    expect try_password("acme", second_password).status() == 401
    expect try_password("acme", first_password).status() == 200
    expect acme.post("/logout", "").status() == 204
  })
}

test "nobody sets another person's password" {
  with_server(() => {
    (admin, acme) = (scenes.log_in("admin"), scenes.join("acme", "supplier"))
    expect post_password(anonymous(), first_password, second_password).status() == 401
    expect post_password(admin, first_password, second_password).status() == 403
    for_acme = `{"name": "acme", "old_password": "admin has a password", "new_password": "another long password"}`
    expect admin.post("/password", for_acme).status() == 400

    expect post_password(admin, "admin has a password", second_password).status() == 200
    expect try_password("acme", first_password).status() == 200
    expect acme.post("/logout", "").status() == 204
  })
}

test "a login that races a change of password leaves no token that works" {
  with_server(() => {
    acme = scenes.join("acme", "supplier")
    (changed, stolen) = simulate(
      only: [],
      () => tasks.all(
        () => post_password(acme, first_password, second_password),
        () => try_password("acme", first_password),
      ),
    )

    expect changed.status() == 200
    if stolen.status() != 401 {
      expect as_user("thief").with_login(stolen).post("/logout", "").status() == 401
    }
  })
}

test "a request that was begun with an earlier token can't save after a change of password" {
  with_server(() => {
    bid = "{publish(scenes.log_in("admin"), plain_terms())}/bid"
    (acme, thief) = (scenes.approved_supplier("acme"), scenes.log_in("acme"))
    (forged, changed) = tasks.all(
      () => thief.with_slow_body(4s).put(bid, scenes.offer([(1, 1)])),
      () => {
        scenarios.wait(1s)
        post_password(acme, first_password, second_password)
      },
    )

    // The library drops such a request before its handler starts, and has the client try again.
    expect forged.status() == 503 and thief.put(bid, scenes.offer([(1, 1)])).status() == 401
    expect as_user("acme").with_login(changed).get(bid).status() == 404
  })
}

test "of two changes of password that race, just one is made" {
  with_server(() => {
    clients = [scenes.join("acme", "supplier"), scenes.log_in("acme")]
    replies = simulate(only: [], () => {
      tasks.map_index(2, i => post_password(clients[i], first_password, "new password {i}"))
    })

    expect replies.count(reply => reply.status() == 200) == 1
    for i, reply in replies {
      expect try_password("acme", "new password {i}").status()
        == if reply.status() == 200 { 200 } else { 401 }
    }
  })
}

test "a new administrator dismisses an earlier one, and the old settings bring nothing back" {
  with_server(() => {
    (admin, olga) = (scenes.log_in("admin"), scenes.approved_officer("olga"))
    tender = publish(admin, plain_terms())
    published = anonymous().get(tender).body
    restart_with_administrator("chief")
    chief = scenes.log_in("chief")
    for client in [admin, chief] { expect client.delete("/officers/chief").status() == 403 }
    expect chief.delete("/officers/admin").status() == 204

    for setting in [none, some("admin"), some("Admin")] {
      if setting is some(name) { restart_with_administrator(name) }
      expect admin.post("/tenders", scenes.school_meals).status() == 403
      expect admin.delete("/officers/olga").status() == 403
    }

    expect anonymous().get(tender).body == published
    expect olga.post("/tenders", scenes.school_meals).status() == 201

    expect post_password(chief, "chief has a password", second_password).status() == 200
    restart_with_administrator("chief")
    expect try_password("chief", "chief has a password").status() == 401
    expect try_password("chief", second_password).status() == 200
  })
}

fn restart_warns(name: Str) -> Bool {
  since = scenarios.checkpoint()
  restart_with_administrator(name)
  since.was_logged("no working admin")
}

test "a restart only warns if the administrator's name is someone else's" {
  with_server(() => {
    (admin, olga) = (scenes.log_in("admin"), scenes.approved_officer("olga"))
    acme = scenes.join("acme", "supplier")
    for name in ["admin", "Admin", "chief", "chief", "admin"] { expect not restart_warns(name) }
    expect admin.delete("/officers/chief").status() == 403
    expect scenes.log_in("chief").delete("/officers/admin").status() == 204

    for (name, client) in [("admin", admin), ("olga", olga), ("acme", acme)] {
      expect restart_warns(name)
      expect client.put("/officers/nobody", "").status() == 403
    }
  })
}

type Powers = administrator | officer | dismissed

fn expect_powers(client: TestClient, powers: Powers) {
  expect client.get("/suppliers").status() == if powers is :dismissed { 403 } else { 200 }
  expect client.put("/officers/nobody", "").status()
    == if powers is :administrator { 404 } else { 403 }
}

// The list has everyone, newest first, and its flags agree with what each of them can do.
fn expect_listed(officer: TestClient, powers: [Powers]) {
  listed = officer.get("/officers")
  expect listed.status() == 200 and listed.int_at("officers.size") == powers.size + 1
  for at, held in powers {
    entry = json.object()
      .put("name", "admin{at}")
      .put("approved", held is not :dismissed)
      .put("administrator", held is :administrator)
    expect listed.json_at("officers.{powers.size - 1 - at}") == entry.finish()
  }
}

test "an administrator only loses office to a later one, and never gets it back" (seed: u64) {
  set_time_limit(5m)
  with_server(() => {
    // These are in the order that the administrators were added.
    var clients = List<TestClient>(), powers = List<Powers>()
    var rng = random.new(seed)
    for _ in 0..10 {
      named = if rng.below(2) == 0 { clients.size } else { rng.below(clients.size + 1) }
      is_taken = powers.get(named) is some(:officer) | some(:dismissed)
      expect restart_warns("admin{named}") == is_taken
      if named == clients.size {
        clients.push(scenes.log_in("admin{named}"))
        powers.push(:administrator)
      }

      for _ in 0..4 {
        (actor, target) = (rng.below(clients.size), rng.below(clients.size))
        is_dismissal = rng.below(2) == 0
        is_allowed = powers[actor] is :administrator
          and (powers[target] is not :administrator or (is_dismissal and target < actor))
        verb = if is_dismissal { "DELETE" } else { "PUT" }
        reply = clients[actor].call(verb, "/officers/admin{target}", "")
        expect reply.status() == if is_allowed { 204 } else { 403 }
        if is_allowed {
          powers[target] = if is_dismissal { :dismissed } else { :officer }
        }
      }

      for at, client in clients { expect_powers(client, powers[at]) }
      expect_listed(clients[clients.size - 1], powers)
    }
  })
}
