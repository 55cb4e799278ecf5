import json
import server/scenarios { TestClient, anonymous, as_user, kill, power_loss, start }
import ./scenes { try_to_join, with_server }

with scenarios

test "a name belongs to one account, whatever its role" {
  with_server(() => {
    expect try_to_join("acme", "supplier").text_at("role") == "supplier"
    expect try_to_join("Acme", "evaluator").status() == 409
    expect try_to_join("bolt", "king").status() == 400
  })
}

test "an account survives a crash, and a token ends at logout" {
  with_server(() => {
    _ = scenes.join("acme", "supplier")
    kill()
    start([])
    acme = scenes.log_in("acme")
    expect acme.post("/logout", "").status() == 204
    expect acme.post("/logout", "").status() == 401
  })
}

test "only the administrator approves officers, and only those who joined as one" {
  with_server(() => {
    (admin, olga) = (scenes.log_in("admin"), scenes.approved_officer("olga"))
    (otto, _) = (scenes.join("otto", "officer"), scenes.join("acme", "supplier"))
    expect otto.put("/officers/otto", "").status() == 403
    expect olga.put("/officers/otto", "").status() == 403
    expect admin.put("/officers/acme", "").status() == 404
    expect admin.delete("/officers/admin").status() == 403
    expect admin.delete("/officers/olga").status() == 204
  })
}

const first_password = "acme has a password"
const second_password = "another long password"

fn try_password(name: Str, password: Str) -> scenarios.Reply {
  anonymous().post("/login", json.object().put("name", name).put("password", password).finish())
}

fn post_password(client: TestClient, old_password: Str, new_password: Str) -> scenarios.Reply {
  form = json.object().put("old_password", old_password).put("new_password", new_password)
  client.post("/password", form.finish())
}

test "a new password ends the old one and every earlier token, for good" {
  with_server(() => {
    bid = "{scenes.publish_one_lot(scenes.log_in("admin"))}/bid"
    earlier = [scenes.approved_supplier("acme"), scenes.log_in("acme")]
    expect earlier[0].put(bid, scenes.offer([(1, 80_000)])).status() == 201
    changed = post_password(earlier[0], first_password, second_password)
    expect changed.status() == 200
    for is_restarted in [false, true] {
      if is_restarted {
        power_loss()
        start([])
      }

      expect as_user("acme").with_login(changed).get(bid).int_at("offer.quotes.0.price_cents")
        == 80_000
      for client in earlier { expect client.get(bid).status() == 401 }
      expect try_password("acme", first_password).status() == 401
      expect try_to_join("acme", "supplier").status() == 409
      expect try_password("acme", second_password).status() == 200
    }
  })
}
