import server/scenarios { kill, start }
import ./scenes { try_to_join, with_server }

with scenarios

test "a name belongs to one account, whatever its role" {
  with_server(() => {
    expect try_to_join("acme", "supplier").text_at("role") == "supplier"
    expect try_to_join("Acme", "evaluator").status() == 409
    expect try_to_join("bolt", "king").status() == 400
  })
}

test "an account survives a crash, and a token ends at logout" {
  with_server(() => {
    _ = scenes.join("acme", "supplier")
    kill()
    start([])
    acme = scenes.log_in("acme")
    expect acme.post("/logout", "").status() == 204
    expect acme.post("/logout", "").status() == 401
  })
}

test "only the administrator approves officers, and only those who joined as one" {
  with_server(() => {
    (admin, olga) = (scenes.log_in("admin"), scenes.approved_officer("olga"))
    (otto, _) = (scenes.join("otto", "officer"), scenes.join("acme", "supplier"))
    expect otto.put("/officers/otto", "").status() == 403
    expect olga.put("/officers/otto", "").status() == 403
    expect admin.put("/officers/acme", "").status() == 404
    expect admin.delete("/officers/admin").status() == 403
    expect admin.delete("/officers/olga").status() == 204
  })
}
