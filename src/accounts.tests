import server/scenarios { kill, start }
import ./scenes { try_to_join, with_server }

with scenarios

test "a name belongs to one account, whatever its role" {
  with_server(() => {
    expect try_to_join("acme", "supplier").text_at("role") == "supplier"
    expect try_to_join("Acme", "evaluator").status() == 409
    expect try_to_join("bolt", "king").status() == 400
  })
}

test "an account survives a crash, and a token ends at logout" {
  with_server(() => {
    _ = scenes.join("acme", "supplier")
    kill()
    start([])
    acme = scenes.log_in("acme")
    expect acme.post("/logout", "").status() == 204
    expect acme.post("/logout", "").status() == 401
  })
}
