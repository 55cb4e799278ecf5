import server/scenarios { anonymous }
import ./scenes { approved_officer, approved_supplier, join, log_in, with_server }

with scenarios

test "an officer and the supplier read its record, whether it's approved or not" {
  with_server(() => {
    (olga, dune) = (approved_officer("olga"), join("dune", "supplier"))
    for reader in [olga, dune] {
      expect reader.get("/suppliers/dune").body == `{"name":"dune","approved":false}`
    }

    expect olga.put("/suppliers/dune", "").status() == 204
    for reader in [olga, dune] {
      expect reader.get("/suppliers/dune").json_at("approved") == "true"
    }
  })
}

test "anyone else is refused, whatever name they ask for" {
  with_server(() => {
    (olga, dismissed) = (approved_officer("olga"), approved_officer("omar"))
    expect log_in("admin").delete("/officers/omar").status() == 204
    (_, bolt) = (approved_supplier("acme"), approved_supplier("bolt"))
    others = [bolt, join("eve", "evaluator"), join("otto", "officer"), dismissed]
    for name in ["acme", "eve", "otto", "olga", "nobody", "Bolt", "n".repeat(4_000)] {
      path = "/suppliers/{name}"
      for client in others { expect client.get(path).status() == 403 }
      expect olga.get(path).status() == if name == "acme" { 200 } else { 404 }
      expect anonymous().get(path).status() == 401
    }
  })
}
