// Steps for the tests that run the real server on a simulated network, disk and clock.
import json
import server/scenarios { Reply, TestClient, anonymous, as_user }
import ./main

pub fn with_server(scene: fn()) {
  settings: List<Text> = ["MANAGER_EMAIL=boss@example.com", "MANAGER_PASSWORD=boss password"]
  scenarios.run(main.main, settings: settings, scene)
}

pub fn try_login(name: Str, password: Str) -> Reply {
  body = json.object().put("name", "{name}@example.com").put("password", password)
  anonymous().post("/login", body.finish())
}

pub fn log_in(name: Str) -> TestClient {
  as_user(name).with_login(try_login(name, "{name} password"))
}

pub fn save_product(
  manager: TestClient,
  sku: Str,
  capacity: Int,
  pack_size: Int,
  location: Str = "",
) -> Reply {
  body = json.object()
    .put("name", "Tinned {sku}")
    .put("location", location)
    .put("capacity", capacity)
    .put("pack_size", pack_size)
  manager.put("/products/{sku}", body.finish())
}
