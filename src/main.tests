// These tests run the real server on a simulated network, disk and clock.
import json
import server/scenarios { TestClient, anonymous, as_user }
import ./samples { sample_station }

with scenarios

fn with_server(scene: fn()) {
  scenarios.run(main, settings: ["ADMIN_NAME=admin", "ADMIN_PASSWORD=admin password"], scene)
}

fn sign_up(name: Str) -> TestClient {
  as_user(name).with_login(anonymous().post("/join", "name={name}&password={name}+password", :form))
}

fn log_in(name: Str) -> TestClient {
  as_user(name)
    .with_login(anonymous().post("/login", "name={name}&password={name}+password", :form))
}

test "a station's layout is checked, and a new one has to keep its platforms" {
  with_server(() => {
    admin = log_in("admin")
    var layout = sample_station()
    expect sign_up("ann").put("/stations/ueno", json.encode(layout)).status() == 403
    expect admin.put("/stations/ueno", json.encode(layout)).status() == 200

    layout.platforms = ["1", "2"]
    expect admin.put("/stations/ueno", json.encode(layout)).status() == 409
    layout.platforms = ["1", "2", "3", "4"]
    refusal = admin.put("/stations/ueno", json.encode(layout))
    expect refusal.status() == 400 and refusal.text_at("error") == "platform_is_cut_off"
  })
}
