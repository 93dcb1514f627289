// These tests run the real server on a simulated network, disk and clock. Each begins just after
// 09:00 on 2027-03-01.
import json
import server/scenarios { Reply, TestClient, anonymous, as_user }

fn with_server(scene: fn()) {
  scenarios.run(main, settings: ["CHIEF_NAME=chief", "CHIEF_PASSWORD=chief password"], scene)
}

fn sign_up(name: Str) -> TestClient {
  as_user(name).with_login(anonymous().post("/join", "name={name}&password={name}+password", :form))
}

fn log_in(name: Str) -> TestClient {
  as_user(name)
    .with_login(anonymous().post("/login", "name={name}&password={name}+password", :form))
}

fn at(clock: Str) -> Text { "2027-03-01T{clock}:00.000Z" }

fn post_page(client: TestClient, name: Str, closes: Str) -> Reply {
  client.post("/pages", json.object().put("name", name).put("closes_at", at(closes)).finish())
}

// ## Pages

test "only the chief lists a page, which needs a name and a closing time" with scenarios {
  with_server(() => {
    chief = log_in("chief")
    listed = post_page(chief, "Front", "11:00")
    expect listed.status() == 201 and listed.text_at("closes_at") == at("11:00")
    expect post_page(chief, " ", "11:00").status() == 400
    expect post_page(chief, "Front", "25:00").status() == 400
    expect post_page(sign_up("ann"), "Front", "11:00").status() == 403
    expect post_page(anonymous(), "Front", "11:00").status() == 401
  })
}
