// These tests run the real server on a simulated network, disk and clock. Each begins just after
// 09:00 on 2027-03-01.
import json
import server/scenarios { Reply, TestClient, anonymous, as_user }

fn with_server(scene: fn()) {
  scenarios.run(main, settings: ["CHIEF_NAME=chief", "CHIEF_PASSWORD=chief password"], scene)
}

fn sign_up(name: Str) -> TestClient {
  as_user(name).with_login(anonymous().post("/join", "name={name}&password={name}+password", :form))
}

fn log_in(name: Str) -> TestClient {
  as_user(name)
    .with_login(anonymous().post("/login", "name={name}&password={name}+password", :form))
}

fn set_role(by: TestClient, name: Str, role: Str) -> Reply {
  by.put("/people/{name}/role", json.object().put("role", role).finish())
}

fn hire(chief: TestClient, name: Str, role: Str) -> TestClient {
  person = sign_up(name)
  expect set_role(chief, name, role).status() == 200
  person
}

fn at(clock: Str) -> Text { "2027-03-01T{clock}:00.000Z" }

fn post_page(client: TestClient, name: Str, closes: Str) -> Reply {
  client.post("/pages", json.object().put("name", name).put("closes_at", at(closes)).finish())
}

// ## People

test "someone sees nothing until the chief takes them on, or once they're let go" with scenarios {
  with_server(() => {
    (chief, ann) = (log_in("chief"), sign_up("ann"))
    expect ann.get("/people").status() == 403
    expect set_role(chief, "ann", "writer").text_at("role") == "writer"
    expect ann.get("/people").int_at("people.size") == 2
    expect set_role(chief, "ann", "outsider").status() == 200
    expect ann.get("/people").status() == 403
  })
}

test "only the chief gives roles, and can't make or unmake a chief" with scenarios {
  with_server(() => {
    chief = log_in("chief")
    ann = hire(chief, "ann", "editor")
    expect set_role(ann, "ann", "writer").status() == 403
    expect set_role(chief, "ann", "chief").status() == 400
    expect set_role(chief, "chief", "writer").status() == 403
    expect set_role(chief, "nobody", "writer").status() == 404
  })
}

// ## Pages

test "only the chief lists a page, which needs a name and a closing time" with scenarios {
  with_server(() => {
    chief = log_in("chief")
    listed = post_page(chief, "Front", "11:00")
    expect listed.status() == 201 and listed.text_at("closes_at") == at("11:00")
    expect post_page(chief, " ", "11:00").status() == 400
    expect post_page(chief, "Front", "25:00").status() == 400
    expect post_page(sign_up("ann"), "Front", "11:00").status() == 403
    expect post_page(anonymous(), "Front", "11:00").status() == 401
  })
}
