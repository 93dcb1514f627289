// These tests run the real server on a simulated network, disk and clock. Each begins just after
// 09:00 on 2027-03-01.
import json
import random
import sim
import tasks
import time
import server/access_test { Customer }
import server/request_search
import server/rules
import server/scenarios {
  Reply, TestClient, anonymous, as_user, checkpoint, move_clock, power_loss, run_command,
  set_disk_fault, start, wait,
}
import server/two_worlds

fn with_server(scene: fn()) {
  scenarios.run(main, settings: ["CHIEF_NAME=chief", "CHIEF_PASSWORD=chief password"], scene)
}

fn sign_up(name: Str) -> TestClient {
  as_user(name).with_login(anonymous().post("/join", "name={name}&password={name}+password", :form))
}

fn post_login(name: Str, password: Str) -> Reply {
  anonymous().post("/login", json.object().put("name", name).put("password", password).finish())
}

fn log_in_with(name: Str, password: Str) -> TestClient {
  as_user(name).with_login(post_login(name, password))
}

fn log_in(name: Str) -> TestClient { log_in_with(name, "{name} password") }

// Whether neither this client's token nor this password opens the account any more.
fn is_shut_out(client: TestClient, name: Str, password: Str) -> Bool {
  client.get("/pages").status() == 401 and post_login(name, password).status() == 401
}

fn set_role(by: TestClient, name: Str, role: Str) -> Reply {
  by.put("/people/{name}/role", json.object().put("role", role).finish())
}

fn hire(chief: TestClient, name: Str, role: Str) -> TestClient {
  person = sign_up(name)
  expect set_role(chief, name, role).status() == 200
  person
}

// The clock's seconds may be left out.
fn at(clock: Str) -> Text {
  "2027-03-01T{clock}{if clock.size == 5 { ":00" } else { "" }}.000Z"
}

fn post_page(client: TestClient, name: Str, closes: Str) -> Reply {
  client.post("/pages", json.object().put("name", name).put("closes_at", at(closes)).finish())
}

fn add_page(chief: TestClient, name: Str, closes: Str) -> Text {
  post_page(chief, name, closes).text_at("id")
}

fn post_story(writer: TestClient, page: Str, words: Size) -> Reply {
  body = json.object().put("title", "Dean quits").put("text", "word ".repeat(words)).finish()
  writer.post("/pages/{page}/stories", body)
}

fn file(writer: TestClient, page: Str, words: Size) -> Text {
  post_story(writer, page, words).text_at("id")
}

fn put_shifts(by: TestClient, name: Str, shifts: [(Str, Str)]) -> Reply {
  items = shifts.map(((from, to)) => {
    json.object().put("starts_at", at(from)).put("ends_at", at(to)).finish()
  })

  by.put("/editors/{name}/shifts", "\{\"shifts\":[{items.join(",")}]}")
}

// Hires an editor who is on shift from now on.
fn on_shift(chief: TestClient, name: Str, until: Str) -> TestClient {
  editor = hire(chief, name, "editor")
  expect put_shifts(editor, name, [("09:00", until)]).status() == 200
  editor
}

fn next(editor: TestClient) -> Reply { editor.post("/next", "") }

fn task_path(handout: Reply) -> Text {
  "/stories/{handout.text_at("story.id")}/{handout.text_at("task")}"
}

fn finish(editor: TestClient, handout: Reply) -> Reply {
  body = if handout.text_at("task") == "headline" { `{"headline":"Dean out"}` } else { `{}` }
  editor.post("{task_path(handout)}/finish", body)
}

// Has the editor do at once all that they're given, and returns the tasks' names.
fn work(editor: TestClient) -> List<Text> {
  var done = List<Text>()
  loop {
    handout = next(editor)
    if handout.status() != 200 { return done }
    expect finish(editor, handout).status() == 200
    done.push(handout.text_at("task"))
  }
}

// Makes it 19:00, and returns the chief.
fn begin_evening() -> TestClient {
  move_clock(10h)
  log_in("chief")
}

fn on_evening_shift(chief: TestClient, name: Str) -> TestClient {
  editor = hire(chief, name, "editor")
  expect put_shifts(editor, name, [("18:00", "22:00")]).status() == 200
  editor
}

// ## People

test "someone sees nothing until the chief takes them on, or once they're let go" with scenarios {
  with_server(() => {
    (chief, ann) = (log_in("chief"), sign_up("ann"))
    expect ann.get("/people").status() == 403
    expect set_role(chief, "ann", "writer").text_at("role") == "writer"
    expect ann.get("/people").int_at("people.size") == 2
    expect set_role(chief, "ann", "outsider").status() == 200
    expect ann.get("/people").status() == 403
  })
}

test "only the chief gives roles, and can't make or unmake a chief" with scenarios {
  with_server(() => {
    chief = log_in("chief")
    ann = hire(chief, "ann", "editor")
    expect set_role(ann, "ann", "writer").status() == 403
    expect set_role(chief, "ann", "chief").status() == 400
    expect set_role(chief, "chief", "writer").status() == 403
    expect set_role(chief, "nobody", "writer").status() == 404
  })
}

// Returns each person's role, by their name.
fn roles_seen_by(client: TestClient) -> Map<Text, Text> {
  listed = client.get("/people")
  Map.of_pairs(List.filled_by(Size(listed.int_at("people.size")), i => {
    (listed.text_at("people.{i}.name"), listed.text_at("people.{i}.role"))
  }))
}

fn restart_with_chief(name: Str) {
  start(["CHIEF_NAME={name}", "CHIEF_PASSWORD={name} password"])
}

test "when the settings name a new chief, the old one is let go, and can be taken on again"
    with scenarios {
  with_server(() => {
    former = log_in("chief")
    _ = put_shifts(former, "chief", [("09:00", "12:00")])
    story = file(former, add_page(former, "Front", "11:00"), 500)
    expect next(former).status() == 200

    restart_with_chief("dana")
    expect post_page(former, "Back", "11:00").status() == 403
    expect former.get("/stories/{story}").status() == 403

    dana = log_in("dana")
    expect not dana.get("/stories/{story}").contains("held")
    expect dana.get("/editors").int_at("editors.size") == 0
    expect set_role(dana, "chief", "writer").status() == 200
    expect former.get("/stories/{story}").status() == 200
  })
}

test "a chief whose name was mistyped once gets the role back, and still can't read their own story"
    with scenarios {
  scenarios.run(main, settings: ["CHIEF_NAME=dana", "CHIEF_PASSWORD=dana password"], () => {
    before = log_in("dana")
    _ = file(before, add_page(before, "Front", "11:00"), 500)
    start(["CHIEF_NAME=dnaa"])
    start(["CHIEF_NAME=dana"])

    dana = log_in("dana")
    expect roles_seen_by(dana)
      == Map.of_pairs<Text, Text>([("dana", "chief"), ("dnaa", "outsider")])
    expect put_shifts(dana, "dana", [("09:00", "12:00")]).status() == 200
    expect work(dana) == ["headline"]
    expect next(dana).text_at("error") == "nothing_fits"
  })
}

test "an editor who's promoted keeps their shifts, pace and task, but not their password"
    with scenarios {
  with_server(() => {
    chief = log_in("chief")
    ann = on_shift(chief, "ann", "12:00")
    _ = file(chief, add_page(chief, "Front", "11:00"), 500)
    _ = finish(ann, next(ann))
    before = (next(ann).body, ann.get("/editors").body)

    start(["CHIEF_NAME=ann", "CHIEF_PASSWORD=short"])
    expect roles_seen_by(ann) == Map.of_pairs<Text, Text>([("chief", "chief"), ("ann", "editor")])

    start(["CHIEF_PASSWORD=a brand new password"])
    expect is_shut_out(ann, "ann", "ann password")
    promoted = log_in_with("ann", "a brand new password")
    expect roles_seen_by(promoted)
      == Map.of_pairs<Text, Text>([("chief", "outsider"), ("ann", "chief")])
    expect (next(promoted).body, promoted.get("/editors").body) == before

    // She has done one reading, and isn't given the other.
    start([])
    expect work(promoted) == ["headline"]
  })
}

// Saves what an earlier version could, since it didn't let the old chief go.
fn save_two_chiefs(_program: Str) -> u8 {
  {
    with saved_state.Store = database.open() {
      for name in ["ann", "bo"] {
        password = members.hash_password("{name} password", database)
        database.change(rules.no_caller(), (_, tx) => {
          added = members.add_account(edit tx, name, password, database)
          members.set_role(edit tx, added.id, Role.chief.rank, members.allowed_by_app(), database)
        })
      }
    }
  } catch _ {
    return 1
  }

  0
}

test "of two chiefs, the one who's named stays, and needs no password for that" with scenarios {
  scenarios.run(main, autostart: false, other_programs: save_two_chiefs, () => {
    expect run_command("", program: "earlier").exit_code == 0
    start([])
    ann = log_in("ann")
    expect roles_seen_by(ann).values() == ["chief", "chief"]
    _ = put_shifts(ann, "bo", [("09:00", "12:00")])

    start(["CHIEF_NAME=ann"])
    expect roles_seen_by(ann) == Map.of_pairs<Text, Text>([("ann", "chief"), ("bo", "outsider")])
    expect ann.get("/editors").int_at("editors.size") == 0
  })
}

test "a server with no accounts doesn't start if it can't add the chief" with scenarios {
  scenarios.run(main, autostart: false, () => {
    since = checkpoint()
    start(["CHIEF_NAME=chief", "CHIEF_PASSWORD={each("", "short")}"])
    expect since.exit_codes() == [2] and since.was_logged("CHIEF_PASSWORD")
  })
}

test "whatever fails as the role is handed on, there's one chief, with the right password"
    with scenarios {
  with_server(() => {
    former = log_in("chief")
    ann = hire(former, "ann", "editor")
    _ = put_shifts(former, "chief", [("09:00", "12:00")])
    simulate(() => start(["CHIEF_NAME=ann", "CHIEF_PASSWORD=a brand new password"]))

    start(["CHIEF_NAME="])
    is_handed_on = former.get("/pages").status() == 403
    expect is_shut_out(ann, "ann", "ann password") == is_handed_on
    chief = if is_handed_on { log_in_with("ann", "a brand new password") } else { former }
    expect roles_seen_by(chief)["ann"] == if is_handed_on { "chief" } else { "editor" }
    expect chief.get("/editors").int_at("editors.size") == if is_handed_on { 0 } else { 1 }
  })
}

// What CHIEF_NAME is set to, and the account that a login would take it for.
table Candidate | setting: Str         | account: Str {
  chief         | "chief"              | "chief"
  newcomer      | "dana-the-new"       | "dana-the-new"
  editor        | "ann-the-editor"     | "ann-the-editor"
  retyped       | " Ann-The-EDITOR "   | "ann-the-editor"
  unconfirmed   | "eve@campus.example" | "eve@campus.example"
  nobody        | ""                   | ""
}

// A CHIEF_PASSWORD that's missing, or that sign-up would refuse.
type Flaw = missing | short | common | the_name

data Restart { named: Candidate, flaw: Flaw? }
data Account { role: Text, password: Text, client: TestClient }

test "after any restarts, the chief is the last who was named with a good password" (
  restarts: [Restart; 4],
) with scenarios {
  with_server(() => {
    chief = log_in("chief")
    var accounts = Map<Text, Account>()
    for (name, role, client) in [
      ("chief", "chief", chief),
      ("ann-the-editor", "editor", hire(chief, "ann-the-editor", "editor")),
      ("eve@campus.example", "outsider", sign_up("eve@campus.example")),
    ] {
      accounts[name] = Account { role, password: "{name} password", client }
    }

    for round, Restart { named, flaw } in restarts {
      password: Text = match flaw {
        none => "password of round {round}"
        some(:missing) => ""
        some(:short) => "short"
        some(:common) => "iloveyou"
        some(:the_name) => named.account.upper_ascii()
      }

      since = checkpoint()
      start(["CHIEF_NAME={named.setting}", "CHIEF_PASSWORD={password}"])
      is_new_chief = named is not :nobody and accounts.get(named.account)?.role != "chief"
      if is_new_chief and flaw is none {
        if accounts.get(named.account) is some(former) {
          expect is_shut_out(former.client, named.account, former.password)
        }

        for name in accounts.keys() {
          if accounts[name].role == "chief" { accounts[name].role = "outsider" }
        }

        client = log_in_with(named.account, password)
        accounts[named.account] = Account { role: "chief", password, client }
      }

      for name, Account { role, password: current, client } in accounts {
        expect post_login(name, current).status() == 200
        expect post_page(client, "Front", "11:00").status()
          == if role == "chief" { 201 } else { 403 }
        expect client.get("/pages").status() == if role == "outsider" { 403 } else { 200 }
        if role == "chief" { expect roles_seen_by(client).size == accounts.size }
      }

      if is_new_chief and flaw is not none { expect since.was_logged("WARNING") }
    }
  })
}

fn put_password(by: TestClient, name: Str, password: Str) -> Reply {
  by.put("/people/{name}/password", json.object().put("password", password).finish())
}

test "someone who's given a new password is the same editor, and can't read their own story"
    with scenarios {
  with_server(() => {
    chief = log_in("chief")
    bo = on_shift(chief, "bo", "12:00")
    page = add_page(chief, "Front", "11:00")
    _ = (file(bo, page, 500), file(chief, page, 500))
    _ = finish(bo, next(bo))
    before = (next(bo).body, bo.get("/editors").body)

    expect put_password(chief, "bo", "a fresh password").status() == 204
    expect is_shut_out(bo, "bo", "bo password")
    again = log_in_with("bo", "a fresh password")
    expect roles_seen_by(again)["bo"] == "editor"
    expect (next(again).body, again.get("/editors").body) == before

    // He has done one reading of the chief's story, and that's all the reading that he may do.
    expect work(again) == ["headline", "headline"]
  })
}

test "a new password that's refused changes nothing" with scenarios {
  with_server(() => {
    chief = log_in("chief")
    (ann, bo) = (hire(chief, "ann", "editor"), hire(chief, "bo", "editor"))
    for by in [ann, bo] {
      expect put_password(by, "bo", "a fresh password").status() == 403
    }

    expect put_password(chief, "nobody", "a fresh password").status() == 404
    expect put_password(chief, "chief", "a fresh password").status() == 403
    for reply in [put_password(chief, "bo", "short"), chief.put("/people/bo/password", `{}`)] {
      expect reply.status() == 400 and reply.text_at("error") == "bad_password"
    }

    for client in [chief, bo, log_in("chief"), log_in("bo")] {
      expect client.get("/pages").status() == 200
    }
  })
}

test "a new password is refused just if sign-up would refuse it" with scenarios {
  with_server(() => {
    (chief, name) = (log_in("chief"), "bo@campus.example")
    password = each<Text>(
      "",
      "7 chars",
      "8 chars!",
      " ".repeat(8),
      "two\nlines",
      "iloveyou",
      "x".repeat(4096),
      "x".repeat(4097),
      name,
      " BO@Campus.example ",
      "{name}!",
    )

    joined =
      anonymous().post("/join", json.object().put("name", name).put("password", password).finish())
    if joined.status() == 200 {
      expect put_password(chief, name, password).status() == 204
    } else {
      _ = sign_up(name)
      expect put_password(chief, name, password).text_at("error") == "bad_password"
    }
  })
}

test "a login that races with a new password doesn't leave a session behind" with scenarios {
  with_server(() => {
    chief = log_in("chief")
    _ = hire(chief, "bo", "editor")
    (login, replaced) = simulate(
      only: [],
      () => tasks.all(
        () => post_login("bo", "bo password"),
        () => put_password(chief, "bo", "a fresh password"),
      ),
    )

    expect replaced.status() == 204
    expect login.status() == 401 or as_user("bo").with_login(login).get("/pages").status() == 401
  })
}

test "the chief can take on someone whose name is an email address" with scenarios {
  with_server(() => {
    chief = log_in("chief")
    ann = on_shift(chief, "ann@campus.example", "12:00")
    expect ann.get("/editors").text_at("editors.0.name") == "ann@campus.example"
    expect ann.delete("/editors/ann@campus.example/pace").status() == 204
    expect set_role(chief, "ann@campus.example", "outsider").status() == 200
    expect ann.get("/editors").status() == 403
  })
}

test "someone who isn't on the staff, or no longer is, can't tell that a story was filed"
    with scenarios {
  two_worlds.run(with_server, worlds => {
    chief = log_in("chief")
    (ann, former) = (on_shift(chief, "ann", "12:00"), on_shift(chief, "former", "12:00"))
    _ = set_role(chief, "former", "outsider")
    page = add_page(chief, "Front", "11:00")
    outsiders = [former, sign_up("stranger"), anonymous()]
    story = worlds.secretly(owner: ann, outsiders, () => post_story(ann, page, 500)).text_at("id")

    // The comparison can't make up these requests by itself.
    for outsider in outsiders {
      _ = outsider.post("/stories/{story}/first_reading/finish", `{}`)
      _ = outsider.post("/stories/{story}/first_reading/release", "")
      _ = post_text(outsider, story, 3)
      _ = outsider.patch("/stories/{story}", `{"words":3}`)
      _ = put_coauthors(outsider, story, [])
    }
  })
}

// ## Pages

test "only the chief lists a page, which needs a name and a closing time" with scenarios {
  with_server(() => {
    chief = log_in("chief")
    listed = post_page(chief, "Front", "11:00")
    expect listed.status() == 201 and listed.text_at("closes_at") == at("11:00")
    expect post_page(chief, " ", "11:00").status() == 400
    expect post_page(chief, "Front", "25:00").status() == 400
    expect post_page(sign_up("ann"), "Front", "11:00").status() == 403
    expect post_page(anonymous(), "Front", "11:00").status() == 401
  })
}

test "the chief revises a page, and deletes one that has no stories" with scenarios {
  with_server(() => {
    chief = log_in("chief")
    (front, back) = (add_page(chief, "Front", "11:00"), add_page(chief, "Back", "12:00"))
    revised = chief.patch("/pages/{front}", json.object().put("closes_at", at("13:00")).finish())
    expect revised.text_at("name") == "Front" and revised.json_at("slipped") == "false"
    expect chief.patch("/pages/{front}", `{"slipped":true}`).json_at("slipped") == "true"
    expect chief.get("/pages").text_at("pages.0.id") == back

    _ = file(chief, front, 3)
    expect chief.delete("/pages/{front}").text_at("error") == "has_stories"
    expect chief.delete("/pages/{back}").status() == 204
    expect chief.get("/pages").int_at("pages.size") == 1
  })
}

test "a page closes only when every task is done, and then it's fixed" with scenarios {
  with_server(() => {
    chief = log_in("chief")
    (ann, bo) = (on_shift(chief, "ann", "12:00"), on_shift(chief, "bo", "12:00"))
    page = add_page(chief, "Front", "11:00")
    story = file(chief, page, 500)
    expect work(ann).size == 2
    last = next(bo)
    expect chief.post("/pages/{page}/close", "").text_at("error") == "unfinished"
    _ = finish(bo, last)
    expect chief.post("/pages/{page}/close", "").is_time_near("closed_at", 0s)

    for reply in [
      post_story(ann, page, 3),
      chief.delete("/stories/{story}"),
      chief.patch("/pages/{page}", `{"name":"Back"}`),
      chief.post("/pages/{page}/close", ""),
      chief.delete("/pages/{page}"),
    ] {
      expect reply.text_at("error") == "page_closed"
    }

    expect ann.get("/pages").int_at("pages.size") == 0
    expect ann.get("/pages?closed=true").text_at("pages.0.id") == page
  })
}

test "a story that's filed as its page closes either stops that or is refused" with scenarios {
  with_server(() => {
    chief = log_in("chief")
    page = add_page(chief, "Front", "11:00")
    statuses = simulate(
      only: [],
      () => tasks.all(
        () => chief.post("/pages/{page}/close", "").status(),
        () => post_story(chief, page, 3).status(),
      ),
    )

    expect statuses == (200, 409) or statuses == (409, 201)
  })
}

test "64 pages can be open at once" with scenarios {
  with_server(() => {
    chief = log_in("chief")
    pages = List.filled_by(64, _ => add_page(chief, "Page", "11:00"))
    expect post_page(chief, "Extra", "11:00").status() == 409
    _ = chief.post("/pages/{pages[0]}/close", "")
    expect post_page(chief, "Extra", "11:00").status() == 201
  })
}

test "closed pages are listed 64 at a time, the latest closing time first" with scenarios {
  with_server(() => {
    chief = begin_evening()
    clocks = List.filled_by(65, i => "{20 + i / 60}:{(i % 60).zero_pad(2)}")

    // They're closed in another order than their times'.
    for i in 0..65 {
      page = add_page(chief, "Page", clocks[(7 * i + 3) % 65])
      expect chief.post("/pages/{page}/close", "").status() == 200
    }

    first = chief.get("/pages?closed=true")
    expect first.int_at("pages.size") == 64
    for i in 0..64 {
      expect first.text_at("pages.{i}.closes_at") == at(clocks[64 - i])
    }

    rest = chief.get("/pages?closed=true&from={first.text_at("next")}")
    expect rest.int_at("pages.size") == 1 and rest.text_at("pages.0.closes_at") == at("20:00")
    expect not rest.contains(`"next"`)
  })
}

// ## Stories

test "a story is filed to a page, and its words are counted" with scenarios {
  with_server(() => {
    chief = log_in("chief")
    (wes, page) = (hire(chief, "wes", "writer"), add_page(chief, "Front", "11:00"))
    story = chief.get("/stories/{file(wes, page, 3)}")
    expect story.int_at("words") == 3 and story.text_at("author") == "wes"
    expect story.text_at("text") == "word word word "
    expect wes.get("/pages/{page}").text_at("stories.0.id") == story.text_at("id")

    expect post_story(wes, page, 0).status() == 400
    expect post_story(wes, page, 20_000).status() == 201
    expect post_story(wes, page, 20_001).status() == 400
    expect post_story(wes, "no-such-page", 3).status() == 404
  })
}

test "a page holds 30 stories" with scenarios {
  with_server(() => {
    chief = log_in("chief")
    page = add_page(chief, "Briefs", "11:00")
    for _ in 0..30 { expect post_story(chief, page, 1).status() == 201 }
    expect post_story(chief, page, 1).text_at("error") == "page_full"
  })
}

test "only its author or the chief withdraws a story" with scenarios {
  with_server(() => {
    chief = log_in("chief")
    (wes, ann) = (hire(chief, "wes", "writer"), hire(chief, "ann", "editor"))
    page = add_page(chief, "Front", "11:00")
    (first, second) = (file(wes, page, 3), file(wes, page, 3))
    expect ann.delete("/stories/{first}").status() == 403
    expect wes.delete("/stories/{first}").status() == 204
    expect wes.get("/stories/{first}").status() == 404
    expect chief.delete("/stories/{second}").status() == 204
    expect wes.get("/pages/{page}").int_at("stories.size") == 0
  })
}

test "a page's name, a title and a headline have up to 200 characters" with scenarios {
  with_server(() => {
    chief = begin_evening()
    (longest, too_long) = ("é".repeat(200), "é".repeat(201))
    expect post_page(chief, too_long, "20:00").status() == 400
    page = post_page(chief, longest, "20:00")
    expect page.text_at("name") == longest

    ann = on_evening_shift(chief, "ann")
    for (title, status) in [(too_long, 400), (longest, 201)] {
      story = json.object().put("title", title).put("text", "word").finish()
      expect ann.post("/pages/{page.text_at("id")}/stories", story).status() == status
    }

    handout = next(ann)
    expect handout.text_at("story.title") == longest
    path = "{task_path(handout)}/finish"
    expect ann.post(path, json.object().put("headline", too_long).finish()).status() == 400
    expect ann.post(path, json.object().put("headline", longest).finish()).text_at("headline")
      == longest
  })
}

// ## Expected stories

fn post_expected(by: TestClient, page: Str, author: Str, words: Int, clock: Str) -> Reply {
  listing = json.object()
    .put("title", "Vote")
    .put("author", author)
    .put("words", words)
    .put("expected_at", at(clock))
  by.post("/pages/{page}/expected", listing.finish())
}

fn add_expected(chief: TestClient, page: Str, author: Str, words: Int, clock: Str) -> Text {
  post_expected(chief, page, author, words, clock).text_at("id")
}

fn post_text(by: TestClient, story: Str, words: Size) -> Reply {
  by.post("/stories/{story}/file", json.object().put("text", "word ".repeat(words)).finish())
}

test "an expected story outlasts a restart, and holds its page until its author files it"
    with scenarios {
  with_server(() => {
    chief = log_in("chief")
    (wes, ann) = (hire(chief, "wes", "writer"), hire(chief, "ann", "editor"))
    page = add_page(chief, "Front", "20:00")
    listed = post_expected(chief, page, "wes", 500, "19:30")
    expect listed.status() == 201 and listed.text_at("expected_at") == at("19:30")
    story = listed.text_at("id")

    power_loss()
    start([])
    expect wes.get("/pages/{page}").json_at("stories.0") == listed.body
    expect wes.get("/stories/{story}").body == listed.body and not listed.contains(`"text"`)
    for task in ["first_reading", "second_reading", "headline"] {
      expect listed.text_at("tasks.{task}.status") == "waiting"
    }

    expect chief.post("/pages/{page}/close", "").text_at("error") == "unfinished"
    expect chief.delete("/pages/{page}").text_at("error") == "has_stories"
    expect outlooks(chief) == ["let_slip"]
    for by in [ann, chief] { expect post_text(by, story, each(0, 300)).status() == 403 }
    for words in [0, 20_001] { expect post_text(wes, story, Size(words)).status() == 400 }

    // A story that's filed straight to the page is another one.
    _ = file(wes, page, 3)
    expect wes.get("/stories/{story}").body == listed.body

    filed = post_text(wes, story, 300)
    expect filed.status() == 200 and not filed.contains("expected_at")
    expect (filed.text_at("id"), filed.text_at("title")) == (story, "Vote")
    expect filed.int_at("words") == 300
    expect wes.get("/stories/{story}").text_at("text") == "word ".repeat(300)

    for reply in [post_text(wes, story, 5), wes.patch("/stories/{story}", `{"words":5}`)] {
      expect reply.status() == 409 and reply.text_at("error") == "already_filed"
    }

    expect post_text(ann, story, 5).status() == 403
    expect ann.patch("/stories/{story}", `{"words":5}`).status() == 403
    expect wes.get("/pages/{page}").json_at("stories.0") == filed.body
  })
}

test "only the chief lists a story, for someone on the staff and a page with room" with scenarios {
  with_server(() => {
    chief = log_in("chief")
    (wes, _) = (hire(chief, "wes", "writer"), sign_up("stranger"))
    (page, closed) = (add_page(chief, "Front", "20:00"), add_page(chief, "Ads", "20:00"))
    _ = chief.post("/pages/{closed}/close", "")
    expect post_expected(wes, page, "wes", 500, "19:30").status() == 403
    expect post_expected(chief, page, "nobody", 500, "19:30").status() == 404
    expect post_expected(chief, "no-such-page", "wes", 500, "19:30").status() == 404
    expect post_expected(chief, page, "stranger", 500, "19:30").text_at("error") == "not_staff"
    expect post_expected(chief, closed, "wes", 500, "19:30").text_at("error") == "page_closed"
    for words in [0, 50_001] {
      expect post_expected(chief, page, "wes", words, "19:30").status() == 400
    }

    for _ in 0..29 { _ = file(wes, page, 1) }
    story = add_expected(chief, page, "wes", each(1, 50_000), "08:00")
    for reply in [post_expected(chief, page, "wes", 500, "19:30"), post_story(wes, page, 1)] {
      expect reply.status() == 409 and reply.text_at("error") == "page_full"
    }

    expect post_text(wes, story, 20_000).int_at("words") == 20_000
  })
}

test "only its author or the chief revises or withdraws an expected story" with scenarios {
  with_server(() => {
    chief = log_in("chief")
    (wes, ann) = (hire(chief, "wes", "writer"), hire(chief, "ann", "editor"))
    page = add_page(chief, "Front", "20:00")
    path = "/stories/{add_expected(chief, page, "wes", 500, "19:30")}"
    (by, before) = (if each(false, true) { wes } else { chief }, wes.get(path).body)

    for body in [`{"words":600}`, `{"words":0}`] { expect ann.patch(path, body).status() == 403 }
    for body in [`{"words":0}`, `{"words":50001}`, `{"words":600,"expected_at":"soon"}`] {
      expect by.patch(path, body).status() == 400
    }

    expect by.patch(path, `{}`).body == before
    expect by.patch(path, `{"words":600}`).text_at("expected_at") == at("19:30")
    revised = by.patch(path, json.object().put("expected_at", at("19:55")).finish())
    expect (revised.int_at("words"), revised.text_at("expected_at")) == (600, at("19:55"))

    expect ann.delete(path).status() == 403 and by.delete(path).status() == 204
    expect outlooks(chief) == ["empty"]
  })
}

test "of two texts that are filed at once, one is kept, and a patch can't change its length"
    with scenarios {
  with_server(() => {
    chief = log_in("chief")
    wes = hire(chief, "wes", "writer")
    story = add_expected(chief, add_page(chief, "Front", "20:00"), "wes", 500, "19:30")
    (first, second, _) = simulate(
      only: [],
      () => tasks.all(
        () => post_text(wes, story, 1).status(),
        () => post_text(wes, story, 2).status(),
        () => chief.patch("/stories/{story}", `{"words":600}`).status(),
      ),
    )

    expect (first, second) == (200, 409) or (first, second) == (409, 200)
    (shown, words) = (wes.get("/stories/{story}"), if first == 200 { 1 } else { 2 })
    expect shown.int_at("words") == words and shown.text_at("text") == "word ".repeat(words)
  })
}

test "editors wait for a story that's expected, and never get their own to read" with scenarios {
  with_server(() => {
    chief = log_in("chief")
    editors = ["ann", "bo", "cy"].map(name => on_shift(chief, name, "12:00"))
    story = add_expected(chief, add_page(chief, "Front", "11:00"), "ann", 500, "09:30")
    for editor in editors {
      reply = next(editor)
      expect reply.status() == 409 and reply.text_at("error") == "waiting_for_copy"
    }

    _ = post_text(editors[0], story, 500)
    expect work(editors[0]) == ["headline"]
    expect work(editors[1]).size == 1 and work(editors[2]).size == 1
    expect outlooks(chief) == ["ready"]
  })
}

test "the plan names a late story's writer, until they give a new time or file it" with scenarios {
  with_server(() => {
    chief = log_in("chief")
    (ann, _) = (on_shift(chief, "ann", "12:00"), on_shift(chief, "bo", "12:00"))
    (wes, page) = (hire(chief, "wes", "writer"), add_page(chief, "Front", "10:00"))
    story = add_expected(chief, page, "wes", 500, "09:30")
    early = chief.get("/plan")
    expect early.json_at("late_stories") == "[]" and early.int_at("pages.0.awaiting") == 1
    expect early.text_at("pages.0.ready_at") == at("09:43:30")

    move_clock(31m)
    late = json.object()
      .put("id", story)
      .put("title", "Vote")
      .put("author", "wes")
      .put("coauthors", List<Text>())
      .put("page", page)
      .put("expected_at", at("09:30"))
    expect chief.get("/plan").json_at("late_stories") == "[{late.finish()}]"
    expect chief.get("/plan").is_time_near("bookings.0.starts_at", 75s)

    _ = wes.patch("/stories/{story}", json.object().put("expected_at", at("09:55")).finish())
    put_off = chief.get("/plan")
    expect put_off.json_at("late_stories") == "[]"
    expect put_off.text_at("let_slip.0.reason") == "copy_too_late"
    expect next(ann).text_at("error") == "nothing_fits"

    move_clock(4m)
    _ = post_text(wes, story, 250)
    filed = chief.get("/plan")
    expect filed.is_time_near("pages.0.ready_at", 8m + 15s)
    expect filed.int_at("pages.0.awaiting") == 0 and next(ann).text_at("story.id") == story
  })
}

// A later plan would otherwise be free to choose Arts, which closes first.
test "the plan that has an editor wait is the one that's kept to" with scenarios {
  with_server(() => {
    chief = log_in("chief")
    (ann, _) = (on_shift(chief, "ann", "12:00"), on_shift(chief, "bo", "12:00"))
    _ = add_expected(chief, add_page(chief, "Front", "09:46"), "chief", 500, "09:30")
    expect next(ann).text_at("error") == "waiting_for_copy"

    _ = add_expected(chief, add_page(chief, "Arts", "09:45"), "chief", 500, "09:30")
    expect outlooks(chief) == ["let_slip", "on_time"]
  })
}

test "an expected story stays in the plan while its author is let go" with scenarios {
  with_server(() => {
    chief = begin_evening()
    for name in ["ann", "bo"] { _ = on_evening_shift(chief, name) }
    wes = hire(chief, "wes", "writer")
    story = add_expected(chief, add_page(chief, "Front", "20:00"), "wes", 500, "19:30")

    expect set_role(chief, "wes", "outsider").status() == 200
    plan = chief.get("/plan")
    expect plan.text_at("pages.0.outlook") == "on_time" and plan.int_at("pages.0.awaiting") == 1
    expect post_text(wes, story, 500).status() == 403

    expect set_role(chief, "wes", "writer").status() == 200
    expect post_text(wes, story, 500).status() == 200
  })
}

// ## Co-authors

fn put_coauthors(by: TestClient, story: Str, names: [Text]) -> Reply {
  by.put("/stories/{story}/coauthors", json.object().put("names", names).finish())
}

fn coauthors_of(client: TestClient, story: Str) -> Text {
  client.get("/stories/{story}").json_at("coauthors")
}

fn is_conflict(reply: Reply, code: Str) -> Bool {
  reply.status() == 409 and reply.text_at("error") == code
}

// Wes has filed the only story on the page.
data Newsroom { chief: TestClient, wes: TestClient, page: Text, story: Text }

fn newsroom() -> Newsroom {
  chief = log_in("chief")
  for name in ["wyn", "val", "uma", "tom"] { _ = hire(chief, name, "writer") }
  (wes, page) = (hire(chief, "wes", "writer"), add_page(chief, "Front", "11:00"))
  Newsroom { chief, wes, page, story: file(wes, page, 500) }
}

test "co-authors are shown in their order, outlast a restart, and are replaced or cleared"
    with scenarios {
  with_server(() => {
    Newsroom { chief, wes, page, story } = newsroom()
    before = wes.get("/stories/{story}")
    expect before.json_at("coauthors") == "[]"
    shared = put_coauthors(wes, story, ["WYN", "val"])
    expect shared.status() == 200 and shared.text_at("author") == "wes"
    expect shared.json_at("coauthors") == `["wyn","val"]`

    power_loss()
    start([])
    expect coauthors_of(wes, story) == `["wyn","val"]`
    expect wes.get("/pages/{page}").json_at("stories.0") == shared.body
    expect wes.get("/pages").json_at("pages.0.stories.0") == shared.body

    expect put_coauthors(chief, story, ["uma", "val", "tom"]).status() == 200
    expect coauthors_of(wes, story) == `["uma","val","tom"]`
    expect put_coauthors(wes, story, []).status() == 200
    expect wes.get("/stories/{story}").body == before.body
  })
}

test "a co-author's name matches as at login, and is shown as they spelled it" with scenarios {
  with_server(() => {
    Newsroom { chief, wes, story, .. } = newsroom()
    for name in ["Zed", "eve@campus.example"] { _ = hire(chief, name, "writer") }
    shared = put_coauthors(wes, story, [" zED ", "EVE@campus.example", "Chief"])
    expect shared.json_at("coauthors") == `["Zed","eve@campus.example","chief"]`
  })
}

test "a list of co-authors that's refused changes nothing" with scenarios {
  with_server(() => {
    Newsroom { chief, wes, story, .. } = newsroom()
    _ = (sign_up("oz"), put_coauthors(wes, story, ["wyn"]))
    path = "/stories/{story}/coauthors"
    for body in [
      `{}`,
      `{"names":null}`,
      `{"names":["wyn","val","uma","tom"]}`,
      `{"names":["val","Val"]}`,
      `{"names":["wes"]}`,
    ] {
      for by in [wes, chief] { expect by.put(path, body).status() == 400 }
    }

    expect put_coauthors(wes, story, ["val", "nobody"]).status() == 404
    expect is_conflict(put_coauthors(wes, story, ["val", "oz"]), "not_staff")
    for by in [log_in("wyn"), log_in("val"), hire(chief, "ann", "editor")] {
      for body in [`{"names":["val"]}`, `{"names":["nobody"]}`, `{}`] {
        expect by.put(path, body).status() == 403
        for caller in [wes, by] {
          expect caller.put("/stories/no-such-story/coauthors", body).status() == 404
        }
      }
    }

    expect coauthors_of(wes, story) == `["wyn"]`
  })
}

test "a late story shows its co-authors, who can't patch, file or withdraw it" with scenarios {
  with_server(() => {
    Newsroom { chief, wes, page, .. } = newsroom()
    story = add_expected(chief, page, "wes", 500, "08:50")
    expect put_coauthors(chief, story, ["wyn"]).status() == 200
    plan = chief.get("/plan")
    expect plan.text_at("late_stories.0.author") == "wes"
    expect plan.json_at("late_stories.0.coauthors") == `["wyn"]`

    wyn = log_in("wyn")
    expect wyn.patch("/stories/{story}", `{"words":600}`).status() == 403
    expect post_text(wyn, story, 300).status() == 403
    expect wyn.delete("/stories/{story}").status() == 403
    expect post_text(wes, story, 300).json_at("coauthors") == `["wyn"]`
  })
}

test "a byline can change while its story is edited, until the page closes" with scenarios {
  with_server(() => {
    Newsroom { chief, wes, page, story } = newsroom()
    _ = put_coauthors(wes, story, ["wyn"])
    ann = on_shift(chief, "ann", "12:00")
    handout = next(ann)
    expect handout.json_at("story.coauthors") == `["wyn"]`
    done = finish(ann, handout)
    shared = put_coauthors(wes, story, ["wyn", "val"])
    expect shared.status() == 200 and shared.json_at("tasks") == done.json_at("tasks")

    _ = (work(ann), work(on_shift(chief, "bo", "12:00")))
    expect chief.post("/pages/{page}/close", "").status() == 200
    for by in [wes, chief] {
      expect is_conflict(put_coauthors(by, story, []), "page_closed")
    }

    expect put_coauthors(ann, story, []).status() == 403
    expect coauthors_of(wes, story) == `["wyn","val"]`
  })
}

test "a co-author who's let go stays on the byline, until it's replaced" with scenarios {
  with_server(() => {
    Newsroom { chief, wes, story, .. } = newsroom()
    _ = put_coauthors(wes, story, ["wyn", "val"])
    expect set_role(chief, "wyn", "outsider").status() == 200
    expect is_conflict(put_coauthors(wes, story, ["val", "wyn"]), "not_staff")
    expect coauthors_of(wes, story) == `["wyn","val"]`
    expect put_coauthors(wes, story, ["val"]).json_at("coauthors") == `["val"]`
  })
}

test "a co-author who becomes an editor may only headline the story" with scenarios {
  with_server(() => {
    Newsroom { chief, wes, story, .. } = newsroom()
    _ = (put_coauthors(wes, story, ["wyn"]), set_role(chief, "wyn", "editor"))
    _ = (put_shifts(chief, "wyn", [("09:00", "12:00")]), on_shift(chief, "ann", "12:00"))
    expect chief.get("/plan").text_at("let_slip.0.reason") == "nobody_in_time"
    expect work(log_in("wyn")) == ["headline"]
  })
}

test "a reader can join the byline only if their reading is put back" with scenarios {
  with_server(() => {
    Newsroom { chief, wes, story, .. } = newsroom()
    (ann, bo) = (on_shift(chief, "ann", "09:30"), on_shift(chief, "bo", "09:30"))
    (anns, bos) = (next_reading(ann), next_reading(bo))
    _ = finish(bo, bos)

    // After an hour Ann's shift is over, but she could still finish.
    move_clock(each(1m, 1h))
    before = wes.get("/stories/{story}").body
    for name in ["ann", "bo"] {
      for by in [wes, chief] {
        expect is_conflict(put_coauthors(by, story, ["val", name]), "is_reader")
      }
    }

    expect wes.get("/stories/{story}").body == before
    expect chief.post("{task_path(anns)}/release", "").status() == 204
    expect put_coauthors(wes, story, ["ann"]).status() == 200
    expect is_conflict(finish(ann, anns), "not_yours")
  })
}

test "an editor who asks for work as they're made a co-author gets the reading or the byline"
    with scenarios {
  with_server(() => {
    Newsroom { chief, wes, story, .. } = newsroom()
    ann = on_shift(chief, "ann", "12:00")
    (shared, handout) =
      simulate(only: [], () => tasks.all(() => put_coauthors(wes, story, ["ann"]), () => next(ann)))

    is_reader = handout.text_at("task") != "headline"
    expect shared.status() == if is_reader { 409 } else { 200 }
    expect coauthors_of(wes, story) == if is_reader { "[]" } else { `["ann"]` }
  })
}

// ## Shifts

test "an editor lists their shifts in any order, with gaps between them" with scenarios {
  with_server(() => {
    ann = hire(log_in("chief"), "ann", "editor")
    listed = put_shifts(ann, "ann", [("12:00", "13:00"), ("09:00", "10:00")])
    expect listed.text_at("shifts.0.ends_at") == at("10:00")
    expect listed.int_at("seconds_per_1000_words") == 1200
    expect listed.int_at("seconds_per_headline") == 180

    expect put_shifts(ann, "ann", [("10:00", "10:00")]).status() == 400
    touching = put_shifts(ann, "ann", [("10:00", "11:00"), ("09:00", "10:00")])
    expect touching.text_at("error") == "shifts_overlap"
    expect ann.get("/editors").int_at("editors.0.shifts.size") == 2
  })
}

test "an editor has at most 12 shifts" with scenarios {
  with_server(() => {
    ann = hire(begin_evening(), "ann", "editor")
    clocks = List.filled_by(13, i => ("{10 + i}:00", "{10 + i}:30"))
    shifts = clocks.map(it => (it.0[..], it.1[..]))
    twelve = put_shifts(ann, "ann", shifts[..12])
    expect twelve.status() == 200 and twelve.int_at("shifts.size") == 12

    thirteen = put_shifts(ann, "ann", shifts)
    expect thirteen.status() == 400 and thirteen.text_at("error") == "too_many_shifts"
    expect ann.get("/editors").json_at("editors.0") == twelve.body
  })
}

test "only editors have shifts, which they or the chief can set" with scenarios {
  with_server(() => {
    chief = log_in("chief")
    (ann, wes) = (on_shift(chief, "ann", "10:00"), hire(chief, "wes", "writer"))
    expect put_shifts(ann, "chief", []).status() == 403
    expect put_shifts(wes, "wes", []).status() == 403
    expect put_shifts(chief, "wes", []).text_at("error") == "not_an_editor"
    expect put_shifts(chief, "ann", [("09:00", "09:30")]).status() == 200

    expect set_role(chief, "ann", "writer").status() == 200
    expect chief.get("/editors").int_at("editors.size") == 0
  })
}

// In UTC, this is in the year 10000.
test "a shift can't end later than RFC 3339 can show" with scenarios {
  with_server(() => {
    ann = hire(log_in("chief"), "ann", "editor")
    endless =
      `{"shifts":[{"starts_at":"2027-03-01T09:00:00Z","ends_at":"9999-12-31T23:59:59-05:00"}]}`
    expect ann.put("/editors/ann/shifts", endless).status() == 400
  })
}

// ## Tasks

test "a story gets a headline, and readings by two editors who didn't write it" with scenarios {
  with_server(() => {
    chief = log_in("chief")
    ann = on_shift(chief, "ann", "12:00")
    story = file(ann, add_page(chief, "Front", "11:00"), 500)
    expect work(ann) == ["headline"]
    expect work(on_shift(chief, "bo", "12:00")).size == 1
    expect work(on_shift(chief, "cy", "12:00")).size == 1

    shown = chief.get("/stories/{story}")
    readers = ["first", "second"].map(it => shown.text_at("tasks.{it}_reading.editor"))
    expect readers.sorted() == ["bo", "cy"] and shown.text_at("headline") == "Dean out"
  })
}

test "an editor keeps their task until they finish it, or they or the chief release it"
    with scenarios {
  with_server(() => {
    chief = log_in("chief")
    (ann, bo) = (on_shift(chief, "ann", "12:00"), on_shift(chief, "bo", "12:00"))
    _ = file(chief, add_page(chief, "Front", "11:00"), 2)
    handout = next(ann)
    expect handout.text_at("story.text") == "word word " and next(ann).body == handout.body
    expect finish(bo, handout).text_at("error") == "not_yours"

    release = "{task_path(handout)}/release"
    expect bo.post(release, "").status() == 403
    expect chief.post(release, "").status() == 204
    expect ann.post(release, "").text_at("error") == "not_held"
    expect finish(ann, handout).text_at("error") == "not_yours"
    expect ann.post("{task_path(next(ann))}/release", "").status() == 204
  })
}

test "an editor who's about to leave only gets what they have time for" with scenarios {
  with_server(() => {
    chief = log_in("chief")
    ann = on_shift(chief, "ann", "09:09")
    _ = file(chief, add_page(chief, "Front", "11:00"), 500)
    expect work(ann) == ["headline"]
    expect next(ann).text_at("error") == "nothing_fits"
    move_clock(10m)
    expect next(ann).text_at("error") == "off_shift"
  })
}

// Does any headlines that come first.
fn next_reading(editor: TestClient) -> Reply {
  loop {
    handout = next(editor)
    if handout.text_at("task") != "headline" { return handout }
    _ = finish(editor, handout)
  }
}

test "an editor's estimates follow their measured pace, until it's forgotten" with scenarios {
  with_server(() => {
    chief = log_in("chief")
    (ann, bo) = (on_shift(chief, "ann", "12:00"), hire(chief, "bo", "editor"))
    page = add_page(chief, "Front", "12:00")
    for _ in 0..2 { _ = file(chief, page, 500) }

    first = next_reading(ann)
    expect first.is_time_near("due_at", 10m)
    move_clock(30m)
    _ = finish(ann, first)
    expect next_reading(ann).is_time_near("due_at", 20m)

    expect bo.delete("/editors/ann/pace").status() == 403
    expect ann.delete("/editors/ann/pace").status() == 204
    editors = ann.get("/editors")
    expect editors.int_at("editors.0.seconds_per_1000_words") == 1200
    expect editors.int_at("editors.0.shifts.size") == 1
  })
}

test "a reading that's finished with a headline is refused, and stays its holder's" with scenarios {
  with_server(() => {
    chief = begin_evening()
    ann = on_evening_shift(chief, "ann")
    _ = file(hire(chief, "wes", "writer"), add_page(chief, "Front", "20:00"), 500)
    handout = next_reading(ann)
    refused = ann.post("{task_path(handout)}/finish", `{"headline":"Dean out"}`)
    expect refused.status() == 400 and refused.text_at("error") == "bad_headline"
    expect next(ann).body == handout.body
    expect ann.post("{task_path(handout)}/finish", `{}`).status() == 200
  })
}

test "an editor who's taken on again starts afresh, but still isn't given the other reading"
    with scenarios {
  with_server(() => {
    chief = begin_evening()
    (ann, _) = (on_evening_shift(chief, "ann"), on_evening_shift(chief, "bo"))
    _ = file(hire(chief, "wes", "writer"), add_page(chief, "Front", "20:00"), 500)
    reading = next(ann)
    expect reading.text_at("task") != "headline" and finish(ann, reading).status() == 200
    expect ann.get("/editors").text_at("editors.0.name") == "ann"
    expect ann.get("/editors").int_at("editors.0.seconds_per_1000_words") == 601

    for role in ["writer", "editor"] { expect set_role(chief, "ann", role).status() == 200 }
    listed = ann.get("/editors")
    expect listed.int_at("editors.size") == 1 and listed.text_at("editors.0.name") == "bo"
    expect is_conflict(next(ann), "off_shift")

    expect put_shifts(ann, "ann", [("18:00", "22:00")]).int_at("seconds_per_1000_words") == 1200
    expect work(ann) == ["headline"] and is_conflict(next(ann), "nothing_fits")
  })
}

test "a task can be finished after the shift, until someone else is given it" with scenarios {
  with_server(() => {
    chief = log_in("chief")
    (ann, bo) = (on_shift(chief, "ann", "09:15"), on_shift(chief, "bo", "09:15"))
    _ = file(chief, add_page(chief, "Front", "11:00"), 500)
    (anns, bos) = (next(ann), next(bo))
    move_clock(1h)
    expect next(ann).text_at("error") == "off_shift"
    expect finish(ann, anns).status() == 200
    expect ann.get("/editors").int_at("editors.0.seconds_per_1000_words") == 1200
    expect ann.get("/editors").int_at("editors.1.seconds_per_1000_words") == 1200

    expect work(on_shift(chief, "cy", "12:00")).size == 2
    expect finish(bo, bos).text_at("error") == "not_yours"
  })
}

test "a task is taken back if the shift gets too short for it, or the editor is let go"
    with scenarios {
  with_server(() => {
    chief = log_in("chief")
    ann = on_shift(chief, "ann", "09:15")
    story = file(chief, add_page(chief, "Front", "11:00"), 500)
    status = "tasks.{next(ann).text_at("task")}.status"
    _ = put_shifts(ann, "ann", [("09:00", "09:11")])
    expect chief.get("/stories/{story}").text_at(status) == "held"
    _ = put_shifts(ann, "ann", [("09:00", "09:02"), ("09:03", "12:00")])
    expect chief.get("/stories/{story}").text_at(status) == "waiting"

    move_clock(5m)
    expect next(ann).status() == 200
    _ = set_role(chief, "ann", "writer")
    expect not chief.get("/stories/{story}").contains("held")
  })
}

test "editors who ask at the same time get different tasks, and one each" with scenarios {
  with_server(() => {
    chief = log_in("chief")
    editors = [on_shift(chief, "ann", "12:00"), on_shift(chief, "bo", "12:00")]
    _ = file(chief, add_page(chief, "Front", "11:00"), 500)
    paths = simulate(only: [], () => tasks.map_index(4, i => task_path(next(editors[i % 2]))))
    expect paths[0] == paths[2] and paths[1] == paths[3] and paths[0] != paths[1]
  })
}

// ## The plan

fn outlooks(client: TestClient) -> List<Text> {
  plan = client.get("/plan")
  List.filled_by(Size(plan.int_at("pages.size")), i => plan.text_at("pages.{i}.outlook"))
}

test "the plan follows a page from empty to ready" with scenarios {
  with_server(() => {
    chief = log_in("chief")
    page = add_page(chief, "Front", "11:00")
    expect outlooks(chief) == ["empty"]

    _ = file(chief, page, 500)
    ann = on_shift(chief, "ann", "12:00")
    expect chief.get("/plan").text_at("let_slip.0.reason") == "nobody_in_time"

    bo = on_shift(chief, "bo", "12:00")
    plan = chief.get("/plan")
    expect plan.int_at("let_slip.size") == 0 and plan.int_at("bookings.size") == 3
    expect plan.text_at("pages.0.ready_at") == at("09:13:30")

    _ = work(ann)
    last = next(bo)
    expect chief.get("/plan").text_at("pages.0.ready_at") == last.text_at("due_at")
    _ = finish(bo, last)
    expect outlooks(chief) == ["ready"]
  })
}

test "the plan shows each booking under its editor's name" with scenarios {
  with_server(() => {
    chief = log_in("chief")
    for name in ["ann", "bo"] {
      _ = hire(chief, name, "editor")
      _ = put_shifts(chief, name, [(if name == "ann" { "10:00" } else { "10:30" }, "12:00")])
    }

    story = file(chief, add_page(chief, "Front", "11:00"), 500)
    plan = chief.get("/plan")
    for position, (editor, task, from, to) in [
      ("ann", "first_reading", "10:00:15", "10:10:15"),
      ("ann", "headline", "10:10:30", "10:13:30"),
      ("bo", "second_reading", "10:30:15", "10:40:15"),
    ] {
      expected = json.object()
        .put("editor", editor)
        .put("story", story)
        .put("task", task)
        .put("starts_at", at(from))
        .put("ends_at", at(to))
      expect plan.json_at("bookings.{position}") == expected.finish()
    }

    expect plan.text_at("pages.0.ready_at") == at("10:40:15")
  })
}

test "the 15 seconds after a task outlast a restart, but don't hold the editor up" with scenarios {
  with_server(() => {
    chief = log_in("chief")
    editors = [on_shift(chief, "bo", "12:00"), on_shift(chief, "ann", "12:00")]
    _ = file(chief, add_page(chief, "Front", "11:00"), 500)
    handouts = editors.map(editor => next(editor))
    move_clock(10m)
    for position, editor in editors { _ = finish(editor, handouts[position]) }
    _ = put_shifts(chief, "bo", [])

    move_clock(5s)
    plan = chief.get("/plan")
    expect plan.is_time_near("bookings.0.starts_at", 10s)
    power_loss()
    start([])
    expect chief.get("/plan").body == plan.body
    expect next(editors[1]).is_time_near("due_at", 3m)
  })
}

test "an overloaded night names a page to let slip, and the chief may choose another"
    with scenarios {
  with_server(() => {
    chief = log_in("chief")
    for name in ["ann", "bo"] { _ = on_shift(chief, name, "12:00") }
    (arts, front) = (add_page(chief, "Arts", "09:20"), add_page(chief, "Front", "09:21"))
    for page in [arts, front] { _ = file(chief, page, 500) }

    plan = chief.get("/plan")
    expect plan.int_at("let_slip.size") == 1 and plan.text_at("let_slip.0.name") == "Front"
    expect plan.text_at("let_slip.0.reason") == "no_room"

    _ = chief.patch("/pages/{arts}", `{"slipped":true}`)
    expect outlooks(chief) == ["slipped", "on_time"]

    move_clock(21m)
    expect chief.get("/plan").text_at("let_slip.0.reason") == "past_closing"
  })
}

test "editors who offer to stay longer don't change which page has to slip" with scenarios {
  with_server(() => {
    chief = log_in("chief")
    for name in ["ann", "bo"] { _ = on_shift(chief, name, "12:00") }
    (arts, front) = (add_page(chief, "Arts", "09:20"), add_page(chief, "Front", "09:21"))
    _ = file(chief, front, 500)
    _ = chief.patch("/pages/{front}", `{"name":"News"}`)
    _ = file(chief, arts, 500)
    expect outlooks(chief) == ["let_slip", "on_time"]

    for name in ["ann", "bo"] { _ = put_shifts(chief, name, [("09:00", "12:30")]) }
    expect outlooks(chief) == ["let_slip", "on_time"]
  })
}

test "editors who finish early don't cost a page that the chief was shown as on time"
    with scenarios {
  with_server(() => {
    chief = log_in("chief")
    editors = [on_shift(chief, "ann", "12:00"), on_shift(chief, "bo", "12:00")]
    _ = file(chief, add_page(chief, "Back", "12:00"), 500)
    handouts = editors.map(editor => next(editor))
    for (name, closes) in [("Arts", "09:25"), ("Front", "09:34")] {
      _ = file(chief, add_page(chief, name, closes), 1000)
    }

    expect outlooks(chief) == ["let_slip", "on_time", "on_time"]

    // Now there's time for Arts, but only in place of Front.
    move_clock(4m)
    for position, editor in editors { _ = finish(editor, handouts[position]) }
    expect outlooks(chief) == ["let_slip", "on_time", "on_time"]
  })
}

test "the plan names an editor who walked off, until their task is released" with scenarios {
  with_server(() => {
    chief = log_in("chief")
    (ann, bo) = (on_shift(chief, "ann", "12:00"), on_shift(chief, "bo", "12:00"))
    cy = on_shift(chief, "cy", "12:00")
    page = add_page(chief, "Front", "10:00")
    story = file(chief, page, 500)
    anns = next(ann)
    expect work(bo).size + work(cy).size == 2
    move_clock(9m)
    expect chief.get("/plan").json_at("overdue_tasks") == "[]"

    move_clock(61s)
    overdue = json.object()
      .put("story", story)
      .put("title", "Dean quits")
      .put("page", page)
      .put("task", anns.text_at("task"))
      .put("editor", "ann")
      .put("due_at", anns.text_at("due_at"))
    listed = "[{overdue.finish()}]"
    expect chief.get("/plan").json_at("overdue_tasks") == listed
    expect outlooks(chief) == ["on_time"] and next(cy).text_at("error") == "nothing_fits"

    power_loss()
    start([])
    expect chief.get("/plan").json_at("overdue_tasks") == listed
    expect chief.patch("/pages/{page}", `{"slipped":true}`).status() == 200
    expect chief.get("/plan").json_at("overdue_tasks") == listed
    expect chief.post("{task_path(anns)}/release", "").status() == 204
    expect chief.get("/plan").json_at("overdue_tasks") == "[]"
  })
}

// The clock is set back after each request.
fn ask_at_one_moment(editors: [TestClient]) -> List<Reply> {
  editors.map(editor => {
    began = Clock.monotonic()
    handout = next(editor)
    move_clock(began - Clock.monotonic())
    handout
  })
}

fn overdue_editors(client: TestClient) -> List<Text> {
  plan = client.get("/plan")
  List.filled_by(Size(plan.int_at("overdue_tasks.size")), i => {
    plan.text_at("overdue_tasks.{i}.editor")
  })
}

test "overdue tasks are listed by when they were due, and then by their editor's name"
    with scenarios {
  with_server(() => {
    chief = log_in("chief")
    editors = ["di", "bo", "cy", "ann", "ed"].map(name => on_shift(chief, name, "12:00"))
    page = add_page(chief, "Front", "11:00")
    for _ in 0..2 { _ = file(chief, page, 500) }

    handouts = ask_at_one_moment(editors)
    expect Set.of(handouts[..4].map(it => it.text_at("due_at"))).size == 1
    expect handouts[4].text_at("task") == "headline"

    move_clock(11m)
    expect overdue_editors(chief) == ["ed", "ann", "bo", "cy", "di"]
  })
}

test "those names go as they're spelled, with capitals first" with scenarios {
  sim.set_max_delay(0ms)  // Otherwise one request may take a millisecond longer to arrive.
  with_server(() => {
    chief = begin_evening()
    editors = ["ann", "Zed"].map(name => on_evening_shift(chief, name))
    _ = file(hire(chief, "wes", "writer"), add_page(chief, "Front", "20:00"), 500)
    handouts = ask_at_one_moment(editors)
    expect handouts[0].text_at("due_at") == handouts[1].text_at("due_at")

    move_clock(10m + 1s)
    expect overdue_editors(chief) == ["Zed", "ann"]
  })
}

// Three of the staff look at once. Returns the positions of the pages to let slip.
fn slips_shown_to(staff: [TestClient]) -> List<Size> {
  seen = tasks.map_index(3, i => outlooks(staff[i]))
  expect seen.all(it => it == seen[0])
  List.filled_by<Size>(seen[0].size, it => it).filter(it => seen[0][it] == "let_slip")
}

test "whatever plan was shown, more time for the work only changes it to keep more pages" (
  seed: Int,
) with scenarios {
  with_server(() => {
    chief = log_in("chief")
    names = ["ann", "bo", "cy"]
    staff = names.map(name => hire(chief, name, "editor"))
    for name in names { _ = put_shifts(chief, name, [("10:30", "12:00")]) }

    var rng = random.new(seed)
    for round in 1..=4 {
      for _ in 0..2 {
        page = add_page(chief, "Page", "11:{rng.below(20).zero_pad(2)}")
        _ = file(chief, page, Size(rng.between(500, 1000)))
      }

      before = slips_shown_to(staff)
      if rng.chance(0.5) {
        power_loss()
        start([])
      }

      _ = put_shifts(chief, names[rng.below(3)], [("10:{(30 - 4 * round).zero_pad(2)}", "12:00")])
      after = slips_shown_to(staff)
      expect after == before or after.size < before.size
    }
  })
}

// ## Failures and misuse

test "pages, stories, shifts, paces and tasks outlast a power cut" with scenarios {
  with_server(() => {
    chief = log_in("chief")
    ann = on_shift(chief, "ann", "12:00")
    _ = file(chief, add_page(chief, "Front", "11:00"), 500)
    _ = finish(ann, next(ann))
    before = (next(ann).body, ann.get("/pages").body, ann.get("/editors").body)

    power_loss()
    start([])
    expect (next(ann).body, ann.get("/pages").body, ann.get("/editors").body) == before
  })
}

test "on a full disk, the plan is shown only if it's the one that was saved" with scenarios {
  with_server(() => {
    chief = log_in("chief")
    for name in ["ann", "bo"] { _ = on_shift(chief, name, "12:00") }
    _ = file(chief, add_page(chief, "Front", "11:00"), 500)
    expect outlooks(chief) == ["on_time"]
    set_disk_fault(:full)
    expect post_page(chief, "Back", "11:00").status() == 507
    expect outlooks(chief) == ["on_time"]

    // By now there's no time for the page.
    move_clock(115m)
    expect chief.get("/plan").status() == 507
    set_disk_fault(:ok)
    wait(1m)
    expect outlooks(chief) == ["let_slip"]
  })
}

// This runs many times, each with a different crash or disk fault inside `simulate`.
test "whatever fails, acknowledged work is kept and a retry counts it once" with scenarios {
  with_server(() => {
    chief = log_in("chief")
    ann = on_shift(chief, "ann", "12:00")
    story = file(chief, add_page(chief, "Front", "11:00"), 500)
    handout = next_reading(ann)
    retrying = ann.with_header("idempotency-key", "finish")
    move_clock(30m)

    reply = simulate(() => finish(retrying, handout))
    status = "tasks.{handout.text_at("task")}.status"
    if reply.end is :status(200) { expect ann.get("/stories/{story}").text_at(status) == "done" }

    // With the starting sample, one measurement makes 40 minutes, and two would make almost 47.
    expect finish(retrying, handout).text_at(status) == "done"
    expect 2400 <= ann.get("/editors").int_at("editors.0.seconds_per_1000_words") < 2800
  })
}

test "a time is taken just if it's RFC 3339 in UTC too, and is then shown as the same moment"
    with scenarios {
  with_server(() => {
    chief = log_in("chief")
    page = add_page(chief, "Front", "11:00")
    (clock, zone) =
      (each("0000-01-01T00:00:00", "9999-12-31T23:59:59.999999"), each("Z", "+00:01", "-00:01"))
    sent = "{clock}{zone}"
    (from, to) = if sent < at("09:00") { (sent, at("09:00")) } else { (at("09:00"), sent) }
    listing = json.object().put("name", "Back").put("closes_at", sent).finish()
    shift = json.object().put("starts_at", from).put("ends_at", to).finish()
    story = add_expected(chief, page, "chief", 500, "10:00")
    expected = json.object()
      .put("title", "Vote")
      .put("author", "chief")
      .put("words", 500)
      .put("expected_at", sent)
    for (reply, field) in [
      (chief.post("/pages", listing), "closes_at"),
      (chief.patch("/pages/{page}", listing), "closes_at"),
      (chief.post("/pages/{page}/expected", expected.finish()), "expected_at"),
      (
        chief.patch("/stories/{story}", json.object().put("expected_at", sent).finish()),
        "expected_at",
      ),
      (
        chief.put("/editors/chief/shifts", "\{\"shifts\":[{shift}]}"),
        if sent == from { "shifts.0.starts_at" } else { "shifts.0.ends_at" },
      ),
    ] {
      match time.parse(sent) {
        some(moment) => expect time.parse(reply.text_at(field)) == moment
        none => expect reply.status() == 400
      }
    }
  })
}

// Takes a team through every route once, which gives the next two tests requests to vary.
fn set_up_team(name: Str) -> Customer {
  chief = log_in("chief")
  (writer, outsider) = (hire(chief, "{name}-writer", "writer"), sign_up("{name}-outsider"))
  (editor, other) = (on_shift(chief, "{name}-a", "12:00"), on_shift(chief, "{name}-b", "12:00"))

  finished = add_page(chief, "{name} finished", "10:00")
  _ = file(writer, finished, 50)
  _ = (work(editor), work(other))
  _ = chief.post("/pages/{finished}/close", "")

  page = add_page(chief, "{name} front", "11:00")
  story = file(writer, page, 500)
  _ = editor.post("{task_path(next(editor))}/release", "")
  _ = editor.delete("/editors/{name}-a/pace")
  expected = add_expected(chief, page, "{name}-writer", 500, "10:00")
  _ = writer.patch("/stories/{expected}", `{"words":400}`)
  _ = put_coauthors(writer, expected, ["{name}-b"])
  _ = post_text(writer, expected, 400)
  _ = chief.patch("/pages/{page}", `{"slipped":false}`)
  _ = chief.delete("/pages/{add_page(chief, "{name} spare", "11:00")}")

  // Teams share one desk, and the next has to be handed the same tasks as this one was.
  for id in [story, expected] { _ = writer.delete("/stories/{id}") }
  for each_name in ["{name}-a", "{name}-b"] { _ = put_shifts(chief, each_name, []) }

  _ = sign_up("{name}-forgetful")
  _ = put_password(chief, "{name}-forgetful", "a fresh password")

  spare = log_in("{name}-a")
  chiefs_only: List<Text> = [
    "POST PATCH DELETE /pages/* except /pages/:id/stories",
    "PUT /people/*",
  ]
  editors_only: List<Text> = [
    "POST /next",
    "POST /stories/* except /stories/:id/file",
    "PUT DELETE /editors/*",
  ]
  var refused: List<(TestClient, Text)> = [(outsider, "/* except /join /login /logout /healthz")]
  for routes in chiefs_only { refused.push((editor, routes)) }
  for routes in chiefs_only + editors_only { refused.push((writer, routes)) }

  Customer {
    people: [chief, editor, other, writer, outsider],
    refused,
    leavers: [(spare, spare.new_request("POST", "/logout", ""))],
  }
}

test "each route refuses the roles that it isn't for" with scenarios {
  set_time_limit(5m)
  access_test.run(with_server, set_up_team, [:shared("/*")])
}

// This sends thousands of generated requests, and fails if one breaks a rule in state.stet, causes
// a panic or gets a 500.
test "no sequence of requests breaks a rule" (seed: request_search.Seed) with scenarios {
  request_search.run(with_server, seed, name => {
    team = set_up_team(name)
    chief = team.people[0]
    _ = put_shifts(chief, "{name}-a", [("09:00", "12:00")])
    _ = file(chief, add_page(chief, "{name} back", "09:30"), 500)
    team
  })
}
