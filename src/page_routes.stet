// The routes by which the chief lists pages, lets them slip and closes them.
import error
import json { Json }
import server/http { Created, Reply, Request, Response }
import server/verbs { Verbs }
import ./access { AtLeastWriter, Chief }
import ./desk
import ./page { Page }
import ./plan { planning_limits }
import ./sent_time { SentTime }
import ./state { database }
import ./story { Line }
import ./views { page_view, PageView }

pub fn add_routes(edit router: http.Router<Text>) {
  router.write("POST /pages", create)
  router.read("GET /pages", list)
  router.read("GET /pages/:id", show)
  router.with(planning_limits, group => group.write("PATCH /pages/:id", revise))
  router.write("POST /pages/:id/close", close)
  router.write("DELETE /pages/:id", delete)
}

data NewPage is Json { name: Line, closes_at: SentTime }

fn create(chief: Chief, request: Request, new: NewPage) -> Response {
  database.write(request, chief, (state, tx) => {
    (id, page) = (tx.new_id(), Page(new.name, new.closes_at))
    state.pages.insert(id, page)
    Created(page_view(tx.members, id, page)).respond()
  })
}

fn show(_: AtLeastWriter, id: Str) -> PageView {
  page = error.found(database.state().pages.get(id))
  page_view(database.members(), id, page)
}

data Pages is Json { pages: List<PageView>, next: Text? }
data Wanted is http.Query { closed: Bool = false, from: Text = "" }

// Open pages come in order of their closing times, and closed ones with the latest first.
fn list(_: AtLeastWriter, request: Request, wanted: Wanted) -> Pages {
  people = database.members()
  database.read(request, state => {
    rows = if wanted.closed {
      state.pages.all_by(it => it.closed).reversed()
    } else {
      state.pages.all_by(it => it.open)
    }

    found = rows.page(wanted.from, 64, (id, page) => page_view(people, id, page))
    Pages { pages: found.items, next: found.next }
  })
}

data PageChanges is Json { name: Line? = none, closes_at: SentTime? = none, slipped: Bool? = none }

fn revise(chief: Chief, request: Request, id: Str, new: PageChanges) -> Response {
  database.write(request, chief, (state, tx) => {
    page = desk.revise_page(edit state, id, new.name, new.closes_at, new.slipped, tx.now)
    http.json_of(200, page_view(tx.members, id, page))
  })
}

fn close(chief: Chief, request: Request, id: Str) -> Response {
  database.write(request, chief, (state, tx) => {
    var page = error.found(state.pages.get(id))
    page.close(tx.now)
    state.pages.put(id, page)
    http.json_of(200, page_view(tx.members, id, page))
  })
}

fn delete(chief: Chief, request: Request, id: Str) -> Response {
  database.write(request, chief, (state, _) => {
    page = error.found(state.pages.get(id))
    page.check_open()
    if not page.stories.is_empty() {
      fail error.conflict("Only a page with no stories can be deleted.", code: "has_stories")
    }

    state.pages.remove(id)
    http.empty(204)
  })
}
