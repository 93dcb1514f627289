// The routes by which the chief lists pages.
import error
import json { Json }
import server/http { Created, Reply, Request, Response }
import server/verbs { Verbs }
import ./access { AtLeastWriter, Chief }
import ./page { Page }
import ./state { database }
import ./story { Line }
import ./views { page_view, PageView }

pub fn add_routes(edit router: http.Router<Text>) {
  router.write("POST /pages", create)
  router.read("GET /pages/:id", show)
}

data Listing is Json { name: Line, closes_at: Moment }

fn create(chief: Chief, request: Request, listing: Listing) -> Response {
  database.write(request, chief, (state, tx) => {
    (id, page) = (tx.new_id(), Page(listing.name, listing.closes_at))
    state.pages.insert(id, page)
    Created(page_view(tx.members, id, page)).respond()
  })
}

fn show(_: AtLeastWriter, id: Str) -> PageView {
  page = error.found(database.state().pages.get(id))
  page_view(database.members(), id, page)
}
